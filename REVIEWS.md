# Reviews

## 2027-01-08, at f6a2481

One bug was found. No wrong bytes, false `done` or wrong list of losses was seen.

Tried on the built relay, over real sockets:
- 25 odd spellings of `lost`, `fail` and `retire`, and documents that look like the protocol.
- About 35,000 jobs from 25 callers at once, whose converters failed, closed, reset, retired and reported losses at random, also under wrong numbers and after answering. Each finished job's bytes and losses were checked, and each job's retries and bars.
- Slow readers, an upload held up for 100 s, pauses after a wait in line, one-byte frames, bytes after `end`, huge time limits, and SIGTERM in mid-upload.
- A 16 MiB document retried three times among 256 converters, 24 stalled jobs in 64 MB, a full listener, and long lines while converters come and go.
- The example client, on an empty file, in place, through a link, and refused during a large upload.

### Bug: a long line nearly stops, and most callers get `busy`, when a converter is replaced after each job

**Input.**
- 100 idle converters, which no job needs, each offer `accepts=f0,…,f29 produces=f0,…,f29 preserves=k0,…,k9`.
- `word` offers `accepts=docx produces=odt preserves=k0`, and takes 10 ms for a job. It's replaced after each job in the way that README.md advises: a new connection makes the same offer, and then the old one sends `retire` and its answer. So a `word` is always connected.
- 900 callers at once each send `convert from=docx to=odt optional=k0,…,k9` and a 2-byte document.

**Right answer.** All 900 get `done`, in about 10 s. That's 9 s of conversion, everything is within the stated limits, and the best chain never changes. README.md gives `busy` only when "the chain's converters weren't free within a minute". If `word` isn't replaced, all 900 do finish, in 9.7 s and with 1.1 s of the relay's CPU.

**What it did.** 240 callers got `done`, and **660 got `error busy`** after a minute, in which `word` had worked for under 3 s. The relay used 60 s of CPU. A second run refused 697.

Milder inputs show it too:

| Change to the input | All finished in | Relay's CPU |
|-|-|-|
| 450 callers | 28 s, for 4.5 s of conversion | 28 s |
| No idle converters | 18 s, for 9 s | 15 s |
| Four `word`s that take 100 ms | 42 s, or 23 s if they aren't replaced | 40 s |
| `word` stays, and an unrelated converter reconnects ten times a second | 42 s, for 9 s | 41 s |

### For the owner to decide

README.md or NOTES.md allows or leaves open each of these. Each was seen, and could hurt a user.

1. **Should a caller who names no optional features get a lossier converter than it has to?** `word` keeps changes, clauses and links, and `twin` keeps only changes. With `essential=changes` alone, a caller gets `word` and `lost=` if that's free, but `twin` and `lost=clauses,links` if it's busy. If `twin` joined first, it's used even while `word` is idle. README.md allows this, but NOTES.md says that a caller "is never given a lossier one because that's free", which holds only for named features.
2. **Should a stranger be able to keep converters out?** With room for 64, 100 clients with no token each sent `hello` and then a byte every 0.2 s, and reconnected when cut off. 38 of a converter's 40 tries to sign in got `error full`.
3. **Should every retry go to a converter that crashes on the document?** `word` has four connections that each reset when given the job, and `twin` is sound and idle. With `retries=3`, all four attempts go to `word`. It loses all its connections, and the caller gets `error dropped`.
4. **Should a hung converter be retried around?** If `word` takes a job and says nothing, a caller with `retries=3` waits out the time limit and gets `too-slow`, with `twin` idle.
5. **Should one caller be able to hold a converter without sending a document?** `data 0` every 20 s keeps the job running, so the next caller gets `busy`. Only the time limit ends it.
6. **Should a caller be told that its retries are gone?** With `retries=1` and a document of 16 MiB and one byte, a `fail` gives a plain `error failed`, with `twin` idle. It looks the same as a job that allowed none.
7. **Should the example caller keep an existing output file's mode and link?** Converting a file with mode 600 in place leaves it at 644, under the usual umask, so others can read the contract. An output path that's a symbolic link is replaced, and the file that it pointed to keeps its old text.

1,000 callers at once, each with 64 optional features that can't be kept, among 256 converters with the longest lists of formats, also ran out of their minute: 126 got `busy`, after 257 s of CPU. That input seems too unlikely to count.

## 2027-01-08, at bde2f46

A second review of the same code, looking where the first didn't. Two bugs were found, and neither gives wrong bytes or a false `done`. The first review's bug and questions weren't tried again, and are still open.

Tried on the built relay, over real sockets:
- Peers that close only their sending side, and then reset, while waiting, running or held up.
- 4,000 jobs of up to 4 MB from 16 callers at once, with CRLF lines and closed sending sides, through 929 retries. Each finished job's bytes were checked.
- SIGTERM at each stage of signing in, requests that arrive after it, and jobs on each side of its 30 s.
- A converter joining beside 1,000 waiting callers, with pools of up to 250 and chains of up to 100 steps.
- Small frames held up for 75 s, 16 MB copied in 80-byte frames, and 50 s of silence on each side of a retry.
- Half-sent lines and refused uploads in a full relay, readers at 2 to 50 KB/s, and a log that nobody reads.
- The example converter with a pipeline, and with a slow command during a retry.

### Bug: a reset goes unnoticed once the peer has closed its sending side

**Input.**
- `word` offers `accepts=docx produces=odt`. It's slow on its first job, and stops when it gets `cancel`.
- A caller sends its sign-in, `convert from=docx to=odt`, `hello` and `end 5`. It then closes its sending side with `shutdown(SHUT_WR)`, as NOTES.md allows and test/harness.py does.
- A second later, it closes its socket with the replies unread, as a killed process would. That sends a reset, and the relay's socket leaves /proc/net/tcp.
- A second caller asks for the same conversion.

**Right answer.** `word` gets `cancel` at once, and the second caller gets `done`. NOTES.md says "A reset cancels its job at once." That's what happens without the `shutdown`, in under 0.1 s.

**What it did.** `word` got no `cancel`, and **the second caller got `error busy`** after a minute. It's the same with `retries=1`, or a document of 100 KB. The abandoned job goes on until there's output for it, or until the time limit, when it's logged as `too-slow`.

Two other peers show it too. Each is noticed at once if it resets without the `shutdown`.
- A caller that's waiting in line for `word` and `print` keeps `print` set aside. A caller who needed only the idle `print` waited 29 s, until `word` was free and the abandoned job had been started on it.
- A converter that has sent no `end`, and whose output is held up, isn't dropped. Its caller had heard nothing 10 s later, though NOTES.md says "While a peer's bytes are held up, its reset is noticed at once".

### Bug: during a shutdown, a caller is told `no-chain` in place of `stopping`

**Input.** `word` (docx to odt) is running a job that takes 10 s, and `print` (odt to pdf) is idle. A second caller connects, and the relay gets SIGTERM. Two seconds later, that caller sends `convert from=odt to=pdf` and its document.

**Right answer.** `error stopping`. NOTES.md says that after SIGTERM, all but running jobs are "told `stopping` within a second". That tells a caller to try again later, where `no-chain` tells it that its document can't be converted safely.

**What it did.** It sent `print` away, and then told the caller **`error no-chain no converters reach that format with every essential feature`**. That happened in all 11 tries, from 1.2 to 8 s after SIGTERM, whether or not the caller had signed in by then.

If that caller sends nothing, it gets `stopping` only when the running job ends. A connection that has sent part of its first line gets it after 29 s, and holds up the exit that long even with no job running. Those delays look like the server library's way of stopping, so they aren't counted.

### For the owner to decide

Each of these was seen, and could hurt a user.

1. **Should callers who wait for one converter keep others idle?** `ocr` has one connection and takes 20 s, and `print` has four. Seven callers ask for `ocr` and then `print`, and so hold or set aside all four, though only one job can run. A caller who needed only `print` waited 59 s.
2. **Should an equally good chain be used when the chosen one is busy?** docx can reach pdf through odt or through rtf, in two steps and with the same losses. While the way through odt was in use, a caller got `busy`, with both converters for rtf idle.
3. **Should the example converter stop its command on `cancel`?** It reads nothing while that runs. `word` takes 80 s, and `print` is killed 3 s into a job with `retries=3`. The caller gets its `retry` line and then `busy`, though a twin of `print` is idle, since `word` is still on the canceled attempt.
4. **Should the example converter fail when part of a pipeline does?** With the command `gunzip | tr a-z A-Z` and a file that's cut short, the caller got `done 635324 lost=`, and saved half of its 1,288,890 bytes as finished. The shell reports only the last command's status, and README.md offers "any shell command" with no warning.
5. **Should refused callers be able to use the places that are kept for converters?** In a room of 64 with 48 taken, 100 callers with sound tokens each sent 5 MB at 1 MB/s before reading their `error full`, and tried again a second later. In three runs, 27 to 35 of a converter's 40 sign-ins got `full`. With 40 such callers, none did. README.md warns only of connections that haven't signed in.
6. **Should the log show a job whose caller disconnects?** When a caller went away during its job, the log had no line for that job, though a converter had been given the document.
7. **Should a very slow reader keep its job?** A caller that read a large result at a steady 2 KB/s was reset after 64 s. One at 10 KB/s wasn't. NOTES.md cuts off only a caller that "reads none of its output for a minute", but TCP shows progress only in large steps.
