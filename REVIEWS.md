# Reviews

## 2027-01-08, at f6a2481

One bug was found. No wrong bytes, false `done` or wrong list of losses was seen.

Tried on the built relay, over real sockets:
- 25 odd spellings of `lost`, `fail` and `retire`, and documents that look like the protocol.
- About 35,000 jobs from 25 callers at once, whose converters failed, closed, reset, retired and reported losses at random, also under wrong numbers and after answering. Each finished job's bytes and losses were checked, and each job's retries and bars.
- Slow readers, an upload held up for 100 s, pauses after a wait in line, one-byte frames, bytes after `end`, huge time limits, and SIGTERM in mid-upload.
- A 16 MiB document retried three times among 256 converters, 24 stalled jobs in 64 MB, a full listener, and long lines while converters come and go.
- The example client, on an empty file, in place, through a link, and refused during a large upload.

### Bug: a long line nearly stops, and most callers get `busy`, when a converter is replaced after each job

**Input.**
- 100 idle converters, which no job needs, each offer `accepts=f0,…,f29 produces=f0,…,f29 preserves=k0,…,k9`.
- `word` offers `accepts=docx produces=odt preserves=k0`, and takes 10 ms for a job. It's replaced after each job in the way that README.md advises: a new connection makes the same offer, and then the old one sends `retire` and its answer. So a `word` is always connected.
- 900 callers at once each send `convert from=docx to=odt optional=k0,…,k9` and a 2-byte document.

**Right answer.** All 900 get `done`, in about 10 s. That's 9 s of conversion, everything is within the stated limits, and the best chain never changes. README.md gives `busy` only when "the chain's converters weren't free within a minute". If `word` isn't replaced, all 900 do finish, in 9.7 s and with 1.1 s of the relay's CPU.

**What it did.** 240 callers got `done`, and **660 got `error busy`** after a minute, in which `word` had worked for under 3 s. The relay used 60 s of CPU. A second run refused 697.

Milder inputs show it too:

| Change to the input | All finished in | Relay's CPU |
|-|-|-|
| 450 callers | 28 s, for 4.5 s of conversion | 28 s |
| No idle converters | 18 s, for 9 s | 15 s |
| Four `word`s that take 100 ms | 42 s, or 23 s if they aren't replaced | 40 s |
| `word` stays, and an unrelated converter reconnects ten times a second | 42 s, for 9 s | 41 s |

### For the owner to decide

README.md or NOTES.md allows or leaves open each of these. Each was seen, and could hurt a user.

1. **Should a caller who names no optional features get a lossier converter than it has to?** `word` keeps changes, clauses and links, and `twin` keeps only changes. With `essential=changes` alone, a caller gets `word` and `lost=` if that's free, but `twin` and `lost=clauses,links` if it's busy. If `twin` joined first, it's used even while `word` is idle. README.md allows this, but NOTES.md says that a caller "is never given a lossier one because that's free", which holds only for named features.
2. **Should a stranger be able to keep converters out?** With room for 64, 100 clients with no token each sent `hello` and then a byte every 0.2 s, and reconnected when cut off. 38 of a converter's 40 tries to sign in got `error full`.
3. **Should every retry go to a converter that crashes on the document?** `word` has four connections that each reset when given the job, and `twin` is sound and idle. With `retries=3`, all four attempts go to `word`. It loses all its connections, and the caller gets `error dropped`.
4. **Should a hung converter be retried around?** If `word` takes a job and says nothing, a caller with `retries=3` waits out the time limit and gets `too-slow`, with `twin` idle.
5. **Should one caller be able to hold a converter without sending a document?** `data 0` every 20 s keeps the job running, so the next caller gets `busy`. Only the time limit ends it.
6. **Should a caller be told that its retries are gone?** With `retries=1` and a document of 16 MiB and one byte, a `fail` gives a plain `error failed`, with `twin` idle. It looks the same as a job that allowed none.
7. **Should the example caller keep an existing output file's mode and link?** Converting a file with mode 600 in place leaves it at 644, under the usual umask, so others can read the contract. An output path that's a symbolic link is replaced, and the file that it pointed to keeps its old text.

1,000 callers at once, each with 64 optional features that can't be kept, among 256 converters with the longest lists of formats, also ran out of their minute: 126 got `busy`, after 257 s of CPU. That input seems too unlikely to count.
