# Chain of document converters

A TCP relay that streams a document through a chain of converters, chosen so that the features its sender can't afford to lose are kept. Converters dial in and declare what they accept, produce and preserve. The result comes back with a list of the optional features that were lost. The relay saves nothing.

## Run it

Build it with `stet build`, which writes tmp/main. Give each caller and converter a name and a token. Outside a demo, make each token from 16 random bytes, and use a trusted network or a tunnel, since traffic isn't encrypted.

```sh
CALLER_TOKENS=ann:demo-token-for-ann \
  CONVERTER_TOKENS=shout:demo-token-for-shout,quote:demo-token-for-quote \
  tmp/main --listen 127.0.0.1:7070 &
```

examples/client.py makes a converter of any shell command:

```sh
RELAY_TOKEN=demo-token-for-shout examples/client.py 127.0.0.1:7070 offer 'tr a-z A-Z' \
  accepts=txt produces=caps preserves=clauses &
RELAY_TOKEN=demo-token-for-quote examples/client.py 127.0.0.1:7070 offer 'sed "s/^/> /"' \
  accepts=caps produces=md preserves=clauses,case &
```

It runs the command in bash. If any part of a pipeline fails, it answers `fail exit code N`, with the code of the last part that did. That includes a part that's cut off because a later one stopped reading, as in `yes | head -c 5`. **In `a; b`, only `b` counts,** so write `a && b` if both matter.

It's also a caller. This prints `chain txt shout caps quote md` and `done 22 lost=case`, and writes tmp/lease.md:

```sh
echo '1. The tenant pays.' > tmp/lease.txt
RELAY_TOKEN=demo-token-for-ann examples/client.py 127.0.0.1:7070 convert tmp/lease.txt tmp/lease.md \
  from=txt to=md essential=clauses optional=case
```

An existing output file keeps its mode, and the output is never open to more people than that on the way. A new file gets the usual mode. If the output path is a symbolic link, it stays, and the file that it points to gets the output, even if that doesn't exist yet. A job that doesn't finish changes nothing.

Add `retries=1` to have the relay find another way if a converter fails. The caller then prints each `retry` and `chain` line, and saves only the finished attempt's output.

To take one of those converters down, send it SIGTERM. It retires, finishes any job, and exits with 0. To upgrade it, start the new one first.

The relay has room for one connection for each MB of its memory limit, if it may open that many files. It keeps the last 16 for converters, or a quarter of the room, rounded down, if that's fewer. Callers and converters count from when they sign in, and a caller that would take one of those last ones gets `error full` in place of `welcome`. Nobody who's already in is put out. **Connections that haven't signed in, and refused callers who go on sending, can still use up the places that are kept for converters.**

## The protocol

Lines end with LF. A document is any number of `data SIZE` lines, each followed by exactly SIZE bytes, and then `end TOTAL`. The relay may split the bytes into different frames. Below, `>` is sent to the relay and `<` comes from it.

Formats and features are names of your choosing: up to 64 of `a-z 0-9 - _ . + /`. A list has up to 64 names, with commas between them. `essential`, `optional` and `preserves` may be left out.

### A caller

```text
> caller TOKEN
< welcome
> convert from=docx to=pdf essential=changes optional=clauses,links
< chain docx word odt print pdf
> data 4000 …
< data 2500 …
> end 4000
< done 2500 lost=clauses
```

- **The output is a finished document only once the whole `done` line has arrived.** Discard it after an `error`, or if the connection ends first.
- **Read while you send.** The relay holds little, so a large upload stalls if its output isn't read. If you read only a few KB a second, you may be cut off as if you read nothing.
- List the optional features with the most valued first. The relay keeps the first if it can, then the second, and so on. Of the chains that keep those, it takes a shortest.
- If you name optional features, `lost` lists those of them that were lost, in your order.
- If `optional` is left out or empty, `lost` lists each feature that one of your job's converters doesn't preserve or reported lost, of all that were declared by the converters connected, and not retiring, as it started. Each comes once, in byte order. The list is never cut short, so the line can be over 1 MB, or 4 MB after retries.
- **A feature that no connected converter declares is reported only if you name it, and only the features that you name steer the choice of chain.**
- If a converter reports that it lost an essential feature from your document, you get an error such as `error failed word lost changes`, which may be retried like any other `failed`.
- A connection carries one document. You may send it without waiting for the replies.

### Retries

```text
> convert from=docx to=odt essential=changes retries=1
< chain docx word odt
> data 4000 …
< data 100 …
< retry failed word bad table
< chain docx twin odt
> end 4000
< data 3000 …
< done 3000 lost=
```

- `retries` is one digit from 0 to 3, and 0 if it's left out. Each run through a chain is an attempt.
- Where an attempt would end in `error dropped …` or `error failed …`, and your job has a retry left and still has its copy, you get that line with `retry` in place of `error`. No other error is retried.
- **After `retry`, discard all output so far.** Resend nothing, and carry on with any unfinished upload. The next attempt begins with its own `chain` line, and `done` counts only its bytes.
- The new chain is chosen like the first, so it may lose more. A converter that ended an attempt as `failed` is barred from the rest of your job, by its name. A dropout bars nobody. If no safe chain is left, you get your latest `retry` line again as an `error`.
- A retried job waits in its original order of arrival, and is never told `full`. It has a fresh minute before `busy`, and each attempt has the whole time limit.
- `lost` is about the attempt that finished, and no job is retried to win back an optional feature. If you name no optional features, one counts as declared if it was at the start of any attempt.
- The relay keeps its copy of your document only in memory, and only until the job ends. **One copy may hold 16 MiB, and all copies together an eighth of the relay's memory limit** (`STET_MEMORY`). A job whose next bytes would pass either limit gives up its copy, and goes on with no further retries.

### A converter

```text
> converter TOKEN
< welcome
> offer accepts=docx,rtf produces=odt preserves=changes,clauses
< ready
< 7 convert docx odt
< 7 data 4000 …
> 7 data 3000 …
< 7 end 4000
> 7 end 3000
```

- An offer promises every accepted format to every produced one. Any feature that isn't in `preserves` counts as lost.
- A connection does one job at a time, and each line begins with the job's number. A retry comes as a new job, with a new number. Connect again to do more at once, or to make another offer.
- Output may begin at any time, but its `end` has to follow the input's.
- Answer every job with `7 end TOTAL` or `7 fail REASON`, even after `7 cancel`. You get no other job until you do. After that, the relay ignores your frames for that job, and you should skip any of its own that are still on their way.
- To leave without failing anyone's job, send the line `retire`, with no job number, wherever a line may begin after `ready`. Once the relay has read it, you get no new job, and waiting callers choose again without you. A repeat is ignored.
- After `retire`, still answer the job that you were given, even if its `convert` line comes later. When you have none to answer, the relay sends `retired` and closes that connection. Others with your token aren't affected.

### Reporting a loss

A converter that usually preserves a feature can say that it lost it from one document:

```text
< 7 end 4000
> 7 lost clauses,links
> 7 end 3000
```

- Send it wherever a line may begin, from the job's `convert` until your answer. It has one list, written as in an offer. A missing or bad list, or a further word, is `bad-line`.
- For the rest of that attempt, you count as having declared that you lose those features, and `done` lists them by the usual rules. Your offer stays as it was for every other job.
- Reports add up. A repeat changes nothing, and nor does a feature that isn't in your `preserves`.
- A report under any other number, for an attempt that has ended, or after your answer, is ignored.
- **If the caller called one of them essential, the attempt ends as if you had failed.** The reason is `lost` and those essential features, in the caller's order. You get `7 cancel`, and still have to answer.

### Errors

The relay sends `error CODE …` and closes the connection.

| Code | Meaning |
|-|-|
| `no-chain` | No chain of connected converters keeps every essential feature. |
| `dropped NAME` | That converter disconnected or broke the protocol before it had finished. |
| `failed NAME REASON` | That converter gave up, or reported an essential feature lost. |
| `busy` | The chain's converters weren't free within a minute. |
| `too-slow` | The job ran past `--time-limit`, which is `10m` unless you set it. |
| `wrong-size`, `early-end` | Your `end` had the wrong total, or came before your input's. |
| `denied`, `bad-line`, `silent` | Your token or your line was refused, or you kept the relay waiting for a minute. |
| `full`, `stopping` | The relay has no room, or is shutting down. |

## What's proved and what's tested

The relay takes converters at their word. It never looks inside a document. The proofs assume the claims of Stet's own libraries.

### Proved

These rules start from lines that have already been parsed, and stop before replies become text. None promises that a job will ever start or finish.

The choice of chain, among the converters that the search was given (src/chain.stet and src/route.stet):
- A chain leads from your format to the one that you want. Each converter in it has declared its step's formats and every essential feature.
- The search finds no chain only if none exists. A search that was cut short doesn't count as finding none.
- An optional feature that you named is given up only if keeping it would cost an essential one, or an earlier one that the chain keeps. No chain that keeps as much is shorter.
- Another converter may stand in for a chosen one. It does the same step, and keeps every feature that you named and the chosen chain kept. It may lose features that you didn't name.

Who gets the document (src/relay.stet and its parts, with the claims' terms in src/rules.stet):
- Your job runs only on a chain for your own request, and runs again only after a retry.
- An attempt starts only on connections that have no other job, with a different one for each step. Each of them made the very offer that its step relies on.
- Only you and the running attempt's converters can read or write your document, each at its own step.
- Each converter is given what the one before it wrote in that attempt, with no byte lost, added or reordered. The first is given what you sent, and you're given what the last wrote.

When a job is retried:
- If a converter is removed, sends `fail` or reports an essential feature lost before it has answered, your job is retried, provided that it has a retry left and still has its copy. Otherwise it ends in an error that names that converter.
- Your job is retried no more often than you allowed.
- A new attempt starts from exactly the bytes that you've sent, and your `end` if you've sent it. It holds none of an earlier attempt's output. **That you get the `retry` line, which tells you to discard that output, is only tested.**
- A `fail` or a report that leads to a retry bars that converter from your job, and a dropout bars nobody. No bar is lifted, and no search or attempt uses a barred converter. That nothing else causes a retry or a bar is only tested.
- A copy holds at most 16 MiB, and is gone once its job has ended.

When a document is finished:
- You get `done` only after you and every converter in one attempt have sent `end` with the true total, and every byte has been passed on. Its size is the number of bytes that you were given in that attempt.
- An error is never replaced by `done`.
- If you named optional features, `lost` has just those of them that one of that attempt's converters doesn't preserve or has reported lost. That they're in your order is only tested.
- If you named none, the same goes for the features that your job has on record as declared, once each and in byte order. **That this record is still complete when the job finishes is only tested.**

When the relay acts on a report of a loss:
- The report came from that converter's own connection. It changes nothing unless it has the number of that converter's running attempt.
- If it names an essential feature, that attempt ends at once, and is never finished.
- Otherwise the attempt goes on, with just those features added to its losses. No other job's are changed.
- Each attempt starts with no reports, and nothing else adds or removes one.

When the relay acts on a `retire`:
- The line came from that converter's own connection.
- That connection gets no new job. It's let go with `retired` at once if it's idle, or else when its answer to its job is accepted.
- No running job is changed, and no other connection's job or messages.

Who's let in, by the relay's count of its room and of those who have signed in (src/room.stet):
- A caller is refused a place just when it would take one of those that are kept for converters. That rule never refuses a converter.

At each connection (src/stream.stet and src/talk.stet):
- The bytes of a `data` frame are passed on once, unchanged and in order, as that connection's own and for the frame's job. A document ends only on an `end` line.
- Each message that's taken from a caller's or a converter's queue is sent on its own connection, in order, and before the last line.
- A `done` line is written only for the caller whose job has finished. An error's line always begins with `error`.
- A wait that watches a connection without reading from it has a time limit of under two seconds, and fails if it then finds a reset. That a session always watches while it waits is only tested.
- A session settles on `no-chain`, `busy` or `full` for a request only after it has seen that the relay isn't shutting down. That you get `stopping` instead, and how soon, is only tested.

### Checked at run time

- The relay refuses a chain that wasn't chosen for its caller's request. The code that serves a connection, called a session, is also proved never to submit one.
- The relay refuses a document's bytes when it has no room for them, or after their `end`. That a session always waits for room first is only tested.
- The relay refuses a caller's bytes or `end` between attempts. That a session always waits for the next attempt is only tested.

Each would end just that connection.

### Only tested

Besides the gaps that are named above:
- Parsing requests, offers, frames and reports, acting on every `retire` and `lost` line, the reason given for an essential loss, and the text that `wire.encode` and a `done` line's list of losses become. The tests draw requests and offers, and documents that look like the protocol in any framing.
- That the relay's list of converters has just those that are connected and not retiring, that the search runs again whenever a change could affect its answer, that a job runs on the chain from its latest search or from a later one for the same request, and that no free stand-in is missed. Drawn comings and goings are checked against trying every route.
- That a job's own converters are in that list as it starts, so that what they report is listed for a caller who named no optional features.
- That a closed connection is noticed and its peer removed, and that waiting tasks are woken. The tests include random dropouts among concurrent jobs, a dropout or a pause at every byte of an answer, and resets while a peer's bytes are held up or after it has closed its sending side.
- That copies stay within their share of memory, and that a job that allows retries has one until it would pass a limit. Which error a retried job gets when no chain is left, and the log.
- That the room is the listener's own, and that each connection counts from its sign-in until it ends.
- Sign-in, the waiting line's order, time limits and shutdown.
- That a converter has its job until it answers and no longer, so that a report after its answer is ignored.
- That the `chain`, `convert` and `cancel` lines are queued and reach their connections.
- On the built program: a 600 MB document, 1,000 callers at once, a chain of 256 converters, 240 lists of over 16,000 losses at once, and the CPU time of searches and of a long line among 256 converters. A line of 900 is tried while converters come and go, and a shutdown during 300 long searches. Copies are tried at both limits, and a list of losses after three retries. Reports are tried from each of 256 converters, and with more names than fit in memory. The example caller is taken through a retry, and given output paths with various modes, owners and links. The example converter gets SIGTERM at each stage of a job, and pipelines that fail at each part. slow/left_after_end.py, which you have to run yourself, holds up a departed converter's output for two minutes.
