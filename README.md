# Chain of document converters

A TCP relay that streams a document through a chain of converters, chosen so that the features its sender can't afford to lose are kept. Converters dial in and declare what they accept, produce and preserve. The result comes back with a list of the optional features that were lost. The relay saves nothing.

## Run it

Build it with `stet build`, which writes tmp/main. Give each caller and converter a name and a token. Outside a demo, make each token from 16 random bytes, and use a trusted network or a tunnel, since traffic isn't encrypted.

```sh
CALLER_TOKENS=ann:demo-token-for-ann \
  CONVERTER_TOKENS=shout:demo-token-for-shout,quote:demo-token-for-quote \
  tmp/main --listen 127.0.0.1:7070 &
```

examples/client.py makes a converter of any shell command:

```sh
RELAY_TOKEN=demo-token-for-shout examples/client.py 127.0.0.1:7070 offer 'tr a-z A-Z' \
  accepts=txt produces=caps preserves=clauses &
RELAY_TOKEN=demo-token-for-quote examples/client.py 127.0.0.1:7070 offer 'sed "s/^/> /"' \
  accepts=caps produces=md preserves=clauses,case &
```

It's also a caller. This prints `chain txt shout caps quote md` and `done 22 lost=case`, and writes tmp/lease.md:

```sh
echo '1. The tenant pays.' > tmp/lease.txt
RELAY_TOKEN=demo-token-for-ann examples/client.py 127.0.0.1:7070 convert tmp/lease.txt tmp/lease.md \
  from=txt to=md essential=clauses optional=case
```

## The protocol

Lines end with LF. A document is any number of `data SIZE` lines, each followed by exactly SIZE bytes, and then `end TOTAL`. The relay may split the bytes into different frames. Below, `>` is sent to the relay and `<` comes from it.

Formats and features are names of your choosing: up to 64 of `a-z 0-9 - _ . + /`. A list has up to 64 names, with commas between them. `essential`, `optional` and `preserves` may be left out.

### A caller

```text
> caller TOKEN
< welcome
> convert from=docx to=pdf essential=changes optional=clauses,links
< chain docx word odt print pdf
> data 4000 …
< data 2500 …
> end 4000
< done 2500 lost=clauses
```

- **The output is a finished document only once the whole `done` line has arrived.** Discard it after an `error`, or if the connection ends first.
- **Read while you send.** The relay holds little, so a large upload stalls if its output isn't read.
- List the optional features with the most valued first. The relay keeps the first if it can, then the second, and so on. Of the chains that keep those, it takes a shortest.
- A connection carries one document. You may send it without waiting for the replies.

### A converter

```text
> converter TOKEN
< welcome
> offer accepts=docx,rtf produces=odt preserves=changes,clauses
< ready
< 7 convert docx odt
< 7 data 4000 …
> 7 data 3000 …
< 7 end 4000
> 7 end 3000
```

- An offer promises every accepted format to every produced one. Any feature that isn't in `preserves` counts as lost.
- A connection does one job at a time, and each line begins with the job's number. Connect again to do more at once, or to make another offer.
- Output may begin at any time, but its `end` has to follow the input's.
- Answer every job with `7 end TOTAL` or `7 fail REASON`, even after `7 cancel`. You get no other job until you do. After that, the relay ignores your frames for that job, and you should skip any of its own that are still on their way.

### Errors

The relay sends `error CODE …` and closes the connection.

| Code | Meaning |
|-|-|
| `no-chain` | No chain of connected converters keeps every essential feature. |
| `dropped NAME` | That converter disconnected or broke the protocol before it had finished. |
| `failed NAME REASON` | That converter gave up. |
| `busy` | The chain's converters weren't free within a minute. |
| `too-slow` | The job ran past `--time-limit`, which is `10m` unless you set it. |
| `wrong-size`, `early-end` | Your `end` had the wrong total, or came before your input's. |
| `denied`, `bad-line`, `silent` | Your token or your line was refused, or you kept the relay waiting for a minute. |
| `full`, `stopping` | The relay has no room, or is shutting down. |

## What's proved and what's tested

The relay takes converters at their word. It never looks inside a document.

Proved:
- Every chain leads from its request's format to the wanted one, and each converter in it has declared its step's formats and every essential feature. When a free converter stands in for a busy one, that's checked at run time on every call.
- The search answers that there's no chain only if none exists among the converters that it was given.
- A chain's list of losses is exactly the optional features that one of its steps doesn't preserve.
- The pipe between two parties gives out exactly the bytes that went in, in order, and announces the end only after all of them.
- The caller's pipe announces the end only if every pipe in the chain was closed by its writer and read to its end.

Only tested:
- That the chain is the best and the shortest, against trying every route.
- Everything between the sockets and those parts: reading and writing lines, joining each connection to the right pipe, and sending `done` only at the pipe's end. The tests include random dropouts among concurrent jobs, and a dropout at every byte of an answer.
- Sign-in, the waiting line, time limits and shutdown.
- On the built program: a 600 MB document, 1,000 callers at once, and a chain of 256 converters.
