# Chain of document converters

A law firm's contracts move among many formats, and each converter quietly loses something, such as tracked changes or clause numbers. This relay keeps a contract away from any converter that would lose what its sender can't do without.

Converters connect to the relay over TCP, and declare which formats they accept and produce, and which features they preserve. A caller sends a document, with the format that it wants and the features that are essential. The relay finds a chain of converters that keeps those features, and streams the document through it. The result comes back with a list of the optional features that were lost. If no chain is safe, the caller is told so, and no converter sees the document. The relay saves nothing.

## Run it

The example uses examples/client.py, which can play a caller or a converter. It needs Python 3.10 or later, and bash.

Run this from the project's top folder. It builds the relay, starts it with two converters, and converts a one-line lease. Each `read` waits until a program is ready, since a caller that comes before its converters gets `error no-chain`.

```sh
stet build
demo=$(mktemp -d)
mkfifo "$demo/relay" "$demo/shout" "$demo/quote"

CALLER_TOKENS=ann:demo-token-for-ann \
  CONVERTER_TOKENS=shout:demo-token-for-shout,quote:demo-token-for-quote \
  tmp/main --listen 127.0.0.1:7070 > "$demo/relay" &
relay=$!
read -r line < "$demo/relay"

RELAY_TOKEN=demo-token-for-shout examples/client.py 127.0.0.1:7070 offer 'tr a-z A-Z' \
  accepts=txt produces=caps preserves=clauses > "$demo/shout" &
shout=$!
read -r line < "$demo/shout"

RELAY_TOKEN=demo-token-for-quote examples/client.py 127.0.0.1:7070 offer 'sed "s/^/> /"' \
  accepts=caps produces=md preserves=clauses,case > "$demo/quote" &
quote=$!
read -r line < "$demo/quote"

echo '1. The tenant pays.' > "$demo/lease.txt"
RELAY_TOKEN=demo-token-for-ann examples/client.py 127.0.0.1:7070 \
  convert "$demo/lease.txt" "$demo/lease.md" from=txt to=md essential=clauses optional=case
cat "$demo/lease.md"
```

Among the lines of the build and the relay's log, you'll see the chain, the outcome and the converted lease. The clause number was kept, and the case was lost:

```text
chain txt shout caps quote md
done 22 lost=case
> 1. THE TENANT PAYS.
```

With `essential=case`, the caller would get `error no-chain` instead, because `shout` doesn't preserve that. When you've finished, stop all three programs:

```sh
kill $shout $quote
wait $shout $quote
kill $relay
wait $relay
rm -r "$demo"
```

### The example converter

`offer` makes a converter of any shell command. The command reads the document on its standard input, and writes the result to its standard output. The variables `FROM` and `TO` hold the two formats of its step.

The command runs in bash. If any part of a pipeline fails, the converter answers `fail exit code N`, with the code of the last part that did. That includes a part that's cut off because a later one stopped reading, as in `yes | head -c 5`. **In `a; b`, only `b` counts,** so write `a && b` if both matter.

To take a converter down, send it SIGTERM. It retires, finishes any job, and exits with 0. To upgrade it, start the new one first.

### The example caller

`convert` writes its output file only once the job has finished, so a job that doesn't finish changes nothing. Add `retries=1` to have the relay find another way if a converter fails. The caller then prints each `retry` and `chain` line, and saves only the finished attempt's output.

An existing output file keeps its mode, and the output is never open to more people than that on the way. A new file gets the usual mode. If the output path is a symbolic link, it stays, and the file that it points to gets the output, even if that doesn't exist yet.

### Tokens and room

Each caller and converter needs a name and a token, which you list in `CALLER_TOKENS` or `CONVERTER_TOKENS`. Outside a demo, make each token from 16 random bytes, and use a trusted network or a tunnel, since traffic isn't encrypted.

The relay has room for one connection for each MB of its memory limit, if it may open that many files. It keeps the last 16 for converters, or a quarter of the room, rounded down, if that's fewer. Callers and converters count from when they sign in, and a caller that would take one of those last ones gets `error full` in place of `welcome`. Nobody who's already in is put out. **Connections that haven't signed in, and refused callers who go on sending, can still use up the places that are kept for converters.**

## The protocol

Lines end with LF. A document is any number of `data SIZE` lines, each followed by exactly SIZE bytes, and then `end TOTAL`. The relay may split the bytes into different frames. Below, `>` is sent to the relay and `<` comes from it.

Formats and features are names of your choosing: up to 64 of `a-z 0-9 - _ . + /`. A list has up to 64 names, with commas between them. `essential`, `optional` and `preserves` may be left out.

### A caller

```text
> caller TOKEN
< welcome
> convert from=docx to=pdf essential=changes optional=clauses,links
< chain docx word odt print pdf
> data 4000 …
< data 2500 …
> end 4000
< done 2500 lost=clauses
```

- **The output is a finished document only once the whole `done` line has arrived.** Discard it after an `error`, or if the connection ends first.
- **Read while you send.** The relay holds little, so a large upload stalls if its output isn't read. If you read only a few KB a second, you may be cut off as if you read nothing.
- List the optional features with the most valued first. The relay keeps the first if it can, then the second, and so on. Of the chains that keep those, it takes a shortest.
- If you name optional features, `lost` lists those of them that were lost, in your order.
- If `optional` is left out or empty, `lost` lists each feature that one of your job's converters doesn't preserve or reported lost, of all that were declared by the converters connected, and not retiring, as it started. Each comes once, in byte order. The list is never cut short, so the line can be over 1 MB, or 4 MB after retries.
- **A feature that no connected converter declares is reported only if you name it, and only the features that you name steer the choice of chain.**
- If a converter reports that it lost an essential feature from your document, you get an error such as `error failed word lost changes`, which may be retried like any other `failed`.
- A connection carries one document. You may send it without waiting for the replies.

### Retries

```text
> convert from=docx to=odt essential=changes retries=1
< chain docx word odt
> data 4000 …
< data 100 …
< retry failed word bad table
< chain docx twin odt
> end 4000
< data 3000 …
< done 3000 lost=
```

- `retries` is one digit from 0 to 3, and 0 if it's left out. Each run through a chain is an attempt.
- Where an attempt would end in `error dropped …` or `error failed …`, and your job has a retry left and still has its copy, you get that line with `retry` in place of `error`. No other error is retried.
- **After `retry`, discard all output so far.** Resend nothing, and carry on with any unfinished upload. The next attempt begins with its own `chain` line, and `done` counts only its bytes.
- The new chain is chosen like the first, so it may lose more. A converter that ended an attempt as `failed` is barred from the rest of your job, by its name. A dropout bars nobody. If no safe chain is left, you get your latest `retry` line again as an `error`.
- A retried job waits in its original order of arrival, and is never told `full`. It has a fresh minute before `busy`, and each attempt has the whole time limit.
- `lost` is about the attempt that finished, and no job is retried to win back an optional feature. If you name no optional features, one counts as declared if it was at the start of any attempt.
- The relay keeps its copy of your document only in memory, and only until the job ends. **One copy may hold 16 MiB, and all copies together an eighth of the relay's memory limit** (`STET_MEMORY`). A job whose next bytes would pass either limit gives up its copy, and goes on with no further retries.

### A converter

```text
> converter TOKEN
< welcome
> offer accepts=docx,rtf produces=odt preserves=changes,clauses
< ready
< 7 convert docx odt
< 7 data 4000 …
> 7 data 3000 …
< 7 end 4000
> 7 end 3000
```

- An offer promises every accepted format to every produced one. Any feature that isn't in `preserves` counts as lost.
- A connection does one job at a time, and each line begins with the job's number. A retry comes as a new job, with a new number. Connect again to do more at once, or to make another offer.
- Output may begin at any time, but its `end` has to follow the input's.
- Answer every job with `7 end TOTAL` or `7 fail REASON`, even after `7 cancel`. You get no other job until you do. After that, the relay ignores your frames for that job, and you should skip any of its own that are still on their way.
- To leave without failing anyone's job, send the line `retire`, with no job number, wherever a line may begin after `ready`. Once the relay has read it, you get no new job, and waiting callers choose again without you. A repeat is ignored.
- After `retire`, still answer the job that you were given, even if its `convert` line comes later. When you have none to answer, the relay sends `retired` and closes that connection. Others with your token aren't affected.

### Reporting a loss

A converter that usually preserves a feature can say that it lost it from one document:

```text
< 7 end 4000
> 7 lost clauses,links
> 7 end 3000
```

- Send it wherever a line may begin, from the job's `convert` until your answer. It has one list, written as in an offer. A missing or bad list, or a further word, is `bad-line`.
- For the rest of that attempt, you count as having declared that you lose those features, and `done` lists them by the usual rules. Your offer stays as it was for every other job.
- Reports add up. A repeat changes nothing, and nor does a feature that isn't in your `preserves`.
- A report under any other number, for an attempt that has ended, or after your answer, is ignored.
- **If the caller called one of them essential, the attempt ends as if you had failed.** The reason is `lost` and those essential features, in the caller's order. You get `7 cancel`, and still have to answer.

### Errors

The relay sends `error CODE …` and closes the connection.

| Code | Meaning |
|-|-|
| `no-chain` | No chain of connected converters keeps every essential feature. |
| `dropped NAME` | That converter disconnected or broke the protocol before it had finished. |
| `failed NAME REASON` | That converter gave up, or reported an essential feature lost. |
| `busy` | The chain's converters weren't free within a minute. |
| `too-slow` | The job ran past `--time-limit`, which is `10m` unless you set it. |
| `wrong-size`, `early-end` | Your `end` had the wrong total, or came before your input's. |
| `denied`, `bad-line`, `silent` | Your token or your line was refused, or you kept the relay waiting for a minute. |
| `full`, `stopping` | The relay has no room, or is shutting down. |

## What's proved and what's tested

The relay takes converters at their word, and never looks inside a document. The proofs assume the claims of Stet's own libraries. They start from lines that have been parsed and stop before replies become text, and none promises that a job will ever start or finish.

### Proved

- **The chain is safe.** It leads from your format to the one that you want, and each converter in it has declared its step's formats and every essential feature. An attempt ends at once if one of them reports such a feature lost.
- **The search finds the best chain** among the converters that it's given, and finds none only if none exists. It gives up a feature that you named only to keep an essential or an earlier one, and no chain that keeps as much is shorter. A converter that stands in for a busy one keeps every named feature that the chosen chain kept.
- **The bytes arrive unchanged.** In each attempt, the first converter is given what you sent, each later one what the one before it wrote, and you what the last wrote. Nobody else can read or write them, and an attempt starts only on connections that have no other job.
- **`done` means finished.** You get it only after you and every converter in one attempt have sent `end` with the true total, and every byte has been passed on. An error is never replaced by `done`.
- **The list of losses is exact.** Of the features that you named, or else those that your job has on record as declared, it has just the ones that the finished attempt's converters don't preserve or reported lost in that attempt.
- **Retries keep to their limits.** If a converter fails or drops out before it has answered, your job is retried, as long as it has a retry left and its copy. That copy holds at most 16 MiB, and goes when the job ends. The job is retried no more often than you allowed, starts again from exactly what you sent, and never uses a converter that has failed it.
- **A retiring converter gets no new job.** Its `retire` changes no running job, and it's let go at once if it's idle, or else when its answer is accepted.
- **A caller is refused a place** just when it would take one of those kept for converters, by the relay's own count.

Two narrower facts are proved as well. A wait that watches a connection without reading looks for a reset within two seconds. The code that serves a caller settles on `no-chain`, `busy` or `full` for a request only after it has seen that the relay isn't shutting down.

### Checked at run time

The relay refuses a document's bytes if it has no room for them, if they follow their `end`, or if they come between attempts. That would end just that connection. That it always waits for room, and for the next attempt, is only tested.

### Only tested

- **The protocol's text.** Parsing each line and acting on every `retire` and `lost` are only tested, and so is the wording of replies. So is the arrival of the `chain`, `convert`, `cancel` and `retry` lines, though `retry` is what tells you to discard output.
- **What the search is given.** Only tests show that it gets just the connected converters that aren't retiring, that it runs again when a change could matter, that a job runs on its latest chain, and that no free stand-in is missed.
- **What feeds the list of losses.** Only tests show that the record of declared features is complete and includes the job's own converters, that a converter has its job and may report on it until it answers and no longer, and that named features are listed in your order.
- **The rest of retries.** Only tests show that nothing else causes a retry or a bar, that a copy is kept until it would pass a limit, that copies stay within their share of memory, and which error you get when no chain is left.
- **Noticing and waiting.** Only tests show that closes and resets are always noticed, that waiting tasks are woken, and that the count of connections and of the room for them is right.
- **Everything else.** That includes sign-in, the order of the line, time limits, who gets `stopping` and how soon, the log, and the example client. No test reaches what that client does with an output file whose group it can't keep.

The tests in src/ play callers and converters on a simulated network, and compare the choice of chain with a model that tries every route. The scripts in test/ run the built relay at its limits, with a 600 MB document, 1,000 callers and 256 converters, and also run the example above. `stet prove --thorough` and `stet test --thorough --scripts` check all of this, except for slow/left_after_end.py, which you have to run yourself.
