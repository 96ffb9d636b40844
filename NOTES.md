# Notes

## Rules that always hold
1. My document never goes through a converter that would lose a feature I called essential, in any attempt. If one reports such a loss, that attempt stops, and is never called finished.
2. If the converters that are connected as my search begins, and aren't barred from my job, can convert my document safely, I'm never told that there's no chain.
3. My job starts on a chain that's as good as any among the converters connected then, or as my last search began, apart from barred ones. So no optional feature that I named is given up needlessly, going by their offers.
4. I'm told of every optional feature that the finished attempt lost, by an offer or by a report about that very attempt, and of no other. If I named none, that goes for every feature that was declared when any of my job's attempts started.
5. A finished document is the whole output of one attempt, with nobody else's bytes mixed in. Its first converter got exactly what I sent, each later one got exactly what the one before it produced, and I get exactly the last one's. Partial output is never called finished, even if a converter drops out or part of the example converter's pipeline fails.
6. My job is retried no more often than I allowed, and never goes to a converter that's barred from it.
7. However often converters come and go, I keep my place in line: a later caller goes ahead only on converters that no earlier one has set aside. That has one limit. After a change, I get one chance to choose again before a later caller starts on converters that I might want. If they change once more, that caller may start first.
8. A converter or a caller that hangs or vanishes doesn't hold up the others forever. A reset is noticed at once, or within two seconds if the sending side was closed first.
9. Once the relay has read a converter's `retire`, it gives it no new job, and retiring never spoils the job that it has.

## Other rules

### The line
- A caller waits for the best chain, even if one that's lossier in the features that it named is free. A free converter stands in for a busy one if it can do the same step and keep the same named features, even if it loses others.
- A converter that joins during a caller's search may be passed over, so that caller can get a lossier chain, or `no-chain`.
- A waiting caller's chain is chosen again when a converter joins, leaves or sends `retire`, and its job doesn't start until then. That's skipped if the converter is on no way between the caller's two formats, or if another connection has the same name and offer.
- Until it has chosen again, a caller sets aside converters for its old chain, apart from barred ones. So does a retried job, which is back in line as soon as its attempt ends.
- The line holds 1,000 callers, and there's no quota for each, since they're all the firm's own. Retried jobs count toward that, and may take the line past it. A newcomer isn't told `full` if it only waits for earlier callers to choose again.

### Connections
- There's room for 256 converter connections, counting those that are retiring, if memory allows.
- A line to the relay has up to 16 KiB. A document may be any size.
- What a caller sends after its `end` is ignored.
- A malformed report is `bad-line`, even under a number for which a sound one would be ignored.
- A converter that closes its connection after its own `end` doesn't affect the job. A reset is a dropout, unless the relay had already read that `end`.
- A caller's reset cancels its job. A plain close after its `end` is noticed only when there's output to send it or a keepalive probe fails, since it may have closed just its sending side.
- While a peer's bytes are held up, a plain close is noticed only once they've been read.

### Time and memory
- A caller's silence isn't timed while its job waits for another attempt, and it has a fresh minute once that starts.
- A converter may be silent for as long as it likes between jobs. One that hasn't answered a job 30 seconds after its time limit is dismissed with `too-slow`.
- A caller that reads none of its output for a minute is disconnected. While memory is low, it may pause for only 2 seconds in a very long `done` line, and if more such lines are due at once than fit in memory, some callers are reset.
- A copy counts toward its limits by the document's bytes, until its job ends or gives it up, even in the job's last attempt.

### Shutdown
- After SIGTERM, running jobs have about 30 seconds to finish, and nobody is told `no-chain`.
- A sound request that doesn't start gets `stopping` within about a second of SIGTERM or of the request, whichever is later, and so does a converter once it has no part in a running job. A connection that has sent no request may be told only as the relay exits.
- A job that's retried after SIGTERM gets its `retry` line, and then `stopping`.

### Replies, the log and the example caller
- A converter's name comes from its token, and is percent-encoded in replies.
- A converter's reason is cut to the whole characters in its first 256 bytes. A bare `fail` is passed on as `no reason given`.
- The log has names, outcomes and a line for each retry, and never a token, a document or a converter's reason.
- The example caller writes only to an ordinary file, which it replaces, so another hard link keeps the old text. It keeps the file's access list on Linux, and its owner and group if it may. If it can't keep the group, the group and others get only the rights that both had.
