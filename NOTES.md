# Notes

## Rules that always hold
1. My document never goes through a converter that would lose a feature I called essential, in any attempt. If one reports such a loss, that attempt stops, and is never called finished.
2. If the converters that are connected as my search begins, and aren't barred from my job, can convert my document safely, I'm never told that there's no chain.
3. If I name optional features, I'm told of every one that was lost, by an offer or by a report in the attempt that finishes, and of no other. None is given up needlessly, going by those converters' offers.
4. Each converter gets exactly the bytes that the one before it produced, and I get exactly the last one's. Nobody else's bytes are mixed in.
5. If a converter drops out, I'm never told that a partial document is finished.
6. A converter or a caller that hangs or vanishes doesn't hold up the others forever.
7. If I name no optional features, I'm told of every feature that was declared when any of my job's attempts started and that the finished attempt's converters lost, by an offer or by a report, and of no other.
8. Once the relay has read a converter's `retire`, it gives it no new job, and retiring never spoils the job that it has.
9. A finished document is the output of one attempt alone, and that attempt was given exactly the bytes that I sent, from first to last.
10. My job is retried no more often than I allowed, and never goes to a converter that's barred from it.
11. The losses that I'm told of never come from a report about another job or another attempt.
12. If my job's converters report nothing, its answer goes by the offers alone.
13. If part of the example converter's pipeline fails, I'm never told that its output is finished.
14. A reset is noticed at once, or within two seconds if the sending side was closed first.
15. However often converters come and go, I keep my place in line, and my job starts on a chain that's as good as any among the converters connected then, or as my last search began.

## Other rules
- A feature that a converter doesn't declare preserved is lost.
- A converter that reports an essential feature lost is barred from that job, which is retried if it may be. That converter gets `cancel`, and still has to answer.
- A malformed report is `bad-line`, even under a number for which a sound one would be ignored.
- The optional features that a caller names are a ranking: one that's listed earlier outweighs all those after it. Only then are fewer steps preferred.
- Callers and converters each need a token from the operator. Traffic isn't encrypted.
- A converter that joins during a caller's search may be passed over, so that caller can get a lossier chain, or `no-chain`.
- Callers have no quota, since they're all the firm's own.
- A caller waits for the best chain, and is never given one that's lossier in the features that it named just because that's free. A free converter stands in for a busy one if it can do the same step and keep the same named features, even if it loses others.
- Callers are served in order of arrival. A later one goes ahead only on converters that no earlier one has set aside.
- A waiting caller's chain is chosen again when a converter joins, leaves or sends `retire`, and its job doesn't start until then. That's skipped if the converter is on no way between the caller's two formats, or if another connection has the same name and offer.
- Until it has chosen again, a caller sets aside converters for its old chain. A later caller whose converters it might want instead waits for that choice, and isn't told `full` for that wait.
- A retried job is back in line as soon as its attempt ends. Until it has chosen again, it sets aside converters for the chain that failed, apart from barred ones.
- A retried job that waits counts toward the 1,000 waiting callers, and may take the line past that. Only a newcomer is told `full`.
- A caller's silence isn't timed while its job waits for another attempt, and it has a fresh minute once that starts.
- A copy counts toward its limits by the document's bytes, until its job ends or gives it up, even in the job's last attempt.
- A converter that closes its connection after its own `end` doesn't affect the job. A reset is a dropout, unless the relay had already read that `end`.
- A converter that's retiring still counts toward the limits on connections.
- While a peer's bytes are held up, a plain close is noticed only once they've been read.
- A converter may be silent for as long as it likes between jobs. One that hasn't answered a job 30 seconds after its time limit is dismissed with `too-slow`.
- A caller that reads none of its output for a minute is disconnected, and one that reads only a few KB a second may be too. While memory is low, it may pause for only 2 seconds in a very long `done` line, and if more such lines are due at once than fit in memory, some callers are reset. One that closes its connection after its `end` is only noticed when there's output to send it or a keepalive probe fails, since it may have closed just its sending side. A reset cancels its job.
- There's room for 256 converter connections and 1,000 waiting callers, if memory allows: the relay takes one connection for each MB of its limit, and no caller is let in to the last ones. Refused callers who go on sending can still use those up, and so can connections that haven't signed in. A line to the relay has up to 16 KiB, and a converter's reason is cut to its first 256 bytes. A document may be any size.
- After SIGTERM, running jobs have about 30 seconds to finish, and nobody is told `no-chain`. A sound request that doesn't start gets `stopping` within about a second of SIGTERM or of the request, whichever is later, and so does a converter once it has no part in a running job. A connection that has sent no request may be told only as the relay exits. A job that's retried after SIGTERM gets its `retry` line, and then `stopping`.
- A converter's name comes from its token, and is percent-encoded in replies.
- The log has names, outcomes and a line for each retry, and never a token, a document or a converter's reason.
- The example caller writes only to an ordinary file, which it replaces, so another hard link keeps the old text. It keeps the file's access list on Linux, and its owner and group if it may. If it can't keep the group, the group and others get only the rights that both had.
