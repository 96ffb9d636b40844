# Notes

## Open questions
- **Is a feature that a converter doesn't mention lost?** Converters declare what they preserve, but the rule speaks of what they're "declared to lose". The relay takes the safe reading: whatever isn't declared preserved is lost.
- **Which chain is best, when several keep the essential features?** The relay treats the caller's optional features as a ranking, so one that's listed earlier outweighs all those after it. Only then does it prefer fewer steps.
- **Who may connect?** The spec doesn't say, but any converter gets to read contracts. So converters and callers each need a token from the operator. Traffic isn't encrypted.

## Rules that always hold
1. My document never goes through a converter that would lose a feature I called essential.
2. If the connected converters can convert my document safely, I'm never told that there's no chain.
3. I'm told of every optional feature that was lost, and of no other.
4. Each converter gets exactly the bytes that the one before it produced, and I get exactly the last one's. Nobody else's bytes are mixed in.
5. If a converter drops out, I'm never told that a partial document is finished.
6. A converter or a caller that hangs or vanishes doesn't hold up the others forever.
