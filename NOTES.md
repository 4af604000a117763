# Notes

## Open questions about the spec
- **Does "two passages" mean anywhere in the book, or only between the nearest anchors?** It's
  taken to mean anywhere, which is the safer reading. So a place deep inside a refrain stays an
  estimate, even where the anchors around it leave only one of its copies.
- **Is the allowance for one request or for a whole book?** It's for one request. Each answer says
  how much audio was requested, so that a server can keep a longer budget of its own.
- **When is a position confirmed?** When its word is a trusted anchor, or lies between two that are
  at most 8 words and 5 seconds apart, since a transcriber may never get a certain name right.

## Rules that must always hold
1. **Order.** Trusted anchors always increase in both word position and time.
2. **No coin tosses.** A clip that fits two passages equally well never becomes an anchor.
3. **Allowance.** The total audio requested stays within the allowance.
4. **Honest labels.** A position that hasn't been confirmed is labeled an estimate.
5. **Honest ranges.** The time is inside its range, and the range is inside the recording and only
   as narrow as the trusted anchors make it.
6. **Memory.** An anchor is never lost, and a place that has been confirmed costs nothing to find
   again.
