# Notes

## Open questions about the spec
- **Is a code exact after it's split and then merged back together?** It covers the same ground
  again, but "a split is never reported as an exact match". So a lookup says overlapping, and the
  comparable groups show the pair as covering the same ground.
- **Which group holds a code whose ground ended, or is new?** Every code has to be in a group, yet
  no group of such a code can cover the same ground in both editions. It's grouped with whatever it
  does overlap, if anything, and the group is marked as not the same.
- **Can a code end in part, or grow?** The spec names only four fates. A split into one part means
  that the rest ended, and a merge that no other code joins means that the rest is new. A split into
  several parts, or a code with several sources, is taken to be complete, so its group is marked as
  the same even if it lost or gained ground too. Saying so takes an extra edition in between. The
  alternative is a fate that can say it directly.
- **Should a merge that's undone leave its codes related?** If A and B merge and then split into A
  and B again, a lookup of the new A returns the old B too, as overlapping, and all four share a
  group. The fates don't say which ground went where. The alternative is to let me state that.

## Rules that must always hold
1. An edition is accepted only if I've said what became of every code of the one before, once each.
   A refused edition changes nothing.
2. A reused code is never confused with its earlier meaning. Codes are related by what I stated,
   and never by their spelling.
3. A split or a merge is never reported as an exact match, in either direction.
4. A lookup finds every stored entry that's related to my code, once each, and no other.
5. Comparable groups contain each code of both editions exactly once.
6. A group that's marked as the same covers the same ground in both editions, and no group could be
   made smaller.
7. No call panics, whatever I pass it.

## Other rules
- Editions form a single line. One that's been accepted can't be changed or removed.
- Names and codes are any text, compared byte for byte, so "01" isn't "1". An edition may be empty.
- An edition is refused if it lists a code twice, or if a split has no parts or names one twice.
- The fates don't say which ground went where. So after a merge and then a split, every source is
  taken to overlap every part, and to lose ground if any part ends.
- A lookup goes straight back or forward in time. The parts of a split aren't related to each other.
- A group's `lost` and `gained` are read from `from` to `to`, even if `to` is the earlier edition.
- Values are never added up or shared out among overlapping codes.
