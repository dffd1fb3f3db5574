# Notes

## Open questions about the spec
None.

## Rules that must always hold
1. An edition is accepted only if I've said what became of every code of the one before, once each.
   If I give my own list with its changes, it has exactly the codes of that list.
2. A refused edition changes nothing, and the refusal's reason is true of the call that I made.
3. An edition that's added by its changes gives every answer that it gives when it's stated in full.
4. A code to which those changes give no fate is an exact match for itself in the new edition. A fate
   that leads to such a code may be a slip, so it's never taken as meant.
5. A reused code is never confused with its earlier meaning. Codes are related by what I stated,
   and never by their spelling.
6. A split or a merge is never reported as an exact match, in either direction.
7. A lookup finds every stored entry that's related to my code, once each, and no other.
8. Whether I compare two editions or a series, each of their codes is in exactly one group, related
   codes share a group, and no group could be smaller. A group that's marked as the same from one
   edition to another covers the same ground in both.
9. When every code of a named edition has a value, the groups' totals add up to that edition's whole
   total.
10. A change is given only where the group has codes in both editions, and its two totals cover the
    same ground and leave out no code.
11. No call panics, whatever I pass it, unless a function of my own does.

## Other rules
- Editions form a single line. One that's been accepted can't be changed or removed.
- Names and codes are any text, compared byte for byte, so "01" isn't "1". An edition may be empty.
- If a code that I give as new has several mistakes, being given twice is reported first, then
  carrying on, and then having a fate that leads to it.
- Among the changes, I may say that a code continued as itself. It's then listed with the codes that
  my fates lead to, and not with those that carry on.
- A failure's message puts each name and code in double quotes, just as I gave it. Nothing inside the
  quotes is escaped.
- A code that's split and then merged back together is overlapping, and not exact, though its group
  is marked as the same.
- A lookup goes straight back or forward in time. The parts of a split aren't related to each other.
- A comparable group's `lost` and `gained` are read from `from` to `to`, even if `to` is the earlier
  edition. Those of a series are always read forward in time.
- Only `totals` adds values up. They're never shared out among overlapping codes, or borrowed from
  another edition, even for an exact match.
- If I name several unknown editions for a series, the failure has the first that I named.
- Only the totals and changes that are given have to fit in an Int. An edition's whole total needn't,
  and nor need the difference across a step that has no change.
