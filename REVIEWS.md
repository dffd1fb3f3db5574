# Reviews

## 2027-01-08, of f237d1d
No bug found.

### What I tried
- **A model of my own,** against a program that imports the package: 10,000 random histories that
  mix the two ways of adding an edition, and 630,000 calls. Every answer agreed, order included:
  codes, translations, lookups, groups, series and totals. Each of 9,500 refusals and 1,300 overflows
  named a real mistake. The histories had reused codes, empty editions, the largest and smallest
  Ints, and names and codes that were empty, blank, or differed only in case or in Unicode form.
- **By hand:** two codes that swap spellings, a merge into the spelling of a code that ends, a code
  that ends and comes back, changing a copy of a map, and maps of optionals, floats, lists and maps.
  Changing `map.history` directly doesn't compile. README.md's examples print what it shows.
- **Size:** a million codes that merge, split and merge again (5 s), 1,000 codes that each split into
  all 1,000 (0.2 s), and 1,325 editions of 1,600 codes (1 s to add, and 3 s to total).
- **test/importer.sh** fails as it should on a panic and on a bad index, planted under `add_changes`.

### For the owner to decide
README.md or NOTES.md gives the rule behind each of these, but they could hurt a user.
1. **A change that I forget isn't noticed by `add_changes`.** A, B and C merged into M, but I give
   only the fates of A and B. C carries on, and [A B] [M] is `:same` and gets a change, though M has
   C's ground too. `add_edition` would refuse it, as C has no fate. Should `add_changes` be able to
   check the result against the new edition's list?
2. **A split into several parts can't say that it also lost ground,** nor a merge of several codes
   that it gained some, without an edition in between. If A splits into P and Q and the rest of it
   ends, [A] [P Q] is `:same` and gets a change. Should a fate be able to say so?
3. **Two refusals speak of things that I didn't write.** With A and B listed, giving A as new once
   gets "code A is listed twice". Merging B into A, with no fate for A, gets "code A continues one
   code, so no other can lead to it". Neither says what to change. Should they? Whether to refuse the
   second at all is the open question in NOTES.md.
4. **A merge that's undone leaves its codes related.** If A and B merge into M, which splits into A
   and B, a lookup of the new A returns the old B's value too, as overlapping. It's also slow for
   large lists. With 20,000 codes that merge, split and merge again, looking up each one takes 23 s in
   all, though each finds just one value. With 4,000 it takes 0.7 s.
5. **A small change costs a whole edition's memory.** 240 monthly editions of 36,000 codes, with two
   fates each, take 2.7 GB before any value is stored, and 6 GB to total across them all. Is that
   enough, now that such editions are easy to add?
