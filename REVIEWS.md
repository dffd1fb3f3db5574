# Reviews

## 2027-01-08, of f237d1d
No bug found.

### What I tried
- **A model of my own,** against a program that imports the package: 10,000 random histories that
  mix the two ways of adding an edition, and 630,000 calls. Every answer agreed, order included:
  codes, translations, lookups, groups, series and totals. Each of 9,500 refusals and 1,300 overflows
  named a real mistake. The histories had reused codes, empty editions, the largest and smallest
  Ints, and names and codes that were empty, blank, or differed only in case or in Unicode form.
- **By hand:** two codes that swap spellings, a merge into the spelling of a code that ends, a code
  that ends and comes back, changing a copy of a map, and maps of optionals, floats, lists and maps.
  Changing `map.history` directly doesn't compile. README.md's examples print what it shows.
- **Size:** a million codes that merge, split and merge again (5 s), 1,000 codes that each split into
  all 1,000 (0.2 s), and 1,325 editions of 1,600 codes (1 s to add, and 3 s to total).
- **test/importer.sh** fails as it should on a panic and on a bad index, planted under `add_changes`.

### For the owner to decide
README.md or NOTES.md gives the rule behind each of these, but they could hurt a user.
1. **A change that I forget isn't noticed by `add_changes`.** A, B and C merged into M, but I give
   only the fates of A and B. C carries on, and [A B] [M] is `:same` and gets a change, though M has
   C's ground too. `add_edition` would refuse it, as C has no fate. Should `add_changes` be able to
   check the result against the new edition's list?
2. **A split into several parts can't say that it also lost ground,** nor a merge of several codes
   that it gained some, without an edition in between. If A splits into P and Q and the rest of it
   ends, [A] [P Q] is `:same` and gets a change. Should a fate be able to say so?
3. **Two refusals speak of things that I didn't write.** With A and B listed, giving A as new once
   gets "code A is listed twice". Merging B into A, with no fate for A, gets "code A continues one
   code, so no other can lead to it". Neither says what to change. Should they? Whether to refuse the
   second at all is the open question in NOTES.md.
4. **A merge that's undone leaves its codes related.** If A and B merge into M, which splits into A
   and B, a lookup of the new A returns the old B's value too, as overlapping. It's also slow for
   large lists. With 20,000 codes that merge, split and merge again, looking up each one takes 23 s in
   all, though each finds just one value. With 4,000 it takes 0.7 s.
5. **A small change costs a whole edition's memory.** 240 monthly editions of 36,000 codes, with two
   fates each, take 2.7 GB before any value is stored, and 6 GB to total across them all. Is that
   enough, now that such editions are easy to add?

## 2027-01-08, of 678c797
No bug found. The code is the same as in the review above, so I looked where that one didn't.

### What I tried
All of it ran in a new project that added the package by `stet add`.
- **As an importer:** `stet prove deps` passes. A program under `must not panic` is proved, and gives
  the right answers, with values that can't be copied, floats, and a function for `totals` that has
  state of its own. A map of maps keeps its own copies, and 32 tasks that read one map all agree.
  Using an internal call or module, or a value from `get` after a `put`, doesn't compile.
- **Rules that meet:** an edition in between with totals, a series that grows by an edition, the same
  changes given twice, ground that's gained and then lost, and a map's answers passed back into it.
- **Order and size:** 300,000 codes that each give ground to the next form one group, with either
  list sorted, reversed or shuffled (1 to 2 s). 50,000 codes of 2 KB each take 2 s. Values of 800 KB
  don't slow `get`, `totals` or adding an edition. README.md's figures for 1,100,000 groups hold.

### For the owner to decide
None of these breaks a stated rule, but each could hurt a user.
1. **Translating every old record takes time that's quadratic in the editions.** List 1,600 codes,
   rename one in each edition, and translate every code of every edition into the latest. That takes
   0.02 s for 20 editions, 6 s for 240, and 323 s for 1,095, as with three years of daily editions.
   One `series` over those 1,095 takes 3 s. I don't call it a bug, since README.md says that a call's
   time grows with the editions on its way, and these average 0.2 ms. Should such histories be fast?
2. **A misspelled target isn't noticed by `add_changes`.** A, B and C have 10 each, and merge into M,
   which has 30. I write C's target as "M ", with a space. That becomes a code, and [A B] [M] is
   `:same` with a change of 10, though nothing grew. `add_edition` refuses a target that isn't listed.
   The check that the review above asks about, in its first question, would catch this too.
3. **An edition in between can take away every group's change.** 2010 lists A and B. As README.md
   advises, I add an edition in which A loses ground, and then 2020, in which A splits. B has 10 in
   2010 and 20 in 2020. Totaling `history.editions()`, as the demo does, gives no change even for B,
   since the edition in between has no values. Naming just 2010 and 2020 gives B's change of 10.
   Should README.md say to leave such an edition out?
4. **Naming a later edition can take away an earlier change.** A has 10 in 2010 and 20 in 2020, when
   N is new. Their totals give A a change of 10. In 2030, A and N merge. With all three named, the
   step from 2010 to 2020 is [A] [A N], `:gained`, and has no change. Should README.md warn of that?
5. **A group that doesn't exist yet gets a change of 0.** If Z is new in 2030, its step from 2010 to
   2020 is `:same`, with a change of 0. A caller who counts the groups that held steady, or averages
   the changes, would count Z too. Should that change be none?
6. **A history or a map can't be saved.** Neither can be written as JSON or as bytes, and no call
   gives back the fates that I stated. To have one again after a restart, I have to keep my own record
   of each edition, and add them all again. Should the package offer a way?
