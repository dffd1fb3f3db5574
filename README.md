# editions
A Stet package for code lists, such as product categories or districts, whose codes are renamed,
split and merged between editions. Store values under the codes of their day, look them up from any
other edition, and compare the totals of groups of codes across any series of editions.

Add it with `stet add PATH/TO/THIS/FOLDER local/editions`. The first time, that takes a little
over a minute, since it proves that the package can't panic.

```stet
import local/editions { EditionMap }

fn main() {
  var sales = EditionMap<Int>.new()
  sales.add_edition("2010", ["tea", "fruit", "nuts", "tapes"])
  sales.add_edition("2020", ["drinks", "fresh", "snacks", "apps"], [
    ("tea", :continued("drinks")),
    ("fruit", :split(["fresh", "snacks"])),
    ("nuts", :merged("snacks")),
    ("tapes", :ended),
  ])

  sales.put("2010", "fruit", 70)
  sales.put("2020", "fresh", 55)
  for entry in sales.lookup("2020", "fresh") {
    Console.print("{entry.edition} {entry.code}: {entry.value}, {entry.relation.name}")
  }

  for group in sales.history.comparable_groups("2010", "2020") {
    Console.print("[{group.from.join(" ")}] [{group.to.join(" ")}] {group.coverage.name}")
  }
}
```
```text
2010 fruit: 70, overlapping
2020 fresh: 55, exact
[tea] [drinks] same
[fruit nuts] [fresh snacks] same
[tapes] [] lost
[] [apps] gained
```
demo/main.stet goes on to print a table of totals for three censuses.

## Editions
Add editions oldest first. Give each one's whole list of codes, and a fate for every code of the
edition before. A listed code that no fate leads to is new. A code's *ground* is what it stands for.

| Fate | Meaning |
|-|-|
| `:continued(code)` | That code has exactly the same ground, so no other fate may lead to it. |
| `:split(codes)` | The ground was divided among those codes. With just one, the rest of it ended. |
| `:merged(code)` | The ground is part of that code. If nothing else leads there, the rest is new. |
| `:ended` | No code covers the ground any more. |

Three changes need an edition in between: a split into several parts that also loses ground, a code
with several sources that also gains ground, and a part of a split that also gains ground. Use it to
state the loss as a one-part split, or the gain as a lone merge. Otherwise that loss or gain goes
unmarked, and the group may be `:same` when it isn't. If the edition in between has no values, leave it
out of those that you name for `totals` (see "Which editions to name").

`add_edition` needs a fate for an unchanged code too, since its spelling may have been reused.

## Adding just the changes
To say that the rest is unchanged, use `add_changes`. Give it the fates of the codes that changed,
and the codes that are wholly new. Either list can be left out. The two ways can be mixed in one
history. With the sales above:

```stet
sales.add_changes("2030", [("drinks", :split(["hot", "cold"]))], new_codes: ["games"])
Console.print(sales.history.codes("2030").join(" "))
```
```text
fresh snacks apps hot cold games
```
The codes that have no fate carry on, and come first, in their old order. Next come those that the
fates lead to, in the order that they first do, and then the new ones. Values stay under their own
editions, so a code that carries on has none in the new edition until you store one.

- **A code that takes ground from another has changed too.** If A absorbs B, give both
  `("B", :merged("A"))` and `("A", :merged("A"))`. A fate that leads to a code that carries on is
  refused as a `:target_without_fate`.
- **A code isn't new if it carries on, or if a fate leads to it.** Giving it as new is refused as
  `:new_code_carries_on` or `:new_code_is_target`. To reuse a spelling, give the old code a fate, such
  as `:ended`.

An edition takes about as much time and memory this way as it does in full, however little changed.

## Checking the changes against a list
A fate that you forget, or a target that you misspell, can give a group a false change. So if the
edition has a published list of codes, pass it as `listed`. The edition is then accepted only if that
list has just the codes that your changes produce, once each. Here, the fate of cold is forgotten:

```stet
published: List<Text> = ["apps", "drinks", "fresh", "games", "snacks"]
sales.add_changes("2040", [("hot", :merged("drinks"))], listed: published) catch refusal {
  Console.print("{refusal}")
}
```
```text
the changes don't match the list; produced but not listed: "cold"
```
- Any other mistake is reported first. Next, a list that repeats a code is a `:duplicate_code`.
- Otherwise a `:list_mismatch(only_produced, only_listed)` has every code that your list lacks, in
  the edition's order, and every code that only your list has, in its order.
- Your list's order doesn't matter, and doesn't become the edition's.
- An empty list says that the edition has no codes. With no list, nothing is checked.

**The check can't notice a forgotten change that leaves the list alike,** such as ground that moves
between two codes that both stay.

## Calls
A `History` holds editions alone. An `EditionMap<V>` holds values too, and has its own `history`.

| Call | What it does |
|-|-|
| `History.new()`, `EditionMap<V>.new(history)` | Makes one. The map's history can be left out. |
| `add_edition(name, codes, fates)` | Adds an edition to either, or fails with a `Refusal` that says why. |
| `add_changes(name, fates, new_codes, listed)` | Does that from the edition's changes, and checks them against its list if you give one. |
| `history.editions()`, `history.codes(edition)` | Lists them, in the order they were given. |
| `history.translate(edition, code, into)` | Lists the related codes of an earlier or later edition. |
| `history.related(edition, code)` | Does that for every edition. |
| `history.comparable_groups(from, to)` | Divides two editions' codes into the smallest groups. |
| `history.series(editions)` | Does that for any number of editions. |
| `map.put(edition, code, value)`, `get`, `remove` | Work on the value under that very key. |
| `map.lookup(edition, code)` | Lists copies of the related entries of every edition. |
| `map.totals(editions, number_of)` | Gives that series with each group's totals and changes. |

A match is `:exact` if the code was continued through every edition on the way, and otherwise
`:overlapping`. **Compare a group's totals only if its `coverage` is `:same`.** It's `:lost`,
`:gained` or `:lost_and_gained` if the group's codes lead to ground that only one of the two editions
covers. A call that names an edition or a code that was never registered fails with `Unknown`.

Matches and entries come oldest edition first, and each edition's codes are in the order they were
listed, as they are within a group. Groups are in the order of their first `from` code, and then come
those that have only a `to` code.

Registering 11 editions of 100,000 codes, looking up each code and finding the groups takes about two
seconds in all, and 400 MB. A call's time grows with the editions and the related codes on its way,
even if it returns few of them. So where thousands of codes merge and then split again, following
each one across both changes takes quadratic time, while `comparable_groups` stays fast. A lookup
only goes as far as the oldest and the newest edition that have values.

## Series and totals
Name editions in any order. Their series is oldest first, and a repeated name counts once. An edition
that you don't name only carries the fates between those that you do. With the sales above:

```stet
sales.put("2010", "tea", 20)
sales.put("2020", "drinks", 26)
for row in sales.totals(["2010", "2020"], sold => sold) {
  figures = row.totals.map(total => match total {
    :sum(sum) => "{sum}"
    :missing(codes) => "no value for {codes.join(" ")}"
  })

  change = if row.changes[0] is some(amount) { "change {amount}" } else { "no change given" }
  Console.print("{figures.join(", ")}: {row.group.steps[0].name}, {change}")
}
```
```text
20, 26: same, change 6
no value for nuts, no value for snacks: same, no change given
no value for tapes, 0: lost, no change given
0, no value for apps: gained, no change given
```
`series` lists `SeriesGroup`s, and `totals` lists a `GroupTotals` row for each of them. Its function
picks the Int to add up from each value, as in `census => census.households`.

| Field | What it lists |
|-|-|
| `group.editions` | For each named edition, its name as `edition`, and the group's `codes` there, if any. |
| `group.steps` | The coverage from each of those to the next. With no codes in either, it's `:same`. |
| `row.totals` | For each edition, the `:sum` of the values stored there, or the codes that are `:missing` one. No codes add up to 0. |
| `row.changes` | For each step, the later total less the earlier. It's none unless the step is `:same`, the group has codes in both editions, and both totals exist. |

Groups are in the order of the oldest named edition in which they have a code, and then of their
first code there. If a total or a change that's due won't fit in an Int, `totals` fails with an
`Overflow`. That names the edition (the later, for a change) and the group's first code there.

Registering 11 editions of 100,000 codes, storing a value for each and totaling them takes about
three seconds, and up to 1 GB. A merge and then a split doesn't slow a series down. Every group lists
every named edition, so if no code ever lasts, their 1,100,000 groups take five seconds and 2.2 GB.

## Which editions to name
Naming another edition can take changes away, in two ways.
- **Name only editions that have values.** If you total all of `history.editions()`, and an edition
  in between has no values, no group gets a change across it. Leave it out, and name the editions on
  either side. Its fates still count, so a loss or a gain that it states is still marked.
- **For the most changes between two editions, name just those two.** A group spans all the editions
  that you name. Say that N is new in 2020, and that A and N merge into M in 2030. Totaling 2010 and
  2020 gives [A] [A] a change. With 2030 too, the group is [A] [A N] [M], whose first step is `:gained`
  and has none. Naming an earlier edition can join groups in the same way.

## What's proved
These hold for every call that returns or fails. They rely on the claims of Stet's own libraries.
- `add_edition` accepts an edition exactly when its name is new, it lists no code twice, each code of
  the edition before has one fate, no other code has any, and the fates are valid. Valid fates lead
  only to listed codes, each split has at least one part and repeats none, and no second fate leads
  to the code that a `:continued` names.
- An accepted edition is recorded as stated, and `editions()` and `codes()` list it. A refused one
  changes nothing, whichever way it was given.
- `add_changes` makes an edition of just the codes that carry on, that a fate leads to, or that you
  give as new. It's accepted exactly when that edition would be in full, the new codes differ and
  really are new, and any list that you give has just that edition's codes, once each. So an edition
  that's accepted with your list has exactly the codes of that list.
- That edition is recorded with the same fates as when it's stated in full, so the same codes are
  related, exact, lost and gained. A code that carries on is an exact match for itself.
- A refusal's reason is true of the call that you made, whichever way you gave the edition. Your list
  is only blamed if nothing else is wrong. A mismatch is only given if the list repeats no code, and
  has just the codes that differ.
- A translation has just the codes that a chain of stated fates leads to, however they're spelled,
  once each and in order. So a code that ended is related to nothing in any later edition.
- A match is exact just when every fate in its chain is `:continued`, and then no other code of that
  edition matches. So a split or a merge is never exact.
- A lookup returns the values that are stored under the related codes, once each and in order, and
  no others. A new map has no values. `put` and `remove` return the value that was under the key.
  They leave the other values alone, and so does adding an edition.
- A lookup never follows a code past the oldest or the newest edition that has values.
- The comparable groups contain each code of both editions exactly once, and nothing else.
- Related codes share a group. No group is empty, or could be divided without parting two related
  codes.
- A group is marked as lost just when one of its `from` codes leads to ground that's gone on the way
  to the other edition, and as gained just when one of its `to` codes does.
- A group that's marked `:same` covers the same ground in both editions, and so does an exact match.
  One that's just `:lost` has gained nothing, and one that's just `:gained` has lost nothing.
- A series has the named editions, oldest first and once each, and each of their codes is in exactly
  one group. Related codes of any two of them share a group, and no group is empty or could be
  smaller. Each step is marked by the same rule as a comparable group, and means the same for ground.
- `totals` has the groups of that series. A total is the exact sum of the group's values in that very
  edition, or else lists just the codes that have none. A change is given just when its step is
  `:same`, the group has codes in both editions and both totals exist, and is their difference. The
  call fails just when a name is unknown, or a total or a change that's due won't fit.
- When every code of a named edition has a value, the groups' totals add up to its whole total.
- A change is never given between totals that cover different ground, or that leave out a code.
- No call panics, short of running out of memory or a panic in the function that you give `totals`.
  Your own program can say `must not panic`.

Where the proofs stop:
- **What they say about ground holds only if your fates tell the whole story.** A split into several
  parts is taken to lose nothing. A part of a split, or a code with several sources, is taken to gain
  nothing new. In `add_changes`, a code whose fate you forget is taken as unchanged, unless a list
  shows the slip. If any of that is untrue, a match may be `:exact`, a group `:same` or a change
  given, though the ground differs.
- Fates don't say which ground went where, so after a merge and then a split, a group may be larger
  than someone who knew the ground would make it.
- A map's answers are proved for Int values, and its totals for the function `value => value`. That
  it doesn't panic is also proved for Text and for a record, by test/importer.sh. The proofs about
  translations, groups and series don't depend on the values.

## What's only tested
- The order of groups, and of the codes within one, and so that a series of two editions lists just
  what `comparable_groups` does. tests/model.tests compares groups, series and translations with a
  model of the ground itself, on generated histories of a few codes and of dozens.
- The order in which `add_changes` lists an edition's codes, and that its groups are in the same
  order as when it's stated in full. The model checks both, on histories that mix the two ways.
- Which mistake a `Refusal` names if an edition has several, and that a mismatch has its codes in
  order and once each.
- Which `Unknown` or `Overflow` a call fails with, and every failure's message.
- The answers of maps of Text values, and the totals of records.
- How long calls take. test/large.stet gives each of its large histories 30 seconds.
