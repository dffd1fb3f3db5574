# editions
A Stet package for code lists, such as product categories or districts, whose codes are renamed,
split and merged between editions. Store values under the codes of their day, look them up from any
other edition, and find the groups of codes whose totals can still be compared.

Add it with `stet add PATH/TO/THIS/FOLDER local/editions`. The first time, that takes about half a
minute, since it proves that the package can't panic.

```stet
import local/editions { EditionMap }

fn main() {
  var sales = EditionMap<Int>.new()
  sales.add_edition("2010", ["tea", "fruit", "nuts", "tapes"])
  sales.add_edition("2020", ["drinks", "fresh", "snacks", "apps"], [
    ("tea", :continued("drinks")),
    ("fruit", :split(["fresh", "snacks"])),
    ("nuts", :merged("snacks")),
    ("tapes", :ended),
  ])

  sales.put("2010", "fruit", 70)
  sales.put("2020", "fresh", 55)
  for entry in sales.lookup("2020", "fresh") {
    Console.print("{entry.edition} {entry.code}: {entry.value}, {entry.relation.name}")
  }

  for group in sales.history.comparable_groups("2010", "2020") {
    Console.print("[{group.from.join(" ")}] [{group.to.join(" ")}] {group.coverage.name}")
  }
}
```
```text
2010 fruit: 70, overlapping
2020 fresh: 55, exact
[tea] [drinks] same
[fruit nuts] [fresh snacks] same
[tapes] [] lost
[] [apps] gained
```
demo/main.stet goes on to compare the totals of two censuses.

## Editions
Add editions oldest first. Give each one's whole list of codes, and a fate for every code of the
edition before. A listed code that no fate leads to is new. A code's *ground* is what it stands for.

| Fate | Meaning |
|-|-|
| `:continued(code)` | That code has exactly the same ground, so no other fate may lead to it. |
| `:split(codes)` | The ground was divided among those codes. With just one, the rest of it ended. |
| `:merged(code)` | The ground is part of that code. If nothing else leads there, the rest is new. |
| `:ended` | No code covers the ground any more. |

Three changes need an edition in between: a split into several parts that also loses ground, a code
with several sources that also gains ground, and a part of a split that also gains ground. Use it to
state the loss as a one-part split, or the gain as a lone merge. Otherwise that loss or gain goes
unmarked, and the group may be `:same` when it isn't.

An unchanged code needs a fate too, since its spelling may have been reused. For many of them, write
`unchanged.map(code => (code, Fate.continued(code)))`.

## Calls
A `History` holds editions alone. An `EditionMap<V>` holds values too, and has its own `history`.

| Call | What it does |
|-|-|
| `History.new()`, `EditionMap<V>.new(history)` | Makes one. The map's history can be left out. |
| `add_edition(name, codes, fates)` | Adds an edition to either, or fails with a `Refusal` that says why. |
| `history.editions()`, `history.codes(edition)` | Lists them, in the order they were given. |
| `history.translate(edition, code, into)` | Lists the related codes of an earlier or later edition. |
| `history.related(edition, code)` | Does that for every edition. |
| `history.comparable_groups(from, to)` | Divides two editions' codes into the smallest groups. |
| `map.put(edition, code, value)`, `get`, `remove` | Work on the value under that very key. |
| `map.lookup(edition, code)` | Lists copies of the related entries of every edition. |

A match is `:exact` if the code was continued through every edition on the way, and otherwise
`:overlapping`. **Compare a group's totals only if its `coverage` is `:same`.** It's `:lost`,
`:gained` or `:lost_and_gained` if the group's codes lead to ground that only one of the two editions
covers. A call that names an edition or a code that was never registered fails with `Unknown`.

Matches and entries come oldest edition first, and each edition's codes are in the order they were
listed, as they are within a group. Groups are in the order of their first `from` code, and then come
those that have only a `to` code.

Registering 11 editions of 100,000 codes, looking up each code and finding the groups takes about two
seconds in all, and 400 MB. A call's time grows with the editions and the related codes on its way,
even if it returns few of them. So where thousands of codes merge and then split again, following
each one across both changes takes quadratic time, while `comparable_groups` stays fast. A lookup
only goes as far as the oldest and the newest edition that have values.

## What's proved
These hold for every call that returns or fails. They rely on the claims of Stet's own libraries.
- An edition is accepted exactly when its name is new, every earlier code has one fate, no other
  code has any, and its list and fates are consistent. It's then recorded as stated, and
  `editions()` and `codes()` list it. A refused edition changes nothing.
- A translation has just the codes that a chain of stated fates leads to, however they're spelled,
  once each and in order. So a code that ended is related to nothing in any later edition.
- A match is exact just when every fate in its chain is `:continued`, and then no other code of that
  edition matches. So a split or a merge is never exact.
- A lookup returns the values that are stored under the related codes, once each and in order, and
  no others. A new map has no values. `put` and `remove` return the value that was under the key.
  They leave the other values alone, and so does adding an edition.
- A lookup never follows a code past the oldest or the newest edition that has values.
- The comparable groups contain each code of both editions exactly once, and nothing else.
- Related codes share a group. No group is empty, or could be divided without parting two related
  codes.
- A group is marked as lost just when one of its `from` codes leads to ground that's gone on the way
  to the other edition, and as gained just when one of its `to` codes does.
- A group that's marked `:same` covers the same ground in both editions, and so does an exact match.
  One that's just `:lost` has gained nothing, and one that's just `:gained` has lost nothing.
- No call panics, short of running out of memory. Your own program can say `must not panic`.

Where the proofs stop:
- They take your fates as true, and hold however the ground moved within them. Nothing can tell that
  a split left out one of its parts. Fates don't say which ground went where, so after a merge and
  then a split, a group may be larger than someone who knew the ground would make it.
- The proofs about `EditionMap` are for Int values. test/importer.sh also proves that it doesn't
  panic with Text or a record. Those about translations and groups don't depend on the values.

## What's only tested
- The order of groups, and of the codes within one. tests/model.tests compares groups and
  translations with a model of the ground itself, on generated histories of a few codes and of dozens.
- Which `Refusal` or `Unknown` a call fails with, and its message.
- The answers of maps of Text values.
- How long calls take. test/large.stet gives each of its large histories 30 seconds.
