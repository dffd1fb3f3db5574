# editions
This is a Stet package for code lists, such as product categories or districts, whose codes are
renamed, split and merged between editions. You store values under the codes of their day. You can
then look them up from any other edition, and compare totals over groups of codes that still stand
for the same thing. What a code stands for is called its *ground*.

## Getting started
Add the package to your project with `stet add PATH/TO/THIS/FOLDER local/editions`. The first time,
that takes about a minute, since it proves that the package can't panic.

This program adds two editions, stores their sales and compares the totals. Save it as src/main.stet,
and run it with `stet run`.

```stet
import local/editions { EditionMap }

fn main() {
  // List each edition's codes, and say what became of each code of the edition before.
  var sales = EditionMap<Int>.new()
  sales.add_edition("2010", ["tea", "fruit", "nuts", "tapes"])
  sales.add_edition("2020", ["drinks", "fresh", "snacks", "apps"], [
    ("tea", :continued("drinks")),
    ("fruit", :split(["fresh", "snacks"])),
    ("nuts", :merged("snacks")),
    ("tapes", :ended),
  ])

  for (code, sold) in [("tea", 20), ("fruit", 70), ("nuts", 10), ("tapes", 5)] {
    sales.put("2010", code, sold)
  }

  for (code, sold) in [("drinks", 26), ("fresh", 55), ("snacks", 40)] {
    sales.put("2020", code, sold)
  }

  // Each row is one of the smallest groups of codes that can be compared.
  for row in sales.totals(["2010", "2020"], sold => sold) {
    groups = row.group.editions.map(members => "[{members.codes.join(" ")}]")
    figures = row.totals.map(total => match total {
      :sum(sum) => "{sum}"
      :missing(codes) => "no value for {codes.join(" ")}"
    })

    change = if row.changes[0] is some(amount) { "change {amount}" } else { "no change given" }
    Console.print("{groups.join(" ")} {row.group.steps[0].name}: {figures.join(", ")}, {change}")
  }
}
```
```text
[tea] [drinks] same: 20, 26, change 6
[fruit nuts] [fresh snacks] same: 80, 95, change 15
[tapes] [] lost: 5, 0, no change given
[] [apps] gained: 0, no value for apps, no change given
```
Snacks took ground from both fruit and nuts, so those can only be compared together. Tapes ended and
apps are new, so their groups get no change.

The shorter examples below go at the end of that `main`, in order. demo/main.stet is another whole
program, which prints a table of totals for three censuses.

## Editions
Add editions oldest first. Give each one's whole list of codes, and a *fate* for every code of the
edition before, which says what became of it. A listed code that no fate leads to is new.

| Fate | Meaning |
|-|-|
| `:continued(code)` | That code has exactly the same ground, so no other fate may lead to it. |
| `:split(codes)` | The ground was divided among those codes. With just one, the rest of it ended. |
| `:merged(code)` | The ground is part of that code. If nothing else leads there, the rest is new. |
| `:ended` | No code covers the ground any more. |

An edition needs a name of its own, and can't list a code twice. Each code of the edition before has
one fate, and no other code has any. Fates lead only to listed codes. A split has at least one part,
and names none twice.

Three changes need an edition in between: a split into several parts that also loses ground, a code
with several sources that also gains ground, and a part of a split that also gains ground. Use it to
state the loss as a one-part split, or the gain as a lone merge. Otherwise that loss or gain goes
unmarked, and the group may be `:same` when it isn't. If the edition in between has no values, leave it
out of those that you name for `totals` (see "Which editions to name").

`add_edition` needs a fate for an unchanged code too, since its spelling may have been reused.

## Adding just the changes
To say that the rest is unchanged, use `add_changes`. Give it the fates of the codes that changed,
and the codes that are wholly new. Either list can be left out. The two ways can be mixed in one
history.

```stet
sales.add_changes("2030", [("drinks", :split(["hot", "cold"]))], new_codes: ["games"])
Console.print(sales.history.codes("2030").join(" "))
```
```text
fresh snacks apps hot cold games
```
The codes that have no fate carry on, and come first, in their old order. Next come those that the
fates lead to, in the order that they first do, and then the new ones. Values stay under their own
editions, so a code that carries on has none in the new edition until you store one.

- **A code that takes ground from another has changed too.** If A absorbs B, give both
  `("B", :merged("A"))` and `("A", :merged("A"))`. A fate that leads to a code that carries on is
  refused as a `:target_without_fate`.
- **A code isn't new if it carries on, or if a fate leads to it.** Giving it as new is refused as
  `:new_code_carries_on` or `:new_code_is_target`. To reuse a spelling, give the old code a fate, such
  as `:ended`. The two are then unrelated.

## Checking the changes against a list
A fate that you forget, or a target that you misspell, can give a group a false change. So if the
edition has a published list of codes, pass it as `listed`. The edition is then accepted only if that
list has just the codes that your changes produce, once each. Here, the fate of cold is forgotten:

```stet
published: List<Text> = ["apps", "drinks", "fresh", "games", "snacks"]
sales.add_changes("2040", [("hot", :merged("drinks"))], listed: published) catch refusal {
  Console.print("{refusal}")
}
```
```text
the changes don't match the list; produced but not listed: "cold"
```
- Any other mistake is reported first. Next, a list that repeats a code is a `:duplicate_code`.
- Otherwise a `:list_mismatch(only_produced, only_listed)` has every code that your list lacks, in
  the edition's order, and every code that only your list has, in its order.
- Your list's order doesn't matter, and doesn't become the edition's.
- An empty list says that the edition has no codes. With no list, nothing is checked.

**The check can't notice a forgotten change that leaves the list alike,** such as ground that moves
between two codes that both stay.

## Looking up a code
A lookup finds the values of every edition that are related to a code.

```stet
for entry in sales.lookup("2020", "fresh") {
  Console.print("{entry.edition} {entry.code}: {entry.value}, {entry.relation.name}")
}
```
```text
2010 fruit: 70, overlapping
2020 fresh: 55, exact
```
A match is `:exact` if the code was continued through every edition on the way, and otherwise it's
`:overlapping`.

**A merge that's undone leaves its codes related,** since fates don't say which ground went where.
After a merge and then a split, every source is taken to overlap every part, and to lose ground if
any part ends. If A and B merge and then split into A and B again, a lookup of the later A returns
the earlier B too, and all four share a group. So a group may be larger than someone who knew the
ground would make it.

## Calls
A `History` holds editions alone. An `EditionMap<V>` holds values too, and has its own `history`.

| Call | What it does |
|-|-|
| `History.new()`, `EditionMap<V>.new(history)` | Makes one. The map's history can be left out. |
| `add_edition(name, codes, fates)` | Adds an edition to either, or fails with a `Refusal` that says why. |
| `add_changes(name, fates, new_codes, listed)` | Does that from the edition's changes, and checks them against its list if you give one. |
| `history.editions()`, `history.codes(edition)` | Lists them, in the order they were given. |
| `history.translate(edition, code, into)` | Lists the related codes of an earlier or later edition. |
| `history.related(edition, code)` | Does that for every edition. |
| `history.comparable_groups(from, to)` | Divides two editions' codes into the smallest groups. |
| `history.series(editions)` | Does that for any number of editions. |
| `map.put(edition, code, value)`, `get`, `remove` | Work on the value under that very key. |
| `map.lookup(edition, code)` | Lists copies of the related entries of every edition. |
| `map.totals(editions, number_of)` | Gives that series with each group's totals and changes. |

**Compare a group's totals only if its `coverage` is `:same`.** It's `:lost`, `:gained` or
`:lost_and_gained` if the group's codes lead to ground that only one of the two editions covers. Such
a code is still grouped with whatever it does overlap.

A call that names an edition or a code that was never registered fails with `Unknown`.

Matches and entries come oldest edition first, and each edition's codes are in the order they were
listed, as they are within a group. Groups are in the order of their first `from` code, and then come
those that have only a `to` code.

**A history or a map can't be saved** as JSON or as bytes, and no call gives back the fates that you
stated. To have one again after a restart, keep your own record of each edition, and add them again.

## Series and totals
Name editions in any order. Their series is oldest first, and a repeated name counts once. An edition
that you don't name only carries the fates between those that you do.

`series` lists `SeriesGroup`s, and `totals` lists a `GroupTotals` row for each of them. Its function
picks the Int to add up from each value, as in `census => census.households`.

| Field | What it lists |
|-|-|
| `group.editions` | For each named edition, its name as `edition`, and the group's `codes` there, if any. |
| `group.steps` | The coverage from each of those to the next. With no codes in either, it's `:same`. |
| `row.totals` | For each edition, the `:sum` of the values stored there, or the codes that are `:missing` one. No codes add up to 0. |
| `row.changes` | For each step, the later total less the earlier. It's none unless the step is `:same`, the group has codes in both editions, and both totals exist. |

Groups are in the order of the oldest named edition in which they have a code, and then of their
first code there. If a total or a change that's due won't fit in an Int, `totals` fails with an
`Overflow`. That names the edition (the later, for a change) and the group's first code there.

## Which editions to name
Naming another edition can take changes away, in two ways.
- **Name only editions that have values.** If you total all of `history.editions()`, and an edition
  in between has no values, no group gets a change across it. Leave it out, and name the editions on
  either side. Its fates still count, so a loss or a gain that it states is still marked.
- **For the most changes between two editions, name just those two.** A group spans all the editions
  that you name. Say that N is new in 2020, and that A and N merge into M in 2030. Totaling 2010 and
  2020 gives [A] [A] a change. With 2030 too, the group is [A] [A N] [M], whose first step is `:gained`
  and has none. Naming an earlier edition can join groups in the same way.

## Time and memory
These figures are rough, and each includes adding the editions.

| Job | Time | Memory |
|-|-|-|
| With 11 editions of 100,000 codes, look up each code and find the groups. | 2 s | 400 MB |
| Store a value for every code of those editions, and total them. | 3 s | up to 1 GB |
| Do that where no code ever lasts, which gives 1,100,000 groups. | 5 s | 2.2 GB |
| Add 240 editions of 36,000 codes, with two fates each and no values. | 2 s | 2.7 GB |
| Store a value for every code of those, and total them all. | 16 s | 7 GB |

- **A small change costs a whole edition.** However little changed, `add_changes` takes about as much
  time and memory as `add_edition` does.
- **Following a code takes longer with each edition and each related code on its way,** even if the
  call returns few of them. A lookup only goes as far as the oldest and the newest edition that have
  values.
- **Following every code can take quadratic time.** If 20,000 codes merge, split and merge again,
  looking up each one takes 20 s in all. Translating every edition's 1,600 codes into the latest
  takes 5 s for 240 editions, and minutes for 1,095. `comparable_groups` and `series` stay fast in
  both cases.
- **Every group of a series lists every named edition,** even those in which it has no codes.

## What's proved
These hold for every call that returns or fails. They rely on the claims of Stet's own libraries.
- **Editions.** An edition is accepted just when it follows the rules above, and is recorded as you
  stated it. Adding it by its changes records the same fates as stating it in full, so a code that
  carries on is an exact match for itself. An edition that's accepted with your list has exactly the
  codes of that list.
- **Refusals.** A refused edition changes nothing, and the reason is true of the call that you made.
  Your list is only blamed if nothing else is wrong.
- **Translations and lookups.** They give just the codes that a chain of your fates leads to, or the
  values that are stored there, once each and in order. Spelling plays no part, and a split or a
  merge is never exact. Storing or removing a value leaves the others alone, as does adding an edition.
- **Groups, of two editions or of a series.** Each code is in exactly one group, related codes share
  a group, and no group is empty or could be smaller. A group is marked as lost or gained just when
  its codes' fates say so. Where it's `:same` it covers the same ground, as does an exact match.
- **Totals.** A total is the exact sum of the group's values in that edition, or else lists the codes
  that have none. If every code has a value, the groups' totals add up to the edition's whole total.
  `totals` fails only for an unknown name, or for a total or a change that's due and won't fit.
- **Changes.** A change is the difference of two totals. It's given just when its step is `:same`, the
  group has codes in both editions and both totals exist. So it never compares different ground, or
  leaves out a code.
- **Panics.** No call panics, short of running out of memory or a panic in the function that you give
  `totals`. Your own program can say `must not panic`.

The proofs have two limits.
- **What they say about ground holds only if your fates tell the whole story.** A split into several
  parts is taken to lose nothing. A part of a split, or a code with several sources, is taken to gain
  nothing new. In `add_changes`, a code whose fate you forget is taken as unchanged, unless a list
  shows the slip. If any of that is untrue, a match may be `:exact`, a group `:same` or a change
  given, though the ground differs.
- A map's answers are proved for Int values, and its totals for the function `value => value`. That
  it doesn't panic is also proved for Text and for a record, by test/importer.sh. The proofs about
  translations, groups and series don't depend on the values.

## What's only tested
- The order of groups and of their codes is only tested, and so it's only tested that a series of two
  editions lists just what `comparable_groups` does. The tests compare groups, series and translations
  with a model of the ground itself, in tests/model/, on generated histories of up to dozens of codes.
- The model also checks the order in which `add_changes` lists an edition's codes, and that its groups
  are in the same order as when it's stated in full, on histories that mix the two ways.
- Tests check which mistake a `Refusal` names if an edition has several, and that a mismatch has its
  codes in order and once each.
- They check which `Unknown` or `Overflow` a call fails with, and every failure's message.
- They check the answers of maps of Text values, and the totals of records.
- test/large.stet checks how long calls take, and gives each of its large histories 30 seconds. Memory
  is only measured by hand.
