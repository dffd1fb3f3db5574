// Editions that are added by their changes, and checked against a list of their codes.
import editions { EditionMap, Fate, History }
import random
import ./model/drafts { Draft, Drafts, Letter, drafted_model }
import ./notation { shown_entries, shown_rows }
import ./samples { starting_with }

fn four_tens() -> EditionMap<Int> {
  var map = EditionMap<Int>.new(starting_with("1", ["A", "B", "C", "D"]))
  for code in ["A", "B", "C", "D"] { map.put("1", code, 10) }
  map
}

const two_merges: List<(Text, Fate)> = [("A", :merged("M")), ("B", :merged("M"))]

test "a list shows a forgotten fate or a misspelled target, and the map stays as it was" {
  var map = four_tens()
  expect map.add_changes("2", two_merges, listed: ["M", "D"]) fails :list_mismatch(["C"], [])
  expect map.add_changes("2", two_merges + [("C", :merged("M "))], listed: [
    "M", "D",
  ]) fails :list_mismatch(["M "], [])
  expect map == four_tens()
}

test "a list that matches is accepted, and its order doesn't become the edition's" {
  var map = four_tens()
  map.add_changes("2", two_merges + [("C", :merged("M"))], listed: ["M", "D"])
  expect map.history.codes("2") == ["D", "M"]

  map.put("2", "M", 30)
  map.put("2", "D", 10)
  rows = map.totals(["1", "2"], value => value)
  expect shown_rows(rows) == ["[A B C] [M] same", "[D] [D] same"]
  expect rows.map(row => row.totals) == [[:sum(30), :sum(30)], [:sum(10), :sum(10)]]
  expect rows.map(row => row.changes) == [[0], [0]]
}

test "other mistakes come first, then a repeat in the list, and then all that doesn't match" {
  var history = starting_with("1", ["A", "B", "C"])
  fates: List<(Text, Fate)> = [("A", :split(["Q", "P"]))]
  expect history.add_changes("2", fates, ["N"], ["Y", "C", "P", "X"]) fails :list_mismatch(
    ["B", "Q", "N"],
    ["Y", "X"],
  )
  expect history.add_changes("2", fates, ["N"], ["B", "B"]) fails :duplicate_code("B")
  expect history.add_changes("2", fates, ["N"], []) fails :list_mismatch(
    ["B", "C", "Q", "P", "N"],
    [],
  )
  expect history.add_changes("1", fates, ["N"], []) fails :duplicate_edition("1")
  expect history.add_changes("2", fates, ["C"], ["B", "B"]) fails :new_code_carries_on("C")

  history.add_changes("2", fates, ["N"])
  expect history.codes("2") == ["B", "C", "Q", "P", "N"]
}

test "an empty list says that the edition has no codes" {
  var history = starting_with("1", ["A"])
  history.add_changes("2", [("A", :ended)], listed: [])
  expect history.codes("2") == []
}

test "two codes can swap spellings, though the list stays alike" {
  var map = EditionMap<Int>.new(starting_with("1", ["A", "B", "C"]))
  map.put("1", "A", 1)
  map.put("1", "B", 2)
  map.add_changes("2", [("A", :continued("B")), ("B", :continued("A"))], listed: ["A", "B", "C"])
  expect map.history.codes("2") == ["C", "B", "A"]
  expect shown_entries(map.lookup("2", "A")) == ["1 B exact 2"]
}

test "the first edition can be checked against a list" {
  var history = History.new()
  expect history.add_changes("1", [], ["X", "Y"], listed: ["Y"]) fails :list_mismatch(["X"], [])
  expect history.editions() == []

  history.add_changes("1", [], ["X", "Y"], listed: ["Y", "X"])
  expect history.codes("1") == ["X", "Y"]
}

test "changes are accepted with the model's codes in any order, and with no other list" (
  drafts: Drafts,
  draft: Draft,
  letters: [Letter?; 5],
  seed: u64,
) {
  model = drafted_model(drafts)
  earlier = model.editions[drafts.size].codes
  edition = draft.edition_after(earlier)
  (fates, new_codes) = (edition.changed(), edition.new_codes())
  produced = edition.listed_by_changes(earlier)
  listed: List<Text> = letters.filter_map(letter => letter?.name)

  var rng = random.new(seed), history = model.history()
  if Set.of(listed).size < listed.size {
    expect history.add_changes("next", fates, new_codes, listed) fails :duplicate_code(code)
      and listed.count(other => other == code) > 1
  } else if listed.sorted() != produced.sorted() {
    expect history.add_changes("next", fates, new_codes, listed) fails :list_mismatch(lacks, adds)
      and lacks == produced.filter(code => not listed.has(code))
      and adds == listed.filter(code => not produced.has(code))
  }

  history.add_changes("next", fates, new_codes, rng.sample(produced, produced.size))
  var unchecked = model.history()
  unchecked.add_changes("next", fates, new_codes)
  expect history == unchecked and history.codes("next") == produced
}
