import editions { EditionMap, Fate, GroupTotals, History, Overflow }
import random
import ./model/drafts { Drafts, drafted_model }
import ./model/ground { figures }
import ./model/inputs { random_names, random_values }
import ./notation { shown_rows }
import ./samples { districts, reused, starting_with }

const largest = Int.max_value()
const smallest = Int.min_value()

// Stores a list of values for each edition, under its codes as they're listed.
fn filled(history: History, values: [List<Int>]) -> EditionMap<Int> {
  var map = EditionMap<Int>.new(history)
  for at, edition in history.editions() {
    for place, code in history.codes(edition) { map.put(edition, code, values[at][place]) }
  }

  map
}

fn censuses() -> EditionMap<Int> {
  filled(districts(), [[100, 50, 7], [60, 45, 55, 0], [9, 58, 99]])
}

fn merger(sources: [Text], target: Str) -> History {
  var history = starting_with("1", sources)
  history.add_edition("2", [target], sources.map(code => (code, Fate.merged(target))))
  history
}

fn all_totals(map: EditionMap<Int>) -> List<GroupTotals> {
  map.totals(map.history.editions(), value => value)
}

test "each group of a series has its totals, and the changes between them" {
  names: List<Text> = ["2021", "2001", "2011", "2001"]
  rows = censuses().totals(names, value => value)
  expect rows.map(row => row.group) == districts().series(names)
  expect rows[0].totals == [:sum(150), :sum(160), :sum(157)]
  expect rows[0].changes == [10, -3]
  expect rows[1].totals == [:sum(7), :sum(0), :sum(9)]
  expect rows[1].changes == [-7, 9]
}

test "totals take any number of names, but not an unknown one" {
  expect censuses().totals([], value => value) == []
  rows = censuses().totals(["2021"], value => value)
  expect rows.map(row => row.totals) == [[:sum(9)], [:sum(58)], [:sum(99)]]
  expect rows.all(row => row.changes.is_empty())
  expect censuses().totals(["2001", "1999"], value => value) fails :edition("1999")
}

test "codes with no value are listed, and leave their group with no total or change" {
  var map = censuses()
  map.remove("2011", "B")
  map.remove("2011", "A2")
  rows = all_totals(map)
  expect rows[0].totals == [:sum(150), :missing(["A2", "B"]), :sum(157)]
  expect rows[0].changes == [none, none]
  expect rows[1] == all_totals(censuses())[1]

  ends = map.totals(["2001", "2021"], value => value)
  expect shown_rows(ends) == ["[A B] [N M] same", "[C] [K] same"]
  expect ends.map(row => row.totals) == [[:sum(150), :sum(157)], [:sum(7), :sum(9)]]
  expect ends.map(row => row.changes) == [[7], [2]]
}

test "only a step that's the same has a change, and no codes add up to 0" {
  rows = all_totals(filled(reused(), [[5, 10], [8], [4, 11]]))
  expect rows.map(row => row.totals)
    == [[:sum(5), :sum(0), :sum(0)], [:sum(10), :sum(8), :sum(11)], [:sum(0), :sum(0), :sum(4)]]
  expect rows.map(row => row.changes) == [[none, none], [none, 3], [none, none]]
}

test "a group has no change before it exists or after it's gone, but one whose values are 0 does" {
  var history = starting_with("2010", ["A", "E", "T"])
  history.add_changes("2020", [("T", :ended)])
  history.add_changes("2030", new_codes: ["Z"])
  rows = all_totals(filled(history, [[10, 0, 3], [20, 0], [20, 0, 5]]))
  expect shown_rows(rows) == [
    "[A] [A] [A] same same",
    "[E] [E] [E] same same",
    "[T] [] [] lost same",
    "[] [] [Z] same gained",
  ]
  expect rows[2].totals == [:sum(3), :sum(0), :sum(0)]
  expect rows[3].totals == [:sum(0), :sum(0), :sum(5)]
  expect rows.map(row => row.changes) == [[10, 0], [0, 0], [none, none], [none, none]]
}

test "an edition in between that has no values takes away every change, unless it's left out" {
  var history = starting_with("2010", ["A", "B"])
  history.add_changes("between", [("A", :split(["A"]))])
  history.add_changes("2020", [("A", :split(["P", "Q"]))])
  var map = EditionMap<Int>.new(history)
  for code in history.codes("2010") { map.put("2010", code, 10) }
  for code in history.codes("2020") { map.put("2020", code, 20) }
  expect all_totals(map).map(row => row.changes) == [[none, none], [none, none]]

  rows = map.totals(["2010", "2020"], value => value)
  expect shown_rows(rows) == ["[A] [P Q] lost", "[B] [B] same"]
  expect rows.map(row => row.changes) == [[none], [10]]
}

test "naming a later edition can take away an earlier step's change" {
  var history = starting_with("2010", ["A"])
  history.add_changes("2020", new_codes: ["N"])
  history.add_changes("2030", [("A", :merged("M")), ("N", :merged("M"))])
  map = filled(history, [[10], [20, 5], [30]])
  pair = map.totals(["2010", "2020"], value => value)
  expect shown_rows(pair) == ["[A] [A] same", "[] [N] gained"]
  expect pair[0].changes == [10]

  rows = all_totals(map)
  expect shown_rows(rows) == ["[A] [A N] [M] gained same"]
  expect rows[0].totals == [:sum(10), :sum(25), :sum(30)]
  expect rows[0].changes == [none, 5]
}

test "naming an earlier edition can take away a later step's change" {
  var history = starting_with("2000", ["M"])
  history.add_changes("2010", [("M", :split(["A", "T"]))])
  history.add_changes("2020", [("T", :ended)])
  map = filled(history, [[12], [10, 5], [20]])
  pair = map.totals(["2010", "2020"], value => value)
  expect shown_rows(pair) == ["[A] [A] same", "[T] [] lost"]
  expect pair.map(row => row.changes) == [[10], [none]]

  rows = all_totals(map)
  expect shown_rows(rows) == ["[M] [A T] [A] same lost"]
  expect rows[0].totals == [:sum(12), :sum(15), :sum(20)]
  expect rows[0].changes == [3, none]
}

test "a total or a change that's due and won't fit fails the call" {
  var map = filled(merger(["A", "B", "C"], "D"), [[largest, 1, -1], [0]])
  expect all_totals(map)[0].totals == [:sum(largest), :sum(0)]
  expect all_totals(map)[0].changes == [-largest]

  map.put("2", "D", -2)
  expect all_totals(map) fails :change("2", "D")

  map.put("2", "D", 0)
  map.put("1", "C", 0)
  expect all_totals(map) fails :total("1", "A")

  map.remove("1", "C")
  expect all_totals(map)[0].totals == [:missing(["C"]), :sum(0)]
  expect all_totals(map)[0].changes == [none]
}

test "the smallest Int fits as a total and as a change" {
  history = merger(["A", "B", "C"], "D")
  expect all_totals(filled(history, [[smallest, -1, 1], [-1]]))[0].totals
    == [:sum(smallest), :sum(-1)]
  expect all_totals(filled(history, [[largest, 0, 0], [-1]]))[0].changes == [smallest]
  expect all_totals(filled(history, [[0, smallest, -1], [-1]])) fails :total("1", "A")
  expect all_totals(filled(history, [[smallest, 0, 0], [0]])) fails :change("2", "D")
}

test "a difference that isn't due needn't fit" {
  rows = all_totals(filled(reused(), [[smallest, smallest], [largest], [0, largest]]))
  expect rows.map(row => row.changes) == [[none, none], [none, 0], [none, none]]
}

test "an edition's whole total needn't fit, but a group's has to" {
  var history = starting_with("1", ["A", "B"])
  history.add_changes("2")
  var map = filled(history, [[largest, largest], [largest, largest]])
  map.add_changes("3", [("A", :merged("M")), ("B", :merged("M"))])
  expect map.totals(["1", "2"], value => value).map(row => row.changes) == [[0], [0]]
  expect map.totals(["2", "3"], value => value) fails :total("2", "A")
}

data Census { people: Int, households: Int }

test "records can be totaled by either of their numbers" {
  var map = EditionMap<Census>.new(merger(["East", "West"], "Center"))
  map.put("1", "East", Census { people: 800, households: 300 })
  map.put("1", "West", Census { people: 700, households: 280 })
  map.put("2", "Center", Census { people: 1450, households: 610 })

  people = map.totals(["1", "2"], census => census.people)
  expect people[0].totals == [:sum(1500), :sum(1450)]
  expect people[0].changes == [-50]

  households = map.totals(["1", "2"], census => census.households)
  expect households[0].totals == [:sum(580), :sum(610)]
  expect households[0].changes == [30]
}

test "totals agree with the model, or fail with a figure that won't fit" (
  drafts: Drafts,
  seed: u64,
) {
  model = drafted_model(drafts)
  var rng = random.new(seed), map = EditionMap<Int>.new(model.history())
  names = random_names(model, edit rng)
  values = random_values(model, edit rng)
  for (edition, code), value in values { map.put(edition, code, value) }

  var overflows = List<Overflow>()
  expected = model.series(names).filter_map(group => figures(group, values, edit overflows))
  rows = map.totals(names, value => value) catch Overflow(overflow) {
    expect overflows.has(overflow)
    return
  }

  expect overflows == []
  expect rows == expected
}
