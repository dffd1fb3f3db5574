import editions { History }
import ./samples { starting_with }

test "editions and codes keep their order" {
  var history = starting_with("old", ["B", "A"])
  history.add_edition("new", ["Z", "A"], [("A", :continued("A")), ("B", :ended)])
  expect history.editions() == ["old", "new"]
  expect history.codes("old") == ["B", "A"] and history.codes("new") == ["Z", "A"]
  expect history.codes("next") fails :edition("next")
}

test "an edition accounts for the one just before it" {
  var history = History.new()
  expect history.add_edition("1", ["A"], [("A", :ended)]) fails :unknown_source("A")
  history.add_edition("1", ["A"])
  history.add_edition("2", ["B"], [("A", :continued("B"))])
  expect history.add_edition("3", [], [("A", :ended)]) fails :unknown_source("A")
  expect history.add_edition("3", []) fails :unaccounted(["B"])
}

test "a refused edition changes nothing, and can be tried again" {
  var history = starting_with("1", ["A"])
  before = history
  expect history.add_edition("1", [], [("A", :ended)]) fails :duplicate_edition("1")
  expect history.add_edition("2", ["A"]) fails :unaccounted(["A"])
  expect history == before

  history.add_edition("2", [], [("A", :ended)])
  expect history.codes("2") == []
}
