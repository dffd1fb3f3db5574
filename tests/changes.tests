import editions { EditionMap, Fate, History }
import random
import ./model/drafts { Drafts, drafted_model }
import ./model/inputs { random_names }
import ./notation { shown_entries, shown_groups, shown_matches, shown_rows }
import ./samples { starting_with }

fn redrawn() -> History {
  var history = starting_with("2010", ["A", "B", "C", "D", "E"])
  history.add_changes(
    "2020",
    [("D", :merged("M")), ("B", :split(["B2", "B1"])), ("C", :merged("M"))],
    ["N"],
  )
  history
}

test "an edition lists the codes that carry on, then those that fates lead to, then new ones" {
  history = redrawn()
  expect history.codes("2020") == ["A", "E", "M", "B2", "B1", "N"]
  expect shown_groups(history.comparable_groups("2010", "2020"))
    == ["[A] [A] same", "[B] [B2 B1] same", "[C D] [M] same", "[E] [E] same", "[] [N] gained"]
}

test "with no changes, every code is an exact match for itself" {
  var history = redrawn()
  history.add_changes("2021")
  expect history.codes("2021") == ["A", "E", "M", "B2", "B1", "N"]
  for code in history.codes("2021") {
    expect shown_matches(history.translate("2021", code, "2020")) == ["2020 {code} exact"]
  }

  expect shown_matches(history.translate("2010", "B", "2021"))
    == ["2021 B2 overlapping", "2021 B1 overlapping"]
}

test "a code that has carried on can be renamed or ended later" {
  var history = redrawn()
  history.add_changes("2021")
  history.add_changes("2022", [("A", :continued("Z")), ("N", :ended)])
  expect history.codes("2022") == ["E", "M", "B2", "B1", "Z"]
  expect shown_matches(history.translate("2010", "A", "2022")) == ["2022 Z exact"]
  expect shown_matches(history.translate("2010", "E", "2022")) == ["2022 E exact"]
  expect shown_matches(history.translate("2021", "N", "2022")) == []
}

test "a value stays under its own edition, though its code carries on" {
  var map = EditionMap<Int>.new(starting_with("1", ["A", "B", "C"]))
  for (code, value) in [("A", 10), ("B", 20), ("C", 5)] { map.put("1", code, value) }
  expect map.add_changes("2", [("Q", :ended)]) fails :unknown_source("Q")
  map.add_changes("2", [("B", :merged("D")), ("C", :merged("D"))])
  expect map.get("2", "A") is none
  expect shown_entries(map.lookup("2", "A")) == ["1 A exact 10"]

  map.put("2", "A", 12)
  map.put("2", "D", 24)
  rows = map.totals(["1", "2"], value => value)
  expect shown_rows(rows) == ["[A] [A] same", "[B C] [D] same"]
  expect rows.map(row => row.totals) == [[:sum(10), :sum(12)], [:sum(25), :sum(24)]]
  expect rows.map(row => row.changes) == [[2], [-1]]
}

test "the first edition can be added by its changes, and the two ways can be mixed" {
  var history = History.new()
  expect history.add_changes("1", [("X", :ended)]) fails :unknown_source("X")
  history.add_changes("1", new_codes: ["X", "Y"])
  expect history.codes("1") == ["X", "Y"]
  history.add_edition("2", ["Y", "X"], [("X", :continued("X")), ("Y", :continued("Y"))])
  history.add_changes("3", new_codes: ["W", "V"])
  expect history.codes("3") == ["Y", "X", "W", "V"]
}

test "a mistake in the changes is refused with its reason" {
  var history = starting_with("1", ["A", "B"])
  expect history.add_changes("1") fails :duplicate_edition("1")
  expect history.add_changes("2", [("Q", :ended)]) fails :unknown_source("Q")
  expect history.add_changes("2", [("A", :ended), ("A", :merged("M"))]) fails :duplicate_fate("A")
  expect history.add_changes("2", [("A", :split([]))]) fails :invalid_split("A")
  expect history.add_changes("2", [("A", :split(["P", "P"]))]) fails :invalid_split("A")
  expect history.add_changes("2", new_codes: ["N", "N"]) fails :duplicate_code("N")
  expect history.add_edition("2", ["A", "B"], [("A", :continued("A"))]) fails :unaccounted(["B"])
  expect history.editions() == ["1"]
}

test "a code that carries on can't take ground from another" {
  var history = starting_with("1", ["A", "B"])
  fate: Fate = each(:continued("A"), :merged("A"), :split(["A", "B"]))
  expect history.add_changes("2", [("B", fate)]) fails :target_without_fate("A")
}

test "a code that's said to continue as itself can't take ground, whichever way it's added" {
  var history = starting_with("1", ["A", "B"])
  fates: List<(Text, Fate)> = [("A", :continued("A")), ("B", :merged("A"))]
  expect history.add_changes("2", fates) fails :shared_continuation("A")
  expect history.add_edition("2", ["A"], fates) fails :shared_continuation("A")
}

test "a code absorbs another by merging into itself" {
  var history = starting_with("1", ["A", "B", "C"])
  history.add_changes("2", [("B", :merged("A")), ("A", :merged("A"))])
  expect history.codes("2") == ["C", "A"]
  expect shown_matches(history.translate("2", "A", "1")) == ["1 A overlapping", "1 B overlapping"]
}

test "a code isn't new if it carries on, or if a fate leads to it" {
  var history = starting_with("1", ["A", "B"])
  expect history.add_changes("2", new_codes: ["A"]) fails :new_code_carries_on("A")
  expect history.add_changes("2", [("A", :merged("N"))], ["N"]) fails :new_code_is_target("N")
}

test "a code with two mistakes is refused for one of them" {
  var history = starting_with("1", ["A", "B", "C"])
  expect history.add_changes("2", new_codes: ["A", "A"]) fails :duplicate_code("A")
  expect history.add_changes("2", [("B", :merged("A"))], ["A"]) fails :new_code_carries_on("A")
  expect history.add_changes("2", [
    ("B", :continued("A")),
    ("C", :merged("A")),
  ]) fails :shared_continuation("A")
}

test "a mistake in the name comes first, then one in a fate, in a new code and in a target" {
  var history = starting_with("1", ["A", "B"])
  fates: List<(Text, Fate)> = [("B", :merged("A")), ("Q", :ended)]
  expect history.add_changes("1", fates, ["N", "N"]) fails :duplicate_edition("1")
  expect history.add_changes("2", fates, ["N", "N"]) fails :unknown_source("Q")
  expect history.add_changes("2", fates[..1], ["N", "N"]) fails :duplicate_code("N")
  expect history.add_changes("2", fates[..1], ["N"]) fails :target_without_fate("A")
}

test "of several codes that aren't new, the first that the edition already has is reported" {
  var history = starting_with("1", ["A"])
  expect history.add_changes("2", new_codes: ["N", "A", "N"]) fails :new_code_carries_on("A")
  expect history.add_changes("2", new_codes: ["N", "N", "A"]) fails :duplicate_code("N")
  expect history.add_changes("2", new_codes: ["A", "N", "N", "A"]) fails :duplicate_code("A")
}

test "of several fates that lead to a code that can't take their ground, the first is reported" {
  var history = starting_with("1", ["A", "B", "C", "D"])
  sharing: List<(Text, Fate)> = [("A", :continued("X")), ("B", :merged("X"))]
  absorbing: List<(Text, Fate)> = [("C", :merged("D"))]
  expect history.add_changes("2", sharing + absorbing) fails :shared_continuation("X")
  expect history.add_changes("2", absorbing + sharing) fails :target_without_fate("D")

  between = sharing[..1] + absorbing + sharing[1..]
  expect history.add_changes("2", between) fails :target_without_fate("D")
}

test "a new code can reuse the spelling of one that has a fate" {
  var history = starting_with("1", ["A", "B"])
  fate: Fate = each(:ended, :continued("Z"))
  history.add_changes("2", [("A", fate)], ["A"])
  expect shown_matches(history.translate("2", "A", "1")) == []
}

test "a code that's said to continue as itself is listed after those that carry on" {
  var history = starting_with("1", ["A", "B"])
  history.add_changes("2", [("A", :continued("A"))])
  expect history.codes("2") == ["B", "A"]
  expect shown_matches(history.translate("1", "A", "2")) == ["2 A exact"]
}

test "names and codes are compared byte for byte" {
  var history = starting_with("1", ["01", "1", "a", "A"])
  history.add_changes("01", [("1", :ended), ("a", :continued("b"))])
  expect history.codes("01") == ["01", "A", "b"]
  expect shown_groups(history.comparable_groups("1", "01"))
    == ["[01] [01] same", "[1] [] lost", "[a] [b] same", "[A] [A] same"]
}

test "editions give the model's answers, whether they're added in full or by their changes" (
  drafts: Drafts,
  seed: u64,
) {
  var rng = random.new(seed), model = drafted_model([]), mixed = model.history()
  for at, draft in drafts {
    var edition = draft.edition_after(model.editions[at].codes)
    rng.shuffle(edit edition.fates)
    if rng.chance(0.75) {
      edition.codes = edition.listed_by_changes(model.editions[at].codes)
      mixed.add_changes("{at + 1}", edition.changed(), edition.new_codes())
    } else {
      mixed.add_edition("{at + 1}", edition.codes, edition.fates)
    }

    model.add(edition)
  }

  names = random_names(model, edit rng)
  for history in [mixed, model.history()] {
    expect history.series(names) == model.series(names)
    for start, edition in model.editions {
      expect history.codes("{start}") == edition.codes
      for end in 0..model.editions.size {
        expect history.comparable_groups("{start}", "{end}") == model.groups(start, end)
        for code in edition.codes {
          expect history.translate("{start}", code, "{end}") == model.translate(start, code, end)
        }
      }
    }
  }
}
