import editions { Group, History }
import random
import ./model/drafts { Drafts, drafted_model }
import ./model/inputs { random_names }
import ./model/wide { wide_model }
import ./notation { shown_series }
import ./samples { districts, reused, starting_with }

test "a series is oldest first, and counts a repeated name once" {
  groups = districts().series(["2021", "2001", "2011", "2001"])
  expect shown_series(groups) == ["[A B] [A1 A2 B] [N M] same same", "[C] [C] [K] same same"]
  for group in groups {
    expect group.editions.map(members => members.edition) == ["2001", "2011", "2021"]
  }
}

test "one name gives each code its own group, and no names give no groups" {
  expect shown_series(districts().series(["2021"])) == ["[K]", "[N]", "[M]"]
  expect shown_series(districts().series(["2021", "2021"])) == ["[K]", "[N]", "[M]"]
  expect districts().series([]) == []
  expect History.new().series([]) == []
}

test "every edition of a series has to exist" {
  expect districts().series(["2001", "1999"]) fails :edition("1999")
  expect districts().series(["2031", "2001", "1999"]) fails :edition("2031")
}

test "a break marks only its own step, and a reused code starts a new group" {
  expect shown_series(reused().series(["1", "2", "3"]))
    == ["[P] [] [] lost same", "[Q] [Q] [Q] lost same", "[] [] [P] same gained"]
}

test "codes that met only in an edition that isn't named stay apart" {
  var history = starting_with("1", ["A", "B"])
  history.add_edition("2", ["C"], [("A", :merged("C")), ("B", :merged("C"))])
  history.add_edition("3", [], [("C", :ended)])
  expect shown_series(history.series(["1", "2", "3"])) == ["[A B] [C] [] same lost"]
  expect shown_series(history.series(["1", "3"])) == ["[A] [] lost", "[B] [] lost"]
}

test "a later merge joins a code that lost ground to one that gained some" {
  var history = starting_with("old", ["A", "B"])
  history.add_edition("middle", ["A", "B"], [("A", :split(["A"])), ("B", :merged("B"))])
  history.add_edition("new", ["C"], [("A", :merged("C")), ("B", :merged("C"))])
  expect shown_series(history.series(["middle", "old"])) == ["[A] [A] lost", "[B] [B] gained"]
  expect shown_series(history.series(["middle", "new", "old"]))
    == ["[A B] [A B] [C] lost_and_gained same"]
}

test "a series agrees with the model" (drafts: Drafts, seed: u64) {
  var rng = random.new(seed)
  for model in [drafted_model(drafts), wide_model(seed)] {
    names = random_names(model, edit rng)
    expect model.history().series(names) == model.series(names)
  }
}

test "a series of two editions agrees with their comparable groups" (drafts: Drafts) {
  history = drafted_model(drafts).history()
  for end in 1..=drafts.size {
    for start in 0..end {
      pairs = history.series(["{end}", "{start}"]).map(group => Group {
        from: group.editions[0].codes,
        to: group.editions[1].codes,
        coverage: group.steps[0],
      })

      expect pairs == history.comparable_groups("{start}", "{end}")
    }
  }
}
