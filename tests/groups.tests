import ./model/drafts { Drafts, drafted_model }
import ./model/wide { wide_model, wide_pairs }
import ./notation { shown_groups }
import ./samples { products, rejoined, starting_with }

test "groups grow only as far as the changes between the two editions need" {
  history = products()
  expect shown_groups(history.comparable_groups("2000", "2010")) == [
    "[tea] [drinks] same",
    "[fruit] [fresh dried] same",
    "[nuts] [nuts] same",
    "[tapes] [] lost",
  ]
  expect shown_groups(history.comparable_groups("2000", "2020")) == [
    "[tea] [drinks] same",
    "[fruit nuts] [fresh snacks] same",
    "[tapes] [] lost",
    "[] [tapes] gained",
  ]
}

test "the order is that of the lists, and not of the spellings or the fates" {
  var history = starting_with("1", ["D", "B", "C", "A"])
  history.add_edition(
    "2",
    ["N", "Z", "X", "M", "Y"],
    [("A", :split(["Y", "Z"])), ("C", :continued("X")), ("B", :ended), ("D", :merged("Y"))],
  )
  expect shown_groups(history.comparable_groups("1", "2"))
    == ["[D A] [Z Y] same", "[B] [] lost", "[C] [X] same", "[] [N] gained", "[] [M] gained"]
  expect shown_groups(history.comparable_groups("2", "1"))
    == ["[N] [] lost", "[Z Y] [D A] same", "[X] [C] same", "[M] [] lost", "[] [B] gained"]
}

test "the later edition can come first" {
  expect shown_groups(products().comparable_groups("2010", "2000")) == [
    "[drinks] [tea] same",
    "[fresh dried] [fruit] same",
    "[nuts] [nuts] same",
    "[] [tapes] gained",
  ]
}

test "an edition compared with itself has a group for each code" {
  expect shown_groups(rejoined().comparable_groups("2", "2")) == ["[P] [P] same", "[Q] [Q] same"]
}

test "a split that's undone covers the same ground" {
  expect shown_groups(rejoined().comparable_groups("1", "3")) == ["[A] [A] same"]
}

test "codes that met only in one that ended stay apart, and aren't the same" {
  var history = starting_with("1", ["A", "B"])
  history.add_edition("2", ["P", "Q", "R"], [("A", :split(["P", "Q"])), ("B", :split(["Q", "R"]))])
  history.add_edition(
    "3",
    ["X", "Y"],
    [("P", :continued("X")), ("Q", :ended), ("R", :continued("Y"))],
  )
  expect shown_groups(history.comparable_groups("1", "2")) == ["[A B] [P Q R] same"]
  expect shown_groups(history.comparable_groups("1", "3")) == ["[A] [X] lost", "[B] [Y] lost"]
  expect shown_groups(history.comparable_groups("3", "1")) == ["[X] [A] gained", "[Y] [B] gained"]
}

test "a code that takes in a new one has gained ground" {
  var history = starting_with("1", ["A"])
  history.add_edition("2", ["A", "N"], [("A", :continued("A"))])
  history.add_edition("3", ["A"], [("A", :merged("A")), ("N", :merged("A"))])
  expect shown_groups(history.comparable_groups("1", "3")) == ["[A] [A] gained"]
}

test "a split into one part loses ground, and a merge of one code gains it" {
  var history = starting_with("1", ["A"])
  history.add_edition("2", ["A"], [("A", :split(["A"]))])
  history.add_edition("3", ["A"], [("A", :merged("A"))])
  expect shown_groups(history.comparable_groups("1", "2")) == ["[A] [A] lost"]
  expect shown_groups(history.comparable_groups("2", "3")) == ["[A] [A] gained"]
  expect shown_groups(history.comparable_groups("1", "3")) == ["[A] [A] lost_and_gained"]
}

test "an edition in between can say that a split lost ground, or that a merge gained some" {
  var history = starting_with("1", ["A", "B", "C"])
  history.add_edition(
    "between",
    ["A", "M"],
    [("A", :split(["A"])), ("B", :merged("M")), ("C", :merged("M"))],
  )
  history.add_edition("2", ["P", "Q", "M"], [("A", :split(["P", "Q"])), ("M", :merged("M"))])
  expect shown_groups(history.comparable_groups("1", "2")) == ["[A] [P Q] lost", "[B C] [M] gained"]
}

test "an edition in between can say that a part of a split gained ground" {
  var history = starting_with("1", ["A"])
  history.add_edition("between", ["P", "Q"], [("A", :split(["P", "Q"]))])
  history.add_edition("2", ["P", "Q"], [("P", :merged("P")), ("Q", :continued("Q"))])
  expect shown_groups(history.comparable_groups("1", "between")) == ["[A] [P Q] same"]
  expect shown_groups(history.comparable_groups("1", "2")) == ["[A] [P Q] gained"]
}

test "nothing is related across an empty edition" {
  var history = starting_with("1", ["A"])
  history.add_edition("2", [], [("A", :ended)])
  history.add_edition("3", ["A"])
  expect shown_groups(history.comparable_groups("1", "3")) == ["[A] [] lost", "[] [A] gained"]
  expect history.comparable_groups("2", "2") == []
}

test "both editions have to exist" {
  expect products().comparable_groups("1990", "2000") fails :edition("1990")
  expect products().comparable_groups("2000", "2030") fails :edition("2030")
}

test "groups and their codes are in the order that the codes were listed" (drafts: Drafts) {
  model = drafted_model(drafts)
  history = model.history()
  for start in 0..model.editions.size {
    for end in 0..model.editions.size {
      expect history.comparable_groups("{start}", "{end}") == model.groups(start, end)
    }
  }
}

test "groups have each code once, say how their ground compares, and can't be smaller" (
  drafts: Drafts,
) {
  model = drafted_model(drafts)
  history = model.history()
  for start, first in model.editions {
    for end, second in model.editions {
      groups = history.comparable_groups("{start}", "{end}")
      expect groups.flat_map(group => group.from).sorted() == first.codes.sorted()
      expect groups.flat_map(group => group.to).sorted() == second.codes.sorted()
      for group in groups { model.check_group(group, start, end) }
    }
  }
}

test "groups agree with the model on dozens of codes" (seed: u64) {
  model = wide_model(seed)
  history = model.history()
  for (start, end) in wide_pairs {
    expect history.comparable_groups("{start}", "{end}") == model.groups(start, end)
  }
}
