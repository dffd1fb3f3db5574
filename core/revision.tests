// Revises an edition whose codes are A and B.
fn revise(codes: [Text], stated: [(Text, Fate)]) -> Revision {
  revise_in_full(Set<Text>.of(["A", "B"]), codes, stated)
}

test "a continued code leads back to its source, and a new one to nothing" {
  revision = revise(["X", "N"], [("A", :continued("X")), ("B", :ended)])
  expect revision.backward.values() == [:continued("A"), :ended]
}

test "read backward, a merge is a split" {
  revision = revise(["X"], [("A", :merged("X")), ("B", :merged("X"))])
  expect revision.backward.values() == [:split(["A", "B"])]
}

test "a part of a split can join another code" {
  revision = revise(["X", "Y"], [("A", :split(["X", "Y"])), ("B", :merged("Y"))])
  expect revision.backward.values() == [:merged("A"), :split(["A", "B"])]
}

test "read backward, a code that shrank grows, and one that grew shrinks" {
  revision = revise(["X", "Y"], [("A", :split(["X"])), ("B", :merged("Y"))])
  expect revision.backward.values() == [:merged("A"), :split(["B"])]
}

test "every earlier code needs a fate, even if it's listed again" {
  expect revise(["A", "B"], []) fails :unaccounted(["A", "B"])
  expect revise(["A", "B"], [("A", :continued("A"))]) fails :unaccounted(["B"])
}

test "only an earlier code has a fate, and only one" {
  expect revise([], [("A", :ended), ("B", :ended), ("C", :ended)]) fails :unknown_source("C")
  expect revise(["X"], [("A", :ended), ("A", :merged("X"))]) fails :duplicate_fate("A")
}

test "a code is listed once" {
  expect revise(["X", "X"], [("A", :ended), ("B", :ended)]) fails :duplicate_code("X")
}

test "a fate leads only to listed codes" {
  fate: Fate = each(:continued("Y"), :merged("Y"), :split(["X", "Y"]))
  expect revise(["X"], [("A", fate), ("B", :ended)]) fails :unknown_target("Y")
}

test "a split has parts, and they differ" {
  fate: Fate = each(:split([]), :split(["X", "X"]))
  expect revise(["X"], [("A", fate), ("B", :ended)]) fails :invalid_split("A")
}

test "a continued code is shared with no other, whichever is stated first" {
  other: Fate = each(:continued("X"), :merged("X"), :split(["X", "Y"]))
  expect revise(["X", "Y"], [("A", :continued("X")), ("B", other)]) fails :shared_continuation("X")
  expect revise(["X", "Y"], [("B", other), ("A", :continued("X"))]) fails :shared_continuation("X")
}
