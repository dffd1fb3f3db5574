import editions { History }
import ./model/drafts { Drafts, drafted_model }
import ./model/wide { wide_model, wide_pairs }
import ./notation { shown_matches }
import ./samples { products, rejoined, starting_with }

test "a renamed code is exact, in both directions and in its own edition" {
  history = products()
  expect shown_matches(history.translate("2000", "tea", "2020")) == ["2020 drinks exact"]
  expect shown_matches(history.translate("2020", "drinks", "2000")) == ["2000 tea exact"]
  expect shown_matches(history.translate("2000", "tea", "2000")) == ["2000 tea exact"]
}

test "a split overlaps its parts, and each part overlaps it" {
  history = products()
  expect shown_matches(history.translate("2000", "fruit", "2010"))
    == ["2010 fresh overlapping", "2010 dried overlapping"]
  expect shown_matches(history.translate("2020", "fresh", "2000")) == ["2000 fruit overlapping"]
}

test "a merge overlaps its sources, and each source overlaps it" {
  history = products()
  expect shown_matches(history.translate("2000", "nuts", "2020")) == ["2020 snacks overlapping"]
  expect shown_matches(history.translate("2020", "snacks", "2000"))
    == ["2000 fruit overlapping", "2000 nuts overlapping"]
}

test "a split that's undone still isn't exact" {
  expect shown_matches(rejoined().translate("1", "A", "3")) == ["3 A overlapping"]
  expect shown_matches(rejoined().translate("3", "A", "1")) == ["1 A overlapping"]
}

test "a code that's reused after a gap is unrelated to its earlier meaning" {
  expect shown_matches(products().related("2000", "tapes")) == ["2000 tapes exact"]
  expect shown_matches(products().related("2020", "tapes")) == ["2020 tapes exact"]
}

test "codes can be swapped or reused in a single revision" {
  var history = starting_with("1", ["A", "B", "C"])
  history.add_edition(
    "2",
    ["A", "B", "C"],
    [("A", :continued("B")), ("B", :continued("A")), ("C", :ended)],
  )
  expect shown_matches(history.related("1", "A")) == ["1 A exact", "2 B exact"]
  expect shown_matches(history.related("2", "A")) == ["1 B exact", "2 A exact"]
  expect history.translate("1", "C", "2") == [] and history.translate("2", "C", "1") == []
}

test "a code's relatives don't include its siblings" {
  expect shown_matches(products().related("2010", "dried"))
    == ["2000 fruit overlapping", "2010 dried exact", "2020 snacks overlapping"]
}

test "an unknown edition or code is a failure" {
  history = products()
  expect history.translate("1990", "tea", "2000") fails :edition("1990")
  expect history.translate("2000", "tea", "2030") fails :edition("2030")
  expect history.translate("2010", "tea", "2000") fails :code("2010", "tea")
  expect history.related("2010", "tapes") fails :code("2010", "tapes")
  expect History.new().related("", "") fails :edition("")
}

test "a translation has the codes that share ground, and an exact one shares it all" (
  drafts: Drafts,
) {
  model = drafted_model(drafts)
  history = model.history()
  for start, edition in model.editions {
    for code in edition.codes {
      for end in 0..model.editions.size {
        matches = history.translate("{start}", code, "{end}")
        expect matches == model.translate(start, code, end)
        for found in matches.filter(each_match => each_match.relation is :exact) {
          expect model.ground(end, [found.code]) == model.ground(start, [code])
        }
      }
    }
  }
}

test "translations agree with the model on dozens of codes" (seed: u64) {
  model = wide_model(seed)
  history = model.history()
  for (start, end) in wide_pairs {
    for code in model.editions[start].codes.first_items(5) {
      expect history.translate("{start}", code, "{end}") == model.translate(start, code, end)
    }
  }
}
