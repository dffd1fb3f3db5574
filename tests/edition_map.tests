import editions { EditionMap, Entry }
import ./model/drafts { Drafts, Letter, drafted_model }
import ./notation { shown_entries, shown_rows }
import ./samples { products, starting_with }

test "a value is stored, replaced and removed under its own key" {
  var labels = EditionMap<Text>.new(products())
  expect labels.put("2000", "nuts", "Nuts") is none
  expect labels.put("2000", "nuts", "Edible nuts") == "Nuts"
  expect labels.get("2010", "nuts") is none
  expect labels.remove("2010", "nuts") is none
  expect labels.get("2000", "nuts") == "Edible nuts"
  expect labels.remove("2000", "nuts") == "Edible nuts"
  expect labels.lookup("2000", "nuts") == []
}

test "a lookup finds the related entries of earlier and later editions" {
  var sales = EditionMap<Int>.new(products())
  sales.put("2020", "snacks", 4)
  sales.put("2020", "fresh", 3)
  sales.put("2000", "nuts", 2)
  sales.put("2000", "fruit", 1)
  expect shown_entries(sales.lookup("2010", "nuts"))
    == ["2000 nuts exact 2", "2020 snacks overlapping 4"]
  expect shown_entries(sales.lookup("2020", "fresh"))
    == ["2000 fruit overlapping 1", "2020 fresh exact 3"]
  expect sales.lookup("2010", "drinks") == []
}

test "a reused code keeps a value for each meaning" {
  var sales = EditionMap<Int>.new(products())
  sales.put("2000", "tapes", 1)
  expect sales.lookup("2020", "tapes") == []
  expect sales.put("2020", "tapes", 2) is none
  expect shown_entries(sales.lookup("2000", "tapes")) == ["2000 tapes exact 1"]
  expect shown_entries(sales.lookup("2020", "tapes")) == ["2020 tapes exact 2"]
}

test "an edition that's added later finds the values that were already stored" {
  var sales = EditionMap<Int>.new()
  sales.add_edition("1", ["A"])
  sales.put("1", "A", 7)
  expect sales.add_edition("2", ["B"]) fails :unaccounted(["A"])
  sales.add_edition("2", ["B"], [("A", :continued("B"))])
  sales.put("2", "B", 8)
  expect sales.history.editions() == ["1", "2"]
  expect shown_entries(sales.lookup("2", "B")) == ["1 A exact 7", "2 B exact 8"]
}

test "a key has to be a code of its edition" {
  var sales = EditionMap<Int>.new(products())
  expect sales.put("2010", "tea", 1) fails :code("2010", "tea")
  expect sales.get("2010", "tea") fails :code("2010", "tea")
  expect sales.remove("1990", "tea") fails :edition("1990")
  expect sales.lookup("1990", "tea") fails :edition("1990")
}

test "a map keeps its own copy of the history" {
  var history = starting_with("1", ["A"])
  var map = EditionMap<Int>.new(history)
  history.add_edition("2", [], [("A", :ended)])
  expect map.history.editions() == ["1"]

  map.add_edition("2", ["B"], [("A", :continued("B"))])
  expect map.history.codes("2") == ["B"] and history.codes("2") == []
}

test "a merge that's undone leaves its codes related" {
  var history = starting_with("1", ["A", "B"])
  history.add_edition("2", ["M"], [("A", :merged("M")), ("B", :merged("M"))])
  history.add_edition("3", ["A", "B"], [("M", :split(["A", "B"]))])
  var map = EditionMap<Int>.new(history)
  for (edition, code, value) in [("1", "A", 1), ("1", "B", 2), ("3", "A", 4), ("3", "B", 8)] {
    map.put(edition, code, value)
  }

  expect shown_entries(map.lookup("3", "A"))
    == ["1 A overlapping 1", "1 B overlapping 2", "3 A exact 4"]

  rows = map.totals(["1", "3"], value => value)
  expect shown_rows(rows) == ["[A B] [A B] same"]
  expect rows[0].totals == [:sum(3), :sum(12)] and rows[0].changes == [9]
}

test "a lookup returns the values of the codes that share ground" (
  drafts: Drafts,
  unset: Letter,
  is_emptied: [Bool; 6],
) {
  model = drafted_model(drafts)
  var map = EditionMap<Text>.new(model.history()), removed = Set<(Text, Text)>()
  for at, edition in model.editions {
    for code in edition.codes { map.put("{at}", code, "{code} of {at}") }
    for code in edition.codes.filter(listed => is_emptied[at] or listed == unset.name) {
      map.remove("{at}", code)
      removed.add(("{at}", code))
    }
  }

  for start, edition in model.editions {
    for code in edition.codes {
      related =
        List.filled_by(model.editions.size, end => model.translate(start, code, end)).join([])
      stored = related.filter(found => not removed.has((found.edition, found.code)))
      expected = stored.map(found => Entry<Text> {
        edition: found.edition,
        code: found.code,
        relation: found.relation,
        value: "{found.code} of {found.edition}",
      })

      expect map.history.related("{start}", code) == related
      expect map.lookup("{start}", code) == expected
    }
  }
}
