import editions { History }

pub fn starting_with(name: Str, codes: [Text]) -> History {
  var history = History.new()
  history.add_edition(name, codes)
  history
}

// Tea is renamed. Fruit splits, and one of its parts later merges with nuts. The code for tapes
// ends, and is later used for something new.
pub fn products() -> History {
  var history = starting_with("2000", ["tea", "fruit", "nuts", "tapes"])
  history.add_edition(
    "2010",
    ["drinks", "fresh", "dried", "nuts"],
    [
      ("tea", :continued("drinks")),
      ("fruit", :split(["dried", "fresh"])),
      ("nuts", :continued("nuts")),
      ("tapes", :ended),
    ],
  )

  history.add_edition(
    "2020",
    ["drinks", "fresh", "snacks", "tapes"],
    [
      ("drinks", :continued("drinks")),
      ("fresh", :continued("fresh")),
      ("dried", :merged("snacks")),
      ("nuts", :merged("snacks")),
    ],
  )

  history
}

// A splits in edition 2, and its parts merge into A again in edition 3.
pub fn rejoined() -> History {
  var history = starting_with("1", ["A"])
  history.add_edition("2", ["P", "Q"], [("A", :split(["P", "Q"]))])
  history.add_edition("3", ["A"], [("P", :merged("A")), ("Q", :merged("A"))])
  history
}

// A splits, and one of its parts then merges with B. C is only renamed.
pub fn districts() -> History {
  var history = starting_with("2001", ["A", "B", "C"])
  history.add_edition(
    "2011",
    ["A1", "A2", "B", "C"],
    [("A", :split(["A1", "A2"])), ("B", :continued("B")), ("C", :continued("C"))],
  )
  history.add_edition(
    "2021",
    ["K", "N", "M"],
    [("A1", :continued("N")), ("A2", :merged("M")), ("B", :merged("M")), ("C", :continued("K"))],
  )
  history
}

// P ends and Q shrinks in edition 2. Edition 3 uses P for something new.
pub fn reused() -> History {
  var history = starting_with("1", ["P", "Q"])
  history.add_edition("2", ["Q"], [("P", :ended), ("Q", :split(["Q"]))])
  history.add_edition("3", ["P", "Q"], [("Q", :continued("Q"))])
  history
}
