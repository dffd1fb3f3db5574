// Compares two censuses of a town whose districts were redrawn between them.
import editions { EditionMap }

fn censuses() -> EditionMap<Int> {
  var people = EditionMap<Int>.new()
  people.add_edition("2011", ["Harbor", "North", "East", "West", "Island"])
  people.add_edition(
    "2021",
    ["Docks", "Hill", "Vale", "Center", "Island"],
    [
      ("Harbor", :continued("Docks")),
      ("North", :split(["Hill", "Vale"])),
      ("East", :merged("Center")),
      ("West", :merged("Center")),
      ("Island", :ended),  // It went to the next town. The Island of 2021 is reclaimed land.
    ],
  )

  counted = [
    ("2011", "Harbor", 1200),
    ("2011", "North", 3000),
    ("2011", "East", 800),
    ("2011", "West", 700),
    ("2011", "Island", 90),
    ("2021", "Docks", 1350),
    ("2021", "Hill", 1900),
    ("2021", "Vale", 1600),
    ("2021", "Center", 1450),
    ("2021", "Island", 400),
  ]

  for (edition, district, count) in counted { people.put(edition, district, count) }
  people
}

// Lists some districts with their total, or returns none if one of them wasn't counted.
fn summary(people: EditionMap<Int>, edition: Str, districts: [Text]) -> Text? {
  var total = 0
  for district in districts { total += try people.get(edition, district) }
  "{districts.join(" + ")} ({total})"
}

fn main() {
  people = censuses()
  for district in ["Docks", "Hill", "Island"] {
    Console.print("Records for {district}, as drawn in 2021:")
    for entry in people.lookup("2021", district) {
      Console.print("  {entry.edition} {entry.code}: {entry.value}, {entry.relation.name}")
    }
  }

  Console.print("From 2011 to 2021:")
  for group in people.history.comparable_groups("2011", "2021") {
    before = summary(people, "2011", group.from) else "no count"
    after = summary(people, "2021", group.to) else "no count"
    Console.print(match group.coverage {
      :same => "  {before} became {after}"
      :lost if group.to.is_empty() => "  {before} is gone"
      :gained if group.from.is_empty() => "  {after} is new"
      :lost | :gained | :lost_and_gained => "  {before} only overlaps {after}"
    })
  }
}
