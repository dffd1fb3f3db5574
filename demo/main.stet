// Compares three censuses of a town whose districts were redrawn between them.
import editions { EditionMap, GroupTotals }
import unicode

fn censuses() -> EditionMap<Int> {
  var people = EditionMap<Int>.new()
  people.add_edition("2011", ["Harbor", "North", "East", "West", "Island"])
  people.add_edition(
    "2021",
    ["Docks", "Hill", "Vale", "Center", "Island"],
    [
      ("Harbor", :continued("Docks")),
      ("North", :split(["Hill", "Vale"])),
      ("East", :merged("Center")),
      ("West", :merged("Center")),
      ("Island", :ended),  // It went to the next town. The Island of 2021 is reclaimed land.
    ],
  )

  counted = [
    ("2011", "Harbor", 1200),
    ("2011", "North", 3000),
    ("2011", "East", 800),
    ("2011", "West", 700),
    ("2011", "Island", 90),
    ("2021", "Docks", 1350),
    ("2021", "Hill", 1900),
    ("2021", "Vale", 1600),
    ("2021", "Center", 1450),
    ("2021", "Island", 400),
  ]

  for (edition, district, count) in counted { people.put(edition, district, count) }
  people
}

// Vale joins Center, which ties their two groups together. Nobody counted Docks.
fn add_third_census(edit people: EditionMap<Int>) {
  people.add_edition(
    "2031",
    ["Docks", "Hill", "Center", "Island"],
    [
      ("Docks", :continued("Docks")),
      ("Hill", :continued("Hill")),
      ("Vale", :merged("Center")),
      ("Center", :merged("Center")),
      ("Island", :continued("Island")),
    ],
  )

  people.put("2031", "Hill", 2100)
  people.put("2031", "Center", 2800)
  people.put("2031", "Island", 650)
}

// A group's districts in one census with their total, if all of them were counted.
fn summary(row: GroupTotals, at: Int) -> Text {
  match row.totals[at] {
    :sum(sum) => "{row.group.editions[at].codes.join(" + ")} ({sum})"
    :missing(_) => "no count"
  }
}

// The table's line for a group in one census, and its step from the census before.
fn table_line(row: GroupTotals, at: Int) -> List<Text> {
  members = row.group.editions[at]
  districts: Text = if members.codes.is_empty() { "none" } else { members.codes.join(" + ") }
  total = match row.totals[at] {
    :sum(sum) => "{sum}"
    :missing(codes) => "no count for {codes.join(", ")}"
  }

  var cells: List<Text> = [members.edition, districts, total]
  if at > 0 {
    cells.push(row.group.steps[at - 1].name)
    if row.changes[at - 1] is some(change) { cells.push("{change}") }
  }

  cells
}

fn print_table(people: EditionMap<Int>) {
  var lines: List<List<Text>> = [["Census", "Districts", "People", "Ground", "Change"]]
  for row in people.totals(people.history.editions(), count => count) {
    lines.push([])
    for at in 0..row.totals.size { lines.push(table_line(row, at)) }
  }

  Console.print(unicode.format_table(lines, []).trim_end())
}

fn main() {
  var people = censuses()
  for district in ["Docks", "Hill", "Island"] {
    Console.print("Records for {district}, as drawn in 2021:")
    for entry in people.lookup("2021", district) {
      Console.print("  {entry.edition} {entry.code}: {entry.value}, {entry.relation.name}")
    }
  }

  Console.print("From 2011 to 2021:")
  for row in people.totals(["2011", "2021"], count => count) {
    (before, after) = (summary(row, 0), summary(row, 1))
    Console.print(match row.group.steps[0] {
      :same => "  {before} became {after}"
      :lost if row.group.editions[1].codes.is_empty() => "  {before} is gone"
      :gained if row.group.editions[0].codes.is_empty() => "  {after} is new"
      :lost | :gained | :lost_and_gained => "  {before} only overlaps {after}"
    })
  }

  add_third_census(edit people)
  Console.print("With a third census:")
  print_table(people)
}
