// Writes the package's answers as text, so that every test spells them the same way.
import editions { Coverage, Entry, Group, GroupTotals, Match, SeriesGroup }

// Each is written as "2020 drinks exact".
pub fn shown_matches(matches: [Match]) -> List<Text> {
  matches.map(found => "{found.edition} {found.code} {found.relation.name}")
}

// Each is written as its match and then its value, as in "2020 drinks exact 26".
pub fn shown_entries(entries: [Entry<Int>]) -> List<Text> {
  entries.map(entry => "{entry.edition} {entry.code} {entry.relation.name} {entry.value}")
}

pub fn shown_groups(groups: [Group]) -> List<Text> {
  groups.map(group => shown_group([group.from, group.to], [group.coverage]))
}

pub fn shown_series(groups: [SeriesGroup]) -> List<Text> {
  groups.map(group => shown_group(group.editions.map(members => members.codes), group.steps))
}

// The rows' groups, without their figures.
pub fn shown_rows(rows: [GroupTotals]) -> List<Text> { shown_series(rows.map(row => row.group)) }

// A group's codes in each edition and then its coverage in each step, as in "[A B] [C] [] same
// lost".
fn shown_group(editions: [List<Text>], steps: [Coverage]) -> Text {
  brackets = editions.map(codes => "[{codes.join(" ")}]")
  (brackets + steps.map(step => Text(step.name))).join(" ")
}
