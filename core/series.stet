// Chains the comparable groups of each edition and the next into groups for a whole series.
import ./groups { Coverage, Group, coverage }
import ./partition { Partition, Place }

// Some codes of an edition, in the order that they were listed.
pub data EditionCodes { edition: Text, codes: List<Text> }

// Codes of several editions that are related to each other, and to no others.
pub data SeriesGroup {
  // Its codes in each edition of the series, oldest first. Some editions may have none.
  editions: List<EditionCodes>,
  // `steps[at]` compares its ground from `editions[at]` to `editions[at + 1]`.
  steps: List<Coverage>,
}

// The comparable groups from one edition of a series to the next, with the earlier one's codes that
// lose ground on the way, and the later one's that gain some.
pub data Step { groups: List<Group>, lost: Set<Text>, gained: Set<Text> }

// Divides the editions' codes into the smallest groups that part none of the steps' groups.
pub fn chain_groups(editions: [EditionCodes], steps: [Step]) -> List<SeriesGroup> {
  require steps.size == max(editions.size - 1, 0)

  var partition = unite_steps(steps)
  var groups = List<SeriesGroup>()
  for members in take gather(editions, edit partition) {
    marks = mark_steps(members, steps)
    groups.push(SeriesGroup { editions: members, steps: marks })
  }

  groups
}

fn unite_steps(steps: [Step]) -> Partition {
  var partition = Partition.new()
  for at, step in steps {
    for group in step.groups { partition.unite_all(places_of(group, at)) }
  }

  partition
}

fn places_of(group: Group, at: Size) -> List<Place> {
  group.from.map(code => Place { at, code }) + group.to.map(code => Place { at: at + 1, code })
}

// Lists each set's codes in every edition. The sets are in the order that they're first met.
fn gather(editions: [EditionCodes], edit partition: Partition) -> List<List<EditionCodes>> {
  var rows = Map<Place, Int>(), groups = List<List<EditionCodes>>()
  for at, listed in editions {
    for code in listed.codes {
      row = rows.get_or_insert(partition.find_leader(Place { at, code }), groups.size)
      if row == groups.size {
        groups.push(editions.map(other => EditionCodes { edition: other.edition, codes: [] }))
      }

      groups[row][at].codes.push(code)
    }
  }

  groups
}

fn mark_steps(members: [EditionCodes], steps: [Step]) -> List<Coverage> {
  require steps.size == max(members.size - 1, 0)

  List.filled_by(
    steps.size,
    at => coverage(
      members[at].codes.any(code => steps[at].lost.has(code)),
      members[at + 1].codes.any(code => steps[at].gained.has(code)),
    ),
  )
}
