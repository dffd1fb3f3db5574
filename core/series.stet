// Chains the comparable groups of each edition and the next into groups for a whole series.
import ./groups { Comparison, Coverage, Group, coverage }
import ./partition { Partition, Place, cuts }
import ./counting { once_if }

// Some codes of an edition, in the order that they were listed.
pub data EditionCodes { edition: Text, codes: List<Text> }

// Codes of several editions that are related to each other, and to no others.
pub data SeriesGroup {
  // Its codes in each edition of the series, oldest first. Some editions may have none.
  editions: List<EditionCodes>,
  // `steps[at]` compares its ground from `editions[at]` to `editions[at + 1]`.
  steps: List<Coverage>,
}

// Divides the editions' codes into the smallest groups that part none of the steps' groups.
// `steps[at]` compares `editions[at]` with `editions[at + 1]`.
pub fn chain_groups(editions: [EditionCodes], steps: [Comparison]) -> List<SeriesGroup> {
  require steps.size == max(editions.size - 1, 0)
  claim are_chained(result, editions, steps)

  var groups = gather(editions, unite_steps(steps))
  for edit group in groups { group.steps = mark_steps(group.editions, steps) }
  groups
}

fn unite_steps(steps: [Comparison]) -> Partition {
  claim every first: Place, second: Place {
    if are_tied(steps, first, second) { result.leader(first) == result.leader(second) }
  }

  claim every part: List<Place> {
    if keeps_ties(steps, part) { result.respects(part) }
  }

  var partition = Partition.new()
  for at, step in steps { unite_groups(edit partition, step.groups, at) }

  partition
}

fn unite_groups(edit partition: Partition, groups: [Group], at: Size) {
  claim every group in groups { is_united(partition, group, at) }
  claim partition.keeps_united(old partition)
  claim every part: List<Place> {
    if (old partition).respects(part) and keeps_whole(part, groups, at) { partition.respects(part) }
  }

  for group in groups {
    invariant every part: List<Place> {
      if (old partition).respects(part) and keeps_whole(part, groups, at) {
        partition.respects(part)
      }
    }

    partition.unite_all(places_of(group, at))
  }
}

fn places_of(group: Group, at: Size) -> List<Place> {
  claim every place: Place { result.has(place) == is_in(place, group, at) }

  group.from.map(code => Place { at, code }) + group.to.map(code => Place { at: at + 1, code })
}

// Makes a group of each set's codes, in the order that they're first met, and leaves its steps for
// the caller to mark.
fn gather(editions: [EditionCodes], take partition: Partition) -> List<SeriesGroup> {
  claim every group in result { group.is_drawn_from(editions) }
  claim every at, code_list in editions {
    every code: Text { count_in(result, at, code) == code_list.codes.count_of(code) }
  }

  claim every group in result {
    any place: Place { group.has(place) }
  }

  claim every group in result {
    every first: Place, second: Place {
      if group.has(first) {
        group.has(second)
          == (lists(editions, second)
            and (old partition).leader(first) == (old partition).leader(second))
      }
    }
  }

  var rows = Rows { editions, leaders: Set(), groups: [] }
  for at, code_list in editions {
    invariant every place: Place { partition.leader(place) == (old partition).leader(place) }
    invariant identical(rows.editions, editions)
    invariant rows.has_gathered(editions, old partition, at, 0)
    invariant every place: Place {
      count_in(rows.groups, place.at, place.code) == count_done(editions, at, 0, place)
    }

    for next, code in code_list.codes {
      invariant every place: Place { partition.leader(place) == (old partition).leader(place) }
      invariant identical(rows.editions, editions)
      invariant rows.has_gathered(editions, old partition, at, next)
      invariant every place: Place {
        count_in(rows.groups, place.at, place.code) == count_done(editions, at, next, place)
      }

      place = Place { at, code }
      rows.add(partition.find_leader(place), place)
    }
  }

  prove every at, code_list in editions {
    every code: Text {
      count_done(editions, editions.size, 0, Place { at, code }) == code_list.codes.count_of(code)
        and count_in(rows.groups, at, code) == code_list.codes.count_of(code)
    }
  }

  // Without this step, the proof of the last claim takes half a minute.
  prove every row, group in rows.groups {
    every place: Place {
      group.has(place)
        == (lists(editions, place) and (old partition).leader(place) == rows.leaders.key_at(row))
    }
  } by {
    prove group.has(place) == rows.has(rows.leaders.key_at(row), place)
  }

  rows.groups
}

// The groups so far, each at the position of its set's leader.
type Rows { editions: [EditionCodes], leaders: Set<Place>, groups: List<SeriesGroup> }
  claim @leaders.size == @groups.size
  claim every group in @groups {
    group.has_names_of(@editions) and any place: Place { group.has(place) }
  }

fn Rows.add(edit self, leader: Place, place: Place) {
  require 0 <= place.at < @editions.size
  claim identical(@editions, old @editions)
  claim every key: Place, other: Place {
    @has(key, other) == ((old self).has(key, other) or (key == leader and other == place))
  }

  claim every at: Int, code: Text {
    count_in(@groups, at, code)
      == count_in(old @groups, at, code) + once_if(at == place.at and code == place.code)
  }

  row = @leaders.position(leader) else @groups.size
  if row == @groups.size {
    @leaders.add(leader)
    blank = @editions.map(code_list => EditionCodes { edition: code_list.edition, codes: [] })
    @groups.push(SeriesGroup { editions: blank, steps: [] })
  }

  @groups[row].editions[place.at].codes.push(place.code)
}

spec fn Rows.has(self, leader: Place, place: Place) -> Bool {
  @leaders.position(leader) is some(row) and row < @groups.size and @groups[row].has(place)
}

spec fn Rows.has_gathered(
  self,
  editions: [EditionCodes],
  partition: Partition,
  at: Int,
  next: Int,
) -> Bool {
  every leader: Place, place: Place {
    @has(leader, place)
      == (count_done(editions, at, next, place) > 0 and partition.leader(place) == leader)
  }
}

// How many times a place is listed before position `next` of the edition `at`.
spec fn count_done(editions: [EditionCodes], at: Int, next: Int, place: Place) -> Int {
  codes = codes_at(editions, place.at)
  if place.at < at { return codes.count_of(place.code) }
  if place.at == at and 0 <= next <= codes.size { codes[..next].count_of(place.code) } else { 0 }
}

fn mark_steps(members: [EditionCodes], steps: [Comparison]) -> List<Coverage> {
  require steps.size == max(members.size - 1, 0)
  claim result.size == steps.size
  claim every at, step in steps {
    result[at].has_lost() == (any code in members[at].codes { step.lost.has(code) })
      and result[at].has_gained() == any code in members[at + 1].codes { step.gained.has(code) }
  }

  List.filled_by(
    steps.size,
    at => coverage(
      members[at].codes.any(code => steps[at].lost.has(code)),
      members[at + 1].codes.any(code => steps[at].gained.has(code)),
    ),
  )
}

// Whether the groups have just the editions' codes, are the smallest that part none of the steps'
// groups, and are marked as the steps say.
pub spec fn are_chained(
  groups: [SeriesGroup],
  editions: [EditionCodes],
  steps: [Comparison],
) -> Bool {
  (every at, code_list in editions {
    every code: Text { count_in(groups, at, code) == code_list.codes.count_of(code) }
  })
    and every group in groups {
      group.is_drawn_from(editions)
        and group.steps.size == steps.size
        and (every at, step in steps { group.is_marked_by(at, step) })
        and group.follows_ties(editions, steps)
        and (any place: Place { group.has(place) })
        and every part: List<Place> {
          if keeps_ties(steps, part) { not group.is_cut_by(part) }
        }
    }
}

pub spec fn codes_at(editions: [EditionCodes], at: Int) -> [Text] {
  if 0 <= at < editions.size { editions[at].codes } else { [] }
}

pub spec fn lists(editions: [EditionCodes], place: Place) -> Bool {
  0 <= place.at < editions.size and editions[place.at].codes.has(place.code)
}

internal spec fn SeriesGroup.has(self, place: Place) -> Bool { lists(@editions, place) }

// A group's codes on each side of a step, with that step's mark.
internal spec fn SeriesGroup.across(self, at: Int) -> Group? {
  if not (0 <= at < @steps.size and at + 1 < @editions.size) { return none }
  Group { from: @editions[at].codes, to: @editions[at + 1].codes, coverage: @steps[at] }
}

// Whether a group has a step between each edition and the next.
internal spec fn SeriesGroup.is_well_formed(self) -> Bool { @steps.size == @editions.size - 1 }

// Whether a step is the same, and the group has codes in both of its editions.
internal spec fn SeriesGroup.can_compare(self, at: Int) -> Bool {
  @steps.get(at) is some(:same)
    and not codes_at(@editions, at).is_empty()
    and not codes_at(@editions, at + 1).is_empty()
}

// Whether `part` has some of a group's codes, but not all.
internal spec fn SeriesGroup.is_cut_by(self, part: [Place]) -> Bool {
  any first: Place, second: Place {
    @has(first) and @has(second) and part.has(first) != part.has(second)
  }
}

// How many times a code of the edition `at` appears in the groups.
pub spec fn count_in(groups: [SeriesGroup], at: Int, code: Text) -> Int {
  groups.sum(group => codes_at(group.editions, at).count_of(code))
}

internal spec fn SeriesGroup.has_names_of(self, editions: [EditionCodes]) -> Bool {
  @editions.size == editions.size
    and every at, code_list in editions { @editions[at].edition == code_list.edition }
}

// Whether a group has just these editions, and only codes that they list.
internal spec fn SeriesGroup.is_drawn_from(self, editions: [EditionCodes]) -> Bool {
  @has_names_of(editions) and every place: Place {
    if @has(place) { lists(editions, place) }
  }
}

internal spec fn SeriesGroup.is_marked_by(self, at: Int, step: Comparison) -> Bool {
  mark = @steps.get(at) else return false
  mark.has_lost() == (any code in codes_at(@editions, at) { step.lost.has(code) })
    and mark.has_gained() == any code in codes_at(@editions, at + 1) { step.gained.has(code) }
}

// Whether a place is in a comparable group of the step from the edition `at`.
pub spec fn is_in(place: Place, group: Group, at: Int) -> Bool {
  (place.at == at and group.from.has(place.code))
    or (place.at == at + 1 and group.to.has(place.code))
}

// Whether two places share a comparable group of some step.
pub spec fn are_tied(steps: [Comparison], first: Place, second: Place) -> Bool {
  any at, step in steps {
    any group in step.groups { is_in(first, group, at) and is_in(second, group, at) }
  }
}

// Whether a group has both or neither of any two listed codes that are tied.
internal spec fn SeriesGroup.follows_ties(
  self,
  editions: [EditionCodes],
  steps: [Comparison],
) -> Bool {
  every first: Place, second: Place {
    if are_tied(steps, first, second) and lists(editions, first) and lists(editions, second) {
      @has(first) == @has(second)
    }
  }
}

pub spec fn keeps_ties(steps: [Comparison], part: [Place]) -> Bool {
  every at, step in steps { keeps_whole(part, step.groups, at) }
}

pub spec fn keeps_whole(part: [Place], groups: [Group], at: Int) -> Bool {
  every group in groups {
    every first: Place, second: Place {
      if is_in(first, group, at) and is_in(second, group, at) {
        part.has(first) == part.has(second)
      }
    }
  }
}

spec fn is_united(partition: Partition, group: Group, at: Int) -> Bool {
  every first: Place, second: Place {
    if is_in(first, group, at) and is_in(second, group, at) {
      partition.leader(first) == partition.leader(second)
    }
  }
}
