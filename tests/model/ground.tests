// A model that keeps the ground itself, as parcels that each edition gives to a code. It follows no
// links: codes are related if they share a parcel. Each feature's tests compare the package with
// it.
import editions {
  Coverage, EditionCodes, Fate, Group, GroupTotals, History, Match, Overflow, SeriesGroup, Total,
}

// A piece of ground, as the code that covers it in each edition so far.
type Parcel = List<Text?>

pub data Edition { codes: List<Text>, fates: List<(Text, Fate)> }

pub data Model { editions: List<Edition> = [], parcels: List<Parcel> = [] }

pub type Values = Map<(Text, Text), Int>

pub fn Model.add(edit self, edition: Edition) {
  var parcels = List<Parcel>()
  for parcel in @parcels {
    for heir in heirs(edition.fate_of(parcel[parcel.size - 1])) { parcels.push(parcel + [heir]) }
  }

  for code in edition.codes {
    sources = edition.fates.filter(((_, fate)) => heirs(fate).has(code))
    if sources is [] | [(_, :merged(_))] {
      var parcel = Parcel.filled(@editions.size, none)
      parcel.push(code)
      parcels.push(parcel)
    }
  }

  @parcels = parcels
  @editions.push(edition)
}

// The codes that a parcel is divided among, where none stands for a piece that ends.
fn heirs(fate: Fate) -> List<Text?> {
  match fate {
    :continued(code) | :merged(code) => [code]
    :split([part]) => [part, none]
    :split(parts) => parts.map(part => some(part))
    :ended => [none]
  }
}

fn Edition.fate_of(self, code: Text?) -> Fate {
  (_, fate) = @fates.first_where(((source, _)) => code == source) else return :ended
  fate
}

// The same editions, each named for its position.
pub fn Model.history(self) -> History {
  var history = History.new()
  for at, edition in @editions { history.add_edition("{at}", edition.codes, edition.fates) }
  history
}

pub fn Model.ground(self, at: Int, codes: [Text]) -> Set<Int> {
  var ground = Set<Int>()
  for number, parcel in @parcels {
    if parcel[at] is some(code) and codes.has(code) { ground.add(number) }
  }

  ground
}

// The codes that cover any of this ground, in the order that they were listed.
fn Model.codes_on(self, at: Int, ground: Set<Int>) -> List<Text> {
  covering = ground.filter_map(number => @parcels[number][at])
  @editions[at].codes.filter(code => covering.has(code))
}

pub fn Model.translate(self, start: Int, code: Text, end: Int) -> List<Match> {
  ground = @ground(start, [code])
  @editions[end].codes.filter(other => @ground(end, [other]).has_any(ground)).map(other => Match {
    edition: "{end}",
    code: other,
    relation: if @continues(start, code, end, other) { :exact } else { :overlapping },
  })
}

fn Model.continues(self, start: Int, code: Text, end: Int, other: Text) -> Bool {
  if start > end { return @continues(end, other, start, code) }
  if start == end { return code == other }
  @editions[start + 1].fate_of(code) is :continued(next) and @continues(start + 1, next, end, other)
}

pub fn Model.groups(self, start: Int, end: Int) -> List<Group> {
  var groups = List<Group>()
  for code in @editions[start].codes {
    if not groups.any(group => group.from.has(code)) {
      groups.push(@group_around(start, code, end))
    }
  }

  for code in @editions[end].codes {
    if not groups.any(group => group.to.has(code)) {
      groups.push(@group_of(start, [], end, [code]))
    }
  }

  groups
}

// Starts from one code, and takes in each code that shares ground with the other side, until there
// are no more.
fn Model.group_around(self, start: Int, code: Text, end: Int) -> Group {
  var from: List<Text> = [code]
  loop {
    to = @codes_on(end, @ground(start, from))
    wider = @codes_on(start, @ground(end, to))
    if wider.size <= from.size { return @group_of(start, from, end, to) }
    from = wider
  }
}

fn Model.group_of(self, start: Int, from: [Text], end: Int, to: [Text]) -> Group {
  before = @ground(start, from)
  after = @ground(end, to)
  coverage: Coverage = match (after.has_all(before), before.has_all(after)) {
    (true, true) => :same
    (false, true) => :lost
    (true, false) => :gained
    (false, false) => :lost_and_gained
  }

  Group { from, to, coverage }
}

pub fn Model.check_group(self, group: Group, start: Int, end: Int) {
  before = @ground(start, group.from)
  after = @ground(end, group.to)
  expect (group.coverage is :lost | :lost_and_gained) == not after.has_all(before)
  expect (group.coverage is :gained | :lost_and_gained) == not before.has_all(after)

  // No ground moves to or from another group.
  expect not before.difference(after).has_any(@ground(end, @editions[end].codes))
  expect not after.difference(before).has_any(@ground(start, @editions[start].codes))
  expect not @can_divide(group, start, end)
}

// Whether some of a group's `from` codes could leave it, with every `to` code that they overlap.
fn Model.can_divide(self, group: Group, start: Int, end: Int) -> Bool {
  if group.from.is_empty() or group.to.is_empty() { return group.from.size + group.to.size != 1 }
  whole = @ground(start, group.from)
  targets = group.to.map(code => @ground(end, [code]))
  if targets.any(target => not target.has_any(whole)) { return true }
  for chosen in 1..(1 << group.from.size) - 1 {
    var leaving = Set<Int>()
    for at, code in group.from {
      if ((chosen >> at) & 1) == 1 { leaving.add_all(@ground(start, [code])) }
    }

    staying = whole.difference(leaving)
    if not targets.any(target => target.has_any(leaving) and target.has_any(staying)) {
      return true
    }
  }

  false
}

pub fn Model.series(self, names: [Text]) -> List<SeriesGroup> {
  named = List.filled_by(@editions.size, at => Int(at)).filter(at => names.has("{at}"))
  var groups = List<SeriesGroup>()
  for column, at in named {
    for code in @editions[at].codes {
      if not groups.any(group => group.editions[column].codes.has(code)) {
        groups.push(@series_group_around(named, at, code))
      }
    }
  }

  groups
}

// Starts from one code's ground, and takes in all that of each code on it, until there's no more.
fn Model.series_group_around(self, named: [Int], start: Int, code: Text) -> SeriesGroup {
  var ground = @ground(start, [code]), known = 0
  while ground.size > known {
    known = ground.size
    for at in named { ground.add_all(@ground(at, @codes_on(at, ground))) }
  }

  members = named.map(at => EditionCodes { edition: "{at}", codes: @codes_on(at, ground) })
  steps = List.filled_by(
    named.size - 1,
    at => @group_of(named[at], members[at].codes, named[at + 1], members[at + 1].codes).coverage,
  )
  SeriesGroup { editions: members, steps }
}

// Works out a group's figures, or else lists those that won't fit.
pub fn figures(group: SeriesGroup, values: Values, edit overflows: List<Overflow>) -> GroupTotals? {
  missing = group.editions.map(
    members => members.codes.filter(code => not values.has((members.edition, code)))
  )
  var totals = List<Total>(), changes = List<Int?>(), before: i128 = 0
  for at, members in group.editions {
    var sum: i128 = 0
    for value in members.codes.filter_map(code => values.get((members.edition, code))) {
      sum += value
    }

    if not missing[at].is_empty() {
      totals.push(:missing(missing[at]))
    } else if Int.of(sum) is some(total) {
      totals.push(:sum(total))
    } else {
      overflows.push(:total(members.edition, members.codes[0]))
    }

    if at > 0 {
      is_absent = (group.editions[at - 1].codes + members.codes).is_empty()
      is_counted = (missing[at - 1] + missing[at]).is_empty()
      is_due = group.steps[at - 1] is :same and is_counted and not is_absent
      change = if is_due { Int.of(sum - before) } else { none }
      if is_due and change is none { overflows.push(:change(members.edition, members.codes[0])) }
      changes.push(change)
    }

    before = sum
  }

  if overflows.is_empty() { GroupTotals { group, totals, changes } } else { none }
}

pub fn Edition.changed(self) -> List<(Text, Fate)> {
  @fates.filter(((code, fate)) => fate != :continued(code))
}

pub fn Edition.new_codes(self) -> List<Text> {
  @codes.filter(code => not @fates.any(((_, fate)) => heirs(fate).has(code)))
}

// The edition's codes, in the order that it has to list them if it's added by its changes.
pub fn Edition.listed_by_changes(self, earlier: [Text]) -> List<Text> {
  var codes = earlier.filter(code => @fate_of(code) == :continued(code))
  for (_, fate) in @changed() {
    for heir in heirs(fate) {
      if heir is some(code) { codes.push_unique(code) }
    }
  }

  codes + @new_codes()
}
