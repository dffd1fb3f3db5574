// Finds the smallest groups of codes that can be compared between two editions, in time that's
// about linear in the fates between them.

part proofs/groups

import graph { UnionFind }
import ./fate { Fates, links }
import ./route { can_follow, is_unbroken, loses_along, reaches }
import ./trace { targets_of }
import ./counting { once_if }

// How the ground of a group's `to` codes compares with that of its `from` codes.
pub type Coverage =
  // It's the same, so their totals can be compared.
  | same
  // The `from` codes lead to some ground that the `to` edition doesn't cover.
  | lost
  // The `to` codes lead to some ground that the `from` edition doesn't cover.
  | gained
  | lost_and_gained

// Codes of two editions that are related to each other, and to no others. One side may be empty.
pub data Group { from: List<Text>, to: List<Text>, coverage: Coverage }

// The comparable groups of two editions, with the `from` codes that lose ground on the way, and the
// `to` codes that gain some.
pub data Comparison { groups: List<Group>, lost: Set<Text>, gained: Set<Text> }

// An edition's codes, and the route from it to the edition that it's compared with.
pub data Side { codes: Set<Text>, route: List<read Fates> }

// A number for each code, which it shares with the other codes of its group.
type Labels = Map<Text, Int>

// The numbers that the `from` codes began with, those that arrived at the `to` codes, and which of
// them met on the way.
type Journey { numbers: Labels, carried: Labels, united: UnionFind }

pub fn find_groups(from: Side, to: Side) -> Comparison {
  proved require are_opposite(from, to)
  claim every code: Text {
    count_from(result.groups, code) == once_if(from.codes.has(code))
  }

  claim every code: Text { count_to(result.groups, code) == once_if(to.codes.has(code)) }

  claim every group in result.groups {
    (every code in group.from { from.codes.has(code) })
      and every code in group.to { to.codes.has(code) }
  }

  claim every group in result.groups {
    group.coverage.has_lost() == (any code in group.from { loses_along(from.route, 0, code) })
      and group.coverage.has_gained() == any code in group.to { loses_along(to.route, 0, code) }
  }

  claim every group in result.groups { is_closed(from, to, group) }
  claim every group in result.groups {
    not group.is_empty() and every part: Group {
      if is_closed(from, to, part) { not part.cuts(group) }
    }
  }

  claim every code: Text { result.lost.has(code) == loses_along(from.route, 0, code) }
  claim every code: Text { result.gained.has(code) == loses_along(to.route, 0, code) }

  (from_labels, to_labels) = label_codes(from, to)
  lost = uncovered_codes(from.route)
  gained = uncovered_codes(to.route)

  var groups = gather(from_labels, to_labels)
  for edit group in groups {
    group.coverage =
      coverage(group.from.any(code => lost.has(code)), group.to.any(code => gained.has(code)))
  }

  Comparison { groups, lost, gained }
}

pub table coverage(has_lost: Bool, has_gained: Bool) -> Coverage {
  false | false => :same
  true  | false => :lost
  false | true  => :gained
  true  | true  => :lost_and_gained
}

// Numbers the `from` codes, and carries those numbers along the route, uniting any that meet. A
// `to` code that none of them reaches gets a number of its own.
fn label_codes(from: Side, to: Side) -> (Labels, Labels) {
  proved require are_opposite(from, to)
  claim every code: Text { result.0.has(code) == from.codes.has(code) }
  claim every code: Text { result.1.has(code) == to.codes.has(code) }
  claim every code: Text, other: Text {
    if are_related(from, to, code, other) { result.0.get(code) == result.1.get(other) }
  }

  claim every part: Group {
    if is_closed(from, to, part) { follows_labels(part, result.0, result.1) }
  }

  Journey { numbers, carried, united } = carry_along(from, to)
  roots = united.labels(numbers.size)
  (label_sources(numbers, roots), label_targets(to.codes, carried, roots))
}

fn number_codes(codes: Set<Text>) -> Labels {
  claim is_numbering(result, codes)

  var numbers = Labels()
  for at in 0..codes.size {
    invariant every code: Text {
      numbers.get(code)
        == if codes.position(code) is some(place) and place < at { some(place) } else { none }
    }

    numbers[codes.key_at(at)] = at
  }

  numbers
}

fn label_sources(numbers: Labels, roots: [Size]) -> Labels {
  proved require every _, number in numbers { 0 <= number < roots.size }
  claim every code: Text { result.has(code) == numbers.has(code) }
  claim every code, number in numbers { result.get(code) == Int(roots[number]) }

  var labels = Labels()
  for code, number in numbers { labels[code] = roots[number] }
  labels
}

fn label_targets(codes: Set<Text>, carried: Labels, roots: [Size]) -> Labels {
  proved require every _, number in carried { 0 <= number < roots.size }
  proved require every root in roots { root < roots.size }
  claim every code: Text { result.has(code) == codes.has(code) }
  claim every code, label in result {
    if carried.get(code) is some(number) { label == roots[number] } else { label >= roots.size }
  }

  claim every code, label in result {
    every other, other_label in result {
      if label >= roots.size and other_label == label { other == code }
    }
  }

  var labels = Labels()
  for code in codes {
    invariant every key: Text { labels.has(key) == (codes.has(key) and not _rest.has(key)) }
    invariant every _, label in labels { label < roots.size + labels.size }

    labels[code] = if carried.get(code) is some(number) {
      roots[number]
    } else {
      roots.size + labels.size
    }
  }

  labels
}

// Numbers the `from` codes and carries those numbers to the `to` codes. Taking the numbers as an
// argument would need a `proved require` on them, which fails test/importer.sh.
fn carry_along(from: Side, to: Side) -> Journey {
  proved require are_opposite(from, to)
  claim is_numbering(result.numbers, from.codes)
  claim every _, number in result.carried { 0 <= number < result.numbers.size }
  claim every code, number in result.numbers {
    every other: Text {
      if are_related(from, to, code, other) {
        holds_number(result.carried, other, number, result.united)
      }
    }
  }

  claim come_from(result.carried, from, from.route.size)
  claim every part: Group {
    if is_closed(from, to, part) { keeps_apart(result.united, chosen_by(part, from)) }
  }

  numbers = number_codes(from.codes)
  survivors = reached_codes(to)
  var united = UnionFind.new(), carried = numbers
  for step, fates in from.route {
    invariant every _, number in carried { 0 <= number < numbers.size }
    invariant if step < from.route.size {
      every code, _ in carried { from.route[step].has(code) }
    }

    invariant every code, number in numbers {
      every other: Text {
        if reaches(from.route, code, step, other) and survivors[from.route.size - step].has(other) {
          holds_number(carried, other, number, united)
        }
      }
    }

    invariant come_from(carried, from, step)
    invariant every part: Group {
      if is_closed(from, to, part) { keeps_apart(united, chosen_by(part, from)) }
    }

    prove every part: Group {
      if is_closed(from, to, part) {
        never_meet(carried, fates, survivors[from.route.size - 1 - step], chosen_by(part, from))
      }
    } by {
      meeting_binds(from, to, survivors, part, step + 1)
    }

    proof survivors_lead_on(from, to, survivors, step)
    carried = carry(carried, fates, survivors[from.route.size - 1 - step], edit united)
  }

  Journey { numbers, carried, united }
}

// Passes each code's number on to its targets. Only `survivors` get one, since two codes needn't be
// grouped for having met in a code that leads to nothing at the end of the route.
fn carry(numbers: Labels, fates: Fates, survivors: Set<Text>, edit united: UnionFind) -> Labels {
  proved require every code, number in numbers { fates.has(code) and 0 <= number < 1 << 32 }
  claim every target, number in result {
    any code: Text { numbers.get(code) == number and links(fates, code, target) }
  }

  claim stays_united(old united, united)
  claim every code: Text, target: Text {
    if numbers.get(code) is some(number) and links(fates, code, target) and survivors.has(target) {
      holds_number(result, target, number, united)
    }
  }

  claim every chosen: List<Bool> {
    if keeps_apart(old united, chosen) and never_meet(numbers, fates, survivors, chosen) {
      keeps_apart(united, chosen)
    }
  }

  var carried = Labels()
  for code, number in numbers {
    invariant every chosen: List<Bool> {
      if keeps_apart(old united, chosen) and never_meet(numbers, fates, survivors, chosen) {
        keeps_apart(united, chosen)
      }
    }

    invariant stays_united(old united, united)
    invariant every source: Text, target: Text {
      if numbers.get(source) is some(given)
          and not _rest.has(source)
          and links(fates, source, target)
          and survivors.has(target) {
        holds_number(carried, target, given, united)
      }
    }

    invariant every target, held in carried {
      any source: Text { numbers.get(source) == held and links(fates, source, target) }
    }

    pass_on(number, fates[code].targets(), survivors, edit carried, edit united)
  }

  carried
}

// Gives a number to each surviving target, or unites it with the one that the target already has.
fn pass_on(
  number: Int,
  targets: [Text],
  survivors: Set<Text>,
  edit carried: Labels,
  edit united: UnionFind,
) {
  proved require 0 <= number < 1 << 32 and every _, held in carried { 0 <= held < 1 << 32 }
  claim stays_united(old united, united)
  claim every key: Text {
    carried.get(key)
      == if targets.has(key) and survivors.has(key) and not (old carried).has(key) {
        some(number)
      } else {
        (old carried).get(key)
      }
  }

  claim every target in targets {
    if survivors.has(target) { holds_number(carried, target, number, united) }
  }

  claim every chosen: List<Bool> {
    if keeps_apart(old united, chosen)
        and meets_its_own(number, targets, survivors, old carried, chosen) {
      keeps_apart(united, chosen)
    }
  }

  for at, target in targets {
    invariant every chosen: List<Bool> {
      if keeps_apart(old united, chosen)
          and meets_its_own(number, targets, survivors, old carried, chosen) {
        keeps_apart(united, chosen)
      }
    }

    invariant stays_united(old united, united)
    invariant every key: Text {
      carried.get(key)
        == if targets[..at].has(key) and survivors.has(key) and not (old carried).has(key) {
          some(number)
        } else {
          (old carried).get(key)
        }
    }

    invariant every done in targets[..at] {
      if survivors.has(done) { holds_number(carried, done, number, united) }
    }

    if survivors.has(target) {
      _ = united.union(number, carried.get_or_insert(target, number))
    }
  }
}

// The codes that a side's own lead to after each number of steps, from none to its whole route.
fn reached_codes(side: Side) -> List<Set<Text>> {
  proved require side.is_valid()
  claim side.leads_through(result)

  var reached: List<Set<Text>> = [side.codes]
  for step, fates in side.route { reached.push(targets_of(reached[step], fates)) }
  reached
}

// The codes at the start of a route that lead to some ground that ends along it.
fn uncovered_codes(route: [read Fates]) -> Set<Text> {
  claim every code: Text { result.has(code) == loses_along(route, 0, code) }

  var uncovered = Set<Text>()
  for step, fates in reverse route {
    invariant every key: Text { uncovered.has(key) == loses_along(route, step, key) }

    var sources = Set<Text>()
    for code, fate in fates {
      invariant every key: Text {
        sources.has(key) == (not _rest.has(key) and loses_along(route, step, key))
      }

      if fate.loses_ground() or fate.targets().any(target => uncovered.has(target)) {
        sources.add(code)
      }
    }

    uncovered = sources
  }

  uncovered
}

// Makes a group of each label's codes, and leaves its coverage for the caller to set.
fn gather(from: Labels, to: Labels) -> List<Group> {
  claim every code: Text { count_from(result, code) == once_if(from.has(code)) }
  claim every code: Text { count_to(result, code) == once_if(to.has(code)) }
  claim every group in result {
    (every code in group.from { from.has(code) }) and every code in group.to { to.has(code) }
  }

  claim every group in result {
    any label: Int { has_label(group, label, from, to) }
  }

  claim every group in result { not group.is_empty() }

  empty = Group { from: [], to: [], coverage: :same }
  var groups = Map<Int, Group>()
  for code, label in from {
    invariant every key: Text {
      count_from(groups.values(), key) == once_if(from.has(key) and not _rest.has(key))
    }

    invariant every key: Text { count_to(groups.values(), key) == 0 }

    invariant every number: Int, key: Text {
      (groups.get(number) is some(group) and group.from.has(key))
        == (from.get(key) == number and not _rest.has(key))
    }

    invariant every _, group in groups { group.to.is_empty() }

    groups.get_or_insert(label, empty).from.push(code)
  }

  for code, label in to {
    invariant every key: Text { count_from(groups.values(), key) == once_if(from.has(key)) }

    invariant every key: Text {
      count_to(groups.values(), key) == once_if(to.has(key) and not _rest.has(key))
    }

    invariant every number: Int, key: Text {
      (groups.get(number) is some(group) and group.from.has(key)) == (from.get(key) == number)
    }

    invariant every number: Int, key: Text {
      (groups.get(number) is some(group) and group.to.has(key))
        == (to.get(key) == number and not _rest.has(key))
    }

    groups.get_or_insert(label, empty).to.push(code)
  }

  prove every label, group in groups { has_label(group, label, from, to) }
  groups.values()
}

// Whether every code that a side's own lead to has a fate, until its route ends.
pub spec fn Side.is_valid(self) -> Bool {
  is_unbroken(@route) and every code in @codes { can_follow(@route, code) }
}

// Whether each side's route is the way back along the other's.
pub spec fn are_opposite(from: Side, to: Side) -> Bool {
  from.is_valid()
    and to.is_valid()
    and from.route.size == to.route.size
    and every step in 0..from.route.size {
      every code: Text, target: Text {
        links(from.route[step], code, target)
          == links(to.route[from.route.size - 1 - step], target, code)
      }
    }
}

pub spec fn are_related(from: Side, to: Side, code: Text, other: Text) -> Bool {
  from.codes.has(code) and to.codes.has(other) and reaches(from.route, code, from.route.size, other)
}

// Whether a group has both or neither of any two related codes.
pub spec fn is_closed(from: Side, to: Side, group: Group) -> Bool {
  every code: Text, other: Text {
    if are_related(from, to, code, other) { group.from.has(code) == group.to.has(other) }
  }
}

pub spec fn Group.is_empty(self) -> Bool { @from.is_empty() and @to.is_empty() }

// Whether this has some of another group's codes, but not all.
pub spec fn Group.cuts(self, group: Group) -> Bool {
  has_some = (any code in group.from { @from.has(code) }) or any code in group.to { @to.has(code) }
  has_all = (every code in group.from { @from.has(code) })
    and every code in group.to { @to.has(code) }
  has_some and not has_all
}

// Whether the numbers that the surviving targets hold are chosen just if this one is.
spec fn meets_its_own(
  number: Int,
  targets: [Text],
  survivors: Set<Text>,
  carried: Labels,
  chosen: [Bool],
) -> Bool {
  every target in targets {
    if survivors.has(target) and carried.get(target) is some(held) {
      chosen.get(held) == chosen.get(number)
    }
  }
}

pub spec fn Coverage.has_lost(self) -> Bool { self is :lost | :lost_and_gained }

pub spec fn Coverage.has_gained(self) -> Bool { self is :gained | :lost_and_gained }

// How many times a code appears on each side of the groups.
pub spec fn count_from(groups: [Group], code: Text) -> Int {
  groups.sum(group => group.from.count_of(code))
}

pub spec fn count_to(groups: [Group], code: Text) -> Int {
  groups.sum(group => group.to.count_of(code))
}
