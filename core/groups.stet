// Finds the smallest groups of codes that can be compared between two editions, in time that's
// about linear in the fates between them.
import graph { UnionFind }
import ./fate { Fates, links }
import ./route { can_follow, is_unbroken, loses_along }
import ./trace { targets_of }

// How the ground of a group's `to` codes compares with that of its `from` codes.
pub type Coverage =
  // It's the same, so their totals can be compared.
  | same
  // The `from` codes lead to some ground that the `to` edition doesn't cover.
  | lost
  // The `to` codes lead to some ground that the `from` edition doesn't cover.
  | gained
  | lost_and_gained

// Codes of two editions that are related to each other, and to no others. One side may be empty.
pub data Group { from: List<Text>, to: List<Text>, coverage: Coverage }

// An edition's codes, and the route from it to the edition that it's compared with.
pub data Side { codes: Set<Text>, route: List<read Fates> }

// A number for each code, which it shares with the other codes of its group.
type Labels = Map<Text, Int>

pub fn find_groups(from: Side, to: Side) -> List<Group> {
  proved require are_opposite(from, to)
  claim every code: Text { count_from(result, code) == once_if(from.codes.has(code)) }
  claim every code: Text { count_to(result, code) == once_if(to.codes.has(code)) }
  claim every group in result {
    (every code in group.from { from.codes.has(code) })
      and every code in group.to { to.codes.has(code) }
  }

  claim every group in result {
    group.coverage.has_lost() == (any code in group.from { loses_along(from.route, 0, code) })
      and group.coverage.has_gained() == any code in group.to { loses_along(to.route, 0, code) }
  }

  (from_labels, to_labels) = label_codes(from, to)
  lost = uncovered_codes(from.route)
  gained = uncovered_codes(to.route)

  var groups = gather(from_labels, to_labels)
  for edit group in groups {
    group.coverage =
      coverage(group.from.any(code => lost.has(code)), group.to.any(code => gained.has(code)))
  }

  groups
}

table coverage(has_lost: Bool, has_gained: Bool) -> Coverage {
  false | false => :same
  true  | false => :lost
  false | true  => :gained
  true  | true  => :lost_and_gained
}

// Numbers the `from` codes, and carries those numbers along the route, uniting any that meet. A
// `to` code that none of them reaches gets a number of its own.
fn label_codes(from: Side, to: Side) -> (Labels, Labels) {
  proved require are_opposite(from, to)
  claim every code: Text { result.0.has(code) == from.codes.has(code) }
  claim every code: Text { result.1.has(code) == to.codes.has(code) }

  var numbers = Labels()
  for code in from.codes {
    invariant every key: Text {
      numbers.has(key) == (from.codes.has(key) and not _rest.has(key))
    }

    invariant every _, number in numbers { 0 <= number < numbers.size }

    numbers[code] = numbers.size
  }

  survivors = reached_codes(to)
  var united = UnionFind.new(), carried = numbers
  for step, fates in from.route {
    invariant every _, number in carried { 0 <= number < numbers.size }
    invariant if step < from.route.size {
      every code, _ in carried { from.route[step].has(code) }
    }

    carried = carry(carried, fates, survivors[from.route.size - 1 - step], edit united)
  }

  roots = united.labels(numbers.size)
  var from_labels = Labels(), to_labels = Labels()
  for code, number in numbers { from_labels[code] = roots[number] }

  for code in to.codes {
    to_labels[code] = if carried.get(code) is some(number) {
      roots[number]
    } else {
      roots.size + to_labels.size
    }
  }

  (from_labels, to_labels)
}

// Passes each code's number on to its targets. Only `survivors` get one, since two codes needn't be
// grouped for having met in a code that leads to nothing at the end of the route.
fn carry(numbers: Labels, fates: Fates, survivors: Set<Text>, edit united: UnionFind) -> Labels {
  proved require every code, number in numbers { fates.has(code) and 0 <= number < 1 << 32 }
  claim every target, number in result {
    any code: Text { numbers.get(code) == number and links(fates, code, target) }
  }

  var carried = Labels()
  for code, number in numbers {
    invariant every target, held in carried {
      any source: Text { numbers.get(source) == held and links(fates, source, target) }
    }

    for target in fates[code].targets() {
      invariant every key, held in carried {
        any source: Text { numbers.get(source) == held and links(fates, source, key) }
      }

      if survivors.has(target) {
        _ = united.union(number, carried.get_or_insert(target, number))
      }
    }
  }

  carried
}

// The codes that a side's own lead to after each number of steps, from none to its whole route.
fn reached_codes(side: Side) -> List<Set<Text>> {
  proved require side.is_valid()
  claim result.size == side.route.size + 1

  var reached: List<Set<Text>> = [side.codes]
  for step, fates in side.route {
    invariant reached.size == step + 1
    invariant if step < side.route.size {
      every code in reached[step] { side.route[step].has(code) }
    }

    reached.push(targets_of(reached[step], fates))
  }

  reached
}

// The codes at the start of a route that lead to some ground that ends along it.
fn uncovered_codes(route: [read Fates]) -> Set<Text> {
  claim every code: Text { result.has(code) == loses_along(route, 0, code) }

  var uncovered = Set<Text>()
  for step, fates in reverse route {
    invariant every key: Text { uncovered.has(key) == loses_along(route, step, key) }

    var sources = Set<Text>()
    for code, fate in fates {
      invariant every key: Text {
        sources.has(key) == (not _rest.has(key) and loses_along(route, step, key))
      }

      if fate.loses_ground() or fate.targets().any(target => uncovered.has(target)) {
        sources.add(code)
      }
    }

    uncovered = sources
  }

  uncovered
}

// Makes a group of each label's codes, and leaves its coverage for the caller to set.
fn gather(from: Labels, to: Labels) -> List<Group> {
  claim every code: Text { count_from(result, code) == once_if(from.has(code)) }
  claim every code: Text { count_to(result, code) == once_if(to.has(code)) }
  claim every group in result {
    (every code in group.from { from.has(code) }) and every code in group.to { to.has(code) }
  }

  empty = Group { from: [], to: [], coverage: :same }
  var groups = Map<Int, Group>()
  for code, label in from {
    invariant every key: Text {
      count_from(groups.values(), key) == once_if(from.has(key) and not _rest.has(key))
    }

    invariant every key: Text { count_to(groups.values(), key) == 0 }

    groups.get_or_insert(label, empty).from.push(code)
  }

  for code, label in to {
    invariant every key: Text { count_from(groups.values(), key) == once_if(from.has(key)) }
    invariant every key: Text {
      count_to(groups.values(), key) == once_if(to.has(key) and not _rest.has(key))
    }

    groups.get_or_insert(label, empty).to.push(code)
  }

  groups.values()
}

// Whether every code that a side's own lead to has a fate, until its route ends.
pub spec fn Side.is_valid(self) -> Bool {
  is_unbroken(@route) and every code in @codes { can_follow(@route, code) }
}

// Whether each side's route is the way back along the other's.
pub spec fn are_opposite(from: Side, to: Side) -> Bool {
  from.is_valid() and to.is_valid() and from.route.size == to.route.size
}

pub spec fn Coverage.has_lost(self) -> Bool { self is :lost | :lost_and_gained }

pub spec fn Coverage.has_gained(self) -> Bool { self is :gained | :lost_and_gained }

// How many times a code appears on each side of the groups.
pub spec fn count_from(groups: [Group], code: Text) -> Int {
  groups.sum(group => group.from.count_of(code))
}

pub spec fn count_to(groups: [Group], code: Text) -> Int {
  groups.sum(group => group.to.count_of(code))
}

pub spec fn once_if(is_listed: Bool) -> Int {
  if is_listed { 1 } else { 0 }
}
