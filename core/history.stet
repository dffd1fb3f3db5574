// The successive editions of one code list.

part history/adding, history/chains, history/translating
part proofs/adding, proofs/chains, proofs/ground, proofs/links

import ./changes {
  are_all_codes, are_all_fates, are_consistent, are_new, carries_on, is_produced,
  is_true_of_changes, restate_refusal, state_in_full,
}
import ./code_list { check_list, is_true_of_list }
import ./fate { Fate, Fates, continues, gains, links, loses }
import ./groups { Group, Side, count_from, count_to, find_groups, once_if, uncovered_codes }
import ./partition { Place }
import ./quoting { quoted }
import ./revision { Refusal, Revision, accounts_for, fits }
import ./route { can_follow, is_unbroken, loses_along, reaches }
import ./series {
  EditionCodes, SeriesGroup, Step, are_tied, chain_groups, codes_at, count_in, keeps_ties,
  keeps_whole, lists,
}
import ./trace { Relation, Trace, follow, is_step }

// Each revision leads to the edition whose name has the same position. The first starts from an
// empty list of codes.
pub type History { names: Set<Text>, revisions: List<Revision> } where names.size == revisions.size
  // Every code of every edition but the latest is accounted for.
  claim every at in 1..@revisions.size {
    every code: Text {
      @revisions[at].forward.has(code) == @revisions[at - 1].backward.has(code)
    }
  }

// A name that was never registered. It's a failure, so that a slip can't pass for an ended code.
pub type Unknown = edition(Text) | code(edition: Text, code: Text)

pub Unknown is Shown {
  fn text(self) -> Text {
    match self {
      :edition(name) => "there's no edition named {quoted(name)}"
      :code(edition, code) => "edition {quoted(edition)} has no code {quoted(code)}"
    }
  }
}

pub fn History.new() -> History {
  claim result.editions().is_empty()

  History { names: Set(), revisions: [] }
}

// The names of the editions, oldest first.
pub fn History.editions(self) -> List<Text> { @names.keys() }

// An edition's codes, in the order that they were listed.
pub fn History.codes(self, edition: Str) -> List<Text> fails Unknown {
  claim succeeds == @editions().has(edition)
  claim if succeeds {
    every code: Text { result.has(code) == @has_code(edition, code) }
  }

  @revisions[@position(edition)].backward.keys()
}

// Divides the codes of two editions into the smallest groups that keep related codes together.
// Either edition may be the earlier one. Groups are in the order of their first `from` code, and
// then come the `to` codes that are related to none, each on its own. Within a group, codes are in
// the order that they were listed.
pub fn History.comparable_groups(self, from: Str, to: Str) -> List<Group> fails Unknown {
  claim succeeds == (@names.has(from) and @names.has(to))
  claim if succeeds {
    every code: Text {
      count_from(result, code) == once_if(@has_code(from, code))
        and count_to(result, code) == once_if(@has_code(to, code))
    }
  }

  claim if succeeds and @position_of(from) is some(start) and @position_of(to) is some(end) {
    every group in result { @is_marked_rightly(start, end, group) }
  }

  claim if succeeds and @position_of(from) is some(start) and @position_of(to) is some(end) {
    every group in result { @keeps_together(start, end, group) }
  }

  claim if succeeds and @position_of(from) is some(start) and @position_of(to) is some(end) {
    every group in result { @is_smallest(start, end, group) }
  }

  start = @position(from)
  end = @position(to)
  there = @side(start, end)
  back = @side(end, start)
  proof route_loses(self, start, end, there.route, 0)
  proof route_loses(self, end, start, back.route, 0)
  proof route_reaches(self, start, end, there.route, there.route.size)
  find_groups(there, back)
}

// Divides the codes of any editions into the smallest groups that keep related codes together. The
// editions are taken oldest first, and once each. Groups are in the order of the oldest edition in
// which they have a code, and then of their first code there.
pub fn History.series(self, editions: [Text]) -> List<SeriesGroup> fails Unknown {
  claim succeeds == every edition in editions { @names.has(edition) }
  claim if succeeds and @positions(editions) returns named {
    every group in result { @spans(named, group) and @has_right_steps(named, group) }
  }

  claim if succeeds and @positions(editions) returns named {
    every at, position in named {
      every code: Text {
        count_in(result, at, code) == once_if(@revisions[position].backward.has(code))
      }
    }
  }

  claim if succeeds and @positions(editions) returns named {
    every group in result {
      @keeps_series_together(named, group) and @is_smallest_in_series(named, group)
    }
  }

  claim if succeeds {
    every group in result { group.is_well_formed() }
  }

  claim if succeeds {
    every edition in editions {
      any at: Size { @is_divided_among(edition, result, at) }
    }
  }

  // However the ground really moved, none leaves or joins a group in a step that isn't marked so.
  claim if succeeds {
    every parcel: Parcel {
      if @allows(parcel) { @are_true_of(result, parcel) }
    }
  }

  positions = @positions(editions)
  listed = @listed(positions)

  // A chain of fates passes through every edition on its way, so it's enough to relate neighbors.
  steps = @steps(positions)
  groups = chain_groups(listed, steps)
  prove every group in groups {
    @spans(positions, group) and @has_right_steps(positions, group)
  } by {
    steps_are_right(self, positions, listed, steps, group)
  }

  prove every group in groups { @keeps_series_together(positions, group) } by {
    links_stay_together(self, positions, listed, steps, group)
  }

  prove every part: List<Place> {
    if @keeps_links(positions, part) { keeps_ties(steps, part) }
  } by {
    prove every at, step in steps { keeps_whole(part, step.groups, at) } by {
      links_keep_groups_whole(self, positions, step, at, part)
    }
  }

  prove every group in groups {
    every at in 0..group.steps.size { group.keeps_a_code(at) }
  } by {
    same_step_keeps_a_code(self, positions, group, at)
  }

  prove every edition in editions {
    any at: Size { @is_divided_among(edition, groups, at) }
  } by {
    named_edition_is_divided(self, positions, groups, edition)
  }

  prove every parcel: Parcel {
    if @allows(parcel) { @are_true_of(groups, parcel) }
  } by {
    prove every group in groups {
      every at in 0..group.steps.size { @is_true_of(group, at, parcel) }
    } by {
      step_is_true(self, positions, group, at, parcel)
    }
  }

  groups
}

// How many editions came before this one.
internal fn History.position(self, edition: Str) -> Int fails Unknown {
  claim succeeds == @names.has(edition)
  claim if succeeds {
    @position_of(edition) == result and 0 <= result < @editions().size
  }

  @names.position(edition) else fail :edition(edition)
}

// The positions of these editions, oldest first and once each.
fn History.positions(self, editions: [Text]) -> List<Int> fails Unknown {
  claim succeeds == every edition in editions { @names.has(edition) }
  claim if succeeds { @are_in_order(result) }
  claim if succeeds {
    every at in 0..@names.size { result.has(at) == editions.has(@names.key_at(at)) }
  }

  claim if succeeds {
    every edition in editions { @position_of(edition) is some(at) and result.has(at) }
  }

  var positions = Set<Int>()
  for next, edition in editions {
    invariant every done in editions[..next] { @names.has(done) }
    invariant every at: Int {
      positions.has(at) == (0 <= at < @names.size and editions[..next].has(@names.key_at(at)))
    }

    positions.add(@position(edition))
  }

  positions.keys().sorted()
}

// The position of an edition that has to have this code.
internal fn History.locate(self, edition: Str, code: Str) -> Int fails Unknown {
  at = @position(edition)
  if not @revisions[at].backward.has(code) { fail :code(edition, code) }
  at
}

fn History.side(self, start: Int, end: Int) -> Side {
  require 0 <= start < @revisions.size, 0 <= end < @revisions.size
  claim result.is_valid() and @is_route(start, end, result.route)
  claim every code: Text {
    result.codes.has(code) == @revisions[start].backward.has(code)
  }

  Side { codes: @revisions[start].codes(), route: @route(start, end) }
}

// All the codes of the editions at these positions.
fn History.listed(self, positions: [Int]) -> List<EditionCodes> {
  proved require every at in positions { 0 <= at < @revisions.size }
  claim @are_listed(positions, result)
  claim every at, position in positions {
    every code: Text {
      result[at].codes.count_of(code) == once_if(@revisions[position].backward.has(code))
    }
  }

  positions.map(at => EditionCodes {
    edition: @names.key_at(at),
    codes: @revisions[at].backward.keys(),
  })
}

// The steps from each of the editions at these positions to the next.
fn History.steps(self, positions: [Int]) -> List<Step> fails Unknown {
  proved require every at in positions { 0 <= at < @revisions.size }
  claim succeeds and @are_steps(positions, result)

  var steps = List<Step>()
  for at in 1..positions.size { steps.push(@step(positions[at - 1], positions[at])) }
  steps
}

fn History.step(self, start: Int, end: Int) -> Step fails Unknown {
  require 0 <= start < @revisions.size, 0 <= end < @revisions.size
  claim succeeds and @is_step_between(start, end, result)

  there = @route(start, end)
  back = @route(end, start)
  proof route_loses(self, start, end, there, 0)
  proof route_loses(self, end, start, back, 0)
  Step {
    groups: @comparable_groups(@names.key_at(start), @names.key_at(end)),
    lost: uncovered_codes(there),
    gained: uncovered_codes(back),
  }
}

// Whether a group has both or neither of any two codes that are linked.
pub spec fn History.keeps_together(self, start: Int, end: Int, group: Group) -> Bool {
  every code: Text, other: Text {
    if @is_linked(start, code, end, other) { group.from.has(code) == group.to.has(other) }
  }
}

// Whether a group has a code, and can't be divided without parting two codes that are linked.
pub spec fn History.is_smallest(self, start: Int, end: Int, group: Group) -> Bool {
  not group.is_empty() and every part: Group {
    if @keeps_together(start, end, part) { not part.cuts(group) }
  }
}

pub spec fn History.is_marked_rightly(self, start: Int, end: Int, group: Group) -> Bool {
  group.coverage.has_lost() == (any code in group.from { @loses_ground(start, code, end) })
    and group.coverage.has_gained() == any code in group.to { @loses_ground(end, code, start) }
}

// Whether these are positions of editions, oldest first and once each. The definitions below call
// those of a series `named`.
spec fn History.are_in_order(self, positions: [Int]) -> Bool {
  every at, position in positions {
    0 <= position < @revisions.size and every before in 0..at { positions[before] < position }
  }
}

// Whether a group has just the named editions, only codes that they list, and a step between each
// and the next.
spec fn History.spans(self, named: [Int], group: SeriesGroup) -> Bool {
  group.editions.size == named.size
    and group.steps.size == named.size - 1
    and every at, members in group.editions {
      @position_of(members.edition) == named[at]
        and every code in members.codes { @has_code(members.edition, code) }
    }
}

// Whether each group has this edition at position `at`, and between them they have each of its
// codes once.
pub spec fn History.is_divided_among(self, edition: Text, groups: [SeriesGroup], at: Int) -> Bool {
  (every code: Text {
    count_in(groups, at, code) == once_if(@has_code(edition, code))
  })
    and every group in groups {
      group.editions.get(at) is some(members)
        and members.edition == edition
        and every code in members.codes { @has_code(edition, code) }
    }
}

// Whether each step is marked by the same rule as a comparable group.
spec fn History.has_right_steps(self, named: [Int], group: SeriesGroup) -> Bool {
  every at in 0..named.size - 1 {
    group.across(at) is some(pair) and @is_marked_rightly(named[at], named[at + 1], pair)
  }
}

// Whether a chain of fates leads from a code of one named edition to a code of any later one.
spec fn History.are_linked(self, named: [Int], first: Place, second: Place) -> Bool {
  0 <= first.at < second.at < named.size
    and @is_linked(named[first.at], first.code, named[second.at], second.code)
}

spec fn History.keeps_series_together(self, named: [Int], group: SeriesGroup) -> Bool {
  every first: Place, second: Place {
    if @are_linked(named, first, second) { group.has(first) == group.has(second) }
  }
}

// Whether `part` has both or neither of any two codes that are linked.
spec fn History.keeps_links(self, named: [Int], part: [Place]) -> Bool {
  every first: Place, second: Place {
    if @are_linked(named, first, second) { part.has(first) == part.has(second) }
  }
}

// Whether a group has a code, and can't be divided without parting two codes that are linked.
spec fn History.is_smallest_in_series(self, named: [Int], group: SeriesGroup) -> Bool {
  (any place: Place { group.has(place) }) and every part: List<Place> {
    if @keeps_links(named, part) { not group.is_cut_by(part) }
  }
}

pub spec fn History.has_code(self, edition: Text, code: Text) -> Bool {
  @names.position(edition) is some(at) and @revisions[at].backward.has(code)
}

pub spec fn History.listed_in(self, edition: Text) -> [Text] {
  claim every code: Text { result.count_of(code) == once_if(@has_code(edition, code)) }

  at = @names.position(edition) else return []
  @revisions[at].backward.keys()
}

pub spec fn History.position_of(self, edition: Text) -> Int? { @names.position(edition) }
