// Divides the codes of any number of editions into groups.

part of history

// Divides the codes of any editions into the smallest groups that keep related codes together. The
// editions are taken oldest first, and once each. Groups are in the order of the oldest edition in
// which they have a code, and then of their first code there.
pub fn History.series(self, editions: [Text]) -> List<SeriesGroup> fails Unknown {
  claim succeeds == every edition in editions { @names.has(edition) }
  claim if succeeds and @positions(editions) returns named { @is_series_of(named, result) }
  claim if succeeds {
    @are_divided_among(editions, result) and @are_true_of_all_ground(result)
  }

  claim if succeeds {
    every group in result { group.is_well_formed() }
  }

  named = @positions(editions)
  code_lists = @code_lists(named)
  steps = @steps(named)
  groups = chain_groups(code_lists, steps)

  proof chained_groups_are_series(self, named, code_lists, steps, groups)
  proof named_editions_are_divided(self, named, groups, editions)
  proof series_is_true(self, named, groups)
  groups
}

// The positions of these editions, oldest first and once each.
fn History.positions(self, editions: [Text]) -> List<Int> fails Unknown {
  claim succeeds == every edition in editions { @names.has(edition) }
  claim if succeeds { @are_in_order(result) }
  claim if succeeds {
    every at in 0..@names.size { result.has(at) == editions.has(@names.key_at(at)) }
  }

  claim if succeeds {
    every edition in editions { @position_of(edition) is some(at) and result.has(at) }
  }

  var positions = Set<Int>()
  for next, edition in editions {
    invariant every done in editions[..next] { @names.has(done) }
    invariant every at: Int {
      positions.has(at) == (0 <= at < @names.size and editions[..next].has(@names.key_at(at)))
    }

    positions.add(@position(edition))
  }

  positions.keys().sorted()
}

// All the codes of the editions at these positions.
fn History.code_lists(self, positions: [Int]) -> List<EditionCodes> {
  proved require every at in positions { 0 <= at < @revisions.size }
  claim @are_code_lists(positions, result)
  claim every at, position in positions {
    every code: Text {
      result[at].codes.count_of(code) == once_if(@revisions[position].has_code(code))
    }
  }

  positions.map(at => EditionCodes { edition: @names.key_at(at), codes: @revisions[at].codes() })
}

// The steps from each of the editions at these positions to the next. A chain of fates passes
// through every edition on its way, so it's enough to compare neighbors.
fn History.steps(self, positions: [Int]) -> List<Comparison> {
  proved require every at in positions { 0 <= at < @revisions.size }
  claim @are_steps(positions, result)

  var steps = List<Comparison>()
  for at in 1..positions.size { steps.push(@compare(positions[at - 1], positions[at])) }
  steps
}

// Whether these are positions of editions, oldest first and once each. The definitions below call
// those of a series `named`.
spec fn History.are_in_order(self, positions: [Int]) -> Bool {
  every at, position in positions {
    0 <= position < @revisions.size and every before in 0..at { positions[before] < position }
  }
}

// Whether the groups have each code of the named editions once, are the smallest that keep linked
// codes together, and are rightly marked.
spec fn History.is_series_of(self, named: [Int], groups: [SeriesGroup]) -> Bool {
  @are_in_order(named)
    and (every at, position in named {
      every code: Text {
        count_in(groups, at, code) == once_if(@revisions[position].has_code(code))
      }
    })
    and every group in groups {
      @spans(named, group)
        and @has_right_steps(named, group)
        and @keeps_series_together(named, group)
        and @is_smallest_in_series(named, group)
    }
}

// Whether a group has just the named editions, only codes that they list, and a step between each
// and the next.
spec fn History.spans(self, named: [Int], group: SeriesGroup) -> Bool {
  group.editions.size == named.size
    and group.steps.size == named.size - 1
    and every at, members in group.editions {
      @position_of(members.edition) == named[at]
        and every code in members.codes { @has_code(members.edition, code) }
    }
}

// Whether each group has this edition at position `at`, and between them they have each of its
// codes once.
pub spec fn History.is_divided_among(self, edition: Text, groups: [SeriesGroup], at: Int) -> Bool {
  (every code: Text {
    count_in(groups, at, code) == once_if(@has_code(edition, code))
  })
    and every group in groups {
      group.editions.get(at) is some(members)
        and members.edition == edition
        and every code in members.codes { @has_code(edition, code) }
    }
}

spec fn History.are_divided_among(self, editions: [Text], groups: [SeriesGroup]) -> Bool {
  every edition in editions {
    any at: Size { @is_divided_among(edition, groups, at) }
  }
}

// Whether each step is marked by the same rule as a comparable group.
spec fn History.has_right_steps(self, named: [Int], group: SeriesGroup) -> Bool {
  every at in 0..named.size - 1 {
    group.across(at) is some(pair) and @is_marked_rightly(named[at], named[at + 1], pair)
  }
}

// Whether a chain of fates leads from a code of one named edition to a code of any later one.
spec fn History.are_linked(self, named: [Int], first: Place, second: Place) -> Bool {
  0 <= first.at < second.at < named.size
    and @is_linked(named[first.at], first.code, named[second.at], second.code)
}

spec fn History.keeps_series_together(self, named: [Int], group: SeriesGroup) -> Bool {
  every first: Place, second: Place {
    if @are_linked(named, first, second) { group.has(first) == group.has(second) }
  }
}

// Whether `part` has both or neither of any two codes that are linked.
spec fn History.keeps_links(self, named: [Int], part: [Place]) -> Bool {
  every first: Place, second: Place {
    if @are_linked(named, first, second) { part.has(first) == part.has(second) }
  }
}

// Whether a group has a code, and can't be divided without parting two codes that are linked.
spec fn History.is_smallest_in_series(self, named: [Int], group: SeriesGroup) -> Bool {
  (any place: Place { group.has(place) }) and every part: List<Place> {
    if @keeps_links(named, part) { not group.is_cut_by(part) }
  }
}
