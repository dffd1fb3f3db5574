// Divides the codes of two editions into comparable groups.

part of history

// Divides the codes of two editions into the smallest groups that keep related codes together.
// Either edition may be the earlier one. Groups are in the order of their first `from` code, and
// then come the `to` codes that are related to none, each on its own. Within a group, codes are in
// the order that they were listed.
pub fn History.comparable_groups(self, from: Str, to: Str) -> List<Group> fails Unknown {
  claim succeeds == (@names.has(from) and @names.has(to))
  claim if succeeds {
    every code: Text {
      count_from(result, code) == once_if(@has_code(from, code))
        and count_to(result, code) == once_if(@has_code(to, code))
    }
  }

  claim if succeeds and @position_of(from) is some(start) and @position_of(to) is some(end) {
    every group in result { @is_marked_rightly(start, end, group) }
  }

  claim if succeeds and @position_of(from) is some(start) and @position_of(to) is some(end) {
    every group in result { @keeps_together(start, end, group) }
  }

  claim if succeeds and @position_of(from) is some(start) and @position_of(to) is some(end) {
    every group in result { @is_smallest(start, end, group) }
  }

  @compare(@position(from), @position(to)).groups
}

fn History.compare(self, start: Int, end: Int) -> Comparison {
  require 0 <= start < @revisions.size, 0 <= end < @revisions.size
  claim @is_comparison(start, end, result)
  claim every group in result.groups { @is_marked_rightly(start, end, group) }
  claim every code: Text {
    count_from(result.groups, code) == once_if(@revisions[start].has_code(code))
      and count_to(result.groups, code) == once_if(@revisions[end].has_code(code))
  }

  there = @side(start, end)
  back = @side(end, start)
  proof route_loses(self, start, end, there.route, 0)
  proof route_loses(self, end, start, back.route, 0)
  proof route_reaches(self, start, end, there.route, there.route.size)
  find_groups(there, back)
}

fn History.side(self, start: Int, end: Int) -> Side {
  require 0 <= start < @revisions.size, 0 <= end < @revisions.size
  claim result.is_valid() and @is_route(start, end, result.route)
  claim every code: Text { result.codes.has(code) == @revisions[start].has_code(code) }

  Side { codes: @revisions[start].code_set(), route: @route(start, end) }
}

// Whether a group has both or neither of any two codes that are linked.
pub spec fn History.keeps_together(self, start: Int, end: Int, group: Group) -> Bool {
  every code: Text, other: Text {
    if @is_linked(start, code, end, other) { group.from.has(code) == group.to.has(other) }
  }
}

// Whether a group has a code, and can't be divided without parting two codes that are linked.
pub spec fn History.is_smallest(self, start: Int, end: Int, group: Group) -> Bool {
  not group.is_empty() and every part: Group {
    if @keeps_together(start, end, part) { not part.cuts(group) }
  }
}

pub spec fn History.is_marked_rightly(self, start: Int, end: Int, group: Group) -> Bool {
  group.coverage.has_lost() == (any code in group.from { @loses_ground(start, code, end) })
    and group.coverage.has_gained() == any code in group.to { @loses_ground(end, code, start) }
}

// Whether a comparison has the smallest groups of two editions, and their codes that lose or gain
// ground.
spec fn History.is_comparison(self, start: Int, end: Int, comparison: Comparison) -> Bool {
  0 <= start < @revisions.size
    and 0 <= end < @revisions.size
    and (every code: Text {
      if @revisions[start].has_code(code) {
        comparison.lost.has(code) == @loses_ground(start, code, end)
          and any group in comparison.groups { group.from.has(code) }
      }
    })
    and (every code: Text {
      if @revisions[end].has_code(code) {
        comparison.gained.has(code) == @loses_ground(end, code, start)
      }
    })
    and every group in comparison.groups {
      @keeps_together(start, end, group) and @is_smallest(start, end, group)
    }
}
