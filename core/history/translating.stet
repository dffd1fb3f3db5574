// Finds the codes of other editions that are related to a code.

part of history

// A code that's related to the one that was asked about.
pub data Match { edition: Text, code: Text, relation: Relation }

// The codes of the edition `into` that are related to a code, in the order that they were listed.
// That edition may be earlier or later. There are none if the code's ground isn't covered there.
pub fn History.translate(self, edition: Str, code: Str, into: Str) -> List<Match> fails Unknown {
  claim succeeds == (@has_code(edition, code) and @names.has(into))
  claim if succeeds {
    every found: Match {
      result.has(found) == (found.edition == into and @is_match(edition, code, found))
    }
  }

  claim if succeeds { @is_in_order(result) }
  claim if succeeds { result.all_distinct(found => found.code) }

  start = @locate(edition, code)
  end = @position(into)
  proof linked_is_listed(self, start, code, end)
  @matches(end, @traces(start, code, end)[(end - start).abs()])
}

// A code's translations into every edition, oldest first, including the code itself.
pub fn History.related(self, edition: Str, code: Str) -> List<Match> fails Unknown {
  claim succeeds == @has_code(edition, code)
  claim if succeeds {
    every found in result { @has_code(found.edition, found.code) }
  }

  claim if succeeds {
    every found: Match { result.has(found) == @is_match(edition, code, found) }
  }

  claim if succeeds { @is_in_order(result) }
  claim if succeeds { result.all_distinct(found => (found.edition, found.code)) }

  @related_between(edition, code, 0, @revisions.size - 1)
}

// A code's translations into the editions at positions `first` to `last`, oldest first.
internal fn History.related_between(
  self,
  edition: Str,
  code: Str,
  first: Int,
  last: Int,
) -> List<Match> fails Unknown {
  require 0 <= first, last < @revisions.size
  claim succeeds == @has_code(edition, code)
  claim if succeeds {
    every found in result { @has_code(found.edition, found.code) }
  }

  claim if succeeds {
    every found: Match {
      result.has(found)
        == (@is_match(edition, code, found)
          and @names.position(found.edition) is some(end)
          and first <= end <= last)
    }
  }

  claim if succeeds { @is_in_order(result) }
  claim if succeeds { result.all_distinct(found => (found.edition, found.code)) }

  start = @locate(edition, code)
  earlier = @traces(start, code, min(first, start))
  later = @traces(start, code, max(last, start))

  var related = List<Match>()
  for at in first..last + 1 {
    invariant every found: Match {
      related.has(found)
        == (@is_match(edition, code, found)
          and @names.position(found.edition) is some(end)
          and first <= end < at)
    }

    invariant @is_in_order(related)

    reached = if at < start { earlier[start - at] } else { later[at - start] }
    prove @is_trace(start, code, at, reached)
    proof linked_is_listed(self, start, code, at)
    related.append(@matches(at, reached))
  }

  related
}

// Where a code has led in each edition on the way from `start` to `end`, including both.
fn History.traces(self, start: Int, code: Text, end: Int) -> List<Trace> {
  require 0 <= start < @revisions.size, 0 <= end < @revisions.size
  proved require @revisions[start].has_code(code)
  claim result.size == (end - start).abs() + 1
  claim every step, reached in result {
    @is_trace(start, code, if start <= end { start + step } else { start - step }, reached)
  }

  traces = follow(@route(start, end), code)
  prove every step in 0..traces.size {
    @is_trace(start, code, if start <= end { start + step } else { start - step }, traces[step])
  } by {
    if start <= end {
      traced_forward(self, start, code, traces, step)
    } else {
      traced_backward(self, start, code, traces, step)
    }
  }

  traces
}

fn History.matches(self, at: Int, reached: Trace) -> List<Match> {
  require 0 <= at < @revisions.size
  proved require every code in reached.codes { @revisions[at].has_code(code) }
  claim every found: Match {
    result.has(found)
      == (@names.position(found.edition) == at
        and reached.codes.has(found.code)
        and found.relation == reached.relation)
  }

  claim every found in result { @has_code(found.edition, found.code) }
  claim @is_in_order(result)

  revision = @revisions[at]
  codes = reached.codes.keys()
    .sorted_by(code => revision.position_of(code) else panic("a fate leads only to listed codes"))
  codes.map(code => Match { edition: @names.key_at(at), code, relation: reached.relation })
}

// Whether a trace has just the codes at `end` that a code is linked to, and the right relation.
spec fn History.is_trace(self, start: Int, code: Text, end: Int, reached: Trace) -> Bool {
  (every other: Text {
    reached.codes.has(other) == @is_linked(start, code, end, other)
  })
    and every other: Text {
      reached.is_exactly(other) == @is_continued(start, code, end, other)
    }
}

// Whether a match is linked to this code, and is exact just if the code was continued all the way.
pub spec fn History.is_match(self, edition: Text, code: Text, found: Match) -> Bool {
  start = @names.position(edition) else return false
  end = @names.position(found.edition) else return false
  @is_linked(start, code, end, found.code)
    and (found.relation is :exact) == @is_continued(start, code, end, found.code)
}

pub spec fn History.is_in_order(self, matches: [Match]) -> Bool {
  every i in 0..matches.size {
    every j in 0..i { @comes_before(matches[j], matches[i]) }
  }
}

// Whether a match is in an older edition than another, or was listed before it in the same one.
pub spec fn History.comes_before(self, first: Match, second: Match) -> Bool {
  at = @names.position(first.edition) else return false
  other_at = @names.position(second.edition) else return false
  if at != other_at { return at < other_at }
  revision = @revisions[at]
  revision.position_of(first.code) is some(place)
    and revision.position_of(second.code) is some(other_place)
    and place < other_place
}
