// The chains of fates that lead from one edition to another. They decide every match, group and
// mark, so the claims about those are written in the terms that are defined here.

part of history

// The fates that lead from one edition to another, forward or backward in time.
fn History.route(self, start: Int, end: Int) -> List<read Fates> {
  require 0 <= start < @revisions.size, 0 <= end < @revisions.size
  claim @is_route(start, end, result)
  claim is_unbroken(result)
  claim every code in @revisions[start].codes() { can_follow(result, code) }

  var route = List<read Fates>()
  if start <= end {
    for at in start..end { route.push(@revisions[at + 1].forward) }
  } else {
    for at in reverse end..start { route.push(@revisions[at + 1].backward) }
  }

  route
}

spec fn History.is_route(self, start: Int, end: Int, route: [read Fates]) -> Bool {
  0 <= start < @revisions.size
    and 0 <= end < @revisions.size
    and route.size == (end - start).abs()
    and every step in 0..route.size {
      identical(
        route[step],
        if start <= end {
          @revisions[start + step + 1].forward
        } else {
          @revisions[start - step].backward
        },
      )
    }
}

// Whether a chain of stated fates joins a code of the edition at `start` to one of that at `end`.
pub spec fn History.is_linked(self, start: Int, code: Text, end: Int, other: Text) -> Bool {
  decreases (end - start).abs()

  if not (0 <= start < @revisions.size and 0 <= end < @revisions.size) { return false }
  if start == end { return code == other }
  if start < end {
    any source: Text {
      @is_linked(start, code, end - 1, source) and links(@revisions[end].forward, source, other)
    }
  } else {
    any target: Text {
      @is_linked(start, code, end + 1, target) and links(@revisions[end + 1].forward, other, target)
    }
  }
}

// Whether there's such a chain whose fates are all `continued`.
pub spec fn History.is_continued(self, start: Int, code: Text, end: Int, other: Text) -> Bool {
  decreases (end - start).abs()

  if not (0 <= start < @revisions.size and 0 <= end < @revisions.size) { return false }
  if start == end { return code == other }
  if start < end {
    any source: Text {
      @is_continued(start, code, end - 1, source)
        and continues(@revisions[end].forward, source, other)
    }
  } else {
    any target: Text {
      @is_continued(start, code, end + 1, target)
        and continues(@revisions[end + 1].forward, other, target)
    }
  }
}

// Whether a code at `start` leads to some ground that's gone on the way to `end`. Going back in
// time, that's ground that was new. Either way, this reads only the fates that were stated.
pub spec fn History.loses_ground(self, start: Int, code: Text, end: Int) -> Bool {
  decreases (end - start).abs()

  if not (0 <= start < @revisions.size and 0 <= end < @revisions.size) { return false }
  if start == end { return false }
  if start < end {
    loses(@revisions[start + 1].forward, code) or any target: Text {
      links(@revisions[start + 1].forward, code, target) and @loses_ground(start + 1, target, end)
    }
  } else {
    gains(@revisions[start].forward, code) or any source: Text {
      links(@revisions[start].forward, source, code) and @loses_ground(start - 1, source, end)
    }
  }
}
