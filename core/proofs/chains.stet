// Inductions that turn the single steps of a trace into a chain of fates, and then the harms that
// such chains rule out.

part of history

proof fn traced_forward(history: History, start: Int, code: Text, traces: [Trace], step: Int) {
  require 0 <= start, 0 <= step < traces.size, start + step < history.revisions.size
  require history.is_trace(start, code, start, traces[0])
  require every at in 0..step {
    is_step(traces[at], history.revisions[start + at + 1].forward, traces[at + 1])
  }

  claim history.is_trace(start, code, start + step, traces[step])

  if step > 0 { traced_forward(history, start, code, traces, step - 1) }
}

proof fn traced_backward(history: History, start: Int, code: Text, traces: [Trace], step: Int) {
  require start < history.revisions.size, 0 <= step < traces.size, step <= start
  require history.is_trace(start, code, start, traces[0])
  require every at in 0..step {
    is_step(traces[at], history.revisions[start - at].backward, traces[at + 1])
  }

  claim history.is_trace(start, code, start - step, traces[step])

  if step > 0 { traced_backward(history, start, code, traces, step - 1) }
}

proof fn linked_is_listed(history: History, start: Int, code: Text, end: Int) {
  require 0 <= start < history.revisions.size, 0 <= end < history.revisions.size
  require history.revisions[start].has_code(code)
  decreases (end - start).abs()
  claim every other: Text {
    if history.is_linked(start, code, end, other) { history.revisions[end].has_code(other) }
  }

  if start < end { linked_is_listed(history, start, code, end - 1) }
  if start > end { linked_is_listed(history, start, code, end + 1) }
}

proof fn route_reaches(history: History, start: Int, end: Int, route: [read Fates], steps: Int) {
  require history.is_route(start, end, route), 0 <= steps <= route.size

  spec at = if start <= end { start + steps } else { start - steps }

  claim every code: Text, other: Text {
    reaches(route, code, steps, other) == history.is_linked(start, code, at, other)
  }

  claim every code: Text, other: Text {
    if history.is_linked(start, code, at, other) {
      history.revisions[start].has_code(code) == history.revisions[at].has_code(other)
    }
  }

  if steps > 0 { route_reaches(history, start, end, route, steps - 1) }
}

proof fn route_loses(history: History, start: Int, end: Int, route: [read Fates], step: Int) {
  require history.is_route(start, end, route), 0 <= step <= route.size
  decreases route.size - step

  spec at = if start <= end { start + step } else { start - step }

  claim every code: Text {
    if history.revisions[at].has_code(code) {
      loses_along(route, step, code) == history.loses_ground(at, code, end)
    }
  }

  if step < route.size { route_loses(history, start, end, route, step + 1) }
}

// A code that was split, merged or ended has no exact match in any later edition, from either side.
pub proof fn only_continued_is_exact(history: History, start: Int, code: Text, end: Int) {
  require 0 <= start < end < history.revisions.size
  require history.revisions[start + 1].forward.get(code) is not some(:continued(_))
  claim every other: Text {
    not history.is_continued(start, code, end, other)
      and not history.is_continued(end, other, start, code)
  }

  if end > start + 1 { only_continued_is_exact(history, start, code, end - 1) }
}

// A code that ended is related to nothing in any later edition, even a code that's spelled the
// same.
pub proof fn ended_stays_ended(history: History, start: Int, code: Text, end: Int) {
  require 0 <= start < end < history.revisions.size
  require history.revisions[start + 1].forward.get(code) is some(:ended)
  claim every other: Text {
    not history.is_linked(start, code, end, other)
      and not history.is_linked(end, other, start, code)
  }

  if end > start + 1 { ended_stays_ended(history, start, code, end - 1) }
}

// An exact match leaves nothing out: the code is related to no other in that edition.
pub proof fn exact_is_alone(history: History, start: Int, code: Text, end: Int) {
  decreases (end - start).abs()
  claim every same: Text, other: Text {
    if history.is_continued(start, code, end, same) {
      history.is_linked(start, code, end, other) == (other == same)
    }
  }

  if start < end { exact_is_alone(history, start, code, end - 1) }
  if start > end { exact_is_alone(history, start, code, end + 1) }
}
