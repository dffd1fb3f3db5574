// Inductions that turn the single steps of a trace into a chain of fates, and then the harms that
// such chains rule out.

part of history

proof fn traced_forward(history: History, start: Int, code: Text, traces: [Trace], step: Int) {
  require 0 <= start, 0 <= step < traces.size, start + step < history.revisions.size
  require history.is_trace(start, code, start, traces[0])
  require every at in 0..step {
    is_step(traces[at], history.revisions[start + at + 1].forward, traces[at + 1])
  }

  claim history.is_trace(start, code, start + step, traces[step])

  if step > 0 { traced_forward(history, start, code, traces, step - 1) }
}

proof fn traced_backward(history: History, start: Int, code: Text, traces: [Trace], step: Int) {
  require start < history.revisions.size, 0 <= step < traces.size, step <= start
  require history.is_trace(start, code, start, traces[0])
  require every at in 0..step {
    is_step(traces[at], history.revisions[start - at].backward, traces[at + 1])
  }

  claim history.is_trace(start, code, start - step, traces[step])

  if step > 0 { traced_backward(history, start, code, traces, step - 1) }
}

proof fn linked_is_listed(history: History, start: Int, code: Text, end: Int) {
  require 0 <= start < history.revisions.size, 0 <= end < history.revisions.size
  require history.revisions[start].backward.has(code)
  decreases (end - start).abs()
  claim every other: Text {
    if history.is_linked(start, code, end, other) { history.revisions[end].backward.has(other) }
  }

  if start < end { linked_is_listed(history, start, code, end - 1) }
  if start > end { linked_is_listed(history, start, code, end + 1) }
}

proof fn route_reaches(history: History, start: Int, end: Int, route: [read Fates], steps: Int) {
  require history.is_route(start, end, route), 0 <= steps <= route.size

  spec at = if start <= end { start + steps } else { start - steps }

  claim every code: Text, other: Text {
    reaches(route, code, steps, other) == history.is_linked(start, code, at, other)
  }

  claim every code: Text, other: Text {
    if history.is_linked(start, code, at, other) {
      history.revisions[start].backward.has(code) == history.revisions[at].backward.has(other)
    }
  }

  if steps > 0 { route_reaches(history, start, end, route, steps - 1) }
}

proof fn route_loses(history: History, start: Int, end: Int, route: [read Fates], step: Int) {
  require history.is_route(start, end, route), 0 <= step <= route.size
  decreases route.size - step

  spec at = if start <= end { start + step } else { start - step }

  claim every code: Text {
    if history.revisions[at].backward.has(code) {
      loses_along(route, step, code) == history.loses_ground(at, code, end)
    }
  }

  if step < route.size { route_loses(history, start, end, route, step + 1) }
}

// A code that was split, merged or ended has no exact match in any later edition, from either side.
pub proof fn only_continued_is_exact(history: History, start: Int, code: Text, end: Int) {
  require 0 <= start < end < history.revisions.size
  require history.revisions[start + 1].forward.get(code) is not some(:continued(_))
  claim every other: Text {
    not history.is_continued(start, code, end, other)
      and not history.is_continued(end, other, start, code)
  }

  if end > start + 1 { only_continued_is_exact(history, start, code, end - 1) }
}

// A code that ended is related to nothing in any later edition, even a code that's spelled the
// same.
pub proof fn ended_stays_ended(history: History, start: Int, code: Text, end: Int) {
  require 0 <= start < end < history.revisions.size
  require history.revisions[start + 1].forward.get(code) is some(:ended)
  claim every other: Text {
    not history.is_linked(start, code, end, other)
      and not history.is_linked(end, other, start, code)
  }

  if end > start + 1 { ended_stays_ended(history, start, code, end - 1) }
}

// An exact match leaves nothing out: the code is related to no other in that edition.
pub proof fn exact_is_alone(history: History, start: Int, code: Text, end: Int) {
  decreases (end - start).abs()
  claim every same: Text, other: Text {
    if history.is_continued(start, code, end, same) {
      history.is_linked(start, code, end, other) == (other == same)
    }
  }

  if start < end { exact_is_alone(history, start, code, end - 1) }
  if start > end { exact_is_alone(history, start, code, end + 1) }
}

// If an edition's changes give a code no fate, it's an exact match for itself, in both directions.
pub proof fn unchanged_is_exact(
  history: History,
  before: History,
  name: Text,
  fates: [(Text, Fate)],
  new_codes: [Text],
  latest: Text,
  code: Text,
) {
  require history.extends_by_changes(before, name, fates, new_codes)
  require before.editions().last() == latest, before.has_code(latest, code)
  require every (source, _) in fates { source != code }
  claim history.has_code(latest, code) and history.has_code(name, code)
  claim history.is_match(latest, code, Match { edition: name, code, relation: :exact })
  claim history.is_match(name, code, Match { edition: latest, code, relation: :exact })

  spec at = before.revisions.size
  prove history.names.key_at(at) == name and history.names.key_at(at - 1) == latest
  prove history.names.position(name) == at and history.names.position(latest) == at - 1
  prove before.names.position(latest) == at - 1
  prove carries_on(code, before.latest_codes(), fates)
  prove continues(history.revisions[at].forward, code, code)
  prove history.is_linked(at, code, at, code) and history.is_linked(at - 1, code, at - 1, code)
  prove history.is_continued(at, code, at, code)
    and history.is_continued(at - 1, code, at - 1, code)
}

// Whether two histories have the same editions, lists and fates. The fates may be in any order.
pub spec fn History.agrees_with(self, other: History) -> Bool {
  @names.keys() == other.names.keys()
    and @revisions.size == other.revisions.size
    and every at, revision in @revisions {
      revision.backward.keys() == other.revisions[at].backward.keys() and every code: Text {
        revision.forward.get(code) == other.revisions[at].forward.get(code)
      }
    }
}

// Adding an edition by its changes records just what stating it in full does.
pub proof fn both_ways_agree(
  before: History,
  by_changes: History,
  in_full: History,
  name: Text,
  changed: [(Text, Fate)],
  new_codes: [Text],
  fates: [(Text, Fate)],
) {
  require by_changes.extends_by_changes(before, name, changed, new_codes)
  require in_full.extends(before, name, by_changes.listed_in(name), fates)
  require are_all_fates(fates, before.latest_codes(), changed)
  claim by_changes.agrees_with(in_full)
}

// Histories that agree have the same chains, which decide every match, group and mark.
pub proof fn chains_agree(history: History, twin: History, start: Int, end: Int) {
  require history.agrees_with(twin)
  decreases (end - start).abs()
  claim every code: Text, other: Text {
    history.is_linked(start, code, end, other) == twin.is_linked(start, code, end, other)
  }

  claim every code: Text, other: Text {
    history.is_continued(start, code, end, other) == twin.is_continued(start, code, end, other)
  }

  claim every code: Text {
    history.loses_ground(start, code, end) == twin.loses_ground(start, code, end)
  }

  if start != end {
    spec step = if start < end { 1 } else { -1 }
    chains_agree(history, twin, start, end - step)
    chains_agree(history, twin, start + step, end)
  }
}
