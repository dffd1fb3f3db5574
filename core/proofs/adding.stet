// Lemmas that an edition that's added by its changes gives the answers that it does in full.

part of history

// If an edition's changes give a code no fate, it's an exact match for itself, in both directions.
pub proof fn unchanged_is_exact(
  history: History,
  before: History,
  name: Text,
  fates: [(Text, Fate)],
  new_codes: [Text],
  latest: Text,
  code: Text,
) {
  require history.extends_by_changes(before, name, fates, new_codes)
  require before.editions().last() == latest, before.has_code(latest, code)
  require every (source, _) in fates { source != code }
  claim history.has_code(latest, code) and history.has_code(name, code)
  claim history.is_match(latest, code, Match { edition: name, code, relation: :exact })
  claim history.is_match(name, code, Match { edition: latest, code, relation: :exact })

  spec at = before.revisions.size
  prove history.names.key_at(at) == name and history.names.key_at(at - 1) == latest
  prove history.names.position(name) == at and history.names.position(latest) == at - 1
  prove before.names.position(latest) == at - 1
  prove carries_on(code, before.latest_codes(), fates)
  prove continues(history.revisions[at].forward, code, code)
  prove history.is_linked(at, code, at, code) and history.is_linked(at - 1, code, at - 1, code)
  prove history.is_continued(at, code, at, code)
    and history.is_continued(at - 1, code, at - 1, code)
}

// Whether two histories have the same editions, lists and fates. The fates may be in any order.
pub spec fn History.agrees_with(self, other: History) -> Bool {
  @names.keys() == other.names.keys()
    and @revisions.size == other.revisions.size
    and every at, revision in @revisions {
      revision.codes() == other.revisions[at].codes() and every code: Text {
        revision.forward.get(code) == other.revisions[at].forward.get(code)
      }
    }
}

// Adding an edition by its changes records just what stating it in full does.
pub proof fn both_ways_agree(
  before: History,
  by_changes: History,
  in_full: History,
  name: Text,
  changed: [(Text, Fate)],
  new_codes: [Text],
  fates: [(Text, Fate)],
) {
  require by_changes.extends_by_changes(before, name, changed, new_codes)
  require in_full.extends(before, name, by_changes.listed_in(name), fates)
  require are_all_fates(fates, before.latest_codes(), changed)
  claim by_changes.agrees_with(in_full)
}

// Histories that agree have the same chains, which decide every match, group and mark.
pub proof fn chains_agree(history: History, twin: History, start: Int, end: Int) {
  require history.agrees_with(twin)
  decreases (end - start).abs()
  claim every code: Text, other: Text {
    history.is_linked(start, code, end, other) == twin.is_linked(start, code, end, other)
  }

  claim every code: Text, other: Text {
    history.is_continued(start, code, end, other) == twin.is_continued(start, code, end, other)
  }

  claim every code: Text {
    history.loses_ground(start, code, end) == twin.loses_ground(start, code, end)
  }

  if start != end {
    spec step = if start < end { 1 } else { -1 }
    chains_agree(history, twin, start, end - step)
    chains_agree(history, twin, start + step, end)
  }
}
