// Adds an edition to a history, in full or by its changes.

part of history

// Adds the next edition. `codes` is its whole list, and `fates` says what became of each code of
// the edition before, so the first edition has none. A listed code that no fate leads to is new.
pub fn History.add_edition(edit self, name: Str, codes: [Text], fates: [(Text, Fate)] = [])
    fails Refusal {
  claim succeeds == (old self).accepts(name, codes, fates)
  claim if fails refusal { (old self).is_reason(refusal, name, codes, fates) }
  claim if succeeds { @extends(old self, name, codes, fates) } else { identical(self, old self) }
  claim if succeeds {
    @editions() == (old self).editions() + [name] and @codes(name) == codes
  }

  if @names.has(name) { fail :duplicate_edition(name) }
  revision = revise_in_full(@latest_codes(), codes, fates)
  @names.add(name)
  @revisions.push(revision)
}

// Adds the next edition, given the fates of the codes that changed and the codes that are wholly
// new. Every other code of the latest edition continues as itself, so no fate may lead to it. The
// edition lists those codes first, then the ones that the fates lead to, and then the new ones.
// If `listed` is given, it has to have just the edition's codes, once each and in any order.
// A mistake in the name is reported first, then one in the changes, and then one in that list.
pub fn History.add_changes(
  edit self,
  name: Str,
  fates: [(Text, Fate)] = [],
  new_codes: [Text] = [],
  listed: [Text]? = none,
) fails Refusal {
  claim succeeds == (old self).accepts_changes(name, fates, new_codes, listed)
  claim if fails refusal {
    (old self).is_reason_for_changes(refusal, name, fates, new_codes, listed)
  }

  claim if succeeds {
    @extends_by_changes(old self, name, fates, new_codes)
  } else {
    identical(self, old self)
  }

  claim if succeeds { @editions() == (old self).editions() + [name] }

  // No slip in the changes can add a code to the caller's list, or leave one out.
  claim if succeeds and listed is some(codes) { @has_just(name, codes) }

  if @names.has(name) { fail :duplicate_edition(name) }
  revision = revise_by_changes(@latest_codes(), fates, new_codes)
  if listed is some(codes) { check_list(revision.code_set(), codes) }
  @names.add(name)
  @revisions.push(revision)
}

// The latest edition's codes, in the order that they were listed.
fn History.latest_codes(self) -> Set<Text> {
  claim every code: Text {
    result.has(code) == (@revisions.last() is some(newest) and newest.has_code(code))
  }

  latest = @revisions.last() else return Set()
  latest.code_set()
}

pub spec fn History.accepts(self, name: Text, codes: [Text], fates: [(Text, Fate)]) -> Bool {
  not @names.has(name) and accounts_for(fates, @latest_codes()) and fits(fates, codes)
}

// Whether a refusal is true of a call of `add_edition`.
pub spec fn History.is_reason(
  self,
  refusal: Refusal,
  name: Text,
  codes: [Text],
  fates: [(Text, Fate)],
) -> Bool {
  if refusal is :duplicate_edition(taken) { return taken == name and @names.has(name) }
  refusal.is_true_of(@latest_codes(), codes, fates)
}

// Whether this is the history `before` with one more edition, which is recorded as it was stated.
pub spec fn History.extends(
  self,
  before: History,
  name: Text,
  codes: [Text],
  fates: [(Text, Fate)],
) -> Bool {
  added = @revisions.last() else return false
  @names.keys() == before.names.keys() + [name]
    and identical(@revisions[..@revisions.size - 1], before.revisions)
    and added.codes() == codes
    and (every code, _ in added.forward { before.latest_codes().has(code) })
    and every (code, fate) in fates { added.forward.get(code) == fate }
}

pub spec fn History.accepts_changes(
  self,
  name: Text,
  fates: [(Text, Fate)],
  new_codes: [Text],
  listed: [Text]?,
) -> Bool {
  not @names.has(name)
    and are_consistent(fates, @latest_codes())
    and are_new(new_codes, @latest_codes(), fates)
    and if listed is some(codes) {
      codes.all_distinct(code => code) and are_all_codes(codes, @latest_codes(), fates, new_codes)
    } else {
      true
    }
}

// Whether a refusal is true of a call of `add_changes`. The list is only blamed if all else is
// right.
pub spec fn History.is_reason_for_changes(
  self,
  refusal: Refusal,
  name: Text,
  fates: [(Text, Fate)],
  new_codes: [Text],
  listed: [Text]?,
) -> Bool {
  if listed is some(codes) and @accepts_changes(name, fates, new_codes, none) {
    return is_true_of_list(
      refusal,
      codes,
      code => is_produced(code, @latest_codes(), fates, new_codes),
    )
  }

  if refusal is :duplicate_edition(taken) { return taken == name and @names.has(name) }
  is_true_of_changes(refusal, @latest_codes(), fates, new_codes)
}

// Whether this is the history `before` with one more edition, which has just these changes.
pub spec fn History.extends_by_changes(
  self,
  before: History,
  name: Text,
  fates: [(Text, Fate)],
  new_codes: [Text],
) -> Bool {
  added = @revisions.last() else return false
  earlier = before.latest_codes()
  @extends(before, name, added.codes(), fates)
    and are_all_codes(added.codes(), earlier, fates, new_codes)
    and every code: Text {
      if carries_on(code, earlier, fates) { continues(added.forward, code, code) }
    }
}

pub spec fn History.has_just(self, edition: Text, codes: [Text]) -> Bool {
  every code: Text { @has_code(edition, code) == codes.has(code) }
}
