// Works out an edition from its changes alone, or says why it's refused.
import ./fate { Fate, Fates, continues, is_shared, is_target, is_well_formed }
import ./refusal { Refusal }
import ./revision { Revision, collect_fates }
import ./unlinked_codes { UnlinkedCodes }

// The later edition's codes so far, and the first that was found to be contested: it carries on or
// continues a code, and yet has a second source.
type Draft { codes: UnlinkedCodes, contested: Text? }

// Checks an edition's changes, and links it to the one before. If they have several mistakes, the
// first that these checks find is reported: one in a fate, then in a new code, then in a target.
pub fn revise_by_changes(earlier: Set<Text>, changed: [(Text, Fate)], new_codes: [Text]) -> Revision
    fails Refusal {
  claim succeeds == (are_consistent(changed, earlier) and are_new(new_codes, earlier, changed))
  claim if fails refusal { is_true_of_changes(refusal, earlier, changed, new_codes) }
  claim if succeeds { result.records(earlier, changed) }
  claim if succeeds { are_all_codes(result.codes(), earlier, changed, new_codes) }
  claim if succeeds {
    every code: Text {
      if carries_on(code, earlier, changed) { continues(result.forward, code, code) }
    }
  }

  var fates = collect_fates(earlier, changed)
  unchanged = earlier.keys().filter(code => not fates.has(code))
  var later = inherit(unchanged, changed)
  add_new_codes(edit later.codes, new_codes, unchanged)
  if later.contested is some(code) {
    if states_sharing(changed, code) { fail :shared_continuation(code) }
    fail :target_without_fate(code)
  }

  // Every mistake has been ruled out, so `Revision.new` has nothing to refuse.
  prove are_consistent(changed, earlier) and are_new(new_codes, earlier, changed)
  prove every code: Text {
    later.codes.has(code) == is_produced(code, earlier, changed, new_codes)
  }

  continue_as_themselves(edit fates, unchanged)
  prove every code: Text { fates.has(code) == earlier.has(code) }
  Revision.new(fates, later.codes)
}

// Lists the codes that carry on, and then those that the fates lead to.
fn inherit(unchanged: [Text], changed: [(Text, Fate)]) -> Draft {
  claim every code: Text {
    result.codes.has(code) == (unchanged.has(code) or is_target(code, changed))
  }

  claim if result.contested is some(code) {
    is_contested(code, unchanged, changed)
  } else {
    every code: Text { not is_contested(code, unchanged, changed) }
  }

  var codes = UnlinkedCodes.new(), continued = Set.of(unchanged), contested: Text? = none
  for at, code in unchanged {
    invariant every other: Text { codes.has(other) == unchanged[..at].has(other) }

    codes.add(code)
  }

  for at, (_, fate) in changed {
    invariant every code: Text {
      codes.has(code) == (unchanged.has(code) or is_target(code, changed[..at]))
    }

    invariant every code: Text {
      continued.has(code)
        == (unchanged.has(code) or any i in 0..at { changed[i].1 == :continued(code) })
    }

    invariant if contested is some(code) {
      is_contested(code, unchanged, changed)
    } else {
      every code: Text { not is_contested(code, unchanged, changed[..at]) }
    }

    if fate is :continued(target) { continued.add(target) }
    found = add_targets(edit codes, fate.targets(), continued)
    if contested is none { contested = found }
  }

  Draft { codes, contested }
}

// Lists one fate's targets. Returns the first that was there already and is among the `continued`.
fn add_targets(edit codes: UnlinkedCodes, targets: [Text], continued: Set<Text>) -> Text? {
  claim every code: Text {
    codes.has(code) == ((old codes).has(code) or targets.has(code))
  }

  claim if result is some(code) {
    targets.has(code)
      and continued.has(code)
      and ((old codes).has(code) or targets.count_of(code) > 1)
  } else {
    every code in targets { not ((old codes).has(code) and continued.has(code)) }
  }

  var found: Text? = none
  for target in targets {
    was_there = not codes.add(target)
    if found is none and was_there and continued.has(target) { found = target }
  }

  found
}

// Lists the new codes last, and refuses the first that the edition already has.
fn add_new_codes(edit codes: UnlinkedCodes, new_codes: [Text], unchanged: [Text]) fails Refusal {
  claim succeeds
    == (new_codes.all_distinct(code => code)
      and every code in new_codes { not (old codes).has(code) })
  claim if fails refusal {
    match refusal {
      :duplicate_code(code) => new_codes.count_of(code) > 1
      :new_code_carries_on(code) => new_codes.has(code) and unchanged.has(code)
      :new_code_is_target(code) =>
        new_codes.has(code) and (old codes).has(code) and not unchanged.has(code)
      else => false
    }
  }

  claim if succeeds {
    every code: Text {
      codes.has(code) == ((old codes).has(code) or new_codes.has(code))
    }
  }

  for at, code in new_codes {
    invariant every other: Text {
      codes.has(other) == ((old codes).has(other) or new_codes[..at].has(other))
    }

    if codes.add(code) { continue }
    if new_codes.count(other => other == code) > 1 { fail :duplicate_code(code) }
    if unchanged.has(code) { fail :new_code_carries_on(code) }
    fail :new_code_is_target(code)
  }
}

// Whether the changes themselves continue one code as this one, and lead another to it too.
fn states_sharing(changed: [(Text, Fate)], code: Text) -> Bool {
  claim result == is_shared(code, changed)

  (source, _) = changed.first_where(((_, fate)) => fate == :continued(code)) else return false
  changed.any(((other, fate)) => other != source and fate.targets().has(code))
}

fn continue_as_themselves(edit fates: Fates, unchanged: [Text]) {
  claim every code: Text {
    fates.get(code)
      == if unchanged.has(code) { some(Fate.continued(code)) } else { (old fates).get(code) }
  }

  for code in unchanged { fates[code] = :continued(code) }
}

// Whether a fate leads to a code that carries on, or that another fate continues a code as.
spec fn is_contested(code: Text, unchanged: [Text], changed: [(Text, Fate)]) -> Bool {
  any i in 0..changed.size {
    changed[i].1.leads_to(code)
      and (unchanged.has(code)
        or any j in 0..changed.size { j != i and changed[j].1 == :continued(code) })
  }
}

// Whether these are just the changed fates, and one that continues each other code as itself.
pub spec fn are_all_fates(
  fates: [(Text, Fate)],
  earlier: Set<Text>,
  changed: [(Text, Fate)],
) -> Bool {
  (every stated in changed { fates.has(stated) })
    and (every code: Text {
      if carries_on(code, earlier, changed) { fates.has((code, Fate.continued(code))) }
    })
    and every (code, fate) in fates {
      changed.has((code, fate)) or (carries_on(code, earlier, changed) and fate == :continued(code))
    }
}

// Whether these are just the codes that carry on, that a fate leads to, or that are new.
pub spec fn are_all_codes(
  codes: [Text],
  earlier: Set<Text>,
  changed: [(Text, Fate)],
  new_codes: [Text],
) -> Bool {
  every code: Text {
    codes.has(code) == is_produced(code, earlier, changed, new_codes)
  }
}

pub spec fn is_produced(
  code: Text,
  earlier: Set<Text>,
  changed: [(Text, Fate)],
  new_codes: [Text],
) -> Bool {
  carries_on(code, earlier, changed) or is_target(code, changed) or new_codes.has(code)
}

// Only earlier codes have fates, one each and well formed. None leads to a code that carries on, or
// to one that continues another.
pub spec fn are_consistent(changed: [(Text, Fate)], earlier: Set<Text>) -> Bool {
  changed.all_distinct(((source, _)) => source)
    and (every (source, fate) in changed { earlier.has(source) and is_well_formed(fate) })
    and (every code: Text {
      not (carries_on(code, earlier, changed) and is_target(code, changed))
    })
    and every (source, fate) in changed {
      every (other, other_fate) in changed {
        if fate is :continued(target) and other_fate.leads_to(target) { other == source }
      }
    }
}

// The codes differ, none of them carries on, and no fate leads to any.
pub spec fn are_new(codes: [Text], earlier: Set<Text>, changed: [(Text, Fate)]) -> Bool {
  codes.all_distinct(code => code) and every code in codes {
    not carries_on(code, earlier, changed) and not is_target(code, changed)
  }
}

pub spec fn carries_on(code: Text, earlier: Set<Text>, changed: [(Text, Fate)]) -> Bool {
  earlier.has(code) and every (source, _) in changed { source != code }
}

// Whether a refusal names a real mistake in the changes as they were given. They need no fate for
// an unchanged code, and no list of the codes that their fates lead to.
pub spec fn is_true_of_changes(
  refusal: Refusal,
  earlier: Set<Text>,
  changed: [(Text, Fate)],
  new_codes: [Text],
) -> Bool {
  match refusal {
    :target_without_fate(code) => is_target(code, changed) and carries_on(code, earlier, changed)
    :new_code_carries_on(code) => new_codes.has(code) and carries_on(code, earlier, changed)
    :new_code_is_target(code) => new_codes.has(code) and is_target(code, changed)
    :unaccounted(_) | :unknown_target(_) => false
    else => refusal.is_true_of(earlier, new_codes, changed)
  }
}
