// Writes out in full an edition that was given by its changes alone, and says why it's refused.
import ./fate { Fate, count_fates, is_shared, is_target, is_well_formed }
import ./refusal { Refusal }
import ./revision { accounts_for, fits }
import ./counting { once_if }

// An edition's whole list of codes, and a fate for every code of the edition before.
pub data FullEdition { codes: List<Text>, fates: List<(Text, Fate)> }

// Continues each earlier code that has no fate as itself. Mistakes are kept, so that the edition is
// refused for them. For example, a code that's wrongly given as new ends up listed twice.
pub fn state_in_full(
  earlier: Set<Text>,
  changed: [(Text, Fate)],
  new_codes: [Text],
) -> FullEdition {
  claim result.spells_out(earlier, changed, new_codes)
  claim (accounts_for(result.fates, earlier) and fits(result.fates, result.codes))
    == (are_consistent(changed, earlier) and are_new(new_codes, earlier, changed))

  unchanged = unchanged_codes(earlier, changed)
  FullEdition {
    codes: list_codes(unchanged, changed, new_codes),
    fates: list_fates(unchanged, changed),
  }
}

// Turns a refusal of the edition that `state_in_full` wrote into one of the changes as they were
// given. One that's already true of them is kept.
pub fn restate_refusal(
  refusal: Refusal,
  earlier: Set<Text>,
  changed: [(Text, Fate)],
  new_codes: [Text],
) -> Refusal {
  claim if refusal is :duplicate_edition(_) { result == refusal }
  claim every full: FullEdition {
    if full.spells_out(earlier, changed, new_codes)
        and refusal.is_true_of(earlier, full.codes, full.fates) {
      is_true_of_changes(result, earlier, changed, new_codes)
    }
  }

  match refusal {
    :duplicate_code(code) if new_codes.count(other => other == code) < 2 => {
      is_unchanged = unchanged_codes(earlier, changed).has(code)
      if is_unchanged { :new_code_carries_on(code) } else { :new_code_is_target(code) }
    }
    :shared_continuation(code) if not states_sharing(changed, code) => :target_without_fate(code)
    else => refusal
  }
}

// Whether the changes themselves continue one code as this one, and lead another to it too.
fn states_sharing(changed: [(Text, Fate)], code: Text) -> Bool {
  claim result == is_shared(code, changed)

  (source, _) = changed.first_where(((_, fate)) => fate == :continued(code)) else return false
  changed.any(((other, fate)) => other != source and fate.targets().has(code))
}

fn unchanged_codes(earlier: Set<Text>, changed: [(Text, Fate)]) -> List<Text> {
  claim every code: Text { result.has(code) == carries_on(code, earlier, changed) }
  claim result.all_distinct(code => code)

  sources = Set<Text>.of(changed.map(((source, _)) => source))
  earlier.keys().filter(code => not sources.has(code))
}

fn list_codes(unchanged: [Text], changed: [(Text, Fate)], new_codes: [Text]) -> List<Text> {
  claim every code: Text {
    result.has(code) == (unchanged.has(code) or is_target(code, changed) or new_codes.has(code))
  }

  claim result.all_distinct(code => code)
    == (new_codes.all_distinct(code => code)
      and every code in new_codes { not unchanged.has(code) and not is_target(code, changed) })

  claim every code: Text {
    result.count_of(code)
      == new_codes.count_of(code) + once_if(unchanged.has(code) or is_target(code, changed))
  }

  // An unchanged code is listed once even if a fate leads to it, so the refusal blames that fate.
  var inherited = Set.of(unchanged)
  for at, (_, fate) in changed {
    invariant every code: Text {
      inherited.has(code) == (unchanged.has(code) or is_target(code, changed[..at]))
    }

    inherited.extend(fate.targets())
  }

  inherited.into_list() + new_codes
}

fn list_fates(unchanged: [Text], changed: [(Text, Fate)]) -> List<(Text, Fate)> {
  claim every stated in changed { result.has(stated) }
  claim every code in unchanged { result.has((code, Fate.continued(code))) }
  claim every (code, fate) in result {
    changed.has((code, fate)) or (unchanged.has(code) and fate == :continued(code))
  }

  claim if unchanged.all_distinct(code => code)
      and every (source, _) in changed { not unchanged.has(source) } {
    result.all_distinct(((source, _)) => source) == changed.all_distinct(((source, _)) => source)
  }

  claim every code: Text {
    count_fates(code, result) == unchanged.count_of(code) + count_fates(code, changed)
  }

  unchanged.map(code => (code, Fate.continued(code))) + changed
}

// Whether this is the edition that the changes describe, with no repeats but those that they make.
spec fn FullEdition.spells_out(
  self,
  earlier: Set<Text>,
  changed: [(Text, Fate)],
  new_codes: [Text],
) -> Bool {
  are_all_fates(@fates, earlier, changed)
    and are_all_codes(@codes, earlier, changed, new_codes)
    and (every code: Text {
      if count_fates(code, @fates) > 1 { count_fates(code, changed) > 1 }
    })
    and every code: Text {
      @codes.count_of(code)
        == new_codes.count_of(code)
          + once_if(carries_on(code, earlier, changed) or is_target(code, changed))
    }
}

// Whether these are just the changed fates, and one that continues each other code as itself.
pub spec fn are_all_fates(
  fates: [(Text, Fate)],
  earlier: Set<Text>,
  changed: [(Text, Fate)],
) -> Bool {
  (every stated in changed { fates.has(stated) })
    and (every code: Text {
      if carries_on(code, earlier, changed) { fates.has((code, Fate.continued(code))) }
    })
    and every (code, fate) in fates {
      changed.has((code, fate)) or (carries_on(code, earlier, changed) and fate == :continued(code))
    }
}

// Whether these are just the codes that carry on, that a fate leads to, or that are new.
pub spec fn are_all_codes(
  codes: [Text],
  earlier: Set<Text>,
  changed: [(Text, Fate)],
  new_codes: [Text],
) -> Bool {
  every code: Text {
    codes.has(code) == is_produced(code, earlier, changed, new_codes)
  }
}

pub spec fn is_produced(
  code: Text,
  earlier: Set<Text>,
  changed: [(Text, Fate)],
  new_codes: [Text],
) -> Bool {
  carries_on(code, earlier, changed) or is_target(code, changed) or new_codes.has(code)
}

// Only earlier codes have fates, one each and well formed. None leads to a code that carries on, or
// to one that continues another.
pub spec fn are_consistent(changed: [(Text, Fate)], earlier: Set<Text>) -> Bool {
  changed.all_distinct(((source, _)) => source)
    and (every (source, fate) in changed { earlier.has(source) and is_well_formed(fate) })
    and (every code: Text {
      not (carries_on(code, earlier, changed) and is_target(code, changed))
    })
    and every (source, fate) in changed {
      every (other, other_fate) in changed {
        if fate is :continued(target) and other_fate.leads_to(target) { other == source }
      }
    }
}

// The codes differ, none of them carries on, and no fate leads to any.
pub spec fn are_new(codes: [Text], earlier: Set<Text>, changed: [(Text, Fate)]) -> Bool {
  codes.all_distinct(code => code) and every code in codes {
    not carries_on(code, earlier, changed) and not is_target(code, changed)
  }
}

pub spec fn carries_on(code: Text, earlier: Set<Text>, changed: [(Text, Fate)]) -> Bool {
  earlier.has(code) and every (source, _) in changed { source != code }
}

// Whether a refusal names a real mistake in the changes as they were given. They need no fate for
// an unchanged code, and no list of the codes that their fates lead to.
pub spec fn is_true_of_changes(
  refusal: Refusal,
  earlier: Set<Text>,
  changed: [(Text, Fate)],
  new_codes: [Text],
) -> Bool {
  match refusal {
    :target_without_fate(code) => is_target(code, changed) and carries_on(code, earlier, changed)
    :new_code_carries_on(code) => new_codes.has(code) and carries_on(code, earlier, changed)
    :new_code_is_target(code) => new_codes.has(code) and is_target(code, changed)
    :unaccounted(_) | :unknown_target(_) => false
    else => refusal.is_true_of(earlier, new_codes, changed)
  }
}
