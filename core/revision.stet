// Checks a new edition against the one before it, and links their codes in both directions.
import ./fate { Fate, Fates, continues, gains, links, loses }
import ./quoting { quoted, quoted_list }

pub type Revision {
  // What became of each code of the earlier edition.
  pub readonly forward: Fates,
  // Where each code of the new edition came from, in the order that the codes were listed.
  pub readonly backward: Fates,
}
  // Both directions tell the same story.
  claim every source: Text, target: Text {
    links(@forward, source, target) == links(@backward, target, source)
  }
  claim every source: Text, target: Text {
    continues(@forward, source, target) == continues(@backward, target, source)
  }
  // Ground ends on the way back just where it was new. So a lone merge is read as a one-part split,
  // and a lone part of a split as a merge.
  claim every target: Text {
    loses(@backward, target) == (@backward.has(target) and gains(@forward, target))
  }

// Why an edition wasn't accepted.
pub type Refusal =
  | duplicate_edition(Text)
  | duplicate_code(Text)
  // A fate was stated for a code that isn't in the edition before.
  | unknown_source(Text)
  | duplicate_fate(Text)
  // These codes of the edition before were given no fate.
  | unaccounted(List<Text>)
  // This code's split has no parts, or names a part twice.
  | invalid_split(Text)
  // A fate leads to this code, which isn't in the new edition.
  | unknown_target(Text)
  // This new code continues one code and takes ground from another, so it isn't an exact match.
  | shared_continuation(Text)
  // Only `add_changes` gives the rest. A fate leads to this earlier code, which has none itself.
  | target_without_fate(Text)
  // This code was given as new, but it's in the edition before and has no fate.
  | new_code_carries_on(Text)
  // This code was given as new, but a fate leads to it.
  | new_code_is_target(Text)
  // The codes that the changes produce and the caller's list lacks, in the edition's order, and
  // those that only the list has, in its order.
  | list_mismatch(only_produced: List<Text>, only_listed: List<Text>)

pub Refusal is Shown {
  fn text(self) -> Text {
    match self {
      :duplicate_edition(name) => "there's already an edition named {quoted(name)}"
      :duplicate_code(code) => "code {quoted(code)} is listed twice"
      :unknown_source(code) => "code {quoted(code)} has a fate, but isn't in the previous edition"
      :duplicate_fate(code) => "code {quoted(code)} has more than one fate"
      :unaccounted(codes) =>
        "these codes of the previous edition have no fate: {quoted_list(codes)}"
      :invalid_split(code) => "the split of code {quoted(code)} has no parts, or names one twice"
      :unknown_target(code) => "a fate leads to code {quoted(code)}, which isn't in the new edition"
      :shared_continuation(code) =>
        "code {quoted(code)} continues one code, so no other can lead to it"
      :target_without_fate(code) => "a fate leads to code {quoted(code)}, which has no fate: "
        + "give it one, such as merged into itself"
      :new_code_carries_on(code) => "code {quoted(code)} carries on from the edition before: "
        + "to reuse its spelling, give the old {quoted(code)} a fate"
      :new_code_is_target(code) => "code {quoted(code)} isn't new, since a fate leads to it"
      :list_mismatch(only_produced, only_listed) => "the changes don't match the list"
        + clause("produced but not listed", only_produced)
        + clause("listed but not produced", only_listed)
    }
  }
}

// A part of a message that lists some codes, and is left out if there are none.
fn clause(label: Str, codes: [Text]) -> Text {
  if codes.is_empty() { "" } else { "; {label}: {quoted_list(codes)}" }
}

// Links the earlier edition's codes to the new edition's `codes`, by the fates that were stated.
pub fn Revision.new(earlier: Set<Text>, codes: [Text], stated: [(Text, Fate)]) -> Revision {
  claim succeeds == (accounts_for(stated, earlier) and fits(stated, codes))
  claim if fails refusal { refusal.is_true_of(earlier, codes, stated) }
  claim if succeeds { result.codes() == codes }
  claim if succeeds {
    every code: Text { result.forward.has(code) == earlier.has(code) }
  }

  claim if succeeds {
    every (code, fate) in stated { result.forward.get(code) == fate }
  }

  forward = account_for(earlier, stated)
  backward = invert(forward, codes)
  Revision { forward, backward }
}

// The later edition's codes, in the order that they were listed.
pub fn Revision.codes(self) -> List<Text> { @backward.keys() }

pub fn Revision.code_set(self) -> Set<Text> { Set.of(@codes()) }

pub fn Revision.has_code(self, code: Str) -> Bool { @backward.has(code) }

// How many codes the later edition listed before this one.
pub fn Revision.position_of(self, code: Str) -> Int? { @backward.position(code) }

// Returns the stated fates, if there's exactly one for each earlier code.
fn account_for(earlier: Set<Text>, stated: [(Text, Fate)]) -> Fates fails Refusal {
  claim succeeds == accounts_for(stated, earlier)
  claim if fails refusal { refusal.is_true_of_sources(earlier, stated) }
  claim if succeeds {
    every code: Text { result.has(code) == earlier.has(code) }
  }

  claim if succeeds {
    every (code, fate) in stated { result.get(code) == fate }
  }

  var fates = Fates()
  for at, (code, fate) in stated {
    invariant every key: Text {
      fates.has(key) == any i in 0..at { stated[i].0 == key }
    }

    invariant every i in 0..at {
      fates.get(stated[i].0) == stated[i].1
        and earlier.has(stated[i].0)
        and is_well_formed(stated[i].1)
    }

    invariant every i in 0..at {
      every j in 0..i { stated[i].0 != stated[j].0 }
    }

    if not earlier.has(code) { fail :unknown_source(code) }
    if fates.has(code) { fail :duplicate_fate(code) }
    if fate is :split(parts) and not is_valid_split(parts) { fail :invalid_split(code) }
    fates[code] = fate
  }

  missing = earlier.keys().filter(code => not fates.has(code))
  if not missing.is_empty() { fail :unaccounted(missing) }
  fates
}

// A part that's named twice is probably a slip for another, which would then be taken for new.
fn is_valid_split(parts: [Text]) -> Bool {
  not parts.is_empty() and Set.of(parts).size == parts.size
}

// Returns where each of the new codes came from.
fn invert(forward: Fates, codes: [Text]) -> Fates fails Refusal {
  proved require every _, fate in forward { is_well_formed(fate) }
  claim succeeds == (codes.all_distinct(code => code) and can_invert(forward, codes))
  claim if fails refusal {
    match refusal {
      :duplicate_code(code) => codes.count_of(code) > 1
      :unknown_target(code) => not codes.has(code)
        and any source: Text { links(forward, source, code) }
      :shared_continuation(code) => is_contested(forward, code)
      else => false
    }
  }

  claim if succeeds { result.keys() == codes }
  claim if succeeds {
    every source: Text, target: Text {
      links(forward, source, target) == links(result, target, source)
    }
  }

  claim if succeeds {
    every source: Text, target: Text {
      continues(forward, source, target) == continues(result, target, source)
    }
  }

  claim if succeeds {
    every target: Text {
      loses(result, target) == (result.has(target) and gains(forward, target))
    }
  }

  var origins = without_sources(codes)
  for source, fate in forward {
    invariant origins.keys() == codes
    invariant every a: Text, b: Text {
      links(origins, b, a) == (not _rest.has(a) and links(forward, a, b))
    }

    invariant every a: Text, b: Text {
      continues(origins, b, a) == (not _rest.has(a) and continues(forward, a, b))
    }

    invariant every b: Text { origins.get(b) is not some(:split([])) }
    invariant every b: Text {
      if origins.has(b) and gains(forward, b) { loses(origins, b) }
    }

    invariant every a: Text, b: Text {
      if loses(origins, b) and links(origins, b, a) { forward.get(a) is some(:merged(_)) }
    }

    prove every target, origin in origins {
      if fate.leads_to(target) { can_join(origin, fate) or is_contested(forward, target) }
    } by {
      prove if fate is :continued(_) { continues(forward, source, target) }
      prove if origin is :continued(other) { continues(origins, target, other) }
      prove if origin is :merged(other) { links(origins, target, other) }
      prove if origin is :split(others) { links(origins, target, others[0]) }
    }

    prove every target: Text { fate.leads_to(target) == links(forward, source, target) }
    prove every target, origin in origins {
      if fate.leads_to(target) and gains(forward, target) {
        origin is :ended and fate is :merged(_)
      }
    } by {
      prove every other: Text { not links(origins, target, other) }
      prove if origin is :split(others) { links(origins, target, others[0]) }
    }

    link_back(edit origins, source, fate)
  }

  origins
}

fn without_sources(codes: [Text]) -> Fates fails Refusal {
  claim succeeds == codes.all_distinct(code => code)
  claim if fails refusal {
    refusal is :duplicate_code(code) and codes.count_of(code) > 1
  }

  claim if succeeds {
    result.keys() == codes and every _, origin in result { origin is :ended }
  }

  var origins = Fates()
  for at, code in codes {
    invariant origins.keys() == codes[..at]

    if origins.has(code) { fail :duplicate_code(code) }
    origins[code] = :ended
  }

  origins
}

// Adds an earlier code to the origin of each code that its fate leads to.
fn link_back(edit origins: Fates, source: Text, fate: Fate) fails Refusal {
  proved require is_well_formed(fate)
  proved require every b: Text { origins.get(b) is not some(:split([])) }
  claim succeeds == every target: Text {
    if fate.leads_to(target) {
      (old origins).get(target) is some(origin) and can_join(origin, fate)
    }
  }

  claim if fails refusal {
    match refusal {
      :unknown_target(code) => fate.leads_to(code) and not (old origins).has(code)
      :shared_continuation(code) => fate.leads_to(code)
        and (old origins).get(code) is some(origin)
        and not can_join(origin, fate)
      else => false
    }
  }

  claim origins.keys() == (old origins).keys()
  claim if succeeds {
    every a: Text, b: Text {
      links(origins, b, a) == (links(old origins, b, a) or (a == source and fate.leads_to(b)))
    }
  }

  claim if succeeds {
    every b: Text {
      if fate.leads_to(b) {
        (origins.get(b) is some(:continued(_))) == (fate is :continued(_))
      } else {
        origins.get(b) == (old origins).get(b)
      }
    }
  }

  claim if succeeds {
    every b: Text {
      if fate.leads_to(b) {
        loses(origins, b) == ((old origins).get(b) is some(:ended) and fate is :merged(_))
      }
    }
  }

  targets = fate.targets()
  for at, target in targets {
    invariant origins.keys() == (old origins).keys()
    invariant every b: Text {
      if targets[..at].has(b) {
        (old origins).get(b) is some(origin)
          and can_join(origin, fate)
          and (origins.get(b) is some(:continued(_))) == (fate is :continued(_))
          and loses(origins, b) == (origin is :ended and fate is :merged(_))
      } else {
        origins.get(b) == (old origins).get(b)
      }
    }

    invariant every a: Text, b: Text {
      links(origins, b, a) == (links(old origins, b, a) or (a == source and targets[..at].has(b)))
    }

    edit origin = origins.get(target) else fail :unknown_target(target)
    if not add_source(edit origin, source, fate) { fail :shared_continuation(target) }
  }
}

// Adds a source that had the given fate to a new code's origin. Returns false if a continued code
// would have to share the new code with another source.
fn add_source(edit origin: Fate, source: Str, fate: Fate) -> Bool {
  claim result == can_join(old origin, fate)
  claim if result {
    every code: Text {
      origin.leads_to(code) == (code == source or (old origin).leads_to(code))
    }
  }

  claim if result { (origin is :continued(_)) == (fate is :continued(_)) }

  claim if result and (old origin) is not :split([]) {
    (origin is :split([_])) == ((old origin) is :ended and fate is :merged(_) | :ended)
  }

  if fate is :continued(_) {
    if origin is not :ended { return false }
    origin = :continued(source)
    return true
  }

  match edit origin {
    :ended => origin = if fate is :split(_) { :merged(source) } else { :split([source]) }
    :merged(first) => origin = :split([first, source])
    :split(sources) => sources.push(source)
    :continued(_) => return false
  }

  true
}

// Each earlier code has one well-formed fate, and no other code has any.
pub spec fn accounts_for(stated: [(Text, Fate)], earlier: Set<Text>) -> Bool {
  (every code in earlier {
    any (source, _) in stated { source == code }
  })
    and (every (source, fate) in stated { earlier.has(source) and is_well_formed(fate) })
    and stated.all_distinct(((source, _)) => source)
}

// The new codes differ, the fates lead only to them, and a continued code has no second source.
pub spec fn fits(stated: [(Text, Fate)], codes: [Text]) -> Bool {
  codes.all_distinct(code => code)
    and (every (_, fate) in stated {
      every target: Text {
        if fate.leads_to(target) { codes.has(target) }
      }
    })
    and every (source, fate) in stated {
      every (other, other_fate) in stated {
        if fate is :continued(target) and other_fate.leads_to(target) { other == source }
      }
    }
}

// Whether a refusal names a real mistake in the codes or the fates of an edition that's given in
// full.
internal spec fn Refusal.is_true_of(
  self,
  earlier: Set<Text>,
  codes: [Text],
  stated: [(Text, Fate)],
) -> Bool {
  match self {
    :duplicate_code(code) => codes.count_of(code) > 1
    :unknown_target(code) => is_target(code, stated) and not codes.has(code)
    :shared_continuation(code) => is_shared(code, stated)
    else => @is_true_of_sources(earlier, stated)
  }
}

// Whether it names one in what's said to have become of the earlier codes.
spec fn Refusal.is_true_of_sources(self, earlier: Set<Text>, stated: [(Text, Fate)]) -> Bool {
  match self {
    :unknown_source(code) => has_fate(code, stated) and not earlier.has(code)
    :duplicate_fate(code) => count_fates(code, stated) > 1
    :unaccounted(missing) => not missing.is_empty() and every code: Text {
      missing.has(code) == (earlier.has(code) and not has_fate(code, stated))
    }
    :invalid_split(code) => any (source, fate) in stated {
      source == code and not is_well_formed(fate)
    }
    else => false
  }
}

// Whether one code is continued as this one, and another's fate leads to it too.
pub spec fn is_shared(code: Text, stated: [(Text, Fate)]) -> Bool {
  any (source, fate) in stated {
    fate == :continued(code)
      and any (other, other_fate) in stated { other != source and other_fate.leads_to(code) }
  }
}

spec fn has_fate(code: Text, stated: [(Text, Fate)]) -> Bool {
  any (source, _) in stated { source == code }
}

pub spec fn count_fates(code: Text, stated: [(Text, Fate)]) -> Int {
  stated.count(((source, _)) => source == code)
}

pub spec fn is_target(code: Text, stated: [(Text, Fate)]) -> Bool {
  any (_, fate) in stated { fate.leads_to(code) }
}

pub spec fn is_well_formed(fate: Fate) -> Bool {
  if fate is :split(parts) { parts.size > 0 and parts.all_distinct(part => part) } else { true }
}

spec fn can_invert(forward: Fates, codes: [Text]) -> Bool {
  (every source: Text, target: Text {
    if links(forward, source, target) { codes.has(target) }
  })
    and every source: Text, other: Text, target: Text {
      if continues(forward, source, target) and links(forward, other, target) { other == source }
    }
}

spec fn is_contested(forward: Fates, target: Text) -> Bool {
  any source: Text, other: Text {
    other != source and continues(forward, source, target) and links(forward, other, target)
  }
}

spec fn can_join(origin: Fate, fate: Fate) -> Bool {
  origin is :ended or (fate is not :continued(_) and origin is not :continued(_))
}
