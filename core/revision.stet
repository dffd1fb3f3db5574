// Checks an edition against the one before it, and links their codes in both directions.
import ./fate { Fate, Fates, continues, gains, has_fate, is_well_formed, links, loses }
import ./refusal { Refusal }
import ./unlinked_codes { UnlinkedCodes }

pub type Revision {
  // What became of each code of the earlier edition.
  pub readonly forward: Fates,
  // Where each code of the later edition came from, in the order that the codes were listed.
  pub readonly backward: Fates,
}
  // Both directions tell the same story.
  claim every source: Text, target: Text {
    links(@forward, source, target) == links(@backward, target, source)
  }
  claim every source: Text, target: Text {
    continues(@forward, source, target) == continues(@backward, target, source)
  }
  // Ground ends on the way back just where it was new. So a lone merge is read as a one-part split,
  // and a lone part of a split as a merge.
  claim every target: Text {
    loses(@backward, target) == (@backward.has(target) and gains(@forward, target))
  }

// Links the earlier edition's codes, which are those that have fates, to the later edition's.
pub fn Revision.new(take forward: Fates, take later: UnlinkedCodes) -> Revision fails Refusal {
  proved require every _, fate in forward { is_well_formed(fate) }
  claim succeeds == can_invert(old forward, (old later).in_order())
  claim if succeeds {
    identical(result.forward, old forward) and result.codes() == (old later).in_order()
  }

  claim if succeeds {
    every code: Text { result.codes().has(code) == (old later).has(code) }
  }

  backward = invert(forward, later)
  Revision { forward, backward }
}

// The later edition's codes, in the order that they were listed.
pub fn Revision.codes(self) -> List<Text> { @backward.keys() }

pub fn Revision.code_set(self) -> Set<Text> { Set.of(@codes()) }

// How many codes the later edition listed before this one.
pub fn Revision.position_of(self, code: Str) -> Int? { @backward.position(code) }

// If this were ordinary code, the `proved require`s that call it would fail test/importer.sh.
pub spec fn Revision.has_code(self, code: Text) -> Bool { @backward.has(code) }

// Checks an edition that's stated in full, and links it to the one before. If it has several
// mistakes, the first that these checks find is reported.
pub fn revise_in_full(earlier: Set<Text>, codes: [Text], stated: [(Text, Fate)]) -> Revision
    fails Refusal {
  claim succeeds == (accounts_for(stated, earlier) and fits(stated, codes))
  claim if fails refusal { refusal.is_true_of(earlier, codes, stated) }
  claim if succeeds { result.codes() == codes and result.records(earlier, stated) }

  fates = collect_fates(earlier, stated)
  missing = earlier.keys().filter(code => not fates.has(code))
  if not missing.is_empty() { fail :unaccounted(missing) }
  Revision.new(fates, UnlinkedCodes.of(codes))
}

// Returns the stated fates, if each is well formed and is the only one of an earlier code.
pub fn collect_fates(earlier: Set<Text>, stated: [(Text, Fate)]) -> Fates fails Refusal {
  claim succeeds == are_fates_of(stated, earlier)
  claim if fails refusal { refusal.is_true_of_sources(earlier, stated) }
  claim if succeeds {
    every code: Text { result.has(code) == has_fate(code, stated) }
  }

  claim if succeeds {
    every (code, fate) in stated { result.get(code) == fate }
  }

  var fates = Fates()
  for at, (code, fate) in stated {
    invariant every key: Text {
      fates.has(key) == any i in 0..at { stated[i].0 == key }
    }

    invariant every i in 0..at {
      fates.get(stated[i].0) == stated[i].1
        and earlier.has(stated[i].0)
        and is_well_formed(stated[i].1)
    }

    invariant every i in 0..at {
      every j in 0..i { stated[i].0 != stated[j].0 }
    }

    if not earlier.has(code) { fail :unknown_source(code) }
    if fates.has(code) { fail :duplicate_fate(code) }
    if fate is :split(parts) and not is_valid_split(parts) { fail :invalid_split(code) }
    fates[code] = fate
  }

  fates
}

// A part that's named twice is probably a slip for another, which would then be taken for new.
fn is_valid_split(parts: [Text]) -> Bool {
  not parts.is_empty() and Set.of(parts).size == parts.size
}

// Returns where each of the later edition's codes came from.
fn invert(forward: Fates, take later: UnlinkedCodes) -> Fates fails Refusal {
  proved require every _, fate in forward { is_well_formed(fate) }

  spec codes = (old later).in_order()

  claim succeeds == can_invert(forward, codes)
  claim if fails refusal {
    match refusal {
      :unknown_target(code) => not codes.has(code)
        and any source: Text { links(forward, source, code) }
      :shared_continuation(code) => is_contested(forward, code)
      else => false
    }
  }

  claim if succeeds { result.keys() == codes }
  claim if succeeds {
    every source: Text, target: Text {
      links(forward, source, target) == links(result, target, source)
    }
  }

  claim if succeeds {
    every source: Text, target: Text {
      continues(forward, source, target) == continues(result, target, source)
    }
  }

  claim if succeeds {
    every target: Text {
      loses(result, target) == (result.has(target) and gains(forward, target))
    }
  }

  var origins = later.into_origins()
  for source, fate in forward {
    invariant origins.keys() == codes
    invariant every a: Text, b: Text {
      links(origins, b, a) == (not _rest.has(a) and links(forward, a, b))
    }

    invariant every a: Text, b: Text {
      continues(origins, b, a) == (not _rest.has(a) and continues(forward, a, b))
    }

    invariant every b: Text { origins.get(b) is not some(:split([])) }
    invariant every b: Text {
      if origins.has(b) and gains(forward, b) { loses(origins, b) }
    }

    invariant every a: Text, b: Text {
      if loses(origins, b) and links(origins, b, a) { forward.get(a) is some(:merged(_)) }
    }

    prove every target, origin in origins {
      if fate.leads_to(target) { can_join(origin, fate) or is_contested(forward, target) }
    } by {
      prove if fate is :continued(_) { continues(forward, source, target) }
      prove if origin is :continued(other) { continues(origins, target, other) }
      prove if origin is :merged(other) { links(origins, target, other) }
      prove if origin is :split(others) { links(origins, target, others[0]) }
    }

    prove every target: Text { fate.leads_to(target) == links(forward, source, target) }
    prove every target, origin in origins {
      if fate.leads_to(target) and gains(forward, target) {
        origin is :ended and fate is :merged(_)
      }
    } by {
      prove if origin is :split(others) { links(origins, target, others[0]) }
    }

    link_back(edit origins, source, fate)
  }

  origins
}

// Adds an earlier code to the origin of each code that its fate leads to.
fn link_back(edit origins: Fates, source: Text, fate: Fate) fails Refusal {
  proved require is_well_formed(fate)
  proved require every b: Text { origins.get(b) is not some(:split([])) }
  claim succeeds == every target: Text {
    if fate.leads_to(target) {
      (old origins).get(target) is some(origin) and can_join(origin, fate)
    }
  }

  claim if fails refusal {
    match refusal {
      :unknown_target(code) => fate.leads_to(code) and not (old origins).has(code)
      :shared_continuation(code) => fate.leads_to(code)
        and (old origins).get(code) is some(origin)
        and not can_join(origin, fate)
      else => false
    }
  }

  claim origins.keys() == (old origins).keys()
  claim if succeeds {
    every a: Text, b: Text {
      links(origins, b, a) == (links(old origins, b, a) or (a == source and fate.leads_to(b)))
    }
  }

  claim if succeeds {
    every b: Text {
      if fate.leads_to(b) {
        (origins.get(b) is some(:continued(_))) == (fate is :continued(_))
      } else {
        origins.get(b) == (old origins).get(b)
      }
    }
  }

  claim if succeeds {
    every b: Text {
      if fate.leads_to(b) {
        loses(origins, b) == ((old origins).get(b) is some(:ended) and fate is :merged(_))
      }
    }
  }

  targets = fate.targets()
  for at, target in targets {
    invariant origins.keys() == (old origins).keys()
    invariant every b: Text {
      if targets[..at].has(b) {
        (old origins).get(b) is some(origin)
          and can_join(origin, fate)
          and (origins.get(b) is some(:continued(_))) == (fate is :continued(_))
          and loses(origins, b) == (origin is :ended and fate is :merged(_))
      } else {
        origins.get(b) == (old origins).get(b)
      }
    }

    invariant every a: Text, b: Text {
      links(origins, b, a) == (links(old origins, b, a) or (a == source and targets[..at].has(b)))
    }

    edit origin = origins.get(target) else fail :unknown_target(target)
    if not add_source(edit origin, source, fate) { fail :shared_continuation(target) }
  }
}

// Adds a source that had the given fate to the origin of one of its targets. Returns false if a
// continued code would have to share that target with another source.
fn add_source(edit origin: Fate, source: Str, fate: Fate) -> Bool {
  claim result == can_join(old origin, fate)
  claim if result {
    every code: Text {
      origin.leads_to(code) == (code == source or (old origin).leads_to(code))
    }
  }

  claim if result { (origin is :continued(_)) == (fate is :continued(_)) }

  claim if result and (old origin) is not :split([]) {
    (origin is :split([_])) == ((old origin) is :ended and fate is :merged(_) | :ended)
  }

  if fate is :continued(_) {
    if origin is not :ended { return false }
    origin = :continued(source)
    return true
  }

  match edit origin {
    :ended => origin = if fate is :split(_) { :merged(source) } else { :split([source]) }
    :merged(first) => origin = :split([first, source])
    :split(sources) => sources.push(source)
    :continued(_) => return false
  }

  true
}

// Whether just the earlier codes have fates, and those that were stated are among them.
pub spec fn Revision.records(self, earlier: Set<Text>, stated: [(Text, Fate)]) -> Bool {
  (every code: Text { @forward.has(code) == earlier.has(code) })
    and every (code, fate) in stated { @forward.get(code) == fate }
}

// Only earlier codes have fates, one each and well formed.
pub spec fn are_fates_of(stated: [(Text, Fate)], earlier: Set<Text>) -> Bool {
  (every (source, fate) in stated { earlier.has(source) and is_well_formed(fate) })
    and stated.all_distinct(((source, _)) => source)
}

// Each earlier code has one well-formed fate, and no other code has any.
pub spec fn accounts_for(stated: [(Text, Fate)], earlier: Set<Text>) -> Bool {
  are_fates_of(stated, earlier) and every code in earlier { has_fate(code, stated) }
}

// The later edition's codes differ, the fates lead only to them, and a continued code has no second
// source.
pub spec fn fits(stated: [(Text, Fate)], codes: [Text]) -> Bool {
  codes.all_distinct(code => code)
    and (every (_, fate) in stated {
      every target: Text {
        if fate.leads_to(target) { codes.has(target) }
      }
    })
    and every (source, fate) in stated {
      every (other, other_fate) in stated {
        if fate is :continued(target) and other_fate.leads_to(target) { other == source }
      }
    }
}

spec fn can_invert(forward: Fates, codes: [Text]) -> Bool {
  (every source: Text, target: Text {
    if links(forward, source, target) { codes.has(target) }
  })
    and every source: Text, other: Text, target: Text {
      if continues(forward, source, target) and links(forward, other, target) { other == source }
    }
}

spec fn is_contested(forward: Fates, target: Text) -> Bool {
  any source: Text, other: Text {
    other != source and continues(forward, source, target) and links(forward, other, target)
  }
}

spec fn can_join(origin: Fate, fate: Fate) -> Bool {
  origin is :ended or (fate is not :continued(_) and origin is not :continued(_))
}
