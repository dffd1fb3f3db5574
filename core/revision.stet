// Checks a new edition against the one before it, and links their codes in both directions.
import ./fate { Fate, Fates }

pub type Revision {
  // What became of each code of the earlier edition.
  pub readonly forward: Fates,
  // Where each code of the new edition came from, in the order that the codes were listed.
  pub readonly backward: Fates,
}

// Why an edition wasn't accepted.
pub type Refusal =
  | duplicate_edition(Text)
  | duplicate_code(Text)
  // A fate was stated for a code that isn't in the edition before.
  | unknown_source(Text)
  | duplicate_fate(Text)
  // These codes of the edition before were given no fate.
  | unaccounted(List<Text>)
  // This code's split has no parts, or names a part twice.
  | invalid_split(Text)
  // A fate leads to this code, which isn't in the new edition.
  | unknown_target(Text)
  // This new code continues one code and takes ground from another, so it isn't an exact match.
  | shared_continuation(Text)

pub Refusal is Shown {
  fn text(self) -> Text {
    match self {
      :duplicate_edition(name) => "there's already an edition named {name}"
      :duplicate_code(code) => "code {code} is listed twice"
      :unknown_source(code) => "code {code} has a fate, but isn't in the previous edition"
      :duplicate_fate(code) => "code {code} has more than one fate"
      :unaccounted(codes) => "these codes of the previous edition have no fate: {codes.join(", ")}"
      :invalid_split(code) => "the split of code {code} has no parts, or names one twice"
      :unknown_target(code) => "a fate leads to code {code}, which isn't in the new edition"
      :shared_continuation(code) => "code {code} continues one code, so no other can lead to it"
    }
  }
}

// Links the earlier edition's codes to the new edition's `codes`, by the fates that were stated.
pub fn Revision.new(earlier: Set<Text>, codes: [Text], stated: [(Text, Fate)]) -> Revision {
  forward = account_for(earlier, stated)
  backward = invert(forward, codes)
  Revision { forward, backward }
}

// The codes of the new edition.
pub fn Revision.codes(self) -> Set<Text> { Set.of(@backward.keys()) }

// Returns the stated fates, if there's exactly one for each earlier code.
fn account_for(earlier: Set<Text>, stated: [(Text, Fate)]) -> Fates fails Refusal {
  var fates = Fates()
  for (code, fate) in stated {
    if not earlier.has(code) { fail :unknown_source(code) }
    if fates.has(code) { fail :duplicate_fate(code) }
    if fate is :split(parts) and not is_valid_split(parts) { fail :invalid_split(code) }
    fates[code] = fate
  }

  missing = earlier.keys().filter(code => not fates.has(code))
  if not missing.is_empty() { fail :unaccounted(missing) }
  fates
}

// A part that's named twice is probably a slip for another, which would then be taken for new.
fn is_valid_split(parts: [Text]) -> Bool {
  not parts.is_empty() and Set.of(parts).size == parts.size
}

// Returns where each of the new codes came from.
fn invert(forward: Fates, codes: [Text]) -> Fates fails Refusal {
  var origins = Fates()
  for code in codes {
    if origins.has(code) { fail :duplicate_code(code) }
    origins[code] = :ended
  }

  for source, fate in forward {
    for target in fate.targets() {
      edit origin = origins.get(target) else fail :unknown_target(target)
      if not add_source(edit origin, source, fate) { fail :shared_continuation(target) }
    }
  }

  origins
}

// Adds a source that had the given fate to a new code's origin. Returns false if a continued code
// would have to share the new code with another source.
fn add_source(edit origin: Fate, source: Str, fate: Fate) -> Bool {
  if fate is :continued(_) {
    if origin is not :ended { return false }
    origin = :continued(source)
    return true
  }

  match edit origin {
    :ended => origin = if fate is :split(_) { :merged(source) } else { :split([source]) }
    :merged(first) => origin = :split([first, source])
    :split(sources) => sources.push(source)
    :continued(_) => return false
  }

  true
}
