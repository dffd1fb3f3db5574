// The reasons to refuse an edition, and their messages.
import ./fate { Fate, count_fates, has_fate, is_shared, is_target, is_well_formed }
import ./quoting { quoted, quoted_list }

// Why an edition wasn't accepted.
pub type Refusal =
  | duplicate_edition(Text)
  | duplicate_code(Text)
  // A fate was stated for a code that isn't in the edition before.
  | unknown_source(Text)
  | duplicate_fate(Text)
  // These codes of the edition before were given no fate.
  | unaccounted(List<Text>)
  // This code's split has no parts, or names a part twice.
  | invalid_split(Text)
  // A fate leads to this code, which isn't in the later edition.
  | unknown_target(Text)
  // This code of the later edition continues one code and takes ground from another, so it isn't an
  // exact match.
  | shared_continuation(Text)
  // Only `add_changes` gives the rest. A fate leads to this earlier code, which has none itself.
  | target_without_fate(Text)
  // This code was given as new, but it's in the edition before and has no fate.
  | new_code_carries_on(Text)
  // This code was given as new, but a fate leads to it.
  | new_code_is_target(Text)
  // The codes that the changes produce and the caller's list lacks, in the edition's order, and
  // those that only the list has, in its order.
  | list_mismatch(only_produced: List<Text>, only_listed: List<Text>)

pub Refusal is Shown {
  fn text(self) -> Text {
    match self {
      :duplicate_edition(name) => "there's already an edition named {quoted(name)}"
      :duplicate_code(code) => "code {quoted(code)} is listed twice"
      :unknown_source(code) => "code {quoted(code)} has a fate, but isn't in the previous edition"
      :duplicate_fate(code) => "code {quoted(code)} has more than one fate"
      :unaccounted(codes) =>
        "these codes of the previous edition have no fate: {quoted_list(codes)}"
      :invalid_split(code) => "the split of code {quoted(code)} has no parts, or names one twice"
      :unknown_target(code) => "a fate leads to code {quoted(code)}, which isn't in the new edition"
      :shared_continuation(code) =>
        "code {quoted(code)} continues one code, so no other can lead to it"
      :target_without_fate(code) => "a fate leads to code {quoted(code)}, which has no fate: "
        + "give it one, such as merged into itself"
      :new_code_carries_on(code) => "code {quoted(code)} carries on from the edition before: "
        + "to reuse its spelling, give the old {quoted(code)} a fate"
      :new_code_is_target(code) => "code {quoted(code)} isn't new, since a fate leads to it"
      :list_mismatch(only_produced, only_listed) => "the changes don't match the list"
        + clause("produced but not listed", only_produced)
        + clause("listed but not produced", only_listed)
    }
  }
}

// A part of a message that lists some codes, and is left out if there are none.
fn clause(label: Str, codes: [Text]) -> Text {
  if codes.is_empty() { "" } else { "; {label}: {quoted_list(codes)}" }
}

// Whether a refusal names a real mistake in the codes or the fates of an edition that's given in
// full.
internal spec fn Refusal.is_true_of(
  self,
  earlier: Set<Text>,
  codes: [Text],
  stated: [(Text, Fate)],
) -> Bool {
  match self {
    :duplicate_code(code) => codes.count_of(code) > 1
    :unaccounted(missing) => not missing.is_empty() and every code: Text {
      missing.has(code) == (earlier.has(code) and not has_fate(code, stated))
    }
    :unknown_target(code) => is_target(code, stated) and not codes.has(code)
    :shared_continuation(code) => is_shared(code, stated)
    else => @is_true_of_sources(earlier, stated)
  }
}

// Whether it names one in the fates alone, whichever way their edition is given.
internal spec fn Refusal.is_true_of_sources(
  self,
  earlier: Set<Text>,
  stated: [(Text, Fate)],
) -> Bool {
  match self {
    :unknown_source(code) => has_fate(code, stated) and not earlier.has(code)
    :duplicate_fate(code) => count_fates(code, stated) > 1
    :invalid_split(code) => any (source, fate) in stated {
      source == code and not is_well_formed(fate)
    }
    else => false
  }
}
