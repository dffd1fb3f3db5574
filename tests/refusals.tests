// Checks that a refusal names a real mistake, by rules that share nothing with the claims.
import editions { Fate, Refusal }
import ./samples { starting_with }

type Letter = a | b | c

type Choice = continued(Letter) | split(List<Letter>) | merged(Letter) | ended

const earlier: List<Text> = ["a", "b"]

fn Choice.fate(self) -> Fate {
  match self {
    :continued(letter) => :continued(letter.name)
    :split(letters) => :split(letters.first_items(3).map(letter => letter.name))
    :merged(letter) => :merged(letter.name)
    :ended => :ended
  }
}

fn is_true(refusal: Refusal, codes: [Text], fates: [(Text, Fate)]) -> Bool {
  sources = fates.map(((source, _)) => source)
  targets = fates.flat_map(((_, fate)) => fate.targets())
  match refusal {
    :duplicate_edition(_) | :list_mismatch(_, _) => false
    :target_without_fate(_) | :new_code_carries_on(_) | :new_code_is_target(_) => false
    :duplicate_code(code) => repeats(codes, code)
    :unknown_source(code) => sources.has(code) and not earlier.has(code)
    :duplicate_fate(code) => repeats(sources, code)
    :unaccounted(missing) =>
      not missing.is_empty() and missing == earlier.filter(code => not sources.has(code))
    :invalid_split(code) => fates.any(((source, fate)) => source == code and is_bad_split(fate))
    :unknown_target(code) => targets.has(code) and not codes.has(code)
    :shared_continuation(code) =>
      fates.any(((_, fate)) => fate == :continued(code)) and repeats(targets, code)
  }
}

fn repeats(codes: [Text], code: Text) -> Bool { codes.count(other => other == code) > 1 }

fn is_bad_split(fate: Fate) -> Bool {
  fate is :split(parts) and (parts.is_empty() or parts.any(part => repeats(parts, part)))
}

// Most drafts give each earlier code a fate, so that the later checks are reached too.
test "a refusal names a mistake that was made, however many there are" (
  listed: [Letter?; 3],
  choices: [Choice; 2],
  extra: (Letter, Choice)?,
  forgotten: Letter?,
) {
  codes: List<Text> = listed.filter_map(letter => letter?.name)
  var fates = List.filled_by(earlier.size, at => (earlier[at], choices[at].fate()))
  if forgotten is some(letter) { fates.retain(((source, _)) => source != letter.name) }
  if extra is some((letter, choice)) { fates.push((letter.name, choice.fate())) }

  var history = starting_with("1", earlier)
  history.add_edition("2", codes, fates) catch refusal { expect is_true(refusal, codes, fates) }
}

// Every reason there is to refuse these changes.
fn mistakes(fates: [(Text, Fate)], new_codes: [Text]) -> List<Refusal> {
  sources = fates.map(((source, _)) => source)
  targets = fates.flat_map(((_, fate)) => fate.targets())
  unchanged = earlier.filter(code => not sources.has(code))
  var found = List<Refusal>()
  for (source, fate) in fates {
    if not earlier.has(source) { found.push(:unknown_source(source)) }
    if repeats(sources, source) { found.push(:duplicate_fate(source)) }
    if is_bad_split(fate) { found.push(:invalid_split(source)) }
    if fate is :continued(code) and repeats(targets, code) {
      found.push(:shared_continuation(code))
    }
  }

  for code in targets {
    if unchanged.has(code) { found.push(:target_without_fate(code)) }
  }

  for code in new_codes {
    if repeats(new_codes, code) { found.push(:duplicate_code(code)) }
    if unchanged.has(code) { found.push(:new_code_carries_on(code)) }
    if targets.has(code) { found.push(:new_code_is_target(code)) }
  }

  found
}

test "changes are refused just when they have a mistake, and the refusal names one" (
  choices: [(Letter, Choice)?; 3],
  letters: [Letter?; 2],
  list: List<Letter>,
) {
  var fates = List<(Text, Fate)>()
  for given in choices {
    if given is some((letter, choice)) { fates.push((letter.name, choice.fate())) }
  }

  new_codes: List<Text> = letters.filter_map(letter => letter?.name)
  var history = starting_with("1", earlier)
  history.add_changes("2", fates, new_codes) catch refusal {
    expect mistakes(fates, new_codes).has(refusal)

    // That mistake comes before any in a list.
    listed: List<Text> = list.map(letter => letter.name)
    expect history.add_changes("2", fates, new_codes, listed) fails again and again == refusal
    return
  }

  expect mistakes(fates, new_codes) == []
}
