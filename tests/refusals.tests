// Checks that a refusal names a real mistake, by rules that share nothing with the claims.
import editions { Fate, Refusal }
import ./samples { starting_with }

type Letter = a | b | c

type Choice = continued(Letter) | split(List<Letter>) | merged(Letter) | ended

const earlier: List<Text> = ["a", "b"]

fn Choice.fate(self) -> Fate {
  match self {
    :continued(letter) => :continued(letter.name)
    :split(letters) => :split(letters.first_items(3).map(letter => letter.name))
    :merged(letter) => :merged(letter.name)
    :ended => :ended
  }
}

// Every reason there is to refuse an edition that's stated in full.
fn mistakes_in_full(codes: [Text], fates: [(Text, Fate)]) -> List<Refusal> {
  var found = mistakes_either_way(codes, fates)
  if not without_fates(fates).is_empty() { found.push(:unaccounted(without_fates(fates))) }
  for code in targets_of(fates) {
    if not codes.has(code) { found.push(:unknown_target(code)) }
  }

  found
}

// Every reason there is to refuse an edition's changes.
fn mistakes_in_changes(fates: [(Text, Fate)], new_codes: [Text]) -> List<Refusal> {
  (unchanged, targets) = (without_fates(fates), targets_of(fates))
  var found = mistakes_either_way(new_codes, fates)
  for code in targets {
    if unchanged.has(code) { found.push(:target_without_fate(code)) }
  }

  for code in new_codes {
    if unchanged.has(code) { found.push(:new_code_carries_on(code)) }
    if targets.has(code) { found.push(:new_code_is_target(code)) }
  }

  found
}

// What's wrong with the codes and fates that were given, whichever way their edition is added.
fn mistakes_either_way(codes: [Text], fates: [(Text, Fate)]) -> List<Refusal> {
  var found = List<Refusal>()
  for code in codes {
    if repeats(codes, code) { found.push(:duplicate_code(code)) }
  }

  for (source, fate) in fates {
    if not earlier.has(source) { found.push(:unknown_source(source)) }
    if repeats(sources_of(fates), source) { found.push(:duplicate_fate(source)) }
    if is_bad_split(fate) { found.push(:invalid_split(source)) }
    if fate is :continued(code) and repeats(targets_of(fates), code) {
      found.push(:shared_continuation(code))
    }
  }

  found
}

fn sources_of(fates: [(Text, Fate)]) -> List<Text> { fates.map(((source, _)) => source) }

fn targets_of(fates: [(Text, Fate)]) -> List<Text> { fates.flat_map(((_, fate)) => fate.targets()) }

fn without_fates(fates: [(Text, Fate)]) -> List<Text> {
  earlier.filter(code => not sources_of(fates).has(code))
}

fn repeats(codes: [Text], code: Text) -> Bool { codes.count(other => other == code) > 1 }

fn is_bad_split(fate: Fate) -> Bool {
  fate is :split(parts) and (parts.is_empty() or parts.any(part => repeats(parts, part)))
}

// Most drafts give each earlier code a fate, so that the later checks are reached too.
test "a refusal names a mistake that was made, however many there are" (
  listed: [Letter?; 3],
  choices: [Choice; 2],
  extra: (Letter, Choice)?,
  forgotten: Letter?,
) {
  codes: List<Text> = listed.filter_map(letter => letter?.name)
  var fates = List.filled_by(earlier.size, at => (earlier[at], choices[at].fate()))
  if forgotten is some(letter) { fates.retain(((source, _)) => source != letter.name) }
  if extra is some((letter, choice)) { fates.push((letter.name, choice.fate())) }

  var history = starting_with("1", earlier)
  history.add_edition("2", codes, fates) catch refusal {
    expect mistakes_in_full(codes, fates).has(refusal)
  }
}

test "changes are refused just when they have a mistake, and the refusal names one" (
  choices: [(Letter, Choice)?; 3],
  letters: [Letter?; 2],
  list: List<Letter>,
) {
  var fates = List<(Text, Fate)>()
  for given in choices {
    if given is some((letter, choice)) { fates.push((letter.name, choice.fate())) }
  }

  new_codes: List<Text> = letters.filter_map(letter => letter?.name)
  var history = starting_with("1", earlier)
  history.add_changes("2", fates, new_codes) catch refusal {
    expect mistakes_in_changes(fates, new_codes).has(refusal)

    // That mistake comes before any in a list.
    listed: List<Text> = list.map(letter => letter.name)
    expect history.add_changes("2", fates, new_codes, listed) fails again and again == refusal
    return
  }

  expect mistakes_in_changes(fates, new_codes) == []
}
