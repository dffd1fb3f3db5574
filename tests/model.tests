// Compares the package with a model that keeps the ground itself, as parcels that each edition
// gives to a code. It follows no links: codes are related if they share a parcel.
import editions {
  Coverage, EditionCodes, EditionMap, Entry, Fate, Group, GroupTotals, History, Match, Overflow,
  SeriesGroup, Total,
}
import random { Rng }

// Every edition draws on the same few spellings, so codes are reused all the time.
type Letter = a | b | c | d | e

type Choice = keep | rename(Letter) | split(Letter, Letter, Letter?) | merge(Letter) | end

// A fate for each letter that's in use, and a letter to list even if nothing leads to it.
type Draft { choices: [Choice; 5], extra: Letter? }

// Each edition can triple the parcels.
type Drafts = List<Draft> where it.size <= 5

// A piece of ground, as the code that covers it in each edition so far.
type Parcel = List<Text?>

type Edition { codes: List<Text>, fates: List<(Text, Fate)> }

type Model { editions: List<Edition> = [], parcels: List<Parcel> = [] }

fn Choice.targets(self, code: Str) -> List<Text> {
  match self {
    :keep => [code]
    :rename(letter) | :merge(letter) => [letter.name]
    :split(first, second, third) =>
      Set<Text>.of([first.name, second.name, (third else first).name]).keys()
    :end => []
  }
}

// Makes a valid edition of any draft, by merging the codes that would continue into a shared one.
fn Draft.edition_after(self, earlier: [Text]) -> Edition {
  var arrivals = Map<Text, Int>(), fates = List<(Text, Fate)>()
  if @extra is some(letter) { arrivals[letter.name] = 0 }
  for at, code in reverse earlier {
    for target in @choices[at].targets(code) { arrivals.increment(target) }
  }

  for at, code in earlier {
    targets = @choices[at].targets(code)
    fate: Fate = match @choices[at] {
      :keep | :rename(_) if arrivals[targets[0]] == 1 => :continued(targets[0])
      :keep | :rename(_) | :merge(_) => :merged(targets[0])
      :split(_, _, _) => :split(targets)
      :end => :ended
    }

    fates.push((code, fate))
  }

  Edition { codes: arrivals.keys(), fates }
}

// The codes that a parcel is divided among, where none stands for a piece that ends.
fn heirs(fate: Fate) -> List<Text?> {
  match fate {
    :continued(code) | :merged(code) => [code]
    :split([part]) => [part, none]
    :split(parts) => parts.map(part => some(part))
    :ended => [none]
  }
}

fn Edition.fate_of(self, code: Text?) -> Fate {
  (_, fate) = @fates.first_where(((source, _)) => code == source) else return :ended
  fate
}

fn Model.add(edit self, edition: Edition) {
  var parcels = List<Parcel>()
  for parcel in @parcels {
    for heir in heirs(edition.fate_of(parcel[parcel.size - 1])) { parcels.push(parcel + [heir]) }
  }

  for code in edition.codes {
    sources = edition.fates.filter(((_, fate)) => heirs(fate).has(code))
    if sources is [] | [(_, :merged(_))] {
      var parcel = Parcel.filled(@editions.size, none)
      parcel.push(code)
      parcels.push(parcel)
    }
  }

  @parcels = parcels
  @editions.push(edition)
}

fn Model.new(drafts: Drafts) -> Model {
  var model = Model {}
  model.add(Edition { codes: ["a", "b", "c", "d"], fates: [] })
  for at, draft in drafts { model.add(draft.edition_after(model.editions[at].codes)) }
  model
}

// The same editions, each named for its position.
fn Model.history(self) -> History {
  var history = History.new()
  for at, edition in @editions { history.add_edition("{at}", edition.codes, edition.fates) }
  history
}

fn Model.ground(self, at: Int, codes: [Text]) -> Set<Int> {
  var ground = Set<Int>()
  for number, parcel in @parcels {
    if parcel[at] is some(code) and codes.has(code) { ground.add(number) }
  }

  ground
}

fn Model.continues(self, start: Int, code: Text, end: Int, other: Text) -> Bool {
  if start > end { return @continues(end, other, start, code) }
  if start == end { return code == other }
  @editions[start + 1].fate_of(code) is :continued(next) and @continues(start + 1, next, end, other)
}

fn Model.translate(self, start: Int, code: Text, end: Int) -> List<Match> {
  ground = @ground(start, [code])
  @editions[end].codes.filter(other => @ground(end, [other]).has_any(ground)).map(other => Match {
    edition: "{end}",
    code: other,
    relation: if @continues(start, code, end, other) { :exact } else { :overlapping },
  })
}

test "a translation has the codes that share ground, and an exact one shares it all" (
  drafts: Drafts,
) {
  model = Model(drafts)
  history = model.history()
  for start, edition in model.editions {
    for code in edition.codes {
      for end in 0..model.editions.size {
        matches = history.translate("{start}", code, "{end}")
        expect matches == model.translate(start, code, end)
        for found in matches.filter(each_match => each_match.relation is :exact) {
          expect model.ground(end, [found.code]) == model.ground(start, [code])
        }
      }
    }
  }
}

test "a lookup returns the values of the codes that share ground" (
  drafts: Drafts,
  unset: Letter,
  is_emptied: [Bool; 6],
) {
  model = Model(drafts)
  var map = EditionMap<Text>.new(model.history()), removed = Set<(Text, Text)>()
  for at, edition in model.editions {
    for code in edition.codes { map.put("{at}", code, "{code} of {at}") }
    for code in edition.codes.filter(listed => is_emptied[at] or listed == unset.name) {
      map.remove("{at}", code)
      removed.add(("{at}", code))
    }
  }

  for start, edition in model.editions {
    for code in edition.codes {
      related =
        List.filled_by(model.editions.size, end => model.translate(start, code, end)).join([])
      stored = related.filter(found => not removed.has((found.edition, found.code)))
      expected = stored.map(found => Entry<Text> {
        edition: found.edition,
        code: found.code,
        relation: found.relation,
        value: "{found.code} of {found.edition}",
      })

      expect map.history.related("{start}", code) == related
      expect map.lookup("{start}", code) == expected
    }
  }
}

// Whether some of a group's `from` codes could leave it, with every `to` code that they overlap.
fn Model.can_divide(self, group: Group, start: Int, end: Int) -> Bool {
  if group.from.is_empty() or group.to.is_empty() { return group.from.size + group.to.size != 1 }
  whole = @ground(start, group.from)
  targets = group.to.map(code => @ground(end, [code]))
  if targets.any(target => not target.has_any(whole)) { return true }
  for chosen in 1..(1 << group.from.size) - 1 {
    var leaving = Set<Int>()
    for at, code in group.from {
      if ((chosen >> at) & 1) == 1 { leaving.add_all(@ground(start, [code])) }
    }

    staying = whole.difference(leaving)
    if not targets.any(target => target.has_any(leaving) and target.has_any(staying)) {
      return true
    }
  }

  false
}

fn Model.check_group(self, group: Group, start: Int, end: Int) {
  before = @ground(start, group.from)
  after = @ground(end, group.to)
  expect (group.coverage is :lost | :lost_and_gained) == not after.has_all(before)
  expect (group.coverage is :gained | :lost_and_gained) == not before.has_all(after)

  // No ground moves to or from another group.
  expect not before.difference(after).has_any(@ground(end, @editions[end].codes))
  expect not after.difference(before).has_any(@ground(start, @editions[start].codes))
  expect not @can_divide(group, start, end)
}

// Starts from one code, and takes in each code that shares ground with the other side, until there
// are no more.
fn Model.group_around(self, start: Int, code: Text, end: Int) -> Group {
  var from: List<Text> = [code]
  loop {
    to = @codes_on(end, @ground(start, from))
    wider = @codes_on(start, @ground(end, to))
    if wider.size <= from.size { return @group_of(start, from, end, to) }
    from = wider
  }
}

// The codes that cover any of this ground, in the order that they were listed.
fn Model.codes_on(self, at: Int, ground: Set<Int>) -> List<Text> {
  covering = ground.filter_map(number => @parcels[number][at])
  @editions[at].codes.filter(code => covering.has(code))
}

fn Model.group_of(self, start: Int, from: [Text], end: Int, to: [Text]) -> Group {
  before = @ground(start, from)
  after = @ground(end, to)
  coverage: Coverage = match (after.has_all(before), before.has_all(after)) {
    (true, true) => :same
    (false, true) => :lost
    (true, false) => :gained
    (false, false) => :lost_and_gained
  }

  Group { from, to, coverage }
}

fn Model.groups(self, start: Int, end: Int) -> List<Group> {
  var groups = List<Group>()
  for code in @editions[start].codes {
    if not groups.any(group => group.from.has(code)) {
      groups.push(@group_around(start, code, end))
    }
  }

  for code in @editions[end].codes {
    if not groups.any(group => group.to.has(code)) {
      groups.push(@group_of(start, [], end, [code]))
    }
  }

  groups
}

test "groups and their codes are in the order that the codes were listed" (drafts: Drafts) {
  model = Model(drafts)
  history = model.history()
  for start in 0..model.editions.size {
    for end in 0..model.editions.size {
      expect history.comparable_groups("{start}", "{end}") == model.groups(start, end)
    }
  }
}

test "groups have each code once, say how their ground compares, and can't be smaller" (
  drafts: Drafts,
) {
  model = Model(drafts)
  history = model.history()
  for start, first in model.editions {
    for end, second in model.editions {
      groups = history.comparable_groups("{start}", "{end}")
      expect groups.flat_map(group => group.from).sorted() == first.codes.sorted()
      expect groups.flat_map(group => group.to).sorted() == second.codes.sorted()
      for group in groups { model.check_group(group, start, end) }
    }
  }
}

// Spellings for a wide edition. They're drawn from few enough that many are reused.
fn random_codes(edit rng: Rng, count: Size) -> List<Text> {
  rng.sample(List.filled_by(count + 10, number => "{number}"), count)
}

// Renames most codes, and redraws the others among a pool of new ones. A low `redrawn` leaves many
// small groups, and a high one chains them into a few large ones.
fn random_edition(edit rng: Rng, earlier: [Text], redrawn: F64) -> Edition {
  spellings = random_codes(edit rng, earlier.size + rng.between(4, 14))
  pool = spellings[earlier.size..]
  var codes = copy pool, fates = List<(Text, Fate)>()
  for at, code in earlier {
    if rng.chance(redrawn) {
      fates.push((code, random_change(edit rng, pool)))
    } else {
      fates.push((code, :continued(spellings[at])))
      codes.push(spellings[at])
    }
  }

  rng.shuffle(edit codes)
  rng.shuffle(edit fates)
  Edition { codes, fates }
}

fn random_change(edit rng: Rng, pool: [Text]) -> Fate {
  match rng.below(20) {
    0 => :ended
    1 => :split(rng.sample(pool, 1))
    2..=10 => :merged(pool[rng.below(pool.size)])
    else => :split(rng.sample(pool, rng.between(2, 4)))
  }
}

// Seven editions, starting from 40 codes.
fn Model.wide(seed: u64) -> Model {
  var rng = random.new(seed), model = Model {}
  model.add(Edition { codes: random_codes(edit rng, 40), fates: [] })
  for at in 0..6 {
    redrawn = rng.float() / 2.0
    model.add(random_edition(edit rng, model.editions[at].codes, redrawn))
  }

  model
}

test "translations and groups agree with the model on dozens of codes" (seed: u64) {
  model = Model.wide(seed)
  history = model.history()
  for (start, end) in [(0, 1), (0, 3), (0, 6), (2, 4), (3, 0), (5, 4), (6, 0)] {
    expect history.comparable_groups("{start}", "{end}") == model.groups(start, end)
    for code in model.editions[start].codes.first_items(5) {
      expect history.translate("{start}", code, "{end}") == model.translate(start, code, end)
    }
  }
}

test "the wide histories have large groups of every coverage" {
  var seen = Set<Coverage>()
  for seed in 0..30 {
    for group in Model.wide(u64(seed)).groups(0, 2) {
      if group.from.size > 5 and group.to.size > 5 { seen.add(group.coverage) }
    }
  }

  expect seen.size == Coverage.all.size
}

// The proofs about ground would say nothing if the history allowed no parcels.
test "the proofs about ground cover every parcel of the model" (drafts: Drafts) {
  model = Model(drafts)
  history = model.history()
  claim every parcel in model.parcels { history.allows(parcel) }
}

// Starts from one code's ground, and takes in all that of each code on it, until there's no more.
fn Model.series_group_around(self, named: [Int], start: Int, code: Text) -> SeriesGroup {
  var ground = @ground(start, [code]), known = 0
  while ground.size > known {
    known = ground.size
    for at in named { ground.add_all(@ground(at, @codes_on(at, ground))) }
  }

  members = named.map(at => EditionCodes { edition: "{at}", codes: @codes_on(at, ground) })
  steps = List.filled_by(
    named.size - 1,
    at => @group_of(named[at], members[at].codes, named[at + 1], members[at + 1].codes).coverage,
  )
  SeriesGroup { editions: members, steps }
}

fn Model.series(self, names: [Text]) -> List<SeriesGroup> {
  named = List.filled_by(@editions.size, at => Int(at)).filter(at => names.has("{at}"))
  var groups = List<SeriesGroup>()
  for column, at in named {
    for code in @editions[at].codes {
      if not groups.any(group => group.editions[column].codes.has(code)) {
        groups.push(@series_group_around(named, at, code))
      }
    }
  }

  groups
}

// Names editions in any order. Some are left out, and some are repeated.
fn Model.random_names(self, edit rng: Rng) -> List<Text> {
  List.filled_by(rng.below(2 * @editions.size + 1), _ => "{rng.below(@editions.size)}")
}

test "a series agrees with the model" (drafts: Drafts, seed: u64) {
  var rng = random.new(seed)
  for model in [Model(drafts), Model.wide(seed)] {
    names = model.random_names(edit rng)
    expect model.history().series(names) == model.series(names)
  }
}

test "a series of two editions agrees with their comparable groups" (drafts: Drafts) {
  history = Model(drafts).history()
  for end in 1..=drafts.size {
    for start in 0..end {
      pairs = history.series(["{end}", "{start}"]).map(group => Group {
        from: group.editions[0].codes,
        to: group.editions[1].codes,
        coverage: group.steps[0],
      })

      expect pairs == history.comparable_groups("{start}", "{end}")
    }
  }
}

type Values = Map<(Text, Text), Int>

// Leaves some codes without a value, and gives some others one at the very edge of an Int.
fn Model.random_values(self, edit rng: Rng) -> Values {
  (unset, extreme) = (rng.float() / 4.0, rng.float() / 4.0)
  var values = Values()
  for at, edition in @editions {
    for code in edition.codes {
      if rng.chance(unset) { continue }
      edge = if rng.chance(0.5) { Int.max_value() } else { Int.min_value() }
      values[("{at}", code)] = if rng.chance(extreme) { edge } else { rng.between(-3, 4) }
    }
  }

  values
}

// Works out a group's figures, or else lists those that won't fit.
fn figures(group: SeriesGroup, values: Values, edit overflows: List<Overflow>) -> GroupTotals? {
  missing = group.editions.map(
    members => members.codes.filter(code => not values.has((members.edition, code)))
  )
  var totals = List<Total>(), changes = List<Int?>(), before: i128 = 0
  for at, members in group.editions {
    var sum: i128 = 0
    for value in members.codes.filter_map(code => values.get((members.edition, code))) {
      sum += value
    }

    if not missing[at].is_empty() {
      totals.push(:missing(missing[at]))
    } else if Int.of(sum) is some(total) {
      totals.push(:sum(total))
    } else {
      overflows.push(:total(members.edition, members.codes[0]))
    }

    if at > 0 {
      is_absent = (group.editions[at - 1].codes + members.codes).is_empty()
      is_counted = (missing[at - 1] + missing[at]).is_empty()
      is_due = group.steps[at - 1] is :same and is_counted and not is_absent
      change = if is_due { Int.of(sum - before) } else { none }
      if is_due and change is none { overflows.push(:change(members.edition, members.codes[0])) }
      changes.push(change)
    }

    before = sum
  }

  if overflows.is_empty() { GroupTotals { group, totals, changes } } else { none }
}

test "totals agree with the model, or fail with a figure that won't fit" (
  drafts: Drafts,
  seed: u64,
) {
  model = Model(drafts)
  var rng = random.new(seed), map = EditionMap<Int>.new(model.history())
  names = model.random_names(edit rng)
  values = model.random_values(edit rng)
  for (edition, code), value in values { map.put(edition, code, value) }

  var overflows = List<Overflow>()
  expected = model.series(names).filter_map(group => figures(group, values, edit overflows))
  rows = map.totals(names, value => value) catch Overflow(overflow) {
    expect overflows.has(overflow)
    return
  }

  expect overflows == []
  expect rows == expected
}

fn Edition.changed(self) -> List<(Text, Fate)> {
  @fates.filter(((code, fate)) => fate != :continued(code))
}

fn Edition.new_codes(self) -> List<Text> {
  @codes.filter(code => not @fates.any(((_, fate)) => heirs(fate).has(code)))
}

// The edition's codes, in the order that it has to list them if it's added by its changes.
fn Edition.listed_by_changes(self, earlier: [Text]) -> List<Text> {
  var codes = earlier.filter(code => @fate_of(code) == :continued(code))
  for (_, fate) in @changed() {
    for heir in heirs(fate) {
      if heir is some(code) { codes.push_unique(code) }
    }
  }

  codes + @new_codes()
}

test "editions give the model's answers, whether they're added in full or by their changes" (
  drafts: Drafts,
  seed: u64,
) {
  var rng = random.new(seed), model = Model([]), mixed = model.history()
  for at, draft in drafts {
    var edition = draft.edition_after(model.editions[at].codes)
    rng.shuffle(edit edition.fates)
    if rng.chance(0.75) {
      edition.codes = edition.listed_by_changes(model.editions[at].codes)
      mixed.add_changes("{at + 1}", edition.changed(), edition.new_codes())
    } else {
      mixed.add_edition("{at + 1}", edition.codes, edition.fates)
    }

    model.add(edition)
  }

  names = model.random_names(edit rng)
  for history in [mixed, model.history()] {
    expect history.series(names) == model.series(names)
    for start, edition in model.editions {
      expect history.codes("{start}") == edition.codes
      for end in 0..model.editions.size {
        expect history.comparable_groups("{start}", "{end}") == model.groups(start, end)
        for code in edition.codes {
          expect history.translate("{start}", code, "{end}") == model.translate(start, code, end)
        }
      }
    }
  }
}

test "changes are accepted with the model's codes in any order, and with no other list" (
  drafts: Drafts,
  draft: Draft,
  letters: [Letter?; 5],
  seed: u64,
) {
  model = Model(drafts)
  earlier = model.editions[drafts.size].codes
  edition = draft.edition_after(earlier)
  (fates, new_codes) = (edition.changed(), edition.new_codes())
  produced = edition.listed_by_changes(earlier)
  listed: List<Text> = letters.filter_map(letter => letter?.name)

  var rng = random.new(seed), history = model.history()
  if Set.of(listed).size < listed.size {
    expect history.add_changes("next", fates, new_codes, listed) fails :duplicate_code(code)
      and listed.count(other => other == code) > 1
  } else if listed.sorted() != produced.sorted() {
    expect history.add_changes("next", fates, new_codes, listed) fails :list_mismatch(lacks, adds)
      and lacks == produced.filter(code => not listed.has(code))
      and adds == listed.filter(code => not produced.has(code))
  }

  history.add_changes("next", fates, new_codes, rng.sample(produced, produced.size))
  var unchecked = model.history()
  unchecked.add_changes("next", fates, new_codes)
  expect history == unchecked and history.codes("next") == produced
}
