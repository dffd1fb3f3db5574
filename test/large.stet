// Runs every call on a large code list, and on the shapes that would show quadratic time.
import editions { EditionMap, Fate, History }

fn numbered(count: Size) -> List<Text> { List.filled_by(count, number => "{number}") }

fn confirm(holds: Bool, what: Str) {
  if not holds { panic("expected {what}") }
}

// Each edition moves a part of every tenth code to its neighbor, and continues the others. After
// ten of those, all the codes are in one group.
fn shifting_borders(count: Size) {
  codes = numbered(count)
  var map = EditionMap<Int>.new()
  map.add_edition("0", codes)
  for edition in 1..=10 {
    fates = List.filled_by(count, at => (codes[at], shifted(codes, at, edition)))
    map.add_edition("{edition}", codes, fates)
  }

  for at, code in codes { map.put("0", code, at) }
  confirm(
    codes.all(code => map.lookup("10", code).any(entry => entry.code == code)),
    "each code to find its old value",
  )
  confirm(
    map.history.comparable_groups("0", "1").size == count / 10 * 9,
    "a pair in each ten codes",
  )
  confirm(map.history.comparable_groups("10", "0").size == 1, "one group after ten editions")
}

fn shifted(codes: [Text], at: Int, edition: Int) -> Fate {
  match (at + edition) % 10 {
    0 => :split([codes[at], codes[(at + 1) % codes.size]])
    1 => :merged(codes[at])
    else => :continued(codes[at])
  }
}

// Everything merges into one code and splits again, so each first code is related to each last one.
fn hourglass(count: Size) {
  codes = numbered(count)
  var history = History.new()
  history.add_edition("wide", codes)
  history.add_edition("narrow", ["all"], codes.map(code => (code, Fate.merged("all"))))
  history.add_edition("wide again", codes, [("all", :split(codes))])
  confirm(history.translate("wide", "0", "wide again").size == count, "every code to be related")
  confirm(history.comparable_groups("wide", "wide again").size == 1, "one group")
}

// The codes merge into ten sectors, which have the only values. The next edition splits them again.
fn split_after_the_values(count: Size) {
  codes = numbered(count)
  sectors = numbered(10)
  var map = EditionMap<Int>.new()
  map.add_edition("wide", codes)
  map.add_edition("narrow", sectors, codes.map(code => (code, Fate.merged(code.last_bytes(1)))))
  for sector in sectors { map.put("narrow", sector, 1) }
  map.add_edition(
    "wide again",
    codes,
    sectors.map(sector => (sector, Fate.split(codes.filter(code => code.ends_with(sector))))),
  )

  confirm(codes.all(code => map.lookup("wide", code).size == 1), "each code to find its sector")
}

fn long_history(count: Size) {
  var history = History.new()
  history.add_edition("0", ["A"])
  for edition in 1..count {
    history.add_edition("{edition}", ["A"], [("A", :continued("A"))])
  }

  confirm(history.related("0", "A").size == count, "a match in every edition")
  confirm(history.comparable_groups("0", "{count - 1}").size == 1, "one group")
  confirm_totals(history, history.editions(), 1)
}

// Gives every code a value of 1, so that each edition's totals should add up to its size.
fn confirm_totals(history: History, names: [Text], group_count: Int) {
  var map = EditionMap<Int>.new(history)
  for name in names {
    for code in history.codes(name) { map.put(name, code, 1) }
  }

  rows = map.totals(names, value => value)
  confirm(rows.size == group_count, "{group_count} groups in the series")
  for at, name in names {
    whole =
      rows.sum(row => if row.totals[at] is :sum(sum) { sum } else { panic("a value is missing") })
    confirm(whole == history.codes(name).size, "the totals of {name} to count each code once")
  }
}

// Eleven editions of the same codes, with a fate for each position and edition.
fn eleven_editions(codes: [Text], fate_of: fn(Int, Int) -> Fate) -> History {
  var history = History.new()
  history.add_edition("0", codes)
  for edition in 1..=10 {
    fates = List.filled_by(codes.size, at => (codes[at], fate_of(at, edition)))
    history.add_edition("{edition}", codes, fates)
  }

  history
}

fn totals_of_one_group(count: Size) {
  codes = numbered(count)
  history = eleven_editions(codes, (at, edition) => shifted(codes, at, edition))
  confirm_totals(history, history.editions(), 1)
}

fn totals_of_many_groups(count: Size) {
  codes = numbered(count)
  history = eleven_editions(codes, (at, _) => Fate.continued(codes[at]))
  confirm_totals(history, history.editions(), count)
}

// Between each of eleven wide editions and the next, the codes merge into ten and split again.
fn totals_through_sectors(count: Size) {
  codes = numbered(count)
  sectors = numbered(10)
  merges = codes.map(code => (code, Fate.merged(code.last_bytes(1))))
  splits = sectors.map(sector => (sector, Fate.split(codes.filter(code => code.ends_with(sector)))))
  var history = History.new()
  history.add_edition("0", codes)
  for edition in 1..=10 {
    history.add_edition("sectors {edition}", sectors, merges)
    history.add_edition("{edition}", codes, splits)
  }

  confirm_totals(history, numbered(11), 10)
  confirm_totals(history, history.editions(), 10)
}

// Each edition splits another tenth of the first one's codes, and adds as many new ones.
fn editions_by_changes(count: Size) {
  codes = numbered(count)
  var history = History.new()
  history.add_changes("first", new_codes: codes)
  for digit in numbered(10) {
    divided = codes.filter(code => code.ends_with(digit))
    fates = divided.map(code => (code, Fate.split(["{code} east", "{code} west"])))
    history.add_changes(digit, fates, divided.map(code => "{code} new"))
  }

  confirm(history.codes("9").size == 3 * count, "two parts and a new code for each first one")
  confirm(history.comparable_groups("first", "9").size == 2 * count, "the parts to share a group")
}

// Each edition is refused with a list that has none of its codes, and then accepted with its own.
fn editions_with_lists(count: Size) {
  codes = numbered(count)
  misspelled = codes.map(code => "{code} ")
  var history = History.new()
  history.add_edition("first", codes)
  for name in numbered(10) {
    history.add_changes(name, listed: misspelled) catch :list_mismatch(only_produced, only_listed) {
      confirm(only_produced == codes and only_listed == misspelled, "every code to be reported")
    }

    history.add_changes(name, listed: codes.reversed())
  }
}

// Each shape takes a second or two, and would take minutes in quadratic time.
const time_limit = 30s

fn timed<E>(name: Str, work: fn() fails E) fails E {
  start = Clock.monotonic()
  work()
  elapsed = Clock.monotonic() - start
  Console.print("{name}: {elapsed}")
  confirm(elapsed < time_limit, "{name} to take less than {time_limit}")
}

fn main() {
  timed("11 editions of 100,000 codes", () => shifting_borders(100_000))
  timed("a merge and a split of 500,000 codes", () => hourglass(500_000))
  timed("100,000 lookups before a split with no values", () => split_after_the_values(100_000))
  timed("totals of 11 editions in one group", () => totals_of_one_group(100_000))
  timed("totals of 11 editions in 100,000 groups", () => totals_of_many_groups(100_000))
  timed("totals of 11 editions, through ten sectors", () => totals_through_sectors(100_000))
  timed("11 editions by their changes", () => editions_by_changes(100_000))
  timed("11 editions that are checked against lists", () => editions_with_lists(100_000))
  timed("100,000 editions", () => long_history(100_000))
}
