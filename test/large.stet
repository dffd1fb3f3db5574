// Runs every call on a large code list, and on the shapes that would show quadratic time.
import editions { EditionMap, Fate, History }

fn numbered(count: Size) -> List<Text> { List.filled_by(count, number => "{number}") }

fn confirm(holds: Bool, what: Str) {
  if not holds { panic("expected {what}") }
}

// Each edition moves a part of every tenth code to its neighbor, and continues the others. After
// ten of those, all the codes are in one group.
fn shifting_borders(count: Size) {
  codes = numbered(count)
  var map = EditionMap<Int>.new()
  map.add_edition("0", codes)
  for edition in 1..=10 {
    fates = List.filled_by(count, at => (codes[at], shifted(codes, at, edition)))
    map.add_edition("{edition}", codes, fates)
  }

  for at, code in codes { map.put("0", code, at) }
  confirm(
    codes.all(code => map.lookup("10", code).any(entry => entry.code == code)),
    "each code to find its old value",
  )
  confirm(
    map.history.comparable_groups("0", "1").size == count / 10 * 9,
    "a pair in each ten codes",
  )
  confirm(map.history.comparable_groups("10", "0").size == 1, "one group after ten editions")
}

fn shifted(codes: [Text], at: Int, edition: Int) -> Fate {
  match (at + edition) % 10 {
    0 => :split([codes[at], codes[(at + 1) % codes.size]])
    1 => :merged(codes[at])
    else => :continued(codes[at])
  }
}

// Everything merges into one code and splits again, so each first code is related to each last one.
fn hourglass(count: Size) {
  codes = numbered(count)
  var history = History.new()
  history.add_edition("wide", codes)
  history.add_edition("narrow", ["all"], codes.map(code => (code, Fate.merged("all"))))
  history.add_edition("wide again", codes, [("all", :split(codes))])
  confirm(history.translate("wide", "0", "wide again").size == count, "every code to be related")
  confirm(history.comparable_groups("wide", "wide again").size == 1, "one group")
}

// The codes merge into ten sectors, which have the only values. The next edition splits them again.
fn split_after_the_values(count: Size) {
  codes = numbered(count)
  sectors = numbered(10)
  var map = EditionMap<Int>.new()
  map.add_edition("wide", codes)
  map.add_edition("narrow", sectors, codes.map(code => (code, Fate.merged(code.last_bytes(1)))))
  for sector in sectors { map.put("narrow", sector, 1) }
  map.add_edition(
    "wide again",
    codes,
    sectors.map(sector => (sector, Fate.split(codes.filter(code => code.ends_with(sector))))),
  )

  confirm(codes.all(code => map.lookup("wide", code).size == 1), "each code to find its sector")
}

fn long_history(count: Size) {
  var history = History.new()
  history.add_edition("0", ["A"])
  for edition in 1..count {
    history.add_edition("{edition}", ["A"], [("A", :continued("A"))])
  }

  confirm(history.related("0", "A").size == count, "a match in every edition")
  confirm(history.comparable_groups("0", "{count - 1}").size == 1, "one group")
}

// Each shape takes a second or two, and would take minutes in quadratic time.
const time_limit = 30s

fn timed<E>(name: Str, work: fn() fails E) fails E {
  start = Clock.monotonic()
  work()
  elapsed = Clock.monotonic() - start
  Console.print("{name}: {elapsed}")
  confirm(elapsed < time_limit, "{name} to take less than {time_limit}")
}

fn main() {
  timed("11 editions of 100,000 codes", () => shifting_borders(100_000))
  timed("a merge and a split of 500,000 codes", () => hourglass(500_000))
  timed("100,000 lookups before a split with no values", () => split_after_the_values(100_000))
  timed("100,000 editions", () => long_history(100_000))
}
