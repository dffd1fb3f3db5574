// Adds up the values of a series' groups, and compares the totals that cover the same ground.
import ./quoting { quoted }
import ./series { EditionCodes, SeriesGroup, codes_at }

// What a group's codes add up to in one edition.
pub type Total =
  // Each of them has a value. If there are no codes, the sum is 0.
  | sum(Int)
  // There's no total, since these codes have no value.
  | missing(List<Text>)

// A group of a series, with its figures.
pub data GroupTotals {
  group: SeriesGroup,
  // One for each of the group's editions.
  totals: List<Total>,
  // One for each of its steps: the later total less the earlier. It's none unless the step is
  // `:same`, the group has codes in both editions, and both totals exist.
  changes: List<Int?>,
}

// A figure that won't fit in an Int, with its edition and the group's first code there. A change's
// edition is the later one.
pub type Overflow = total(edition: Text, code: Text) | change(edition: Text, code: Text)

pub Overflow is Shown {
  fn text(self) -> Text {
    match self {
      :total(edition, code) =>
        "the total of code {quoted(code)}'s group in edition {quoted(edition)} won't fit in an Int"
      :change(edition, code) =>
        "the change of code {quoted(code)}'s group in edition {quoted(edition)} won't fit in an Int"
    }
  }
}

// Adds up a number from the value of each of these codes. `values` are those of their edition.
pub fn add_up<V: Owned>(
  members: EditionCodes,
  values: Map<Text, V>,
  number_of: fn(V) -> Int,
) -> Total fails Overflow {
  claim fails
    == (are_counted(members.codes, values)
      and not fits_int(exact_sum(members.codes, values, number_of)))
  claim if succeeds { is_total_of(result, members.codes, values, number_of) }

  first = members.codes.first() else return :sum(0)

  // No list of Ints can overflow an i128, so the order of the values doesn't matter.
  var sum: i128 = 0, missing = List<Text>()
  for at, code in members.codes {
    invariant sum == exact_sum(members.codes[..at], values, number_of)
    invariant missing == members.codes[..at].filter(done => not values.has(done))

    if values.get(code) is some(value) { sum += number_of(value) } else { missing.push(code) }
  }

  if not missing.is_empty() { return :missing(missing) }
  :sum(Int.of(sum) else fail :total(members.edition, first))
}

// The change over each of a group's steps, given its total in each edition. With a `proved require`
// here, every program that calls `totals` would spend a minute proving it for its own closure.
pub fn find_changes(group: SeriesGroup, totals: [Total]) -> List<Int?> fails Overflow {
  claim if can_be_totals_of(group, totals) {
    fails == any at in 0..group.steps.size {
      due_change(group, totals, at) is some(change) and not fits_int(change)
    }
  }

  claim if succeeds and can_be_totals_of(group, totals) {
    result.size == group.steps.size
      and every at, change in result { change == due_change(group, totals, at) }
  }

  var changes = List<Int?>()
  for at in 0..group.editions.size - 1 {
    later = group.editions[at + 1]
    if group.steps.get(at) is some(:same)
        and not group.editions[at].codes.is_empty()
        and later.codes.first() is some(first)
        and totals.get(at) is some(:sum(before))
        and totals.get(at + 1) is some(:sum(after)) {
      changes.push(after.checked_sub(before) else fail :change(later.edition, first))
    } else {
      changes.push(none)
    }
  }

  changes
}

spec fn can_be_totals_of(group: SeriesGroup, totals: [Total]) -> Bool {
  group.is_well_formed() and totals.size == group.editions.size
}

// What these codes' values add up to, however large that is.
pub spec fn exact_sum<V: Owned>(
  codes: [Text],
  values: Map<Text, V>,
  number_of: fn(V) -> Int,
) -> Int {
  codes.sum(code => if values.get(code) is some(value) { number_of(value) } else { 0 })
}

// Whether a total is the sum of all these codes' values, or else lists just those that have none.
pub spec fn is_total_of<V: Owned>(
  total: Total,
  codes: [Text],
  values: Map<Text, V>,
  number_of: fn(V) -> Int,
) -> Bool {
  match total {
    :sum(sum) => are_counted(codes, values) and sum == exact_sum(codes, values, number_of)
    :missing(missing) =>
      not are_counted(codes, values) and missing == codes.filter(code => not values.has(code))
  }
}

pub spec fn are_counted<V: Owned>(codes: [Text], values: Map<Text, V>) -> Bool {
  every code in codes { values.has(code) }
}

pub spec fn fits_int(number: Int) -> Bool { Int.min_value() <= number <= Int.max_value() }

// The change that's due over a step, if any, however large it is.
pub spec fn due_change(group: SeriesGroup, totals: [Total], at: Int) -> Int? {
  if group.can_compare(at)
      and totals.get(at) is some(:sum(before))
      and totals.get(at + 1) is some(:sum(after)) {
    after - before
  } else {
    none
  }
}

internal spec fn GroupTotals.has_due_changes(self) -> Bool {
  @changes.size == @group.steps.size
    and every at, change in @changes { change == due_change(@group, @totals, at) }
}

// Whether the group has codes in both editions of each step that has a change.
internal spec fn GroupTotals.exists_across_changes(self) -> Bool {
  every at, change in @changes {
    if change is not none {
      codes_at(@group.editions, at).size > 0 and codes_at(@group.editions, at + 1).size > 0
    }
  }
}

internal spec fn GroupTotals.sum_at(self, at: Int) -> Int {
  if @totals.get(at) is some(:sum(sum)) { sum } else { 0 }
}
