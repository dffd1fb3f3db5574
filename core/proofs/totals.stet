// Lemmas that lead from what each total and change is to the harms that a table never does.

part of edition_map

proof fn totals_add_up<V: Owned>(
  map: EditionMap<V>,
  groups: [SeriesGroup],
  rows: [GroupTotals],
  number_of: fn(V) -> Int,
  edition: Text,
  at: Size,
) {
  require map.is_complete(edition), map.history.is_divided_among(edition, groups, at)
  require identical(rows.map(row => row.group), groups)
  require every row in rows { map.are_totals_of(row.group, row.totals, number_of) }
  claim map.adds_up(edition, rows, at, number_of)

  prove every index, row in rows {
    row.group.editions.get(at)?.edition == edition
      and row.totals.get(at) is some(:sum(sum))
      and sum == map.sum_of(edition, codes_at(row.group.editions, at), number_of)
  } by {
    prove identical(row.group, groups[index])
    counted_codes_have_a_total(map, row, number_of, at, edition)
  }

  rows_add_up(
    groups,
    rows,
    at,
    map.history.listed_in(edition),
    code => map.number_at(edition, code, number_of),
  )
}

proof fn changes_are_comparable<V: Owned>(
  map: EditionMap<V>,
  row: GroupTotals,
  number_of: fn(V) -> Int,
  parcel: Parcel,
) {
  require map.are_totals_of(row.group, row.totals, number_of), row.has_due_changes()
  require every at in 0..row.group.steps.size { map.history.is_true_of(row.group, at, parcel) }
  claim map.compares_like_with_like(row, parcel)
}

proof fn counted_codes_have_a_total<V: Owned>(
  map: EditionMap<V>,
  row: GroupTotals,
  number_of: fn(V) -> Int,
  at: Size,
  edition: Text,
) {
  require map.are_totals_of(row.group, row.totals, number_of)
  require at < row.group.editions.size and row.group.editions[at].edition == edition
  require map.is_complete(edition)
  require every code in row.group.editions[at].codes { map.history.has_code(edition, code) }
  claim row.totals.get(at) is some(:sum(sum))
    and sum == map.sum_of(edition, codes_at(row.group.editions, at), number_of)
}

// If the rows have each code as often as the whole does, their sums add up to its sum.
proof fn rows_add_up(
  groups: [SeriesGroup],
  rows: [GroupTotals],
  at: Size,
  whole: [Text],
  number_of: fn(Text) -> Int,
) {
  require identical(rows.map(row => row.group), groups)
  require every code: Text { count_in(groups, at, code) == whole.count_of(code) }
  require every row in rows {
    row.sum_at(at) == codes_at(row.group.editions, at).sum(number_of)
  }

  claim rows.sum(row => row.sum_at(at)) == whole.sum(number_of)

  joined_sum(rows, at, number_of)

  // The rows only put the codes in another order.
  prove is_permutation(joined(rows, at), whole)

  // That doesn't change their sum.
  permutation_sum(joined(rows, at), whole, number_of)
}

// The rows' codes in one edition, one row after another.
spec fn joined(rows: [GroupTotals], at: Int) -> [Text] {
  claim every code: Text {
    result.count_of(code) == count_in(rows.map(row => row.group), at, code)
  }

  last = rows.last() else return []
  joined(rows[..rows.size - 1], at) + codes_at(last.group.editions, at)
}

proof fn joined_sum(rows: [GroupTotals], at: Size, number_of: fn(Text) -> Int) {
  require every row in rows {
    row.sum_at(at) == codes_at(row.group.editions, at).sum(number_of)
  }

  claim rows.sum(row => row.sum_at(at)) == joined(rows, at).sum(number_of)

  if rows.size > 0 { joined_sum(rows[..rows.size - 1], at, number_of) }
}
