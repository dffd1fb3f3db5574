// Lemmas that lead from what each total and change is to the harms that a table never does.

part of edition_map

proof fn totals_add_up<V: Owned>(
  map: EditionMap<V>,
  groups: [SeriesGroup],
  rows: [GroupTotals],
  number_of: fn(V) -> Int,
  edition: Text,
  at: Size,
) {
  require map.is_complete(edition), map.history.is_divided_among(edition, groups, at)
  require rows.map(row => row.group) == groups
  require every row in rows { map.are_totals_of(row.group, row.totals, number_of) }
  claim map.adds_up(edition, rows, at, number_of)

  prove every index, row in rows {
    row.group.editions.get(at)?.edition == edition
      and row.totals.get(at) is some(:sum(sum))
      and sum == map.sum_of(edition, codes_at(row.group.editions, at), number_of)
  } by {
    prove row.group == groups[index]
    counted_codes_have_a_total(map, row, number_of, at, edition)
  }

  pieces_add_up(
    groups.map(group => codes_at(group.editions, at)),
    map.history.listed_in(edition),
    code => map.number_at(edition, code, number_of),
  )
}

proof fn changes_are_comparable<V: Owned>(
  map: EditionMap<V>,
  row: GroupTotals,
  number_of: fn(V) -> Int,
  parcel: Parcel,
) {
  require map.are_totals_of(row.group, row.totals, number_of), row.has_due_changes()
  require every at in 0..row.group.steps.size { map.history.is_true_of(row.group, at, parcel) }
  claim map.compares_like_with_like(row, parcel)
}

proof fn counted_codes_have_a_total<V: Owned>(
  map: EditionMap<V>,
  row: GroupTotals,
  number_of: fn(V) -> Int,
  at: Size,
  edition: Text,
) {
  require map.are_totals_of(row.group, row.totals, number_of)
  require at < row.group.editions.size and row.group.editions[at].edition == edition
  require every code in codes_at(row.group.editions, at) { map.stored(edition, code) is not none }
  claim row.totals.get(at) is some(:sum(sum))
    and sum == map.sum_of(edition, codes_at(row.group.editions, at), number_of)
}

// If some pieces have each code as often as the whole does, their sums add up to its sum.
proof fn pieces_add_up(pieces: [List<Text>], whole: [Text], number_of: fn(Text) -> Int) {
  require every code: Text {
    pieces.sum(piece => piece.count_of(code)) == whole.count_of(code)
  }

  claim pieces.sum(piece => piece.sum(number_of)) == whole.sum(number_of)

  joined = pieces.flat_map(piece => piece)
  prove every code in joined + whole { joined.count_of(code) == whole.count_of(code) } by {
    count_in_pieces(pieces, code)
  }

  sum_by_pieces(joined, pieces, number_of)
  permutation_sum(joined, whole, number_of)
}

proof fn count_in_pieces(pieces: [List<Text>], code: Text) {
  claim pieces.flat_map(piece => piece).count_of(code) == pieces.sum(piece => piece.count_of(code))

  if pieces.size > 0 { count_in_pieces(pieces[..pieces.size - 1], code) }
}
