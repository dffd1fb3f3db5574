// Values that are stored under an edition and a code, and can be found from any other edition.

part proofs/totals

import ./fate { Fate }
import ./history { History, Match, Parcel, Unknown }
import ./refusal { Refusal }
import ./series { EditionCodes, SeriesGroup, codes_at, count_in }
import ./totals {
  GroupTotals, Overflow, Total, add_up, are_counted, exact_sum, find_changes, fits_int, is_total_of,
}
import ./trace { Relation }

// There's a Map of values for each edition, so a reused code never meets its earlier value.
pub type EditionMap<V: Owned> { pub readonly history: History, values: List<Map<Text, V>> }
  claim @values.size == @history.editions().size

// A stored value, where it's stored, and how that code is related to the one that was looked up.
pub data Entry<V: Owned> { edition: Text, code: Text, relation: Relation, value: V }

// Makes a map that has no values. It keeps its own copy of the history.
pub fn EditionMap.new(take history: History = History.new()) -> EditionMap<V> {
  claim identical(result.history, old history)
  claim every edition: Text, code: Text { result.stored(edition, code) is none }

  values = history.editions().map(_ => Map<Text, V>())
  EditionMap { history, values }
}

// Adds the next edition, as `History.add_edition` does. Stored values keep their keys.
pub fn EditionMap.add_edition(edit self, name: Str, codes: [Text], fates: [(Text, Fate)] = [])
    fails Refusal {
  claim succeeds == (old @history).accepts(name, codes, fates)
  claim if fails refusal { (old @history).is_reason(refusal, name, codes, fates) }
  claim if succeeds {
    @history.extends(old @history, name, codes, fates)
  } else {
    identical(self, old self)
  }

  claim every edition: Text, code: Text {
    identical(@stored(edition, code), (old self).stored(edition, code))
  }

  @history.add_edition(name, codes, fates)
  @values.push(Map())
}

// Adds the next edition, as `History.add_changes` does. Stored values keep their keys, so a code
// that carries on has no value in the new edition yet.
pub fn EditionMap.add_changes(
  edit self,
  name: Str,
  fates: [(Text, Fate)] = [],
  new_codes: [Text] = [],
  listed: [Text]? = none,
) fails Refusal {
  claim succeeds == (old @history).accepts_changes(name, fates, new_codes, listed)
  claim if fails refusal {
    (old @history).is_reason_for_changes(refusal, name, fates, new_codes, listed)
  }

  claim if succeeds {
    @history.extends_by_changes(old @history, name, fates, new_codes)
  } else {
    identical(self, old self)
  }

  claim every edition: Text, code: Text {
    identical(@stored(edition, code), (old self).stored(edition, code))
  }

  claim if succeeds and listed is some(codes) { @history.has_just(name, codes) }

  @history.add_changes(name, fates, new_codes, listed)
  @values.push(Map())
}

// Stores a value, and returns the one that it replaces.
pub fn EditionMap.put(edit self, edition: Str, code: Str, take value: V) -> ignorable V?
    fails Unknown {
  claim succeeds == @history.has_code(edition, code)
  claim if succeeds {
    identical(@stored(edition, code), some(old value))
  } else {
    identical(self, old self)
  }

  claim if succeeds { identical(result, (old self).stored(edition, code)) }
  claim @differs_only_at(old self, edition, code)

  at = @history.locate(edition, code)
  @values[at].put(code, value)
}

// Removes the value that's stored under this very edition and code, and returns it.
pub fn EditionMap.remove(edit self, edition: Str, code: Str) -> ignorable V? fails Unknown {
  claim succeeds == @history.has_code(edition, code)
  claim if succeeds { @stored(edition, code) is none } else { identical(self, old self) }
  claim if succeeds { identical(result, (old self).stored(edition, code)) }
  claim @differs_only_at(old self, edition, code)

  at = @history.locate(edition, code)
  @values[at].swap_remove(code)
}

// The value that's stored under this very edition and code.
pub fn EditionMap.get(self, edition: Str, code: Str) -> read V? fails Unknown {
  from self
  claim succeeds == @history.has_code(edition, code)
  claim if succeeds { identical(result, @stored(edition, code)) }

  @values[@history.locate(edition, code)].get(code)
}

// The entries of every edition that are related to a code, including its own. The oldest edition
// comes first, and each edition's codes are in the order that they were listed.
pub fn EditionMap.lookup<V: Owned + Copy>(self, edition: Str, code: Str) -> List<Entry<V>>
    fails Unknown {
  claim succeeds == @history.has_code(edition, code)
  claim if succeeds {
    every entry in result {
      @history.is_match(edition, code, entry.as_match())
        and identical(some(entry.value), @stored(entry.edition, entry.code))
    }
  }

  claim if succeeds {
    every found: Match {
      if @history.is_match(edition, code, found)
          and @stored(found.edition, found.code) is not none {
        any entry in result { entry.as_match() == found }
      }
    }
  }

  claim if succeeds { @history.is_in_order(result.map(entry => entry.as_match())) }

  // A value that was returned twice would be counted twice in a total.
  claim if succeeds { result.all_distinct(entry => (entry.edition, entry.code)) }

  // A code may lead to very many others, so it's only followed toward an edition that has values.
  claim before History.traces(_, origin, _, end) {
    end == origin or (@values.get(end) is some(values) and not values.is_empty())
  }

  start = @history.locate(edition, code)
  first = @values.find_where(values => not values.is_empty()) else start
  last = @values.find_last_where(values => not values.is_empty()) else start
  related = @history.related_between(edition, code, first, last)

  var entries = List<Entry<V>>()
  for at, found in related {
    invariant every done in related[..at] {
      @stored(done.edition, done.code) is none or any entry in entries { entry.as_match() == done }
    }

    invariant every entry in entries {
      every next in at..related.size { @history.comes_before(entry.as_match(), related[next]) }
    }

    value = @get(found.edition, found.code) else continue
    entries.push(Entry {
      edition: found.edition,
      code: found.code,
      relation: found.relation,
      value,
    })
  }

  entries
}

// The series of these editions, with each group's totals and the changes between them. `number_of`
// says which number to take from each value.
pub fn EditionMap.totals(self, editions: [Text], number_of: fn(V) -> Int) -> List<GroupTotals>
    fails Unknown | Overflow {
  claim succeeds
    == ((every edition in editions { @history.editions().has(edition) })
      and every group in @history.series(editions) { @figures_fit(group, number_of) })
  claim if succeeds { result.map(row => row.group) == @history.series(editions) }
  claim if succeeds {
    every row in result {
      @are_totals_of(row.group, row.totals, number_of) and row.has_due_changes()
    }
  }

  // No value is lost, or counted twice.
  claim if succeeds {
    every edition in editions {
      if @is_complete(edition) {
        any at: Size { @adds_up(edition, result, at, number_of) }
      }
    }
  }

  // A group that doesn't exist can't pass for one that held steady.
  claim if succeeds {
    every row in result { row.exists_across_changes() }
  }

  // No change comes from a border that moved, or from a code that wasn't counted.
  claim if succeeds {
    every parcel: Parcel {
      if @history.allows(parcel) {
        every row in result { @compares_like_with_like(row, parcel) }
      }
    }
  }

  groups = @history.series(editions)
  spec series = groups
  var rows = List<GroupTotals>()
  for group in take groups { rows.push(@total_group(group, number_of)) }

  prove every edition in editions {
    every at: Size {
      if @is_complete(edition) and @history.is_divided_among(edition, series, at) {
        @adds_up(edition, rows, at, number_of)
      }
    }
  } by {
    totals_add_up(self, series, rows, number_of, edition, at)
  }

  prove every parcel: Parcel {
    every at, row in rows {
      if @history.allows(parcel) { @compares_like_with_like(row, parcel) }
    }
  } by {
    prove row.group == series[at] and @history.are_true_of(series, parcel)
    changes_are_comparable(self, row, number_of, parcel)
  }

  rows
}

fn EditionMap.total_group(self, take group: SeriesGroup, number_of: fn(V) -> Int) -> GroupTotals
    fails Unknown | Overflow {
  spec is_sound = (old group).is_well_formed()
    and every members in (old group).editions { @history.position_of(members.edition) is not none }

  claim if is_sound { succeeds == @figures_fit(old group, number_of) }
  claim if succeeds {
    result.group == old group and @are_totals_of(result.group, result.totals, number_of)
  }

  claim if succeeds and is_sound { result.has_due_changes() }

  var totals = List<Total>()
  for members in group.editions {
    totals.push(add_up(members, @values_in(members.edition), number_of))
  }

  changes = find_changes(group, totals)
  GroupTotals { group, totals, changes }
}

fn EditionMap.values_in(self, edition: Str) -> read Map<Text, V> fails Unknown {
  from self
  claim succeeds == @history.editions().has(edition)
  claim if succeeds { identical(some(result), @values_of(edition)) }
  claim if succeeds {
    every code: Text { identical(result.get(code), @stored(edition, code)) }
  }

  @values[@history.position(edition)]
}

pub spec fn EditionMap.stored(self, edition: Text, code: Text) -> V? {
  (try @values.get(try @history.position_of(edition))).get(code)
}

// Whether these are a group's totals, each of the values that are stored in that very edition.
spec fn EditionMap.are_totals_of(
  self,
  group: SeriesGroup,
  totals: [Total],
  number_of: fn(V) -> Int,
) -> Bool {
  totals.size == group.editions.size and every at, members in group.editions {
    @values_of(members.edition) is some(values)
      and is_total_of(totals[at], members.codes, values, number_of)
  }
}

// Whether each of a group's totals that's due fits in an Int, and so does each change.
spec fn EditionMap.figures_fit(self, group: SeriesGroup, number_of: fn(V) -> Int) -> Bool {
  (every members in group.editions {
    if @due_total(members, number_of) is some(total) { fits_int(total) }
  })
    and every at in 1..group.editions.size {
      if group.can_compare(at - 1)
          and @due_total(group.editions[at - 1], number_of) is some(before)
          and @due_total(group.editions[at], number_of) is some(after) {
        fits_int(after - before)
      }
    }
}

spec fn EditionMap.due_total(self, members: EditionCodes, number_of: fn(V) -> Int) -> Int? {
  values = try @values_of(members.edition)
  if are_counted(members.codes, values) {
    exact_sum(members.codes, values, number_of)
  } else {
    none
  }
}

spec fn EditionMap.is_complete(self, edition: Text) -> Bool {
  every code: Text {
    if @history.has_code(edition, code) { @stored(edition, code) is not none }
  }
}

// Whether each row has a total for this edition, at position `at`, and those add up to its whole
// total.
spec fn EditionMap.adds_up(
  self,
  edition: Text,
  rows: [GroupTotals],
  at: Int,
  number_of: fn(V) -> Int,
) -> Bool {
  (every row in rows {
    row.group.editions.get(at)?.edition == edition and row.totals.get(at) is some(:sum(_))
  }) and rows.sum(row => row.sum_at(at)) == @sum_of(edition, @history.listed_in(edition), number_of)
}

spec fn EditionMap.sum_of(self, edition: Text, codes: [Text], number_of: fn(V) -> Int) -> Int {
  codes.sum(code => @number_at(edition, code, number_of))
}

spec fn EditionMap.number_at(self, edition: Text, code: Text, number_of: fn(V) -> Int) -> Int {
  if @stored(edition, code) is some(value) { number_of(value) } else { 0 }
}

// Whether each of a row's changes has this parcel on both sides or on neither, and a value for
// every code.
spec fn EditionMap.compares_like_with_like(self, row: GroupTotals, parcel: Parcel) -> Bool {
  every at, change in row.changes {
    if change is not none {
      row.group.editions.get(at) is some(before)
        and row.group.editions.get(at + 1) is some(after)
        and @history.covers(before.edition, before.codes, parcel)
          == @history.covers(after.edition, after.codes, parcel)
        and (every code in before.codes { @stored(before.edition, code) is not none })
        and every code in after.codes { @stored(after.edition, code) is not none }
    }
  }
}

spec fn EditionMap.values_of(self, edition: Text) -> Map<Text, V>? {
  @values.get(try @history.position_of(edition))
}

// Whether the history, and the value under every other key, are as they were before.
spec fn EditionMap.differs_only_at(self, before: EditionMap<V>, edition: Text, code: Text) -> Bool {
  identical(@history, before.history) and every other_edition: Text, other_code: Text {
    (other_edition == edition and other_code == code)
      or identical(@stored(other_edition, other_code), before.stored(other_edition, other_code))
  }
}

spec fn Entry.as_match(self) -> Match {
  Match { edition: @edition, code: @code, relation: @relation }
}
