// Lemmas that turn what `chain_groups` says of the steps' groups into claims about chains of fates.

part of history

// Whether these are the codes of the editions at these positions.
spec fn History.are_code_lists(self, named: [Int], code_lists: [EditionCodes]) -> Bool {
  code_lists.size == named.size and every at, position in named {
    0 <= position < @revisions.size
      and code_lists[at].edition == @names.key_at(position)
      and code_lists[at].codes == @revisions[position].codes()
  }
}

spec fn History.are_steps(self, named: [Int], steps: [Comparison]) -> Bool {
  steps.size == max(named.size - 1, 0)
    and every at, step in steps { @is_comparison(named[at], named[at + 1], step) }
}

// A chain of fates passes through every edition on its way.
proof fn linked_through(history: History, start: Int, middle: Int, end: Int) {
  require 0 <= start <= middle <= end < history.revisions.size
  claim every code: Text, other: Text {
    if history.is_linked(start, code, end, other) {
      any between: Text {
        history.is_linked(start, code, middle, between)
          and history.is_linked(middle, between, end, other)
      }
    }
  }

  if middle < end { linked_through(history, start, middle, end - 1) }
}

proof fn linked_are_listed(history: History, start: Int, end: Int) {
  require 0 <= start <= end < history.revisions.size
  claim every code: Text, other: Text {
    if history.is_linked(start, code, end, other) {
      history.revisions[start].has_code(code) == history.revisions[end].has_code(other)
    }
  }

  if start < end { linked_are_listed(history, start, end - 1) }
}

// Linked codes of neighboring editions share a comparable group, and so a group of the series.
proof fn neighbors_stay_together(
  history: History,
  named: [Int],
  code_lists: [EditionCodes],
  steps: [Comparison],
  group: SeriesGroup,
  first: Place,
  second: Place,
) {
  require history.are_in_order(named),
    history.are_code_lists(named, code_lists),
    history.are_steps(named, steps)
  require group.is_drawn_from(code_lists), group.follows_ties(code_lists, steps)
  require history.are_linked(named, first, second), second.at == first.at + 1
  claim group.has(first) == group.has(second)

  linked_are_listed(history, named[first.at], named[second.at])
  prove lists(code_lists, first) == lists(code_lists, second)
  prove history.is_comparison(named[first.at], named[second.at], steps[first.at])
  prove if lists(code_lists, first) { are_tied(steps, first, second) }
}

// A group that keeps neighbors together keeps any linked codes together, as far as the edition
// `last`.
proof fn chains_stay_together(
  history: History,
  named: [Int],
  group: SeriesGroup,
  first: Place,
  last: Int,
) {
  require history.are_in_order(named), 0 <= first.at <= last < named.size
  require every at in 1..named.size {
    every code: Text, other: Text {
      if history.is_linked(named[at - 1], code, named[at], other) {
        codes_at(group.editions, at - 1).has(code) == codes_at(group.editions, at).has(other)
      }
    }
  }

  claim every other: Text {
    if history.is_linked(named[first.at], first.code, named[last], other) {
      group.has(first) == codes_at(group.editions, last).has(other)
    }
  }

  if first.at < last {
    chains_stay_together(history, named, group, first, last - 1)
    linked_through(history, named[first.at], named[last - 1], named[last])
  }
}

proof fn links_stay_together(
  history: History,
  named: [Int],
  code_lists: [EditionCodes],
  steps: [Comparison],
  group: SeriesGroup,
) {
  require history.are_in_order(named),
    history.are_code_lists(named, code_lists),
    history.are_steps(named, steps)
  require group.is_drawn_from(code_lists), group.follows_ties(code_lists, steps)
  claim history.keeps_series_together(named, group)

  prove every at in 1..named.size {
    every code: Text, other: Text {
      if history.is_linked(named[at - 1], code, named[at], other) {
        codes_at(group.editions, at - 1).has(code) == codes_at(group.editions, at).has(other)
      }
    }
  } by {
    neighbors_stay_together(
      history,
      named,
      code_lists,
      steps,
      group,
      Place { at: at - 1, code },
      Place { at, code: other },
    )
  }

  prove every first: Place, second: Place {
    if history.are_linked(named, first, second) { group.has(first) == group.has(second) }
  } by {
    chains_stay_together(history, named, group, first, second.at)
  }
}

spec fn codes_in(part: [Place], at: Int) -> [Text] {
  claim result.size <= part.size
  claim every place: Place {
    if place.at == at { result.has(place.code) == part.has(place) }
  }

  part.filter(place => place.at == at).map(place => place.code)
}

// No comparable group could be smaller, so whatever keeps linked codes together keeps each one
// whole.
proof fn links_keep_groups_whole(
  history: History,
  named: [Int],
  step: Comparison,
  at: Size,
  part: List<Place>,
) {
  require at + 1 < named.size, history.is_comparison(named[at], named[at + 1], step)
  require history.keeps_links(named, part), part.size <= 1 << 48
  claim keeps_whole(part, step.groups, at)

  pair = Group { from: codes_in(part, at), to: codes_in(part, at + 1), coverage: :same }
  prove every code: Text, other: Text {
    if history.is_linked(named[at], code, named[at + 1], other) {
      pair.from.has(code) == pair.to.has(other)
    }
  } by {
    prove history.are_linked(named, Place { at, code }, Place { at: at + 1, code: other })
  }

  prove history.keeps_together(named[at], named[at + 1], pair)
}

proof fn steps_are_right(
  history: History,
  named: [Int],
  code_lists: [EditionCodes],
  steps: [Comparison],
  group: SeriesGroup,
) {
  require history.are_code_lists(named, code_lists), history.are_steps(named, steps)
  require group.is_drawn_from(code_lists), group.steps.size == steps.size
  require every at, step in steps { group.is_marked_by(at, step) }
  require any place: Place { group.has(place) }
  claim history.spans(named, group) and history.has_right_steps(named, group)

  prove every at, members in group.editions {
    every code in members.codes { history.revisions[named[at]].has_code(code) }
  } by {
    prove group.has(Place { at, code })
  }
}

proof fn chained_groups_are_series(
  history: History,
  named: [Int],
  code_lists: [EditionCodes],
  steps: [Comparison],
  groups: [SeriesGroup],
) {
  require history.are_in_order(named), history.are_code_lists(named, code_lists)
  require history.are_steps(named, steps), are_chained(groups, code_lists, steps)
  claim history.is_series_of(named, groups)

  prove every group in groups {
    history.spans(named, group) and history.has_right_steps(named, group)
  } by {
    steps_are_right(history, named, code_lists, steps, group)
  }

  prove every group in groups { history.keeps_series_together(named, group) } by {
    links_stay_together(history, named, code_lists, steps, group)
  }

  prove every part: List<Place> {
    if history.keeps_links(named, part) { keeps_ties(steps, part) }
  } by {
    prove every at, step in steps { keeps_whole(part, step.groups, at) } by {
      links_keep_groups_whole(history, named, step, at, part)
    }
  }
}

proof fn named_editions_are_divided(
  history: History,
  named: [Int],
  groups: [SeriesGroup],
  editions: [Text],
) {
  require history.is_series_of(named, groups), named.size <= 1 << 48
  require every edition in editions { history.position_of(edition) is some(at) and named.has(at) }
  claim history.are_divided_among(editions, groups)

  prove every edition in editions {
    every at, position in named {
      if history.position_of(edition) == position { history.is_divided_among(edition, groups, at) }
    }
  }
}
