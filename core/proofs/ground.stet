// What the marks mean for the ground itself. The other claims say that they follow from the fates.
// These say that a caller who trusts them never compares different ground, however it really moved.

part of history

// A piece of ground, as the code that covers it in each edition.
pub type Parcel = List<Text?>

// A group that isn't marked as lost keeps all its ground, and one that isn't marked as gained has
// no more. So one that's marked as the same has just the same ground on both sides.
pub proof fn coverage_is_true(history: History, from: Text, to: Text, parcel: Parcel) {
  require history.allows(parcel)
  claim if history.comparable_groups(from, to) returns groups {
    every group in groups {
      was_in = history.covers(from, group.from, parcel)
      is_in = history.covers(to, group.to, parcel)
      (if was_in and not is_in { group.coverage is :lost | :lost_and_gained })
        and if is_in and not was_in { group.coverage is :gained | :lost_and_gained }
    }
  }

  if history.position_of(from) is some(start) and history.position_of(to) is some(end) {
    parcel_arrives(history, parcel, start, end)
    parcel_arrives(history, parcel, end, start)
    parcel_links(history, parcel, start, end)
  }
}

// An exact match has just the same ground as the code that was asked about.
pub proof fn exact_is_same_ground(
  history: History,
  edition: Text,
  code: Text,
  found: Match,
  parcel: Parcel,
) {
  require history.allows(parcel), history.is_match(edition, code, found), found.relation is :exact
  claim history.covers(edition, [code], parcel)
    == history.covers(found.edition, [found.code], parcel)

  if history.position_of(edition) is some(start)
      and history.position_of(found.edition) is some(end) {
    parcel_continues(history, parcel, start, code, end)
  }
}

// Whether a parcel moved, ended and began only as the stated fates say that ground did.
pub spec fn History.allows(self, parcel: Parcel) -> Bool {
  parcel.size == @revisions.size
    and every at in 1..parcel.size { can_pass(@revisions[at].forward, parcel[at - 1], parcel[at]) }
}

spec fn can_pass(fates: Fates, before: Text?, after: Text?) -> Bool {
  match (before, after) {
    (some(code), some(target)) => links(fates, code, target)
    (some(code), none) => loses(fates, code)
    (none, some(target)) => gains(fates, target)
    (none, none) => true
  }
}

// Whether one of these codes of an edition covers a parcel.
pub spec fn History.covers(self, edition: Text, codes: [Text], parcel: Parcel) -> Bool {
  at = @position_of(edition) else return false
  at < parcel.size and parcel[at] is some(code) and codes.has(code)
}

// Whether, however the ground really moved, none leaves or joins a group in a step that isn't
// marked so.
spec fn History.are_true_of_all_ground(self, groups: [SeriesGroup]) -> Bool {
  every parcel: Parcel {
    if @allows(parcel) { @are_true_of(groups, parcel) }
  }
}

pub spec fn History.are_true_of(self, groups: [SeriesGroup], parcel: Parcel) -> Bool {
  every group in groups {
    every at in 0..group.steps.size { @is_true_of(group, at, parcel) }
  }
}

// Whether a step is marked as lost if this parcel left the group, and as gained if it joined.
pub spec fn History.is_true_of(self, group: SeriesGroup, at: Int, parcel: Parcel) -> Bool {
  if not (0 <= at < group.steps.size and at + 1 < group.editions.size) { return false }
  was_in = @covers(group.editions[at].edition, group.editions[at].codes, parcel)
  is_in = @covers(group.editions[at + 1].edition, group.editions[at + 1].codes, parcel)
  (if was_in and not is_in { group.steps[at] is :lost | :lost_and_gained })
    and if is_in and not was_in { group.steps[at] is :gained | :lost_and_gained }
}

// Whether a parcel has a code in two editions, and in all those between them.
spec fn lasts(parcel: Parcel, start: Int, end: Int) -> Bool {
  every at, code in parcel {
    if min(start, end) <= at <= max(start, end) { code is not none }
  }
}

proof fn parcel_arrives(history: History, parcel: Parcel, start: Int, end: Int) {
  require history.allows(parcel), 0 <= start < parcel.size, 0 <= end < parcel.size
  decreases (end - start).abs()
  claim if parcel[start] is some(code) and not history.loses_ground(start, code, end) {
    lasts(parcel, start, end)
  }

  if start < end { parcel_arrives(history, parcel, start + 1, end) }
  if start > end { parcel_arrives(history, parcel, start - 1, end) }
}

proof fn parcel_links(history: History, parcel: Parcel, start: Int, end: Int) {
  require history.allows(parcel), 0 <= start < parcel.size, 0 <= end < parcel.size
  decreases (end - start).abs()
  claim if lasts(parcel, start, end) {
    parcel[start] is some(code)
      and parcel[end] is some(other)
      and history.is_linked(start, code, end, other)
  }

  if start < end { parcel_links(history, parcel, start, end - 1) }
  if start > end { parcel_links(history, parcel, start, end + 1) }
}

proof fn parcel_continues(history: History, parcel: Parcel, start: Int, code: Text, end: Int) {
  require history.allows(parcel), 0 <= start < parcel.size, 0 <= end < parcel.size
  decreases (end - start).abs()
  claim every other: Text {
    if history.is_continued(start, code, end, other) {
      (parcel[start] == code) == (parcel[end] == other)
    }
  }

  if start < end { parcel_continues(history, parcel, start, code, end - 1) }
  if start > end { parcel_continues(history, parcel, start, code, end + 1) }
}

proof fn step_is_true(
  history: History,
  named: [Int],
  group: SeriesGroup,
  at: Size,
  parcel: Parcel,
) {
  require history.allows(parcel), history.are_in_order(named), history.spans(named, group)
  require history.has_right_steps(named, group), history.keeps_series_together(named, group)
  require at < group.steps.size
  claim history.is_true_of(group, at, parcel)

  (start, end) = (named[at], named[at + 1])
  parcel_arrives(history, parcel, start, end)
  parcel_arrives(history, parcel, end, start)
  parcel_links(history, parcel, start, end)
  if lasts(parcel, start, end) and parcel[start] is some(code) and parcel[end] is some(other) {
    prove history.are_linked(named, Place { at, code }, Place { at: at + 1, code: other })
    prove group.has(Place { at, code }) == group.has(Place { at: at + 1, code: other })
  }
}

proof fn series_is_true(history: History, named: [Int], groups: [SeriesGroup]) {
  require history.is_series_of(named, groups)
  claim history.are_true_of_all_ground(groups)

  prove every parcel: Parcel {
    if history.allows(parcel) { history.are_true_of(groups, parcel) }
  } by {
    prove every group in groups {
      every at in 0..group.steps.size { history.is_true_of(group, at, parcel) }
    } by {
      step_is_true(history, named, group, at, parcel)
    }
  }
}
