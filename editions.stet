// A map over code lists whose codes are renamed, split and merged between editions.
// Start from EditionMap, or from History if you have no values to store.

pub module

must not panic

import ./core/edition_map
import ./core/fate
import ./core/groups
import ./core/history
import ./core/refusal
import ./core/series
import ./core/totals
import ./core/trace

pub type Coverage = groups.Coverage
pub type EditionCodes = series.EditionCodes
pub type EditionMap<V: Owned> = edition_map.EditionMap<V>
pub type Entry<V: Owned> = edition_map.Entry<V>
pub type Fate = fate.Fate
pub type Group = groups.Group
pub type GroupTotals = totals.GroupTotals
pub type History = history.History
pub type Match = history.Match
pub type Overflow = totals.Overflow
pub type Relation = trace.Relation
pub type Refusal = refusal.Refusal
pub type SeriesGroup = series.SeriesGroup
pub type Total = totals.Total
pub type Unknown = history.Unknown
