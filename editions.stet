// A map over code lists whose codes are renamed, split and merged between editions.

pub module

import ./core/fate
import ./core/history
import ./core/revision

pub type Fate = fate.Fate
pub type History = history.History
pub type Refusal = revision.Refusal
pub type Unknown = history.Unknown
