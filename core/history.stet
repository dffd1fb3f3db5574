// The successive editions of one code list. This file finds an edition or a code by its name, and
// history/ has a part for each of the other jobs.

part history/adding, history/chains, history/comparing, history/series, history/translating
part proofs/adding, proofs/chains, proofs/ground, proofs/series

import ./changes {
  are_all_codes, are_all_fates, are_consistent, are_new, carries_on, is_produced,
  is_true_of_changes, revise_by_changes,
}
import ./code_list { check_list, is_true_of_list }
import ./fate { Fate, Fates, continues, gains, links, loses }
import ./groups { Comparison, Group, Side, count_from, count_to, find_groups }
import ./partition { Place }
import ./quoting { quoted }
import ./refusal { Refusal }
import ./revision { Revision, accounts_for, fits, revise_in_full }
import ./route { can_follow, is_unbroken, loses_along, reaches }
import ./series {
  EditionCodes, SeriesGroup, are_chained, are_tied, chain_groups, codes_at, count_in, keeps_ties,
  keeps_whole, lists,
}
import ./trace { Relation, Trace, follow, is_step }
import ./counting { once_if }

// Each revision leads to the edition whose name has the same position. The first starts from an
// empty list of codes.
pub type History { names: Set<Text>, revisions: List<Revision> } where names.size == revisions.size
  // Every code of every edition but the latest is accounted for.
  claim every at in 1..@revisions.size {
    every code: Text {
      @revisions[at].forward.has(code) == @revisions[at - 1].has_code(code)
    }
  }

// A name that was never registered. It's a failure, so that a slip can't pass for an ended code.
pub type Unknown = edition(Text) | code(edition: Text, code: Text)

pub Unknown is Shown {
  fn text(self) -> Text {
    match self {
      :edition(name) => "there's no edition named {quoted(name)}"
      :code(edition, code) => "edition {quoted(edition)} has no code {quoted(code)}"
    }
  }
}

pub fn History.new() -> History {
  claim result.editions().is_empty()

  History { names: Set(), revisions: [] }
}

// The names of the editions, oldest first.
pub fn History.editions(self) -> List<Text> { @names.keys() }

// An edition's codes, in the order that they were listed.
pub fn History.codes(self, edition: Str) -> List<Text> fails Unknown {
  claim succeeds == @editions().has(edition)
  claim if succeeds {
    every code: Text { result.has(code) == @has_code(edition, code) }
  }

  @revisions[@position(edition)].codes()
}

// How many editions came before this one.
internal fn History.position(self, edition: Str) -> Int fails Unknown {
  claim succeeds == @names.has(edition)
  claim if succeeds {
    @position_of(edition) == result and 0 <= result < @editions().size
  }

  @names.position(edition) else fail :edition(edition)
}

// The position of an edition that has to have this code.
internal fn History.locate(self, edition: Str, code: Str) -> Int fails Unknown {
  at = @position(edition)
  if @revisions[at].position_of(code) is none { fail :code(edition, code) }
  at
}

pub spec fn History.has_code(self, edition: Text, code: Text) -> Bool {
  @names.position(edition) is some(at) and @revisions[at].has_code(code)
}

pub spec fn History.listed_in(self, edition: Text) -> [Text] {
  claim every code: Text { result.count_of(code) == once_if(@has_code(edition, code)) }

  at = @names.position(edition) else return []
  @revisions[at].codes()
}

pub spec fn History.position_of(self, edition: Text) -> Int? { @names.position(edition) }
