// The successive editions of one code list.
import ./fate { Fate, Fates }
import ./groups { Group, Side, find_groups }
import ./revision { Refusal, Revision, accounts_for, fits }
import ./trace { Relation, Trace, follow }

// Each revision leads to the edition whose name has the same position. The first starts from an
// empty list of codes.
pub type History { names: Set<Text>, revisions: List<Revision> } where names.size == revisions.size
  // Every code of every edition but the latest is accounted for.
  claim every at in 1..@revisions.size {
    every code: Text {
      @revisions[at].forward.has(code) == @revisions[at - 1].backward.has(code)
    }
  }

// A code that's related to the one that was asked about.
pub data Match { edition: Text, code: Text, relation: Relation }

// A name that was never registered. It's a failure, so that a slip can't pass for an ended code.
pub type Unknown = edition(Text) | code(edition: Text, code: Text)

pub Unknown is Shown {
  fn text(self) -> Text {
    match self {
      :edition(name) => "there's no edition named {name}"
      :code(edition, code) => "edition {edition} has no code {code}"
    }
  }
}

pub fn History.new() -> History { History { names: Set(), revisions: [] } }

// Adds the next edition. `codes` is its whole list, and `fates` says what became of each code of
// the edition before, so the first edition has none. A listed code that no fate leads to is new.
pub fn History.add_edition(edit self, name: Str, codes: [Text], fates: [(Text, Fate)] = [])
    fails Refusal {
  spec count = old @revisions.size

  claim succeeds
    == (not (old @names).has(name)
      and accounts_for(fates, (old self).latest_codes())
      and fits(fates, codes))
  claim if fails { identical(self, old self) }
  claim if succeeds {
    @names.keys() == (old @names).keys() + [name] and identical(@revisions[..count], old @revisions)
  }

  claim if succeeds { @revisions[count].backward.keys() == codes }
  claim if succeeds {
    every (code, fate) in fates { @revisions[count].forward.get(code) == fate }
  }

  if @names.has(name) { fail :duplicate_edition(name) }
  revision = Revision.new(@latest_codes(), codes, fates)
  @names.add(name)
  @revisions.push(revision)
}

// The names of the editions, oldest first.
pub fn History.editions(self) -> List<Text> { @names.keys() }

// An edition's codes, in the order that they were listed.
pub fn History.codes(self, edition: Str) -> List<Text> fails Unknown {
  @revisions[@position(edition)].backward.keys()
}

// The codes of the edition `into` that are related to a code, in the order that they were listed.
// That edition may be earlier or later. There are none if the code's ground isn't covered there.
pub fn History.translate(self, edition: Str, code: Str, into: Str) -> List<Match> fails Unknown {
  start = @locate(edition, code)
  end = @position(into)
  route = @route(start, end)
  @matches(end, follow(route, code)[route.size])
}

// A code's translations into every edition, oldest first, including the code itself.
pub fn History.related(self, edition: Str, code: Str) -> List<Match> fails Unknown {
  start = @locate(edition, code)
  earlier = follow(@route(start, 0), code)
  later = follow(@route(start, @revisions.size - 1), code)

  var related = List<Match>()
  for at in 0..@revisions.size {
    related.append(@matches(at, if at < start { earlier[start - at] } else { later[at - start] }))
  }

  related
}

// Divides the codes of two editions into the smallest groups that keep related codes together.
// Either edition may be the earlier one. Groups are in the order of their first `from` code, and
// then come the `to` codes that are related to none, each on its own.
pub fn History.comparable_groups(self, from: Str, to: Str) -> List<Group> fails Unknown {
  start = @position(from)
  end = @position(to)
  find_groups(@side(start, end), @side(end, start))
}

// How many editions came before this one.
internal fn History.position(self, edition: Str) -> Int fails Unknown {
  @names.position(edition) else fail :edition(edition)
}

// The position of an edition that has to have this code.
internal fn History.locate(self, edition: Str, code: Str) -> Int fails Unknown {
  at = @position(edition)
  if not @revisions[at].backward.has(code) { fail :code(edition, code) }
  at
}

// The fates that lead from one edition to another, forward or backward in time.
fn History.route(self, start: Int, end: Int) -> List<read Fates> {
  var route = List<read Fates>()
  if start <= end {
    for at in start..end { route.push(@revisions[at + 1].forward) }
  } else {
    for at in reverse end..start { route.push(@revisions[at + 1].backward) }
  }

  route
}

fn History.side(self, start: Int, end: Int) -> Side {
  Side { codes: @revisions[start].codes(), route: @route(start, end) }
}

fn History.matches(self, at: Int, reached: Trace) -> List<Match> {
  listed = @revisions[at].backward
  codes = reached.codes.keys()
    .sorted_by(code => listed.position(code) else panic("a fate leads only to listed codes"))
  codes.map(code => Match { edition: @names.key_at(at), code, relation: reached.relation })
}

fn History.latest_codes(self) -> Set<Text> {
  claim every code: Text {
    result.has(code) == (@revisions.last() is some(newest) and newest.backward.has(code))
  }

  latest = @revisions.last() else return Set()
  latest.codes()
}
