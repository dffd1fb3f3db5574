// The successive editions of one code list.
import ./fate { Fate }
import ./revision { Refusal, Revision }

// Each revision leads to the edition whose name has the same position. The first starts from an
// empty list of codes.
pub type History { names: Set<Text>, revisions: List<Revision> } where names.size == revisions.size

// A name that was never registered. It's a failure, so that a slip can't pass for an ended code.
pub type Unknown = edition(Text) | code(edition: Text, code: Text)

pub Unknown is Shown {
  fn text(self) -> Text {
    match self {
      :edition(name) => "there's no edition named {name}"
      :code(edition, code) => "edition {edition} has no code {code}"
    }
  }
}

pub fn History.new() -> History { History { names: Set(), revisions: [] } }

// Adds the next edition. `codes` is its whole list, and `fates` says what became of each code of
// the edition before, so the first edition has none. A listed code that no fate leads to is new.
pub fn History.add_edition(edit self, name: Str, codes: [Text], fates: [(Text, Fate)] = [])
    fails Refusal {
  if @names.has(name) { fail :duplicate_edition(name) }
  revision = Revision.new(@latest_codes(), codes, fates)
  @names.add(name)
  @revisions.push(revision)
}

// The names of the editions, oldest first.
pub fn History.editions(self) -> List<Text> { @names.keys() }

// An edition's codes, in the order that they were listed.
pub fn History.codes(self, edition: Str) -> List<Text> fails Unknown {
  @revisions[@position(edition)].backward.keys()
}

// How many editions came before this one.
pub fn History.position(self, edition: Str) -> Int fails Unknown {
  @names.position(edition) else fail :edition(edition)
}

fn History.latest_codes(self) -> Set<Text> {
  latest = @revisions.last() else return Set()
  Set.of(latest.backward.keys())
}
