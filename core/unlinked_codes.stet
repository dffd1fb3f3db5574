// An edition's codes, in order and once each, before they're linked to the edition before.
import ./fate { Fates }
import ./refusal { Refusal }

// They're kept as the map that becomes a revision's `backward`, so that it's only built once.
pub type UnlinkedCodes { origins: Fates }
  claim every _, origin in @origins { origin is :ended }

pub fn UnlinkedCodes.new() -> UnlinkedCodes {
  claim result.in_order().is_empty()

  UnlinkedCodes { origins: Fates() }
}

// Takes a whole list, unless it repeats a code.
pub fn UnlinkedCodes.of(codes: [Text]) -> UnlinkedCodes fails Refusal {
  claim succeeds == codes.all_distinct(code => code)
  claim if fails refusal {
    refusal is :duplicate_code(code) and codes.count_of(code) > 1
  }

  claim if succeeds { result.in_order() == codes }

  var unlinked = UnlinkedCodes.new()
  for at, code in codes {
    invariant unlinked.in_order() == codes[..at]

    if not unlinked.add(code) { fail :duplicate_code(code) }
  }

  unlinked
}

// Returns false if the code is there already.
pub fn UnlinkedCodes.add(edit self, code: Text) -> ignorable Bool {
  claim result == not (old self).has(code)
  claim every other: Text { @has(other) == (other == code or (old self).has(other)) }

  end = @origins.size
  @origins.position_or_insert(code, :ended) == end
}

// Where each code came from, which so far is nowhere.
pub fn UnlinkedCodes.into_origins(take self) -> Fates { @origins }

pub spec fn UnlinkedCodes.has(self, code: Text) -> Bool { @origins.has(code) }

pub spec fn UnlinkedCodes.in_order(self) -> [Text] { @origins.keys() }
