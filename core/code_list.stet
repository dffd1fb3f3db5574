// Checks the codes that an edition's changes produce against the caller's own list of them.
import ./refusal { Refusal }

// Fails unless the list has just the codes that were produced, once each and in any order.
pub fn check_list(produced: Set<Text>, listed: [Text]) fails Refusal {
  claim succeeds
    == (listed.all_distinct(code => code)
      and every code: Text { listed.has(code) == produced.has(code) })
  claim if fails refusal { is_true_of_list(refusal, listed, code => produced.has(code)) }

  var seen = Set<Text>()
  for at, code in listed {
    invariant seen.keys() == listed[..at]

    if not seen.add(code) { fail :duplicate_code(code) }
  }

  only_produced = produced.keys().filter(code => not seen.has(code))
  only_listed = listed.filter(code => not produced.has(code))
  if not (only_produced.is_empty() and only_listed.is_empty()) {
    fail :list_mismatch(only_produced, only_listed)
  }
}

// Whether a refusal names a code that the list repeats, or else just the codes that don't match.
pub spec fn is_true_of_list(
  refusal: Refusal,
  listed: [Text],
  is_produced: fn(Text) -> Bool,
) -> Bool {
  match refusal {
    :duplicate_code(code) => listed.count_of(code) > 1
    :list_mismatch(only_produced, only_listed) => listed.all_distinct(code => code)
      and only_produced.size + only_listed.size > 0
      and every code: Text {
        only_produced.has(code) == (is_produced(code) and not listed.has(code))
          and only_listed.has(code) == (listed.has(code) and not is_produced(code))
      }
    else => false
  }
}
