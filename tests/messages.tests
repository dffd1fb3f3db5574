// The message of every failure.
import editions { Fate, Overflow, Refusal, Unknown }
import ./samples { starting_with }

test "a refusal names all the codes that have no fate" {
  refusal: Refusal = :unaccounted(["A", "B"])
  expect "{refusal}" == `these codes of the previous edition have no fate: "A", "B"`
}

test "each other refusal names its cause" {
  expect "{Refusal.duplicate_edition("1")}" == `there's already an edition named "1"`
  expect "{Refusal.duplicate_code("A")}" == `code "A" is listed twice`
  expect "{Refusal.unknown_source("A")}" == `code "A" has a fate, but isn't in the previous edition`
  expect "{Refusal.duplicate_fate("A")}" == `code "A" has more than one fate`
  expect "{Refusal.invalid_split("A")}" == `the split of code "A" has no parts, or names one twice`
  expect "{Refusal.unknown_target("X")}"
    == `a fate leads to code "X", which isn't in the new edition`
  expect "{Refusal.shared_continuation("X")}"
    == `code "X" continues one code, so no other can lead to it`
}

// The message that these changes get, after an edition that lists A and B.
fn message_for(fates: [(Text, Fate)], new_codes: [Text]) -> Text? {
  var history = starting_with("1", ["A", "B"])
  history.add_changes("2", fates, new_codes) catch refusal { return "{refusal}" }
  none
}

test "a refusal says to give a fate to a code that takes ground" {
  expect message_for([("B", :merged("A"))], [])
    == `a fate leads to code "A", which has no fate: give it one, such as merged into itself`
}

test "a refusal says how to reuse the spelling of a code that carries on" {
  expect message_for([], ["A"])
    == `code "A" carries on from the edition before: to reuse its spelling, give the old "A" a fate`
}

test "a refusal says that a code isn't new if a fate leads to it" {
  expect message_for([("A", :merged("N"))], ["N"]) == `code "N" isn't new, since a fate leads to it`
}

test "a mismatch's message has each kind of code that it found" {
  expect "{Refusal.list_mismatch(["M "], [])}"
    == `the changes don't match the list; produced but not listed: "M "`
  expect "{Refusal.list_mismatch([], ["X"])}"
    == `the changes don't match the list; listed but not produced: "X"`
  expect "{Refusal.list_mismatch(["B", "Q"], ["Y", "X"])}"
    == `the changes don't match the list; produced but not listed: "B", "Q"; `
      + `listed but not produced: "Y", "X"`
}

test "a failure names what's unknown" {
  expect "{Unknown.edition("1990")}" == `there's no edition named "1990"`
  expect "{Unknown.code("2000", "A")}" == `edition "2000" has no code "A"`
}

test "a stray space or an empty code shows in a message" {
  expect "{Unknown.code(" 2000", "")}" == `edition " 2000" has no code ""`
}

test "an overflow's message names the edition and the code" {
  expect "{Overflow.total("1", "A")}"
    == `the total of code "A"'s group in edition "1" won't fit in an Int`
  expect "{Overflow.change("2", "D")}"
    == `the change of code "D"'s group in edition "2" won't fit in an Int`
}

test "a double quote in a code isn't escaped" {
  var history = starting_with("1", [`5"`])
  expect history.add_edition("2", []) fails refusal
    and "{refusal}" == `these codes of the previous edition have no fate: "5""`
}
