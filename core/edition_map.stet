// Values that are stored under an edition and a code, and can be found from any other edition.
import ./fate { Fate }
import ./history { History, Unknown }
import ./revision { Refusal }
import ./trace { Relation }

// There's a Map of values for each edition, so a reused code never meets its earlier value.
pub type EditionMap<V: Owned> { pub readonly history: History, values: List<Map<Text, V>> }

// A stored value, where it's stored, and how that code is related to the one that was looked up.
pub data Entry<V: Owned> { edition: Text, code: Text, relation: Relation, value: V }

// Makes a map that has no values. It keeps its own copy of the history.
pub fn EditionMap.new(take history: History = History.new()) -> EditionMap<V> {
  values = history.editions().map(_ => Map<Text, V>())
  EditionMap { history, values }
}

// Adds the next edition, as `History.add_edition` does. Stored values keep their keys.
pub fn EditionMap.add_edition(edit self, name: Str, codes: [Text], fates: [(Text, Fate)] = [])
    fails Refusal {
  @history.add_edition(name, codes, fates)
  @values.push(Map())
}

// Stores a value, and returns the one that it replaces.
pub fn EditionMap.put(edit self, edition: Str, code: Str, take value: V) -> ignorable V?
    fails Unknown {
  at = @history.locate(edition, code)
  @values[at].put(code, value)
}

// Removes the value that's stored under this very edition and code, and returns it.
pub fn EditionMap.remove(edit self, edition: Str, code: Str) -> ignorable V? fails Unknown {
  at = @history.locate(edition, code)
  @values[at].swap_remove(code)
}

// The value that's stored under this very edition and code.
pub fn EditionMap.get(self, edition: Str, code: Str) -> read V? fails Unknown {
  from self

  @values[@history.locate(edition, code)].get(code)
}

// The entries of every edition that are related to a code, including its own. The oldest edition
// comes first, and each edition's codes are in the order that they were listed.
pub fn EditionMap.lookup<V: Owned + Copy>(self, edition: Str, code: Str) -> List<Entry<V>>
    fails Unknown {
  var entries = List<Entry<V>>()
  for found in @history.related(edition, code) {
    value = @get(found.edition, found.code) else continue
    entries.push(Entry {
      edition: found.edition,
      code: found.code,
      relation: found.relation,
      value,
    })
  }

  entries
}
