// Writes out in full an edition that was given by its changes alone.
import ./fate { Fate }

// An edition's whole list of codes, and a fate for every code of the edition before.
pub data FullEdition { codes: List<Text>, fates: List<(Text, Fate)> }

// Continues each earlier code that has no fate as itself. Mistakes are kept, so that the edition is
// refused for them. For example, a code that's wrongly given as new ends up listed twice.
pub fn state_in_full(earlier: [Text], changed: [(Text, Fate)], new_codes: [Text]) -> FullEdition {
  sources = Set<Text>.of(changed.map(((source, _)) => source))
  unchanged = earlier.filter(code => not sources.has(code))
  targets = changed.flat_map(((_, fate)) => fate.targets())
  FullEdition {
    codes: Set.of(unchanged + targets).into_list() + new_codes,
    fates: unchanged.map(code => (code, Fate.continued(code))) + changed,
  }
}
