// A function that takes a closure is only proved for the calls that the package makes. This call
// has `totals` proved for any map of Ints and any names, whatever the demo and the tests pass it.
import ./editions { EditionMap, GroupTotals }

pub fn totals_of_ints(map: EditionMap<Int>, names: [Text]) -> List<GroupTotals> {
  map.totals(names, value => value)
}
