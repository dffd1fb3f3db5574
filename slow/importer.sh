#!/bin/sh
# Adds the package to a new project whose program must not panic. An importer proves that for
# itself, so it can fail there even though the package's own proofs pass.
# test/importer.sh runs this too, without its slowest part.
set -eu

package=$PWD
project=$(mktemp -d)
trap 'rm -rf "$project"' EXIT
cd "$project"
stet new . tool empty
stet add "$package" local/editions

cat > src/main.stet <<'END'
must not panic

import local/editions { EditionMap, History }

data Census { people: Int, towns: List<Text> }

fn use_history(edit history: History, edition: Str, code: Str) {
  history.add_edition(edition, [code], [(code, :split([code]))])
  history.add_changes(code, [(code, :split([code]))], [edition])
  history.add_changes(code, listed: [edition, code])
  _ = history.editions()
  _ = history.codes(edition)
  _ = history.translate(edition, code, code)
  _ = history.related(edition, code)
  _ = history.comparable_groups(edition, code)
  _ = history.series([edition, code])
}

fn use_map<V: Owned + Copy>(
  history: History,
  edition: Str,
  code: Str,
  value: V,
  number_of: fn(V) -> Int,
) {
  var map = EditionMap<V>.new(history)
  map.add_edition(edition, [code])
  map.add_changes(code, [(code, :split([code]))], [edition])
  map.add_changes(code, listed: [edition, code])
  map.put(edition, code, value)
  _ = map.get(edition, code)
  _ = map.lookup(edition, code)
  _ = map.totals([edition, code], number_of)
  _ = map.remove(edition, code)
}

// Makes every call, with names that the prover knows nothing about. The package's own proofs are
// for Int values, so this tries others. Returning a failure from main prints it.
fn main() {
  edition = Env.get("EDITION") else ""
  code = Env.get("CODE") else ""
  var history = History.new()
  use_history(edit history, edition, code)
  use_map(history, edition, code, 1, number => number)
  use_map(history, edition, code, Text("one"), text => text.size)
  use_map(history, edition, code, Census { people: 1, towns: [] }, census => census.people)
}
END

stet prove --thorough
