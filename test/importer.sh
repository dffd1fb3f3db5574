#!/bin/sh
# Adds the package to a new project whose program must not panic. An importer proves that for
# itself, so it can fail there even though the package's own proofs pass.
set -eu

package=$PWD
project=$(mktemp -d)
trap 'rm -rf "$project"' EXIT
cd "$project"
stet new . tool empty
stet add "$package" local/editions

cat > src/main.stet <<'END'
must not panic

import local/editions { History }

fn main() {
  var history = History.new()
  history.add_edition("1", ["A"])
  Console.print("{history.comparable_groups("1", "1").size}")
}
END

stet prove --thorough
