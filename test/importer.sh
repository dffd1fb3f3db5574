#!/bin/sh
# Proves that a program which imports the package and makes every call can't panic.
#
# Most of slow/importer.sh's time goes to `stet add`, which proves the package's own `must not
# panic`. So this runs it on a copy without that line. The program has the same line, which covers
# all the code that it calls.
set -eu

package=$PWD
copy=$(mktemp -d)
trap 'rm -rf "$copy"' EXIT
cp -R core ./*.stet "$copy"
grep -vx 'must not panic' editions.stet > "$copy/editions.stet"
cd "$copy"
sh "$package/slow/importer.sh"
