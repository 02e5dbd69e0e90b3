#!/bin/sh
# Adds the package to a new project, and releases and runs README.md's example there. A package can
# pass its own proofs and still be rejected in an importer's release.
set -eu
package=$PWD
folder=$(mktemp -d)
trap 'rm -rf "$folder"' EXIT

# The steps for restoring a backup that the tests try have to be README.md's own.
steps() { sed -n '/^data Kept /,/^  (history, settlement)$/p' "$1"; }
test -n "$(steps README.md)"
test "$(steps README.md)" = "$(steps tests/restoring.tests)"

stet new "$folder/shop" tool empty
cd "$folder/shop"
stet add "$package" acme/forget
awk '/^```/ { is_code = ($0 == "```stet"); next } is_code' "$package/README.md" > src/main.stet
stet accept
stet release

test "$(out/main)" = 'blanked [0], replaced [1]
[] 1200
R1 erased [2]: [event 3 is held for audit]
R1 erased [3]: done
store an anonymous payment of 300
rebuilt [6], changed ["shop"]
["cat@example.com"]
position -1 is outside the log
["dan@example.com", "ann@example.com"]'
