#!/bin/sh
# Adds the package to a new project, and checks that README.md's examples print there what it says.
set -eu
package=$PWD
readme=$package/README.md
folder=$(mktemp -d)
trap 'rm -rf "$folder"' EXIT

# The steps for restoring a backup that the tests try have to be README.md's own.
steps() { sed -n '/^data Kept /,/^  (history, settlement)$/p' "$1"; }
test -n "$(steps README.md)"
test "$(steps README.md)" = "$(steps tests/restoring.tests)"

# Prints README.md's first $2 blocks whose language is $1. A block with none is an example's output.
blocks() {
  awk -v language="$1" -v limit="$2" '
    /^```/ { is_open = !is_open; is_wanted = is_open && $0 == "```" language && count++ < limit; next }
    is_wanted' "$readme"
}

stet new "$folder/shop" tool empty
cd "$folder/shop"
stet add "$package" acme/forget

# The first example has to run by itself.
blocks stet 1 > src/main.stet
stet accept
stet run > "$folder/printed"
blocks '' 1 | diff - "$folder/printed"

# The others are added to it. They're released, since a package can pass its own proofs and still be
# rejected in an importer's release.
blocks stet 99 | sed 's/^fn main()/fn erase_customer()/' > src/main.stet
cat >> src/main.stet <<'STET'

fn main() {
  erase_customer()
  handle_request()
  correct_address()
  back_up_and_restore()
}
STET
stet accept
stet release
out/main > "$folder/printed"
blocks '' 99 | diff - "$folder/printed"
