#!/bin/sh
# Follows README.md's example as a new user would, and checks that it prints the picture shown there.
set -eu

package=$PWD
folder=$(mktemp -d)
trap 'rm -rf "$folder"' EXIT

# Prints the README's nth fenced block in a language.
block() {
  awk -v fence='```'"$1" -v n="$2" '
    $0 == "```" { inside = 0 }
    inside { print }
    $0 == fence && ++seen == n { inside = 1 }
  ' "$package/README.md"
}

cd "$folder"
ln -s "$package" patchdraw
eval "$(block sh 1)"
block stet 1 > src/main.stet
eval "$(block sh 2)" > "$folder/printed"

test -s "$folder/printed"
block text 1 | diff - "$folder/printed"
