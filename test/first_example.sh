#!/bin/sh
# Follows "Getting started" in README.md, and expects the output that it shows.
set -eu
package=$(pwd)
folder=$(mktemp -d)
trap 'rm -rf "$folder"' EXIT

# Prints README.md's first block in a language.
first_block() {
  awk -v fence="\`\`\`$1" 'inside && /^```/ { exit } inside; $0 == fence { inside = 1 }' \
    "$package/README.md"
}

cd "$folder"
ln -s "$package" atomcss
eval "$(first_block sh)"

first_block stet > src/main.stet
stet run > "$folder/printed"

# The sheet ends in a newline, and printing it adds another.
{ first_block text; echo; } | diff - "$folder/printed"
