#!/bin/sh
# Runs the first example in README.md in a new program, and expects what README.md shows under it.
set -eu
package=$(pwd)
folder=$(mktemp -d)
trap 'rm -rf "$folder"' EXIT

# Prints README.md's first block in a language.
first_block() {
  awk -v fence="\`\`\`$1" 'inside && /^```/ { exit } inside; $0 == fence { inside = 1 }' \
    "$package/README.md"
}

stet new "$folder/hello" tool empty
cd "$folder/hello"
stet add "$package" local/atomcss

first_block stet > src/main.stet
stet run > "$folder/printed"

# The sheet ends in a newline, and printing it adds another.
{ first_block text; echo; } | diff - "$folder/printed"
