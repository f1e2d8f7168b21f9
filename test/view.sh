#!/bin/sh
# Makes a web page from the files in README.md, and checks its heading's classes and its sheet.
set -eu
package=$(pwd)
folder=$(mktemp -d)
trap 'rm -rf "$folder"' EXIT

stet new "$folder/page" web
cd "$folder/page"
stet add "$package" local/atomcss

mkdir tools
awk '/^```/ { file = sub(/^```stet file=/, "") ? $0 : ""; next } file { print > file }' \
  "$package/README.md"
stet run tools/sheet.stet > site/atoms.css
echo '@import "./atoms.css";' > site/style.css

cat > site/src/app.tests <<'END'
import test_tabs { css, open_tab }

test "the heading has both of its classes" with test_tabs {
  expect open_tab("/").attribute(css("h1"), "class") == "s-margin_top-1px s-margin_bottom-1px"
}
END
stet test

stet build
for side in top bottom; do
  grep -q "\.s-margin_$side-1px *{ *margin-$side: *1px *}" site/tmp/site/index.html || {
    echo "the page has no rule for its $side margin"
    exit 1
  }
done
