#!/bin/sh
# Runs small programs that would get a bad value into a sheet, and expects each to be refused.
set -eu
mkdir -p tmp
program=tmp/misuse.stet
trap 'rm -f "$program"' EXIT

run() {
  cat > "$program" <<END
import atomcss { Sheet, Style }

fn main() {
  var sheet = Sheet(), style = Style.of([])
  $1
  _ = sheet.register(style)
  Console.print(sheet.css())
}
END
  stet run "$program" 2>&1
}

refused() {
  if output=$(run "$1"); then
    echo "accepted: $1"
    exit 1
  fi

  case $output in
    *"$2"*) ;;
    *) echo "$1 wasn't refused with \"$2\", but with: $output"; exit 1 ;;
  esac
}

run 'style = Style.of([:padding(:px(1))])' | grep -q 'padding-top: 1px'

refused 'style = Style.of([:padding(:auto)])' 'error: unknown-member'
refused 'style = Style.of([:text_wrap(:stable)])' 'error: unknown-member'
refused 'style = Style.of([:padding(:px(-1))])' 'error: literal-range'
refused 'style = Style.of([:raw(:top, "0 }")])' 'error: literal-range'
refused 'style = Style.of([:raw(:top, "}".repeat(1 + Env.args().size))])' 'not a valid RawValue'

# A caller who could edit these could put any text in a rule.
refused 'style.values.clear()' 'error: private-field'
refused 'sheet.declarations.clear()' 'error: private-field'
