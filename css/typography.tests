test quoted {
  "Open Sans"  => `"Open Sans"`
  ""           => `""`
  `a"}b\`      => `"a\22 \7d b\5c "`
  "</style>\n" => `"\3c \2f style\3e \a "`
  "明 1"       => `"\660e  1"`
}

test "no font name can end its string or a <style> element" (name: Text) {
  css = quoted(name)
  expect css.count(`"`) == 2 and css.ends_with(`"`) and not css.ends_with(`\"`)
  expect css.bytes.all(byte => ' ' <= byte <= '~' and byte != '<')
}

test "weights and font lists stop where CSS's do" {
  expect FontWeight.of(1) is not none and FontWeight.of(0) is none
  expect FontWeight.of(1000) is not none and FontWeight.of(1001) is none
  expect Fonts.of([:serif]) is not none and Fonts.of([]) is none
}

// Reads what's between a string's quotes. An escape is up to six hex digits and an optional space.
fn unescaped(css: Str) -> Text {
  (plain, some(escape)) = css.cut('\\') else return css
  digits = min(6, escape.skip(0, ascii_set("0123456789abcdefABCDEF")))
  code = escape[..digits].parse_digits(16) else panic("not an escape: {escape}")
  char = Char.of(u32(code)) else panic("not a character: {code}")
  "{plain}{char}{unescaped(escape[digits..].trim_prefix(" "))}"
}

test "a browser reads a font's name as it was given" (name: Text) {
  css = quoted(name)
  expect unescaped(css[1..css.size - 1]) == name
}
