test quoted {
  "Open Sans"  => `"Open Sans"`
  ""           => `""`
  `a"}b\`      => `"a\22 \7d b\5c "`
  "</style>\n" => `"\3c \2f style\3e \a "`
  "明 1"       => `"\660e  1"`
}

test "no font name can end its string or a <style> element" (name: Text) {
  css = quoted(name)
  expect css.count(`"`) == 2 and css.ends_with(`"`) and not css.ends_with(`\"`)
  expect css.bytes.all(byte => ' ' <= byte <= '~' and byte != '<')
}
