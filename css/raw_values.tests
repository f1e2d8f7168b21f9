test is_self_contained {
  "inherit"                           => true
  "calc(100% - var(--gap, 1px))"      => true
  "[full-start] 1fr [full-end]"       => true
  "url(/a/b.png), url( 'a (1).png' )" => true
  `url("data:image/png;base64,AA==")` => true
  `"it's é }"`                        => true

  ""                                  => false
  " "                                 => false
  "red; color: blue"                  => false
  "red } body \{ color: blue"         => false
  "red !important"                    => false
  "red /* a"                          => false
  "calc(1px"                          => false
  "([)]"                              => false
  `"a`                                => false
  "'a\nb'"                            => false
  `"</style>"`                        => false
  `red\`                              => false
  `URL(a")")`                         => false
  `url(url("a)"))`                    => false
}

// Reads a value as CSS Syntax Level 3 does, and says whether the rule's own `}` would then close
// it.
fn stays_in_its_rule(value: Str) -> Bool {
  var rest: [u8] = value.bytes, blocks = List<u8>(), word = List<u8>()
  while rest.first() is some(byte) {
    if rest.starts_with("/*") { return false }
    rest = rest[1..]
    is_url =
      byte == '(' and word == "url".bytes and rest.trim_start().first() is not some('"' | '\'')
    if byte.is_letter() { word.push(byte) } else { word.clear() }

    if is_url or byte is '"' | '\'' {
      rest = rest.cut(if is_url { ')' } else { byte }).1 else return false
    } else if byte is '(' | '[' {
      blocks.push(if byte == '(' { ')' } else { ']' })
    } else if blocks.last() == byte {
      _ = blocks.pop()
    } else if blocks.is_empty() and byte is ';' | '}' {
      return false
    }
  }

  blocks.is_empty()
}

fn check_endings(start: Str, pieces_left: Int) {
  if is_self_contained(start) { expect stays_in_its_rule(start) }
  if pieces_left == 0 { return }
  for piece in ["url(", "(", ")", "[", "]", `"`, "'", "}", " ", "a"] {
    check_endings(start + piece, pieces_left - 1)
  }
}

test "no short value that's accepted leaves its rule" { check_endings("", 5) }
