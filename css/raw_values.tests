import /tests/helpers/reader { parse_sheet }

test is_self_contained {
  "inherit"                           => true
  "calc(100% - var(--gap, 1px))"      => true
  "[full-start] 1fr [full-end]"       => true
  "url(/a/b.png), url( 'a (1).png' )" => true
  `url("data:image/png;base64,AA==")` => true
  `"it's é }"`                        => true

  ""                                  => false
  " "                                 => false
  "red; color: blue"                  => false
  "red } body \{ color: blue"         => false
  "a \{"                              => false
  "'a\rb'"                            => false
  "'a\u{c}b'"                         => false
  "red !important"                    => false
  "red /* a"                          => false
  "calc(1px"                          => false
  "([)]"                              => false
  `"a`                                => false
  "'a\nb'"                            => false
  `"</style>"`                        => false
  `red\`                              => false
  `URL(a")")`                         => false
  `url(url("a)"))`                    => false
  `url([]")")`                        => false
}

// The next two follow the rule in NOTES.md.
test "a string can hold any character but a control, a backslash, < or its own quote" {
  for quote in [`"`, "'"] {
    refused = every_character().filter(char => not is_self_contained("{quote}a{char}b{quote}"))
    expect Set.of(refused) == Set.of(controls() + [quote, "<", `\`])
  }
}

test "outside a string, what ends a declaration or opens a block is refused too" {
  refused = every_character().filter(char => not is_self_contained("a{char}b"))
  expect Set.of(refused) == Set.of(controls() + `!"'();<[\]{}`.chars.map(char => "{char}"))
}

fn every_character() -> List<Text> { List.filled_by(256, code => "{Char(u8(code))}") }
fn controls() -> List<Text> { every_character().filter(char => char < " ") }

// Says whether a browser finds just this value in its rule, and the next rule unharmed.
fn stays_in_its_rule(value: Str) -> Bool {
  rules = parse_sheet(".a \{ top: {value.trim()} }\n.b \{ left: 0 }\n")
  rules.map(rule => "{rule.class} {rule.property} {rule.value}")
    == ["a top {value.trim()}", "b left 0"]
}

fn check_endings(start: Str, pieces: [Str], pieces_left: Int) {
  if is_self_contained(start) { expect (start, stays_in_its_rule(start)) == (start, true) }
  if pieces_left == 0 { return }
  for piece in pieces { check_endings(start + piece, pieces, pieces_left - 1) }
}

test "no short value that's accepted leaves its rule" {
  check_endings("", ["url(", "(", ")", "[", "]", `"`, "'", "}", " ", "a"], 5)
  check_endings("", ["uRL(", ")", `"`, "\{", "}", ";", "/", "*", `\`, "\n", "\r", "\u{c}"], 4)
}
