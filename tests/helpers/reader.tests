// Reads a sheet's text as CSS Syntax Level 3 does, without calling the package. It pays no
// attention to lines, and it recovers from mistakes as a browser would. So a value that leaves its
// rule shows up as rules that are missing, extra or different.

// One declaration, with the selector and the @media query that it's under.
pub data Rule { media: Text, class: Text, states: List<Text>, property: Text, value: Text }

pub fn parse_sheet(css: Str, media: Str = "") -> List<Rule> {
  var rules = List<Rule>(), rest = css
  while cut_outside(rest, '{') is (prelude, some(opened)) {
    (body, after) = cut_outside(opened, '}')
    rest = after else ""
    if prelude.trim().strip_prefix("@media ") is some(query) {
      rules.append(parse_sheet(body, query))
    } else {
      rules.append(parse_rule(media, prelude.trim(), body))
    }
  }

  rules
}

fn parse_rule(media: Str, selector: Str, body: Str) -> List<Rule> {
  compound = selector.strip_prefix(".") else return []
  names = split_outside(compound, ':')
  if not is_identifier(names[0]) or not names[1..].all(is_pseudo_class) { return [] }

  var rules = List<Rule>()
  for declaration in split_outside(body, ';') {
    (property, some(value)) = declaration.cut(':') else continue
    rules.push(Rule {
      media,
      class: names[0],
      states: copy names[1..],
      property: property.trim(),
      value: value.trim(),
    })
  }

  rules
}

fn is_pseudo_class(text: Str) -> Bool {
  (name, inner) = pseudo_class_parts(text)
  is_identifier(name) and inner.all(is_pseudo_class)
}

// Takes "where(:hover:focus)" apart as "where", and "hover" and "focus". Anything else in the
// brackets stays in the name, which is then no identifier.
pub fn pseudo_class_parts(text: Str) -> (Text, List<Text>) {
  (name, some(rest)) = text.cut_text("(:") else return (text, [])
  inner = rest.strip_suffix(")") else return (text, [])
  (name, split_outside(inner, ':'))
}

fn is_identifier(name: Str) -> Bool {
  name.bytes.first() is some(first) and first.is_letter() and name.bytes.all(is_name_byte)
}

fn is_name_byte(byte: u8) -> Bool {
  byte.is_letter() or byte.is_digit() or byte is '-' | '_' or byte >= 0x80
}

// Splits at each mark that isn't in a string, a comment, a URL or brackets, and trims the parts.
pub fn split_outside(css: Str, mark: u8) -> List<Text> {
  (first, rest) = cut_outside(css, mark)
  var parts: List<Text> = [first.trim()]
  if rest is some(others) { parts.append(split_outside(others, mark)) }
  parts
}

fn cut_outside(css: Str, mark: u8) -> (Str, Str?) {
  at = find_outside(css.bytes, 0, mark)
  if at < css.size { (css[..at], some(css[at + 1..])) } else { (css, none) }
}

// This and the functions below return a position at or past the end if something is left open.
fn find_outside(css: [u8], start: Int, mark: u8) -> Int {
  var at = start
  while at < css.size and css[at] != mark { at = piece_end(css, at) }
  at
}

// A piece is a token, or a pair of brackets with all that's between them.
fn piece_end(css: [u8], at: Int) -> Int {
  match css[at] {
    '(' => find_outside(css, at + 1, ')') + 1
    '[' => find_outside(css, at + 1, ']') + 1
    '{' => find_outside(css, at + 1, '}') + 1
    '"' | '\'' => find_unescaped(css, at + 1, [css[at], '\n', '\r', 0x0c]) + 1
    '/' if css.get(at + 1) == '*' => at + 4 + (css[at + 2..].find_bytes("*/") else css.size)
    '\\' => at + 2
    byte if is_name_byte(byte) or byte is '#' | '@' => word_end(css, at)
    else => at + 1
  }
}

// A URL with no quotes is one token, which ends at the first `)`.
fn word_end(css: [u8], start: Int) -> Int {
  var at = start + 1
  while at < css.size and is_name_byte(css[at]) { at += 1 }
  if not css[start..at].equals_no_case_ascii("url") or css.get(at) != '(' { return at }
  if css[at + 1..].trim_start().first() is some('"' | '\'') { return at }
  find_unescaped(css, at, ")") + 1
}

fn find_unescaped(css: [u8], start: Int, stops: [u8]) -> Int {
  var at = start
  while at < css.size and not stops.has(css[at]) {
    at += if css[at] == '\\' { 2 } else { 1 }
  }

  at
}

// What's read from a sheet in which .a has this value, and is followed by the rule for .b.
fn read_with(value: Str) -> Text {
  rules = parse_sheet(".a \{ top: {value} }\n.b \{ left: 0 }\n")
  rules.map(rule => "{rule.class} {rule.property}").join(", ")
}

test read_with {
  `1px "};" url(};) [};] \}` => "a top, b left"
  "0; color: red"            => "a top, a color, b left"
  "0 } .c \{ color: red"     => "a top, c color, b left"
  "'\r} .c \{ color: red"    => "a top, c color, b left"
  "'\u{c}} .c \{ top: 0"     => "a top, c top, b left"
  "a \{"                     => "a top"
  "(]"                       => "a top"
  "/*"                       => "a top"
  `'a\'`                     => "a top"
  `URL(a")")`                => "a top"
  `my-url(a")")`             => "a top, b left"
}
