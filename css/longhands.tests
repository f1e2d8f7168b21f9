// A browser drops a rule whose property it doesn't know. So these are spelled as in CSS's own index
// of properties, and a new one should be copied from there, and not from Longhand.
const css_names = """
  accent-color align-content align-items align-self appearance aspect-ratio backdrop-filter
  background-clip background-color background-image background-position background-repeat
  background-size border-bottom-color border-bottom-left-radius border-bottom-right-radius
  border-bottom-style border-bottom-width border-collapse border-left-color border-left-style
  border-left-width border-right-color border-right-style border-right-width border-spacing
  border-top-color border-top-left-radius border-top-right-radius border-top-style border-top-width
  bottom box-shadow box-sizing caret-color clear clip-path color color-scheme column-gap cursor
  display fill filter flex-basis flex-direction flex-grow flex-shrink flex-wrap float font-family
  font-size font-style font-weight grid-auto-columns grid-auto-flow grid-auto-rows grid-column-end
  grid-column-start grid-row-end grid-row-start grid-template-areas grid-template-columns
  grid-template-rows height justify-content justify-items justify-self left letter-spacing
  line-height list-style-position list-style-type margin-bottom margin-left margin-right margin-top
  max-height max-width min-height min-width object-fit object-position opacity order outline-color
  outline-offset outline-style outline-width overflow-wrap overflow-x overflow-y padding-bottom
  padding-left padding-right padding-top pointer-events position resize right row-gap stroke
  stroke-width table-layout text-align text-decoration-color text-decoration-line
  text-decoration-style text-decoration-thickness text-indent text-overflow text-shadow
  text-transform text-underline-offset text-wrap-mode text-wrap-style top transform transform-origin
  transition-delay transition-duration transition-property transition-timing-function user-select
  vertical-align visibility white-space white-space-collapse width word-break z-index
  """

test "each longhand is spelled as CSS spells it" {
  written = Set.of(Longhand.all.map(longhand => longhand.css()))
  known = Set.of(css_names.words().map(name => Text(name)))
  expect written.difference(known).keys() == []
  expect known.difference(written).keys() == []
}

test "no two longhands set the same thing" {
  var clashes = List<Text>()
  for at, first in Longhand.all {
    for second in Longhand.all[at + 1..] {
      if overlap(first.css(), second.css()) { clashes.push("{first.css()} and {second.css()}") }
    }
  }

  // The one shorthand meets just its two halves, and comes before them.
  expect clashes == ["white-space and white-space-collapse", "white-space and text-wrap-mode"]
}

// Says whether two of CSS's properties can set the same thing. It errs toward yes.
fn overlap(a: Str, b: Str) -> Bool {
  if is_open_ended(a) or is_open_ended(b) { return true }
  "{a} {other_parts(a)}".words().any(x => {
    "{b} {other_parts(b)}".words().any(y => x == y or is_named_after(x, y) or is_named_after(y, x))
  })
}

// `all` sets everything, and what a logical property sets depends on the page's direction.
fn is_open_ended(name: Str) -> Bool {
  name == "all"
    or name.split('-').any(word => word is "inline" | "block")
    or name.starts_with("border-start-")
    or name.starts_with("border-end-")
}

// CSS names most parts after their shorthand, so such a pair is taken to be one unless it's listed.
fn is_named_after(part: Str, whole: Str) -> Bool {
  part.starts_with("{whole}-")
    and (part, whole) is not ("transform-origin", "transform") | ("stroke-width", "stroke")
    and (part, whole) != ("color-scheme", "color")
}

// What a shorthand or an old name sets, where the names don't show it.
table other_parts(name: Str) -> Str {
  "border-width"      => "border-top-width border-right-width border-bottom-width border-left-width"
  "border-style"      => "border-top-style border-right-style border-bottom-style border-left-style"
  "border-color"      => "border-top-color border-right-color border-bottom-color border-left-color"
  "border-radius"     => "border-top-left border-top-right border-bottom-right border-bottom-left"
  "columns"           => "column-width column-count"
  "flex-flow"         => "flex-direction flex-wrap"
  "font"              => "line-height"
  "font-stretch"      => "font-width"
  "gap" or "grid-gap" => "row-gap column-gap"
  "grid-area"         => "grid-row grid-column"
  "grid-column-gap"   => "column-gap"
  "grid-row-gap"      => "row-gap"
  "inset"             => "top right bottom left"
  "page-break-after"  => "break-after"
  "page-break-before" => "break-before"
  "page-break-inside" => "break-inside"
  "place-content"     => "align-content justify-content"
  "place-items"       => "align-items justify-items"
  "place-self"        => "align-self justify-self"
  "vertical-align"    => "alignment-baseline baseline-shift baseline-source"
  "white-space"       => "text-wrap-mode"
  "word-wrap"         => "overflow-wrap"
  else                => ""
}

test overlap {
  "text-decoration", "text-decoration-line" => true
  "grid-row-end", "grid-area"               => true
  "border-radius", "border-top-left-radius" => true
  "word-wrap", "overflow-wrap"              => true
  "text-wrap", "white-space"                => true
  "margin-inline-start", "margin-left"      => true
  "width", "min-width"                      => false
  "transform", "transform-origin"           => false
  "color", "color-scheme"                   => false
}
