import /tests/helpers/variant { Variant, sample_variants }

fn margins(style: Style) -> Text {
  sides: List<Longhand> = [:margin_top, :margin_right, :margin_bottom, :margin_left]
  sides.map(side => Text(style.get(side) else "unset")).join(" ")
}

const all_sides = Style.of([:margin(:px(8))])
const top = Style.of([:margin_top(:px(1))])

test "a later part overrides one side of a shorthand" {
  expect margins(all_sides.then(top)) == "1px 8px 8px 8px"
}

test "a later shorthand overrides its part" { expect top.then(all_sides) == all_sides }

test "order decides within one style too" {
  expect margins(Style.of([:margin_left(:px(1)), :margin_x(:auto), :margin_right(:px(2))]))
    == "unset 2px unset auto"
}

test "a style that's combined again wins again" {
  expect Style.combine([top, all_sides, top]) == all_sides.then(top)
}

test "combining nothing sets nothing" {
  expect Longhand.all.all(longhand => Style.combine([]).get(longhand) is none)
}

test "combining styles is the same as writing their properties in a row" (
  lists: List<List<Property>>,
) {
  expect Style.combine(lists.map(list => Style.of(list))) == Style.of(lists.flat_map(list => list))
}

test "a shorthand meets its part under a variant" {
  part = Style.of([:hover([:margin_top(:px(1))])])
  whole = Style.of([:hover([:margin(:px(8))])])
  expect part.then(whole) == whole
  expect whole.then(part).get(:margin_top, Condition { hover: true }) == "1px"
}

test "order decides within a variant's list too" {
  variant = each(sample_variants)
  style = Style.of([variant.around([:margin_left(:px(1)), :margin(:auto), :margin_right(:px(2))])])
  expect style.declarations().map(part => part.value).join(" ") == "auto 2px auto auto"
}

test "a variant around a list is the same as one around each of its properties" (
  variant: Variant,
  properties: List<Property>,
) {
  expect Style.of([variant.around(properties)])
    == Style.combine(properties.map(property => Style.of([variant.around([property])])))
}

test "a declaration doesn't override one under another condition" {
  style = Style.of([:hover([:margin_top(:px(1))])]).then(all_sides)
  expect style.get(:margin_top, Condition { hover: true }) == "1px"
  expect style.get(:margin_top) == "8px"
}

test "a condition is the same however it's nested" {
  inner: List<Property> = [:margin_top(:px(1))]
  expect Style.of([:hover([:from_width(600, inner)])])
    == Style.of([:from_width(600, [:hover(inner)])])
  expect Style.of([:hover([:focus([:hover(inner)])])]) == Style.of([:focus([:hover(inner)])])
  expect Style.of([:from_width(9, [:from_width(5, inner)])]) == Style.of([:from_width(9, inner)])
  expect Style.of([:below_width(5, [:below_width(9, inner)])]) == Style.of([:below_width(5, inner)])
  expect Style.of([:from_width(0, inner)]) == Style.of(inner)
}

test "a variant that no screen fits sets nothing" {
  inner: List<Property> = [:margin_top(:px(1))]
  expect Style.of([:from_width(600, [:below_width(600, inner)])]) == Style.of([])
  expect Style.of([:below_width(0, inner)]) == Style.of([])

  narrow = Style.of([:from_width(600, [:below_width(601, inner)])])
  expect narrow.get(:margin_top, Condition { from_width: 600, below_width: 601 }) == "1px"
}

test "shorthands that cross override only where they meet" {
  colors = Style.of([:border_color(:hex(0xff0000))])
  top_line = Style.of([:border_top(:px(2), :solid, :hex(0x0000ff))])
  expect colors.then(top_line).get(:border_top_color) == "#0000ff"
  expect colors.then(top_line).get(:border_left_color) == "#ff0000"
  expect top_line.then(colors).get(:border_top_color) == "#ff0000"
  expect top_line.then(colors).get(:border_top_width) == "2px"
}

test "a raw value is combined like a typed one" {
  raw = Style.of([:raw(:margin_top, "calc(1px + 1em)")])
  expect margins(all_sides.then(raw)) == "calc(1px + 1em) 8px 8px 8px"
  expect raw.then(all_sides) == all_sides
  expect Style.of([:raw(:margin_top, " 1px ")]) == top
}
