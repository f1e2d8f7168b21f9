fn margins(style: Style) -> Text {
  sides: List<Longhand> = [:margin_top, :margin_right, :margin_bottom, :margin_left]
  sides.map(side => Text(style.get(side) else "unset")).join(" ")
}

const all_sides = Style.of([:margin(:px(8))])
const top = Style.of([:margin_top(:px(1))])

test "a later part overrides one side of a shorthand" {
  expect margins(all_sides.then(top)) == "1px 8px 8px 8px"
}

test "a later shorthand overrides its part" { expect top.then(all_sides) == all_sides }

test "order decides within one style too" {
  expect margins(Style.of([:margin_left(:px(1)), :margin_x(:auto), :margin_right(:px(2))]))
    == "unset 2px unset auto"
}

test "a style that's combined again wins again" {
  expect Style.combine([top, all_sides, top]) == all_sides.then(top)
}

test "combining nothing sets nothing" {
  expect Longhand.all.all(longhand => Style.combine([]).get(longhand) is none)
}

test "combining styles is the same as writing their properties in a row" (
  lists: List<List<Property>>,
) {
  expect Style.combine(lists.map(list => Style.of(list))) == Style.of(lists.flat_map(list => list))
}
