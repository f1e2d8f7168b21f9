// Worked examples of what a visitor sees, as the small browser reads it from the sheet's text.
import atomcss { Property, RawValue, Sheet, Style }
import ./browser { Screen, shown }
import ./reader { parse_sheet }

// These are raw, so that a test can read a color back by its name.
fn color(name: RawValue) -> Property { :raw(:color, name) }
fn background(name: RawValue) -> Property { :raw(:background_color, name) }

fn shows(style: Style, property: Str, screen: Screen) -> Text? {
  var sheet = Sheet()
  classes = sheet.register(style)
  try shown(parse_sheet(sheet.css()), classes, screen).get(property)
}

const button = Style.of([
  background("white"),
  :hover([background("blue")]),
  :active([background("navy")]),
  :disabled([background("gray")]),
])

fn button_shows(screen: Screen) -> Text? { shows(button, "background-color", screen) }

test button_shows {
  Screen {}                              => "white"
  Screen { hover: true }                 => "blue"
  Screen { hover: true, active: true }   => "navy"
  Screen { disabled: true }              => "gray"
  Screen { disabled: true, hover: true } => "gray"
  Screen { disabled: true, hover: true, active: true } => "gray"
}

const checkbox = Style.of([
  color("black"),
  :checked([color("green")]),
  :hover([color("red")]),
  :active([:opacity(0.5)]),
])

test "hover beats checked" {
  expect shows(checkbox, "color", Screen { checked: true }) == "green"
  expect shows(checkbox, "color", Screen { checked: true, hover: true }) == "red"
}

test "hover and active don't apply to a disabled element that has no disabled variant" {
  screen = Screen { checked: true, disabled: true, hover: true, active: true }
  expect shows(checkbox, "color", screen) == "green"
  expect shows(checkbox, "opacity", screen) is none
}

test "a link keeps its hover and active looks" {
  expect shows(checkbox, "color", Screen { is_control: false, hover: true }) == "red"
  expect shows(checkbox, "opacity", Screen { is_control: false, active: true }) == "0.5"
}

test "active alone beats hover and focus together" {
  style = Style.of([:active([color("navy")]), :hover([:focus([color("red")])])])
  expect shows(style, "color", Screen { hover: true, focus: true, active: true }) == "navy"
}

const impossible =
  Style.of([:disabled([:hover([color("red")])]), :active([:disabled([color("red")])])])

test "variants that never hold together make no class and no rule" {
  var sheet = Sheet()
  expect sheet.register(impossible) == ""
  expect sheet.css() == ""
}
