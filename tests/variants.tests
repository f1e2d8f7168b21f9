// Worked examples of what a visitor sees, as the small browser reads it from the sheet's text.
import atomcss { Condition, Property, RawValue, Sheet, Style }
import ./helpers/browser { Screen }
import ./helpers/looks { look_of }

// These are raw, so that a test can read a color back by its name.
fn color(name: RawValue) -> Property { :raw(:color, name) }
fn background(name: RawValue) -> Property { :raw(:background_color, name) }

fn shows(style: Style, property: Str, screen: Screen) -> Text? {
  try look_of(style, screen).get(property)
}

const button = Style.of([
  background("white"),
  :hover([background("blue")]),
  :active([background("navy")]),
  :disabled([background("gray")]),
])

fn button_shows(screen: Screen) -> Text? { shows(button, "background-color", screen) }

test button_shows {
  Screen {}                              => "white"
  Screen { hover: true }                 => "blue"
  Screen { hover: true, active: true }   => "navy"
  Screen { disabled: true }              => "gray"
  Screen { disabled: true, hover: true } => "gray"
  Screen { disabled: true, hover: true, active: true } => "gray"
}

const checkbox = Style.of([
  color("black"),
  :checked([color("green")]),
  :hover([color("red")]),
  :active([:opacity(0.5)]),
])

test "hover beats checked" {
  expect shows(checkbox, "color", Screen { checked: true }) == "green"
  expect shows(checkbox, "color", Screen { checked: true, hover: true }) == "red"
}

test "hover and active don't apply to a disabled element that has no disabled variant" {
  screen = Screen { checked: true, disabled: true, hover: true, active: true }
  expect shows(checkbox, "color", screen) == "green"
  expect shows(checkbox, "opacity", screen) is none
}

test "a link keeps its hover and active looks" {
  expect shows(checkbox, "color", Screen { is_control: false, hover: true }) == "red"
  expect shows(checkbox, "opacity", Screen { is_control: false, active: true }) == "0.5"
}

test "active alone beats hover and focus together" {
  style = Style.of([:active([color("navy")]), :hover([:focus([color("red")])])])
  expect shows(style, "color", Screen { hover: true, focus: true, active: true }) == "navy"
}

const ring = Style.of([:focus_visible([:raw(:outline_color, "green")])])
  .then(Style.of([:hover([:focus([:raw(:outline_color, "red")])])]))

test "focus visible beats hover and focus together" {
  screen = Screen { hover: true, focus: true }
  expect shows(ring, "outline-color", Screen { ..screen, focus_visible: true }) == "green"
  expect shows(ring, "outline-color", screen) == "red"
}

const all_sides = Style.of([:focus([:focus_visible([:margin(:px(1))])])])
const top = Style.of([:focus_visible([:margin_top(:px(2))])])

test "focus visible is the same condition with or without focus" {
  var sheet = Sheet()
  classes = sheet.register(all_sides.then(top)).words().map(class => Text(class))
  expect classes.size == 4
  expect classes.has(sheet.register(top))
  expect look_of(all_sides.then(top), Screen { focus: true, focus_visible: true }) == Map.of_pairs([
    ("margin-top", "2px"),
    ("margin-right", "1px"),
    ("margin-bottom", "1px"),
    ("margin-left", "1px"),
  ])

  expect sheet.register(top.then(all_sides)) == sheet.register(all_sides)
}

test "a lookup finds focus visible whether or not it names focus" {
  style = all_sides.then(top)
  expect style.get(:margin_top, Condition { focus_visible: true }) == "2px"
  expect style.get(:margin_top, Condition { focus: true, focus_visible: true }) == "2px"
  expect style.get(:margin_top, Condition { focus: true }) is none
}

test "a listed declaration names both focus visible and focus" {
  expect top.declarations().map(part => part.slot.condition)
    == [Condition { focus: true, focus_visible: true }]
}

const impossible = Style.of([
  :light([:dark([color("red")])]),
  :disabled([:hover([color("red")])]),
  :active([:disabled([color("red")])]),
])

test "variants that never hold together make no class and no rule" {
  var sheet = Sheet()
  expect sheet.register(impossible) == ""
  expect sheet.css() == ""
}

const red = color("red")

const six_orders: List<Style> = [
  Style.of([:dark([:disabled([:from_width(600, [red])])])]),
  Style.of([:dark([:from_width(600, [:disabled([red])])])]),
  Style.of([:disabled([:dark([:from_width(600, [red])])])]),
  Style.of([:disabled([:from_width(600, [:dark([red])])])]),
  Style.of([:from_width(600, [:dark([:disabled([red])])])]),
  Style.of([:from_width(600, [:disabled([:dark([red])])])]),
]

test "three variants make one class and one rule, however they're nested" {
  var sheet = Sheet()
  for style in six_orders { expect sheet.register(style) == "sdkw600-color-red" }
  expect sheet.css() == """
    @media (width >= 600px) and (prefers-color-scheme: dark) \{
      .sdkw600-color-red:where(:disabled) \{ color: red }
    }

    """
}

test "a query tests the widths, then the scheme, and then motion" {
  style = Style.of([
    :reduced_motion([:below_width(900, [:hover([:light([:from_width(600, [:opacity(0.5)])])])])]),
  ])

  var sheet = Sheet()
  expect sheet.register(style) == "shlrw600b900-opacity-0_2e5"
  query = "(width >= 600px) and (width < 900px) and (prefers-color-scheme: light)"
    + " and (prefers-reduced-motion: reduce)"
  expect sheet.css() == """
    @media {query} \{
      .shlrw600b900-opacity-0_2e5:where(:hover:not(:disabled)) \{ opacity: 0.5 }
    }

    """
}

test "where widths overlap, from_width beats a later below_width" {
  style = Style.of([:from_width(400, [:display(:flex)])])
    .then(Style.of([:below_width(600, [:display(none)])]))
  var sheet = Sheet()
  expect sheet.register(style) == "sb600-display-none sw400-display-flex"
  expect shows(style, "display", Screen { width: 399 }) == "none"
  expect shows(style, "display", Screen { width: each(400, 599, 600) }) == "flex"
}

const panel = Style.of([
  :dark([background("black"), :raw(:color_scheme, "dark")]),
  background("white"),
  :from_width(600, [background("silver")]),
  :light([:hover([background("yellow")])]),
])

fn panel_shows(screen: Screen) -> Text? { shows(panel, "background-color", screen) }

test panel_shows {
  Screen { width: 599 }                          => "white"
  Screen { width: 600 }                          => "silver"
  Screen { width: 599, hover: true }             => "yellow"
  Screen { width: 600, hover: true }             => "yellow"
  Screen { dark: true, width: 599 }              => "black"
  Screen { dark: true, width: 600 }              => "black"
  Screen { dark: true, width: 599, hover: true } => "black"
  Screen { dark: true, width: 600, hover: true } => "black"
}

test "a raw color-scheme under dark shows only with the dark scheme" {
  expect shows(panel, "color-scheme", Screen { dark: true }) == "dark"
  expect shows(panel, "color-scheme", Screen {}) is none
}

const fade = Style.of([:reduced_motion([:raw(:transition_duration, "0s")])]).then(Style.of([
  :hover([:focus([:active([:from_width(600, [:raw(:transition_duration, "200ms")])])])]),
]))

test "reduced motion beats any condition without it" {
  screen = Screen { width: 800, hover: true, focus: true, active: true }
  expect shows(fade, "transition-duration", Screen { ..screen, reduced_motion: true }) == "0s"
  expect shows(fade, "transition-duration", screen) == "200ms"
}

test "a lookup tells the reader's preferences apart" {
  expect panel.get(:background_color, Condition { scheme: :dark }) == "black"
  expect panel.get(:background_color, Condition { scheme: :light }) is none
  expect panel.get(:background_color, Condition { scheme: :light, hover: true }) == "yellow"
  expect fade.get(:transition_duration, Condition { reduced_motion: true }) == "0s"
}

test "these styles give one sheet, whether they're registered in order, in reverse or merged" {
  styles = six_orders
    + [button, checkbox, ring, all_sides.then(top), top.then(all_sides), impossible, panel, fade]
  var forward = Sheet(), backward = Sheet(), merged = Sheet()
  for style in styles { _ = forward.register(style) }
  for style in reverse styles {
    var alone = Sheet()
    expect alone.register(style) == backward.register(style)
    merged.merge(alone)
  }

  expect backward.css() == forward.css()
  expect merged.css() == forward.css()
}
