// How lines break, as the small browser reads it from the sheet's text.
import atomcss { Property, RawValue, Sheet, Style, WhiteSpace }
import ./browser { Screen, longhands_of, shown }
import ./reader { parse_sheet }

fn look_of(style: Style, screen: Screen = Screen {}) -> Map<Text, Text> {
  var sheet = Sheet()
  classes = sheet.register(style)
  shown(parse_sheet(sheet.css()), classes, screen)
}

fn rules_of(properties: [Property]) -> Text {
  var sheet = Sheet()
  _ = sheet.register(Style.of(properties))
  parse_sheet(sheet.css()).map(rule => "{rule.property}: {rule.value}").join("; ")
}

const split_values: List<RawValue> = [
  "normal",
  "nowrap",
  "pre",
  "PRE-Wrap",
  "pre-line",
  "break-spaces",
  "collapse",
  "wrap",
  "preserve",
  "preserve-breaks",
  "preserve nowrap",
  "nowrap preserve",
  "break-spaces  nowrap",
  "inherit",
  "revert-layer",
]

// A browser ignores the last three.
const whole_values: List<RawValue> = [
  "var(--code)", "var(--poem)", "preserve-spaces", "pre nowrap", "wrap nowrap", "balance",
]

test "a typed white_space is written as its parts, and looks as white-space does" {
  spacing = each(WhiteSpace.all)
  keyword = spacing.name.replace("_", "-")
  style = Style.of([:white_space(spacing)])
  expect look_of(style) == Map.of_pairs(longhands_of("white-space", keyword))
  expect style.declarations().map(part => part.slot.longhand)
    == [:white_space_collapse, :text_wrap_mode]
  expect style.get(:white_space) == keyword
}

test "a raw white_space looks as white-space does, and is only whole if it can't be split" {
  value = each(split_values + whole_values)
  style = Style.of([:raw(:white_space, value)])
  expect look_of(style) == Map.of_pairs(longhands_of("white-space", value))
  expect style.declarations().map(part => part.slot.longhand.css()).join(" ")
    == if whole_values.has(value) { "white-space" } else { "white-space-collapse text-wrap-mode" }
  expect style.get(:white_space) == value
}

test "a later white_space leaves nothing of an earlier one" {
  earlier = Style.of([:raw(:white_space, each(split_values + whole_values))])
  later = Style.of([each<Property>(:white_space(:pre), :raw(:white_space, "var(--poem)"))])
  expect earlier.then(later) == later
}

const code: Property = :raw(:white_space, "var(--code)")
const wrapping: Property = :raw(:text_wrap_mode, "wrap")
const collapsing: Property = :raw(:white_space_collapse, "collapse")

test rules_of {
  [:white_space(:pre), wrapping] => "white-space-collapse: preserve; text-wrap-mode: wrap"
  [wrapping, :white_space(:pre)] => "white-space-collapse: preserve; text-wrap-mode: nowrap"
  [code, wrapping]               => "white-space: var(--code); text-wrap-mode: wrap"
  [code, collapsing]             => "white-space: var(--code); white-space-collapse: collapse"
  [wrapping, collapsing, code]   => "white-space: var(--code)"
  [code, wrapping, collapsing]   => "white-space-collapse: collapse; text-wrap-mode: wrap"
  [:hover([code]), wrapping]     => "text-wrap-mode: wrap; white-space: var(--code)"
}
