// What a style says of white-space and its two halves, white-space-collapse and text-wrap-mode.
import atomcss { Condition, Declaration, Longhand, Property, RawValue, Sheet, Style }
import ./helpers/white_space_values { usual_name, usual_names }

// Makes a style in both ways, which have to agree.
fn style_of(properties: [Property]) -> Style {
  listed = Style.of(properties)
  expect Style.combine(properties.map(property => Style.of([property]))) == listed
  listed
}

fn whole(value: RawValue) -> Property { :raw(:white_space, value) }
fn collapse(value: RawValue) -> Property { :raw(:white_space_collapse, value) }
fn mode(value: RawValue) -> Property { :raw(:text_wrap_mode, value) }

fn lookup(properties: [Property]) -> Text? { try style_of(properties).get(:white_space) }

test lookup {
  [:white_space(:nowrap), :text_wrap(:balance)]      => "normal"
  [:white_space(:pre), :text_wrap(:wrap)]            => "pre-wrap"
  [:white_space(:pre), :text_wrap(:wrap), collapse("collapse")] => "normal"
  [:white_space(:pre_line), :text_wrap(:nowrap)]     => "preserve-breaks nowrap"
  [:white_space(:break_spaces), :text_wrap(:nowrap)] => "break-spaces nowrap"
  [collapse("preserve"), :text_wrap(:nowrap)]        => "pre"
  [collapse("Preserve"), mode("NOWRAP")]             => "pre"
  [collapse("nowrap"), mode("preserve")]             => none
  [:text_wrap(:nowrap)]                              => none
  [whole("PRE-WRAP")]                                => "pre-wrap"
  [whole("inherit")]                                 => "inherit"
  [collapse("INHERIT"), mode("inherit")]             => "inherit"
  [whole("inherit"), mode("unset")]                  => none
  [whole("var(--w)")]                                => "var(--w)"
  [whole("var(--W)")]                                => "var(--W)"
}

test "a white space that has no keyword left looks up as none, and its later half as itself" {
  style = style_of([whole(each<RawValue>("inherit", "var(--w)")), :text_wrap(:wrap)])
  expect style.get(:white_space) is none
  expect style.get(:text_wrap_mode) == "wrap"
}

test "a lookup of white space only sees the halves under its own condition" {
  style = style_of([:white_space(:pre), :hover([:text_wrap(:balance)])])
  expect style.get(:white_space) == "pre"
  expect style.get(:white_space, Condition { hover: true }) is none
}

test "a lookup of white space finds focus visible whether or not it names focus" {
  style = style_of([:focus_visible([:white_space(:pre)])])
  expect style.get(:white_space, Condition { focus_visible: true }) == "pre"
  expect style.get(:white_space, Condition { focus: true, focus_visible: true }) == "pre"
  expect style.get(:white_space, Condition { focus: true }) is none
  expect style.get(:white_space) is none
}

const variable = whole("var(--w)")

test "a later half gets its rule, even with the text of a whole white space" {
  style = style_of([variable, mode("var(--w)")])
  var sheet = Sheet()
  expect sheet.register(style) == "s-white_space-var_28--w_29 s-text_wrap_mode-var_28--w_29"
  expect sheet.css() == """
    .s-white_space-var_28--w_29 \{ white-space: var(--w) }
    .s-text_wrap_mode-var_28--w_29 \{ text-wrap-mode: var(--w) }

    """
  expect style.get(:white_space) is none

  reversed = style_of([mode("var(--w)"), variable])
  expect sheet.register(reversed) == "s-white_space-var_28--w_29"
  expect reversed != style
}

test "a whole white space and a later text wrap share their variant's block" {
  style = style_of([:from_width(600, [variable]), :from_width(600, [:text_wrap(:balance)])])
  var sheet = Sheet()
  expect sheet.register(style)
    == "sw600-white_space-var_28--w_29 sw600-text_wrap_mode-wrap sw600-text_wrap_style-balance"
  expect sheet.css() == """
    @media (width >= 600px) \{
      .sw600-white_space-var_28--w_29 \{ white-space: var(--w) }
      .sw600-text_wrap_mode-wrap \{ text-wrap-mode: wrap }
      .sw600-text_wrap_style-balance \{ text-wrap-style: balance }
    }

    """
  expect style.get(:white_space, Condition { from_width: 600 }) is none
  expect style.get(:white_space_collapse, Condition { from_width: 600 }) == "var(--w)"
}

test "two later halves leave nothing of a whole white space, even with its text" {
  style = style_of([variable, mode("var(--w)"), collapse("var(--w)")])
  var sheet = Sheet()
  expect sheet.register(style)
    == "s-white_space_collapse-var_28--w_29 s-text_wrap_mode-var_28--w_29"
  expect not sheet.css().contains("white-space:")
  expect style == style_of([collapse("var(--w)"), mode("var(--w)")])
}

test "styles with the same declarations are equal, whichever white space they began with" {
  style = style_of(
    each<List<Property>>(
      [:white_space(:normal), :text_wrap(:nowrap)],
      [:white_space(:nowrap), :text_wrap(:nowrap)],
      [:text_wrap(:nowrap), :white_space(:nowrap)],
    )
  )
  expect style == style_of([:white_space(:nowrap), :text_wrap(:nowrap)])
  expect style.get(:white_space) == "nowrap"
  expect style != style_of([:white_space(:nowrap)])
}

// Every short list of properties, against a model that follows CSS and README.md

// A declaration in handwritten CSS.
data Line { longhand: Longhand, value: Text }

// A property, and the line that it leaves for each longhand that it sets.
data Setting { property: Property, sets: List<(Longhand, Line)> }

fn own(longhand: Longhand, value: Str) -> (Longhand, Line) { (longhand, Line { longhand, value }) }

fn split(take property: Property, collapsing: Str, wrapping: Str) -> Setting {
  Setting {
    property,
    sets: [own(:white_space_collapse, collapsing), own(:text_wrap_mode, wrapping)],
  }
}

fn unsplit(value: RawValue) -> Setting {
  line = Line { longhand: :white_space, value }
  Setting { property: whole(value), sets: [(:white_space_collapse, line), (:text_wrap_mode, line)] }
}

fn half(longhand: Longhand, value: RawValue) -> Setting {
  Setting { property: :raw(longhand, value), sets: [own(longhand, value)] }
}

fn settings() -> List<Setting> {
  usual_names.map(name => split(whole(name.value), name.collapse, name.mode)) + [
    split(:white_space(:nowrap), "collapse", "nowrap"),
    split(whole("NOWRAP  preserve"), "preserve", "nowrap"),
    unsplit("var(--w)"),
    unsplit("preserve-spaces"),
    Setting {
      property: :text_wrap(:nowrap),
      sets: [own(:text_wrap_mode, "nowrap"), own(:text_wrap_style, "auto")],
    },
    Setting {
      property: :text_wrap(:balance),
      sets: [own(:text_wrap_mode, "wrap"), own(:text_wrap_style, "balance")],
    },
    half(:white_space_collapse, "collapse"),
    half(:white_space_collapse, "PRESERVE"),
    half(:white_space_collapse, "inherit"),
    half(:white_space_collapse, "nowrap"),
    half(:white_space_collapse, "var(--x)"),
    half(:white_space_collapse, "var(--w)"),
    half(:white_space_collapse, "preserve-spaces"),
    half(:text_wrap_mode, "Wrap"),
    half(:text_wrap_mode, "INHERIT"),
    half(:text_wrap_mode, "preserve"),
    half(:text_wrap_mode, "var(--x)"),
    half(:text_wrap_mode, "var(--w)"),
  ]
}

// A style, and the line that should be left for each longhand.
data Mix { style: Style, left: Map<Longhand, Line> }

fn mix(row: [Setting]) -> Mix {
  var left = Map<Longhand, Line>()
  for setting in row {
    for (longhand, line) in setting.sets { left[longhand] = line }
  }

  Mix { style: style_of(row.map(setting => setting.property)), left }
}

// Two settings are enough to leave any pair of halves, and a third overrides those in every way.
fn mixes() -> List<Mix> {
  all = settings()
  var found: List<Mix> = [mix([])]
  for first in all {
    found.push(mix([first]))
    for second in all {
      found.push(mix([first, second]))
      for third in all { found.push(mix([first, second, third])) }
    }
  }

  found
}

fn Mix.white_space(self) -> Text? {
  first = try @left.get(:white_space_collapse)
  second = try @left.get(:text_wrap_mode)
  if first.longhand == :white_space or second.longhand == :white_space {
    return if first == second { first.value } else { none }
  }

  usual_name(first.value, second.value)
}

test "every lookup describes what's left, however it was set" {
  for mixed in mixes() {
    expect mixed.style.get(:white_space) == mixed.white_space()
    for longhand in [Longhand.white_space_collapse, :text_wrap_mode, :text_wrap_style] {
      expect mixed.style.get(longhand) == mixed.left.get(longhand)?.value
    }
  }
}

test "a style declares just the lines that still set something, with a whole one first" {
  order: List<Longhand> = [:white_space, :white_space_collapse, :text_wrap_mode, :text_wrap_style]
  for mixed in mixes() {
    lines = mixed.left.values()
    expect mixed.style.declarations()
        .map(part => Line { longhand: part.slot.longhand, value: part.value })
      == order.filter_map(longhand => copy lines.first_where(line => line.longhand == longhand))
  }
}

test "two styles are equal just when they have the same declarations" {
  var firsts = Map<List<Declaration>, Style>()
  for mixed in mixes() {
    expect firsts.get_or_insert(mixed.style.declarations(), mixed.style) == mixed.style
  }

  styles = firsts.values()
  for at, style in styles { expect not styles[..at].has(style) }
}
