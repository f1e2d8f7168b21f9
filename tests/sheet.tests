import atomcss { Condition, Property, RawValue, Sheet, Slot, Style }
import ./helpers/reader { parse_sheet }

test "elements share classes, and what was overridden gets no rule" {
  base = Style.of([:margin_y(:px(8))])
  var sheet = Sheet()
  first = sheet.register(Style.of([:margin_top(:px(1))]).then(base))
  second = sheet.register(base.then(Style.of([:margin_bottom(:auto)])))

  expect first == "s-margin_top-8px s-margin_bottom-8px"
  expect second == "s-margin_top-8px s-margin_bottom-auto"
  expect sheet.css() == """
    .s-margin_top-8px \{ margin-top: 8px }
    .s-margin_bottom-8px \{ margin-bottom: 8px }
    .s-margin_bottom-auto \{ margin-bottom: auto }

    """
}

test "the first example in README.md keeps its class list" {
  button = Style.of([
    :margin_y(:px(8)),
    :hover([:color(:hex(0x1d4ed8))]),
    :from_width(600, [:font_size(:rem(2))]),
  ])

  var sheet = Sheet()
  expect sheet.register(button.then(Style.of([:margin_top(:px(0))])))
    == "s-margin_top-0px s-margin_bottom-8px sw600-font_size-2rem sh-color-_231d4ed8"
}

test "a color gets one class however it's given, but a raw one is only trimmed" {
  reds: List<Property> = [
    :color(:hex(0xff0000)),
    :color(:rgb(255, 0, 0)),
    :color(:rgba(255, 0, 0, 1)),
    :raw(:color, " #ff0000 "),
  ]

  var sheet = Sheet()
  for red in reds {
    expect sheet.register(Style.of([red])) == "s-color-_23ff0000"
  }

  expect sheet.css() == ".s-color-_23ff0000 \{ color: #ff0000 }\n"

  expect sheet.register(Style.of([:raw(:color, "#FF0000")])) == "s-color-_23_46_460000"
  expect sheet.css() == """
    .s-color-_23_46_460000 \{ color: #FF0000 }
    .s-color-_23ff0000 \{ color: #ff0000 }

    """
}

test "an empty style has no classes and no rules" {
  var sheet = Sheet()
  expect sheet.register(Style.of([])) == ""
  expect sheet.css() == ""
}

test "rules come in order of precedence, whatever order they were written in" {
  top: List<Property> = [:margin_top(:px(1))]
  var sheet = Sheet()
  _ = sheet.register(Style.of([
    :focus([:hover(top)]),
    :focus(top),
    :from_width(600, [:hover(top)]),
    :hover(top),
    :from_width(1000, top),
    :from_width(600, [:below_width(1000, top), :margin_y(:px(1))]),
    :below_width(600, top),
    :below_width(1000, top),
    :margin_top(:px(1)),
  ]))

  expect sheet.css() == """
    .s-margin_top-1px \{ margin-top: 1px }
    @media (width < 1000px) \{
      .sb1000-margin_top-1px \{ margin-top: 1px }
    }
    @media (width < 600px) \{
      .sb600-margin_top-1px \{ margin-top: 1px }
    }
    @media (width >= 600px) \{
      .sw600-margin_top-1px \{ margin-top: 1px }
      .sw600-margin_bottom-1px \{ margin-bottom: 1px }
    }
    @media (width >= 600px) and (width < 1000px) \{
      .sw600b1000-margin_top-1px \{ margin-top: 1px }
    }
    @media (width >= 1000px) \{
      .sw1000-margin_top-1px \{ margin-top: 1px }
    }
    .sh-margin_top-1px:where(:hover:not(:disabled)) \{ margin-top: 1px }
    @media (width >= 600px) \{
      .shw600-margin_top-1px:where(:hover:not(:disabled)) \{ margin-top: 1px }
    }
    .sf-margin_top-1px:where(:focus) \{ margin-top: 1px }
    .shf-margin_top-1px:where(:hover:focus:not(:disabled)) \{ margin-top: 1px }

    """
}

test "the order of registration changes no class list and no sheet" (lists: List<List<Property>>) {
  components = lists.map(list => Style.of(list))
  var forward = Sheet(), backward = Sheet()
  classes = components.map(style => forward.register(style))
  expect components.reversed().map(style => backward.register(style)) == classes.reversed()
  expect forward.css() == backward.css()
}

test "merging sheets is the same as registering in one" (a: List<Property>, b: List<Property>) {
  var whole = Sheet(), first = Sheet(), second = Sheet()
  expect first.register(Style.of(a)) == whole.register(Style.of(a))
  expect second.register(Style.of(b)) == whole.register(Style.of(b))
  second.merge(first)
  expect second.css() == whole.css()
}

test "a copy of a sheet is separate until it's merged, and merging it again changes nothing" {
  var first = Sheet()
  _ = first.register(Style.of([:hover([:top(:auto)]), :left(:auto)]))
  var second = copy first
  _ = second.register(Style.of([:top(:auto)]))
  expect first.rules().size == 2

  first.merge(second)
  expect first.rules().map(rule => rule.slot) == [
    Slot { condition: Condition {}, longhand: :top },
    Slot { condition: Condition {}, longhand: :left },
    Slot { condition: Condition { hover: true }, longhand: :top },
  ]

  css = first.css()
  first.merge(second)
  expect first.css() == css
  first.merge(Sheet())
  expect first.css() == css
}

test "text from outside is tested before it becomes a value" {
  expect RawValue.of("red } body \{ display: none") is none

  image = RawValue.of(`url("a b.png")`) else panic("refused")
  var sheet = Sheet()
  class = sheet.register(Style.of([:raw(:background_image, image)]))
  expect sheet.css() == ".{class} \{ background-image: url(\"a b.png\") }\n"
}

test "a browser reads back each declaration of any style, and nothing else" (
  properties: List<Property>,
) {
  var sheet = Sheet()
  style = Style.of(properties)
  classes = sheet.register(style)
  rules = parse_sheet(sheet.css())
  expect rules.map(rule => rule.class).join(" ") == classes
  expect rules.map(rule => (rule.property, rule.value))
    == style.declarations().map(part => (part.slot.longhand.css(), part.value))
}
