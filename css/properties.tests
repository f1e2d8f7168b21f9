import ./lengths { Number }
import ./typography { Font }

fn written(property: Property) -> Text {
  expand(property).map(part => "{part.slot.longhand.css()}: {part.value}").join("; ")
}

// Spacing
test written {
  :margin(:auto)          => "margin-top: auto; margin-right: auto; margin-bottom: auto; margin-left: auto"
  :margin_x(:px(1))       => "margin-left: 1px; margin-right: 1px"
  :margin_y(:px(1))       => "margin-top: 1px; margin-bottom: 1px"
  :margin_top(:px(-1))    => "margin-top: -1px"
  :margin_right(:px(1))   => "margin-right: 1px"
  :margin_bottom(:px(1))  => "margin-bottom: 1px"
  :margin_left(:px(1))    => "margin-left: 1px"
  :padding(:px(1))        => "padding-top: 1px; padding-right: 1px; padding-bottom: 1px; padding-left: 1px"
  :padding_x(:px(1))      => "padding-left: 1px; padding-right: 1px"
  :padding_y(:px(1))      => "padding-top: 1px; padding-bottom: 1px"
  :padding_top(:px(1))    => "padding-top: 1px"
  :padding_right(:px(1))  => "padding-right: 1px"
  :padding_bottom(:px(1)) => "padding-bottom: 1px"
  :padding_left(:px(1))   => "padding-left: 1px"
}

// Colors, borders and outlines
test written {
  :color(:hex(1))                     => "color: #000001"
  :background_color(:current)         => "background-color: currentcolor"
  :opacity(0.5)                       => "opacity: 0.5"
  :raw(:color_scheme, "light dark")   => "color-scheme: light dark"
  :box_shadow([])                     => "box-shadow: none"
  :border_top_width(:px(1))           => "border-top-width: 1px"
  :border_right_width(:px(1))         => "border-right-width: 1px"
  :border_bottom_width(:px(1))        => "border-bottom-width: 1px"
  :border_left_width(:px(1))          => "border-left-width: 1px"
  :border_top_style(:dashed)          => "border-top-style: dashed"
  :border_right_style(:dashed)        => "border-right-style: dashed"
  :border_bottom_style(:dashed)       => "border-bottom-style: dashed"
  :border_left_style(:dashed)         => "border-left-style: dashed"
  :border_top_color(:hex(1))          => "border-top-color: #000001"
  :border_right_color(:hex(1))        => "border-right-color: #000001"
  :border_bottom_color(:hex(1))       => "border-bottom-color: #000001"
  :border_left_color(:hex(1))         => "border-left-color: #000001"
  :border_top_left_radius(:px(1))     => "border-top-left-radius: 1px"
  :border_top_right_radius(:px(1))    => "border-top-right-radius: 1px"
  :border_bottom_right_radius(:px(1)) => "border-bottom-right-radius: 1px"
  :border_bottom_left_radius(:px(1))  => "border-bottom-left-radius: 1px"
  :outline_width(:px(1))              => "outline-width: 1px"
  :outline_style(none)                => "outline-style: none"
  :outline_color(:hex(1))             => "outline-color: #000001"
  :outline_offset(:px(-1))            => "outline-offset: -1px"
}

fn is_short_for(shorthand: Property, parts: [Property]) -> Bool {
  Set.of(expand(shorthand)) == Set.of(parts.flat_map(expand))
}

test "a line's shorthands set exactly their parts" (
  w: Thickness,
  s: LineStyle?,
  c: Color,
  r: Length,
) {
  expect is_short_for(:border(w, s, c), [:border_width(w), :border_style(s), :border_color(c)])
  expect is_short_for(:border_top(w, s, c), [
    :border_top_width(w),
    :border_top_style(s),
    :border_top_color(c),
  ])
  expect is_short_for(:border_right(w, s, c), [
    :border_right_width(w),
    :border_right_style(s),
    :border_right_color(c),
  ])
  expect is_short_for(:border_bottom(w, s, c), [
    :border_bottom_width(w),
    :border_bottom_style(s),
    :border_bottom_color(c),
  ])
  expect is_short_for(:border_left(w, s, c), [
    :border_left_width(w),
    :border_left_style(s),
    :border_left_color(c),
  ])
  expect is_short_for(:border_width(w), [
    :border_top_width(w),
    :border_right_width(w),
    :border_bottom_width(w),
    :border_left_width(w),
  ])
  expect is_short_for(:border_style(s), [
    :border_top_style(s),
    :border_right_style(s),
    :border_bottom_style(s),
    :border_left_style(s),
  ])
  expect is_short_for(:border_color(c), [
    :border_top_color(c),
    :border_right_color(c),
    :border_bottom_color(c),
    :border_left_color(c),
  ])
  expect is_short_for(:border_radius(r), [
    :border_top_left_radius(r),
    :border_top_right_radius(r),
    :border_bottom_right_radius(r),
    :border_bottom_left_radius(r),
  ])
  expect is_short_for(:outline(w, s, c), [:outline_width(w), :outline_style(s), :outline_color(c)])
}

// Boxes
test written {
  :display(:inline_flex)    => "display: inline-flex"
  :position(:sticky)        => "position: sticky"
  :top(:px(1))              => "top: 1px"
  :right(:px(1))            => "right: 1px"
  :bottom(:px(1))           => "bottom: 1px"
  :left(:px(1))             => "left: 1px"
  :z_index(-1)              => "z-index: -1"
  :box_sizing(:border_box)  => "box-sizing: border-box"
  :width(:fit_content)      => "width: fit-content"
  :height(:px(1))           => "height: 1px"
  :min_width(:min_content)  => "min-width: min-content"
  :min_height(:max_content) => "min-height: max-content"
  :max_width(:px(1))        => "max-width: 1px"
  :max_height(none)         => "max-height: none"
  :overflow_x(:clip)        => "overflow-x: clip"
  :overflow_y(:auto)        => "overflow-y: auto"
  :display(none)            => "display: none"
  :inset(:px(0))            => "top: 0px; right: 0px; bottom: 0px; left: 0px"
  :overflow(:hidden)        => "overflow-x: hidden; overflow-y: hidden"
}

// Flexbox and grid
test written {
  :flex_grow(2)                    => "flex-grow: 2"
  :flex_shrink(2)                  => "flex-shrink: 2"
  :flex_basis(:px(1))              => "flex-basis: 1px"
  :flex_direction(:row_reverse)    => "flex-direction: row-reverse"
  :flex_wrap(:wrap)                => "flex-wrap: wrap"
  :justify_content(:space_between) => "justify-content: space-between"
  :align_items(:center)            => "align-items: center"
  :align_self(:flex_end)           => "align-self: flex-end"
  :row_gap(:px(1))                 => "row-gap: 1px"
  :column_gap(:px(1))              => "column-gap: 1px"
  :grid_template_columns([:length(:px(9)), :fr(1.5), :auto]) => "grid-template-columns: 9px 1.5fr auto"
  :grid_template_rows([])          => "grid-template-rows: none"
  :flex(1, 0, :percent(0))         => "flex-grow: 1; flex-shrink: 0; flex-basis: 0%"
  :gap(:px(1))                     => "row-gap: 1px; column-gap: 1px"
}

// Text and the pointer
test written {
  :font_family([:serif, :sans_serif, :monospace, :cursive]) => "font-family: serif, sans-serif, monospace, cursive"
  :font_size(:px(1))                                        => "font-size: 1px"
  :font_weight(700)                                         => "font-weight: 700"
  :font_style(:italic)                                      => "font-style: italic"
  :line_height(1.5)                                         => "line-height: 1.5"
  :letter_spacing(:px(1))                                   => "letter-spacing: 1px"
  :text_align(:center)                                      => "text-align: center"
  :text_decoration_line(:line_through)                      => "text-decoration-line: line-through"
  :text_transform(:uppercase)                               => "text-transform: uppercase"
  :white_space(:pre_wrap)                                   => "white-space: pre-wrap"
  :cursor(:not_allowed)                                     => "cursor: not-allowed"
  :font_family([:named("serif"), :system_ui])               => `font-family: "serif", system-ui`
}

fn values(properties: [Property]) -> Text {
  properties.flat_map(expand).map(part => part.value).join(" ")
}

// A keyword comes from its case's name, so renaming or adding a case changes the CSS.
test "every keyword is spelled as CSS spells it" {
  expect values(LineStyle.all.map(style => :outline_style(style)))
    == "solid dashed dotted double groove ridge inset outset"
  expect values(Display.all.map(display => :display(display)))
    == "block inline inline-block flex inline-flex grid inline-grid flow-root contents list-item"
  expect values(Position.all.map(position => :position(position)))
    == "static relative absolute fixed sticky"
  expect values(BoxSizing.all.map(sizing => :box_sizing(sizing))) == "content-box border-box"
  expect values(Overflow.all.map(overflow => :overflow_x(overflow)))
    == "visible hidden clip scroll auto"
  expect values(FlexDirection.all.map(direction => :flex_direction(direction)))
    == "row row-reverse column column-reverse"
  expect values(FlexWrap.all.map(wrapping => :flex_wrap(wrapping))) == "nowrap wrap wrap-reverse"
  expect values(Justify.all.map(justify => :justify_content(justify)))
    == "normal start end flex-start flex-end center space-between space-around space-evenly"
  expect values(Align.all.map(align => :align_items(align)))
    == "normal start end flex-start flex-end center baseline stretch"
  expect values(FontStyle.all.map(style => :font_style(style))) == "normal italic oblique"
  expect values(TextAlign.all.map(align => :text_align(align)))
    == "start end left right center justify"
  expect values(TextLine.all.map(line => :text_decoration_line(line)))
    == "underline overline line-through"
  expect values(TextTransform.all.map(transform => :text_transform(transform)))
    == "uppercase lowercase capitalize"
  expect values(WhiteSpace.all.map(spacing => :white_space(spacing)))
    == "normal nowrap pre pre-wrap pre-line break-spaces"
  expect values(Cursor.all.map(cursor => :cursor(cursor)))
    == "auto default pointer text move grab grabbing wait help not-allowed"
}

test "none is CSS's none wherever it's allowed" {
  expect values([
    :border_top_style(none),
    :border_right_style(none),
    :border_bottom_style(none),
    :border_left_style(none),
    :max_width(none),
    :text_decoration_line(none),
    :text_transform(none),
  ]) == "none none none none none none none"
}

test "a width variant keeps its width, however large" (width: Width) {
  inner: List<Property> = [:top(:auto)]
  from = expand(:from_width(width, inner)).map(part => part.slot.condition)
  below = expand(:below_width(width, inner)).map(part => part.slot.condition)
  expect from == [Condition { from_width: width }]
  expect below == if width == 0 { [] } else { [Condition { below_width: width }] }
}

test "a whole number loses nothing when it's written" (level: i32, weight: FontWeight) {
  expect values([:z_index(level)]).to_int() == Int(level)
  expect values([:font_weight(weight)]).to_int() == Int(weight)
}

test "a list keeps all of its items, in order" (count: u8) {
  numbers = List.filled_by(Int(count) + 1, at => at)
  fonts = numbers.map(n => Font.named("F{n}"))
  tracks = numbers.map(n => Track.fr(Number(n)))
  shadows = numbers.map(n => Shadow { x: :px(Number(n)), color: :current })
  expect values([:font_family(fonts)]) == numbers.map(n => "\"F{n}\"").join(", ")
  expect values([:grid_template_rows(tracks)]) == numbers.map(n => "{n}fr").join(" ")
  expect values([:box_shadow(shadows)])
    == numbers.map(n => "{n}px 0px 0px 0px currentcolor").join(", ")
}
