// What an author writes, and the declarations that it stands for.
import ./conditions { Condition, Screen, Width, both, holds }
import ./declarations { Declaration, Slot }
import ./layout {
  Align, BoxSizing, Display, FlexDirection, FlexWrap, Justify, Overflow, Position, Track,
  tracks_css,
}
import ./lengths { Amount, Distance, Extent, Fraction, Length, Offset, Thickness, number_css }
import ./longhands { Longhand }
import ./paint { Color, LineStyle, Shadow, shadows_css }
import ./raw_values { RawValue }
import ./typography {
  Cursor, FontStyle, FontWeight, Fonts, TextAlign, TextLine, TextTransform, TextWrap, WhiteSpace,
}

pub type Property =
  // Variants, whose properties only apply under a condition. They can be nested.
  | hover(List<Property>)
  | focus(List<Property>)
  | focus_visible(List<Property>)
  | active(List<Property>)
  | checked(List<Property>)
  | disabled(List<Property>)
  | dark(List<Property>)
  | light(List<Property>)
  | reduced_motion(List<Property>)
  | from_width(Width, List<Property>)
  | below_width(Width, List<Property>)
  // Spacing. The _x shorthands set the left and right, and the _y ones the top and bottom.
  | margin(Offset)
  | margin_x(Offset)
  | margin_y(Offset)
  | margin_top(Offset)
  | margin_right(Offset)
  | margin_bottom(Offset)
  | margin_left(Offset)
  | padding(Length)
  | padding_x(Length)
  | padding_y(Length)
  | padding_top(Length)
  | padding_right(Length)
  | padding_bottom(Length)
  | padding_left(Length)
  // Colors
  | color(Color)
  | background_color(Color)
  | opacity(Fraction)
  | box_shadow(List<Shadow>)
  // Borders and outlines. Here and below, none stands for CSS's `none`.
  | border(Thickness, LineStyle?, Color)
  | border_top(Thickness, LineStyle?, Color)
  | border_right(Thickness, LineStyle?, Color)
  | border_bottom(Thickness, LineStyle?, Color)
  | border_left(Thickness, LineStyle?, Color)
  | border_width(Thickness)
  | border_top_width(Thickness)
  | border_right_width(Thickness)
  | border_bottom_width(Thickness)
  | border_left_width(Thickness)
  | border_style(LineStyle?)
  | border_top_style(LineStyle?)
  | border_right_style(LineStyle?)
  | border_bottom_style(LineStyle?)
  | border_left_style(LineStyle?)
  | border_color(Color)
  | border_top_color(Color)
  | border_right_color(Color)
  | border_bottom_color(Color)
  | border_left_color(Color)
  | border_radius(Length)
  | border_top_left_radius(Length)
  | border_top_right_radius(Length)
  | border_bottom_right_radius(Length)
  | border_bottom_left_radius(Length)
  | outline(Thickness, LineStyle?, Color)
  | outline_width(Thickness)
  | outline_style(LineStyle?)
  | outline_color(Color)
  | outline_offset(Distance)
  // Boxes
  | display(Display?)
  | position(Position)
  | inset(Offset)
  | top(Offset)
  | right(Offset)
  | bottom(Offset)
  | left(Offset)
  | z_index(i32)
  | box_sizing(BoxSizing)
  | width(Extent)
  | height(Extent)
  | min_width(Extent)
  | min_height(Extent)
  | max_width(Length?)
  | max_height(Length?)
  | overflow(Overflow)
  | overflow_x(Overflow)
  | overflow_y(Overflow)
  // Flexbox and grid
  | flex(Amount, Amount, Extent)  // The grow, the shrink and the basis
  | flex_grow(Amount)
  | flex_shrink(Amount)
  | flex_basis(Extent)
  | flex_direction(FlexDirection)
  | flex_wrap(FlexWrap)
  | justify_content(Justify)
  | align_items(Align)
  | align_self(Align)
  | gap(Length)
  | row_gap(Length)
  | column_gap(Length)
  | grid_template_columns(List<Track>)
  | grid_template_rows(List<Track>)
  // Text and the pointer
  | font_family(Fonts)
  | font_size(Length)
  | font_weight(FontWeight)
  | font_style(FontStyle)
  | line_height(Amount)  // A multiple of the font size
  | letter_spacing(Distance)
  | text_align(TextAlign)
  | text_decoration_line(TextLine?)
  | text_transform(TextTransform?)
  | text_wrap(TextWrap)
  | white_space(WhiteSpace)
  | cursor(Cursor)
  // Any longhand, with a value that the types above can't express
  | raw(Longhand, RawValue)

const margins: List<Longhand> = [:margin_top, :margin_right, :margin_bottom, :margin_left]
const paddings: List<Longhand> = [:padding_top, :padding_right, :padding_bottom, :padding_left]

const corners: List<Longhand> = [
  :border_top_left_radius,
  :border_top_right_radius,
  :border_bottom_right_radius,
  :border_bottom_left_radius,
]

// The longhands of an outline, or of one side of a border.
data Line { width: Longhand, style: Longhand, color: Longhand }

const top_border = Line {
  width: :border_top_width,
  style: :border_top_style,
  color: :border_top_color,
}

const right_border = Line {
  width: :border_right_width,
  style: :border_right_style,
  color: :border_right_color,
}

const bottom_border = Line {
  width: :border_bottom_width,
  style: :border_bottom_style,
  color: :border_bottom_color,
}

const left_border = Line {
  width: :border_left_width,
  style: :border_left_style,
  color: :border_left_color,
}

const borders = [top_border, right_border, bottom_border, left_border]
const outline = Line { width: :outline_width, style: :outline_style, color: :outline_color }

// Splits every shorthand into its longhands, apart from white_space. That one can also be raw, and
// then may not be possible to split, so slot_values.stet splits typed and raw ones in one place.
// text_wrap is always typed, so it's split here like the rest.
pub fn expand(property: Property) -> List<Declaration> {
  // The text that's passed on is the text that `raw_values_stay_inside` is about.
  claim if property is :raw(longhand, value) {
    result.size == 1 and result[0].slot.longhand == longhand and result[0].value == value.trim()
  }

  match property {
    :hover(inner) => only_when(Condition { hover: true }, inner.flat_map(expand))
    :focus(inner) => only_when(Condition { focus: true }, inner.flat_map(expand))
    :focus_visible(inner) => only_when(Condition { focus_visible: true }, inner.flat_map(expand))
    :active(inner) => only_when(Condition { active: true }, inner.flat_map(expand))
    :checked(inner) => only_when(Condition { checked: true }, inner.flat_map(expand))
    :disabled(inner) => only_when(Condition { disabled: true }, inner.flat_map(expand))
    :dark(inner) => only_when(Condition { scheme: :dark }, inner.flat_map(expand))
    :light(inner) => only_when(Condition { scheme: :light }, inner.flat_map(expand))
    :reduced_motion(inner) => only_when(Condition { reduced_motion: true }, inner.flat_map(expand))
    :from_width(width, inner) => only_when(Condition { from_width: width }, inner.flat_map(expand))
    :below_width(width, inner) =>
      only_when(Condition { below_width: width }, inner.flat_map(expand))

    :margin(offset) => set(margins, offset.css())
    :margin_x(offset) => set([:margin_left, :margin_right], offset.css())
    :margin_y(offset) => set([:margin_top, :margin_bottom], offset.css())
    :margin_top(offset) => set([:margin_top], offset.css())
    :margin_right(offset) => set([:margin_right], offset.css())
    :margin_bottom(offset) => set([:margin_bottom], offset.css())
    :margin_left(offset) => set([:margin_left], offset.css())
    :padding(length) => set(paddings, length.css())
    :padding_x(length) => set([:padding_left, :padding_right], length.css())
    :padding_y(length) => set([:padding_top, :padding_bottom], length.css())
    :padding_top(length) => set([:padding_top], length.css())
    :padding_right(length) => set([:padding_right], length.css())
    :padding_bottom(length) => set([:padding_bottom], length.css())
    :padding_left(length) => set([:padding_left], length.css())

    :color(color) => set([:color], color.css())
    :background_color(color) => set([:background_color], color.css())
    :opacity(fraction) => set([:opacity], number_css(fraction))
    :box_shadow(shadows) => set([:box_shadow], shadows_css(shadows))

    :border(width, style, color) => borders.flat_map(side => set_line(side, width, style, color))
    :border_top(width, style, color) => set_line(top_border, width, style, color)
    :border_right(width, style, color) => set_line(right_border, width, style, color)
    :border_bottom(width, style, color) => set_line(bottom_border, width, style, color)
    :border_left(width, style, color) => set_line(left_border, width, style, color)
    :border_width(width) => set(borders.map(side => side.width), width.css())
    :border_top_width(width) => set([:border_top_width], width.css())
    :border_right_width(width) => set([:border_right_width], width.css())
    :border_bottom_width(width) => set([:border_bottom_width], width.css())
    :border_left_width(width) => set([:border_left_width], width.css())
    :border_style(style) => set(borders.map(side => side.style), keyword(style?.name))
    :border_top_style(style) => set([:border_top_style], keyword(style?.name))
    :border_right_style(style) => set([:border_right_style], keyword(style?.name))
    :border_bottom_style(style) => set([:border_bottom_style], keyword(style?.name))
    :border_left_style(style) => set([:border_left_style], keyword(style?.name))
    :border_color(color) => set(borders.map(side => side.color), color.css())
    :border_top_color(color) => set([:border_top_color], color.css())
    :border_right_color(color) => set([:border_right_color], color.css())
    :border_bottom_color(color) => set([:border_bottom_color], color.css())
    :border_left_color(color) => set([:border_left_color], color.css())
    :border_radius(length) => set(corners, length.css())
    :border_top_left_radius(length) => set([:border_top_left_radius], length.css())
    :border_top_right_radius(length) => set([:border_top_right_radius], length.css())
    :border_bottom_right_radius(length) => set([:border_bottom_right_radius], length.css())
    :border_bottom_left_radius(length) => set([:border_bottom_left_radius], length.css())
    :outline(width, style, color) => set_line(outline, width, style, color)
    :outline_width(width) => set([:outline_width], width.css())
    :outline_style(style) => set([:outline_style], keyword(style?.name))
    :outline_color(color) => set([:outline_color], color.css())
    :outline_offset(distance) => set([:outline_offset], distance.css())

    :display(display) => set([:display], keyword(display?.name))
    :position(position) => set([:position], keyword(position.name))
    :inset(offset) => set([:top, :right, :bottom, :left], offset.css())
    :top(offset) => set([:top], offset.css())
    :right(offset) => set([:right], offset.css())
    :bottom(offset) => set([:bottom], offset.css())
    :left(offset) => set([:left], offset.css())
    :z_index(level) => set([:z_index], "{level}")
    :box_sizing(sizing) => set([:box_sizing], keyword(sizing.name))
    :width(extent) => set([:width], extent.css())
    :height(extent) => set([:height], extent.css())
    :min_width(extent) => set([:min_width], extent.css())
    :min_height(extent) => set([:min_height], extent.css())
    :max_width(length) => set([:max_width], length?.css() else "none")
    :max_height(length) => set([:max_height], length?.css() else "none")
    :overflow(overflow) => set([:overflow_x, :overflow_y], keyword(overflow.name))
    :overflow_x(overflow) => set([:overflow_x], keyword(overflow.name))
    :overflow_y(overflow) => set([:overflow_y], keyword(overflow.name))

    :flex(grow, shrink, basis) => set([:flex_grow], number_css(grow))
      + set([:flex_shrink], number_css(shrink))
      + set([:flex_basis], basis.css())
    :flex_grow(share) => set([:flex_grow], number_css(share))
    :flex_shrink(share) => set([:flex_shrink], number_css(share))
    :flex_basis(extent) => set([:flex_basis], extent.css())
    :flex_direction(direction) => set([:flex_direction], keyword(direction.name))
    :flex_wrap(wrapping) => set([:flex_wrap], keyword(wrapping.name))
    :justify_content(justify) => set([:justify_content], keyword(justify.name))
    :align_items(align) => set([:align_items], keyword(align.name))
    :align_self(align) => set([:align_self], keyword(align.name))
    :gap(length) => set([:row_gap, :column_gap], length.css())
    :row_gap(length) => set([:row_gap], length.css())
    :column_gap(length) => set([:column_gap], length.css())
    :grid_template_columns(tracks) => set([:grid_template_columns], tracks_css(tracks))
    :grid_template_rows(tracks) => set([:grid_template_rows], tracks_css(tracks))

    :font_family(fonts) => set([:font_family], fonts.map(font => font.css()).join(", "))
    :font_size(length) => set([:font_size], length.css())
    :font_weight(weight) => set([:font_weight], "{weight}")
    :font_style(style) => set([:font_style], keyword(style.name))
    :line_height(multiple) => set([:line_height], number_css(multiple))
    :letter_spacing(distance) => set([:letter_spacing], distance.css())
    :text_align(align) => set([:text_align], keyword(align.name))
    :text_decoration_line(line) => set([:text_decoration_line], keyword(line?.name))
    :text_transform(transform) => set([:text_transform], keyword(transform?.name))
    :text_wrap(:wrap) => set_text_wrap("wrap", "auto")
    :text_wrap(:nowrap) => set_text_wrap("nowrap", "auto")
    :text_wrap(:balance) => set_text_wrap("wrap", "balance")
    :text_wrap(:pretty) => set_text_wrap("wrap", "pretty")
    :white_space(spacing) => set([:white_space], keyword(spacing.name))
    :cursor(cursor) => set([:cursor], keyword(cursor.name))

    :raw(longhand, value) => set([longhand], value.trim())
  }
}

fn set(longhands: [Longhand], value: Str) -> List<Declaration> {
  longhands.map(longhand => Declaration { slot: Slot { condition: Condition {}, longhand }, value })
}

fn set_line(line: Line, width: Thickness, style: LineStyle?, color: Color) -> List<Declaration> {
  set([line.width], width.css())
    + set([line.style], keyword(style?.name))
    + set([line.color], color.css())
}

fn set_text_wrap(mode: Str, style: Str) -> List<Declaration> {
  set([:text_wrap_mode], mode) + set([:text_wrap_style], style)
}

// Turns the name of a case, such as space_between, into its CSS keyword.
fn keyword(name: Str?) -> Text { (name else "none").replace("_", "-") }

// Nests declarations in a condition, and leaves out those that can then never apply. They aren't a
// mistake, since a list with variants of its own can be reused inside another.
fn only_when(outer: Condition, declarations: [Declaration]) -> List<Declaration> {
  claim every screen: Screen {
    applied(result, screen) == if holds(outer, screen) { applied(declarations, screen) } else { [] }
  }

  declarations.filter_map(inner => {
    condition = try both(outer, inner.slot.condition)
    Declaration { slot: Slot { condition, longhand: inner.slot.longhand }, value: inner.value }
  })
}

// What the declarations set on a screen, in their order.
spec fn applied(declarations: [Declaration], screen: Screen) -> [(Longhand, Text)] {
  last = declarations.last() else return []
  earlier = applied(declarations[..declarations.size - 1], screen)
  if holds(last.slot.condition, screen) {
    earlier + [(last.slot.longhand, last.value)]
  } else {
    earlier
  }
}
