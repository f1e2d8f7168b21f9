// What an author writes, and the longhands that it stands for.
import ./conditions { Condition, Width, both }
import ./declarations { Declaration, Slot }
import ./lengths { Length, Offset }
import ./longhands { Longhand }

pub type Property =
  // Variants, whose properties only apply under a condition. They can be nested.
  | hover(List<Property>)
  | focus(List<Property>)
  | from_width(Width, List<Property>)
  | below_width(Width, List<Property>)
  // Spacing. The _x shorthands set the left and right, and the _y ones the top and bottom.
  | margin(Offset)
  | margin_x(Offset)
  | margin_y(Offset)
  | margin_top(Offset)
  | margin_right(Offset)
  | margin_bottom(Offset)
  | margin_left(Offset)
  | padding(Length)
  | padding_x(Length)
  | padding_y(Length)
  | padding_top(Length)
  | padding_right(Length)
  | padding_bottom(Length)
  | padding_left(Length)

const margins: List<Longhand> = [:margin_top, :margin_right, :margin_bottom, :margin_left]
const paddings: List<Longhand> = [:padding_top, :padding_right, :padding_bottom, :padding_left]

pub fn expand(property: Property) -> List<Declaration> {
  match property {
    :hover(inner) => only_when(Condition { hover: true }, inner)
    :focus(inner) => only_when(Condition { focus: true }, inner)
    :from_width(width, inner) => only_when(Condition { from_width: width }, inner)
    :below_width(width, inner) => only_when(Condition { below_width: width }, inner)

    :margin(offset) => set(margins, offset.css())
    :margin_x(offset) => set([:margin_left, :margin_right], offset.css())
    :margin_y(offset) => set([:margin_top, :margin_bottom], offset.css())
    :margin_top(offset) => set([:margin_top], offset.css())
    :margin_right(offset) => set([:margin_right], offset.css())
    :margin_bottom(offset) => set([:margin_bottom], offset.css())
    :margin_left(offset) => set([:margin_left], offset.css())
    :padding(length) => set(paddings, length.css())
    :padding_x(length) => set([:padding_left, :padding_right], length.css())
    :padding_y(length) => set([:padding_top, :padding_bottom], length.css())
    :padding_top(length) => set([:padding_top], length.css())
    :padding_right(length) => set([:padding_right], length.css())
    :padding_bottom(length) => set([:padding_bottom], length.css())
    :padding_left(length) => set([:padding_left], length.css())
  }
}

fn set(longhands: [Longhand], value: Str) -> List<Declaration> {
  longhands.map(longhand => Declaration { slot: Slot { condition: Condition {}, longhand }, value })
}

// Leaves out what applies to no screen. That's not a mistake, since a list with width variants of
// its own can be reused inside another.
fn only_when(outer: Condition, properties: [Property]) -> List<Declaration> {
  properties.flat_map(expand).filter_map(inner => {
    condition = try both(outer, inner.slot.condition)
    Declaration { slot: Slot { condition, longhand: inner.slot.longhand }, value: inner.value }
  })
}
