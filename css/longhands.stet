// The CSS properties that a class can set.

// No two of these may set the same thing, or the order of their rules would decide between them.
// So there are no shorthands here, and no logical properties such as margin-inline-start.
pub type Longhand =
  | margin_top
  | margin_right
  | margin_bottom
  | margin_left
  | padding_top
  | padding_right
  | padding_bottom
  | padding_left
  | color
  | background_color
  | opacity
  | box_shadow
  | border_top_width
  | border_right_width
  | border_bottom_width
  | border_left_width
  | border_top_style
  | border_right_style
  | border_bottom_style
  | border_left_style
  | border_top_color
  | border_right_color
  | border_bottom_color
  | border_left_color
  | border_top_left_radius
  | border_top_right_radius
  | border_bottom_right_radius
  | border_bottom_left_radius
  | outline_width
  | outline_style
  | outline_color
  | outline_offset
  | display
  | position
  | top
  | right
  | bottom
  | left
  | z_index
  | box_sizing
  | width
  | height
  | min_width
  | min_height
  | max_width
  | max_height
  | overflow_x
  | overflow_y
  | flex_grow
  | flex_shrink
  | flex_basis
  | flex_direction
  | flex_wrap
  | justify_content
  | align_items
  | align_self
  | row_gap
  | column_gap
  | grid_template_columns
  | grid_template_rows
  | font_family
  | font_size
  | font_weight
  | font_style
  | line_height
  | letter_spacing
  | text_align
  | text_decoration_line
  | text_transform
  | white_space
  | cursor

pub fn Longhand.css(self) -> Text { @name.replace("_", "-") }
