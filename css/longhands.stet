// The CSS properties that a class can set.

// No two of these may set the same thing, or the order of their rules would decide between them.
// So there are no logical properties such as margin-inline-start, and no shorthand beside its part.
//
// The one exception is white_space, a shorthand for its two halves, white_space_collapse and
// text_wrap_mode. A raw value such as `var(--spacing)` can't be split, and so needs a whole rule.
//
// longhands.tests checks all of that, and each name's spelling.
pub type Longhand =
  | margin_top
  | margin_right
  | margin_bottom
  | margin_left
  | padding_top
  | padding_right
  | padding_bottom
  | padding_left
  | color
  | background_color
  | opacity
  | box_shadow
  | border_top_width
  | border_right_width
  | border_bottom_width
  | border_left_width
  | border_top_style
  | border_right_style
  | border_bottom_style
  | border_left_style
  | border_top_color
  | border_right_color
  | border_bottom_color
  | border_left_color
  | border_top_left_radius
  | border_top_right_radius
  | border_bottom_right_radius
  | border_bottom_left_radius
  | outline_width
  | outline_style
  | outline_color
  | outline_offset
  | display
  | position
  | top
  | right
  | bottom
  | left
  | z_index
  | box_sizing
  | width
  | height
  | min_width
  | min_height
  | max_width
  | max_height
  | overflow_x
  | overflow_y
  | flex_grow
  | flex_shrink
  | flex_basis
  | flex_direction
  | flex_wrap
  | justify_content
  | align_items
  | align_self
  | row_gap
  | column_gap
  | grid_template_columns
  | grid_template_rows
  | font_family
  | font_size
  | font_weight
  | font_style
  | line_height
  | letter_spacing
  | text_align
  | text_decoration_line
  | text_transform
  // A condition's rules are written in the order of these cases. So this has to come before its
  // halves, for a half that overrides it to win.
  | white_space
  | white_space_collapse
  | text_wrap_mode
  | text_wrap_style
  | cursor
  // No typed property sets the rest, so they're only for `:raw`.
  | background_image
  | background_position
  | background_size
  | background_repeat
  | background_clip
  | filter
  | backdrop_filter
  | clip_path
  | transform
  | transform_origin
  | transition_property
  | transition_duration
  | transition_timing_function
  | transition_delay
  | visibility
  | aspect_ratio
  | object_fit
  | object_position
  | float
  | clear
  | order
  | align_content
  | justify_items
  | justify_self
  | grid_template_areas
  | grid_auto_flow
  | grid_auto_columns
  | grid_auto_rows
  | grid_column_start
  | grid_column_end
  | grid_row_start
  | grid_row_end
  | vertical_align
  | text_indent
  | text_overflow
  | text_shadow
  | text_decoration_color
  | text_decoration_style
  | text_decoration_thickness
  | text_underline_offset
  | overflow_wrap
  | word_break
  | list_style_type
  | list_style_position
  | border_collapse
  | border_spacing
  | table_layout
  | appearance
  | accent_color
  | caret_color
  | pointer_events
  | user_select
  | resize
  | fill
  | stroke
  | stroke_width
  | color_scheme

pub fn Longhand.css(self) -> Text { @name.replace("_", "-") }
