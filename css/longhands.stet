// The CSS properties that a class can set.

// No two of these may set the same thing, or the order of their rules would decide between them.
// So there are no shorthands here, and no logical properties such as margin-inline-start.
pub type Longhand =
  | margin_top
  | margin_right
  | margin_bottom
  | margin_left
  | padding_top
  | padding_right
  | padding_bottom
  | padding_left

pub fn Longhand.css(self) -> Text { @name.replace("_", "-") }
