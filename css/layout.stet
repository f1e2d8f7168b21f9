// The values of properties that place and size boxes. A keyword is its case's name, with hyphens.
import ./lengths { Amount, Length, number_css }

pub type Display =
  | block
  | inline
  | inline_block
  | flex
  | inline_flex
  | grid
  | inline_grid
  | flow_root
  | contents
  | list_item

pub type Position = static | relative | absolute | fixed | sticky
pub type BoxSizing = content_box | border_box
pub type Overflow = visible | hidden | clip | scroll | auto
pub type FlexDirection = row | row_reverse | column | column_reverse
pub type FlexWrap = nowrap | wrap | wrap_reverse

pub type Justify =
  | normal
  | start
  | end
  | flex_start
  | flex_end
  | center
  | space_between
  | space_around
  | space_evenly

pub type Align = normal | start | end | flex_start | flex_end | center | baseline | stretch

// A row or column of a grid. fr is a share of the space that's left.
pub type Track = length(Length) | fr(Amount) | auto

pub fn tracks_css(tracks: [Track]) -> Text {
  if tracks.is_empty() { "none" } else { tracks.map(track_css).join(" ") }
}

fn track_css(track: Track) -> Text {
  match track {
    :length(length) => length.css()
    :fr(share) => number_css(share, "fr")
    :auto => "auto"
  }
}
