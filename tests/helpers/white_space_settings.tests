// A model of how white space, its halves and text wrap override each other in handwritten CSS.
import atomcss { Longhand, Property, RawValue, TextWrap, WhiteSpace }
import ./browser { longhands_of }
import ./white_space_values { meaning_of, split_only_by_a_browser, usual_name, usual_names }

pub fn raw_white_space(value: RawValue) -> Property { :raw(:white_space, value) }
pub fn raw_collapse(value: RawValue) -> Property { :raw(:white_space_collapse, value) }
pub fn raw_mode(value: RawValue) -> Property { :raw(:text_wrap_mode, value) }

// A declaration in handwritten CSS.
pub data Written { longhand: Longhand, value: Text }

// A property, and the declaration that it leaves for each longhand that it sets. A browser would
// ignore one that isn't suitable, but a style treats it like any other.
pub data Setting { property: Property, sets: List<(Longhand, Written)>, is_suitable: Bool = true }

pub fn settings() -> List<Setting> {
  spellings: List<RawValue> = ["nowrap preserve", "NOWRAP  preserve"]
  raw_values = usual_names.map(name => name.value) + spellings

  // Some have the text of a whole white space, or of the other half.
  halves = [
    half(:white_space_collapse, "collapse"),
    half(:white_space_collapse, "PRESERVE"),
    half(:white_space_collapse, "inherit"),
    half(:white_space_collapse, "preserve-spaces"),
    half(:white_space_collapse, "nowrap", is_suitable: false),
    half(:white_space_collapse, "var(--code)", is_suitable: false),
    half(:white_space_collapse, "var(--x)", is_suitable: false),
    half(:text_wrap_mode, "wrap"),
    half(:text_wrap_mode, "Wrap"),
    half(:text_wrap_mode, "INHERIT"),
    half(:text_wrap_mode, "preserve", is_suitable: false),
    half(:text_wrap_mode, "var(--code)", is_suitable: false),
    half(:text_wrap_mode, "var(--x)", is_suitable: false),
  ]

  WhiteSpace.all.map(value => split(:white_space(value), value.name.replace("_", "-")))
    + raw_values.map(value => split(raw_white_space(value), value))
    + split_only_by_a_browser.map(meaning => whole(meaning.value))
    + TextWrap.all.map(text_wrap)
    + halves
}

fn split(take property: Property, value: Str) -> Setting {
  meaning = meaning_of(value) else panic("not a white space: {value}")
  Setting {
    property,
    sets: [own(:white_space_collapse, meaning.collapse), own(:text_wrap_mode, meaning.mode)],
  }
}

fn whole(value: RawValue) -> Setting {
  written = Written { longhand: :white_space, value }
  Setting {
    property: raw_white_space(value),
    sets: [(:white_space_collapse, written), (:text_wrap_mode, written)],
  }
}

fn text_wrap(value: TextWrap) -> Setting {
  mode = if value == :nowrap { "nowrap" } else { "wrap" }
  style = if value is :balance | :pretty { value.name } else { "auto" }
  Setting {
    property: :text_wrap(value),
    sets: [own(:text_wrap_mode, mode), own(:text_wrap_style, style)],
  }
}

fn half(longhand: Longhand, value: RawValue, is_suitable: Bool = true) -> Setting {
  Setting { property: :raw(longhand, value), sets: [own(longhand, value)], is_suitable }
}

fn own(longhand: Longhand, value: Str) -> (Longhand, Written) {
  (longhand, Written { longhand, value })
}

// The declaration that's left for each longhand, after some settings in a row.
pub data Outcome { left: Map<Longhand, Written> }

pub fn outcome_of(row: [Setting]) -> Outcome {
  var left = Map<Longhand, Written>()
  for setting in row {
    for (longhand, written) in setting.sets { left[longhand] = written }
  }

  Outcome { left }
}

// What a lookup of white space should give.
pub fn Outcome.white_space(self) -> Text? {
  collapse = try @left.get(:white_space_collapse)
  mode = try @left.get(:text_wrap_mode)
  if collapse.longhand == :white_space or mode.longhand == :white_space {
    return if collapse == mode { collapse.value } else { none }
  }

  usual_name(collapse.value, mode.value)
}

// What a browser should show.
pub fn Outcome.look(self) -> Map<Text, Text> {
  Map.of_pairs(@left.map((longhand, written) => {
    name = longhand.css()
    (name, Map.of_pairs(longhands_of(written.longhand.css(), written.value))[name])
  }))
}
