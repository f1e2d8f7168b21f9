// A model of what an author meant. It reads only the lines that they wrote, and works out a look
// without the package.
import atomcss { Offset, Property, RawValue, Shadow }
import ./browser { Screen }
import ./variant { Variant }

pub type Target = margin | margin_x | margin_y | margin_top | margin_left | fonts | shadows | image

// One property that an author wrote, inside some variants. Its value is made from the number.
pub data Line { variants: List<Variant>, target: Target, number: u8 }

pub fn to_property(line: Line) -> Property {
  pixels = atomcss.Number(line.number)
  offset: Offset = :px(pixels)
  var property: Property = match line.target {
    :margin => :margin(offset)
    :margin_x => :margin_x(offset)
    :margin_y => :margin_y(offset)
    :margin_top => :margin_top(offset)
    :margin_left => :margin_left(offset)
    :fonts => :font_family([:named("Sans {line.number}}"), :serif])
    :shadows => :box_shadow([
      Shadow { x: :px(pixels), color: :hex(0) },
      Shadow { color: :current, inset: true },
    ])
    :image => :raw(:background_image, RawValue(value_of(line)))
  }

  for variant in line.variants { property = variant.around([property]) }
  property
}

table properties_of(target: Target) -> Str {
  :margin      => "margin-top margin-right margin-bottom margin-left"
  :margin_x    => "margin-left margin-right"
  :margin_y    => "margin-top margin-bottom"
  :margin_top  => "margin-top"
  :margin_left => "margin-left"
  :fonts       => "font-family"
  :shadows     => "box-shadow"
  :image       => "background-image"
}

fn value_of(line: Line) -> Text {
  match line.target {
    :margin | :margin_x | :margin_y | :margin_top | :margin_left => "{line.number}px"
    :fonts => "\"Sans {line.number}\\7d \", serif"
    :shadows => "{line.number}px 0px 0px 0px #000000, inset 0px 0px 0px 0px currentcolor"
    :image => "url('a;  }.png'), url(/{line.number}.png)"
  }
}

pub fn holds(variant: Variant, screen: Screen) -> Bool {
  match variant {
    :hover => screen.hover and not screen.disabled
    :focus => screen.focus
    :focus_visible => screen.focus_visible
    :active => screen.active and not screen.disabled
    :checked => screen.checked
    :disabled => screen.disabled
    :dark => screen.dark
    :light => not screen.dark
    :reduced_motion => screen.reduced_motion
    :from(width) => screen.width >= width
    :below(width) => screen.width < width
  }
}

// This follows the list in README.md.
pub fn strength(line: Line) -> (List<Bool>, Bool, Int, Int) {
  ranked: List<Variant> = [
    :reduced_motion,
    :disabled,
    :active,
    :focus_visible,
    :focus,
    :hover,
    :checked,
  ]
  var from = 0, below = Int.max_value()
  for variant in line.variants {
    if variant is :from(width) { from = max(from, width) }
    if variant is :below(width) { below = min(below, width) }
  }

  var named = copy line.variants
  if named.has(:focus_visible) { named.push(:focus) }
  (ranked.map(variant => named.has(variant)), named.has(:dark) or named.has(:light), from, -below)
}

// The look that the lines should give an element.
pub fn intended(lines: [Line], screen: Screen) -> Map<Text, Text> {
  var look = Map<Text, Text>()
  for line in lines.sorted_by(strength) {  // The sort is stable, so the last of equals wins.
    if not line.variants.all(variant => holds(variant, screen)) { continue }
    for property in properties_of(line.target).words() { look[property] = value_of(line) }
  }

  look
}
