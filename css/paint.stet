// Colors, lines and shadows.
import ./lengths { Distance, Fraction, Thickness, number_css }

// All six digits of a color, as in 0xffffff. There's no short form, so 0xfff means 0x000fff.
pub type Rgb = Int where 0 <= it <= 0xffffff

pub type Color = hex(Rgb) | rgb(u8, u8, u8) | rgba(u8, u8, u8, Fraction) | transparent | current

pub type LineStyle = solid | dashed | dotted | double | groove | ridge | inset | outset

pub data Shadow {
  x: Distance = :px(0),
  y: Distance = :px(0),
  blur: Thickness = :px(0),
  spread: Distance = :px(0),
  color: Color,
  inset: Bool = false,
}

// Each color has one spelling, so that it gets one class however it was given.
pub fn Color.css(self) -> Text {
  match self {
    :hex(rgb) => "#{rgb.hex(6)}"
    :rgb(red, green, blue) => channels_css(red, green, blue, 1)
    :rgba(red, green, blue, alpha) => channels_css(red, green, blue, alpha)
    :transparent => channels_css(0, 0, 0, 0)
    :current => "currentcolor"
  }
}

fn channels_css(red: u8, green: u8, blue: u8, alpha: Fraction) -> Text {
  if alpha == 1 { return "#{red.hex(2)}{green.hex(2)}{blue.hex(2)}" }
  "rgb({red} {green} {blue} / {number_css(alpha)})"
}

pub fn shadows_css(shadows: [Shadow]) -> Text {
  if shadows.is_empty() { "none" } else { shadows.map(shadow_css).join(", ") }
}

fn shadow_css(shadow: Shadow) -> Text {
  inset = if shadow.inset { "inset " } else { "" }
  lengths = [shadow.x.css(), shadow.y.css(), shadow.blur.css(), shadow.spread.css()]
  "{inset}{lengths.join(" ")} {shadow.color.css()}"
}
