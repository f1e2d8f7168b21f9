// A variant without its list of properties, so that a test can pick one or go through them all.
import atomcss { Property }

pub type Variant =
  | hover
  | focus
  | focus_visible
  | active
  | checked
  | disabled
  | dark
  | light
  | reduced_motion
  | from(Size)
  | below(Size)

pub fn Variant.around(self, properties: List<Property>) -> Property {
  match self {
    :hover => :hover(properties)
    :focus => :focus(properties)
    :focus_visible => :focus_visible(properties)
    :active => :active(properties)
    :checked => :checked(properties)
    :disabled => :disabled(properties)
    :dark => :dark(properties)
    :light => :light(properties)
    :reduced_motion => :reduced_motion(properties)
    :from(width) => :from_width(width, properties)
    :below(width) => :below_width(width, properties)
  }
}

// Every kind of variant, with widths that meet, overlap and miss each other.
pub const sample_variants: List<Variant> = [
  :hover,
  :focus,
  :focus_visible,
  :active,
  :checked,
  :disabled,
  :dark,
  :light,
  :reduced_motion,
  :from(0),
  :from(90),
  :from(600),
  :below(600),
  :below(900),
  :below(1000),
]
