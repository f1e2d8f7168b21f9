// A small browser. It reads only a sheet's rules and an element's class list, and never calls the
// package.
import ./reader { Rule, pseudo_class_parts }
import ./white_space_values { meaning_of }

// A disabled control can still be hovered and active.
pub data Screen {
  width: Int = 800,
  hover: Bool = false,
  focus: Bool = false,
  focus_visible: Bool = false,  // A browser only reports this along with focus.
  active: Bool = false,
  checked: Bool = false,
  disabled: Bool = false,
  dark: Bool = false,
  reduced_motion: Bool = false,
  is_control: Bool = true,  // A link isn't one, so it's neither enabled nor disabled.
}

// A more specific selector wins, and then a later rule.
pub fn shown(rules: [Rule], classes: Str, screen: Screen) -> Map<Text, Text> {
  var look = Map<Text, Text>()
  for rule in rules
      .filter(rule => classes.words().has(rule.class))
      .sorted_by(rule => rule.states.sum(specificity)) {
    if media_holds(rule.media, screen) and rule.states.all(state => state_holds(state, screen)) {
      for (property, value) in longhands_of(rule.property, rule.value) { look[property] = value }
    }
  }

  look
}

fn media_holds(media: Str, screen: Screen) -> Bool {
  media == "" or media.split_text(" and ").all(feature => feature_holds(feature, screen))
}

fn feature_holds(feature: Str, screen: Screen) -> Bool {
  match feature.words().list() {
    ["(prefers-color-scheme:", "dark)"] => screen.dark
    ["(prefers-color-scheme:", "light)"] => not screen.dark
    ["(prefers-reduced-motion:", "reduce)"] => screen.reduced_motion
    ["(width", ">=", length] => screen.width >= pixels_in(length)
    ["(width", "<", length] => screen.width < pixels_in(length)
    else => panic("not a query: {feature}")
  }
}

fn pixels_in(length: Str) -> Int {
  length.trim_suffix("px)").to_int() else panic("not a width: {length}")
}

fn state_holds(state: Str, screen: Screen) -> Bool {
  (name, inner) = pseudo_class_parts(state)
  match name {
    "hover" => screen.hover
    "focus" => screen.focus
    "focus-visible" => screen.focus_visible
    "active" => screen.active
    "checked" => screen.checked
    "disabled" => screen.disabled
    "enabled" => screen.is_control and not screen.disabled
    "not" => not inner.all(part => state_holds(part, screen))
    "where" => inner.all(part => state_holds(part, screen))
    else => panic("not a pseudo-class: {state}")
  }
}

// What a pseudo-class adds to a selector's specificity.
fn specificity(state: Str) -> Int {
  (name, inner) = pseudo_class_parts(state)
  if name == "where" { 0 } else if inner.is_empty() { 1 } else { inner.sum(specificity) }
}

// A browser ignores a white-space that it doesn't understand.
pub fn longhands_of(property: Str, value: Str) -> List<(Text, Text)> {
  if property != "white-space" { return [(property, value)] }
  meaning = meaning_of(value) else return []
  [("white-space-collapse", meaning.collapse), ("text-wrap-mode", meaning.mode)]
}
