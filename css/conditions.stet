// When a declaration applies, how conditions nest, and which one wins where several hold.

// A screen's width in CSS pixels.
pub type Width = Int where it >= 0

// The color scheme that a reader prefers. A browser always reports one of the two.
pub type Scheme = light | dark

// A condition holds when all of its parts do, so the default one always holds. The widths include
// from_width but not below_width, so that two ranges can meet with no gap or overlap. Hover and
// active never hold for a disabled element.
pub data Condition {
  hover: Bool = false,
  focus: Bool = false,
  focus_visible: Bool = false,
  active: Bool = false,
  checked: Bool = false,
  disabled: Bool = false,
  scheme: Scheme? = none,
  reduced_motion: Bool = false,
  from_width: Width = 0,
  below_width: Width? = none,
}

// Visible focus implies focus, so that condition could be written in two ways. A style always uses
// the one that names both.
pub fn normalized(condition: Condition) -> Condition {
  Condition { ..condition, focus: condition.focus or condition.focus_visible }
}

// Returns the condition that holds when both of these do, or none if they never hold together.
pub fn both(a: Condition, b: Condition) -> Condition? {
  claim every screen: Screen {
    (result is some(joint) and holds(joint, screen)) == (holds(a, screen) and holds(b, screen))
  }

  from_width = max(a.from_width, b.from_width)
  below_width = match (a.below_width, b.below_width) {
    (some(first), some(second)) => some(min(first, second))
    else => a.below_width else b.below_width
  }

  if below_width is some(end) and end <= from_width { return none }
  if a.scheme is some(first) and b.scheme is some(second) and first != second { return none }

  joint = Condition {
    hover: a.hover or b.hover,
    focus: a.focus or b.focus,
    focus_visible: a.focus_visible or b.focus_visible,
    active: a.active or b.active,
    checked: a.checked or b.checked,
    disabled: a.disabled or b.disabled,
    scheme: a.scheme else b.scheme,
    reduced_motion: a.reduced_motion or b.reduced_motion,
    from_width,
    below_width,
  }

  if joint.disabled and (joint.hover or joint.active) { none } else { normalized(joint) }
}

// Of two conditions that hold, the one with the greater key wins. The widths are ordered so that a
// range wins over any range that contains it.
pub fn precedence(condition: Condition) -> (Int, Int, Int) {
  narrowness = if condition.below_width is some(end) { -end } else { Int.min_value() }
  (rank(condition), condition.from_width, narrowness)
}

// Each variant outweighs all of those below it together. One number sorts much faster than a tuple
// of them. Dark and light never both hold, and only differ to give their rules a fixed order.
fn rank(condition: Condition) -> Int {
  weight(condition.reduced_motion, 256)
    + weight(condition.disabled, 128)
    + weight(condition.active, 64)
    + weight(condition.focus_visible, 32)
    + weight(condition.focus, 16)
    + weight(condition.hover, 8)
    + weight(condition.checked, 4)
    + weight(condition.scheme == :dark, 2)
    + weight(condition.scheme == :light, 1)
}

fn weight(is_named: Bool, amount: Int) -> Int {
  if is_named { amount } else { 0 }
}

// A variant never loses to the style or variant that it's nested in.
pub proof fn nesting_never_weakens(outer: Condition, inner: Condition) {
  claim if both(outer, inner) is some(nested) {
    nested == outer or precedence(nested) > precedence(outer)
  }
}

// What can never apply is left out, and so gets no class.
pub proof fn nested_conditions_can_hold(outer: Condition, inner: Condition) {
  claim if both(outer, inner) is some(nested) {
    holds(nested, least_screen(nested, nested.from_width, :light))
  }
}

// However variants are nested or repeated, what applies at the same times is under one condition.
pub proof fn one_condition_for_each_meaning(
  a: Condition,
  b: Condition,
  c: Condition,
  d: Condition,
) {
  require every screen: Screen {
    (holds(a, screen) and holds(b, screen)) == (holds(c, screen) and holds(d, screen))
  }

  claim both(a, b) == both(c, d)

  if both(a, b) is some(first) { holds_within(first, both(c, d)) }
  if both(c, d) is some(second) { holds_within(second, both(a, b)) }
}

// A screen with no state or preference that the condition doesn't need, apart from a color scheme.
spec fn least_screen(condition: Condition, width: Width, fallback: Scheme) -> Screen {
  Screen {
    width,
    hover: condition.hover,
    focus: condition.focus,
    focus_visible: condition.focus_visible,
    active: condition.active,
    checked: condition.checked,
    disabled: condition.disabled,
    scheme: condition.scheme else fallback,
    reduced_motion: condition.reduced_motion,
  }
}

// If one condition holds wherever another does, nesting them adds nothing to the narrower one.
proof fn holds_within(narrow: Condition, wide: Condition?) {
  require narrow == normalized(narrow),
    holds(narrow, least_screen(narrow, narrow.from_width, :light))
  require every screen: Screen {
    if holds(narrow, screen) { wide is some(other) and holds(other, screen) }
  }

  claim wide is some(other) and both(narrow, other) == narrow

  if wide is some(other) {
    prove holds(other, least_screen(narrow, narrow.from_width, :dark))
    if other.below_width is some(end) { prove not holds(narrow, least_screen(narrow, end, :light)) }
  }
}

// A screen, its reader's preferences, and the state of one element on it, as a browser reports it.
pub spec data Screen {
  width: Width,
  hover: Bool,
  focus: Bool,
  focus_visible: Bool,
  active: Bool,
  checked: Bool,
  disabled: Bool,
  scheme: Scheme,
  reduced_motion: Bool,
}

pub spec fn holds(condition: Condition, screen: Screen) -> Bool {
  ((screen.hover and not screen.disabled) or not condition.hover)
    and (screen.focus or screen.focus_visible or not condition.focus)
    and (screen.focus_visible or not condition.focus_visible)
    and ((screen.active and not screen.disabled) or not condition.active)
    and (screen.checked or not condition.checked)
    and (screen.disabled or not condition.disabled)
    and media_holds(condition, screen)
}

pub spec fn media_holds(condition: Condition, screen: Screen) -> Bool {
  (condition.scheme is none or condition.scheme == screen.scheme)
    and (screen.reduced_motion or not condition.reduced_motion)
    and screen.width >= condition.from_width
    and not (condition.below_width is some(end) and screen.width >= end)
}
