// The unit that gets a class and a rule.
import ./conditions { Condition, Screen, holds, precedence }
import ./longhands { Longhand }

// A longhand under a condition. A declaration overrides an earlier one with the same slot, and one
// of white_space also overrides both of its halves. A later half overrides just that half of it.
pub data Slot { condition: Condition, longhand: Longhand }

// The value is as CSS writes it, so two declarations are equal if their CSS is.
pub data Declaration { slot: Slot, value: Text }

// The sort key for a sheet's rules. Different declarations never tie, so the order in which they
// were registered leaves no trace.
pub fn sheet_order(declaration: Declaration) -> ((Int, Int, Int), Int, Str) {
  (precedence(declaration.slot.condition), Int(declaration.slot.longhand), declaration.value)
}

pub spec fn is_in_sheet_order(declarations: [Declaration]) -> Bool {
  declarations.strictly_sorted((a, b) => sheet_order(a) < sheet_order(b))
}

pub proof fn only_equals_tie(a: Declaration, b: Declaration) {
  claim (sheet_order(a) == sheet_order(b)) == (a == b)
}

// Of two rules whose conditions differ and both hold, a browser takes the one that README.md says
// wins. Every selector has the specificity of one class, so it takes the later rule.
pub proof fn a_browser_follows_precedence(rules: [Declaration], i: Size, j: Size) {
  require is_in_sheet_order(rules), i < rules.size, j < rules.size

  spec a = rules[i].slot.condition
  spec b = rules[j].slot.condition
  claim every screen: Screen {
    if a != b and holds(a, screen) and holds(b, screen) { (i > j) == beats(a, b) }
  }
}

// This follows the list in README.md.
spec fn beats(a: Condition, b: Condition) -> Bool {
  if a.reduced_motion != b.reduced_motion { return a.reduced_motion }
  if a.disabled != b.disabled { return a.disabled }
  if a.active != b.active { return a.active }
  if a.focus_visible != b.focus_visible { return a.focus_visible }
  if a.focus != b.focus { return a.focus }
  if a.hover != b.hover { return a.hover }
  if a.checked != b.checked { return a.checked }
  if (a.scheme is none) != (b.scheme is none) { return b.scheme is none }
  if a.from_width != b.from_width { return a.from_width > b.from_width }
  a.below_width is some(end) and not (b.below_width is some(other) and other <= end)
}
