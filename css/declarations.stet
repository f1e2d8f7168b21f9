// The unit that gets a class and a rule.
import ./conditions { Condition, precedence }
import ./longhands { Longhand }

// One declaration overrides another if they have the same slot.
pub data Slot { condition: Condition, longhand: Longhand }

// The value is as CSS writes it, so two declarations are equal if their CSS is.
pub data Declaration { slot: Slot, value: Text }

// The sort key for a sheet's rules. Different declarations never tie, so the order in which they
// were registered leaves no trace.
pub fn sheet_order(declaration: Declaration) -> ((Bool, Bool, Int, Bool, Int), Int, Str) {
  (precedence(declaration.slot.condition), Int(declaration.slot.longhand), declaration.value)
}

pub spec fn is_in_sheet_order(declarations: [Declaration]) -> Bool {
  declarations.strictly_sorted((a, b) => sheet_order(a) < sheet_order(b))
}

pub proof fn only_equals_tie(a: Declaration, b: Declaration) {
  claim (sheet_order(a) == sheet_order(b)) == (a == b)
}
