// The unit that gets a class and a rule.
import ./conditions { Condition }
import ./longhands { Longhand }

// One declaration overrides another if they have the same slot.
pub data Slot { condition: Condition, longhand: Longhand }

// The value is as CSS writes it, so two declarations are equal if their CSS is.
pub data Declaration { slot: Slot, value: Text }
