// The unit that gets a class and a rule.
import ./longhands { Longhand }

// The value is as CSS writes it, so two declarations are equal if their CSS is.
pub data Declaration { longhand: Longhand, value: Text }
