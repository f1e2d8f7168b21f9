// Turns typed styles into shared CSS classes of one declaration each.

pub module

import ./css/cascade
import ./css/conditions
import ./css/lengths
import ./css/longhands
import ./css/properties

pub type Style = cascade.Style
pub type Property = properties.Property
pub type Longhand = longhands.Longhand
pub type Condition = conditions.Condition
pub type Width = conditions.Width

pub type Number = lengths.Number
pub type Amount = lengths.Amount
pub type Length = lengths.Length
pub type Offset = lengths.Offset
