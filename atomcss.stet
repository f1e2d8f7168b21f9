// Turns typed styles into shared CSS classes of one declaration each.

pub module

import ./css/cascade
import ./css/conditions
import ./css/declarations
import ./css/layout
import ./css/lengths
import ./css/longhands
import ./css/paint
import ./css/properties
import ./css/raw_values
import ./css/sheets
import ./css/typography

pub type Sheet = sheets.Sheet
pub type Style = cascade.Style
pub type Property = properties.Property
pub type Declaration = declarations.Declaration
pub type Slot = declarations.Slot
pub type Longhand = longhands.Longhand
pub type Condition = conditions.Condition
pub type Scheme = conditions.Scheme
pub type Width = conditions.Width

pub type Number = lengths.Number
pub type Amount = lengths.Amount
pub type Length = lengths.Length
pub type Offset = lengths.Offset
pub type Fraction = lengths.Fraction
pub type Thickness = lengths.Thickness
pub type Distance = lengths.Distance
pub type Extent = lengths.Extent

pub type Color = paint.Color
pub type Rgb = paint.Rgb
pub type LineStyle = paint.LineStyle
pub type Shadow = paint.Shadow

pub type Display = layout.Display
pub type Position = layout.Position
pub type BoxSizing = layout.BoxSizing
pub type Overflow = layout.Overflow
pub type FlexDirection = layout.FlexDirection
pub type FlexWrap = layout.FlexWrap
pub type Justify = layout.Justify
pub type Align = layout.Align
pub type Track = layout.Track

pub type Font = typography.Font
pub type Fonts = typography.Fonts
pub type FontWeight = typography.FontWeight
pub type FontStyle = typography.FontStyle
pub type TextAlign = typography.TextAlign
pub type TextLine = typography.TextLine
pub type TextTransform = typography.TextTransform
pub type TextWrap = typography.TextWrap
pub type WhiteSpace = typography.WhiteSpace
pub type Cursor = typography.Cursor

pub type RawValue = raw_values.RawValue
