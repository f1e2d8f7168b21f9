// Decides which declarations are left when styles are combined.
import ./conditions { Condition }
import ./declarations { Declaration, Slot, sheet_order }
import ./longhands { Longhand }
import ./properties { Property, expand }

// A style has one value at most for each longhand under each condition.
pub type Style { values: Map<Slot, Text> }

Style is Equal

// Makes a style. Where two properties overlap, the later one wins.
pub fn Style.of(properties: [Property]) -> Style {
  var values = Map<Slot, Text>()
  for declaration in properties.flat_map(expand) { values[declaration.slot] = declaration.value }

  Style { values }
}

// Returns this style with another on top of it.
pub fn Style.then(take self, later: Style) -> Style {
  for slot, value in later.values { @values[slot] = value }
  self
}

// Combines styles in order, so that the last one wins.
pub fn Style.combine(styles: [Style]) -> Style {
  var combined = Style.of([])
  for style in styles { combined = combined.then(style) }
  combined
}

// Returns the value that the style gives a longhand under exactly this condition, as CSS writes it.
pub fn Style.get(self, longhand: Longhand, condition: Condition = Condition {}) -> Str? {
  try @values.get(Slot { condition, longhand })
}

// Returns the style's declarations, in the order that their rules have in any sheet.
pub fn Style.declarations(self) -> List<Declaration> {
  var declarations = @values.map((slot, value) => Declaration { slot, value })
  declarations.sort_by(sheet_order)
  declarations
}
