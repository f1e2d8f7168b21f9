// Decides which declarations are left when styles are combined.
import ./longhands { Longhand }
import ./properties { Property, expand }

// A style has one value at most for each longhand, so there's nothing left for a browser to settle.
pub type Style { values: Map<Longhand, Text> }

Style is Equal

// Makes a style. Where two properties overlap, the later one wins.
pub fn Style.of(properties: [Property]) -> Style {
  var values = Map<Longhand, Text>()
  for declaration in properties.flat_map(expand) {
    values[declaration.longhand] = declaration.value
  }

  Style { values }
}

// Returns this style with another on top of it.
pub fn Style.then(take self, later: Style) -> Style {
  for longhand, value in later.values { @values[longhand] = value }
  self
}

// Combines styles in order, so that the last one wins.
pub fn Style.combine(styles: [Style]) -> Style {
  var combined = Style.of([])
  for style in styles { combined = combined.then(style) }
  combined
}

// Returns the value that the style gives a longhand, as CSS writes it.
pub fn Style.get(self, longhand: Longhand) -> Str? { try @values.get(longhand) }
