// Combines styles, so that in each slot the last value wins.
part cascade_laws, proofs/cascade

import ./conditions { Condition, normalized }
import ./declarations { Declaration, Slot, is_in_sheet_order, sheet_order }
import ./longhands { Longhand }
import ./properties { Property, expand }
import ./slot_values {
  SlotValue, SlotValues, are_valid, declaration_of, look_up, set_slots, value_from,
}

// A style has one value at most for each longhand under each condition. It holds nothing that its
// declarations don't show, since `==` compares all of it.
pub type Style { values: SlotValues }

Style is Equal

// Makes a style. Where two properties overlap, the later one wins.
pub fn Style.of(properties: [Property]) -> Style {
  claim every slot: Slot {
    result.held(slot) == last_value(properties.flat_map(expand), slot)
  }

  claim result.is_valid()

  resolve(properties.flat_map(expand))
}

fn resolve(take declarations: List<Declaration>) -> Style {
  claim every slot: Slot { result.held(slot) == last_value(old declarations, slot) }
  claim result.is_valid()

  var values: SlotValues = Map()
  for declaration in take declarations { set_slots(edit values, declaration) }
  Style { values }
}

// Returns this style with another on top of it.
pub fn Style.then(take self, later: Style) -> Style {
  claim every slot: Slot {
    result.held(slot) == (later.held(slot) else (old self).held(slot))
  }

  claim if (old self).is_valid() and later.is_valid() { result.is_valid() }

  for slot, value in later.values { @values[slot] = value }
  self
}

// Combines styles in order, so that the last one wins.
pub fn Style.combine(styles: [Style]) -> Style {
  claim every slot: Slot { result.held(slot) == last_to_set(styles, slot) }
  claim if styles.all(style => style.is_valid()) { result.is_valid() }

  var combined = Style { values: Map() }
  for style in styles { combined = combined.then(style) }
  combined
}

// Returns the value that the style gives a longhand under exactly this condition, as CSS writes it.
// Focus visible is the same condition with or without focus. For white_space, that's the value that
// its two halves add up to, if there is one.
pub fn Style.get(self, longhand: Longhand, condition: Condition = Condition {}) -> Str? {
  spec stored = if condition.focus_visible {
    Condition { ..condition, focus: true }
  } else {
    condition
  }

  claim result == look_up(@values, Slot { condition: stored, longhand })

  look_up(@values, Slot { condition: normalized(condition), longhand })
}

// Returns the style's declarations, in the order that their rules have in any sheet.
pub fn Style.declarations(self) -> List<Declaration> {
  claim every declaration: Declaration { result.has(declaration) == @sets(declaration) }
  claim is_in_sheet_order(result)

  var declarations = @values.map((slot, value) => declaration_of(slot, value))
  declarations.sort_by(sheet_order)
  declarations.dedup()  // One declaration may set two slots.
  declarations
}

spec fn Style.held(self, slot: Slot) -> SlotValue? { @values.get(slot) }

pub spec fn Style.sets(self, declaration: Declaration) -> Bool {
  any slot, value in @values { declaration_of(slot, value) == declaration }
}

// Every function that makes a style claims this. As a claim on the type, it would have to be proved
// of each `const` style in a caller's program, which the prover can't do for a Map.
spec fn Style.is_valid(self) -> Bool { are_valid(@values) }

// The value from the last declaration that sets a slot.
spec fn last_value(declarations: [Declaration], slot: Slot) -> SlotValue? {
  last = try declarations.last()
  value_from(last, slot) else last_value(declarations[..declarations.size - 1], slot)
}

// The value from the last style that sets a slot.
spec fn last_to_set(styles: [Style], slot: Slot) -> SlotValue? {
  last = try styles.last()
  last.held(slot) else last_to_set(styles[..styles.size - 1], slot)
}
