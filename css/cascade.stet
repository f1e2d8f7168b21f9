// Decides which declarations are left when styles are combined.
import ./conditions { Condition, normalized }
import ./declarations { Declaration, Slot, is_in_sheet_order, sheet_order }
import ./longhands { Longhand }
import ./properties { Property, expand }
import ./white_space { join_white_space, split_white_space, white_space_parts }

// A style has one value at most for each longhand under each condition.
pub type Style { values: Map<Slot, Text> }

Style is Equal

// Makes a style. Where two properties overlap, the later one wins.
pub fn Style.of(properties: [Property]) -> Style {
  claim every slot: Slot {
    result.value_of(slot) == last_value(properties.flat_map(expand), slot)
  }

  resolve(properties.flat_map(expand))
}

fn resolve(declarations: [Declaration]) -> Style {
  claim every slot: Slot { result.value_of(slot) == last_value(declarations, slot) }

  var values = Map<Slot, Text>()
  for declaration in declarations { values[declaration.slot] = declaration.value }

  Style { values }
}

// Returns this style with another on top of it.
pub fn Style.then(take self, later: Style) -> Style {
  claim every slot: Slot {
    result.value_of(slot) == (later.value_of(slot) else (old self).value_of(slot))
  }

  for slot, value in later.values { @values[slot] = value }
  self
}

// Combines styles in order, so that the last one wins.
pub fn Style.combine(styles: [Style]) -> Style {
  claim every slot: Slot { result.value_of(slot) == last_to_set(styles, slot) }

  var combined = Style { values: Map() }
  for style in styles { combined = combined.then(style) }
  combined
}

// Returns the value that the style gives a longhand under exactly this condition, as CSS writes it.
// Focus visible is the same condition with or without focus. For white_space, that's the value that
// its two halves add up to, if there is one.
pub fn Style.get(self, longhand: Longhand, condition: Condition = Condition {}) -> Str? {
  spec stored = if condition.focus_visible {
    Condition { ..condition, focus: true }
  } else {
    condition
  }

  claim result
    == if longhand == :white_space {
      @white_space(stored)
    } else {
      @value_of(Slot { condition: stored, longhand })
    }

  if longhand == :white_space { return @white_space(normalized(condition)) }
  try @values.get(Slot { condition: normalized(condition), longhand })
}

fn Style.white_space(self, condition: Condition) -> Str? {
  collapse = Slot { condition, longhand: :white_space_collapse }
  mode = Slot { condition, longhand: :text_wrap_mode }
  if @is_unsplit(collapse) and @is_unsplit(mode) { return try @values.get(collapse) }
  join_white_space(try @values.get(collapse), try @values.get(mode))
}

// Returns the style's declarations, in the order that their rules have in any sheet.
pub fn Style.declarations(self) -> List<Declaration> {
  claim every declaration: Declaration { result.has(declaration) == @sets(declaration) }
  claim is_in_sheet_order(result)

  var declarations = @values.map((slot, value) => Declaration { slot, value })
  declarations.retain(declaration => @has_rule(declaration.slot))
  declarations.sort_by(sheet_order)
  declarations
}

// white-space is written as its parts. If it can't be split, its own rule stands in for the parts
// that still have their value from it.
fn Style.has_rule(self, slot: Slot) -> Bool {
  match slot.longhand {
    :white_space => white_space_parts.any(part => @is_unsplit(Slot { ..slot, longhand: part }))
    :white_space_collapse | :text_wrap_mode => not @is_unsplit(slot)
    else => true
  }
}

fn Style.is_unsplit(self, part: Slot) -> Bool {
  whole = @values.get(Slot { ..part, longhand: :white_space }) else return false
  @values.get(part) == whole and split_white_space(whole) is none
}

pub spec fn Style.value_of(self, slot: Slot) -> Text? { @values.get(slot) }

pub spec fn Style.sets(self, declaration: Declaration) -> Bool {
  @value_of(declaration.slot) == declaration.value and @has_rule(declaration.slot)
}

// `sets` shares `has_rule` with the code, so this says without it that no value loses its rule.
pub proof fn every_value_is_written(style: Style, slot: Slot, value: Text) {
  require style.value_of(slot) == value

  spec is_listed = style.declarations().has(Declaration { slot, value })
  spec whole = Declaration { slot: Slot { ..slot, longhand: :white_space }, value }
  claim match slot.longhand {
    :white_space => not is_listed or split_white_space(value) is none
    :white_space_collapse | :text_wrap_mode => is_listed or style.declarations().has(whole)
    else => is_listed
  }
}

// Whatever came before it, the later style loses none of its rules.
pub proof fn the_later_style_is_written(earlier: Style, later: Style, declaration: Declaration) {
  require later.declarations().has(declaration)
  claim earlier.then(later).declarations().has(declaration)
}

pub proof fn equal_styles_declare_the_same(a: Style, b: Style) {
  claim (a == b) == (a.declarations() == b.declarations())
}

pub proof fn equal_styles_answer_alike(
  a: Style,
  b: Style,
  longhand: Longhand,
  condition: Condition,
) {
  require a == b
  claim a.get(longhand, condition) == b.get(longhand, condition)
}

// Setting white space to what its lookup gives would leave both halves as they are, case aside.
pub proof fn white_space_is_never_stale(style: Style, condition: Condition) {
  claim if style.get(:white_space, condition) is some(whole) {
    style.get(:white_space_collapse, condition) is some(collapse)
      and style.get(:text_wrap_mode, condition) is some(mode)
      and if split_white_space(whole) is some(halves) {
        halves == (collapse.lower_ascii(), mode.lower_ascii())
      } else {
        collapse == whole and mode == whole
      }
  }
}

// The value of the last declaration for a slot.
spec fn last_value(declarations: [Declaration], slot: Slot) -> Text? {
  last = try declarations.last()
  if last.slot == slot {
    last.value
  } else {
    last_value(declarations[..declarations.size - 1], slot)
  }
}

// The value from the last style that sets a slot.
spec fn last_to_set(styles: [Style], slot: Slot) -> Text? {
  last = try styles.last()
  last.value_of(slot) else last_to_set(styles[..styles.size - 1], slot)
}
