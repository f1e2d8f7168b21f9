// Decides which declarations are left when styles are combined.
import ./conditions { Condition, normalized }
import ./declarations { Declaration, Slot, is_in_sheet_order, sheet_order }
import ./longhands { Longhand }
import ./properties { Property, expand }
import ./white_space { is_keyword, join_white_space, split_white_space }

// A whole value is a white-space that can't be split, and so is held by each half that it still
// sets. Its text alone wouldn't tell it from a half that was given the same text.
data Value { text: Text, is_whole: Bool }

// A style has one value at most for each longhand under each condition. It holds nothing that its
// declarations don't show, since `==` compares all of it.
pub type Style { values: Map<Slot, Value> }

Style is Equal

// Makes a style. Where two properties overlap, the later one wins.
pub fn Style.of(properties: [Property]) -> Style {
  claim every slot: Slot {
    result.held(slot) == last_value(properties.flat_map(expand), slot)
  }

  claim result.is_valid()

  resolve(properties.flat_map(expand))
}

fn resolve(declarations: [Declaration]) -> Style {
  claim every slot: Slot { result.held(slot) == last_value(declarations, slot) }
  claim result.is_valid()

  var values = Map<Slot, Value>()
  for Declaration { slot, value } in declarations {
    if slot.longhand == :white_space {
      (collapse, mode) = halves_of(value)
      values[collapse_slot(slot.condition)] = collapse
      values[mode_slot(slot.condition)] = mode
    } else {
      values[slot] = Value { text: value, is_whole: false }
    }
  }

  Style { values }
}

fn halves_of(white_space: Str) -> (Value, Value) {
  // Splitting makes no text that could leave its declaration.
  claim every half in [result.0, result.1] {
    half.text == white_space or is_keyword(half.text.bytes)
  }

  if split_white_space(white_space) is some((collapse, mode)) {
    (Value { text: collapse, is_whole: false }, Value { text: mode, is_whole: false })
  } else {
    (Value { text: white_space, is_whole: true }, Value { text: white_space, is_whole: true })
  }
}

// Returns this style with another on top of it.
pub fn Style.then(take self, later: Style) -> Style {
  claim every slot: Slot {
    result.held(slot) == (later.held(slot) else (old self).held(slot))
  }

  claim if (old self).is_valid() and later.is_valid() { result.is_valid() }

  for slot, value in later.values { @values[slot] = value }
  self
}

// Combines styles in order, so that the last one wins.
pub fn Style.combine(styles: [Style]) -> Style {
  claim every slot: Slot { result.held(slot) == last_to_set(styles, slot) }
  claim if styles.all(style => style.is_valid()) { result.is_valid() }

  var combined = Style { values: Map() }
  for style in styles { combined = combined.then(style) }
  combined
}

// Returns the value that the style gives a longhand under exactly this condition, as CSS writes it.
// Focus visible is the same condition with or without focus. For white_space, that's the value that
// its two halves add up to, if there is one.
pub fn Style.get(self, longhand: Longhand, condition: Condition = Condition {}) -> Str? {
  spec stored = if condition.focus_visible {
    Condition { ..condition, focus: true }
  } else {
    condition
  }

  claim result
    == if longhand == :white_space {
      @white_space(stored)
    } else {
      @value_of(Slot { condition: stored, longhand })
    }

  if longhand == :white_space { return @white_space(normalized(condition)) }
  (try @values.get(Slot { condition: normalized(condition), longhand })).text
}

fn Style.white_space(self, condition: Condition) -> Str? {
  collapse = try @values.get(collapse_slot(condition))
  mode = try @values.get(mode_slot(condition))
  match (collapse.is_whole, mode.is_whole) {
    (true, true) => collapse.text
    (false, false) => join_white_space(collapse.text, mode.text)
    else => none
  }
}

// Returns the style's declarations, in the order that their rules have in any sheet.
pub fn Style.declarations(self) -> List<Declaration> {
  claim every declaration: Declaration { result.has(declaration) == @sets(declaration) }
  claim is_in_sheet_order(result)

  var declarations = @values.map((slot, value) => declaration_of(slot, value))
  declarations.sort_by(sheet_order)
  declarations.dedup()  // Both halves may hold a whole value.
  declarations
}

fn declaration_of(slot: Slot, value: Value) -> Declaration {
  longhand = if value.is_whole { Longhand.white_space } else { slot.longhand }
  Declaration { slot: Slot { ..slot, longhand }, value: value.text }
}

fn collapse_slot(condition: Condition) -> Slot {
  Slot { condition, longhand: :white_space_collapse }
}

fn mode_slot(condition: Condition) -> Slot { Slot { condition, longhand: :text_wrap_mode } }

spec fn Style.held(self, slot: Slot) -> Value? { @values.get(slot) }

pub spec fn Style.value_of(self, slot: Slot) -> Text? { @held(slot)?.text }

pub spec fn Style.sets(self, declaration: Declaration) -> Bool {
  any slot, value in @values { declaration_of(slot, value) == declaration }
}

// Every function that makes a style claims this. As a claim on the type, it would have to be proved
// of each `const` style in a caller's program, which the prover can't do for a Map.
spec fn Style.is_valid(self) -> Bool {
  every slot: Slot {
    if @held(slot) is some(value) { @may_hold(slot, value) }
  }
}

// white_space is only held as its halves. A whole value sets both, so each has that value, or a
// later one of its own.
spec fn Style.may_hold(self, slot: Slot, value: Value) -> Bool {
  if not value.is_whole { return slot.longhand != :white_space }
  slot.longhand is :white_space_collapse | :text_wrap_mode
    and split_white_space(value.text) is none
    and @held(collapse_slot(slot.condition)) is some(collapse)
    and @held(mode_slot(slot.condition)) is some(mode)
    and (collapse == mode or collapse.is_whole != mode.is_whole)
}

// `sets` shares `declaration_of` with the code, so this says without it that each value has its
// rule, and that white-space only has one for a value that can't be split.
pub proof fn every_value_is_written(style: Style, slot: Slot) {
  require style.is_valid()

  spec whole = Slot { ..slot, longhand: :white_space }
  claim if style.held(slot) is some(value) {
    if value.is_whole {
      style.declarations().has(Declaration { slot: whole, value: value.text })
        and split_white_space(value.text) is none
    } else {
      style.declarations().has(Declaration { slot, value: value.text }) and slot != whole
    }
  }
}

// A rule is only written while it still sets something.
pub proof fn nothing_else_is_written(style: Style, declaration: Declaration) {
  require style.is_valid(), style.declarations().has(declaration)

  spec slot = declaration.slot
  spec value = Value { text: declaration.value, is_whole: slot.longhand == :white_space }
  claim if value.is_whole {
    style.held(collapse_slot(slot.condition)) == value
      or style.held(mode_slot(slot.condition)) == value
  } else {
    style.held(slot) == value
  }
}

// Whatever came before it, the later style loses none of its rules.
pub proof fn the_later_style_is_written(earlier: Style, later: Style, declaration: Declaration) {
  require later.declarations().has(declaration)
  claim earlier.then(later).declarations().has(declaration)
}

pub proof fn equal_styles_declare_the_same(a: Style, b: Style) {
  require a.is_valid(), b.is_valid()
  claim (a == b) == (a.declarations() == b.declarations())

  if a == b {
    same_members_sorted(
      a.declarations(),
      b.declarations(),
      (x, y) => sheet_order(x) < sheet_order(y),
    )
  }

  if a.declarations() == b.declarations() {
    prove every slot: Slot { a.held(slot) == b.held(slot) } by {
      declarations_fix_values(a, b, slot)
      declarations_fix_values(b, a, slot)
    }
  }
}

proof fn declarations_fix_values(a: Style, b: Style, slot: Slot) {
  require a.is_valid(), b.is_valid(), a.declarations() == b.declarations()
  claim a.held(slot) is none or a.held(slot) == b.held(slot)

  if a.held(slot) is some(value) { nothing_else_is_written(b, declaration_of(slot, value)) }

  if b.held(slot) is some(value) { every_value_is_written(b, slot) }
}

pub proof fn equal_styles_answer_alike(
  a: Style,
  b: Style,
  longhand: Longhand,
  condition: Condition,
) {
  require a == b
  claim a.get(longhand, condition) == b.get(longhand, condition)
}

// Setting white space to what its lookup gives would leave both halves as they are, case aside.
pub proof fn white_space_is_never_stale(style: Style, condition: Condition) {
  require style.is_valid()

  spec stored = normalized(condition)
  claim if style.get(:white_space, condition) is some(found) {
    style.held(collapse_slot(stored)) is some(collapse)
      and style.held(mode_slot(stored)) is some(mode)
      and halves_of(found) == (ignoring_case(collapse), ignoring_case(mode))
  }
}

spec fn ignoring_case(half: Value) -> Value {
  if half.is_whole { half } else { Value { ..half, text: half.text.lower_ascii() } }
}

// The value from the last declaration that sets a slot.
spec fn last_value(declarations: [Declaration], slot: Slot) -> Value? {
  last = try declarations.last()
  value_from(last, slot) else last_value(declarations[..declarations.size - 1], slot)
}

spec fn value_from(declaration: Declaration, slot: Slot) -> Value? {
  if declaration.slot.condition != slot.condition { return none }
  match (declaration.slot.longhand, slot.longhand) {
    (:white_space, :white_space_collapse) => halves_of(declaration.value).0
    (:white_space, :text_wrap_mode) => halves_of(declaration.value).1
    (:white_space, _) => none
    (set, wanted) if set == wanted => Value { text: declaration.value, is_whole: false }
    else => none
  }
}

// The value from the last style that sets a slot.
spec fn last_to_set(styles: [Style], slot: Slot) -> Value? {
  last = try styles.last()
  last.held(slot) else last_to_set(styles[..styles.size - 1], slot)
}
