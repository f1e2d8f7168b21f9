// What's proved of styles, beyond the claims on their own functions.
part of cascade

import ./slot_values { collapse_slot, halves_of, mode_slot }
import ./white_space { split_white_space }

// `sets` shares `declaration_of` with the code, so this says without it that each value has its
// rule, and that white-space only has one for a value that can't be split.
pub proof fn every_value_is_written(style: Style, slot: Slot) {
  require style.is_valid()

  spec whole = Slot { ..slot, longhand: :white_space }
  claim if style.held(slot) is some(value) {
    if value.is_whole_white_space {
      style.declarations().has(Declaration { slot: whole, value: value.text })
        and split_white_space(value.text) is none
    } else {
      style.declarations().has(Declaration { slot, value: value.text }) and slot != whole
    }
  }
}

// A rule is only written while it still sets something.
pub proof fn nothing_else_is_written(style: Style, declaration: Declaration) {
  require style.is_valid(), style.declarations().has(declaration)

  spec slot = declaration.slot
  spec value = SlotValue {
    text: declaration.value,
    is_whole_white_space: slot.longhand == :white_space,
  }

  claim if value.is_whole_white_space {
    style.held(collapse_slot(slot.condition)) == value
      or style.held(mode_slot(slot.condition)) == value
  } else {
    style.held(slot) == value
  }
}

// Whatever came before it, the later style loses none of its rules.
pub proof fn the_later_style_is_written(earlier: Style, later: Style, declaration: Declaration) {
  require later.declarations().has(declaration)
  claim earlier.then(later).declarations().has(declaration)
}

pub proof fn equal_styles_declare_the_same(a: Style, b: Style) {
  require a.is_valid(), b.is_valid()
  claim (a == b) == (a.declarations() == b.declarations())

  if a == b { values_fix_declarations(a, b) }
  if a.declarations() == b.declarations() { declarations_fix_values(a, b) }
}

pub proof fn equal_styles_answer_alike(
  a: Style,
  b: Style,
  longhand: Longhand,
  condition: Condition,
) {
  require a == b
  claim a.get(longhand, condition) == b.get(longhand, condition)
}

// Setting white space to what its lookup gives would leave both halves as they are, case aside.
pub proof fn white_space_is_never_stale(style: Style, condition: Condition) {
  require style.is_valid()

  spec stored = normalized(condition)
  claim if style.get(:white_space, condition) is some(found) {
    style.held(collapse_slot(stored)) is some(collapse)
      and style.held(mode_slot(stored)) is some(mode)
      and halves_of(found) == (ignoring_case(collapse), ignoring_case(mode))
  }
}

spec fn ignoring_case(half: SlotValue) -> SlotValue {
  if half.is_whole_white_space { half } else { SlotValue { text: half.text.lower_ascii() } }
}
