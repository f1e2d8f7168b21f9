// What a style holds in its slots, and how that's made from declarations and turned back into them.
//
// A declaration sets its own slot, with one exception. white-space is a shorthand, so it sets the
// slots of its two halves, white-space-collapse and text-wrap-mode, and its own slot stays empty.
import ./conditions { Condition }
import ./declarations { Declaration, Slot }
import ./longhands { Longhand }
import ./white_space { is_keyword, join_white_space, split_white_space }

// A white-space that only a browser can split stays whole, and is held by each half that it still
// sets. Its text alone wouldn't tell it from a half that was given the same text.
pub data SlotValue { text: Text, is_whole_white_space: Bool = false }

pub type SlotValues = Map<Slot, SlotValue>

// Overrides what's in each slot that the declaration sets.
pub fn set_slots(edit values: SlotValues, take declaration: Declaration) {
  claim every slot: Slot {
    values.get(slot) == (value_from(old declaration, slot) else (old values).get(slot))
  }

  claim if are_valid(old values) { are_valid(values) }

  Declaration { slot, value } = take declaration
  if slot.longhand == :white_space {
    (collapse, mode) = halves_of(value)
    values[collapse_slot(slot.condition)] = collapse
    values[mode_slot(slot.condition)] = mode
  } else {
    values[slot] = SlotValue { text: value }
  }
}

pub fn halves_of(white_space: Str) -> (SlotValue, SlotValue) {
  // Splitting makes no text that could leave its declaration.
  claim every half in [result.0, result.1] {
    half.text == white_space or is_keyword(half.text.bytes)
  }

  if split_white_space(white_space) is some((collapse, mode)) {
    (SlotValue { text: collapse }, SlotValue { text: mode })
  } else {
    whole = SlotValue { text: white_space, is_whole_white_space: true }
    (whole, whole)
  }
}

// Returns the text that a slot holds. For white-space, that's what its halves add up to.
pub fn look_up(values: SlotValues, slot: Slot) -> Str? {
  claim if slot.longhand != :white_space { result == values.get(slot)?.text }

  if slot.longhand == :white_space { return look_up_white_space(values, slot.condition) }
  (try values.get(slot)).text
}

fn look_up_white_space(values: SlotValues, condition: Condition) -> Str? {
  collapse = try values.get(collapse_slot(condition))
  mode = try values.get(mode_slot(condition))
  match (collapse.is_whole_white_space, mode.is_whole_white_space) {
    (true, true) => collapse.text
    (false, false) => join_white_space(collapse.text, mode.text)
    else => none
  }
}

// Returns the declaration whose rule gives a slot its value.
pub fn declaration_of(slot: Slot, value: SlotValue) -> Declaration {
  longhand = if value.is_whole_white_space { Longhand.white_space } else { slot.longhand }
  Declaration { slot: Slot { ..slot, longhand }, value: value.text }
}

pub fn collapse_slot(condition: Condition) -> Slot {
  Slot { condition, longhand: :white_space_collapse }
}

pub fn mode_slot(condition: Condition) -> Slot { Slot { condition, longhand: :text_wrap_mode } }

// The value that a declaration gives a slot, or none if it leaves that slot alone.
pub spec fn value_from(declaration: Declaration, slot: Slot) -> SlotValue? {
  if declaration.slot.condition != slot.condition { return none }
  match (declaration.slot.longhand, slot.longhand) {
    (:white_space, :white_space_collapse) => halves_of(declaration.value).0
    (:white_space, :text_wrap_mode) => halves_of(declaration.value).1
    (:white_space, _) => none
    (set, wanted) if set == wanted => SlotValue { text: declaration.value }
    else => none
  }
}

pub spec fn are_valid(values: SlotValues) -> Bool {
  every slot: Slot {
    if values.get(slot) is some(value) { may_hold(values, slot, value) }
  }
}

// white-space is only held as its halves. A whole value sets both, so each has that value, or a
// later one of its own.
spec fn may_hold(values: SlotValues, slot: Slot, value: SlotValue) -> Bool {
  if not value.is_whole_white_space { return slot.longhand != :white_space }
  slot.longhand is :white_space_collapse | :text_wrap_mode
    and split_white_space(value.text) is none
    and values.get(collapse_slot(slot.condition)) is some(collapse)
    and values.get(mode_slot(slot.condition)) is some(mode)
    and (collapse == mode or collapse.is_whole_white_space != mode.is_whole_white_space)
}
