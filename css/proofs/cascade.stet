// Lemmas for the proof that styles are equal just when their declarations are.
part of cascade

proof fn values_fix_declarations(a: Style, b: Style) {
  require a == b
  claim a.declarations() == b.declarations()

  same_members_sorted(a.declarations(), b.declarations(), (x, y) => sheet_order(x) < sheet_order(y))
}

proof fn declarations_fix_values(a: Style, b: Style) {
  require a.is_valid(), b.is_valid(), a.declarations() == b.declarations()
  claim a == b

  prove every slot: Slot { a.held(slot) == b.held(slot) } by {
    held_by_both(a, b, slot)
    held_by_both(b, a, slot)
  }
}

proof fn held_by_both(a: Style, b: Style, slot: Slot) {
  require a.is_valid(), b.is_valid(), a.declarations() == b.declarations()
  claim a.held(slot) is none or a.held(slot) == b.held(slot)

  if a.held(slot) is some(value) { nothing_else_is_written(b, declaration_of(slot, value)) }
  if b.held(slot) is not none { every_value_is_written(b, slot) }
}
