// Lemmas for the proof that different declarations have different names.
part of class_names

// The first two hyphens divide a name into its three parts.
proof fn name_splits(declaration: Declaration) {
  spec slot = declaration.slot
  spec rest = slot.longhand.name.bytes + ['-'] + spelled_value(declaration.value.bytes)
  claim spelled_name(declaration).cut('-')
    == (['s'] + spelled_condition(slot.condition), some(rest))
  claim rest.cut('-') == (slot.longhand.name.bytes, some(spelled_value(declaration.value.bytes)))

  cut_join(['s'] + spelled_condition(slot.condition), '-', rest)
}

proof fn conditions_differ(a: Condition, b: Condition) {
  claim if spelled_condition(a) == spelled_condition(b) { a == b }

  widths_differ(a, b)
}

proof fn widths_differ(a: Condition, b: Condition) {
  claim if spelled_widths(a) == spelled_widths(b) {
    a.from_width == b.from_width and a.below_width == b.below_width
  }
}

proof fn longhands_differ(a: Longhand, b: Longhand) {
  claim if a.name == b.name { a == b }
}

proof fn values_differ(a: [u8], b: [u8]) {
  claim if spelled_value(a) == spelled_value(b) { a == b }

  if a.size > 0 and b.size > 0 {
    codec.hex_round_trip([a[0]])
    codec.hex_round_trip([b[0]])
    values_differ(a[1..], b[1..])
  }
}

proof fn longhand_is_plain(longhand: Longhand) {
  claim every byte in longhand.name.bytes { is_plain(byte) }
}
