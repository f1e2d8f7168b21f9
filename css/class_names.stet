// Names the class of a declaration.
//
// A name spells out its whole declaration. A hash could give two declarations one name, and a
// counter would make names depend on the order of registration.
part proofs/class_names

import codec
import ./conditions { Condition }
import ./declarations { Declaration }
import ./longhands { Longhand }

// For example, `margin-top: 8px` is s-margin_top-8px, and shw600-margin_top-8px when it's for
// hovering on a screen of 600px or more.
pub fn class_name(declaration: Declaration) -> Text {
  claim result.bytes == spelled_name(declaration)

  slot = declaration.slot
  "s{condition_code(slot.condition)}-{slot.longhand.name}-{escape(declaration.value)}"
}

fn condition_code(condition: Condition) -> Text {
  claim result.bytes == spelled_condition(condition)

  var code = ""
  if condition.hover { code.add("h") }
  if condition.focus { code.add("f") }
  if condition.focus_visible { code.add("v") }
  if condition.active { code.add("a") }
  if condition.checked { code.add("c") }
  if condition.disabled { code.add("d") }
  if condition.scheme == :dark { code.add("k") }
  if condition.scheme == :light { code.add("l") }
  if condition.reduced_motion { code.add("r") }
  if condition.from_width > 0 { code.add("w{condition.from_width}") }
  if condition.below_width is some(width) { code.add("b{width}") }
  code
}

// Keeps small letters, digits and hyphens, and writes any other byte as an underscore and two hex
// digits. That includes capitals, since a page in quirks mode ignores the case of a class.
fn escape(value: Str) -> Text {
  claim result.bytes == spelled_value(value.bytes)

  var escaped = ""
  for byte in value.bytes {
    if byte is 'a'..='z' | '0'..='9' | '-' {
      escaped.push(byte)
    } else {
      escaped.push('_')
      codec.add_hex(edit escaped, [byte])
    }
  }

  escaped
}

pub proof fn only_equals_share_a_class(a: Declaration, b: Declaration) {
  claim (class_name(a) == class_name(b)) == (a == b)

  name_splits(a)
  name_splits(b)
  conditions_differ(a.slot.condition, b.slot.condition)
  longhands_differ(a.slot.longhand, b.slot.longhand)
  values_differ(a.value.bytes, b.value.bytes)
}

// A space would split a class in two, a quote would end its attribute, and a page in quirks mode
// takes two names for one if only their case differs.
pub proof fn names_need_no_escaping(declaration: Declaration) {
  claim class_name(declaration).bytes.first() == 's'
  claim every byte in class_name(declaration).bytes { is_plain(byte) }

  longhand_is_plain(declaration.slot.longhand)
}

spec fn is_plain(byte: u8) -> Bool { byte is 'a'..='z' | '0'..='9' | '-' | '_' }

// These say what the functions above write, as bytes that the lemmas can take apart.

pub spec fn spelled_name(declaration: Declaration) -> [u8] {
  slot = declaration.slot
  (['s'] + spelled_condition(slot.condition))
    + ['-']
    + (slot.longhand.name.bytes + ['-'] + spelled_value(declaration.value.bytes))
}

spec fn spelled_condition(condition: Condition) -> [u8] {
  letter(condition.hover, 'h')
    + letter(condition.focus, 'f')
    + letter(condition.focus_visible, 'v')
    + letter(condition.active, 'a')
    + letter(condition.checked, 'c')
    + letter(condition.disabled, 'd')
    + letter(condition.scheme == :dark, 'k')
    + letter(condition.scheme == :light, 'l')
    + letter(condition.reduced_motion, 'r')
    + spelled_widths(condition)
}

spec fn letter(is_needed: Bool, byte: u8) -> [u8] {
  if is_needed { [byte] } else { [] }
}

spec fn spelled_widths(condition: Condition) -> [u8] {
  from = spelled_from(condition.from_width)
  if condition.below_width is some(width) { from + ['b'] + decimal(width) } else { from }
}

spec fn spelled_from(width: Int) -> [u8] {
  if width > 0 { ['w'] + decimal(width) } else { [] }
}

spec fn spelled_value(value: [u8]) -> [u8] { value.flat_map(byte => spelled_byte(byte)) }

spec fn spelled_byte(byte: u8) -> [u8] {
  if byte is 'a'..='z' | '0'..='9' | '-' { [byte] } else { ['_'] + codec.hex_of([byte]) }
}
