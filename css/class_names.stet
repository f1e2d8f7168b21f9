// Names the class of a declaration.
//
// A name spells out its whole declaration. A hash could give two declarations one name, and a
// counter would make names depend on the order of registration.
import ./conditions { Condition }
import ./declarations { Declaration }

// For example, `margin-top: 8px` is s-margin_top-8px, and shw600-margin_top-8px when it's for
// hovering on a screen of 600px or more.
pub fn class_name(declaration: Declaration) -> Text {
  slot = declaration.slot
  "s{condition_code(slot.condition)}-{slot.longhand.name}-{escape(declaration.value)}"
}

fn condition_code(condition: Condition) -> Text {
  var code = ""
  if condition.hover { code.add("h") }
  if condition.focus { code.add("f") }
  if condition.from_width > 0 { code.add("w{condition.from_width}") }
  if condition.below_width is some(width) { code.add("b{width}") }
  code
}

// Writes other bytes as an underscore and two hex digits. That includes capitals, since a page in
// quirks mode ignores the case of a class.
fn escape(value: Str) -> Text {
  var escaped = ""
  for byte in value.bytes {
    if byte is 'a'..='z' | '0'..='9' | '-' {
      escaped.push(byte)
    } else {
      escaped.add("_{Int(byte).hex(2)}")
    }
  }

  escaped
}
