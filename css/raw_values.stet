// Values that are given as CSS text, such as `inherit` or `calc(100% - var(--gap))`.

// Text that can't reach outside its declaration. Whether it suits its property isn't checked.
pub type RawValue = Text where is_self_contained(it)

// These are refused even in a string. An escape could hide any of the others, a control character
// can end a string, and `<` could end a <style> element around the sheet.
const never_allowed = ascii_set_where(byte => byte < ' ' or byte is '\\' | '<')

fn is_self_contained(value: Str) -> Bool {
  if value.is_blank() or value.find_in(never_allowed) is not none { return false }

  var closers = List<u8>(), open_quote: u8? = none, in_bare_url = false
  for at, byte in value.bytes {
    if open_quote is some(quote) {
      if byte == quote { open_quote = none }
      continue
    }

    match byte {
      // These would end the declaration or its rule, or let `!important` beat a later variant.
      ';' | '{' | '}' | '!' => return false
      '/' if value.get(at + 1) == '*' => return false

      // A browser ends a bare URL at the first `)`, even one that seems to be in a string.
      '"' | '\'' => if in_bare_url { return false } else { open_quote = byte }
      '(' => {
        closers.push(')')
        if starts_bare_url(value.bytes[..at], value.bytes[at + 1..]) { in_bare_url = true }
      }
      '[' => closers.push(']')
      ')' | ']' => {
        if closers.pop() != byte { return false }
        if byte == ')' { in_bare_url = false }
      }
      else => {}
    }
  }

  closers.is_empty() and open_quote is none
}

// Takes the text on each side of a `(`.
fn starts_bare_url(before: [u8], after: [u8]) -> Bool {
  before.last_items(3).equals_no_case_ascii("url")
    and after.trim_start().first() is not some('"' | '\'')
}
