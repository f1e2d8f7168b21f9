// Values that are given as CSS text, such as `inherit` or `calc(100% - var(--gap))`.
part proofs/raw_values

// Text that can't reach outside its declaration. Whether it suits its property isn't checked.
pub type RawValue = Text where is_self_contained(it)

// These are refused even in a string. An escape could hide any of the others, a control character
// can end a string, and `<` could end a <style> element around the sheet.
const never_allowed = ascii_set_where(byte => byte < ' ' or byte is '\\' | '<')

fn is_self_contained(value: Str) -> Bool {
  claim if result { stays_inside(value.trim().bytes) }

  if value.is_blank() or value.find_in(never_allowed) is not none { return false }

  written = value.trim().bytes
  var closers = List<u8>(), open_quote: u8? = none, in_bare_url = false
  for at, byte in written {
    invariant every urls: [Int] {
      keeps_up(reading(written, at, urls), closers, open_quote, in_bare_url)
    }

    if open_quote is some(quote) {
      if byte == quote { open_quote = none }
      continue
    }

    match byte {
      // These would end the declaration or its rule, or let `!important` beat a later variant.
      ';' | '{' | '}' | '!' => return false
      '/' if written.get(at + 1) == '*' => return false

      // A browser ends a bare URL at the first `)`, even one that seems to be in a string.
      '"' | '\'' => if in_bare_url { return false } else { open_quote = byte }
      '(' => {
        closers.push(')')
        if starts_bare_url(written[..at], written[at + 1..]) { in_bare_url = true }
      }
      '[' => closers.push(']')
      ')' | ']' => {
        if closers.pop() != byte { return false }
        if byte == ')' { in_bare_url = false }
      }
      else => {}
    }
  }

  closers.is_empty() and open_quote is none
}

// Takes the text on each side of a `(`.
fn starts_bare_url(before: [u8], after: [u8]) -> Bool {
  before.last_items(3).equals_no_case_ascii("url")
    and after.trim_start().first() is not some('"' | '\'')
}

pub proof fn raw_values_stay_inside(value: RawValue) { claim stays_inside(value.trim().bytes) }

// How a browser reads a value, by CSS Syntax Level 3

// True if a browser gets to the end of the value with nothing left open, so that the `}` after it
// closes its rule. Browsers differ on where a word starts, and so on which `url(` begins a URL. So
// this has to hold whichever of them do, and `urls` has the positions of their brackets.
pub spec fn stays_inside(value: [u8]) -> Bool {
  every urls: [Int] {
    reading(value, value.size, urls).place is :between_tokens
      and reading(value, value.size, urls).awaited.size == 0
  }
}

// `outside` stands for anything that may have left the declaration, or made it !important.
spec type Place = between_tokens | in_string(u8) | in_url | outside

// `awaited` has the closing bracket for each one that's open.
spec data Reading { place: Place, awaited: [u8] }

// Where a browser is after the first `size` bytes.
spec fn reading(value: [u8], size: Int, urls: [Int]) -> Reading {
  decreases size

  if not (0 < size <= value.size) { return Reading { place: :between_tokens, awaited: [] } }
  after_byte(reading(value, size - 1, urls), value, size - 1, urls.has(size - 1))
}

spec fn after_byte(before: Reading, value: [u8], at: Int, may_be_url: Bool) -> Reading {
  byte = value.get(at) else return before
  awaited = before.awaited
  outside = Reading { place: :outside, awaited }
  closed = Reading { place: :between_tokens, awaited: awaited[..max(awaited.size - 1, 0)] }

  // Escapes aren't followed, and a `<` could be read as HTML.
  if byte is '\\' | '<' { return outside }

  match before.place {
    :outside => outside
    :in_url => if byte == ')' { closed } else { before }
    :in_string(quote) if byte == quote => Reading { place: :between_tokens, awaited }
    :in_string(_) => if byte is '\n' | '\r' | 0x0c { outside } else { before }
    :between_tokens => match byte {
      '"' | '\'' => Reading { place: :in_string(byte), awaited }
      '/' if value.get(at + 1) == '*' => outside
      '(' if may_be_url and looks_like_url(value, at) => Reading {
        place: :in_url,
        awaited: awaited + [')'],
      }
      '(' => Reading { place: :between_tokens, awaited: awaited + [')'] }
      '[' => Reading { place: :between_tokens, awaited: awaited + [']'] }
      '{' => Reading { place: :between_tokens, awaited: awaited + ['}'] }
      _ if awaited.last() == byte => closed
      ';' | '}' | '!' if awaited.size == 0 => outside
      else => before
    }
  }
}

// True if the `(` at `at` comes after the letters url, and no string comes next.
spec fn looks_like_url(value: [u8], at: Int) -> Bool {
  3 <= at < value.size
    and value[at - 3] is 'u' | 'U'
    and value[at - 2] is 'r' | 'R'
    and value[at - 1] is 'l' | 'L'
    and not any next in at + 1..value.size {
      value[next] is '"' | '\''
        and every between in at + 1..next { value[between] is ' ' | '\t' | '\n' | '\r' | 0x0c }
    }
}
