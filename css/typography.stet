// The values of properties for text and the pointer. A keyword is its case's name, with hyphens.

pub type Font = named(Text) | serif | sans_serif | monospace | cursive | system_ui

// The first font that the visitor has is used.
pub type Fonts = List<Font> where not it.is_empty()

// Normal text is 400, and bold is 700.
pub type FontWeight = Int where 1 <= it <= 1000

pub type FontStyle = normal | italic | oblique
pub type TextAlign = start | end | left | right | center | justify
pub type TextLine = underline | overline | line_through
pub type TextTransform = uppercase | lowercase | capitalize
pub type TextWrap = wrap | nowrap | balance | pretty
pub type WhiteSpace = normal | nowrap | pre | pre_wrap | pre_line | break_spaces

pub type Cursor =
  | auto
  | default
  | pointer
  | text
  | move
  | grab
  | grabbing
  | wait
  | help
  | not_allowed

pub fn Font.css(self) -> Text {
  claim if self is :named(_) { is_one_string(result.bytes) }

  match self {
    :named(name) => quoted(name)
    :serif => "serif"
    :sans_serif => "sans-serif"
    :monospace => "monospace"
    :cursive => "cursive"
    :system_ui => "system-ui"
  }
}

// Writes any text as a CSS string. Only letters, digits, spaces and hyphens stay as they are, so it
// can't end the string, or a <style> element around the sheet.
fn quoted(text: Str) -> Text {
  claim is_one_string(result.bytes)

  var css = `"`
  for char in text.chars {
    invariant every at in 1..css.size { ' ' <= css[at] <= '~' and css[at] is not '"' | '<' }

    if char is 'a'..='z' | 'A'..='Z' | '0'..='9' | ' ' | '-' {
      css.push_char(char)
    } else {
      css.add("\\{Int(char).hex(1)} ")  // The space ends the escape, and isn't part of the text.
    }
  }

  css + `"`
}

// True if a browser reads this as a string that ends at its last byte, and none of it as HTML.
spec fn is_one_string(css: [u8]) -> Bool {
  last = css.size - 1
  last >= 1
    and css[0] == '"'
    and css[last] == '"'
    and css[last - 1] != '\\'
    and every at in 1..last { ' ' <= css[at] <= '~' and css[at] is not '"' | '<' }
}
