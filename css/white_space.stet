// CSS's white-space is a shorthand, and it shares one of its longhands with text-wrap.
import ./longhands { Longhand }

pub const white_space_parts: List<Longhand> = [:white_space_collapse, :text_wrap_mode]

// Returns what a value of white-space gives each of its parts. That's none if only a browser can
// tell, as for `var(--spacing)` or a keyword that not all of them know.
pub fn split_white_space(value: Str) -> (Text, Text)? {
  claim if result is some((collapse, mode)) {
    is_keyword(collapse.bytes) and is_keyword(mode.bytes)
  }

  lower = value.lower_ascii()
  match lower.words().list() {
    ["normal"] => ("collapse", "wrap")
    ["pre"] => ("preserve", "nowrap")
    ["pre-wrap"] => ("preserve", "wrap")
    ["pre-line"] => ("preserve-breaks", "wrap")
    [word] if is_css_wide(word) => (word, word)
    [collapse] if is_collapse(collapse) => (collapse, "wrap")
    [mode] if is_mode(mode) => ("collapse", mode)
    [collapse, mode] if is_collapse(collapse) and is_mode(mode) => (collapse, mode)
    [mode, collapse] if is_collapse(collapse) and is_mode(mode) => (collapse, mode)
    else => none
  }
}

fn is_css_wide(word: Str) -> Bool {
  word is "inherit" | "initial" | "unset" | "revert" | "revert-layer"
}

fn is_collapse(word: Str) -> Bool {
  word is "collapse" | "preserve" | "preserve-breaks" | "break-spaces"
}

fn is_mode(word: Str) -> Bool { word is "wrap" | "nowrap" }

// Such a value can't leave its declaration.
pub spec fn is_keyword(value: [u8]) -> Bool {
  every byte in value { byte is 'a'..='z' | '-' }
}
