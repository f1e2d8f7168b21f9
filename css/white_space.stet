// CSS's white-space is a shorthand for two halves, white-space-collapse and text-wrap-mode. The
// shorthand text-wrap sets the second one too.

// Returns what a value of white-space gives each half. That's none if only a browser can tell, as
// for `var(--spacing)`, a keyword that not all browsers know, or a mistake.
pub fn split_white_space(value: Str) -> (Text, Text)? {
  claim if result is some((collapse, mode)) {
    is_keyword(collapse.bytes) and is_keyword(mode.bytes)
  }

  lower = value.lower_ascii()
  match lower.words().list() {
    ["normal"] => ("collapse", "wrap")
    ["pre"] => ("preserve", "nowrap")
    ["pre-wrap"] => ("preserve", "wrap")
    ["pre-line"] => ("preserve-breaks", "wrap")
    [word] if is_css_wide(word) => (word, word)
    [collapse] if is_collapse(collapse) => (collapse, "wrap")
    [mode] if is_mode(mode) => ("collapse", mode)
    [collapse, mode] if is_collapse(collapse) and is_mode(mode) => (collapse, mode)
    [mode, collapse] if is_collapse(collapse) and is_mode(mode) => (collapse, mode)
    else => none
  }
}

// Returns the white-space that splits into these halves, by its usual name, or none if none does.
pub fn join_white_space(collapse: Str, mode: Str) -> Str? {
  claim if result is some(whole) {
    split_white_space(whole) == (collapse.lower_ascii(), mode.lower_ascii())
  }

  match (collapse.lower_ascii(), mode.lower_ascii()) {
    ("collapse", "wrap") => "normal"
    ("collapse", "nowrap") => "nowrap"
    ("preserve", "wrap") => "pre-wrap"
    ("preserve", "nowrap") => "pre"
    ("preserve-breaks", "wrap") => "pre-line"
    ("preserve-breaks", "nowrap") => "preserve-breaks nowrap"
    ("break-spaces", "wrap") => "break-spaces"
    ("break-spaces", "nowrap") => "break-spaces nowrap"
    ("inherit", "inherit") => "inherit"
    ("initial", "initial") => "initial"
    ("unset", "unset") => "unset"
    ("revert", "revert") => "revert"
    ("revert-layer", "revert-layer") => "revert-layer"
    else => none
  }
}

fn is_css_wide(word: Str) -> Bool {
  word is "inherit" | "initial" | "unset" | "revert" | "revert-layer"
}

fn is_collapse(word: Str) -> Bool {
  word is "collapse" | "preserve" | "preserve-breaks" | "break-spaces"
}

fn is_mode(word: Str) -> Bool { word is "wrap" | "nowrap" }

// Such a value can't leave its declaration.
pub spec fn is_keyword(value: [u8]) -> Bool {
  every byte in value { byte is 'a'..='z' | '-' }
}
