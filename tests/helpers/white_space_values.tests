// What each value of white-space in the tests means, by CSS Text Level 4.
import atomcss { RawValue }

// A value, and the two halves that a browser makes of it.
pub data Meaning { value: RawValue, collapse: RawValue, mode: RawValue }

fn means(value: RawValue, collapse: RawValue, mode: RawValue) -> Meaning {
  Meaning { value, collapse, mode }
}

// One name for each pair of halves that has any. A lookup answers with these.
pub const usual_names: List<Meaning> = [
  means("normal", "collapse", "wrap"),
  means("nowrap", "collapse", "nowrap"),
  means("pre", "preserve", "nowrap"),
  means("pre-wrap", "preserve", "wrap"),
  means("pre-line", "preserve-breaks", "wrap"),
  means("break-spaces", "break-spaces", "wrap"),
  means("preserve-breaks nowrap", "preserve-breaks", "nowrap"),
  means("break-spaces nowrap", "break-spaces", "nowrap"),
  means("inherit", "inherit", "inherit"),
  means("initial", "initial", "initial"),
  means("unset", "unset", "unset"),
  means("revert", "revert", "revert"),
  means("revert-layer", "revert-layer", "revert-layer"),
]

pub const other_spellings: List<Meaning> = [
  means("collapse", "collapse", "wrap"),
  means("wrap", "collapse", "wrap"),
  means("PRE-Wrap", "preserve", "wrap"),
  means("preserve", "preserve", "wrap"),
  means("preserve-breaks", "preserve-breaks", "wrap"),
  means("preserve nowrap", "preserve", "nowrap"),
  means("nowrap preserve", "preserve", "nowrap"),
  means("NOWRAP  preserve", "preserve", "nowrap"),
  means("break-spaces  nowrap", "break-spaces", "nowrap"),
]

// The page has `--code: pre` and `--poem: pre-line`, and not every browser knows the last.
pub const split_only_by_a_browser: List<Meaning> = [
  means("var(--code)", "preserve", "nowrap"),
  means("var(--poem)", "preserve-breaks", "wrap"),
  means("preserve-spaces", "preserve-spaces", "wrap"),
]

// These mean nothing, so a browser ignores them.
pub const mistakes: List<RawValue> = ["pre nowrap", "wrap nowrap", "balance"]

const meanings = usual_names + other_spellings + split_only_by_a_browser

pub fn meaning_of(value: Str) -> Meaning? {
  try meanings.first_where(meaning => meaning.value.equals_no_case_ascii(value))
}

pub fn usual_name(collapse: Str, mode: Str) -> Text? {
  found = try usual_names.first_where(name => {
    name.collapse.equals_no_case_ascii(collapse) and name.mode.equals_no_case_ascii(mode)
  })

  Text(found.value)
}
