// Writes the @media query that tests a condition's widths and the reader's preferences.
import ./conditions { Condition }

// Returns none if the condition only tests the element's state, or nothing.
pub fn media_query(condition: Condition) -> Text? {
  claim result?.bytes == spelled_query(condition)

  var query: Text? = none
  if condition.from_width > 0 { add_test(edit query, "(width >= {condition.from_width}px)") }
  if condition.below_width is some(width) { add_test(edit query, "(width < {width}px)") }
  if condition.scheme is some(scheme) {
    add_test(edit query, "(prefers-color-scheme: {scheme.name})")
  }

  if condition.reduced_motion { add_test(edit query, "(prefers-reduced-motion: reduce)") }
  query
}

fn add_test(edit query: Text?, take test: Text) {
  claim query?.bytes == spelled_and((old query)?.bytes, (old test).bytes)

  query = if query is some(earlier) { "{earlier} and {test}" } else { test }
}

// These say what that text is.

pub spec fn spelled_query(condition: Condition) -> [u8]? {
  scheme: [u8]? = match condition.scheme {
    none => none
    some(:dark) => "(prefers-color-scheme: dark)"
    some(:light) => "(prefers-color-scheme: light)"
  }

  motion: [u8]? = if condition.reduced_motion { "(prefers-reduced-motion: reduce)" } else { none }
  spelled_and(spelled_and(spelled_range(condition), scheme), motion)
}

spec fn spelled_and(a: [u8]?, b: [u8]?) -> [u8]? {
  if a is some(first) and b is some(second) { first + " and " + second } else { a else b }
}

spec fn spelled_range(condition: Condition) -> [u8]? {
  from = "(width >= " + decimal(condition.from_width) + "px)"
  match (condition.from_width, condition.below_width) {
    (0, none) => none
    (_, none) => from
    (0, some(end)) => "(width < " + decimal(end) + "px)"
    (_, some(end)) => from + " and (width < " + decimal(end) + "px)"
  }
}
