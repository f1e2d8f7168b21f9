// Collects the declarations that elements use, and writes their rules.
import ./cascade { Style }
import ./class_names { class_name }
import ./conditions { Condition }
import ./declarations { Declaration, sheet_order }

pub type Sheet { declarations: Set<Declaration> }

pub fn Sheet.new() -> Sheet { Sheet { declarations: Set() } }

// Adds a style's rules to the sheet, and returns the text for an element's class attribute. To give
// an element several styles, combine them first. Joining two class lists overrides nothing.
pub fn Sheet.register(edit self, style: Style) -> Text {
  declarations = style.declarations()
  @declarations.extend(declarations)
  declarations.map(class_name).join(" ")
}

// Adds the rules of another sheet, such as one for a part of the page that was rendered separately.
// The class lists from both sheets stay valid.
pub fn Sheet.merge(edit self, other: Sheet) { @declarations.add_all(other.declarations) }

// Returns the declaration of each rule, in the sheet's order.
pub fn Sheet.rules(self) -> List<Declaration> { @declarations.keys().sorted_by(sheet_order) }

// Returns the text of the style sheet, with one rule on each line.
pub fn Sheet.css(self) -> Text { sheet_css(@rules()) }

fn sheet_css(rules: [Declaration]) -> Text {
  var css = ""
  for group in rules.chunks_by(rule => rule.slot.condition) {
    if media_query(group[0].slot.condition) is some(query) {
      css.add("@media {query} \{\n")
      for rule in group { css.add("  {rule_css(rule)}\n") }
      css.add("}\n")
    } else {
      for rule in group { css.add("{rule_css(rule)}\n") }
    }
  }

  css
}

fn rule_css(rule: Declaration) -> Text {
  hover = if rule.slot.condition.hover { ":hover" } else { "" }
  focus = if rule.slot.condition.focus { ":focus" } else { "" }
  ".{class_name(rule)}{hover}{focus} \{ {rule.slot.longhand.css()}: {rule.value} }"
}

fn media_query(condition: Condition) -> Text? {
  var tests = List<Text>()
  if condition.from_width > 0 { tests.push("(width >= {condition.from_width}px)") }
  if condition.below_width is some(width) { tests.push("(width < {width}px)") }
  if tests.is_empty() { none } else { tests.join(" and ") }
}
