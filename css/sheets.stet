// Collects the declarations that elements use, and writes their rules.
import ./cascade { Style }
import ./class_names { class_name }
import ./conditions { Condition }
import ./declarations { Declaration, is_in_sheet_order, sheet_order }

pub type Sheet { declarations: Set<Declaration> }

pub fn Sheet.new() -> Sheet {
  claim every rule: Declaration { not result.has(rule) }

  Sheet { declarations: Set() }
}

// Adds a style's rules to the sheet, and returns the text for an element's class attribute. To give
// an element several styles, combine them first. Joining two class lists overrides nothing.
pub fn Sheet.register(edit self, style: Style) -> Text {
  claim every rule: Declaration { @has(rule) == ((old self).has(rule) or style.sets(rule)) }
  claim result == class_list(style)

  declarations = style.declarations()
  @declarations.extend(declarations)
  declarations.map(class_name).join(" ")
}

// Adds the rules of another sheet, such as one for a part of the page that was rendered separately.
// The class lists from both sheets stay valid.
pub fn Sheet.merge(edit self, other: Sheet) {
  claim every rule: Declaration { @has(rule) == ((old self).has(rule) or other.has(rule)) }

  @declarations.add_all(other.declarations)
}

// Returns the declaration of each rule, in the sheet's order.
pub fn Sheet.rules(self) -> List<Declaration> {
  claim every rule: Declaration { result.has(rule) == @has(rule) }
  claim is_in_sheet_order(result)

  @declarations.keys().sorted_by(sheet_order)
}

// Returns the text of the style sheet, with one rule on each line.
pub fn Sheet.css(self) -> Text { sheet_css(@rules()) }

fn sheet_css(rules: [Declaration]) -> Text {
  var css = ""
  for group in rules.chunks_by(rule => rule.slot.condition) {
    if media_query(group[0].slot.condition) is some(query) {
      css.add("@media {query} \{\n")
      for rule in group { css.add("  {rule_css(rule)}\n") }
      css.add("}\n")
    } else {
      for rule in group { css.add("{rule_css(rule)}\n") }
    }
  }

  css
}

fn rule_css(rule: Declaration) -> Text {
  hover = if rule.slot.condition.hover { ":hover" } else { "" }
  focus = if rule.slot.condition.focus { ":focus" } else { "" }
  ".{class_name(rule)}{hover}{focus} \{ {rule.slot.longhand.css()}: {rule.value} }"
}

fn media_query(condition: Condition) -> Text? {
  var tests = List<Text>()
  if condition.from_width > 0 { tests.push("(width >= {condition.from_width}px)") }
  if condition.below_width is some(width) { tests.push("(width < {width}px)") }
  if tests.is_empty() { none } else { tests.join(" and ") }
}

pub spec fn Sheet.has(self, rule: Declaration) -> Bool { @declarations.has(rule) }

// For the claim that an element's classes depend on its style alone, and not on the sheet.
fn class_list(style: Style) -> Text { style.declarations().map(class_name).join(" ") }

// With the claim on `register`, this means that the order of registration can't change the text.
pub proof fn same_rules_same_text(a: Sheet, b: Sheet) {
  require every rule: Declaration { a.has(rule) == b.has(rule) }
  claim a.css() == b.css()

  same_members_sorted(a.rules(), b.rules(), (x, y) => sheet_order(x) < sheet_order(y))
}

// An element's rules are in the same order in every sheet, whatever else is registered there.
pub proof fn other_styles_change_nothing(sheet: Sheet, style: Style) {
  require every rule: Declaration {
    if style.sets(rule) { sheet.has(rule) }
  }

  claim sheet.rules().filter(rule => style.sets(rule)) == style.declarations()

  same_members_sorted(
    sheet.rules().filter(rule => style.sets(rule)),
    style.declarations(),
    (x, y) => sheet_order(x) < sheet_order(y),
  )
}
