// Collects the declarations that elements use, and writes their rules.
import ./cascade { Style }
import ./class_names { class_name, spelled_name }
import ./declarations { Declaration, is_in_sheet_order, sheet_order }
import ./media_queries { media_query, spelled_query }
import ./selectors { spelled_states, states_css }

pub type Sheet { declarations: Set<Declaration> }

pub fn Sheet.new() -> Sheet {
  claim every rule: Declaration { not result.has(rule) }

  Sheet { declarations: Set() }
}

// Adds a style's rules to the sheet, and returns the text for an element's class attribute. To give
// an element several styles, combine them first. Joining two class lists overrides nothing.
pub fn Sheet.register(edit self, style: Style) -> Text {
  claim every rule: Declaration { @has(rule) == ((old self).has(rule) or style.sets(rule)) }
  claim result == class_list(style)

  declarations = style.declarations()
  @declarations.extend(declarations)
  declarations.map(class_name).join(" ")
}

// Adds the rules of another sheet, such as one for a part of the page that was rendered separately.
// The class lists from both sheets stay valid.
pub fn Sheet.merge(edit self, other: Sheet) {
  claim every rule: Declaration { @has(rule) == ((old self).has(rule) or other.has(rule)) }

  @declarations.add_all(other.declarations)
}

// Returns the declaration of each rule, in the sheet's order.
pub fn Sheet.rules(self) -> List<Declaration> {
  claim every rule: Declaration { result.has(rule) == @has(rule) }
  claim is_in_sheet_order(result)

  @declarations.keys().sorted_by(sheet_order)
}

// Returns the text of the style sheet, with one rule on each line.
pub fn Sheet.css(self) -> Text {
  claim result.bytes == spelled_sheet(@rules())

  sheet_css(@rules())
}

fn sheet_css(rules: [Declaration]) -> Text {
  claim result.bytes == spelled_sheet(rules)

  var css = ""
  for group in rules.chunks_by(rule => rule.slot.condition) { add_group(edit css, group) }
  css
}

// Writes rules that have the same condition.
fn add_group(edit css: Text, group: [Declaration]) {
  require not group.is_empty()
  claim css.bytes == (old css).bytes + spelled_group(group)

  if media_query(group[0].slot.condition) is some(query) {
    css.add("@media {query} \{\n")
    add_rules(edit css, group, "  ")
    css.add("}\n")
  } else {
    add_rules(edit css, group, "")
  }
}

fn add_rules(edit css: Text, rules: [Declaration], indent: Str) {
  claim css.bytes == (old css).bytes + spelled_lines(rules, indent.bytes)

  for rule in rules { css.add("{indent}{rule_css(rule)}\n") }
}

fn rule_css(rule: Declaration) -> Text {
  claim result.bytes == spelled_rule(rule)

  states = states_css(rule.slot.condition)
  ".{class_name(rule)}{states} \{ {rule.slot.longhand.css()}: {rule.value} }"
}

pub spec fn Sheet.has(self, rule: Declaration) -> Bool { @declarations.has(rule) }

// For the claim that an element's classes depend on its style alone, and not on the sheet.
fn class_list(style: Style) -> Text { style.declarations().map(class_name).join(" ") }

// With the claim on `register`, this means that the order of registration can't change the text.
pub proof fn same_rules_same_text(a: Sheet, b: Sheet) {
  require every rule: Declaration { a.has(rule) == b.has(rule) }
  claim a.css() == b.css()

  same_members_sorted(a.rules(), b.rules(), (x, y) => sheet_order(x) < sheet_order(y))
}

// An element's rules are in the same order in every sheet, whatever else is registered there.
pub proof fn other_styles_change_nothing(sheet: Sheet, style: Style) {
  require every rule: Declaration {
    if style.sets(rule) { sheet.has(rule) }
  }

  claim sheet.rules().filter(rule => style.sets(rule)) == style.declarations()

  same_members_sorted(
    sheet.rules().filter(rule => style.sets(rule)),
    style.declarations(),
    (x, y) => sheet_order(x) < sheet_order(y),
  )
}

// These say what the sheet's text is: each rule once, in order, under its own condition's query.

spec fn spelled_sheet(rules: [Declaration]) -> [u8] {
  rules.chunks_by(rule => rule.slot.condition).flat_map(group => spelled_group(group))
}

spec fn spelled_group(group: [Declaration]) -> [u8] {
  first = group.first() else return []
  if spelled_query(first.slot.condition) is some(query) {
    "@media " + query + " \{\n" + spelled_lines(group, "  ") + "}\n"
  } else {
    spelled_lines(group, "")
  }
}

spec fn spelled_lines(rules: [Declaration], indent: [u8]) -> [u8] {
  rules.flat_map(rule => indent + spelled_rule(rule) + "\n")
}

spec fn spelled_rule(rule: Declaration) -> [u8] {
  states = spelled_states(rule.slot.condition)
  property = rule.slot.longhand.name.bytes.replace("_", "-")
  "." + spelled_name(rule) + states + " \{ " + property + ": " + rule.value.bytes + " }"
}
