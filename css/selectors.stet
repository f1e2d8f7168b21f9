// Writes the part of a rule's selector that tests the element's state.
import ./conditions { Condition, Screen, holds, media_holds }

// The states go in `:where`, which adds nothing to a selector's specificity. Otherwise a browser
// would prefer the rule that names more of them, wherever it is in the sheet.
pub fn states_css(condition: Condition) -> Text {
  claim result.bytes == spelled_states(condition)

  var states = ""
  if condition.hover { states.add(":hover") }
  if condition.focus { states.add(":focus") }
  if condition.focus_visible { states.add(":focus-visible") }
  if condition.active { states.add(":active") }
  if condition.checked { states.add(":checked") }
  if condition.disabled { states.add(":disabled") }

  // This can't be `:enabled`, which a link doesn't match.
  if condition.hover or condition.active { states.add(":not(:disabled)") }
  if states.is_empty() { "" } else { ":where({states})" }
}

// A rule applies just when its query holds and the element matches its selector.
pub proof fn selectors_match_their_condition(condition: Condition, screen: Screen) {
  claim holds(condition, screen) == (media_holds(condition, screen) and selects(condition, screen))
}

pub proof fn disabled_elements_ignore_the_pointer(condition: Condition, screen: Screen) {
  require screen.disabled
  claim selects(condition, screen)
    == selects(condition, Screen { ..screen, hover: false, active: false })
}

// These say what that text is, and what a browser makes of it.

spec type PseudoClass = hover | focus | focus_visible | active | checked | disabled | not_disabled

pub spec fn spelled_states(condition: Condition) -> [u8] {
  states = pseudo_classes(condition).flat_map(state => spelled_pseudo_class(state))
  if states.is_empty() { "" } else { ":where(" + states + ")" }
}

spec fn pseudo_classes(condition: Condition) -> [PseudoClass] {
  only_if(condition.hover, :hover)
    + only_if(condition.focus, :focus)
    + only_if(condition.focus_visible, :focus_visible)
    + only_if(condition.active, :active)
    + only_if(condition.checked, :checked)
    + only_if(condition.disabled, :disabled)
    + only_if(condition.hover or condition.active, :not_disabled)
}

spec fn only_if(is_needed: Bool, state: PseudoClass) -> [PseudoClass] {
  if is_needed { [state] } else { [] }
}

spec fn spelled_pseudo_class(state: PseudoClass) -> [u8] {
  match state {
    :hover => ":hover"
    :focus => ":focus"
    :focus_visible => ":focus-visible"
    :active => ":active"
    :checked => ":checked"
    :disabled => ":disabled"
    :not_disabled => ":not(:disabled)"
  }
}

spec fn selects(condition: Condition, screen: Screen) -> Bool {
  every state in pseudo_classes(condition) { matches(state, screen) }
}

spec fn matches(state: PseudoClass, screen: Screen) -> Bool {
  match state {
    :hover => screen.hover
    :focus => screen.focus or screen.focus_visible
    :focus_visible => screen.focus_visible
    :active => screen.active
    :checked => screen.checked
    :disabled => screen.disabled
    :not_disabled => not screen.disabled
  }
}
