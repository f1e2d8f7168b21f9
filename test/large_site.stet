// Registers far more elements and rules than a real site has, in two orders.
import atomcss { Number, Sheet, Style }

const element_count = 50_000
const breakpoint_count = 500

const base = Style.of([
  :margin(:px(8)),
  :padding(:px(8)),
  :border(:px(1), :solid, :current),
  :hover([:color(:hex(0))]),
  :active([:opacity(0.8)]),
  :disabled([:checked([:opacity(0.5)])]),
  :focus_visible([:outline_style(:solid)]),
  :dark([:reduced_motion([:raw(:transition_duration, "0s")])]),
])

// Each element has three declarations of its own, and shares the rest.
fn element(index: Int) -> Style {
  base.then(Style.of([
    :margin_top(:px(Number(-index))),
    :hover([:color(:hex(index))]),
    :from_width(1 + index % breakpoint_count, [:z_index(i32(index))]),
  ]))
}

fn main() {
  var forward = Sheet(), backward = Sheet()
  for index in 0..element_count { _ = forward.register(element(index)) }
  for index in reverse 0..element_count { _ = backward.register(element(index)) }

  css = forward.css()
  if css != backward.css() { panic("the order of registration changed the sheet") }

  shared_rules = 3 + 4 + 12 + 4  // The margins that are left, paddings, border and variants
  rule_count = css.lines().count(line => line.trim().starts_with("."))
  if rule_count != 3 * element_count + shared_rules { panic("the sheet has {rule_count} rules") }
  if css.count("@media (width") != breakpoint_count { panic("a breakpoint's rules are scattered") }
}
