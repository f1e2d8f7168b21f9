// White space, its two halves and text wrap: what a style holds, and what a browser shows.
import atomcss { Condition, Declaration, Longhand, Property, RawValue, Sheet, Style, WhiteSpace }
import random
import ./helpers/browser { Screen, longhands_of, shown }
import ./helpers/looks { lines_in, look_of }
import ./helpers/reader { parse_sheet }
import ./helpers/white_space_settings {
  Outcome, Setting, Written, outcome_of, raw_collapse, raw_mode, raw_white_space, settings,
}
import ./helpers/white_space_values {
  mistakes, other_spellings, split_only_by_a_browser, usual_name, usual_names,
}

// Makes a style in both ways, which have to agree.
fn style_of(properties: [Property]) -> Style {
  listed = Style.of(properties)
  expect Style.combine(properties.map(property => Style.of([property]))) == listed
  listed
}

// One white space

const split_values = (usual_names + other_spellings).map(meaning => meaning.value)
const whole_values = split_only_by_a_browser.map(meaning => meaning.value) + mistakes

test "a typed white_space is written as its halves, and looks as white-space does" {
  spacing = each(WhiteSpace.all)
  keyword = spacing.name.replace("_", "-")
  style = Style.of([:white_space(spacing)])
  expect look_of(style) == Map.of_pairs(longhands_of("white-space", keyword))
  expect style.declarations().map(part => part.slot.longhand)
    == [:white_space_collapse, :text_wrap_mode]
  expect style.get(:white_space) == keyword
}

test "a raw white_space that can be split is written as its halves, and looks as white-space does" {
  meaning = each(usual_names + other_spellings)
  style = Style.of([raw_white_space(meaning.value)])
  expect look_of(style) == Map.of_pairs(longhands_of("white-space", meaning.value))
  expect style.declarations().map(part => part.slot.longhand)
    == [:white_space_collapse, :text_wrap_mode]
  expect style.get(:white_space) == try usual_name(meaning.collapse, meaning.mode)
}

test "any other raw white_space is written whole, and looks as white-space does" {
  value = each(whole_values)
  style = Style.of([raw_white_space(value)])
  expect look_of(style) == Map.of_pairs(longhands_of("white-space", value))
  expect style.declarations().map(part => part.slot.longhand) == [:white_space]
  expect style.get(:white_space) == value
}

test "a later white_space leaves nothing of an earlier one" {
  earlier = Style.of([raw_white_space(each(split_values + whole_values))])
  later = Style.of([each<Property>(:white_space(:pre), raw_white_space("var(--poem)"))])
  expect earlier.then(later) == later
}

// White space and its halves

const code = raw_white_space("var(--code)")
const wrapping = raw_mode("wrap")
const collapsing = raw_collapse("collapse")

fn rules_of(properties: [Property]) -> Text {
  var sheet = Sheet()
  _ = sheet.register(Style.of(properties))
  parse_sheet(sheet.css()).map(rule => "{rule.property}: {rule.value}").join("; ")
}

test rules_of {
  [:white_space(:pre), wrapping] => "white-space-collapse: preserve; text-wrap-mode: wrap"
  [wrapping, :white_space(:pre)] => "white-space-collapse: preserve; text-wrap-mode: nowrap"
  [code, wrapping]               => "white-space: var(--code); text-wrap-mode: wrap"
  [code, collapsing]             => "white-space: var(--code); white-space-collapse: collapse"
  [wrapping, collapsing, code]   => "white-space: var(--code)"
  [code, wrapping, collapsing]   => "white-space-collapse: collapse; text-wrap-mode: wrap"
  [:hover([code]), wrapping]     => "text-wrap-mode: wrap; white-space: var(--code)"
}

fn lookup(properties: [Property]) -> Text? { try style_of(properties).get(:white_space) }

test lookup {
  [:white_space(:nowrap), :text_wrap(:balance)]      => "normal"
  [:white_space(:pre), :text_wrap(:wrap)]            => "pre-wrap"
  [:white_space(:pre), :text_wrap(:wrap), raw_collapse("collapse")] => "normal"
  [:white_space(:pre_line), :text_wrap(:nowrap)]     => "preserve-breaks nowrap"
  [:white_space(:break_spaces), :text_wrap(:nowrap)] => "break-spaces nowrap"
  [raw_collapse("preserve"), :text_wrap(:nowrap)]    => "pre"
  [raw_collapse("Preserve"), raw_mode("NOWRAP")]     => "pre"
  [raw_collapse("nowrap"), raw_mode("preserve")]     => none
  [:text_wrap(:nowrap)]                              => none
  [raw_white_space("PRE-WRAP")]                      => "pre-wrap"
  [raw_white_space("inherit")]                       => "inherit"
  [raw_collapse("INHERIT"), raw_mode("inherit")]     => "inherit"
  [raw_white_space("inherit"), raw_mode("unset")]    => none
  [raw_white_space("var(--w)")]                      => "var(--w)"
  [raw_white_space("var(--W)")]                      => "var(--W)"
}

test "a white space that has no keyword left looks up as none, and its later half as itself" {
  style = style_of([raw_white_space(each<RawValue>("inherit", "var(--w)")), :text_wrap(:wrap)])
  expect style.get(:white_space) is none
  expect style.get(:text_wrap_mode) == "wrap"
}

test "a lookup of white space only sees the halves under its own condition" {
  style = style_of([:white_space(:pre), :hover([:text_wrap(:balance)])])
  expect style.get(:white_space) == "pre"
  expect style.get(:white_space, Condition { hover: true }) is none
}

test "a lookup of white space finds focus visible whether or not it names focus" {
  style = style_of([:focus_visible([:white_space(:pre)])])
  expect style.get(:white_space, Condition { focus_visible: true }) == "pre"
  expect style.get(:white_space, Condition { focus: true, focus_visible: true }) == "pre"
  expect style.get(:white_space, Condition { focus: true }) is none
  expect style.get(:white_space) is none
}

const variable = raw_white_space("var(--w)")

test "a later half gets its rule, even with the text of a whole white space" {
  style = style_of([variable, raw_mode("var(--w)")])
  var sheet = Sheet()
  expect sheet.register(style) == "s-white_space-var_28--w_29 s-text_wrap_mode-var_28--w_29"
  expect sheet.css() == """
    .s-white_space-var_28--w_29 \{ white-space: var(--w) }
    .s-text_wrap_mode-var_28--w_29 \{ text-wrap-mode: var(--w) }

    """
  expect style.get(:white_space) is none

  reversed = style_of([raw_mode("var(--w)"), variable])
  expect sheet.register(reversed) == "s-white_space-var_28--w_29"
  expect reversed != style
}

test "a whole white space and a later text wrap share their variant's block" {
  style = style_of([:from_width(600, [variable]), :from_width(600, [:text_wrap(:balance)])])
  var sheet = Sheet()
  expect sheet.register(style)
    == "sw600-white_space-var_28--w_29 sw600-text_wrap_mode-wrap sw600-text_wrap_style-balance"
  expect sheet.css() == """
    @media (width >= 600px) \{
      .sw600-white_space-var_28--w_29 \{ white-space: var(--w) }
      .sw600-text_wrap_mode-wrap \{ text-wrap-mode: wrap }
      .sw600-text_wrap_style-balance \{ text-wrap-style: balance }
    }

    """
  expect style.get(:white_space, Condition { from_width: 600 }) is none
  expect style.get(:white_space_collapse, Condition { from_width: 600 }) == "var(--w)"
}

test "two later halves leave nothing of a whole white space, even with its text" {
  style = style_of([variable, raw_mode("var(--w)"), raw_collapse("var(--w)")])
  var sheet = Sheet()
  expect sheet.register(style)
    == "s-white_space_collapse-var_28--w_29 s-text_wrap_mode-var_28--w_29"
  expect not sheet.css().contains("white-space:")
  expect style == style_of([raw_collapse("var(--w)"), raw_mode("var(--w)")])
}

test "styles with the same declarations are equal, whichever white space they began with" {
  style = style_of(
    each<List<Property>>(
      [:white_space(:normal), :text_wrap(:nowrap)],
      [:white_space(:nowrap), :text_wrap(:nowrap)],
      [:text_wrap(:nowrap), :white_space(:nowrap)],
    )
  )
  expect style == style_of([:white_space(:nowrap), :text_wrap(:nowrap)])
  expect style.get(:white_space) == "nowrap"
  expect style != style_of([:white_space(:nowrap)])
}

// Text wrap

fn lines_of(style: Style, screen: Screen = Screen {}) -> Text { lines_in(look_of(style, screen)) }

const wrap = Style.of([:text_wrap(:wrap)])
const nowrap = Style.of([:text_wrap(:nowrap)])
const balance = Style.of([:text_wrap(:balance)])
const pretty = Style.of([:text_wrap(:pretty)])

const heading = Style.of([
  :text_wrap(:balance),
  :from_width(600, [:text_wrap(:nowrap)]),
  :hover([:text_wrap(:pretty)]),
])

test "each value of text wrap shows its own lines" {
  expect [wrap, nowrap, balance, pretty].map(style => lines_of(style))
    == ["ordinary", "unbroken", "balanced", "pretty"]
}

test "the last text wrap wins" {
  expect lines_of(balance.then(nowrap)) == "unbroken"
  expect lines_of(nowrap.then(balance)) == "balanced"
  expect lines_of(balance.then(wrap)) == "ordinary"
}

test "text wrap follows its variants" {
  expect lines_of(heading, Screen { width: 599 }) == "balanced"
  expect lines_of(heading, Screen { width: 600 }) == "unbroken"
  expect lines_of(heading, Screen { width: each(599, 600), hover: true }) == "pretty"
}

test "an overridden text wrap leaves no class and no rule" {
  var sheet = Sheet()
  classes = sheet.register(balance)
  css = sheet.css()
  expect sheet.register(nowrap.then(balance)) == classes
  expect sheet.css() == css
}

test "registering text wraps in reverse gives the same sheet" {
  styles = [
    wrap,
    nowrap,
    balance,
    pretty,
    balance.then(nowrap),
    nowrap.then(balance),
    balance.then(wrap),
    heading,
  ]
  var forward = Sheet(), backward = Sheet()
  for style in styles { _ = forward.register(style) }
  for style in reverse styles { _ = backward.register(style) }
  expect forward.css() == backward.css()
}

test "the later of text wrap and white_space decides whether lines wrap, and no more" {
  pre = Style.of([each<Property>(:white_space(:pre), raw_white_space("pre"), code)])
  expect lines_of(balance.then(pre)) == "unbroken"
  expect lines_of(pre.then(balance)) == "balanced"
  expect look_of(pre.then(balance))["white-space-collapse"] == "preserve"
  expect lines_of(balance.then(Style.of([:white_space(:normal)]))) == "balanced"
  expect lines_of(nowrap.then(Style.of([:white_space(:normal)]))) == "ordinary"
  expect lines_of(balance.then(nowrap).then(Style.of([:white_space(:normal)]))) == "ordinary"
  expect not look_of(balance).has("white-space-collapse")
}

// Mixes of all three, against the model

// A style, and what the model says of it.
data Mix { style: Style, outcome: Outcome }

fn mix(row: [Setting]) -> Mix {
  Mix { style: style_of(row.map(setting => setting.property)), outcome: outcome_of(row) }
}

// Two settings are enough to leave any pair of halves, and a third overrides those in every way.
fn mixes() -> List<Mix> {
  all = settings()
  var found: List<Mix> = [mix([])]
  for first in all {
    found.push(mix([first]))
    for second in all {
      found.push(mix([first, second]))
      for third in all { found.push(mix([first, second, third])) }
    }
  }

  found
}

test "every lookup describes what's left, however it was set" {
  for Mix { style, outcome } in mixes() {
    expect style.get(:white_space) == outcome.white_space()
    for longhand in [Longhand.white_space_collapse, :text_wrap_mode, :text_wrap_style] {
      expect style.get(longhand) == outcome.left.get(longhand)?.value
    }
  }
}

test "a style declares just the lines that still set something, with a whole one first" {
  order: List<Longhand> = [:white_space, :white_space_collapse, :text_wrap_mode, :text_wrap_style]
  for Mix { style, outcome } in mixes() {
    lines = outcome.left.values()
    expect style.declarations()
        .map(part => Written { longhand: part.slot.longhand, value: part.value })
      == order.filter_map(longhand => copy lines.first_where(line => line.longhand == longhand))
  }
}

test "two styles are equal just when they have the same declarations" {
  var firsts = Map<List<Declaration>, Style>()
  for mixed in mixes() {
    expect firsts.get_or_insert(mixed.style.declarations(), mixed.style) == mixed.style
  }

  styles = firsts.values()
  for at, style in styles { expect not styles[..at].has(style) }
}

test "any mix of text wrap and white_space looks as it would in handwritten CSS" (seed: u64) {
  var rng = random.new(seed), sheet = Sheet(), elements = List<(Text, List<(Bool, Setting)>)>()
  all = settings().filter(setting => setting.is_suitable)
  for _ in 0..50 {
    lines = List.filled_by(rng.below(7), _ => (rng.below(2) == 0, all[rng.below(all.size)]))
    styles = lines.map(((on_hover, setting)) => {
      Style.of([if on_hover { :hover([setting.property]) } else { setting.property }])
    })

    elements.push((sheet.register(Style.combine(styles)), lines))
  }

  rules = parse_sheet(sheet.css())
  for (classes, lines) in elements {
    for hover in [false, true] {
      applied = lines.filter(((on_hover, _)) => hover or not on_hover).sorted_by(line => line.0)
      intended = outcome_of(applied.map(line => line.1)).look()
      expect shown(rules, classes, Screen { hover }) == intended
    }
  }
}
