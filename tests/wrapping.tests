// How lines break, as the small browser reads it from the sheet's text.
import atomcss { Property, RawValue, Sheet, Style, TextWrap, WhiteSpace }
import random
import ./helpers/browser { Screen, longhands_of, shown }
import ./helpers/looks { lines_in, look_of }
import ./helpers/reader { parse_sheet }
import ./helpers/white_space_values {
  meaning_of, mistakes, other_spellings, split_only_by_a_browser, usual_name, usual_names,
}

fn rules_of(properties: [Property]) -> Text {
  var sheet = Sheet()
  _ = sheet.register(Style.of(properties))
  parse_sheet(sheet.css()).map(rule => "{rule.property}: {rule.value}").join("; ")
}

const split_values = (usual_names + other_spellings).map(meaning => meaning.value)
const whole_values = split_only_by_a_browser.map(meaning => meaning.value) + mistakes

test "a typed white_space is written as its halves, and looks as white-space does" {
  spacing = each(WhiteSpace.all)
  keyword = spacing.name.replace("_", "-")
  style = Style.of([:white_space(spacing)])
  expect look_of(style) == Map.of_pairs(longhands_of("white-space", keyword))
  expect style.declarations().map(part => part.slot.longhand)
    == [:white_space_collapse, :text_wrap_mode]
  expect style.get(:white_space) == keyword
}

test "a raw white_space that can be split is written as its halves, and looks as white-space does" {
  meaning = each(usual_names + other_spellings)
  style = Style.of([:raw(:white_space, meaning.value)])
  expect look_of(style) == Map.of_pairs(longhands_of("white-space", meaning.value))
  expect style.declarations().map(part => part.slot.longhand)
    == [:white_space_collapse, :text_wrap_mode]
  expect style.get(:white_space) == try usual_name(meaning.collapse, meaning.mode)
}

test "any other raw white_space is written whole, and looks as white-space does" {
  value = each(whole_values)
  style = Style.of([:raw(:white_space, value)])
  expect look_of(style) == Map.of_pairs(longhands_of("white-space", value))
  expect style.declarations().map(part => part.slot.longhand) == [:white_space]
  expect style.get(:white_space) == value
}

test "a later white_space leaves nothing of an earlier one" {
  earlier = Style.of([:raw(:white_space, each(split_values + whole_values))])
  later = Style.of([each<Property>(:white_space(:pre), :raw(:white_space, "var(--poem)"))])
  expect earlier.then(later) == later
}

const code: Property = :raw(:white_space, "var(--code)")
const wrapping: Property = :raw(:text_wrap_mode, "wrap")
const collapsing: Property = :raw(:white_space_collapse, "collapse")

test rules_of {
  [:white_space(:pre), wrapping] => "white-space-collapse: preserve; text-wrap-mode: wrap"
  [wrapping, :white_space(:pre)] => "white-space-collapse: preserve; text-wrap-mode: nowrap"
  [code, wrapping]               => "white-space: var(--code); text-wrap-mode: wrap"
  [code, collapsing]             => "white-space: var(--code); white-space-collapse: collapse"
  [wrapping, collapsing, code]   => "white-space: var(--code)"
  [code, wrapping, collapsing]   => "white-space-collapse: collapse; text-wrap-mode: wrap"
  [:hover([code]), wrapping]     => "text-wrap-mode: wrap; white-space: var(--code)"
}

// Text wrap

fn lines_of(style: Style, screen: Screen = Screen {}) -> Text { lines_in(look_of(style, screen)) }

const wrap = Style.of([:text_wrap(:wrap)])
const nowrap = Style.of([:text_wrap(:nowrap)])
const balance = Style.of([:text_wrap(:balance)])
const pretty = Style.of([:text_wrap(:pretty)])

const heading = Style.of([
  :text_wrap(:balance),
  :from_width(600, [:text_wrap(:nowrap)]),
  :hover([:text_wrap(:pretty)]),
])

test "each value of text wrap shows its own lines" {
  expect [wrap, nowrap, balance, pretty].map(style => lines_of(style))
    == ["ordinary", "unbroken", "balanced", "pretty"]
}

test "the last text wrap wins" {
  expect lines_of(balance.then(nowrap)) == "unbroken"
  expect lines_of(nowrap.then(balance)) == "balanced"
  expect lines_of(balance.then(wrap)) == "ordinary"
}

test "text wrap follows its variants" {
  expect lines_of(heading, Screen { width: 599 }) == "balanced"
  expect lines_of(heading, Screen { width: 600 }) == "unbroken"
  expect lines_of(heading, Screen { width: each(599, 600), hover: true }) == "pretty"
}

test "an overridden text wrap leaves no class and no rule" {
  var sheet = Sheet()
  classes = sheet.register(balance)
  css = sheet.css()
  expect sheet.register(nowrap.then(balance)) == classes
  expect sheet.css() == css
}

test "registering text wraps in reverse gives the same sheet" {
  styles = [
    wrap,
    nowrap,
    balance,
    pretty,
    balance.then(nowrap),
    nowrap.then(balance),
    balance.then(wrap),
    heading,
  ]
  var forward = Sheet(), backward = Sheet()
  for style in styles { _ = forward.register(style) }
  for style in reverse styles { _ = backward.register(style) }
  expect forward.css() == backward.css()
}

test "the later of text wrap and white_space decides whether lines wrap, and no more" {
  pre = Style.of([each<Property>(:white_space(:pre), :raw(:white_space, "pre"), code)])
  expect lines_of(balance.then(pre)) == "unbroken"
  expect lines_of(pre.then(balance)) == "balanced"
  expect look_of(pre.then(balance))["white-space-collapse"] == "preserve"
  expect lines_of(balance.then(Style.of([:white_space(:normal)]))) == "balanced"
  expect lines_of(nowrap.then(Style.of([:white_space(:normal)]))) == "ordinary"
  expect lines_of(balance.then(nowrap).then(Style.of([:white_space(:normal)]))) == "ordinary"
  expect not look_of(balance).has("white-space-collapse")
}

// A property, and what CSS says that it sets.
data Setting { property: Property, sets: List<(Text, Text)> }

fn settings() -> List<Setting> {
  wraps = TextWrap.all.map(value => Setting {
    property: :text_wrap(value),
    sets: [
      ("text-wrap-mode", if value == :nowrap { "nowrap" } else { "wrap" }),
      ("text-wrap-style", if value is :balance | :pretty { value.name } else { "auto" }),
    ],
  })

  typed = WhiteSpace.all.map(value => Setting {
    property: :white_space(value),
    sets: longhands_of("white-space", value.name.replace("_", "-")),
  })

  raw_values: List<RawValue> = ["inherit", "nowrap preserve", "var(--code)", "var(--poem)"]
  raw = raw_values.map(value => Setting {
    property: :raw(:white_space, value),
    sets: longhands_of("white-space", value),
  })

  wraps + typed + raw + [
    Setting { property: wrapping, sets: [("text-wrap-mode", "wrap")] },
    Setting { property: collapsing, sets: [("white-space-collapse", "collapse")] },
  ]
}

test "any mix of text wrap and white_space looks as it would in handwritten CSS" (seed: u64) {
  var rng = random.new(seed), sheet = Sheet(), elements = List<(Text, List<(Bool, Setting)>)>()
  all = settings()
  for _ in 0..10 {
    lines = List.filled_by(rng.below(7), _ => (rng.below(2) == 0, all[rng.below(all.size)]))
    styles = lines.map(((on_hover, setting)) => {
      Style.of([if on_hover { :hover([setting.property]) } else { setting.property }])
    })

    elements.push((sheet.register(Style.combine(styles)), lines))
  }

  rules = parse_sheet(sheet.css())
  for (classes, lines) in elements {
    for hover in [false, true] {
      var intended = Map<Text, Text>()
      for (on_hover, setting) in lines.sorted_by(line => line.0) {
        if on_hover and not hover { continue }
        for (property, value) in setting.sets { intended[property] = value }
      }

      expect shown(rules, classes, Screen { hover }) == intended
    }
  }
}
