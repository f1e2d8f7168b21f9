// Checks that the small browser shows what a model says that the author meant.
import atomcss { Offset, Property, RawValue, Shadow, Sheet, Style }
import random
import ./helpers/browser { Screen, shown }
import ./helpers/looks { look_of }
import ./helpers/reader { Rule, parse_sheet }

// What the author wrote

type Variant =
  | hover
  | focus
  | focus_visible
  | active
  | checked
  | disabled
  | dark
  | light
  | reduced_motion
  | from(Size)
  | below(Size)

type Target = margin | margin_x | margin_y | margin_top | margin_left | fonts | shadows | image
data Line { variants: List<Variant>, target: Target, number: u8 }

table properties_of(target: Target) -> Str {
  :margin      => "margin-top margin-right margin-bottom margin-left"
  :margin_x    => "margin-left margin-right"
  :margin_y    => "margin-top margin-bottom"
  :margin_top  => "margin-top"
  :margin_left => "margin-left"
  :fonts       => "font-family"
  :shadows     => "box-shadow"
  :image       => "background-image"
}

fn value_of(line: Line) -> Text {
  match line.target {
    :margin | :margin_x | :margin_y | :margin_top | :margin_left => "{line.number}px"
    :fonts => "\"Sans {line.number}\\7d \", serif"
    :shadows => "{line.number}px 0px 0px 0px #000000, inset 0px 0px 0px 0px currentcolor"
    :image => "url('a;  }.png'), url(/{line.number}.png)"
  }
}

fn holds(variant: Variant, screen: Screen) -> Bool {
  match variant {
    :hover => screen.hover and not screen.disabled
    :focus => screen.focus
    :focus_visible => screen.focus_visible
    :active => screen.active and not screen.disabled
    :checked => screen.checked
    :disabled => screen.disabled
    :dark => screen.dark
    :light => not screen.dark
    :reduced_motion => screen.reduced_motion
    :from(width) => screen.width >= width
    :below(width) => screen.width < width
  }
}

// This follows the list in README.md.
fn strength(line: Line) -> (List<Bool>, Bool, Int, Int) {
  ranked: List<Variant> = [
    :reduced_motion,
    :disabled,
    :active,
    :focus_visible,
    :focus,
    :hover,
    :checked,
  ]
  var from = 0, below = Int.max_value()
  for variant in line.variants {
    if variant is :from(width) { from = max(from, width) }
    if variant is :below(width) { below = min(below, width) }
  }

  var named = copy line.variants
  if named.has(:focus_visible) { named.push(:focus) }
  (ranked.map(variant => named.has(variant)), named.has(:dark) or named.has(:light), from, -below)
}

fn intended(lines: [Line], screen: Screen) -> Map<Text, Text> {
  var look = Map<Text, Text>()
  for line in lines.sorted_by(strength) {  // The sort is stable, so the last of equals wins.
    if not line.variants.all(variant => holds(variant, screen)) { continue }
    for property in properties_of(line.target).words() { look[property] = value_of(line) }
  }

  look
}

// Random pages, made from few enough values that lines often collide

const sample_variants: List<Variant> = [
  :hover,
  :focus,
  :focus_visible,
  :active,
  :checked,
  :disabled,
  :dark,
  :light,
  :reduced_motion,
  :from(0),
  :from(90),
  :from(600),
  :below(600),
  :below(900),
  :below(1000),
]

fn random_variants(edit rng: random.Rng, most: Size) -> List<Variant> {
  List.filled_by(rng.below(most + 1), _ => sample_variants[rng.below(sample_variants.size)])
}

fn random_line(edit rng: random.Rng) -> Line {
  Line {
    variants: random_variants(edit rng, 3),
    target: Target.all[rng.below(Target.all.size)],
    number: u8(rng.below(3)),
  }
}

fn random_screen(edit rng: random.Rng, focus: Bool) -> Screen {
  Screen {
    focus,
    focus_visible: focus and rng.below(2) == 0,
    active: rng.below(2) == 0,
    checked: rng.below(2) == 0,
    disabled: rng.below(3) == 0,
    dark: rng.below(2) == 0,
    reduced_motion: rng.below(2) == 0,
  }
}

fn to_property(line: Line) -> Property {
  pixels = atomcss.Number(line.number)
  offset: Offset = :px(pixels)
  var property: Property = match line.target {
    :margin => :margin(offset)
    :margin_x => :margin_x(offset)
    :margin_y => :margin_y(offset)
    :margin_top => :margin_top(offset)
    :margin_left => :margin_left(offset)
    :fonts => :font_family([:named("Sans {line.number}}"), :serif])
    :shadows => :box_shadow([
      Shadow { x: :px(pixels), color: :hex(0) },
      Shadow { color: :current, inset: true },
    ])
    :image => :raw(:background_image, RawValue(value_of(line)))
  }

  for variant in line.variants {
    property = match variant {
      :hover => :hover([property])
      :focus => :focus([property])
      :focus_visible => :focus_visible([property])
      :active => :active([property])
      :checked => :checked([property])
      :disabled => :disabled([property])
      :dark => :dark([property])
      :light => :light([property])
      :reduced_motion => :reduced_motion([property])
      :from(width) => :from_width(width, [property])
      :below(width) => :below_width(width, [property])
    }
  }

  property
}

test "every element looks as its author meant, on every screen" (seed: u64) {
  var rng = random.new(seed), sheet = Sheet(), elements = List<(List<Line>, Text)>()
  for _ in 0..4 {
    parts = List.filled_by(3, _ => List.filled_by(rng.below(8), _ => random_line(edit rng)))
    style = Style.combine(parts.map(lines => Style.of(lines.map(to_property))))
    elements.push((parts.flat_map(lines => lines), sheet.register(style)))
  }

  rules = parse_sheet(sheet.css())
  for (lines, classes) in elements {
    for width in [0, 89, 90, 599, 600, 999, 1000] {
      for (hover, focus) in [(false, false), (true, false), (false, true), (true, true)] {
        screen = Screen { ..random_screen(edit rng, focus), width, hover }
        expect shown(rules, classes, screen) == intended(lines, screen)
      }
    }
  }

  // Each class that was handed out has one rule, and no two rules say the same thing.
  used = Set.of(elements.flat_map(((_, classes)) => classes.words().map(class => Text(class))))
  expect rules.map(rule => rule.class).sorted() == used.keys().sorted()
  expect Set.of(rules.map(rule => Rule { ..rule, class: "" })).size == rules.size
}

test "a disabled element looks the same whether or not it's pointed at or pressed" (seed: u64) {
  var rng = random.new(seed)
  style = Style.of(List.filled_by(30, _ => to_property(random_line(edit rng))))
  focus = rng.below(2) == 0
  at_rest = Screen { ..random_screen(edit rng, focus), disabled: true, hover: false, active: false }
  for (hover, active) in [(true, false), (false, true), (true, true)] {
    expect look_of(style, Screen { ..at_rest, hover, active }) == look_of(style, at_rest)
  }
}

// Every condition, in turn

fn subsets(variants: [Variant]) -> List<List<Variant>> {
  [first, ..] = variants else return [[]]
  subsets(variants[1..]).flat_map(rest => [rest, rest + [first]])
}

// A browser puts all rules in one order, so it's enough to try each condition against the next.
test "of all the conditions that hold at once, each beats those below it in the list" {
  screen = Screen {
    hover: true,
    focus: true,
    focus_visible: true,
    active: true,
    checked: true,
    disabled: each(false, true),
    dark: each(false, true),
    reduced_motion: true,
  }

  lines = subsets(sample_variants.filter(variant => variant != :from(0) and holds(variant, screen)))
    .map(variants => Line { variants, target: :margin_top, number: 0 })
    .sorted_by(strength)
  for at in 1..lines.size {
    pair = [Line { ..lines[at], number: 1 }, lines[at - 1]]
    expect look_of(Style.of(pair.map(to_property)), screen) == intended(pair, screen)
  }
}

test "reordering or repeating variants changes no style" (seed: u64) {
  var rng = random.new(seed)
  line = Line { ..random_line(edit rng), variants: random_variants(edit rng, 6) }
  var variants = line.variants + line.variants.filter(_ => rng.below(2) == 0)
  rng.shuffle(edit variants)
  expect Style.of([to_property(Line { ..line, variants })]) == Style.of([to_property(line)])
}
