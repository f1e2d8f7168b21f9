// Checks that the small browser shows what a model says that the author meant.
import atomcss { Sheet, Style }
import random
import ./helpers/author { Line, holds, intended, strength, to_property }
import ./helpers/browser { Screen, shown }
import ./helpers/looks { look_of }
import ./helpers/random_pages { random_line, random_screen, random_variants }
import ./helpers/reader { Rule, parse_sheet }
import ./helpers/variant { Variant, sample_variants }

test "every element looks as its author meant, on every screen" (seed: u64) {
  var rng = random.new(seed), sheet = Sheet(), elements = List<(List<Line>, Text)>()
  for _ in 0..4 {
    parts = List.filled_by(3, _ => List.filled_by(rng.below(8), _ => random_line(edit rng)))
    style = Style.combine(parts.map(lines => Style.of(lines.map(to_property))))
    elements.push((parts.flat_map(lines => lines), sheet.register(style)))
  }

  rules = parse_sheet(sheet.css())
  for (lines, classes) in elements {
    for width in [0, 89, 90, 599, 600, 999, 1000] {
      for (hover, focus) in [(false, false), (true, false), (false, true), (true, true)] {
        screen = Screen { ..random_screen(edit rng, focus), width, hover }
        expect shown(rules, classes, screen) == intended(lines, screen)
      }
    }
  }

  // Each class that was handed out has one rule, and no two rules say the same thing.
  used = Set.of(elements.flat_map(((_, classes)) => classes.words().map(class => Text(class))))
  expect rules.map(rule => rule.class).sorted() == used.keys().sorted()
  expect Set.of(rules.map(rule => Rule { ..rule, class: "" })).size == rules.size
}

test "a disabled element looks the same whether or not it's pointed at or pressed" (seed: u64) {
  var rng = random.new(seed)
  style = Style.of(List.filled_by(30, _ => to_property(random_line(edit rng))))
  focus = rng.below(2) == 0
  at_rest = Screen { ..random_screen(edit rng, focus), disabled: true, hover: false, active: false }
  for (hover, active) in [(true, false), (false, true), (true, true)] {
    expect look_of(style, Screen { ..at_rest, hover, active }) == look_of(style, at_rest)
  }
}

// Every condition, in turn

fn subsets(variants: [Variant]) -> List<List<Variant>> {
  [first, ..] = variants else return [[]]
  subsets(variants[1..]).flat_map(rest => [rest, rest + [first]])
}

// A browser puts all rules in one order, so it's enough to try each condition against the next.
test "of all the conditions that hold at once, each beats those below it in the list" {
  screen = Screen {
    hover: true,
    focus: true,
    focus_visible: true,
    active: true,
    checked: true,
    disabled: each(false, true),
    dark: each(false, true),
    reduced_motion: true,
  }

  lines = subsets(sample_variants.filter(variant => variant != :from(0) and holds(variant, screen)))
    .map(variants => Line { variants, target: :margin_top, number: 0 })
    .sorted_by(strength)
  for at in 1..lines.size {
    pair = [Line { ..lines[at], number: 1 }, lines[at - 1]]
    expect look_of(Style.of(pair.map(to_property)), screen) == intended(pair, screen)
  }
}

test "reordering or repeating variants changes no style" (seed: u64) {
  var rng = random.new(seed)
  line = Line { ..random_line(edit rng), variants: random_variants(edit rng, 6) }
  var variants = line.variants + line.variants.filter(_ => rng.below(2) == 0)
  rng.shuffle(edit variants)
  expect Style.of([to_property(Line { ..line, variants })]) == Style.of([to_property(line)])
}
