// Random lines and screens, made from few enough values that lines often collide.
import random
import ./author { Line, Target }
import ./browser { Screen }
import ./variant { Variant, sample_variants }

pub fn random_variants(edit rng: random.Rng, most: Size) -> List<Variant> {
  List.filled_by(rng.below(most + 1), _ => sample_variants[rng.below(sample_variants.size)])
}

pub fn random_line(edit rng: random.Rng) -> Line {
  Line {
    variants: random_variants(edit rng, 3),
    target: Target.all[rng.below(Target.all.size)],
    number: u8(rng.below(3)),
  }
}

pub fn random_screen(edit rng: random.Rng, focus: Bool) -> Screen {
  Screen {
    focus,
    focus_visible: focus and rng.below(2) == 0,
    active: rng.below(2) == 0,
    checked: rng.below(2) == 0,
    disabled: rng.below(3) == 0,
    dark: rng.below(2) == 0,
    reduced_motion: rng.below(2) == 0,
  }
}
