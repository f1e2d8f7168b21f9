fn written(color: Color) -> Text { color.css() }

test written {
  :hex(0x00a0ff)           => "#00a0ff"
  :rgb(0, 160, 255)        => "#00a0ff"
  :rgba(0, 160, 255, 1)    => "#00a0ff"
  :rgba(0, 160, 255, 0.50) => "rgb(0 160 255 / 0.5)"
  :transparent             => "rgb(0 0 0 / 0)"
  :current                 => "currentcolor"
}

test "shadows are listed in order" {
  ring = Shadow { spread: :em(-0.5), color: :current, inset: true }
  drop = Shadow { x: :px(-1), y: :rem(2), blur: :px(3), color: :hex(0) }
  expect shadows_css([ring, drop])
    == "inset 0px 0px 0px -0.5em currentcolor, -1px 2rem 3px 0px #000000"
}

test "a color has one spelling, however it's given" (red: u8, green: u8, blue: u8) {
  rgb = Int(red) * 0x10000 + Int(green) * 0x100 + Int(blue)
  css = written(:hex(rgb))
  expect css.size == 7 and css.strip_prefix("#")?.parse_digits(16) == u64(rgb)
  expect written(:rgb(red, green, blue)) == css
  expect written(:rgba(red, green, blue, 1)) == css
  expect written(:rgba(red, green, blue, 0.9999)) == "rgb({red} {green} {blue} / 0.9999)"
}

test "a hex color has six digits at most" {
  expect Rgb.of(0) is not none and Rgb.of(-1) is none
  expect Rgb.of(0xffffff) is not none and Rgb.of(0x1000000) is none
}
