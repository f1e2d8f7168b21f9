fn written(color: Color) -> Text { color.css() }

test written {
  :hex(0x00a0ff)           => "#00a0ff"
  :rgb(0, 160, 255)        => "#00a0ff"
  :rgba(0, 160, 255, 1)    => "#00a0ff"
  :rgba(0, 160, 255, 0.50) => "rgb(0 160 255 / 0.5)"
  :transparent             => "rgb(0 0 0 / 0)"
  :current                 => "currentcolor"
}

test "shadows are listed in order" {
  ring = Shadow { spread: :em(-0.5), color: :current, inset: true }
  drop = Shadow { x: :px(-1), y: :rem(2), blur: :px(3), color: :hex(0) }
  expect shadows_css([ring, drop])
    == "inset 0px 0px 0px -0.5em currentcolor, -1px 2rem 3px 0px #000000"
}
