test number_css {
  0, "px"       => "0px"
  100, "px"     => "100px"
  1.50, "rem"   => "1.5rem"
  -0.0001, "em" => "-0.0001em"
}

test "each unit is written as CSS writes it" {
  lengths: List<Length> = [:px(1), :rem(2), :em(3), :percent(4), :vw(5), :vh(6)]
  expect lengths.map(length => length.css()).join(" ") == "1px 2rem 3em 4% 5vw 6vh"

  offsets: List<Offset> = [:px(-1), :rem(2), :em(3), :percent(4), :vw(5), :vh(6), :auto]
  expect offsets.map(offset => offset.css()).join(" ") == "-1px 2rem 3em 4% 5vw 6vh auto"

  extents: List<Extent> = [:px(1), :rem(2), :em(3), :percent(4), :vw(5), :vh(6), :auto]
  expect extents.map(extent => extent.css()).join(" ") == "1px 2rem 3em 4% 5vw 6vh auto"

  thicknesses: List<Thickness> = [:px(1), :rem(2), :em(3)]
  expect thicknesses.map(thickness => thickness.css()).join(" ") == "1px 2rem 3em"

  distances: List<Distance> = [:px(-1), :rem(2), :em(3)]
  expect distances.map(distance => distance.css()).join(" ") == "-1px 2rem 3em"
}

test "a number loses nothing when it's written" (number: Number) {
  expect Number.read(number_css(number)) == number
}

test "amounts and fractions stop where CSS's ranges do" {
  expect Amount.of(0) is not none and Amount.of(-0.0001) is none
  expect Fraction.of(0) is not none and Fraction.of(-0.0001) is none
  expect Fraction.of(1) is not none and Fraction.of(1.0001) is none
}
