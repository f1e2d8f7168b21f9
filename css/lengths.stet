// Numbers and lengths. A browser ignores a declaration such as `padding: -1px`, and by then the one
// that it overrode is gone. So each type holds only what its properties accept.

// Decimals are exact, so equal numbers are always written alike, and none is infinite or NaN.
pub type Number = Decimal(4)
pub type Amount = Number where it >= 0
pub type Fraction = Number where 0 <= it <= 1

// A length that can't be negative, such as a padding.
pub type Length = px(Amount) | rem(Amount) | em(Amount) | percent(Amount) | vw(Amount) | vh(Amount)

// A margin or a position, which may be negative.
pub type Offset =
  | px(Number)
  | rem(Number)
  | em(Number)
  | percent(Number)
  | vw(Number)
  | vh(Number)
  | auto

// A width, a height or a flex basis.
pub type Extent =
  | px(Amount)
  | rem(Amount)
  | em(Amount)
  | percent(Amount)
  | vw(Amount)
  | vh(Amount)
  | auto
  | min_content
  | max_content
  | fit_content

// These two are for lines, shadows and the like, where CSS accepts no percentage.
pub type Thickness = px(Amount) | rem(Amount) | em(Amount)
pub type Distance = px(Number) | rem(Number) | em(Number)

pub fn number_css(number: Number, unit: Str = "") -> Text {
  number.text().without_trailing_zeros() + unit
}

pub fn Length.css(self) -> Text {
  match self {
    :px(n) => number_css(n, "px")
    :rem(n) => number_css(n, "rem")
    :em(n) => number_css(n, "em")
    :percent(n) => number_css(n, "%")
    :vw(n) => number_css(n, "vw")
    :vh(n) => number_css(n, "vh")
  }
}

pub fn Offset.css(self) -> Text {
  match self {
    :px(n) => number_css(n, "px")
    :rem(n) => number_css(n, "rem")
    :em(n) => number_css(n, "em")
    :percent(n) => number_css(n, "%")
    :vw(n) => number_css(n, "vw")
    :vh(n) => number_css(n, "vh")
    :auto => "auto"
  }
}

pub fn Extent.css(self) -> Text {
  match self {
    :px(n) => number_css(n, "px")
    :rem(n) => number_css(n, "rem")
    :em(n) => number_css(n, "em")
    :percent(n) => number_css(n, "%")
    :vw(n) => number_css(n, "vw")
    :vh(n) => number_css(n, "vh")
    :auto => "auto"
    :min_content => "min-content"
    :max_content => "max-content"
    :fit_content => "fit-content"
  }
}

pub fn Thickness.css(self) -> Text {
  match self {
    :px(n) => number_css(n, "px")
    :rem(n) => number_css(n, "rem")
    :em(n) => number_css(n, "em")
  }
}

pub fn Distance.css(self) -> Text {
  match self {
    :px(n) => number_css(n, "px")
    :rem(n) => number_css(n, "rem")
    :em(n) => number_css(n, "em")
  }
}
