// What a style says of white-space and its two halves, white-space-collapse and text-wrap-mode.
import atomcss { Condition, Property, RawValue, Style }

// Makes a style in both ways, which have to agree.
fn style_of(properties: [Property]) -> Style {
  listed = Style.of(properties)
  expect Style.combine(properties.map(property => Style.of([property]))) == listed
  listed
}

fn whole(value: RawValue) -> Property { :raw(:white_space, value) }
fn collapse(value: RawValue) -> Property { :raw(:white_space_collapse, value) }
fn mode(value: RawValue) -> Property { :raw(:text_wrap_mode, value) }

fn lookup(properties: [Property]) -> Text? { try style_of(properties).get(:white_space) }

test lookup {
  [:white_space(:nowrap), :text_wrap(:balance)]      => "normal"
  [:white_space(:pre), :text_wrap(:wrap)]            => "pre-wrap"
  [:white_space(:pre), :text_wrap(:wrap), collapse("collapse")] => "normal"
  [:white_space(:pre_line), :text_wrap(:nowrap)]     => "preserve-breaks nowrap"
  [:white_space(:break_spaces), :text_wrap(:nowrap)] => "break-spaces nowrap"
  [collapse("preserve"), :text_wrap(:nowrap)]        => "pre"
  [collapse("Preserve"), mode("NOWRAP")]             => "pre"
  [collapse("nowrap"), mode("preserve")]             => none
  [:text_wrap(:nowrap)]                              => none
  [whole("PRE-WRAP")]                                => "pre-wrap"
  [whole("inherit")]                                 => "inherit"
  [collapse("INHERIT"), mode("inherit")]             => "inherit"
  [whole("inherit"), mode("unset")]                  => none
  [whole("var(--w)")]                                => "var(--w)"
  [whole("var(--W)")]                                => "var(--W)"
}

test "a white space that has no keyword left looks up as none, and its later half as itself" {
  style = style_of([whole(each<RawValue>("inherit", "var(--w)")), :text_wrap(:wrap)])
  expect style.get(:white_space) is none
  expect style.get(:text_wrap_mode) == "wrap"
}

test "a lookup of white space only sees the halves under its own condition" {
  style = style_of([:white_space(:pre), :hover([:text_wrap(:balance)])])
  expect style.get(:white_space) == "pre"
  expect style.get(:white_space, Condition { hover: true }) is none
}
