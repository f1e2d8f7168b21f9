// A browser drops a declaration whose value doesn't suit its property, and by then the one that it
// overrode is gone. So this sets what the typed properties write beside CSS's own grammar.
import atomcss { Property, Style }
import ./helpers/reader { split_outside }

// Some of the forms that CSS accepts for each property. A + means that it can't be negative.
table forms_of(property: Str) -> Str {
  "margin-top" or "margin-right" or "margin-bottom" or "margin-left" => "<length> <percent> auto"
  "top" or "right" or "bottom" or "left"   => "<length> <percent> auto"
  "padding-top" or "padding-right" or "padding-bottom" or "padding-left" => "<length+> <percent+>"
  "color" or "background-color" or "outline-color" => "<color>"
  "opacity"                                => "<number>"
  "box-shadow"                             => "<shadows> none"
  "border-top-width" or "border-right-width" or "border-bottom-width" => "<length+>"
  "border-left-width" or "outline-width"   => "<length+>"
  "border-top-style" or "border-right-style" or "border-bottom-style" => "<line-style> hidden"
  "border-left-style"                      => "<line-style> hidden"
  "outline-style"                          => "<line-style> auto"
  "border-top-color" or "border-right-color" or "border-bottom-color" => "<color>"
  "border-left-color"                      => "<color>"
  "border-top-left-radius" or "border-top-right-radius" => "<length+> <percent+>"
  "border-bottom-left-radius" or "border-bottom-right-radius" => "<length+> <percent+>"
  "outline-offset" or "letter-spacing"     => "<length>"
  "display"                                => "<display> contents none"
  "position"                               => "static relative absolute sticky fixed"
  "z-index"                                => "<integer> auto"
  "box-sizing"                             => "content-box border-box"
  "width" or "height" or "min-width" or "min-height" or "flex-basis" => "<size> auto"
  "max-width" or "max-height"              => "<size> none"
  "overflow-x" or "overflow-y"             => "visible hidden clip scroll auto"
  "flex-grow" or "flex-shrink" or "line-height" => "<number+>"
  "flex-direction"                         => "row row-reverse column column-reverse"
  "flex-wrap"                              => "nowrap wrap wrap-reverse"
  "justify-content"                        => "<alignment> left right space-between space-around space-evenly"
  "align-items" or "align-self"            => "<alignment> baseline self-start self-end"
  "row-gap" or "column-gap" or "font-size" => "<length+> <percent+>"
  "grid-template-columns" or "grid-template-rows" => "<tracks> none"
  "font-family"                            => "<families>"
  "font-weight"                            => "<weight> normal bold"
  "font-style"                             => "normal italic oblique"
  "text-align"                             => "start end left right center justify"
  "text-decoration-line"                   => "none underline overline line-through"
  "text-transform"                         => "none capitalize uppercase lowercase"
  "white-space-collapse"                   => "collapse preserve preserve-breaks break-spaces"
  "text-wrap-mode"                         => "wrap nowrap"
  "text-wrap-style"                        => "auto balance stable pretty"
  "cursor"                                 => "auto default none help pointer wait text move not-allowed grab grabbing"
  else                                     => ""
}

fn fits(value: Str, forms: Str) -> Bool { forms.words().any(form => fits_form(value, form)) }

fn fits_form(value: Str, form: Str) -> Bool {
  if form.strip_suffix("+>") is some(start) {
    return not value.starts_with("-") and fits_form(value, "{start}>")
  }

  match form {
    "<integer>" => is_digits(value.trim_prefix("-"))
    "<number>" => has_unit(value, "")
    "<percent>" => has_unit(value, "%")
    "<length>" => "px rem em vw vh".words().any(unit => has_unit(value, unit))
    "<flex>" => has_unit(value, "fr")
    "<weight>" => value.to_int() is some(weight) and 1 <= weight <= 1000
    "<size>" => fits(value, "<length+> <percent+> min-content max-content fit-content")
    "<line-style>" => fits(value, "none dotted dashed solid double groove ridge inset outset")
    "<alignment>" => fits(value, "normal stretch center start end flex-start flex-end")
    "<display>" => fits(value, "block inline flow-root flex grid table list-item")
      or fits(value, "inline-block inline-table inline-flex inline-grid")
    "<color>" => is_color(value)
    "<shadows>" => split_outside(value, ',').all(is_shadow)
    "<tracks>" => value.split(' ').all(track => fits(track, "<length+> <percent+> <flex+> auto"))
    "<families>" => split_outside(value, ',').all(is_family)
    else => value == form
  }
}

fn is_digits(text: Str) -> Bool { text.size > 0 and text.bytes.all(byte => byte.is_digit()) }

fn has_unit(value: Str, unit: Str) -> Bool {
  number = value.strip_suffix(unit) else return false
  (whole, fraction) = number.trim_prefix("-").cut('.')
  is_digits(whole) and is_digits(fraction else "0")
}

fn is_color(value: Str) -> Bool {
  if value.strip_prefix("#") is some(digits) {
    return digits.size == 6 and digits.parse_digits(16) is not none
  }

  arguments = value.strip_prefix("rgb(")?.strip_suffix(")") else return value == "currentcolor"
  [red, green, blue, "/", alpha] = arguments.words().list() else return false
  [red, green, blue, alpha].all(channel => fits(channel, "<number>"))
}

fn is_shadow(value: Str) -> Bool {
  [x, y, blur, spread, color] = split_outside(value.trim_prefix("inset "), ' ') else return false
  [x, y, spread].all(length => fits(length, "<length>"))
    and fits(blur, "<length+>")
    and is_color(color)
}

fn is_family(value: Str) -> Bool {
  if value.strip_prefix(`"`)?.strip_suffix(`"`) is some(name) { return not name.has('"') }
  fits(value, "serif sans-serif monospace cursive fantasy system-ui")
}

fn suits(property: Str, value: Str) -> Bool { fits(value, forms_of(property)) }

test suits {
  "margin-top", "-1.5rem"                  => true
  "padding-top", "-1.5rem"                 => false
  "padding-top", "auto"                    => false
  "outline-width", "1%"                    => false
  "outline-style", "hidden"                => false
  "width", "1"                             => false
  "color", "#1000000"                      => false
  "font-family", ""                        => false
  "font-family", `"A" serif`               => false
  "box-shadow", "0px 0px -1px 0px #000000" => false
  "colour", "#000000"                      => false
}

fn is_variant(property: Property) -> Bool {
  property is :hover(_) | :focus(_) | :focus_visible(_) | :active(_) | :checked(_) | :disabled(_)
    or property is :dark(_) | :light(_) | :reduced_motion(_) | :from_width(..) | :below_width(..)
}

test "every typed property writes values that a browser accepts" (properties: [Property; 50]) {
  for property in properties {
    if property is :raw(..) or is_variant(property) { continue }

    parts = Style.of([property]).declarations()
    expect not parts.is_empty()
    expect parts.filter(part => not suits(part.slot.longhand.css(), part.value)) == []
  }
}
