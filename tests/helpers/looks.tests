// How an element looks in the small browser, as a value for each of CSS's longhands.
import atomcss { Sheet, Style }
import ./browser { Screen, shown }
import ./reader { parse_sheet }

// The look of an element that has this style, on a page with no other.
pub fn look_of(style: Style, screen: Screen = Screen {}) -> Map<Text, Text> {
  var sheet = Sheet()
  classes = sheet.register(style)
  shown(parse_sheet(sheet.css()), classes, screen)
}

// Says how a look's lines break. Both of text-wrap's longhands are inherited, so a style has to set
// both, or the parent's would show through.
pub fn lines_in(look: Map<Text, Text>) -> Str {
  match (look.get("text-wrap-mode"), look.get("text-wrap-style")) {
    (some("nowrap"), some(_)) => "unbroken"
    (some("wrap"), some("auto")) => "ordinary"
    (some("wrap"), some("balance")) => "balanced"
    (some("wrap"), some("pretty")) => "pretty"
    else => "inherited"
  }
}
