import /tests/helpers/browser { Screen, shown }
import /tests/helpers/looks { lines_in }
import /tests/helpers/reader { parse_sheet }

test "the featured plan's overrides replace the declarations that they meet" {
  var sheet = Sheet()
  _ = plan(edit sheet, "Team", "$12", is_featured: true)
  expect sheet.css().contains("border-top-width: 4px")
  expect sheet.css().contains("border-left-color: #cbd5e1")
  expect not sheet.css().contains("border-top-color: #cbd5e1")
  expect not sheet.css().contains("#dbeafe")
}

test "the page uses exactly the classes that its sheet has" {
  var sheet = Sheet(), used = Set<Text>()
  html = pricing_page(edit sheet)
  for attribute in html.text().split_text(`class="`).list()[1..] {
    for class in attribute.cut('"').0.words() { used.add(class) }
  }

  css = sheet.css()
  expect used.size == sheet.rules().size
  expect used.all(class => css.contains(".{class} ") or css.contains(".{class}:"))
}

// What a browser shows for the element whose opening tag is the last before some text on the page.
fn look_of(landmark: Str, screen: Screen) -> Map<Text, Text> {
  var sheet = Sheet()
  html = pricing_page(edit sheet).text()
  (before, some(_)) = html.cut_text(landmark) else panic("the page has no {landmark}")
  attribute = before.split_text(`class="`).last() else panic("nothing has a class")
  shown(parse_sheet(sheet.css()), attribute.cut('"').0, screen)
}

test "the current plan's button is disabled, and ignores the pointer" {
  at_rest = Screen { disabled: true, dark: each(false, true) }
  look = look_of(" disabled>Your plan<", at_rest)
  expect look["opacity"] == "0.5"
  expect look_of("Your plan", Screen { ..at_rest, hover: true, active: true }) == look
}

test "a button moves when it's pressed, and has a ring only for the keyboard" {
  label = each("Choose Team", "Choose Company")
  clicked = look_of(label, Screen { hover: true, focus: true, active: true })
  tabbed_to = look_of(label, Screen { focus: true, focus_visible: true })
  expect clicked["transform"] == "translateY(2px)" and not clicked.has("outline-style")
  expect tabbed_to["outline-style"] == "solid" and not tabbed_to.has("transform")
}

test "only a reader who prefers a dark page gets one" {
  expect look_of("<meta charset", Screen { dark: true })["color-scheme"] == "dark"
  expect look_of("<meta charset", Screen {}).is_empty()
}

test "the main heading has balanced lines, and the prices have pretty ones" {
  expect lines_in(look_of("Plans</h1>", Screen {})) == "balanced"
  expect lines_in(look_of(each("Free", "$12 a month", "$40 a month"), Screen {})) == "pretty"
}

fn colors_of(label: Str, screen: Screen) -> Text {
  look = look_of(label, screen)
  "{look["color"]} on {look["background-color"]}"
}

test colors_of {
  "Choose Company", Screen {}                          => "#1d4ed8 on #ffffff"
  "Choose Company", Screen { dark: true }              => "#93c5fd on #1e293b"
  "Choose Company", Screen { dark: true, hover: true } => "#93c5fd on #334155"
  "Choose Team", Screen {}                             => "#ffffff on #1d4ed8"
  "Choose Team", Screen { dark: true }                 => "#1e293b on #93c5fd"
  "Choose Team", Screen { dark: true, hover: true }    => "#1e293b on #bfdbfe"
}
