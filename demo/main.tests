test "the featured plan's overrides replace the declarations that they meet" {
  var sheet = Sheet()
  _ = plan(edit sheet, "Team", "$12", is_featured: true)
  expect sheet.css().contains("border-top-width: 4px")
  expect sheet.css().contains("border-left-color: #cbd5e1")
  expect not sheet.css().contains("border-top-color: #cbd5e1")
  expect not sheet.css().contains("#dbeafe")
}

test "the page uses exactly the classes that its sheet has" {
  var sheet = Sheet(), used = Set<Text>()
  html = pricing_page(edit sheet)
  for attribute in html.text().split_text(`class="`).list()[1..] {
    for class in attribute.cut('"').0.words() { used.add(class) }
  }

  css = sheet.css()
  expect used.size == sheet.rules().size
  expect used.all(class => css.contains(".{class} ") or css.contains(".{class}:"))
}
