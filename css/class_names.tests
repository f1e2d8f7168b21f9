import ./declarations { Slot }

fn top_margin_class(condition: Condition, value: Str) -> Text {
  class_name(Declaration { slot: Slot { condition, longhand: :margin_top }, value })
}

test top_margin_class {
  Condition {}, "8px"                                       => "s-margin_top-8px"
  Condition {}, "-1.5%"                                     => "s-margin_top--1_2e5_25"
  Condition {}, "A_é"                                       => "s-margin_top-_41_5f_c3_a9"
  Condition { hover: true, from_width: 600 }, "8px"         => "shw600-margin_top-8px"
  Condition { focus: true, below_width: 900 }, "8px"        => "sfb900-margin_top-8px"
  Condition { focus: true, focus_visible: true }, "8px"     => "sfv-margin_top-8px"
  Condition { hover: true, active: true }, "8px"            => "sha-margin_top-8px"
  Condition { checked: true, disabled: true }, "8px"        => "scd-margin_top-8px"
  Condition { scheme: :dark, from_width: 600 }, "8px"       => "skw600-margin_top-8px"
  Condition { scheme: :light, reduced_motion: true }, "8px" => "slr-margin_top-8px"
}

test "a name needs no escaping in CSS or HTML, and has no capitals" (declaration: Declaration) {
  name = class_name(declaration)
  expect name.starts_with("s")
  expect name.bytes.all(byte => byte is 'a'..='z' | '0'..='9' | '-' | '_')
}

test "declarations that look alike get different names" {
  var names = Set<Text>()
  for hover in [false, true] {
    for focus in [false, true] {
      for from_width in [0, 1, 11] {
        for below_width in [none, some(1), some(11)] {
          for value in ["", "-", "_", "_5f", "5f", ".", "_2e", "a", "A", "\t1", "\u{91}"] {
            condition = Condition { hover, focus, from_width, below_width }
            expect names.add(top_margin_class(condition, value))
          }
        }
      }
    }
  }
}
