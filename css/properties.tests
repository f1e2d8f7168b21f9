fn written(property: Property) -> Text {
  expand(property).map(part => "{part.slot.longhand.css()}: {part.value}").join("; ")
}

// Spacing
test written {
  :margin(:auto)          => "margin-top: auto; margin-right: auto; margin-bottom: auto; margin-left: auto"
  :margin_x(:px(1))       => "margin-left: 1px; margin-right: 1px"
  :margin_y(:px(1))       => "margin-top: 1px; margin-bottom: 1px"
  :margin_top(:px(-1))    => "margin-top: -1px"
  :margin_right(:px(1))   => "margin-right: 1px"
  :margin_bottom(:px(1))  => "margin-bottom: 1px"
  :margin_left(:px(1))    => "margin-left: 1px"
  :padding(:px(1))        => "padding-top: 1px; padding-right: 1px; padding-bottom: 1px; padding-left: 1px"
  :padding_x(:px(1))      => "padding-left: 1px; padding-right: 1px"
  :padding_y(:px(1))      => "padding-top: 1px; padding-bottom: 1px"
  :padding_top(:px(1))    => "padding-top: 1px"
  :padding_right(:px(1))  => "padding-right: 1px"
  :padding_bottom(:px(1)) => "padding-bottom: 1px"
  :padding_left(:px(1))   => "padding-left: 1px"
}
