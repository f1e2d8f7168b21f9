// Writes a small pricing page and its style sheet to the folder that's given.
import atomcss { Color, Property, Sheet, Style }
import io
import markup

const blue: Color = :hex(0x1d4ed8)
const pale_blue: Color = :hex(0x93c5fd)
const white: Color = :hex(0xffffff)
const slate: Color = :hex(0x1e293b)

// On the root element, this darkens the page and its native controls, and lightens the text.
const root = Style.of([:dark([:raw(:color_scheme, "dark")])])

const page = Style.of([
  :max_width(:rem(60)),
  :margin(:auto),
  :padding(:rem(1.5)),
  :font_family([:system_ui, :sans_serif]),
  :line_height(1.5),
])

const heading = Style.of([:text_wrap(:balance)])
const price_text = Style.of([:text_wrap(:pretty)])

const columns = Style.of([
  :display(:grid),
  :gap(:rem(1)),
  :from_width(700, [:grid_template_columns([:fr(1), :fr(1), :fr(1)])]),
])

const card = Style.of([
  :padding(:rem(1.5)),
  :border(:px(1), :solid, :hex(0xcbd5e1)),
  :border_radius(:px(8)),
  :dark([:border_color(:hex(0x475569))]),
])

// This overrides three of the twelve parts of the card's border, and one of its dark colors.
const featured_card =
  Style.of([:border_top(:px(4), :solid, blue), :dark([:border_top_color(pale_blue)])])

const button = Style.of([
  :padding_x(:rem(1)),
  :padding_y(:rem(0.5)),
  :border(:px(1), :solid, blue),
  :border_radius(:px(8)),
  :color(blue),
  :background_color(white),
  :cursor(:pointer),
  :below_width(700, [:width(:percent(100))]),
  :hover([:background_color(:hex(0xdbeafe))]),
  :active([:raw(:transform, "translateY(2px)")]),
  :focus_visible([:outline(:px(2), :solid, blue), :outline_offset(:px(2))]),
  :disabled([:opacity(0.5), :cursor(:not_allowed)]),
  :dark([
    :border_color(pale_blue),
    :color(pale_blue),
    :background_color(slate),
    :hover([:background_color(:hex(0x334155))]),
    :focus_visible([:outline_color(pale_blue)]),
  ]),
])

// The hover and dark colors are separate declarations, so they need their own overrides.
const featured_button = Style.of([
  :color(white),
  :background_color(blue),
  :hover([:background_color(:hex(0x1e3a8a))]),
  :dark([:color(slate), :background_color(pale_blue), :hover([:background_color(:hex(0xbfdbfe))])]),
])

fn plan(
  edit sheet: Sheet,
  name: Str,
  price: Str,
  is_featured: Bool = false,
  is_current: Bool = false,
) -> Html {
  card_classes = sheet.register(if is_featured { card.then(featured_card) } else { card })
  price_classes = sheet.register(price_text)
  button_classes = sheet.register(if is_featured { button.then(featured_button) } else { button })
  choice: Html = if is_current {
    "<button class=\"{button_classes}\" disabled>Your plan</button>"
  } else {
    "<button class=\"{button_classes}\">Choose {name}</button>"
  }

  """
    <section class="{card_classes}">
      <h2>{name}</h2>
      <p class="{price_classes}">{price}</p>
      {choice}
    </section>

    """
}

fn pricing_page(edit sheet: Sheet) -> Html {
  plans: List<Html> = [
    plan(edit sheet, "Solo", "Free", is_current: true),
    plan(edit sheet, "Team", "$12 a month", is_featured: true),
    plan(edit sheet, "Company", "$40 a month"),
  ]

  root_classes = sheet.register(root)
  page_classes = sheet.register(page)
  heading_classes = sheet.register(heading)
  column_classes = sheet.register(columns)
  """
    <!doctype html>
    <html class="{root_classes}">
    <meta charset="utf-8">
    <meta name="viewport" content="width=device-width">
    <title>Plans</title>
    <link rel="stylesheet" href="styles.css">
    <main class="{page_classes}">
    <h1 class="{heading_classes}">Plans</h1>
    <div class="{column_classes}">
    {plans}</div>
    </main>
    </html>

    """
}

fn main() -> u8 {
  [folder] = Env.args() else {
    Log.line("usage: demo FOLDER")
    return 2
  }

  var sheet = Sheet()
  html = pricing_page(edit sheet)

  // The sheet is written last, when every element has been registered.
  io.make_folders("{folder}")
  io.save("{folder}/index.html", html.text())
  io.save("{folder}/styles.css", sheet.css())
  0
}
