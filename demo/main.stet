// Writes a small pricing page and its style sheet to the folder that's given.
import atomcss { Color, Property, Sheet, Style }
import io
import markup

const blue: Color = :hex(0x1d4ed8)
const white: Color = :hex(0xffffff)

const page = Style.of([
  :max_width(:rem(60)),
  :margin(:auto),
  :padding(:rem(1.5)),
  :font_family([:system_ui, :sans_serif]),
  :line_height(1.5),
])

const columns = Style.of([
  :display(:grid),
  :gap(:rem(1)),
  :from_width(700, [:grid_template_columns([:fr(1), :fr(1), :fr(1)])]),
])

const card =
  Style.of([:padding(:rem(1.5)), :border(:px(1), :solid, :hex(0xcbd5e1)), :border_radius(:px(8))])

// This overrides three of the twelve parts of the card's border.
const featured_card = Style.of([:border_top(:px(4), :solid, blue)])

const button = Style.of([
  :padding_x(:rem(1)),
  :padding_y(:rem(0.5)),
  :border(:px(1), :solid, blue),
  :border_radius(:px(8)),
  :color(blue),
  :background_color(white),
  :cursor(:pointer),
  :below_width(700, [:width(:percent(100))]),
  :hover([:background_color(:hex(0xdbeafe))]),
  :focus([:outline(:px(2), :solid, blue), :outline_offset(:px(2))]),
])

// The hover color is a separate declaration, so it needs its own override.
const featured_button =
  Style.of([:color(white), :background_color(blue), :hover([:background_color(:hex(0x1e3a8a))])])

fn plan(edit sheet: Sheet, name: Str, price: Str, is_featured: Bool = false) -> Html {
  card_classes = sheet.register(if is_featured { card.then(featured_card) } else { card })
  button_classes = sheet.register(if is_featured { button.then(featured_button) } else { button })
  """
    <section class="{card_classes}">
      <h2>{name}</h2>
      <p>{price}</p>
      <button class="{button_classes}">Choose {name}</button>
    </section>

    """
}

fn pricing_page(edit sheet: Sheet) -> Html {
  plans: List<Html> = [
    plan(edit sheet, "Solo", "Free"),
    plan(edit sheet, "Team", "$12 a month", is_featured: true),
    plan(edit sheet, "Company", "$40 a month"),
  ]

  page_classes = sheet.register(page)
  column_classes = sheet.register(columns)
  """
    <!doctype html>
    <meta charset="utf-8">
    <meta name="viewport" content="width=device-width">
    <title>Plans</title>
    <link rel="stylesheet" href="styles.css">
    <main class="{page_classes}">
    <h1>Plans</h1>
    <div class="{column_classes}">
    {plans}</div>
    </main>

    """
}

fn main() -> u8 {
  [folder] = Env.args() else {
    Log.line("usage: demo FOLDER")
    return 2
  }

  var sheet = Sheet()
  html = pricing_page(edit sheet)

  // The sheet is written last, when every element has been registered.
  io.make_folders("{folder}")
  io.save("{folder}/index.html", html.text())
  io.save("{folder}/styles.css", sheet.css())
  0
}
