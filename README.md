# atomcss

Turns typed styles into shared CSS classes of one declaration each. You combine styles in order, and the last one wins, wherever its rules land in the sheet. You get a class list for each element, and one sheet with no repeated rules.

Add the package to your program with `stet add DIR local/atomcss`, where DIR is this folder.

```stet
import local/atomcss { Sheet, Style }

const button = Style.of([
  :margin_y(:px(8)),
  :hover([:color(:hex(0x1d4ed8))]),
  :from_width(600, [:font_size(:rem(2))]),
])

const flush = Style.of([:margin_top(:px(0))])

fn main() {
  var sheet = Sheet()
  classes = sheet.register(button.then(flush))
  Console.print(classes)
  Console.print(sheet.css())
}
```
```text
s-margin_top-0px s-margin_bottom-8px sw600-font_size-2rem sh-color-_231d4ed8
.s-margin_top-0px { margin-top: 0px }
.s-margin_bottom-8px { margin-bottom: 8px }
@media (width >= 600px) {
  .sw600-font_size-2rem { font-size: 2rem }
}
.sh-color-_231d4ed8:where(:hover:not(:disabled)) { color: #1d4ed8 }
```

[demo/main.stet](demo/main.stet) writes a whole page and its sheet. Build it with `stet build demo/main.stet -o tmp/demo`, run `tmp/demo tmp/plans`, and open tmp/plans/index.html.

| Call | What it does |
|-|-|
| `Style.of(properties)` | Makes a style. Where two properties overlap, the later one wins. |
| `a.then(b)`, `Style.combine([a, b, c])` | Combines styles, so that the last one wins. |
| `style.get(:margin_top)`, `style.declarations()` | Shows what's left after overrides. `get` takes a condition too, such as `Condition { hover: true, scheme: :dark }`. |
| `a == b` | Says whether two styles have the same declarations. |
| `sheet.register(style)` | Adds the style's rules, and returns the text for a `class` attribute. |
| `sheet.merge(other)` | Adds the rules of a sheet that was filled separately. |
| `sheet.css()`, `sheet.rules()` | Returns the sheet, as text or as declarations. |

Give each element one class list, and each page one sheet. If you join two lists, or link two sheets, the browser's order decides again. Combine the styles or merge the sheets instead.

Serve the sheet as UTF-8, in a file or in an HTML `<style>` element. Stet's `Html` only takes such an element through `markup.any_html`. Inside SVG or XHTML, escape it like any other text, since a raw value's `&quot;` would become a quote there.

The sheet is standard CSS for current browsers, with no vendor prefixes. Some browsers may still want a prefix for `user-select`. Older ones ignore its rules for states, which use `:where`, its ranges such as `(width >= 600px)`, and the longhands that `white_space` and `text_wrap` are written as.

## Properties
[css/properties.stet](css/properties.stet) lists them. They have CSS's names, with underscores.

- **Shorthands** are `margin` and `padding` (with `_x` and `_y`), `border` (whole, by side, or by width, style or color), `border_radius`, `outline`, `inset`, `overflow`, `flex`, `gap`, `white_space` and `text_wrap`.
- **Text wrap** is `:wrap`, `:nowrap`, `:balance` or `:pretty`, so `:text_wrap(:balance)` evens out a heading's lines. It sets `text_wrap_mode` and `text_wrap_style`, while `white_space` sets `white_space_collapse` and `text_wrap_mode`. So as in CSS, the later of the two decides whether lines wrap. A raw `white_space` is split too, unless only a browser can split it, as with `var(--spacing)`. Then it's written whole, and combines in the same way.
- **Looking up `white_space`** describes its two *halves*, `white_space_collapse` and `text_wrap_mode`, as they're left under that exact condition, however they were set. So `:white_space(:nowrap)` and then `:text_wrap(:balance)` gives `normal`. The answer is one of the six typed keywords, `preserve-breaks nowrap`, `break-spaces nowrap`, or a CSS-wide keyword that both halves have, such as `inherit`. A whole value gives its own text until either half is overridden. Anything else gives none, as when a half isn't set.
- **Values** are typed, so `:padding(:auto)` and `:padding(:px(-1))` don't compile. Numbers are decimals with up to four places, and `Number(n)` makes one from an Int. CSS's `none` is `none`, as in `:display(none)`. `:hex` always takes six digits, so `:hex(0xfff)` is the blue `#000fff`, and not white.
- **Other values** go in `:raw(:width, "calc(100% - 2rem)")`, which takes any longhand in [css/longhands.stet](css/longhands.stet). Its text can't leave its declaration or be `!important`, but you have to see that it suits the property. If it doesn't, a browser ignores it, and the value that it overrode doesn't come back. Text that could leave is a compile error or a panic, so pass outside text through `RawValue.of`, which returns none for it. A raw value can still name any URL.

## Variants
Each variant holds a list of properties, which apply only under its condition.

| Variant | When it applies |
|-|-|
| `:hover`, `:active` | The element is pointed at, or pressed, and isn't disabled. One that can't be disabled, such as a link, gets both. |
| `:focus`, `:focus_visible`, `:checked`, `:disabled` | The element is in the CSS state of that name. |
| `:dark`, `:light` | The reader prefers that color scheme. Exactly one of them always holds. |
| `:reduced_motion` | The reader prefers less motion. |
| `:from_width`, `:below_width` | The screen is at least that wide, or narrower. `:from_width(600, …)` includes 600px, and `:below_width(600, …)` doesn't. |

For dark native controls, give the page's root `:dark([:raw(:color_scheme, "dark")])`.

Variants can be nested in any order, and repeating one changes nothing. Focus visible nested with focus is the same as focus visible alone. Variants that never hold together set nothing: dark with light, disabled with hover or active, and widths that no screen fits.

The order of combining only decides between declarations under the same condition, so a later plain color leaves an earlier hover color in place. When different conditions hold at once, the first of these that tells them apart decides, and having it beats lacking it:

1. Reduced motion
2. Disabled
3. Active
4. Focus visible
5. Focus
6. Hover
7. Checked
8. Dark or light
9. The larger `from_width`
10. The smaller `below_width`, where any beats none

So active alone beats hover and focus together. A hover color also beats a dark one, so nest `:hover` in `:dark` to give it a dark version.

Every rule has the specificity of one class, whatever states it names. An element's inline style beats it, and so does a more specific selector in another sheet, such as `a:hover`.

## In a web page's views
The package has no support for the views of a Stet web page, and a view refuses a class list as its `class`. **Don't pass the whole list to `any_html_name`.** That compiles, but turns each space into `%20`, so the element silently loses every style. Convert each class separately, in your own program:

```stet file=site/src/app.stet
import local/atomcss { Sheet, Style }
import ./styles

fn class_of(style: Style) -> HtmlName {
  var sheet = Sheet(), names: HtmlName = ""
  for name in sheet.register(style).words() {
    if not names.is_empty() { names.add(" ") }
    names.add(any_html_name(name))
  }

  names
}

view Page() {
  <h1 class={class_of(styles.heading)}>"Plans"</h1>
}
```

A view can't draw a `<style>` element, so write the sheet before you build the page. A class has the same name in every sheet, so a separate command can do that. It has to register every style that a view uses, as it's finally combined.

```stet file=site/src/styles.stet
import local/atomcss { Style }

pub const heading = Style.of([:margin_y(:px(1))])
```
```stet file=tools/sheet.stet
import local/atomcss { Sheet }
import /site/src/styles

fn main() {
  var sheet = Sheet()
  _ = sheet.register(styles.heading)
  Console.print(sheet.css())
}
```

Run `stet run tools/sheet.stet > site/atoms.css` whenever a style changes, and begin site/style.css with `@import "./atoms.css";`.

## What's proved
The proofs are about the text that the package writes. That a browser reads it as it's meant is only tested, so where a rule below mentions a browser, it means a model of one.

Combining:
- For each longhand under each condition, `then` and `combine` keep the value from the last style that sets it. Nothing else is added or lost. `Style.of` does the same for a list of properties. Which longhands and values a property stands for is only tested, and so is that `white_space` is split as CSS says.
- Every value that's left in a style gets a rule, and nothing else does. A whole `white-space` rule is only written for a value that can't be split, while it still sets a half.
- After `a.then(b)`, all of `b`'s declarations are there, even where `a` had the same text. That a later half beats a whole rule in a browser is only tested.
- Two styles are equal exactly when they have the same declarations, and equal styles give the same answer to every lookup.

Lookups:
- `get` gives the value that's left for a longhand. Whatever it gives for `white_space` stands for the two halves that are left. Which name it gives them, and when it gives none, are only tested.

Variants:
- Nesting one condition in another gives a condition that holds just when both do, or none if they never hold together. The result never loses to the outer condition.
- Two nestings that hold in the same cases give the same condition.
- `get` gives the same answer for focus visible with or without focus.

That each variant gives its properties the right nested condition, and keeps them in order, is only tested.

Classes and the sheet:
- Two declarations share a class exactly when their condition, longhand and value text are the same. That equal numbers and colors have the same text is only tested.
- A class name needs no escaping, and has no capitals.
- A class list has just the classes of its style's declarations, whatever else is in the sheet.
- `rules` lists each declaration that was registered or merged, once, and no others.
- `css` writes exactly those rules, in that order. Each has its own class, states, media query, longhand and value.
- The order of registration doesn't change the sheet's text, and other styles don't change the order of an element's rules.
- A browser matches a rule's selector in just the states that its condition asks for. Pointing at a disabled element, or pressing it, doesn't change which selectors match. The model is in [css/selectors.stet](css/selectors.stet).
- When two different conditions hold, the rule that wins by the list under [Variants](#variants) comes later in the sheet. That the selectors are equally specific, so that the later rule does win, is only tested.

Text from outside:
- A raw value that's accepted has no `<`. As a browser reads it, it can't end its declaration or rule, be `!important`, or leave a string, comment, URL or bracket open. The model, in [css/raw_values.stet](css/raw_values.stet), reads one value at a time. That good values are accepted is only tested.
- A font's name can't end its quoted string, and is written with no `<`. That the string spells the name, and that a list of fonts is joined correctly, are only tested.

## What's only tested
No real browser is used, and the tests' lists of CSS's names and grammar were written by hand.

- A small model of a browser reads the text of the sheets for random pages, and has to show what their authors wrote. It tries each combination of variants against the next in the list, and has to read back every declaration of a random style.
- Each shorthand sets its parts, each variant keeps its properties in order, and no two longhands set the same thing, though a whole `white-space` meets its two parts. "The last style wins" rests on all three.
- Random mixes of `text_wrap` and `white_space`, typed and raw, have to show what handwritten CSS would.
- Every list of up to three from 31 settings of white space, its halves and text wrap has the declarations and lookups that a model gives it.
- Every longhand and keyword is spelled as in CSS, and typed properties only write values that CSS accepts.
- A caller can't put an unchecked value in a style or a sheet (test/misuse.sh).
- The page under [In a web page's views](#in-a-web-pages-views) gives its heading both classes in a simulated tab, and is built with their rules (test/view.sh).
- Size: test/large_site.stet makes two sheets, each of 50,000 elements and 150,000 rules, in about a second.

A number's range and a raw value's text are checked at run time, unless the compiler can settle them. Nothing checks that a raw value suits its property.
