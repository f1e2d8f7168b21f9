# atomcss

atomcss is a Stet package for styling the HTML that a program writes. You describe styles in Stet, and it gives you a list of classes for each element and one style sheet for the page.

In handwritten CSS, the order of the sheet decides between two classes that set the same thing. Here you combine styles in the order that you want, and the last one wins. Each class sets just one thing, so elements share classes and no rule is repeated.

## Getting started
Make a program and add the package to it. These commands expect the package to be in a folder named atomcss, inside the one that you start in.

```sh
stet new hello tool empty
cd hello
stet add ../atomcss local/atomcss
```

Put this in src/main.stet:

```stet
import local/atomcss { Sheet, Style }

const button = Style.of([
  :margin_y(:px(8)),
  :hover([:color(:hex(0x1d4ed8))]),
  :from_width(600, [:font_size(:rem(2))]),
])

const flush = Style.of([:margin_top(:px(0))])

fn main() {
  var sheet = Sheet()
  classes = sheet.register(button.then(flush))
  Console.print(classes)
  Console.print(sheet.css())
}
```

A *style* is a list of *properties*, such as `:margin_y(:px(8))`, which sets the top and bottom margins. A *variant*, such as `:hover`, holds properties that only apply under a condition. `button.then(flush)` combines two styles, so the top margin of `flush` replaces that of `button`. `register` adds the result's rules to the sheet, and returns its classes.

Now `stet run` prints the class list, and then the sheet:

```text
s-margin_top-0px s-margin_bottom-8px sw600-font_size-2rem sh-color-_231d4ed8
.s-margin_top-0px { margin-top: 0px }
.s-margin_bottom-8px { margin-bottom: 8px }
@media (width >= 600px) {
  .sw600-font_size-2rem { font-size: 2rem }
}
.sh-color-_231d4ed8:where(:hover:not(:disabled)) { color: #1d4ed8 }
```

Put the class list in your element's `class` attribute. When every element has been registered, save the sheet as a UTF-8 file and link to it from the page.

[demo/main.stet](demo/main.stet) does that for a whole page. In the package's folder, run `stet run demo/main.stet -- tmp/plans`, and open tmp/plans/index.html.

## Properties
Properties have CSS's names, with underscores, and [css/properties.stet](css/properties.stet) lists them. A *longhand*, such as `margin_top`, sets one thing. A *shorthand*, such as `margin`, `border` or `flex`, stands for several longhands, and a later property can override any of them. One longhand's value under one condition is a *declaration*, and each declaration gets a class.

Values are typed, so `:padding(:auto)` and `:padding(:px(-1))` don't compile. Numbers have up to four decimal places, and `Number(n)` makes one from an Int. CSS's `none` is Stet's `none`, as in `:display(none)`.

For any other value, write its CSS, as in `:raw(:width, "calc(100% - 2rem)")`. That works for every longhand in [css/longhands.stet](css/longhands.stet). Text that could break out of its rule or be `!important` is a compile error or a panic. So pass text from outside through `RawValue.of`, which returns none for such text.

`white_space` and `text_wrap` overlap, as they do in CSS, so the later of the two decides whether lines wrap. Only `white_space` decides what happens to spaces, and only `text_wrap` can even out the lines. It takes `:wrap`, `:nowrap`, `:balance` or `:pretty`, and each replaces all of an earlier one.

## Variants
| Variant | When it applies |
|-|-|
| `:hover`, `:active` | The element is pointed at, or pressed, and isn't disabled. One that can't be disabled, such as a link, gets both. |
| `:focus`, `:focus_visible`, `:checked`, `:disabled` | The element is in the CSS state of that name. |
| `:dark`, `:light` | The reader prefers that color scheme. Exactly one of them always holds. |
| `:reduced_motion` | The reader prefers less motion. |
| `:from_width`, `:below_width` | The screen is at least that wide, or narrower. `:from_width(600, …)` includes 600px, and `:below_width(600, …)` doesn't. |

You can nest variants in any order, and repeating one changes nothing. Variants that never hold together set nothing. Those are dark with light, disabled with hover or active, and widths that no screen fits.

The order of combining only decides between declarations under the same condition, so a later plain color leaves an earlier hover color in place. When different conditions hold at once, the first of these that tells them apart decides, and having it beats lacking it:

1. Reduced motion
2. Disabled
3. Active
4. Focus visible
5. Focus
6. Hover
7. Checked
8. Dark or light
9. The larger `from_width`
10. The smaller `below_width`, where any beats none

So active alone beats hover and focus together. A hover color also beats a dark one, so nest `:hover` in `:dark` to give it a dark version. For dark native controls, give the page's root `:dark([:raw(:color_scheme, "dark")])`.

## Other calls
| Call | What it does |
|-|-|
| `Style.combine([a, b, c])` | It combines several styles, so that the last one wins. |
| `style.get(:margin_top)` | It looks up the value that's left after overrides. It can take a condition too, such as `Condition { hover: true }`. |
| `style.declarations()`, `sheet.rules()` | These list the declarations of a style or a sheet. |
| `a == b` | It says whether two styles have the same declarations. |
| `sheet.merge(other)` | It adds the rules of a sheet that was filled separately. |

## Limits
- Give each element one class list, and each page one sheet. If you join two lists or link two sheets, the sheets' order decides again, so combine the styles or merge the sheets instead.
- Every rule has the specificity of one class. An element's inline style beats it, and so does a more specific selector in another sheet, such as `a:hover`.
- `:hex` always takes six digits, so `:hex(0xfff)` is the blue `#000fff`, and not white.
- Nothing checks that a raw value suits its property. If it doesn't, a browser ignores it, and the value that it overrode doesn't come back. A raw value can also name any URL.
- The sheet is for current browsers. It has no vendor prefixes, which some still want for `user-select`. Older browsers ignore its rules for states, for widths, and for `white_space` and `text_wrap`.
- The sheet can go in an HTML `<style>` element, which Stet's `Html` only takes through `markup.any_html`. Inside SVG or XHTML, escape it like any other text, since a raw value's `&quot;` would become a quote there.

[NOTES.md](NOTES.md) has the finer rules, such as what a raw value may hold and how `white_space` is looked up.

## In a web page's views
The package has no support for the views of a Stet web page, and a view refuses a class list as its `class`. **Don't pass the whole list to `any_html_name`.** That compiles, but turns each space into `%20`, so the element silently loses every style. Convert each class separately, in your own program:

```stet file=site/src/app.stet
import local/atomcss { Sheet, Style }
import ./styles

fn class_of(style: Style) -> HtmlName {
  var sheet = Sheet(), names: HtmlName = ""
  for name in sheet.register(style).words() {
    if not names.is_empty() { names.add(" ") }
    names.add(any_html_name(name))
  }

  names
}

view Page() {
  <h1 class={class_of(styles.heading)}>"Plans"</h1>
}
```

A view can't draw a `<style>` element, so write the sheet before you build the page. A class has the same name in every sheet, so a separate command can do that. It has to register every style that a view uses, as it's finally combined.

```stet file=site/src/styles.stet
import local/atomcss { Style }

pub const heading = Style.of([:margin_y(:px(1))])
```
```stet file=tools/sheet.stet
import local/atomcss { Sheet }
import /site/src/styles

fn main() {
  var sheet = Sheet()
  _ = sheet.register(styles.heading)
  Console.print(sheet.css())
}
```

Run `stet run tools/sheet.stet > site/atoms.css` whenever a style changes, and begin site/style.css with `@import "./atoms.css";`.

## What's proved
The proofs hold for every input. They are about the text that the package writes, so "a browser" here means a model of one.

These hold of styles:
- Each longhand under each condition keeps the last value that it was given, within a style and when styles are combined. Nothing else is added or lost.
- Every value that's left gets a rule, and nothing else does. The later of two styles keeps all of its rules.
- `get` gives the value that's left for a longhand. Any answer that it gives for `white_space` stands for the values that are left.
- Two styles are equal exactly when they have the same declarations, and equal styles answer every lookup alike.

These hold of conditions:
- One condition nested in another holds just when both do, and never loses to the outer one. Nestings that hold in the same cases give the same condition.
- A browser matches a rule's selector in just the states that its condition asks for. Pointing at a disabled element or pressing it changes no match.
- When two conditions hold, the rule that wins by the list under [Variants](#variants) comes later in the sheet.

These hold of classes and sheets:
- Two declarations share a class exactly when their condition, longhand and text are the same. A class name has no capitals and needs no escaping.
- A class list has just the classes of its style, whatever else is in the sheet.
- The sheet has one rule for each declaration that was registered or merged, and no others. Each is written with its own class, states, media query, longhand and value.
- The order of registration doesn't change the sheet's text, and other styles don't change the order of an element's rules.

These hold of text from outside:
- A raw value that's accepted has no `<`. As a browser reads it on its own, it can't end its declaration or rule, be `!important`, or leave a string, comment, URL or bracket open.
- A font's name can't end its quoted string, and is written with no `<`.

A number's range and a raw value's text are checked at run time, unless the compiler can settle them.

## What's only tested
No real browser is used, and the tests' lists of CSS's names and grammar were written by hand. [tests/README.md](tests/README.md) says where the tests are.

- Each property stands for the right longhands and values, and no two longhands overlap, apart from `white_space`. Each variant gives its properties the right condition, and keeps them in order. "The last style wins" rests on all of these.
- A small model of a browser reads the sheets of random pages, and shows what their authors meant. It weighs selectors as CSS does, and is the only check that the later rule does win.
- Mixes of `white_space` and `text_wrap` look as they would in handwritten CSS. A lookup of `white_space` gives the usual name, and gives none only when it should.
- Longhands and keywords are spelled as in CSS, and CSS accepts every typed value. Equal numbers and colors are written alike, and fonts' names and lists are written correctly.
- Good raw values are accepted, and a caller can't put an unchecked value in a style or a sheet.
- The program under [Getting started](#getting-started) prints what's shown there. The view's heading gets its classes in a simulated tab, and its page is built with their rules.
- Two sheets, each of 50,000 elements and 150,000 rules, come out right. Making them takes about a second.
