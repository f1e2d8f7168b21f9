# Reviews

## 2027-01-08, at 16c09bb
**No bug found.** There was no browser, so what a browser does comes from CSS's rules and wasn't seen.

### What I tried
All but the demo ran in a separate program that added the package as README.md says.

- README.md's example prints what it shows. The demo writes its page, and can be run twice on one folder.
- 2,000 random elements mixed shorthands, their parts, nested variants, `text_wrap`, and typed and raw `white_space`. On 300,000 screens and states, at each side of each breakpoint, they matched a model of CSS that I wrote separately. Each class had one rule. Merging in reverse, and merging a sheet into itself, gave the same text.
- I gave `RawValue.of` every text of up to six pieces from 16, such as `url(`, quotes, brackets, `;` and `é`. None of the 625,055 that it accepted left its rule, as read by a tokenizer of my own. Editing `}` into an accepted value panics.
- Odd font names, empty lists, and extreme widths and numbers are written as they should be.
- A style with 200,000 breakpoints, 200,000 merges, a 10 MB data URL and 100,000 nested variants each take about a second or less.

### For the owner to decide
README.md or NOTES.md names each of these, but each could hurt a user.

1. **An older browser loses `white_space`, even on a page with no text wrap.** `:white_space(:pre)` is written only as `white-space-collapse: preserve` and `text-wrap-mode: nowrap`. A browser that knows neither collapses a code block's spaces and line breaks, and one that knows only the first wraps its lines. Both understood the `white-space: pre` that was written before. The ticket says that such a page "looks as it did before". Is it enough for that to hold in current browsers?
2. **`get(:white_space)` can give a value that the element doesn't show.** After `[:white_space(:nowrap), :text_wrap(:balance)]` it gives `nowrap`, though the lines wrap. It gives `pre` even after both halves of `:white_space(:pre)` are overridden. README.md says that `get` "shows what's left after overrides", and only NOTES.md has the exception.
3. **A hover color beats a dark one.** With `[:hover([:color(:hex(0))]), :dark([:color(:hex(0xffffff))])]`, text on a dark page turns black when it's pointed at, though the dark color came last.
4. **`RawValue.of` lets outside text name any URL.** It accepts `url(https://example.com/t.png)`. If a site lets its users choose a background, they can make every visitor's browser call their server.
5. **A data URL is repeated in every element that uses it.** One of 200 KB made a sheet of 700 KB, of which 500 KB is the class name. A hundred elements with that background would be 50 MB of HTML.

Two limits that the owner has already accepted behave as described. A mistyped raw value, as in `[:text_wrap(:nowrap), :raw(:white_space, "pre-warp")]`, silently loses the `nowrap`. Nesting 500,000 variants panics.

## 2027-01-08, at c9144ea
**No bug found.** This review looked where the one above didn't. There was still no browser, so what one shows is worked out from the sheet's text.

### What I tried
All but the demo and the package's own tests ran in separate programs that added the package.

- **Typed values.** 200 random styles used each of the 90 typed properties other than `text_wrap` and `white_space`, with edge numbers, widths up to 2^63 - 1, and text outside ASCII. Every class list, and the class, longhand and value of all 1,525 rules, matched a table that I wrote separately. Each style was the same as a `const` as when it was made at run time.
- **Other targets.** Those styles gave the same bytes natively, in JavaScript and in Wasm. The package's own tests pass on the last two as well.
- **Pages from before the ticket.** The package at 6b32c5a gives the same bytes for those styles. All 10,648 sequences of three `white_space` values, from 11 typed and raw ones with and without hover, look the same in both versions, to a browser that knows the longhands.
- **Callers at once.** 5,000 tasks that registered in one shared sheet got the same class lists and sheet as one caller did. Combining with a style, or adding to a copy of a sheet, leaves the original alone.
- **Getting past the types.** Cutting a raw value short, decoding a bad one from JSON, and computing an empty font list or an out-of-range padding, opacity, width, color or weight are all refused. A font named `</style>` stays inside a `<style>` element.
- **Time.** On all three targets it grows about in step with the input, for nine shapes such as many ties, long shared prefixes and deep brackets. The slowest, 40,000 breakpoints in JavaScript, took about a second.
- **The demo** writes to odd folder names and through a link, survives eight runs at once, and exits with 1 when it can't write.

### For the owner to decide
These are in addition to the five above. README.md or NOTES.md names all but the first.

1. **A `view` in a Stet web page can't take a class list as it is.** `<h1 class={classes}>` doesn't compile, since it needs an `HtmlName`. `class={any_html_name(classes)}` does, but the simulated tab then has `s-margin_top-1px%20s-margin_right-1px%20…`. That's one unknown class, so the element loses all of its styles with no warning. Converting each class separately works. A view can't render `<style>` either. These are Stet's rules, and the package promises nothing about views, but README.md doesn't warn of them. Should it support views?
2. **A second sheet can break an element that only uses the first.** One sheet has a menu with `[:display(none), :from_width(600, [:display(:flex)])]`, and another has an unrelated element with `[:display(none)]`. Both write `.s-display-none`, so a page that links the second after the first hides the menu at every width. Merging them gives the right sheet, as README.md says, but a page can't always merge a sheet that comes with someone else's widget.
3. **A later plain value may never show.** After `[:light([:color(:hex(0))]), :dark([:color(:hex(0xffffff))])]`, a style with a plain red gets a class and a rule, but one of the two schemes always beats it. Likewise, combining `[:display(none)]` last doesn't hide the menu above from 600px.
4. **A narrower range can lose to one that nearly contains it.** With one value below 500px, and another from 1px to below 1000px, the second wins at 300px, in whichever order they're combined.

Two oddities are unlikely to hurt anyone. Styles with the same declarations can be unequal under `==`, as `[:white_space(:normal), :text_wrap(:nowrap)]` and `[:white_space(:nowrap), :text_wrap(:nowrap)]` are. And a raw `text_wrap_mode` of `var(--w)` gets no rule after a raw `white_space` of the same text, which only shows if the variable doesn't suit `text-wrap-mode`.
