# Reviews

## 2027-01-08, at 16c09bb
**No bug found.** There was no browser, so what a browser does comes from CSS's rules and wasn't seen.

### What I tried
All but the demo ran in a separate program that added the package as README.md says.

- README.md's example prints what it shows. The demo writes its page, and can be run twice on one folder.
- 2,000 random elements mixed shorthands, their parts, nested variants, `text_wrap`, and typed and raw `white_space`. On 300,000 screens and states, at each side of each breakpoint, they matched a model of CSS that I wrote separately. Each class had one rule. Merging in reverse, and merging a sheet into itself, gave the same text.
- I gave `RawValue.of` every text of up to six pieces from 16, such as `url(`, quotes, brackets, `;` and `é`. None of the 625,055 that it accepted left its rule, as read by a tokenizer of my own. Editing `}` into an accepted value panics.
- Odd font names, empty lists, and extreme widths and numbers are written as they should be.
- A style with 200,000 breakpoints, 200,000 merges, a 10 MB data URL and 100,000 nested variants each take about a second or less.

### For the owner to decide
README.md or NOTES.md names each of these, but each could hurt a user.

1. **An older browser loses `white_space`, even on a page with no text wrap.** `:white_space(:pre)` is written only as `white-space-collapse: preserve` and `text-wrap-mode: nowrap`. A browser that knows neither collapses a code block's spaces and line breaks, and one that knows only the first wraps its lines. Both understood the `white-space: pre` that was written before. The ticket says that such a page "looks as it did before". Is it enough for that to hold in current browsers?
2. **`get(:white_space)` can give a value that the element doesn't show.** After `[:white_space(:nowrap), :text_wrap(:balance)]` it gives `nowrap`, though the lines wrap. It gives `pre` even after both halves of `:white_space(:pre)` are overridden. README.md says that `get` "shows what's left after overrides", and only NOTES.md has the exception.
3. **A hover color beats a dark one.** With `[:hover([:color(:hex(0))]), :dark([:color(:hex(0xffffff))])]`, text on a dark page turns black when it's pointed at, though the dark color came last.
4. **`RawValue.of` lets outside text name any URL.** It accepts `url(https://example.com/t.png)`. If a site lets its users choose a background, they can make every visitor's browser call their server.
5. **A data URL is repeated in every element that uses it.** One of 200 KB made a sheet of 700 KB, of which 500 KB is the class name. A hundred elements with that background would be 50 MB of HTML.

Two limits that the owner has already accepted behave as described. A mistyped raw value, as in `[:text_wrap(:nowrap), :raw(:white_space, "pre-warp")]`, silently loses the `nowrap`. Nesting 500,000 variants panics.
