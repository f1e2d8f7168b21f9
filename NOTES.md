# Notes

## Rules that must always hold
1. Under the same condition, however I nested it, the style that I combine last wins, even when a shorthand meets one of its parts with the same text.
2. Combining takes away nothing but what was overridden.
3. Equal declarations share a class, and different ones never do.
4. My element looks the same whatever else is registered, and in whatever order.
5. The sheet has one rule for each class that was handed out, and no others.
6. No value can break out of its rule and change other elements.
7. No two longhands set the same thing. The one exception, which the owner allows, is a raw `white_space` that only a browser can split, such as `var(--spacing)`. It stays whole, as one `white-space` rule that comes before those of its halves.
8. A browser that follows today's standard CSS never drops a rule for its longhand's name, or for a typed value.
9. A disabled element looks the same whether or not I point at it or press it.
10. When several conditions hold, the browser shows the one that the list in README.md picks, however many states each names and whatever else is registered.
11. An element's inline style beats the sheet.
12. A browser wraps my text as CSS says for the value that I chose.
13. A lookup never gives me a value that was overridden.
14. Two styles are equal exactly when they have the same declarations, and equal styles give the same answer to every lookup.

## Other rules
- Precedence is fixed, even where widths overlap. At 500px, `:from_width(400, [:display(:flex)])` beats a later `:below_width(600, [:display(none)])`.
- Every rule has the weight of one class. The owner accepts that a more specific selector in another sheet beats it.
- Text wrap is `wrap`, `nowrap`, `balance` or `pretty`, and each replaces all of an earlier one. As in CSS, the later of text wrap and `white_space` decides whether lines wrap. Text wrap leaves the handling of spaces alone, and `white_space` leaves the balancing alone.
- A lookup of `white_space` reads the halves' keywords in any case, and answers in lower case. So a raw `PRESERVE` and a raw `Nowrap` give `pre`.
- While a whole `white_space` still sets a half, a lookup of that half gives the whole text, such as `var(--w)`.
- A lookup of focus visible may name focus or not. A listed declaration names both.
- Declarations are equal if their CSS is written alike. Numbers and colors have one spelling each, so `:hex(0xff0000)` and `:rgb(255, 0, 0)` share a class. `0px` and `0rem` don't, and a raw value is only trimmed.
- A class name spells out its declaration, so it's the same in every sheet and run. It is never shortened or hashed, so a 200 KB data URL makes a name of about 480 KB. It has only lower-case letters, digits, `-` and `_`, and begins with `s`.
- A variant that no screen fits, such as `:below_width(400, …)` inside `:from_width(600, …)`, sets nothing. `:from_width(0, …)` is the same as no variant.
- A raw value can't be blank, or have a backslash, `<`, or a character below U+0020. Outside quotes, it can't have `;`, braces, `!`, a comment or an unmatched bracket. So a data URL has to be quoted, and `grid-template-areas` goes on one line.
- There are no logical properties, such as `margin-inline-start`, because the side that they override depends on the page's direction.
- Variants are expanded by recursion, with no limit on their depth. Nesting hundreds of thousands of them runs a native program out of stack, which panics. The owner accepts this, and the limits that README.md gives on short hex colors, unsuitable raw values and unescaped sheets in SVG or XHTML.
- The owner also accepts that older browsers ignore white space's halves, that precedence is fixed, that a page has one sheet, that a raw value can name any URL, and that a data URL makes a long class name.
