# Notes

## Rules that must always hold
1. Under the same condition, however I nested it, the style that I combine last wins, even when a shorthand meets one of its parts with the same text. Combining takes away nothing but what was overridden.
2. Equal declarations share a class, and different ones never do.
3. My element looks the same whatever else is registered, and in whatever order.
4. The sheet has one rule for each class that was handed out, and no others.
5. No value can break out of its rule and change other elements.
6. No two longhands set the same thing. The one exception is a raw `white_space` that only a browser can split, such as `var(--spacing)`. It stays whole, as one `white-space` rule that comes before those of its halves.
7. A browser that follows today's standard CSS never drops a rule for its longhand's name, or for a typed value.
8. A disabled element looks the same whether or not I point at it or press it.
9. When several conditions hold, the browser shows the one that the list in README.md picks, however many states each names.
10. An element's inline style beats the sheet.
11. A browser wraps my text as CSS says for the value that I chose.
12. A lookup never gives me a value that was overridden.
13. Two styles are equal exactly when they have the same declarations, and equal styles give the same answer to every lookup.

## Other rules
- Declarations are equal if their CSS is written alike. Numbers and colors have one spelling each, so `:hex(0xff0000)` and `:rgb(255, 0, 0)` share a class. `0px` and `0rem` don't, and a raw value is only trimmed.
- A class name spells out its declaration, so it's the same in every sheet and run. It is never shortened or hashed, so a 200 KB data URL makes a name of about 480 KB. It has only lower-case letters, digits, `-` and `_`, and begins with `s`.
- A raw value can't be blank, or have a backslash, `<`, or a character below U+0020. Outside quotes, it can't have `;`, braces, `!`, a comment or an unmatched bracket. So a data URL has to be quoted, and `grid-template-areas` goes on one line.
- There are no logical properties, such as `margin-inline-start`, because the side that they override depends on the page's direction.
- `white_space` sets its two *halves*, `white_space_collapse` and `text_wrap_mode`, and so does a raw one that can be split. `text_wrap` sets both `text_wrap_mode` and `text_wrap_style`.
- A lookup of `white_space` describes the halves that are left under that exact condition, however they were set. It ignores their case and answers in lower case, with one of the six typed keywords, `preserve-breaks nowrap`, `break-spaces nowrap`, or a CSS-wide keyword that both halves have. A whole value gives its own text until either half is overridden. Anything else gives none, as when a half isn't set.
- While a whole `white_space` still sets a half, a lookup of that half gives the whole text, such as `var(--w)`.
- Focus visible is the same condition with or without focus, in a nesting and in a lookup. A listed declaration names both.
- `:from_width(0, …)` is the same as no variant.
- Variants can be nested to any depth that the stack allows. Hundreds of thousands of levels make a native program panic.
