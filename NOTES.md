# Notes

## Open questions
- **Which wins when two different conditions hold at once?** SPEC.md only orders styles under the same condition. We give conditions a fixed precedence, which README.md lists. So a plain color that's combined last doesn't remove an earlier hover color, and a hover color beats one for wide screens. Widths that overlap go the same way: at 500px, `:from_width(400, [:display(:flex)])` beats a later `:below_width(600, [:display(none)])`. The alternative is for a later declaration to remove earlier ones wherever it applies.
- **Which browsers does rule 8 cover?** We write standard CSS with no prefixes, and none of it has been tried in a real browser. From memory, Safari needs `-webkit-user-select`, and before 16.4 it ignores range queries, and so every width variant. The alternative is to write prefixes, and `min-width` queries.
- **Should a raw value accept more?** We refuse line breaks, backslashes and `<` everywhere. That rules out `grid-template-areas` on several lines, an escape such as `"\2022"`, and an SVG data URL that isn't percent-encoded. Each can be written another way. Line breaks outside quotes would be safe to allow.
- **May a class name be as long as its value?** A 200 KB data URL makes a name of about 480 KB, on every element that uses it. A hash would be short, but rule 3 would then only be very likely, and not certain.

## Rules that must always hold
1. Under the same condition, the style that I combine last wins, even when a shorthand meets one of its parts.
2. Combining takes away nothing but what was overridden.
3. Equal declarations share a class, and different ones never do.
4. My element looks the same whatever else is registered, and in whatever order.
5. The sheet has one rule for each class that was handed out, and no others.
6. No value can break out of its rule and change other elements.
7. No two longhands set the same thing.
8. A browser never drops a rule for its longhand's name, or for a typed value.

## Other rules
- Declarations are equal if their CSS is written alike. Numbers and colors have one spelling each, so `:hex(0xff0000)` and `:rgb(255, 0, 0)` share a class. `0px` and `0rem` don't, and a raw value is only trimmed.
- A class name spells out its declaration, so it's the same in every sheet and run. That makes it longer than a hash. It has only lower-case letters, digits, `-` and `_`, and begins with `s`.
- A variant that no screen fits, such as `:below_width(400, …)` inside `:from_width(600, …)`, sets nothing. `:from_width(0, …)` is the same as no variant.
- A raw value can't be blank, or have a backslash, `<`, or a character below U+0020. Outside quotes, it can't have `;`, braces, `!`, a comment or an unmatched bracket. So a data URL has to be quoted.
- There are no logical properties, such as `margin-inline-start`, because the side that they override depends on the page's direction.
- Variants are expanded by recursion, with no limit on their depth. Nesting hundreds of thousands of them runs a native program out of stack, which panics.
