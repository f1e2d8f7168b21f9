# Notes

## Open questions
- **Which wins when two different conditions hold at once?** SPEC.md only orders styles under the same condition. We give conditions a fixed precedence, which README.md lists. So a plain color that's combined last doesn't remove an earlier hover color, and a hover color beats one for wide screens.

## Rules that must always hold
1. Under the same condition, the style that I combine last wins, even when a shorthand meets one of its parts.
2. Combining takes away nothing but what was overridden.
3. Equal declarations share a class, and different ones never do.
4. My element looks the same whatever else is registered, and in whatever order.
5. The sheet has one rule for each class that was handed out, and no others.
6. No value can break out of its rule and change other elements.
