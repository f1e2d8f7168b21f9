# Where the tests are

The folder tests/ has tests in Stet, which use the package as a caller does, and `stet test` runs them. The folder test/ has scripts, which build and run whole programs, and only `stet test --scripts` runs those. Stet chooses both names. A test that needs a module's private names goes beside that module, as css/cascade.tests does.

| A test of | Goes in |
|-|-|
| White space, its halves or text wrap | white_space.tests |
| An example of variants, and which one wins | variants.tests |
| Class lists, a sheet's text, or merging | sheet.tests |
| Random pages, or every condition in turn | pages.tests |
| Whether CSS accepts a typed value | grammar.tests |

What tests share is in helpers/, and no test file imports another. The models there are separate from the code that they check, and have to stay so, however alike they look.

| Helper | What it has |
|-|-|
| reader.tests | A parser for a sheet's text, with a test of its own. |
| browser.tests | A small browser, which applies the parsed rules to a class list. |
| looks.tests | `look_of`, which registers a style and shows it in that browser. |
| variant.tests | `Variant`, for picking a variant and putting properties in it. |
| author.tests | A model of the look that an author meant. |
| random_pages.tests | Random lines and screens for that model. |
| white_space_values.tests | What each value of white space means. |
| white_space_settings.tests | A model of how white space, its halves and text wrap override each other. |
