# Down round share adjustments

A Stet library that works out what a cheaper funding round does to earlier investors' conversion
prices and to the founders. A lower price triggers extra shares, which lower the price again. The
library finds the price where that settles, and returns the revised conversion prices, everyone's
whole shares, and what each protection costs the founders. If no positive price exists, it says that
the terms are unworkable. [NOTES.md](NOTES.md) lists the conventions to compare with your charter.

## The command

    stet build
    tmp/main examples/series_c.json           # tables for people
    tmp/main --json examples/series_c.json    # the same outcome as JSON

With no file, it reads standard input. It exits with 1 if the terms are unworkable, 2 for any other
problem with the input, and 3 if it couldn't write the output.

| Field | Meaning |
|-|-|
| `founders` | The holders whose dilution is measured. |
| `common` | Common shares, by holder. |
| `preferred` | Optional. Each class has a `name`, an `issue_price`, a `protection` and its `holders`, and a `conversion_price` if that's no longer the issue price. |
| `protection` | `unprotected`, `full_ratchet`, or a weighted average: `narrow_based` counts the preferred shares as converted, `broad_based` adds common shares and granted options, and `fully_diluted` adds available options. |
| `waivers` | Optional. By class, the percentage of its extra shares that it gives up. |
| `pool` | Optional. The `granted` and `available` options, and `target_percent`, the available options' part of all shares after the round. |
| `pre_money` | The valuation, in dollars. It covers the extra shares and the pool's top-up. |
| `investments` | Each has an `investor` and an `amount`. One with `"exempt": true` triggers no protection. |
| `price_places` | Optional. The decimal places of new prices, from 0 to 8, which is the default. |

## The library

Build a `Terms` ([src/terms.stet](src/terms.stet)) and pass it to `resolve`
([src/down_round.stet](src/down_round.stet)), which returns an `Outcome`. It does no input or output,
and uses no floating point. [examples/compare_waivers.stet](examples/compare_waivers.stet) is a whole
program that compares several waivers:

    stet build examples/compare_waivers.stet -o tmp/compare_waivers
    tmp/compare_waivers

## What's proved

Whenever `resolve` returns an outcome:
- No conversion price has risen.
- A conversion price has changed only if non-exempt shares were sold below it, and the class has a
  protection that it hasn't wholly waived. It's then no lower than the round's price.
- The owners' whole shares add up exactly to the reported total, before the round and after it.
- Each investor gets all the whole shares that their offer buys, and pays no more than they offered.

Of the steps inside it:
- The search finds the highest price, to `price_places`, that fits the valuation by the formula in
  [src/pricing.stet](src/pricing.stet). It reports unworkable terms exactly when no positive price
  fits, however small. That this formula is the right one for the terms is only tested.
- The cap table after the round has a pool of at least its target.
- The library's own arithmetic never overflows. It has a few assumptions that are checked at run
  time, each written as a `panic`.

## What's only tested

The weighted averages and partial waivers, which owner gets which shares, percentages and costs are
tested on cases worked by hand, and on generated rounds against the textbook formulas
([src/model.tests](src/model.tests)). So is that sound terms get an answer. Refusing mistaken terms,
reading JSON and printing the report are tested by examples.

A company with 100 protected classes and 20,000 holders takes under a second. The round is priced
again for each protection's cost, so the time grows with the square of the number of classes, to about
ten seconds for 1,000.
