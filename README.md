# Down round share adjustments

A Stet library that works out what a cheaper funding round does to earlier investors' conversion
prices and to the founders. A lower price triggers extra shares, which lower the price again. The
library finds the price where that settles, and returns the revised conversion prices, everyone's
whole shares, and what each protection costs the founders. Bridge notes and SAFEs convert in the same
round. If no positive price exists, it says that the terms are unworkable. [NOTES.md](NOTES.md) lists
the conventions to compare with your charter.

## The command

    stet build
    tmp/main examples/series_c.json           # tables for people
    tmp/main --json examples/series_c.json    # the same outcome as JSON

With no file, it reads standard input. It exits with 1 if the terms are unworkable, 2 for any other
problem with the input, and 3 if it couldn't write the output.

| Field | Meaning |
|-|-|
| `founders` | The holders whose dilution is measured. |
| `common` | Common shares, by holder. |
| `preferred` | Optional. Each class has a `name`, an `issue_price`, a `protection` and its `holders`, a `conversion_price` if that's no longer the issue price, and a `floor_price` if its protection has [a floor](#a-floor). |
| `protection` | `unprotected`, `full_ratchet`, or a weighted average: `narrow_based` counts the preferred shares as converted, `broad_based` adds common shares and granted options, and `fully_diluted` adds available options. |
| `waivers` | Optional. By class, the percentage of its extra shares that it gives up. |
| `pool` | Optional. The `granted` and `available` options, and `target_percent`, the available options' part of all shares after the round. |
| `pre_money` | The valuation, in dollars. It covers the convertibles' shares, the extra shares and the pool's top-up. |
| `investments` | Each has an `investor` and an `amount`. One with `"exempt": true` triggers no protection. |
| `convertibles` | Optional. Bridge notes and SAFEs, as [below](#a-bridge). |
| `price_places` | Optional. The decimal places of new prices, from 0 to 8, which is the default. It can't be fewer than those in the current conversion price of a class whose protection is in force. |

Conversion prices are rounded to the nearest step, as charters do. That can put the valuation after
rounding above the agreed one, and by more with fewer places.

To extend a round at the same price, enter that price times the total shares as `pre_money`, rounded up
to a cent. It still sells for less if the pool needs topping up, if there are convertibles, or if that
price sets off the protection of a class that isn't already at [its floor](#a-floor).

### Names

A holder has to be spelled alike everywhere, or a part of a founder's stake would be missed. So holders'
names are compared without their case, spaces, punctuation, symbols, control characters and invisible
characters, and two different names that then match are refused. i, I, ı and İ count as one letter, and
it doesn't matter how an accent was typed. If "Li An" and "Lian" really are two people, tell them apart by
a letter or a digit, as in "Lian 2".

**Names that differ in a letter, an accent or a digit are different holders,** with no warning, such as
"René" and "Rene". Classes' names are compared exactly, as are the names in `founders` and `waivers`.

In the tables, a name is put in double quotes if it could pass for a row such as `Total`, or for the mark
`(exempt)` or `(floored)`.

### A bridge

[examples/bridge.json](examples/bridge.json) is the same Series C, after a bridge note:

    "convertibles": [
      {"holder": "Alder Fund", "amount": 1500000, "discount_percent": 20,
       "interest": {"percent": 8, "days": 270}}
    ]

The note converts below the share price, and sets off the protections too. The share price falls from
$0.6283 to $0.3861, the founders keep 16.9% in place of 27.5%, and the report has one more table:

    Convertible        Balance    Price     Shares  Capped
    Alder Fund   $1,588,767.12  $0.3088  5,144,971      no

| Field | Meaning |
|-|-|
| `holder`, `amount` | Who holds it, and what they paid. The round still needs an investment. |
| `interest` | Optional. Simple interest, with both a yearly `percent` (0 to 100) and whole `days` (0 to 36,500). |
| `discount_percent` | Optional. It's taken off the share price, and is from 0, the default, to under 100. |
| `cap` | Optional. A pre-money valuation. Divided by the total shares before the round, it's the most that the holder pays for a share. **Post-money caps aren't supported.** |
| `exempt` | Optional. If it's true, the convertible triggers no protection. |

A convertible's price is rounded down, which can also put the valuation after rounding above the agreed
one. If it's far above, raise `price_places`.

**With a cheap convertible and a weighted average, a higher valuation can leave the founders with less.**
Once the share price reaches a class's conversion price, the new investors leave its average, and the
convertible alone pulls it further down. Take 8,000,000 common shares, a narrow-based class of 2,000,000
that cost $1, a $2,000,000 offer and an $800,000 note that's capped at $2,000,000. With 4 places, the
common shares keep 46.2% at a valuation of $16,200,000, and 43.9% at $16,800,000. So try the valuations
around yours.

**A floor or a waiver can leave the founders with less too,** since it raises the share price in the same way.

**With few places, a class can cost something although it gets no share,** if its price rounds back.

### A floor

A class's `floor_price` is the lowest that its protection can take its conversion price. It's positive,
and is rounded up to `price_places`. A ratchet or a weighted average that's set off gives the higher of
its formula's price and the floor, and a waiver then gives up its percentage of the extra shares that
this price would give. The share price pays only for the extra shares that are left, so a floor can make
unworkable terms workable.

Add `"floor_price": 1.25` to Series B in the bridge, and the founders keep 24.6% in place of 16.9%.
Series B waives 50%, so it stops above its floor:

    Conversion price    Before    After  Extra shares
    Series A             $1.00  $0.7966       766,004
    Series B (floored)   $2.50  $1.6667       999,940

A conversion is `floored` if the floor held its protection back, which means that the formula's own price
is strictly below it. A floor does nothing for a class that has no protection or has waived it all. It
never raises a conversion price, so one that's at or above that price just keeps it where it is.
Such a class is *at its floor*. The round is priced as if it had waived it all, so its cost is 0, but it
still needs its places and can be `floored`.

## The library

In your own project, run `stet add DIR founders/down_round`, where DIR is this folder, and write
`import founders/down_round`. That one module has every type that you need.

Build a `Terms` ([src/terms.stet](src/terms.stet)) and pass it to `resolve`
([down_round.stet](down_round.stet)), which returns an `Outcome`. It does no input or output,
and uses no floating point. [examples/compare_waivers.stet](examples/compare_waivers.stet) is a whole
program that compares several waivers:

    stet build examples/compare_waivers.stet -o tmp/compare_waivers
    tmp/compare_waivers

## Words

- A protection is *in force* if the class hasn't waived all of it, and the class is then *protected*.
- A protected class is *set off* if a non-exempt share is sold below its conversion price.
- A class is *at its floor* if its rounded floor is at or above its conversion price.
- A class is *adjustable* if it's protected and isn't at its floor. No other conversion price can fall.
- A share price *fits* if, at that price, the valuation pays for the earlier shares, the convertibles, the
  pool and the extra shares that the price triggers.

## What's proved

These are claims on the library's `resolve`, and don't cover the command. Their formulas are written
apart from the code that works them out, mostly in [src/rules.stet](src/rules.stet).

**Fitting is judged before rounding.** It uses unrounded prices for conversions and convertibles, and
keeps fractions of shares, except that preferred shares are counted whole at a price that sets off no
adjustable class. So the shares that are really issued can be
worth well over or under the agreed valuation, and no limit on that gap is proved. Check the valuation
after rounding, which every outcome reports.

Whenever it returns an outcome:
- The share price is the highest that fits, to `price_places`.
- Waiving more never lowers the share price. It can still leave the founders with less.
- If some price fits and sets off no protection, no conversion price changes.
- If a class is at its floor, the share price is the one that it would be if that class had waived it all.
- No conversion price rises. One falls only if its protection is set off, and never below the lowest
  price of a non-exempt share.
- No protection takes a conversion price below its class's floor. A conversion is `floored` exactly when
  its protection is set off, and its formula's price is below the rounded floor.
- Each conversion price is exactly what the class's ratchet or weighted average gives for the round's
  rounded prices and whole shares, after its floor, its waiver and rounding. That last rounding never
  more than doubles its fall.
- Each convertible has the balance and the price that its terms give. It pays no more for a share than
  the share price, its discount or its cap allows, and gets all the whole shares that its balance buys.
- Each investor gets all the whole shares that their offer buys. They pay for those, rounded up to a
  cent, and never more than they offered.
- Each holder has their common shares, their preferred shares at the reported conversion prices, and
  after the round, what they bought or converted. A class's extra shares are what its holders gain by
  the new price.
- The pool reaches its target with the fewest new options, and is never cut back.
- The owners' whole shares add up exactly to the reported total, before the round and after it. The
  percentages and the valuation after rounding follow from those shares.
- Every protection that's in force has a cost listed, and no other has. It's what the founders would
  gain if that class waived all of it and the round were priced again. If that round would sell no
  non-exempt share, every class is waived in it, as they are for the combined cost.

A holder is known by their exact name. So if a founder's name is spelled in two ways, the founders' stake
and the costs count only the spelling that's in `founders`. Catching such names is only tested, and
has [a limit](#names).

Whenever it refuses:
- Terms are called unworkable only if no positive price fits, however small. The figures that explain
  why come to at least the valuation.
- Terms are refused for a mistake exactly when they have one, such as an unknown founder or a repeated
  class ([src/terms.stet](src/terms.stet) lists them), and they do have the one that's named. If a
  protected conversion price needs more places, it asks for the fewest that will do.
- If it says that a price rounds down to 0, or that an offer or a convertible buys no share, that's true.

Terms of an ordinary size are never refused as too large. If they have no mistake, they're called
unworkable exactly when no positive price fits. They get an outcome exactly when they have a share price
at which every offer and every convertible buys a share at a positive price. An ordinary size is:
- At most 10^18 common shares and options, and a pool target of at most 80%.
- At most $10 billion in all for the valuation, the investments, the convertibles' balances and what the
  preferred shares cost. If there are convertibles, the last two are first multiplied by twice the
  highest markup. A convertible's markup is the larger of 100 / (100 - `discount_percent`) and
  `pre_money` / `cap`, rounded up to a whole number.

It isn't proved that every call returns. The library's own arithmetic never overflows, but a few
assumptions are checked at run time, and it stops with a `panic` if one is false.

## What's only tested

- That the formulas are the right ones. They're tested on cases worked by hand, and whole outcomes of
  generated rounds are compared with a separate model in exact fractions
  ([src/model.tests](src/model.tests)).
- Which larger terms are refused as too large, and the exact figures that explain unworkable terms,
  against that model.
- That a floor never lowers the share price, on generated rounds.
- That a class at its floor has a cost of 0, and leaves everyone's shares and the other costs as its
  waiver would, on generated rounds.
- Which of several mistakes or refusals is reported, and which class is named on a tie.
- Which names look alike, on each character of Unicode and on generated spellings.
- The command: reading JSON, printing the tables and the JSON, and its exit codes, by examples. Which
  names it quotes is also tested on generated spellings.

## Speed

A company with 100 protected classes and 20,000 holders takes under a second. The round is priced
again for each protection's cost, so the time grows with the square of the number of classes, to
about 20 seconds for 1,000.

With 1,000 convertibles that share a few caps and discounts, that company of 100 classes takes about 4
seconds. It takes about a minute if no two of them have the same cap or discount.
