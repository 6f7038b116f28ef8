# Down round share adjustments

This Stet library, with its small command, shows founders what a cheaper funding round would do to them.
Earlier investors are often promised extra shares if the company later sells shares for less than they
paid. A lower price triggers those shares, and they lower the price again. The library finds the price
where that settles. It returns the new conversion prices, everyone's whole shares, and what each
protection costs the founders. If no positive price exists, it says that the terms are unworkable.

## A first example

Ann has 8,000,000 common shares. A fund paid $1 each for 2,000,000 preferred shares with a *full ratchet*,
which lowers their conversion price to that of any cheaper sale. A new investor now offers $2,000,000 at a
valuation of $4,000,000. Those terms are in [examples/ratchet.json](examples/ratchet.json):

    {
      "founders": ["Ann"],
      "common": {"Ann": 8000000},
      "preferred": [
        {"name": "Series A", "issue_price": 1.00, "protection": "full_ratchet",
         "holders": {"Fund": 2000000}}
      ],
      "pre_money": 4000000,
      "investments": [{"investor": "New", "amount": 2000000}]
    }

Build the command, and run it on them:

    stet build
    tmp/main examples/ratchet.json

It prints this:

    Share price: $0.25
    Pre-money valuation after rounding: $4,000,000.00
    Founders: 80.0000% before, 33.3333% after

    Investor     Shares           Paid
    New       8,000,000  $2,000,000.00

    Conversion price  Before  After  Extra shares
    Series A           $1.00  $0.25     6,000,000

    Owner                  Before                 After
    Ann                 8,000,000  80.0000%   8,000,000  33.3333%
    Fund                2,000,000  20.0000%   8,000,000  33.3333%
    New                                       8,000,000  33.3333%
    Granted options             0   0.0000%           0   0.0000%
    Available options           0   0.0000%           0   0.0000%
    Total              10,000,000            24,000,000

    Cost to the founders   Points          Value  Price if waived
    Series A              20.0000  $1,200,000.00            $0.40

Without the ratchet, a share would cost $0.40, and Ann would keep 53.3% of the company. With it, the price
settles at $0.25, where the fund's $2,000,000 converts into 8,000,000 shares, and Ann keeps a third.

Read [the warnings](#warnings) before you rely on an answer, and compare the conventions in
[NOTES.md](NOTES.md) with your charter.

## The command

The command reads the terms from the file that you name, or else from standard input. With `--json`, it
prints the outcome as JSON in place of the tables. It exits with 1 if the terms are unworkable, with 2 for
any other problem with the input, and with 3 if it couldn't write the output.

The terms have the fields below. [examples/series_c.json](examples/series_c.json) uses most of them.

| Field | Meaning |
|-|-|
| `founders` | The holders whose dilution is measured. |
| `common` | Common shares, by holder. |
| `preferred` | Optional. Each class has a `name`, an `issue_price`, a `protection` and its `holders`, a `conversion_price` if that's no longer the issue price, and a `floor_price` if its protection has [a floor](#a-floor). |
| `protection` | `unprotected`, `full_ratchet`, or a weighted average: `narrow_based` counts the preferred shares as converted, `broad_based` adds common shares and granted options, and `fully_diluted` adds available options. |
| `waivers` | Optional. By class, the percentage of its extra shares that it gives up. |
| `pool` | Optional. The `granted` and `available` options, and `target_percent`, the available options' part of all shares after the round. |
| `pre_money` | The valuation, in dollars. It covers the convertibles' shares, the extra shares and the pool's top-up, so none of those dilutes the new investors. |
| `investments` | Each has an `investor` and an `amount`. One with `"exempt": true` triggers no protection. |
| `convertibles` | Optional. Bridge notes and SAFEs, as [below](#a-bridge). |
| `price_places` | Optional. The decimal places of new prices, from 0 to 8, which is the default. It can't be fewer than those in the current conversion price of a class whose protection is in force. |

To extend a round at the same price, enter that price times the total shares as `pre_money`, rounded up
to a cent. It still sells for less if the pool needs topping up, if there are convertibles, or if that
price sets off the protection of a class that isn't already at [its floor](#a-floor).

### Names

A holder has to be spelled alike everywhere, or a part of a founder's stake would be missed. So holders'
names are compared without their case, spaces, punctuation, symbols, control characters and invisible
characters, and two different names that then match are refused. i, I, ı and İ count as one letter, and
it doesn't matter how an accent was typed. If "Li An" and "Lian" really are two people, tell them apart by
a letter or a digit, as in "Lian 2".

Classes' names are compared exactly, as are the names in `founders` and `waivers`.

In the tables, a name is put in double quotes if it could pass for a row such as `Total`, or for the mark
`(exempt)` or `(floored)`.

### A bridge

[examples/bridge.json](examples/bridge.json) is that Series C after a bridge note, which converts in the round
as a SAFE would:

    "convertibles": [
      {"holder": "Alder Fund", "amount": 1500000, "discount_percent": 20,
       "interest": {"percent": 8, "days": 270}}
    ]

The note converts below the share price, and sets off the protections too. The share price falls from
$0.6283 to $0.3861, the founders keep 16.9% in place of 27.5%, and the report has one more table:

    Convertible        Balance    Price     Shares  Capped
    Alder Fund   $1,588,767.12  $0.3088  5,144,971      no

| Field | Meaning |
|-|-|
| `holder`, `amount` | Who holds it, and what they paid. The round still needs an investment. |
| `interest` | Optional. Simple interest, with both a yearly `percent` (0 to 100) and whole `days` (0 to 36,500). |
| `discount_percent` | Optional. It's taken off the share price, and is from 0, the default, to under 100. |
| `cap` | Optional. A pre-money valuation. Divided by the total shares before the round, it's the most that the holder pays for a share. |
| `exempt` | Optional. If it's true, the convertible triggers no protection. |

### A floor

A class's `floor_price` is the lowest that its protection can take its conversion price. It's positive,
and is rounded up to `price_places`. A ratchet or a weighted average that's set off gives the higher of
its formula's price and the floor, and a waiver then gives up its percentage of the extra shares that
this price would give. The share price pays only for the extra shares that are left, so a floor can make
unworkable terms workable.

Add `"floor_price": 1.25` to Series B in the bridge, and the founders keep 24.6% in place of 16.9%.
Series B waives 50%, so it stops above its floor:

    Conversion price    Before    After  Extra shares
    Series A             $1.00  $0.7966       766,004
    Series B (floored)   $2.50  $1.6667       999,940

A conversion is `floored` if the floor held its protection back, which means that the formula's own price
is strictly below it. A floor does nothing for a class that has no protection or has waived it all. It
never raises a conversion price, so one that's at or above that price just keeps it where it is. Such a
class is *at its floor*. The round is priced as if it had waived it all, so its cost is 0.

## Warnings

In the figures here, Ann has 8,000,000 common shares, the new investor offers $2,000,000, and prices have 4
places unless it says otherwise.

**A higher valuation can leave the founders with less,** if there's a cheap convertible and a weighted
average. Once the share price reaches a class's conversion price, the new investors leave its average, and
the convertible alone pulls it further down. Take a narrow-based class of 2,000,000 shares that cost $1,
and an $800,000 note that's capped at $2,000,000. Ann keeps 46.2% at a valuation of $16,200,000, and 43.9%
at $16,800,000. So try the valuations around yours.

**A floor or a waiver can leave the founders with less too,** because it raises the share price in the same
way. Add a second class to that company, with 100,000 shares that cost $1 and a full ratchet. At a valuation
of $16,500,000, Ann keeps 44.8%. She keeps 43.5% if that class has a floor of $0.80, and 43.6% if it waives
it all, so its cost is negative.

**A post-money cap that's typed as `cap` flatters the founders.** Post-money caps aren't supported, and the
library can't tell that you meant one. Say that Bob has 2,000,000 common shares too, there's no preferred
class, and a $1,000,000 SAFE converts at a valuation of $8,000,000. With a `cap` of $5,000,000, the SAFE
gets 2,000,000 shares and Ann keeps 53.3%. A post-money cap of $5,000,000 would give it 2,500,000 and leave
her 51.2%, which here are the figures for a `cap` of $4,000,000.

**With few places, a class can cost something although it gets no share.** The share price allows for the
class's unrounded conversion price, which may then round back to where it was. Take two full ratchets, and a
valuation of $3,066,666.60. Class A has 2,000,000 shares that cost $1 and convert at $0.60, a floor of
$0.59 and a waiver of 60%. Class B has 4,000,000 that cost $0.20. With 2 places, A stays at $0.60 and gets
no share, yet it costs $45,222.01. With 4, it gets 22,371 shares and costs $3,178.54.

**The shares that are issued can be worth well over or under the agreed valuation.** The share price is
found before anything else is rounded. Conversion prices are then rounded to the nearest step, as charters
do, and a convertible's price is rounded down. Check the valuation after rounding, which every outcome
reports, and raise `price_places` if it's far above yours.

**Names that differ in a letter, an accent or a digit are different holders,** such as "René" and "Rene", and
the library doesn't point them out. If a founder's name is spelled in two such ways, the founders' stake and
the costs count only the spelling that's in `founders`.

## The library

In your own project, run `stet add DIR founders/down_round`, where DIR is this folder, and write
`import founders/down_round`. That one module has every type that you need.

Build a `Terms` ([src/terms.stet](src/terms.stet)) and pass it to `resolve`
([down_round.stet](down_round.stet)), which returns an `Outcome`. It does no input or output,
and uses no floating point. [examples/compare_waivers.stet](examples/compare_waivers.stet) is a whole
program that compares several waivers:

    stet build examples/compare_waivers.stet -o tmp/compare_waivers
    tmp/compare_waivers

## Words

- A protection is *in force* if the class hasn't waived all of it, and the class is then *protected*.
- A protected class is *set off* if a non-exempt share is sold below its conversion price.
- A class is *at its floor* if its rounded floor is at or above its conversion price.
- A class is *adjustable* if it's protected and isn't at its floor. No other conversion price can fall.
- A share price *fits* if, at that price, the valuation pays for the earlier shares, the convertibles, the
  pool and the extra shares that the price triggers.

## What's proved

The compiler proves the statements below for all terms. They're claims on the library's `resolve`, in
[down_round.stet](down_round.stet), and don't cover the command. Their formulas are written apart from the
code that works them out, mostly in [src/rules/](src/rules).

Fitting is judged before rounding. It uses unrounded prices for conversions and convertibles, and keeps
fractions of shares, except that preferred shares are counted whole at a price that sets off no adjustable
class. No limit is proved on the gap between the agreed valuation and the one after rounding.

Whenever it returns an outcome:
- The share price is the highest that fits, to `price_places`.
- Waiving more never lowers the share price.
- If some price fits and sets off no adjustable class, no conversion price changes.
- If a class is at its floor, the share price is the one that it would be if that class had waived it all.
- No conversion price rises. One falls only if its protection is set off, and never below the lowest
  price of a non-exempt share.
- No protection takes a conversion price below its class's floor. A conversion is `floored` exactly when
  its protection is set off, and its formula's price is below the rounded floor.
- Each conversion price is exactly what the class's ratchet or weighted average gives for the round's
  rounded prices and whole shares, after its floor, its waiver and rounding. That last rounding never
  more than doubles its fall.
- Each convertible has the balance and the price that its terms give. It pays no more for a share than
  the share price, its discount or its cap allows, and gets all the whole shares that its balance buys.
- Each investor gets all the whole shares that their offer buys. They pay for those, rounded up to a
  cent, and never more than they offered.
- Each holder has their common shares, their preferred shares at the reported conversion prices, and
  after the round, what they bought or converted. A class's extra shares are what its holders gain by
  the new price.
- The pool reaches its target with the fewest new options, and is never cut back.
- The owners' whole shares add up exactly to the reported total, before the round and after it. The
  percentages and the valuation after rounding follow from those shares.
- Every protection that's in force has a cost listed, and no other has. It's what the founders would
  gain if that class waived all of it and the round were priced again. If that round would sell no
  non-exempt share, every class is waived in it, as they are for the combined cost.

These claims know a holder by their exact name. Catching a name that's spelled in two ways is only tested.

Whenever it refuses:
- Terms are called unworkable only if no positive price fits, however small. The figures that explain
  why come to at least the valuation.
- Terms are refused for a mistake exactly when they have one, such as an unknown founder or a repeated
  class ([src/terms.stet](src/terms.stet) lists them), and they do have the one that's named. If a
  protected class's conversion price needs more places, it asks for the fewest that will do.
- If it says that a price rounds down to 0, or that an offer or a convertible buys no share, that's true.

Terms of an ordinary size are never refused as too large. If they have no mistake, they're called
unworkable exactly when no positive price fits. They get an outcome exactly when they have a share price
at which every offer and every convertible buys a share at a positive price. An ordinary size is:
- At most 10^18 common shares and options, and a pool target of at most 80%.
- At most $10 billion in all for the valuation, the investments, the convertibles' balances and what the
  preferred shares cost. If there are convertibles, the last two are first multiplied by twice the
  highest markup. A convertible's markup is the larger of 100 / (100 - `discount_percent`) and
  `pre_money` / `cap`, rounded up to a whole number.

It isn't proved that every call returns. The library's own arithmetic never overflows, but a few
assumptions are checked at run time, and it stops with a `panic` if one is false.

## What's only tested

- The formulas are checked on cases that were worked by hand. Whole outcomes of generated rounds are also
  compared with a separate model in exact fractions ([src/model.tests](src/model.tests)).
- That model also checks which larger terms are refused as too large, and the exact figures that explain
  unworkable terms.
- Generated rounds check that a floor never lowers the share price. They also check that a class at its
  floor has a cost of 0, and leaves everyone's shares and the other costs as its waiver would.
- Examples check which of several mistakes or refusals is reported, and which class is named on a tie.
- Which names look alike is tested on each character of Unicode, and on generated spellings.
- Examples check how the command reads JSON, what it prints and its exit codes. Which names it quotes is
  also tested on generated spellings.

To run the proofs and the tests, use `stet prove` and `stet test --scripts`.

## Speed

A company with 100 protected classes and 20,000 holders takes under a second. The round is priced
again for each protection's cost, so the time grows with the square of the number of classes, to
about 20 seconds for 1,000.

With 1,000 convertibles that share a few caps and discounts, that company of 100 classes takes about 4
seconds. It takes about a minute if no two of them have the same cap or discount.
