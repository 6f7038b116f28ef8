# Notes

There's no open question. README.md defines [the words](README.md#words) that these rules use.

## Rules that must always hold

### Refusals
1. Terms that admit no positive share price are reported as unworkable, and no others are.
2. No holder gets two lines through case, spacing, punctuation or characters that can't be seen.

### The share price
3. The share price is the highest, to `price_places`, at which the earlier shares, the convertibles'
   shares, the extra shares that this same price triggers and the pool fit in the pre-money valuation.
   At a price that sets off no adjustable class, the preferred shares are counted whole, as in the
   ownership before the round. At any other, they're counted with their fractions, at unrounded conversion
   prices. So a price can fit although one just below it doesn't. Either way, convertibles are counted with
   their fractions, at unrounded prices, also in the protections' formulas.

### Investors and convertibles
4. No investor pays more than they offered.
5. A convertible never pays more for a share than the share price, its discount or its cap allows, and
   gets every whole share that its balance buys.

### Conversion prices
6. A conversion price never rises. It changes only when non-exempt shares are sold below it, and never for
   a class that has no protection or has waived it all.
7. No protection takes a conversion price below the lowest price of a non-exempt share, or below its
   class's floor.
8. Rounding a conversion price never more than doubles its fall.
9. If the valuation pays for the whole shares, the convertibles and the pool at a price that sets off no
   adjustable class, no conversion price changes.

### Ownership
10. Holders' whole shares add up exactly to the reported total.
11. The pool reaches its target.

### Waivers and costs
12. Giving up a protection never lowers the share price.
13. A class that's at its floor counts as if it had waived it all, also in a round that's priced again for
    a cost. So it costs the founders nothing, and changes no price and nobody's shares. Such a floor isn't a
    mistake, and the protection is still in force: it needs its places, has a cost listed, and can be
    `floored`.

## Other rules

### Refusals
- These are refused, but not called unworkable: a positive price that rounds down to 0, even at eight
  places, a convertible whose price does, an investment or a convertible that buys no whole share, and a
  share count, price or sum that doesn't fit in 64 bits. An unknown field in the JSON is refused too.
- A founder has to hold a share before the round, and a convertible isn't one.
- A protected class needs its places at any share price, and even if every investment is exempt. Trailing
  zeros don't count. The class that needs most is named, and the first on a tie. Any other mistake is
  reported before this one, and a total that's too large after it.
- A mistake in the terms, or a balance or a total of their own that's too large, is reported first, even if
  they're unworkable too. A convertible whose price rounds down to 0 is reported before an investment that
  buys no share, and that before a convertible that buys none. Of several, the first in the terms is named.
- The two figures that explain unworkable terms are each rounded up to a cent. The first includes the
  convertibles, and the message says so if there are any. A class with a floor adds nothing to it.
- When holders' names are compared, Unicode says what's a letter, and what's invisible. So the modifier
  letter ʼ (U+02BC) counts although it looks like an apostrophe, as do private and unassigned characters,
  and Ⅱ isn't II. A symbol such as Ⓐ or ™ doesn't count, and two names of symbols alone always match.

### The share price
- A price sets off a class if, once it's rounded down to `price_places`, it prices a non-exempt investment
  or convertible below the class's current conversion price.
- A valuation that's a fraction of a cent short of a flat round makes a down round.
- An extension at the last price sets off a weighted average again, or a ratchet that was partly waived,
  since such a class still converts above that price.

### Investors and convertibles
- An exempt investment pays the round's price.
- A convertible's balance is its amount plus simple interest on a 365-day year, to the nearest cent,
  with a tie going up. It isn't money offered, for the pool or for a cost in dollars.
- A convertible's price is the lower of its discount's and its cap's, rounded down to `price_places`. It's
  `capped` if the cap's price is strictly the lower before rounding.
- A convertible's price needn't have enough places, as a protected class's does. The share price allows
  for its unrounded price, so rounding that down can nearly double its shares and a ratchet's.
- Each convertible converts separately, and nothing is paid for the rest of its balance. Its shares
  join the holder's line after the round, and aren't in the ownership before, or in any base.

### Conversion prices
- For each class, only non-exempt shares that are sold below its current conversion price count,
  whether to an investor or a convertible. A full ratchet goes to the lowest of those prices, and a
  weighted average is taken once, over them all. The pool's top-up and the extra shares set off nothing.
- A weighted average's base has the preferred shares of every class. It's counted in whole shares, as they
  stood before the round.
- A formula's price is worked out from the rounded prices and the whole shares sold, and is compared with
  the floor before any waiver or rounding. The conversion price is rounded last, to the nearest step, with
  a tie going up, unless that would raise it.

### Ownership
- A holder has one line, whatever classes they hold. Their shares in each class are converted together,
  and the fraction is dropped. No cash is paid for it.
- Ownership counts granted and available options. Percentages have four places and are rounded one by
  one, so they needn't add up to 100.
- Percentages, costs and the valuation after rounding are rounded to the nearest, with a tie going away
  from 0.

### Waivers and costs
- A class waives as a whole, since it has one conversion price. To let one holder waive, list them as a
  class of their own.
- Protections feed each other, so their costs needn't add up to the combined cost.
- A round that's priced again for a cost follows the same rules, with the protections that are then in
  force. But an offer or a convertible that buys no share at that price isn't refused.
- The founders' stake includes their preferred shares and what they buy or convert in the round, so a
  cost can be negative. A cost in dollars is the lost part of the pre-money valuation plus the money
  offered.

### The command's tables
- In the table of owners, a name that matches `Total`, `Granted options` or `Available options`, as
  holders' names are compared, is put in double quotes. So is a class that matches `All together` in the
  table of costs, even if it's the only row. A table's heading isn't one of its own rows.
- So is a name that contains `(exempt)` in the tables of investors and convertibles, or `(floored)` in
  the table of conversion prices, in any case and with any invisible characters in it. A real mark follows
  the closing quote. The JSON has the names as they were given.
