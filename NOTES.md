# Notes

## Open questions
- Should a class count as if it had waived when it's above its floor, but can't get a share because its
  price rounds back to where it was? Today it doesn't, so it can still turn an extension into a down round.
  Take 8,000,000 common shares and two full ratchets. A has 2,000,000 shares that cost $1 and convert at
  $0.60, a floor of $0.59 and a waiver of 60%. B has 4,000,000 at $0.20. With $2,000,000 offered at
  $3,066,666.60 and 2 places, the share price is $0.19. A gets no extra share, yet costs $45,222.01.

## Rules that must always hold
1. A conversion price never rises.
2. A conversion price changes only when non-exempt shares are sold below it, and never for a class
   that has no protection or has waived it all.
3. No protection takes a conversion price below the lowest price of a non-exempt share.
4. Holders' whole shares add up exactly to the reported total.
5. The share price is the highest, to `price_places`, at which the earlier shares, the convertibles'
   shares, the extra shares that this same price triggers and the pool fit in the pre-money valuation.
   At a price that sets off no protection, the preferred shares are counted whole, as in the ownership
   before the round. At any other, they're counted with their fractions, at unrounded conversion prices.
   So a price can fit although one just below it doesn't. Either way, convertibles are counted with
   their fractions, at unrounded prices, also in the protections' formulas. Here and in rule 9, a class
   that's at its floor counts as if it had waived it all.
6. Terms that admit no positive share price are reported as unworkable, and no others are.
7. No investor pays more than they offered, and the pool reaches its target.
8. Rounding never more than doubles the fall in a conversion price.
9. If the valuation pays for the whole shares, the convertibles and the pool at a price that sets off no
   protection, no conversion price changes.
10. Giving up a protection never lowers the share price.
11. A convertible never pays more for a share than the share price, its discount or its cap allows, and
    gets every whole share that its balance buys.
12. No protection takes a conversion price below its class's floor.
13. Terms without a floor get the figures that they got before there were floors.
14. A class that's at its floor, which means that its rounded floor is at or above its conversion price,
    costs the founders nothing, and changes no price and nobody's shares.
15. No holder gets two lines through case, spacing, punctuation or characters that can't be seen.

## Other rules
- The pre-money valuation covers every share but the new investors': the convertibles' shares, the
  protections' extra shares and the pool's top-up too. That's what makes the price circular, and it
  means that the new investors aren't diluted by any of them.
- A convertible's balance is its amount plus simple interest on a 365-day year, to the nearest cent,
  with a tie going up. It isn't money offered, for the pool or for a cost in dollars.
- A convertible's price is the lower of the share price less its discount, and its cap divided by the
  total ownership before the round, rounded down to `price_places`. It's `capped` if the cap's price is
  strictly the lower before rounding.
- A convertible's price needn't have enough places, as a protected price does. The share price allows
  for its unrounded price, so rounding that down can nearly double its shares and a ratchet's.
- Each convertible converts separately, and nothing is paid for the rest of its balance. Its shares
  join the holder's line after the round, and aren't in the ownership before, or in any base.
- For each class, only non-exempt shares that are sold below its current conversion price count,
  whether to an investor or a convertible. A full ratchet goes to the lowest of those prices, and a
  weighted average is taken once, over them all.
- A higher valuation can leave the founders with less. Once the share price reaches a class's conversion
  price, the investors leave its weighted average, and a cheap convertible then pulls it further down.
- So can a floor or a waiver, since they raise the share price too. A cost can then be negative.
- A protection that's set off gives the higher of its formula's price and the class's floor, which is
  first rounded up to `price_places`. A waiver gives up a part of the extra shares that this higher price
  would give. The share price pays only for those that are left, also in a round that's priced for a cost.
- A floor at or above the current conversion price isn't a mistake. By rule 1, that price stays as it is.
- With a class that's at its floor, the round is priced just as if that class had waived it all, also
  when it's priced again for a cost. Its protection is still in force, so it needs its places, has a cost
  listed, and can be `floored`.
- A conversion is `floored` if its protection is in force and set off, and the formula's own price, from
  the rounded prices and whole shares and before any waiver, is strictly below the rounded floor.
- The pool's top-up, the protections' own extra shares and any investment or convertible that's marked
  exempt set off no protection. An exempt investment pays the round's price.
- A class waives as a whole, since it has one conversion price. It gives up a percentage of its extra
  shares. To let one holder waive, list them as a class of their own.
- A protection's cost is the ownership that the founders would gain if that class alone waived all of
  it, and the round were priced again. Protections feed each other, so these costs needn't add up to
  the cost of them all, which is reported too.
- A broad base counts common shares, granted options and converted preferred shares. A narrow one counts
  the converted preferred shares of every class.
- The share price is rounded down to `price_places`. It's found before the pool, the convertibles and
  the conversion prices are rounded, so the valuation after rounding can be above or below the agreed
  one, and is reported too.
- A valuation that's a fraction of a cent short of a flat round makes a down round.
- An extension at the last price sets off a weighted average again, or a ratchet that was partly waived,
  since such a class still converts above that price.
- A conversion price is worked out from the rounded prices and the whole shares sold. It's rounded to
  the nearest step, with a tie going up, unless that would raise it. Rule 8 is about this last rounding.
- A protection is in force if the class has one and hasn't waived all of it. A price sets off no
  protection if, once it's rounded down to `price_places`, it prices no non-exempt investment or
  convertible below the current conversion price of any class whose protection is in force.
- It's a mistake for `price_places` to be fewer than the places in the current conversion price of a
  class whose protection is in force, not counting trailing zeros. That holds at any price, and even if
  every investment is exempt. The class that needs most is named, and the first on a tie. Any other
  mistake is reported before this one, and a total that's too large after it.
- A weighted average's base is counted in whole shares, as they stood before the round.
- Each holder's shares in each class are converted together, and the fraction is dropped. No cash is
  paid for it.
- An investor pays for whole shares only, rounded up to a cent, and keeps the rest of their offer.
- The pool is topped up by the fewest whole options that reach its target, and is never cut back.
- Ownership counts granted and available options. Percentages have four places and are rounded one by
  one, so they needn't add up to 100.
- Percentages, costs and the valuation after rounding are rounded to the nearest, with a tie going away
  from 0.
- The two figures that explain unworkable terms are each rounded up to a cent. The first includes the
  convertibles, and the message says so if there are any. A class with a floor adds nothing to it.
- A round that's priced again for a cost follows the same rules, with the protections that are then in
  force. But an offer or a convertible that buys no share at that price isn't refused. If no non-exempt
  one buys a share, nothing sets the other protections off, so it's priced without them too.
- The founders' stake includes their preferred shares and what they buy or convert in the round, so a
  cost can be negative. A cost in dollars is the lost part of the pre-money valuation plus the money
  offered.
- A founder has to hold a share before the round, and a convertible isn't one.
- A holder has one line, whatever classes they hold. An unknown field in the JSON is refused.
- When holders' names are compared, Unicode says what's a letter, and what's invisible. So the modifier
  letter ʼ (U+02BC) counts although it looks like an apostrophe, as do private and unassigned characters,
  and Ⅱ isn't II. A symbol such as Ⓐ or ™ doesn't count, and two names of symbols alone always match.
- In the table of owners, a name that matches `Total`, `Granted options` or `Available options`, as
  holders' names are compared, is put in double quotes. So is a class that matches `All together` in the
  table of costs, even if it's the only row. A table's heading isn't one of its own rows.
- So is a name that contains `(exempt)` in the tables of investors and convertibles, or `(floored)` in
  the table of conversion prices, in any case and with any invisible characters in it. A real mark follows
  the closing quote. The JSON has the names as they were given.
- These are refused, but not called unworkable: a positive price that rounds down to 0, even at eight
  places, a convertible whose price does, an investment or a convertible that buys no whole share, and a
  share count, price or sum that doesn't fit in 64 bits. A mistake in the terms, or a balance or a total
  of their own that's too large, is reported first, even if they're unworkable too.
- A convertible whose price rounds down to 0 is reported before an investment that buys no share, and
  that before a convertible that buys none. Of several, the first in the terms is named.
