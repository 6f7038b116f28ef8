# Notes

## Open questions
SPEC.md is a short brief, so these were decided here. Each one changes the figures.

1. **What does the valuation include?** The pre-money valuation covers every share but the new
   investors': the protections' extra shares and the pool's top-up too. That's what makes the price
   circular, and it means that the new investors aren't diluted by either.
2. **Which shares are exempt?** The pool's top-up, the protections' own extra shares, and any
   investment that's marked exempt. An exempt investment pays the round's price.
3. **Who waives, and what?** A class waives as a whole, since it has one conversion price. It gives
   up a percentage of its extra shares. To let one holder waive, list them as a class of their own.
4. **What does a protection cost?** The ownership that the founders would gain if that class alone
   waived all of it, and the round were priced again. Protections feed each other, so these costs
   needn't add up to the cost of them all, which is reported too.
5. **What do "broad" and "narrow" count?** Charters differ. Broad counts common shares, granted
   options and converted preferred shares. Narrow counts the converted preferred shares of every class.

## Rules that must always hold
1. A conversion price never rises.
2. A conversion price changes only when non-exempt shares are sold below it, and never for a class
   that has no protection or has waived it all.
3. No protection takes a conversion price below what the new investors pay.
4. Holders' whole shares add up exactly to the reported total.
5. The share price is the highest at which the earlier shares, the extra shares that this same price
   triggers and the pool fit in the pre-money valuation.
6. Terms that admit no positive share price are reported as unworkable, and no others are.
7. No investor pays more than they offered, and the pool reaches its target.
