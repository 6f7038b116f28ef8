# Reviews

## 2027-01-08, at 92c8cbc (after floors)

I found one small bug, in the check on names, and none in the arithmetic.

### What I tried
- 12,000 generated rounds, against a model of my own in exact fractions, written after reading NOTES.md
  and the code. They had floors, waivers, convertibles, pools, exempt money, 0 to 8 places, and tiny
  companies full of ties. Prices, `floored`, holders' shares, costs and refusals all agreed.
- 6,000 more. The tables agreed with the JSON, also with prices in the thousands. Reversing the classes,
  offers and convertibles left the price, the total and the combined cost alone, and no floor lowered
  the share price.
- Odd JSON: repeated and unknown fields, nulls, exponents, quoted numbers, too many places, the 64-bit
  limits, a BOM, other encodings, and terms that were cut short or given twice. Each was read exactly or
  refused.
- Odd names, a link, a folder, a full disk, and the command piped into itself.
- README.md's examples, which give its figures, and its speeds for 100 classes, which hold. 200,000
  holders, or 10,000 convertibles that share five caps, take about 2 seconds with 8 classes.

### Bug: a Turkish name in capitals is taken for another holder, so the founders' stake is wrong

    {"founders": ["Ali Yılmaz"], "common": {"Ali Yılmaz": 8000000, "Bob": 2000000},
     "pre_money": 4000000, "investments": [{"investor": "ALI YILMAZ", "amount": 2000000}]}

**The right answer** is a refusal, with exit code 2. NOTES.md says that holders' names that differ only
in case are refused, and "ALI YILMAZ" is "Ali Yılmaz" in capitals. With "Ali Yilmaz" it is refused.

**The program** exits with 0, gives him two lines, and says "Founders: 80.0000% before, 53.3333% after".
Spelled alike, he keeps 86.6667%. "İpek" and "ipek" get through too.

NOTES.md also rules out names that differ only in invisible characters. But "Ann" passes beside
"Ann\u007f", "Ann\u0000" or "Ann\u2800" (a blank Braille cell). These are less likely to be typed.

### For the owner to decide
I don't count these as bugs. In 1 to 3, the only founder has 8,000,000 common shares, an investor offers
$2,000,000, and there's no pool.

1. **Should a class that's already at its floor lower the share price?** NOTES.md has it count the
   preferred shares with their fractions, which can take a step off the price and set off another class.
   Take two full ratchets: A has 2,000,000 shares issued at $1, with a conversion price and a floor of
   $0.60, and B has 4,000,000 at $0.20. Extend B's round at $3,066,666.60, which is $0.20 times the total,
   with 2 places. The share price is $0.19, and B gets 210,526 extra shares. A gets none, yet costs 0.8925
   points and $45,222.01. With 4 places, that's $442.17. If A waives, the price is $0.20 and nobody is
   adjusted.
2. **Should README.md's warning about a higher valuation cover floors and waivers too?** They raise the
   share price in the same way, so they can leave the founders with less. Take a narrow-based class of
   2,000,000 and a full ratchet on 100,000, both at $1, and an $800,000 note that's capped at $2,000,000.
   At $16,500,000 and 4 places, the founder keeps 44.7716%. With a floor of $0.80 on the ratchet, that's
   43.5069%, and with the ratchet waived, 43.5732%. So its cost is -1.1984 points, though the founder
   holds no preferred share. Without the floor or the waiver, the "valuation after rounding" is only
   $15,866,678.17. Rounding isn't the cause: the price stops a step short of $1.
3. **Should a floor above the conversion price be pointed out?** In the ticket's case 1, a slip of 5 for
   0.5 turns the ratchet off, and shows Ann keeping 53.3333% in place of 44.4430%. The only signs are a
   cost of 0 and "A (floored)" at $1.00. NOTES.md says that such a floor isn't a mistake.
4. **Should names that differ only in the kind of apostrophe or hyphen be refused?** "O'Brien" and
   "O’Brien" are two holders, as are names with a plain and a non-breaking hyphen. Pasting from a document
   can do that, and a part of a founder's stake is then missed, as in the bug above.

I also reproduced the two effects that the last ticket settled, and don't reopen them: a higher valuation
that leaves the founders with less, and a convertible's price that's rounded down a long way.

## 2027-01-08, at 7de5b83 (a second look, where the first didn't)

I found no new bug. The code hasn't changed, so the bug and the four questions above are still open.

### What I tried
- The library from another project. slow/add.sh passes, refusals print their messages there, and every
  `Terms` and `Outcome` below came back unchanged from its own JSON.
- 20,000 rounds with figures from one unit up to the 64-bit limits, against a model in exact fractions that
  I wrote after reading the code. None panicked. The 5,682 outcomes agreed on prices, totals, valuations
  and costs, and the refusals on their kind, including 1,547 that were too large.
- 20,000 rounds of a startup's size. On 5,000 of them, splitting a class by holder changed neither the
  price, the total nor the combined cost, and each cost matched a run with that class waived. Each outcome,
  entered as the next round's terms and extended as README.md says, kept its price and adjusted nobody.
- The gap after rounding that README.md names, on those rounds. The valuation was off by over 1% in about
  one in four with 2 places (at worst 17% under and 59% over, at a price of $0.02), in 7 of 9,201 with 4,
  and in none with 8.
- The command with a named pipe, input that stalls, closed input or output, a limit on the output's size, a
  file name that isn't UTF-8, odd options, deep nesting, and 25 slips in the bridge example.
- Speed. 1,000 classes take 24 seconds, or 47 if each has a floor. 1,000 convertibles with different caps
  take 45 seconds with 100 classes, and 3,000 take 17 with 5. 100,000 investors, or 10,000 founders, take
  under a second.

### For the owner to decide
5. **Should a name with a space left out be refused?** NOTES.md says that names that differ only in "the
   number or kind of spaces" are. But a founder "J. R. Smith" who invests as "J.R. Smith" is two holders,
   and so are "山田 太郎" and "山田太郎". With the figures of the bug above, the founders are shown with
   53.3333% in place of 86.6667%, with no warning. I don't count it as a bug, since src/terms.tests allows
   it on purpose, and "Li An" and "Lian" may be two people. If it stays, NOTES.md should say so.
6. **Should README.md say what a post-money cap does to the answer?** It says that they aren't supported,
   but nothing stops one from being typed as `cap`, and the founders then look better off than they are.
   Take 10,000,000 common shares, of which the founder has 8,000,000, a $1,000,000 SAFE with a post-money
   cap of $5,000,000, and $2,000,000 offered at $8,000,000. The SAFE is owed a fifth of the shares before
   the new money, or 2,500,000, which leaves the founder 51.2000%. The program gives it 2,000,000, and
   shows 53.3333%. Here, entering the cap less the SAFE's amount gives the right figures.
7. **Should a name that only looks like a table's own row be quoted too?** NOTES.md quotes exact matches
   alone. A holder "Total " or a class "All together ", with a space at the end, prints just like the real
   row. A non-exempt investor named "New (exempt)" and a class named "A (floored)" pass for marked ones.
   No figure is wrong, and the JSON is clear.
