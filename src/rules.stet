// The rules of NOTES.md, in the words that the claims on `resolve` use. They're written from the
// Terms and the textbook formulas, and call none of the code that they judge but `spelling_key`.
//
// Each file in rules/ has the words for one heading of NOTES.md, and this one has those that they
// all share. A word that's a method of an exported type, such as `Cost.is_of`, is with that type.
//
// Prices and money are in a Price's units, and percentages are in millionths.
import ../down_round { ClassCost, Conversion, Outcome, Ownership }
import ./amounts { Amount, Places, Price, Shares, cent, whole }
import ./cap_table { CapTable, Owner }
import ./closing { Closing, Purchase }
import ./convertibles { Converted }
import ./costs { Cost }
import ./fractions { Fraction, fraction }
import ./spelling { spelling_key }
import ./terms { Convertible, Investment, Mistake, Name, PreferredClass, Protection, Terms }

part rules/refusals, rules/share_price, rules/buyers
part rules/conversion_prices, rules/ownership, rules/waivers
part proofs/outcome, proofs/rounding, proofs/sales
part proofs/share_price, proofs/sizes, proofs/waivers

pub spec fn price_step(terms: Terms) -> Int {
  claim result > 0

  10.power(8 - terms.price_places)
}

// Whether `rounded` is the whole number that's nearest to `over / under`. A tie goes away from 0.
pub spec fn is_rounded(rounded: Int, over: Int, under: Int) -> Bool {
  opaque
  error = if over < 0 { over - rounded * under } else { rounded * under - over }
  -under < 2 * error <= under
}
