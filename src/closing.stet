// Prices a round, and issues its whole shares.
import ./amounts {
  Amount, Portion, Price, Shares, Step, TooLarge, Usd, add_shares, cent, price_step, whole,
}
import ./cap_table { CapTable, Owner }
import ./conversion { Clause, Revision, Sale, converted_shares, revise }
import ./convertibles { Converted, ConvertsAtZero, convert }
import ./fractions { fraction }
import ./funding { Funding }
import ./pricing { Equation, PriceTooLow, Series, TooFewPlaces, Unworkable }
import ./rules
import ./terms { Convertible, Investment, Name, PreferredClass, Terms }

part issuing, proofs/closing

pub data Purchase { investor: Name, shares: Shares, paid: Usd, exempt: Bool }

pub data Closing {
  price: Price,
  revisions: List<Revision>,  // One for each preferred class, in the terms' order.
  purchases: List<Purchase>,
  converted: List<Converted>,
  cap_table: CapTable,
}

pub fn close(terms: Terms) -> Closing {
  proved require terms.investments.size > 0, rules.has_enough_places(terms)

  claim if succeeds { rules.is_closing_of(result, terms) }
  claim if fails Unworkable(why) {
    not rules.is_workable(terms) and why.uses_up(terms.pre_money)
  }

  claim if fails PriceTooLow(_) { rules.rounds_to_zero(terms, 1) }
  claim if fails TooFewPlaces(_) { rules.needs_more_places(terms) }
  claim if fails ConvertsAtZero(why) {
    rules.converts_at_zero(terms, why.holder) and why.price_places == terms.price_places
  }

  claim if succeeds {
    sales = rules.non_exempt_sales(result.price, result.purchases, result.converted)
    every i, class in terms.preferred {
      rules.is_fair_revision(terms, class, result.revisions[i].price, sales)
    }
  }

  claim if succeeds {
    sales = rules.non_exempt_sales(result.price, result.purchases, result.converted)
    every i, class in terms.preferred {
      if class.protection == :full_ratchet and terms.waived(class) == 0 {
        result.revisions[i].floored or not rules.sells_below(sales, result.revisions[i].price.units)
      }
    }
  }

  // Ordinary terms leave room for every figure, including what all the shares are worth.
  claim if rules.is_of_ordinary_size(terms) and rules.shares_before(terms) > 0 {
    if succeeds {
      result.cap_table.total * result.price.units <= Int.max_value()
    } else {
      never fails TooLarge
    }
  }

  step = price_step(terms.price_places)
  prove step == rules.price_step(terms) by { cases terms.price_places }
  equation = equation_for(terms, step)
  proof rules.shares_before_fit(terms, Int.max_value())
  price = equation.share_price(step, proof_only(terms))
  purchases = sell(terms.investments, price)
  converted = convert_all(terms, add_shares(equation.whole_shares, terms.pool.available), price)
  sales = sales_in(price, purchases, converted)
  revisions = revise_all(equation, sales, step, proof_only(terms))

  conversion_prices = revisions.map(each => each.price)
  proof all_shares_are_paid_for(terms, conversion_prices, purchases, converted, price)
  cap_table = cap_table_after(terms, conversion_prices, purchases, converted)
  proof if terms.pool.target_percent <= 80 {
    mul_monotonic(
      cap_table.total,
      5 * shares_before_top_up(terms, conversion_prices, purchases, converted),
      price.units,
    )
  }

  Closing { price, revisions, purchases, converted, cap_table }
}

pub fn Closing.sells_a_non_exempt_share(self) -> Bool {
  @purchases.any(bought => not bought.exempt and bought.shares > 0)
    or @converted.any(note => not note.exempt and note.shares > 0)
}

// Each holder's shares are rounded down by themselves, so this can be less than the class's would
// be.
pub fn shares_as_converted(class: PreferredClass, conversion_price: Price) -> Shares {
  claim if fails {
    rules.class_shares(class, conversion_price.units) > Int.max_value()
  }

  claim if succeeds { result == rules.class_shares(class, conversion_price.units) }

  total_shares(
    class.holders.map((_, shares) => converted_shares(shares, class.issue_price, conversion_price))
  )
}

pub fn post_money(terms: Terms) -> Amount {
  claim if succeeds {
    result.units * cent == rules.post_money(terms)
  } else {
    not rules.is_of_ordinary_size(terms)
  }

  terms.pre_money.checked_add(money_offered(terms.investments)) else fail TooLarge {}
}

fn equation_for(terms: Terms, step: Step) -> Equation {
  proved require step == rules.price_step(terms)
  claim if fails { not rules.is_of_ordinary_size(terms) }
  claim if succeeds { result.describes(terms) }
  claim if succeeds {
    every i, class in terms.preferred {
      result.series[i].clause.conversion_price == class.current_price()
        and (result.series[i].clause.honored > 0) == terms.is_protected(class)
    }
  }

  proof rules.shares_before_are_few(terms)
  plain_shares = add_shares(total_shares(terms.common.values()), terms.pool.granted)
  bases = bases_for(terms, plain_shares)
  non_exempt_money = money_offered(terms.investments.filter(investment => not investment.exempt))
  Equation {
    pre_money: terms.pre_money,
    post_money: post_money(terms),
    funding: Funding(non_exempt_money, terms.convertibles, bases.fully_diluted),
    fixed_shares: plain_shares,
    whole_shares: bases.broad,
    series: terms.preferred.map(class => series_for(class, terms.waived(class), bases, step)),
    pool_available: terms.pool.available,
    pool_target: terms.pool.target_percent,
  }
}

// The shares from before the round that each weighted average counts.
data Bases { narrow: Shares, broad: Shares, fully_diluted: Shares }

fn bases_for(terms: Terms, plain_shares: Shares) -> Bases {
  proved require plain_shares == rules.plain_shares(terms)
  claim if fails { rules.shares_before(terms) > Int.max_value() }
  claim if succeeds {
    result.narrow == rules.base_shares(terms, :narrow_based)
      and result.broad == rules.base_shares(terms, :broad_based)
      and result.fully_diluted == rules.base_shares(terms, :fully_diluted)
  }

  narrow =
    total_shares(terms.preferred.map(class => shares_as_converted(class, class.current_price())))
  broad = add_shares(narrow, plain_shares)
  Bases { narrow, broad, fully_diluted: add_shares(broad, terms.pool.available) }
}

fn series_for(class: PreferredClass, waived: Portion, bases: Bases, step: Step) -> Series {
  claim if fails { rules.invested(class) > Int.max_value() }

  base_shares = match class.protection {
    :unprotected | :full_ratchet => 0
    :narrow_based => bases.narrow
    :broad_based => bases.broad
    :fully_diluted => bases.fully_diluted
  }

  is_ratchet = class.protection is :full_ratchet
  honored = if class.protection is :unprotected { 0 } else { whole - waived.units }
  Series {
    shares: total_shares(class.holders.values()),
    issue_price: class.issue_price,
    clause: Clause {
      conversion_price: class.current_price(),
      is_ratchet,
      base_shares,
      floor: floor_for(class, step),
      honored,
    },
  }
}

// Rounds the class's floor up to a step, but not past its conversion price, which never rises.
fn floor_for(class: PreferredClass, step: Step) -> Price? {
  claim match class.floor_price {
    some(floor) => result?.units == min(floor.units.ceil_div(step) * step, rules.old_price(class))
    none => result is none
  }

  steps = (try class.floor_price).units.ceil_div(step)
  old_price = class.current_price()
  if steps > old_price.units / step { old_price } else { Price.units(steps * step) }
}

fn sell(offers: [Investment], price: Price) -> List<Purchase> {
  spec money = offers.sum(offer => offer.amount.units) * cent

  claim if succeeds {
    rules.are_fair_purchases(offers, result, price) and rules.shares_sold(result) <= money
  }

  claim if fails { money > Int.max_value() }

  offers.map(offer => purchase(offer, price))
}

// The investor gets all the whole shares that their money buys, and pays up to the next cent.
fn purchase(investment: Investment, price: Price) -> Purchase {
  claim if succeeds {
    rules.is_fair_purchase(investment, result, price)
      and result.shares <= investment.amount.units * cent
  }

  claim if fails { investment.amount.units * cent > Int.max_value() }

  shares = investment.amount.units.mul_div(cent, price.units, :floor) else fail TooLarge {}
  cents = shares.mul_div(price.units, cent, :ceiling) else panic("it's no more than was offered")
  Purchase {
    investor: investment.investor,
    shares,
    paid: Usd.units(cents),
    exempt: investment.exempt,
  }
}

fn convert_all(terms: Terms, shares_before: Shares, price: Price) -> List<Converted> {
  proved require shares_before == rules.shares_before(terms)
  claim if succeeds { rules.are_fairly_converted(terms, result, price) }
  claim if fails TooLarge(_) { not rules.is_of_ordinary_size(terms) }
  claim if fails ConvertsAtZero(why) {
    why.price_places == terms.price_places
      and terms.convertibles.any(
        note => note.holder == why.holder and rules.price_for(terms, note, price.units) == 0
      )
  }

  terms.convertibles.map(note => convert(note, shares_before, price, terms.price_places))
}

// Returns the sales that protections count. An exempt one has no shares.
fn sales_in(price: Price, purchases: [Purchase], converted: [Converted]) -> List<Sale> {
  claim if succeeds {
    conversion.values(result) == rules.non_exempt_sales(price, purchases, converted)
  } else {
    rules.shares_sold(purchases) > Int.max_value()
  }

  converted.map(note => Sale {
    price: note.price,
    shares: if note.exempt { 0 } else { note.shares },
  }) + [Sale { price, shares: non_exempt_shares(purchases) }]
}

fn revise_all(
  equation: Equation,
  sales: [Sale],
  step: Step,
  terms: ProofOnly<Terms>,
) -> List<Revision> {
  proved require equation.describes(terms), step == rules.price_step(terms)
  proved require rules.has_enough_places(terms)
  proved require sales.all(sale => sale.price.units % step == 0)

  spec sold = conversion.values(sales)

  claim result.size == terms.preferred.size
  claim every i, class in terms.preferred {
    result[i].price.units == rules.promised_price(terms, class, sold)
      and result[i].floored == rules.promise(terms, class).is_floored(sold)
      and rules.is_fair_revision(terms, class, result[i].price, sold)
  }

  claim every i, class in terms.preferred {
    if class.protection == :full_ratchet and terms.waived(class) == 0 {
      result[i].floored or not rules.sells_below(sold, result[i].price.units)
    }
  }

  proof rules.floors_are_steps(terms)
  equation.series.map(series => revise(series.clause, sales, step))
}

fn non_exempt_shares(purchases: [Purchase]) -> Shares {
  claim if succeeds {
    result == rules.shares_sold(purchases)
  } else {
    rules.shares_sold(purchases) > Int.max_value()
  }

  claim if succeeds and result > 0 {
    purchases.any(bought => not bought.exempt and bought.shares > 0)
  }

  total_shares(purchases.filter(bought => not bought.exempt).map(bought => bought.shares))
}

fn total_shares(counts: [Shares]) -> Shares {
  claim if succeeds { result == counts.sum() } else { counts.sum() > Int.max_value() }

  var total: Shares = 0
  for count in counts { total = add_shares(total, count) }
  total
}

fn money_offered(investments: [Investment]) -> Usd {
  spec cents = investments.sum(offer => offer.amount.units)

  claim if succeeds { result.units == cents } else { cents > Int.max_value() }

  var total = Usd(0)
  for investment in investments {
    total = total.checked_add(investment.amount) else fail TooLarge {}
  }

  total
}
