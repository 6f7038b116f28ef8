// Lays an Outcome out for people to read.
import down_round { Cost, Outcome, Owner, Percent, Price, Usd }
import unicode
import ./amounts
import ./spelling { shows_mark, spelling_key }

const granted_label = "Granted options"
const available_label = "Available options"
const total_label = "Total"
const combined_label = "All together"

// The spelling keys of the rows that a table has of its own.
const own_owner_rows: List<Text> = [
  spelling_key(granted_label),
  spelling_key(available_label),
  spelling_key(total_label),
]

const own_cost_rows: List<Text> = [spelling_key(combined_label)]

pub fn text(outcome: Outcome) -> Text {
  var sections: List<Text> = [summary(outcome), purchases(outcome)]
  if not outcome.convertibles.is_empty() { sections.push(convertibles(outcome)) }
  if not outcome.conversions.is_empty() { sections.push(conversions(outcome)) }
  sections.push(ownership(outcome))
  if not outcome.costs.is_empty() { sections.push(protection_costs(outcome)) }
  sections.join("\n")
}

fn summary(outcome: Outcome) -> Text {
  before = percent(outcome.before.founders_percent)
  after = percent(outcome.after.founders_percent)
  "Share price: {price(outcome.price)}\n"
    + "Pre-money valuation after rounding: {dollars(outcome.effective_pre_money)}\n"
    + "Founders: {before} before, {after} after\n"
}

fn purchases(outcome: Outcome) -> Text {
  var rows: List<List<Text>> = [["Investor", "Shares", "Paid"]]
  for bought in outcome.purchases {
    name = buyer(bought.investor, bought.exempt)
    rows.push([name, bought.shares.with_commas(), dollars(bought.paid)])
  }

  columns(rows)
}

fn convertibles(outcome: Outcome) -> Text {
  var rows: List<List<Text>> = [["Convertible", "Balance", "Price", "Shares", "Capped"]]
  for note in outcome.convertibles {
    rows.push([
      buyer(note.holder, note.exempt),
      dollars(note.balance),
      price(note.price),
      note.shares.with_commas(),
      if note.capped { "yes" } else { "no" },
    ])
  }

  columns(rows)
}

fn buyer(name: Str, is_exempt: Bool) -> Text { marked(name, "(exempt)", is_exempt) }

// Quotes a name that has the mark in it, so that only a real mark is outside quotes.
fn marked(name: Str, mark: Str, is_marked: Bool) -> Text {
  shown = if shows_mark(name, mark) { quoted(name) } else { name }
  if is_marked { "{shown} {mark}" } else { shown }
}

fn conversions(outcome: Outcome) -> Text {
  var rows: List<List<Text>> = [["Conversion price", "Before", "After", "Extra shares"]]
  for each in outcome.conversions {
    rows.push([
      marked(each.class, "(floored)", each.floored),
      price(each.old_price),
      price(each.new_price),
      each.extra_shares.with_commas(),
    ])
  }

  columns(rows)
}

// Everyone who had a stake before the round has one after it.
fn ownership(outcome: Outcome) -> Text {
  earlier = Map.of(outcome.before.stakes, stake => (stake.owner, stake))
  var rows: List<List<Text>> = [["Owner", "Before", "", "After", ""]]
  for stake in outcome.after.stakes {
    before: List<Text> = match earlier.get(stake.owner) {
      some(had) => [had.shares.with_commas(), percent(had.percent)]
      none => ["", ""]
    }

    rows.push([label(stake.owner)] + before + [stake.shares.with_commas(), percent(stake.percent)])
  }

  rows.push([
    total_label,
    outcome.before.total.with_commas(),
    "",
    outcome.after.total.with_commas(),
  ])
  columns(rows)
}

fn protection_costs(outcome: Outcome) -> Text {
  var rows: List<List<Text>> = [["Cost to the founders", "Points", "Value", "Price if waived"]]
  for each in outcome.costs {
    rows.push(cost_row(set_apart(each.class, own_cost_rows), each.cost))
  }

  if outcome.costs.size > 1 { rows.push(cost_row(combined_label, outcome.combined_cost)) }
  columns(rows)
}

fn cost_row(name: Str, cost: Cost) -> List<Text> {
  [name, cost.percentage_points.text(), dollars(cost.dollars), price(cost.price_if_waived)]
}

fn label(owner: Owner) -> Text {
  match owner {
    :holder(name) => set_apart(name, own_owner_rows)
    :granted_options => granted_label
    :available_options => available_label
  }
}

// Quotes a name that would pass for one of its table's own rows.
fn set_apart(name: Str, own_rows: [Text]) -> Text {
  if own_rows.has(spelling_key(name)) { quoted(name) } else { name }
}

fn quoted(name: Str) -> Text { "\"{name}\"" }

fn columns(rows: [List<Text>]) -> Text {
  unicode.format_table(rows, [:left, :right, :right, :right, :right])
}

fn percent(part: Percent) -> Text { "{part}%" }

fn dollars(amount: Usd) -> Text {
  sign = if amount < 0 { "-" } else { "" }
  "{sign}${amount.abs().text().with_commas()}"
}

// Shows the cents, and any further places that aren't 0.
fn price(amount: Price) -> Text {
  digits = if amount.units % amounts.cent == 0 {
    Usd.units(amount.units / amounts.cent).text()
  } else {
    amount.text().without_trailing_zeros()
  }

  "${digits.with_commas()}"
}
