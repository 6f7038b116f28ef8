import json
import ./model
import ./samples { bridged_round, capped_round, class_b, floored_round, named_round, simple_round }
import ./terms { Convertible, Investment, Terms }

test "the report of a full ratchet" {
  expect text(down_round.resolve(simple_round(:full_ratchet))) == """
    Share price: $0.375
    Pre-money valuation after rounding: $4,999,999.88
    Founders: 80.0000% before, 50.0000% after

    Investor     Shares         Paid
    Newco     2,666,666  $999,999.75

    Conversion price  Before   After  Extra shares
    Series A           $1.00  $0.375     3,333,333

    Owner                  Before                 After
    Ann                 5,000,000  50.0000%   5,000,000  31.2500%
    Bob                 3,000,000  30.0000%   3,000,000  18.7500%
    Fund                2,000,000  20.0000%   5,333,333  33.3333%
    Newco                                     2,666,666  16.6667%
    Granted options             0   0.0000%           0   0.0000%
    Available options           0   0.0000%           0   0.0000%
    Total              10,000,000            15,999,999

    Cost to the founders   Points        Value  Price if waived
    Series A              16.6667  $999,999.81            $0.50

    """
}

const readme: [u8] = embed "../README.md"
const ratchet: [u8] = embed "../examples/ratchet.json"

test "README.md shows its first example's terms and output as they are" {
  output = text(down_round.resolve(json.decode_strict<Terms>(ratchet)))
  for shown in [ratchet.utf8_lossy(), output] {
    indented = shown.lines().map(line => if line.is_empty() { "" } else { "    {line}" })
    expect readme.contains(indented.join("\n"))
  }
}

const series_c: [u8] = embed "../examples/series_c.json"

test "the report of two protections, a waiver, a pool and an exempt investment" {
  round = json.decode_strict<Terms>(series_c)
  model.check_against_model(round)
  expect text(down_round.resolve(round)) == """
    Share price: $0.6283
    Pre-money valuation after rounding: $11,998,888.25
    Founders: 51.8519% before, 27.4900% after

    Investor              Shares           Paid
    Cedar Ventures     5,570,587  $3,499,999.82
    Supplier (exempt)    795,798    $499,999.89

    Conversion price  Before    After  Extra shares
    Series A           $1.00  $0.8897       371,922
    Series B           $2.50  $1.0042     2,979,087

    Owner                  Before                 After
    Ann                 4,000,000  29.6296%   4,000,000  15.7086%
    Bob                 3,000,000  22.2222%   3,000,000  11.7814%
    Early staff           500,000   3.7037%     500,000   1.9636%
    Alder Fund          2,900,000  21.4815%   3,805,752  14.9458%
    Angel                 500,000   3.7037%     561,987   2.2070%
    Birch Capital       1,600,000  11.8519%   3,983,270  15.6429%
    Cedar Ventures                            5,570,587  21.8765%
    Supplier                                    795,798   3.1252%
    Granted options       700,000   5.1852%     700,000   2.7490%
    Available options     300,000   2.2222%   2,546,378  10.0000%
    Total              13,500,000            25,463,772

    Cost to the founders  Points          Value  Price if waived
    Series A              0.8391    $134,257.68          $0.6475
    Series B              6.5144  $1,042,301.28          $0.7772
    All together          6.9787  $1,116,593.00          $0.7878

    """
}

const bridge: [u8] = embed "../examples/bridge.json"

test "the report of the same round with a bridge note" {
  round = json.decode_strict<Terms>(bridge)
  model.check_against_model(round)
  expect text(down_round.resolve(round)) == """
    Share price: $0.3861
    Pre-money valuation after rounding: $12,000,521.98
    Founders: 51.8519% before, 16.8913% after

    Investor              Shares           Paid
    Cedar Ventures     9,065,009  $3,499,999.98
    Supplier (exempt)  1,295,001    $499,999.89

    Convertible        Balance    Price     Shares  Capped
    Alder Fund   $1,588,767.12  $0.3088  5,144,971      no

    Conversion price  Before    After  Extra shares
    Series A           $1.00  $0.6672     1,496,402
    Series B           $2.50  $0.5497     7,095,870

    Owner                  Before                 After
    Ann                 4,000,000  29.6296%   4,000,000   9.6522%
    Bob                 3,000,000  22.2222%   3,000,000   7.2391%
    Early staff           500,000   3.7037%     500,000   1.2065%
    Alder Fund          2,900,000  21.4815%  10,711,147  25.8465%
    Angel                 500,000   3.7037%     749,400   1.8083%
    Birch Capital       1,600,000  11.8519%   7,276,696  17.5590%
    Cedar Ventures                            9,065,009  21.8743%
    Supplier                                  1,295,001   3.1249%
    Granted options       700,000   5.1852%     700,000   1.6891%
    Available options     300,000   2.2222%   4,144,140  10.0000%
    Total              13,500,000            41,441,393

    Cost to the founders   Points          Value  Price if waived
    Series A               2.0747    $331,954.10          $0.4335
    Series B               9.6922  $1,550,754.82          $0.6076
    All together          10.9955  $1,759,276.09          $0.6374

    """
}

test "the same bridge, with a floor for Series B" {
  round = json.decode_strict<Terms>(bridge.replace("2.50,", `2.50, "floor_price": 1.25,`))
  model.check_against_model(round)
  outcome = down_round.resolve(round)
  expect (outcome.price, outcome.after.total, outcome.after.founders_percent)
    == (0.5622, 28_459_775, 24.5961)
  expect table_rows(round, "Convertible")
    == [["Alder Fund", "$1,588,767.12", "$0.4497", "3,532,948", "no"]]
  expect table_rows(round, "Conversion") == [
    ["Series A", "$1.00", "$0.7966", "766,004"],
    ["Series B (floored)", "$2.50", "$1.6667", "999,940"],
  ]
  expect table_rows(round, "Cost").map(row => (row[0], row[1]))
    == [("Series A", "1.3268"), ("Series B", "1.9874"), ("All together", "3.2907")]
  expect outcome.combined_cost.dollars == 526_508.98
}

test "a class's row says if it's floored, and not just that it has a floor" {
  expect table_rows(floored_round(:full_ratchet, 4_000_000), "Conversion")
    == [["A (floored)", "$1.00", "$0.50", "2,000,000"]]
  expect table_rows(floored_round(:full_ratchet, 6_000_000), "Conversion")
    == [["A", "$1.00", "$0.50", "2,000,000"]]
}

test "a convertible's row says if it's exempt or capped" {
  var round = bridged_round(:unprotected, 12_000_000)
  round.convertibles[0].cap = 4_000_000
  round.convertibles[0].exempt = true
  expect table_rows(round, "Convertible")
    == [["Lender (exempt)", "$800,000.00", "$0.40", "2,000,000", "yes"]]
}

test "a cost that's negative has its sign" {
  var round = capped_round(16_500_000)
  round.preferred.push(class_b(100_000, 1))
  expect table_rows(round, "Cost")[1] == ["B", "-1.1984", "-$221,708.47", "$1.0076"]
}

test "a company with no preferred class has no tables about them" {
  shown = text(down_round.resolve(Terms { ..simple_round(:unprotected), preferred: [] }))
  expect not shown.contains("Conversion") and not shown.contains("Cost")
}

test "a name can't send control characters to the terminal" {
  var round = simple_round(:unprotected)
  round.investments[0].investor = "New\u{1b}[2Jco"
  expect not text(down_round.resolve(round)).contains("\u{1b}")
}

// Returns the cells of the table that begins with `heading`, less that first row.
fn table_rows(round: Terms, heading: Str) -> List<List<Text>> {
  shown = text(down_round.resolve(round))
  section = shown.split_text("\n\n").first_where(each => each.starts_with(heading))
    else panic("the report has that table")
  section.lines()[1..].map(
    line => line.split_text("  ").filter(cell => not cell.is_blank()).map(cell => "{cell.trim()}")
  )
}

test "a holder named Total can't pass for the total" {
  round = json.decode_strict<Terms>(series_c.replace("Early staff", "Total"))
  expect table_rows(round, "Owner").filter(row => row[0].contains("Total")) == [
    [`"Total"`, "500,000", "3.7037%", "500,000", "1.9636%"],
    ["Total", "13,500,000", "25,463,772"],
  ]
  expect json.encode(down_round.resolve(round)).contains(`{"holder":"Total"}`)
}

// The names come from the table itself, so this covers any row that's added to it.
test "no name gives two rows of a table the same label" {
  (heading, name) = each(("Owner", "Early staff"), ("Cost", "Series A"))
  round = json.decode_strict<Terms>(series_c)
  own_rows = table_rows(round, heading).filter(row => not series_c.contains(row[0]))
  expect own_rows.size > 0
  for own in own_rows {
    renamed = json.decode_strict<Terms>(series_c.replace(name, own[0]))
    labels = table_rows(renamed, heading).map(row => row[0])
    expect labels.count(label => label == own[0]) == 1
    expect labels.has("\"{own[0]}\"")
  }
}

test "a name is quoted only in the table that has such a row" {
  var round = simple_round(:full_ratchet)
  round.preferred[0].name = "All together"
  round.investments[0].investor = "Total"
  round.common["All together"] = 1
  round.common["granted options"] = 1
  expect table_rows(round, "Cost").map(row => row[0]) == [`"All together"`]
  expect table_rows(round, "Conversion")[0][0] == "All together"
  expect table_rows(round, "Investor")[0][0] == "Total"
  expect table_rows(round, "Owner")[2..6].map(row => row[0])
    == ["All together", `"granted options"`, "Fund", `"Total"`]
}

test "a name that matches its table's heading isn't quoted" {
  expect table_rows(named_round("Owner", "New"), "Owner")[0][0] == "Owner"
}

test "a name that only looks like one of its table's own rows is quoted too" {
  var round = simple_round(:full_ratchet)
  round.preferred[0].name = "All together "
  for name in ["Total ", "granted options", "Available  options", "Total Capital"] {
    round.common[name] = 1
  }

  shown = text(down_round.resolve(round))
  for label in [`"Total "`, `"granted options"`, `"Available  options"`, "Total Capital"] {
    expect shown.contains("\n{label}  ")
  }

  expect table_rows(round, "Cost").map(row => row[0]) == [`"All together "`]
  expect json.encode(down_round.resolve(round)).contains(`{"holder":"Total "}`)
}

test "a buyer's name can't pass for the mark of an exempt one" {
  (name, exempt, label) = each(
    ("New (exempt)", false, `"New (exempt)"`),
    ("New (exempt)", true, `"New (exempt)" (exempt)`),
    ("Tax Exempt", false, "Tax Exempt"),
  )
  var round = bridged_round(:unprotected, 12_000_000)
  round.investments[0] = Investment { ..round.investments[0], investor: name, exempt }
  round.convertibles[0] = Convertible { ..round.convertibles[0], holder: name, exempt }
  expect table_rows(round, "Investor")[0][0] == label
  expect table_rows(round, "Convertible")[0][0] == label
  expect table_rows(round, "Owner")[2][0] == name
}

test "a class's name can't pass for the mark of a floored one" {
  var round = floored_round(:full_ratchet, 6_000_000)
  round.preferred[0].name = "A (Floored)"
  expect table_rows(round, "Conversion")[0][0] == `"A (Floored)"`
  expect table_rows(round, "Cost")[0][0] == "A (Floored)"
  expect table_rows(Terms { ..round, pre_money: 4_000_000 }, "Conversion")[0][0]
    == `"A (Floored)" (floored)`
}

// Changes the case at some places, and inserts one of `fillers` at others.
fn disguised(label: Str, slips: [(u8, u8?)], fillers: [Str]) -> Text {
  var pieces = label.char_list().map(c => "{c}")
  for (place, filler) in slips {
    at = Int(place) % pieces.size
    if filler is some(n) {
      pieces.insert(at + 1, fillers[Int(n) % fillers.size])
    } else {
      pieces[at] = unicode.upper(pieces[at])
    }
  }

  pieces.join("")
}

test "no spelling of a table's own row goes unquoted" (slips: List<(u8, u8?)>) {
  (heading, name) = each(("Owner", "Early staff"), ("Cost", "Series A"))
  rows = table_rows(json.decode_strict<Terms>(series_c), heading)
  at = rows.find_where(row => row[0] == name) else panic("the table has that name")
  for own in rows.filter(row => not series_c.contains(row[0])) {
    look_alike = disguised(own[0], slips, [" ", "\u{a0}", ".", "\u{200b}", "\u{2800}"])
    renamed = json.decode_strict<Terms>(series_c.replace(name, look_alike))
    expect table_rows(renamed, heading)[at][0].starts_with(`"`)
  }
}

test "a mark that's in a name is inside quotes, and a real one is outside" (
  slips: List<(u8, u8?)>,
  is_real: Bool,
) {
  (heading, mark) =
    each(("Investor", "(exempt)"), ("Convertible", "(exempt)"), ("Conversion", "(floored)"))
  look_alike = disguised(mark, slips, ["\u{ad}", "\u{200b}", "\u{200e}"])
  name = each("New {look_alike}", "{look_alike}New")
  var round = bridged_round(:full_ratchet, 7_500_000)
  round.investments[0].investor = name
  round.convertibles[0].holder = name
  round.preferred[0].name = name
  match heading {
    "Investor" => round.investments[0].exempt = is_real
    "Convertible" => round.convertibles[0].exempt = is_real
    else => round.preferred[0].floor_price = if is_real { 0.5 } else { none }
  }

  label = table_rows(round, heading)[0][0]
  expect label.starts_with(`"`) and label.ends_with(if is_real { "\" {mark}" } else { `"` })
}

expect dollars(-1_234.5) == "-$1,234.50"
expect [price(1_000), price(0.5), price(0.00000001)] == ["$1,000.00", "$0.50", "$0.00000001"]
