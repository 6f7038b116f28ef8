import ./samples { simple_round }

test "sound terms pass" { simple_round(each(Protection.all)).check() }

test "a round needs a founder and an investment" {
  sound = simple_round(:broad_based)
  expect Terms { ..sound, founders: [] }.check() fails :no_founders
  expect Terms { ..sound, investments: [] }.check() fails :no_investments
}

test "a founder has to hold shares, of any class" {
  var round = simple_round(:broad_based)
  round.founders = ["Fund"]
  round.check()
  round.founders.push("Cy")
  expect round.check() fails :unknown_founder("Cy")
  round.common["Cy"] = 0
  expect round.check() fails :unknown_founder("Cy")
}

test "a waiver has to name exactly one class" {
  var round = simple_round(:broad_based)
  round.waivers["Series B"] = 100
  expect round.check() fails :unknown_waiver("Series B")
  round.preferred.push(round.preferred[0])
  expect round.check() fails :repeated_class("Series A")
}

test "only the current conversion price needs places, and not for its trailing zeros" {
  var round = Terms { ..simple_round(:broad_based), price_places: 1 }
  round.preferred[0].issue_price = 1.2345
  round.preferred[0].conversion_price = 0.3000
  round.check_places()
  round.price_places = 0
  expect round.check_places() fails :needs_places("Series A", 1)
}

test "the protected class that needs most places is named, and the first on a tie" {
  var round = Terms { ..simple_round(:broad_based), price_places: 2 }
  class = round.preferred[0]
  round.preferred = [
    PreferredClass { ..class, name: "Seed", issue_price: 0.123456, protection: :unprotected },
    PreferredClass { ..class, name: "A", issue_price: 0.123 },
    PreferredClass { ..class, name: "B", issue_price: 0.12345 },
    PreferredClass { ..class, name: "C", issue_price: 0.54321 },
  ]
  expect round.check_places() fails :needs_places("B", 5)
}

const as_json = """
  \{"founders": ["Ann", "Bob"], "common": \{"Ann": 5000000, "Bob": 3000000},
   "preferred": [\{"name": "Series A", "issue_price": 1.00, "protection": "full_ratchet",
                  "holders": \{"Fund": 2000000}}],
   "pre_money": 5000000, "investments": [\{"investor": "Newco", "amount": 1000000}]}
  """

test "terms are read from JSON" {
  expect json.decode_strict<Terms>(as_json) == simple_round(:full_ratchet)
}

test "a value that's out of range, repeated or misspelled is refused" {
  (good, bad) = each(
    ("1.00", "0"),
    ("1.00", "1.000000001"),
    ("2000000", "-1"),
    ("2000000", "0.5"),
    (`"amount": 1000000`, `"amount": 0`),
    (`"Bob": 3`, `"Ann": 3`),
    ("Newco", " "),
    (`"pre_money"`, `"waivers": {"Series A": 101}, "pre_money"`),
    (`"pre_money"`, `"waiver": {"Series A": 100}, "pre_money"`),
  )
  expect json.decode_strict<Terms>(as_json.replace(good, bad)) fails json.Error { .. }
}

const note_json = `{"holder": "Lender", "amount": 5, "discount_percent": 99.9999, "cap": 7, `
  + `"interest": {"percent": 100, "days": 36500}}`

fn read_note(note: Str) -> Convertible {
  round = as_json.replace(`"pre_money"`, "\"convertibles\": [{note}], \"pre_money\"")
  json.decode_strict<Terms>(round).convertibles[0]
}

test "a convertible needs only a holder and an amount" {
  expect read_note(`{"holder": "Lender", "amount": 5}`) == Convertible {
    holder: "Lender",
    amount: 5,
    interest: none,
    discount_percent: 0,
    cap: none,
    exempt: false,
  }
}

test "a convertible's figures are read up to their limits, and refused past them" {
  expect read_note(note_json).interest == Interest { percent: 100, days: 36_500 }
  (good, bad) = each(
    (`"amount": 5`, `"amount": 0`),
    (`"cap": 7`, `"cap": 0`),
    (`"cap"`, `"post_money_cap"`),
    ("99.9999", "100"),
    ("99.9999", "-1"),
    ("100", "100.0001"),
    ("36500", "36501"),
    ("36500", "-1"),
    ("36500", "1.5"),
    (`"percent": 100, `, ""),
  )
  expect read_note(note_json.replace(good, bad)) fails json.Error { .. }
}
