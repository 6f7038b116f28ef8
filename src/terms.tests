import ./samples { named_round, simple_round }

test "sound terms pass" { simple_round(each(Protection.all)).check() }

test "a round needs a founder and an investment" {
  sound = simple_round(:broad_based)
  expect Terms { ..sound, founders: [] }.check() fails :no_founders
  expect Terms { ..sound, investments: [] }.check() fails :no_investments
}

test "a founder has to hold shares, of any class" {
  var round = simple_round(:broad_based)
  round.founders = ["Fund"]
  round.check()
  round.founders.push("Cy")
  expect round.check() fails :unknown_founder("Cy")
  round.common["Cy"] = 0
  expect round.check() fails :unknown_founder("Cy")
}

test "a waiver has to name exactly one class" {
  var round = simple_round(:broad_based)
  round.waivers["Series B"] = 100
  expect round.check() fails :unknown_waiver("Series B")
  round.preferred.push(round.preferred[0])
  expect round.check() fails :repeated_class("Series A")
}

test "only the current conversion price needs places, and not for its trailing zeros" {
  var round = Terms { ..simple_round(:broad_based), price_places: 1 }
  round.preferred[0].issue_price = 1.2345
  round.preferred[0].conversion_price = 0.3000
  round.check_places()
  round.price_places = 0
  expect round.check_places() fails :needs_places("Series A", 1)
}

test "the protected class that needs most places is named, and the first on a tie" {
  var round = Terms { ..simple_round(:broad_based), price_places: 2 }
  class = round.preferred[0]
  round.preferred = [
    PreferredClass { ..class, name: "Seed", issue_price: 0.123456, protection: :unprotected },
    PreferredClass { ..class, name: "A", issue_price: 0.123 },
    PreferredClass { ..class, name: "B", issue_price: 0.12345 },
    PreferredClass { ..class, name: "C", issue_price: 0.54321 },
  ]
  expect round.check_places() fails :needs_places("B", 5)
}

test "one holder can't be spelled in two ways" {
  var round = simple_round(:broad_based)
  round.investments[0].investor = "Ann"
  round.check()
  round.investments[0].investor = "ann "
  expect round.check() fails :similar_names("Ann", "ann ")
}

test "an accent is the same however it was typed, but not the same as none" {
  var round = simple_round(:broad_based)
  round.common["Ren\u{e9}"] = 1
  round.preferred[0].holders["Rene"] = 1
  round.check()
  round.preferred[0].holders["Rene\u{301}"] = 1
  expect round.check() fails :similar_names("Ren\u{e9}", "Rene\u{301}")
}

test "a no-break space doesn't make a founder into two holders" {
  var round = Terms { ..simple_round(:broad_based), founders: ["Ann Lee"] }
  round.common["Ann Lee"] = 1
  round.preferred[0].holders["Ann\u{a0}Lee"] = 1
  expect round.check() fails :similar_names("Ann Lee", "Ann\u{a0}Lee")
}

fn gets_two_lines(founder: Name, investor: Name) -> Bool {
  named_round(founder, investor).check() catch :similar_names(_, _) { return false }
  founder != investor
}

fn every_char() -> List<Char> {
  List.filled_by(0x11_0000, code => u32(code)).filter_map(code => Char.of(code))
}

test "no holder gets two lines by the case of any letter, in Turkish or not" {
  for letter in every_char() {
    if not unicode.is_upper(letter) and not unicode.is_lower(letter) { continue }
    name = "Z{letter}z"
    for recased in [
      unicode.upper(name),
      unicode.lower(name),
      unicode.upper(name.replace("i", "İ")),
      unicode.lower(name.replace("I", "ı").replace("İ", "i")),
    ] {
      for typed in [unicode.nfc(recased), unicode.nfd(recased)] {
        expect not gets_two_lines(name, typed)
      }
    }
  }
}

const kinds_of_i: List<Text> = ["i", "I", "ı", "İ", "i\u{307}", "I\u{307}", "ı\u{307}"]

test "every kind of i is one letter, which other accents still set apart" {
  accent = each("", "\u{301}", "\u{323}", "\u{328}\u{303}")
  for first in kinds_of_i {
    for second in kinds_of_i {
      name = "L{first}{accent}z"
      expect not gets_two_lines(name, "L{second}{accent}z")
      expect not gets_two_lines(name, unicode.nfc("L{second}{accent}z"))
      expect gets_two_lines(name, "L{second}{accent}\u{302}z")
      expect gets_two_lines(name, "L{second}{accent}z\u{307}")
    }
  }
}

// Returns the characters of these general categories.
fn chars_of(categories: [Str]) -> List<Char> {
  every_char().filter(c => categories.any(kind => unicode.category(c).label.starts_with(kind)))
}

test "no holder gets two lines by any space, punctuation, symbol, control or invisible character" {
  for c in chars_of(["Z", "P", "S", "Cc", "Cf"])
      + every_char().filter(unicode.is_default_ignorable) {
    for typed in ["{c}", unicode.nfd("{c}")] {
      expect not gets_two_lines("Zo\u{eb}", "{typed}Z{typed}{typed}o\u{eb}{typed}")
    }
  }
}

test "no holder gets two lines by such a character between a letter and its accent" {
  c = each(" ", ".", "+", "\u{0}", "\u{7f}", "\u{200b}", "\u{2800}")
  expect not gets_two_lines("Zo\u{eb}", "Zoe{c}\u{308}")
  expect not gets_two_lines("ipek", "I{c}\u{307}pek")
}

test "any letter, accent or digit that can be seen tells two holders apart" {
  for c in chars_of(["L", "M", "N"]) {
    if unicode.is_default_ignorable(c) { continue }
    expect gets_two_lines("Ann", "Ann{c}")
  }
}

// What a spreadsheet, a PDF or a slip of the hand can leave in a name.
table Gap  | text: Str {
  plain    | " "
  double   | "  "
  tab      | "\t"
  no_break | "\u{a0}"
  thin     | "\u{2009}"
}

table Unseen         | text: Str {
  soft_hyphen        | "\u{ad}"
  zero_width_space   | "\u{200b}"
  direction_mark     | "\u{200e}"
  word_joiner        | "\u{2060}"
  variation_selector | "\u{fe0f}"
  byte_order_mark    | "\u{feff}"
}

test "no holder gets two lines by spacing or unseen characters" (
  gap: Gap,
  unseen: List<(u8, Unseen)>,
) {
  var pieces: List<Text> = ["Z", "o", "e", "\u{308}", gap.text, "L", "i"]
  for (at, mark) in unseen { pieces.insert(Int(at) % (pieces.size + 1), mark.text) }
  pasted = pieces.join("")

  var round = simple_round(:broad_based)
  round.common["Zo\u{eb} Li"] = 1
  round.check()
  match each(0..3) {
    0 => round.common[pasted] = 1
    1 => round.preferred[0].holders[pasted] = 1
    else => round.investments[0].investor = pasted
  }

  expect round.check() fails :similar_names("Zo\u{eb} Li", _)
}

const as_json = """
  \{"founders": ["Ann", "Bob"], "common": \{"Ann": 5000000, "Bob": 3000000},
   "preferred": [\{"name": "Series A", "issue_price": 1.00, "protection": "full_ratchet",
                  "holders": \{"Fund": 2000000}}],
   "pre_money": 5000000, "investments": [\{"investor": "Newco", "amount": 1000000}]}
  """

test "terms are read from JSON" {
  expect json.decode_strict<Terms>(as_json) == simple_round(:full_ratchet)
}

test "a value that's out of range, repeated or misspelled is refused" {
  (good, bad) = each(
    ("1.00", "0"),
    ("1.00", "1.000000001"),
    ("2000000", "-1"),
    ("2000000", "0.5"),
    (`"amount": 1000000`, `"amount": 0`),
    (`"Bob": 3`, `"Ann": 3`),
    ("Newco", " "),
    (`"pre_money"`, `"waivers": {"Series A": 101}, "pre_money"`),
    (`"pre_money"`, `"waiver": {"Series A": 100}, "pre_money"`),
  )
  expect json.decode_strict<Terms>(as_json.replace(good, bad)) fails json.Error { .. }
}

const note_json = `{"holder": "Lender", "amount": 5, "discount_percent": 99.9999, "cap": 7, `
  + `"interest": {"percent": 100, "days": 36500}}`

fn read_note(note: Str) -> Convertible {
  round = as_json.replace(`"pre_money"`, "\"convertibles\": [{note}], \"pre_money\"")
  json.decode_strict<Terms>(round).convertibles[0]
}

test "a convertible needs only a holder and an amount" {
  expect read_note(`{"holder": "Lender", "amount": 5}`) == Convertible {
    holder: "Lender",
    amount: 5,
    interest: none,
    discount_percent: 0,
    cap: none,
    exempt: false,
  }
}

test "a convertible's figures are read up to their limits, and refused past them" {
  expect read_note(note_json).interest == Interest { percent: 100, days: 36_500 }
  (good, bad) = each(
    (`"amount": 5`, `"amount": 0`),
    (`"cap": 7`, `"cap": 0`),
    (`"cap"`, `"post_money_cap"`),
    ("99.9999", "100"),
    ("99.9999", "-1"),
    ("100", "100.0001"),
    ("36500", "36501"),
    ("36500", "-1"),
    ("36500", "1.5"),
    (`"percent": 100, `, ""),
  )
  expect read_note(note_json.replace(good, bad)) fails json.Error { .. }
}
