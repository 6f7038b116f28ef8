import ../down_round { resolve }
import ./samples { extended_round, named_round }
import ./terms { Convertible, Mistake, Name, PreferredClass, Terms }

// Tries `other` in each place where a holder is named.
fn also_held_by(other: Name, founder: Name) -> Terms {
  var round = named_round(founder, "New")
  match each(0..4) {
    0 => round.common[other] = 1
    1 => round.investments[0].investor = other
    2 => round.convertibles.push(Convertible { holder: other, amount: 1_000 })
    else => round.preferred.push(PreferredClass {
      name: "A",
      issue_price: 1,
      protection: :unprotected,
      holders: Map.of_pairs([(other, 1)]),
    })
  }

  round
}

test "one holder can't be spelled in two ways, wherever the second is" {
  (founder, other) = each(
    ("Ann", "ann "),
    ("Ren\u{e9}", "Rene\u{301}"),
    ("Ali Yılmaz", "ALI YILMAZ"),
    ("Ali Yılmaz", "Ali Yilmaz"),
    ("İpek", "ipek"),
    ("ipek", "I\u{307}pek"),
    ("Ann", "Ann\u{7f}"),
    ("Ann", "Ann\u{0}"),
    ("Ann", "Ann\u{2800}"),
    ("O'Brien", "O’Brien"),
    ("Smith-Jones", "Smith Jones"),
    ("Smith-Jones", "Smith\u{2011}Jones"),
    ("J. R. Smith", "J.R. Smith"),
    ("山田 太郎", "山田太郎"),
    ("Alder Fund, L.P.", "Alder Fund LP"),
    ("Li An", "Lian"),
    ("Acme", "Acme™"),
    ("???", "+++"),
  )
  expect resolve(also_held_by(other, founder)) fails Mistake.similar_names(founder, other)
  expect resolve(named_round(founder, founder)).after.founders_percent == 86.6667
}

test "names that differ in a letter, an accent or a digit are two holders" {
  (founder, investor) = each(
    ("René", "Rene"),
    ("Fund I", "Fund II"),
    ("Fund Ⅱ", "Fund Ⅲ"),
    ("Staff 1", "Staff 11"),
    ("Li An", "Lian 2"),
    ("O'Brien", "O\u{2bc}Brien"),
    ("Fund II", "Fund \u{2161}"),
  )
  expect resolve(named_round(founder, investor)).after.founders_percent == 53.3333
}

test "classes' names are compared exactly, as are those in founders and waivers" {
  var round = extended_round()
  round.preferred[1].name = "A+"
  expect resolve(round).conversions.map(each => each.class) == ["A", "A+"]
  expect resolve(Terms { ..round, founders: ["Ann."] }) fails Mistake.unknown_founder("Ann.")
  round.waivers["A-"] = 100
  expect resolve(round) fails Mistake.unknown_waiver("A-")
}

fn gets_two_lines(founder: Name, investor: Name) -> Bool {
  named_round(founder, investor).check() catch :similar_names(_, _) { return false }
  founder != investor
}

fn every_char() -> List<Char> {
  List.filled_by(0x11_0000, code => u32(code)).filter_map(code => Char.of(code))
}

test "no holder gets two lines by the case of any letter, in Turkish or not" {
  for letter in every_char() {
    if not unicode.is_upper(letter) and not unicode.is_lower(letter) { continue }
    name = "Z{letter}z"
    for recased in [
      unicode.upper(name),
      unicode.lower(name),
      unicode.upper(name.replace("i", "İ")),
      unicode.lower(name.replace("I", "ı").replace("İ", "i")),
    ] {
      for typed in [unicode.nfc(recased), unicode.nfd(recased)] {
        expect not gets_two_lines(name, typed)
      }
    }
  }
}

const kinds_of_i: List<Text> = ["i", "I", "ı", "İ", "i\u{307}", "I\u{307}", "ı\u{307}"]

test "every kind of i is one letter, which other accents still set apart" {
  accent = each("", "\u{301}", "\u{323}", "\u{328}\u{303}")
  for first in kinds_of_i {
    for second in kinds_of_i {
      name = "L{first}{accent}z"
      expect not gets_two_lines(name, "L{second}{accent}z")
      expect not gets_two_lines(name, unicode.nfc("L{second}{accent}z"))
      expect gets_two_lines(name, "L{second}{accent}\u{302}z")
      expect gets_two_lines(name, "L{second}{accent}z\u{307}")
    }
  }
}

// Returns the characters of these general categories.
fn chars_of(categories: [Str]) -> List<Char> {
  every_char().filter(c => categories.any(kind => unicode.category(c).label.starts_with(kind)))
}

test "no holder gets two lines by any space, punctuation, symbol, control or invisible character" {
  for c in chars_of(["Z", "P", "S", "Cc", "Cf"])
      + every_char().filter(unicode.is_default_ignorable) {
    for typed in ["{c}", unicode.nfd("{c}")] {
      expect not gets_two_lines("Zo\u{eb}", "{typed}Z{typed}{typed}o\u{eb}{typed}")
    }
  }
}

test "no holder gets two lines by such a character between a letter and its accent" {
  c = each(" ", ".", "+", "\u{0}", "\u{7f}", "\u{200b}", "\u{2800}")
  expect not gets_two_lines("Zo\u{eb}", "Zoe{c}\u{308}")
  expect not gets_two_lines("ipek", "I{c}\u{307}pek")
}

test "any letter, accent or digit that can be seen tells two holders apart" {
  for c in chars_of(["L", "M", "N"]) {
    if unicode.is_default_ignorable(c) { continue }
    expect gets_two_lines("Ann", "Ann{c}")
  }
}

// What a spreadsheet, a PDF or a slip of the hand can leave in a name.
table Slip           | text: Str {
  space              | " "
  tab                | "\t"
  no_break_space     | "\u{a0}"
  thin_space         | "\u{2009}"
  soft_hyphen        | "\u{ad}"
  zero_width_space   | "\u{200b}"
  direction_mark     | "\u{200e}"
  word_joiner        | "\u{2060}"
  variation_selector | "\u{fe0f}"
  byte_order_mark    | "\u{feff}"
}

// The tests of all of Unicode take one character at a time.
test "no holder gets two lines by a mixture of such characters" (slips: List<(u8, Slip)>) {
  var pieces: List<Text> = ["Z", "o", "e", "\u{308}", "L", "i"]
  for (at, slip) in slips { pieces.insert(Int(at) % (pieces.size + 1), slip.text) }
  expect also_held_by(pieces.join(""), "Zo\u{eb} Li").check() fails :similar_names("Zo\u{eb} Li", _)
}
