// Which names look alike. The terms use this to refuse a holder who's spelled in two ways, and the
// report to quote a name that could pass for one of its own labels.
import unicode

// Two names have the same key if they have the same letters, accents and digits, whatever their
// case and however an accent was typed.
pub fn spelling_key(name: Str) -> Text {
  var kept = "", is_on_symbol = false
  for c in unicode.nfc(name).chars {
    if is_blank_or_control(c) or (is_on_symbol and is_rest_of_symbol(c)) { continue }
    is_on_symbol = unicode.is_punctuation_or_symbol(c)
    if not is_on_symbol { kept.push_char(c) }
  }

  with_one_i(unicode.name_key(kept))
}

// Whether a table would seem to show `mark`, which is in lower case, as a part of the name.
//
// This skips less than `spelling_key` does, because it's the brackets that make "(exempt)" a mark,
// and "Tax Exempt" is an ordinary name. A space or a control character also takes up a column in a
// table, so a reader can see that it breaks the mark.
pub fn shows_mark(name: Str, mark: Str) -> Bool {
  var visible = ""
  for c in name.chars {
    if not is_invisible(c) { visible.push_char(c) }
  }

  unicode.fold_full(visible).contains(mark)
}

fn is_invisible(c: Char) -> Bool { unicode.is_default_ignorable(c) }

fn is_blank_or_control(c: Char) -> Bool {
  c.is_space() or is_invisible(c) or unicode.category(c) is :control | :format
}

// Even in NFC, a few symbols are in pieces, and end in a slash or a musical note's stem and flags.
fn is_rest_of_symbol(c: Char) -> Bool { c is '\u{338}' | '\u{1d165}'..='\u{1d172}' }

// Turkish pairs i with İ and ı with I, so all four count as one letter. Folding has turned İ into
// an i and a dot above, and another accent may lie between those.
fn with_one_i(folded: Str) -> Text {
  var key = "", is_on_i = false
  for c in unicode.nfd(folded.replace("ı", "i")).chars {
    if unicode.category(c) != :nonspacing_mark { is_on_i = c == 'i' }
    if not (is_on_i and c == '\u{307}') { key.push_char(c) }
  }

  key
}
