import ./characters { chars_with, other_digits, styled_letters }
import ./rejection { Rejection }
import ./wording { split }

// A remark that's accepted with no label found in it would go to everyone at once, as it is.
fn slips_through(label: Str) -> Bool {
  (_, found) = split("so {label} is flat") catch _ { return false }
  found.is_empty()
}

test "nothing invisible, and no mark on a digit, hides a label" {
  chars = chars_with(each("Default_Ignorable_Code_Point", "Nonspacing_Mark", "Enclosing_Mark"))
  expect chars.first_where(char => slips_through("4{char}K7")) is none
}

test "no script's digits hide a label" {
  for digit in chars_with("Decimal_Number") {
    expect not slips_through("{digit}K7") and not slips_through("4K{digit}")
  }
}

test "no style of a digit or a letter, such as bold or circled, hides a label" {
  for char in chars_with("Changes_When_NFKC_Casefolded") {
    plain = unicode.nfkc("{char}")
    if plain.size != 1 { continue }
    expect slips_through("{char}K7") == slips_through("{plain}K7")
    expect slips_through("4{char}7") == slips_through("4{plain}7")
  }
}

test "whatever Unicode counts as a digit stands for one" {
  for digit in other_digits.chars {
    for label in ["{digit}K7", "4K{digit}", "{digit}\u{fe0f}ᴋ{digit}"] {
      expect split(label) fails Rejection.lookalike
    }
  }
}

test "a circled, boxed or small-capital letter stands for that letter" {
  as_emoji = each("", "\u{fe0f}")
  for at, plain in "ABCDEFGHIJKLMNOPQRSTUVWXYZ".char_list() {
    for char in styled_letters[at].chars {
      expect slips_through("4{char}{as_emoji}7") == slips_through("4{plain}7")
    }
  }
}

test "no other number, symbol or letter is guessed at" {
  listed = Set.of("{other_digits}{styled_letters.join("")}".char_list())
  kind = each("Other_Number", "Letter_Number", "Other_Symbol", "Latin", "Hiragana", "Hebrew")
  for char in chars_with(kind) {
    is_covered_above = listed.has(char)
      or unicode.nfkc("{char}") != "{char}"
      or unicode.script(char) is :cyrillic | :greek
      or unicode.category(char) is :nonspacing_mark
      or Int(char) < 128
    expect is_covered_above or slips_through("{char}K7, 4{char}7, 4K{char}")
  }

  expect slips_through(each("ЗA6", "3Aб", "三A六", "3⒜6", "3ش6", "3ㅁ6"))
}

// These are the letters that look or sound like one in a label.
test "no Cyrillic or Greek letter hides a label" {
  for letter in each("АБВДЕЖЗЙКНПРТУФЫЭЈҮԚԜ", "ΑΒΔΕΖΚΝΠΡΤΥΦ").chars {
    expect not slips_through("4{letter}7") and not slips_through(unicode.lower("4{letter}7"))
  }
}
