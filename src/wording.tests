import unicode
import ./characters { chars_with, other_digits, styled_letters }

// Translates to a table whose labels are this one's, backward.
fn translate(text: Str) -> Text {
  (wording, found) = split(text)
  wording.fill(found.map(label => Label("{label[2..]}{label[1..2]}{label[..1]}")))
}

test translate {
  "4K7"                         => "7K4"
  "#4k7, then (9T3)/4K7's nose" => "#7K4, then (3T9)/7K4's nose"
  "4K7比9T3甜"                  => "7K4比3T9甜"
  "４Ｋ７が好き"                => "7K4が好き"
  "V60, SL28, 950 m, 2m30s, 4K" => "V60, SL28, 950 m, 2m30s, 4K"
}

expect split(each("cup4K7", "4K7s", "14K7", "4K79T3", "4K7B2")) fails Rejection.unclear
expect split("a".repeat(1_000)) succeeds
expect split("a".repeat(1_001)) fails Rejection.long
expect split("4K7 ".repeat(64)) succeeds
expect split("4K7 ".repeat(65)) fails Rejection.long

table Piece   | typed: Str | heard: Str {
  label       | "4K7"      | "7K4"
  lower_label | "9t3"      | "3T9"
  half_label  | "4K"       | "4K"
  digit       | "7"        | "7"
  word        | "lime"     | "lime"
  accented    | "café"     | "café"
}

table Separator | text: Str {
  space         | " "
  comma         | ","
  dash          | "—"
  chinese       | "比"
}

type Sentence = List<(Piece, Separator)> where it.size <= 64

test "every label is translated, and nothing else changes" (sentence: Sentence) {
  typed = sentence.map(((piece, separator)) => "{piece.typed}{separator.text}").join("")
  heard = sentence.map(((piece, separator)) => "{piece.heard}{separator.text}").join("")
  expect translate(typed) == heard
}

test "pieces that run together are refused, or leave no label behind" (pieces: List<Piece>) {
  heard = translate(pieces.map(piece => piece.typed).join("")) catch _ { return }
  expect not heard.contains("4K7") and not heard.contains("9t3")
}

// ## Labels that aren't in plain characters

// A remark that's accepted with no label found in it would go to everyone at once, as it is.
fn slips_through(label: Str) -> Bool {
  (_, found) = split("so {label} is flat") catch _ { return false }
  found.is_empty()
}

test "nothing invisible, and no mark on a digit, hides a label" {
  chars = chars_with(each("Default_Ignorable_Code_Point", "Nonspacing_Mark", "Enclosing_Mark"))
  expect chars.first_where(char => slips_through("4{char}K7")) is none
}

test "no script's digits hide a label" {
  for digit in chars_with("Decimal_Number") {
    expect not slips_through("{digit}K7") and not slips_through("4K{digit}")
  }
}

test "no style of a digit or a letter, such as bold or circled, hides a label" {
  for char in chars_with("Changes_When_NFKC_Casefolded") {
    plain = unicode.nfkc("{char}")
    if plain.size != 1 { continue }
    expect slips_through("{char}K7") == slips_through("{plain}K7")
    expect slips_through("4{char}7") == slips_through("4{plain}7")
  }
}

test "whatever Unicode counts as a digit stands for one" {
  for digit in other_digits.chars {
    for label in ["{digit}K7", "4K{digit}", "{digit}\u{fe0f}ᴋ{digit}"] {
      expect split(label) fails Rejection.lookalike
    }
  }
}

test "a circled, boxed or small-capital letter stands for that letter" {
  as_emoji = each("", "\u{fe0f}")
  for at, plain in "ABCDEFGHIJKLMNOPQRSTUVWXYZ".char_list() {
    for char in styled_letters[at].chars {
      expect slips_through("4{char}{as_emoji}7") == slips_through("4{plain}7")
    }
  }
}

test "no other number, symbol or letter is guessed at" {
  listed = Set.of("{other_digits}{styled_letters.join("")}".char_list())
  kind = each("Other_Number", "Letter_Number", "Other_Symbol", "Latin", "Hiragana", "Hebrew")
  for char in chars_with(kind) {
    is_covered_above = listed.has(char)
      or unicode.nfkc("{char}") != "{char}"
      or unicode.script(char) is :cyrillic | :greek
      or unicode.category(char) is :nonspacing_mark
      or Int(char) < 128
    expect is_covered_above or slips_through("{char}K7, 4{char}7, 4K{char}")
  }

  expect slips_through(each("ЗA6", "3Aб", "三A六", "3⒜6", "3ش6", "3ㅁ6"))
}

// These are the letters that look or sound like one in a label.
test "no Cyrillic or Greek letter hides a label" {
  for letter in each("АБВДЕЖЗЙКНПРТУФЫЭЈҮԚԜ", "ΑΒΔΕΖΚΝΠΡΤΥΦ").chars {
    expect not slips_through("4{letter}7") and not slips_through(unicode.lower("4{letter}7"))
  }
}

test "talk in other scripts is passed on as it was typed" {
  talk = each(
    "Кисло, 2м30с, 1ч15, 3х2, 18г",
    "Ξινό, 800μm, 2μ5",
    "حموضة ٨٤٫٥ و٢و٣",
    "می\u{200c}خواهم ۲ تا",
    "3比2，2分30秒",
    "1à2 minutes, 1½ cups, 4\u{fe0f}\u{20e3} 👨\u{200d}🌾",
  )
  expect translate("{talk} 4K7 {talk}") == "{talk} 7K4 {talk}"
}

// ## Spaced labels

fn is_spaced(text: Str) -> Bool {
  split(text).0.has_spaced_label(Sheet("oslo", ["4K7", "0E5"]))
}

expect is_spaced(each("4K-7", "4 K 7", "1 A 4 K 7", "4K7 0 E5 4K7"))
expect not is_spaced(each("", "4K7", "2 a 3", "OE5", "O E 5", "4.K.7", "4 K 0E5 7", "4 K 7B2"))
