// Translates to a table whose labels are this one's, backward.
fn translate(text: Str) -> Text {
  (wording, found) = split(text)
  wording.fill(found.map(label => Label("{label[2..]}{label[1..2]}{label[..1]}")))
}

test translate {
  "4K7"                         => "7K4"
  "#4k7, then (9T3)/4K7's nose" => "#7K4, then (3T9)/7K4's nose"
  "4K7比9T3甜"                  => "7K4比3T9甜"
  "４Ｋ７が好き"                => "7K4が好き"
  "V60, SL28, 950 m, 2m30s, 4K" => "V60, SL28, 950 m, 2m30s, 4K"
}

expect split(each("cup4K7", "4K7s", "14K7", "4K79T3", "4K7B2")) fails Rejection.unclear
expect split("a".repeat(1_000)) succeeds
expect split("a".repeat(1_001)) fails Rejection.long
expect split("4K7 ".repeat(64)) succeeds
expect split("4K7 ".repeat(65)) fails Rejection.long

table Piece   | typed: Str | heard: Str {
  label       | "4K7"      | "7K4"
  lower_label | "9t3"      | "3T9"
  half_label  | "4K"       | "4K"
  digit       | "7"        | "7"
  word        | "lime"     | "lime"
  accented    | "café"     | "café"
}

table Separator | text: Str {
  space         | " "
  comma         | ","
  dash          | "—"
  chinese       | "比"
}

type Sentence = List<(Piece, Separator)> where it.size <= 64

test "every label is translated, and nothing else changes" (sentence: Sentence) {
  typed = sentence.map(((piece, separator)) => "{piece.typed}{separator.text}").join("")
  heard = sentence.map(((piece, separator)) => "{piece.heard}{separator.text}").join("")
  expect translate(typed) == heard
}

test "pieces that run together are refused, or leave no label behind" (pieces: List<Piece>) {
  heard = translate(pieces.map(piece => piece.typed).join("")) catch _ { return }
  expect not heard.contains("4K7") and not heard.contains("9t3")
}

test "talk in other scripts is passed on as it was typed" {
  talk = each(
    "Кисло, 2м30с, 1ч15, 3х2, 18г",
    "Ξινό, 800μm, 2μ5",
    "حموضة ٨٤٫٥ و٢و٣",
    "می\u{200c}خواهم ۲ تا",
    "3比2，2分30秒",
    "1à2 minutes, 1½ cups, 4\u{fe0f}\u{20e3} 👨\u{200d}🌾",
  )
  expect translate("{talk} 4K7 {talk}") == "{talk} 7K4 {talk}"
}

// ## Spaced labels

fn is_spaced(text: Str) -> Bool {
  split(text).0.has_spaced_label(Sheet("oslo", ["4K7", "0E5"]))
}

expect is_spaced(each("4K-7", "4 K 7", "1 A 4 K 7", "4K7 0 E5 4K7"))
expect not is_spaced(each("", "4K7", "2 a 3", "OE5", "O E 5", "4.K.7", "4 K 0E5 7", "4 K 7B2"))
