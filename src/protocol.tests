fn read(line: Str) -> TasterCommand { read_request(line).as_taster_command() }

// Types the characters that `is_wide` picks as a full-width keyboard does.
fn widened(text: Str, is_wide: [Bool; 12]) -> Text {
  var typed = ""
  for at in 0..text.size {
    byte = text[at]
    wide = if byte == ' ' { 0x3000 } else { u32(byte) + 0xfee0 }
    typed.push_char(if is_wide[at] { Char.of(wide) else panic("it's ASCII") } else { Char(byte) })
  }

  typed
}

type Hundredths = Int where 0 <= it <= 10_000

test "a score's label and points mean the same in any mix of widths" (
  hundredths: Hundredths,
  is_wide: [Bool; 12],
) {
  typed = " 4k7 {hundredths / 100}{each(".", ",")}{(hundredths % 100).zero_pad(2)}"
  expect read("SCORE{widened(typed, is_wide)}") == read("SCORE{typed}")
}

test "a remark's number means the same in any mix of widths" (number: u16, is_wide: [Bool; 12]) {
  typed = " {number} "
  expect read("REPLY{widened(typed, is_wide)}はい") == read("REPLY{typed}はい")
  expect read_request("JOIN key{widened(typed, is_wide)}").as_sign_in() == :join("key", number)
}

// Punctuation and spaces in a remark are the speaker's own.
expect read("SAY 甘い，\u{3000}酸味．") is :change(:say(words, _, _))
  and words.fill([]) == "甘い，\u{3000}酸味．"
