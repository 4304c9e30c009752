import ./characters { chars_with }

fn read(line: Str) -> TasterCommand { read_request(line).as_taster_command() }

// Types the characters that `is_wide` picks as a full-width keyboard does.
fn widened(text: Str, is_wide: [Bool; 12]) -> Text {
  var typed = ""
  for at in 0..text.size {
    byte = text[at]
    wide = if byte == ' ' { 0x3000 } else { u32(byte) + 0xfee0 }
    typed.push_char(if is_wide[at] { Char.of(wide) else panic("it's ASCII") } else { Char(byte) })
  }

  typed
}

type Hundredths = Int where 0 <= it <= 10_000

test "a score's label and points mean the same in any mix of widths" (
  hundredths: Hundredths,
  is_wide: [Bool; 12],
) {
  typed = " 4k7 {hundredths / 100}{each(".", ",")}{(hundredths % 100).zero_pad(2)}"
  expect read("SCORE{widened(typed, is_wide)}") == read("SCORE{typed}")
}

test "a remark's number means the same in any mix of widths" (number: u16, is_wide: [Bool; 12]) {
  typed = " {number} "
  expect read("REPLY{widened(typed, is_wide)}はい") == read("REPLY{typed}はい")
  expect read_request("JOIN key{widened(typed, is_wide)}").as_sign_in() == :join("key", number)
}

// Punctuation and spaces in a remark are the speaker's own.
expect read("SAY 甘い，\u{3000}酸味．") is :change(:say(words, _, _))
  and words.fill([]) == "甘い，\u{3000}酸味．"

// ## Characters that can't be seen

const direction_marks = ['\u{200e}', '\u{200f}', '\u{61c}']

// What a line is read as, in a form that can be compared.
fn meaning(line: Str) -> Text {
  request = read_request(line) catch reason { return reason.name }
  if request.verb is "POUR" | "SEAT" {
    return match request.as_host_command() catch reason { return reason.name } {
      :pour(_, coffees) => coffees.join("|")
      else => "accepted"
    }
  }

  match request.as_taster_command() catch reason { return reason.name } {
    :change(:say(words, mentions, _)) => "{words.fill(mentions)} about {mentions}"
    :change(:score(label, score)) => "{label} {score}"
    :change(:mark(label, marks)) => "{label} {marks}"
    :change(:swap(first, second)) => "{first} {second}"
    :ask(query) => "{query}"
  }
}

test "a direction mark does just what a zero-width space does, anywhere in a line" {
  line = each(
    "SAY قهوة 4K7 מר",
    "REPLY 1 x4K7",
    "SCORE 4K7 84",
    "POUR s حراز 1 | حراز 1",
    "SEAT s חיפה علي",
  )
  mark = each(direction_marks)
  for at in unicode.char_indices(line).map(((at, _)) => at) + [line.size] {
    expect meaning("{line[..at]}{mark}{line[at..]}")
      == meaning("{line[..at]}\u{200b}{line[at..]}").replace("\u{200b}", "{mark}")
  }
}

test "of the control and format characters, only those that could disguise a line are refused" {
  for char in chars_with(each("Control", "Format", "Line_Separator", "Paragraph_Separator")) {
    could_disguise = unicode.category(char) is not :format and char != '\t'
      or char is '\u{202a}'..='\u{202e}' | '\u{2066}'..='\u{2069}'
    expect (meaning("SAY a{char}b") == "text") == could_disguise
  }
}
