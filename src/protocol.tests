import ./characters { chars_with, widened, with_invisible }

fn read(line: Str) -> TasterCommand { read_request(line).as_taster_command() }

type Hundredths = Int where 0 <= it <= 10_000

test "a score's label and points mean the same in any mix of widths" (
  hundredths: Hundredths,
  is_wide: [Bool; 12],
) {
  typed = " 4k7 {hundredths / 100}{each(".", ",")}{(hundredths % 100).zero_pad(2)}"
  expect read("SCORE{widened(typed, is_wide)}") == read("SCORE{typed}")
}

test "a remark's number means the same in any mix of widths" (number: u16, is_wide: [Bool; 12]) {
  typed = " {number} "
  expect read("REPLY{widened(typed, is_wide)}はい") == read("REPLY{typed}はい")
  expect read_request("JOIN key{widened(typed, is_wide)}").as_sign_in() == :join("key", number)
}

// Punctuation and spaces in a remark are the speaker's own.
expect read("SAY 甘い，\u{3000}酸味．") is :change(:say(words, _, _))
  and words.fill([]) == "甘い，\u{3000}酸味．"

// ## Characters that can't be seen

const direction_marks = ['\u{200e}', '\u{200f}', '\u{61c}']

// What a line is read as, in a form that can be compared.
fn meaning(line: Str) -> Text {
  request = read_request(line) catch reason { return reason.name }
  if request.verb is "POUR" | "SEAT" | "FORM" {
    return match request.as_host_command() catch reason { return reason.name } {
      :pour(_, coffees) => coffees.join("|")
      else => "accepted"
    }
  }

  match request.as_taster_command() catch reason { return reason.name } {
    :change(:say(words, mentions, _)) => "{words.fill(mentions)} about {mentions}"
    :change(:score(label, score)) => "{label} {score}"
    :change(:mark(label, marks)) =>
      "{label} {marks.map(mark => (mark.attribute.canonical, mark.points))}"
    :change(:swap(first, second)) => "{first} {second}"
    :ask(query) => "{query}"
  }
}

test "a direction mark does just what a zero-width space does, anywhere in a line" {
  line = each(
    "SAY قهوة 4K7 מר",
    "REPLY 1 x4K7",
    "SCORE 4K7 84",
    "POUR s حراز 1 | حراز 1",
    "SEAT s חיפה علي",
  )
  mark = each(direction_marks)
  for at in unicode.char_indices(line).map(((at, _)) => at) + [line.size] {
    expect meaning("{line[..at]}{mark}{line[at..]}")
      == meaning("{line[..at]}\u{200b}{line[at..]}").replace("\u{200b}", "{mark}")
  }
}

test "of the control and format characters, only those that could disguise a line are refused" {
  for char in chars_with(each("Control", "Format", "Line_Separator", "Paragraph_Separator")) {
    could_disguise = unicode.category(char) is not :format and char != '\t'
      or char is '\u{202a}'..='\u{202e}' | '\u{2066}'..='\u{2069}'
    expect (meaning("SAY a{char}b") == "text") == could_disguise
  }
}

// ## The word again

// Each mix of cases and of the four forms of i.
fn spellings_of_again() -> List<Text> {
  var spellings: List<Text> = [""]
  for letters in ["aA", "gG", "aA", "iIıİ", "nN"] {
    spellings = spellings.flat_map(start => letters.char_list().map(letter => "{start}{letter}"))
  }

  spellings
}

fn reply_to_seat(rest: Str) -> Text {
  _ = Request { verb: "SEAT", rest }.as_host_command() catch reason { return refusal(reason) }
  "accepted"
}

test "no spelling of again is read as a new table or taster, whatever else is wrong with the line" {
  (tasting, other) = each(("s", "Bo"), ("s:", "Bo"), ("s", "Bo:"), ("s", "4K7"))
  for word in spellings_of_again() + with_invisible("again") {
    for names in ["{other} {word}", "{word} {other}"] {
      expect reply_to_seat("{tasting} {names}").starts_with("ERR usage give both ")
    }
  }
}

expect reply_to_seat("s {each("agáin", "ａｇａｉｎ", "\u{430}gain", "again_")} Bo") == "accepted"

// ## Numbers

// What a word is read as in each place that takes points: a score, a mark and the two bounds.
fn readings(word: Str) -> List<Text> {
  ["SCORE 4K7 {word}", "MARK 4K7 a {word}", "FORM s a {word} 100", "FORM s a 0 {word}"].map(
    line => meaning(line)
  )
}

const all_refused: List<Text> = ["score", "mark", "form", "form"]

test "no label is read as a score, a mark or a bound, in any case or width" {
  is_wide = each([false; 12], [true; 12])
  for letter in "ABCDEFGHIJKLMNOPQRSTUVWXYZabcdefghijklmnopqrstuvwxyz".chars {
    for number in 0..100 {
      expect readings(widened("{number / 10}{letter}{number % 10}", is_wide)) == all_refused
    }
  }
}

test "a number is a sign, digits and a decimal point, and has no exponent" {
  for (sign, factor) in [("", 1), ("+", 1), ("-", -1)] {
    for (digits, points) in [
      ("0", "0"),
      ("08", "8"),
      ("8.", "8"),
      (".5", "0.5"),
      ("8,25", "8.25"),
      ("8.500", "8.5"),
    ] {
      number = "{sign}{digits}"
      expect read_signed_points(number) == Points.read(points).map(each => each * factor)
      for exponent in ["e0", "E1", "e+1", "E-1", "e－1", "e001", "ｅ１", "Ｅ0"] {
        expect readings("{number}{exponent}") == all_refused
      }
    }
  }
}
