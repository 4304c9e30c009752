// Turns lines into commands, and lays out replies. README.md describes the protocol.
import unicode
import ./form { TypedAttribute, TypedMark }
import ./labels { Label }
import ./names {
  Coffee, TypedName, canonical_of, differs_from_again, read_coffees, read_name, read_new_name,
}
import ./rejection { Rejection }
import ./tasting { Points, Score }
import ./wording { Wording }

// A taster who comes back can say how many remarks they already have.
pub type SignIn = host(token: Text) | join(key: Text, received: Size)

pub type HostCommand =
  | pour(tasting: TypedName, coffees: List<Coffee>)
  | list
  | set_form(tasting: TypedName, attributes: List<TypedAttribute>)
  | seat(tasting: TypedName, table_name: TypedName, taster: TypedName)
  | replace_key(tasting: TypedName, table_name: TypedName, taster: TypedName)
  | ask(tasting: TypedName, query: HostQuery)
  | reveal_coffees(tasting: TypedName, even_if_unfinished: Bool)
  | delete(tasting: TypedName)

pub type HostQuery = form | sheet(table_name: TypedName) | who | report | summary

pub type TasterCommand = ask(TasterQuery) | change(TasterChange)
pub type TasterQuery = form | cups | marks(label: Text) | who | report | summary

pub type TasterChange =
  | score(label: Text, score: Score)
  | mark(label: Text, marks: List<TypedMark>)
  | swap(first: Text, second: Text)
  | say(wording: Wording, mentions: List<Label>, answering: Int?)

// A line's first word in upper case, and the rest of it.
pub data Request { verb: Text, rest: Text }

// With a control character, such as CR, one taster's words could pass for a line of the relay's.
pub fn read_request(line: [u8]) -> Request {
  text = (line.utf8() else fail Rejection.text).replace("\t", " ")
  for char in text.chars {
    if char.is_unsafe_to_print() and not is_direction_mark(char) { fail Rejection.text }
  }

  (verb, rest) = first_word(text)
  Request { verb: verb.upper_ascii(), rest }
}

// Arabic and Hebrew text often has these. Each acts as an invisible letter, so unlike an override,
// it can't make a word read backward.
fn is_direction_mark(char: Char) -> Bool { char is '\u{200e}' | '\u{200f}' | '\u{61c}' }

pub fn Request.as_sign_in(self) -> SignIn {
  match (@verb, unicode.words(@rest)) {
    ("HOST", _) => :host(@rest)
    ("JOIN", [key]) => :join(key, 0)
    ("JOIN", [key, received]) => :join(key, read_number(received))
    else => fail Rejection.unknown
  }
}

pub fn Request.as_host_command(self) -> HostCommand {
  // A line that has "again" anywhere after the tasting's name never asks for a new seat.
  spec words = unicode.words(@rest)
  claim if succeeds and result is :seat(_, _, _) {
    every at in 1..words.size { differs_from_again(words[at]) }
  }

  // A key is only asked for by its table, its taster and then "again", so neither is guessed.
  claim if succeeds and result is :replace_key(_, table_name, taster) {
    @verb == "SEAT"
      and words.size == 4
      and table_name.canonical == canonical_of(words[1])
      and taster.canonical == canonical_of(words[2])
      and words[3].equals_no_case_ascii("again")
  }

  match (@verb, unicode.words(@rest)) {
    ("POUR", [tasting, _, ..]) => :pour(read_new_name(tasting), read_coffees(first_word(@rest).1))
    ("LIST", []) => :list
    ("FORM", [tasting]) => :ask(read_name(tasting), :form)
    ("FORM", [tasting, _, ..]) => :set_form(read_name(tasting), read_form(first_word(@rest).1))
    ("SEAT", [tasting, table_name, taster]) => {
      // The host wanted a new key, and left out a word. That comes before any fault in a name.
      if TypedName(table_name).is_again() or TypedName(taster).is_again() { fail Rejection.again }

      :seat(read_name(tasting), read_new_name(table_name), read_new_name(taster))
    }
    ("SEAT", [tasting, table_name, taster, word]) if word.equals_no_case_ascii(names.again) =>
      :replace_key(read_name(tasting), read_name(table_name), read_name(taster))
    ("SHEET", [tasting, table_name]) => :ask(read_name(tasting), :sheet(read_name(table_name)))
    ("WHO", [tasting]) => :ask(read_name(tasting), :who)
    ("REVEAL", [tasting]) => :reveal_coffees(read_name(tasting), false)
    ("REVEAL", [tasting, word]) if word.equals_no_case_ascii("anyway") =>
      :reveal_coffees(read_name(tasting), true)
    ("REPORT", [tasting]) => :ask(read_name(tasting), :report)
    ("SUMMARY", [tasting]) => :ask(read_name(tasting), :summary)
    ("DELETE", [tasting]) => :delete(read_name(tasting))
    (
      "POUR" | "LIST" | "FORM" | "SEAT" | "SHEET" | "WHO" | "REVEAL" | "REPORT" | "SUMMARY"
        | "DELETE",
      _,
    ) => fail Rejection.usage
    else => fail Rejection.unknown
  }
}

pub fn Request.as_taster_command(self) -> TasterCommand {
  match (@verb, unicode.words(@rest)) {
    ("FORM", []) => :ask(:form)
    ("CUPS", []) => :ask(:cups)
    ("SCORE", [label, score]) => :change(:score(read_label(label), read_score(score)))
    ("MARK", [label, _, _, ..]) =>
      :change(:mark(read_label(label), read_marks(first_word(@rest).1)))
    ("MARKS", [label]) => :ask(:marks(read_label(label)))
    ("SWAP", [first, second]) if read_label(first) != read_label(second) =>
      :change(:swap(read_label(first), read_label(second)))
    ("SAY", [_, ..]) => read_remark(@rest, none)
    ("REPLY", [number, _, ..]) => read_remark(first_word(@rest).1, read_number(number) - 1)
    ("WHO", []) => :ask(:who)
    ("REPORT", []) => :ask(:report)
    ("SUMMARY", []) => :ask(:summary)
    (
      "FORM" | "CUPS" | "SCORE" | "MARK" | "MARKS" | "SWAP" | "SAY" | "REPLY" | "WHO" | "REPORT"
        | "SUMMARY",
      _,
    ) => fail Rejection.usage
    else => fail Rejection.unknown
  }
}

fn read_remark(text: Str, answering: Int?) -> TasterCommand {
  (words, mentions) = wording.split(text)
  :change(:say(words, mentions, answering))
}

fn read_number(word: Str) -> Size {
  number = labels.with_ascii_width(word).parse_digits(10) else fail Rejection.number
  Size.of(number) else fail Rejection.number
}

fn read_label(word: Str) -> Text { labels.with_ascii_width(word).upper_ascii() }

// Reads a list such as "Aroma 30 50 | defects -20 0".
fn read_form(list: Str) -> List<TypedAttribute> {
  list.split('|').list().map(item => {
    [name, low, high] = unicode.words(item) else fail Rejection.usage
    TypedAttribute {
      name: read_new_name(name),
      low: read_signed_points(low) else fail Rejection.form,
      high: read_signed_points(high) else fail Rejection.form,
    }
  })
}

// Reads a list such as "aroma 43 defects -2".
fn read_marks(list: Str) -> List<TypedMark> {
  words = unicode.words(list)
  if words.size % 2 != 0 { fail Rejection.usage }
  words.chunks(2).map(pair => TypedMark {
    attribute: TypedName(pair[0]),
    points: read_signed_points(pair[1]) else fail Rejection.mark,
  })
}

fn read_score(word: Str) -> Score {
  points = read_points(word) else fail Rejection.score
  Score.of(points) else fail Rejection.score
}

fn read_signed_points(word: Str) -> Points? { read_points(word.replace("－", "-")) }

// Much of the world writes 84.25 as 84,25, and either mark may be typed in full width.
fn read_points(word: Str) -> Points? {
  var number = labels.with_ascii_width(word)
  for mark in [",", "，", "．"] { number = number.replace(mark, ".") }

  // `read` takes an exponent, and so would take the label 1E2 for 100.
  if number.has('e') or number.has('E') { return none }
  Points.read(number)
}

fn first_word(text: Str) -> (Str, Str) {
  (word, rest) = unicode.split_prefix_where(unicode.trim(text), char => not char.is_space())
  (word, unicode.trim(rest))
}

// The heading and a count, followed by that many lines.
pub fn listing(lines: [Text], heading: Str = "OK") -> Text {
  var reply = "{heading} {lines.size}"
  for line in lines { reply.add("\n{line}") }

  reply
}

pub fn refusal(reason: Rejection) -> Text { "ERR {reason.word()} {reason.advice}" }

expect read_request(" pour\tspring  a | b ") == Request { verb: "POUR", rest: "spring  a | b" }
expect read_request("LIST\rOK") fails Rejection.text
expect read_request([0xff]) fails Rejection.text
expect read_request("POUR spring").as_host_command() fails Rejection.usage
expect read_score(each("84.25", "84,25")) == 84.25
expect read_score("0") == 0 and read_score("100") == 100

expect read_score(
  each("100.01", "-1", "84.125", "good", "99999999999999999999")
) fails Rejection.score
