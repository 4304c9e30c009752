// Remarks in which a label isn't typed plainly: the look-alikes and the spaced labels that are
// refused, and the near misses that are ordinary talk.
import server/scenarios { stored_rows }
import ../characters { chars_with, widened }
import ./clients { Cupper, guji, huila, receive, rejection, send, with_tasting }

with scenarios

// Lays a label out as the pattern lays out 4K7, so "(4 k-7)" and 9T3 give "(9 t-3)".
fn typed_as(pattern: Str, label: Str) -> Text {
  var typed = ""
  for char in pattern.chars {
    typed.add(match char {
      '4' => label[..1]
      'K' => label[1..2]
      'k' => label[1..2].lower_ascii()
      '7' => label[2..]
      '４' => widened(label[..1])
      'Ｋ' => widened(label[1..2])
      '７' => widened(label[2..])
      else => "{char}"
    })
  }

  typed
}

// ## Look-alikes

test "a label that isn't typed in plain characters doesn't slip past the wait" {
  with_tasting((ann, _) => {
    _ = Cupper("Oslo", "Cy")
    typed = each(
      "{ann.labels[guji][..1]}\u{200b}{ann.labels[guji][1..]}",  // pasted with a zero-width space
      "4\u{41a}7",                                               // on a Russian keyboard
      "\u{664}K\u{667}",                                         // on an Arabic one
    )
    reply = send("Ann", "SAY {typed} is flat")
    expect receive("Cy") == "" and receive("Bo") == ""
    expect reply.starts_with("ERR lookalike")
  })
}

test "a label in boxed letters, small capitals or other digits doesn't slip past the wait" {
  with_tasting((_, _) => {
    _ = Cupper("Oslo", "Cy")
    for typed in ["3\u{1f170}\u{fe0f}6", "3ᴀ6", "❸A❻", "፫A፮"] {
      reply = send("Ann", "SAY {typed} is sour")
      expect receive("Cy") == "" and reply.starts_with("ERR lookalike ")
    }

    for at, talk in ["❶ aroma ❷ body", "2分30秒", "3あ6", "ЗA6"] {
      remark = "REMARK {at + 1} Ann: {talk}"
      expect send("Ann", "SAY {talk}") == "OK\n{remark}" and receive("Cy") == remark
    }
  })
}

test "a remark with direction marks waits like any other, and arrives with them" {
  with_tasting((ann, bo) => {
    _ = send("Ann", "SCORE {ann.labels[guji]} 88")
    expect send("Ann", "SAY قهوة\u{200f} \u{200e}{ann.labels[guji]}\u{200e}").starts_with("OK\n")
    expect rejection("Ann", "SAY {typed_as("قهوة 4\u{200f}K7", ann.labels[guji])}") == "lookalike"
    expect rejection("Ann", "SAY قهوة\u{202e} {ann.labels[guji]}") == "text"
    expect receive("Bo") == ""
    expect send("Bo", "SCORE {bo.labels[guji]} 84")
      == "OK\nREMARK 1 Ann: قهوة\u{200f} \u{200e}{bo.labels[guji]}\u{200e}"
  })
}

// ## Spaced labels

test "a label with spaces or hyphens in it is refused, and reaches nobody and locks nothing" {
  with_tasting((ann, bo) => {
    _ = Cupper("Oslo", "Cy")
    _ = send("Ann", "SCORE {ann.labels[guji]} 88")
    for pattern in ["4K-7 is sour", "4 k 7 is sour", "(4 - K7)", "４　Ｋ　７"] {
      reply = send("Ann", "SAY {typed_as(pattern, ann.labels[guji])}")
      expect receive("Cy") == "" and reply.starts_with("ERR spaced ")
    }

    expect send("Bo", "SCORE {bo.labels[guji]} 84") == "OK"
      and send("Bo", "SCORE {bo.labels[guji]} 85") == "OK"
    expect stored_rows("wordings").is_empty()
  })
}

test "a reply with a spaced label is refused, and can be sent again with the label in one piece" {
  with_tasting((ann, bo) => {
    _ = send("Ann", "SCORE {ann.labels[guji]} 88\nSAY hello")
    expect rejection("Ann", "REPLY 1 I mean {typed_as("4K 7", ann.labels[guji])}") == "spaced"
    expect send("Ann", "REPLY 1 I mean {ann.labels[guji]}")
      == "OK\nREMARK 2 Ann re 1: I mean {ann.labels[guji]}"
    expect receive("Bo") == "REMARK 1 Ann: hello"
    expect send("Bo", "SCORE {bo.labels[guji]} 84")
      == "OK\nREMARK 2 Ann re 1: I mean {bo.labels[guji]}"
  })
}

test "digits and letters that aren't one of the speaker's labels are ordinary talk" {
  with_tasting((ann, bo) => {
    talk = each(
      typed_as("de 4 k 7 dias", bo.labels[huila]),
      typed_as("84 K 75", ann.labels[guji]),
      typed_as("4 K 7", bo.labels[guji]),
      "3比2, 3 в 1",
    )
    expect send("Ann", "SAY {talk}") == "OK\nREMARK 1 Ann: {talk}"
    expect receive("Bo") == "REMARK 1 Ann: {talk}"
  })
}

// What may come between two of a label's characters.
table Filler  | text: Str  | is_spacing: Bool {
  space       | " "        | true
  no_break    | "\u{a0}"   | true
  wide_space  | "\u{3000}" | true
  hyphen      | "-"        | true
  wide_hyphen | "－"       | true
  dash        | "–"        | false
  point       | "."        | false
}

type Fillers = List<Filler> where it.size <= 3

// What may come before or after them.
table Edge    | typed: Str | heard: Str | is_touching: Bool {
  nothing     | ""         | ""         | false
  hyphen      | "-"        | "-"        | false
  bracket     | "("        | "("        | false
  accented    | "é"        | "é"        | false
  chinese     | "比"       | "比"       | false
  false_start | ", 1 "     | ", 1 "     | false
  letter      | "x"        | "x"        | true
  digit       | "8"        | "8"        | true
  wide_letter | "ｘ"       | "x"        | true
}

data Slip {
  before: Edge,
  first: Fillers,
  second: Fillers,
  after: Edge,
  is_wide: [Bool; 3],
  is_lower: Bool,
  is_reply: Bool,
}

type Slips = List<Slip> where it.size <= 12

fn Slip.is_spaced(self) -> Bool {
  (@first + @second).all(filler => filler.is_spacing)
    and not @before.is_touching
    and not @after.is_touching
}

// The remark as it's typed, and as it's passed on if it's ordinary talk.
fn Slip.remark(self, label: Str) -> (Text, Text) {
  plain = if @is_lower { label.lower_ascii() } else { Text(label) }
  var typed = "so {@before.typed}", heard = "so {@before.heard}"
  for at, fillers in [@first, @second, []] {
    gap = fillers.map(filler => filler.text).join("")
    typed.add("{widened(plain[at..at + 1], [@is_wide[at]])}{gap}")
    heard.add("{plain[at..at + 1]}{gap}")
  }

  ("{typed}{@after.typed} is flat", "{heard}{@after.heard} is flat")
}

test "a remark is refused exactly if it spaces out one of the speaker's own labels" (slips: Slips) {
  set_time_limit(120s)
  with_tasting((ann, bo) => {
    (own, other) = (ann.labels[guji], bo.labels[guji])
    _ = send("Ann", "SAY hello")
    expect receive("Bo") == "REMARK 1 Ann: hello"

    var said = 1
    for slip in slips {
      if slip.first.is_empty() and slip.second.is_empty() { continue }
      (command, regarding) = if slip.is_reply { ("REPLY 1", " re 1") } else { ("SAY", "") }
      for label in [own, other] {
        (typed, heard) = slip.remark(label)
        reply = send("Ann", "{command} {typed}")
        if label == own and slip.is_spaced() {
          expect receive("Bo") == "" and reply.starts_with("ERR spaced ")
        } else {
          said += 1
          line = "REMARK {said} Ann{regarding}: {heard}"
          expect receive("Bo") == line and reply == "OK\n{line}"
        }
      }
    }
  })
}

test "no kind of space hides a label, wherever it is among a remark's other labels" {
  with_tasting((ann, _) => {
    own = ann.labels[guji]
    for space in chars_with("White_Space").filter(char => char != '\n') {
      spaced = "{own[..1]}{space}{own[1..]}"
      is_control = space != '\t' and space.is_unsafe_to_print()
      for remark in [spaced, "{spaced} {own}", "{own} {spaced}", "{own}-{spaced}-{own}"] {
        expect send("Ann", "SAY {remark}")
          .starts_with(if is_control { "ERR text " } else { "ERR spaced " })
      }
    }

    expect receive("Bo") == ""
  })
}
