// Tries the ways of spreading a label out, and the near misses that are ordinary talk.
import server/scenarios
import ../characters { chars_with, widened }
import ./clients { guji, receive, send, with_tasting }

with scenarios

// What may come between two of a label's characters.
table Filler  | text: Str  | is_spacing: Bool {
  space       | " "        | true
  no_break    | "\u{a0}"   | true
  wide_space  | "\u{3000}" | true
  hyphen      | "-"        | true
  wide_hyphen | "－"       | true
  dash        | "–"        | false
  point       | "."        | false
}

type Fillers = List<Filler> where it.size <= 3

// What may come before or after them.
table Edge    | typed: Str | heard: Str | is_touching: Bool {
  nothing     | ""         | ""         | false
  hyphen      | "-"        | "-"        | false
  bracket     | "("        | "("        | false
  accented    | "é"        | "é"        | false
  chinese     | "比"       | "比"       | false
  false_start | ", 1 "     | ", 1 "     | false
  letter      | "x"        | "x"        | true
  digit       | "8"        | "8"        | true
  wide_letter | "ｘ"       | "x"        | true
}

data Slip {
  before: Edge,
  first: Fillers,
  second: Fillers,
  after: Edge,
  is_wide: [Bool; 3],
  is_lower: Bool,
  is_reply: Bool,
}

type Slips = List<Slip> where it.size <= 12

fn Slip.is_spaced(self) -> Bool {
  (@first + @second).all(filler => filler.is_spacing)
    and not @before.is_touching
    and not @after.is_touching
}

// The remark as it's typed, and as it's passed on if it's ordinary talk.
fn Slip.remark(self, label: Str) -> (Text, Text) {
  plain = if @is_lower { label.lower_ascii() } else { Text(label) }
  var typed = "so {@before.typed}", heard = "so {@before.heard}"
  for at, fillers in [@first, @second, []] {
    gap = fillers.map(filler => filler.text).join("")
    typed.add("{widened(plain[at..at + 1], [@is_wide[at]])}{gap}")
    heard.add("{plain[at..at + 1]}{gap}")
  }

  ("{typed}{@after.typed} is flat", "{heard}{@after.heard} is flat")
}

test "a remark is refused exactly if it spaces out one of the speaker's own labels" (slips: Slips) {
  set_time_limit(120s)
  with_tasting((ann, bo) => {
    (own, other) = (ann.labels[guji], bo.labels[guji])
    _ = send("Ann", "SAY hello")
    expect receive("Bo") == "REMARK 1 Ann: hello"

    var said = 1
    for slip in slips {
      if slip.first.is_empty() and slip.second.is_empty() { continue }
      (command, regarding) = if slip.is_reply { ("REPLY 1", " re 1") } else { ("SAY", "") }
      for label in [own, other] {
        (typed, heard) = slip.remark(label)
        reply = send("Ann", "{command} {typed}")
        if label == own and slip.is_spaced() {
          expect receive("Bo") == "" and reply.starts_with("ERR spaced ")
        } else {
          said += 1
          line = "REMARK {said} Ann{regarding}: {heard}"
          expect receive("Bo") == line and reply == "OK\n{line}"
        }
      }
    }
  })
}

test "no kind of space hides a label, wherever it is among a remark's other labels" {
  with_tasting((ann, _) => {
    own = ann.labels[guji]
    for space in chars_with("White_Space").filter(char => char != '\n') {
      spaced = "{own[..1]}{space}{own[1..]}"
      is_control = space != '\t' and space.is_unsafe_to_print()
      for remark in [spaced, "{spaced} {own}", "{own} {spaced}", "{own}-{spaced}-{own}"] {
        expect send("Ann", "SAY {remark}")
          .starts_with(if is_control { "ERR text " } else { "ERR spaced " })
      }
    }

    expect receive("Bo") == ""
  })
}
