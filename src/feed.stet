// What the relay sends a taster without being asked. It's read from the saved state, so a slow or
// absent taster needs no buffer, and nothing is sent that a crash could take back.
import ./labels { has_label, label_starts }
import ./protocol { listing }
import ./rejection { Rejection }
import ./report
import ./state { Pass, State }
import ./tasting { Seat, Tasting }
import ./wording { has_only_labels, joining_makes_no_label }

const batch_size = 32

// How far one connection has got.
pub type Feed {
  pub readonly pass: Pass,
  pub readonly remarks_sent: Size,
  has_sent_reveal: Bool = false,
}

pub fn Feed.new(state: State, pass: Pass, received: Size) -> Feed {
  claim if succeeds {
    identical(result, Feed { pass, remarks_sent: received, has_sent_reveal: false })
  }

  if received > state.tasting_for(pass).tasters[pass.seat].inbox.size { fail Rejection.number }
  Feed { pass, remarks_sent: received }
}

// A key that has stopped working is news too, which `next_lines` fails with.
pub fn Feed.has_news(self, state: State) -> Bool {
  claim if state.admits(@pass) and state.tasting_of(@pass) is some(tasting) {
    result
      == (@remarks_sent < tasting.tasters[@pass.seat].inbox.size
        or (tasting.is_revealed and not @has_sent_reveal))
  } else {
    result
  }

  tasting = state.tasting_for(@pass) catch _ { return true }
  @remarks_sent < tasting.tasters[@pass.seat].inbox.size
    or (tasting.is_revealed and not @has_sent_reveal)
}

// Returns some of the lines that are due, or "" if none are.
pub fn Feed.next_lines(edit self, state: State) -> Text {
  claim identical(@pass, old @pass)
  claim succeeds == (state.admits(@pass) and state.tasting_of(@pass) is not none)

  // It's the inbox's next remarks, at least one if any is due, and after the reveal the results.
  claim if succeeds
      and state.tasting_of(@pass) is some(tasting)
      and old @remarks_sent <= tasting.tasters[@pass.seat].inbox.size {
    spec due = tasting.tasters[@pass.seat].inbox.size
    spec remarks = expected_lines(state, @pass, old @remarks_sent, @remarks_sent)
    min(old @remarks_sent + 1, due) <= @remarks_sent <= due
      and if @has_sent_reveal == old @has_sent_reveal {
        result.bytes == remarks
      } else {
        tasting.is_revealed and @remarks_sent == due and result.bytes.starts_with(remarks)
      }
  }

  tasting = state.tasting_for(@pass)
  inbox_size = tasting.tasters[@pass.seat].inbox.size
  end = min(inbox_size, @remarks_sent + batch_size)
  var lines = ""
  for position in @remarks_sent..end {
    invariant lines.bytes == expected_lines(state, @pass, @remarks_sent, position)

    lines.add(remark_line(state, @pass, position))
  }

  @remarks_sent = end
  if end == inbox_size and tasting.is_revealed and not @has_sent_reveal {
    results = report.results(tasting, [tasting.sheet_of(@pass.seat)])
    lines.add("{listing(results, heading: "REVEALED")}\n")
    @has_sent_reveal = true
  }

  lines
}

// A remark's number is its place in the listener's own inbox, counting from 1.
fn remark_line(state: State, pass: Pass, position: Size) -> Text {
  claim if succeeds { result.bytes == expected_line(state, pass, position) }

  // `Tasting.seat` refuses a name that has a label in it.
  claim if succeeds and state.tasting_of(pass) is some(tasting) {
    (any taster in tasting.tasters { has_label(taster.name) })
      or names_only_scored_cups(result.bytes, tasting.value, pass.seat)
  }

  delivery = state.tasting_for(pass).delivery(pass.seat, position)
  regarding = delivery.answering.map(question => " re {question + 1}") else ""
  heading = "REMARK {position + 1} {delivery.author}{regarding}: "
  text = state.text_of(pass, delivery)

  // No part of the heading has a label, or runs together with its neighbor to make one.
  prove if not has_label(delivery.author) {
    has_only_labels("{heading}{text}\n".bytes, delivery.mentions)
  } by {
    spec number = "REMARK ".bytes + signed_decimal(position + 1) + " ".bytes
    prove has_only_labels(number, delivery.mentions)
    prove has_only_labels(regarding.bytes + ": ".bytes, delivery.mentions)
    prove has_only_labels(delivery.author.bytes, delivery.mentions)
    joining_makes_no_label(number, delivery.author.bytes, delivery.mentions)
    joining_makes_no_label(
      number + delivery.author.bytes,
      regarding.bytes + ": ".bytes,
      delivery.mentions,
    )
    joining_makes_no_label(heading.bytes, text.bytes, delivery.mentions)
    joining_makes_no_label(heading.bytes + text.bytes, "\n".bytes, delivery.mentions)
  }

  "{heading}{text}\n"
}

// ## What a taster reads

// Whatever the listener could take for a label is on a cup of theirs that they have scored.
spec fn names_only_scored_cups(line: [u8], tasting: Tasting, listener: Seat) -> Bool {
  listener < tasting.tasters.size and every at in 0..line.size {
    if label_starts(line, at) {
      any sample, label in tasting.sheet_of(listener).labels {
        label.bytes == line[at..at + 3] and tasting.tasters[listener].scores.has(sample)
      }
    }
  }
}

// The lines for these positions in the inbox.
pub spec fn expected_lines(state: State, pass: Pass, from: Int, to: Int) -> [u8] {
  decreases max(to - from, 0)

  if to <= from { return [] }
  expected_lines(state, pass, from, to - 1) + expected_line(state, pass, to - 1)
}

// The remark's own words, with the listener's label for each of its samples.
spec fn expected_line(state: State, pass: Pass, position: Int) -> [u8] {
  tasting = state.tasting_of(pass) else return []
  listener = tasting.tasters.get(pass.seat) else return []
  id = listener.inbox.get(position) else return []
  words = state.wording_of(pass, id) else return []
  remark = tasting.remarks[id]
  own_labels = remark.samples.map(sample => tasting.sheets[listener.sheet].labels[sample])
  regarding = if remark.question is some(question) and listener.inbox.find(question) is some(at) {
    " re ".bytes + signed_decimal(at + 1)
  } else {
    []
  }

  "REMARK ".bytes
    + signed_decimal(position + 1)
    + " ".bytes
    + tasting.tasters[remark.author].name.bytes
    + regarding
    + ": ".bytes
    + words.filled(own_labels)
    + "\n".bytes
}
