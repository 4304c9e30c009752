// What the relay sends a taster without being asked. It's read from the saved state, so a slow or
// absent taster needs no buffer, and nothing is sent that a crash could take back.
import ./protocol { listing }
import ./rejection { Rejection }
import ./report
import ./state { Pass, State }

const batch_size = 32

// How far one connection has got.
pub type Feed { pass: Pass, remarks_sent: Size, has_sent_reveal: Bool = false }

pub fn Feed.new(state: State, pass: Pass, received: Size) -> Feed {
  if received > state.tasting_for(pass).tasters[pass.seat].inbox.size { fail Rejection.number }
  Feed { pass, remarks_sent: received }
}

// A key that has stopped working is news too, which `next_lines` fails with.
pub fn Feed.has_news(self, state: State) -> Bool {
  tasting = state.tasting_for(@pass) catch _ { return true }
  @remarks_sent < tasting.tasters[@pass.seat].inbox.size
    or (tasting.is_revealed and not @has_sent_reveal)
}

// Returns some of the lines that are due, or "" if none are. A remark's number is its place in the
// listener's own inbox, counting from 1.
pub fn Feed.next_lines(edit self, state: State) -> Text {
  tasting = state.tasting_for(@pass)
  inbox_size = tasting.tasters[@pass.seat].inbox.size
  end = min(inbox_size, @remarks_sent + batch_size)
  var lines = ""
  for position in @remarks_sent..end {
    delivery = tasting.delivery(@pass.seat, position)
    regarding = delivery.answering.map(question => " re {question + 1}") else ""
    lines.add(
      "REMARK {position + 1} {delivery.author}{regarding}: {state.text_of(@pass, delivery)}\n"
    )
  }

  @remarks_sent = end
  if end == inbox_size and tasting.is_revealed and not @has_sent_reveal {
    results = report.results(tasting, [tasting.sheet_of(@pass.seat)])
    lines.add("{listing(results, heading: "REVEALED")}\n")
    @has_sent_reveal = true
  }

  lines
}
