// What the relay sends a taster without being asked. It's read from the saved state, so a slow or
// absent taster needs no buffer, and nothing is sent that a crash could take back.
import ./rejection { Rejection }
import ./state { Pass, State }

const batch_size = 32

// How far one connection has got.
pub type Feed { pass: Pass, remarks_sent: Size }

pub fn Feed.new(state: State, pass: Pass, received: Size) -> Feed {
  if received > state.tasting_for(pass).tasters[pass.seat].inbox.size { fail Rejection.number }
  Feed { pass, remarks_sent: received }
}

// A key that has stopped working is news too, which `next_lines` fails with.
pub fn Feed.has_news(self, state: State) -> Bool {
  tasting = state.tasting_for(@pass) catch _ { return true }
  @remarks_sent < tasting.tasters[@pass.seat].inbox.size
}

// Returns some of the lines that are due, or "" if none are. A remark's number is its place in the
// listener's own inbox, counting from 1.
pub fn Feed.next_lines(edit self, state: State) -> Text {
  tasting = state.tasting_for(@pass)
  end = min(tasting.tasters[@pass.seat].inbox.size, @remarks_sent + batch_size)
  var lines = ""
  for position in @remarks_sent..end {
    delivery = tasting.delivery(@pass.seat, position)
    regarding = delivery.answering.map(question => " re {question + 1}") else ""
    lines.add(
      "REMARK {position + 1} {delivery.author}{regarding}: {state.text_of(@pass, delivery)}\n"
    )
  }

  @remarks_sent = end
  lines
}
