// What a taster can do, and what they're shown. Every cup is shown by their own table's label.
import server/rules
import ./labels { Label, Sample, Sheet }
import ./protocol { TasterChange, TasterCommand, TasterQuery, listing }
import ./rejection { Rejection }
import ./report
import ./state { Pass, State, database }
import ./summary
import ./tasting { Score, Seat, Tasting }

// Returns the reply, once any change is on disk.
pub fn run(pass: Pass, command: TasterCommand) -> Text {
  match command {
    :ask(query) => answer(database.state(), pass, query)
    :change(change) =>
      database.change(rules.no_caller(), (state, _) => apply(edit state, pass, change))
  }
}

pub fn greeting(state: State, pass: Pass) -> Text {
  tasting = state.tasting_for(pass)
  "OK taster {tasting.tasters[pass.seat].name} {tasting.sheet_of(pass.seat).table_name}"
}

pub fn answer(state: State, pass: Pass, query: TasterQuery) -> Text {
  tasting = state.tasting_for(pass)
  match query {
    :form => listing(report.attributes(tasting))
    :cups => listing(cups(tasting, pass.seat))
    :marks(label) => listing(marks_on(tasting, pass.seat, label))
    :who => listing(report.progress(tasting))
    :report => listing(report.results(tasting, [tasting.sheet_of(pass.seat)]))
    :summary => listing(summary.lines(tasting, [tasting.sheet_of(pass.seat)]))
  }
}

pub fn apply(edit state: State, pass: Pass, change: TasterChange) -> Text {
  match change {
    :score(label, score) => {
      state.score(pass, label, score)
      "OK"
    }
    :mark(label, marks) => {
      state.mark(pass, label, marks)
      "OK"
    }
    :swap(first, second) => {
      state.swap_cups(pass, first, second)
      "OK"
    }
    :say(wording, mentions, answering) => {
      state.say(pass, wording, mentions, answering)
      tasting = state.tasting_for(pass)
      scores = tasting.tasters[pass.seat].scores
      receipt(tasting.sheet_of(pass.seat), scores, mentions, tasting.is_revealed)
    }
  }
}

fn cups(tasting: Tasting, seat: Seat) -> List<Text> {
  sheet = tasting.sheet_of(seat)
  sheet.serving_order().map(sample => match tasting.tasters[seat].scores.get(sample) {
    none => "CUP {sheet.labels[sample]} unscored"
    some(score) => "CUP {sheet.labels[sample]} {score}"
  })
}

fn marks_on(tasting: Tasting, seat: Seat, label: Str) -> List<Text> {
  form = tasting.form else fail Rejection.method
  card = tasting.tasters[seat].card(tasting.sheet_of(seat).sample_of(label), form)
  List.filled_by(
    card.size,
    at => "MARK {form.attributes[at].name} {card[at]?.text() else "unmarked"}",
  )
}

// Tells a speaker why their own remark won't come back yet, if it won't.
fn receipt(sheet: Sheet, scores: Map<Sample, Score>, mentions: [Label], is_revealed: Bool) -> Text {
  unscored = sheet.serving_order().filter(sample => not scores.has(sample))
  awaited = unscored.map(sample => sheet.labels[sample]).filter(label => mentions.has(label))
  if awaited.is_empty() { return "OK" }
  if is_revealed {
    return "OK you won't hear it, since you never scored {awaited.join(" ")}"
  }

  "OK you'll hear it once you score {awaited.join(" ")}"
}
