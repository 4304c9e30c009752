// What a taster can do, and what they're shown. Every cup is shown by their own table's label.
import server/rules
import ./labels { Label }
import ./protocol { TasterCommand, listing }
import ./report
import ./state { Pass, database }
import ./tasting { Seat, Tasting }

pub fn greeting(pass: Pass) -> Text {
  tasting = database.state().tasting_for(pass)
  "OK taster {tasting.tasters[pass.seat].name} {tasting.sheet_of(pass.seat).table_name}"
}

// Returns the reply, once any change is on disk.
pub fn run(pass: Pass, command: TasterCommand) -> Text {
  match command {
    :cups => listing(cups(database.state().tasting_for(pass), pass.seat))
    :score(label, score) => {
      database.change(rules.no_caller(), (state, _) => state.score(pass, label, score))
      "OK"
    }
    :say(wording, mentions, answering) => database.change(rules.no_caller(), (state, _) => {
      state.say(pass, wording, mentions, answering)
      receipt(state.tasting_for(pass), pass.seat, mentions)
    })
    :who => listing(report.progress(database.state().tasting_for(pass)))
    :report => {
      tasting = database.state().tasting_for(pass)
      listing(report.results(tasting, [tasting.sheet_of(pass.seat)]))
    }
  }
}

fn cups(tasting: Tasting, seat: Seat) -> List<Text> {
  sheet = tasting.sheet_of(seat)
  sheet.serving_order().map(sample => match tasting.tasters[seat].scores.get(sample) {
    none => "CUP {sheet.labels[sample]} unscored"
    some(score) => "CUP {sheet.labels[sample]} {score}"
  })
}

// Tells a speaker why their own remark won't come back yet, if it won't.
fn receipt(tasting: Tasting, seat: Seat, mentions: [Label]) -> Text {
  sheet = tasting.sheet_of(seat)
  unscored = sheet.serving_order().filter(sample => not tasting.tasters[seat].scores.has(sample))
  awaited = unscored.map(sample => sheet.labels[sample]).filter(label => mentions.has(label))
  if awaited.is_empty() { return "OK" }
  if tasting.is_revealed {
    return "OK you won't hear it, since you never scored {awaited.join(" ")}"
  }

  "OK you'll hear it once you score {awaited.join(" ")}"
}
