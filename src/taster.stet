// What a taster can do, and what they're shown. Every cup is shown by their own table's label.
import server/rules
import ./protocol { TasterCommand, listing }
import ./report
import ./state { Pass, database }
import ./tasting { Seat, Tasting }

pub fn greeting(pass: Pass) -> Text {
  tasting = database.state().tasting_for(pass)
  "OK taster {tasting.tasters[pass.seat].name} {tasting.sheet_of(pass.seat).table_name}"
}

// Returns the reply, once any change is on disk.
pub fn run(pass: Pass, command: TasterCommand) -> Text {
  match command {
    :cups => listing(cups(database.state().tasting_for(pass), pass.seat))
    :score(label, score) => {
      database.change(rules.no_caller(), (state, _) => {
        state.tasting_to_edit_for(pass).score(pass.seat, label, score)
      })

      "OK"
    }
    :who => listing(report.progress(database.state().tasting_for(pass)))
  }
}

fn cups(tasting: Tasting, seat: Seat) -> List<Text> {
  sheet = tasting.sheet_of(seat)
  sheet.serving_order().map(sample => match tasting.tasters[seat].scores.get(sample) {
    none => "CUP {sheet.labels[sample]} unscored"
    some(score) => "CUP {sheet.labels[sample]} {score}"
  })
}
