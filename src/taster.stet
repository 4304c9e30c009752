// What a taster can do, and what they're shown. Every cup is shown by their own table's label.
import ./protocol { TasterCommand, listing }
import ./state { Pass, database }

pub fn greeting(pass: Pass) -> Text {
  tasting = database.state().tasting_for(pass)
  "OK taster {tasting.tasters[pass.seat].name} {tasting.sheet_of(pass.seat).table_name}"
}

// Returns the reply, once any change is on disk.
pub fn run(pass: Pass, command: TasterCommand) -> Text {
  match command {
    :cups => {
      tasting = database.state().tasting_for(pass)
      sheet = tasting.sheet_of(pass.seat)
      listing(sheet.serving_order().map(sample => "CUP {sheet.labels[sample]}"))
    }
  }
}
