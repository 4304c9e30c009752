// What a host can do. A host knows the coffees, and so neither scores nor talks.
import codec
import server/rules
import ./protocol { HostCommand, listing }
import ./rejection { Rejection }
import ./report
import ./state { database }
import ./tasting { Tasting }

// Returns the reply, once any change is on disk.
pub fn run(host: Str, command: HostCommand) -> Text {
  match command {
    :pour(name, coffees) => {
      tasting = Tasting(coffees)
      database.change(rules.no_caller(), (state, _) => state.add_tasting((host, name), tasting))
      "OK"
    }
    :list => listing(database.state().tasting_names(host).map(name => "TASTING {name}"))
    :seat(name, table_name, taster) => {
      key = codec.hex(Random.bytes(16))
      database.change(rules.no_caller(), (state, _) => {
        state.seat((host, name), table_name, taster, key)
      })

      "OK {key}"
    }
    :sheet(name, table_name) => {
      tasting = database.state().tasting((host, name))
      sheet = tasting.sheets.first_where(each => each.table_name == table_name)
        else fail Rejection.missing
      listing(
        sheet.serving_order().map(sample => "POUR {sheet.labels[sample]} {tasting.coffees[sample]}")
      )
    }
    :who(name) => listing(report.progress(database.state().tasting((host, name))))
    :reveal_coffees(name, even_if_unfinished) => {
      database.change(rules.no_caller(), (state, _) => {
        state.reveal_coffees((host, name), even_if_unfinished)
      })

      "OK"
    }
    :report(name) => {
      tasting = database.state().tasting((host, name))
      listing(report.results(tasting, tasting.sheets))
    }
    :delete(name) => {
      database.change(rules.no_caller(), (state, _) => state.remove_tasting((host, name)))
      "OK"
    }
  }
}
