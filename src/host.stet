// What a host can do. A host knows the coffees, and so neither scores nor talks.
import codec
import server/rules
import ./protocol { HostCommand, HostQuery, listing }
import ./rejection { Rejection }
import ./report
import ./state { State, database }
import ./summary
import ./tasting { Tasting }

// Returns the reply, once any change is on disk.
pub fn run(host: Str, command: HostCommand) -> Text {
  claim before State.replace_key() { command is :replace_key(_, _, _) }
  claim before State.seat() { command is :seat(_, _, _) }

  match command {
    :pour(name, coffees) => {
      tasting = Tasting(coffees)
      database.change(rules.no_caller(), (state, _) => state.add_tasting(host, name, tasting))
      listing(
        coffees.group_by(coffee => coffee).map((coffee, cups) => "COFFEE {cups.size} {coffee}")
      )
    }
    :list => listing(database.state().tasting_names(host).map(name => "TASTING {name}"))
    :set_form(name, attributes) => {
      database.change(
        rules.no_caller(),
        (state, _) => state.set_form(state.id_of(host, name), attributes),
      )
      "OK"
    }
    :seat(name, table_name, taster) => {
      key = new_key()
      database.change(rules.no_caller(), (state, _) => {
        state.seat(state.id_of(host, name), table_name, taster, key)
      })

      "OK {key}"
    }
    :replace_key(name, table_name, taster) => {
      key = new_key()
      database.change(rules.no_caller(), (state, _) => {
        state.replace_key(state.id_of(host, name), table_name, taster, key)
      })

      "OK {key}"
    }
    :ask(name, query) => {
      state = database.state()
      answer(state.tasting(state.id_of(host, name)), query)
    }
    :reveal_coffees(name, even_if_unfinished) => {
      database.change(rules.no_caller(), (state, _) => {
        state.reveal_coffees(state.id_of(host, name), even_if_unfinished)
      })

      "OK"
    }
    :delete(name) => {
      database.change(
        rules.no_caller(),
        (state, _) => state.remove_tasting(state.id_of(host, name)),
      )
      "OK"
    }
  }
}

fn new_key() -> Text { codec.hex(Random.bytes(16)) }

pub fn answer(tasting: Tasting, query: HostQuery) -> Text {
  match query {
    :form => listing(report.attributes(tasting))
    :sheet(table_name) => {
      sheet = tasting.sheets[tasting.find_table(table_name) else fail Rejection.missing]
      listing(
        sheet.serving_order().map(sample => "POUR {sheet.labels[sample]} {tasting.coffees[sample]}")
      )
    }
    :who => listing(report.progress(tasting))
    :report => listing(report.results(tasting, tasting.sheets))
    :summary => listing(summary.lines(tasting, tasting.sheets))
  }
}
