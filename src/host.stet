// What a host can do. A host knows the coffees, and so neither scores nor talks.
import codec
import server/marks
import server/rules
import ./names { TypedName }
import ./protocol { HostCommand, HostQuery, listing }
import ./rejection { Rejection }
import ./report
import ./state { State, TastingId, database }
import ./summary
import ./tasting { Tasting }

// Returns the reply, once any change is on disk.
pub fn run(host: Str, command: HostCommand) -> Text {
  claim before State.replace_key() { command is :replace_key(_, _, _) }
  claim before State.seat() { command is :seat(_, _, _) }

  match command {
    :pour(name, coffees) => {
      tasting = Tasting(coffees)
      database.change(rules.no_caller(), (state, _) => state.add_tasting(host, name, tasting))
      listing(
        coffees.group_by(coffee => coffee).map((coffee, cups) => "COFFEE {cups.size} {coffee}")
      )
    }
    :list => listing(database.state().tasting_names(host).map(name => "TASTING {name}"))
    :set_form(name, attributes) => {
      change_tasting(host, name, (state, id) => state.set_form(id, attributes))
      "OK"
    }
    :seat(name, table_name, taster) => {
      key = new_key()
      change_tasting(host, name, (state, id) => state.seat(id, table_name, taster, key))
      "OK {key}"
    }
    :replace_key(name, table_name, taster) => {
      key = new_key()
      change_tasting(host, name, (state, id) => state.replace_key(id, table_name, taster, key))
      "OK {key}"
    }
    :ask(name, query) => {
      state = database.state()
      answer(state.tasting(state.id_of(host, name)), query)
    }
    :reveal_coffees(name, even_if_unfinished) => {
      change_tasting(host, name, (state, id) => state.reveal_coffees(id, even_if_unfinished))
      "OK"
    }
    :delete(name) => {
      change_tasting(host, name, (state, id) => state.remove_tasting(id))
      "OK"
    }
  }
}

// Finds the host's tasting and changes it in one step, so that nothing can come between the two.
fn change_tasting(
  host: Str,
  name: TypedName,
  change: pure fn(edit State, TastingId) fails Rejection allowing marks.InTx,
) {
  database.change(rules.no_caller(), (state, _) => change(edit state, state.id_of(host, name)))
}

fn new_key() -> Text { codec.hex(Random.bytes(16)) }

pub fn answer(tasting: Tasting, query: HostQuery) -> Text {
  match query {
    :form => listing(report.attributes(tasting))
    :sheet(table_name) => {
      sheet = tasting.sheets[tasting.find_table(table_name) else fail Rejection.missing]
      listing(
        sheet.serving_order().map(sample => "POUR {sheet.labels[sample]} {tasting.coffees[sample]}")
      )
    }
    :who => listing(report.progress(tasting))
    :report => listing(report.results(tasting, tasting.sheets))
    :summary => listing(summary.lines(tasting, tasting.sheets))
  }
}
