// What a host can do. A host knows the coffees, and so neither scores nor talks.
import server/rules
import ./protocol { HostCommand, listing }
import ./state { database }
import ./tasting { Tasting }

// Returns the reply, once any change is on disk.
pub fn run(host: Str, command: HostCommand) -> Text {
  match command {
    :pour(name, coffees) => {
      tasting = Tasting(coffees)
      database.change(rules.no_caller(), (state, _) => state.add_tasting((host, name), tasting))
      "OK"
    }
    :list => listing(database.state().tasting_names(host).map(name => "TASTING {name}"))
  }
}
