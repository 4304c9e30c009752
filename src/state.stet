// The stored data.
import server/saved_state
import server/store
import ./names { Name }
import ./rejection { Rejection }
import ./tasting { Tasting }

const max_tastings_per_host = 100

// A host and their name for the tasting, so no host can name another's.
pub type TastingId = (Text, Name)

pub type State { tastings: store.Table<TastingId, Tasting> = store.Table() }

pub State is store.Tables

pub const database = saved_state.Database<State>.new()

pub State is saved_state.Stored {
  fn rules(_before: State, _after: State, edit _tx: saved_state.Tx) {}
}

// ## Tastings

pub fn State.add_tasting(edit self, id: TastingId, take tasting: Tasting) {
  if @tastings.has(id) { fail Rejection.exists }
  if @tastings.count_under(id.0) >= max_tastings_per_host { fail Rejection.full }
  @tastings.insert(id, tasting)
}

pub fn State.tasting_names(self, host: Str) -> List<Name> {
  @tastings.all().under(host).keys().map(id => id.1)
}
