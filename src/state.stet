// The stored data.
import sha256
import server/saved_state
import server/store
import ./labels { Label }
import ./names { Name }
import ./rejection { Rejection }
import ./tasting { Delivery, RemarkId, Seat, Tasting }
import ./wording { Wording }

const max_tastings_per_host = 100

// A host and their name for the tasting, so no host can name another's.
pub type TastingId = (Text, Name)

type SeatId = (Text, Name, Seat)

// A seat's key is shown to the host once, and only its hash is kept.
type KeyHash = [u8; 32]
data KeyIndexes { hash: store.Index<KeyHash> }

KeyIndexes is store.Indexes<SeatId, KeyHash> {
  fn add_keys(edit self, _seat: SeatId, hash: KeyHash) { @hash.add_unique(hash) }
}

pub type State {
  // Frozen, since every connection reads its tasting after each change and mustn't copy it.
  tastings: store.Table<TastingId, Frozen<Tasting>> = store.Table(),
  wordings: store.Table<(Text, Name, RemarkId), Wording> = store.Table(),
  keys: store.Table<SeatId, KeyHash, store.InMemory, KeyIndexes> = store.Table(),
}

pub State is store.Tables

pub const database = saved_state.Database<State>.new()

pub State is saved_state.Stored {
  fn rules(_before: State, _after: State, edit _tx: saved_state.Tx) {}
}

// ## Tastings

pub fn State.tasting(self, id: TastingId) -> Frozen<Tasting> {
  @tastings.get(id) else fail Rejection.missing
}

pub fn State.tasting_to_edit(edit self, id: TastingId) -> edit Frozen<Tasting> fails Rejection {
  edit tasting = @tastings.get_to_edit(id) else fail Rejection.missing
  tasting
}

pub fn State.add_tasting(edit self, id: TastingId, take tasting: Tasting) {
  if @tastings.has(id) { fail Rejection.exists }
  if @tastings.count_under(id.0) >= max_tastings_per_host { fail Rejection.full }
  @tastings.insert(id, Frozen.of(tasting))
}

pub fn State.remove_tasting(edit self, id: TastingId) {
  if not @tastings.has(id) { fail Rejection.missing }
  @tastings.remove(id)
  for key in @wordings.all().under(id).keys() { @wordings.remove(key) }
  for seat in @keys.all().under(id).keys() { @keys.remove(seat) }
}

pub fn State.tasting_names(self, host: Str) -> List<Name> {
  @tastings.all().under(host).keys().map(id => id.1)
}

// ## Keys

// What a taster's connection holds. Its key may be replaced while it's open, so each use checks it.
pub type Pass { tasting: TastingId, pub readonly seat: Seat, hash: KeyHash }

// Any earlier key to the seat stops working.
pub fn State.set_key(edit self, id: TastingId, seat: Seat, key: Str) {
  @keys.put((id.0, id.1, seat), sha256.sha256(key))
}

pub fn State.pass_for(self, key: Str) -> Pass {
  ((host, name, seat), hash) =
    @keys.find(it => it.hash, sha256.sha256(key)) else fail Rejection.denied
  Pass { tasting: (host, name), seat, hash }
}

fn State.check_pass(self, pass: Pass) {
  if @keys.get((pass.tasting.0, pass.tasting.1, pass.seat)) != pass.hash { fail Rejection.denied }
}

pub fn State.tasting_for(self, pass: Pass) -> Frozen<Tasting> {
  @check_pass(pass)
  @tasting(pass.tasting)
}

pub fn State.tasting_to_edit_for(edit self, pass: Pass) -> edit Frozen<Tasting> fails Rejection {
  @check_pass(pass)
  @tasting_to_edit(pass.tasting)
}

// ## Remarks

pub fn State.say(edit self, pass: Pass, take wording: Wording, mentions: [Label], answering: Int?) {
  id = @tasting_to_edit_for(pass).edit_value(it => it.say(pass.seat, mentions, answering))
  @wordings.insert((pass.tasting.0, pass.tasting.1, id), wording)
}

// A remark's words only leave here for a Delivery, which only a taster's inbox can give.
pub fn State.text_of(self, pass: Pass, delivery: Delivery) -> Text {
  wording = @wordings.get((pass.tasting.0, pass.tasting.1, delivery.id))
    else panic("a remark is saved with its wording")
  wording.fill(delivery.mentions)
}
