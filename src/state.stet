// The stored data.
import sha256
import server/saved_state
import server/store
import ./form { TypedAttribute, TypedMark }
import ./labels { Label }
import ./names { Name, TypedName, fold, are_different_names }
import ./rejection { Rejection }
import ./tasting {
  Delivery, RemarkId, Score, Seat, Tasting, adds_nothing_called_again, adds_only_new_names,
  has_marked, has_swapped, keeps_final_scores, keeps_history, means, refers_to,
}
import ./wording { Wording, has_only_labels }

const max_tastings_per_host = 100

// ## The ids of rows

// A host and the folded form of their name for the tasting, so no host can name another's.
pub type TastingId = (Text, Name)

// These begin with the parts of their tasting's id, so that its rows can be walked together.
type SeatId = (Text, Name, Seat)
type WordingId = (Text, Name, RemarkId)

fn seat_id(tasting_id: TastingId, seat: Seat) -> SeatId {
  claim split_id(result) == (tasting_id, seat)

  (host, name) = tasting_id
  (host, name, seat)
}

fn wording_id(tasting_id: TastingId, remark_id: RemarkId) -> WordingId {
  claim split_id(result) == (tasting_id, remark_id)

  (host, name) = tasting_id
  (host, name, remark_id)
}

// Takes a SeatId or a WordingId apart, into its tasting's id and the seat or the remark.
fn split_id(id: (Text, Name, Size)) -> (TastingId, Size) {
  (host, name, position) = id
  ((host, name), position)
}

// ## The tables

// A seat's key is shown to the host once, and only its hash is kept.
type KeyHash = [u8; 32]
data KeyIndexes { hash: store.Index<KeyHash> }

KeyIndexes is store.Indexes<SeatId, KeyHash> {
  fn add_keys(edit self, _seat: SeatId, hash: KeyHash) { @hash.add_unique(hash) }
}

pub type State {
  // Frozen, since every connection reads its tasting after each change and mustn't copy it.
  tastings: store.Table<TastingId, Frozen<Tasting>> = store.Table(),
  wordings: store.Table<WordingId, Wording> = store.Table(),
  keys: store.Table<SeatId, KeyHash, store.InMemory, KeyIndexes> = store.Table(),

  // Each tasting's name as it was first typed. One that an earlier build saved may have none.
  spellings: store.Table<TastingId, Name> = store.Table(),
}

pub State is store.Tables

pub const database = saved_state.Database<State>.new()

pub State is saved_state.Stored {
  // These are proved of every change, including any that's added later, and so never have to run.
  fn rules(before: State, after: State, edit _tx: saved_state.Tx) {
    proved require keeps_tastings(before, after)
    proved require keeps_wordings(before, after)
    proved require keeps_tasting_names(before, after)
    proved require adds_no_spaced_labels(before, after)
    proved require if before.has_fitting_wordings() { after.has_fitting_wordings() }
    proved require if before.has_no_stray_keys() { after.has_no_stray_keys() }
  }
}

// ## What always holds

// Short of deleting a tasting, nothing takes back its history or its final scores, or gives
// it a second taster or table of one name, or a new one called "again".
spec fn keeps_tastings(before: State, after: State) -> Bool {
  every id: TastingId {
    if before.tastings.row(id) is some(was) and after.tastings.row(id) is some(now) {
      keeps_history(was.value, now.value)
        and keeps_final_scores(was.value, now.value)
        and adds_only_new_names(was.value, now.value)
        and adds_nothing_called_again(was.value, now.value)
    }
  }
}

// A new tasting's name isn't another spelling of one that its host has. It keeps the spelling that
// it began with.
spec fn keeps_tasting_names(before: State, after: State) -> Bool {
  every id: TastingId {
    (host, folded) = id
    if after.tastings.row(id) is none {
      before.tastings.row(id) is none or after.spellings.row(id) is none
    } else if before.tastings.row(id) is none {
      after.spellings.row(id) is some(name) and fold(name) == folded and every other: TastingId {
        (other_host, other_name) = other
        if other_host == host and other != id and after.tastings.row(other) is not none {
          are_different_names(other_name, name)
        }
      }
    } else {
      after.spellings.row(id) == before.spellings.row(id)
    }
  }
}

// A remark's words stay as they are until its tasting is deleted.
spec fn keeps_wordings(before: State, after: State) -> Bool {
  every id: WordingId {
    (tasting_id, _) = split_id(id)
    if before.wordings.row(id) is some(was) and after.tastings.row(tasting_id) is not none {
      after.wordings.row(id) is some(now) and identical(now, was)
    }
  }
}

// No new remark is saved, and so none is sent, with one of its speaker's labels spaced out.
spec fn adds_no_spaced_labels(before: State, after: State) -> Bool {
  every id: WordingId {
    (tasting_id, remark_id) = split_id(id)
    if before.wordings.row(id) is none and after.wordings.row(id) is some(wording) {
      after.tastings.row(tasting_id) is some(tasting)
        and tasting.remarks.get(remark_id) is some(remark)
        and not wording.has_spaced_label(tasting.sheet_of(remark.author))
    }
  }
}

// Each remark has a wording with a blank for each of its samples, and there are no other wordings.
pub spec fn State.has_fitting_wordings(self) -> Bool {
  every id: WordingId {
    (tasting_id, remark_id) = split_id(id)
    if @tastings.row(tasting_id) is some(tasting) and remark_id < tasting.remarks.size {
      @wordings.row(id) is some(wording)
        and wording.blanks() == tasting.remarks[remark_id].samples.size
    } else {
      @wordings.row(id) is none
    }
  }
}

// A key that outlived its tasting would open a seat at the next one of that name.
pub spec fn State.has_no_stray_keys(self) -> Bool {
  every id: SeatId {
    (tasting_id, seat) = split_id(id)
    if @keys.row(id) is not none {
      @tastings.row(tasting_id) is some(tasting) and seat < tasting.tasters.size
    }
  }
}

pub proof fn new_state_is_sound() {
  claim State {}.has_fitting_wordings() and State {}.has_no_stray_keys()
}

// ## Tastings

// The host's tasting of this name, in any spelling.
pub fn State.id_of(self, host: Str, name: TypedName) -> TastingId {
  // `find_in` would give the same answer. This is the usual case, and one lookup is quicker than
  // listing and folding up to 100 names for each command.
  if Name.of(name.folded) is some(folded) and @tastings.has((host, folded)) {
    return (host, folded)
  }

  saved = @saved_names(host)
  (host, saved[name.find_in(saved) else fail Rejection.missing])
}

fn State.saved_names(self, host: Str) -> List<Name> {
  claim every id: TastingId {
    (owner, name) = id
    if owner == host and @tastings.row(id) is not none { result.has(name) }
  }

  @tastings.all().under(host).keys().map(((_, name)) => name)
}

pub fn State.tasting(self, id: TastingId) -> Frozen<Tasting> {
  @tastings.get(id) else fail Rejection.missing
}

// The proofs of the rules can follow `get` and `put`, but not `get_to_edit`.
fn State.edit_tasting<R: Owned>(
  edit self,
  id: TastingId,
  change: nonblocking fn(edit Tasting) -> R fails Rejection,
) -> R {
  var tasting = @tasting(id)
  outcome = tasting.edit_value(change)
  @tastings.put(id, tasting)
  outcome
}

pub fn State.add_tasting(edit self, host: Str, name: TypedName, take tasting: Tasting) {
  if name.find_in(@saved_names(host)) is not none { fail Rejection.exists }
  if @tastings.count_under(host) >= max_tastings_per_host { fail Rejection.full }
  spelling = name.spelling()
  id: TastingId = (host, name.folded)
  @spellings.put(id, spelling)
  @tastings.insert(id, Frozen.of(tasting))
}

pub fn State.remove_tasting(edit self, id: TastingId) {
  if not @tastings.has(id) { fail Rejection.missing }
  @tastings.remove(id)
  @spellings.remove(id)
  for wording in @wordings.all().under(id).keys() { @wordings.remove(wording) }
  for seat in @keys.all().under(id).keys() { @keys.remove(seat) }
}

pub fn State.set_form(edit self, id: TastingId, typed: [TypedAttribute]) {
  @edit_tasting(id, it => it.set_form(typed))
}

pub fn State.reveal_coffees(edit self, id: TastingId, even_if_unfinished: Bool) {
  @edit_tasting(id, it => it.reveal_coffees(even_if_unfinished))
}

pub fn State.tasting_names(self, host: Str) -> List<Name> {
  @tastings.all().under(host).keys().map(id => {
    (_, folded) = id
    @spellings.get(id) else folded
  })
}

// ## Keys

// What a taster's connection holds. Its key may be replaced while it's open, so each use checks it.
pub type Pass { tasting: TastingId, pub readonly seat: Seat, hash: KeyHash }

pub fn State.seat(edit self, id: TastingId, table_name: TypedName, taster: TypedName, key: Str) {
  // Nobody is cut off from their seat.
  claim if (old self).has_no_stray_keys() {
    every each: SeatId {
      (old self).keys.row(each) is none or @keys.row(each) == (old self).keys.row(each)
    }
  }

  seat = @edit_tasting(id, it => it.seat(table_name, taster))
  @keys.put(seat_id(id, seat), sha256.sha256(key))
}

// The seat's earlier key stops working.
pub fn State.replace_key(
  edit self,
  id: TastingId,
  table_name: TypedName,
  taster: TypedName,
  key: Str,
) {
  // It adds no taster or table, and leaves everyone else's key alone.
  claim identical(@tastings, old @tastings)
  claim every each: SeatId {
    @keys.row(each) == (old self).keys.row(each)
      or (succeeds and split_id(each) == (id, @tasting(id).seat_of(table_name, taster)))
  }

  @keys.put(seat_id(id, @tasting(id).seat_of(table_name, taster)), sha256.sha256(key))
}

pub fn State.pass_for(self, key: Str) -> Pass {
  (id, hash) = @keys.find(it => it.hash, sha256.sha256(key)) else fail Rejection.denied
  (tasting_id, seat) = split_id(id)
  Pass { tasting: tasting_id, seat, hash }
}

pub spec fn State.admits(self, pass: Pass) -> Bool {
  @keys.row(seat_id(pass.tasting, pass.seat)) == pass.hash
}

fn State.check_pass(self, pass: Pass) {
  if @keys.get(seat_id(pass.tasting, pass.seat)) != pass.hash { fail Rejection.denied }
}

pub spec fn State.tasting_of(self, pass: Pass) -> Frozen<Tasting>? { @tastings.row(pass.tasting) }

pub fn State.tasting_for(self, pass: Pass) -> Frozen<Tasting> {
  claim succeeds == (@admits(pass) and @tasting_of(pass) is not none)
  claim if succeeds { identical(some(result), @tasting_of(pass)) }

  @check_pass(pass)
  @tasting(pass.tasting)
}

// ## Scores and remarks

pub fn State.score(edit self, pass: Pass, label: Str, score: Score) {
  // It takes a key that still works, and gives these points to that seat's cup and no other.
  claim if succeeds {
    (old self).admits(pass)
      and (old self).tasting_of(pass) is some(was)
      and @tasting_of(pass) is some(now)
      and now.tasters.size == was.tasters.size
      and every seat, taster in was.tasters {
        every sample, each in was.sheet_of(seat).labels {
          now.tasters[seat].scores.get(sample)
            == if seat == pass.seat and each == label {
              some(score)
            } else {
              taster.scores.get(sample)
            }
        }
      }
  }

  @check_pass(pass)
  @edit_tasting(pass.tasting, it => it.score(pass.seat, label, score))
}

pub fn State.mark(edit self, pass: Pass, label: Str, marks: [TypedMark]) {
  claim if succeeds {
    (old self).admits(pass)
      and (old self).tasting_of(pass) is some(was)
      and @tasting_of(pass) is some(now)
      and has_marked(was.value, now.value, pass.seat, label, marks)
  }

  @check_pass(pass)
  @edit_tasting(pass.tasting, it => it.mark(pass.seat, label, marks))
}

pub fn State.swap_cups(edit self, pass: Pass, first: Str, second: Str) {
  claim if succeeds {
    (old self).admits(pass)
      and (old self).tasting_of(pass) is some(was)
      and @tasting_of(pass) is some(now)
      and has_swapped(was.value, now.value, pass.seat, first, second)
  }

  @check_pass(pass)
  @edit_tasting(pass.tasting, it => it.swap_cups(pass.seat, first, second))
}

pub fn State.say(edit self, pass: Pass, take wording: Wording, mentions: [Label], answering: Int?) {
  require mentions.size == wording.blanks()

  // The new remark has these words, is about the samples that the speaker's labels stand for, and
  // answers what they answered.
  claim if succeeds {
    (old self).admits(pass)
      and (old self).tasting_of(pass) is some(was)
      and @tasting_of(pass) is some(now)
      and now.remarks.size == was.remarks.size + 1
      and identical(@wording_of(pass, was.remarks.size), some(old wording))
      and now.remarks[was.remarks.size].author == pass.seat
      and means(now.sheet_of(pass.seat), mentions, now.remarks[was.remarks.size].samples)
      and refers_to(was.tasters[pass.seat].inbox, answering, now.remarks[was.remarks.size].question)
  }

  if wording.has_spaced_label(@tasting_for(pass).sheet_of(pass.seat)) { fail Rejection.spaced }
  id = @edit_tasting(pass.tasting, it => it.say(pass.seat, mentions, answering))
  @wordings.insert(wording_id(pass.tasting, id), wording)
}

pub spec fn State.wording_of(self, pass: Pass, id: RemarkId) -> Wording? {
  @wordings.row(wording_id(pass.tasting, id))
}

// A remark's words only leave here for a Delivery, which only a taster's inbox can give.
pub fn State.text_of(self, pass: Pass, delivery: Delivery) -> Text {
  claim @wording_of(pass, delivery.id) is some(words)
    and words.blanks() == delivery.mentions.size
    and result.bytes == words.filled(delivery.mentions)
  claim has_only_labels(result.bytes, delivery.mentions)

  wording = @wordings.get(wording_id(pass.tasting, delivery.id))
    else panic("a remark is saved with its wording")
  wording.fill(delivery.mentions)
}
