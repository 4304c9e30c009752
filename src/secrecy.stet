// Proves that what's hidden makes no difference to what anyone is sent. Each proof does the same
// thing in two tastings that differ only in their secrets, and compares the replies, or the
// refusals. Two such tastings are said to be alike. Nothing calls this code.
import ./feed { Feed, expected_lines }
import ./form { TypedAttribute, TypedMark }
import ./host
import ./labels { Label }
import ./names { Coffee, TypedName }
import ./protocol { HostQuery, TasterChange, TasterQuery }
import ./rejection { Rejection }
import ./state { Pass, State }
import ./taster
import ./tasting { RemarkId, Score, Seat, Tasting }

type Outcome<T> = replied(T) | refused(Rejection)

fn outcome<T>(run: fn() -> T fails Rejection) -> Outcome<T> {
  :replied(run() catch reason { return :refused(reason) })
}

// ## From a taster

// Neither is revealed, and they differ at most in the coffees, and so in which cups are duplicates,
// and in the points and marks that the other tasters gave, even on cups that they haven't finished.
spec fn differ_only_in_secrets(a: Tasting, b: Tasting, viewer: Seat) -> Bool {
  not a.is_revealed
    and not b.is_revealed
    and a.coffees.size == b.coffees.size
    and identical(a.sheets, b.sheets)
    and identical(a.form, b.form)
    and identical(a.remarks, b.remarks)
    and a.tasters.size == b.tasters.size
    and (viewer >= a.tasters.size or identical(a.tasters[viewer], b.tasters[viewer]))
    and every seat, each in a.tasters {
      each.name == b.tasters[seat].name
        and each.sheet == b.tasters[seat].sheet
        and each.inbox == b.tasters[seat].inbox
        and each.scores.keys() == b.tasters[seat].scores.keys()
    }
}

// The two states may also differ in every other tasting.
spec fn states_differ_only_in_secrets(a: State, b: State, pass: Pass) -> Bool {
  a.admits(pass) == b.admits(pass)
    and a.tasting_of(pass) is some(in_a)
    and b.tasting_of(pass) is some(in_b)
    and pass.seat < in_a.tasters.size
    and differ_only_in_secrets(in_a.value, in_b.value, pass.seat)
    and every id: RemarkId { identical(a.wording_of(pass, id), b.wording_of(pass, id)) }
}

pub fn joining_tells_nothing(a: State, b: State, pass: Pass, received: Size) -> Bool fails nothing {
  claim if states_differ_only_in_secrets(a, b, pass) { result }

  outcome(() => Feed(a, pass, received)) == outcome(() => Feed(b, pass, received))
    and outcome(() => taster.greeting(a, pass)) == outcome(() => taster.greeting(b, pass))
}

pub fn answers_tell_nothing(a: State, b: State, pass: Pass, query: TasterQuery) -> Bool
    fails nothing {
  claim if states_differ_only_in_secrets(a, b, pass) { result }

  outcome(() => taster.answer(a, pass, query)) == outcome(() => taster.answer(b, pass, query))
}

pub fn own_changes_tell_nothing(
  edit a: State,
  edit b: State,
  pass: Pass,
  change: TasterChange,
) -> Bool fails nothing {
  claim if states_differ_only_in_secrets(old a, old b, pass) { result }

  spec were_alike = states_differ_only_in_secrets(a, b, pass)
  from_a = outcome(() => taster.apply(edit a, pass, change))
  from_b = outcome(() => taster.apply(edit b, pass, change))
  prove if were_alike and change is :say(_, _, _) { give_same_receipts(a, b, pass) }
  prove if were_alike { (from_a is :refused(_)) == (from_b is :refused(_)) } by { cases change }
  prove if were_alike and from_a is :refused(_) { from_a == from_b } by { cases change }
  from_a == from_b
}

spec fn give_same_receipts(a: State, b: State, pass: Pass) -> Bool {
  a.tasting_of(pass) is some(in_a)
    and b.tasting_of(pass) is some(in_b)
    and pass.seat < min(in_a.tasters.size, in_b.tasters.size)
    and in_a.is_revealed == in_b.is_revealed
    and identical(in_a.sheet_of(pass.seat), in_b.sheet_of(pass.seat))
    and identical(in_a.tasters[pass.seat].scores, in_b.tasters[pass.seat].scores)
}

pub fn feed_tells_nothing(a: State, b: State, feed: Feed) -> Bool fails nothing {
  claim if states_differ_only_in_secrets(a, b, feed.pass) { result }

  var from_a = copy feed, from_b = copy feed
  lines_from_a = outcome(() => from_a.next_lines(a))
  lines_from_b = outcome(() => from_b.next_lines(b))
  proof lines_are_alike(a, b, feed.pass, feed.remarks_sent, from_a.remarks_sent)
  feed.has_news(a) == feed.has_news(b) and lines_from_a == lines_from_b and from_a == from_b
}

proof fn lines_are_alike(a: State, b: State, pass: Pass, from: Int, to: Int) {
  claim if states_differ_only_in_secrets(a, b, pass) {
    expected_lines(a, pass, from, to) == expected_lines(b, pass, from, to)
  }

  decreases max(to - from, 0)

  if from < to { lines_are_alike(a, b, pass, from, to - 1) }
}

// Any two tastings of one size begin alike. Whatever anyone does short of revealing, they stay
// alike, so the proofs above hold at every step.
pub proof fn they_begin_alike(a: List<Coffee>, b: List<Coffee>, viewer: Seat) {
  require 1 <= a.size <= labels.max_samples and a.size == b.size
  claim differ_only_in_secrets(Tasting(a), Tasting(b), viewer)
}

// Another taster may give different points in each.
pub fn scores_keep_them_alike(
  edit a: Tasting,
  edit b: Tasting,
  viewer: Seat,
  seat: Seat,
  label: Str,
  in_a: Score,
  in_b: Score,
) fails nothing {
  require seat < a.tasters.size and seat < b.tasters.size
  claim if differ_only_in_secrets(old a, old b, viewer) and (seat != viewer or in_a == in_b) {
    differ_only_in_secrets(a, b, viewer)
  }

  a.score(seat, label, in_a) catch _ {}
  b.score(seat, label, in_b) catch _ {}
}

// Another taster may mark different cups and attributes in each, or be refused in one, as long as
// they end with the same cups scored.
pub fn others_marks_keep_them_alike(
  edit a: Tasting,
  edit b: Tasting,
  viewer: Seat,
  seat: Seat,
  in_a: (Str, [TypedMark]),
  in_b: (Str, [TypedMark]),
) fails nothing {
  require seat < a.tasters.size and seat < b.tasters.size and seat != viewer
  claim if differ_only_in_secrets(old a, old b, viewer)
      and a.tasters[seat].scores.keys() == b.tasters[seat].scores.keys() {
    differ_only_in_secrets(a, b, viewer)
  }

  a.mark(seat, in_a.0, in_a.1) catch _ {}
  b.mark(seat, in_b.0, in_b.1) catch _ {}
}

pub fn own_marks_keep_them_alike(
  edit a: Tasting,
  edit b: Tasting,
  viewer: Seat,
  label: Str,
  marks: [TypedMark],
) fails nothing {
  require viewer < a.tasters.size and viewer < b.tasters.size
  claim if differ_only_in_secrets(old a, old b, viewer) { differ_only_in_secrets(a, b, viewer) }

  a.mark(viewer, label, marks) catch _ {}
  b.mark(viewer, label, marks) catch _ {}
}

// Another taster's swap may be refused in just one, or change nothing in just one.
pub fn swaps_keep_them_alike(
  edit a: Tasting,
  edit b: Tasting,
  viewer: Seat,
  seat: Seat,
  first: Str,
  second: Str,
) fails nothing {
  require seat < a.tasters.size and seat < b.tasters.size
  claim if differ_only_in_secrets(old a, old b, viewer) { differ_only_in_secrets(a, b, viewer) }

  a.swap_cups(seat, first, second) catch _ {}
  b.swap_cups(seat, first, second) catch _ {}
}

pub fn forms_keep_them_alike(
  edit a: Tasting,
  edit b: Tasting,
  viewer: Seat,
  typed: [TypedAttribute],
) fails nothing {
  claim if differ_only_in_secrets(old a, old b, viewer) { differ_only_in_secrets(a, b, viewer) }

  a.set_form(typed) catch _ {}
  b.set_form(typed) catch _ {}
}

pub fn remarks_keep_them_alike(
  edit a: Tasting,
  edit b: Tasting,
  viewer: Seat,
  author: Seat,
  mentions: [Label],
  answering: Int?,
) fails nothing {
  require author < a.tasters.size and author < b.tasters.size
  claim if differ_only_in_secrets(old a, old b, viewer) { differ_only_in_secrets(a, b, viewer) }

  spec were_alike = differ_only_in_secrets(a, b, viewer)
  spec id = a.remarks.size
  _ = a.say(author, mentions, answering) catch _ {}
  _ = b.say(author, mentions, answering) catch _ {}
  prove if were_alike { a.remarks.size == b.remarks.size }
  prove if were_alike and id < a.remarks.size { a.remarks[id].samples == b.remarks[id].samples }
}

// A new table's labels are random, so this compares two deals that came out the same.
pub fn seats_keep_them_alike(
  edit a: Tasting,
  edit b: Tasting,
  viewer: Seat,
  table_name: TypedName,
  name: TypedName,
) fails nothing {
  claim if differ_only_in_secrets(old a, old b, viewer) and identical(a.sheets, b.sheets) {
    differ_only_in_secrets(a, b, viewer)
  }

  _ = a.seat(table_name, name) catch _ {}
  _ = b.seat(table_name, name) catch _ {}
}

// ## From the host

// Neither is revealed. They differ at most in the talk, in the marks, and in which cups each taster
// has scored and how, though not in how many.
spec fn differ_only_in_secrets_from_host(a: Tasting, b: Tasting) -> Bool {
  not a.is_revealed
    and not b.is_revealed
    and a.coffees == b.coffees
    and identical(a.form, b.form)
    and identical(a.sheets, b.sheets)
    and a.tasters.size == b.tasters.size
    and every seat, each in a.tasters {
      each.name == b.tasters[seat].name
        and each.sheet == b.tasters[seat].sheet
        and each.scores.size == b.tasters[seat].scores.size
    }
}

pub fn answers_tell_the_host_nothing(a: Tasting, b: Tasting, query: HostQuery) -> Bool
    fails nothing {
  claim if differ_only_in_secrets_from_host(a, b) { result }

  outcome(() => host.answer(a, query)) == outcome(() => host.answer(b, query))
}

pub fn seating_tells_the_host_nothing(
  edit a: Tasting,
  edit b: Tasting,
  table_name: TypedName,
  name: TypedName,
) -> Bool fails nothing {
  claim if differ_only_in_secrets_from_host(old a, old b) { result }

  outcome(() => a.seat(table_name, name)) == outcome(() => b.seat(table_name, name))
}

pub fn replacing_a_key_tells_the_host_nothing(
  a: Tasting,
  b: Tasting,
  table_name: TypedName,
  name: TypedName,
) -> Bool fails nothing {
  claim if differ_only_in_secrets_from_host(a, b) { result }

  outcome(() => a.seat_of(table_name, name)) == outcome(() => b.seat_of(table_name, name))
}

pub fn forms_tell_the_host_nothing(
  edit a: Tasting,
  edit b: Tasting,
  typed: [TypedAttribute],
) -> Bool fails nothing {
  claim if differ_only_in_secrets_from_host(old a, old b) { result }

  outcome(() => a.set_form(typed)) == outcome(() => b.set_form(typed))
}

pub fn revealing_tells_the_host_nothing(edit a: Tasting, edit b: Tasting, anyway: Bool) -> Bool
    fails nothing {
  claim if differ_only_in_secrets_from_host(old a, old b) { result }

  outcome(() => a.reveal_coffees(anyway)) == outcome(() => b.reveal_coffees(anyway))
}
