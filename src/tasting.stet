// One tasting and its rules. Nothing here waits, and other modules can't write its fields.
import server/store
import ./form { Card, Form, TypedAttribute, TypedMark, adds_up_to }
import ./labels { Label, Sample, Sheet, max_samples }
import ./names { Coffee, Name, TypedName, differs_from_again, are_different_names, canonical_of }
import ./rejection { Rejection }

const max_tasters = 16
const max_remarks = 2_000

pub type Points = Decimal(2)
pub type Score = Points where 0 <= it <= 100

// A taster's position in `Tasting.tasters`.
pub type Seat = Size

// A remark's position in `Tasting.remarks`. Tasters never see it, since the gaps between the ones
// that they receive would show what's being withheld.
pub type RemarkId = Size

// A remark's words are stored apart, as a Wording, because a Tasting is saved whole.
pub data Remark {
  author: Seat,
  samples: List<Sample>,  // one for each label in it, in order
  question: RemarkId?,    // what it replies to
}

pub data Taster {
  name: Name,
  sheet: Size,  // the position of their table's sheet
  scores: Map<Sample, Score> = Map(),
  inbox: List<RemarkId> = [],  // All that they may be sent, in order. Other remarks are waiting.
  cards: Map<Sample, Card> = Map(),  // With a form, each full one's total is in `scores`.
}

// The store also tests the claims on these fields whenever it saves or loads a tasting. That takes
// time by the square of the number of remarks, so measure before raising `max_remarks`.
pub type Tasting {
  // The coffee in each sample. A coffee that's here twice is a hidden duplicate.
  pub readonly coffees: List<Coffee>,
  pub readonly sheets: List<Sheet> = [],
  pub readonly tasters: List<Taster> = [],
  pub readonly remarks: List<Remark> = [],
  pub readonly is_revealed: Bool = false,
  pub readonly form: Form? = none,
} where coffees.size <= max_samples and tasters.size <= max_tasters and remarks.size <= max_remarks
  claim every sheet in @sheets { sheet.labels.size == @coffees.size }
  claim every taster in @tasters { taster.sheet < @sheets.size }
  claim every remark in @remarks {
    remark.author < @tasters.size and every sample in remark.samples { sample < @coffees.size }
  }
  claim questions_are_older(@remarks)
  claim every taster in @tasters { scores_only_by_marks(taster, @form) }
  claim every taster in @tasters { has_scored_all_heard(taster, @remarks) }
  claim every taster in @tasters { hears_questions_first(taster, @remarks) }
  claim every taster in @tasters { hears_nothing_twice(taster) }
  claim every taster in @tasters { waits_only_with_cause(taster, @remarks) }
  claim every pub method {
    keeps_history(old self, self) and keeps_final_scores(old self, self)
  }
  claim every pub method { adds_only_new_names(old self, self) }
  claim every pub method { adds_nothing_called_again(old self, self) }
  claim every pub method except [score, mark, swap_cups] { gives_no_scores(old self, self) }
  claim every pub method except [set_form] { identical(@form, old @form) }
  claim every pub method except [reveal_coffees] { @is_revealed == old @is_revealed }

pub Tasting is store.Row, Equal

pub fn Tasting.new(take coffees: List<Coffee>) -> Tasting {
  if not (1 <= coffees.size <= max_samples) { fail Rejection.coffees }
  Tasting { coffees }
}

// ## What always holds

// Nobody receives a remark naming a cup that they haven't scored.
spec fn has_scored_all_heard(taster: Taster, remarks: [Remark]) -> Bool {
  every id in taster.inbox {
    id < remarks.size and every sample in remarks[id].samples { taster.scores.has(sample) }
  }
}

// A reply never arrives before its question.
spec fn hears_questions_first(taster: Taster, remarks: [Remark]) -> Bool {
  every at, id in taster.inbox {
    if id < remarks.size and remarks[id].question is some(question) {
      taster.inbox[..at].has(question)
    }
  }
}

spec fn hears_nothing_twice(taster: Taster) -> Bool {
  every at, id in taster.inbox { not taster.inbox[..at].has(id) }
}

// A remark waits only for one of its cups, or for its question.
spec fn waits_only_with_cause(taster: Taster, remarks: [Remark]) -> Bool {
  every id, remark in remarks {
    taster.inbox.has(id)
      or (any sample in remark.samples { not taster.scores.has(sample) })
      or (remark.question is some(question) and not taster.inbox.has(question))
  }
}

// With a form, a score is the sum of a full set of marks within their bounds. A cup that's only
// partly marked has none, so by `has_scored_all_heard` its taster receives no remark about it.
spec fn scores_only_by_marks(taster: Taster, form: Form?) -> Bool {
  present = form else return taster.cards.is_empty()
  every sample in 0..max_samples {
    match taster.cards.get(sample) {
      none => not taster.scores.has(sample)
      some(card) => present.fits(card) and adds_up_to(card, taster.scores.get(sample))
    }
  }
}

spec fn is_sound(taster: Taster, remarks: [Remark]) -> Bool {
  has_scored_all_heard(taster, remarks)
    and hears_questions_first(taster, remarks)
    and hears_nothing_twice(taster)
}

spec fn questions_are_older(remarks: [Remark]) -> Bool {
  every id, remark in remarks {
    if remark.question is some(question) { question < id }
  }
}

// Labels, seats, remarks and inboxes are only ever added to, so none of them changes its meaning.
// Nor does a mark, since the form is fixed once anyone is seated.
pub spec fn keeps_history(before: Tasting, after: Tasting) -> Bool {
  after.coffees == before.coffees
    and (after.is_revealed or not before.is_revealed)
    and (before.tasters.is_empty() or identical(after.form, before.form))
    and begins_with(after.sheets, before.sheets)
    and begins_with(after.remarks, before.remarks)
    and before.tasters.size <= after.tasters.size
    and every seat, taster in before.tasters {
      after.tasters[seat].name == taster.name
        and after.tasters[seat].sheet == taster.sheet
        and begins_with(after.tasters[seat].inbox, taster.inbox)
    }
}

// A score can't be changed once it has unlocked a remark, and none can after the reveal. Nor can
// any of its marks.
pub spec fn keeps_final_scores(before: Tasting, after: Tasting) -> Bool {
  before.tasters.size <= after.tasters.size and every seat, taster in before.tasters {
    every sample: Sample {
      if before.is_revealed or has_heard_of(taster, sample, before.remarks) {
        after.tasters[seat].scores.get(sample) == taster.scores.get(sample)
          and after.tasters[seat].cards.get(sample) == taster.cards.get(sample)
      }
    }
  }
}

// A new taster's or table's name isn't another spelling of an earlier one's.
pub spec fn adds_only_new_names(before: Tasting, after: Tasting) -> Bool {
  (every at in before.tasters.size..after.tasters.size {
    every other in after.tasters[..at] { are_different_names(other.name, after.tasters[at].name) }
  })
    and every at in before.sheets.size..after.sheets.size {
      every other in after.sheets[..at] {
        are_different_names(other.table_name, after.sheets[at].table_name)
      }
    }
}

// This is only about new tasters and tables, since an earlier build may have saved some so named.
pub spec fn adds_nothing_called_again(before: Tasting, after: Tasting) -> Bool {
  (every at in before.tasters.size..after.tasters.size {
    differs_from_again(after.tasters[at].name)
  })
    and every at in before.sheets.size..after.sheets.size {
      differs_from_again(after.sheets[at].table_name)
    }
}

spec fn gives_no_scores(before: Tasting, after: Tasting) -> Bool {
  every seat, taster in after.tasters {
    if seat < before.tasters.size {
      identical(taster.scores, before.tasters[seat].scores)
        and identical(taster.cards, before.tasters[seat].cards)
    } else {
      taster.scores.is_empty() and taster.cards.is_empty()
    }
  }
}

// At the table with this sheet, these labels are on the cups of these samples.
pub spec fn means(sheet: Sheet, mentions: [Label], samples: [Sample]) -> Bool {
  mentions.size == samples.size and every at, sample in samples {
    sample < sheet.labels.size and sheet.labels[sample] == mentions[at]
  }
}

// This position in the inbox holds this question, or there's neither.
pub spec fn refers_to(inbox: [RemarkId], position: Int?, question: RemarkId?) -> Bool {
  match position {
    none => question is none
    some(at) => question is not none and inbox.get(at) == question
  }
}

spec fn has_heard_of(taster: Taster, sample: Sample, remarks: [Remark]) -> Bool {
  any id in taster.inbox { id < remarks.size and remarks[id].samples.has(sample) }
}

spec fn begins_with<T: Exact>(items: [T], start: [T]) -> Bool {
  start.size <= items.size and every at, item in start { identical(items[at], item) }
}

// The inbox once the first `count` remarks have had their turn. It can't depend on any points.
spec fn caught_up(
  inbox: [RemarkId],
  scored: [Sample],
  remarks: [Remark],
  count: Int,
) -> [RemarkId] {
  id = RemarkId.of(count - 1) else return inbox
  remark = remarks.get(id) else return inbox
  so_far = caught_up(inbox, scored, remarks, count - 1)
  if not so_far.has(id) and is_unlocked(remark, so_far, scored) { so_far + [id] } else { so_far }
}

spec fn is_unlocked(remark: Remark, inbox: [RemarkId], scored: [Sample]) -> Bool {
  (every sample in remark.samples { scored.has(sample) })
    and (if remark.question is some(question) { inbox.has(question) })
}

// So a score that's only changed releases nothing.
proof fn nothing_to_catch_up(taster: Taster, remarks: [Remark], count: Int) {
  require waits_only_with_cause(taster, remarks)
  claim caught_up(taster.inbox, taster.scores.keys(), remarks, count) == taster.inbox
  decreases max(count, 0)

  if count > 0 { nothing_to_catch_up(taster, remarks, count - 1) }
}

// No remark is lost: whoever has scored all the cups that anyone named has every remark.
pub proof fn scoring_everything_unlocks_everything(tasting: Tasting, seat: Seat, id: RemarkId) {
  require seat < tasting.tasters.size and id < tasting.remarks.size
  require every remark in tasting.remarks {
    every sample in remark.samples { tasting.tasters[seat].scores.has(sample) }
  }

  claim tasting.tasters[seat].inbox.has(id)
  decreases id

  if tasting.remarks[id].question is some(question) {
    scoring_everything_unlocks_everything(tasting, seat, question)
  }
}

// ## The form

pub fn Tasting.set_form(edit self, typed: [TypedAttribute]) {
  if @tasters.is_empty() {
    @form = Form(typed)
    return
  }

  // A client that lost the reply can send the same form again.
  form = @form else fail Rejection.started
  if not form.is_same_as(typed) { fail Rejection.started }
}

// ## Tables and seats

pub fn Tasting.sheet_of(self, seat: Seat) -> read Sheet {
  require seat < @tasters.size
  claim never panics

  // The code and the other claims both call this, so only this claim would notice a slip in it.
  claim identical(result, @sheets[@tasters[seat].sheet])

  @sheets[@tasters[seat].sheet]
}

// The position of the table's sheet.
pub fn Tasting.find_table(self, name: TypedName) -> Size? {
  name.find_in(@sheets.map(sheet => sheet.table_name))
}

fn Tasting.find_taster(self, name: TypedName) -> Seat? {
  name.find_in(@tasters.map(taster => taster.name))
}

pub fn Tasting.seat_of(self, table_name: TypedName, name: TypedName) -> Seat {
  claim if succeeds {
    result < @tasters.size
      and canonical_of(@tasters[result].name) == name.canonical
      and canonical_of(@sheet_of(result).table_name) == table_name.canonical
  }

  seat = @find_taster(name) else fail Rejection.missing
  if @find_table(table_name) != @tasters[seat].sheet { fail Rejection.seated }
  seat
}

// Seats a new taster. A table's first taster gets it its labels.
pub fn Tasting.seat(edit self, table_name: TypedName, name: TypedName) -> Seat {
  require not table_name.is_again() and not name.is_again()
  claim if fails { identical(self, old self) }
  claim if succeeds {
    result == old @tasters.size
      and result < @tasters.size
      and canonical_of(@tasters[result].name) == name.canonical
      and canonical_of(@sheet_of(result).table_name) == table_name.canonical
  }

  // A speaker's name is shown beside their remarks.
  claim every taster in @tasters[old @tasters.size..] { not labels.has_label(taster.name) }

  // A new table has none of another's labels.
  claim every at in old @sheets.size..@sheets.size {
    every other in @sheets[..at] {
      every label in @sheets[at].labels { not other.labels.has(label) }
    }
  }

  sheet = @find_table(table_name) else @sheets.size
  if @find_taster(name) is some(seat) {
    if @tasters[seat].sheet != sheet { fail Rejection.seated }
    fail Rejection.taken
  }

  if @is_revealed { fail Rejection.revealed }
  if @tasters.size >= max_tasters { fail Rejection.full }
  var taster = Taster { name: name.spelling(), sheet }
  if sheet == @sheets.size {
    @sheets.push(Sheet.deal(table_name.spelling(), @coffees.size, @sheets))
  }

  taster.catch_up(@remarks)
  @tasters.push(taster)
  @tasters.size - 1
}

// ## Final cups

// Refuses a change to a cup whose score and marks are final. A command that would change nothing
// doesn't ask, so that a client that lost the reply can send it again.
fn Taster.check_not_final(self, sample: Sample, remarks: [Remark], is_revealed: Bool) {
  if is_revealed { fail Rejection.revealed }
  if @is_locked(sample, remarks) { fail Rejection.locked }
}

// A score is locked once its remark is in the inbox, even if the taster isn't connected. The relay
// can't know which of the lines that it sent were read.
fn Taster.is_locked(self, sample: Sample, remarks: [Remark]) -> Bool {
  @inbox.any(id => remarks[id].samples.has(sample))
}

// ## Scores

pub fn Tasting.score(edit self, seat: Seat, label: Str, score: Score) {
  require seat < @tasters.size

  // With no form, any cup on the taster's table can be scored, and scored again until that's final.
  claim every sample, each in (old self).sheet_of(seat).labels {
    if each == label {
      if succeeds {
        @tasters[seat].scores.get(sample) == score
      } else {
        @form is not none
          or old @is_revealed
          or has_heard_of(old @tasters[seat], sample, old @remarks)
      }
    } else {
      @tasters[seat].scores.get(sample) == old @tasters[seat].scores.get(sample)
    }
  }

  claim @tasters.size == old @tasters.size
  claim every other, taster in old @tasters { other == seat or identical(@tasters[other], taster) }

  // What it releases depends on which cups are scored, and never on the points.
  claim @tasters[seat].inbox
    == caught_up(old @tasters[seat].inbox, @tasters[seat].scores.keys(), @remarks, @remarks.size)
  spec scored = (old @tasters)[seat].scores.keys()
  claim if @sheet_of(seat).cup_labeled(label) is some(sample)
      and @form is none
      and not @is_revealed
      and not scored.has(sample) {
    @tasters[seat].scores.keys() == scored + [sample]
  } else {
    @tasters[seat].scores.keys() == scored
  }

  proof nothing_to_catch_up(@tasters[seat], @remarks, @remarks.size)
  if @form is not none { fail Rejection.method }
  sample = @sheet_of(seat).sample_of(label)
  edit taster = @tasters[seat]
  if taster.scores.get(sample) == score { return }
  taster.check_not_final(sample, @remarks, @is_revealed)
  taster.scores[sample] = score
  taster.catch_up(@remarks)
}

// ## Marks

pub fn Taster.card(self, sample: Sample, form: Form) -> Card {
  // The code and the other claims both call this, so only this claim would notice a slip in it.
  claim match @cards.get(sample) {
    some(card) => result == card
    none => result.size == form.attributes.size and every mark in result { mark is none }
  }

  @cards.get(sample) else form.blank_card()
}

// Sets or changes some of a cup's marks. Its last missing mark scores it.
pub fn Tasting.mark(edit self, seat: Seat, label: Str, marks: [TypedMark]) {
  require seat < @tasters.size

  // Good marks can be given and changed until the score is final, and can always be sent again.
  claim every sample, each in (old self).sheet_of(seat).labels {
    if each == label and @form is some(form) and form.allows(marks) {
      spec taster = old @tasters[seat]
      spec is_final = old @is_revealed or has_heard_of(taster, sample, old @remarks)
      succeeds or (is_final and not form.repeats(marks, taster.card(sample, form)))
    }
  }

  // It's all or nothing, and only these marks on this taster's cup change.
  claim if fails { identical(self, old self) }
  claim if succeeds { has_marked(old self, self, seat, label, marks) }
  claim @tasters.size == old @tasters.size
  claim every other, taster in old @tasters { other == seat or identical(@tasters[other], taster) }

  // What it releases depends on which cups are scored, and never on the marks.
  claim @tasters[seat].inbox
    == caught_up(old @tasters[seat].inbox, @tasters[seat].scores.keys(), @remarks, @remarks.size)

  proof nothing_to_catch_up(@tasters[seat], @remarks, @remarks.size)
  form = @form else fail Rejection.method
  sample = @sheet_of(seat).sample_of(label)
  edit taster = @tasters[seat]
  before = taster.card(sample, form)
  card = form.marked(before, marks)

  // This compares the marks and not their totals, since each mark is final when the score is.
  if card == before { return }
  taster.check_not_final(sample, @remarks, @is_revealed)
  taster.cards[sample] = card
  if form.total(card) is some(score) {
    taster.scores[sample] = score
    taster.catch_up(@remarks)
  }
}

// The marks are on this seat's cup with this label, and every other mark is as it was.
pub spec fn has_marked(
  before: Tasting,
  after: Tasting,
  seat: Seat,
  label: Str,
  marks: [TypedMark],
) -> Bool {
  before.form is some(form)
    and after.tasters.size == before.tasters.size
    and every at, taster in before.tasters {
      every sample, each in before.sheet_of(at).labels {
        if at == seat and each == label {
          form.records(marks, taster.card(sample, form), after.tasters[at].card(sample, form))
        } else {
          after.tasters[at].cards.get(sample) == taster.cards.get(sample)
        }
      }
    }
}

// ## Swaps

// Exchanges what a taster has entered for the cups with these labels, and what's missing too.
pub fn Tasting.swap_cups(edit self, seat: Seat, first: Str, second: Str) {
  require seat < @tasters.size

  // Any two of the taster's cups can be swapped, unless that would change what's final.
  spec was = old @tasters[seat]
  spec sheet = (old self).sheet_of(seat)
  claim if sheet.cup_labeled(first) is some(one) and sheet.cup_labeled(second) is some(other) {
    succeeds
      == (entries_on(was, one) == entries_on(was, other)
        or not (old @is_revealed
          or has_heard_of(was, one, old @remarks)
          or has_heard_of(was, other, old @remarks)))
  } else {
    fails Rejection.label
  }

  // It's all or nothing, and only this taster's two cups change.
  claim if fails { identical(self, old self) }
  claim if succeeds { has_swapped(old self, self, seat, first, second) }
  claim @tasters.size == old @tasters.size
  claim every other, taster in old @tasters { other == seat or identical(@tasters[other], taster) }

  // Nothing is lost or invented: the taster ends with the scores and the cards that they began
  // with.
  claim is_permutation(@tasters[seat].scores.values(), was.scores.values())
  claim is_permutation(@tasters[seat].cards.values(), was.cards.values())

  // What it releases depends on which cups are scored, and never on the points.
  claim @tasters[seat].inbox
    == caught_up(was.inbox, @tasters[seat].scores.keys(), @remarks, @remarks.size)
  claim if succeeds
      and sheet.cup_labeled(first) is some(one)
      and sheet.cup_labeled(second) is some(other) {
    @tasters[seat].scores.keys() == exchanged_keys(was.scores.keys(), one, other)
  }

  proof nothing_to_catch_up(@tasters[seat], @remarks, @remarks.size)
  one = @sheet_of(seat).sample_of(first)
  other = @sheet_of(seat).sample_of(second)
  edit taster = @tasters[seat]
  if taster.has_same_entries(one, other) { return }
  taster.check_not_final(one, @remarks, @is_revealed)
  taster.check_not_final(other, @remarks, @is_revealed)
  prove not has_heard_of(was, one, @remarks) and not has_heard_of(was, other, @remarks)
  exchange(edit taster.scores, one, other)
  exchange(edit taster.cards, one, other)
  proof swapping_keeps_sums(was, taster, one, other, @form)
  taster.catch_up(@remarks)
}

fn Taster.has_same_entries(self, one: Sample, other: Sample) -> Bool {
  @scores.get(one) == @scores.get(other) and @cards.get(one) == @cards.get(other)
}

// If both have an entry, the keys keep their order, just as when the entries are equal and the swap
// is skipped. So that order doesn't depend on any points, which secrecy.stet relies on.
fn exchange<T: Copy>(edit entries: Map<Sample, T>, one: Sample, other: Sample) {
  claim identical(entries.get(one), (old entries).get(other))
  claim identical(entries.get(other), (old entries).get(one))
  claim every sample: Sample {
    sample == one or sample == other or identical(entries.get(sample), (old entries).get(sample))
  }

  claim is_permutation(entries.values(), (old entries).values())
  claim entries.keys() == exchanged_keys((old entries).keys(), one, other)

  match (entries.get(one), entries.get(other)) {
    (some(from_one), some(from_other)) => {
      entries[one] = from_other
      entries[other] = from_one
    }
    (some(entry), none) => {
      entries.swap_remove(one)
      entries[other] = entry
    }
    (none, some(entry)) => {
      entries.swap_remove(other)
      entries[one] = entry
    }
    (none, none) => {}
  }
}

// ## What the claims about swaps mean, and why they hold

// Each of this seat's two cups has the score and the marks that the other had, or lacks them as the
// other did. Every other cup's are as they were, and so are everyone else's.
pub spec fn has_swapped(
  before: Tasting,
  after: Tasting,
  seat: Seat,
  first: Str,
  second: Str,
) -> Bool {
  opaque  // The proof of `swaps_keep_them_alike` takes minutes if it looks inside this early.

  seat < before.tasters.size
    and before.sheet_of(seat).cup_labeled(first) is some(one)
    and before.sheet_of(seat).cup_labeled(second) is some(other)
    and after.tasters.size == before.tasters.size
    and every at, taster in before.tasters {
      every sample: Sample {
        if at == seat and sample == one {
          entries_on(after.tasters[at], sample) == entries_on(taster, other)
        } else if at == seat and sample == other {
          entries_on(after.tasters[at], sample) == entries_on(taster, one)
        } else {
          entries_on(after.tasters[at], sample) == entries_on(taster, sample)
        }
      }
    }
}

spec fn entries_on(taster: Taster, sample: Sample) -> (Score?, Card?) {
  (taster.scores.get(sample), taster.cards.get(sample))
}

// A Map fills a removed key's place with its last key, and adds a new one at the end.
spec fn exchanged_keys(keys: [Sample], one: Sample, other: Sample) -> [Sample] {
  if keys.has(one) == keys.has(other) { return keys }
  (from, to) = if keys.has(one) { (one, other) } else { (other, one) }
  keys[..keys.size - 1].map(key => if key == from { keys[keys.size - 1] } else { key }) + [to]
}

// Each score moves with its marks, so it's still their sum.
proof fn swapping_keeps_sums(
  before: Taster,
  after: Taster,
  one: Sample,
  other: Sample,
  form: Form?,
) {
  require scores_only_by_marks(before, form) and after.cards.size == before.cards.size
  require every sample: Sample {
    spec source = if sample == one { other } else if sample == other { one } else { sample }
    identical(after.scores.get(sample), before.scores.get(source))
      and identical(after.cards.get(sample), before.cards.get(source))
  }

  claim scores_only_by_marks(after, form)

  if form is some(present) {
    prove every sample: Sample {
      match before.cards.get(sample) {
        none => not before.scores.has(sample)
        some(card) => present.fits(card) and adds_up_to(card, before.scores.get(sample))
      }
    }
  }
}

// ## Remarks

// Adds a remark that has these labels of the speaker's. The speaker is a listener like any other.
// A reply gives its question's position in the speaker's inbox.
pub fn Tasting.say(edit self, author: Seat, mentions: [Label], answering: Int?) -> RemarkId {
  require author < @tasters.size

  // It's refused only for lack of room, a label that isn't the speaker's, or an unknown question.
  claim if old @remarks.size >= max_remarks {
    fails Rejection.full
  } else if any label in mentions { not (old self).sheet_of(author).labels.has(label) } {
    fails Rejection.label
  } else if answering is some(position) and not (0 <= position < old @tasters[author].inbox.size) {
    fails Rejection.number
  } else {
    succeeds
  }

  // The remark is about the samples that the speaker meant, and answers what they answered.
  claim if succeeds {
    result == old @remarks.size
      and @remarks.size == result + 1
      and @remarks[result].author == author
      and means(@sheet_of(author), mentions, @remarks[result].samples)
      and refers_to(old @tasters[author].inbox, answering, @remarks[result].question)
  }

  claim if fails { identical(self, old self) }
  claim @tasters.size == old @tasters.size and identical(@sheets, old @sheets)

  // It goes at once to those who needn't wait for it.
  claim if succeeds {
    every seat, taster in old @tasters {
      @tasters[seat].inbox
        == if is_unlocked(@remarks[result], taster.inbox, taster.scores.keys()) {
          taster.inbox + [result]
        } else {
          taster.inbox
        }
    }
  }

  if @remarks.size >= max_remarks { fail Rejection.full }
  samples = mentions.map(label => @sheet_of(author).sample_of(label))
  question =
    answering.map(position => @tasters[author].inbox.get(position) else fail Rejection.number)
  remark = Remark { author, samples, question }
  id = @remarks.size
  for edit taster in @tasters {
    if taster.is_ready_for(remark) { taster.inbox.push(id) }
  }

  @remarks.push(remark)
  id
}

fn Taster.is_ready_for(self, remark: Remark) -> Bool {
  if remark.question is some(question) and not @inbox.has(question) { return false }
  remark.samples.all(sample => @scores.has(sample))
}

// Releases the waiting remarks that the taster is now ready for, oldest first. One pass is enough,
// since a question is older than its replies.
fn Taster.catch_up(edit self, remarks: [Remark]) {
  proved require questions_are_older(remarks) and is_sound(self, remarks)
  claim is_sound(self, remarks) and waits_only_with_cause(self, remarks)
  claim identical(self, Taster { ..old self, inbox: @inbox })
  claim begins_with(@inbox, old @inbox)
  claim @inbox == caught_up(old @inbox, @scores.keys(), remarks, remarks.size)

  for id, remark in remarks {
    if not @inbox.has(id) and @is_ready_for(remark) { @inbox.push(id) }
  }
}

// A remark as one listener gets it. Only this module can make one.
pub type Delivery {
  pub readonly id: RemarkId,
  pub readonly author: Name,
  pub readonly mentions: List<Label>,
  pub readonly answering: Size?,  // its question's position in the listener's inbox
}

pub fn Tasting.delivery(self, listener: Seat, position: Size) -> Delivery {
  require listener < @tasters.size and position < @tasters[listener].inbox.size
  claim never panics
  claim result.id == @tasters[listener].inbox[position]

  // The labels mean the remark's samples at the listener's table, and the question came earlier.
  claim means(@sheet_of(listener), result.mentions, @remarks[result.id].samples)
  claim refers_to(
    @tasters[listener].inbox[..position],
    result.answering,
    @remarks[result.id].question,
  )

  // Whichever cup the listener picks up for one of these labels, they have scored it.
  claim every sample, label in @sheet_of(listener).labels {
    if result.mentions.has(label) { @tasters[listener].scores.has(sample) }
  }

  inbox = @tasters[listener].inbox
  id = inbox[position]
  remark = @remarks[id]
  Delivery {
    id,
    author: @tasters[remark.author].name,
    mentions: remark.samples.map(sample => @sheet_of(listener).labels[sample]),
    answering: remark.question.map(
      question => inbox.find(question) else panic("a question arrives first")
    ),
  }
}

// ## The reveal

// Ends the scoring. It releases no remarks, so one about a cup that was never scored stays unheard.
pub fn Tasting.reveal_coffees(edit self, even_if_unfinished: Bool) {
  if @is_revealed { return }
  if @tasters.is_empty() { fail Rejection.empty }
  is_finished = @tasters.all(taster => taster.scores.size == @coffees.size)
  if not is_finished and not even_if_unfinished { fail Rejection.unfinished }
  @is_revealed = true
}
