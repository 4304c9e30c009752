// A cupping form: the attributes that each cup is marked on.
import server/store
import ./names { Name, TypedName, canonical_of }
import ./rejection { Rejection }
import ./tasting { Points, Score }

const max_attributes = 12

// A mark, or a bound on one.
pub type Mark = Points where -100 <= it <= 100

pub data Attribute { name: Name, low: Mark, high: Mark } where low <= high

// An attribute as the host sent it.
pub data TypedAttribute { name: TypedName, low: Points, high: Points }

// One taster's marks on one cup, in the form's order.
pub type Card = List<Mark?>

// A mark as a taster sent it.
pub data TypedMark { attribute: TypedName, points: Points }

pub type Form { pub readonly attributes: List<Attribute> }
  where 1 <= attributes.size <= max_attributes
  // So any full set of marks adds up to a Score.
  claim @attributes.sum(each => each.low.units) >= 0
  claim @attributes.sum(each => each.high.units) <= 100_00

pub Form is store.Row, Equal

pub fn Form.new(typed: [TypedAttribute]) -> Form {
  claim if succeeds and result.is_same_as(typed) returns is_same { is_same }
  claim if succeeds {
    every at, each in result.attributes {
      every earlier in result.attributes[..at] {
        canonical_of(earlier.name) != canonical_of(each.name)
      }
    }
  }

  if not (1 <= typed.size <= max_attributes) { fail Rejection.form }

  var attributes = List<Attribute>()
  for each in typed {
    if attributes.any(earlier => canonical_of(earlier.name) == each.name.canonical) {
      fail Rejection.form
    }

    if not (-100 <= each.low <= each.high <= 100) { fail Rejection.form }
    attributes.push(Attribute { name: each.name.spelling(), low: each.low, high: each.high })
  }

  if attributes.sum(each => each.low) < 0 or attributes.sum(each => each.high) > 100 {
    fail Rejection.form
  }

  Form { attributes }
}

// Whether the host has sent this form again, in any spelling.
pub fn Form.is_same_as(self, typed: [TypedAttribute]) -> Bool {
  @attributes.size == typed.size and every at, each in @attributes {
    canonical_of(each.name) == typed[at].name.canonical
      and each.low == typed[at].low
      and each.high == typed[at].high
  }
}

// ## Marks

// The position of the attribute that a mark is for.
pub fn Form.place_of(self, mark: TypedMark) -> Size? {
  // The code and the other claims both call this, so only this claim would notice a slip in it.
  claim match result {
    some(at) =>
      at < @attributes.size and canonical_of(@attributes[at].name) == mark.attribute.canonical
    none => every each in @attributes { canonical_of(each.name) != mark.attribute.canonical }
  }

  mark.attribute.find_in(@attributes.map(each => each.name))
}

// The card has a place for each attribute, and each mark on it is within its bounds.
pub spec fn Form.fits(self, card: [Mark?]) -> Bool {
  card.size == @attributes.size and every at, each in @attributes {
    if card[at] is some(mark) { each.low <= mark <= each.high }
  }
}

// A full card's score is the sum of its marks, and any other card has no score.
pub spec fn adds_up_to(card: [Mark?], score: Score?) -> Bool {
  match score {
    none => any mark in card { mark is none }
    some(points) => (every mark in card { mark is not none })
      and points.units == card.sum(mark => (mark else 0).units)
  }
}

// Each mark that was sent is on the card under its attribute, and the others are as they were.
pub spec fn Form.records(self, typed: [TypedMark], before: [Mark?], after: [Mark?]) -> Bool {
  before.size == @attributes.size
    and after.size == @attributes.size
    and (every mark in typed { @place_of(mark) is some(at) and after[at] == mark.points })
    and every at in 0..@attributes.size {
      after[at] == before[at] or any mark in typed { @place_of(mark) == at }
    }
}

// Each mark is for a different attribute on the form, and is within its bounds.
pub spec fn Form.allows(self, typed: [TypedMark]) -> Bool {
  every index, mark in typed {
    (every earlier in typed[..index] { @place_of(earlier) != @place_of(mark) })
      and @place_of(mark) is some(at)
      and @attributes[at].low <= mark.points <= @attributes[at].high
  }
}

// The card already has each of these marks.
pub spec fn Form.repeats(self, typed: [TypedMark], card: [Mark?]) -> Bool {
  card.size == @attributes.size and every mark in typed {
    if @place_of(mark) is some(at) { card[at] == mark.points }
  }
}

pub fn Form.blank_card(self) -> Card { List.filled(@attributes.size, none) }

// The card with these marks set or changed.
pub fn Form.marked(self, take card: Card, typed: [TypedMark]) -> Card {
  require card.size == @attributes.size
  claim if succeeds and @fits(old card) { @fits(result) }

  // So a cup that's been scored stays scored.
  claim if succeeds {
    every at, mark in old card { mark is none or result[at] is not none }
  }

  claim if succeeds { @records(typed, old card, result) }
  claim if @allows(typed) { succeeds }
  claim if succeeds and @repeats(typed, old card) { result == old card }

  var positions = List<Size>()
  for index, mark in typed {
    invariant positions.size == index and every done, at in positions {
      at < @attributes.size and @place_of(typed[done]) == at and not positions[..done].has(at)
    }

    at = @place_of(mark) else fail Rejection.attribute
    if positions.has(at) { fail Rejection.attribute }
    positions.push(at)
  }

  for index, mark in typed {
    invariant every done in 0..index { card[positions[done]] == typed[done].points }
    invariant every at in 0..card.size { card[at] == (old card)[at] or positions[..index].has(at) }

    at = positions[index]
    if not (@attributes[at].low <= mark.points <= @attributes[at].high) { fail Rejection.mark }
    card[at] = mark.points
  }

  card
}

// The cup's score, or none while a mark is missing.
pub fn Form.total(self, card: Card) -> Score? {
  proved require @fits(card)
  claim never panics
  claim adds_up_to(card, result)

  if card.any(mark => mark is none) { return none }
  proof sum_is_within_bounds(@attributes, card)
  Score(card.sum(mark => mark else 0))
}

proof fn sum_is_within_bounds(attributes: [Attribute], card: [Mark?]) {
  require card.size == attributes.size
    and every at, each in attributes { card[at] is some(mark) and each.low <= mark <= each.high }

  claim attributes.sum(each => each.low.units)
    <= card.sum(mark => (mark else 0).units)
    <= attributes.sum(each => each.high.units)
  decreases card.size

  if card.size > 0 {
    sum_is_within_bounds(attributes[..card.size - 1], card[..card.size - 1])
  }
}
