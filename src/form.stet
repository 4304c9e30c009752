// A cupping form: the attributes that each cup is marked on.
import server/store
import ./names { Name, TypedName, key_of }
import ./rejection { Rejection }
import ./tasting { Points, Score }

const max_attributes = 12

// A mark, or a bound on one.
pub type Mark = Points where -100 <= it <= 100

pub data Attribute { name: Name, low: Mark, high: Mark } where low <= high

// An attribute as the host sent it.
pub data TypedAttribute { name: TypedName, low: Points, high: Points }

// One taster's marks on one cup, in the form's order.
pub type Card = List<Mark?>

// A mark as a taster sent it, with the key of its attribute's name.
pub data TypedMark { attribute: Text, points: Points }

pub type Form { pub readonly attributes: List<Attribute> }
  where 1 <= attributes.size <= max_attributes

pub Form is store.Row, Equal

pub fn Form.new(typed: [TypedAttribute]) -> Form {
  if not (1 <= typed.size <= max_attributes) { fail Rejection.form }

  var attributes = List<Attribute>()
  for each in typed {
    if attributes.any(earlier => key_of(earlier.name) == each.name.key) { fail Rejection.form }
    if not (-100 <= each.low <= each.high <= 100) { fail Rejection.form }
    attributes.push(Attribute { name: each.name.spelling(), low: each.low, high: each.high })
  }

  // Any full set of marks then adds up to a Score.
  if attributes.sum(each => each.low) < 0 or attributes.sum(each => each.high) > 100 {
    fail Rejection.form
  }

  Form { attributes }
}

// Whether the host has sent this form again, in any spelling.
pub fn Form.is_same_as(self, typed: [TypedAttribute]) -> Bool {
  @attributes.size == typed.size and every at, each in @attributes {
    key_of(each.name) == typed[at].name.key
      and each.low == typed[at].low
      and each.high == typed[at].high
  }
}

// ## Marks

pub fn Form.blank_card(self) -> Card { List.filled(@attributes.size, none) }

// The card with these marks set or changed.
pub fn Form.marked(self, take card: Card, typed: [TypedMark]) -> Card {
  require card.size == @attributes.size

  var positions = List<Size>()
  for mark in typed {
    at = @attributes.find_where(each => key_of(each.name) == mark.attribute)
      else fail Rejection.attribute
    if positions.has(at) { fail Rejection.attribute }
    positions.push(at)
  }

  for index, mark in typed {
    at = positions[index]
    if not (@attributes[at].low <= mark.points <= @attributes[at].high) { fail Rejection.mark }
    card[at] = mark.points
  }

  card
}

// The cup's score, or none while a mark is missing.
pub fn total(card: Card) -> Score? {
  if card.any(mark => mark is none) { return none }
  Score(card.sum(mark => mark else 0))
}
