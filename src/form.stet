// A cupping form: the attributes that each cup is marked on.
import server/store
import ./names { Name, TypedName, key_of }
import ./rejection { Rejection }
import ./tasting { Points }

const max_attributes = 12

// A mark, or a bound on one.
pub type Mark = Points where -100 <= it <= 100

pub data Attribute { name: Name, low: Mark, high: Mark } where low <= high

// An attribute as the host sent it.
pub data TypedAttribute { name: TypedName, low: Points, high: Points }

pub type Form { pub readonly attributes: List<Attribute> }
  where 1 <= attributes.size <= max_attributes

pub Form is store.Row, Equal

pub fn Form.new(typed: [TypedAttribute]) -> Form {
  if not (1 <= typed.size <= max_attributes) { fail Rejection.form }

  var attributes = List<Attribute>()
  for each in typed {
    if attributes.any(earlier => key_of(earlier.name) == each.name.key) { fail Rejection.form }
    if not (-100 <= each.low <= each.high <= 100) { fail Rejection.form }
    attributes.push(Attribute { name: each.name.spelling(), low: each.low, high: each.high })
  }

  // Any full set of marks then adds up to a Score.
  if attributes.sum(each => each.low) < 0 or attributes.sum(each => each.high) > 100 {
    fail Rejection.form
  }

  Form { attributes }
}

// Whether the host has sent this form again, in any spelling.
pub fn Form.is_same_as(self, typed: [TypedAttribute]) -> Bool {
  @attributes.size == typed.size and every at, each in @attributes {
    key_of(each.name) == typed[at].name.key
      and each.low == typed[at].low
      and each.high == typed[at].high
  }
}
