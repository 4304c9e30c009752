// One tasting and its rules. Nothing here waits, and other modules can't write its fields.
import server/store
import ./names { Coffee }
import ./rejection { Rejection }

pub const max_samples = 32

pub type Tasting {
  // The coffee in each sample. A coffee that's here twice is a hidden duplicate.
  pub readonly coffees: List<Coffee>,
} where coffees.size <= max_samples

pub Tasting is store.Row, Equal

pub fn Tasting.new(take coffees: List<Coffee>) -> Tasting {
  if not (1 <= coffees.size <= max_samples) { fail Rejection.coffees }
  Tasting { coffees }
}
