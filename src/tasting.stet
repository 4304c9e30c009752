// One tasting and its rules. Nothing here waits, and other modules can't write its fields.
import server/store
import ./labels { Sample, Sheet, max_samples }
import ./names { Coffee, Name }
import ./rejection { Rejection }

const max_tasters = 16

pub type Points = Decimal(2)
pub type Score = Points where 0 <= it <= 100

// A taster's position in `Tasting.tasters`.
pub type Seat = Size

pub data Taster {
  name: Name,
  sheet: Size,  // the position of their table's sheet
  scores: Map<Sample, Score> = Map(),
}

pub type Tasting {
  // The coffee in each sample. A coffee that's here twice is a hidden duplicate.
  pub readonly coffees: List<Coffee>,
  pub readonly sheets: List<Sheet> = [],
  pub readonly tasters: List<Taster> = [],
} where coffees.size <= max_samples
  claim every sheet in @sheets { sheet.labels.size == @coffees.size }
  claim every taster in @tasters { taster.sheet < @sheets.size }

pub Tasting is store.Row, Equal

pub fn Tasting.new(take coffees: List<Coffee>) -> Tasting {
  if not (1 <= coffees.size <= max_samples) { fail Rejection.coffees }
  Tasting { coffees }
}

// ## Tables and seats

pub fn Tasting.sheet_of(self, seat: Seat) -> read Sheet { @sheets[@tasters[seat].sheet] }

// Seats a taster, or finds their seat if they have one. A table's first taster gets it its labels.
pub fn Tasting.seat(edit self, table_name: Name, name: Name) -> Seat {
  if @tasters.find_where(taster => taster.name == name) is some(seat) {
    if @sheet_of(seat).table_name != table_name { fail Rejection.seated }
    return seat
  }

  if @tasters.size >= max_tasters { fail Rejection.full }
  sheet = @sheets.find_where(each => each.table_name == table_name) else @sheets.size
  if sheet == @sheets.size { @sheets.push(Sheet.deal(table_name, @coffees.size, @sheets)) }

  @tasters.push(Taster { name, sheet })
  @tasters.size - 1
}

// ## Scores

pub fn Tasting.score(edit self, seat: Seat, label: Str, score: Score) {
  sample = @sheet_of(seat).sample_of(label)
  @tasters[seat].scores[sample] = score
}
