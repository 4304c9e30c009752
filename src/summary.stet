// Which coffee did best, and why the tasters disagreed. Only scored cups count.
import ./form { Mark }
import ./labels { Sample, Sheet }
import ./names { Coffee }
import ./rejection { Rejection }
import ./report
import ./tasting { Points, Score, Seat, Taster, Tasting }

// A cup is shown by its labels on the given sheets.
pub fn lines(tasting: Tasting, sheets: [Sheet]) -> List<Text> {
  claim succeeds == tasting.is_revealed

  if not tasting.is_revealed { fail Rejection.blind }
  ranks(tasting) + leans(tasting) + gaps(tasting, sheets)
}

// ## The coffees

// A coffee's mean, and each table's, rounded as they're shown.
data Standing { coffee: Coffee, mean: Points, tables: List<Text> }

fn ranks(tasting: Tasting) -> List<Text> {
  ordered = standings(tasting).sorted_by(each => -each.mean.units)
  ordered.map(each => {
    rank = 1 + ordered.count(other => other.mean > each.mean)
    "RANK {rank} {each.mean} ({each.tables.join(", ")}) {each.coffee}"
  })
}

// The coffees that have a score, in the order first poured.
fn standings(tasting: Tasting) -> List<Standing> {
  var found = List<Standing>()
  samples = List.filled_by(tasting.coffees.size, sample => Sample(sample))
  for coffee, cups in samples.group_by(sample => tasting.coffees[sample]) {
    var by_table = List.filled(tasting.sheets.size, List<Score>())
    for taster in tasting.tasters {
      by_table[taster.sheet].extend(cups.filter_map(sample => taster.scores.get(sample)))
    }

    mean = mean_of(by_table.flat_map(scores => scores)) else continue
    tables = List.filled_by(by_table.size, at => {
      "{tasting.sheets[at].table_name} {mean_of(by_table[at])?.text() else "unscored"}"
    })

    found.push(Standing { coffee, mean, tables })
  }

  found
}

fn mean_of(scores: [Score]) -> Points? {
  if scores.is_empty() { none } else { scores.sum().div(scores.size, :half_up) }
}

// ## The tasters

// A score or a mark for each cup and then each seat, or none where the cup isn't scored.
type Grid = List<List<Points?>>

fn grid_of(tasting: Tasting, figure: fn(Taster, Sample) -> Points?) -> Grid {
  List.filled_by(
    tasting.coffees.size,
    sample => tasting.tasters.map(taster => figure(taster, sample)),
  )
}

fn counted_mark(taster: Taster, sample: Sample, attribute: Size) -> Mark? {
  if taster.scores.has(sample) { taster.cards[sample][attribute] } else { none }
}

fn leans(tasting: Tasting) -> List<Text> {
  scores = grid_of(tasting, (taster, sample) => taster.scores.get(sample))
  attributes = tasting.form?.attributes else []
  marks = List.filled_by(attributes.size, at => {
    grid_of(tasting, (taster, sample) => counted_mark(taster, sample, at))
  })

  var found = List<Text>()
  for seat, taster in tasting.tasters {
    overall = lean(scores, seat) else continue
    parts = List.filled_by(attributes.size, at => {
      part = lean(marks[at], seat) else panic("a scored cup has every mark")
      "{attributes[at].name} {signed(part)}"
    })

    breakdown = if parts.is_empty() { "" } else { " ({parts.join(", ")})" }
    found.push("LEAN {taster.name} {signed(overall)}{breakdown}")
  }

  found
}

// How far a seat is above each cup's mean, on average, or none if they share no cup with anyone.
fn lean(grid: Grid, seat: Seat) -> Points? {
  // The differences so far add up to exactly `excess / divisor`. The divisor is the least common
  // multiple of the cups' numbers of scorers, so with 16 tasters it's at most 720,720.
  var excess: Points = 0, divisor = 1, cups = 0
  for figures in grid {
    own = figures[seat] else continue
    given = figures.filter_map(figure => figure)
    if given.size < 2 { continue }

    scale = given.size / divisor.gcd(given.size)
    divisor *= scale
    excess = excess * scale + (own * given.size - given.sum()) * (divisor / given.size)
    cups += 1
  }

  if cups == 0 { none } else { excess.div(divisor * cups, :half_up) }
}

fn signed(points: Points) -> Text {
  if points < 0 { "{points}" } else { "+{points}" }
}

// ## The cups

// For each cup on which any marks differ, the attribute on which they differ most.
fn gaps(tasting: Tasting, sheets: [Sheet]) -> List<Text> {
  form = tasting.form else return []
  var found = List<Text>()
  for cup in report.ordered_cups(tasting, sheets) {
    // With fewer than two scorers, no marks differ.
    gap_on = List.filled_by(form.attributes.size, at => {
      report.gap_of(tasting.tasters.filter_map(taster => counted_mark(taster, cup.sample, at)))
        else 0
    })

    widest = gap_on.find_max_by(each => each.units) else panic("a form has an attribute")
    if gap_on[widest] == 0 { continue }

    marks = tasting.tasters.filter_map(taster => {
      counted_mark(taster, cup.sample, widest).map(mark => "{taster.name} {mark}")
    })

    subject = "GAP {cup.name} {form.attributes[widest].name}"
    found.push("{subject} {gap_on[widest]} ({marks.join(", ")}) {tasting.coffees[cup.sample]}")
  }

  found
}
