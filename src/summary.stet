// Which coffee did best, and why the tasters disagreed. Only scored cups count.
import ./labels { Sample }
import ./names { Coffee }
import ./rejection { Rejection }
import ./tasting { Points, Score, Tasting }

pub fn lines(tasting: Tasting) -> List<Text> {
  claim succeeds == tasting.is_revealed

  if not tasting.is_revealed { fail Rejection.blind }
  ranks(tasting)
}

// ## The coffees

// A coffee's mean, and each table's, rounded as they're shown.
data Standing { coffee: Coffee, mean: Points, tables: List<Text> }

fn ranks(tasting: Tasting) -> List<Text> {
  ordered = standings(tasting).sorted_by(each => -each.mean.units)
  ordered.map(each => {
    rank = 1 + ordered.count(other => other.mean > each.mean)
    "RANK {rank} {each.mean} ({each.tables.join(", ")}) {each.coffee}"
  })
}

// The coffees that have a score, in the order first poured.
fn standings(tasting: Tasting) -> List<Standing> {
  var found = List<Standing>()
  samples = List.filled_by(tasting.coffees.size, sample => Sample(sample))
  for coffee, cups in samples.group_by(sample => tasting.coffees[sample]) {
    var by_table = List.filled(tasting.sheets.size, List<Score>())
    for taster in tasting.tasters {
      by_table[taster.sheet].extend(cups.filter_map(sample => taster.scores.get(sample)))
    }

    mean = mean_of(by_table.flat_map(scores => scores)) else continue
    tables = List.filled_by(by_table.size, at => {
      "{tasting.sheets[at].table_name} {mean_of(by_table[at])?.text() else "unscored"}"
    })

    found.push(Standing { coffee, mean, tables })
  }

  found
}

fn mean_of(scores: [Score]) -> Points? {
  if scores.is_empty() { none } else { scores.sum().div(scores.size, :half_up) }
}
