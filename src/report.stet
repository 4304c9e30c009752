// What hosts and tasters can both learn about a tasting.
import ./labels { Sample, Sheet }
import ./names { Coffee }
import ./rejection { Rejection }
import ./tasting { Points, Score, Tasting }

// Scores that are at least this far apart count as a disagreement.
const disagreement: Points = 2

pub fn attributes(tasting: Tasting) -> List<Text> {
  form = tasting.form else return []
  form.attributes.map(each => "ATTRIBUTE {each.name} {each.low} {each.high}")
}

// Says how many cups each taster has scored, but not which or how.
pub fn progress(tasting: Tasting) -> List<Text> {
  tasting.tasters.map(taster => {
    table_name = tasting.sheets[taster.sheet].table_name
    "TASTER {taster.name} {table_name} {taster.scores.size}/{tasting.coffees.size}"
  })
}

// Scores that would be equal if everyone agreed, each with whose it is or which cup's.
data Comparison { subject: Text, scores: List<(Text, Score?)>, coffee: Coffee }

// Compares the tasters on each cup, and then each taster with themselves on each duplicate. A cup
// is shown by its labels on the given sheets.
pub fn results(tasting: Tasting, sheets: [Sheet]) -> List<Text> {
  claim succeeds == tasting.is_revealed

  if not tasting.is_revealed { fail Rejection.blind }
  duplicates =
    compare_duplicates(tasting, served_cups(sheets)).sorted_by(each => each.widest_first())
  ordered_cups(tasting, sheets).map(cup => compare_tasters(tasting, cup).line())
    + duplicates.map(each => each.line())
}

pub data Cup { sample: Sample, name: Text }

fn served_cups(sheets: [Sheet]) -> List<Cup> {
  sheets[0].serving_order()
    .map(sample => Cup { sample, name: sheets.map(sheet => sheet.labels[sample]).join("/") })
}

// The cups as the results list them.
pub fn ordered_cups(tasting: Tasting, sheets: [Sheet]) -> List<Cup> {
  served_cups(sheets).sorted_by(cup => compare_tasters(tasting, cup).widest_first())
}

fn compare_tasters(tasting: Tasting, cup: Cup) -> Comparison {
  Comparison {
    subject: "CUP {cup.name}",
    scores: tasting.tasters.map(taster => (taster.name[..], taster.scores.get(cup.sample))),
    coffee: tasting.coffees[cup.sample],
  }
}

fn compare_duplicates(tasting: Tasting, cups: [Cup]) -> List<Comparison> {
  var comparisons = List<Comparison>()
  for coffee, twins in cups.group_by(cup => tasting.coffees[cup.sample]) {
    if twins.size < 2 { continue }
    for taster in tasting.tasters {
      scores = twins.map(cup => (cup.name, taster.scores.get(cup.sample)))
      comparisons.push(Comparison { subject: "DUPLICATE {taster.name}", scores, coffee })
    }
  }

  comparisons
}

// What to sort by.
fn Comparison.widest_first(self) -> (Bool, Int) { (@gap() is none, -(@gap() else 0).units) }

fn Comparison.gap(self) -> Points? { gap_of(@scores.filter_map(((_, score)) => score)) }

// From the lowest of these scores or marks to the highest, or none if there are fewer than two.
pub fn gap_of(take given: List<Points>) -> Points? {
  given.sort()
  if given.size < 2 { none } else { given[given.size - 1] - given[0] }
}

fn Comparison.line(self) -> Text {
  verdict = match @gap() {
    none => "not compared"
    some(gap) if gap >= disagreement => "disagreed by {gap}"
    some(gap) => "agreed within {gap}"
  }

  scores = @scores.map(((name, score)) => "{name} {score?.text() else "unscored"}")
  "{@subject} {verdict} ({scores.join(", ")}) {@coffee}"
}
