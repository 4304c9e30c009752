// Each taster's scores are in the order of the coffees, and they all sit at one table.
fn report_of(coffees: List<Coffee>, cards: [(Str, List<Score?>)]) -> List<Text> {
  var revealed = Tasting(coffees)
  for (name, scores) in cards {
    seat = revealed.seat(names.read_new_name("oslo"), names.read_new_name(name))
    for sample, score in scores {
      label = copy revealed.sheets[0].labels[sample]
      if score is some(given) { revealed.score(seat, label, given) }
    }
  }

  revealed.reveal_coffees(even_if_unfinished: true)

  // The dealt labels are random, so show the cups by ones that aren't.
  numbered = List.filled_by(coffees.size, sample => labels.Label("0A{sample}"))
  results(revealed, [Sheet("test", numbered)])
}

test "the widest disagreements come first, between tasters and then on duplicates" {
  report = report_of(
    ["Huila", "Guji", "Huila"],
    [("ann", [83, 88, 83.25]), ("bo", [84.99, 86, 79]), ("cy", [84, 87, 82])],
  )
  expect report == [
    "CUP 0A2 disagreed by 4.25 (ann 83.25, bo 79.00, cy 82.00) Huila",
    "CUP 0A1 disagreed by 2.00 (ann 88.00, bo 86.00, cy 87.00) Guji",
    "CUP 0A0 agreed within 1.99 (ann 83.00, bo 84.99, cy 84.00) Huila",
    "DUPLICATE bo disagreed by 5.99 (0A0 84.99, 0A2 79.00) Huila",
    "DUPLICATE cy disagreed by 2.00 (0A0 84.00, 0A2 82.00) Huila",
    "DUPLICATE ann agreed within 0.25 (0A0 83.00, 0A2 83.25) Huila",
  ]
}

test "a missing score is neither a zero nor an agreement" {
  report =
    report_of(["Huila", "Huila", "Huila"], [("ann", [0, none, 100]), ("bo", [none, none, 100])])
  expect report == [
    "CUP 0A2 agreed within 0.00 (ann 100.00, bo 100.00) Huila",
    "CUP 0A0 not compared (ann 0.00, bo unscored) Huila",
    "CUP 0A1 not compared (ann unscored, bo unscored) Huila",
    "DUPLICATE ann disagreed by 100.00 (0A0 0.00, 0A1 unscored, 0A2 100.00) Huila",
    "DUPLICATE bo not compared (0A0 unscored, 0A1 unscored, 0A2 100.00) Huila",
  ]
}
