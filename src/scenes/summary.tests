// The summary. Its rounding is tested in src/summary.tests.
import server/scenarios
import ../tasting { Score }
import ./clients { Cupper, receive, rejection, send, usual_form, with_poured, with_tasting }

with scenarios

// Seats a taster, who gives these scores to the cups in the order that they were poured.
fn score_as(table_name: Str, name: Str, scores: [Score?]) {
  cupper = Cupper(table_name, name)
  for cup, score in scores {
    if score is some(given) {
      expect send(name, "SCORE {cupper.labels[cup]} {given}") == "OK"
    }
  }
}

fn revealed_summary() -> Text {
  expect send("hana", "REVEAL spring anyway") == "OK"
  send("hana", "SUMMARY spring")
}

test "after the reveal, a taster gets the summary in their own labels" {
  with_tasting(form: usual_form, (ann, bo) => {
    for cup, marks in ["41 42 0", "44 44 0", "42 42 0"] { ann.mark_all(cup, marks) }
    for cup, marks in ["42 43 0", "44 45.5 -4", "42 42 0"] { bo.mark_all(cup, marks) }
    expect rejection("Ann", "SUMMARY") == "blind" and rejection("hana", "SUMMARY spring") == "blind"

    expect send("hana", "REVEAL spring") == "OK"
    expect receive("Ann").lines()[1]
      == "CUP {ann.labels[1]} disagreed by 2.50 (Ann 88.00, Bo 85.50) Guji"
    expect send("Ann", "SUMMARY") == """
      OK 6
      RANK 1 86.75 (Oslo 88.00, Neiva 85.50) Guji
      RANK 2 84.00 (Oslo 83.50, Neiva 84.50) Huila
      LEAN Ann +0.08 (Aroma -0.17, Acidity -0.42, defects +0.67)
      LEAN Bo -0.08 (Aroma +0.17, Acidity +0.42, defects -0.67)
      GAP {ann.labels[1]} defects 4.00 (Ann 0.00, Bo -4.00) Guji
      GAP {ann.labels[0]} Aroma 1.00 (Ann 41.00, Bo 42.00) Huila
      """
  })
}

test "a partly marked cup counts for nothing in the summary" {
  with_tasting(form: usual_form, (ann, bo) => {
    ann.mark_all(0, "41 42 0")
    ann.mark_all(1, "44 44 0")
    bo.mark_all(1, "45 43 0")
    expect send("Bo", "MARK {bo.labels[0]} aroma 50 acidity 50") == "OK"
    expect send("hana", "REVEAL spring anyway") == "OK" and receive("Bo").starts_with("REVEALED")
    expect rejection("Bo", "MARK {bo.labels[0]} defects 0") == "revealed"
    expect send("Bo", "MARK {bo.labels[0]} aroma 50") == "OK"
    expect send("hana", "SUMMARY spring") == """
      OK 5
      RANK 1 88.00 (Oslo 88.00, Neiva 88.00) Guji
      RANK 2 83.00 (Oslo 83.00, Neiva unscored) Huila
      LEAN Ann +0.00 (Aroma -0.50, Acidity +0.50, defects +0.00)
      LEAN Bo +0.00 (Aroma +0.50, Acidity -0.50, defects +0.00)
      GAP {ann.labels[1]}/{bo.labels[1]} Aroma 1.00 (Ann 44.00, Bo 45.00) Guji
      """
  })
}

test "with no form there's still a summary, and coffees whose means show the same share a rank" {
  with_poured(["Nyeri", "Guji", "Huila", "Yunnan"], () => {
    score_as("Oslo", "Ann", [84, 84.13, 80])
    score_as("Neiva", "Bo", [84.25, none, 83])
    score_as("Oslo", "Cy", [none, none, 80])
    score_as("Oslo", "Di", [])
    expect revealed_summary() == """
      OK 6
      RANK 1 84.13 (Oslo 84.00, Neiva 84.25) Nyeri
      RANK 1 84.13 (Oslo 84.13, Neiva unscored) Guji
      RANK 3 81.00 (Oslo 80.00, Neiva 83.00) Huila
      LEAN Ann -0.56
      LEAN Bo +1.06
      LEAN Cy -1.00
      """
  })
}

test "gaps come in the report's order, and list only those who scored the cup" {
  with_tasting(form: usual_form, (ann, bo) => {
    cy = Cupper("Oslo", "Cy")
    for cup, marks in ["35 45 0", "42 42 0"] { ann.mark_all(cup, marks) }
    for cup, marks in ["45 35 0", "42 42 -1", "42 42 0"] { cy.mark_all(cup, marks) }
    bo.mark_all(1, "42 42 0")
    expect send("Bo", "MARK {bo.labels[0]} defects -20\nMARK {bo.labels[2]} aroma 30") == "OK\nOK"
    expect revealed_summary().lines().filter(line => line.starts_with("GAP ")) == [
      "GAP {ann.labels[1]}/{bo.labels[1]} defects 1.00 (Ann 0.00, Bo 0.00, Cy -1.00) Guji",
      "GAP {ann.labels[0]}/{bo.labels[0]} Aroma 10.00 (Ann 35.00, Cy 45.00) Huila",
    ]
  })
}

test "the summary of a tasting with no scores is empty" {
  with_tasting(form: usual_form, (_, _) => {
    expect revealed_summary() == "OK 0"
    expect rejection("hana", "SUMMARY") == "usage"
      and rejection("hana", "SUMMARY fall") == "missing"
  })
}
