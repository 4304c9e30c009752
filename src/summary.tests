// These tests ask the real main for summaries.
import server/scenarios
import ./clients { Cupper, pour, receive, rejection, send, with_server, with_usual_form }

with scenarios

// Seats a taster, who gives these scores to the cups in the order that they were poured.
fn score_as(table_name: Str, name: Str, scores: [Score?]) {
  cupper = Cupper(table_name, name)
  for cup, score in scores {
    if score is some(given) {
      expect send(name, "SCORE {cupper.labels[cup]} {given}") == "OK"
    }
  }
}

fn revealed_summary() -> Text {
  expect send("hana", "REVEAL spring anyway") == "OK"
  send("hana", "SUMMARY spring")
}

test "after the reveal, a taster gets the summary in their own labels" {
  with_usual_form((ann, bo) => {
    for cup, marks in ["41 42 0", "44 44 0", "42 42 0"] { ann.mark_all(cup, marks) }
    for cup, marks in ["42 43 0", "44 45.5 -4", "42 42 0"] { bo.mark_all(cup, marks) }
    expect rejection("Ann", "SUMMARY") == "blind" and rejection("hana", "SUMMARY spring") == "blind"

    expect send("hana", "REVEAL spring") == "OK"
    expect receive("Ann").lines()[1]
      == "CUP {ann.labels[1]} disagreed by 2.50 (Ann 88.00, Bo 85.50) Guji"
    expect send("Ann", "SUMMARY") == """
      OK 2
      RANK 1 86.75 (Oslo 88.00, Neiva 85.50) Guji
      RANK 2 84.00 (Oslo 83.50, Neiva 84.50) Huila
      """
  })
}

test "a partly marked cup counts for nothing in the summary" {
  with_usual_form((ann, bo) => {
    ann.mark_all(0, "41 42 0")
    ann.mark_all(1, "44 44 0")
    bo.mark_all(1, "45 43 0")
    expect send("Bo", "MARK {bo.labels[0]} aroma 50 acidity 50") == "OK"
    expect revealed_summary() == """
      OK 2
      RANK 1 88.00 (Oslo 88.00, Neiva 88.00) Guji
      RANK 2 83.00 (Oslo 83.00, Neiva unscored) Huila
      """
  })
}

test "with no form there's still a summary, and coffees whose means show the same share a rank" {
  with_server(() => {
    pour("spring", ["Nyeri", "Guji", "Huila", "Yunnan"])
    score_as("Oslo", "Ann", [84, 84.13, 80])
    score_as("Neiva", "Bo", [84.25, none, 83])
    score_as("Oslo", "Cy", [none, none, 80])
    score_as("Oslo", "Di", [])
    expect revealed_summary() == """
      OK 3
      RANK 1 84.13 (Oslo 84.00, Neiva 84.25) Nyeri
      RANK 1 84.13 (Oslo 84.13, Neiva unscored) Guji
      RANK 3 81.00 (Oslo 80.00, Neiva 83.00) Huila
      """
  })
}

test "the summary of a tasting with no scores is empty" {
  with_usual_form((_, _) => {
    expect revealed_summary() == "OK 0"
    expect rejection("hana", "SUMMARY") == "usage"
      and rejection("hana", "SUMMARY fall") == "missing"
  })
}
