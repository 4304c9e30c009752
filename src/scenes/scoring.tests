// Scoring cups without a form, and locking a score.
import tasks
import server/scenarios { set_disk_fault }
import ../protocol { refusal }
import ./clients { Cupper, guji, huila, receive, rejection, send, with_tasting }

with scenarios

test "a taster scores by their own labels, and others learn only how many" {
  with_tasting((ann, bo) => {
    expect send("Ann", "SCORE {ann.labels[guji]} 68") == "OK"
    expect send("Ann", "score {ann.labels[guji].lower_ascii()} 86.5") == "OK"
    expect rejection("Ann", "SCORE {bo.labels[huila]} 80") == "label"
    expect send("Ann", "CUPS").contains("CUP {ann.labels[guji]} 86.50")
    expect send("Bo", "CUPS").count("unscored") == 3

    progress = "OK 2\nTASTER Ann Oslo 1/3\nTASTER Bo Neiva 0/3"
    expect send("Bo", "WHO") == progress and send("hana", "WHO spring") == progress
  })
}

test "a score can be typed in full-width characters, with its point and the space before it" {
  with_tasting((ann, _) => {
    expect send("Ann", "SCORE {ann.labels[guji]}{each(" ", "\u{3000}")}８４．５") == "OK"
    expect send("Ann", "CUPS").contains("CUP {ann.labels[guji]} 84.50")
  })
}

test "a label or an exponent in a score's place scores nothing, and so unlocks nothing" {
  with_tasting((ann, _) => {
    _ = Cupper("Oslo", "Cy")
    _ = send("Ann", "SAY {ann.labels[guji]} is sour")
    for typed in ["1E2", "8e1", "0E5", "８Ｅ１", "8.5e1", "850e-1"] {
      expect send("Cy", "SCORE {ann.labels[guji]} {typed}") == refusal(:score)
    }

    expect send("Cy", "CUPS").contains("CUP {ann.labels[guji]} unscored")
    expect send("Cy", "SCORE {ann.labels[guji]} 85,5")
      == "OK\nREMARK 1 Ann: {ann.labels[guji]} is sour"
  })
}

// ## Races and failures

test "a score that's changed as a remark arrives is either changed first or locked" {
  with_tasting((ann, bo) => {
    expect send("Bo", "SCORE {bo.labels[guji]} 80") == "OK"
    (_, heard) = simulate(
      only: [],
      () => tasks.all(
        () => send("Ann", "SAY {ann.labels[guji]} is a 90"),
        () => send("Bo", "SCORE {bo.labels[guji]} 90"),
      ),
    )

    remark = "REMARK 1 Ann: {bo.labels[guji]} is a 90"
    lines = "{heard}\n{receive("Bo")}".trim_end().lines().map(line => Text(line))
    if send("Bo", "CUPS").contains("{bo.labels[guji]} 90.00") {
      expect lines == ["OK", remark]
    } else {
      expect lines.sorted() == [refusal(:locked), remark]
    }
  })
}

// `simulate` runs this with a crash, a power loss, a full disk or a failed sync at each step.
test "whatever fails, a score that unlocked a remark stays saved and locked" {
  with_tasting((ann, bo) => {
    _ = send("Ann", "SAY {ann.labels[guji]} is jasmine")
    heard = simulate(() => send("Bo", "SCORE {bo.labels[guji]} 85"))

    remarks = bo.history()
    if heard.contains("OK") or heard.contains("jasmine") or not remarks.is_empty() {
      expect remarks == ["REMARK 1 Ann: {bo.labels[guji]} is jasmine"]
      expect send("Bo", "CUPS").contains("{bo.labels[guji]} 85.00")
      expect rejection("Bo", "SCORE {bo.labels[guji]} 90") == "locked"
    } else {
      expect send("Bo", "CUPS").count("unscored") == 3
    }
  })
}

test "a score that can't be saved unlocks nothing" {
  with_tasting((ann, bo) => {
    _ = send("Ann", "SAY {ann.labels[guji]} is jasmine")
    set_disk_fault(:full)
    expect send("Bo", "SCORE {bo.labels[guji]} 85")
      == "ERR down nothing was saved, so try again later"

    set_disk_fault(:ok)
    expect send("Bo", "SCORE {bo.labels[guji]} 84")
      == "OK\nREMARK 1 Ann: {bo.labels[guji]} is jasmine"
  })
}
