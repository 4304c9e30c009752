// The reveal, and the report that follows it.
import tasks
import server/scenarios
import ../protocol { refusal }
import ./clients {
  guji, host_again, huila, huila_twin, invite_again, labels_of, last_words, receive, rejection,
  send, two_coffees, with_poured, with_tasting,
}

with scenarios

test "once every cup is scored, the host can reveal, and each taster sees it in their own labels" {
  with_tasting((ann, bo) => {
    [first, second] = labels_of("Neiva", "Huila") else panic("Huila was poured twice")
    _ = send(
      "Ann",
      "SCORE {ann.labels[guji]} 88\nSCORE {ann.labels[huila]} 83\nSCORE {ann.labels[huila_twin]} 83",
    )
    _ = send("Bo", "SCORE {bo.labels[guji]} 82\nSCORE {first} 84")
    expect rejection("hana", "REVEAL spring") == "unfinished"
    expect send("Bo", "SCORE {second} 80") == "OK"
    expect rejection("Ann", "REPORT") == "blind" and rejection("hana", "REPORT spring") == "blind"
    expect rejection("Ann", "REVEAL spring") == "unknown"

    expect send("hana", "REVEAL spring") == "OK"
    report = """
      CUP {bo.labels[guji]} disagreed by 6.00 (Ann 88.00, Bo 82.00) Guji
      CUP {second} disagreed by 3.00 (Ann 83.00, Bo 80.00) Huila
      CUP {first} agreed within 1.00 (Ann 83.00, Bo 84.00) Huila
      DUPLICATE Bo disagreed by 4.00 ({first} 84.00, {second} 80.00) Huila
      DUPLICATE Ann agreed within 0.00 ({first} 83.00, {second} 83.00) Huila
      """
    expect receive("Ann").starts_with("REVEALED 5\nCUP {ann.labels[guji]} disagreed by 6.00")
    expect send("hana", "REPORT spring")
      .starts_with("OK 5\nCUP {ann.labels[guji]}/{bo.labels[guji]} disagreed")
    expect receive("Bo") == "REVEALED 5\n{report}" and send("Bo", "REPORT") == "OK 5\n{report}"
  })
}

test "an early reveal ends the scoring and releases nothing, but the talk goes on" {
  with_tasting((ann, bo) => {
    _ = send(
      "Ann",
      "SCORE {ann.labels[guji]} 88\nSCORE {ann.labels[huila]} 83\nSAY {ann.labels[guji]} is jasmine",
    )
    expect send("hana", "REVEAL spring anyway") == "OK"
    expect receive("Ann").starts_with("REVEALED") and not receive("Bo").contains("jasmine")

    expect send("hana", "REVEAL spring") == "OK" and receive("Ann") == ""
    expect rejection("Bo", "SCORE {bo.labels[guji]} 88") == "revealed"
    expect rejection("Ann", "SCORE {ann.labels[huila]} 90") == "revealed"
    expect rejection("hana", "SEAT spring Oslo Cy") == "revealed"
    expect send("Bo", "SAY Sorry!") == "OK\nREMARK 1 Bo: Sorry!"
    expect send("Bo", "SAY So {bo.labels[guji]} was Guji")
      == "OK you won't hear it, since you never scored {bo.labels[guji]}"
    expect send("phone", "JOIN {invite_again("Neiva", "Bo")}")
      .starts_with("OK taster Bo Neiva\nREMARK 1 Bo: Sorry!\nREVEALED 5\n")
  })
}

test "only the word anyway, after the tasting's name, reveals early" {
  with_tasting(two_coffees, (ann, _) => {
    for words in ["please", "again", "anyway now"] {
      expect rejection("hana", "REVEAL spring {words}") == "usage"
    }

    expect rejection("hana", "REVEAL anyway") == "missing"
    expect rejection("hana", "REPORT spring") == "blind"
    expect send("Ann", "SCORE {ann.labels[guji]} 84") == "OK"

    expect send("hana", "reveal SPRING ANYWAY") == "OK"
    cups = [
      "CUP {ann.labels[huila]} not compared (Ann unscored, Bo unscored) Huila",
      "CUP {ann.labels[guji]} not compared (Ann 84.00, Bo unscored) Guji",
    ]
    expect receive("Ann") == "REVEALED 2\n{cups.sorted().join("\n")}"
  })
}

test "a taster who comes back after the reveal gets the results, if their count of remarks is good" {
  with_tasting(two_coffees, (_, bo) => {
    _ = send("Ann", "SAY one\nSAY two")
    expect send("hana", "REVEAL spring anyway") == "OK"
    cups = [
      "CUP {bo.labels[huila]} not compared (Ann unscored, Bo unscored) Huila",
      "CUP {bo.labels[guji]} not compared (Ann unscored, Bo unscored) Guji",
    ]
    expect send("phone", "JOIN {bo.key} 2")
      == "OK taster Bo Neiva\nREVEALED 2\n{cups.sorted().join("\n")}"

    for (count, reason) in [("3", "number"), ("two", "unknown"), ("-1", "unknown")] {
      expect last_words("tablet {count}", "JOIN {bo.key} {count}\n").starts_with("ERR {reason} ")
    }
  })
}

test "a tasting with nobody in it can't be revealed" {
  with_poured(["Huila"], () => {
    expect rejection("hana", "REVEAL spring anyway") == "empty"
    expect rejection("hana", "REPORT spring") == "blind"
  })
}

// ## Races and failures

test "a score that races with the reveal is refused, or is in the report" {
  with_tasting((_, bo) => {
    (_, reply) = simulate(
      only: [],
      () => tasks.all(
        () => send("hana", "REVEAL spring anyway"),
        () => send("Bo", "SCORE {bo.labels[guji]} 90"),
      ),
    )
    was_refused = reply.contains("ERR revealed")
    expect send("hana", "REPORT spring").contains("Bo 90.00") == not was_refused
    expect receive("Ann").contains("Bo 90.00") == not was_refused
  })
}

test "whatever fails, once anyone has seen the reveal, scoring is over" {
  with_tasting((_, bo) => {
    (reply, heard) = simulate(() => (send("hana", "REVEAL spring anyway"), receive("Bo")))

    host_again()
    _ = bo.rejoin()
    is_over = send("Bo", "REPORT").starts_with("OK")
    expect is_over or (reply != "OK" and heard == "")
    expect send("Bo", "SCORE {bo.labels[guji]} 90")
      == if is_over { refusal(:revealed) } else { "OK" }
  })
}
