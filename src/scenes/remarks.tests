// Saying remarks and replies, and when and how each listener gets them.
import tasks
import server/scenarios { close }
import ../protocol { refusal }
import ./clients { Cupper, guji, huila, receive, rejection, send, two_coffees, with_tasting }

with scenarios

test "a remark waits for the listener's score, arrives in their labels, and locks the score" {
  with_tasting((ann, bo) => {
    expect send("Ann", "SCORE {ann.labels[guji]} 88") == "OK"
    expect send("Ann", "SAY {ann.labels[guji]} is all jasmine")
      == "OK\nREMARK 1 Ann: {ann.labels[guji]} is all jasmine"
    expect send("Ann", "SAY Is your water hot?") == "OK\nREMARK 2 Ann: Is your water hot?"
    expect receive("Bo") == "REMARK 1 Ann: Is your water hot?"

    expect send("Bo", "SCORE {bo.labels[huila]} 82") == "OK"
    expect send("Bo", "SCORE {bo.labels[guji]} 85")
      == "OK\nREMARK 2 Ann: {bo.labels[guji]} is all jasmine"
    expect rejection("Bo", "SCORE {bo.labels[guji]} 88") == "locked"
  })
}

test "a neighbor's remark waits too, and so does the speaker's own" {
  with_tasting((ann, _) => {
    _ = Cupper("Oslo", "Cy")
    expect send("Ann", "SAY {ann.labels[guji]} {ann.labels[guji]}!")
      == "OK you'll hear it once you score {ann.labels[guji]}"
    expect receive("Cy") == ""
    expect send("Cy", "SCORE {ann.labels[guji]} 85")
      == "OK\nREMARK 1 Ann: {ann.labels[guji]} {ann.labels[guji]}!"
    expect receive("Ann") == "" and receive("hana") == ""
  })
}

test "a remark that can't be translated safely reaches nobody" {
  with_tasting((ann, bo) => {
    expect rejection("Ann", "SAY {bo.labels[guji]} is flat") == "label"
    expect rejection("Ann", "SAY cup{ann.labels[guji]} is flat") == "unclear"
    expect rejection("Ann", "SAY hello\rREMARK 9 Cy: flat") == "text"
    expect rejection("Ann", "SAY {"x".repeat(5_000)}") == "long"
    expect rejection("Ann", "SAY ") == "usage"
    expect receive("Bo") == ""
  })
}

test "a remark has at most 1,000 bytes, however few characters that is" {
  with_tasting(two_coffees, (_, _) => {
    longest = "\u{e9}".repeat(500)
    remark = "REMARK 1 Ann: {longest}"
    expect send("Ann", "SAY {longest}") == "OK\n{remark}" and receive("Bo") == remark
    expect send("Ann", "SAY {longest}a") == refusal(:long) and receive("Bo") == ""
  })
}

// ## Replies

test "a reply waits behind its question, and gives the listener's number for it" {
  with_tasting((ann, bo) => {
    cy = Cupper("Addis", "Cy")
    _ = send("Ann", "SCORE {ann.labels[guji]} 88\nSAY Is {ann.labels[guji]} washed?\nSAY Back soon")
    expect send("Bo", "SCORE {bo.labels[guji]} 85")
      == "REMARK 1 Ann: Back soon\nOK\nREMARK 2 Ann: Is {bo.labels[guji]} washed?"
    expect send("Bo", "REPLY 2 No, natural") == "OK\nREMARK 3 Bo re 2: No, natural"
    expect receive("Ann") == "REMARK 3 Bo re 1: No, natural"

    expect receive("Cy") == "REMARK 1 Ann: Back soon"
    expect send("Cy", "SCORE {cy.labels[guji]} 86")
      == "OK\nREMARK 2 Ann: Is {cy.labels[guji]} washed?\nREMARK 3 Bo re 2: No, natural"
  })
}

test "nobody can reply to a remark that they haven't received" {
  with_tasting((ann, _) => {
    _ = send("Ann", "SAY Is {ann.labels[guji]} washed?")
    expect rejection("Bo", "REPLY {each("0", "1", "-1", "one", "99999999999999999999")} yes")
      == "number"
  })
}

// ## Listeners who are away

test "a taster who comes back gets the remarks that they missed" {
  with_tasting((_, bo) => {
    _ = send("Ann", "SAY one")
    close("Bo")
    _ = send("Ann", "SAY two")
    expect send("Bo", "JOIN {bo.key} 1") == "OK taster Bo Neiva\nREMARK 2 Ann: two"
    expect send("phone", "JOIN {bo.key}")
      == "OK taster Bo Neiva\nREMARK 1 Ann: one\nREMARK 2 Ann: two"
    expect rejection("tablet", "JOIN {bo.key} 3") == "number"
  })
}

test "a taster who stops reading holds up nobody, and misses nothing" {
  with_tasting((_, _) => {
    text = "x".repeat(1_000)
    for number in 1..=100 {
      expect send("Ann", "SAY {text}") == "OK\nREMARK {number} Ann: {text}"
    }

    expect receive("Bo").lines().size == 100
  })
}

// ## Races and failures

test "tasters who all score and talk at once each get every remark once" {
  with_tasting((ann, bo) => {
    cuppers = [ann, bo, Cupper("Addis", "Cy")]
    heard = simulate(only: [], () => tasks.map(cuppers, cupper => {
      send(cupper.name, "SAY {cupper.labels[guji]} first\nSCORE {cupper.labels[guji]} 85")
    }))

    for at, cupper in cuppers {
      all_heard = "{heard[at]}\n{receive(cupper.name)}"
      expect all_heard.count("REMARK") == 3
      for speaker in cuppers {
        expect all_heard.count(" {speaker.name}: {cupper.labels[guji]} first") == 1
      }
    }
  })
}

test "whatever fails, a remark that was confirmed or delivered is kept" {
  with_tasting((_, bo) => {
    (reply, heard) = simulate(() => (send("Ann", "SAY hello"), receive("Bo")))

    remarks = bo.history()
    was_seen = reply.starts_with("OK") or heard != ""
    expect remarks == ["REMARK 1 Ann: hello"] or (remarks.is_empty() and not was_seen)
  })
}
