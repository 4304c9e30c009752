// These tests run the real main on a simulated network, disk and clock.
import tasks
import server/scenarios {
  checkpoint, close, send_sigterm, set_disk_fault, stored_rows, wait, write_bytes,
}
import ./scenes/clients {
  Cupper, guji, host_again, huila, huila_twin, invite, invite_again, labels_of, pour, receive,
  rejection, restart, send, sign_in, token_of, with_poured, with_server, with_tasting,
}
import ./protocol

with scenarios

// ## Hosts and connections

test "each host has their own tastings, which outlast a power failure" {
  with_poured(["Huila", "Guji"], () => {
    expect rejection("hana", "pour Spring Nyeri") == "exists"

    restart()
    expect send("hana", "LIST") == "OK 1\nTASTING spring"
    expect send("ivo", "HOST {token_of("ivo")}\nLIST") == "OK host ivo\nOK 0"
    expect send("ivo", "POUR spring Nyeri") == "OK 1\nCOFFEE 1 Nyeri"
  })
}

test "a tasting has at most 32 samples, and a host at most 100 tastings" {
  with_server(() => {
    expect rejection("hana", "POUR big Huila{"|Guji".repeat(32)}") == "coffees"
    expect send("hana", "POUR big Huila{"|Guji".repeat(31)}")
      == "OK 2\nCOFFEE 1 Huila\nCOFFEE 31 Guji"
    for number in 2..=100 { pour("round-{number}", ["Huila"]) }
    expect rejection("hana", "POUR round-101 Huila") == "full"
  })
}

test "a bad sign-in closes the connection, and the lines after it aren't run" {
  with_server(() => {
    reply =
      write_bytes("stranger", "{each("HOST guess", "JOIN guess", "HOST", "LIST", "")}\nLIST\n", 1s)
    expect reply.bytes().utf8_lossy().lines().size == 1 and reply.bytes().starts_with("ERR ")
    expect reply.is_closed()
  })
}

test "after signing in, a slip doesn't end the connection" {
  with_server(() => {
    expect rejection("hana", "LSIT") == "unknown"
    expect rejection("hana", "LIST all") == "usage"
    expect rejection("hana", "POUR spring {"x".repeat(5_000)}") == "long"
    expect send("hana", "\nLIST") == "OK 0"
  })
}

test "a shutdown doesn't wait for an idle client" {
  with_server(() => {
    since = checkpoint()
    send_sigterm()
    expect since.exit_codes() == [0]
    expect checkpoint().at - since.at < 1000
  })
}

// ## Seats

test "a host can't reach another's tasting" {
  with_tasting((_, _) => {
    sign_in("ivo", host: "ivo")
    expect rejection(
      "ivo",
      each("SHEET spring Oslo", "SEAT spring Oslo ivo", "SEAT spring Oslo Ann again"),
    ) == "missing"
  })
}

// ## Scores

test "a taster scores by their own labels, and others learn only how many" {
  with_tasting((ann, bo) => {
    expect send("Ann", "SCORE {ann.labels[guji]} 68") == "OK"
    expect send("Ann", "score {ann.labels[guji].lower_ascii()} 86.5") == "OK"
    expect rejection("Ann", "SCORE {bo.labels[huila]} 80") == "label"
    expect send("Ann", "CUPS").contains("CUP {ann.labels[guji]} 86.50")
    expect send("Bo", "CUPS").count("unscored") == 3

    progress = "OK 2\nTASTER Ann Oslo 1/3\nTASTER Bo Neiva 0/3"
    expect send("Bo", "WHO") == progress and send("hana", "WHO spring") == progress
  })
}

test "a score can be typed in full-width characters, with its point and the space before it" {
  with_tasting((ann, _) => {
    expect send("Ann", "SCORE {ann.labels[guji]}{each(" ", "\u{3000}")}８４．５") == "OK"
    expect send("Ann", "CUPS").contains("CUP {ann.labels[guji]} 84.50")
  })
}

test "a label or an exponent in a score's place scores nothing, and so unlocks nothing" {
  with_tasting((ann, _) => {
    _ = Cupper("Oslo", "Cy")
    _ = send("Ann", "SAY {ann.labels[guji]} is sour")
    for typed in ["1E2", "8e1", "0E5", "８Ｅ１", "8.5e1", "850e-1"] {
      expect send("Cy", "SCORE {ann.labels[guji]} {typed}") == protocol.refusal(:score)
    }

    expect send("Cy", "CUPS").contains("CUP {ann.labels[guji]} unscored")
    expect send("Cy", "SCORE {ann.labels[guji]} 85,5")
      == "OK\nREMARK 1 Ann: {ann.labels[guji]} is sour"
  })
}

// ## Remarks

test "a remark waits for the listener's score, arrives in their labels, and locks the score" {
  with_tasting((ann, bo) => {
    expect send("Ann", "SCORE {ann.labels[guji]} 88") == "OK"
    expect send("Ann", "SAY {ann.labels[guji]} is all jasmine")
      == "OK\nREMARK 1 Ann: {ann.labels[guji]} is all jasmine"
    expect send("Ann", "SAY Is your water hot?") == "OK\nREMARK 2 Ann: Is your water hot?"
    expect receive("Bo") == "REMARK 1 Ann: Is your water hot?"

    expect send("Bo", "SCORE {bo.labels[huila]} 82") == "OK"
    expect send("Bo", "SCORE {bo.labels[guji]} 85")
      == "OK\nREMARK 2 Ann: {bo.labels[guji]} is all jasmine"
    expect rejection("Bo", "SCORE {bo.labels[guji]} 88") == "locked"
  })
}

test "a neighbor's remark waits too, and so does the speaker's own" {
  with_tasting((ann, _) => {
    _ = Cupper("Oslo", "Cy")
    expect send("Ann", "SAY {ann.labels[guji]} {ann.labels[guji]}!")
      == "OK you'll hear it once you score {ann.labels[guji]}"
    expect receive("Cy") == ""
    expect send("Cy", "SCORE {ann.labels[guji]} 85")
      == "OK\nREMARK 1 Ann: {ann.labels[guji]} {ann.labels[guji]}!"
    expect receive("Ann") == "" and receive("hana") == ""
  })
}

test "a remark that can't be translated safely reaches nobody" {
  with_tasting((ann, bo) => {
    expect rejection("Ann", "SAY {bo.labels[guji]} is flat") == "label"
    expect rejection("Ann", "SAY cup{ann.labels[guji]} is flat") == "unclear"
    expect rejection("Ann", "SAY hello\rREMARK 9 Cy: flat") == "text"
    expect rejection("Ann", "SAY {"x".repeat(5_000)}") == "long"
    expect rejection("Ann", "SAY ") == "usage"
    expect receive("Bo") == ""
  })
}

test "a taster who comes back gets the remarks that they missed" {
  with_tasting((_, bo) => {
    _ = send("Ann", "SAY one")
    close("Bo")
    _ = send("Ann", "SAY two")
    expect send("Bo", "JOIN {bo.key} 1") == "OK taster Bo Neiva\nREMARK 2 Ann: two"
    expect send("phone", "JOIN {bo.key}")
      == "OK taster Bo Neiva\nREMARK 1 Ann: one\nREMARK 2 Ann: two"
    expect rejection("tablet", "JOIN {bo.key} 3") == "number"
  })
}

test "a taster who stops reading holds up nobody, and misses nothing" {
  with_tasting((_, _) => {
    text = "x".repeat(1_000)
    for number in 1..=100 {
      expect send("Ann", "SAY {text}") == "OK\nREMARK {number} Ann: {text}"
    }

    expect receive("Bo").lines().size == 100
  })
}

test "a taster can listen in silence for hours" {
  with_tasting((_, _) => {
    wait(3h)
    _ = send("Ann", "SAY still there?")
    expect receive("Bo") == "REMARK 1 Ann: still there?"
  })
}

// ## Replies

test "a reply waits behind its question, and gives the listener's number for it" {
  with_tasting((ann, bo) => {
    cy = Cupper("Addis", "Cy")
    _ = send("Ann", "SCORE {ann.labels[guji]} 88\nSAY Is {ann.labels[guji]} washed?\nSAY Back soon")
    expect send("Bo", "SCORE {bo.labels[guji]} 85")
      == "REMARK 1 Ann: Back soon\nOK\nREMARK 2 Ann: Is {bo.labels[guji]} washed?"
    expect send("Bo", "REPLY 2 No, natural") == "OK\nREMARK 3 Bo re 2: No, natural"
    expect receive("Ann") == "REMARK 3 Bo re 1: No, natural"

    expect receive("Cy") == "REMARK 1 Ann: Back soon"
    expect send("Cy", "SCORE {cy.labels[guji]} 86")
      == "OK\nREMARK 2 Ann: Is {cy.labels[guji]} washed?\nREMARK 3 Bo re 2: No, natural"
  })
}

test "nobody can reply to a remark that they haven't received" {
  with_tasting((ann, _) => {
    _ = send("Ann", "SAY Is {ann.labels[guji]} washed?")
    expect rejection("Bo", "REPLY {each("0", "1", "-1", "one", "99999999999999999999")} yes")
      == "number"
  })
}

// ## The reveal

test "once every cup is scored, the host can reveal, and each taster sees it in their own labels" {
  with_tasting((ann, bo) => {
    [first, second] = labels_of("Neiva", "Huila") else panic("Huila was poured twice")
    _ = send(
      "Ann",
      "SCORE {ann.labels[guji]} 88\nSCORE {ann.labels[huila]} 83\nSCORE {ann.labels[huila_twin]} 83",
    )
    _ = send("Bo", "SCORE {bo.labels[guji]} 82\nSCORE {first} 84")
    expect rejection("hana", "REVEAL spring") == "unfinished"
    expect send("Bo", "SCORE {second} 80") == "OK"
    expect rejection("Ann", "REPORT") == "blind" and rejection("hana", "REPORT spring") == "blind"
    expect rejection("Ann", "REVEAL spring") == "unknown"

    expect send("hana", "REVEAL spring") == "OK"
    report = """
      CUP {bo.labels[guji]} disagreed by 6.00 (Ann 88.00, Bo 82.00) Guji
      CUP {second} disagreed by 3.00 (Ann 83.00, Bo 80.00) Huila
      CUP {first} agreed within 1.00 (Ann 83.00, Bo 84.00) Huila
      DUPLICATE Bo disagreed by 4.00 ({first} 84.00, {second} 80.00) Huila
      DUPLICATE Ann agreed within 0.00 ({first} 83.00, {second} 83.00) Huila
      """
    expect receive("Ann").starts_with("REVEALED 5\nCUP {ann.labels[guji]} disagreed by 6.00")
    expect send("hana", "REPORT spring")
      .starts_with("OK 5\nCUP {ann.labels[guji]}/{bo.labels[guji]} disagreed")
    expect receive("Bo") == "REVEALED 5\n{report}" and send("Bo", "REPORT") == "OK 5\n{report}"
  })
}

test "an early reveal ends the scoring and releases nothing, but the talk goes on" {
  with_tasting((ann, bo) => {
    _ = send(
      "Ann",
      "SCORE {ann.labels[guji]} 88\nSCORE {ann.labels[huila]} 83\nSAY {ann.labels[guji]} is jasmine",
    )
    expect send("hana", "REVEAL spring anyway") == "OK"
    expect receive("Ann").starts_with("REVEALED") and not receive("Bo").contains("jasmine")

    expect send("hana", "REVEAL spring") == "OK" and receive("Ann") == ""
    expect rejection("Bo", "SCORE {bo.labels[guji]} 88") == "revealed"
    expect rejection("Ann", "SCORE {ann.labels[huila]} 90") == "revealed"
    expect rejection("hana", "SEAT spring Oslo Cy") == "revealed"
    expect send("Bo", "SAY Sorry!") == "OK\nREMARK 1 Bo: Sorry!"
    expect send("Bo", "SAY So {bo.labels[guji]} was Guji")
      == "OK you won't hear it, since you never scored {bo.labels[guji]}"
    expect send("phone", "JOIN {invite_again("Neiva", "Bo")}")
      .starts_with("OK taster Bo Neiva\nREMARK 1 Bo: Sorry!\nREVEALED 5\n")
  })
}

test "a tasting with nobody in it can't be revealed" {
  with_poured(["Huila"], () => {
    expect rejection("hana", "REVEAL spring anyway") == "empty"
    expect rejection("hana", "REPORT spring") == "blind"
  })
}

test "deleting a tasting sends its tasters away, and their keys don't open one of the same name" {
  with_tasting((ann, _) => {
    pour("spring-2", ["Nyeri"])
    other_key = invite("Oslo", "Ann", tasting: "spring-2")
    _ = send("Ann", "SAY hello")
    expect send("hana", "DELETE spring") == "OK"
    expect receive("Ann").starts_with("ERR denied")
    expect rejection("hana", "DELETE spring") == "missing"
    expect send("other", "JOIN {other_key}") == "OK taster Ann Oslo"

    pour("spring", ["Huila", "Guji", "Huila"])
    _ = Cupper("Oslo", "Cy")
    expect rejection("phone", "JOIN {ann.key}") == "denied"
    expect send("Cy", "SAY anew") == "OK\nREMARK 1 Cy: anew"
  })
}

// ## Races and failures

// Drops Bo's connection, and returns the remarks that he's sent when he joins again.
fn history(bo: Cupper) -> List<Text> {
  bo.rejoin().lines().filter(line => line.starts_with("REMARK")).map(line => Text(line))
}

test "a score that's changed as a remark arrives is either changed first or locked" {
  with_tasting((ann, bo) => {
    expect send("Bo", "SCORE {bo.labels[guji]} 80") == "OK"
    (_, heard) = simulate(
      only: [],
      () => tasks.all(
        () => send("Ann", "SAY {ann.labels[guji]} is a 90"),
        () => send("Bo", "SCORE {bo.labels[guji]} 90"),
      ),
    )

    remark = "REMARK 1 Ann: {bo.labels[guji]} is a 90"
    lines = "{heard}\n{receive("Bo")}".trim_end().lines().map(line => Text(line))
    if send("Bo", "CUPS").contains("{bo.labels[guji]} 90.00") {
      expect lines == ["OK", remark]
    } else {
      expect lines.sorted() == [protocol.refusal(:locked), remark]
    }
  })
}

test "tasters who all score and talk at once each get every remark once" {
  with_tasting((ann, bo) => {
    cuppers = [ann, bo, Cupper("Addis", "Cy")]
    heard = simulate(only: [], () => tasks.map(cuppers, cupper => {
      send(cupper.name, "SAY {cupper.labels[guji]} first\nSCORE {cupper.labels[guji]} 85")
    }))

    for at, cupper in cuppers {
      all_heard = "{heard[at]}\n{receive(cupper.name)}"
      expect all_heard.count("REMARK") == 3
      for speaker in cuppers {
        expect all_heard.count(" {speaker.name}: {cupper.labels[guji]} first") == 1
      }
    }
  })
}

test "a score that races with the reveal is refused, or is in the report" {
  with_tasting((_, bo) => {
    (_, reply) = simulate(
      only: [],
      () => tasks.all(
        () => send("hana", "REVEAL spring anyway"),
        () => send("Bo", "SCORE {bo.labels[guji]} 90"),
      ),
    )
    was_refused = reply.contains("ERR revealed")
    expect send("hana", "REPORT spring").contains("Bo 90.00") == not was_refused
    expect receive("Ann").contains("Bo 90.00") == not was_refused
  })
}

// `simulate` runs this with a crash, a power loss, a full disk or a failed sync at each step.
test "whatever fails, a score that unlocked a remark stays saved and locked" {
  with_tasting((ann, bo) => {
    _ = send("Ann", "SAY {ann.labels[guji]} is jasmine")
    heard = simulate(() => send("Bo", "SCORE {bo.labels[guji]} 85"))

    remarks = history(bo)
    if heard.contains("OK") or heard.contains("jasmine") or not remarks.is_empty() {
      expect remarks == ["REMARK 1 Ann: {bo.labels[guji]} is jasmine"]
      expect send("Bo", "CUPS").contains("{bo.labels[guji]} 85.00")
      expect rejection("Bo", "SCORE {bo.labels[guji]} 90") == "locked"
    } else {
      expect send("Bo", "CUPS").count("unscored") == 3
    }
  })
}

test "whatever fails, a remark that was confirmed or delivered is kept" {
  with_tasting((_, bo) => {
    (reply, heard) = simulate(() => (send("Ann", "SAY hello"), receive("Bo")))

    remarks = history(bo)
    was_seen = reply.starts_with("OK") or heard != ""
    expect remarks == ["REMARK 1 Ann: hello"] or (remarks.is_empty() and not was_seen)
  })
}

test "whatever fails, once anyone has seen the reveal, scoring is over" {
  with_tasting((_, bo) => {
    (reply, heard) = simulate(() => (send("hana", "REVEAL spring anyway"), receive("Bo")))

    host_again()
    _ = history(bo)
    is_over = send("Bo", "REPORT").starts_with("OK")
    expect is_over or (reply != "OK" and heard == "")
    expect send("Bo", "SCORE {bo.labels[guji]} 90")
      == if is_over { protocol.refusal(:revealed) } else { "OK" }
  })
}

test "whatever fails, a tasting is deleted with its remarks and keys, or is kept with them" {
  with_tasting((_, bo) => {
    _ = send("Ann", "SAY hello")
    reply = simulate(() => send("hana", "DELETE spring"))

    host_again()
    if send("hana", "LIST") == "OK 0" {
      expect stored_rows("wordings").is_empty() and stored_rows("keys").is_empty()
      expect stored_rows("spellings").is_empty()
      expect not reply.starts_with("ERR down")
    } else {
      expect reply != "OK" and history(bo) == ["REMARK 1 Ann: hello"]
    }
  })
}

test "a score that can't be saved unlocks nothing" {
  with_tasting((ann, bo) => {
    _ = send("Ann", "SAY {ann.labels[guji]} is jasmine")
    set_disk_fault(:full)
    expect send("Bo", "SCORE {bo.labels[guji]} 85")
      == "ERR down nothing was saved, so try again later"

    set_disk_fault(:ok)
    expect send("Bo", "SCORE {bo.labels[guji]} 84")
      == "OK\nREMARK 1 Ann: {bo.labels[guji]} is jasmine"
  })
}
