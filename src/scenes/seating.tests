// Seating tasters, dealing their labels, and handing out and replacing their keys.
import tasks
import server/scenarios { checkpoint, count_writes_containing }
import ./clients {
  Cupper, guji, host_again, invite, invite_again, key_in, labels_of, last_words, pour, receive,
  rejection, restart, send, sign_in, two_coffees, with_poured, with_server, with_tasting,
}
import ../protocol { refusal }

with scenarios

// ## Tables and seats

test "a table shares its labels, and a taster sees them in order without the coffees" {
  with_tasting((ann, bo) => {
    cy = Cupper("Oslo", "Cy")
    expect cy.labels == ann.labels and bo.labels[guji] != ann.labels[guji]

    cups = ann.labels.sorted().map(label => "CUP {label} unscored")
    expect send("Ann", "CUPS") == "OK 3\n{cups.join("\n")}"
    expect rejection("Ann", "SHEET spring Oslo") == "unknown"
    expect rejection("hana", "SHEET spring Addis") == "missing"
  })
}

// Twelve cups have 479 million orders, so a fair deal doesn't repeat one.
test "no table is served the coffees in the host's order, or in another table's" {
  with_server(() => {
    poured = List.filled_by(12, sample => "lot-{sample.zero_pad(2)}")
    pour("spring", poured.map(coffee => coffee[..]))

    var orders = Set.of([poured, poured.reversed()])
    for table_name in ["Oslo", "Neiva", "Addis"] {
      _ = send(table_name, "JOIN {invite(table_name, "{table_name}-taster")}")
      cups = send(table_name, "CUPS")
      served = poured.sorted_by(coffee => {
        cups.find_bytes(labels_of(table_name, coffee)[0]) else panic("a cup isn't listed")
      })

      expect orders.add(served)
    }
  })
}

test "a tasting seats at most 16" {
  with_tasting((_, _) => {
    for number in 3..=16 { _ = invite("table-{number}", "taster-{number}") }
    expect rejection("hana", "SEAT spring Oslo late") == "full"
  })
}

// ## Keys and namesakes

test "a key is never saved or logged" {
  with_tasting((ann, _) => {
    since = checkpoint()
    key = invite("Oslo", "Cy")
    expect count_writes_containing(ann.labels[guji]) > 0
    expect count_writes_containing(key) == 0 and not since.was_logged(key)
  })
}

test "seating a taster again replaces their key, but can't move them" {
  with_tasting((ann, _) => {
    expect rejection("hana", "SEAT spring Neiva Ann{each("", " again")}") == "seated"
    expect send("phone", "JOIN {invite_again("oslo", "ann")}") == "OK taster Ann Oslo"
    expect last_words("Ann") == refusal(:denied)
    expect rejection("thief", "JOIN {ann.key}") == "denied"
    expect labels_of("Oslo", "Guji") == [ann.labels[guji]]
  })
}

test "replacing a key closes each of that taster's connections, and nobody else's" {
  with_tasting(two_coffees, (ann, _) => {
    expect send("phone", "JOIN {ann.key}") == "OK taster Ann Oslo"
    key = invite_again("Oslo", "Ann")
    for device in ["Ann", "phone"] { expect last_words(device) == refusal(:denied) }

    expect send("Bo", "SAY hello") == "OK\nREMARK 1 Bo: hello"
    expect send("tablet", "JOIN {key}") == "OK taster Ann Oslo\nREMARK 1 Bo: hello"
  })
}

test "a namesake is refused, and only the word again replaces a key" {
  with_poured(two_coffees, () => {
    jose = Cupper("Neiva", "José")
    expect send("José", "SCORE {jose.labels[0]} 88") == "OK"
    expect rejection("hana", "SEAT spring Neiva José") == "taken"
    expect rejection("hana", "SEAT spring NEIVA JOSÉ") == "taken"
    expect send("José", "WHO") == "OK 1\nTASTER José Neiva 1/2"

    restart()
    expect jose.rejoin() == "OK taster José Neiva"
    _ = invite("Neiva", "José-Luis")
    expect send("hana", "WHO spring") == "OK 2\nTASTER José Neiva 1/2\nTASTER José-Luis Neiva 0/2"

    key = invite("neiva", "josé AGAIN")
    expect send("phone", "JOIN {key}\nCUPS").contains("CUP {jose.labels[0]} 88.00")
    expect receive("José").starts_with("ERR denied")
    expect rejection("tablet", "JOIN {jose.key}") == "denied"
  })
}

test "the word again seats nobody and moves nobody, and still works after the reveal" {
  with_poured(two_coffees, () => {
    jose = Cupper("Neiva", "José")
    for (line, reason) in [
      ("SEAT spring Neiva Jose again", "missing"),
      ("SEAT spring Lima Bo again", "missing"),
      ("SEAT spring Lima José", "seated"),
      ("SEAT spring Lima José again", "seated"),
      ("SEAT spring Neiva José please", "usage"),
      ("SEAT spring Neiva José again again", "usage"),
      ("SHEET spring Lima", "missing"),
    ] {
      expect rejection("hana", line) == reason
    }

    expect send("phone", "JOIN {jose.key}\nWHO")
      == "OK taster José Neiva\nOK 1\nTASTER José Neiva 0/2"

    expect send("hana", "REVEAL spring anyway") == "OK"
    expect rejection("hana", "SEAT spring Neiva José") == "taken"
    expect rejection("hana", "SEAT spring Neiva Bo again") == "missing"
    key = invite_again("Neiva", "José")
    expect send("tablet", "JOIN {key}").starts_with("OK taster José Neiva\nREVEALED 2\n")
  })
}

// ## A table or a taster that's left out

// Seats José at Neiva, who scores every cup.
fn finished_jose() -> Cupper {
  jose = Cupper("Neiva", "José")
  for label in jose.labels { expect send("José", "SCORE {label} 88") == "OK" }

  jose
}

test "asking for a new key without the table changes nothing" {
  with_poured(two_coffees, () => {
    jose = finished_jose()
    expect send("hana", "SEAT spring José again")
      == "ERR usage give both the table and the taster before the word again"

    who = "OK 1\nTASTER José Neiva 2/2"
    expect send("José", "WHO") == who and send("hana", "WHO spring") == who
    expect send("phone", "JOIN {jose.key}") == "OK taster José Neiva"
    expect rejection("hana", "SHEET spring José") == "missing"
    expect send("hana", "REVEAL spring") == "OK"
  })
}

test "no new taster or table is called again, in any spelling" {
  with_poured(two_coffees, () => {
    jose = finished_jose()
    for names in [
      "Neiva again",
      "Neiva AGAIN",
      "Lima Again",
      "Neiva AGAİN",
      "again Bo",
      "again José",
      "again again",
    ] {
      expect rejection("hana", "SEAT spring {names}") == "usage"
    }

    expect send("hana", "WHO spring") == "OK 1\nTASTER José Neiva 2/2"
    expect rejection("hana", "SHEET spring again") == "missing"
    expect send("phone", "JOIN {invite_again("Neiva", "José")}") == "OK taster José Neiva"
    expect rejection("tablet", "JOIN {jose.key}") == "denied"
  })
}

test "a word that's left out gets the same refusal if the tasting is missing, full or revealed" {
  with_poured(two_coffees, () => {
    _ = finished_jose()
    expect rejection("hana", "SEAT nowhere José again") == "usage"
    for number in 0..15 { _ = invite("Lima", "taster-{number}") }

    expect rejection("hana", "SEAT spring Lima Bo") == "full"
    expect rejection("hana", "SEAT spring José again") == "usage"
    expect send("hana", "REVEAL spring anyway") == "OK"
    expect rejection("hana", "SEAT spring José again") == "usage"
  })
}

test "a longer name may have again in it, and a tasting, a coffee or an attribute may be called it" {
  with_poured(two_coffees, () => {
    _ = finished_jose()
    _ = Cupper("Neiva", "Againe")
    _ = Cupper("again-2", "Bo")

    expect send("hana", "POUR again again") == "OK 1\nCOFFEE 1 again"
    expect send("hana", "FORM again again 0 100") == "OK"
    first = invite("Oslo", "Ann", tasting: "again")
    expect send("Ann", "JOIN {first}") == "OK taster Ann Oslo"
    second = invite_again("Oslo", "Ann", tasting: "again")
    expect send("phone", "JOIN {second}") == "OK taster Ann Oslo"
    expect rejection("tablet", "JOIN {first}") == "denied"
  })
}

// ## Races and failures

test "of two namesakes who are seated at once, one gets a key that works and the other is refused" {
  with_poured(two_coffees, () => {
    _ = Cupper("Neiva", "José")
    sign_in("laptop")
    replies = simulate(only: [], () => tasks.map(["hana", "laptop"], connection => {
      send(connection, "SEAT spring Lima Bo")
    })).sorted()

    expect replies[0] == refusal(:taken)
    expect send("Bo", "JOIN {key_in(replies[1])}") == "OK taster Bo Lima"
  })
}

test "whatever fails, a host who follows README.md ends with one new seat and a key to it" {
  with_poured(two_coffees, () => {
    jose = Cupper("Neiva", "José")
    var reply = simulate(() => send("hana", "SEAT spring Lima Bo"))

    host_again()
    if not reply.starts_with("OK ") { reply = send("hana", "SEAT spring Lima Bo") }
    key = if reply == refusal(:taken) { invite_again("Lima", "Bo") } else { key_in(reply) }

    expect send("Bo", "JOIN {key}\nWHO")
      == "OK taster Bo Lima\nOK 2\nTASTER José Neiva 0/2\nTASTER Bo Lima 0/2"
    expect send("phone", "JOIN {jose.key}") == "OK taster José Neiva"
  })
}

test "whatever fails, a key that was handed out works, and the one that it replaced doesn't" {
  with_tasting((_, bo) => {
    reply = simulate(() => send("hana", "SEAT spring Neiva Bo again"))

    host_again()
    if reply.strip_prefix("OK ") is some(key) {
      expect rejection("old phone", "JOIN {bo.key}") == "denied"
      expect send("new phone", "JOIN {key}") == "OK taster Bo Neiva"
    } else if reply.starts_with("ERR down") {
      expect send("old phone", "JOIN {bo.key}") == "OK taster Bo Neiva"
    }

    expect labels_of("Neiva", "Guji") == [bo.labels[guji]]
  })
}
