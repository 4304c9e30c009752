// These tests seat namesakes and replace keys on the real main.
import tasks
import server/scenarios { close, power_loss, start, wait }
import ./clients {
  Cupper, hana_token, invite, invite_again, pour, receive, rejection, send, with_server,
}
import ./protocol { refusal }

with scenarios

fn with_jose(scenario: fn(Cupper)) {
  with_server(() => {
    pour("spring", ["Huila", "Guji"])
    scenario(Cupper("Neiva", "José"))
  })
}

test "a namesake is refused, and only the word again replaces a key" {
  with_jose(jose => {
    expect send("José", "SCORE {jose.labels[0]} 88") == "OK"
    expect rejection("hana", "SEAT spring Neiva José") == "taken"
    expect rejection("hana", "SEAT spring NEIVA JOSÉ") == "taken"
    expect send("José", "WHO") == "OK 1\nTASTER José Neiva 1/2"

    power_loss()
    start([])
    for connection in ["hana", "José"] { close(connection) }
    _ = send("hana", "HOST {hana_token}")
    expect send("José", "JOIN {jose.key}") == "OK taster José Neiva"
    _ = invite("Neiva", "José-Luis")
    expect send("hana", "WHO spring") == "OK 2\nTASTER José Neiva 1/2\nTASTER José-Luis Neiva 0/2"

    key = send("hana", "SEAT spring neiva josé AGAIN").trim_prefix("OK ")
    expect send("phone", "JOIN {key}\nCUPS").contains("CUP {jose.labels[0]} 88.00")
    expect receive("José").starts_with("ERR denied")
    expect rejection("tablet", "JOIN {jose.key}") == "denied"
  })
}

test "the word again seats nobody and moves nobody, and still works after the reveal" {
  with_jose(jose => {
    for (line, reason) in [
      ("SEAT spring Neiva Jose again", "missing"),
      ("SEAT spring Lima Bo again", "missing"),
      ("SEAT spring Lima José", "seated"),
      ("SEAT spring Lima José again", "seated"),
      ("SEAT spring Neiva José please", "usage"),
      ("SEAT spring Neiva José again again", "usage"),
      ("SHEET spring Lima", "missing"),
    ] {
      expect rejection("hana", line) == reason
    }

    expect send("phone", "JOIN {jose.key}\nWHO")
      == "OK taster José Neiva\nOK 1\nTASTER José Neiva 0/2"

    expect send("hana", "REVEAL spring anyway") == "OK"
    expect rejection("hana", "SEAT spring Neiva José") == "taken"
    expect rejection("hana", "SEAT spring Neiva Bo again") == "missing"
    key = send("hana", "SEAT spring Neiva José again").trim_prefix("OK ")
    expect send("tablet", "JOIN {key}").starts_with("OK taster José Neiva\nREVEALED 2\n")
  })
}

test "a Turkish or Greek name in capitals is the same taster, table, tasting or coffee" {
  with_server(() => {
    pour("spring", ["Huila", "Guji"])
    _ = invite("İzmir", "Yıldız")
    _ = invite("İZMİR", "Νίκος")
    expect rejection("hana", "SEAT spring İzmir YILDIZ") == "taken"
    expect rejection("hana", "SEAT spring izmir ΝΙΚΟΣ") == "taken"
    expect send("first", "JOIN {invite_again("İzmir", "YILDIZ")}") == "OK taster Yıldız İzmir"
    expect send("second", "JOIN {invite_again("izmir", "ΝΙΚΟΣ")}") == "OK taster Νίκος İzmir"
    expect send("hana", "WHO spring") == "OK 2\nTASTER Yıldız İzmir 0/2\nTASTER Νίκος İzmir 0/2"
    expect send("hana", "SHEET spring izmir") == send("hana", "SHEET spring İzmir")

    expect send("hana", "POUR Kış Yıkanmış | YIKANMIŞ | Paraíso | Paraiso")
      == "OK 3\nCOFFEE 2 Yıkanmış\nCOFFEE 1 Paraíso\nCOFFEE 1 Paraiso"
    expect rejection("hana", "POUR KIŞ Huila") == "exists"
  })
}

test "an invisible joiner doesn't make a second taster" {
  with_server(() => {
    pour("spring", ["Huila", "Guji"])
    _ = invite("Tehran", "محمد\u{200c}رضا")
    expect rejection("hana", "SEAT spring Tehran محمدرضا") == "taken"
    expect send("phone", "JOIN {invite_again("Tehran", "محمدرضا")}")
      == "OK taster محمد\u{200c}رضا Tehran"

    _ = invite("Tehran", "अनिल")
    expect rejection("hana", "SEAT spring Tehran अ\u{200d}निल") == "taken"
    expect send("hana", "WHO spring")
      == "OK 2\nTASTER محمد\u{200c}رضا Tehran 0/2\nTASTER अनिल Tehran 0/2"
    expect rejection("hana", "SEAT spring Tehran Bo\u{200b}") == "name"
  })
}

// ## Races and failures

test "of two namesakes who are seated at once, one gets a key that works and the other is refused" {
  with_jose(_ => {
    _ = send("laptop", "HOST {hana_token}")
    replies = simulate(only: [], () => tasks.map(["hana", "laptop"], connection => {
      send(connection, "SEAT spring Lima Bo")
    })).sorted()

    expect replies[0] == refusal(:taken)
    expect send("Bo", "JOIN {replies[1].trim_prefix("OK ")}") == "OK taster Bo Lima"
  })
}

test "whatever fails, a host who follows README.md ends with one new seat and a key to it" {
  with_jose(jose => {
    var reply = simulate(() => send("hana", "SEAT spring Lima Bo"))

    wait(10s)  // A change that got no reply may still be on its way to a slow disk.
    close("hana")
    _ = send("hana", "HOST {hana_token}")
    if not reply.starts_with("OK ") { reply = send("hana", "SEAT spring Lima Bo") }
    key = if reply == refusal(:taken) {
      invite_again("Lima", "Bo")
    } else {
      reply.trim_prefix("OK ")
    }

    expect send("Bo", "JOIN {key}\nWHO")
      == "OK taster Bo Lima\nOK 2\nTASTER José Neiva 0/2\nTASTER Bo Lima 0/2"
    expect send("phone", "JOIN {jose.key}") == "OK taster José Neiva"
  })
}
