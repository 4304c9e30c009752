// Starting, listing and deleting tastings, and keeping each host's apart.
import server/scenarios { stored_rows }
import ./clients {
  Cupper, host_again, invite, pour, receive, rejection, restart, send, sign_in, token_of,
  two_coffees, with_poured, with_server, with_tasting,
}

with scenarios

test "each host has their own tastings, which outlast a power failure" {
  with_poured(two_coffees, () => {
    expect rejection("hana", "pour Spring Nyeri") == "exists"

    restart()
    expect send("hana", "LIST") == "OK 1\nTASTING spring"
    expect send("ivo", "HOST {token_of("ivo")}\nLIST") == "OK host ivo\nOK 0"
    expect send("ivo", "POUR spring Nyeri") == "OK 1\nCOFFEE 1 Nyeri"
  })
}

test "a host can't reach another's tasting" {
  with_tasting((_, _) => {
    sign_in("ivo", host: "ivo")
    expect rejection(
      "ivo",
      each("SHEET spring Oslo", "SEAT spring Oslo ivo", "SEAT spring Oslo Ann again"),
    ) == "missing"
  })
}

test "a tasting has at most 32 samples, and a host at most 100 tastings" {
  with_server(() => {
    expect rejection("hana", "POUR big Huila{"|Guji".repeat(32)}") == "coffees"
    expect send("hana", "POUR big Huila{"|Guji".repeat(31)}")
      == "OK 2\nCOFFEE 1 Huila\nCOFFEE 31 Guji"
    for number in 2..=100 { pour("round-{number}", ["Huila"]) }
    expect rejection("hana", "POUR round-101 Huila") == "full"
  })
}

test "a host who is full makes room by deleting, which leaves another's tasting of that name" {
  with_tasting(two_coffees, (_, _) => {
    sign_in("ivo", host: "ivo")
    expect send("ivo", "POUR spring Nyeri") == "OK 1\nCOFFEE 1 Nyeri"
    key = invite("Lima", "Cy", host: "ivo")
    joined = "OK taster Cy Lima"
    expect send("Cy", "JOIN {key}\nSAY hello") == "{joined}\nOK\nREMARK 1 Cy: hello"

    for number in 2..=100 { pour("round-{number}", ["Huila"]) }
    expect rejection("hana", "POUR u Huila") == "full"
    expect rejection("hana", "POUR SPRING Huila") == "exists"

    expect send("hana", "DELETE spring\nPOUR u Huila") == "OK\nOK 1\nCOFFEE 1 Huila"
    expect send("phone", "JOIN {key}") == "{joined}\nREMARK 1 Cy: hello"
  })
}

test "a coffee has at most 100 bytes, however few characters that is" {
  with_server(() => {
    longest = "\u{e9}".repeat(50)
    pour("t", [longest])
    expect rejection("hana", "POUR u {longest}a") == "coffees"
  })
}

test "deleting a tasting sends its tasters away, and their keys don't open one of the same name" {
  with_tasting((ann, _) => {
    pour("spring-2", ["Nyeri"])
    other_key = invite("Oslo", "Ann", tasting: "spring-2")
    _ = send("Ann", "SAY hello")
    expect send("hana", "DELETE spring") == "OK"
    expect receive("Ann").starts_with("ERR denied")
    expect rejection("hana", "DELETE spring") == "missing"
    expect send("other", "JOIN {other_key}") == "OK taster Ann Oslo"

    pour("spring", ["Huila", "Guji", "Huila"])
    _ = Cupper("Oslo", "Cy")
    expect rejection("phone", "JOIN {ann.key}") == "denied"
    expect send("Cy", "SAY anew") == "OK\nREMARK 1 Cy: anew"
  })
}

test "whatever fails, a tasting is deleted with its remarks and keys, or is kept with them" {
  with_tasting((_, bo) => {
    _ = send("Ann", "SAY hello")
    reply = simulate(() => send("hana", "DELETE spring"))

    host_again()
    if send("hana", "LIST") == "OK 0" {
      expect stored_rows("wordings").is_empty() and stored_rows("keys").is_empty()
      expect stored_rows("spellings").is_empty()
      expect not reply.starts_with("ERR down")
    } else {
      expect reply != "OK" and bo.history() == ["REMARK 1 Ann: hello"]
    }
  })
}
