// These tests run the real main on a simulated network, disk and clock.
import tasks
import server/scenarios {
  checkpoint, close, count_writes_containing, send_sigterm, set_disk_fault, stored_rows, wait,
  write_bytes,
}
import ./characters { widened }
import ./clients {
  host_again, invite, invite_again, labels_of, pour, receive, rejection, restart, send, sign_in,
  token_of, with_server,
}
import ./protocol

with scenarios

// A taster's key, and their table's labels. Each table's `huila` is whichever of the two cups comes
// first there, so it may be another table's `huila_twin`.
data Guest { key: Text, guji: Text, huila: Text, huila_twin: Text }

// Seats a taster, who joins on a connection with their own name.
fn arrive(table_name: Str, name: Str) -> Guest {
  key = invite(table_name, name)
  expect send(name, "JOIN {key}") == "OK taster {name} {table_name}"
  huila = labels_of(table_name, "Huila")
  Guest { key, guji: labels_of(table_name, "Guji")[0], huila: huila[0], huila_twin: huila[1] }
}

// Starts a tasting of a Guji and two cups of one Huila, with ann in Oslo and bo in Neiva.
fn with_tasting(scenario: fn(Guest, Guest)) {
  with_server(() => {
    pour("spring", ["Huila", "Guji", "Huila"])
    scenario(arrive("oslo", "ann"), arrive("neiva", "bo"))
  })
}

// ## Hosts and connections

test "each host has their own tastings, which outlast a power failure" {
  with_server(() => {
    pour("spring", ["Huila", "Guji"])
    expect rejection("hana", "pour Spring Nyeri") == "exists"

    restart()
    expect send("hana", "LIST") == "OK 1\nTASTING spring"
    expect send("ivo", "HOST {token_of("ivo")}\nLIST") == "OK host ivo\nOK 0"
    expect send("ivo", "POUR spring Nyeri") == "OK 1\nCOFFEE 1 Nyeri"
  })
}

test "a tasting has at most 32 samples, and a host at most 100 tastings" {
  with_server(() => {
    expect rejection("hana", "POUR big Huila{"|Guji".repeat(32)}") == "coffees"
    expect send("hana", "POUR big Huila{"|Guji".repeat(31)}")
      == "OK 2\nCOFFEE 1 Huila\nCOFFEE 31 Guji"
    for number in 2..=100 { pour("round-{number}", ["Huila"]) }
    expect rejection("hana", "POUR round-101 Huila") == "full"
  })
}

test "pouring lists the different coffees, so that a duplicate that didn't take shows" {
  with_server(() => {
    command = "POUR s SL28 | Huila washed | SL 28 | huila  WASHED"
    expect send("hana", command) == "OK 3\nCOFFEE 1 SL28\nCOFFEE 2 Huila washed\nCOFFEE 1 SL 28"
    expect rejection("hana", command) == "exists"
  })
}

test "a bad sign-in closes the connection, and the lines after it aren't run" {
  with_server(() => {
    reply =
      write_bytes("stranger", "{each("HOST guess", "JOIN guess", "HOST", "LIST", "")}\nLIST\n", 1s)
    expect reply.bytes().utf8_lossy().lines().size == 1 and reply.bytes().starts_with("ERR ")
    expect reply.is_closed()
  })
}

test "after signing in, a slip doesn't end the connection" {
  with_server(() => {
    expect rejection("hana", "LSIT") == "unknown"
    expect rejection("hana", "LIST all") == "usage"
    expect rejection("hana", "POUR spring {"x".repeat(5_000)}") == "long"
    expect send("hana", "\nLIST") == "OK 0"
  })
}

test "a shutdown doesn't wait for an idle client" {
  with_server(() => {
    since = checkpoint()
    send_sigterm()
    expect since.exit_codes() == [0]
    expect checkpoint().at - since.at < 1000
  })
}

// ## Seats

test "a table shares its labels, and a taster sees them in order without the coffees" {
  with_tasting((ann, bo) => {
    cy = arrive("oslo", "cy")
    expect cy.guji == ann.guji and bo.guji != ann.guji

    cups = [ann.guji, ann.huila, ann.huila_twin].sorted().map(label => "CUP {label} unscored")
    expect send("ann", "CUPS") == "OK 3\n{cups.join("\n")}"
    expect rejection("ann", "SHEET spring oslo") == "unknown"
    expect rejection("hana", "SHEET spring addis") == "missing"
  })
}

// Twelve cups have 479 million orders, so a fair deal doesn't repeat one.
test "no table is served the coffees in the host's order, or in another table's" {
  with_server(() => {
    poured = List.filled_by(12, sample => "lot-{sample.zero_pad(2)}")
    pour("spring", poured.map(coffee => coffee[..]))

    var orders = Set.of([poured, poured.reversed()])
    for table_name in ["oslo", "neiva", "addis"] {
      _ = send(table_name, "JOIN {invite(table_name, "{table_name}-taster")}")
      cups = send(table_name, "CUPS")
      served = poured.sorted_by(coffee => {
        cups.find_bytes(labels_of(table_name, coffee)[0]) else panic("a cup isn't listed")
      })

      expect orders.add(served)
    }
  })
}

test "a host can't reach another's tasting" {
  with_tasting((_, _) => {
    sign_in("ivo", host: "ivo")
    expect rejection(
      "ivo",
      each("SHEET spring oslo", "SEAT spring oslo ivo", "SEAT spring oslo ann again"),
    ) == "missing"
  })
}

test "seating a taster again replaces their key, but can't move them" {
  with_tasting((ann, _) => {
    expect rejection("hana", "SEAT spring neiva ann{each("", " again")}") == "seated"
    expect send("phone", "JOIN {invite_again("Oslo", "Ann")}") == "OK taster ann oslo"
    farewell = write_bytes("ann", "", 1s)
    expect farewell.bytes().starts_with("ERR denied") and farewell.is_closed()
    expect rejection("thief", "JOIN {ann.key}") == "denied"
    expect labels_of("oslo", "Guji") == [ann.guji]
  })
}

test "names are shown as the host first typed them, also after a restart" {
  with_server(() => {
    pour("Spring", ["Huila"])
    first_key = invite("Köln", "Groß")
    nikos_key = invite("KÖLN", "Νίκος", tasting: "SPRING")
    gross_key = invite_again("köln", "GROSS")
    expect rejection("thief", "JOIN {first_key}") == "denied"

    lists = "OK 1\nTASTING Spring\nOK 2\nTASTER Groß Köln 0/1\nTASTER Νίκος Köln 0/1"
    remark = "REMARK 1 Νίκος: hello"
    expect send("hana", "LIST\nWHO spring") == lists
    expect send("nikos", "JOIN {nikos_key}\nSAY hello") == "OK taster Νίκος Köln\nOK\n{remark}"
    expect send("gross", "JOIN {gross_key}") == "OK taster Groß Köln\n{remark}"

    cup = "CUP {labels_of("köln", "Huila")[0]} not compared (Groß unscored, Νίκος unscored) Huila"
    expect send("hana", "REVEAL spring anyway\nREPORT spring") == "OK\nOK 1\n{cup}"

    restart()
    expect send("hana", "LIST\nWHO spring\nREPORT spring") == "{lists}\nOK 1\n{cup}"
    expect send("phone", "JOIN {gross_key}") == "OK taster Groß Köln\n{remark}\nREVEALED 1\n{cup}"
  })
}

test "no tasting, table or taster is given a name that seems to have a label in it" {
  with_tasting((_, _) => {
    name = each("a-4K7", "a-4\u{41a}7")
    command = each("POUR {name} Huila", "SEAT spring {name} cy", "SEAT spring oslo {name}")
    expect rejection("hana", command) == "unclear"
  })
}

test "an invisible character doesn't make a second taster or table of one name" {
  with_tasting((_, _) => {
    reply = send("hana", "SEAT spring {each("oslo ann\u{200b}", "oslo\u{200b} cy")}")
    expect send("hana", "WHO spring") == "OK 2\nTASTER ann oslo 0/3\nTASTER bo neiva 0/3"
    expect reply == protocol.refusal(:name)
  })
}

test "a key is never saved or logged" {
  with_tasting((ann, _) => {
    since = checkpoint()
    key = invite("oslo", "cy")
    expect count_writes_containing(ann.guji) > 0
    expect count_writes_containing(key) == 0 and not since.was_logged(key)
  })
}

test "a tasting seats at most 16" {
  with_tasting((_, _) => {
    for number in 3..=16 { _ = invite("table-{number}", "taster-{number}") }
    expect rejection("hana", "SEAT spring oslo late") == "full"
  })
}

// ## Scores

test "a taster scores by their own labels, and others learn only how many" {
  with_tasting((ann, bo) => {
    expect send("ann", "SCORE {ann.guji} 68") == "OK"
    expect send("ann", "score {ann.guji.lower_ascii()} 86.5") == "OK"
    expect rejection("ann", "SCORE {bo.huila} 80") == "label"
    expect send("ann", "CUPS").contains("CUP {ann.guji} 86.50")
    expect send("bo", "CUPS").count("unscored") == 3

    progress = "OK 2\nTASTER ann oslo 1/3\nTASTER bo neiva 0/3"
    expect send("bo", "WHO") == progress and send("hana", "WHO spring") == progress
  })
}

test "a score can be typed in full-width characters, with its point and the space before it" {
  with_tasting((ann, _) => {
    expect send("ann", "SCORE {ann.guji}{each(" ", "\u{3000}")}８４．５") == "OK"
    expect send("ann", "CUPS").contains("CUP {ann.guji} 84.50")
  })
}

test "a label or an exponent in a score's place scores nothing, and so unlocks nothing" {
  with_tasting((ann, _) => {
    _ = arrive("oslo", "cy")
    _ = send("ann", "SAY {ann.guji} is sour")
    for typed in ["1E2", "8e1", "0E5", "８Ｅ１", "8.5e1", "850e-1"] {
      expect send("cy", "SCORE {ann.guji} {typed}") == protocol.refusal(:score)
    }

    expect send("cy", "CUPS").contains("CUP {ann.guji} unscored")
    expect send("cy", "SCORE {ann.guji} 85,5") == "OK\nREMARK 1 ann: {ann.guji} is sour"
  })
}

// ## Remarks

test "a remark waits for the listener's score, arrives in their labels, and locks the score" {
  with_tasting((ann, bo) => {
    expect send("ann", "SCORE {ann.guji} 88") == "OK"
    expect send("ann", "SAY {ann.guji} is all jasmine")
      == "OK\nREMARK 1 ann: {ann.guji} is all jasmine"
    expect send("ann", "SAY Is your water hot?") == "OK\nREMARK 2 ann: Is your water hot?"
    expect receive("bo") == "REMARK 1 ann: Is your water hot?"

    expect send("bo", "SCORE {bo.huila} 82") == "OK"
    expect send("bo", "SCORE {bo.guji} 85") == "OK\nREMARK 2 ann: {bo.guji} is all jasmine"
    expect rejection("bo", "SCORE {bo.guji} 88") == "locked"
  })
}

test "a neighbor's remark waits too, and so does the speaker's own" {
  with_tasting((ann, _) => {
    _ = arrive("oslo", "cy")
    expect send("ann", "SAY {ann.guji} {ann.guji}!")
      == "OK you'll hear it once you score {ann.guji}"
    expect receive("cy") == ""
    expect send("cy", "SCORE {ann.guji} 85") == "OK\nREMARK 1 ann: {ann.guji} {ann.guji}!"
    expect receive("ann") == "" and receive("hana") == ""
  })
}

test "a remark that can't be translated safely reaches nobody" {
  with_tasting((ann, bo) => {
    expect rejection("ann", "SAY {bo.guji} is flat") == "label"
    expect rejection("ann", "SAY cup{ann.guji} is flat") == "unclear"
    expect rejection("ann", "SAY hello\rREMARK 9 cy: flat") == "text"
    expect rejection("ann", "SAY {"x".repeat(5_000)}") == "long"
    expect rejection("ann", "SAY ") == "usage"
    expect receive("bo") == ""
  })
}

test "a label that isn't typed in plain characters doesn't slip past the wait" {
  with_tasting((ann, _) => {
    _ = arrive("oslo", "cy")
    typed = each(
      "{ann.guji[..1]}\u{200b}{ann.guji[1..]}",  // pasted with a zero-width space
      "4\u{41a}7",                               // on a Russian keyboard
      "\u{664}K\u{667}",                         // on an Arabic one
    )
    reply = send("ann", "SAY {typed} is flat")
    expect receive("cy") == "" and receive("bo") == ""
    expect reply.starts_with("ERR lookalike")
  })
}

test "a label in boxed letters, small capitals or other digits doesn't slip past the wait" {
  with_tasting((_, _) => {
    _ = arrive("oslo", "cy")
    for typed in ["3\u{1f170}\u{fe0f}6", "3ᴀ6", "❸A❻", "፫A፮"] {
      reply = send("ann", "SAY {typed} is sour")
      expect receive("cy") == "" and reply.starts_with("ERR lookalike ")
    }

    for at, talk in ["❶ aroma ❷ body", "2分30秒", "3あ6", "ЗA6"] {
      remark = "REMARK {at + 1} ann: {talk}"
      expect send("ann", "SAY {talk}") == "OK\n{remark}" and receive("cy") == remark
    }
  })
}

test "a remark with direction marks waits like any other, and arrives with them" {
  with_tasting((ann, bo) => {
    _ = send("ann", "SCORE {ann.guji} 88")
    expect send("ann", "SAY قهوة\u{200f} \u{200e}{ann.guji}\u{200e}").starts_with("OK\n")
    expect rejection("ann", "SAY {typed_as("قهوة 4\u{200f}K7", ann.guji)}") == "lookalike"
    expect rejection("ann", "SAY قهوة\u{202e} {ann.guji}") == "text"
    expect receive("bo") == ""
    expect send("bo", "SCORE {bo.guji} 84")
      == "OK\nREMARK 1 ann: قهوة\u{200f} \u{200e}{bo.guji}\u{200e}"
  })
}

// Lays a label out as the pattern lays out 4K7, so "(4 k-7)" and 9T3 give "(9 t-3)".
fn typed_as(pattern: Str, label: Str) -> Text {
  var typed = ""
  for char in pattern.chars {
    typed.add(match char {
      '4' => label[..1]
      'K' => label[1..2]
      'k' => label[1..2].lower_ascii()
      '7' => label[2..]
      '４' => widened(label[..1])
      'Ｋ' => widened(label[1..2])
      '７' => widened(label[2..])
      else => "{char}"
    })
  }

  typed
}

test "a label with spaces or hyphens in it is refused, and reaches nobody and locks nothing" {
  with_tasting((ann, bo) => {
    _ = arrive("oslo", "cy")
    _ = send("ann", "SCORE {ann.guji} 88")
    for pattern in ["4K-7 is sour", "4 k 7 is sour", "(4 - K7)", "４　Ｋ　７"] {
      reply = send("ann", "SAY {typed_as(pattern, ann.guji)}")
      expect receive("cy") == "" and reply.starts_with("ERR spaced ")
    }

    expect send("bo", "SCORE {bo.guji} 84") == "OK" and send("bo", "SCORE {bo.guji} 85") == "OK"
    expect stored_rows("wordings").is_empty()
  })
}

test "digits and letters that aren't one of the speaker's labels are ordinary talk" {
  with_tasting((ann, bo) => {
    talk = each(
      typed_as("de 4 k 7 dias", bo.huila),
      typed_as("84 K 75", ann.guji),
      typed_as("4 K 7", bo.guji),
      "3比2, 3 в 1",
    )
    expect send("ann", "SAY {talk}") == "OK\nREMARK 1 ann: {talk}"
    expect receive("bo") == "REMARK 1 ann: {talk}"
  })
}

test "a taster who comes back gets the remarks that they missed" {
  with_tasting((_, bo) => {
    _ = send("ann", "SAY one")
    close("bo")
    _ = send("ann", "SAY two")
    expect send("bo", "JOIN {bo.key} 1") == "OK taster bo neiva\nREMARK 2 ann: two"
    expect send("phone", "JOIN {bo.key}")
      == "OK taster bo neiva\nREMARK 1 ann: one\nREMARK 2 ann: two"
    expect rejection("tablet", "JOIN {bo.key} 3") == "number"
  })
}

test "a taster who stops reading holds up nobody, and misses nothing" {
  with_tasting((_, _) => {
    text = "x".repeat(1_000)
    for number in 1..=100 {
      expect send("ann", "SAY {text}") == "OK\nREMARK {number} ann: {text}"
    }

    expect receive("bo").lines().size == 100
  })
}

test "a taster can listen in silence for hours" {
  with_tasting((_, _) => {
    wait(3h)
    _ = send("ann", "SAY still there?")
    expect receive("bo") == "REMARK 1 ann: still there?"
  })
}

// ## Replies

test "a reply waits behind its question, and gives the listener's number for it" {
  with_tasting((ann, bo) => {
    cy = arrive("addis", "cy")
    _ = send("ann", "SCORE {ann.guji} 88\nSAY Is {ann.guji} washed?\nSAY Back soon")
    expect send("bo", "SCORE {bo.guji} 85")
      == "REMARK 1 ann: Back soon\nOK\nREMARK 2 ann: Is {bo.guji} washed?"
    expect send("bo", "REPLY 2 No, natural") == "OK\nREMARK 3 bo re 2: No, natural"
    expect receive("ann") == "REMARK 3 bo re 1: No, natural"

    expect receive("cy") == "REMARK 1 ann: Back soon"
    expect send("cy", "SCORE {cy.guji} 86")
      == "OK\nREMARK 2 ann: Is {cy.guji} washed?\nREMARK 3 bo re 2: No, natural"
  })
}

test "a reply with a spaced label is refused, and can be sent again with the label in one piece" {
  with_tasting((ann, bo) => {
    _ = send("ann", "SCORE {ann.guji} 88\nSAY hello")
    expect rejection("ann", "REPLY 1 I mean {typed_as("4K 7", ann.guji)}") == "spaced"
    expect send("ann", "REPLY 1 I mean {ann.guji}") == "OK\nREMARK 2 ann re 1: I mean {ann.guji}"
    expect receive("bo") == "REMARK 1 ann: hello"
    expect send("bo", "SCORE {bo.guji} 84") == "OK\nREMARK 2 ann re 1: I mean {bo.guji}"
  })
}

test "nobody can reply to a remark that they haven't received" {
  with_tasting((ann, _) => {
    _ = send("ann", "SAY Is {ann.guji} washed?")
    expect rejection("bo", "REPLY {each("0", "1", "-1", "one", "99999999999999999999")} yes")
      == "number"
  })
}

// ## The reveal

test "once every cup is scored, the host can reveal, and each taster sees it in their own labels" {
  with_tasting((ann, bo) => {
    _ = send("ann", "SCORE {ann.guji} 88\nSCORE {ann.huila} 83\nSCORE {ann.huila_twin} 83")
    _ = send("bo", "SCORE {bo.guji} 82\nSCORE {bo.huila} 84")
    expect rejection("hana", "REVEAL spring") == "unfinished"
    expect send("bo", "SCORE {bo.huila_twin} 80") == "OK"
    expect rejection("ann", "REPORT") == "blind" and rejection("hana", "REPORT spring") == "blind"
    expect rejection("ann", "REVEAL spring") == "unknown"

    expect send("hana", "REVEAL spring") == "OK"
    report = """
      CUP {bo.guji} disagreed by 6.00 (ann 88.00, bo 82.00) Guji
      CUP {bo.huila_twin} disagreed by 3.00 (ann 83.00, bo 80.00) Huila
      CUP {bo.huila} agreed within 1.00 (ann 83.00, bo 84.00) Huila
      DUPLICATE bo disagreed by 4.00 ({bo.huila} 84.00, {bo.huila_twin} 80.00) Huila
      DUPLICATE ann agreed within 0.00 ({bo.huila} 83.00, {bo.huila_twin} 83.00) Huila
      """
    expect receive("ann").starts_with("REVEALED 5\nCUP {ann.guji} disagreed by 6.00")
    expect send("hana", "REPORT spring").starts_with("OK 5\nCUP {ann.guji}/{bo.guji} disagreed")
    expect receive("bo") == "REVEALED 5\n{report}" and send("bo", "REPORT") == "OK 5\n{report}"
  })
}

test "an early reveal ends the scoring and releases nothing, but the talk goes on" {
  with_tasting((ann, bo) => {
    _ = send("ann", "SCORE {ann.guji} 88\nSCORE {ann.huila} 83\nSAY {ann.guji} is jasmine")
    expect send("hana", "REVEAL spring anyway") == "OK"
    expect receive("ann").starts_with("REVEALED") and not receive("bo").contains("jasmine")

    expect send("hana", "REVEAL spring") == "OK" and receive("ann") == ""
    expect rejection("bo", "SCORE {bo.guji} 88") == "revealed"
    expect rejection("ann", "SCORE {ann.huila} 90") == "revealed"
    expect rejection("hana", "SEAT spring oslo cy") == "revealed"
    expect send("bo", "SAY Sorry!") == "OK\nREMARK 1 bo: Sorry!"
    expect send("bo", "SAY So {bo.guji} was Guji")
      == "OK you won't hear it, since you never scored {bo.guji}"
    expect send("phone", "JOIN {invite_again("neiva", "bo")}")
      .starts_with("OK taster bo neiva\nREMARK 1 bo: Sorry!\nREVEALED 5\n")
  })
}

test "an invisible character doesn't keep a duplicate out of the report" {
  with_server(() => {
    expect send("hana", "POUR spring Huila | Huila\u{200b}") == "OK 1\nCOFFEE 2 Huila"
    _ = invite("oslo", "ann")
    expect send("hana", "REVEAL spring anyway\nREPORT spring").contains("DUPLICATE ann")
  })
}

test "a direction mark is ignored in comparing coffees, and refused in a new name" {
  with_server(() => {
    expect send("hana", "POUR spring حراز | حراز\u{200f}") == "OK 1\nCOFFEE 2 حراز"
    expect rejection("hana", "SEAT spring oslo علي\u{200f}") == "name"
  })
}

test "a tasting with nobody in it can't be revealed" {
  with_server(() => {
    pour("spring", ["Huila"])
    expect rejection("hana", "REVEAL spring anyway") == "empty"
    expect rejection("hana", "REPORT spring") == "blind"
  })
}

test "deleting a tasting sends its tasters away, and their keys don't open one of the same name" {
  with_tasting((ann, _) => {
    pour("spring-2", ["Nyeri"])
    other_key = invite("oslo", "ann", tasting: "spring-2")
    _ = send("ann", "SAY hello")
    expect send("hana", "DELETE spring") == "OK"
    expect receive("ann").starts_with("ERR denied")
    expect rejection("hana", "DELETE spring") == "missing"
    expect send("other", "JOIN {other_key}") == "OK taster ann oslo"

    pour("spring", ["Huila", "Guji", "Huila"])
    _ = arrive("oslo", "cy")
    expect rejection("phone", "JOIN {ann.key}") == "denied"
    expect send("cy", "SAY anew") == "OK\nREMARK 1 cy: anew"
  })
}

// ## Races and failures

// Drops bo's connection, and returns the remarks that he's sent when he joins again.
fn history(bo: Guest) -> List<Text> {
  close("bo")
  send("bo", "JOIN {bo.key}")
    .lines()
    .filter(line => line.starts_with("REMARK"))
    .map(line => Text(line))
}

test "a score that's changed as a remark arrives is either changed first or locked" {
  with_tasting((ann, bo) => {
    expect send("bo", "SCORE {bo.guji} 80") == "OK"
    (_, heard) = simulate(
      only: [],
      () => tasks.all(
        () => send("ann", "SAY {ann.guji} is a 90"),
        () => send("bo", "SCORE {bo.guji} 90"),
      ),
    )

    remark = "REMARK 1 ann: {bo.guji} is a 90"
    lines = "{heard}\n{receive("bo")}".trim_end().lines().map(line => Text(line))
    if send("bo", "CUPS").contains("{bo.guji} 90.00") {
      expect lines == ["OK", remark]
    } else {
      expect lines.sorted() == [protocol.refusal(:locked), remark]
    }
  })
}

test "tasters who all score and talk at once each get every remark once" {
  with_tasting((ann, bo) => {
    guests = [("ann", ann), ("bo", bo), ("cy", arrive("addis", "cy"))]
    heard = simulate(only: [], () => tasks.map(guests, ((name, guest)) => {
      send(name, "SAY {guest.guji} first\nSCORE {guest.guji} 85")
    }))

    for at, (name, guest) in guests {
      all_heard = "{heard[at]}\n{receive(name)}"
      expect all_heard.count("REMARK") == 3
      for (speaker, _) in guests {
        expect all_heard.count(" {speaker}: {guest.guji} first") == 1
      }
    }
  })
}

test "two spellings that are given at once make one tasting, one table and one taster" {
  with_server(() => {
    sign_in("laptop")
    typists = [("hana", "Groß"), ("laptop", "GROSS")]
    _ = simulate(only: [], () => tasks.map(typists, ((connection, name)) => {
      send(connection, "POUR {name} Huila\nSEAT {name} {name} {name}")
    }))

    host_again()
    expect send("hana", "LIST") is "OK 1\nTASTING Groß" | "OK 1\nTASTING GROSS"
    expect send("hana", "WHO gross") is "OK 1\nTASTER Groß Groß 0/1"
      | "OK 1\nTASTER GROSS GROSS 0/1"
  })
}

test "a score that races with the reveal is refused, or is in the report" {
  with_tasting((_, bo) => {
    (_, reply) = simulate(
      only: [],
      () => tasks.all(
        () => send("hana", "REVEAL spring anyway"),
        () => send("bo", "SCORE {bo.guji} 90"),
      ),
    )
    was_refused = reply.contains("ERR revealed")
    expect send("hana", "REPORT spring").contains("bo 90.00") == not was_refused
    expect receive("ann").contains("bo 90.00") == not was_refused
  })
}

// `simulate` runs this with a crash, a power loss, a full disk or a failed sync at each step.
test "whatever fails, a score that unlocked a remark stays saved and locked" {
  with_tasting((ann, bo) => {
    _ = send("ann", "SAY {ann.guji} is jasmine")
    heard = simulate(() => send("bo", "SCORE {bo.guji} 85"))

    remarks = history(bo)
    if heard.contains("OK") or heard.contains("jasmine") or not remarks.is_empty() {
      expect remarks == ["REMARK 1 ann: {bo.guji} is jasmine"]
      expect send("bo", "CUPS").contains("{bo.guji} 85.00")
      expect rejection("bo", "SCORE {bo.guji} 90") == "locked"
    } else {
      expect send("bo", "CUPS").count("unscored") == 3
    }
  })
}

test "whatever fails, a remark that was confirmed or delivered is kept" {
  with_tasting((_, bo) => {
    (reply, heard) = simulate(() => (send("ann", "SAY hello"), receive("bo")))

    remarks = history(bo)
    was_seen = reply.starts_with("OK") or heard != ""
    expect remarks == ["REMARK 1 ann: hello"] or (remarks.is_empty() and not was_seen)
  })
}

test "whatever fails, once anyone has seen the reveal, scoring is over" {
  with_tasting((_, bo) => {
    (reply, heard) = simulate(() => (send("hana", "REVEAL spring anyway"), receive("bo")))

    host_again()
    _ = history(bo)
    is_over = send("bo", "REPORT").starts_with("OK")
    expect is_over or (reply != "OK" and heard == "")
    expect send("bo", "SCORE {bo.guji} 90")
      == if is_over { protocol.refusal(:revealed) } else { "OK" }
  })
}

test "whatever fails, a key that was handed out works, and the one that it replaced doesn't" {
  with_tasting((_, bo) => {
    reply = simulate(() => send("hana", "SEAT spring neiva bo again"))

    host_again()
    if reply.strip_prefix("OK ") is some(key) {
      expect rejection("old phone", "JOIN {bo.key}") == "denied"
      expect send("new phone", "JOIN {key}") == "OK taster bo neiva"
    } else if reply.starts_with("ERR down") {
      expect send("old phone", "JOIN {bo.key}") == "OK taster bo neiva"
    }

    expect labels_of("neiva", "Guji") == [bo.guji]
  })
}

test "whatever fails, a tasting is deleted with its remarks and keys, or is kept with them" {
  with_tasting((_, bo) => {
    _ = send("ann", "SAY hello")
    reply = simulate(() => send("hana", "DELETE spring"))

    host_again()
    if send("hana", "LIST") == "OK 0" {
      expect stored_rows("wordings").is_empty() and stored_rows("keys").is_empty()
      expect stored_rows("spellings").is_empty()
      expect not reply.starts_with("ERR down")
    } else {
      expect reply != "OK" and history(bo) == ["REMARK 1 ann: hello"]
    }
  })
}

test "a score that can't be saved unlocks nothing" {
  with_tasting((ann, bo) => {
    _ = send("ann", "SAY {ann.guji} is jasmine")
    set_disk_fault(:full)
    expect send("bo", "SCORE {bo.guji} 85") == "ERR down nothing was saved, so try again later"

    set_disk_fault(:ok)
    expect send("bo", "SCORE {bo.guji} 84") == "OK\nREMARK 1 ann: {bo.guji} is jasmine"
  })
}
