// Which spellings are the same name or the same coffee, and what a new name can't have.
// A taster or a table that's called "again" is in seating.tests.
import tasks
import server/scenarios
import ../protocol { refusal }
import ./clients {
  Cupper, host_again, invite, invite_again, labels_of, pour, rejection, restart, send, sign_in,
  two_coffees, with_poured, with_server, with_tasting,
}

with scenarios

// ## Spellings of one name

test "names are shown as the host first typed them, also after a restart" {
  with_server(() => {
    pour("Spring", ["Huila"])
    first_key = invite("Köln", "Groß")
    nikos_key = invite("KÖLN", "Νίκος", tasting: "SPRING")
    gross_key = invite_again("köln", "GROSS")
    expect rejection("thief", "JOIN {first_key}") == "denied"

    lists = "OK 1\nTASTING Spring\nOK 2\nTASTER Groß Köln 0/1\nTASTER Νίκος Köln 0/1"
    remark = "REMARK 1 Νίκος: hello"
    expect send("hana", "LIST\nWHO spring") == lists
    expect send("nikos", "JOIN {nikos_key}\nSAY hello") == "OK taster Νίκος Köln\nOK\n{remark}"
    expect send("gross", "JOIN {gross_key}") == "OK taster Groß Köln\n{remark}"

    cup = "CUP {labels_of("köln", "Huila")[0]} not compared (Groß unscored, Νίκος unscored) Huila"
    expect send("hana", "REVEAL spring anyway\nREPORT spring") == "OK\nOK 1\n{cup}"

    restart()
    expect send("hana", "LIST\nWHO spring\nREPORT spring") == "{lists}\nOK 1\n{cup}"
    expect send("phone", "JOIN {gross_key}") == "OK taster Groß Köln\n{remark}\nREVEALED 1\n{cup}"
  })
}

// Those with one `rank` are the same name, and tastings are listed by it.
table Spelling | typed: Str    | rank: Int {
  lower        | "ann"         | 1
  capital      | "Ann"         | 1
  sharp        | "Groß"        | 2
  doubled      | "GROSS"       | 2
  composed     | "José"        | 3
  decomposed   | "jose\u{301}" | 3
  greek        | "Νίκος"       | 4
  greek_upper  | "ΝΊΚΟΣ"       | 4
  greek_plain  | "ΝΙΚΟΣ"       | 4
}

type Spellings = List<Spelling> where 1 <= it.size <= 8

test "a tasting keeps its first spelling until it's deleted, and no other makes a second" (
  spellings: Spellings,
  deleted: Spelling,
) {
  set_time_limit(120s)
  with_server(() => {
    var kept = List<Spelling>()
    for round in [spellings, spellings.reversed()] {
      for spelling in round {
        if kept.any(each => each.rank == spelling.rank) {
          expect rejection("hana", "POUR {spelling.typed} Huila") == "exists"
        } else {
          pour(spelling.typed, ["Huila"])
          kept.push(spelling)
        }
      }

      lines = kept.sorted_by(each => each.rank).map(each => "TASTING {each.typed}")
      expect send("hana", "LIST") == "OK {kept.size}\n{lines.join("\n")}"
      _ = send("hana", "DELETE {deleted.typed}")
      kept.retain(each => each.rank != deleted.rank)
    }
  })
}

// Two spellings of one name.
const same_names = [
  ("Groß", "GROSS"),
  ("Yıldız", "YILDIZ"),
  ("İzmir", "IZMIR"),
  ("izmir", "I\u{307}ZMI\u{307}R"),
  ("Νίκος", "ΝΙΚΟΣ"),
  ("Μάιος", "ΜΑΪΟΣ"),
  ("Ἑλένη", "ΕΛΕΝΗ"),
  ("محمد\u{200c}رضا", "محمدرضا"),
  ("अनिल", "अ\u{200d}निल"),
  ("क्\u{200c}षमा", "क्\u{200d}षमा"),
]

const different_names = [
  ("José", "Jose"),
  ("Bo", "Ｂｏ"),
  ("Kış", "Kis"),
  ("Inés", "Ínés"),
  ("Żak", "Zak"),
  ("Андрей", "Андреи"),
  ("Ana", "Аna"),
  ("علي", "علی"),
]

// Starts a tasting in which the coffee, the attribute, the table and the taster all have its name.
fn name_everything(name: Str) {
  pour(name, [name])
  expect send("hana", "FORM {name} {name} 0 9") == "OK"
  key = invite(name, name, tasting: name)
  expect send("taster", "JOIN {key}") == "OK taster {name} {name}"
}

fn expect_one_name(first: Str, later: Str) {
  name_everything(first)
  expect rejection("hana", "POUR {later} Huila") == "exists"
  expect rejection("hana", "SEAT {later} {later} {later}") == "taken"
  expect rejection("hana", "SEAT {later} oslo {later}") == "seated"
  expect send("hana", "FORM {later} {later} 0 9\nFORM {later}")
    == "OK\nOK 1\nATTRIBUTE {first} 0.00 9.00"

  cup = send("hana", "SHEET {later} {later}").words().list()[3]
  expect rejection("taster", "MARK {cup} {first} 5 {later} 5") == "attribute"
  expect send("taster", "MARK {cup} {later} 5\nMARKS {cup}") == "OK\nOK 1\nMARK {first} 5.00"

  key = invite_again(later, later, tasting: later)
  expect send("phone", "JOIN {key}") == "OK taster {first} {first}"
  expect send("hana", "SEAT {later} {later} cy").starts_with("OK ")
  expect send("hana", "WHO {later}") == "OK 2\nTASTER {first} {first} 1/1\nTASTER cy {first} 0/1"
  expect send("hana", "REVEAL {later} anyway\nREPORT {later}").starts_with("OK\nOK 1\nCUP {cup} ")
  expect send("hana", "DELETE {later}\nLIST") == "OK\nOK 0"

  expect send("hana", "POUR spring {first} | {later}") == "OK 1\nCOFFEE 2 {first}"
  expect rejection("hana", "FORM spring {first} 0 9 | {later} 0 9") == "form"
}

test "every command takes another spelling of a name for the one that was typed first" {
  (one, other) = each(same_names)
  (first, later) = each((one, other), (other, one))
  with_server(() => expect_one_name(first, later))
}

test "a later spelling stands for a name in use even if it's over 40 bytes" {
  (first, later) = each(
    ("i".repeat(40), "İ".repeat(40)),
    ("i".repeat(40), "ı".repeat(40)),
    ("क".repeat(13), "क\u{200d}{"क".repeat(12)}"),
  )
  with_server(() => expect_one_name(first, later))
}

test "other accents, widths and similar letters make a different name everywhere" {
  (one, other) = each(different_names)
  with_server(() => {
    name_everything(one)
    expect rejection("hana", "SEAT {one} {one} {other} again") == "missing"
    expect rejection("hana", "SHEET {one} {other}") == "missing"
    expect send("hana", "SEAT {one} {other} {other}").starts_with("OK ")
    pour(other, [one, other])
    expect send("hana", "FORM {other} {one} 0 9 | {other} 0 9") == "OK"
  })
}

test "a Turkish or Greek name in capitals is the same taster, table, tasting or coffee" {
  with_poured(two_coffees, () => {
    _ = invite("İzmir", "Yıldız")
    _ = invite("İZMİR", "Νίκος")
    expect rejection("hana", "SEAT spring İzmir YILDIZ") == "taken"
    expect rejection("hana", "SEAT spring izmir ΝΙΚΟΣ") == "taken"
    expect send("first", "JOIN {invite_again("İzmir", "YILDIZ")}") == "OK taster Yıldız İzmir"
    expect send("second", "JOIN {invite_again("izmir", "ΝΙΚΟΣ")}") == "OK taster Νίκος İzmir"
    expect send("hana", "WHO spring") == "OK 2\nTASTER Yıldız İzmir 0/2\nTASTER Νίκος İzmir 0/2"
    expect send("hana", "SHEET spring izmir") == send("hana", "SHEET spring İzmir")

    expect send("hana", "POUR Kış Yıkanmış | YIKANMIŞ | Paraíso | Paraiso")
      == "OK 3\nCOFFEE 2 Yıkanmış\nCOFFEE 1 Paraíso\nCOFFEE 1 Paraiso"
    expect rejection("hana", "POUR KIŞ Huila") == "exists"
  })
}

test "a Turkish attribute in capitals is the same attribute" {
  with_poured(two_coffees, () => {
    expect rejection("hana", "FORM spring Tatlılık 0 10 | TATLILIK 0 10") == "form"
    expect send("hana", "FORM spring Aroma 0 50 | Tatlılık 0 50") == "OK"

    cup = Cupper("Oslo", "Ann").labels[0]
    expect send("Ann", "MARK {cup} aroma 40 TATLILIK 41") == "OK"
    expect send("Ann", "CUPS").contains("CUP {cup} 81.00")
  })
}

test "an invisible joiner doesn't make a second taster" {
  with_poured(two_coffees, () => {
    _ = invite("Tehran", "محمد\u{200c}رضا")
    expect rejection("hana", "SEAT spring Tehran محمدرضا") == "taken"
    expect send("phone", "JOIN {invite_again("Tehran", "محمدرضا")}")
      == "OK taster محمد\u{200c}رضا Tehran"

    _ = invite("Tehran", "अनिल")
    expect rejection("hana", "SEAT spring Tehran अ\u{200d}निल") == "taken"
    expect send("hana", "WHO spring")
      == "OK 2\nTASTER محمد\u{200c}رضا Tehran 0/2\nTASTER अनिल Tehran 0/2"
    expect rejection("hana", "SEAT spring Tehran Bo\u{200b}") == "name"
  })
}

test "an invisible character doesn't make a second taster or table of one name" {
  with_tasting((_, _) => {
    reply = send("hana", "SEAT spring {each("Oslo Ann\u{200b}", "Oslo\u{200b} Cy")}")
    expect send("hana", "WHO spring") == "OK 2\nTASTER Ann Oslo 0/3\nTASTER Bo Neiva 0/3"
    expect reply == refusal(:name)
  })
}

test "two spellings that are given at once make one tasting, one table and one taster" {
  with_server(() => {
    sign_in("laptop")
    typists = [("hana", "Groß"), ("laptop", "GROSS")]
    _ = simulate(only: [], () => tasks.map(typists, ((connection, name)) => {
      send(connection, "POUR {name} Huila\nSEAT {name} {name} {name}")
    }))

    host_again()
    expect send("hana", "LIST") is "OK 1\nTASTING Groß" | "OK 1\nTASTING GROSS"
    expect send("hana", "WHO gross") is "OK 1\nTASTER Groß Groß 0/1"
      | "OK 1\nTASTER GROSS GROSS 0/1"
  })
}

// ## New names

test "no tasting, table or taster is given a name that seems to have a label in it" {
  with_tasting((_, _) => {
    name = each("a-4K7", "a-4\u{41a}7")
    command = each("POUR {name} Huila", "SEAT spring {name} Cy", "SEAT spring Oslo {name}")
    expect rejection("hana", command) == "unclear"
  })
}

// Each of these breaks a rule for names as it's typed, but not once its case is folded.
table Unfit    | typed: Str            | folded: Str    | reason: Str {
  long         | "e\u{301}".repeat(14) | "é".repeat(14) | "name"
  marked_label | "4\u{345}K7"          | "4ιk7"         | "unclear"
  lookalike    | "4\u{1fb3}7"          | "4αι7"         | "unclear"
}

test "a spelling that would be shown has to meet the rules for a new name" {
  with_poured(["Huila"], () => {
    unfit = each(Unfit.all)
    name = unfit.typed
    command = each("POUR {name} Huila", "SEAT spring {name} ann", "SEAT spring oslo {name}")
    expect rejection("hana", command) == unfit.reason
    expect send("hana", "LIST\nWHO spring") == "OK 1\nTASTING spring\nOK 0"
  })
}

test "a spelling that couldn't be shown still stands for a name that's in use" {
  with_server(() => {
    unfit = each(Unfit.all)
    (typed, shown) = (unfit.typed, unfit.folded)
    pour(shown, ["Huila"])
    expect rejection("hana", "POUR {typed} Huila") == "exists"
    for names in ["{shown} {shown}", "{typed} {typed} again", "{typed} bo"] {
      expect send("hana", "SEAT {typed} {names}").starts_with("OK ")
    }

    expect rejection("hana", "SEAT {typed} {typed} {typed}") == "taken"
    expect send("hana", "WHO {typed}") == "OK 2\nTASTER {shown} {shown} 0/1\nTASTER bo {shown} 0/1"
  })
}

// ## Coffees

// Those with one `lot` are the same coffee.
table Entry  | typed: Str       | shown: Str       | lot: Int {
  joined     | "SL28"           | "SL28"           | 1
  lower      | "sl28"           | "sl28"           | 1
  pasted     | "SL\u{200b}28"   | "SL\u{200b}28"   | 1
  apart      | "SL 28"          | "SL 28"          | 2
  far_apart  | " sl  28 "       | "sl 28"          | 2
  accented   | "Paraíso"        | "Paraíso"        | 3
  decomposed | "PARAI\u{301}SO" | "PARAI\u{301}SO" | 3
  unaccented | "Paraiso"        | "Paraiso"        | 4
}

type Entries = List<Entry> where 1 <= it.size <= 32

test "POUR lists each coffee once, with the cups and duplicates that the report will have" (
  entries: Entries,
) {
  set_time_limit(120s)
  var firsts = List<Entry>()
  for entry in entries {
    if firsts.all(first => first.lot != entry.lot) { firsts.push(entry) }
  }

  with_server(() => {
    reply = send("hana", "POUR spring {entries.map(entry => entry.typed).join("|")}").lines()
    expect reply[0] == "OK {firsts.size}" and reply.size == firsts.size + 1

    _ = invite("oslo", "ann")
    results = send("hana", "REVEAL spring anyway\nREPORT spring").lines()
    for at, first in firsts {
      cups = entries.count(entry => entry.lot == first.lot)
      expect reply[at + 1] == "COFFEE {cups} {first.shown}"

      about = results.filter(line => line.ends_with(") {first.shown}"))
      expect about.count(line => line.starts_with("CUP ")) == cups
      expect about.any(line => line.starts_with("DUPLICATE ")) == (cups > 1)
    }
  })
}

test "pouring lists the different coffees, so that a duplicate that didn't take shows" {
  with_server(() => {
    command = "POUR s SL28 | Huila washed | SL 28 | huila  WASHED"
    expect send("hana", command) == "OK 3\nCOFFEE 1 SL28\nCOFFEE 2 Huila washed\nCOFFEE 1 SL 28"
    expect rejection("hana", command) == "exists"
  })
}

test "an invisible character doesn't keep a duplicate out of the report" {
  with_server(() => {
    expect send("hana", "POUR spring Huila | Huila\u{200b}") == "OK 1\nCOFFEE 2 Huila"
    _ = invite("Oslo", "Ann")
    expect send("hana", "REVEAL spring anyway\nREPORT spring").contains("DUPLICATE Ann")
  })
}

test "a direction mark is ignored in comparing coffees, and refused in a new name" {
  with_server(() => {
    expect send("hana", "POUR spring حراز | حراز\u{200f}") == "OK 1\nCOFFEE 2 حراز"
    expect rejection("hana", "SEAT spring Oslo علي\u{200f}") == "name"
  })
}
