// Opens stores that earlier builds saved.
import server/scenarios
import ./clients {
  invite, invite_again, receive, rejection, restart, send, usual_form, with_server,
}

with scenarios

fn with_old_store(files: [(Str, [u8])], scenario: fn()) {
  paths = files.map(((name, _)) => "data/{name}")
  with_server(List.filled_by(paths.size, at => (paths[at][..], files[at].1)), scenario)
}

// This was saved when names were kept in lower case and spaced labels were let through. The
// commands were:
//
//     hana: POUR Spring Huila | Guji
//     hana: SEAT Spring Oslo Ann        (her Guji is 4A0, and her Huila 5Z0)
//     hana: SEAT Spring Köln Groß       (his Guji is 3N1)
//     Ann:  SCORE 4A0 88
//     Ann:  SAY 4A0 is jasmine
//     Ann:  SAY 4 A 0 is sour
const folded_names = embed "../../test/folded-names/"
const ann_key = "cf98b32da8424977fc9ef38a6dbcd510"
const gross_key = "aa19b735199482129376e17ab503f079"

test "a tasting that an earlier build saved opens with its keys, scores and remarks" {
  with_old_store(folded_names, () => {
    expect send("ann", "JOIN {ann_key}")
      == "OK taster ann oslo\nREMARK 1 ann: 4A0 is jasmine\nREMARK 2 ann: 4 A 0 is sour"
    expect send("ann", "CUPS") == "OK 2\nCUP 4A0 88.00\nCUP 5Z0 unscored"
    expect rejection("ann", "SCORE 4A0 90") == "locked"
    expect send("gross", "JOIN {gross_key}\nSCORE 3N1 85")
      == "OK taster gross köln\nREMARK 1 ann: 4 A 0 is sour\nOK\nREMARK 2 ann: 3N1 is jasmine"
  })
}

test "names that were saved in lower case stay so, however they're typed again" {
  with_old_store(folded_names, () => {
    expect rejection("hana", "POUR Spring Nyeri") == "exists"
    expect send("ann", "JOIN {invite_again("Oslo", "Ann")} 2") == "OK taster ann oslo"
    _ = invite_again("Köln", "Groß")

    restart()
    expect send("hana", "LIST\nWHO Spring")
      == "OK 1\nTASTING spring\nOK 2\nTASTER ann oslo 1/2\nTASTER gross köln 0/2"
  })
}

// This was saved before there were forms. The commands were:
//
//     hana: POUR s Guji
//     hana: SEAT s Oslo Ann        (her Guji is 3J8)
//     Ann:  SCORE 3J8 85
const no_form = embed "../../test/no-form/"
const no_form_key = "d5e5d202ef988bb3b962d8253afd1029"

test "a tasting that was saved before there were forms has none, and is scored as before" {
  with_old_store(no_form, () => {
    expect send("ann", "JOIN {no_form_key}\nCUPS") == "OK taster Ann Oslo\nOK 1\nCUP 3J8 85.00"
    expect send("ann", "FORM") == "OK 0" and rejection("hana", "FORM s {usual_form}") == "started"
    expect send("ann", "SCORE 3J8 86\nCUPS") == "OK\nOK 1\nCUP 3J8 86.00"

    expect send("hana", "REVEAL s") == "OK" and receive("ann").starts_with("REVEALED 1")
    expect send("ann", "SUMMARY") == "OK 1\nRANK 1 86.00 (Oslo 86.00) Guji"
  })
}

// This was saved when i and ı, accents on Greek letters and joiners made names differ, and when
// small capitals and ❸ didn't make a look-alike. The commands were:
//
//     hana:   POUR Kış Huila | Guji
//     hana:   POUR KIŞ Nyeri | Sidama
//     hana:   SEAT Kış İzmir Yıldız        (her Guji is 5B2)
//     hana:   SEAT Kış İzmir YILDIZ
//     Yıldız: SCORE 5B2 88
//     Yıldız: SAY 5B2 is jasmine, unlike ❸A❻
//     hana:   POUR Yaz Yıkanmış | YIKANMIŞ
//     hana:   FORM Yaz Tatlılık 0 10 | TATLILIK 0 20
//     hana:   SEAT Yaz …                   (for each of `yaz_seats`)
//     Νίκος:  MARK 0N9 Tatlılık 7 TATLILIK 15
const twin_names = embed "../../test/twin-names/"
const yildiz_key = "e3a003303ee9ed83e9181637891db577"
const capitals_key = "d2ffeea2bbf65d7a7acf88c65a64af9c"

const yaz_seats = [
  ("İzmir", "Νίκος", "1080e94bd114d2e070e16df3d5b3e634"),
  ("İZMİR", "ΝΙΚΟΣ", "b6fa18dc73dfe26305b1b3ecd207b831"),
  ("3ᴀ6", "محمد\u{200c}رضا", "32ea6298d3f2a850c0fd161682d018e7"),
  ("3ᴀ6", "محمدرضا", "7d83eedec91c775c317985619b9e4e92"),
  ("3ᴀ6", "4ᴋ7", "88a4d22f47e2b1d5a93619cca014e1ac"),
]

test "two saved tastings or tasters of one name both stay, and each has its own spelling" {
  with_old_store(twin_names, () => {
    who = "OK 2\nTASTER Yıldız İzmir 1/2\nTASTER YILDIZ İzmir 0/2"
    expect send("hana", "LIST") == "OK 3\nTASTING KIŞ\nTASTING Kış\nTASTING Yaz"
    expect send("hana", "WHO Kış\nWHO KIŞ") == "{who}\nOK 0"
    expect send("first", "JOIN {yildiz_key}")
      == "OK taster Yıldız İzmir\nREMARK 1 Yıldız: 5B2 is jasmine, unlike ❸A❻"
    expect send("second", "JOIN {capitals_key}") == "OK taster YILDIZ İzmir"

    key = invite_again("İzmir", "YILDIZ", tasting: "Kış")
    expect receive("second").starts_with("ERR denied")
    expect send("phone", "JOIN {key}") == "OK taster YILDIZ İzmir"

    expect send("hana", "DELETE KIŞ\nLIST\nWHO Kış") == "OK\nOK 2\nTASTING Kış\nTASTING Yaz\n{who}"
    expect send("first", "CUPS") == "OK 2\nCUP 5B2 88.00\nCUP 6P9 unscored"
  })
}

test "each saved taster gets a new key by their own spelling, and nobody else loses theirs" {
  with_old_store(twin_names, () => {
    for (table_name, name, key) in yaz_seats {
      expect send(name, "JOIN {key}") == "OK taster {name} {table_name}"
    }

    (table_name, name, _) = each(yaz_seats)
    expect rejection("hana", "SEAT Yaz {table_name} {name}") == "taken"
    key = invite_again(table_name, name, tasting: "Yaz")
    expect send("phone", "JOIN {key}") == "OK taster {name} {table_name}"
    for (_, other, _) in yaz_seats {
      expect receive(other).starts_with("ERR denied") == (other == name)
    }
  })
}

test "each saved table is listed, and takes a latecomer, by its own spelling" {
  with_old_store(twin_names, () => {
    (table_name, sheet) = each(
      ("İzmir", "POUR 0N9 YIKANMIŞ\nPOUR 2Q8 Yıkanmış"),
      ("İZMİR", "POUR 1J5 Yıkanmış\nPOUR 5J7 YIKANMIŞ"),
      ("3ᴀ6", "POUR 1U2 YIKANMIŞ\nPOUR 1U3 Yıkanmış"),
    )
    expect send("hana", "SHEET Yaz {table_name}") == "OK 2\n{sheet}"
    key = invite(table_name, "Can", tasting: "Yaz")
    expect send("can", "JOIN {key}") == "OK taster Can {table_name}"
    expect rejection("hana", "SEAT Yaz İzmir ΝΙΚΟΣ again") == "seated"
  })
}

test "each saved attribute keeps its mark, and is marked by its own spelling" {
  with_old_store(twin_names, () => {
    _ = send("nikos", "JOIN {yaz_seats[0].2}")
    expect send("nikos", "MARKS 0N9") == "OK 2\nMARK Tatlılık 7.00\nMARK TATLILIK 15.00"
    expect send("nikos", "MARK 0N9 TATLILIK 19\nMARK 2Q8 TATLILIK 12 tatlılık 3\nCUPS")
      == "OK\nOK\nOK 2\nCUP 0N9 26.00\nCUP 2Q8 15.00"
    expect send("hana", "FORM Yaz Tatlılık 0 10 | TATLILIK 0 20") == "OK"
  })
}

test "no spelling adds a third to two saved names, and another spelling finds the first" {
  with_old_store(twin_names, () => {
    expect rejection("hana", "POUR KİŞ Huila") == "exists"
    expect rejection("hana", "SEAT Kış izmir Yildız") == "taken"
    expect send("hana", "SHEET Yaz izmir") == send("hana", "SHEET Yaz İzmir")
    expect send("hana", "WHO KİŞ") == send("hana", "WHO KIŞ")

    // Once one is deleted, its spelling is just another of the one that's left.
    expect send("hana", "DELETE KIŞ") == "OK" and rejection("hana", "POUR KIŞ Huila") == "exists"
    expect send("hana", "WHO KIŞ") == send("hana", "WHO Kış")
  })
}

// This was saved when a taster or a table could be called "again". The commands were:
//
//     hana:  POUR s Huila | Guji
//     hana:  SEAT s Neiva José
//     José:  SCORE 5Q2 84
//     José:  SCORE 5U5 88
//     hana:  SEAT s José again
//     hana:  SEAT s again Bo
//     hana:  POUR t Nyeri
//     hana:  SEAT t AGAIN Again
//     Again: SCORE 2Y6 86
const named_again = embed "../../test/named-again/"

const again_seats = [
  ("s", "Neiva", "José", "c4e47da3f8ea8f765ccede0f4503fbc5", "2\nCUP 5Q2 84.00\nCUP 5U5 88.00"),
  (
    "s",
    "José",
    "again",
    "5a94dea5efa5f6cea2f54ac87f188f62",
    "2\nCUP 1J2 unscored\nCUP 5N0 unscored",
  ),
  ("s", "again", "Bo", "5912a825e624829c33aee0eb5b0e8f1f", "2\nCUP 1R1 unscored\nCUP 4U0 unscored"),
  ("t", "AGAIN", "Again", "a43360863b9454cc9c12b390869e0484", "1\nCUP 2Y6 86.00"),
]

test "a taster or a table that was saved as again keeps its keys, scores and sheet" {
  with_old_store(named_again, () => {
    for (_, table_name, name, key, cups) in again_seats {
      expect send(name, "JOIN {key}\nCUPS") == "OK taster {name} {table_name}\nOK {cups}"
    }

    expect send("hana", "WHO s")
      == "OK 3\nTASTER José Neiva 2/2\nTASTER again José 0/2\nTASTER Bo again 0/2"
    expect send("hana", "SHEET s again") == "OK 2\nPOUR 1R1 Huila\nPOUR 4U0 Guji"

    // Each can get a new key, and nobody else loses theirs.
    (tasting, table_name, name, _, cups) = each(again_seats)
    key = invite_again(table_name, name, tasting: tasting)
    expect send("phone", "JOIN {key}\nCUPS") == "OK taster {name} {table_name}\nOK {cups}"
    for (_, _, other, _, _) in again_seats {
      expect receive(other).starts_with("ERR denied") == (other == name)
    }
  })
}

test "a table that was saved as again takes no latecomer, and a saved name isn't guessed at" {
  with_old_store(named_again, () => {
    who = send("hana", "WHO s")
    expect rejection("hana", "SEAT s {each("José again", "again Cy", "again Bo")}") == "usage"
    expect send("hana", "WHO s") == who
    for (_, table_name, name, key, _) in again_seats {
      expect send(name, "JOIN {key}") == "OK taster {name} {table_name}"
    }
  })
}
