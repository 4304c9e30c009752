import server/scenarios
import ./clients { invite, pour, rejection, send, with_server }

with scenarios

// ## Coffees

// Those with one `lot` are the same coffee.
table Entry  | typed: Str       | shown: Str       | lot: Int {
  joined     | "SL28"           | "SL28"           | 1
  lower      | "sl28"           | "sl28"           | 1
  pasted     | "SL\u{200b}28"   | "SL\u{200b}28"   | 1
  apart      | "SL 28"          | "SL 28"          | 2
  far_apart  | " sl  28 "       | "sl 28"          | 2
  accented   | "Paraíso"        | "Paraíso"        | 3
  decomposed | "PARAI\u{301}SO" | "PARAI\u{301}SO" | 3
  unaccented | "Paraiso"        | "Paraiso"        | 4
}

type Entries = List<Entry> where 1 <= it.size <= 32

test "POUR lists each coffee once, with the cups and duplicates that the report will have" (
  entries: Entries,
) {
  set_time_limit(120s)
  var firsts = List<Entry>()
  for entry in entries {
    if firsts.all(first => first.lot != entry.lot) { firsts.push(entry) }
  }

  with_server(() => {
    reply = send("hana", "POUR spring {entries.map(entry => entry.typed).join("|")}").lines()
    expect reply[0] == "OK {firsts.size}" and reply.size == firsts.size + 1

    _ = invite("oslo", "ann")
    results = send("hana", "REVEAL spring anyway\nREPORT spring").lines()
    for at, first in firsts {
      cups = entries.count(entry => entry.lot == first.lot)
      expect reply[at + 1] == "COFFEE {cups} {first.shown}"

      about = results.filter(line => line.ends_with(") {first.shown}"))
      expect about.count(line => line.starts_with("CUP ")) == cups
      expect about.any(line => line.starts_with("DUPLICATE ")) == (cups > 1)
    }
  })
}

// ## Names

// Those with one `rank` are the same name, and tastings are listed by it.
table Spelling | typed: Str    | rank: Int {
  lower        | "ann"         | 1
  capital      | "Ann"         | 1
  sharp        | "Groß"        | 2
  doubled      | "GROSS"       | 2
  composed     | "José"        | 3
  decomposed   | "jose\u{301}" | 3
  greek        | "Νίκος"       | 4
  greek_upper  | "ΝΊΚΟΣ"       | 4
}

type Spellings = List<Spelling> where 1 <= it.size <= 8

test "a tasting keeps its first spelling until it's deleted, and no other makes a second" (
  spellings: Spellings,
  deleted: Spelling,
) {
  set_time_limit(120s)
  with_server(() => {
    var kept = List<Spelling>()
    for round in [spellings, spellings.reversed()] {
      for spelling in round {
        if kept.any(each => each.rank == spelling.rank) {
          expect rejection("hana", "POUR {spelling.typed} Huila") == "exists"
        } else {
          pour(spelling.typed, ["Huila"])
          kept.push(spelling)
        }
      }

      lines = kept.sorted_by(each => each.rank).map(each => "TASTING {each.typed}")
      expect send("hana", "LIST") == "OK {kept.size}\n{lines.join("\n")}"
      _ = send("hana", "DELETE {deleted.typed}")
      kept.retain(each => each.rank != deleted.rank)
    }
  })
}

// Each of these breaks a rule for names as it's typed, but not once its case is folded.
table Unfit    | typed: Str            | folded: Str    | reason: Str {
  long         | "e\u{301}".repeat(14) | "é".repeat(14) | "name"
  marked_label | "4\u{345}K7"          | "4ιk7"         | "unclear"
  lookalike    | "4\u{1fb3}7"          | "4αι7"         | "unclear"
}

test "a spelling that would be shown has to meet the rules for a new name" {
  with_server(() => {
    pour("spring", ["Huila"])
    unfit = each(Unfit.all)
    name = unfit.typed
    command = each("POUR {name} Huila", "SEAT spring {name} ann", "SEAT spring oslo {name}")
    expect rejection("hana", command) == unfit.reason
    expect send("hana", "LIST\nWHO spring") == "OK 1\nTASTING spring\nOK 0"
  })
}

test "a spelling that couldn't be shown still stands for a name that's in use" {
  with_server(() => {
    unfit = each(Unfit.all)
    (typed, shown) = (unfit.typed, unfit.folded)
    pour(shown, ["Huila"])
    expect rejection("hana", "POUR {typed} Huila") == "exists"
    for names in ["{shown} {shown}", "{typed} {typed} again", "{typed} bo"] {
      expect send("hana", "SEAT {typed} {names}").starts_with("OK ")
    }

    expect rejection("hana", "SEAT {typed} {typed} {typed}") == "taken"
    expect send("hana", "WHO {typed}") == "OK 2\nTASTER {shown} {shown} 0/1\nTASTER bo {shown} 0/1"
  })
}
