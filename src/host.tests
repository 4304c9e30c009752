import server/scenarios
import ./clients { invite, send, with_server }

with scenarios

// Those with one `lot` are the same coffee.
table Entry  | typed: Str       | shown: Str       | lot: Int {
  joined     | "SL28"           | "SL28"           | 1
  lower      | "sl28"           | "sl28"           | 1
  pasted     | "SL\u{200b}28"   | "SL\u{200b}28"   | 1
  apart      | "SL 28"          | "SL 28"          | 2
  far_apart  | " sl  28 "       | "sl 28"          | 2
  accented   | "Paraíso"        | "Paraíso"        | 3
  decomposed | "PARAI\u{301}SO" | "PARAI\u{301}SO" | 3
  unaccented | "Paraiso"        | "Paraiso"        | 4
}

type Entries = List<Entry> where 1 <= it.size <= 32

test "POUR lists each coffee once, with the cups and duplicates that the report will have" (
  entries: Entries,
) {
  set_time_limit(120s)
  var firsts = List<Entry>()
  for entry in entries {
    if firsts.all(first => first.lot != entry.lot) { firsts.push(entry) }
  }

  with_server(() => {
    reply = send("hana", "POUR spring {entries.map(entry => entry.typed).join("|")}").lines()
    expect reply[0] == "OK {firsts.size}" and reply.size == firsts.size + 1

    _ = invite("oslo", "ann")
    results = send("hana", "REVEAL spring anyway\nREPORT spring").lines()
    for at, first in firsts {
      cups = entries.count(entry => entry.lot == first.lot)
      expect reply[at + 1] == "COFFEE {cups} {first.shown}"

      about = results.filter(line => line.ends_with(") {first.shown}"))
      expect about.count(line => line.starts_with("CUP ")) == cups
      expect about.any(line => line.starts_with("DUPLICATE ")) == (cups > 1)
    }
  })
}
