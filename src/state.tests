// Opens a store that an earlier build saved, when names were kept in lower case and spaced labels
// were let through. The commands were:
//
//     hana: POUR Spring Huila | Guji
//     hana: SEAT Spring Oslo Ann        (her Guji is 4A0, and her Huila 5Z0)
//     hana: SEAT Spring Köln Groß       (his Guji is 3N1)
//     Ann:  SCORE 4A0 88
//     Ann:  SAY 4A0 is jasmine
//     Ann:  SAY 4 A 0 is sour
import server/scenarios { close, power_loss, start }
import ./clients { hana_token, invite, rejection, send, with_server }

with scenarios

const old_store = embed "../test/folded-names/"
const ann_key = "cf98b32da8424977fc9ef38a6dbcd510"
const gross_key = "aa19b735199482129376e17ab503f079"

fn with_old_store(scenario: fn()) {
  paths = old_store.map(((name, _)) => "data/{name}")
  with_server(List.filled_by(paths.size, at => (paths[at][..], old_store[at].1)), scenario)
}

test "a tasting that an earlier build saved opens with its keys, scores and remarks" {
  with_old_store(() => {
    expect send("ann", "JOIN {ann_key}")
      == "OK taster ann oslo\nREMARK 1 ann: 4A0 is jasmine\nREMARK 2 ann: 4 A 0 is sour"
    expect send("ann", "CUPS") == "OK 2\nCUP 4A0 88.00\nCUP 5Z0 unscored"
    expect rejection("ann", "SCORE 4A0 90") == "locked"
    expect send("gross", "JOIN {gross_key}\nSCORE 3N1 85")
      == "OK taster gross köln\nREMARK 1 ann: 4 A 0 is sour\nOK\nREMARK 2 ann: 3N1 is jasmine"
  })
}

test "names that were saved in lower case stay so, however they're typed again" {
  with_old_store(() => {
    expect rejection("hana", "POUR Spring Nyeri") == "exists"
    expect send("ann", "JOIN {invite("Oslo", "Ann")} 2") == "OK taster ann oslo"
    _ = invite("Köln", "Groß")

    power_loss()
    start([])
    close("hana")
    expect send("hana", "HOST {hana_token}\nLIST\nWHO Spring")
      == "OK host hana\nOK 1\nTASTING spring\nOK 2\nTASTER ann oslo 1/2\nTASTER gross köln 0/2"
  })
}
