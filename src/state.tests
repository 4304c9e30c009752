// Opens stores that earlier builds saved.
import server/scenarios { close, power_loss, start }
import ./clients { hana_token, invite_again, receive, rejection, send, usual_form, with_server }

with scenarios

fn with_old_store(files: [(Str, [u8])], scenario: fn()) {
  paths = files.map(((name, _)) => "data/{name}")
  with_server(List.filled_by(paths.size, at => (paths[at][..], files[at].1)), scenario)
}

// This was saved when names were kept in lower case and spaced labels were let through. The
// commands were:
//
//     hana: POUR Spring Huila | Guji
//     hana: SEAT Spring Oslo Ann        (her Guji is 4A0, and her Huila 5Z0)
//     hana: SEAT Spring Köln Groß       (his Guji is 3N1)
//     Ann:  SCORE 4A0 88
//     Ann:  SAY 4A0 is jasmine
//     Ann:  SAY 4 A 0 is sour
const folded_names = embed "../test/folded-names/"
const ann_key = "cf98b32da8424977fc9ef38a6dbcd510"
const gross_key = "aa19b735199482129376e17ab503f079"

test "a tasting that an earlier build saved opens with its keys, scores and remarks" {
  with_old_store(folded_names, () => {
    expect send("ann", "JOIN {ann_key}")
      == "OK taster ann oslo\nREMARK 1 ann: 4A0 is jasmine\nREMARK 2 ann: 4 A 0 is sour"
    expect send("ann", "CUPS") == "OK 2\nCUP 4A0 88.00\nCUP 5Z0 unscored"
    expect rejection("ann", "SCORE 4A0 90") == "locked"
    expect send("gross", "JOIN {gross_key}\nSCORE 3N1 85")
      == "OK taster gross köln\nREMARK 1 ann: 4 A 0 is sour\nOK\nREMARK 2 ann: 3N1 is jasmine"
  })
}

test "names that were saved in lower case stay so, however they're typed again" {
  with_old_store(folded_names, () => {
    expect rejection("hana", "POUR Spring Nyeri") == "exists"
    expect send("ann", "JOIN {invite_again("Oslo", "Ann")} 2") == "OK taster ann oslo"
    _ = invite_again("Köln", "Groß")

    power_loss()
    start([])
    close("hana")
    expect send("hana", "HOST {hana_token}\nLIST\nWHO Spring")
      == "OK host hana\nOK 1\nTASTING spring\nOK 2\nTASTER ann oslo 1/2\nTASTER gross köln 0/2"
  })
}

// This was saved before there were forms. The commands were:
//
//     hana: POUR s Guji
//     hana: SEAT s Oslo Ann        (her Guji is 3J8)
//     Ann:  SCORE 3J8 85
const no_form = embed "../test/no-form/"
const no_form_key = "d5e5d202ef988bb3b962d8253afd1029"

test "a tasting that was saved before there were forms has none, and is scored as before" {
  with_old_store(no_form, () => {
    expect send("ann", "JOIN {no_form_key}\nCUPS") == "OK taster Ann Oslo\nOK 1\nCUP 3J8 85.00"
    expect send("ann", "FORM") == "OK 0" and rejection("hana", "FORM s {usual_form}") == "started"
    expect send("ann", "SCORE 3J8 86\nCUPS") == "OK\nOK 1\nCUP 3J8 86.00"

    expect send("hana", "REVEAL s") == "OK" and receive("ann").starts_with("REVEALED 1")
    expect send("ann", "SUMMARY") == "OK 1\nRANK 1 86.00 (Oslo 86.00) Guji"
  })
}
