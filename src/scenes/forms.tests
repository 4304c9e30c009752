// Setting and replacing a cupping form.
import tasks
import server/scenarios
import ./clients { invite, rejection, send, sign_in, usual_form, with_poured }

with scenarios

const usual_listing = """
  OK 3
  ATTRIBUTE Aroma 30.00 50.00
  ATTRIBUTE Acidity 30.00 50.00
  ATTRIBUTE defects -20.00 0.00
  """

fn numbered_form(size: Size) -> Text { List.filled_by(size, at => "a{at} 0 1").join("|") }

test "a form can be replaced until someone is seated" {
  with_poured(() => {
    expect send("hana", "FORM spring") == "OK 0"
    expect send("hana", "FORM spring overall 0 100\nFORM spring")
      == "OK\nOK 1\nATTRIBUTE overall 0.00 100.00"
    expect send("hana", "FORM spring {usual_form}") == "OK"

    _ = send("ann", "JOIN {invite("Oslo", "Ann")}")
    expect send("ann", "FORM") == usual_listing
    expect send("hana", "FORM spring {usual_form}") == "OK"
    expect rejection("hana", "FORM spring overall 0 100") == "started"
    expect send("hana", "FORM spring") == usual_listing
  })
}

test "a bad form is refused, and leaves the one before it" {
  with_poured(() => {
    _ = send("hana", "FORM spring {usual_form}")
    for (typed, reason) in [
      ("a 0 60 | b 0 41", "form"),
      ("a 0 50 | b -1 0", "form"),
      ("a 0 5 | A 0 5", "form"),
      ("Groß 0 5 | b 0 5 | GROSS 0 5", "form"),
      ("a 9 6", "form"),
      (numbered_form(13)[..], "form"),
      ("a 50 100.01 | b -50 -50", "form"),
      ("a 60 60 | b 60 60 | c -100.01 -20", "form"),
      ("a 0 99999999999999999999", "form"),
      ("a 0 90000000000000000 | b 0 90000000000000000", "form"),
      ("a 0 5.125", "form"),
      ("a low high", "form"),
      ("a 0", "usage"),
      ("a 0 5 b 0 5", "usage"),
      ("a 0 5 |", "usage"),
      ("cup4K7 0 10", "unclear"),
      ("4\u{345}K7 0 10", "unclear"),
      ("body: 0 10", "name"),
      ("body\u{200b} 0 10", "name"),
    ] {
      expect rejection("hana", "FORM spring {typed}") == reason
    }

    expect send("hana", "FORM spring") == usual_listing
  })
}

test "a form may reach each of its limits" {
  with_poured(() => {
    expect send("hana", "FORM spring {numbered_form(12)}\nFORM spring").starts_with("OK\nOK 12\n")
    expect send("hana", "FORM spring a 100 100|b －１００ -0,5|c 0 ０．５\nFORM spring")
      == "OK\nOK 3\nATTRIBUTE a 100.00 100.00\nATTRIBUTE b -100.00 -0.50\nATTRIBUTE c 0.00 0.50"
  })
}

test "the present form has the same names and bounds in the same order, however it's spelled" {
  with_poured(() => {
    respelled = "AROMA 30,0 50.00|acidity 30 50|Defects -20 -0"
    expect send("hana", "FORM spring {respelled}\nFORM spring {usual_form}") == "OK\nOK"
    _ = invite("Oslo", "Ann")
    expect send("hana", "FORM spring {respelled}") == "OK"
    for other in [
      "Acidity 30 50 | Aroma 30 50 | defects -20 0",
      "Aroma 30 50 | Acidity 30 50 | defects -19 0",
      "Aroma 30 50 | Acidity 30 49 | defects -20 0",
      "Aroma 30 50 | Acidity 30 50",
      "{usual_form} | body 0 0",
      "a 9 6",
    ] {
      expect rejection("hana", "FORM spring {other}") == "started"
    }

    expect send("hana", "FORM spring") == usual_listing
  })
}

test "only a tasting's own host can set its form" {
  with_poured(() => {
    sign_in("ivo", host: "ivo")
    expect rejection("ivo", "FORM spring{each("", " a 0 5")}") == "missing"
    _ = send("ann", "JOIN {invite("Oslo", "Ann")}")
    expect rejection("ann", "FORM spring a 0 5") == "usage" and rejection("hana", "FORM") == "usage"
  })
}

test "a form that races with the first seat is either set first or refused" {
  with_poured(() => {
    sign_in("laptop")
    (reply, _) = simulate(
      only: [],
      () => tasks.all(
        () => send("laptop", "FORM spring {usual_form}"),
        () => invite("Oslo", "Ann"),
      ),
    )
    expect reply == "OK" or reply.starts_with("ERR started ")
    expect send("hana", "FORM spring") == if reply == "OK" { usual_listing } else { "OK 0" }
  })
}
