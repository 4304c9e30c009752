// Marking cups on a form.
import tasks
import server/scenarios
import ./clients {
  Cupper, guji, huila, receive, rejection, restart, send, two_coffees, usual_form, wait_for_disk,
  with_poured, with_tasting,
}
import ../protocol { refusal }

with scenarios

// What MARKS answers on the usual form.
fn card(aroma: Str, acidity: Str, defects: Str) -> Text {
  "OK 3\nMARK Aroma {aroma}\nMARK Acidity {acidity}\nMARK defects {defects}"
}

test "a cup is unscored until its last mark, and a remark then locks every mark" {
  with_tasting(form: usual_form, (ann, bo) => {
    cup = ann.labels[guji]
    _ = send("Bo", "SAY {bo.labels[guji]} is sour")
    expect send("Ann", "MARK {cup.lower_ascii()} aroma 43 ACIDITY 44,5") == "OK"
    expect send("Ann", "CUPS").contains("CUP {cup} unscored")
    expect send("Ann", "WHO").contains("TASTER Ann Oslo 0/3")

    restart()
    expect ann.rejoin() == "OK taster Ann Oslo"
    expect send("Ann", "MARKS {cup}") == card("43.00", "44.50", "unmarked")
    expect send("Ann", "MARK {cup} defects -2 aroma 42") == "OK\nREMARK 1 Bo: {cup} is sour"
    expect send("Ann", "CUPS").contains("CUP {cup} 84.50")
    expect send("Ann", "WHO").contains("TASTER Ann Oslo 1/3")

    // These would leave the sum as it is.
    expect rejection("Ann", "MARK {cup} aroma 43 acidity 43.5") == "locked"
    expect send("Ann", "MARK {cup} aroma 42\nMARKS {cup}")
      == "OK\n{card("42.00", "44.50", "-2.00")}"

    ann.mark_all(huila, "41 42 0")
    expect send("Ann", "MARK {ann.labels[huila]} defects -4") == "OK"
    expect send("Ann", "CUPS").contains("CUP {ann.labels[huila]} 79.00")
  })
}

test "a MARK that's refused sets none of its marks" {
  with_tasting(form: usual_form, (ann, bo) => {
    (cup, other) = (ann.labels[guji], bo.labels[guji])
    expect rejection("Ann", "MARK {cup} aroma 43 acidity 50.25") == "score"
    expect rejection("Ann", "MARK {cup} defects 2") == "score"
    expect rejection("Ann", "MARK {cup} aroma 43 body 40") == "attribute"
    expect rejection("Ann", "MARK {cup} aroma 43 AROMA 43") == "attribute"
    expect rejection("Ann", "MARK {cup} aroma") == "usage"
    expect rejection("Ann", "MARK {other} aroma 43") == "label"
    expect rejection("Ann", "MARKS {other}") == "label"
    expect rejection("Ann", "SCORE {cup} 85") == "method"

    for points in ["29.99", "43.125", "500", "good", "99999999999999999999"] {
      expect rejection("Ann", "MARK {cup} defects 0 aroma {points}") == "score"
    }

    expect rejection("Ann", "MARK {cup} aroma 500 acidity: 40") == "attribute"
    expect rejection("Ann", "MARK {cup} aroma 43 acidity") == "usage"
    expect rejection("Ann", "MARKS") == "usage" and rejection("hana", "MARKS {cup}") == "unknown"
    expect send("Ann", "MARKS {cup}") == card("unmarked", "unmarked", "unmarked")
  })
}

test "a label isn't taken as a bound or a mark" {
  with_poured(two_coffees, () => {
    expect rejection("hana", "FORM spring Aroma 0 1e2") == "form"
    expect send("hana", "FORM spring Aroma 0 50 | Tatlılık 0 50") == "OK"

    cup = Cupper("Oslo", "Ann").labels[0]
    expect rejection("Ann", "MARK {cup} aroma 4E1 tatlılık 40") == "score"
    expect send("Ann", "MARKS {cup}") == "OK 2\nMARK Aroma unmarked\nMARK Tatlılık unmarked"
  })
}

test "a mark may be at either bound, and typed in full width" {
  with_tasting(form: usual_form, (ann, _) => {
    cup = ann.labels[guji]
    ann.mark_all(guji, "３０ 50，0 －２０．０")
    expect send("Ann", "MARKS {cup}") == card("30.00", "50.00", "-20.00")
  })
}

test "marks can add up to 0 or to 100, and a mark of 0 isn't a missing one" {
  with_poured(["Huila"], () => {
    _ = send("hana", "FORM spring Süße 100 100 | faults -100 0")
    cup = Cupper("Oslo", "Ann").labels[0]
    expect send("Ann", "MARK {cup} faults 0\nCUPS") == "OK\nOK 1\nCUP {cup} unscored"
    expect send("Ann", "MARK {cup} SU\u{308}SSE 100\nCUPS") == "OK\nOK 1\nCUP {cup} 100.00"
    expect send("Ann", "MARK {cup} faults -100\nCUPS") == "OK\nOK 1\nCUP {cup} 0.00"
  })
}

test "without a form there are no marks" {
  with_poured(["Huila"], () => {
    cup = Cupper("Oslo", "Ann").labels[0]
    expect rejection("Ann", each("MARK {cup} aroma 43", "MARKS {cup}")) == "method"
  })
}

test "a partly marked cup holds up the reveal, which makes its marks final" {
  with_tasting(form: usual_form, (ann, bo) => {
    cup = bo.labels[huila]
    for at in 0..3 { ann.mark_all(at, "41 42 0") }
    for at in 1..3 { bo.mark_all(at, "45 43 0") }
    expect send("Bo", "MARK {cup} aroma 50 acidity 50\nSAY {cup}!")
      == "OK\nOK you'll hear it once you score {cup}"
    expect rejection("hana", "REVEAL spring") == "unfinished"

    expect send("hana", "REVEAL spring anyway") == "OK"
    expect receive("Bo").contains("CUP {cup} not compared (Ann 83.00, Bo unscored) Huila")
    expect rejection("Bo", "MARK {cup} defects 0") == "revealed"
    expect rejection("Bo", "MARK {bo.labels[guji]} aroma 43 acidity 45") == "revealed"
    expect send("Bo", "MARK {cup} aroma 50") == "OK"
  })
}

// ## Races and failures

test "marks that one taster sends from three devices at once are all kept, and score the cup" {
  with_tasting(form: usual_form, (ann, bo) => {
    cup = ann.labels[guji]
    _ = send("Bo", "SAY {bo.labels[guji]} is sour")
    devices = [("Ann", "aroma 43"), ("phone", "acidity 44"), ("tablet", "defects -2")]
    for (device, _) in devices[1..] { _ = send(device, "JOIN {ann.key}") }

    heard = simulate(only: [], () => tasks.map(devices, ((device, mark)) => {
      send(device, "MARK {cup} {mark}")
    }))

    for at, (device, _) in devices {
      expect "{heard[at]}\n{receive(device)}".trim_end() == "OK\nREMARK 1 Bo: {cup} is sour"
    }

    expect send("Ann", "MARKS {cup}") == card("43.00", "44.00", "-2.00")
    expect send("Ann", "CUPS").contains("CUP {cup} 85.00")
  })
}

test "marks that race with a remark or the reveal are all changed first, or all refused" {
  with_tasting(form: usual_form, (ann, bo) => {
    cup = ann.labels[guji]
    ann.mark_all(guji, "41 42 0")
    (rival, line, reason) = each(
      ("Bo", "SAY {bo.labels[guji]} is sour", refusal(:locked)),
      ("hana", "REVEAL spring anyway", refusal(:revealed)),
    )
    (_, reply) = simulate(
      only: [],
      () => tasks.all(() => send(rival, line), () => send("Ann", "MARK {cup} aroma 45 acidity 45")),
    )

    _ = receive("Ann")
    if reply.lines().has(reason) {
      expect send("Ann", "MARKS {cup}") == card("41.00", "42.00", "0.00")
    } else {
      expect reply.starts_with("OK")
        and send("Ann", "MARKS {cup}") == card("45.00", "45.00", "0.00")
    }
  })
}

test "whatever fails, a cup's last marks are saved with its score and its remark, or none is" {
  with_tasting(form: usual_form, (ann, bo) => {
    cup = ann.labels[guji]
    _ = send("Bo", "SAY {bo.labels[guji]} is sour")
    _ = send("Ann", "MARK {cup} aroma 43")
    heard = simulate(() => send("Ann", "MARK {cup} acidity 44 defects -2"))

    wait_for_disk()
    if ann.rejoin() == "OK taster Ann Oslo\nREMARK 1 Bo: {cup} is sour" {
      expect send("Ann", "MARKS {cup}") == card("43.00", "44.00", "-2.00")
      expect send("Ann", "CUPS").contains("CUP {cup} 85.00")
      expect rejection("Ann", "MARK {cup} aroma 44") == "locked"
    } else {
      expect not heard.contains("OK") and not heard.contains("sour")
      expect send("Ann", "MARKS {cup}") == card("43.00", "unmarked", "unmarked")
      expect send("Ann", "CUPS").count("unscored") == 3
    }
  })
}
