// Swapping two cups.
import tasks
import server/scenarios
import ../characters { widened }
import ./clients {
  Cupper, guji, huila, receive, rejection, restart, send, usual_form, wait_for_disk, with_tasting,
}
import ../protocol { refusal }

with scenarios

const no_duplicates: [Str] = ["Huila", "Guji", "Nyeri"]
const nyeri = 2

fn swap_line(cupper: Cupper, one: Size, other: Size) -> Text {
  "SWAP {cupper.labels[one]} {cupper.labels[other]}"
}

fn score(cupper: Cupper, cup: Size, points: Str) {
  expect send(cupper.name, "SCORE {cupper.labels[cup]} {points}") == "OK"
}

// What CUPS shows for each cup, in the order poured.
fn scores(cupper: Cupper) -> Text {
  lines = send(cupper.name, "CUPS").lines()
  expect lines.size == 4 and lines[0] == "OK 3"
  cupper.labels
    .flat_map(label => lines.filter_map(line => line.strip_prefix("CUP {label} ")))
    .join(" ")
}

// What MARKS shows for a cup's aroma, acidity and defects.
fn marks(cupper: Cupper, cup: Size) -> Text {
  reply = send(cupper.name, "MARKS {cupper.labels[cup]}")
  ["OK", "3", "MARK", "Aroma", aroma, "MARK", "Acidity", acidity, "MARK", "defects", defects] =
    reply.words().list() else panic("that isn't a card")
  "{aroma} {acidity} {defects}"
}

test "a swap exchanges two scores, leaves a neighbor's alone, and outlasts a restart" {
  with_tasting(no_duplicates, (ann, _) => {
    cy = Cupper("Oslo", "Cy")
    score(cy, huila, "80")
    score(ann, huila, "83")
    score(ann, guji, "88")
    expect send("Ann", swap_line(ann, guji, huila).lower_ascii()) == "OK"
    expect scores(ann) == "88.00 83.00 unscored" and scores(cy) == "80.00 unscored unscored"

    restart()
    expect ann.rejoin() == "OK taster Ann Oslo" and cy.rejoin() == "OK taster Cy Oslo"
    expect scores(ann) == "88.00 83.00 unscored" and scores(cy) == "80.00 unscored unscored"
    expect send("Ann", swap_line(ann, huila, guji)) == "OK"
    expect scores(ann) == "83.00 88.00 unscored"
  })
}

test "a swap with an untouched cup moves the score across" {
  with_tasting(no_duplicates, (ann, _) => {
    score(ann, guji, "88")
    expect send("Ann", each(swap_line(ann, guji, nyeri), swap_line(ann, nyeri, guji))) == "OK"
    expect scores(ann) == "unscored unscored 88.00"
    expect send("Ann", "WHO").contains("TASTER Ann Oslo 1/3")

    expect send("Ann", swap_line(ann, huila, guji)) == "OK"
    expect scores(ann) == "unscored unscored 88.00"
    score(ann, guji, "85")
    expect send("Ann", "WHO").contains("TASTER Ann Oslo 2/3")
  })
}

test "a cup that's partly marked hands over just the marks that it has" {
  with_tasting(no_duplicates, usual_form, (ann, _) => {
    ann.mark_all(huila, "41 42 -2")
    expect send("Ann", "MARK {ann.labels[guji]} aroma 44") == "OK"
    expect send("Ann", swap_line(ann, huila, guji)) == "OK"
    expect scores(ann) == "unscored 81.00 unscored"
    expect marks(ann, huila) == "44.00 unmarked unmarked"
    expect marks(ann, guji) == "41.00 42.00 -2.00"

    expect send("Ann", "MARK {ann.labels[huila]} acidity 44 defects 0") == "OK"
    expect scores(ann) == "88.00 81.00 unscored"
  })
}

test "a swap needs two different labels of the taster's own, in any case or width" {
  with_tasting(no_duplicates, (ann, bo) => {
    (cup, foreign) = (ann.labels[huila], bo.labels[guji])
    wide = widened(cup)
    score(ann, huila, "83")
    for words in ["", cup, ann.labels.join(" "), "{cup} {cup.lower_ascii()}", "{wide} {cup}"] {
      expect rejection("Ann", "SWAP {words}") == "usage"
    }

    for words in ["{cup} {foreign}", "{foreign} {cup}", "{cup} second"] {
      expect rejection("Ann", "SWAP {words}") == "label"
    }

    expect rejection("Ann", "SWAP {foreign} {foreign}") == "usage"
    expect rejection("hana", swap_line(ann, huila, guji)) == "unknown"
    expect scores(ann) == "83.00 unscored unscored"

    expect send("Ann", "SWAP {ann.labels[guji]}\u{3000}{wide}") == "OK"
    expect scores(ann) == "unscored 83.00 unscored"
  })
}

test "the report and the summary go by where the scores are now" {
  with_tasting(no_duplicates, (ann, bo) => {
    for cup, points in ["88", "83", "85"] { score(ann, cup, points) }
    expect send("Ann", swap_line(ann, huila, guji)) == "OK"
    for cup, points in ["83.5", "87", "85"] { score(bo, cup, points) }
    expect send("hana", "REVEAL spring") == "OK" and receive("Ann").starts_with("REVEALED 3")

    expect send("Ann", "REPORT\nSUMMARY") == """
      OK 3
      CUP {ann.labels[guji]} agreed within 1.00 (Ann 88.00, Bo 87.00) Guji
      CUP {ann.labels[huila]} agreed within 0.50 (Ann 83.00, Bo 83.50) Huila
      CUP {ann.labels[nyeri]} agreed within 0.00 (Ann 85.00, Bo 85.00) Nyeri
      OK 5
      RANK 1 87.50 (Oslo 88.00, Neiva 87.00) Guji
      RANK 2 85.00 (Oslo 85.00, Neiva 85.00) Nyeri
      RANK 3 83.25 (Oslo 83.00, Neiva 83.50) Huila
      LEAN Ann +0.08
      LEAN Bo -0.08
      """
  })
}

// ## Remarks and the reveal

test "a score that's moved releases its new cup's remarks, and is locked there" {
  with_tasting(no_duplicates, (ann, bo) => {
    score(ann, huila, "83")
    _ = send("Bo", "SAY {bo.labels[huila]} or {bo.labels[guji]}?\nSAY {bo.labels[guji]} is sour")
    expect send("Ann", swap_line(ann, huila, guji)) == "OK\nREMARK 1 Bo: {ann.labels[guji]} is sour"

    expect rejection("Ann", each(swap_line(ann, huila, guji), swap_line(ann, guji, huila)))
      == "locked"
    _ = send("Bo", "SAY {bo.labels[huila]} is sweet")
    expect receive("Ann") == "" and scores(ann) == "unscored 83.00 unscored"
  })
}

test "final marks can't be swapped, even for others with the same sum, unless nothing changes" {
  with_tasting(no_duplicates, usual_form, (ann, bo) => {
    for cup, given in ["41 42 0", "42 41 0", "41 42 0"] { ann.mark_all(cup, given) }
    (rival, line, reason) = each(
      ("Bo", "SAY {bo.labels[huila]} is sweet", "locked"),
      ("hana", "REVEAL spring anyway", "revealed"),
    )
    expect send(rival, line).starts_with("OK") and receive("Ann") != ""

    expect rejection("Ann", swap_line(ann, huila, guji)) == reason
    expect rejection("Ann", swap_line(ann, guji, huila)) == reason
    expect send("Ann", swap_line(ann, huila, nyeri)) == "OK"
    expect marks(ann, huila) == "41.00 42.00 0.00" and marks(ann, guji) == "42.00 41.00 0.00"
  })
}

test "after the reveal, a score can't be moved to an untouched cup" {
  with_tasting(no_duplicates, (ann, bo) => {
    score(ann, huila, "83")
    _ = send("Ann", "SAY {ann.labels[huila]} is sweet")
    expect send("hana", "REVEAL spring anyway") == "OK" and receive("Ann") != ""

    expect rejection("Ann", swap_line(ann, huila, guji)) == "revealed"
    expect rejection("Ann", "SWAP {ann.labels[huila]} {bo.labels[guji]}") == "label"
    expect send("Ann", swap_line(ann, guji, nyeri)) == "OK"
    expect scores(ann) == "83.00 unscored unscored"
  })
}

// ## Races and failures

test "swaps that are sent at once, from two devices and by a neighbor, are each made whole" {
  with_tasting(no_duplicates, (ann, _) => {
    cy = Cupper("Oslo", "Cy")
    score(cy, huila, "80")
    score(ann, huila, "83")
    score(ann, guji, "88")
    _ = send("phone", "JOIN {ann.key}")
    swaps = [("Ann", huila, guji), ("phone", guji, nyeri), ("Cy", huila, guji)]
    replies = simulate(only: [], () => tasks.map(swaps, ((connection, one, other)) => {
      send(connection, swap_line(ann, one, other))
    }))

    expect replies == ["OK", "OK", "OK"]
    expect scores(ann) is "88.00 unscored 83.00" | "unscored 83.00 88.00"
    expect scores(cy) == "unscored 80.00 unscored"
  })
}

test "a swap that races with a remark or the reveal is made first, or is refused" {
  with_tasting(no_duplicates, (ann, bo) => {
    score(ann, huila, "83")
    (rival, line, reason) = each(
      ("Bo", "SAY {bo.labels[huila]} is sweet", refusal(:locked)),
      ("hana", "REVEAL spring anyway", refusal(:revealed)),
    )
    (_, reply) = simulate(
      only: [],
      () => tasks.all(() => send(rival, line), () => send("Ann", swap_line(ann, huila, guji))),
    )

    heard = "{reply}\n{receive("Ann")}"
    if reply.lines().has(reason) {
      expect scores(ann) == "83.00 unscored unscored"
      expect heard.contains(if rival == "Bo" { "is sweet" } else { "83.00, Bo unscored) Huila" })
    } else {
      expect reply.starts_with("OK") and scores(ann) == "unscored 83.00 unscored"
      expect not heard.contains("is sweet") and not heard.contains("83.00, Bo unscored) Huila")
    }
  })
}

test "whatever fails, a swap moves both cups' marks and releases its remark, or does nothing" {
  with_tasting(no_duplicates, usual_form, (ann, bo) => {
    ann.mark_all(huila, "41 42 -2")
    _ = send("Ann", "MARK {ann.labels[guji]} aroma 44")
    _ = send("Bo", "SAY {bo.labels[guji]} is sour")
    heard = simulate(() => send("Ann", swap_line(ann, huila, guji)))

    wait_for_disk()
    (full, partial) = ("41.00 42.00 -2.00", "44.00 unmarked unmarked")
    if ann.rejoin() == "OK taster Ann Oslo\nREMARK 1 Bo: {ann.labels[guji]} is sour" {
      expect not heard.starts_with("ERR down")
      expect marks(ann, huila) == partial and marks(ann, guji) == full
      expect scores(ann) == "unscored 81.00 unscored"
    } else {
      expect not heard.contains("OK") and not heard.contains("sour")
      expect marks(ann, huila) == full and marks(ann, guji) == partial
      expect scores(ann) == "81.00 unscored unscored"
    }
  })
}
