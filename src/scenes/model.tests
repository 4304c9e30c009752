// Compares the whole relay with a plain model of SPEC.md, with a form and without one.
import unicode
import server/scenarios { close }
import ./clients {
  dealt_labels, invite, invite_again, last_words, receive, rejection, restart, send, with_poured,
}
import ../protocol { refusal }

with scenarios

// The last two come late, one to a new table and one to a table that's in use.
table Person | spelling: Str | table_name: Str {
  ann        | "Ann"         | "Oslo"
  gross      | "Groß"        | "Köln"
  nikos      | "Νίκος"       | "Oslo"
  yildiz     | "Yıldız"      | "İzmir"
  eli        | "Éli"         | "Köln"
}

const all_tables = Set.of(Person.all.map(person => Text(person.table_name)))

// How the host types a name.
type Style = proper | upper | local_upper | lower | decomposed

fn Style.of(self, name: Str) -> Text {
  match self {
    :proper => name
    :upper => unicode.upper(name)
    :local_upper => unicode.upper(name.replace("i", "İ").replace("ί", "ι"))
    :lower => unicode.lower(name)
    :decomposed => unicode.nfd(name)
  }
}

table Pour | coffee: Str {
  huila    | "Huila"
  guji     | "Guji"
  twin     | "Huila"
}

type Pours = List<Pour> where it.size <= 3
type Score = Int where 84 <= it <= 86
type Recency = Int where 0 <= it <= 2

// The form, if there is one.
table Quality | shown: Str | low: Int | high: Int {
  aroma       | "Aroma"    | 40       | 42
  acidity     | "Acidity"  | 44       | 45
  defects     | "defects"  | -2       | 0
}

// A mark, by how far it is above its low. The last is too much for acidity.
type Above = Int where 0 <= it <= 2
type Marks = List<(Quality, Above)> where it.size <= 3

// Any of those who are seated so far.
type Pick = Int where 0 <= it < 5

type Action =
  | score(Pick, Pour, Score)
  | mark(Pick, Pour, Marks)
  | swap(Pick, Pour, Pour)
  | say(Pick, Pours)
  | reply(Pick, Recency, Pours)
  | space_out(Pick, owner: Pick, Pour)
  | seat(Person, Style)
  | seat_again(Person, Style)
  | leave_out_a_word(Person, Style)
  | look
  | power_cut

type Actions = List<Action> where it.size <= 40
type LastActions = List<Action> where it.size <= 8

// ## The model

data Message { text: Text, speaker: Text, pours: Pours, question: Text? }

// One taster, as SPEC.md describes them. A message is known by its text.
data Listener {
  person: Person,
  name: Text,  // as it was first typed, and so is the table's
  table_name: Text,
  key: Text,
  labels: List<Text>,
  scores: Map<Pour, Int> = Map(),
  marks: Map<(Pour, Quality), Int> = Map(),
  locked: Set<Pour> = Set(),
  waiting: List<Message>,
  heard: List<Text> = [],
}

data Model {
  has_form: Bool,
  listeners: List<Listener> = [],
  said: List<Message> = [],
  is_revealed: Bool = false,
}

fn Listener.label(self, pour: Pour) -> Text { @labels[Int(pour)] }

fn Listener.cups(self) -> List<Pour> { Pour.all.sorted_by(pour => @label(pour)) }

fn Listener.shown_score(self, pour: Pour) -> Text {
  @scores.get(pour).map(score => "{score}.00") else "unscored"
}

fn Listener.phrase(self, text: Str, pours: Pours) -> Text {
  ([Text(text)] + pours.map(pour => @label(pour))).join(", ")
}

// Takes the oldest message that needn't wait, until there are none, and returns their lines.
fn Listener.hear(edit self) -> Text {
  var lines = ""
  loop {
    at = @waiting.find_where(message => {
      message.pours.all(pour => @scores.has(pour))
        and (message.question.map(question => @heard.has(question)) else true)
    }) else return lines

    message = @waiting.remove(at)
    @heard.push(message.text)
    @locked.extend(message.pours)
    lines.add("\nREMARK {@heard.size} {message.speaker}")
    for index, text in @heard {
      if message.question == text { lines.add(" re {index + 1}") }
    }

    lines.add(": {@phrase(message.text, message.pours)}")
  }
}

fn counted(heading: Str, lines: [Text]) -> Text { (["{heading} {lines.size}"] + lines).join("\n") }

// One line of the results, with its gap, or -1 if nothing was compared.
fn compared(subject: Str, scores: [Int], shown: [Text], coffee: Str) -> (Int, Text) {
  gap = if scores.size < 2 { -1 } else { (scores.max() else 0) - (scores.min() else 0) }
  verdict = match gap {
    -1 => "not compared"
    0 | 1 => "agreed within {gap}.00"
    else => "disagreed by {gap}.00"
  }

  (gap, "{subject} {verdict} ({shown.join(", ")}) {coffee}")
}

// The results, with each cup shown by its labels at these tasters' tables.
fn Model.results(self, tables: [Listener]) -> List<Text> {
  names = Pour.all.map(pour => tables.map(each => each.label(pour)).join("/"))
  cups = tables[0].cups().map(pour => {
    scores = @listeners.filter_map(each => each.scores.get(pour))
    shown = @listeners.map(each => "{each.name} {each.shown_score(pour)}")
    compared("CUP {names[Int(pour)]}", scores, shown, pour.coffee)
  })

  twins = tables[0].cups().filter(pour => pour != :guji)
  duplicates = @listeners.map(each => {
    scores = twins.filter_map(pour => each.scores.get(pour))
    shown = twins.map(pour => "{names[Int(pour)]} {each.shown_score(pour)}")
    compared("DUPLICATE {each.name}", scores, shown, "Huila")
  })

  (cups.sorted_by(line => -line.0) + duplicates.sorted_by(line => -line.0)).map(line => line.1)
}

// ## The summary

// A quotient in hundredths, with halves away from zero.
fn hundredths(total: Int, count: Int) -> Int {
  total.sign() * ((200 * total.abs() + count) / (2 * count))
}

fn figure(hundredths: Int, plus: Str = "") -> Text {
  size = hundredths.abs()
  "{if hundredths < 0 { "-" } else { plus }}{size / 100}.{(size % 100).zero_pad(2)}"
}

fn mean_on(coffee: Str, listeners: [Listener]) -> Int? {
  scores = listeners.flat_map(each => {
    Pour.all.filter(pour => pour.coffee == coffee).filter_map(pour => each.scores.get(pour))
  })

  if scores.is_empty() { none } else { hundredths(scores.sum(), scores.size) }
}

fn Model.ranks(self) -> List<Text> {
  means =
    ["Huila", "Guji"].filter_map(coffee => mean_on(coffee, @listeners).map(mean => (coffee, mean)))
  table_names = Set.of(@listeners.map(each => each.table_name)).keys()
  means.sorted_by(each => -each.1).map(((coffee, mean)) => {
    tables = table_names.map(name => {
      own = mean_on(coffee, @listeners.filter(each => each.table_name == name))
      "{name} {own.map(each => figure(each)) else "unscored"}"
    })

    rank = if means.any(other => other.1 > mean) { 2 } else { 1 }
    "RANK {rank} {figure(mean)} ({tables.join(", ")}) {coffee}"
  })
}

fn Model.scorers(self, pour: Pour) -> List<Listener> {
  @listeners.filter(each => each.scores.has(pour))
}

fn Model.leans(self) -> List<Text> {
  @listeners.filter_map(listener => {
    cups = Pour.all.filter(pour => listener.scores.has(pour) and @scorers(pour).size > 1)
    if cups.is_empty() { return none }

    var line = "LEAN {listener.name} {@lean(listener, cups, (each, pour) => each.scores[pour])}"
    if @has_form {
      parts = Quality.all.map(quality => {
        "{quality.shown} {@lean(listener, cups, (each, pour) => each.marks[(pour, quality)])}"
      })

      line.add(" ({parts.join(", ")})")
    }

    some(line)
  })
}

// A mean of up to five whole numbers is a whole number of sixtieths.
fn Model.lean(self, listener: Listener, cups: [Pour], given: fn(Listener, Pour) -> Int) -> Text {
  sixtieths = cups.sum(pour => {
    scorers = @scorers(pour)
    60 * given(listener, pour) - 60 * scorers.sum(each => given(each, pour)) / scorers.size
  })

  figure(hundredths(sixtieths, 60 * cups.size), "+")
}

// Goes through the results, so as to have their order and their labels.
fn Model.gaps(self, tables: [Listener]) -> List<Text> {
  if not @has_form { return [] }
  @results(tables).first_items(3).filter_map(result => {
    name = result.words().list()[1]
    pour = Pour.all.first_where(each => name.starts_with(tables[0].label(each)))
      else panic("that isn't a cup")

    var line: Text? = none, widest = 0
    for quality in Quality.all {
      marks = @scorers(pour).map(each => each.marks[(pour, quality)])
      gap = (marks.max() else 0) - (marks.min() else 0)
      if gap <= widest { continue }
      widest = gap
      shown = @scorers(pour).map(each => "{each.name} {each.marks[(pour, quality)]}.00")
      line = "GAP {name} {quality.shown} {gap}.00 ({shown.join(", ")}) {pour.coffee}"
    }

    line
  })
}

// ## Acting on both the relay and the model

fn Model.act(edit self, action: Action) {
  text = "remark {@said.size}"
  match action {
    :score(pick, pour, score) => @score(pick % @listeners.size, pour, score)
    :mark(pick, pour, marks) => @mark(pick % @listeners.size, pour, marks)
    :swap(pick, one, other) => @swap(pick % @listeners.size, one, other)
    :say(pick, pours) => @speak(pick % @listeners.size, "SAY", text, pours, none)
    :reply(pick, recency, pours) => {
      speaker = copy @listeners[pick % @listeners.size]
      number = speaker.heard.size - recency
      if speaker.heard.get(number - 1) is some(question) {
        @speak(pick % @listeners.size, "REPLY {number}", text, pours, question)
      } else {
        expect rejection(speaker.person.name, "REPLY {speaker.heard.size + 1} {text}") == "number"
      }
    }
    :space_out(pick, owner, pour) => {
      speaker = copy @listeners[pick % @listeners.size]
      label = @listeners[owner % @listeners.size].label(pour)
      spaced = "{text}, {label[..1]} {label[1..2]}-{label[2..]}"
      if speaker.labels.has(label) {
        expect rejection(speaker.person.name, "SAY {spaced}") == "spaced"
      } else {
        @speak(pick % @listeners.size, "SAY", spaced, [], none)
      }
    }
    :seat(person, style) => @seat(person, style)
    :seat_again(person, style) => @seat_again(person, style)
    :leave_out_a_word(person, style) => leave_out_a_word(person, style)
    :look => @look()
    :power_cut => {
      restart()
      for at in 0..@listeners.size {
        close(@listeners[at].person.name)
        @join(at)
      }
    }
  }

  for edit listener in @listeners {
    expect receive(listener.person.name) == listener.hear().trim()
  }

  expect receive("hana") == ""
}

fn Model.score(edit self, at: Size, pour: Pour, score: Score) {
  edit listener = @listeners[at]
  reply = send(listener.person.name, "SCORE {listener.label(pour)} {score}")
  if @has_form {
    // Make up the same score of marks, so that a run with a form unlocks as many remarks.
    expect reply == refusal(:method)
    @mark(at, pour, [(:aroma, score - 84), (:acidity, 1), (:defects, 1)])
  } else if listener.scores.get(pour) == score {
    expect reply == "OK"
  } else if @is_revealed {
    expect reply == refusal(:revealed)
  } else if listener.locked.has(pour) {
    expect reply == refusal(:locked)
  } else {
    listener.scores[pour] = score
    expect reply == "OK{listener.hear()}"
  }
}

fn Model.mark(edit self, at: Size, pour: Pour, marks: Marks) {
  edit listener = @listeners[at]
  given = marks.map(((quality, above)) => (quality, quality.low + above))
  words = given.map(((quality, mark)) => "{quality.name} {mark}")
  reply = send(listener.person.name, "MARK {listener.label(pour)} {words.join(" ")}")
  if marks.is_empty() {
    expect reply == refusal(:usage)
  } else if not @has_form {
    expect reply == refusal(:method)
  } else if Set.of(given.map(each => each.0)).size < given.size {
    expect reply == refusal(:attribute)
  } else if given.any(((quality, mark)) => mark > quality.high) {
    expect reply == refusal(:mark)
  } else if given.all(((quality, mark)) => listener.marks.get((pour, quality)) == mark) {
    expect reply == "OK"
  } else if @is_revealed {
    expect reply == refusal(:revealed)
  } else if listener.locked.has(pour) {
    expect reply == refusal(:locked)
  } else {
    for (quality, mark) in given { listener.marks[(pour, quality)] = mark }

    card = Quality.all.filter_map(quality => listener.marks.get((pour, quality)))
    if card.size == 3 { listener.scores[pour] = card.sum() }
    expect reply == "OK{listener.hear()}"
  }
}

fn Model.swap(edit self, at: Size, one: Pour, other: Pour) {
  edit listener = @listeners[at]
  reply = send(listener.person.name, "SWAP {listener.label(one)} {listener.label(other)}")

  // Each entry goes to the cup that it was meant for.
  meant = Pour.all.map(pour => if pour == one { other } else if pour == other { one } else { pour })
  scores = Map.of_pairs(listener.scores.map((pour, score) => (meant[Int(pour)], score)))
  marks = Map.of_pairs(listener.marks.map((key, mark) => ((meant[Int(key.0)], key.1), mark)))
  if one == other {
    expect reply == refusal(:usage)
  } else if scores == listener.scores and marks == listener.marks {
    expect reply == "OK"
  } else if @is_revealed {
    expect reply == refusal(:revealed)
  } else if listener.locked.has(one) or listener.locked.has(other) {
    expect reply == refusal(:locked)
  } else {
    listener.scores = scores
    listener.marks = marks
    expect reply == "OK{listener.hear()}"
  }
}

fn Model.speak(edit self, at: Size, command: Str, text: Str, pours: Pours, question: Str?) {
  message = Message { text, speaker: @listeners[at].name, pours, question }
  @said.push(message)
  for edit listener in @listeners { listener.waiting.push(message) }

  edit speaker = @listeners[at]
  reply = send(speaker.person.name, "{command} {speaker.phrase(text, pours)}")
  awaited = speaker.cups().filter(pour => pours.has(pour) and not speaker.scores.has(pour))
  cups = awaited.map(pour => speaker.label(pour)).join(" ")
  if awaited.is_empty() {
    expect reply == "OK{speaker.hear()}"
  } else if @is_revealed {
    expect reply == "OK you won't hear it, since you never scored {cups}"
  } else {
    expect reply == "OK you'll hear it once you score {cups}"
  }
}

// Seats a newcomer. A namesake is refused at any table.
fn Model.seat(edit self, person: Person, style: Style) {
  name = style.of(person.spelling)
  typed_table = style.of(person.table_name)
  if @listeners.any(each => each.person == person) {
    for table_name in all_tables {
      expect rejection("hana", "SEAT spring {style.of(table_name)} {name}")
        == if table_name == person.table_name { "taken" } else { "seated" }
    }
  } else if @is_revealed {
    expect rejection("hana", "SEAT spring {typed_table} {name}") == "revealed"
  } else {
    key = invite(typed_table, name)
    neighbor = @listeners.first_where(each => each.person.table_name == person.table_name)
    table_name = neighbor?.table_name else typed_table
    labels = dealt_labels(table_name)
    @listeners.push(Listener { person, name, table_name, key, labels, waiting: @said })
    @join(@listeners.size - 1)
  }
}

// Replaces the key of someone who has a seat, which only works at their own table.
fn Model.seat_again(edit self, person: Person, style: Style) {
  name = style.of(person.spelling)
  seat = @listeners.find_where(each => each.person == person)
  for table_name in all_tables {
    if seat is not none and table_name == person.table_name { continue }
    expect rejection("hana", "SEAT spring {style.of(table_name)} {name} again")
      == if seat is none { "missing" } else { "seated" }
  }

  at = seat else return
  old_key = replace(edit @listeners[at].key, invite_again(style.of(person.table_name), name))
  expect last_words(person.name) == refusal(:denied)
  close(person.name)
  expect rejection(person.name, "JOIN {old_key}") == "denied"
  close(person.name)
  @join(at)
}

// Asks for a key with only the table or only the taster, which changes nothing.
fn leave_out_a_word(person: Person, style: Style) {
  for name in [person.table_name, person.spelling] {
    for words in ["{name} again", "again {name}"] {
      expect rejection("hana", "SEAT spring {style.of(words)}") == "usage"
    }
  }
}

fn Model.join(edit self, at: Size) {
  results = @results([@listeners[at]])
  edit listener = @listeners[at]
  person = listener.person
  reply = send(person.name, "JOIN {listener.key} {listener.heard.size}")
  ending = if @is_revealed { "\n{counted("REVEALED", results)}" } else { "" }
  expect reply == "OK taster {listener.name} {listener.table_name}{listener.hear()}{ending}"
}

// Everyone asks for all that they can.
fn Model.look(self) {
  who = counted(
    "OK",
    @listeners.map(each => "TASTER {each.name} {each.table_name} {each.scores.size}/3"),
  )
  attributes = Quality.all.map(each => "ATTRIBUTE {each.shown} {each.low}.00 {each.high}.00")
  form = if @has_form { counted("OK", attributes) } else { "OK 0" }
  var tables = List<Listener>()
  for listener in @listeners {
    cups = listener.cups().map(pour => "CUP {listener.label(pour)} {listener.shown_score(pour)}")
    expect send(listener.person.name, "FORM\nCUPS\nWHO\nREPORT\nSUMMARY")
      == "{form}\n{counted("OK", cups)}\n{who}\n{@report([listener])}"
    expect send(
      listener.person.name,
      Pour.all.map(pour => "MARKS {listener.label(pour)}").join("\n"),
    ) == Pour.all.map(pour => @card(listener, pour)).join("\n")

    pours = listener.cups().map(pour => "POUR {listener.label(pour)} {pour.coffee}")
    expect send("hana", "SHEET spring {listener.person.table_name}") == counted("OK", pours)
    if tables.all(each => each.person.table_name != listener.person.table_name) {
      tables.push(listener)
    }
  }

  expect send("hana", "FORM spring\nWHO spring\nREPORT spring\nSUMMARY spring")
    == "{form}\n{who}\n{@report(tables)}"
}

fn Model.card(self, listener: Listener, pour: Pour) -> Text {
  if not @has_form { return refusal(:method) }
  counted("OK", Quality.all.map(quality => {
    shown = listener.marks.get((pour, quality)).map(mark => "{mark}.00") else "unmarked"
    "MARK {quality.shown} {shown}"
  }))
}

// What REPORT and then SUMMARY answer.
fn Model.report(self, tables: [Listener]) -> Text {
  if not @is_revealed { return "{refusal(:blind)}\n{refusal(:blind)}" }
  "{counted("OK", @results(tables))}\n{counted("OK", @ranks() + @leans() + @gaps(tables))}"
}

fn Model.reveal_coffees(edit self) {
  reply = send("hana", "REVEAL spring")
  if @listeners.all(each => each.scores.size == 3) {
    expect reply == "OK"
  } else {
    expect reply == refusal(:unfinished) and send("hana", "REVEAL spring anyway") == "OK"
  }

  @is_revealed = true
  for listener in @listeners {
    expect receive(listener.person.name) == counted("REVEALED", @results([listener]))
  }
}

// ## The tests

fn with_model(actions: [Action], scenario: fn(edit Model)) {
  with_poured(Pour.all.map(pour => pour.coffee), () => {
    var model = Model { has_form: each(false, true) }
    if model.has_form {
      form = Quality.all.map(quality => "{quality.shown} {quality.low} {quality.high}")
      expect send("hana", "FORM spring {form.join(" | ")}") == "OK"
    }

    for person in [Person.ann, :gross, :nikos] { model.seat(person, :proper) }
    for action in actions { model.act(action) }

    scenario(edit model)
  })
}

// Scores a cup, with the points or marks that it already has if it has any.
fn Model.finishing(self, at: Pick, pour: Pour) -> Action {
  listener = @listeners[at]
  if not @has_form { return :score(at, pour, listener.scores.get(pour) else 85) }
  :mark(at, pour, Quality.all.map(quality => {
    (quality, Above((listener.marks.get((pour, quality)) else quality.high) - quality.low))
  }))
}

test "each taster is sent exactly what the model says, and in the end every remark" (
  actions: Actions,
) {
  set_time_limit(120s)
  with_model(actions, model => {
    for at in 0..model.listeners.size {
      for pour in Pour.all { model.act(model.finishing(at, pour)) }
    }

    expect model.listeners.all(listener => listener.heard.size == model.said.size)
    model.reveal_coffees()
    model.look()
  })
}

test "everyone is sent exactly what the model says after an early reveal" (
  blind: Actions,
  revealed: LastActions,
) {
  set_time_limit(120s)
  with_model(blind, model => {
    model.look()
    model.reveal_coffees()
    for action in revealed { model.act(action) }

    model.look()
  })
}
