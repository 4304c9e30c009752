// Compares the whole relay with a plain model of SPEC.md.
import unicode
import server/scenarios { close, power_loss, start, write_bytes }
import ./clients { dealt_labels, hana_token, invite, receive, rejection, send, with_server }
import ./protocol { refusal }

with scenarios

// The last two come late, one to a new table and one to a table that's in use.
table Person | spelling: Str | table_name: Str {
  ann        | "Ann"         | "Oslo"
  gross      | "Groß"        | "Köln"
  nikos      | "Νίκος"       | "Oslo"
  di         | "Di"          | "Addis"
  eli        | "Éli"         | "Köln"
}

// How the host types a name.
type Style = proper | upper | lower | decomposed

fn Style.of(self, name: Str) -> Text {
  match self {
    :proper => name
    :upper => unicode.upper(name)
    :lower => unicode.lower(name)
    :decomposed => unicode.nfd(name)
  }
}

table Pour | coffee: Str {
  huila    | "Huila"
  guji     | "Guji"
  twin     | "Huila"
}

type Pours = List<Pour> where it.size <= 3
type Mark = Int where 84 <= it <= 86
type Recency = Int where 0 <= it <= 2

// Any of those who are seated so far.
type Pick = Int where 0 <= it < 5

type Action =
  | score(Pick, Pour, Mark)
  | say(Pick, Pours)
  | reply(Pick, Recency, Pours)
  | space_out(Pick, owner: Pick, Pour)
  | seat(Person, Style)
  | look
  | power_cut

type Actions = List<Action> where it.size <= 40
type LastActions = List<Action> where it.size <= 8

// ## The model

data Message { text: Text, speaker: Text, pours: Pours, question: Text? }

// One taster, as SPEC.md describes them. A message is known by its text.
data Listener {
  person: Person,
  name: Text,  // as it was first typed, and so is the table's
  table_name: Text,
  key: Text,
  labels: List<Text>,
  marks: Map<Pour, Mark> = Map(),
  locked: Set<Pour> = Set(),
  waiting: List<Message>,
  heard: List<Text> = [],
}

data Model { listeners: List<Listener> = [], said: List<Message> = [], is_revealed: Bool = false }

fn Listener.label(self, pour: Pour) -> Text { @labels[Int(pour)] }

fn Listener.cups(self) -> List<Pour> { Pour.all.sorted_by(pour => @label(pour)) }

fn Listener.shown_mark(self, pour: Pour) -> Text {
  @marks.get(pour).map(mark => "{mark}.00") else "unscored"
}

fn Listener.phrase(self, text: Str, pours: Pours) -> Text {
  ([Text(text)] + pours.map(pour => @label(pour))).join(", ")
}

// Takes the oldest message that needn't wait, until there are none, and returns their lines.
fn Listener.hear(edit self) -> Text {
  var lines = ""
  loop {
    at = @waiting.find_where(message => {
      message.pours.all(pour => @marks.has(pour))
        and (message.question.map(question => @heard.has(question)) else true)
    }) else return lines

    message = @waiting.remove(at)
    @heard.push(message.text)
    @locked.extend(message.pours)
    lines.add("\nREMARK {@heard.size} {message.speaker}")
    for index, text in @heard {
      if message.question == text { lines.add(" re {index + 1}") }
    }

    lines.add(": {@phrase(message.text, message.pours)}")
  }
}

fn counted(heading: Str, lines: [Text]) -> Text { "{heading} {lines.size}\n{lines.join("\n")}" }

// One line of the results, with its gap, or -1 if nothing was compared.
fn compared(subject: Str, marks: [Mark], shown: [Text], coffee: Str) -> (Int, Text) {
  gap = if marks.size < 2 { -1 } else { (marks.max() else 0) - (marks.min() else 0) }
  verdict = match gap {
    -1 => "not compared"
    0 | 1 => "agreed within {gap}.00"
    else => "disagreed by {gap}.00"
  }

  (gap, "{subject} {verdict} ({shown.join(", ")}) {coffee}")
}

// The results, with each cup shown by its labels at these tasters' tables.
fn Model.results(self, tables: [Listener]) -> List<Text> {
  names = Pour.all.map(pour => tables.map(each => each.label(pour)).join("/"))
  cups = tables[0].cups().map(pour => {
    marks = @listeners.filter_map(each => each.marks.get(pour))
    shown = @listeners.map(each => "{each.name} {each.shown_mark(pour)}")
    compared("CUP {names[Int(pour)]}", marks, shown, pour.coffee)
  })

  twins = tables[0].cups().filter(pour => pour != :guji)
  duplicates = @listeners.map(each => {
    marks = twins.filter_map(pour => each.marks.get(pour))
    shown = twins.map(pour => "{names[Int(pour)]} {each.shown_mark(pour)}")
    compared("DUPLICATE {each.name}", marks, shown, "Huila")
  })

  (cups.sorted_by(line => -line.0) + duplicates.sorted_by(line => -line.0)).map(line => line.1)
}

// ## Acting on both the relay and the model

fn Model.act(edit self, action: Action) {
  text = "remark {@said.size}"
  match action {
    :score(pick, pour, mark) => @score(pick % @listeners.size, pour, mark)
    :say(pick, pours) => @speak(pick % @listeners.size, "SAY", text, pours, none)
    :reply(pick, recency, pours) => {
      speaker = copy @listeners[pick % @listeners.size]
      number = speaker.heard.size - recency
      if speaker.heard.get(number - 1) is some(question) {
        @speak(pick % @listeners.size, "REPLY {number}", text, pours, question)
      } else {
        expect rejection(speaker.person.name, "REPLY {speaker.heard.size + 1} {text}") == "number"
      }
    }
    :space_out(pick, owner, pour) => {
      speaker = copy @listeners[pick % @listeners.size]
      label = @listeners[owner % @listeners.size].label(pour)
      spaced = "{text}, {label[..1]} {label[1..2]}-{label[2..]}"
      if speaker.labels.has(label) {
        expect rejection(speaker.person.name, "SAY {spaced}") == "spaced"
      } else {
        @speak(pick % @listeners.size, "SAY", spaced, [], none)
      }
    }
    :seat(person, style) => @seat(person, style)
    :look => @look()
    :power_cut => {
      power_loss()
      start([])
      close("hana")
      expect send("hana", "HOST {hana_token}") == "OK host hana"
      for at in 0..@listeners.size {
        close(@listeners[at].person.name)
        @join(at)
      }
    }
  }

  for edit listener in @listeners {
    expect receive(listener.person.name) == listener.hear().trim()
  }

  expect receive("hana") == ""
}

fn Model.score(edit self, at: Size, pour: Pour, mark: Mark) {
  edit listener = @listeners[at]
  reply = send(listener.person.name, "SCORE {listener.label(pour)} {mark}")
  if listener.marks.get(pour) == mark {
    expect reply == "OK"
  } else if @is_revealed {
    expect reply == refusal(:revealed)
  } else if listener.locked.has(pour) {
    expect reply == refusal(:locked)
  } else {
    listener.marks[pour] = mark
    expect reply == "OK{listener.hear()}"
  }
}

fn Model.speak(edit self, at: Size, command: Str, text: Str, pours: Pours, question: Str?) {
  message = Message { text, speaker: @listeners[at].name, pours, question }
  @said.push(message)
  for edit listener in @listeners { listener.waiting.push(message) }

  edit speaker = @listeners[at]
  reply = send(speaker.person.name, "{command} {speaker.phrase(text, pours)}")
  awaited = speaker.cups().filter(pour => pours.has(pour) and not speaker.marks.has(pour))
  cups = awaited.map(pour => speaker.label(pour)).join(" ")
  if awaited.is_empty() {
    expect reply == "OK{speaker.hear()}"
  } else if @is_revealed {
    expect reply == "OK you won't hear it, since you never scored {cups}"
  } else {
    expect reply == "OK you'll hear it once you score {cups}"
  }
}

// Seats a newcomer, or replaces the key of someone who has a seat.
fn Model.seat(edit self, person: Person, style: Style) {
  name = style.of(person.spelling)
  typed_table = style.of(person.table_name)
  if @listeners.find_where(each => each.person == person) is some(at) {
    old_key = replace(edit @listeners[at].key, invite(typed_table, name))
    farewell = write_bytes(person.name, "", 1s)
    expect farewell.bytes().utf8_lossy() == "{refusal(:denied)}\n" and farewell.is_closed()
    close(person.name)
    expect rejection(person.name, "JOIN {old_key}") == "denied"
    close(person.name)
    @join(at)
  } else if @is_revealed {
    expect rejection("hana", "SEAT spring {typed_table} {name}") == "revealed"
  } else {
    key = invite(typed_table, name)
    neighbor = @listeners.first_where(each => each.person.table_name == person.table_name)
    table_name = neighbor?.table_name else typed_table
    labels = dealt_labels(table_name)
    @listeners.push(Listener { person, name, table_name, key, labels, waiting: @said })
    @join(@listeners.size - 1)
  }
}

fn Model.join(edit self, at: Size) {
  results = @results([@listeners[at]])
  edit listener = @listeners[at]
  person = listener.person
  reply = send(person.name, "JOIN {listener.key} {listener.heard.size}")
  ending = if @is_revealed { "\n{counted("REVEALED", results)}" } else { "" }
  expect reply == "OK taster {listener.name} {listener.table_name}{listener.hear()}{ending}"
}

// Everyone asks for all that they can.
fn Model.look(self) {
  who = counted(
    "OK",
    @listeners.map(each => "TASTER {each.name} {each.table_name} {each.marks.size}/3"),
  )
  var tables = List<Listener>()
  for listener in @listeners {
    cups = listener.cups().map(pour => "CUP {listener.label(pour)} {listener.shown_mark(pour)}")
    expect send(listener.person.name, "CUPS\nWHO\nREPORT")
      == "{counted("OK", cups)}\n{who}\n{@report([listener])}"

    pours = listener.cups().map(pour => "POUR {listener.label(pour)} {pour.coffee}")
    expect send("hana", "SHEET spring {listener.person.table_name}") == counted("OK", pours)
    if tables.all(each => each.person.table_name != listener.person.table_name) {
      tables.push(listener)
    }
  }

  expect send("hana", "WHO spring\nREPORT spring") == "{who}\n{@report(tables)}"
}

fn Model.report(self, tables: [Listener]) -> Text {
  if @is_revealed { counted("OK", @results(tables)) } else { refusal(:blind) }
}

fn Model.reveal_coffees(edit self) {
  reply = send("hana", "REVEAL spring")
  if @listeners.all(each => each.marks.size == 3) {
    expect reply == "OK"
  } else {
    expect reply == refusal(:unfinished) and send("hana", "REVEAL spring anyway") == "OK"
  }

  @is_revealed = true
  for listener in @listeners {
    expect receive(listener.person.name) == counted("REVEALED", @results([listener]))
  }
}

// ## The tests

fn with_model(actions: [Action], scenario: fn(edit Model)) {
  with_server(() => {
    expect send("hana", "POUR spring Huila | Guji | Huila") == "OK 2\nCOFFEE 2 Huila\nCOFFEE 1 Guji"
    var model = Model {}
    for person in [Person.ann, :gross, :nikos] { model.seat(person, :proper) }
    for action in actions { model.act(action) }

    scenario(edit model)
  })
}

test "each taster is sent exactly what the model says, and in the end every remark" (
  actions: Actions,
) {
  set_time_limit(120s)
  with_model(actions, model => {
    for at in 0..model.listeners.size {
      for pour in Pour.all {
        model.act(:score(at, pour, model.listeners[at].marks.get(pour) else 85))
      }
    }

    expect model.listeners.all(listener => listener.heard.size == model.said.size)
    model.reveal_coffees()
    model.look()
  })
}

test "everyone is sent exactly what the model says after an early reveal" (
  blind: Actions,
  revealed: LastActions,
) {
  set_time_limit(120s)
  with_model(blind, model => {
    model.look()
    model.reveal_coffees()
    for action in revealed { model.act(action) }

    model.look()
  })
}
