// Compares the whole relay with a plain model of SPEC.md.
import server/scenarios { close, power_loss, start }
import ./clients { invite, labels_of, receive, rejection, send, with_server }
import ./protocol

with scenarios

table Person | table_name: Str {
  ann        | "oslo"
  bo         | "neiva"
  cy         | "oslo"
}

type Pour = huila | guji | nyeri
type Pours = List<Pour> where it.size <= 3
type Mark = Int where 84 <= it <= 85
type Recency = Int where 0 <= it <= 2

type Action =
  | score(Person, Pour, Mark)
  | say(Person, Pours)
  | reply(Person, Recency, Pours)
  | power_cut

type Actions = List<Action> where it.size <= 40

data Message { text: Text, speaker: Person, pours: Pours, question: Text? }

// One taster, as SPEC.md describes them. A message is known by its text.
data Listener {
  key: Text,
  labels: List<Text>,
  marks: Map<Pour, Mark> = Map(),
  locked: Set<Pour> = Set(),
  waiting: List<Message> = [],
  heard: List<Text> = [],
}

fn Listener.phrase(self, text: Str, pours: Pours) -> Text {
  ([Text(text)] + pours.map(pour => @labels[Int(pour)])).join(", ")
}

// Takes the oldest message that needn't wait, until there are none, and returns their lines.
fn Listener.hear(edit self) -> Text {
  var lines = ""
  loop {
    at = @waiting.find_where(message => {
      message.pours.all(pour => @marks.has(pour))
        and (message.question.map(question => @heard.has(question)) else true)
    }) else return lines

    message = @waiting.remove(at)
    @heard.push(message.text)
    @locked.extend(message.pours)
    lines.add("\nREMARK {@heard.size} {message.speaker.name}")
    for index, text in @heard {
      if message.question == text { lines.add(" re {index + 1}") }
    }

    lines.add(": {@phrase(message.text, message.pours)}")
  }
}

// Takes the action on both the relay and the model, and compares all that each taster is sent.
fn act(edit listeners: List<Listener>, text: Str, action: Action) {
  match action {
    :score(person, pour, mark) => {
      edit listener = listeners[Int(person)]
      reply = send(person.name, "SCORE {listener.labels[Int(pour)]} {mark}")
      if listener.locked.has(pour) and listener.marks.get(pour) != mark {
        expect reply == protocol.refusal(:locked)
      } else {
        listener.marks[pour] = mark
        expect reply == "OK{listener.hear()}"
      }
    }
    :say(speaker, pours) =>
      speak(edit listeners, "SAY", Message { text, speaker, pours, question: none })
    :reply(speaker, recency, pours) => {
      heard = copy listeners[Int(speaker)].heard
      number = heard.size - recency
      if heard.get(number - 1) is some(question) {
        speak(edit listeners, "REPLY {number}", Message { text, speaker, pours, question })
      } else {
        expect rejection(speaker.name, "REPLY {heard.size + 1} {text}") == "number"
      }
    }
    :power_cut => {
      power_loss()
      start([])
      for person in Person.all {
        listener = listeners[Int(person)]
        close(person.name)
        expect send(person.name, "JOIN {listener.key} {listener.heard.size}")
          == "OK taster {person.name} {person.table_name}"
      }
    }
  }

  for person in Person.all {
    expect receive(person.name) == listeners[Int(person)].hear().trim()
  }
}

fn speak(edit listeners: List<Listener>, command: Str, message: Message) {
  for edit listener in listeners { listener.waiting.push(message) }

  edit speaker = listeners[Int(message.speaker)]
  reply = send(message.speaker.name, "{command} {speaker.phrase(message.text, message.pours)}")
  awaited = Set.of(message.pours).keys().filter(pour => not speaker.marks.has(pour))
  if awaited.is_empty() {
    expect reply == "OK{speaker.hear()}"
  } else {
    cups = awaited.map(pour => speaker.labels[Int(pour)]).sorted()
    expect reply == "OK you'll hear it once you score {cups.join(" ")}"
  }
}

test "each taster is sent exactly what the model says, and in the end every remark" (
  actions: Actions,
) {
  set_time_limit(120s)
  with_server(() => {
    expect send("hana", "POUR spring huila | guji | nyeri") == "OK"
    var listeners = Person.all.map(person => {
      key = invite(person.table_name, person.name)
      _ = send(person.name, "JOIN {key}")
      Listener { key, labels: Pour.all.map(pour => labels_of(person.table_name, pour.name)[0]) }
    })

    for step, action in actions { act(edit listeners, "remark {step}", action) }

    for person in Person.all {
      for pour in Pour.all { act(edit listeners, "", :score(person, pour, 85)) }
    }

    expect listeners.all(listener => listener.waiting.is_empty())
  })
}
