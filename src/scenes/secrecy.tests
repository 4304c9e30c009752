// Plays one script twice on the real main, with different secrets and the same random numbers, and
// compares every byte that someone is sent. This covers the code around what secrecy.stet proves.
import clock { FakeRandom }
import server/scenarios { close }
import ./clients { invite, invite_again, receive, send, with_poured }

with scenarios

table Person | table_name: Str {
  ann        | "oslo"
  bo         | "neiva"
  cy         | "oslo"
}

type Lot = huila | guji | nyeri
type Mark = Int where 84 <= it <= 86

// Marking these never scores a cup, since it leaves out `overall`. The lowest mark is refused.
type Quality = aroma | acidity

const narrow_form = "aroma 0 2 | acidity 0 2 | overall 84 86"

type Number = Int where 0 <= it <= 3

// A place in the list that CUPS gives. The last is past its end, and stands for a guessed label.
type Cup = Int where 0 <= it <= 3
type Cups = List<Cup> where it.size <= 2

type Step =
  | score(Person, Cup, Mark, other_mark: Mark)
  | mark(Person, Cup, Quality, Mark, other_quality: Quality, other_mark: Mark)
  | swap(Person, Cup, Cup)
  | say(Person, Cups)
  | reply(Person, Number, Cups)
  | space_out(Person, Cup)
  | rejoin(Person, Number)

type Script = List<Step> where it.size <= 24

data World {
  coffees: [Lot; 3],
  has_form: Bool,
  gives_other_marks: List<Person> = [],
  is_silent: Bool = false,
}

// All that ann and the host are sent.
data Transcript { ann: Text = "", host: Text = "" }

// Unlike a Cupper, this knows only what a taster is told: its labels are in the order of CUPS.
data Player { key: Text, labels: List<Text> }

fn Player.phrase(self, cups: Cups) -> Text { "about {cups.map(cup => @labels[cup]).join(" ")}" }

fn Transcript.tell(edit self, person: Person, line: Str) -> Text {
  reply = send(person.name, line)
  if person == :ann { @ann.add("{reply}\n") }
  reply
}

fn Transcript.arrive(edit self, person: Person) -> Player {
  key = invite(person.table_name, person.name)
  @host.add("{key}\n")
  _ = @tell(person, "JOIN {key}")
  cups = @tell(person, "CUPS").lines().filter(line => line.starts_with("CUP "))
  Player { key, labels: cups.map(line => Text(line.words().list()[1])) + ["0A0"] }
}

fn Transcript.follow(edit self, step: Step, players: [Player], world: World) {
  match step {
    :score(person, cup, mark, other_mark) => {
      given = if world.gives_other_marks.has(person) { other_mark } else { mark }
      label = players[Int(person)].labels[cup]
      _ = @tell(
        person,
        if world.has_form {
          "MARK {label} aroma {mark - 84} acidity {given - 84} overall {given}"
        } else {
          "SCORE {label} {given}"
        },
      )
    }
    :mark(person, cup, quality, mark, other_quality, other_mark) => {
      given = if world.gives_other_marks.has(person) {
        "{other_quality} {other_mark - 85}"
      } else {
        "{quality} {mark - 85}"
      }

      _ = @tell(person, "MARK {players[Int(person)].labels[cup]} {given}")
    }
    :swap(person, one, other) => {
      labels = players[Int(person)].labels
      _ = @tell(person, "SWAP {labels[one]} {labels[other]}")
    }
    :say(person, cups) => if not world.is_silent {
      _ = @tell(person, "SAY {players[Int(person)].phrase(cups)}")
    }
    :reply(person, number, cups) => if not world.is_silent {
      _ = @tell(person, "REPLY {number} {players[Int(person)].phrase(cups)}")
    }
    :space_out(person, cup) => if not world.is_silent {
      label = players[Int(person)].labels[cup]
      _ = @tell(person, "SAY about {label[..2]}-{label[2..]}")
    }
    :rejoin(person, number) => {
      // The number may be refused, so the second try leaves it out.
      for ending in [" {number}", ""] {
        close(person.name)
        _ = @tell(person, "JOIN {players[Int(person)].key}{ending}")
      }
    }
  }

  @ann.add(receive("ann"))
  cards = players[Int(Person.ann)].labels.map(label => "MARKS {label}")
  _ = @tell(:ann, "FORM\nCUPS\n{cards.join("\n")}\nWHO\nREPORT\nSUMMARY")
  @host.add(send("hana", "SEAT spring oslo ann\nSEAT spring oslo bo again"))

  // A key is random, and by now a silent world has drawn fewer random numbers.
  @host.add("a key of {invite_again("addis", "di").size} bytes")
  @host.add(
    send(
      "hana",
      "LIST\nFORM spring\nWHO spring\nSHEET spring oslo\nREPORT spring\nSUMMARY spring\nREVEAL spring",
    )
  )
}

// Returns the transcript up to the reveal, and the one after it.
fn play(script: [Step], world: World, seed: u64) -> (Transcript, Transcript) {
  var blind = Transcript {}, revealed = Transcript {}
  with Random = FakeRandom { seed } {
    form = if world.has_form { some(narrow_form) } else { none }
    with_poured(world.coffees.map(lot => lot.name), form, () => {
      players = Person.all.map(person => blind.arrive(person))

      // Di never scores, so the host's REVEAL is refused at every step.
      _ = invite("addis", "di")
      for step in script { blind.follow(step, players, world) }

      revealed.host = send("hana", "REVEAL spring anyway\nREPORT spring")
      revealed.ann = receive("ann")
    })
  }

  (blind, revealed)
}

test "a taster is sent the same, whatever the coffees and the others' points are" (
  script: Script,
  coffees: [Lot; 3],
  other_coffees: [Lot; 3],
  seed: u64,
) {
  set_time_limit(120s)
  world = World { coffees, has_form: each(false, true) }
  (first, _) = play(script, world, seed)
  (second, _) =
    play(script, World { ..world, coffees: other_coffees, gives_other_marks: [:bo, :cy] }, seed)
  expect first.ann == second.ann
}

test "the host is sent the same, whatever the points and the talk are" (
  script: Script,
  coffees: [Lot; 3],
  seed: u64,
) {
  set_time_limit(120s)
  world = World { coffees, has_form: each(false, true) }
  (first, revealed) = play(script, world, seed)
  (second, _) =
    play(script, World { ..world, gives_other_marks: Person.all, is_silent: true }, seed)
  expect first.host == second.host
  expect not revealed.host.contains("about")
}

test "the secrets that these tests vary do show after the reveal" {
  script: Script = [:score(:bo, 0, 84, 86), :say(:bo, [])]
  world = World { coffees: [:huila, :guji, :huila], has_form: each(false, true) }
  other_world = each(
    World { ..world, coffees: [:huila, :guji, :nyeri] },
    World { ..world, gives_other_marks: [:bo] },
  )
  (blind, revealed) = play(script, world, 1)
  (other_blind, other_revealed) = play(script, other_world, 1)
  expect blind.ann == other_blind.ann and blind.ann.contains("REMARK 1 bo: about")
  expect revealed.ann != other_revealed.ann and revealed.host != other_revealed.host
}
