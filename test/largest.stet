// Runs the largest tasting that the limits allow on the built relay, with a kill in the middle,
// once without a form and once with the largest.
// It starts in an empty folder, with the program's path in PROGRAM and a free port in PORT.
import exec
import net
import settings

const host_token = "0123456789abcdef0123456789abcdef"
const tasters = 16
const samples = 32
const remarks = 2_000
const attributes = 12

fn start_relay(port: net.Port) -> exec.Child {
  program = Env.get("PROGRAM") else panic("PROGRAM isn't set")
  command = exec.any_program(program, ["--listen", "127.0.0.1:{port}"])
  env: List<exec.Variable> = [exec.Variable { name: "HOST_TOKENS", value: "hana:{host_token}" }]
  :started(relay) = exec.start(command, exec.Start { output: :pipe, error: :inherit, env })
    else panic("the relay didn't start")
  if Exec.stream(relay, :output)?.next() is none { panic("the relay didn't start") }
  relay
}

type Client { socket: net.Conn, unread: List<u8> = [] }

fn Client.new(port: net.Port, sign_in: Str) -> Client {
  var client = Client { socket: net.connect("127.0.0.1", port) }
  _ = client.ask(sign_in)
  client
}

fn Client.next_line(edit self) -> Text {
  loop {
    if @unread.find('\n') is some(end) {
      line = @unread[..end].utf8_lossy()
      @unread.remove_range(0, end + 1)
      return line
    }

    @unread.extend(@socket.next() else panic("the relay closed the connection"))
  }
}

// Returns what follows "OK" in the reply.
fn Client.ask(edit self, request: Str) -> Text {
  @socket.add("{request}\n".bytes)
  reply = @next_line()
  (reply.strip_prefix("OK") else panic("{request} got {reply}")).trim()
}

fn Client.listing(edit self, request: Str) -> List<Text> {
  count = @ask(request).to_int() else panic("{request} got no count")
  var lines = List<Text>()
  for _ in 0..count { lines.push(@next_line()) }

  lines
}

fn check(what: Str, got: Str, wanted: Str) {
  if got != wanted { panic("{what}: wanted {wanted}, but got {got}") }
}

// The longest remark, with the most labels.
fn remark(labels: [Text]) -> Text { "{labels.join(" ")} {labels.join(" ")} ".pad_end(1_000, 'x') }

fn attribute(at: Int) -> Text { "attribute-{at}-".pad_end(40, 'x') }

// The command that gives a cup 70 points and the seat's number. Only the last attribute varies.
fn scoring(label: Str, seat: Int, has_form: Bool) -> Text {
  if not has_form { return "SCORE {label} {70 + seat}" }
  marks = List.filled_by(attributes - 1, at => "{attribute(at)} 5")
  "MARK {label} {marks.join(" ")} {attribute(attributes - 1)} {15 + seat}"
}

fn check_summary(lines: [Text], has_form: Bool) {
  check("the ranks", "{lines.count(line => line.starts_with("RANK 1 77.50 ("))}", "{samples}")
  check("the first lean", lines[samples].cut_text(" (").0, "LEAN taster-0 -7.50")
  gaps = lines.count(line => line.contains(" {attribute(attributes - 1)} 15.00 (taster-0 15.00, "))
  check("the gaps", "{gaps}", "{if has_form { samples } else { 0 }}")
  check("the summary's size", "{lines.size}", "{samples + tasters + gaps}")
}

fn main() {
  port = settings.port("PORT") else panic("PORT isn't set")
  for has_form in [false, true] { run_tasting(port, has_form) }
}

fn run_tasting(port: net.Port, has_form: Bool) {
  first_relay = start_relay(port)
  var host = Client(port, "HOST {host_token}")
  coffees = List.filled_by(samples, sample => "coffee {sample.zero_pad(2)}".pad_end(100, 'x'))
  poured = host.listing("POUR big {coffees.join("|")}")
  check("the coffees", poured.join("|"), coffees.map(coffee => "COFFEE 1 {coffee}").join("|"))
  if has_form {
    narrow = List.filled_by(attributes - 1, at => "{attribute(at)} 0 5")
    _ = host.ask("FORM big {narrow.join("|")}|{attribute(attributes - 1)} 0 45")
  }

  // Each taster has a table, whose labels are listed here in the order of the coffees.
  var keys = List<Text>(), labels = List<List<Text>>()
  for seat in 0..tasters {
    keys.push(host.ask("SEAT big table-{seat} taster-{seat}"))
    sheet = host.listing("SHEET big table-{seat}").sorted_by(line => line["POUR 4K7 ".size..])
    labels.push(sheet.map(line => Text(line.words().list()[1])))
  }

  // Everyone scores all but the first cup. The speaker scores that too, and then keeps replying to
  // their own last remark.
  for seat in 0..tasters {
    var taster = Client(port, "JOIN {keys[seat]}")
    for label in labels[seat][1..] { _ = taster.ask(scoring(label, seat, has_form)) }
  }

  var speaker = Client(port, "JOIN {keys[0]}")
  _ = speaker.ask(scoring(labels[0][0], 0, has_form))
  for said in 0..remarks {
    _ = speaker.ask("{if said == 0 { "SAY" } else { "REPLY {said}" }} {remark(labels[0])}")
    _ = speaker.next_line()
  }

  _ = exec.stop(first_relay, :kill, 10s)
  relay = start_relay(port)

  // The others hear nothing until their last score, and then everything. A swap first moves the gap
  // in their scores to the second cup.
  for seat in 1..tasters {
    var taster = Client(port, "JOIN {keys[seat]}")
    _ = taster.ask("SWAP {labels[seat][0]} {labels[seat][1]}")
    unscored = taster.listing("CUPS").filter(line => line.ends_with(" unscored"))
    check("the swap", unscored.join("|"), "CUP {labels[seat][1]} unscored")
    _ = taster.ask(scoring(labels[seat][1], seat, has_form))
    for heard in 0..remarks {
      heading = "REMARK {heard + 1} taster-0{if heard == 0 { "" } else { " re {heard}" }}"
      check("a remark", taster.next_line(), "{heading}: {remark(labels[seat])}")
    }
  }

  speaker = Client(port, "JOIN {keys[0]} {remarks}")
  host = Client(port, "HOST {host_token}")
  _ = host.ask("REVEAL big")
  check("the reveal", speaker.next_line(), "REVEALED {samples}")
  disagreements = host.listing("REPORT big").count(line => line.contains(" disagreed by 15.00 "))
  check("the disagreements", "{disagreements}", "{samples}")
  check_summary(host.listing("SUMMARY big"), has_form)
  _ = host.ask("DELETE big")

  if exec.stop(relay, :term, 10s) is not :exited(0) { panic("the relay didn't stop cleanly") }
}
