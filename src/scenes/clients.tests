// Starts the real main on a simulated network, disk and clock, and talks to it.
import json { Json }
import unicode
import server/scenarios { close, power_loss, start, stored_rows, wait, write_bytes }
import ../main

const usual_coffees: [Str] = ["Huila", "Guji", "Huila"]
pub const two_coffees: [Str] = ["Huila", "Guji"]
pub const usual_form = "Aroma 30 50 | Acidity 30 50 | defects -20 0"

// The places of the usual coffees in a Cupper's labels.
pub const huila = 0
pub const guji = 1
pub const huila_twin = 2

// ## Setting the scene

// The hosts are hana and ivo.
pub fn token_of(host: Str) -> Text { "{host}-0123456789abcdef" }

// Starts the server, and signs in the host hana on a connection of that name.
pub fn with_server(files: [(Str, [u8])] = [], scenario: fn()) {
  tokens = "HOST_TOKENS=hana:{token_of("hana")},ivo:{token_of("ivo")}"
  scenarios.run(main.main, settings: [tokens, "--listen", "127.0.0.1:8090"], files: files, () => {
    sign_in("hana")
    scenario()
  })
}

// Also has hana pour these coffees as the tasting "spring", and set its form if it has one.
pub fn with_poured(coffees: [Str] = usual_coffees, form: Str? = none, scenario: fn()) {
  with_server(() => {
    pour("spring", coffees)
    if form is some(attributes) { expect send("hana", "FORM spring {attributes}") == "OK" }
    scenario()
  })
}

// Also seats Ann at Oslo and Bo at Neiva, who both join.
pub fn with_tasting(
  coffees: [Str] = usual_coffees,
  form: Str? = none,
  scenario: fn(Cupper, Cupper),
) {
  with_poured(coffees, form, () => scenario(Cupper("Oslo", "Ann"), Cupper("Neiva", "Bo")))
}

// ## Connections

// Signs a host in on a new connection.
pub fn sign_in(connection: Str, host: Str = "hana") {
  expect send(connection, "HOST {token_of(host)}") == "OK host {host}"
}

// Cuts the power, starts the server again, and signs hana back in.
pub fn restart() {
  power_loss()
  start([])
  close("hana")
  sign_in("hana")
}

// A change that got no reply may still be on its way to a slow disk.
pub fn wait_for_disk() { wait(10s) }

// Signs hana in again after a failure, once whatever is going to be saved has been.
pub fn host_again() {
  wait_for_disk()
  close("hana")
  sign_in("hana")
}

// Sends a line on the named connection, which stays open, and returns all that arrives.
pub fn send(connection: Str, line: Str) -> Text {
  write_bytes(connection, "{line}\n", 10s).bytes().utf8_lossy().trim_end()
}

// Returns what has arrived on a connection since it was last read.
pub fn receive(connection: Str) -> Text {
  write_bytes(connection, "", 1s).bytes().utf8_lossy().trim_end()
}

// Sends any bytes, and returns what arrives before the relay closes the connection.
pub fn last_words(connection: Str, sent: Str = "") -> Text {
  reply = write_bytes(connection, sent, 1s)
  expect reply.is_closed()
  reply.bytes().utf8_lossy().strip_suffix("\n") else panic("that isn't a line")
}

// Sends a line that should be rejected, and returns the word that says why.
pub fn rejection(connection: Str, line: Str) -> Text {
  reply = send(connection, line)
  match reply.words().list() {
    ["ERR", reason, ..] => reason
    else => "accepted with {reply}"
  }
}

// ## The host

// Has hana start a tasting. A coffee that's repeated has to be spelled the same each time.
pub fn pour(tasting: Str, coffees: [Str]) {
  lines = Set.of(coffees.map(coffee => "COFFEE {coffees.count(each => each == coffee)} {coffee}"))
  expect send("hana", "POUR {tasting} {coffees.join(" | ")}")
    == "OK {lines.size}\n{lines.keys().join("\n")}"
}

// Has a host seat a taster, and returns their key.
pub fn invite(table_name: Str, name: Str, tasting: Str = "spring", host: Str = "hana") -> Text {
  key_in(send(host, "SEAT {tasting} {table_name} {name}"))
}

pub fn key_in(reply: Str) -> Text { reply.strip_prefix("OK ") else panic("that isn't a key") }

// Has hana replace a taster's key, and returns the new one.
pub fn invite_again(table_name: Str, name: Str, tasting: Str = "spring") -> Text {
  invite(table_name, "{name} again", tasting)
}

// Returns the labels of a table's cups of one coffee.
pub fn labels_of(table_name: Str, coffee: Str) -> List<Text> {
  lines = send("hana", "SHEET spring {table_name}").lines().filter(line => line.ends_with(coffee))
  lines.map(line => Text(line.words().list()[1]))
}

data SavedSheet is Json { table_name: Text, labels: List<Text> }
data SavedTasting is Json { sheets: List<SavedSheet> }

// No reply says which of a duplicate's cups is which, so this reads them from the store, once.
pub fn dealt_labels(table_name: Str) -> List<Text> {
  row = stored_rows("tastings").first_where(each => each.key.contains(`"spring"`))
  sheets = json.decode<SavedTasting>((row else panic("there's no tasting")).value).sheets
  sheet =
    sheets.first_where(each => unicode.name_key(each.table_name) == unicode.name_key(table_name))
  (sheet else panic("there's no sheet")).labels
}

// ## A taster

// A taster's key, and their labels in the order that the coffees were poured.
pub data Cupper { name: Text, key: Text, labels: List<Text> }

// Seats a taster in "spring", who joins on a connection with their own name.
pub fn Cupper.new(table_name: Str, name: Str) -> Cupper {
  key = invite(table_name, name)
  expect send(name, "JOIN {key}") == "OK taster {name} {table_name}"
  Cupper { name, key, labels: dealt_labels(table_name) }
}

// Drops the taster's connection, and returns all that they're sent when they join again.
pub fn Cupper.rejoin(self) -> Text {
  close(@name)
  send(@name, "JOIN {@key}")
}

// Joins again, and returns just the remarks.
pub fn Cupper.history(self) -> List<Text> {
  @rejoin().lines().filter(line => line.starts_with("REMARK")).map(line => Text(line))
}

// Gives a cup marks such as "41 42 0" for the usual form's three attributes.
pub fn Cupper.mark_all(self, cup: Size, marks: Str) {
  [aroma, acidity, defects] = marks.words().list() else panic("that isn't three marks")
  expect send(@name, "MARK {@labels[cup]} aroma {aroma} acidity {acidity} defects {defects}")
    == "OK"
}
