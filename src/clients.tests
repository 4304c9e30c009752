// Starts the real main on a simulated network, disk and clock, and talks to it.
import json { Json }
import unicode
import server/scenarios { stored_rows, write_bytes }
import ./main

pub const hana_token = "hana-0123456789abcdef"
pub const ivo_token = "ivo-0123456789abcdef"
pub const usual_form = "Aroma 30 50 | Acidity 30 50 | defects -20 0"

// Starts the server, and signs in the host hana on a connection of that name.
pub fn with_server(files: [(Str, [u8])] = [], scenario: fn()) {
  tokens = "HOST_TOKENS=hana:{hana_token},ivo:{ivo_token}"
  scenarios.run(main.main, settings: [tokens, "--listen", "127.0.0.1:8090"], files: files, () => {
    expect send("hana", "HOST {hana_token}") == "OK host hana"
    scenario()
  })
}

// Sends a line on the named connection, which stays open, and returns all that arrives.
pub fn send(connection: Str, line: Str) -> Text {
  write_bytes(connection, "{line}\n", 10s).bytes().utf8_lossy().trim_end()
}

// Returns what has arrived on a connection since it was last read.
pub fn receive(connection: Str) -> Text {
  write_bytes(connection, "", 1s).bytes().utf8_lossy().trim_end()
}

// Sends a line that should be rejected, and returns the word that says why.
pub fn rejection(connection: Str, line: Str) -> Text {
  reply = send(connection, line)
  match reply.words().list() {
    ["ERR", reason, ..] => reason
    else => "accepted with {reply}"
  }
}

// Has hana start a tasting. A coffee that's repeated has to be spelled the same each time.
pub fn pour(tasting: Str, coffees: [Str]) {
  lines = Set.of(coffees.map(coffee => "COFFEE {coffees.count(each => each == coffee)} {coffee}"))
  expect send("hana", "POUR {tasting} {coffees.join(" | ")}")
    == "OK {lines.size}\n{lines.keys().join("\n")}"
}

// Has hana seat a taster in the tasting "spring", and returns their key.
pub fn invite(table_name: Str, name: Str) -> Text {
  send("hana", "SEAT spring {table_name} {name}").strip_prefix("OK ") else panic("there's no key")
}

// Has hana replace the key of a taster in "spring", and returns the new one.
pub fn invite_again(table_name: Str, name: Str) -> Text { invite(table_name, "{name} again") }

// Returns the labels of a table's cups of one coffee.
pub fn labels_of(table_name: Str, coffee: Str) -> List<Text> {
  lines = send("hana", "SHEET spring {table_name}").lines().filter(line => line.ends_with(coffee))
  lines.map(line => Text(line.words().list()[1]))
}

data SavedSheet is Json { table_name: Text, labels: List<Text> }
data SavedTasting is Json { sheets: List<SavedSheet> }

// No reply says which of a duplicate's cups is which, so this reads them from the store, once.
pub fn dealt_labels(table_name: Str) -> List<Text> {
  sheets = json.decode<SavedTasting>(stored_rows("tastings")[0].value).sheets
  sheet =
    sheets.first_where(each => unicode.name_key(each.table_name) == unicode.name_key(table_name))
  (sheet else panic("there's no sheet")).labels
}

// A taster's key, and their labels in the order that the coffees were poured.
pub data Cupper { name: Text, key: Text, labels: List<Text> }

// Seats a taster, who joins on a connection with their own name.
pub fn Cupper.new(table_name: Str, name: Str) -> Cupper {
  key = invite(table_name, name)
  expect send(name, "JOIN {key}") == "OK taster {name} {table_name}"
  Cupper { name, key, labels: dealt_labels(table_name) }
}

// Gives a cup marks such as "41 42 0" for the usual form's three attributes.
pub fn Cupper.mark_all(self, cup: Size, marks: Str) {
  [aroma, acidity, defects] = marks.words().list() else panic("that isn't three marks")
  expect send(@name, "MARK {@labels[cup]} aroma {aroma} acidity {acidity} defects {defects}")
    == "OK"
}

// Pours Huila, Guji and Huila, sets the usual form, and seats Ann at Oslo and Bo at Neiva.
pub fn with_usual_form(scenario: fn(Cupper, Cupper)) {
  with_server(() => {
    pour("spring", ["Huila", "Guji", "Huila"])
    expect send("hana", "FORM spring {usual_form}") == "OK"
    scenario(Cupper("Oslo", "Ann"), Cupper("Neiva", "Bo"))
  })
}
