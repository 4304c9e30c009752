// Starts the real main on a simulated network, disk and clock, and talks to it.
import server/scenarios { write_bytes }
import ./main

pub const hana_token = "hana-0123456789abcdef"
pub const ivo_token = "ivo-0123456789abcdef"
pub const usual_form = "Aroma 30 50 | Acidity 30 50 | defects -20 0"

// Starts the server, and signs in the host hana on a connection of that name.
pub fn with_server(files: [(Str, [u8])] = [], scenario: fn()) {
  tokens = "HOST_TOKENS=hana:{hana_token},ivo:{ivo_token}"
  scenarios.run(main.main, settings: [tokens, "--listen", "127.0.0.1:8090"], files: files, () => {
    expect send("hana", "HOST {hana_token}") == "OK host hana"
    scenario()
  })
}

// Sends a line on the named connection, which stays open, and returns all that arrives.
pub fn send(connection: Str, line: Str) -> Text {
  write_bytes(connection, "{line}\n", 10s).bytes().utf8_lossy().trim_end()
}

// Returns what has arrived on a connection since it was last read.
pub fn receive(connection: Str) -> Text {
  write_bytes(connection, "", 1s).bytes().utf8_lossy().trim_end()
}

// Sends a line that should be rejected, and returns the word that says why.
pub fn rejection(connection: Str, line: Str) -> Text {
  reply = send(connection, line)
  match reply.words().list() {
    ["ERR", reason, ..] => reason
    else => "accepted with {reply}"
  }
}

// Has hana start a tasting. A coffee that's repeated has to be spelled the same each time.
pub fn pour(tasting: Str, coffees: [Str]) {
  lines = Set.of(coffees.map(coffee => "COFFEE {coffees.count(each => each == coffee)} {coffee}"))
  expect send("hana", "POUR {tasting} {coffees.join(" | ")}")
    == "OK {lines.size}\n{lines.keys().join("\n")}"
}

// Has hana seat a taster in the tasting "spring", and returns their key.
pub fn invite(table_name: Str, name: Str) -> Text {
  send("hana", "SEAT spring {table_name} {name}").strip_prefix("OK ") else panic("there's no key")
}

// Returns the labels of a table's cups of one coffee.
pub fn labels_of(table_name: Str, coffee: Str) -> List<Text> {
  lines = send("hana", "SHEET spring {table_name}").lines().filter(line => line.ends_with(coffee))
  lines.map(line => Text(line.words().list()[1]))
}
