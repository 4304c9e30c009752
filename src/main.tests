// These tests run the real main on a simulated network, disk and clock.
import server/scenarios { checkpoint, power_loss, send_sigterm, start, write_bytes }

with scenarios

const hana_token = "hana-0123456789abcdef"
const ivo_token = "ivo-0123456789abcdef"

// Starts the server, and signs in the host hana on a connection of that name.
fn with_server(scenario: fn()) {
  tokens = "HOST_TOKENS=hana:{hana_token},ivo:{ivo_token}"
  scenarios.run(main, settings: [tokens, "--listen", "127.0.0.1:8090"], () => {
    expect send("hana", "HOST {hana_token}") == "OK host hana"
    scenario()
  })
}

// Sends a line on the named connection, which stays open, and returns all that arrives.
fn send(connection: Str, line: Str) -> Text {
  write_bytes(connection, "{line}\n", 10s).bytes().utf8_lossy().trim_end()
}

// Sends a line that should be rejected, and returns the word that says why.
fn rejection(connection: Str, line: Str) -> Text {
  reply = send(connection, line)
  match reply.words().list() {
    ["ERR", reason, ..] => reason
    else => "accepted with {reply}"
  }
}

// ## Hosts and connections

test "each host has their own tastings, which outlast a power failure" {
  with_server(() => {
    expect send("hana", "POUR spring Huila | Guji") == "OK"
    expect rejection("hana", "pour Spring Nyeri") == "exists"

    power_loss()
    start([])
    expect send("hana again", "HOST {hana_token}\nLIST") == "OK host hana\nOK 1\nTASTING spring"
    expect send("ivo", "HOST {ivo_token}\nLIST") == "OK host ivo\nOK 0"
    expect send("ivo", "POUR spring Nyeri") == "OK"
  })
}

test "a tasting has at most 32 samples, and a host at most 100 tastings" {
  with_server(() => {
    expect rejection("hana", "POUR big Huila{"|Guji".repeat(32)}") == "coffees"
    expect send("hana", "POUR big Huila{"|Guji".repeat(31)}") == "OK"
    for number in 2..=100 { expect send("hana", "POUR round-{number} Huila") == "OK" }
    expect rejection("hana", "POUR round-101 Huila") == "full"
  })
}

test "a bad sign-in closes the connection, and the lines after it aren't run" {
  with_server(() => {
    reply = write_bytes("stranger", "{each("HOST guess", "HOST", "LIST", "")}\nLIST\n", 1s)
    expect reply.bytes().utf8_lossy().lines().size == 1 and reply.bytes().starts_with("ERR ")
    expect reply.is_closed()
  })
}

test "after signing in, a slip doesn't end the connection" {
  with_server(() => {
    expect rejection("hana", "LSIT") == "unknown"
    expect rejection("hana", "LIST all") == "usage"
    expect rejection("hana", "POUR spring {"x".repeat(5_000)}") == "long"
    expect send("hana", "\nLIST") == "OK 0"
  })
}

test "a shutdown doesn't wait for an idle client" {
  with_server(() => {
    since = checkpoint()
    send_sigterm()
    expect since.exit_codes() == [0]
    expect checkpoint().at - since.at < 1000
  })
}
