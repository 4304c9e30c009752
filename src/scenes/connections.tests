// Signing in, reading lines, and how long a connection stays open.
import server/scenarios { checkpoint, send_sigterm, wait, write_bytes }
import ./clients {
  guji, receive, rejection, send, token_of, two_coffees, with_server, with_tasting,
}

with scenarios

test "a bad sign-in closes the connection, and the lines after it aren't run" {
  with_server(() => {
    reply =
      write_bytes("stranger", "{each("HOST guess", "JOIN guess", "HOST", "LIST", "")}\nLIST\n", 1s)
    expect reply.bytes().utf8_lossy().lines().size == 1 and reply.bytes().starts_with("ERR ")
    expect reply.is_closed()
  })
}

test "after signing in, a slip doesn't end the connection" {
  with_server(() => {
    expect rejection("hana", "LSIT") == "unknown"
    expect rejection("hana", "LIST all") == "usage"
    expect rejection("hana", "POUR spring {"x".repeat(5_000)}") == "long"
    expect send("hana", "\nLIST") == "OK 0"
  })
}

test "lines may end in CR LF" {
  with_tasting(two_coffees, (ann, _) => {
    expect send("laptop", "HOST {token_of("hana")}\r") == "OK host hana"
    expect send("laptop", "LIST\r") == "OK 1\nTASTING spring"
    expect send("phone", "JOIN {ann.key}\r") == "OK taster Ann Oslo"
    expect send("phone", "SCORE {ann.labels[guji]} 84\r") == "OK"
    expect write_bytes("phone", "\r\n", 1s).bytes().is_empty()

    _ = send("phone", "SAY hello\r")
    expect write_bytes("Bo", "", 1s).bytes().utf8_lossy() == "REMARK 1 Ann: hello\n"
  })
}

fn is_closed(connection: Str) -> Bool { write_bytes(connection, "", 100ms).is_closed() }

test "a client has a minute to sign in, or to finish a line" {
  with_tasting(two_coffees, (_, _) => {
    _ = write_bytes("stranger", "", 100ms)
    _ = write_bytes("Ann", "SAY half a li", 100ms)
    wait(50s)
    expect not is_closed("stranger") and not is_closed("Ann")

    wait(20s)
    expect is_closed("stranger") and is_closed("Ann")
    expect send("Bo", "WHO") == "OK 2\nTASTER Ann Oslo 0/2\nTASTER Bo Neiva 0/2"
    expect send("hana", "LIST") == "OK 1\nTASTING spring"
  })
}

test "a taster can listen in silence for hours" {
  with_tasting((_, _) => {
    wait(3h)
    _ = send("Ann", "SAY still there?")
    expect receive("Bo") == "REMARK 1 Ann: still there?"
  })
}

test "a shutdown doesn't wait for an idle client" {
  with_server(() => {
    since = checkpoint()
    send_sigterm()
    expect since.exit_codes() == [0]
    expect checkpoint().at - since.at < 1000
  })
}
