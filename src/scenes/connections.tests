// Signing in, reading lines, and how long a connection stays open.
import server/scenarios { checkpoint, send_sigterm, wait, write_bytes }
import ./clients { receive, rejection, send, with_server, with_tasting }

with scenarios

test "a bad sign-in closes the connection, and the lines after it aren't run" {
  with_server(() => {
    reply =
      write_bytes("stranger", "{each("HOST guess", "JOIN guess", "HOST", "LIST", "")}\nLIST\n", 1s)
    expect reply.bytes().utf8_lossy().lines().size == 1 and reply.bytes().starts_with("ERR ")
    expect reply.is_closed()
  })
}

test "after signing in, a slip doesn't end the connection" {
  with_server(() => {
    expect rejection("hana", "LSIT") == "unknown"
    expect rejection("hana", "LIST all") == "usage"
    expect rejection("hana", "POUR spring {"x".repeat(5_000)}") == "long"
    expect send("hana", "\nLIST") == "OK 0"
  })
}

test "a taster can listen in silence for hours" {
  with_tasting((_, _) => {
    wait(3h)
    _ = send("Ann", "SAY still there?")
    expect receive("Bo") == "REMARK 1 Ann: still there?"
  })
}

test "a shutdown doesn't wait for an idle client" {
  with_server(() => {
    since = checkpoint()
    send_sigterm()
    expect since.exit_codes() == [0]
    expect checkpoint().at - since.at < 1000
  })
}
