// Handles one connection: it signs the client in, and then answers each line.
import error
import net
import server/auth_throttle
import server/config
import server/listener
import ./feed { Feed }
import ./host
import ./protocol { Request, refusal }
import ./rejection { Rejection }
import ./state { database }
import ./taster

const max_line_size = 4_096

pub const options: listener.Options = listener.Options {
  read_timeout: 60s,
  request_read_timeout: 60s,
  shutdown_timeout: 4s,
  files_per_connection: 0,
  memory_per_connection: 256 << 10,  // a batch of remarks, and the output that's held back
}

// Anything but a good sign-in closes the connection, since the client may be speaking some other
// protocol.
pub fn handle_connection(edit connection: listener.Connection, hosts: config.Tokens) {
  connection.mark_idle()
  line = connection.read_line(max_line_size)
  sign_in = protocol.read_request(line).as_sign_in() catch _ {
    return connection.send("ERR unknown begin with JOIN key or HOST token\n")
  }

  // A tasting has long silences. TCP keepalive drops a dead peer.
  connection.idle_timeout = forever
  match sign_in {
    :join(key, received) => serve_taster(edit connection, key, received) catch Rejection(reason) {
      connection.send("{refusal(reason)}\n")
    }
    :host(token) => match auth_throttle.verify_token_text(connection.socket, token, hosts) {
      :valid(name) => serve_host(edit connection, name)
      :invalid => connection.send("ERR denied that isn't a host's token\n")
      :try_later => connection.send("ERR busy try again later\n")
    }
  }
}

fn serve_host(edit connection: listener.Connection, name: Str) {
  connection.send("OK host {name}\n")

  loop {
    connection.mark_idle()
    line = connection.read_line(max_line_size) catch :too_long {
      skip_long_line(edit connection)
      continue
    }

    connection.send(respond(line, request => host.run(name, request.as_host_command())))
  }
}

// Fails with a Rejection if the key doesn't work, or stops working.
fn serve_taster(edit connection: listener.Connection, key: Str, received: Size) {
  pass = database.state().pass_for(key)
  var feed = Feed(database.state(), pass, received)
  connection.send("{taster.greeting(database.state(), pass)}\n")
  loop {
    while feed.has_news(database.state()) {
      lines = feed.next_lines(database.state())
      connection.send(lines)
    }

    news = database.watch(state => feed.has_news(state)) catch _ { fail listener.EndReason.aborted }
    connection.mark_idle()
    input = connection.read_line_or(max_line_size, news.key, () => news.is_due()) catch :too_long {
      skip_long_line(edit connection)
      continue
    }

    line = input else continue
    connection.send(respond(line, request => taster.run(pass, request.as_taster_command())))
  }
}

fn skip_long_line(edit connection: listener.Connection) {
  connection.skip_line()
  connection.send("{refusal(:long)}\n")
}

// Returns what to send for a line. A blank one gets nothing, so it can keep a connection alive.
fn respond(line: [u8], run: fn(Request) -> Text fails Rejection | error.Error) -> Text {
  if line.trim().is_empty() { return "" }
  reply = run(protocol.read_request(line)) catch e {
    match e {
      Rejection(reason) => refusal(reason)
      error.Error(failure) => {
        Log.line("can't save a change: {failure}")
        if failure.had_no_effect() {
          "ERR down nothing was saved, so try again later"
        } else {
          "ERR unsure that may or may not have been saved"
        }
      }
    }
  }

  "{reply}\n"
}

pub fn send_goodbye(socket: net.Conn, reason: listener.EndReason) {
  match reason {
    :full => _ = Net.write(socket, "ERR busy try again later\n")
    :draining | :idle | :too_long | :stopped(_) | :closed | :aborted => {}
  }
}
