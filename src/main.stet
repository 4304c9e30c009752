// HOST_TOKENS=NAME:TOKEN,… [DATA=FOLDER] relay --listen HOST:PORT
//
// A chat relay for blind coffee tastings. README.md describes its protocol.
import cli
import net
import system
import tasks
import server/config
import server/listener
import server/saved_state
import ./secrecy  // so that a release proves it
import ./state { database }
import ./talk

data Options is cli.Cli {
  listen: net.Address,  // where hosts and tasters connect
}

fn run_listener(address: net.Address, hosts: config.Tokens) {
  has_listened = listener.serve(
    address.host,
    address.port,
    talk.options,
    port => Console.line("listening on {address.line_with_port(port)}"),
    connection => talk.handle_connection(edit connection, hosts),
    talk.send_goodbye,
  )
  if not has_listened { tasks.quit(1) }
}

// The exit code is 2 for a bad setting, 3 if the data is in use, 4 if it's damaged, and 1 for any
// other failure.
fn main() {
  system.private_file_modes()  // so that this machine's other users can't read what it saves
  options = cli.read<Options>("relay")
  hosts = config.tokens_from_env("HOST_TOKENS")
  with saved_state.Store = database.open() {
    database.upkeep().run(() => run_listener(options.listen, hosts))
  }
}
