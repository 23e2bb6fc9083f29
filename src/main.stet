// TOKENS=name:token,… pipework --listen HOST:PORT --table FILE [--data DIR]
//
// A server where plumbers edit a pipe plan together. README.md describes its protocol.
import cli
import io
import net
import system
import tasks
import server/config
import server/listener
import server/saved_state
import ./friction { LossTable }
import ./members
import ./state { database }
import ./talk

data Options is cli.Cli {
  listen: net.Address,  // where phones connect
  table: cli.File,      // the CSV file of friction losses
  data: cli.File?,      // the folder that holds the plans (data by default)
}

fn read_table(file: Path) -> LossTable {
  friction.parse(io.read_text(file)) catch e {
    fail config.exit_error(2, "can't read the friction table {file}: {e}")
  }
}

fn run_listener(address: net.Address, tokens: config.Tokens, losses: LossTable) {
  has_listened = listener.serve(
    address.host,
    address.port,
    talk.options,
    port => Console.line("listening on {address.line_with_port(port)}"),
    connection => talk.handle_connection(edit connection, tokens, losses),
    talk.send_goodbye,
  )
  if not has_listened { tasks.quit(1) }
}

// The exit code is 2 for a bad setting, 3 if the data is in use, 4 if it's damaged, and 1 for any
// other failure.
fn main() {
  system.private_file_modes()  // so that this machine's other users can't read what it saves
  options = cli.read<Options>("pipework")
  tokens = members.read_tokens()
  losses = read_table(options.table.path())
  data: Path = options.data?.path() else "data"
  with saved_state.Store = database.open_in(data, saved_state.Options {}) {
    if database.state().missing_size(losses) is some((plan, size)) {
      fail config.exit_error(2, "the plan {plan} uses {size}, which the friction table lacks")
    }

    database.upkeep().run(() => run_listener(options.listen, tokens, losses))
  }
}
