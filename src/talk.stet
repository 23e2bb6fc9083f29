// Handles one phone's connection. An edit is confirmed only once it's safely on disk.
import error
import net
import server/auth_throttle
import server/config
import server/listener
import server/rules
import ./protocol
import ./refusal { Refusal }
import ./state { database }
import ./units { Name }

const max_line_size = 1_024

pub const options: listener.Options = listener.Options { shutdown_timeout: 4s, read_timeout: 60s }

data Session { plan: Name, member: Text }

pub fn handle_connection(edit connection: listener.Connection, tokens: config.Tokens) {
  connection.mark_idle()  // A shutdown doesn't wait for a connection that is between requests.
  first_line = connection.read_line(max_line_size)
  session = sign_in(connection.socket, first_line, tokens) catch reason {
    return connection.send(refusal_line(reason))
  }

  connection.send("ok {database.state().survey(session.plan).version}\n")
  loop {
    connection.mark_idle()
    line = connection.read_line(max_line_size)
    reply: Text = "ok {save_edit(session, line)}\n" catch e {
      match e {
        // The client may be speaking another protocol, so its later lines mustn't run as commands.
        Refusal(:unknown) => return connection.send(refusal_line(:unknown))
        Refusal(reason) => refusal_line(reason)
        error.Error(failure) => {
          Log.line("can't save an edit: {failure}")
          return connection.send("bye down\n")
        }
      }
    }

    connection.send(reply)
  }
}

fn sign_in(socket: net.Conn, line: [u8], tokens: config.Tokens) -> Session {
  join = protocol.parse_join(line)
  match auth_throttle.verify_token_text(socket, join.token, tokens) {
    :valid(member) => Session { plan: join.plan, member }
    :invalid => fail Refusal.token
    :try_later => fail Refusal.busy
  }
}

// Returns the plan's new version.
fn save_edit(session: Session, line: [u8]) -> Int {
  change = protocol.parse_edit(line)
  database.change(
    rules.no_caller(),
    (state, _) => state.apply(session.plan, session.member, change),
  )
}

fn refusal_line(reason: Refusal) -> Text { "refused {reason.name} {reason.explanation}\n" }

// The listener calls this whenever a connection ends, unless handle_connection returned normally.
pub fn send_goodbye(socket: net.Conn, reason: listener.EndReason) {
  match reason {
    :full => _ = Net.write(socket, "bye full\n")
    :draining => _ = Net.write(socket, "bye stopping\n")
    :idle => _ = Net.write(socket, "bye idle\n")
    :too_long => _ = Net.write(socket, "bye too_long\n")
    :stopped(_) | :closed | :aborted => {}
  }
}
