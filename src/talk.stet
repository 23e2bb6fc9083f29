// Handles one phone's connection. An edit is confirmed, and shown on any phone, only once it's
// safely on disk.
import error
import net
import tasks
import server/auth_throttle
import server/config
import server/listener
import server/rules
import server/saved_state
import ./friction { LossTable }
import ./latest
import ./mirror { Mirror }
import ./protocol
import ./refusal { Refusal }
import ./state { State, database }
import ./units { Name }

const max_line_size = 1_024
const join_timeout = 60s

pub const options: listener.Options = listener.Options {
  shutdown_timeout: 4s,
  read_timeout: 60s,
  memory_per_connection: 4 << 20,  // A mirror of the largest plan, and an update that's being sent.
}

data Session { plan: Name, member: Text }

spec fn is_signed_in() -> Bool { auth_throttle.verify_token_text returned :valid(_) }

pub fn handle_connection(
  edit connection: listener.Connection,
  tokens: config.Tokens,
  losses: LossTable,
) {
  // No plan is read, watched or changed for someone who hasn't given a member's token.
  claim before saved_state.Database<State>.state { is_signed_in() }
  claim before saved_state.Database<State>.watch { is_signed_in() }
  claim before saved_state.Database<State>.change { is_signed_in() }
  claim never uses saved_state.Store except [
    saved_state.Database.state,
    saved_state.Database.watch,
    saved_state.Database.change,
  ]

  connection.mark_idle()  // A shutdown doesn't wait for a connection that is between requests.
  first_line = tasks.limit_waits(join_timeout, () => connection.read_line(max_line_size))
  session = sign_in(connection.socket, first_line, tokens) catch reason {
    return connection.send(refusal_line(reason))
  }

  connection.idle_timeout = forever  // A member may only watch. TCP keepalive drops a dead phone.
  var mirror = Mirror.new()
  var reply: Text = "ok {database.state().version(session.plan)}\n"
  loop {
    // The update goes first, so that a phone already shows an edit when it's confirmed.
    catch_up(edit connection, edit mirror, session.plan, losses)
    connection.send(replace(edit reply, ""))

    line = wait_for_line(edit connection, session.plan, mirror.version) else continue
    reply = "ok {save_edit(session, line, losses)}\n" catch e {
      match e {
        // The client may be speaking another protocol, so its later lines mustn't run as commands.
        Refusal(:unknown) if not protocol.is_blank(line) =>
          return connection.send(refusal_line(:unknown))
        Refusal(reason) => refusal_line(reason)
        error.Error(failure) => {
          Log.line("can't save an edit: {failure}")
          return connection.send("bye down\n")
        }
      }
    }
  }
}

fn sign_in(socket: net.Conn, line: [u8], tokens: config.Tokens) -> Session {
  join = protocol.parse_join(line)
  match auth_throttle.verify_token_text(socket, join.token, tokens) {
    :valid(member) => Session { plan: join.plan, member }
    :invalid => fail Refusal.token
    :try_later => fail Refusal.busy
  }
}

fn catch_up(
  edit connection: listener.Connection,
  edit mirror: Mirror,
  plan: Name,
  losses: LossTable,
) {
  if mirror.version == database.state().version(plan) { return }

  survey = database.state().survey(plan)
  rows = latest.rows_of(plan, survey, losses)
  connection.send(mirror.update(rows, survey.version, survey.editor))
}

// Returns the phone's next line, or none if the plan changes from the version that it shows first.
fn wait_for_line(edit connection: listener.Connection, plan: Name, shown: Int?) -> List<u8>? {
  news = database.watch(state => shown != state.version(plan)) catch failure {
    Log.line("can't watch a plan: {failure}")
    fail listener.EndReason.aborted
  }

  connection.mark_idle()
  connection.read_line_or(max_line_size, news.key, () => news.is_due())
}

// Returns the plan's new version.
fn save_edit(session: Session, line: [u8], losses: LossTable) -> Int {
  change = protocol.parse_edit(line)
  database.change(
    rules.no_caller(),
    (state, _) => state.apply(session.plan, session.member, change, losses),
  )
}

fn refusal_line(reason: Refusal) -> Text { "refused {reason.name} {reason.explanation}\n" }

// The listener calls this whenever a connection ends, unless handle_connection returned normally.
pub fn send_goodbye(socket: net.Conn, reason: listener.EndReason) {
  match reason {
    :full => _ = Net.write(socket, "bye full\n")
    :draining => _ = Net.write(socket, "bye stopping\n")
    :idle => _ = Net.write(socket, "bye idle\n")
    :too_long => _ = Net.write(socket, "bye too_long\n")
    :stopped(_) | :closed | :aborted => {}
  }
}
