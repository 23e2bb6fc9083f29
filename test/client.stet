// What the scripts share: a phone, and a way to start the built server.
import exec
import net
import server/listener

pub const sample_table: [u8] = embed "../sample-friction.csv"
pub const token = "a-token-for-this-test-only"

// A client as README.md describes one.
pub unique type Phone {
  socket: net.Conn,
  connection: listener.Connection,
  pub readonly rows: Map<Text, Text> = Map(),
}

pub fn Phone.connect(port: net.Port) -> Phone {
  socket = net.connect("127.0.0.1", port)
  connection = listener.wrap_outgoing(socket.id(), 60s)
  Phone { socket, connection }
}

pub fn Phone.join(port: net.Port, plan: Str) -> Phone {
  var phone = Phone.connect(port)
  phone.do("join {plan} {token}")
  phone
}

// Returns the reply, after applying the updates that come before it.
pub fn Phone.ask(edit self, request: Str) -> Text {
  @connection.send("{request}\n")
  loop {
    line = @connection.read_line(4_096).utf8_lossy()
    match line.cut(' ') {
      ("set", some(row)) => {
        (key, value) = row.cut(' ')
        @rows[key] = value else panic("a row has a value")
      }
      ("drop", some(key)) => _ = @rows.swap_remove(key)
      ("version", _) => {}
      else => return line
    }
  }
}

pub fn Phone.do(edit self, request: Str) {
  reply = @ask(request)
  if not reply.starts_with("ok ") { panic("{request}: {reply}") }
}

pub fn start_server(port: net.Port, memory: Str = "2G") -> exec.Child {
  program = Env.get("PROGRAM") else panic("PROGRAM isn't set")
  command = exec.any_program(program, ["--listen", "127.0.0.1:{port}", "--table", "friction.csv"])
  tokens = exec.Variable { name: "TOKENS", value: "rana:{token}" }
  limit = exec.Variable { name: "STET_MEMORY", value: memory }
  how = exec.Start { output: :pipe, error: :inherit, env: [tokens, limit] }
  :started(server) = exec.start(command, how) else panic("the server didn't start")
  if Exec.stream(server, :output)?.next() is none { panic("the server didn't start") }
  server
}

pub fn long_name(kind: Str, number: Int) -> Text { "{kind}{number}-".pad_end(64, 'x') }
