// Fills a server that has little memory with phones, all on the plan that has the most rows: one
// pipe with 1,998 stretches, all of them too short.
//
// It starts in an empty folder, with the program's path in PROGRAM and a free port in PORT.
import exec
import io
import settings
import ./client { Phone, long_name, sample_table, start_server }

fn main() {
  port = settings.port("PORT") else panic("PORT isn't set")
  io.save("friction.csv", sample_table)
  server = start_server(port, memory: "200M")
  var editor = Phone.join(port, "most")
  (tank, pipe) = (long_name("t", 0), long_name("p", 0))
  editor.do("tank {tank} 10000")
  for i in 0..1_998 {
    editor.do("tap {long_name("n", i)} {["-", ""][i % 2]}9999.999 999.999 9999.999")
  }

  editor.do("pipe {pipe} 16mm 2000 {tank} {long_name("n", 0)}")
  for i in 1..1_998 { editor.do("connect {long_name("n", i)} {pipe} {i}") }

  var phones = List.filled_by(24, _ => Phone.join(port, "most"))
  for line in ["flows real", "flows stated"] { editor.do(line) }
  for edit phone in phones {
    _ = phone.ask("remove nothing")
    if phone.rows != editor.rows { panic("a phone in the crowd fell behind") }
  }

  _ = exec.stop(server, :kill, 10s)
}
