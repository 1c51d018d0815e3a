// Runs the built server on real sockets. PROGRAM is its path, and PORT is a free port.
import exec
import net
import settings
import unix

// Reads until that many lines have arrived.
fn receive(console: net.Conn, lines: Int = 1) -> Text {
  var reply = List<u8>(), seen = 0
  while seen < lines {
    chunk = console.next() else panic("the server hung up")
    seen += chunk.count(byte => byte == '\n')
    reply.extend(chunk)
  }

  reply.utf8_lossy().trim_end()
}

fn race_to_load(port: net.Port) {
  var consoles = List<net.Conn>(), loaded = 0
  for _ in 0..100 { consoles.push(net.connect("127.0.0.1", port)) }
  for console in consoles { console.add("LOAD 32000 4000 40 5093\n".bytes) }
  for console in consoles {
    if receive(console).starts_with("OK") { loaded += 1 }
  }

  if loaded != 1 { panic("exactly one console should load its plate") }
}

fn main() {
  program = Env.get("PROGRAM") else panic("PROGRAM isn't set")
  port = settings.port("PORT") else panic("PORT isn't set")
  command = exec.any_program(program, ["--listen", "127.0.0.1:{port}"])
  :started(server) = exec.start(command, exec.Start { output: :pipe, error: :inherit })
    else panic("the server didn't start")
  if Exec.stream(server, :output)?.next() is none { panic("the server didn't start") }

  race_to_load(port)

  // On Windows, :term is a kill.
  stopped = exec.stop(server, :term, 10s)
  if stopped is not :exited(0) and Process.system() is not :windows {
    panic("the server didn't stop cleanly")
  }
}
