// Runs the built server on real sockets. PROGRAM is its path, and PORT is a free port.
import exec
import net
import settings
import unix

// Reads until that many lines have arrived.
fn receive(console: net.Conn, lines: Int = 1) -> Text {
  var reply = List<u8>(), seen = 0
  while seen < lines {
    chunk = console.next() else panic("the server hung up")
    seen += chunk.count(byte => byte == '\n')
    reply.extend(chunk)
  }

  reply.utf8_lossy().trim_end()
}

fn ask(console: net.Conn, request: Str) -> Text {
  console.add("{request}\n".bytes)
  reply = receive(console)
  if not reply.starts_with("OK") { panic("a request was refused") }
  reply
}

fn field(reply: Str, name: Str) -> Text {
  values = reply.words().filter_map(word => word.strip_prefix("{name}="))
  values.first() else panic("the reply has no such field")
}

// The plate is the longest that the machine takes.
fn race_to_load(port: net.Port) {
  var consoles = List<net.Conn>(), loaded = 0
  for _ in 0..100 { consoles.push(net.connect("127.0.0.1", port)) }
  for console in consoles { console.add("LOAD 32000 4000 40 5093\n".bytes) }
  for console in consoles {
    if receive(console).starts_with("OK") { loaded += 1 }
  }

  if loaded != 1 { panic("exactly one console should load its plate") }
}

fn roll_until_the_ends_meet(console: net.Conn) {
  for _ in 0..40 {
    plan = ask(console, "PLAN")
    match field(plan, "next") {
      "pass" => {
        _ = ask(
          console,
          "PASS {field(plan, "span")} {field(plan, "depth")} {field(plan, "number")}",
        )
      }
      "prebend" => {
        arguments = ["end", "arm", "depth", "number"].map(name => field(plan, name))
        _ = ask(console, "PREBEND {arguments.join(" ")}")
      }
      "gauge" => _ = ask(console, "GAUGE {field(plan, "point")}")
      else => break
    }
  }

  if ask(console, "PLAN") != "OK next=done" { panic("the plate wasn't finished") }
  gap = field(ask(console, "STATUS"), "gap").to_float() else panic("the gap isn't a number")
  if not (0.0 < gap < 10.0) { panic("the ends don't meet") }
  peak = field(ask(console, "SEAM"), "peak").to_float() else panic("the peak isn't a number")
  if not (0.0 < peak < 4.0) { panic("the seam isn't round") }
}

// All of the consoles ask before any of them reads.
fn fetch_the_finest_outlines(port: net.Port) {
  var consoles = List<net.Conn>(), outlines = Set<Text>()
  for _ in 0..30 { consoles.push(net.connect("127.0.0.1", port)) }
  for console in consoles { console.add("OUTLINE 1\n".bytes) }
  for console in consoles { outlines.add(receive(console, lines: 32_002)) }

  if outlines.size != 1 { panic("the consoles got different outlines") }
}

fn main() {
  program = Env.get("PROGRAM") else panic("PROGRAM isn't set")
  port = settings.port("PORT") else panic("PORT isn't set")
  command = exec.any_program(program, ["--listen", "127.0.0.1:{port}"])
  :started(server) = exec.start(command, exec.Start { output: :pipe, error: :inherit })
    else panic("the server didn't start")
  if Exec.stream(server, :output)?.next() is none { panic("the server didn't start") }

  race_to_load(port)
  console = net.connect("127.0.0.1", port)
  console.add("\n".bytes)
  if not receive(console).starts_with("ERR blank") { panic("a blank first line wasn't answered") }

  for request in ["TARGET 10000", "TARGET 5093 2"] { _ = ask(console, request) }
  roll_until_the_ends_meet(console)
  fetch_the_finest_outlines(port)
  for request in ["SUPPORT ON", "BEARING OPEN", "UNLOAD"] { _ = ask(console, request) }

  // On Windows, :term is a kill.
  stopped = exec.stop(server, :term, 10s)
  if stopped is not :exited(0) and Process.system() is not :windows {
    panic("the server didn't stop cleanly")
  }
}
