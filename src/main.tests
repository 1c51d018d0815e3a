// How the server treats its connections. What each command does is tested in scenes/.
import server/scenarios { checkpoint, close, send_sigterm, write_bytes }
import ./scenes/helpers { expect_ok, field, load_can, outcome, send, with_server }

with scenarios

table Gap | typed: Str {
  space   | " "
  tab     | "\t"
}

data TypedLine { indent: List<Gap>, has_request: Bool, has_return: Bool } where indent.size <= 200
type TypedLines = List<TypedLine> where it.size <= 8

fn serve_one_console() -> u8 {
  with Shared = state.new(1) {
    _ = listener.serve(
      "127.0.0.1",
      8090,
      listener.Options { ..talk.options, max_connections: 1 },
      _ => {},
      connection => talk.handle_connection(edit connection),
      talk.send_goodbye,
    )
  }

  0
}

test "consoles share one machine" {
  with_server(() => {
    expect send("a", "STATUS").starts_with("OK plate=none")
    loaded = send("a", load_can)
    expect loaded.starts_with("OK plate=12566x3000x30 target=2000")
    expect send("b", "status\r") == loaded
  })
}

test "a console that's cut off under load leaves the machine as it was" {
  with_server(() => {
    expect outcome("a", load_can) == "OK"
    pressed = send("a", "DEPTH 90")
    _ = write_bytes("a", "FEED 100", 1s)  // The line is never finished.
    close("a")
    expect send("b", "STATUS") == pressed
  })
}

test "a line that isn't a command closes the connection, and later lines aren't run" {
  with_server(() => {
    reply = write_bytes("stranger", "HELLO\n{load_can}\n", 1s)
    expect reply.bytes() == "ERR unknown that isn't a command\n"
    expect reply.is_closed()
    expect outcome("rambler", "x".repeat(300)) == "too_long"
    expect send("a", "STATUS").starts_with("OK plate=none")
  })
}

test "a stray Enter doesn't hang up on a console whose rolls are loaded" {
  with_server(() => {
    expect_ok("a", [load_can, "DEPTH 100"])
    for line in ["", "\r", "  \t"] {
      reply = write_bytes("a", "{line}\n", 1s)
      expect reply.bytes() == "ERR blank that line is empty\n" and not reply.is_closed()
    }

    expect field(send("a", "STATUS"), "force") == "1054"
    expect outcome("a", "DEPTH 0") == "OK"
  })
}

test "a line that isn't a command still hangs up after a blank one, even a connection's first" {
  with_server(() => {
    if each(false, true) { expect outcome("a", "STATUS") == "OK" }
    reply = write_bytes("a", "\nGET / HTTP/1.1\n{load_can}\n", 1s)
    expect reply.bytes() == "ERR blank that line is empty\nERR unknown that isn't a command\n"
    expect reply.is_closed()
    expect send("b", "STATUS").starts_with("OK plate=none")
  })
}

test "a line may have 256 bytes and no more, even if it's blank" {
  with_server(() => {
    longest = write_bytes("a", "{" ".repeat(256)}\n", 1s)
    expect longest.bytes() == "ERR blank that line is empty\n" and not longest.is_closed()
    longer = write_bytes("a", "{" ".repeat(257)}\n", 1s)
    expect longer.bytes() == "ERR too_long a line may have 256 bytes\n" and longer.is_closed()
  })
}

test "whatever spaces, tabs and Enters are typed, each line is answered and the console stays" (
  lines: TypedLines,
) {
  with_server(() => {
    for line in lines {
      indent = line.indent.map(gap => gap.typed).join("")
      request = if line.has_request { "STATUS" } else { "" }
      reply = write_bytes("a", "{indent}{request}{if line.has_return { "\r" } else { "" }}\n", 1s)
      expect not reply.is_closed()
      expect reply.bytes().starts_with(if line.has_request { "OK plate=none" } else { "ERR blank" })
    }
  })
}

test "a console may be silent for 30 minutes, and no longer" {
  with_server(() => {
    expect outcome("a", "STATUS") == "OK"
    expect not write_bytes("a", "", 29m).is_closed()
    expect write_bytes("a", "", 2m).is_closed()
  })
}

test "a line has 30 seconds to arrive, and isn't run if it's late" {
  with_server(() => {
    expect not write_bytes("a", load_can, 29s).is_closed()
    expect write_bytes("a", "", 2s).is_closed()
    expect send("b", "STATUS").starts_with("OK plate=none")
  })
}

test "a full server turns a console away, and keeps the one that it has" {
  scenarios.run(serve_one_console, () => {
    expect outcome("a", "STATUS") == "OK"
    reply = write_bytes("b", "{load_can}\n", 10s)
    expect reply.bytes() == "ERR busy the server is full\n"
    expect reply.is_closed()
    expect send("a", "STATUS").starts_with("OK plate=none")
  })
}

test "a shutdown doesn't wait for an idle console" {
  with_server(() => {
    expect outcome("a", "STATUS") == "OK"
    since = checkpoint()
    send_sigterm()
    expect since.exit_codes() == [0]
    elapsed_ms = checkpoint().at - since.at
    expect elapsed_ms < 1000
  })
}
