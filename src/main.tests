// These tests run the real main on a simulated network and clock.
import tasks
import server/scenarios { checkpoint, close, send_sigterm, write_bytes }
import ./scenes/helpers {
  expect_ok, field, float_field, follow_plan, load_can, outcome, proposed_line, roll_body, send,
  with_server, wrong_plate,
}

with scenarios

test "consoles share one machine" {
  with_server(() => {
    expect send("a", "STATUS").starts_with("OK plate=none")
    loaded = send("a", load_can)
    expect loaded.starts_with("OK plate=12566x3000x30 target=2000")
    expect send("b", "status\r") == loaded
  })
}

test "when consoles load at once, one plate goes in" {
  with_server(() => {
    outcomes = simulate(only: [], () => tasks.map_index(3, i => outcome("console-{i}", load_can)))
    expect outcomes.sorted() == ["OK", "occupied", "occupied"]
  })
}

test "consoles that follow the plan at once close the can, though their proposals go stale" {
  with_server(() => {
    expect outcome("a", load_can) == "OK"
    simulate(only: [], () => { _ = tasks.map(["a", "b"], console => follow_plan(console)) })
    expect 0.0 < float_field(send("a", "STATUS"), "gap") < 4.0
  })
}

// This is short, so that it's run in many more orders than the whole plan can be.
test "a stale pass, a reading and the next pass leave the same plate in any order" {
  with_server(() => {
    expect_ok("a", ["LOAD 2000 3000 30 2000", "PASS 400 10", "GAUGE 1000"])

    requests = ["PASS 400 10", "GAUGE 1000", "PASS 400 14.403"]
    outcomes = simulate(only: [], () => tasks.map(requests, line => outcome(line, line)))
    expect outcomes == ["OK", "OK", "OK"]
    expect field(send("a", "GAUGE 1000"), "bent_to") == "1388.6"
    expect field(send("a", "PLAN"), "depth") == "14.596"
  })
}

test "a pass or a pre-bend that races a change of plate never bends the new one" {
  with_server(() => {
    expect outcome("a", "LOAD 2000 3000 30 1000") == "OK"
    move = each("PASS", "PREBEND lead")
    if move != "PASS" { roll_body("a", radius: 1000.0) }
    proposed = proposed_line(send("a", "PLAN"))
    expect proposed.starts_with(move)
    expect_ok("b", ["SUPPORT ON", "BEARING OPEN"])

    scripts: List<List<Text>> = [[proposed], ["UNLOAD", "BEARING CLOSE", "LOAD 2000 3000 30 5000"]]
    outcomes = simulate(only: [], () => {
      tasks.map(scripts, lines => lines.map(line => outcome(lines[0], line)))
    })

    expect outcomes[0][0] is "bearing_open" | "no_plate" | "wrong_plate"
    expect outcomes[1] == ["OK", "OK", "OK"]
    expect outcome("a", proposed) == "wrong_plate"
    expect field(send("a", "STATUS"), "gap") == "2000.0"
  })
}

test "both pre-bends and a stale pass finish the plate in any order" {
  with_server(() => {
    expect outcome("a", "LOAD 2000 3000 30 2000") == "OK"
    roll_body("a")
    requests = ["PREBEND LEAD 50 20.993 1", "PREBEND TAIL 50 20.993 1", "PASS 400 14.604 1"]
    outcomes = simulate(only: [], () => tasks.map(requests, line => outcome(line, line)))
    expect outcomes == ["OK", "OK", "OK"]
    expect send("a", "PLAN") == "OK next=done"
  })
}

test "a pass that races a wider target is only made before it" {
  with_server(() => {
    expect outcome("a", "LOAD 2000 3000 30 1000") == "OK"
    requests = [proposed_line(send("a", "PLAN")), "TARGET 5000"]
    replies = simulate(only: [], () => tasks.map(requests, line => send(line, line)))
    if field(replies[1], "gap") == "2000.0" {
      expect replies[0].starts_with("ERR wrong_plate")
    } else {
      expect field(replies[0], "target") == "1000"
    }

    expect send("a", "STATUS") == replies[1]
  })
}

test "of consoles that widen the target at once with one number, only the first does" {
  with_server(() => {
    expect outcome("a", "LOAD 2000 3000 30 2000") == "OK"
    requests = ["TARGET 2100 1", "TARGET 2200 1", "TARGET 2300 1"]
    replies = simulate(only: [], () => tasks.map(requests, line => send(line, line)))
    expect replies.sorted() == [wrong_plate, wrong_plate, send("a", "STATUS")]
  })
}

test "consoles that feed at once can't run the plate out between them" {
  with_server(() => {
    expect outcome("a", "LOAD 2000 3000 30 2000") == "OK"
    outcomes = simulate(only: [], () => tasks.map_index(3, i => outcome("b-{i}", "FEED 380")))
    expect outcomes.sorted() == ["OK", "OK", "run_out"]
    expect field(send("a", "STATUS"), "position") == "1380"
  })
}

test "one console can't open the bearing as another presses the plate or drops it" {
  with_server(() => {
    expect_ok("a", [load_can, "SUPPORT ON"])
    (rival, refusal) = each(("DEPTH 50", "loaded"), ("SUPPORT OFF", "unsupported"))
    outcomes =
      simulate(only: [], () => tasks.map(["BEARING OPEN", rival], line => outcome(line, line)))
    expect outcomes == ["OK", "bearing_open"] or outcomes == [refusal, "OK"]
  })
}

test "a console that's cut off under load leaves the machine as it was" {
  with_server(() => {
    expect outcome("a", load_can) == "OK"
    pressed = send("a", "DEPTH 90")
    _ = write_bytes("a", "FEED 100", 1s)  // The line is never finished.
    close("a")
    expect send("b", "STATUS") == pressed
  })
}

test "a line that isn't a command closes the connection, and later lines aren't run" {
  with_server(() => {
    reply = write_bytes("stranger", "HELLO\n{load_can}\n", 1s)
    expect reply.bytes() == "ERR unknown that isn't a command\n"
    expect reply.is_closed()
    expect outcome("rambler", "x".repeat(300)) == "too_long"
    expect send("a", "STATUS").starts_with("OK plate=none")
  })
}

test "a stray Enter doesn't hang up on a console whose rolls are loaded" {
  with_server(() => {
    expect_ok("a", [load_can, "DEPTH 100"])
    for line in ["", "\r", "  \t"] {
      reply = write_bytes("a", "{line}\n", 1s)
      expect reply.bytes() == "ERR blank that line is empty\n" and not reply.is_closed()
    }

    expect field(send("a", "STATUS"), "force") == "1054"
    expect outcome("a", "DEPTH 0") == "OK"
  })
}

test "a line that isn't a command still hangs up after a blank one, even a connection's first" {
  with_server(() => {
    if each(false, true) { expect outcome("a", "STATUS") == "OK" }
    reply = write_bytes("a", "\nGET / HTTP/1.1\n{load_can}\n", 1s)
    expect reply.bytes() == "ERR blank that line is empty\nERR unknown that isn't a command\n"
    expect reply.is_closed()
    expect send("b", "STATUS").starts_with("OK plate=none")
  })
}

table Gap | typed: Str {
  space   | " "
  tab     | "\t"
}

data TypedLine { indent: List<Gap>, has_request: Bool, has_return: Bool } where indent.size <= 200
type TypedLines = List<TypedLine> where it.size <= 8

test "whatever spaces, tabs and Enters are typed, each line is answered and the console stays" (
  lines: TypedLines,
) {
  with_server(() => {
    for line in lines {
      indent = line.indent.map(gap => gap.typed).join("")
      request = if line.has_request { "STATUS" } else { "" }
      reply = write_bytes("a", "{indent}{request}{if line.has_return { "\r" } else { "" }}\n", 1s)
      expect not reply.is_closed()
      expect reply.bytes().starts_with(if line.has_request { "OK plate=none" } else { "ERR blank" })
    }
  })
}

test "a console may be silent for 30 minutes, and no longer" {
  with_server(() => {
    expect outcome("a", "STATUS") == "OK"
    expect not write_bytes("a", "", 29m).is_closed()
    expect write_bytes("a", "", 2m).is_closed()
  })
}

test "a line has 30 seconds to arrive, and isn't run if it's late" {
  with_server(() => {
    expect not write_bytes("a", load_can, 29s).is_closed()
    expect write_bytes("a", "", 2s).is_closed()
    expect send("b", "STATUS").starts_with("OK plate=none")
  })
}

fn serve_one_console() -> u8 {
  with Shared = state.new(1) {
    _ = listener.serve(
      "127.0.0.1",
      8090,
      listener.Options { ..talk.options, max_connections: 1 },
      _ => {},
      connection => talk.handle_connection(edit connection),
      talk.send_goodbye,
    )
  }

  0
}

test "a full server turns a console away, and keeps the one that it has" {
  scenarios.run(serve_one_console, () => {
    expect outcome("a", "STATUS") == "OK"
    reply = write_bytes("b", "{load_can}\n", 10s)
    expect reply.bytes() == "ERR busy the server is full\n"
    expect reply.is_closed()
    expect send("a", "STATUS").starts_with("OK plate=none")
  })
}

test "a shutdown doesn't wait for an idle console" {
  with_server(() => {
    expect outcome("a", "STATUS") == "OK"
    since = checkpoint()
    send_sigterm()
    expect since.exit_codes() == [0]
    elapsed_ms = checkpoint().at - since.at
    expect elapsed_ms < 1000
  })
}
