// These tests run the real main on a simulated network and clock.
import tasks
import server/scenarios { checkpoint, close, send_sigterm, write_bytes }
import ./scenes/helpers {
  change_plate, expect_ok, field, float_field, follow_plan, load_can, load_mistyped, outcome,
  proposed_line, roll_body, send, with_server, wrong_plate,
}
import ./units { Radius, Thickness }

with scenarios

test "consoles share one machine" {
  with_server(() => {
    expect send("a", "STATUS").starts_with("OK plate=none")
    loaded = send("a", load_can)
    expect loaded.starts_with("OK plate=12566x3000x30 target=2000")
    expect send("b", "status\r") == loaded
  })
}

test "when consoles load at once, one plate goes in" {
  with_server(() => {
    outcomes = simulate(only: [], () => tasks.map_index(3, i => outcome("console-{i}", load_can)))
    expect outcomes.sorted() == ["OK", "occupied", "occupied"]
  })
}

test "consoles that follow the plan at once close the can, though their proposals go stale" {
  with_server(() => {
    expect outcome("a", load_can) == "OK"
    simulate(only: [], () => { _ = tasks.map(["a", "b"], console => follow_plan(console)) })
    expect 0.0 < float_field(send("a", "STATUS"), "gap") < 4.0
  })
}

// This is short, so that it's run in many more orders than the whole plan can be.
test "a stale pass, a reading and the next pass leave the same plate in any order" {
  with_server(() => {
    expect_ok("a", ["LOAD 2000 3000 30 2000", "PASS 400 10", "GAUGE 1000"])

    requests = ["PASS 400 10", "GAUGE 1000", "PASS 400 14.403"]
    outcomes = simulate(only: [], () => tasks.map(requests, line => outcome(line, line)))
    expect outcomes == ["OK", "OK", "OK"]
    expect field(send("a", "GAUGE 1000"), "bent_to") == "1388.6"
    expect field(send("a", "PLAN"), "depth") == "14.596"
  })
}

test "one plate's proposal is refused on the next plate" {
  with_server(() => {
    expect outcome("a", "LOAD 6283 3000 30 1000") == "OK"
    stale = proposed_line(send("a", "PLAN"))
    change_plate("b", "LOAD 31415 3000 30 5000")
    untouched = send("b", "STATUS")
    expect send("a", stale) == wrong_plate
    expect stale == "PASS 400 20.000 1"
    expect send("a", "STATUS") == untouched

    expect send("a", "PLAN")
      == "OK next=pass span=400 depth=4.000 bent_to=5000.0 springback=0.00 aim=5000.0 "
        + "max_force=3494 number=2"
    expect field(send("a", "PASS 400 4.000 2"), "gap") == "30643.7"
  })
}

test "with the plate's number, a pass does what it does without" {
  with_server(() => {
    expect outcome("a", load_can) == "OK"
    expect send("a", each("PASS 400 10.000 1", "PASS 400 10.000"))
      == "OK plate=12566x3000x30 target=2000 position=12346 span=400 depth=0.000 force=0 "
        + "lead_flat=220 tail_flat=220 gap=7035.3 support=off bearing=closed number=1"
    roll_body("a")
    expect field(send("a", "STATUS"), "gap") == "2.6"
    follow_plan("a")
    expect outcome("a", "DEPTH 1") == "OK"
    expect send("a", "PLAN") == "OK next=done"
  })
}

test "each accepted LOAD takes the next number, even for the same order" {
  with_server(() => {
    expect outcome("a", "LOAD 12567 3000 30 2000") == "overlap"
    expect outcome("a", load_can) == "OK"
    expect outcome("a", load_can) == "occupied"
    expect field(send("a", "PLAN"), "number") == "1"
    change_plate("a", load_can)
    expect field(send("a", "PLAN"), "number") == "2"
    for other in ["1", "3", "9223372036854775807", "18446744073709551618"] {
      expect outcome("a", "PASS 400 10 {other}") == "wrong_plate"
    }

    expect outcome("a", "PASS 400 10") == "OK"
  })
}

test "a wrong number is refused after range and no_plate, and before the rest" {
  with_server(() => {
    expect outcome("a", "PASS 400 10 1") == "no_plate"
    for word in ["0", "-1", "x"] { expect outcome("a", "PASS 400 10 {word}") == "range" }
    expect outcome("a", "PASS 400 10 1 1") == "usage"

    expect outcome("a", load_can) == "OK"
    expect outcome("a", "PASS 400 60 2") == "wrong_plate"
    expect outcome("a", "PASS 400 60 1") == "too_deep"
    expect outcome("a", "PASS 400 60") == "too_tight"
    expect_ok("a", ["SUPPORT ON", "BEARING OPEN"])
    expect outcome("a", "PASS 400 10 2") == "wrong_plate"
    expect outcome("a", "PASS 400 10.001 1") == "too_deep"
    expect outcome("a", "PASS 400 10 1") == "bearing_open"
    expect outcome("a", "UNLOAD") == "OK"
    for number in [1, 2] { expect outcome("a", "PASS 400 10 {number}") == "no_plate" }
  })
}

test "a proposal from before a restart, or a mistyped depth, is refused despite its number" {
  with_server(() => {
    expect outcome("a", "LOAD 31415 3000 30 5000") == "OK"
    before = (send("a", "STATUS"), send("a", "PLAN"))
    for request in [
      "PASS 400 20.000 1",
      "PASS 400 4.001 1",
      "PASS 400 450 1",
      "PREBEND LEAD 50 5.751 1",
    ] {
      expect send("a", request) == "ERR too_deep that move would aim tighter than the target"
    }

    expect outcome("a", "PASS 400 20.000 2") == "wrong_plate"
    expect (send("a", "STATUS"), send("a", "PLAN")) == before
    expect_ok("a", ["PREBEND LEAD 50 5.750 1", "PASS 400 4.000 1", "PASS 400 20"])
  })
}

test "a numbered pass may allow for just the springback that has been gauged" {
  with_server(() => {
    expect_ok("a", [load_can, "PASS 400 10.000 1"])
    expect outcome("a", "PASS 400 14.403 1") == "too_deep"
    expect outcome("a", "GAUGE 6283") == "OK"
    expect outcome("a", "PASS 400 14.404 1") == "too_deep"
    expect field(send("a", "PASS 400 14.403 1"), "gap") == "251.7"
  })
}

test "a pass or a pre-bend that races a change of plate never bends the new one" {
  with_server(() => {
    expect outcome("a", "LOAD 2000 3000 30 1000") == "OK"
    move = each("PASS", "PREBEND lead")
    if move != "PASS" { roll_body("a", radius: 1000.0) }
    proposed = proposed_line(send("a", "PLAN"))
    expect proposed.starts_with(move)
    expect_ok("b", ["SUPPORT ON", "BEARING OPEN"])

    scripts: List<List<Text>> = [[proposed], ["UNLOAD", "BEARING CLOSE", "LOAD 2000 3000 30 5000"]]
    outcomes = simulate(only: [], () => {
      tasks.map(scripts, lines => lines.map(line => outcome(lines[0], line)))
    })

    expect outcomes[0][0] is "bearing_open" | "no_plate" | "wrong_plate"
    expect outcomes[1] == ["OK", "OK", "OK"]
    expect outcome("a", proposed) == "wrong_plate"
    expect field(send("a", "STATUS"), "gap") == "2000.0"
  })
}

test "both pre-bends and a stale pass finish the plate in any order" {
  with_server(() => {
    expect outcome("a", "LOAD 2000 3000 30 2000") == "OK"
    roll_body("a")
    requests = ["PREBEND LEAD 50 20.993 1", "PREBEND TAIL 50 20.993 1", "PASS 400 14.604 1"]
    outcomes = simulate(only: [], () => tasks.map(requests, line => outcome(line, line)))
    expect outcomes == ["OK", "OK", "OK"]
    expect send("a", "PLAN") == "OK next=done"
  })
}

test "a late TARGET with its number doesn't change the next plate" {
  with_server(() => {
    for (rest, refusal) in [("1", "no_plate"), ("0", "range"), ("1 1", "usage")] {
      expect outcome("a", "TARGET 2000 {rest}") == refusal
    }

    expect_ok("b", [load_mistyped, "SUPPORT ON", "BEARING OPEN"])

    expect send("b", "UNLOAD") == "OK plate=none support=off bearing=open"
    expect outcome("b", "BEARING CLOSE") == "OK"
    expect send("b", "LOAD 7000 3000 30 5000")
      == "OK plate=7000x3000x30 target=5000 position=620 span=1200 depth=0.000 force=0 "
        + "lead_flat=7000 tail_flat=7000 gap=7000.0 support=off bearing=closed number=2"
    for radius in [2_000, 5_000, 1_000] { expect send("a", "TARGET {radius} 1") == wrong_plate }
    expect outcome("a", "TARGET 1000 2") == "overlap"
    expect send("a", "TARGET 4000 2").ends_with(" number=2")
    expect send("a", "TARGET 4500 2").ends_with(" number=3")
    expect send("a", "PREBEND LEAD 50 1 2") == wrong_plate
  })
}

test "a pass that was proposed before the target was widened is refused" {
  with_server(() => {
    expect_ok("a", [load_can, "PASS 400 10", "GAUGE 6283"])
    stale = proposed_line(send("a", "PLAN"))
    expect stale == "PASS 400 14.403 1"  // It would leave a radius of about 2040.
    if each(false, true) { expect outcome("b", "TARGET 3000") == "OK" }
    untouched = send("b", "TARGET 2500")
    expect outcome("a", stale) == "wrong_plate"
    expect send("a", "STATUS") == untouched
    follow_plan("a", radius: 2500.0)
  })
}

test "a pre-bend is refused after a wider target, even one that's only back to LOAD's" {
  with_server(() => {
    expect_ok("a", [load_mistyped, "TARGET 2000"])
    roll_body("a")
    stale = proposed_line(send("a", "PLAN"))
    expect stale == "PREBEND lead 50 20.993 1"
    untouched = send("b", "TARGET 2200")
    expect outcome("a", stale) == "wrong_plate"
    expect send("a", "STATUS") == untouched
  })
}

test "a proposal outlives a tighter target, and no number is used twice" {
  with_server(() => {
    expect outcome("a", load_mistyped) == "OK"
    earlier = proposed_line(send("a", "PLAN"))
    expect outcome("b", "TARGET 2000") == "OK"
    expect outcome("a", earlier) == "OK"

    change_plate("b", load_can)
    expect outcome("b", "TARGET 2200") == "OK"
    expect field(send("a", "PLAN"), "number") == "3"
    change_plate("b", load_can)
    expect field(send("a", "PLAN"), "number") == "4"
  })
}

test "no proposal becomes too deep after more readings and tighter targets" {
  with_server(() => {
    expect outcome("a", "LOAD 2000 3000 30 2200") == "OK"
    var earlier = List<Text>()
    for radius in [2_200, 2_199, 2_000, 1_000] {
      expect outcome("b", "TARGET {radius}") == "OK"
      expect_ok("a", earlier)

      for _ in 0..2 {
        proposed = proposed_line(send("a", "PLAN"))
        expect_ok("a", [proposed, "GAUGE 1000"])
        earlier.push(proposed)
      }
    }
  })
}

test "a pass that races a wider target is only made before it" {
  with_server(() => {
    expect outcome("a", "LOAD 2000 3000 30 1000") == "OK"
    requests = [proposed_line(send("a", "PLAN")), "TARGET 5000"]
    replies = simulate(only: [], () => tasks.map(requests, line => send(line, line)))
    if field(replies[1], "gap") == "2000.0" {
      expect replies[0].starts_with("ERR wrong_plate")
    } else {
      expect field(replies[0], "target") == "1000"
    }

    expect send("a", "STATUS") == replies[1]
  })
}

test "of consoles that widen the target at once with one number, only the first does" {
  with_server(() => {
    expect outcome("a", "LOAD 2000 3000 30 2000") == "OK"
    requests = ["TARGET 2100 1", "TARGET 2200 1", "TARGET 2300 1"]
    replies = simulate(only: [], () => tasks.map(requests, line => send(line, line)))
    expect replies.sorted() == [wrong_plate, wrong_plate, send("a", "STATUS")]
  })
}

// Narrow plate is never too much for the machine.
data Strip { thickness: Thickness, radius: Radius }
type Strips = List<Strip> where 1 <= it.size <= 4

test "of all the proposals so far, only the present plate's roll it" (strips: Strips) {
  with_server(() => {
    var stale = List<Text>()
    for index, strip in strips {
      load = "LOAD 2000 100 {strip.thickness} {strip.radius}"
      if index == 0 { expect outcome("b", load) == "OK" } else { change_plate("b", load) }

      proposed = proposed_line(send("a", "PLAN"))
      for line in stale { expect outcome("a", line) == "wrong_plate" }
      expect send("a", "GAUGE 1000") == "OK radius=flat bent_to=flat springback=0.00"
      expect outcome("a", proposed) == "OK"
      stale.push(proposed)
    }
  })
}

type Change = new_plate(Radius) | new_target(Radius)
type Changes = List<Change> where it.size <= 4

// These are all the commands that decide a plate's radius and can take a number.
fn numbered_lines(radius: Radius, plate: Str) -> List<Text> {
  ["PASS 400 1 {plate}", "PREBEND LEAD 50 1 {plate}", "TARGET {radius} {plate}"]
}

test "a status line's number is good until the plate is changed or widened, and never again" (
  changes: Changes,
  wanted: Radius,
) {
  with_server(() => {
    var status = send("b", "LOAD 2000 100 30 2000"), retired = List<Text>()
    for change in changes {
      match change {
        :new_plate(radius) => {
          change_plate("b", "LOAD 2000 100 30 {radius}")
          retired.push(field(status, "number"))
        }
        :new_target(radius) => {
          expect outcome("b", "TARGET {radius}") == "OK"
          if F64(radius) > float_field(status, "target") { retired.push(field(status, "number")) }
        }
      }

      status = send("b", "STATUS")
    }

    for plate in retired {
      for line in numbered_lines(wanted, plate) { expect send("a", line) == wrong_plate }
    }

    expect send("a", "STATUS") == status
    expect_ok("a", numbered_lines(wanted, field(status, "number")))

    expect field(send("a", "STATUS"), "target") == "{wanted}"
  })
}

test "consoles that feed at once can't run the plate out between them" {
  with_server(() => {
    expect outcome("a", "LOAD 2000 3000 30 2000") == "OK"
    outcomes = simulate(only: [], () => tasks.map_index(3, i => outcome("b-{i}", "FEED 380")))
    expect outcomes.sorted() == ["OK", "OK", "run_out"]
    expect field(send("a", "STATUS"), "position") == "1380"
  })
}

test "one console can't open the bearing as another presses the plate or drops it" {
  with_server(() => {
    expect_ok("a", [load_can, "SUPPORT ON"])
    (rival, refusal) = each(("DEPTH 50", "loaded"), ("SUPPORT OFF", "unsupported"))
    outcomes =
      simulate(only: [], () => tasks.map(["BEARING OPEN", rival], line => outcome(line, line)))
    expect outcomes == ["OK", "bearing_open"] or outcomes == [refusal, "OK"]
  })
}

test "a console that's cut off under load leaves the machine as it was" {
  with_server(() => {
    expect outcome("a", load_can) == "OK"
    pressed = send("a", "DEPTH 90")
    _ = write_bytes("a", "FEED 100", 1s)  // The line is never finished.
    close("a")
    expect send("b", "STATUS") == pressed
  })
}

test "a line that isn't a command closes the connection, and later lines aren't run" {
  with_server(() => {
    reply = write_bytes("stranger", "HELLO\n{load_can}\n", 1s)
    expect reply.bytes() == "ERR unknown that isn't a command\n"
    expect reply.is_closed()
    expect outcome("rambler", "x".repeat(300)) == "too_long"
    expect send("a", "STATUS").starts_with("OK plate=none")
  })
}

test "a stray Enter doesn't hang up on a console whose rolls are loaded" {
  with_server(() => {
    expect_ok("a", [load_can, "DEPTH 100"])
    for line in ["", "\r", "  \t"] {
      reply = write_bytes("a", "{line}\n", 1s)
      expect reply.bytes() == "ERR blank that line is empty\n" and not reply.is_closed()
    }

    expect field(send("a", "STATUS"), "force") == "1054"
    expect outcome("a", "DEPTH 0") == "OK"
  })
}

test "a line that isn't a command still hangs up after a blank one, even a connection's first" {
  with_server(() => {
    if each(false, true) { expect outcome("a", "STATUS") == "OK" }
    reply = write_bytes("a", "\nGET / HTTP/1.1\n{load_can}\n", 1s)
    expect reply.bytes() == "ERR blank that line is empty\nERR unknown that isn't a command\n"
    expect reply.is_closed()
    expect send("b", "STATUS").starts_with("OK plate=none")
  })
}

table Gap | typed: Str {
  space   | " "
  tab     | "\t"
}

data TypedLine { indent: List<Gap>, has_request: Bool, has_return: Bool } where indent.size <= 200
type TypedLines = List<TypedLine> where it.size <= 8

test "whatever spaces, tabs and Enters are typed, each line is answered and the console stays" (
  lines: TypedLines,
) {
  with_server(() => {
    for line in lines {
      indent = line.indent.map(gap => gap.typed).join("")
      request = if line.has_request { "STATUS" } else { "" }
      reply = write_bytes("a", "{indent}{request}{if line.has_return { "\r" } else { "" }}\n", 1s)
      expect not reply.is_closed()
      expect reply.bytes().starts_with(if line.has_request { "OK plate=none" } else { "ERR blank" })
    }
  })
}

test "a console may be silent for 30 minutes, and no longer" {
  with_server(() => {
    expect outcome("a", "STATUS") == "OK"
    expect not write_bytes("a", "", 29m).is_closed()
    expect write_bytes("a", "", 2m).is_closed()
  })
}

test "a line has 30 seconds to arrive, and isn't run if it's late" {
  with_server(() => {
    expect not write_bytes("a", load_can, 29s).is_closed()
    expect write_bytes("a", "", 2s).is_closed()
    expect send("b", "STATUS").starts_with("OK plate=none")
  })
}

fn serve_one_console() -> u8 {
  with Shared = state.new(1) {
    _ = listener.serve(
      "127.0.0.1",
      8090,
      listener.Options { ..talk.options, max_connections: 1 },
      _ => {},
      connection => talk.handle_connection(edit connection),
      talk.send_goodbye,
    )
  }

  0
}

test "a full server turns a console away, and keeps the one that it has" {
  scenarios.run(serve_one_console, () => {
    expect outcome("a", "STATUS") == "OK"
    reply = write_bytes("b", "{load_can}\n", 10s)
    expect reply.bytes() == "ERR busy the server is full\n"
    expect reply.is_closed()
    expect send("a", "STATUS").starts_with("OK plate=none")
  })
}

test "a shutdown doesn't wait for an idle console" {
  with_server(() => {
    expect outcome("a", "STATUS") == "OK"
    since = checkpoint()
    send_sigterm()
    expect since.exit_codes() == [0]
    elapsed_ms = checkpoint().at - since.at
    expect elapsed_ms < 1000
  })
}
