// Consoles that act at the same time.
import tasks
import server/scenarios
import ./helpers {
  expect_ok, field, float_field, follow_plan, load_can, outcome, proposed_line, roll_body, send,
  with_server, wrong_plate,
}

with scenarios

test "when consoles load at once, one plate goes in" {
  with_server(() => {
    outcomes = simulate(only: [], () => tasks.map_index(3, i => outcome("console-{i}", load_can)))
    expect outcomes.sorted() == ["OK", "occupied", "occupied"]
  })
}

test "consoles that feed at once can't run the plate out between them" {
  with_server(() => {
    expect outcome("a", "LOAD 2000 3000 30 2000") == "OK"
    outcomes = simulate(only: [], () => tasks.map_index(3, i => outcome("b-{i}", "FEED 380")))
    expect outcomes.sorted() == ["OK", "OK", "run_out"]
    expect field(send("a", "STATUS"), "position") == "1380"
  })
}

test "one console can't open the bearing as another presses the plate or drops it" {
  with_server(() => {
    expect_ok("a", [load_can, "SUPPORT ON"])
    (rival, refusal) = each(("DEPTH 50", "loaded"), ("SUPPORT OFF", "unsupported"))
    outcomes =
      simulate(only: [], () => tasks.map(["BEARING OPEN", rival], line => outcome(line, line)))
    expect outcomes == ["OK", "bearing_open"] or outcomes == [refusal, "OK"]
  })
}

test "consoles that follow the plan at once close the can, though their proposals go stale" {
  with_server(() => {
    expect outcome("a", load_can) == "OK"
    simulate(only: [], () => { _ = tasks.map(["a", "b"], console => follow_plan(console)) })
    expect 0.0 < float_field(send("a", "STATUS"), "gap") < 4.0
  })
}

// This is short, so that it's run in many more orders than the whole plan can be.
test "a stale pass, a reading and the next pass leave the same plate in any order" {
  with_server(() => {
    expect_ok("a", ["LOAD 2000 3000 30 2000", "PASS 400 10", "GAUGE 1000"])

    requests = ["PASS 400 10", "GAUGE 1000", "PASS 400 14.403"]
    outcomes = simulate(only: [], () => tasks.map(requests, line => outcome(line, line)))
    expect outcomes == ["OK", "OK", "OK"]
    expect field(send("a", "GAUGE 1000"), "bent_to") == "1388.6"
    expect field(send("a", "PLAN"), "depth") == "14.596"
  })
}

test "both pre-bends and a stale pass finish the plate in any order" {
  with_server(() => {
    expect outcome("a", "LOAD 2000 3000 30 2000") == "OK"
    roll_body("a")
    requests = ["PREBEND LEAD 50 20.993 1", "PREBEND TAIL 50 20.993 1", "PASS 400 14.604 1"]
    outcomes = simulate(only: [], () => tasks.map(requests, line => outcome(line, line)))
    expect outcomes == ["OK", "OK", "OK"]
    expect send("a", "PLAN") == "OK next=done"
  })
}

test "a pass or a pre-bend that races a change of plate never bends the new one" {
  with_server(() => {
    expect outcome("a", "LOAD 2000 3000 30 1000") == "OK"
    move = each("PASS", "PREBEND lead")
    if move != "PASS" { roll_body("a", radius: 1000.0) }
    proposed = proposed_line(send("a", "PLAN"))
    expect proposed.starts_with(move)
    expect_ok("b", ["SUPPORT ON", "BEARING OPEN"])

    scripts: List<List<Text>> = [[proposed], ["UNLOAD", "BEARING CLOSE", "LOAD 2000 3000 30 5000"]]
    outcomes = simulate(only: [], () => {
      tasks.map(scripts, lines => lines.map(line => outcome(lines[0], line)))
    })

    expect outcomes[0][0] is "bearing_open" | "no_plate" | "wrong_plate"
    expect outcomes[1] == ["OK", "OK", "OK"]
    expect outcome("a", proposed) == "wrong_plate"
    expect field(send("a", "STATUS"), "gap") == "2000.0"
  })
}

test "a pass that races a wider target is only made before it" {
  with_server(() => {
    expect outcome("a", "LOAD 2000 3000 30 1000") == "OK"
    requests = [proposed_line(send("a", "PLAN")), "TARGET 5000"]
    replies = simulate(only: [], () => tasks.map(requests, line => send(line, line)))
    if field(replies[1], "gap") == "2000.0" {
      expect replies[0].starts_with("ERR wrong_plate")
    } else {
      expect field(replies[0], "target") == "1000"
    }

    expect send("a", "STATUS") == replies[1]
  })
}

test "of consoles that widen the target at once with one number, only the first does" {
  with_server(() => {
    expect outcome("a", "LOAD 2000 3000 30 2000") == "OK"
    requests = ["TARGET 2100 1", "TARGET 2200 1", "TARGET 2300 1"]
    replies = simulate(only: [], () => tasks.map(requests, line => send(line, line)))
    expect replies.sorted() == [wrong_plate, wrong_plate, send("a", "STATUS")]
  })
}
