// A plate's number, and the commands that carry one: PASS, PREBEND and TARGET.
import server/scenarios
import /src/units { Radius, Thickness }
import ./helpers {
  change_plate, expect_ok, field, float_field, follow_plan, load_can, load_mistyped, outcome,
  proposed_line, roll_body, send, with_server, wrong_plate,
}

with scenarios

// Narrow plate is never too much for the machine.
data Strip { thickness: Thickness, radius: Radius }
type Strips = List<Strip> where 1 <= it.size <= 4

type Change = new_plate(Radius) | new_target(Radius)
type Changes = List<Change> where it.size <= 4

// These are all the commands that decide a plate's radius and can take a number.
fn numbered_lines(radius: Radius, plate: Str) -> List<Text> {
  ["PASS 400 1 {plate}", "PREBEND LEAD 50 1 {plate}", "TARGET {radius} {plate}"]
}

test "each accepted LOAD takes the next number, even for the same order" {
  with_server(() => {
    expect outcome("a", "LOAD 12567 3000 30 2000") == "overlap"
    expect outcome("a", load_can) == "OK"
    expect outcome("a", load_can) == "occupied"
    expect field(send("a", "PLAN"), "number") == "1"
    change_plate("a", load_can)
    expect field(send("a", "PLAN"), "number") == "2"
    for other in ["1", "3", "9223372036854775807", "18446744073709551618"] {
      expect outcome("a", "PASS 400 10 {other}") == "wrong_plate"
    }

    expect outcome("a", "PASS 400 10") == "OK"
  })
}

test "with the plate's number, a pass does what it does without" {
  with_server(() => {
    expect outcome("a", load_can) == "OK"
    expect send("a", each("PASS 400 10.000 1", "PASS 400 10.000"))
      == "OK plate=12566x3000x30 target=2000 position=12346 span=400 depth=0.000 force=0 "
        + "lead_flat=220 tail_flat=220 gap=7035.3 support=off bearing=closed number=1"
    roll_body("a")
    expect field(send("a", "STATUS"), "gap") == "2.6"
    follow_plan("a")
    expect outcome("a", "DEPTH 1") == "OK"
    expect send("a", "PLAN") == "OK next=done"
  })
}

test "a wrong number is refused after range and no_plate, and before the rest" {
  with_server(() => {
    expect outcome("a", "PASS 400 10 1") == "no_plate"
    for word in ["0", "-1", "x"] { expect outcome("a", "PASS 400 10 {word}") == "range" }
    expect outcome("a", "PASS 400 10 1 1") == "usage"

    expect outcome("a", load_can) == "OK"
    expect outcome("a", "PASS 400 60 2") == "wrong_plate"
    expect outcome("a", "PASS 400 60 1") == "too_deep"
    expect outcome("a", "PASS 400 60") == "too_tight"
    expect_ok("a", ["SUPPORT ON", "BEARING OPEN"])
    expect outcome("a", "PASS 400 10 2") == "wrong_plate"
    expect outcome("a", "PASS 400 10.001 1") == "too_deep"
    expect outcome("a", "PASS 400 10 1") == "bearing_open"
    expect outcome("a", "UNLOAD") == "OK"
    for number in [1, 2] { expect outcome("a", "PASS 400 10 {number}") == "no_plate" }
  })
}

test "one plate's proposal is refused on the next plate" {
  with_server(() => {
    expect outcome("a", "LOAD 6283 3000 30 1000") == "OK"
    stale = proposed_line(send("a", "PLAN"))
    change_plate("b", "LOAD 31415 3000 30 5000")
    untouched = send("b", "STATUS")
    expect send("a", stale) == wrong_plate
    expect stale == "PASS 400 20.000 1"
    expect send("a", "STATUS") == untouched

    expect send("a", "PLAN")
      == "OK next=pass span=400 depth=4.000 bent_to=5000.0 springback=0.00 aim=5000.0 "
        + "max_force=3494 number=2"
    expect field(send("a", "PASS 400 4.000 2"), "gap") == "30643.7"
  })
}

test "a proposal from before a restart, or a mistyped depth, is refused despite its number" {
  with_server(() => {
    expect outcome("a", "LOAD 31415 3000 30 5000") == "OK"
    before = (send("a", "STATUS"), send("a", "PLAN"))
    for request in [
      "PASS 400 20.000 1",
      "PASS 400 4.001 1",
      "PASS 400 450 1",
      "PREBEND LEAD 50 5.751 1",
    ] {
      expect send("a", request) == "ERR too_deep that move would aim tighter than the target"
    }

    expect outcome("a", "PASS 400 20.000 2") == "wrong_plate"
    expect (send("a", "STATUS"), send("a", "PLAN")) == before
    expect_ok("a", ["PREBEND LEAD 50 5.750 1", "PASS 400 4.000 1", "PASS 400 20"])
  })
}

test "a numbered pass may allow for just the springback that has been gauged" {
  with_server(() => {
    expect_ok("a", [load_can, "PASS 400 10.000 1"])
    expect outcome("a", "PASS 400 14.403 1") == "too_deep"
    expect outcome("a", "GAUGE 6283") == "OK"
    expect outcome("a", "PASS 400 14.404 1") == "too_deep"
    expect field(send("a", "PASS 400 14.403 1"), "gap") == "251.7"
  })
}

test "a numbered pass is too deep by its aim alone, even if it would add nothing" {
  with_server(() => {
    expect outcome("a", load_can) == "OK"
    expect field(send("a", "PASS 400 20"), "gap") == "-2661.2"
    expect outcome("a", "PASS 400 15 1") == "too_deep"
    for request in ["PASS 400 15", "PASS 400 10 1"] {
      expect field(send("a", request), "gap") == "-2661.2"
    }
  })
}

test "a late TARGET with its number doesn't change the next plate" {
  with_server(() => {
    for (rest, refusal) in [("1", "no_plate"), ("0", "range"), ("1 1", "usage")] {
      expect outcome("a", "TARGET 2000 {rest}") == refusal
    }

    expect_ok("b", [load_mistyped, "SUPPORT ON", "BEARING OPEN"])

    expect send("b", "UNLOAD") == "OK plate=none support=off bearing=open"
    expect outcome("b", "BEARING CLOSE") == "OK"
    expect send("b", "LOAD 7000 3000 30 5000")
      == "OK plate=7000x3000x30 target=5000 position=620 span=1200 depth=0.000 force=0 "
        + "lead_flat=7000 tail_flat=7000 gap=7000.0 support=off bearing=closed number=2"
    for radius in [2_000, 5_000, 1_000] { expect send("a", "TARGET {radius} 1") == wrong_plate }
    expect outcome("a", "TARGET 1000 2") == "overlap"
    expect send("a", "TARGET 4000 2").ends_with(" number=2")
    expect send("a", "TARGET 4500 2").ends_with(" number=3")
    expect send("a", "PREBEND LEAD 50 1 2") == wrong_plate
  })
}

test "a pass that was proposed before the target was widened is refused" {
  with_server(() => {
    expect_ok("a", [load_can, "PASS 400 10", "GAUGE 6283"])
    stale = proposed_line(send("a", "PLAN"))
    expect stale == "PASS 400 14.403 1"  // It would leave a radius of about 2040.
    if each(false, true) { expect outcome("b", "TARGET 3000") == "OK" }
    untouched = send("b", "TARGET 2500")
    expect outcome("a", stale) == "wrong_plate"
    expect send("a", "STATUS") == untouched
    follow_plan("a", radius: 2500.0)
  })
}

test "a pre-bend is refused after a wider target, even one that's only back to LOAD's" {
  with_server(() => {
    expect_ok("a", [load_mistyped, "TARGET 2000"])
    roll_body("a")
    stale = proposed_line(send("a", "PLAN"))
    expect stale == "PREBEND lead 50 20.993 1"
    untouched = send("b", "TARGET 2200")
    expect outcome("a", stale) == "wrong_plate"
    expect send("a", "STATUS") == untouched
  })
}

test "a proposal outlives a tighter target, and no number is used twice" {
  with_server(() => {
    expect outcome("a", load_mistyped) == "OK"
    earlier = proposed_line(send("a", "PLAN"))
    expect outcome("b", "TARGET 2000") == "OK"
    expect outcome("a", earlier) == "OK"

    change_plate("b", load_can)
    expect outcome("b", "TARGET 2200") == "OK"
    expect field(send("a", "PLAN"), "number") == "3"
    change_plate("b", load_can)
    expect field(send("a", "PLAN"), "number") == "4"
  })
}

test "no proposal becomes too deep after more readings and tighter targets" {
  with_server(() => {
    expect outcome("a", "LOAD 2000 3000 30 2200") == "OK"
    var earlier = List<Text>()
    for radius in [2_200, 2_199, 2_000, 1_000] {
      expect outcome("b", "TARGET {radius}") == "OK"
      expect_ok("a", earlier)

      for _ in 0..2 {
        proposed = proposed_line(send("a", "PLAN"))
        expect_ok("a", [proposed, "GAUGE 1000"])
        earlier.push(proposed)
      }
    }
  })
}

test "of all the proposals so far, only the present plate's roll it" (strips: Strips) {
  with_server(() => {
    var stale = List<Text>()
    for index, strip in strips {
      load = "LOAD 2000 100 {strip.thickness} {strip.radius}"
      if index == 0 { expect outcome("b", load) == "OK" } else { change_plate("b", load) }

      proposed = proposed_line(send("a", "PLAN"))
      for line in stale { expect outcome("a", line) == "wrong_plate" }
      expect send("a", "GAUGE 1000") == "OK radius=flat bent_to=flat springback=0.00"
      expect outcome("a", proposed) == "OK"
      stale.push(proposed)
    }
  })
}

test "a status line's number is good until the plate is changed or widened, and never again" (
  changes: Changes,
  wanted: Radius,
) {
  with_server(() => {
    var status = send("b", "LOAD 2000 100 30 2000"), retired = List<Text>()
    for change in changes {
      match change {
        :new_plate(radius) => {
          change_plate("b", "LOAD 2000 100 30 {radius}")
          retired.push(field(status, "number"))
        }
        :new_target(radius) => {
          expect outcome("b", "TARGET {radius}") == "OK"
          if F64(radius) > float_field(status, "target") { retired.push(field(status, "number")) }
        }
      }

      status = send("b", "STATUS")
    }

    for plate in retired {
      for line in numbered_lines(wanted, plate) { expect send("a", line) == wrong_plate }
    }

    expect send("a", "STATUS") == status
    expect_ok("a", numbered_lines(wanted, field(status, "number")))

    expect field(send("a", "STATUS"), "target") == "{wanted}"
  })
}
