// Changing a plate's radius with TARGET. Its numbers are tested in numbers.tests.
import server/scenarios
import ./helpers {
  expect_fields, expect_ok, field, first_proposal, follow_plan, load_can, load_mistyped, outcome,
  roll_body, send, take_steps, with_server,
}

with scenarios

test "a radius that's corrected before any rolling gives the right can" {
  with_server(() => {
    expect outcome("a", load_mistyped) == "OK"
    expect send("a", "TARGET 2000")
      == "OK plate=12566x3000x30 target=2000 position=620 span=1200 depth=0.000 force=0 "
        + "lead_flat=12566 tail_flat=12566 gap=12566.0 support=off bearing=closed number=1"
    expect send("a", "PLAN") == first_proposal
    follow_plan("a")
    expect_fields(send("a", "STATUS"), "lead_flat=70 tail_flat=70 gap=0.9")
  })
}

test "a plate that was done needs more passes and pre-bends at a tighter target" {
  with_server(() => {
    expect outcome("a", load_mistyped) == "OK"
    follow_plan("a", radius: 2200.0)
    (status, outline) = (send("a", "STATUS"), send("a", "OUTLINE"))
    expect field(status, "gap") == "1242.0"
    expect send("a", "SEAM") == "OK peak=3.7"

    expect send("a", "target 2000") == status.replace("target=2200", "target=2000")
    expect send("a", "OUTLINE") == outline
    expect send("a", "SEAM") == "OK peak=36.4"
    expect_fields(
      send("a", "PLAN"),
      "next=pass span=400 depth=14.568 bent_to=1372.9 springback=31.36 aim=2000.0 max_force=3671",
    )

    verbs = take_steps("a").map(line => line.cut(' ').0)
    expect verbs == ["PASS", "GAUGE", "PASS", "GAUGE", "PASS", "GAUGE", "PREBEND", "PREBEND"]
    expect send("a", "PLAN") == "OK next=done"
    expect field(send("a", "STATUS"), "gap") == "0.9"
    expect send("a", "SEAM") == "OK peak=4.0"
  })
}

test "a reading still counts at a wider target" {
  with_server(() => {
    expect_ok("a", ["LOAD 6000 3000 30 2000", "PASS 400 10"])

    expect send("a", "GAUGE 3000") == "OK radius=3573.5 bent_to=2000.0 springback=44.03"
    expect outcome("a", "TARGET 2500") == "OK"
    expect_fields(
      send("a", "PLAN"),
      "next=pass span=400 depth=12.403 bent_to=1612.5 springback=35.50 aim=2500.1 max_force=3612",
    )
    follow_plan("a", radius: 2500.0)
    expect field(send("a", "GAUGE 3000"), "radius") == "2500.3"
  })
}

test "an earlier reading takes over from one that's past the wider target" {
  with_server(() => {
    expect_ok("a", [
      load_can,
      "PREBEND LEAD 50 14.375",
      "GAUGE 70",
      "PREBEND LEAD 50 20",
      "GAUGE 70",
    ])

    expect outcome("a", "TARGET 2500") == "OK"
    expect_fields(send("a", "PLAN"), "next=pass depth=12.403")
    roll_body("a", radius: 2500.0)
    expect take_steps("a", radius: 2500.0) == ["PREBEND tail 50 17.998 2"]
    expect send("a", "PLAN") == "OK next=overbent point=70"
  })
}

test "an overbent plate is finished at a tighter target" {
  with_server(() => {
    expect_ok("a", ["LOAD 6000 3000 30 2000", "PASS 400 16"])

    expect field(send("a", "GAUGE 3000"), "radius") == "1763.0"
    if each(false, true) {
      _ = take_steps("a")
      expect send("a", "PLAN") == "OK next=overbent point=220"
    }

    expect outcome("a", "TARGET 1700") == "OK"
    follow_plan("a", radius: 1700.0)
    expect field(send("a", "GAUGE 3000"), "radius") == "1700.1"
  })
}

test "a plate that's tighter than its new target is overbent, until that's put back" {
  with_server(() => {
    expect outcome("a", load_can) == "OK"
    follow_plan("a")
    expect outcome("a", "TARGET {each(2_001, 10_000)}") == "OK"
    expect field(send("a", "PLAN"), "next") == "overbent"
    expect outcome("a", "TARGET 2000") == "OK"
    expect send("a", "PLAN") == "OK next=done"
  })
}

test "the span, the arm and the force follow the new target" {
  with_server(() => {
    expect outcome("a", "LOAD 14137 3000 60 4000") == "OK"
    expect_fields(send("a", "PLAN"), "span=740 depth=17.112")
    expect outcome("a", "TARGET 2250") == "OK"
    expect_fields(send("a", "PLAN"), "span=780 depth=33.799 max_force=8000")
    roll_body("a", radius: 2250.0)
    [lead, tail] = take_steps("a", radius: 2250.0) else panic("each end should take one step")
    expect lead.starts_with("PREBEND lead 250 ") and tail.starts_with("PREBEND tail 250 ")
    expect send("a", "PLAN") == "OK next=done"
    expect_fields(send("a", "STATUS"), "lead_flat=270 tail_flat=270 gap=2.8")
  })
}

test "TARGET works under load and with the bearing open, and the present one changes nothing" {
  with_server(() => {
    expect_ok("a", [load_can, "SPAN 400", "DEPTH 10"])
    expect send("a", "TARGET 2100")
      == "OK plate=12566x3000x30 target=2100 position=620 span=400 depth=10.000 force=3121 "
        + "lead_flat=620 tail_flat=11946 gap=12566.0 support=off bearing=closed number=2"
    expect_ok("a", ["DEPTH 0", "SUPPORT ON", "BEARING OPEN"])

    expect_fields(send("a", "TARGET 2000"), "target=2000 support=on bearing=open")

    before = (send("a", "STATUS"), send("a", "PLAN"))
    expect send("a", "TARGET 2000") == before.0
    expect (send("a", "STATUS"), send("a", "PLAN")) == before
  })
}

test "TARGET's refusals come in order, and change nothing" {
  with_server(() => {
    expect outcome("a", "TARGET 2000") == "no_plate"
    for rest in ["", " 2000 1 1", " 999 0 0"] { expect outcome("a", "TARGET{rest}") == "usage" }
    for radius in ["999", "10001", "2000.5"] { expect outcome("a", "TARGET {radius}") == "range" }

    expect outcome("a", load_mistyped) == "OK"
    before = (send("a", "STATUS"), send("a", "PLAN"))
    for rest in ["999", "999 2", "2000 x"] { expect outcome("a", "TARGET {rest}") == "range" }
    for other in ["2", "18446744073709551617"] {
      expect outcome("a", "TARGET 1999 {other}") == "wrong_plate"
    }

    expect send("a", "TARGET 1999")
      == "ERR overlap the plate is longer than a circle of that radius"
    expect (send("a", "STATUS"), send("a", "PLAN")) == before
    expect field(send("a", "TARGET 10000"), "target") == "10000"
  })
}

test "a tighter target can make a partly rolled plate heavy, until that's put back" {
  with_server(() => {
    expect_ok("a", ["LOAD 6000 3000 72 2000", "PASS 1180 87.025 1", "GAUGE 3000", "TARGET 1000 1"])
    expect send("a", "PLAN")
      == "OK next=heavy span=1200 depth=198.454 bent_to=907.0 springback=9.30 aim=1000.0 "
        + "max_force=9202 number=1"
    expect outcome("a", "TARGET 2000 1") == "OK"
    expect send("a", "PLAN")
      == "OK next=pass span=1180 depth=104.869 bent_to=1659.7 springback=17.02 aim=2000.0 "
        + "max_force=7974 number=2"
  })
}
