// What PLAN says, from the first pass to `done` or `overbent`.
import server/scenarios
import ./helpers {
  expect_fields, expect_ok, field, first_proposal, float_field, follow_plan, load_can, outcome,
  proposed_line, roll_body, send, take_steps, with_server,
}

with scenarios

fn can_prebend(end: Str) -> Text {
  "OK next=prebend end={end} arm=50 depth=20.993 bent_to=1369.5 springback=31.53 aim=2000.1 "
    + "max_force=7660 number=1"
}

test "the first proposal allows for no springback, and a reading deepens the next" {
  with_server(() => {
    expect outcome("a", "PLAN") == "no_plate"
    expect outcome("a", load_can) == "OK"
    expect send("a", "PLAN") == first_proposal
    expect outcome("a", "PASS 400 10") == "OK"
    expect send("a", "PLAN") == "OK next=gauge point=6283"
    expect outcome("a", "GAUGE 6283") == "OK"
    expect send("a", "PLAN")
      == "OK next=pass span=400 depth=14.403 bent_to=1388.6 springback=30.57 aim=2000.1 "
        + "max_force=3671 number=1"
  })
}

test "if the middle is tighter than the rest of the body, PLAN has the body's first point gauged" {
  with_server(() => {
    expect_ok("a", [load_can, "FEED 5663", "SPAN 400", "DEPTH 12", "DEPTH 0", "PASS 400 10 1"])
    expect send("a", "PLAN") == "OK next=gauge point=220"
  })
}

test "PLAN has the top roll raised before it asks for a reading" {
  with_server(() => {
    expect_ok("a", [load_can, "SPAN 400", "FEED -400", "DEPTH 10"])

    expect send("a", "PLAN") == first_proposal
    expect outcome("a", "FEED 12126") == "OK"
    expect send("a", "PLAN") == "OK next=raise"
    expect field(send("a", "DEPTH 1"), "force") == "0"
    expect send("a", "PLAN") == "OK next=raise"
    expect outcome("a", "DEPTH 0") == "OK"
    expect send("a", "PLAN") == "OK next=gauge point=6283"
    expect send("a", "GAUGE 6283") == "OK radius=3573.5 bent_to=2000.0 springback=44.03"
  })
}

test "once the body is rolled, PLAN has each end pre-bent, and the seam comes out rounder" {
  with_server(() => {
    expect outcome("a", load_can) == "OK"
    if each(false, true) {
      expect_ok("a", ["PREBEND LEAD 50 14.375", "GAUGE 70"])
      roll_body("a")
    } else {
      for depth in ["10.000", "14.403", "14.596", "14.604"] {
        expect proposed_line(send("a", "PLAN")) == "PASS 400 {depth} 1"
        expect_ok("a", ["PASS 400 {depth} 1", "GAUGE 6283"])
      }

      expect field(send("a", "STATUS"), "gap") == "2.6"
      expect send("a", "SEAM") == "OK peak=12.6"
    }

    expect send("a", "PLAN") == can_prebend("lead")
    expect send("a", "PREBEND LEAD 50 20.993 1")
      == "OK plate=12566x3000x30 target=2000 position=620 span=1200 depth=0.000 force=0 "
        + "lead_flat=70 tail_flat=220 gap=10.9 support=off bearing=closed number=1"
    expect send("a", "PLAN") == can_prebend("tail")
    bent = send("a", "prebend tail 50 20.993 1")
    expect_fields(bent, "position=11946 lead_flat=70 tail_flat=70 gap=0.9")
    expect send("a", "PLAN") == "OK next=done"
    for request in ["STATUS", "SUPPORT ON", "BEARING OPEN"] {
      expect outcome("a", request) == "OK"
      expect send("a", "SEAM") == "OK peak=4.0"
    }
  })
}

test "thick plate gets a longer arm" {
  with_server(() => {
    expect outcome("a", "LOAD 14137 3000 60 2250") == "OK"
    roll_body("a", radius: 2250.0)
    expect send("a", "SEAM") == "OK peak=20.9"
    expect send("a", "PLAN")
      == "OK next=prebend end=lead arm=250 depth=67.260 bent_to=1765.5 springback=21.53 "
        + "aim=2250.0 max_force=7883 number=1"
    follow_plan("a", radius: 2250.0)
    expect_fields(send("a", "STATUS"), "lead_flat=270 tail_flat=270 gap=2.8")
    expect send("a", "SEAM") == "OK peak=13.7"
  })
}

test "plate that's too heavy for any arm is done once its body is rolled" {
  with_server(() => {
    expect outcome("a", "LOAD 6283 3000 70 1000") == "OK"
    roll_body("a", radius: 1000.0)
    expect send("a", "PLAN") == "OK next=done"
    expect_fields(send("a", "STATUS"), "lead_flat=620 tail_flat=620 gap=152.7")
    expect send("a", "SEAM") == "OK peak=71.0"
  })
}

test "PLAN says before the first bend that a plate may be too heavy to finish" {
  with_server(() => {
    expect outcome("a", "LOAD 12566 3000 78 2000") == "OK"
    expect send("a", "PLAN")
      == "OK next=heavy span=1200 depth=90.000 bent_to=2000.0 springback=0.00 aim=2000.0 "
        + "max_force=9336 number=1"
    expect outcome("a", "PASS 1200 90.000 1") == "OK"
    expect send("a", "PLAN") == "OK next=gauge point=6283"
    expect outcome("a", "GAUGE 6283") == "OK"
    expect_fields(send("a", "PLAN"), "next=heavy depth=107.253")
    expect outcome("a", "PASS 1200 107.253 1") == "force"
  })
}

test "a heavy plate whose steel is weak enough is finished, with no pre-bend" {
  with_server(() => {
    expect outcome("a", "LOAD 12566 3000 73 2000") == "OK"
    for depth in ["90.000", "108.240", "108.810", "108.828", "108.829"] {
      expect_fields(send("a", "PLAN"), "next=heavy")
      expect take_steps("a", until: "gauge") == ["PASS 1200 {depth} 1"]
      expect take_steps("a", until: "heavy") == ["GAUGE 6283"]
    }

    expect send("a", "PLAN") == "OK next=done"
    expect_fields(send("a", "STATUS"), "lead_flat=620 tail_flat=620 gap=39.7")
    expect send("a", "SEAM") == "OK peak=35.5"
  })
}

test "a pass is only heavy if its max_force is over the limit" {
  with_server(() => {
    (load, fields) = each(
      ("LOAD 12566 3000 73 2000", "next=heavy max_force=8080"),
      ("LOAD 12566 3000 72 2000", "next=pass span=1180 max_force=7974"),
      ("LOAD 14137 3000 60 2250", "next=pass span=780 max_force=8000"),
    )

    expect outcome("a", load) == "OK"
    expect_fields(send("a", "PLAN"), fields)
  })
}

test "a plate that was rolled too tight by hand is reported as overbent" {
  with_server(() => {
    expect_ok("a", [load_can, "PASS 400 15", "GAUGE 6283"])
    _ = take_steps("a")
    expect send("a", "PLAN") == "OK next=overbent point=220"
    expect float_field(send("a", "STATUS"), "gap") < 0.0
    expect outcome("a", "DEPTH 1") == "OK"
    expect send("a", "PLAN") == "OK next=overbent point=220"
  })
}

test "an end that's a micrometer short is due at any depth, and one that's too tight is overbent" {
  with_server(() => {
    expect outcome("a", load_can) == "OK"
    roll_body("a")
    expect_ok("a", ["PREBEND LEAD 50 20.992", "PREBEND TAIL 50 20.993", "DEPTH 1"])

    expect send("a", "PLAN") == can_prebend("lead")
    expect outcome("a", "PREBEND LEAD 50 20.993 1") == "OK"
    expect send("a", "PLAN") == "OK next=done"
    expect outcome("a", "PREBEND LEAD 50 22") == "OK"
    expect send("a", "PLAN") == "OK next=gauge point=70"
    expect send("a", "GAUGE 70") == "OK radius=1873.7 bent_to=1306.8 springback=30.26"
    expect send("a", "PLAN") == "OK next=overbent point=70"
  })
}

test "an end that was overbent by hand gets no pre-bend, and the other end still does" {
  with_server(() => {
    expect outcome("a", "LOAD 2000 1000 20 1000") == "OK"
    expect outcome("a", "PREBEND LEAD 40 58.001") == "too_tight"
    expect_fields(send("a", "PREBEND LEAD 40 58"), "lead_flat=60 tail_flat=1380")
    expect send("a", "GAUGE 60") == "OK radius=474.1 bent_to=400.0 springback=15.63"
    roll_body("a", radius: 1000.0)
    expect send("a", "SEAM") == "OK peak=-19.7"
    expect take_steps("a", radius: 1000.0) == ["PREBEND tail 40 31.424 1"]
    expect send("a", "PLAN") == "OK next=overbent point=60"
  })
}

test "a can with one tight point still gets its pre-bends" {
  with_server(() => {
    expect_ok("a", [load_can, "SPAN 400", "DEPTH 15", "DEPTH 0"])

    steps = take_steps("a")
    expect steps.last_items(2) == ["PREBEND lead 50 20.993 1", "PREBEND tail 50 20.993 1"]
    expect send("a", "PLAN") == "OK next=overbent point=620"
    expect_fields(send("a", "STATUS"), "lead_flat=70 tail_flat=70 gap=0.9")
    expect send("a", "SEAM") == "OK peak=4.0"
  })
}

test "when the whole body is too tight, the ends show the springback" {
  with_server(() => {
    expect_ok("a", [load_can, "PASS 400 14.606", "GAUGE 6283"])

    expect send("a", "PLAN")
      == "OK next=prebend end=lead arm=50 depth=14.375 bent_to=2000.0 springback=0.00 aim=2000.0 "
        + "max_force=7660 number=1"
    expect not take_steps("a").any(line => line.starts_with("PASS"))
    expect send("a", "PLAN") == "OK next=overbent point=220"
    expect_fields(send("a", "STATUS"), "lead_flat=70 tail_flat=70 gap=-1.5")
    expect send("a", "SEAM") == "OK peak=3.9"
    for (point, radius) in [(70, "2000.1"), (12_496, "2000.1"), (6_283, "1999.7")] {
      expect field(send("a", "GAUGE {point}"), "radius") == radius
    }
  })
}

test "when the body and the lead are too tight, the tail shows the springback" {
  with_server(() => {
    expect_ok("a", [load_can, "PASS 400 15", "PREBEND LEAD 50 22", "GAUGE 6283", "GAUGE 70"])

    expect proposed_line(send("a", "PLAN")) == "PREBEND tail 50 14.375 1"
    expect_ok("a", ["PREBEND TAIL 50 14.375 1", "DEPTH 1"])
    expect take_steps("a").first_items(2) == ["DEPTH 0", "GAUGE 12347"]
    expect send("a", "PLAN") == "OK next=overbent point=70"
    expect field(send("a", "GAUGE 12496"), "radius") == "2000.1"
  })
}

test "an end isn't gauged if the body's readings have shown that the end is curved enough" {
  with_server(() => {
    expect outcome("a", load_can) == "OK"
    follow_plan("a")
    expect_ok("a", ["PREBEND TAIL 50 20.995", "PREBEND LEAD 50 22", "GAUGE 70"])

    expect send("a", "PLAN") == "OK next=overbent point=70"
  })
}

test "an overbent plate that's too heavy for any arm gets no pre-bend" {
  with_server(() => {
    expect_ok("a", ["LOAD 6283 3000 70 1000", "PASS 1200 210"])

    expect take_steps("a") == ["GAUGE 3142"]
    expect send("a", "PLAN") == "OK next=overbent point=620"
  })
}
