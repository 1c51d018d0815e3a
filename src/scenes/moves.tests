// Moving the rolls by hand: DEPTH, SPAN, FEED, PASS and PREBEND.
import server/scenarios
import ./helpers { expect_fields, expect_ok, field, load_can, outcome, send, with_server }

with scenarios

test "a move's reply shows the rolls, and a refused move changes nothing" {
  with_server(() => {
    expect outcome("a", "FEED 100") == "no_plate"
    expect outcome("a", "LOAD 6000 3000 70 2000") == "OK"
    expect field(send("a", "DEPTH 40.5"), "depth") == "40.500"
    moved = send("a", "FEED 1000")
    expect field(moved, "position") == "1620"
    expect field(moved, "force") != "0"

    expect outcome("a", "FEED -1001") == "run_out"
    expect outcome("a", "SPAN 400") == "force"
    for request in ["DEPTH -1", "DEPTH 1.0001", "DEPTH nan", "SPAN 399", "FEED 1.5"] {
      expect outcome("a", request) == "range"
    }

    expect outcome("a", "FEED 9223372036854775807") == "range"
    expect send("a", "STATUS") == moved
  })
}

test "a pass on a narrower span leaves shorter flats" {
  with_server(() => {
    expect outcome("a", load_can) == "OK"
    expect field(send("a", "PASS 1000 60"), "lead_flat") == "520"
    expect field(send("a", "PASS 400 10"), "tail_flat") == "220"
  })
}

test "a pass from the exact middle starts at the lead, and an odd span's flats are rounded up" {
  with_server(() => {
    expect_ok("a", ["LOAD 2000 3000 30 2000", "FEED 380"])
    expect_fields(send("a", "PASS 401 10"), "position=1779 lead_flat=221 tail_flat=221 gap=1977.6")
    expect outcome("a", "FEED -778") == "OK"
    expect field(send("a", "PASS 401 10"), "position") == "221"
    expect send("a", "OUTLINE 32000") == "OK points=2\n0 0.0 0.0 flat\n2000 1931.5 424.4 flat"
  })
}

test "a pre-bend by hand springs back, and teaches the plan like any other bend" {
  with_server(() => {
    expect outcome("a", load_can) == "OK"
    expect_fields(send("a", "PREBEND LEAD 50 14.375"), "lead_flat=70 tail_flat=11946 gap=12563.1")
    for point in [69, 621] { expect field(send("a", "GAUGE {point}"), "radius") == "flat" }
    for point in [70, 620] {
      expect send("a", "GAUGE {point}") == "OK radius=3573.5 bent_to=2000.0 springback=44.03"
    }

    expect_fields(send("a", "PLAN"), "next=pass span=400 depth=14.403")
  })
}

test "a pre-bend is accepted right up to the force limit" {
  with_server(() => {
    loaded = send("a", load_can)
    expect outcome("a", "PREBEND TAIL 40 10.802") == "force"
    expect send("a", "STATUS") == loaded
    bent = send("a", "PREBEND TAIL 40 10.801")
    expect_fields(bent, "position=11946 lead_flat=11946 tail_flat=60")
  })
}

test "a pre-bend raises the top roll before it goes to its end" {
  with_server(() => {
    expect_ok("a", [load_can, "SPAN 400", "FEED -400", "DEPTH 10", "SEAM"])

    expect_fields(
      send("a", "PREBEND TAIL 600 450"),
      "position=11946 span=1200 depth=0.000 force=0 lead_flat=220 tail_flat=620",
    )
    expect send("a", "GAUGE 11946") == "OK radius=451.6 bent_to=400.0 springback=11.43"
    for point in [221, 11_945, 11_947] {
      expect field(send("a", "GAUGE {point}"), "radius") == "flat"
    }
  })
}

test "PREBEND has PASS's refusals, in PASS's order" {
  with_server(() => {
    expect outcome("a", "PREBEND LEAD 50 10 1") == "no_plate"
    for rest in ["LEAD 50", "BOTH 39 10", "BOTH 39 10 0", "LEAD 50 10 1 1"] {
      expect outcome("a", "PREBEND {rest}") == "usage"
    }

    for rest in ["39 10", "601 10", "50.5 10", "50 450.001", "50 10 0"] {
      expect outcome("a", "PREBEND LEAD {rest}") == "range"
    }

    expect_ok("a", [load_can, "SUPPORT ON", "BEARING OPEN"])
    for other in ["2", "18446744073709551617"] {
      expect outcome("a", "PREBEND LEAD 40 60 {other}") == "wrong_plate"
    }

    expect outcome("a", "PREBEND LEAD 40 60 1") == "too_deep"
    for rest in ["11.6 1", "60"] {
      expect outcome("a", "PREBEND LEAD 40 {rest}") == "bearing_open"
    }

    expect outcome("a", "BEARING CLOSE") == "OK"
    expect outcome("a", "PREBEND LEAD 40 60") == "too_tight"
    expect outcome("a", "PREBEND LEAD 40 11.6 1") == "force"
  })
}
