// Measuring the plate: GAUGE, OUTLINE, SEAM, and the flats and the gap in the status line.
import server/scenarios
import ./helpers { expect_ok, field, float_field, load_can, outcome, send, to_float, with_server }

with scenarios

test "the gauge reads a point of an unloaded plate" {
  with_server(() => {
    expect outcome("a", "GAUGE 0") == "no_plate"
    expect_ok("a", [load_can, "DEPTH 90"])
    expect outcome("a", "GAUGE 620") == "loaded"
    expect outcome("a", "DEPTH 0") == "OK"
    for request in ["GAUGE -1", "GAUGE 12567"] { expect outcome("a", request) == "range" }
    expect send("a", "GAUGE 12566") == "OK radius=flat bent_to=flat springback=0.00"

    reading = send("a", "GAUGE 620")
    expect reading == "OK radius=3573.5 bent_to=2000.0 springback=44.03"
    kept = 100.0 * 2000.0 / float_field(reading, "radius")
    expect (kept + float_field(reading, "springback") - 100.0).abs() < 0.01
  })
}

test "replies give the outline, the flat ends and the gap" {
  with_server(() => {
    expect outcome("a", "OUTLINE") == "no_plate"
    expect field(send("a", "LOAD 2500 3000 30 2000"), "gap") == "2500.0"
    expect send("a", "OUTLINE 2000")
      == "OK points=3\n0 0.0 0.0 flat\n2000 2000.0 0.0 flat\n2500 2500.0 0.0 flat"
    expect outcome("a", "OUTLINE 0") == "range"

    expect outcome("a", "DEPTH 120") == "OK"
    rolled = send("a", "FEED 1000")
    expect (field(rolled, "lead_flat"), field(rolled, "tail_flat")) == ("620", "880")

    listing = send("a", "OUTLINE")
    lines = listing.lines()
    expect lines[0] == "OK points=26" and lines.size == 27
    expect lines.count(line => line.ends_with("flat")) == 16
    end = lines[26].words().list()
    expect (to_float(end[1]).hypot(to_float(end[2])) - float_field(rolled, "gap")).abs() < 0.15
  })
}

test "once long flat ends have crossed, rolling on leaves no gap to weld" {
  with_server(() => {
    expect_ok("a", [load_can, "FEED 3663", "DEPTH 260"])
    expect field(send("a", "FEED 3300"), "gap") == "-2111.7"
    expect field(send("a", "FEED 300"), "gap") == "-3466.3"
  })
}

test "SEAM needs a plate, changes nothing, and works at any depth and with the bearing open" {
  with_server(() => {
    expect outcome("a", "SEAM") == "no_plate"
    expect outcome("a", "SEAM 1") == "usage"
    expect outcome("a", load_can) == "OK"
    expect send("a", "SEAM") == "OK peak=360.0"
    for request in ["PASS 400 14.604", "DEPTH 1", "DEPTH 0", "SUPPORT ON", "BEARING OPEN"] {
      before = send("a", request)
      expect send("a", "seam") == "OK peak=12.6"
      expect send("a", "STATUS") == before
    }
  })
}

test "the peak goes negative on a plate that's rolled too far, but is never -0.0" {
  with_server(() => {
    expect outcome("a", load_can) == "OK"
    var peaks = List<Text>()
    for micrometers in 971..=989 {
      expect outcome("a", "PASS 400 14.{micrometers}") == "OK"
      peaks.push_unique(field(send("a", "SEAM"), "peak"))
    }

    expect peaks == ["0.3", "0.2", "0.1", "0.0", "-0.1", "-0.2", "-0.3"]
  })
}
