// Putting a plate in and taking it off: LOAD, STATUS, SUPPORT, BEARING and UNLOAD.
import server/scenarios
import ./helpers { expect_fields, expect_ok, field, load_can, outcome, send, with_server }

with scenarios

test "a plate that doesn't suit the machine or its target is refused" {
  with_server(() => {
    expect outcome("a", "LOAD 12566 3000 30") == "usage"
    expect outcome("a", "LOAD 12566 3000 thick 2000") == "range"
    expect outcome("a", "LOAD 32001 3000 30 6000") == "range"
    expect outcome("a", "LOAD 12566 3000 30 0") == "range"
    expect outcome("a", "LOAD 12567 3000 30 2000") == "overlap"
    expect send("a", "STATUS").starts_with("OK plate=none")
  })
}

test "a refused LOAD doesn't change the next plate's steel" {
  with_server(() => {
    expect outcome("a", "LOAD 12567 3000 30 2000") == "overlap"
    expect_ok("a", [load_can, "PASS 400 10"])
    expect field(send("a", "GAUGE 6283"), "radius") == "3573.5"  // as in README.md
  })
}

test "each plate has a steel of its own" {
  with_server(() => {
    var radii = Set<Text>()
    for _ in 0..3 {
      expect_ok("a", [load_can, "PASS 400 10"])
      radii.add(field(send("a", "GAUGE 6283"), "radius"))
      expect_ok("a", ["SUPPORT ON", "BEARING OPEN", "UNLOAD", "BEARING CLOSE"])
    }

    expect radii.size == 3
  })
}

test "the status line gives each part of the machine's state" {
  with_server(() => {
    expect_ok("a", ["LOAD 3000 2000 40 2500", "FEED 7", "SPAN 1000", "SUPPORT ON"])

    // Any steel is still elastic here, so the arc in NOTES.md takes 32 E I depth / span^3.
    expect send("a", "DEPTH 10")
      == "OK plate=3000x2000x40 target=2500 position=627 span=1000 depth=10.000 force=717 "
        + "lead_flat=3000 tail_flat=3000 gap=3000.0 support=on bearing=closed number=1"
  })
}

test "the bearing and the gauge wait for depth 0, whatever the force reads" {
  with_server(() => {
    expect_ok("a", [load_can, "DEPTH 450"])
    expect field(send("a", "DEPTH 380"), "force") == "0"
    expect outcome("a", "BEARING OPEN") == "unsupported"
    for request in ["SUPPORT ON", "DEPTH 0.001"] {
      expect outcome("a", request) == "OK"
      expect send("a", "BEARING OPEN") == "ERR loaded the top roll isn't raised"
      expect send("a", "GAUGE 620") == "ERR loaded the top roll isn't raised"
      expect outcome("a", "GAUGE 12567") == "range"
    }

    expect outcome("a", "DEPTH 0") == "OK"
    expect send("a", "GAUGE 620") == "OK radius=451.6 bent_to=400.0 springback=11.43"
    expect field(send("a", "BEARING OPEN"), "bearing") == "open"
  })
}

test "a plate is unloaded, and the next goes in" {
  with_server(() => {
    expect_ok("a", [load_can, "SUPPORT ON", "BEARING OPEN"])
    expect send("a", "UNLOAD") == "OK plate=none support=off bearing=open"
    expect outcome("a", "BEARING AJAR") == "usage"
    expect_ok("a", ["BEARING CLOSE", load_can])
  })
}

test "with the bearing open, a plate can be gauged, planned for and taken off unfinished" {
  with_server(() => {
    expect_ok("a", [load_can, "PASS 400 10 1"])
    expect_ok("a", ["SUPPORT OFF", "SUPPORT ON", "SUPPORT ON", "BEARING OPEN", "BEARING OPEN"])
    expect send("a", "GAUGE 6283") == "OK radius=3573.5 bent_to=2000.0 springback=44.03"
    expect_fields(send("a", "PLAN"), "next=pass span=400 depth=14.403")
    expect outcome("a", "PASS 400 14.403 1") == "bearing_open"
    expect outcome("a", "UNLOAD 1") == "usage"
    expect send("a", "UNLOAD") == "OK plate=none support=off bearing=open"
  })
}
