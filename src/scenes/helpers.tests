// What the scenes share. A scene runs the real main on a simulated network and clock.
import server/scenarios { write_bytes }
import /src/main

with scenarios

pub const load_can = "LOAD 12566 3000 30 2000"

pub const load_mistyped = "LOAD 12566 3000 30 2200"

pub const first_proposal = "OK next=pass span=400 depth=10.000 bent_to=2000.0 springback=0.00 "
  + "aim=2000.0 max_force=3671 number=1"

pub const wrong_plate = "ERR wrong_plate the plate was changed, or its target was widened"

pub fn with_server(scenario: fn()) {
  scenarios.run(main.main, settings: ["--listen", "127.0.0.1:8090", "--seed", "1"], scenario)
}

// Sends a request from the named console, which stays connected, and returns the reply.
pub fn send(console: Str, request: Str) -> Text {
  write_bytes(console, "{request}\n", 1s).bytes().utf8_lossy().trim_end()
}

// Returns "OK", or the name of the refusal.
pub fn outcome(console: Str, request: Str) -> Text {
  reply = send(console, request)
  match reply.words().list() {
    ["OK", ..] => "OK"
    ["ERR", name, ..] => name
    else => panic("the reply is neither OK nor ERR")
  }
}

// Sends the requests in turn, and expects each to be accepted.
pub fn expect_ok(console: Str, requests: List<Text>) {
  for request in requests {
    expect "{request}: {outcome(console, request)}" == "{request}: OK"
  }
}

pub fn change_plate(console: Str, load: Str) {
  expect_ok(console, ["SUPPORT ON", "BEARING OPEN", "UNLOAD", "BEARING CLOSE", load])
}

// Returns the value of `name=value` in a reply.
pub fn field(reply: Str, name: Str) -> Text {
  values = reply.words().filter_map(word => word.strip_prefix("{name}="))
  values.first() else panic("the reply has no such field")
}

pub fn float_field(reply: Str, name: Str) -> F64 { to_float(field(reply, name)) }

pub fn to_float(word: Str) -> F64 { word.to_float() else panic("that isn't a figure") }

pub fn expect_fields(reply: Str, fields: Str) {
  for wanted in fields.words() {
    name = wanted.cut('=').0
    expect "{name}={field(reply, name)}" == wanted
  }
}

// The line that asks for a proposed pass or pre-bend, with each argument that the proposal gives.
pub fn proposed_line(plan: Str) -> Text {
  arguments = plan.words().filter_map(word => {
    (name, value) = word.cut('=')
    if name is "span" | "end" | "arm" | "depth" | "number" { value } else { none }
  })

  verb = if field(plan, "next") == "prebend" { "PREBEND" } else { "PASS" }
  "{verb} {arguments.join(" ")}"
}

// Sends each step that PLAN gives, until it says `until` or gives none, and returns what was sent.
pub fn take_steps(console: Str, radius: F64 = 2000.0, until: Str = "done") -> List<Text> {
  var sent = List<Text>()
  for _ in 0..30 {
    plan = send(console, "PLAN")
    next = field(plan, "next")
    if next == until or next is "done" | "overbent" { return sent }
    line: Text = match next {
      "gauge" => "GAUGE {field(plan, "point")}"
      "raise" => "DEPTH 0"
      else => {
        expect float_field(plan, "aim") >= radius
        proposed_line(plan)
      }
    }

    expect outcome(console, line) == "OK"
    sent.push(line)
  }

  panic("the steps never end")
}

// Follows PLAN for as long as it asks for a pass or a reading.
pub fn roll_body(console: Str, radius: F64 = 2000.0) {
  _ = take_steps(console, radius, until: "prebend")
}

// Finishes a plate that isn't overbent. Once its body is rolled, each end takes at most one step.
pub fn follow_plan(console: Str, radius: F64 = 2000.0) {
  roll_body(console, radius)
  ends = take_steps(console, radius).map(line => line.words().list().first_items(2).join(" "))
  expect ends.join(", ") is "" | "PREBEND lead" | "PREBEND tail" | "PREBEND lead, PREBEND tail"
  expect send(console, "PLAN") == "OK next=done"
}
