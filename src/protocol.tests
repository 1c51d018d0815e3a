import ./planner { Proposal }
import ./replies
import ./rolls { Rolls }
import ./units { Curvature }

// Writes a request as README.md does.
fn written(request: Request) -> Text {
  match request {
    :query(:status) => "STATUS"
    :query(:outline(spacing)) => "OUTLINE {spacing}"
    :query(:seam) => "SEAM"
    :query(:plan) => "PLAN"
    :command(:load(order)) => "LOAD {order.length} {order.width} {order.thickness} {order.radius}"
    :command(:target(radius, number)) => "TARGET {radius}{written_number(number)}"
    :command(:move(move, number)) => "{written_move(move)}{written_number(number)}"
    :command(:gauge(point)) => "GAUGE {point}"
    :command(:support(:on)) => "SUPPORT ON"
    :command(:support(:off)) => "SUPPORT OFF"
    :command(:open_bearing) => "BEARING OPEN"
    :command(:close_bearing) => "BEARING CLOSE"
    :command(:unload) => "UNLOAD"
  }
}

fn written_move(move: Move) -> Text {
  match move {
    :depth(depth) => "DEPTH {written_depth(depth)}"
    :span(span) => "SPAN {span}"
    :feed(distance) => "FEED {distance}"
    :stroke(:pass(span, depth)) => "PASS {span} {written_depth(depth)}"
    :stroke(:prebend(:lead, arm, depth)) => "PREBEND LEAD {arm} {written_depth(depth)}"
    :stroke(:prebend(:tail, arm, depth)) => "PREBEND TAIL {arm} {written_depth(depth)}"
  }
}

fn written_number(number: PlateNumber?) -> Text {
  if number is some(named) { " {named}" } else { "" }
}

fn written_depth(depth: Depth) -> Text {
  "{depth.units / 1_000}.{(depth.units % 1_000).zero_pad(3)}"
}

test "every request is read as it was written, in either case" (request: Request) {
  line = written(request)
  expect parse(line) == request
  expect parse(line.lower_ascii()) == request
}

test "each number is accepted up to both ends of its range, and no further" {
  (line, least, most) = each(
    ("LOAD # 3000 30 6000", 2_000, 32_000),
    ("LOAD 3000 # 30 6000", 100, 4_000),
    ("LOAD 3000 3000 # 6000", 8, 100),
    ("LOAD 3000 3000 30 #", 1_000, 10_000),
    ("TARGET #", 1_000, 10_000),
    ("TARGET # 1", 1_000, 10_000),
    ("DEPTH #", 0, 450),
    ("SPAN #", 400, 1_200),
    ("FEED #", -32_000, 32_000),
    ("PASS # 10", 400, 1_200),
    ("PASS 1200 #", 0, 450),
    ("PREBEND LEAD # 10", 40, 600),
    ("PREBEND TAIL 600 # 1", 0, 450),
    ("OUTLINE #", 1, 32_000),
  )

  expect parse(line.replace("#", "{each(least, most)}")) succeeds
  expect parse(line.replace("#", "{each(least - 1, most + 1)}")) fails :range
}

// The proofs of rule 5 are about a Proposal and a Move, and a console only sees their text.
test "the numbers in PLAN's reply ask for just the pass that was proposed" (
  span: Span,
  bend: Curvature,
  number: PlateNumber,
) {
  setting = Rolls.bending_up_to(span, bend)
  (max_force, next) = each((8_000, "next=pass"), (8_001, "next=heavy"))
  reply = replies.advised(:pass(Proposal { rolls: setting, springback: 0, max_force }), number)
  ["OK", next_field, span_field, depth_field, .., number_field] =
    reply.words().list() else panic("that isn't a proposal")
  expect next_field == next
  line = "PASS {span_field.trim_prefix("span=")} {depth_field.trim_prefix("depth=")}"
  expect parse(line) == :command(:move(:stroke(:pass(span, setting.depth)), none))
  numbered = "{line} {number_field.trim_prefix("number=")}"
  expect parse(numbered) == :command(:move(:stroke(:pass(span, setting.depth)), number))
}

test "the numbers in PLAN's reply ask for just the pre-bend that was proposed" (
  end: End,
  arm: Arm,
  bend: Curvature,
  number: PlateNumber,
) {
  setting = Rolls.prebending_up_to(end, arm, bend)
  proposal = Proposal { rolls: setting, springback: 0, max_force: 1 }
  reply = replies.advised(:prebend(end, arm, proposal), number)
  ["OK", "next=prebend", end_field, arm_field, depth_field, .., number_field] =
    reply.words().list() else panic("that isn't a proposal")
  line = "PREBEND {end_field.trim_prefix("end=")} {arm_field.trim_prefix("arm=")} "
    + "{depth_field.trim_prefix("depth=")} {number_field.trim_prefix("number=")}"
  expect parse(line) == :command(:move(:stroke(:prebend(end, arm, setting.depth)), number))
}

expect parse("PASS 400 10 {each("+7", "007")}") == :command(:move(:stroke(:pass(400, 10)), 7))
expect parse("PASS 400 10 {each("+", "++1", "+0", "1.0", "-99999999999999999999")}") fails :range
expect parse("TARGET 2000 {each("+7", "007")}") == :command(:target(2_000, 7))

expect parse(each("", "  ", "\t")) fails :blank
expect parse(each("STATUS?", " \r ", "\u{c}", "\u{a0}")) fails :unknown
expect parse([0xff]) fails :unknown
