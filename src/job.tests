fn job_of(thickness: units.Thickness) -> Job {
  Job(Order { length: 3_000, width: 3_000, thickness, radius: 2_000 }, Steel(420, 2))
}

test "feeding under load curves just the stretch that passed the top roll" {
  var job = job_of(30)
  job.make(:feed(1_380))
  job.make(:depth(90))
  job.make(:feed(-1_000))
  for point in 0..=3_000 {
    expect (job.plate.curve_at(point) > 0) == (1_000 <= point <= 2_000)
  }
}

test "the plate can be fed right up to either end, and no further" {
  var job = job_of(30)
  expect job.make(:feed(-1)) fails :run_out
  expect job.make(:feed(each(1_761, 32_000, -32_000))) fails :run_out
  job.make(:feed(1_760))
  expect job.position == 2_380
}

test "the bottom rolls can't be spread out from under an end" {
  var job = job_of(30)
  job.make(:span(400))
  job.make(:feed(-400))
  expect job.make(:span(401)) fails :run_out
}

test "thick plate needs a wide span" {
  var job = job_of(70)
  job.make(:depth(40))
  before = copy job
  expect job.make(:span(400)) fails :force
  expect job == before
}

test "a feed is refused for a flat stretch on the way, though both its ends are safe" {
  var job = job_of(70)
  moves: List<Move> = [:depth(120), :depth(0), :feed(2), :depth(120), :depth(10), :span(400)]
  for move in moves { job.make(move) }

  before = copy job
  expect job.plate.force(620, job.rolls) == 0 and job.force() == 0
  expect job.make(:feed(-2)) fails :force
  expect job == before
}

test "the plate can't be bent tighter than the top roll" {
  var job = job_of(8)
  job.make(:depth(450))
  expect job.make(:span(1_199)) fails :too_tight
}

test "passes go back and forth, and curve all but the ends" {
  var job = job_of(30)
  job.make(:stroke(:pass(400, 10)))
  expect (job.position, job.rolls) == (2_780, Rolls.raised(400))
  for point, curve in job.plate.curves() { expect (curve > 0) == (220 <= point <= 2_780) }

  job.make(:stroke(:pass(1_000, 70)))
  expect (job.position, job.rolls) == (520, Rolls.raised(1_000))
}

test "a pass that's refused doesn't even go to its start" {
  var job = job_of(70)
  expect job.make(:stroke(:pass(400, 10))) fails :force
  expect job.make(:stroke(:pass(400, 51))) fails :too_tight
  expect job == job_of(70)
}

test "a pre-bend curves just its stretch, from wherever the plate and the rolls are" (
  moves: List<Move>,
  end: End,
  arm: Arm,
) {
  var job = job_of(8)
  for move in moves {
    job.make(move) catch _ { continue }
  }

  before = copy job.plate.bends
  job.make(:stroke(:prebend(end, arm, 58)))
  expect job.position == (if end is :lead { 620 } else { 2_380 })
    and job.rolls == Rolls.raised(1_200)
  bend = 116_000_000_000 / (arm * (1_200 - arm))
  for point, was in before {
    distance = if end is :lead { point } else { 3_000 - point }
    expect job.plate.bends[point] == if arm + 20 <= distance <= 620 { max(was, bend) } else { was }
  }
}

test "a pre-bend that's refused doesn't even go to its start" {
  var job = job_of(70)
  moves: List<Move> = [:feed(500), :depth(40)]
  for move in moves { job.make(move) }

  before = copy job
  expect job.make(:stroke(:prebend(each(End.all), 40, 10))) fails :force
  expect job.make(:stroke(:prebend(each(End.all), 40, 59))) fails :too_tight
  expect job == before
}
