// A plate in the rolls, and the moves that it can safely make.
part job_rules, terms/job, proofs/job

import ./estimate { Estimate, Reading }
import ./planner { Advice, Proposal }
import ./plate { Plate }
import ./refusal { Refusal }
import ./rolls { force_limit, Rolls }
import ./steel { Steel }
import ./units { max_span, Arm, Curvature, Depth, End, Feed, Order, Radius, Span }

// `position` is the point of the plate that's under the top roll.
pub type Job {
  pub readonly plate: Plate,
  pub readonly rolls: Rolls,
  pub readonly position: Int,
  pub readonly estimate: Estimate = Estimate(),
}
  // Rule 1: each end reaches at least 20 mm past its bottom roll.
  claim 2 * (@position - 20) >= @rolls.span
  claim 2 * (@plate.order.length - @position - 20) >= @rolls.span
  // The top roll is in the middle between moves.
  claim @rolls.offset == 0
  // Rule 2, for the machine at rest.
  claim @plate.force(@position, @rolls) <= 8_000
  // The estimate rests on a true reading of this plate, from no tighter than the target.
  claim @estimate.best.curve == @plate.curve_after(@estimate.best.bend)
  claim @estimate.best.curve <= @plate.order.target()
  // The readings that are kept for a new target are true too.
  claim every reading in @estimate.readings { reading.curve == @plate.curve_after(reading.bend) }
  // A bend that the estimate knows to be too tight really is.
  claim if @estimate.overbend is some(reading) {
    reading.curve == @plate.curve_after(reading.bend) and reading.curve > @plate.order.target()
  }

// The plate goes in just far enough to lie across the widest span.
pub fn Job.new(order: Order, metal: Steel) -> Job {
  claim result.is_fresh(order) and result.plate.steel == metal

  Job {
    plate: Plate.flat(order, metal),
    rolls: Rolls.raised(max_span),
    position: rolls.end_margin(max_span),
  }
}

pub fn Job.force(self) -> Int { @plate.force(@position, @rolls) }

pub fn Job.set_target(edit self, radius: Radius) {
  // Rule 10.
  claim @is_retargeted(old self, radius)
  claim if radius == old @plate.order.radius { identical(self, old self) }

  // A tighter target unlearns nothing.
  claim if radius <= old @plate.order.radius { @estimate.best.bend >= old @estimate.best.bend }

  if radius == @plate.order.radius { return }
  proof estimate.best_is_kept(@estimate, min(radius, @plate.order.radius))
  @plate.set_target(radius)
  @estimate = @estimate.for_target(@plate.order.target())
}

// Measures the permanent curve at a point, which takes a plate that's free to spring back.
pub fn Job.gauge(edit self, point: Int) -> Reading {
  claim succeeds == (old self).can_gauge(point)
  claim if fails { identical(self, old self) }
  claim identical(self, Job { ..old self, estimate: @estimate })
  claim if succeeds { @is_free_of_load() }

  // The reading is true, and the estimate takes it in.
  claim if succeeds {
    result.bend == @plate.bends[point] and result.curve == @plate.curve_at(point)
  }

  claim if succeeds { @estimate.verdict(result.bend) is not :unmeasured }

  if not (0 <= point <= @plate.order.length) { fail Refusal.range }
  if not @rolls.is_raised() { fail Refusal.loaded }
  reading = Reading { bend: @plate.bends[point], curve: @plate.curve_at(point) }
  @estimate.learn(reading, @plate.order.target())
  reading
}

// The planner can't see the steel, and privacy.stet proves that this doesn't show it any. These
// claims say what its advice means for the real plate.
pub fn Job.advice(self) -> Advice {
  spec target = @plate.order.target()

  // Rule 4.
  claim if proposal_in(result) is some(next) {
    next.springback == @estimate.springback()
      and target - rolls.proposal_shortfall() <= next.rolls.bend() - next.springback <= target
  }

  // So its aim is a curve, which a reply can show as a radius.
  claim if proposal_in(result) is some(next) { next.rolls.bend() > next.springback }

  // Rule 5.
  claim if proposal_in(result) is some(next) { @plate.curve_after(next.rolls.bend()) <= target }

  // The force that a proposal quotes is never exceeded.
  claim if proposal_in(result) is some(next) {
    every point in 0..@plate.bends.size { @plate.force(point, next.rolls) <= next.max_force }
  }

  // Only a heavy pass quotes more than the limit.
  claim if proposal_in(result) is some(next) { says_heavy(result) == (next.max_force > 8_000) }

  // A plate that's overbent anywhere is never called done.
  claim if result is :done {
    every bend in @plate.bends { @plate.curve_after(bend) <= target }
  }

  // No pass is left to roll only once the plate has reached its target, everywhere that the
  // planner's span can reach.
  spec flat = (planner.choose_span(@plate.order) + 1) / 2 + 20
  claim if result is :prebend(_, _, _) | :done | :overbent(_) {
    every point in flat..@plate.bends.size - flat {
      @plate.curve_at(point) >= target - rolls.pass_shortfall()
    }
  }

  // Rule 14. When the plan ends, no radius is over the target by more than 0.1%, anywhere that the
  // planner's arm can reach.
  claim if result is :done | :overbent(_) and planner.choose_arm(@plate.order) is some(arm) {
    every point in arm + 20..@plate.bends.size - arm - 20 {
      1_001 * @plate.order.radius * @plate.curve_at(point) >= 1_000 * 1_000_000_000
    }
  }

  // The point that's called overbent really is, and no other is tighter.
  claim if result is :overbent(point) {
    0 <= point <= @plate.order.length
      and @plate.curve_at(point) > target
      and every bend in @plate.bends { bend <= @plate.bends[point] }
  }

  // A proposal is never idle: a pass bends some point further, and a reading settles a doubt.
  claim if result is :pass(pass) {
    pass.rolls.span == planner.choose_span(@plate.order)
      and any point in flat..@plate.bends.size - flat { @plate.bends[point] < pass.rolls.bend() }
  }

  // So does a pre-bend, which is at the planner's arm.
  claim if result is :prebend(end, arm, next) {
    planner.choose_arm(@plate.order) == arm
      and Rolls.toward(end, arm, next.rolls.depth) == next.rolls
      and any point in 0..@plate.bends.size {
        rolls.is_in_stretch(@plate.order.length, end, arm, point)
          and @plate.bends[point] < next.rolls.bend()
      }
  }

  claim if result is :gauge(point) {
    0 <= point <= @plate.order.length and @estimate.verdict(@plate.bends[point]) is :unmeasured
  }

  claim if result is :raise { @rolls.depth > 0 }

  proof readings_carry_over(self)
  proof shortfall_is_slight(@plate.order)
  advice = planner.advise(@plate.order, @plate.bends, @estimate, @rolls)
  proof plate.force_is_bounded(
    @plate,
    proposal_in(advice)?.rolls else Rolls.raised(max_span),
    target,
  )
  advice
}

// A stroke rolls a whole stretch of the plate at one setting, and leaves the top roll raised.
pub type Stroke = pass(span: Span, depth: Depth) | prebend(end: End, arm: Arm, depth: Depth)
pub type Move = depth(Depth) | span(Span) | feed(Feed) | stroke(Stroke)

// Whether a stroke would aim tighter than the target, after the springback that PLAN estimates.
pub fn Job.is_too_deep(self, stroke: Stroke) -> Bool {
  claim result == not @aims_within_target(stroke)

  // The estimate is never too high, so the real plate curves no more than a stroke aims to.
  claim result or @plate.curve_after(bend_in(stroke)) * @plate.order.radius <= 1_000_000_000

  proof readings_carry_over(self)
  setting = match stroke {
    :pass(span, depth) => Rolls.at(span, depth)
    :prebend(end, arm, depth) => Rolls.toward(end, arm, depth)
  }

  // No springback makes up for a bend that's tighter than the top roll.
  bend = setting?.bend() else return true
  bend - @estimate.springback() > @plate.order.target()
}

pub fn Job.make(edit self, move: Move) {
  // Rules 1 to 3: a move is made exactly when it's safe all the way.
  claim succeeds == (old self).is_safe(move)
  claim if fails { identical(self, old self) }
  claim if succeeds { @follows(old self, move) }

  // Rule 5. Consoles share the machine, so the proposal may be from any time in this plate's life
  // when its target was no tighter than it is now.
  claim every planned: Job {
    if planned.can_plan_for(old self) and proposes(planned.advice(), move) {
      @overbends_nothing(old self)
    }
  }

  // Rule 9, however the plate has been rolled since, and whatever its target has become.
  claim every planned: Job {
    if planned.has_same_plate_at_any_target(old self)
        and proposes_within_force_limit(planned.advice(), move) {
      succeeds
    }
  }

  proof proposals_carry_over(self)
  proof forces_carry_over(self)
  match move {
    :depth(depth) => @move_to(@position, rolls_at(@rolls.span, depth))
    :span(span) => @move_to(@position, rolls_at(span, @rolls.depth))
    :feed(distance) => @move_to(@position + distance, @rolls)
    :stroke(:pass(span, depth)) => @roll_pass(rolls_at(span, depth))
    :stroke(:prebend(end, arm, depth)) => @prebend(end, arm, depth)
  }
}

fn rolls_at(span: Span, depth: Depth) -> Rolls { Rolls.at(span, depth) else fail Refusal.too_tight }

// Rolls all of the plate that these rolls can reach. It starts from the nearer end, so passes go
// back and forth, and it leaves the top roll raised.
fn Job.roll_pass(edit self, setting: Rolls) {
  proved require setting.offset == 0

  claim succeeds == (old self).is_safe(:stroke(:pass(setting.span, setting.depth)))
  claim if fails { identical(self, old self) }
  claim if succeeds {
    @follows(old self, :stroke(:pass(setting.span, setting.depth)))
  }

  length = @plate.order.length
  margin = rolls.end_margin(setting.span)
  start = if 2 * @position <= length { margin } else { length - margin }

  // The moves are tried on a copy, so that a refusal takes back the earlier ones too. The span
  // only widens once the plate is at the start, or a bottom roll could slide out from under an end.
  var trial = copy self
  trial.move_to(start, Rolls.raised(min(@rolls.span, setting.span)))
  trial.move_to(length - start, setting)
  trial.move_to(length - start, Rolls.raised(setting.span))
  self = trial
}

// Rolls one end with the top roll moved toward it, and leaves that raised and back in the middle.
fn Job.prebend(edit self, end: End, arm: Arm, depth: Depth) {
  claim succeeds == (old self).is_safe(:stroke(:prebend(end, arm, depth)))
  claim if fails { identical(self, old self) }
  claim if succeeds { @follows(old self, :stroke(:prebend(end, arm, depth))) }

  setting = Rolls.toward(end, arm, depth) else fail Refusal.too_tight
  stretch = rolls.prebend_stretch(@plate.order.length, end, arm)
  start = if end is :lead { stretch.last } else { stretch.first }

  // As for a pass, the span only widens once the plate is at the start. It finishes there too.
  var trial = copy self
  trial.move_to(start, Rolls.raised(@rolls.span))
  trial.move_to(start, Rolls.raised(max_span))
  roll(edit trial.plate, setting, stretch.first, stretch.last)
  self = trial
}

// Sets the rolls, and rolls each point on the way to `position`.
fn Job.move_to(edit self, position: Int, setting: Rolls) {
  proved require setting.offset == 0

  spec from = min(old @position, position)
  spec through = max(old @position, position)

  claim succeeds == (old self).can_roll(setting.span, setting.depth, from, through)
  claim if fails { identical(self, old self) }
  claim if succeeds { @position == position and @rolls == setting }
  claim if succeeds {
    @has_rolled(old self, setting.span, setting.depth, from, through)
  }

  roll(edit @plate, setting, min(@position, position), max(@position, position))
  @position = position
  @rolls = setting
}

// Every move goes through here. It rolls each point from `first` through `last`, or else none.
fn roll(edit sheet: Plate, setting: Rolls, first: Int, last: Int) {
  require first <= last

  length = sheet.order.length
  if not (setting.hold(length, first) and setting.hold(length, last)) { fail Refusal.run_out }
  for point in first..last + 1 {
    if sheet.force(point, setting) > force_limit { fail Refusal.force }
  }

  sheet.press(first, last, setting.bend())
}
