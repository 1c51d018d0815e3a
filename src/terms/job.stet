// The terms that the claims about a Job are stated in. None of this is run.
part of job

// A flat plate under raised rolls, of which nothing has been learned.
pub spec fn Job.is_fresh(self, order: Order) -> Bool {
  @plate.order == order
    and @stands_at(620, 1_200, 0)
    and @estimate.best.bend == 0
    and @estimate.overbend is none
    and @estimate.readings.is_empty()
    and every bend in @plate.bends { bend == 0 }
}

pub spec fn Job.is_unmoved(self, before: Job) -> Bool {
  @plate == before.plate and @rolls == before.rolls and @position == before.position
}

// The target is `radius`, and the rest of the plate and the rolls are as they were.
pub spec fn Job.is_retargeted(self, before: Job, radius: Radius) -> Bool {
  @plate.order == Order { ..before.plate.order, radius }
    and @plate.steel == before.plate.steel
    and @plate.bends == before.plate.bends
    and @rolls == before.rolls
    and @position == before.position
}

// Whether the top roll, as it's set, would press no point of the plate.
pub spec fn Job.is_free_of_load(self) -> Bool {
  every point in 0..@plate.bends.size { @plate.force(point, @rolls) == 0 }
}

pub spec fn Job.can_gauge(self, point: Int) -> Bool {
  0 <= point <= @plate.order.length and @rolls.depth == 0
}

// What makes each move safe, in the README's terms.
pub spec fn Job.is_safe(self, move: Move) -> Bool {
  length = @plate.order.length
  match move {
    :depth(depth) => @can_roll(@rolls.span, depth, @position, @position)
    :span(span) => @can_roll(span, @rolls.depth, @position, @position)
    :feed(distance) => {
      @can_roll(
        @rolls.span,
        @rolls.depth,
        @position + min(distance, 0),
        @position + max(distance, 0),
      )
    }
    :stroke(:pass(span, depth)) => {
      margin = (span + 1) / 2 + 20
      @can_roll(span, depth, margin, length - margin)
    }
    :stroke(:prebend(end, arm, depth)) => {
      Rolls.toward(end, arm, depth) is some(setting) and every point in 0..@plate.bends.size {
        if rolls.is_in_stretch(length, end, arm, point) { @plate.force(point, setting) <= 8_000 }
      }
    }
  }
}

// The bend that a stroke rolls the plate to, which may be tighter than the machine allows.
pub spec fn bend_in(stroke: Stroke) -> Int {
  match stroke {
    :pass(span, depth) => 8_000_000 * depth.units / (span * span)
    :prebend(_, arm, depth) => 2_000_000 * depth.units / (arm * (1_200 - arm))
  }
}

pub spec fn Job.aims_within_target(self, stroke: Stroke) -> Bool {
  (bend_in(stroke) - @estimate.springback()) * @plate.order.radius <= 1_000_000_000
}

pub spec fn Job.can_roll(self, span: Span, depth: Depth, first: Int, last: Int) -> Bool {
  setting = Rolls.at(span, depth) else return false
  2 * (first - 20) >= span
    and 2 * (@plate.order.length - last - 20) >= span
    and every point in first..last + 1 { @plate.force(point, setting) <= 8_000 }
}

// Whether the rolls have this setting over this point at some moment of a move.
pub spec fn Job.goes_through(self, move: Move, point: Int, setting: Rolls) -> Bool {
  length = @plate.order.length
  is_here = point == @position and setting.offset == 0
  is_lifting = is_here and setting.span == @rolls.span and setting.depth <= @rolls.depth
  match move {
    :depth(depth) => {
      is_here and setting.span == @rolls.span and setting.depth <= max(@rolls.depth, depth)
    }
    :span(span) => {
      is_here and setting.span >= min(@rolls.span, span) and setting.depth == @rolls.depth
    }
    :feed(distance) =>
      setting == @rolls and min(distance, 0) <= point - @position <= max(distance, 0)
    :stroke(:pass(span, depth)) => {
      margin = (span + 1) / 2 + 20
      is_rolling = margin <= point <= length - margin
        and setting.span == span
        and setting.offset == 0
        and setting.depth <= depth
      is_lifting or setting.depth == 0 or is_rolling
    }
    :stroke(:prebend(end, arm, depth)) => {
      start = rolls.from_end(length, end, 620)
      is_traveling = setting == Rolls.raised(@rolls.span)
        and min(@position, start) <= point <= max(@position, start)
      is_widening = setting == Rolls.raised(setting.span) and point == start

      // On its way out and back, the raised top roll is at each longer arm.
      arm_now = if end is :lead { 600 + setting.offset } else { 600 - setting.offset }
      is_at_the_end = setting.span == 1_200
        and arm <= arm_now
        and rolls.is_in_stretch(length, end, arm_now, point)
      is_rolling = is_at_the_end and setting.depth <= if arm_now == arm { depth } else { 0 }
      is_lifting or is_traveling or is_widening or is_rolling
    }
  }
}

// What each move does, in the README's terms.
pub spec fn Job.follows(self, before: Job, move: Move) -> Bool {
  length = before.plate.order.length
  here = before.position
  setting = before.rolls
  match move {
    :depth(depth) => {
      @stands_at(here, setting.span, depth) and @has_rolled(before, setting.span, depth, here, here)
    }
    :span(span) => {
      @stands_at(here, span, setting.depth) and @has_rolled(before, span, setting.depth, here, here)
    }
    :feed(distance) => {
      there = here + distance
      @stands_at(there, setting.span, setting.depth)
        and @has_rolled(before, setting.span, setting.depth, min(here, there), max(here, there))
    }
    :stroke(:pass(span, depth)) => {
      first = (span + 1) / 2 + 20
      last = length - first
      far_end = if here - first <= last - here { last } else { first }
      @stands_at(far_end, span, 0) and @has_rolled(before, span, depth, first, last)
    }
    // Rule 10.
    :stroke(:prebend(end, arm, depth)) => {
      bend = 2_000_000 * depth.units / (arm * (1_200 - arm))
      @stands_at(rolls.from_end(length, end, 620), 1_200, 0)
        and @has_same_plate_and_target(before)
        and @estimate == before.estimate
        and every point, was in before.plate.bends {
          @plate.bends[point]
            == if rolls.is_in_stretch(length, end, arm, point) { max(was, bend) } else { was }
        }
    }
  }
}

pub spec fn Job.stands_at(self, position: Int, span: Span, depth: Depth) -> Bool {
  @position == position and @rolls.span == span and @rolls.depth == depth
}

// The points from `first` through `last` have had this setting's bend, and nothing else about the
// plate or the estimate has changed.
pub spec fn Job.has_rolled(
  self,
  before: Job,
  span: Span,
  depth: Depth,
  first: Int,
  last: Int,
) -> Bool {
  bend = 8_000_000 * depth.units / (span * span)
  @has_same_plate_and_target(before)
    and @estimate == before.estimate
    and every point, was in before.plate.bends {
      @plate.bends[point] == if first <= point <= last { max(was, bend) } else { was }
    }
}

// Whether `advice` says to make this move, even as a heavy pass.
pub spec fn proposes(advice: Advice, move: Move) -> Bool {
  match advice {
    :pass(pass) => move == :stroke(:pass(pass.rolls.span, pass.rolls.depth))
    :prebend(end, arm, proposal) => move == :stroke(:prebend(end, arm, proposal.rolls.depth))
    :gauge(_) | :raise | :done | :overbent(_) => false
  }
}

// Whether PLAN gives this move as `pass` or `prebend`, and not as `heavy`.
pub spec fn proposes_within_force_limit(advice: Advice, move: Move) -> Bool {
  proposes(advice, move) and not says_heavy(advice)
}

pub spec fn says_heavy(advice: Advice) -> Bool { advice is :pass(pass) and pass.is_heavy() }

pub spec fn proposal_in(advice: Advice) -> Proposal? {
  match advice {
    :pass(proposal) | :prebend(_, _, proposal) => proposal
    :gauge(_) | :raise | :done | :overbent(_) => none
  }
}

pub spec fn Job.has_same_plate_and_target(self, other: Job) -> Bool {
  @plate.order == other.plate.order and @plate.steel == other.plate.steel
}

pub spec fn Job.has_same_plate_at_any_target(self, other: Job) -> Bool {
  other.plate.order == Order { ..@plate.order, radius: other.plate.order.radius }
    and other.plate.steel == @plate.steel
}

// Whether `later` is this plate, at the same target or a tighter one.
pub spec fn Job.can_plan_for(self, later: Job) -> Bool {
  @has_same_plate_at_any_target(later) and later.plate.order.radius <= @plate.order.radius
}

// Whether each point that's tighter than the target is just as it was before.
pub spec fn Job.overbends_nothing(self, before: Job) -> Bool {
  @has_same_plate_and_target(before) and every point in 0..@plate.bends.size {
    @plate.curve_at(point) * @plate.order.radius <= 1_000_000_000
      or @plate.bends[point] == before.plate.bends[point]
  }
}
