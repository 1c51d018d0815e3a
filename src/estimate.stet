// What the gauge has taught the controller about one plate.
import ./units { curvature_scale, max_radius, max_springback, Curvature, Radius, Springback }

// The controller knows how far it bent a point, and the gauge says how much of that stayed.
pub data Reading { bend: Curvature, curve: Curvature } where 0 <= bend - curve <= max_springback

pub fn Reading.springback(self) -> Springback { @bend - @curve }

// The widest target that this reading isn't past. No target tells apart two readings that share it.
fn Reading.whole_radius(self) -> Int {
  if @curve == 0 { max_radius } else { min(curvature_scale / @curve, max_radius) }
}

spec fn Reading.stands_in_for(self, other: Reading) -> Bool {
  @whole_radius() == other.whole_radius() and @bend >= other.bend
}

pub type Estimate {
  // The reading with the tightest bend that didn't go past the target.
  pub readonly best: Reading = Reading { bend: 0, curve: 0 },
  // The one with the slightest bend that did.
  pub readonly overbend: Reading? = none,
  // What a new target is judged by. Only the tightest of each whole radius could ever be the best,
  // so only that is kept, and no amount of gauging makes this longer than 10,000.
  pub readonly readings: List<Reading> = [],
}
  // The best reading isn't lost.
  claim @best.bend == 0 or any kept in @readings { kept.stands_in_for(@best) }

pub fn Estimate.new() -> Estimate { Estimate {} }

pub fn Estimate.learn(edit self, reading: Reading, target: Curvature) {
  match @readings.find_where(kept => kept.whole_radius() == reading.whole_radius()) {
    none => @readings.push(reading)
    some(at) => if reading.bend > @readings[at].bend { @readings[at] = reading }
  }

  @judge(reading, target)
}

// What the same readings say about another target.
pub fn Estimate.for_target(take self, target: Curvature) -> Estimate {
  claim every reading in @readings { reading.curve > target or reading.bend <= result.best.bend }

  var estimate = Estimate { readings: @readings }
  for at in 0..estimate.readings.size { estimate.judge(estimate.readings[at], target) }

  estimate
}

// If the best reading isn't past this radius, nor is the one that's kept for it.
pub proof fn best_is_kept(known: Estimate, radius: Radius) {
  spec target = curvature_scale / radius

  require known.best.curve <= target

  claim known.best.bend == 0
    or any kept in known.readings { kept.curve <= target and kept.bend >= known.best.bend }
}

// Springback grows with the bend. So a reading from short of the target can only underestimate
// what's to come, which is safe, and one from past it would lead to more overbending.
fn Estimate.judge(edit self, reading: Reading, target: Curvature) {
  proved require any kept in @readings { kept.stands_in_for(reading) }

  if reading.curve > target {
    if reading.bend <= (@overbend else reading).bend { @overbend = reading }
  } else if reading.bend > @best.bend {
    @best = reading
  }
}

pub fn Estimate.springback(self) -> Springback { @best.springback() }

// No bend that stays within the target springs back more than this.
pub fn Estimate.most_springback(self) -> Springback { @overbend?.springback() else max_springback }

pub type Verdict = within_target | past_target | unmeasured

// What the readings say about a point that has had this bend.
pub fn Estimate.verdict(self, bend: Curvature) -> Verdict {
  if bend <= @best.bend { return :within_target }
  if @overbend is some(least) and bend >= least.bend { :past_target } else { :unmeasured }
}

test "the estimate is from the tightest reading within the target, in any order" {
  var readings = [(500, 340), (660, 500), (900, 720), (800, 625)]
  if each(true, false) { readings.reverse() }

  var estimate = Estimate()
  expect estimate.springback() == 0
  for (bend, curve) in readings { estimate.learn(Reading { bend, curve }, 500) }

  expect estimate.best == Reading { bend: 660, curve: 500 } and estimate.springback() == 160
  expect estimate.most_springback() == 175
  expect estimate.verdict(660) == :within_target
  expect estimate.verdict(each(661, 799)) == :unmeasured
  expect estimate.verdict(800) == :past_target
}
