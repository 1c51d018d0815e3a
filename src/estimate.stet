// What the gauge has taught the controller about one plate.
import ./units { max_springback, Curvature, Springback }

// The controller knows how far it bent a point, and the gauge says how much of that stayed.
pub data Reading { bend: Curvature, curve: Curvature } where 0 <= bend - curve <= max_springback

pub fn Reading.springback(self) -> Springback { @bend - @curve }

pub type Estimate {
  // The reading with the tightest bend that didn't go past the target.
  pub readonly best: Reading = Reading { bend: 0, curve: 0 },
  // The slightest bend that did.
  pub readonly overbend: Curvature? = none,
}

pub fn Estimate.new() -> Estimate { Estimate {} }

// Springback grows with the bend. So a reading from short of the target can only underestimate
// what's to come, which is safe, and one from past it would lead to more overbending.
pub fn Estimate.learn(edit self, reading: Reading, target: Curvature) {
  if reading.curve > target {
    @overbend = min(@overbend else reading.bend, reading.bend)
  } else if reading.bend > @best.bend {
    @best = reading
  }
}

pub fn Estimate.springback(self) -> Springback { @best.springback() }

pub type Verdict = within_target | past_target | unmeasured

// What the readings say about a point that has had this bend.
pub fn Estimate.verdict(self, bend: Curvature) -> Verdict {
  if bend <= @best.bend { return :within_target }
  if @overbend is some(least) and bend >= least { :past_target } else { :unmeasured }
}

test "the estimate is from the tightest reading within the target, in any order" {
  var readings = [(500, 340), (660, 500), (900, 720), (800, 625)]
  if each(true, false) { readings.reverse() }

  var estimate = Estimate()
  expect estimate.springback() == 0
  for (bend, curve) in readings { estimate.learn(Reading { bend, curve }, 500) }

  expect estimate.best == Reading { bend: 660, curve: 500 } and estimate.springback() == 160
  expect estimate.verdict(660) == :within_target
  expect estimate.verdict(each(661, 799)) == :unmeasured
  expect estimate.verdict(800) == :past_target
}
