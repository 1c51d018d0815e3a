// How a plate's steel takes a bend. It's an elastic-plastic beam with linear hardening: a slight
// bend springs back whole, and a tighter one yields from the surfaces in toward an elastic core.
part proofs/steel

import random
import ./units { curvature_scale, max_springback, Curvature, Springback, Thickness }

pub const elastic_modulus = 210_000  // in MPa

// The grade is S355, which only promises a least yield strength.
const min_strength = 355
const max_strength = 500
const max_hardening = 4

pub type Strength = Int where min_strength <= it <= max_strength  // in MPa
pub type Hardening = Int where 1 <= it <= max_hardening  // Stiffness after yield, in percent.

// The fields are private, since nobody is meant to know them.
pub type Steel { strength: Strength, hardening: Hardening }

pub fn Steel.new(strength: Strength, hardening: Hardening) -> Steel {
  Steel { strength, hardening }
}

pub fn Steel.draw(edit rng: random.Rng) -> Steel {
  Steel(rng.between(min_strength, max_strength), rng.between(1, max_hardening))
}

// The curve that's left in flat plate after it's bent this far and let go.
pub fn Steel.curve_after(self, thickness: Thickness, bend: Curvature) -> Curvature {
  claim 0 <= bend - result <= max_springback
  claim result < bend or bend == 0

  yielded(@elastic_limit(thickness), bend) * (100 - @hardening) / 100
}

// No steel of the grade springs back more than this on its way to `curve`.
pub fn worst_springback(thickness: Thickness, curve: Curvature) -> Springback {
  fully_plastic = 3 * Steel(max_strength, max_hardening).elastic_limit(thickness) / 2
  fully_plastic + ((curve + 1) * max_hardening).ceil_div(100 - max_hardening)
}

type ElasticLimit = Int where 1 <= it <= 600_000

// The bend at which the surfaces begin to yield.
fn Steel.elastic_limit(self, thickness: Thickness) -> ElasticLimit {
  2 * @strength * curvature_scale / (elastic_modulus * thickness)
}

// The curve that would be left if the steel didn't harden.
fn yielded(limit: ElasticLimit, bend: Curvature) -> Curvature {
  claim result <= bend

  if bend <= limit { return 0 }
  core = limit * limit * limit / (bend * bend)
  bend - (3 * limit - core) / 2
}

// A tighter bend never leaves less curve, and never springs back less. The planner's safety rests
// on this.
pub proof fn tighter_bend(steel: Steel, thickness: Thickness, slight: Curvature, tight: Curvature) {
  require slight <= tight

  claim steel.curve_after(thickness, slight) <= steel.curve_after(thickness, tight)
  claim slight - steel.curve_after(thickness, slight) <= tight - steel.curve_after(thickness, tight)

  limit = steel.elastic_limit(thickness)
  yielding_keeps_pace(limit, slight, tight)
}

pub proof fn springback_is_bounded(
  steel: Steel,
  thickness: Thickness,
  bend: Curvature,
  curve: Curvature,
) {
  require steel.curve_after(thickness, bend) <= curve

  claim bend - steel.curve_after(thickness, bend) <= worst_springback(thickness, curve)
}
