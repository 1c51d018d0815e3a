// The terms that the claims about the rolls are stated in. None of this is run.
part of rolls

// A depth is a whole number of micrometers, so the deepest setting that doesn't pass a wanted bend
// can fall short of it by what one more micrometer would add. These are the most that can be. Like
// any Curvature, they're in billionths of 1/mm, in which a radius of 2000 mm is 500,000.

// In a pass, a micrometer adds 8,000,000 / span^2. That's most at the narrowest span, where it's
// 8,000,000 / 400^2 = 50.
pub spec fn pass_shortfall() -> Int { 50 }

// In a pre-bend, it adds 2,000,000 / (arm * (1200 - arm)). That's most at the shortest arm, where
// it's 2,000,000 / (40 * 1160) = 43.1, and bends are whole numbers.
pub spec fn prebend_shortfall() -> Int { 43 }

// A pre-bend is fitted to the pass's bend and not to the target, so it can fall short by both,
// which is 93. The slightest target, a radius of 10,000 mm, is 100,000. So 50 is under 0.06% of any
// target, and 93 is under 0.1%.
pub spec fn proposal_shortfall() -> Int { pass_shortfall() + prebend_shortfall() }

pub spec fn Rolls.is_toward(self, end: End, arm: Int) -> Bool {
  @span == 1_200 and arm == if end is :lead { 600 + @offset } else { 600 - @offset }
}

// A point's distance from one end of a plate. The same sum gives the point that's at a distance.
pub spec fn from_end(length: Int, end: End, point: Int) -> Int {
  if end is :lead { point } else { length - point }
}

// Whether a pre-bend of that end rolls this point (rule 10).
pub spec fn is_in_stretch(length: Int, end: End, arm: Int, point: Int) -> Bool {
  arm + 20 <= from_end(length, end, point) <= 620
}
