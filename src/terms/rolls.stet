// The terms that the claims about the rolls are stated in. None of this is run.
part of rolls

pub spec fn Rolls.is_toward(self, end: End, arm: Int) -> Bool {
  @span == 1_200 and arm == if end is :lead { 600 + @offset } else { 600 - @offset }
}

// A point's distance from one end of a plate. The same sum gives the point that's at a distance.
pub spec fn from_end(length: Int, end: End, point: Int) -> Int {
  if end is :lead { point } else { length - point }
}

// Whether a pre-bend of that end rolls this point (rule 10).
pub spec fn is_in_stretch(length: Int, end: End, arm: Int, point: Int) -> Bool {
  arm + 20 <= from_end(length, end, point) <= 620
}
