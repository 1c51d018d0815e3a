// The terms that the claims about the rolls are stated in. None of this is run.
part of rolls

pub spec fn Rolls.is_toward(self, end: End, arm: Int) -> Bool {
  @span == 1_200 and arm == if end is :lead { 600 + @offset } else { 600 - @offset }
}
