# Notes

## Rules that must always hold
1. The plate never leaves the rolls: it always lies across both bottom rolls, even partway through a move.
2. The rolls never bear more than their force limit, even partway through a move.
3. A refused command changes nothing. A PASS, a PREBEND or a TARGET is refused if it has a number that isn't the plate's present one, and so is a move with a number that aims tighter than the target. With the bearing closed, no other safe move is refused.
4. A proposed pass or pre-bend never aims tighter than the target after estimated springback.
5. A proposed pass or pre-bend never bends the plate that it was proposed for past the target that it was proposed for, whatever its hidden strength. A move that's sent with a number never bends a point past the present target, wherever its figures came from.
6. The end bearing is never open on a plate unless it's supported and the top roll is at depth 0.
7. A plate only comes off past the open bearing, while it's supported.
8. PLAN depends only on the order and its changes of target, the plate's number, the top roll's depth, the bends that were made and the gauge's readings, and never on the hidden steel.
9. The machine accepts the step that PLAN gives. For a `DEPTH 0` or a GAUGE, that holds if nobody moves anything in between. A proposal that was made since the server started is never `too_deep` while its number is good, and only an open bearing can stop it, or the force if it's `heavy`. A `pass` or a `prebend` is never refused for force on its plate, whatever has been done to that since.
10. Only a move bends the plate, and only at the points that it rolls. For a pre-bend, those are its stretch, which is `arm` + 20 to 620 mm from its end. TARGET bends nothing and moves nothing.
11. No request can panic.
12. A plate is never longer than the circle of its target radius.
13. If PLAN would ever say `heavy` for a plate at some target, it says so at that target while the plate is still flat.
14. PLAN never says `done` or `overbent` while an end still needs a pre-bend that the machine can safely make.

## Other rules
### The plate
- A plate's yield strength is 355 to 500 MPa, and it keeps 1 to 4% of its stiffness after yield. Both are drawn at LOAD, and are the same all along it.
- Springback is wholly elastic, and curved plate doesn't yield again until it passes its tightest bend so far. So repeating a pass adds nothing.
- Only the point under the top roll is bent, to the shallow arc 8 × depth / span². The rolls' diameters and the plate's weight are ignored. So at a light first press a real machine would read up to half as much force again, and at depth 450 and span 1200 the radius is 400, where a true circle's is 625.
- A pre-bend bends to 2 × depth / (arm × (1200 − arm)), rounded down as a pass's bend is. It takes the force of a pass to that bend at a span of arm × (1200 − arm) / 300, unrounded.
- Radii, the outline and the gap are those of the middle of the plate's thickness, as it would lie with no load.
- The outline starts at (0, 0), sets off along x and curls toward y.
- The plate doesn't collide with itself. Its ends have passed each other when it wraps more than a full turn around its own centroid, or when it crosses itself anywhere. A crossing less than 1 mm deep may be missed.

### The machine
- A pass from the exact middle of the plate starts at the lead. Half of an odd span is rounded up in the flats that it leaves.
- LOAD raises the top roll and sets the widest span. UNLOAD frees the support, and leaves the bearing open.
- The rolls are unloaded only at depth 0, though on curved plate `force` reads 0 before that.
- GAUGE and SEAM work with the bearing open or closed, and SEAM at any depth. Its peak is never `-0.0`.
- SUPPORT and BEARING OPEN need a plate. Asking for the state that the support or the bearing is already in isn't refused for that.

### PLAN
- A pass is gentler if it adds no more depth to the pass before it than that one added to its own.
- The estimate is the springback of the most bent point gauged that wasn't past the present target, whatever the target was when it was gauged. It starts at none for each plate.
- After TARGET, PLAN may ask again for a reading that's past the target, if a tighter one was taken whose radius is in the same whole millimeter.
- `max_force` takes the strongest steel to yield right through, so the proposed span can be some 50 mm wider than that steel needs.
- The body is rolled when one more micrometer of depth would aim past the target. Only then, and only if the tightest point needs no reading, does PLAN see to the ends.
- A reading of the body or of an end is asked for at its least bent point. In a tie, the middle of the plate wins, or else the point nearest the lead.
- A proposed pre-bend's depth is the deepest that bends no tighter than the pass that PLAN would propose, comparing both bends after they're rounded.
- An end is due if any point of that pre-bend's stretch has had less than the pre-bend's own bend. The lead is finished before the tail.
- On an overbent plate, PLAN asks for a reading of an end after its pre-bend, unless a reading within the target has been taken at that bend or a tighter one, or a reading past the target shows that the end has reached it.
- `done` and `overbent` ignore the ends that the proposed arm can't reach, even if a shorter arm by hand has half curved them.
- The top roll's depth only decides whether PLAN says `raise` in place of `gauge`.

### Refusals
- A plate's number in a request is refused as `range` unless it's a whole number of 1 or more, of any size.
- The refusals of PASS, PREBEND and TARGET begin with `usage`, `range`, `no_plate` and `wrong_plate`, in that order. For a move, `too_deep` comes next, so with a number, a bend that's tighter than the top roll is `too_deep`. For TARGET, `overlap` comes next.
- `no_numbers` and `loaded` come after a command's other refusals.
- `too_deep` compares a move's bend after it's rounded down, as PLAN does. It goes by the aim alone, even if the move would add nothing to the plate.
- Only spaces and tabs before the LF or CR LF make a line `blank`, and any other white space alone is `unknown`.
