# Notes

## Open questions
SPEC.md is a brief, so these were decided here.
- **Is there one machine, or one for each console?** One, which all consoles share. There's no sign-in and no lockout, so whoever can reach the port can drive it.
- **Does a plate outlive the server?** No. It's a simulation, and nothing is saved.
- **How big is the machine?** Its sizes and its force limit are this program's choices, made to suit tower sections. README.md lists them.
- **Who supplies the gauge readings?** The simulated gauge does, at a point that the operator picks. It has no noise.
- **What makes a pass gentler?** It adds no more bend to the pass before it than that one added to its own.
- **May the end bearing open when there's no plate?** No, since nothing is supported.

## Rules that must always hold
1. The plate never leaves the rolls: it always lies across both bottom rolls.
2. The rolls never bear more than their force limit, even partway through a move.
3. A refused move changes nothing, and a safe move isn't refused.
4. A proposed pass never aims tighter than the target after estimated springback.
5. Rolling a proposed pass never overbends my plate, whatever its hidden strength.
6. The end bearing is never open on a plate unless it's supported and the rolls are unloaded.
