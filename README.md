# Steel plate rolling machine

This program simulates a machine that rolls flat steel plate into sections of a wind turbine's tower.
An operator drives it over TCP from a *console*, which can be any client that sends lines of text. The
machine proposes each step, and refuses a move that would drop the plate or overload the rolls.

The plate lies across two bottom rolls, and a top roll presses down between them. The distance between
the bottom rolls is the *span*, and how far the top roll presses is the *depth*. A few more words are used
throughout.

- A *can* is one section of a tower. It's a plate that has been curved until its two ends meet, so that
  they can be welded along a *seam*. The radius that it should have is the *target*.
- *Springback* is the part of a bend that the steel gives up when the top roll lifts. It depends on the
  plate's strength, which is hidden, so the machine estimates it from readings of a *gauge* that measures
  the plate's radius.
- A *pass* feeds the plate through the rolls from one end to the other, at one depth. It curves the *body*
  of the plate, but leaves a *flat* at each end, since the plate has to stay on both bottom rolls.
- A *pre-bend* curves most of the flat at one end, which is either the *lead* or the *tail*. The top roll
  moves toward one bottom roll to reach it, and the distance that's left between them is the *arm*. Despite
  the name, this machine proposes its pre-bends after the passes.

The rolls only bend one way, so a plate that's rolled too tight can't be saved by flattening it. That's why
each proposed pass falls a little short, and the next adds only what's still missing.

## Starting the machine

    stet build
    tmp/main --listen 127.0.0.1:7000 --seed 1

Then connect a console, such as `nc 127.0.0.1 7000`. `--seed` is optional, and gives the plates the same
hidden strengths on every run. Each of the two examples below begins on a fresh server with `--seed 1`. A
line that's marked `>` is what you send, and the next line is the reply.

## Rolling one can
Load a plate that's 12566 mm long, 3000 mm wide and 30 mm thick, with a target radius of 2000 mm. The reply
is the *status line*. Its `gap` is the distance between the plate's ends, and its `number` names this plate.

    > LOAD 12566 3000 30 2000
    OK plate=12566x3000x30 target=2000 position=620 span=1200 depth=0.000 force=0 lead_flat=12566 tail_flat=12566 gap=12566.0 support=off bearing=closed number=1

From here on, ask PLAN for the next step, and send what it says. Always send the plate's number with a pass or
a pre-bend, so that the move is refused if another console has changed the plate or widened its target. The
first pass allows for no springback, and the gauge then shows that 44% of the bend was lost.

    > PLAN
    OK next=pass span=400 depth=10.000 bent_to=2000.0 springback=0.00 aim=2000.0 max_force=3671 number=1
    > PASS 400 10.000 1
    OK plate=12566x3000x30 target=2000 position=12346 span=400 depth=0.000 force=0 lead_flat=220 tail_flat=220 gap=7035.3 support=off bearing=closed number=1
    > PLAN
    OK next=gauge point=6283
    > GAUGE 6283
    OK radius=3573.5 bent_to=2000.0 springback=44.03

Each later pass allows for the springback that has been measured, and adds less depth than the one before.
Three more bring the body to its radius.

    > PLAN
    OK next=pass span=400 depth=14.403 bent_to=1388.6 springback=30.57 aim=2000.1 max_force=3671 number=1
    > PASS 400 14.403 1
    OK plate=12566x3000x30 target=2000 position=220 span=400 depth=0.000 force=0 lead_flat=220 tail_flat=220 gap=251.7 support=off bearing=closed number=1
    > PLAN
    OK next=gauge point=6283
    > GAUGE 6283
    OK radius=2039.5 bent_to=1388.6 springback=31.92
    > PLAN
    OK next=pass span=400 depth=14.596 bent_to=1370.2 springback=31.49 aim=2000.2 max_force=3671 number=1
    > PASS 400 14.596 1
    OK plate=12566x3000x30 target=2000 position=12346 span=400 depth=0.000 force=0 lead_flat=220 tail_flat=220 gap=12.4 support=off bearing=closed number=1
    > PLAN
    OK next=gauge point=6283
    > GAUGE 6283
    OK radius=2001.6 bent_to=1370.2 springback=31.54
    > PLAN
    OK next=pass span=400 depth=14.604 bent_to=1369.5 springback=31.53 aim=2000.0 max_force=3671 number=1
    > PASS 400 14.604 1
    OK plate=12566x3000x30 target=2000 position=220 span=400 depth=0.000 force=0 lead_flat=220 tail_flat=220 gap=2.6 support=off bearing=closed number=1
    > PLAN
    OK next=gauge point=6283
    > GAUGE 6283
    OK radius=2000.1 bent_to=1369.5 springback=31.53

The flats would still meet in a ridge, so PLAN has each end pre-bent. SEAM gives the angle of the ridge that's
left, in degrees.

    > PLAN
    OK next=prebend end=lead arm=50 depth=20.993 bent_to=1369.5 springback=31.53 aim=2000.1 max_force=7660 number=1
    > PREBEND LEAD 50 20.993 1
    OK plate=12566x3000x30 target=2000 position=620 span=1200 depth=0.000 force=0 lead_flat=70 tail_flat=220 gap=10.9 support=off bearing=closed number=1
    > PLAN
    OK next=prebend end=tail arm=50 depth=20.993 bent_to=1369.5 springback=31.53 aim=2000.1 max_force=7660 number=1
    > PREBEND TAIL 50 20.993 1
    OK plate=12566x3000x30 target=2000 position=11946 span=1200 depth=0.000 force=0 lead_flat=70 tail_flat=70 gap=0.9 support=off bearing=closed number=1
    > PLAN
    OK next=done
    > SEAM
    OK peak=4.0

The can now wraps the top roll, so it has to come off sideways, past the bearing at the end of that roll. The
bearing won't open until the overhead support has the plate's weight. Close it again for the next plate.

    > BEARING OPEN
    ERR unsupported the plate isn't supported
    > SUPPORT ON
    OK plate=12566x3000x30 target=2000 position=11946 span=1200 depth=0.000 force=0 lead_flat=70 tail_flat=70 gap=0.9 support=on bearing=closed number=1
    > BEARING OPEN
    OK plate=12566x3000x30 target=2000 position=11946 span=1200 depth=0.000 force=0 lead_flat=70 tail_flat=70 gap=0.9 support=on bearing=open number=1
    > UNLOAD
    OK plate=none support=off bearing=open
    > BEARING CLOSE
    OK plate=none support=off bearing=closed

## Changing the radius
If the radius was mistyped, or the drawing is revised, send TARGET at any stage. Here a plate is loaded with 2200
in place of 2000, and the mistake is noticed after the first pass. The reading still counts, so PLAN's next pass
already allows for springback. From there, go on following PLAN as above.

    > LOAD 12566 3000 30 2200
    OK plate=12566x3000x30 target=2200 position=620 span=1200 depth=0.000 force=0 lead_flat=12566 tail_flat=12566 gap=12566.0 support=off bearing=closed number=1
    > PLAN
    OK next=pass span=400 depth=9.090 bent_to=2200.2 springback=0.00 aim=2200.2 max_force=3644 number=1
    > PASS 400 9.090 1
    OK plate=12566x3000x30 target=2200 position=12346 span=400 depth=0.000 force=0 lead_flat=220 tail_flat=220 gap=8423.7 support=off bearing=closed number=1
    > PLAN
    OK next=gauge point=6283
    > GAUGE 6283
    OK radius=4220.4 bent_to=2200.2 springback=47.87
    > TARGET 2000 1
    OK plate=12566x3000x30 target=2000 position=12346 span=400 depth=0.000 force=0 lead_flat=220 tail_flat=220 gap=8423.7 support=off bearing=closed number=1
    > PLAN
    OK next=pass span=400 depth=14.351 bent_to=1393.6 springback=30.32 aim=2000.0 max_force=3671 number=1

## Requests
A request is one line, in upper or lower case. Distances are in mm, and are whole numbers apart from a depth,
which may have three decimals. Forces are in kN. A *point* of the plate is its distance from the lead. DEPTH,
SPAN, FEED, PASS and PREBEND are the *moves*.

| Request | What it does |
|-|-|
| `LOAD length width thickness radius` | Puts in a flat plate, 2000–32000 long, 100–4000 wide and 8–100 thick, with a target of 1000–10000. |
| `TARGET radius [number]` | Changes the plate's target, 1000–10000. |
| `DEPTH mm` | Sets the depth, 0–450. At 0 the top roll is raised, and just touches flat plate. |
| `SPAN mm` | Sets the span, 400–1200. A narrower one leaves shorter flats, and takes more force. |
| `FEED mm` | Feeds the plate up to 32000 through the rolls, or back if it's negative. |
| `PASS span depth [number]` | Rolls the whole body at that span and depth. |
| `PREBEND end arm depth [number]` | Curves the `LEAD` or the `TAIL`, with an arm of 40–600. |
| `GAUGE point` | Gives the point's permanent `radius`, the radius it was `bent_to`, and the percentage of that bend lost to `springback`. |
| `PLAN` | Proposes the next step, and changes nothing. |
| `OUTLINE [spacing]` | Gives `OK points=N`, then N lines of `point x y radius`, 100 apart by default. A radius may be `flat`. |
| `SEAM` | Gives `OK peak=P`, the ridge at the weld in degrees, and changes nothing. |
| `SUPPORT ON`, `SUPPORT OFF` | Takes the plate's weight from overhead, or lets it go. |
| `BEARING OPEN`, `BEARING CLOSE` | Opens or closes the top roll's end bearing. |
| `UNLOAD` | Takes the plate off past the open bearing. |
| `STATUS` | Gives the status line, which is also the reply to all but GAUGE, PLAN, OUTLINE and SEAM. |

**PASS** raises the top roll and goes to the nearer end. It then rolls to the other end, and raises the top roll
again. It leaves a flat of half the span plus 20 mm at each end.

**PREBEND** raises the top roll, goes to its end and sets the span to 1200. It then rolls the points that are
`arm` + 20 to 620 from that end, and finishes 620 from it, with the top roll raised and back in the middle. A
shorter arm leaves a shorter flat, and takes more force.

**TARGET** works at any depth, and with the bearing open or closed. It bends nothing, and earlier readings still
count. The plate may already be tighter than its new target. Asking for the present radius changes nothing.

**A plate's number** keeps a command from reaching the wrong plate. Each plate that's loaded gets the next number,
from 1. It gets another whenever its target is widened, since a move that was proposed for the old target could
overbend it. A tighter target keeps the number. A PASS, a PREBEND or a TARGET that has a number is refused unless
that's the plate's present one, and one that has none acts on whatever plate is in.

**In the status line,** `position` is the point under the top roll, and `lead_flat` and `tail_flat` are the lengths of
the flats. The `gap` is negative once the ends have passed each other, or the plate has crossed itself. The line
ends in a `number` whenever a plate is in.

**SEAM's peak** is how many degrees less the plate turns through than its length would at the target radius. So it's
only the ridge at the weld once the can has closed, and it may be negative.

## What PLAN says
PLAN's reply begins with `next`, which tells you what to do. A *proposal* is a `pass`, a `heavy` or a `prebend`. Its
`aim` is the radius that's expected after the estimated `springback`, and its `max_force` is the most that it could
take, with the strongest steel. The rolls' limit is 8000 kN.

- `pass` means that you should send PASS with its `span`, `depth` and `number`.
- `heavy` is a pass whose `max_force` is over the limit. You may still send it, but see Limits first.
- `prebend` means that the body is rolled. Send PREBEND with its `end`, `arm`, `depth` and `number`. If the body is too
  tight to show the springback, PLAN has an end gauged and pre-bent again, until it's as close to the target as for `done`.
- `gauge` means that you should send GAUGE with its `point`.
- `raise` means that a reading is due while the top roll is down. Send `DEPTH 0`.
- `done` means that the plate is at its target, apart from the flats that the shortest safe arm can't reach.
- `overbent` means that nothing is left to roll, but `point` was rolled too tight, by hand or for an earlier target.

## Refusals
A refusal is `ERR name explanation`, and changes nothing. The console stays connected, except after the last three.

| Name | What it means |
|-|-|
| `blank` | The line is empty, or has only spaces and tabs. |
| `usage` | The command has too many or too few arguments, or a word that it doesn't take. |
| `range` | A figure is malformed or out of its range, or GAUGE's point isn't on the plate. |
| `no_plate` | The command needs a plate, and none is loaded. |
| `occupied` | LOAD found a plate already in the machine. |
| `overlap` | The plate is longer than a circle of the radius that LOAD or TARGET gave. |
| `wrong_plate` | The number isn't the plate's present one. The plate may have been changed or its target widened, so ask PLAN again. |
| `no_numbers` | LOAD or a wider TARGET needs a new number, and all of some 2^56 have been used. |
| `too_deep` | A PASS or a PREBEND with a number would aim tighter than the target, after the springback that PLAN now estimates. |
| `too_tight` | The move would bend the plate tighter than the top roll itself, whose radius is 400 mm. |
| `run_out` | The move would leave an end less than 20 mm past its bottom roll. |
| `force` | The move would take more than 8000 kN. A wider span, a longer arm or less depth takes less. |
| `loaded` | GAUGE and BEARING OPEN need the top roll raised. Send `DEPTH 0`. |
| `unsupported` | BEARING OPEN needs the plate to be supported. Send `SUPPORT ON`. |
| `bearing_open` | No move, LOAD or SUPPORT OFF is allowed while the bearing is open. Send `BEARING CLOSE`. |
| `bearing_closed` | UNLOAD needs the bearing open. Send `BEARING OPEN`. |
| `unknown` | The line doesn't begin with a command, or isn't UTF-8. The server hangs up. |
| `too_long` | The line has over 256 bytes, even if it's blank. The server hangs up. |
| `busy` | The server has no room for another console, and hangs up. |

## Limits
- **A move without a number ignores the target.** It's taken as work by hand, so it can overbend the plate for good.
- **`done` ignores the gap.** Thick plate needs a long arm, and plate that's too heavy for any arm gets no pre-bend.
  Its long flats can leave too wide a gap to weld, so look at STATUS and SEAM.
- **`overbent` has no tolerance.** One point that's tighter than the target by any amount is enough. A tighter TARGET
  only helps a plate that's short enough for the smaller circle, so it can't save one that's cut to its full circle.
- **A `heavy` plate may stick half rolled.** Its steel is hidden, so any of its passes may be refused as `force`, even
  after earlier ones were accepted, and it gets no pre-bends. PLAN warns of this before the first bend. But a tighter
  TARGET can turn `pass` into `heavy`, and then the warning may come when the plate is already partly rolled.
- **UNLOAD takes no number, and takes off an unfinished plate.** A plate that has come off can't be loaded again.
- **Numbers begin again at 1 after a restart,** since nothing is saved. A numbered command from before the restart may
  then be accepted for another plate, though never a move that's too deep for it. After you reconnect, look at STATUS
  and ask PLAN again.
- **A mistyped verb hangs up,** so that a client that speaks another protocol can't move the rolls. The server also hangs
  up after 30 minutes of silence, and on a line that takes over 30 seconds to arrive. However a console is cut off, the
  machine stays as it was, even under load.
- **All consoles share one machine.** There's no sign-in and no lockout, so whoever can reach the port can drive it.

## What's proved
The brief in SPEC.md makes three promises. Each is proved for every plate and every hidden strength, with force and
curve as the simulation works them out.

1. **A move that would feed the plate out of the rolls, or exceed their force limit, is refused.** The plate always
   reaches at least 20 mm past both bottom rolls, and the force is never over 8000 kN, even partway through a move.
2. **A proposal never aims tighter than the target after estimated springback.** Nor does it bend any point of the real
   plate past the target that it was proposed for.
3. **The end bearing won't open until the plate is supported and the top roll is at depth 0,** where it presses no point
   of the plate. Both stay so while it's open on that plate, and a plate only comes off past the open bearing.

The rest of what's proved falls under four heads. `stet prove --list-claims` prints the exact claims.

**The machine does what it's told.** A command that works the machine or its gauge is refused only for a reason in the
table of refusals, and then leaves the machine as it was. An accepted move leaves the rolls where this page says, and
bends just the points that it rolls. No other command bends anything, and the gauge reads true. A plate is never longer
than its target's circle. No line can panic the parser, and no request can panic the machine or the wording of its reply.

**A plate's number protects it.** A command that names any other number than the present one is refused. A move that
names one never bends a point past the present target, wherever its figures came from.

**PLAN's steps can be taken.** The GAUGE or the `DEPTH 0` that it asks for is accepted if no other command comes in
between. Until a restart, a proposal is accepted for as long as its number is good, unless the bearing is open, or it's
`heavy` and takes too much force. It never takes more than its `max_force`. At any one target, either all of a plate's
proposals are `heavy` or none is, and PLAN gives one while the plate is still flat.

**PLAN tells the truth, and can't see the steel.** At `done`, no point is tighter than the target, and at `overbent`, the
point that's named is the tightest and really is past it. At either, no radius is more than 0.06% over the target in the
body that the proposed span reaches, or more than 0.1% over it wherever the shortest safe arm reaches. That span is the
narrowest, and that arm the shortest, in steps of 10 mm, whose `max_force` is within the limit. If no span is, PLAN
proposes the widest. PLAN learns about the hidden steel only from GAUGE's readings, though other replies do show how the
real plate behaves.

These proofs are about what the machine decides and does, and not about the text that it reads and sends. They take one
request at a time, and trust the standard library's `shared_state` to make consoles take turns. They don't cover running
out of memory or time. No rule rests on a check at run time, apart from the refusals themselves.

## What's only tested
- **The physics is compared with other models.** Springback and force are checked against textbook values, and against a
  beam of thin layers that's bent and released many times. That beam shares the shallow arc in NOTES.md, which nothing
  checks. The outline, the gap and the seam's peak are checked against trigonometry.
- **The gap's sign is tested.** It's negative on a plate that crosses itself, and never on one that's nowhere tighter than
  its target.
- **The plan is followed to its end on many plates.** It gets there by ever gentler passes, unless one is refused for
  force. It also ends after work by hand, after TARGET and on an overbent plate. The estimate uses the best reading, even
  one from before a TARGET.
- **A few sample plates are checked** to see that `max_force` isn't needlessly large, and that each gets a steel of its own.
- **The text of the protocol is tested.** That covers reading each line as the right request, the words and figures of the
  replies, which refusal is given, and the examples on this page. It also covers that the figures in PLAN's reply ask for
  the move that was proposed.
- **Consoles are simulated** as they act at the same time, drop out, fall silent, send blank lines or find the server full.
  The longest plate is also rolled on real sockets.
