# Reviews

## 2027-01-08, after TARGET (cdd9e01)
**No bug found.**

### What I tried, on the built server
- The ticket's seven cases, and 8,000 random orders, many at the ends of their ranges, each with a TARGET at some stage
  of following PLAN. Each came to `done`, `overbent` or a force refusal that `max_force` had warned of, within 37 steps.
  Every `done` plate was on its radius, and its gap wasn't negative.
- 1,770 plates with 40 random moves, readings and targets each, against a separate model of the position, the bends and
  the best reading. The outline, the size of the gap and SEAM agreed with the radii, and no refusal changed the status.
- Odd and huge numbers, tabs, CRLF, lines of 256 and 257 bytes, bytes that aren't UTF-8, an HTTP request, and a
  `TARGET 1000` or `PASS 400 14` that's cut off before its newline, which isn't run.
- Four consoles following PLAN while a fifth widens the target, 150 times. None overbent the plate afterward.
- The longest plate with 15,000 different bends and every point gauged, where TARGET took 3 ms. A console that stops
  reading, or 100 that ask for `OUTLINE 1` at once, didn't hold up another.

### Known gaps that could hurt, for the owner to decide
README.md or NOTES.md allows each of these. The worst is first, and each begins on a fresh server with `--seed 1`.

1. **A proposal from before a restart can scrap the next plate.** After `LOAD 6283 3000 30 1000`, PLAN proposes
   `PASS 400 20.000 1`. Restart, and `LOAD 31415 3000 30 5000`. That pass is accepted, and rolls the plate to a radius
   of 1315.1. The ticket for numbers accepted this. Should a number still be good after a restart?
2. **PLAN can half roll a plate that the machine can't finish.** After `LOAD 12566 3000 78 2000`, the first pass is
   accepted, and leaves a radius of 2474.3 and a gap of 2911.4. The second is refused as `force`, and PLAN has no other
   answer. The plate can't be flattened or loaded again. The only warning is `max_force=9336`, and a 77 mm plate that
   quotes 9076 does finish. Should PLAN say outright that a plate may be too heavy?
3. **A pass without its number ignores a wider TARGET.** After `LOAD 12566 3000 30 2000`, `PASS 400 10` and
   `GAUGE 6283`, PLAN proposes depth 14.403. Another console sends `TARGET 2500`. `PASS 400 14.403` is accepted, and
   overbends the plate to 2039.5. Should a pass by hand have to say that it is one?
4. **`done` can be a can that won't weld.** `LOAD 6283 3000 70 1000` is `done` with 620 mm flats, `gap=152.7` and
   `peak=71.0`, since no arm is within the limit. The pre-bend ticket asks for this. Should the reply differ from a good can's?
5. **One tight point stops both pre-bends.** After `LOAD 12566 3000 30 2000`, `SPAN 400`, `DEPTH 15` and `DEPTH 0`,
   only point 620 is too tight, at 1926.6. PLAN rolls the body and stops at `overbent`, with `peak=12.6` where a
   finished can has 4.0. There's no tolerance either: a can that's `done` at 2000 is `overbent` after `TARGET 2001`.
6. **After a wider TARGET, the refusal names the wrong cause.** After `LOAD 12566 3000 30 2000` and `TARGET 2500`,
   `PASS 400 10.000 1` gets `wrong_plate that pass is for another plate`, though the plate is the same. An operator who
   can see that may send it again without the number, which is gap 3. This belongs with the open question in NOTES.md.
7. **A blank line hangs up, even under load.** After `LOAD 12566 3000 30 2000` and `DEPTH 100`, a stray Enter closes
   the console, and the rolls stay at 1054 kN until someone reconnects.

## 2027-01-08, a second look (f763a32)
**No bug found.**

### What I tried, where the first review didn't look
All but the first were on the built server.
- Ever gentler passes, on a separate model of PLAN that gave the server's depths on all of 300 plates. It ran 1.2 billion
  combinations of span and steel with every thickness and radius. No pass added more depth than the one before it, and no
  plate took more than 17.
- The gap's sign. On 1,200 shapes rolled by hand, it agreed with a separate search for crossings and wraps. Over 30 plates
  of 1,000 ever deeper passes, it never went back to positive. On 1,500 full cans with flats left here and there, it was
  never negative.
- Scripts piped in whole, such as 30,000 FEEDs, 1,500 of `OUTLINE 1` or 4,000 plates in a row. Every reply came, the server
  ended under 7 MB, and another console's replies took about 10 ms at worst. Replies before an `unknown` or `too_long` line
  all arrived, even for a reader that was late.
- Each command as a connection's first line, a byte at a time, and a console that's silent for its first 75 seconds.
- A full server, which went on rolling and then took new consoles, a port that's in use, SIGTERM partway through a script,
  and seeds that are zero, negative, extreme or left out.
- Which refusal is given, for 17 requests in each of six states of the plate, the rolls, the support and the bearing.

### More gaps that could hurt, for the owner to decide
The ticket or NOTES.md allows each of these. The worst is first, and each begins on a fresh server with `--seed 1`.

8. **A full can that's `overbent` can't be finished at a tighter TARGET.** README.md says that an overbent plate can be,
   and doesn't say there that it must be short enough. After `LOAD 12566 3000 30 2000` and `PASS 400 14.606`, two
   micrometers too deep, the radius is 1999.7 and PLAN ends at `overbent`, with no pre-bends and `peak=12.5`. `TARGET 1999`
   is refused as `overlap`, as the ticket requires. So the ends have to be done by hand on any plate that's cut to its
   circle. Should README.md say so, or should PLAN allow a tolerance (gap 5)?
9. **TARGET can't name its plate.** One console has `LOAD 12566 3000 30 2200` to correct. Before it does, another unloads
   that plate, closes the bearing and sends `LOAD 6000 3000 30 5000`. The late `TARGET 2000` is accepted. A tighter target
   keeps the number, so nothing is refused, and following PLAN rolls the 5000 plate to 2000.0 and says `done`. Only the
   `target` and `aim` fields show it. Should TARGET take a number, as PASS does?
10. **A stale `done` can take an unfinished plate off for good.** After `LOAD 12566 3000 30 2200`, follow PLAN to `done`.
    Another console sends `TARGET 2000`. `SUPPORT ON`, `BEARING OPEN` and `UNLOAD` are accepted, and the can leaves with a
    gap of 1242.0, and can't be loaded again. The same three lines, sent late, take off the next plate after its first
    pass. Should UNLOAD take a number, or need confirming when PLAN has more to do?
