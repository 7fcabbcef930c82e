# Reviews

## 2027-01-07, at 90abaf2 (after `--brief`)

**No bug found.**

### What I tried, on the built program
- The 14 examples and the ticket's six cases, which all pass.
- 24,000 runs of `cards` on 4,000 random trails, against a model of my own. They mixed every option,
  with side trips, tied plans and bearings at each rule's edge. The 10,905 that printed cards matched
  byte for byte, and the rest were refused for the right reason.
- 12,000 files with a line lost, repeated, moved or cut short. None crashed `cards`, `list` or `check`.
- A byte-order mark, CR LF, Latin-1, an empty file, the sample twice over, a link, a pipe, a full disk,
  odd and repeated options, and a trail of 2^63 - 1 meters.
- 20,000 chosen alternatives, side trips or stops, 200,000 landmarks, and names of over 1 MB: each under
  a second. 5,000 beds take 0.16 s. 100,000 beds all within one day's limit take 50 s, as README.md's
  rule for the time predicts, but no real trail is like that.

### For the owner to decide
These follow the rules as written, but could hurt someone. The likeliest is first.

1. **Beds written on a place's own line become part of its name.** Take A, `place B (beds)` and C,
   5 km apart. `check` gives 0 warnings, and `list` shows "B (beds)", just as it does for real beds. Yet
   `--max-day 6` says "no beds in the 10 km between A and C". `place B, beds` and `place B beds` go the
   same way. Should such a name be refused or warned of, like one that swallows `side 280`?
2. **A short card keeps some small print that the ticket leaves off** (the open question in NOTES.md).
   The sample with `--max-day 25 --brief` still has "Pass through Espinal and continue on the stony
   path." and "Continue on the rampart road." I'd keep them: rule 7 needs a line at both.
3. **A `side` on the path's own bearing is ignored, with no warning.** After
   `walk 500 m, bearing 0, on the road`, write `junction`, `side 5` and `walk 500 m, bearing 5`. The
   volunteer has marked another way where the trail leaves the road, but the card has no line there,
   and `check` gives 0 warnings. An alternative on that bearing would be refused.
4. **A climb after a way's name is lost unless its number comes straight after "up".**
   `walk 5000 m, bearing 0, on the lane, 40 m up` is accepted, as is `…, up about 40 m`. The words are
   printed in the way's name, and the totals have no climb.
5. **A `#` later in a line isn't a comment.** `junction # ask Ana` prints "At # ask Ana, turn right".
6. **A way's name has to be spelled exactly alike on each walk,** unlike a junction's. "Calle Peña" and
   then "calle Peña" gives "turn right onto" for "to stay on". The same name with its ñ encoded in two
   ways gives a needless "Continue on Calle Peña.", even on a short card. No line is lost by this.
7. **A file that's cut off just after a `place` line is a valid, shorter trail.** The sample up to
   `place Zubiri` passes `check`, without its later places or any alternative.

I also tried these gaps, which the owner has already settled. They behave as NOTES.md says: no card
says where two alternatives that share a stretch part, the morning's card doesn't name a road that's
left straight on, and `check` passes one-way words that aren't on its list, such as "descending".

## 2027-01-07, at 6d552e6 (a second look, where the first didn't)

**No bug found.**

### What I tried, on the program that `stet release` builds
- A walker who knows only the card's words, its km marks and the ways at each junction. On 5,885 random
  walks, out and home, full and short, just one way fitted at each of 30,751 junctions, and it was the
  right one.
- 6,000 random trails, each rewritten five ways: the whole trail described from its other end, only its
  alternatives described so, the alternatives in another order, every bearing rotated, and the map
  mirrored. The cards changed only as they should. In 1,787 plans, giving the nights of `--max-day` as
  `--stop`s gave the same cards.
- The order of 300 side trips from two junctions, and of 300 landmarks at two spots, out and home.
- Each line of the sample run into the next. All are refused but for `beds`, which is gap 1 above.
- Curly quotes, invisible characters and emoji in names, UTF-16, trailing NULs, "1.200 m" and "1 200 m",
  and arguments and file names that aren't UTF-8.
- Closed, read-only, size-limited and non-blocking output, a full standard error, and the program piped
  into itself.
- An alternative of 100,000 legs with a night after each, `list` on 2,000 alternatives that all clash,
  and `check` with about 200,000 warnings: each under a second.

### For the owner to decide
These follow the rules as written, and aren't in the list above. The likeliest is first.

8. **A card doesn't say "the second left".** Walk 1000 m north to a `junction` with `side 270`, then
   15 m more to one where the trail turns left. The card says only "1.015  At the junction, turn left."
   Nobody paces a kilometer to within 15 m, so a walker would take the first left. Should a folded way
   on the same side, just before a turn, be mentioned?
9. **Two surveys of one path count as two ways if they differ by 1°.** Let "One" leave A at 90°, and
   "Two" along the same path at 91°. `check` doesn't warn that they share a stretch, and the card says
   "Of the 2 ways ahead, take the rightmost" where there's only one. Likewise an alternative that
   follows the main path at 1° from its bearing isn't refused, and adds a "keep left". Should `check`
   warn of ways that are within a few degrees?
10. **A village on a shared stretch can keep its name on only one of the alternatives.** If both pass
    Molino, which has beds, the second `place Molino` is refused. Left unnamed on "Two", it can't have
    `beds`. Then `--via Two --stop Molino` says that it "isn't on your route", and `--max-day` finds no
    bed there. A second name brings the bed back, but README.md doesn't say that it's needed for that.
11. **A side trip that's only described on the way out is accepted.** Write `from B`,
    `walk 300 m, bearing 90, up 40 m` and `to B`. `check` gives 0 warnings, and the card says "At B, turn
    left" at the trip's far end, with no walk back. The trip ends 40 m above where it began. Should
    `check` warn when an alternative's climb less its descent is far from that of what it replaces?
12. **A name with a curly apostrophe or a soft hyphen, as pasted from a document, can't be typed.** With
    `place O’Cebreiro`, `--stop "O'Cebreiro"` says that no place is named so. That's also the message for
    "Rio" when the trail has both "Río" and "Rió". It's always a refusal, and never the wrong place.
