# Reviews

## 2027-01-07, at 90abaf2 (after `--brief`)

**No bug found.**

### What I tried, on the built program
- The 14 examples and the ticket's six cases, which all pass.
- 24,000 runs of `cards` on 4,000 random trails, against a model of my own. They mixed every option,
  with side trips, tied plans and bearings at each rule's edge. The 10,905 that printed cards matched
  byte for byte, and the rest were refused for the right reason.
- 12,000 files with a line lost, repeated, moved or cut short. None crashed `cards`, `list` or `check`.
- A byte-order mark, CR LF, Latin-1, an empty file, the sample twice over, a link, a pipe, a full disk,
  odd and repeated options, and a trail of 2^63 - 1 meters.
- 20,000 chosen alternatives, side trips or stops, 200,000 landmarks, and names of over 1 MB: each under
  a second. 5,000 beds take 0.16 s. 100,000 beds all within one day's limit take 50 s, as README.md's
  rule for the time predicts, but no real trail is like that.

### For the owner to decide
These follow the rules as written, but could hurt someone. The likeliest is first.

1. **Beds written on a place's own line become part of its name.** Take A, `place B (beds)` and C,
   5 km apart. `check` gives 0 warnings, and `list` shows "B (beds)", just as it does for real beds. Yet
   `--max-day 6` says "no beds in the 10 km between A and C". `place B, beds` and `place B beds` go the
   same way. Should such a name be refused or warned of, like one that swallows `side 280`?
2. **A short card keeps some small print that the ticket leaves off** (the open question in NOTES.md).
   The sample with `--max-day 25 --brief` still has "Pass through Espinal and continue on the stony
   path." and "Continue on the rampart road." I'd keep them: rule 7 needs a line at both.
3. **A `side` on the path's own bearing is ignored, with no warning.** After
   `walk 500 m, bearing 0, on the road`, write `junction`, `side 5` and `walk 500 m, bearing 5`. The
   volunteer has marked another way where the trail leaves the road, but the card has no line there,
   and `check` gives 0 warnings. An alternative on that bearing would be refused.
4. **A climb after a way's name is lost unless its number comes straight after "up".**
   `walk 5000 m, bearing 0, on the lane, 40 m up` is accepted, as is `…, up about 40 m`. The words are
   printed in the way's name, and the totals have no climb.
5. **A `#` later in a line isn't a comment.** `junction # ask Ana` prints "At # ask Ana, turn right".
6. **A way's name has to be spelled exactly alike on each walk,** unlike a junction's. "Calle Peña" and
   then "calle Peña" gives "turn right onto" for "to stay on". The same name with its ñ encoded in two
   ways gives a needless "Continue on Calle Peña.", even on a short card. No line is lost by this.
7. **A file that's cut off just after a `place` line is a valid, shorter trail.** The sample up to
   `place Zubiri` passes `check`, without its later places or any alternative.

I also tried these gaps, which the owner has already settled. They behave as NOTES.md says: no card
says where two alternatives that share a stretch part, the morning's card doesn't name a road that's
left straight on, and `check` passes one-way words that aren't on its list, such as "descending".
