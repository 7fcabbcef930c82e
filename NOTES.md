# Notes

## Open questions
- Should a `side` be allowed under `to`? The ticket on side ways says which is the junction's own path
  there, but only another alternative has ever been allowed after `to`. So any `side` there is still a
  mistake, and one on the main path's bearing gets the message that it would under `from`.

## Rules that must always hold
1. On the walk home, every left is a right and every climb is a descent.
2. The walk home is exactly as long as the walk out, to the meter.
3. A junction where I must turn is always on my card, even if I sleep there.
4. I can't choose two alternatives that replace the same ground, and any others go together, so long
   as my section has some of each.
5. My section has no gaps: it runs from one of its ends to the other, by the alternatives I chose.
   Unless I name them, those are the trail's own ends.
6. My cards cover my whole section, once and in order. A day ends at each stop of mine, at each night
   that `--max-day` adds and at the section's end, and nowhere else.
7. If I must leave a named way where there's another way to go, my card has a line there, in either
   direction, even with `--brief`.
8. When my card says "bear", it tells my way apart from every way that's straight on or turns to the
   same side.
9. With `--max-day`, no day is longer than my limit, and every night is at a bed or at a stop of mine.
10. I'm refused for lack of beds only if no plan fits, and no plan that fits has fewer days than mine.
11. Walking my section home, with its ends swapped, retraces exactly the same ground.
12. Every line of a short card is on the full card too, word for word and in the same order.
13. `--brief` never changes my route, my nights or my totals.
14. If I pass a way on the side of my next turn, at most 100 m before it on the same card, my card has
    a step there.
15. No `side` is accepted on the bearing of its junction's own path.
16. Adding a comment to a line never changes a card.

## Other rules
- A change of heading is straight on up to 20°, "bear" up to 60°, "turn" up to 120°, "turn sharp" up
  to 179°, and "turn back" at 180°.
- A junction is folded if the walker goes straight on, no other way could be mistaken for theirs,
  they don't sleep there, no chosen alternative begins or ends, and rule 14 asks for no step. Its
  landmarks and villages are still listed on the full card, under the folded step.
- In rule 14, the next turn is at the next junction that isn't straight on, so "keep left" isn't one.
  "Turn back" is one, but has no side. A way is on a side if it's more than 20° from the heading that
  the walker arrives on, and isn't the way they came by. Alternatives count, chosen or not.
- A folded junction that leads onto another named way says "Continue on" it. One that leads from a
  named way onto one with no name says "Leave the N-135 and continue straight", if it has any way out
  besides the walker's and the one they came by. Alternatives count, chosen or not.
- `--brief` leaves off each step's "Walk …" line and the small print under it, but for the lines that
  rule 7 needs. Those stay whole and set in, as in "Pass through Borda and continue on the track."
  A line is left off if the way before had no name, or if the junction has no other way to go.
- A junction that isn't folded doesn't name the way that's left. So after a night where the trail
  leaves the N-135, straight on, the card says only "Leave Borda heading north (5°)".
- Going straight on, any other way within 60° of straight ahead makes a fork. On a turn, any other
  way that turns to the same side by more than 20° does. Where the walk begins, "ahead" is along the
  walker's own way. A fork one way may be only a merge the other way, and is then folded.
- A "bear" also counts every way within 20° of straight ahead, on either side. If there is one, the
  card says that the ways are "ahead or on your right", or "ahead or on your left".
- Ways that leave a junction on the same bearing count as one. So an alternative that leaves or
  rejoins on the main path's own bearing is refused: it should end where the two really part.
- A `side` on its path's onward bearing is reported at the `walk` line that gives that bearing, unless
  it's under `from`. The message has the bearing as a number below 360, so `side 360` is "bearing 0".
- Two alternatives may leave a junction on the same bearing. `check` warns once at each `from` or `to`
  line whose junction and bearing an earlier alternative has too, and names the first such one. At a
  `to`, the bearing is the one you'd set off on to walk it backward. A side trip doesn't share with
  itself. The junction is spelled as on its own `place` or `junction` line.
- Alternatives that only meet at a junction go together, since they replace no common ground.
- No alternative branches off another: each begins and ends on the main path.
- A side trip can't be chosen with an alternative that bypasses its junction. Side trips from one
  junction are walked in the file's order, and in the opposite order on the way home.
- A section runs from the first visit to `--from` until the last visit to `--to`, in walking order. So
  a chosen side trip at either end is walked, and is the whole section if both ends are its junction.
- If `--from`, `--to` or `--max-day` is given twice, the last one counts.
- A section's first card opens as at the trail's start: there's no way that the walker came in by.
- Refused, by name: an end that's unknown or off the route, a stop outside the section, and a chosen
  alternative with no walk in it. So is a section that doesn't end after it begins, which mentions
  `--reverse`, and is reported before any stop or alternative that it would leave out.
- A stop is any named junction in the section, beds or not. The walker sleeps there on its first visit
  in the section, so a side trip from it is walked the next morning, in either direction. Otherwise a
  stop at either end adds no card, and naming a stop or an alternative twice changes nothing.
- `beds` stands alone on its line, under a `place` or a named `junction`, before or after its `side`
  lines, and may be repeated. Anywhere else it's a mistake, even under `from` or `to`.
- `--max-day` takes kilometers above 0, however many, as digits and then perhaps a point and one to
  three more. Anything else exits with 2, including ".5", "5." and "+5".
- An added night is at a junction with beds, on any visit, and reads just like a stop. A stop or an end
  that has no beds doesn't count as one when a side trip comes back to it.
- Of the plans that fit, the one with the fewest days is taken, then the one with the smallest sum of
  the squares of its days' meters, then the one with the longest first day, second day and so on.
- If none fits, the refusal names the longest stretch from one bed, stop or end to the next, in walking
  order, and the first if they tie. Its length is written as on the cards, so "800 m" below 1 km.
- No two junctions share a name, and no two alternatives do, ignoring case and spacing. On the command
  line accents can be left out too, unless they're what tells two names apart. They can be added as
  well, so "A Peña" finds "A Pena" if no other name is like it. The card prints the name it found.
- Wherever a name is typed, which includes a file's `from` and `to` lines, ’, ‘ and ' match each other
  and soft hyphens don't count, unless they're what tells two names apart. Then a name that has them as
  typed is taken before one that only has the accents as typed. If the apostrophes point to one name
  and the soft hyphens to another, neither is found. `from` and `to` still need a name's accents, and
  choose among the junctions above them in the file.
- A name is refused if it seems to have swallowed a figure, which is a number after "up", "down",
  "bearing" or "landmark" in a way's name, "side" in a junction's, or "landmark" in a landmark's.
- Names are printed as written, in both directions. Distances are never rounded.
- Only a file's first mistake is reported, at the first line that shows it.
- `check` warns of a short list of whole words, such as "left", "leftmost", "izquierdo" and "subida",
  in any name or the title.
- All warnings come in line order, are counted together, and don't change the exit code.
