# Notes

## Rules that must always hold
1. The walk home, with my section's ends swapped, retraces exactly the same ground. It's as long as
   the walk out, to the meter, and every left is a right and every climb is a descent.
2. A junction where I must turn is always on my card, even if I sleep there. If I pass a way on the
   side of my next turn, at most 100 m before it on the same card, my card has a step there too.
3. If I must leave a named way where there's another way to go, my card has a line there, in either
   direction, even with `--brief`.
4. When my card says "bear", it tells my way apart from every way that's straight on or turns to the
   same side.
5. I can't choose two alternatives that replace the same ground, and any others go together, so long
   as my section has some of each.
6. My cards cover my whole section, once, in order and with no gap, by the alternatives I chose.
   Unless I name its ends, they're the trail's own. A day ends at each stop of mine, at each night
   that `--max-day` adds and at the section's end, and nowhere else.
7. With `--max-day`, no day is longer than my limit, and every night is at a bed or at a stop of mine.
   I'm refused for lack of beds only if no plan fits, and no plan that fits has fewer days than mine.
8. Every line of a short card is on the full card too, word for word and in the same order, and it has
   the same route, nights and totals.
9. No `side` is accepted on the bearing of its junction's own path.
10. Adding a comment to a line never changes a card.

## Other rules

### The cards
- A change of heading is straight on up to 20°, "bear" up to 60°, "turn" up to 120°, "turn sharp" up
  to 179°, and "turn back" at 180°.
- A junction has a fork if another way could be mistaken for the walker's. Going straight on, that's
  any way within 60° of ahead. On a turn, it's any that turns to the same side by more than 20°. A
  "bear" also counts every way within 20° of ahead, and if there is one, the card says that the ways
  are "ahead or on your right", or left. So a fork one way may be only a merge the other way.
- Where the way straight on splits in two, the card says "keep left" or "keep right". At any other
  fork, and where the walk begins, it says how many ways there are, where they lie and which to take.
- A section's first card has no way that the walker came in by, so "ahead" is along their own way.
  After a night, the turn and the fork go by the way they came in, as if they hadn't stopped.
- A junction is folded if the walker goes straight on, it has no fork, they don't sleep there, no
  chosen alternative begins or ends, and rule 2 asks for no step. There, the next turn is at the next
  junction that isn't straight on, so "keep left" isn't one, and "turn back" is one with no side. A way
  is on a side if it's more than 20° from the heading that the walker arrives on, and isn't the way
  they came by. Landmarks and folded villages are listed in their step's small print.
- A folded junction that leads onto another named way says "Continue on" it. One that leads from a
  named way onto one with no name says "Leave the N-135 and continue straight", if it has any way out
  besides the walker's and the one they came by. Only a folded junction names the way that's left. The
  lines that rule 3 keeps on a short card stay whole and set in, as in "Pass through Borda and continue
  on the track."
- Names are printed as written, in both directions. Distances are never rounded.

### The walker's choices
- Alternatives that only meet at a junction go together, but a side trip doesn't go with one that
  bypasses its junction. Side trips from one junction are walked in the file's order, and in the
  opposite order on the way home.
- A section runs from the first visit to `--from` until the last visit to `--to`, in walking order. So
  a chosen side trip at either end is walked, and is the whole section if both ends are its junction.
- A stop is any named junction in the section, beds or not. The walker sleeps there on its first visit
  in the section, so a side trip from it is walked the next morning, in either direction. Otherwise a
  stop at either end adds no card.
- Naming a stop or an alternative twice changes nothing. If `--from`, `--to` or `--max-day` is given
  twice, the last one counts.
- Refused, by name: an end that's unknown or off the route, a stop outside the section, and a chosen
  alternative with no walk in it. So is a section that doesn't end after it begins, which mentions
  `--reverse`, and is reported before any stop or alternative that it would leave out.
- `--max-day` takes kilometers above 0, however many, as digits and then perhaps a point and one to
  three more. Anything else exits with 2, including ".5", "5." and "+5".
- An added night is at a junction with beds, on any visit, and reads just like a stop. A stop or an end
  that has no beds doesn't count as one when a side trip comes back to it.
- Of the plans with the fewest days, the most even is the one with the smallest sum of the squares of
  its days' meters. A tie goes to the longest first day, then the longest second, and so on.
- If no plan fits, the stretch that's named runs from one bed, stop or end to the next, in walking
  order, and is the first if they tie. Its length is written as on the cards, so "800 m" below 1 km.

### Matching names
- Case and spacing don't count, so no two junctions may differ only in those, nor two alternatives.
- A typed name may add accents or leave them out, mix up ’, ‘ and ', and ignore soft hyphens, unless
  that's what tells two names apart. Then a name that has the apostrophes and soft hyphens as typed is
  taken before one that only has the accents as typed. If the apostrophes point to one name and the
  soft hyphens to another, neither is found. The card prints the name that was found.
- A file's `from` and `to` lines are matched in the same way, among the junctions above them, except
  that they need a name's accents.

### Mistakes and warnings
- Only a file's first mistake is reported, at the first line that shows it. For a `side` on its path's
  onward bearing, that's the `walk` line which gives the bearing, unless the `side` is under `from`.
  The message has the bearing as a number below 360, so `side 360` is "bearing 0".
- A `side` under `to` is a mistake. On the main path's bearing, it gets the message that it would under
  `from`. On any other, the message is that only another alternative can follow `to`.
- Ways that leave a junction on the same bearing count as one. So an alternative that leaves or
  rejoins on the main path's own bearing is refused: it should end where the two really part.
- `beds` may be repeated. It's a mistake under `from` or `to`, as it is under anything but a `place` or
  a named `junction`.
- A name is refused if it seems to have swallowed a figure, which is a number after "up", "down",
  "bearing" or "landmark" in a way's name, "side" in a junction's, or "landmark" in a landmark's.
- `check` warns of a short list of whole words, such as "left", "leftmost", "izquierdo" and "subida",
  in any name or the title.
- `check` warns once at each `from` or `to` line whose junction and bearing an earlier alternative has
  too, and names the first such one. At a `to`, the bearing is the one you'd set off on to walk it
  backward. A side trip doesn't share with itself. The junction is spelled as on its own line.
- All warnings come in line order, are counted together, and don't change the exit code.
