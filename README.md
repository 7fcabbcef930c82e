# bothways

Describe a branching trail once, and print turn-by-turn daily cards for any variant of it, walked
in either direction.

    stet release -o out/bothways

    out/bothways list examples/navarra.trail
    out/bothways cards examples/navarra.trail --via "Arga riverside" --stop Zubiri
    out/bothways cards examples/navarra.trail --via "Erro road" --stop Larrasoaña --reverse
    out/bothways cards examples/navarra.trail --from Espinal --to Pamplona --max-day 22.5
    out/bothways cards examples/navarra.trail --max-day 25 --brief
    out/bothways check examples/navarra.trail

- `list` shows the places and which have beds, and the alternatives and which can't be chosen together.
- `cards` prints a card for each day. Repeat `--via` and `--stop` as often as you like, in any order.
  `--from` and `--to` keep to one section. `--from` is where you set out, with `--reverse` too.
  A name needn't have the file's case, accents, kind of apostrophe or soft hyphens, unless the last
  three are what tells two names apart.
  `--max-day` adds nights at beds, so that no day is over that many kilometers. It takes the fewest
  days, and makes them as even as it can. If no plan fits, it names the longest stretch with no beds.
  `--brief` prints short cards for a pocket, without each step's "Walk …" line and the small print
  under it. A line of small print stays only where you must leave a named way, and there's another
  way to go.
- `check` looks for mistakes, and warns of names like "the left-hand gate" that only hold one way. It
  also warns of two alternatives that leave a junction on the same bearing.

Junctions where you go straight on are mostly left off the cards. But one that has a way on the side of
your next turn, at most 100 m before that turn on the same card, says "continue straight". Beyond that
limit, only the km marks tell you which way is yours.

The exit code is 1 for a mistake in the trail or a choice that's refused, 2 for a wrong command line
or an unreadable file, 3 if output was lost, and 141 if a pipe's reader, such as `head`, stopped
early. The sample's bearings and beds are made up: don't walk by it.

## Describing a trail

    trail Over the hill
    place Aldea
      walk 600 m, bearing 0 to 10, up 40 m, on the lane
        landmark 100 m, left, a well
    junction
      side 280
      walk 400 m, bearing 20, up 10 m, on the lane
    junction the cross
      walk 1500 m, bearing 110 to 80, down 120 m, on the track
    place Castro

    alternative By the river
    from Aldea
      walk 1300 m, bearing 70 to 340, up 55 m, down 5 m
    to the cross

With `cards` and `--reverse`, that prints:

    Over the hill

    Castro to Aldea
    2.5 km, up 120 m, down 50 m

         km
      0.000  Leave Castro heading west (260°) on the track.
             Walk 1.5 km, up 120 m.
      1.500  At the cross, turn left onto the lane.
             Of the 2 ways on your left, take the rightmost.
             Walk 1 km, down 50 m.
      2.400    Pass a well on your right.
      2.500  Arrive at Aldea.

The file is UTF-8, and its lines end with LF or CR LF. Indentation doesn't matter, and a line that
begins with `#` is a comment. So is the rest of any line, from a `#` that has a space or a tab before
it, and a space, a tab or the line's end after it. "marker #12" is still a name. The main path comes
first. It begins and ends at a place, and has one walk between each two junctions.

| Line | Meaning |
|-|-|
| `trail TITLE` | Begins the file. |
| `place NAME` | A junction that's always named on the cards, such as a village. |
| `junction [NAME]` | One that's only mentioned if there's something to do. With a name, it can be a stop or an alternative's end. |
| `side BEARING` | Another way out of the junction above, which could lead a walker astray. Alternatives count by themselves, chosen or not. It can't have a bearing on which the junction's own path leaves it, forward or backward. Under `from`, that's the main path. |
| `beds` | One can sleep at the place or named junction above. It goes on a line of its own, before or after the `side` lines. A place or junction whose name ends in "(beds)" or ", beds", in any case or spacing, is a mistake. |
| `walk N m, bearing A [to B][, up N m][, down N m][, on WAY]` | The leg to the next junction. A is your heading as you set off, and B as you arrive, in degrees clockwise from north. Write whole meters, with no separators. |
| `landmark N m, left\|right\|here, NAME` | Something N m along the walk above. `here` is on the path itself, as a bridge is. |
| `alternative NAME`, `from JUNCTION`, …, `to JUNCTION` | Walks and junctions that replace the main path between two of its junctions, so none can branch off another. Describe it from either end. If both ends are the same, it's a side trip. |

A walk with no `on` is on a way with no name, and not on the way before it. So repeat `on the N-135`
for each walk along that road, or the card may tell the walker to leave it.

If two alternatives share a stretch, describe it in both, and mark where they part: give each a
`junction` there, with a `side` line for the bearing that the other leaves on. Leave those junctions
unnamed, or name them differently. `check` can't tell that they're one spot, so its warning stays
even then.

## What's proved, and what's only tested

The proofs are about `cards`, for any trail and any choices. They take the trail as it was read, and
each typed name as it was matched. They cover the runs that finish, and don't rule out a crash.

Proved of the plan that the cards are made from:
- Your choices are refused exactly when one of these is so:
  - A name is unknown.
  - Two alternatives replace the same ground, or one bypasses the junction of a side trip.
  - `--from` or `--to` isn't on your route, or the section doesn't end after it begins.
  - A stop, or the whole of an alternative, is outside the section.
  - No plan fits `--max-day`.
- Otherwise the route is the main path with the chosen alternatives in place of their stretches. The
  days are that route from the first visit to `--from` until the last visit to `--to`, once and in
  order, with no gap. With neither option, they're the whole route. It's reversed exactly when you
  ask for that.
- The walk home, with the section's ends swapped, retraces the same ground. It's as long as the walk
  out to the meter, swaps climb with descent, mirrors every turn, and has each landmark at the same
  spot on the other side.
- A day ends on first reaching each stop within the section, and at the section's end. Without
  `--max-day`, it ends nowhere else. No day is empty, so a stop where you set out adds none.
- With `--max-day`, no day is longer than the limit, and each added night is at a junction with beds.
  No plan that fits has fewer days, or as many and more even ones. The more even plan is the one with
  the smaller sum of the squares of its days' meters.
- A turn to the right is clockwise, and one to the left is counterclockwise. It's called straight on,
  "bear", "turn", "turn sharp" or "turn back" by the angles in NOTES.md.
- A fork is found exactly when a way on another bearing could be mistaken for yours, and those ways
  are counted on each side of yours. Every path in the trail is among the ways, chosen or not.
  - Going straight on, or where the section begins, that's any way within 60° of ahead.
  - On a turn, it's any way that turns to the same side. On a "bear", it's also any that's straight on.
  - After a night, these go by the way you came in, as if you hadn't stopped.
- A day is divided into steps, each from one instruction to the next. A junction is folded into a step,
  with no instruction of its own, exactly when it's straight on, it has no fork, you don't sleep there,
  no chosen alternative begins or ends there, and the next rule doesn't apply.
- If you pass a way on the side of your next turn, at most 100 m before it on the same card, a step
  begins there.

Proved of the cards' text, with or without `--brief`:
- Every day's card is in it, with that day's length, climb and descent. If there are several, each
  has its own day's number, and the whole walk's totals are given too.
- Each step after a card's first has a line with its junction, its turn and its km mark, which is how
  far you've come that day.
- A turn or a fork where you slept is on the morning's card, even if the way is straight on.
- Each fork, even where the walk begins, says "keep left" or "keep right", or else how many ways
  there are, whether they're ahead, on one side or both, and which to take.
- On a full card, each landmark has a line with its km mark and its side.
- A folded junction where you must leave a named way, and that has another way to go, has a line at
  its km mark. It names the way to take, or if that has no name, the way to leave.
- The short cards are the full cards with some lines left off. The rest are word for word, in the same
  order and with the same margins. `--brief` changes no route, night or total, nor which choices are
  refused.

Checked on every run: that the paths which were read join up, that each landmark lies along its
walk, and that the alternatives are in order, end on the main path and begin with a walk of their own.

Only tested:
- That the trail is what its file says, including its `side` and `beds` lines, that a comment changes
  nothing, and which mistakes are refused, such as a `side` on its path's own bearing.
- Matching a typed name, and reading the command line, including the kilometers of `--max-day`.
- That a tie between equally even plans goes to the longest first day, and which stretch is named
  when no plan fits.
- Which lines `--brief` leaves off, apart from those that it's proved above to keep.
- The lines for setting out and arriving, and each step's "Walk …" line. If you leave a named way
  straight on where you slept, the line for setting out may be all that tells you so.
- The rest of the text: the order of a full card's lines, that it has no stray ones, how a distance is
  written, and the names of ways, alternatives and places, except where the list above has them.
- That no file or choice makes it crash.
- Printing, exit codes, the wording of refusals, `list` and `check`.

The whole output of `cards` is compared with a plain model, src/model.tests, out and home, on
generated trails that have every kind of line, with and without a section, a limit and `--brief`. The
model tries every way to place the nights. It also gives `check`'s warnings of shared stretches.
test/large.sh runs a trail of 100,000 legs, and test/beds.sh plans nights among 5,000 beds, which
takes about 0.1 s at most. That time grows with the number of beds times the number within a day's walk.
