# bothways

bothways prints walking directions for a branching pilgrim trail. It's for the volunteers who keep a
guide for pilgrims in northern Spain, who would otherwise write separate directions for every detour
and for the walk home. A volunteer describes each path once, in a text file. From that file, the program
prints a turn-by-turn card for each day of a walk, by any of the alternatives and in either direction.

## A first card

The file examples/hill.trail describes a short trail that has one alternative.

    trail Over the hill
    place Aldea
      walk 600 m, bearing 0 to 10, up 40 m, on the lane
        landmark 100 m, left, a well
    junction
      side 280
      walk 400 m, bearing 20, up 10 m, on the lane
    junction the cross
      walk 1500 m, bearing 110 to 80, down 120 m, on the track
    place Castro

    alternative By the river
    from Aldea
      walk 1300 m, bearing 70 to 340, up 55 m, down 5 m
    to the cross

From this folder, build the program, and then ask it for the walk home.

    stet release -o out/bothways
    out/bothways cards examples/hill.trail --reverse

It prints this card.

    Over the hill

    Castro to Aldea
    2.5 km, up 120 m, down 50 m

         km
      0.000  Leave Castro heading west (260°) on the track.
             Walk 1.5 km, up 120 m.
      1.500  At the cross, turn left onto the lane.
             Of the 2 ways on your left, take the rightmost.
             Walk 1 km, down 50 m.
      2.400    Pass a well on your right.
      2.500  Arrive at Aldea.

Junctions where you go straight on are mostly left off the cards. But one that has a way on the side of
your next turn, at most 100 m before that turn on the same card, says "continue straight". Beyond that
limit, only the km marks tell you which way is yours.

## The commands

These examples use a longer trail. Its bearings and beds are made up, so don't walk by it.

    out/bothways list examples/navarra.trail
    out/bothways cards examples/navarra.trail --via "Arga riverside" --stop Zubiri
    out/bothways cards examples/navarra.trail --via "Erro road" --stop Larrasoaña --reverse
    out/bothways cards examples/navarra.trail --from Espinal --to Pamplona --max-day 22.5
    out/bothways cards examples/navarra.trail --max-day 25 --brief
    out/bothways check examples/navarra.trail

`list` shows the places and which have beds, and the alternatives and which can't be chosen together.

`cards` prints a card for each day. It takes these options, in any order.

- `--via` takes an alternative, and `--stop` spends a night at a place. Repeat either as often as you like.
- `--reverse` walks from the trail's end to its start.
- `--from` and `--to` keep to one section. `--from` is where you set out, with `--reverse` too.
- `--max-day` adds nights at beds, so that no day is over that many kilometers. It takes the fewest
  days, and makes them as even as it can. If no plan fits, it names the longest stretch with no beds.
- `--brief` prints short cards for a pocket, without each step's "Walk …" line and the small print
  under it. A line of small print stays only where you must leave a named way, and there's another
  way to go.

A name that you type needn't have the file's case, accents, kind of apostrophe or soft hyphens, unless
the last three are what tells two names apart.

`check` looks for mistakes, and warns of names like "the left-hand gate" that only hold one way. It
also warns of two alternatives that leave a junction on the same bearing.

The exit code is 1 for a mistake in the trail or a choice that's refused, 2 for a wrong command line
or an unreadable file, 3 if output was lost, and 141 if a pipe's reader, such as `head`, stopped early.

## Describing a trail

The main path comes first in the file, and then the alternatives. The main path begins and ends at a
place, and every path has one walk between each two junctions.

| Line | Meaning |
|-|-|
| `trail TITLE` | Begins the file. |
| `place NAME` | A junction that's always named on the cards, such as a village. |
| `junction [NAME]` | One that's only mentioned if there's something to do. With a name, it can be a stop or an alternative's end. |
| `side BEARING` | Another way out of the junction above, which could lead a walker astray. Alternatives count by themselves, chosen or not. It can't have a bearing on which the junction's own path leaves it, forward or backward. Under `from`, that's the main path. |
| `beds` | One can sleep at the place or named junction above. It goes on a line of its own, before or after the `side` lines. A place or junction whose name ends in "(beds)" or ", beds", in any case or spacing, is a mistake. |
| `walk N m, bearing A [to B][, up N m][, down N m][, on WAY]` | The leg to the next junction. A is your heading as you set off, and B as you arrive, in degrees clockwise from north. Write whole meters, with no separators. |
| `landmark N m, left\|right\|here, NAME` | Something N m along the walk above. `here` is on the path itself, as a bridge is. |
| `alternative NAME`, `from JUNCTION`, …, `to JUNCTION` | Walks and junctions that replace the main path between two of its junctions, so none can branch off another. Describe it from either end. If both ends are the same, it's a side trip. |

The file is UTF-8, and its lines end with LF or CR LF. Indentation doesn't matter, and a line that
begins with `#` is a comment. So is the rest of any line, from a `#` that has a space or a tab before
it, and a space, a tab or the line's end after it. "marker #12" is still a name.

### What to watch for

`check` won't put these right for you.

- **Name the way on every walk along it.** A walk with no `on` is on a way with no name. So repeat
  `on the N-135` for each walk along that road, or the card may tell the walker to leave it.
- **Spell a way's name exactly alike on each walk.** "Calle Peña" and "calle Peña" are two ways, so the
  card would send the walker from one onto the other.
- **Describe a side trip both out and back.** The program doesn't add the walk back, and accepts a side
  trip that lacks it.
- **Give one path the same bearing each time that you describe it.** Bearings that differ by even 1°
  count as two ways, so the card may show a fork where there's none.
- **Mark where two alternatives part.** If they share a stretch, describe it in both. Give each a
  `junction` where they part, with a `side` line for the bearing that the other leaves on. Leave those
  junctions unnamed, or name them differently. `check` can't tell that they're one spot, so its warning
  stays even then.
- **Give a village on a shared stretch its own name on each alternative,** such as "Molino" and "Molino,
  by the weir". No two junctions can share a name, and without one the village can't be a stop or have
  beds on that alternative.

## What's proved, and what's only tested

The proofs are about `cards`, for any trail and any choices. They take the trail as it was read, and
each typed name as it was matched. They cover the runs that finish, and don't rule out a crash.
NOTES.md gives the exact rules for turns, forks and folding.

### Proved of the plan

- **Your choices** are refused only if a name is unknown, two alternatives clash, a choice is off your
  route or outside your section, the section doesn't end after it begins, or no plan fits `--max-day`.
  In those cases they're always refused.
- **The days** cover your section by your alternatives, once, in order and with no gap.
- **The walk home** retraces the walk out. It's as long to the meter, and swaps climb with descent and
  left with right, for landmarks as well as turns.
- **The nights** are at your stops, and at beds that `--max-day` adds. With that option, no day is over
  the limit, and no plan that fits has fewer days, or as many and more even ones.
- **Turns and forks** follow from the bearings of the ways at each junction, which include every path
  in the trail, chosen or not.
- **Folding** never hides a turn, a fork, an end of your alternative or a way on the side of your next
  turn that's at most 100 m before it on the same card.

### Proved of the printed cards

- Each day has a card with its length, climb and descent. If there are several, each has its number,
  and the whole walk's totals are given too.
- Each turn and fork is on its card, with which way to take. It's at its km mark, or at the top of the
  card if your day begins there.
- A folded junction where you must leave a named way, and that has another way to go, has a line at its
  km mark.
- On a full card, each landmark has a line with its km mark and its side.
- A short card is the full card with some lines left off, and keeps all of the above but the landmarks.

### Checked on every run

The program checks that the paths which it read join up, that each landmark lies along its walk, and
that the alternatives are in order, end on the main path and begin with a walk of their own.

### Only tested

- Reading the file is only tested, including its `side` and `beds` lines, its comments and which
  mistakes are refused. So are reading the command line and matching a typed name.
- The rest of a card's text is only tested. That includes the lines for setting out and arriving, the
  "Walk …" lines, most names, how a distance is written, the order of the lines, that there are no stray
  ones, and what `--brief` leaves off. If you leave a named way straight on where you slept, the line for
  setting out may be all that tells you so.
- So are `list`, `check`, printing, the exit codes, the wording of refusals, which of two equally even
  plans is taken, which stretch is named when none fits, and that no file or choice makes it crash.

## Finding your way in the code

A file is read by src/statements.stet and src/reader.stet. src/itinerary.stet then plans the walk, and
src/cards.stet puts it into words. `list` is in src/overview.stet, and `check` in src/warnings.stet. Run
`stet test` as you work, and `stet prove` before you finish.

The tests of each subject are in a file that's named for it, such as src/forks.tests. src/cards.tests
compares the whole output of `cards` with a plain model, src/model.tests, on generated trails.
test/large.sh runs a trail of 100,000 legs, and test/beds.sh plans nights among 5,000 beds, which takes
about 0.1 s. That time grows with the number of beds times the number within a day's walk.
