# bothways

Describe a branching trail once, and print turn-by-turn daily cards for any variant of it, walked
in either direction.

    stet release -o out/bothways

    out/bothways list examples/navarra.trail
    out/bothways cards examples/navarra.trail --via "Arga riverside" --stop Zubiri
    out/bothways cards examples/navarra.trail --via "Erro road" --stop Larrasoaña --reverse
    out/bothways check examples/navarra.trail

- `list` shows the places and the alternatives, and which of those can't be chosen together.
- `cards` prints a card for each day. Repeat `--via` and `--stop` as often as you like, in any order.
- `check` looks for mistakes, and warns of names like "the left-hand gate" that only hold one way.

The exit code is 1 for a mistake in the trail or a choice that's refused, 2 for a wrong command line
or an unreadable file, and 3 if output was lost. The sample's bearings are made up: don't walk by it.

## Describing a trail

    trail Over the hill
    place Aldea
      walk 600 m, bearing 0 to 10, up 40 m, on the lane
        landmark 100 m, left, a well
    junction
      side 280
      walk 400 m, bearing 20, up 10 m, on the lane
    junction the cross
      walk 1500 m, bearing 110 to 80, down 120 m, on the track
    place Castro

    alternative By the river
    from Aldea
      walk 1300 m, bearing 70 to 340, up 55 m, down 5 m
    to the cross

With `cards` and `--reverse`, that prints:

    Over the hill

    Castro to Aldea
    2.5 km, up 120 m, down 50 m

         km
      0.000  Leave Castro heading west (260°) on the track.
             Walk 1.5 km, up 120 m.
      1.500  At the cross, turn left onto the lane.
             Of the 2 ways on your left, take the rightmost.
             Walk 1 km, down 50 m.
      2.400    Pass a well on your right.
      2.500  Arrive at Aldea.

The file is UTF-8. Indentation doesn't matter, and a line that begins with `#` is a comment. The main
path comes first. It begins and ends at a place, and has one walk between each two junctions.

| Line | Meaning |
|-|-|
| `trail TITLE` | Begins the file. |
| `place NAME` | A junction that's always named on the cards, such as a village. |
| `junction [NAME]` | One that's only mentioned if there's something to do. With a name, it can be a stop or an alternative's end. |
| `side BEARING` | Another way out of the junction above, which could lead a walker astray. Alternatives count by themselves. |
| `walk N m, bearing A [to B][, up N m][, down N m][, on WAY]` | The leg to the next junction. A is your heading as you set off, and B as you arrive, in degrees clockwise from north. Write whole meters, with no separators. |
| `landmark N m, left\|right\|here, NAME` | Something N m along the walk above. `here` is on the path itself, as a bridge is. |
| `alternative NAME`, `from JUNCTION`, …, `to JUNCTION` | Walks and junctions that replace the main path between two of its junctions. Describe it from either end. If both ends are the same, it's a side trip. |

## What's proved, and what's only tested

Proved of the route and its steps, before they're put into words:
- Reversing a route keeps its length to the meter, swaps climb with descent, mirrors every turn, and
  puts each landmark at the same spot on the other side.
- A turn to the right is clockwise, and one to the left is counterclockwise.
- A junction where the heading changes by more than 20° is never folded away.
- Splicing is refused exactly when two of the alternatives overlap. Otherwise the route runs from end
  to end with no gap, by those alternatives and what they leave of the main path.
- The days cover the route once and in order. One ends on first reaching each stop, and nowhere else.
- If another of a junction's known ways would get the same turn as yours, that's found to be a fork,
  and a fork is never folded away.

Only tested: reading the file, finding names and each junction's ways, passing each stage's result
to the next, how sharp a turn is called, which branch of a fork is named, `list`, `check`, and
all printed words and figures. The printed cards are compared with a plain model on generated
trails, both ways. That the paths which were read join up is checked on every run.
