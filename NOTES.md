# Notes

## Open questions
- **How much of a bend is a turn?** The spec doesn't say. Up to 20° counts as straight on.
- **What is uneventful?** A junction where the walker goes straight on, no other way could be
  mistaken for theirs, and no chosen alternative begins or ends. Its landmarks and villages are
  still listed, under the folded step.
- **Do alternatives that only meet at a junction overlap?** No, since they replace no common ground.
- **Can an alternative branch off another one?** Not today: each begins and ends on the main path.

## Rules that must always hold
1. On the walk home, every left is a right and every climb is a descent.
2. The walk home is exactly as long as the walk out, to the meter.
3. A junction where I must turn is always on my card, even if I sleep there.
4. I can't choose two alternatives that replace the same ground, and any others go together.
5. My route has no gaps: it runs from one end of the trail to the other, by the alternatives I chose.
6. My cards cover the whole route, once and in order, and each day ends where I chose to sleep.
