# Notes

## Open questions
SPEC.md is a short brief, so these are decisions that the owner may want to change.

- **Whom does each aim reach?** Left and right reach the next lane on that side, whose drivers edge
  further out. Ahead reaches the ambulance's own lane.
- **Who was asked first, when one call reaches several drivers?** The one nearest the ambulance.
- **Can a run be lost?** No. The brief scores a run and names no way to lose, so a bad one just
  scores badly.

## Rules that must always hold
1. No two vehicles ever share a cell, and none leaves the six lanes.
2. Cars never vanish to make room, and none appears during a run.
3. A driver moves only into free space, one cell at a time.
4. When drivers want the same gap, it goes to the one who was asked first.
5. A blocked driver passes the request to the neighbor who is in the way.
6. Arriving sooner, or with a smoother ride, never scores less.
7. The hospital can always be reached, however badly the siren was used.
