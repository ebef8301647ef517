# Notes

## Open questions
- SPEC.md gives no format for the pattern or the calls. The program reads ringers' own place notation and calling positions, as README.md describes. A composition has one pattern, so spliced methods can't be written.
- Ringers accept a long touch on few bells if every row comes up equally often. SPEC.md allows no repeat, so here that isn't sound.

## Rules that must always hold
1. Every row contains each bell once.
2. No bell moves more than one place between rows.
3. A composition is declared sound exactly when it returns to the starting order with no other row repeated.
4. Every repeat links to its earlier occurrence, and a link never leads to a different row.
5. The rows are the ones that I wrote: my pattern, altered by my calls at the moments that I chose. A file with a mistake is refused, and never guessed at.
6. Zooming out never hides a repeat, and never loses my place.
