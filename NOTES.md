# Notes

## Open questions
- **One break skips a station, and a later break goes back over it.** Is it still "in a gap"? It
  names exactly one place on the road, so it's accepted as that place.
- **Does a break's own station occur twice?** At a forward jump, both of its stations name the one
  place, and are accepted. At a backward jump, each of them also names a second place, so both need
  a qualifier.

## Rules that must always hold
1. A length is the real distance along the road, whatever the numbering does on the way.
2. Splitting a range or a taper, at a break or anywhere else, never changes its total.
3. A station in a gap is never accepted, and I'm shown my line and the break responsible.
4. A station that occurs twice is never guessed at. I have to say which stretch I mean.
5. No piece of road is lost or counted twice when I combine ranges.
6. Units are never mixed up, and no quantity is rounded until it's printed or I ask for it.
7. A file with a mistake in it gives me no quantities to order from.
