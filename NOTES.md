# Notes

## Open questions
- **One break skips a station that another stretch, earlier or later, does have.** Is it still "in
  a gap"? It names exactly one place on the road, so it's accepted as that place, with no warning.
  The alternative is to insist on a qualifier there, in case the writer meant the skipped one.
- **Does a break's own station occur twice?** At a forward jump, both of its stations name the one
  place, and are accepted. At a backward jump, each of them also names a second place, so both need
  a qualifier.
- **Should `t` be refused on a road in feet, and `gal` on one in meters, as `ton` is in meters?**
  Both are accepted. Someone who writes `2 t/yd3` and means short tons orders 10% too much, and
  someone who means imperial gallons orders 17% too little.
- **Should a taper be refused on a range that was cut at its end?** With a hole in the middle it is.
  But `r except x width 0 ft to 12 ft` fits the whole taper into what's left of `r` if `x` is at
  one end, which gives a different area from tapering first and cutting afterward.

## Rules that must always hold
1. A length is the real distance along the road, whatever the numbering does on the way.
2. Splitting a range or a taper, at a break or anywhere else, never changes its total.
3. A station in a gap is never accepted, and I'm shown my line and the break responsible. The first
   open question has the one exception.
4. A station that occurs twice is never guessed at. I have to say which stretch I mean.
5. No piece of road is lost or counted twice when I combine ranges.
6. Units are never mixed up, and no quantity is rounded until it's printed or I ask for it. Only a
   station that I move is, to a millionth of a foot or meter.
7. A file with a mistake in it gives me no quantities to order from.

## Other rules
- The road and its breaks apply to the whole file, wherever they stand in it.
- A break has to jump, and every stretch between breaks has to have some length.
- All of a file's stations have as many digits after the plus as the road's first.
- A station may be negative, as in `-0+50`. It has at most 6 decimals, and stations and the road's
  length are at most a billion feet or meters.
- A station takes at most one `after` and one `before`.
- A move that ends halfway between two millionths goes the longer way.
- A range can't run backward. It may be empty, and then has no `start` or `end`.
- A width can't be negative. Other quantities can, so that they can be deducted.
- The step of `round_up` has to be more than zero. A negative quantity is rounded up toward zero.
- What could be read two ways is refused: `1/2 in`, `a except b + c`, `RANGE - RANGE`, `ton` on
  a road in meters, and a comma between a whole number and a digit, as in `1,200` or
  `round_up(7,5)`.
- A value with no usual unit, such as an area times a density, is printed only with `as`.
- A place at a break prints as its ahead station, even if it came from `end(RANGE)`. Only after the
  `to` of a printed range is it the back station. A printed station has the qualifiers that it needs
  to be pasted back.
- A row with no label is labeled by its expression. A tab in a label prints as a space.
- Mistakes are reported in three rounds, and a round runs only if those before it found none: each
  line's syntax, then the first mistake in the road and its breaks, then each line's value.
- A line is worked out from left to right, as far as its first mistake or faulty name. A faulty name
  isn't reported again, so a mistake to the right of one shows once that name is mended.
- `after`, `as`, `before`, `except`, `places`, `to` and `within` can't be names. Case matters in a
  name.
- An expression nests at most 200 deep, and `places` is from 0 to 12.
- The file has to be UTF-8. Its lines end with LF, CR LF or CR. A comment is refused if it holds a
  character that only some programs end a line at: VT, FF, U+0085, U+2028 or U+2029.
