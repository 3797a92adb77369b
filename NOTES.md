# Notes

## Rules that must always hold
1. A length is the real distance along the road, whatever the numbering does on the way.
2. Nothing is lost or counted twice. However I split, cut, join or schedule ranges, tapers or layers,
   at a break or anywhere else, the parts add up to exactly the whole before rounding, and no
   material is counted under another.
3. A station in a gap is never accepted, and I'm shown my line and the break responsible.
4. A station that occurs twice is never guessed at. I have to say which stretch I mean, by a
   qualifier or, for a range's end, by a start that leaves only one of its places to come to. Both
   ways give exactly the same quantities and stations. An end is never taken to be the nearer of two
   places.
5. Units are never mixed up, and one that could mean two sizes on my kind of road never gives me a
   quantity.
6. No quantity is rounded until it's printed or I ask for it. Only a station that I move, or where a
   schedule cuts the road, is, to a millionth of a foot or meter.
7. A file with a mistake in it gives me no quantities to order from. Each slip that README.md lists
   is such a mistake, wherever in the line it is.
8. I can use `material`, `depth`, `of`, `every`, `volume` and `weight` as names.

## Other rules
- The road and its breaks apply to the whole file, wherever they stand in it.
- A line ends with LF, CR LF or CR. Case matters in a name.
- A station that one break skips, but that another stretch has, is accepted with no warning.
- A move that ends halfway between two millionths goes the longer way.
- `round_up` takes a negative quantity toward zero.
- Each `material` line makes a new material, even `material top: surface`. A row shows the name from
  the `material` line, and not one that `let` gave it.
- A depth's taper runs between the ends of the road that its strip covers when it's laid, after any
  cuts. A strip that covers no road isn't broken.
- A material that's been cut away entirely has no row.
- A schedule's multiples are each rounded from the exact LENGTH, so no error builds up. Two that land
  on the same millionth make one cut. The limit of 10,000 uses the exact LENGTH too.
- A schedule's one row of zero is a length for a range, an area for a strip, and a weight or a volume
  for layers.
- A place at a break prints as its ahead station, even if it came from `end(RANGE)`. Only after the
  `to` of a printed range is it the back station. A printed station has the qualifiers that it needs
  to be pasted back.
- A row with no label is labeled by its expression. A tab in a label prints as a space.
- Mistakes are reported in three rounds, and a round runs only if those before it found none: each
  line's syntax, then the first mistake in the road and its breaks, then each line's value.
- The slips with a comma, a fraction, a dash, a `#` or a cut beside a sum are mistakes in a line's
  syntax, as is a depth with no `of`. The other slips are mistakes in its value.
- A line is worked out from left to right, as far as its first mistake or faulty name. A faulty name
  isn't reported again, so a mistake to the right of one shows once that name is mended.
- When a range's end could still mean two places, the message lists every place that its qualifiers
  allow, even one behind the start. An end that names no place at all is reported for that, and not
  for running backward.
- The message for a unit with two sizes says what to write. The one for a taper after a cut gives
  both ways out, or if the cut leaves broken road, the one that works.
