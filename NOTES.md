# Notes

## Rules that must always hold
1. A length is the real distance along the road, whatever the numbering does on the way.
2. Nothing is lost or counted twice. However I split, cut, join or schedule ranges, tapers or layers,
   at a break or anywhere else, the parts add up to exactly the whole before rounding, and no
   material is counted under another.
3. A station in a gap is never accepted, and I'm shown my line and the break responsible.
4. A station that occurs twice is never guessed at. I have to say which stretch I mean, by a
   qualifier or, for a range's end, by a start that leaves only one of its places to come to. Both
   ways give exactly the same quantities and stations. An end is never taken to be the nearer of two
   places.
5. Units are never mixed up, and one that could mean two sizes on my kind of road never gives me a
   quantity.
6. No quantity is rounded until it's printed or I ask for it. Only a station that I move, or where a
   schedule cuts the road, is, to a millionth of a foot or meter.
7. A file with a mistake in it gives me no quantities to order from. Each slip that README.md lists
   is such a mistake, wherever in the line it is.
8. I can use `material`, `depth`, `of`, `every`, `volume` and `weight` as names.

## Other rules
- The road and its breaks apply to the whole file, wherever they stand in it.
- A break has to jump, and every stretch between breaks has to have some length.
- All of a file's stations have as many digits after the plus as the road's first.
- A station may be negative, as in `-0+50`. It has at most 6 decimals, and stations and the road's
  length are at most a billion feet or meters.
- A station that one break skips, but that another stretch has, isn't in a gap. It's treated like
  any other station that exists, with no warning.
- Both stations of a backward break occur twice, since each names a second place. Those of a forward
  break name the one place.
- A range's start counts among the places that its end could mean, under either of a break's two
  numbers. So with `break mill: 30+00 back = 28+00 ahead`, `29+00 before mill to 29+00` and
  `28+00 after mill to 30+00` are refused: each could be empty or 200 ft long.
- When a range's end could still mean two places, the message lists every place that its qualifiers
  allow, even one behind the start. An end that names no place at all is refused for that, and not
  for running backward.
- A station takes at most one `after` and one `before`.
- A move that ends halfway between two millionths goes the longer way.
- A range can't run backward. It may be empty, and then has no `start` or `end`.
- A width or a depth can't be negative. Other quantities can, so that they can be deducted.
- The step of `round_up` has to be more than zero. A negative quantity is rounded up toward zero.
- What could be read two ways is refused: `1/2 in`, `a except b + c`, `RANGE - RANGE`, and a comma
  between a whole number and a digit, as in `1,200` or `round_up(7,5)`.
- The dash of feet and inches is a mistake in the line's syntax, and a tab beside it counts as a
  space. It's refused only from a number in plain `ft` to one in plain `in`, with nothing else
  between. So `18 in-1 ft`, `(12 ft)-6 in` and `12 ft-6 in/ft * 2 ft` subtract.
- Subtracting a strip is a mistake in the line's value. Arithmetic on a strip gives a plain area, so
  `lane - ramp / 2` and `lane + -ramp` deduct it wherever the ramp lies.
- A cut after a bare sum is a mistake in the line's syntax, even if both readings give one quantity.
- A `#` for pounds is a mistake in the line's syntax. Any number counts, even that of `places 0#`.
- `area * n/4 in` divides by 4 in. The row's unit shows that it isn't a volume.
- A road in feet refuses `t`, and one in meters refuses `ton` and `gal`: alone, anywhere in a
  divided unit, or after `as`. Each is a mistake in the line's value, whose message says what to
  write. Either road accepts `tonne`, `uston` and `usgal`, which is exactly 231 in3.
- A taper is refused if its range is the result of a `within` or `except` that isn't in parentheses
  or named. That holds whatever the cut removes, even nothing, and where the two widths are equal or
  come from a name. It's a mistake in the line's value. The message gives both ways out, or if the
  cut leaves a broken range, the one that works. A constant width may follow any cut.
- Each `material` line makes a new material, even `material top: surface`. Arithmetic on a material,
  even `surface * 1`, gives a plain density, which can't follow `of`. A row shows the name from the
  `material` line, and not one that `let` gave it.
- The `of` has to come straight after its depth, with no `)` or cut between. A depth without one is
  a mistake in the line's syntax.
- Two depths are a taper even if they're equal or come from a name. The taper runs between the ends
  of the road that its strip covers when it's laid, after any cuts. A strip that covers no road
  isn't broken. A constant depth may go on any strip.
- A material that's been cut away entirely has no row. One of zero width or depth has a row.
- A depth, and a schedule's LENGTH, can't be a range. Write `length(RANGE)`.
- A schedule's multiples are each rounded from the exact LENGTH, so no error builds up. Two that land
  on the same millionth make one cut. The limit of 10,000 uses the exact LENGTH too.
- A schedule's LENGTH and unit are checked even if its value covers no road. Its one row of zero is
  then a length for a range, an area for a strip, and a weight or a volume for layers.
- A value with no usual unit, such as an area times a density, is printed only with `as`.
- A place at a break prints as its ahead station, even if it came from `end(RANGE)`. Only after the
  `to` of a printed range is it the back station. A printed station has the qualifiers that it needs
  to be pasted back.
- A row with no label is labeled by its expression. A tab in a label prints as a space.
- Mistakes are reported in three rounds, and a round runs only if those before it found none: each
  line's syntax, then the first mistake in the road and its breaks, then each line's value.
- A line is worked out from left to right, as far as its first mistake or faulty name. A faulty name
  isn't reported again, so a mistake to the right of one shows once that name is mended.
- `after`, `as`, `before`, `except`, `places`, `to` and `within` can't be names. A unit, such as
  `usgal`, can't be a value's name, but can be a break's. Case matters in a name.
- An expression nests at most 200 deep, and `places` is from 0 to 12.
- The file has to be UTF-8. Its lines end with LF, CR LF or CR. A comment is refused if it holds a
  character that only some programs end a line at: VT, FF, U+0085, U+2028 or U+2029.
