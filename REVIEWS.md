# Reviews

## 2027-01-06, at f00bacb
No bug was found.

**Tried, on the built program:**
- The 23 given cases and both examples.
- About 80 lines by hand: ends read onward at and across breaks, stations in gaps, stations that
  occur three times, negative stations, odd numbers and labels, rounding ties and the deepest nesting.
- 20,000 generated files against a new model in exact fractions. They mix short and full ends,
  overlapping breaks, cuts, tapered widths and depths, and schedules, in feet and in meters. All
  15,023 reports matched to 6 places, with their stations, and the other 4,977 were rightly refused.
  A copy of each with its tokens damaged gave no panic.
- An empty file, a folder, a link, UTF-16, a byte order mark with CR LF, the same file twice, a report
  piped back in, and a full or closed output.
- Size: a schedule of 10,000 pieces around 10,000 holes took 1 s. Totaling 4,000 cut wedges, of
  random lengths, took 5 s.

**For the owner to decide.** Each of these agrees with README.md or NOTES.md, but could hurt. The
first two have `break mill: 30+00 back = 28+00 ahead`.
1. A patch that lies wholly before a backward break still needs both qualifiers.
   `28+50 before mill to 29+50` is refused, since it could be 100 ft or 300 ft. So are
   `27+00 to 29+00` and `29+00 before mill to 29+00`. The ticket's "the place that I come to by
   driving on" can be read as the first such place, while SPEC.md forbids a guess. This is the open
   question in NOTES.md.
2. Ends that are typed the wrong way round can now give a quantity. `29+50 before mill to 29+00` is
   150 ft across the break, as the ticket asks, even if the 50 ft before the break was meant. A
   range's row shows its stations, but a strip's row, or a total, doesn't.
3. A station in a gap is accepted with no warning if another stretch has its number. With breaks
   `12+00 back = 15+00 ahead` and then `30+00 back = 13+00 ahead`, `10+00 to 14+00` is 1,800 ft.
4. Adding the same strip or layer twice doubles it with no warning, though that's refused for a
   range. If `top` is 14.5 tons, `top + top` prints 29 tons over the same stations.
5. Feet and inches, as plans write them, are a subtraction: `width 12 ft-6 in` is 11.5 ft wide, and
   not 12.5 ft.
6. A schedule's rows are each rounded, so ordering from them can fall short. With 145 lb/ft3,
   `10+00 to 10+10 width 12 ft depth 2 in of surface every 1 ft places 0` prints ten rows of 0 tons,
   for a whole of 1.45.

## 2027-01-06, a second review, at 82ff273
No bug was found. This one looked where the first didn't.

**Tried, on the built program:**
- Units: every unit, alone and divided by every other, on both kinds of road. All 10,890 conversions
  matched a separate table.
- 10,000 generated lines of arithmetic, with as few parentheses as possible, against exact fractions.
  They matched, but for 230 that were refused for a fraction with a unit, as NOTES.md says.
- 2,000 roads with overlapping breaks, named `ft`, `width`, `back` and the like. Every printed station
  and schedule row, and every spelling that a message offered for a repeated station, pasted back to
  the right place. Each message cited the right line and breaks.
- Rules 10 and 12 of NOTES.md, against builds of 64e3c91 and 6ee4ac1, on 10,000 files that use `depth`,
  `of`, `every` and the like as names. The 4,173 that those accepted print the same report today.
- About 140 lines by hand: an estimator's shorthand, operators that meet, pasted quotes and dashes,
  and control characters in labels. 10,000 copies of the examples with stray characters gave no
  panic, nor did the examples cut short at every byte.
- Odd file names, a slow pipe, a closed input, and a closed or full standard error.
- Size: 10,000 cross sections, scheduled or with 1,000 holes, took 1 s, and 10,000 materials took 3 s.
  A sum of 10,000 unlike quotients took 8 s. A running total of 10,000 patches, with a `let` for each,
  took 1 s but 1.2 GB, where 2,000 took 45 MB.

**For the owner to decide.** Each of these agrees with README.md or NOTES.md, but could hurt, and
gives no warning. They have `road 10+00 to 50+00 in ft` and `let lane = 10+00 to 20+00 width 12 ft`.
1. A backward break that's entered twice, under two names, counts twice. With
   `30+00 back = 28+00 ahead` as both `mill` and `mill2`, `10+00 to 50+00` is 4,400 ft and not 4,200.
   A forward break that's entered twice is refused.
2. Subtracting a strip deducts all of its area, even where it lies beyond the first.
   `lane - (15+00 to 25+00 width 12 ft)` is 0, while `lane except 15+00 to 25+00` is 6,000 ft2.
   `RANGE - RANGE` is refused as having two readings, but this isn't.
3. A cut after a sum cuts all of it. With `ramp` as `15+00 to 16+00 width 12 ft` and `bridge` as
   `15+00 to 16+00`, `lane + ramp except bridge` is 10,800 ft2, and `lane + (ramp except bridge)` is
   12,000 ft2. The mirror image, `a except b + c`, is refused.
4. A percentage that's added to a count is added as a plain number. `145 ton / 20 ton + 10%` is 7.35
   loads, and not 7.975. Added to a weight, it's refused.
5. Converting by hand converts twice, and the row still has the expected unit.
   `lane * 2 in * 145 lb/ft3 / 2000` prints 0.07 ton for 145, and `lane / 9` prints 148.15 yd2 for
   1,333.33.
6. Three slips give a row whose unit or sign is the only clue:
   - `#` for pounds begins a comment, so `print "Asphalt" lane * 110#/yd2` prints 146,666.67 yd2.
   - A range with a dash is a subtraction, so `10+00-20+00` is -1,000 ft.
   - As NOTES.md says, `lane * n/4 in` divides by 4 in. With `n` as 3, it prints 108,000 ft for what
     was meant as 27.78 yd3.
