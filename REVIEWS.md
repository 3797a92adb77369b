# Reviews

## 2027-01-06, at f00bacb
No bug was found.

**Tried, on the built program:**
- The 23 given cases and both examples.
- About 80 lines by hand: ends read onward at and across breaks, stations in gaps, stations that
  occur three times, negative stations, odd numbers and labels, rounding ties and the deepest nesting.
- 20,000 generated files against a new model in exact fractions. They mix short and full ends,
  overlapping breaks, cuts, tapered widths and depths, and schedules, in feet and in meters. All
  15,023 reports matched to 6 places, with their stations, and the other 4,977 were rightly refused.
  A copy of each with its tokens damaged gave no panic.
- An empty file, a folder, a link, UTF-16, a byte order mark with CR LF, the same file twice, a report
  piped back in, and a full or closed output.
- Size: a schedule of 10,000 pieces around 10,000 holes took 1 s. Totaling 4,000 cut wedges, of
  random lengths, took 5 s.

**For the owner to decide.** Each of these agrees with README.md or NOTES.md, but could hurt. The
first two have `break mill: 30+00 back = 28+00 ahead`.
1. A patch that lies wholly before a backward break still needs both qualifiers.
   `28+50 before mill to 29+50` is refused, since it could be 100 ft or 300 ft. So are
   `27+00 to 29+00` and `29+00 before mill to 29+00`. The ticket's "the place that I come to by
   driving on" can be read as the first such place, while SPEC.md forbids a guess. This is the open
   question in NOTES.md.
2. Ends that are typed the wrong way round can now give a quantity. `29+50 before mill to 29+00` is
   150 ft across the break, as the ticket asks, even if the 50 ft before the break was meant. A
   range's row shows its stations, but a strip's row, or a total, doesn't.
3. A station in a gap is accepted with no warning if another stretch has its number. With breaks
   `12+00 back = 15+00 ahead` and then `30+00 back = 13+00 ahead`, `10+00 to 14+00` is 1,800 ft.
4. Adding the same strip or layer twice doubles it with no warning, though that's refused for a
   range. If `top` is 14.5 tons, `top + top` prints 29 tons over the same stations.
5. Feet and inches, as plans write them, are a subtraction: `width 12 ft-6 in` is 11.5 ft wide, and
   not 12.5 ft.
6. A schedule's rows are each rounded, so ordering from them can fall short. With 145 lb/ft3,
   `10+00 to 10+10 width 12 ft depth 2 in of surface every 1 ft places 0` prints ten rows of 0 tons,
   for a whole of 1.45.
