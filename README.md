# chainage

chainage is a calculator for road estimators. You write down where the paving goes and how wide and
deep it is, and it prints the lengths, areas, volumes and weights to order from.

Places on a road are given as *stations*. A station is a distance that's marked along the
centerline, with a plus before its last two digits, so `12+50` is the 1,250 ft mark. Metric roads
usually put the plus before the last three, as in `1+250`.

After a redesign, the numbering can jump, at a point that's called a *chainage break*. A forward
jump skips some stations, and a backward jump makes some occur twice, so subtracting one station's
number from another's no longer gives the distance between them. chainage always measures the real
distance, and it refuses a station that doesn't exist or could mean two places.

## Running it
Build the program, and give it a file, or `-` for standard input:

    stet build -o chainage
    ./chainage examples/route9.road

That file declares a road and its two breaks, names some values, and prints them:

    # Route 9 resurfacing
    road 10+00 to 50+00 in ft
    break creek: 12+00 back = 15+00 ahead   # skips 300 ft of stations
    break mill:  30+00 back = 28+00 ahead   # 28+00 to 30+00 occur twice

    let bridge   = 20+00 to 21+50
    let mainline = 10+00 to 50+00 except bridge
    let lanes    = mainline width 2 * 12 ft
    let flare    = 27+00 to 29+00 after mill width 0 ft to 12 ft
    let paved    = lanes + flare
    let asphalt  = paved * 2 in * 145 lb/ft3

    print "Mainline" mainline
    print "Flare" flare as ft2
    print "Flare before mill" flare within 27+00 to 30+00 before mill as ft2
    print "Paved area" paved
    print "Volume" paved * 2 in
    print "Asphalt" asphalt
    print "Order, with 5% waste" round_up(asphalt * 105%, 5 ton) places 0

The command prints this report:

    Mainline               3,750.00  ft   10+00 to 20+00, 21+50 to 50+00
    Flare                  2,400.00  ft2
    Flare before mill      1,350.00  ft2
    Paved area            10,266.67  yd2
    Volume                   570.37  yd3
    Asphalt                1,116.50  ton
    Order, with 5% waste      1,175  ton

If a file has mistakes, the program shows those and prints no quantities. Change the flare's `27+00`
on line 9 to `13+50`, and the same command gives:

    examples/route9.road:9:16: error: station 13+50 doesn't exist: it falls in the gap of break creek
        9 | let flare    = 13+50 to 29+00 after mill width 0 ft to 12 ft
          |                ^^^^^
    examples/route9.road:3:1: note: break creek jumps forward from 12+00 to 15+00
        3 | break creek: 12+00 back = 15+00 ahead   # skips 300 ft of stations
          | ^^^^^^^^^^^^^^^^^^^^^^^^^^^^^^^^^^^^^

The exit code is 0 for a report, 1 for mistakes, 2 if the file or the command line can't be read,
and 3 if the report can't be written. A closed pipe, as with `| head`, ends it quietly with 141.

## Layers and schedules
Name each material once, lay it in layers, and print them whole or a day's stations at a time. This
is examples/overlay.road:

    # Route 9 overlay
    road 10+00 to 50+00 in ft
    break creek: 12+00 back = 15+00 ahead
    break mill:  30+00 back = 28+00 ahead

    material surface: 145 lb/ft3
    material binder:  110 lb/yd2/in

    let lanes = 10+00 to 50+00 except 20+00 to 21+50 width 24 ft
    let wedge = 10+00 to 19+00 width 0 ft to 12 ft depth 0 in to 4 in of binder
    let job   = (lanes depth 3 in of binder) + (lanes depth 2 in of surface) + wedge

    print "Job" job
    print "Wedge" wedge as ft3
    print "Daily" job every 1500 ft
    print "Surface order" round_up(weight(job of surface) * 105%, 5 ton) places 0

`./chainage examples/overlay.road` prints:

    Job: surface    1,087.50  ton  10+00 to 20+00, 21+50 to 50+00
    Job: binder     1,708.67  ton  10+00 to 20+00, 21+50 to 50+00
    Wedge: binder     800.00  ft3  10+00 to 19+00
    Daily: surface    391.50  ton  10+00 to 20+00, 21+50 to 28+00 before mill
    Daily: surface    435.00  ton  28+00 before mill to 41+00
    Daily: surface    261.00  ton  41+00 to 50+00
    Daily: binder     652.67  ton  10+00 to 20+00, 21+50 to 28+00 before mill
    Daily: binder     660.00  ton  28+00 before mill to 41+00
    Daily: binder     396.00  ton  41+00 to 50+00
    Surface order      1,145  ton

## The language
Each statement is one line, and `#` begins a comment. This section says what you can write, and
[What's refused](#whats-refused) says what you can't.

| Statement | Meaning |
|-|-|
| `road FIRST to LAST in ft` | Declares the road's ends, and its unit, which is `ft` or `m`. |
| `break NAME: BACK back = AHEAD ahead` | The numbering reaches BACK and carries on from AHEAD. List breaks in the order that they're driven. |
| `let NAME = VALUE` | Names a value for the lines below. |
| `material NAME: DENSITY` | Names a material, by `let`'s rules. It stands for its density in arithmetic or a print. Two of equal density are still different materials. |
| `print "LABEL" VALUE as UNIT places N` | Prints a row. The label, the unit and the places are each optional. |
| `print "LABEL" VALUE every LENGTH as UNIT places N` | Prints a schedule of a range, a strip or layers. |

**Stations** are written `12+50.25`, or `1+250.5` where the plus marks thousands, with no spaces.
One may be negative, as in `-0+50`. A plus between a whole number and a digit makes a station, so
put spaces around one that adds. Other numbers are written `1200` or `2.5`.

**Qualifiers** choose among stations that occur more than once, by saying which *stretch* of road
between breaks is meant: `29+00 before mill`, `29+00 after mill`, or
`29+00 after mill before quarry`.

**A range's end is read onward from its start.** In `A to B`, only the places numbered B that are at
or past A count, so B needs a qualifier only if there are still two of those. With
`break mill: 30+00 back = 28+00 ahead`:

| Range | Length |
|-|-|
| `28+50 after mill to 29+50` | 100 ft |
| `29+50 before mill to 29+00` | 150 ft, across the break |
| `29+00 after mill to 29+00` | 0 ft, since A's own place counts |

A may be any station, even a named or moved one, and B may still have qualifiers. B has to be
written out, and stand alone after the `to`. One that's in parentheses, moved or named is read like
any other station. Printed stations keep all their qualifiers.

**Values** are quantities, stations, ranges, strips and layers. A range is a part of the road, a
strip is a range with a width, and a layer is a strip with a depth and a material. A *cut* is a
`within` or an `except`.

| Value | Meaning |
|-|-|
| `20+00 - 10+00` | The real distance from one station to another |
| `11+00 + 150 ft`, `16+00 - 150 ft` | The station that far along the road |
| `10+00 to 20+00` | A range. In `*` and `/` it stands for its length. |
| `RANGE + RANGE` | Both ranges |
| `RANGE width 12 ft` | A strip. In arithmetic it stands for its area. |
| `RANGE width 0 ft to 12 ft` | A strip that tapers evenly along an unbroken range |
| `STRIP + STRIP` | Both strips. They may lie side by side, so their areas are simply added. |
| `STRIP depth 2 in of surface` | A layer of a material |
| `STRIP depth 0 in to 4 in of surface` | A layer whose depth tapers evenly along an unbroken strip |
| `LAYERS + LAYERS` | All of those layers, which may be stacked or side by side |
| `LAYERS of surface` | Only that material, which may be nothing |
| `X within RANGE`, `X except RANGE` | The part of a range, a strip or layers that's inside, or outside, a range. A taper keeps its shape. |
| `volume(LAYERS)`, `weight(LAYERS)` | The total of all their materials |
| `length(RANGE)`, `area(STRIP)`, `start(RANGE)`, `end(RANGE)` | What their names say |
| `round_up(X, 5 ton)` | The least multiple of 5 tons that covers X |

Multiply an area by a thickness for a volume, and that by a density for a weight. Operators bind
from tightest to loosest as `* /`, then `+ -`, then `to`, then `width depth of within except`, and
equals go from left to right. So put a range, a strip or a layer in parentheses, or name it, before
you add or multiply it: `width 6 ft to 12 ft * 2` doubles only the 12 ft.

**A taper** runs from the start of its range to the end. You can taper first and cut afterward, or
taper what a cut leaves, if you put that in parentheses or name it. With no break on the way:

| Value | Area |
|-|-|
| `10+00 to 20+00 width 0 ft to 12 ft except 18+00 to 22+00` | 3,840 ft2: the 1,000 ft taper, less its end |
| `(10+00 to 20+00 except 18+00 to 22+00) width 0 ft to 12 ft` | 4,800 ft2: the whole taper, in the 800 ft that's left |

**A depth tapers along the road, not across it.** It changes evenly with real distance from the
strip's first point to its last, even across joined strips, and at any one station it's the same
from edge to edge. The volume is exact where the width tapers too.

**Printing layers** gives a row for each material in them, in the order of the `material` lines. It
shows the weight, or with `as` any unit of weight or volume, and the stations that the material
covers. A zero width or depth still covers road.

**A schedule** cuts the road at each multiple of LENGTH, in real distance from the first point that
the whole value covers. Breaks and holes don't restart the count, and the last piece may be shorter.
Each piece gives the rows that printing that part would, with its stations, or none if the value
doesn't cover it. Rows go by material, and then along the road. Each is rounded by itself, so the
printed rows may not add up to the printed whole. Layers or a schedule that cover no road print one
row of zero.

**Units** are `in ft yd mi mm cm m km`, any of those with 2 or 3 (`yd2`, `m3`), `gal` or `usgal`
(231 in3), `L`, `lb`, `ton` or `uston` (2,000 lb), `kg`, `t` or `tonne`, and `%`. Divide them as in
`lb/ft3` or `lb/yd2/in`, and mix them freely. The foot is 0.3048 m. Without `as`, a road in feet
prints ft, yd2, yd3, ton and lb/ft3, and one in meters prints m, m2, m3, t and t/m3.

**Rounding.** Quantities are exact fractions. They're rounded only by `round_up` and for printing,
to 2 places unless you say otherwise, with ties away from zero. Stations are kept to a millionth of
a foot or meter, so one that's moved by a length lands on the nearest millionth, as does each cut of
a schedule.

## What's refused
Each of these is a mistake, as is a line that doesn't follow the forms above, or a value of the
wrong kind, such as a length that's added to an area.

### Roads and stations
- A file has to declare exactly one road.
- A break has to jump, and to have a name of its own. Every stretch has to have some length.
- A break is refused if its back and ahead stations both equal those of any earlier break, and
  you're shown both lines. Breaks may share one station.
- Every station has to have as many digits after the plus as the road's first.
- A station is refused if it's off the road, or is moved off it. So is one that a forward break
  skips and no other stretch has, and you're shown that break.
- A station that occurs more than once needs qualifiers that leave exactly one stretch. It takes at
  most one `after` and one `before`. Both stations of a backward break occur twice, since each names
  a second place, while those of a forward break name the one place.
- A range's end is refused if two of its places are at or past the start. The start's own place
  counts, under either of a break's two numbers. With `break mill: 30+00 back = 28+00 ahead`,
  `27+00 to 29+00` could be 200 ft or 400 ft long, and `29+00 before mill to 29+00` and
  `28+00 after mill to 30+00` could each be empty or 200 ft long.
- A range can't run backward, as `31+00 to 29+00` does.

### Values
- Ranges that overlap can't be added. An empty range has no `start` or `end`.
- A width or a depth can't be negative. Other quantities can, so that they can be deducted.
- A material's density, a schedule's LENGTH and the step of `round_up` have to be more than zero.
- A width, a depth or a schedule's LENGTH can't be a range, so write `length(RANGE)`.
- A depth needs an `of` and a material straight after it, with no `)` or cut between. Arithmetic on
  a material, even `surface * 1`, gives a plain density, which can't follow `of`.
- Layers can't be used in arithmetic, except through `volume` or `weight`.
- A value with no usual unit, such as an area times a density, is printed only with `as`. A station
  is printed with no `as` or `places`.
- A schedule's LENGTH and unit have to make sense even if its value covers no road.

### Slips
Each of these could be read two ways, and so could give the wrong quantity. It's a mistake wherever
it stands in a line.

**A unit with two sizes.** These are refused alone, anywhere in a divided unit, and after `as`.
Either kind of road accepts `tonne`, `uston` and `usgal`.

| Road | Refused | Write |
|-|-|-|
| in feet | `t` | `ton` for 2,000 lb, or `tonne` for 1,000 kg |
| in meters | `ton` | `t` for 1,000 kg, or `uston` for 2,000 lb |
| in meters | `gal` | `L`, or `usgal` for the US gallon |

**A comma in a number.** A comma between a whole number and a digit is refused, as in `1,200` or
`round_up(7,5)`. Write `1200`, or put a space after the comma.

**A fraction with a unit.** `1/2 in` is refused, so write `0.5 in`. With a name on top,
`area * n/4 in` is accepted and divides by 4 in, and the row's unit shows that it isn't a volume.

**Feet and inches with a dash.** A minus with a number in plain `ft` just before it and a number in
plain `in` just after it needs a space or a tab on both sides. So `12 ft-6 in`, `12 ft -6 in` and
`12 ft- 6 in` are refused. Write `(12 ft + 6 in)` for twelve and a half feet, or `12 ft - 6 in` to
subtract. Any other minus needs no spaces, so `12 ft-2 ft`, `18 in-1 ft`, `(12 ft)-6 in` and
`12 ft-6 in/ft * 2 ft` all subtract.

**Pounds written as `#`.** A `#` that comes next after any number is refused if it touches that
number or has a `/` straight after it, as in `110#`, `110 #/yd2` and even `places 0#`. Write `lb`
for pounds, or put a space on each side to begin a comment, as in `110 # a note`. After a station, a
unit or a name, a `#` always begins a comment. Inside a label or a comment, it's just text.

**A range in a sum or a difference.** A range can be added only to a range, and it can't stand on
either side of a `-`. Write `except` to take stations out, or `length(RANGE)`.

**Subtracting a strip.** The right side of a `-` can't be a strip, wherever it lies and whatever is
on the left. Write `lane except 15+00 to 25+00` to take stations out, or `lane - area(island)` to
deduct an area. `lane - 100 ft2` is accepted. Arithmetic on a strip gives a plain area, so
`-island`, `lane + -island` and `lane - island / 2` are accepted too, and deduct it wherever it
lies.

**A cut beside a sum.** A sum can't stand on either side of a `within` or an `except`, or on the
left of an `of` that picks a material, unless it's in parentheses or named. So
`lane + ramp except bridge` and `a except b + c` are refused, even if both readings give one
quantity. Write `lane + (ramp except bridge)` to cut only the ramp, or `(lane + ramp) except bridge`
to cut both. A sum that's only a part of that side is accepted, as in
`a + b width 12 ft except bridge` and `lane depth 1 in + 1 in of surface`.

**A taper on broken road, or straight after a cut.** A width can't taper along a range with a hole
in it, and nor can a depth if the road that its strip covers has one. Neither can taper after a cut
that isn't in parentheses or named, as in
`10+00 to 20+00 except 18+00 to 22+00 width 0 ft to 12 ft`. That holds even if the cut removes
nothing, and for a depth, even with a `width` between. Two widths or depths are a taper even if
they're equal or come from a name. A constant width or depth may go on broken road, and may follow
any cut.

### Names and limits
- A value's name is defined once, above the lines that use it. It can't be a unit, though a break's
  name can. `after`, `as`, `before`, `except`, `places`, `to` and `within` can't be names at all.
- A station has at most 6 decimals. Stations and the road's length are at most a billion feet or
  meters.
- A schedule's value can have its first and last points at most 10,000 LENGTHs apart.
- An expression nests at most 200 deep, and `places` is from 0 to 12.
- The file has to be UTF-8. A comment can't hold a character that only some programs end a line at,
  which means VT, FF, U+0085, U+2028 and U+2029.

## What's proved, and what's tested
To prove a rule is to have the compiler show that it holds for every input, while a test tries only
some. Each rule below is proved of the code that does that one job. The steps between those jobs are
only tested: reading a line, handing each part of it to the right job with the right values, and
printing the answer. So subtraction and `round_up` are proved, for example, but it's only tested
that a `-` or a `round_up` in your file reaches them. The proofs don't say that a run ends, or that
it can't crash or run out of memory.

**Stations** (src/alignment.stet, src/road.stet, src/ruler.stet, src/operators.stet)
- A road and its breaks are accepted just if they keep the rules, and the road's stretches are then
  the ones that those lines declare. No two breaks of an accepted road have the same pair of
  stations.
- A station in the road's notation is accepted just if exactly one place has its number and fits its
  qualifiers. Its distance from the road's start is then the difference in the numbering, less the
  jumps on the way.
- For a range's end that's read onward, only the places at or past the range's start count. If
  there's exactly one, that's the end. If there are more, or none, the range is refused.
- An end that's accepted in the shorter form is the same place as in any fuller form that's
  accepted. An end that names one place by itself is never moved by being read onward.
- A station that's in a gap and occurs nowhere else is refused where it's written, and its notes
  point to just the breaks that skip it. Between the road's ends there's always such a break. A
  wrong notation or an unknown break's name is reported in place of that.
- `A - B` is the real distance between two stations. A moved station lands on the nearest millionth
  of a foot or meter, and is refused only if that's off the road.

**Ranges and strips** (src/range.stet, src/strip.stet, src/operator_rules.stet, src/syntax.stet)
- `A to B` is as long as the distance from A to B. `within`, `except` and `+` keep just the road
  that they should, a length counts each part of it once, and `+` refuses just the ranges that
  overlap.
- `width` refuses a taper just if its range is broken, or comes straight from a `within` or
  `except`. A constant width that isn't negative is accepted on any range.
- An uncut strip's area is its length times its mean width. A cut keeps just the part that it
  should, in the taper's own shape, and the area is exactly that of what's kept.
- `X within R` and `X except R` add up to exactly X, and `A + B` is exactly A plus B. That holds for
  the lengths of ranges and the areas of strips, however many parts they have.
- A subtraction whose right side is a range, a strip or layers is refused. A strip less an area is
  accepted, and is exactly the area that's left.

**Layers and schedules** (src/layers.stet, src/schedule.stet, src/operator_rules.stet)
- A layer has its strip's widths, the material that it was given, and a depth that runs from the
  first point that the strip covers to the last. The volume of layers is exactly that of what's kept
  of them, by the prismoidal formula, and their weight is each layer's volume times its density.
- `depth` refuses a taper just if the road that its strip covers is broken, or the strip comes
  straight from a cut, with or without a `width` between. A constant depth that isn't negative is
  accepted on any strip.
- `of` keeps all of one material and none of any other. For each material, by volume or by weight,
  `X within R` and `X except R` add up to exactly X, and `A + B` is exactly A plus B. No other
  operator, such as `*`, takes layers.
- A schedule's cuts are the nearest millionths to the multiples of its length, and it's refused for
  its size just if its ends are more than 10,000 lengths apart. All the road between its ends is in
  exactly one piece, and a material's amounts in the pieces add up to exactly its whole. Turning
  those pieces into rows is only tested.

**Quantities** (src/quantity.stet, src/ratio.stet, src/ruler.stet, src/operators.stet,
src/functions.stet, src/evaluate.stet, src/report.stet)
- Sums, differences, products and quotients of quantities have exactly the right amount and
  dimension. Quantities of different dimensions can't be added, subtracted or converted.
- `round_up` gives a whole number of steps that's enough, with less than one step to spare.
- A unit with `t` in it on a road in feet, or `ton` or `gal` on one in meters, is refused, and is
  never given a size, in a value or in a row. No other unit is refused for the kind of road.
- A foot of stationing is 0.3048 m. Before it's rounded, a row's number times its unit is exactly
  the quantity, the range's length, the strip's area or the material's density. The size of that
  unit is only tested, and so is which amount goes in a row of layers or of a schedule.
- A name gets its expression's value, and no later line changes it.

**Mistakes** (src/report.stet, src/main.stet)
- There's no report if a mistake was found in any line's syntax, in the road or in a value, or if
  any line used a faulty name. A file that's refused has at least one mistake to show.
- A file that's refused for its mistakes prints nothing to standard output, and exits with 1. Once a
  report is worked out, the exit code is 0 only if all of it was written.

**One rule is checked on every call,** and not proved: reducing a fraction leaves no remainder.

**The rest is only tested.**
- Tests check that a file's lines, numbers, stations and syntax are read correctly, and so which
  lines count as mistakes. That includes the slips with a comma, a fraction, a dash, a `#` or a sum.
- They check that each part of an expression goes to the right job with the right values, that a
  name is looked up correctly, and that a leading minus negates.
- They check which ends of ranges are read onward, that each is read from its own range's start, and
  that a whole report is the same whether those ends are written short or in full.
- They check that `length`, `area`, `volume`, `weight`, `start` and `end` return what their names
  say.
- They check that each `material` line makes a different material, with the density that's written,
  and that the words for layers and schedules can still be names.
- They check which rows layers and schedules have, with their order, labels, amounts and stations.
  They also check which ends a schedule is given, and how its LENGTH is turned into millionths.
- They check the size of every unit that's written in a value or printed in a row, even `ft` and
  `m`. They also check the amount of a quantity such as `12 ft`, and the choice of the usual unit.
- They check the rounded digits, the printed stations and their qualifiers, and that the table has
  every row.
- They check the words of each mistake, the breaks that are cited for a repeated station or a
  repeated break, and that every mistake is shown.
- They check that a good file is accepted as a whole.

Whole runs are also compared with two models that share no code with the program. One walks
generated roads a foot at a time. The other tallies generated estimates that join and cut ranges,
strips and layers, and schedule strips and layers, in feet and in meters. The scripts in test/ run
the built program on very large files, and with nowhere to write its report.

## Changing it
Run `stet prove --thorough` for the proofs, and `stet test --thorough --scripts` for the tests.
NOTES.md has the rules that every change has to keep.

A file passes through these modules in src/, in this order:
1. tokens.stet and syntax.stet read each line, and slips.stet refuses the slips that show in how
   it's written.
2. alignment.stet builds the road from its breaks, and turns stations into places.
3. evaluate.stet keeps the names and walks each expression. It hands the work to operators.stet,
   laying.stet and functions.stet, which measure values with ruler.stet.
4. report.stet turns the values into rows.

A new test goes in one of these places:
- If it calls one module's functions, it goes beside that module, as range.tests does.
- If it runs a whole file, it goes in src/language/, in the file for its subject. Any line that
  could be read two ways goes in slips.tests, unless that's for its unit, which goes in units.tests.
  Their shared helpers are in src/helpers.tests.
- If it needs the command itself, for an exit code or a mistake as it's shown, it goes in
  src/main.tests.
- The two models are src/model.tests and src/estimate.tests. Keep them apart from the code that they
  check.
