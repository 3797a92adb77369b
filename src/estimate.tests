// Compares generated estimates, which join and cut ranges, strips and layers, with a tally that's
// kept for each step of the road. The tally uses none of the program's code.
import ./report

type Small = Int where 0 <= it <= 7

// Stakes are a step apart. The metric ones have decimals, and stations on both sides of zero.
table Style | unit: Str | tenths_per_step: Int | digits: Size | zero: Int {
  us        | "ft"      | 250                  | 2            | 0
  metric    | "m"       | 2_505                | 3            | 5
}

fn Style.written(self, number: Int) -> Text {
  tenths = (number - @zero) * @tenths_per_step
  sign = if tenths < 0 { "-" } else { "" }
  units = tenths.abs() / 10
  interval = Int(10).pow(@digits)
  decimals = if tenths % 10 == 0 { "" } else { ".{tenths.abs() % 10}" }
  "{sign}{units / interval}+{(units % interval).zero_pad(@digits)}{decimals}"
}

fn Style.step(self) -> Text { "{@tenths_per_step / 10}.{@tenths_per_step % 10} {@unit}" }

// Every road is 12 steps long, and may be renumbered after each third one.
const steps = 12
type Place = Int where 0 <= it <= steps

data Stake { number: Int, place: Int, breaks_passed: Int }

// For each step of road, a range has 1 or 0, and a strip has the sum of its widths at both ends.
data Named { name: Text, tally: List<Int> }

data Job {
  style: Style,
  stakes: List<Stake>,
  file: List<Text>,
  ranges: List<Named> = [],
  strips: List<Named> = [],
}

fn Job.new(style: Style, aheads: [Small; 3]) -> Job {
  var here = Stake { number: 2, place: 0, breaks_passed: 0 }
  var stakes: List<Stake> = [here], file = List<Text>()
  for place in 1..=steps {
    here = Stake { ..here, number: here.number + 1, place }
    stakes.push(here)
    if place % 3 == 0 and aheads.get(place / 3 - 1) is some(ahead) and ahead != here.number {
      equation = "{style.written(here.number)} back = {style.written(ahead)} ahead"
      line = "break b{here.breaks_passed}: {equation}"

      // A break can't have both stations of an earlier one, so the numbering carries on instead.
      if file.any(earlier => earlier.ends_with(": {equation}")) {
        road = "road {style.written(2)} to {style.written(99)} in {style.unit}"
        expect report.run(file + [line, road]) fails _
        continue
      }

      file.push(line)
      here = Stake { number: ahead, place, breaks_passed: here.breaks_passed + 1 }
      stakes.push(here)
    }
  }

  file.push("road {style.written(2)} to {style.written(here.number)} in {style.unit}")
  Job { style, stakes, file }
}

// Writes a stake's station with only the qualifiers that it needs.
fn Job.spelled(self, stake: Stake) -> Text {
  twins = @stakes.filter(other => other.number == stake.number)
  var text = @style.written(stake.number)
  if twins.any(twin => twin.place < stake.place) { text.add(" after b{stake.breaks_passed - 1}") }
  if twins.any(twin => twin.place > stake.place) { text.add(" before b{stake.breaks_passed}") }
  text
}

fn Job.span(self, from: Int, to: Int) -> Text {
  first = @stakes.last_where(stake => stake.place == from) else panic("each place has a stake")
  last = @stakes.first_where(stake => stake.place == to) else panic("each place has a stake")
  "{@spelled(first)} to {@spelled(last)}"
}

fn Job.spans(self, tally: [Int]) -> List<Text> {
  var spans = List<Text>(), from = 0
  for run in tally.chunks_by(count => count) {
    if run[0] == 1 { spans.push(@span(from, from + run.size)) }
    from += run.size
  }

  spans
}

// Returns the report's one row with single spaces, or else the mistakes.
fn Job.print(self, expression: Str) -> Text {
  row = report.run(@file + ["print \"\" {expression}"]) catch e {
    return e.found.map(mistake => mistake.message).join("\n")
  }

  row.words().list().join(" ")
}

fn with_tenths(tenths: Int) -> Text { "{(tenths / 10).with_commas()}.{tenths % 10}00000000000" }

fn Job.define_range(edit self, expression: Str, tally: [Int]) {
  name = "r{@ranges.size}"
  @file.push("let {name} = {expression}")
  @ranges.push(Named { name, tally })
  length = with_tenths(tally.sum() * @style.tenths_per_step)
  expect @print("{name} places 12") == "{length} {@style.unit} {@spans(tally).join(", ")}".trim()
}

fn Job.define_strip(edit self, expression: Str, tally: [Int]) {
  name = "s{@strips.size}"
  @file.push("let {name} = {expression}")
  @strips.push(Named { name, tally })
  twice_area = with_tenths(tally.sum() * @style.tenths_per_step)
  expect @print("2 * {name} as {@style.unit}2 places 12") == "{twice_area} {@style.unit}2"
}

fn tally_by(count: fn(Int) -> Int) -> List<Int> { List.filled_by(steps, at => count(at)) }

fn Job.add_span(edit self, from: Int, to: Int) {
  @define_range(@span(from, to), tally_by(at => if from <= at < to { 1 } else { 0 }))
}

// The taper widens by `slope` with each step, or narrows if that's negative.
fn Job.add_taper(edit self, along: Str, from: Int, to: Int, narrowest: Int, slope: Int) {
  first = narrowest + max(-slope, 0) * (to - from)
  last = first + slope * (to - from)
  @define_strip(
    "{along} width {first} {@style.unit} to {last} {@style.unit}",
    tally_by(at => if from <= at < to { 2 * first + slope * (2 * (at - from) + 1) } else { 0 }),
  )
}

// A cut takes a taper only in parentheses or by name, and then only if it's unbroken.
fn Job.add_cut_taper(edit self, cut: Str, tally: [Int], narrowest: Int, slope: Int) {
  @define_range(cut, tally)
  name = pick(@ranges, 0).name
  @define_strip("{cut} width 3 {@style.unit}", tally.map(count => 6 * count))

  widths = "width {narrowest} {@style.unit} to 3 {@style.unit}"
  if @spans(tally).size > 1 {
    for along in ["{cut}", "({cut})", "{name}"] {
      expect @print("{along} {widths}").starts_with("a taper needs an unbroken range")
    }

    return
  }

  expect @print("{cut} {widths}").starts_with("a taper after a cut could be read two ways")
  from = tally.find(1) else 0
  for along in ["({cut})", "{name}"] {
    @add_taper(along, from, from + tally.sum(), narrowest, slope)
  }
}

// Picks count back from the newest value, so that a line tends to build on those just above it.
fn pick(values: [Named], back: Int) -> Named { values[values.size - 1 - back % values.size] }

type Line =
  | span(Place, Place)
  | join(Small, Small)
  | within(Small, Small)
  | except(Small, Small)
  | lane(Small, width: Small)
  | taper(Place, Place, narrowest: Small, slope: Small)
  | cut_taper(Small, Small, is_within: Bool, narrowest: Small, slope: Small)
  | join_strips(Small, Small)
  | strip_within(Small, Small)
  | strip_except(Small, Small)

type Lines = List<Line> where it.size <= 8

fn Job.add(edit self, line: Line) {
  match line {
    :span(a, b) => @add_span(min(a, b), max(a, b))
    :taper(a, b, narrowest, slope) => {
      (from, to) = (min(a, b), max(a, b))
      @add_taper(@span(from, to), from, to, narrowest, slope - 3)
    }
    :cut_taper(x, y, is_within, narrowest, slope) => {
      (a, b) = (pick(@ranges, x), pick(@ranges, y))
      (word, kept) = if is_within { ("within", 1) } else { ("except", 0) }
      tally = tally_by(at => if b.tally[at] == kept { a.tally[at] } else { 0 })
      @add_cut_taper("{a.name} {word} {b.name}", tally, narrowest, slope - 3)
    }
    :lane(r, width) => {
      along = pick(@ranges, r)
      @define_strip(
        "{along.name} width {width} {@style.unit}",
        along.tally.map(count => 2 * width * count),
      )
    }
    :join(x, y) => {
      (a, b) = (pick(@ranges, x), pick(@ranges, y))
      if @spans(tally_by(at => a.tally[at] * b.tally[at])).first() is some(shared) {
        expect @print("{a.name} + {b.name}")
          == "both ranges include {shared}, which would be counted twice"
      } else {
        @define_range("{a.name} + {b.name}", tally_by(at => a.tally[at] + b.tally[at]))
      }
    }
    :within(x, y) => {
      (a, b) = (pick(@ranges, x), pick(@ranges, y))
      @define_range("{a.name} within {b.name}", tally_by(at => a.tally[at] * b.tally[at]))
    }
    :except(x, y) => {
      (a, b) = (pick(@ranges, x), pick(@ranges, y))
      @define_range("{a.name} except {b.name}", tally_by(at => a.tally[at] * (1 - b.tally[at])))
    }
    :join_strips(x, y) => {
      (a, b) = (pick(@strips, x), pick(@strips, y))
      @define_strip("{a.name} + {b.name}", tally_by(at => a.tally[at] + b.tally[at]))
    }
    :strip_within(x, y) => {
      (a, b) = (pick(@strips, x), pick(@ranges, y))
      @define_strip("{a.name} within {b.name}", tally_by(at => a.tally[at] * b.tally[at]))
    }
    :strip_except(x, y) => {
      (a, b) = (pick(@strips, x), pick(@ranges, y))
      @define_strip("{a.name} except {b.name}", tally_by(at => a.tally[at] * (1 - b.tally[at])))
    }
  }
}

test "ranges and strips of several parts match a tally of each step" (
  style: Style,
  aheads: [Small; 3],
  lines: Lines,
) {
  set_time_limit(120s)
  var job = Job.new(style, aheads)

  // Even a short list of lines then has a range with a hole, and a strip of several parts, to use.
  opening: List<Line> = [
    :span(1, 11),
    :span(4, 6),
    :except(1, 0),
    :lane(0, 5),
    :taper(0, 9, 1, 1),
    :join_strips(0, 1),
  ]
  for line in opening + lines { job.add(line) }

  for part in job.ranges {
    first = part.tally.find(1) else continue
    last = part.tally.find_last_where(count => count == 1) else panic("it has a first")
    expect job.print("start({part.name}) to end({part.name})")
      == job.print(job.span(first, last + 1))
  }
}

test "a station that's moved lands on the stake that far along" (
  style: Style,
  aheads: [Small; 3],
  from: u8,
  back: Place,
  on: Place,
) {
  job = Job.new(style, aheads)
  stake = job.stakes[Int(from) % job.stakes.size]
  expected = if job.stakes.last_where(other => other.place == stake.place + on - back)
      is some(there) {
    job.spelled(there)
  } else {
    "this moves a station off the road"
  }

  expect job.print("{job.spelled(stake)} + {on - back} * {style.step()}") == expected
  expect job.print("{job.spelled(stake)} - {back - on} * {style.step()}") == expected
}

test "a repeated station's mistake offers each of its places, and cites the breaks that repeat it" (
  style: Style,
  aheads: [Small; 3],
) {
  job = Job.new(style, aheads)
  for stake in job.stakes {
    twins = job.stakes.filter(other => other.number == stake.number)
    _ = report.run(job.file + ["print {style.written(stake.number)}"]) catch e {
      expect twins.size > 1 and e.found.size == 1
      expect e.found[0].message.ends_with(
        ": write {twins.map(twin => "`{job.spelled(twin)}`").join(" or ")}"
      )

      // The file has a line for each break, in order.
      for line in 0..job.file.size - 1 {
        back =
          job.stakes.last_where(other => other.breaks_passed == line) else panic("it has a back")
        ahead = job.stakes.first_where(other => other.breaks_passed == line + 1)
          else panic("it has an ahead")
        is_between = twins[0].breaks_passed <= line < twins[twins.size - 1].breaks_passed
        expect e.found[0].notes.any(note => note.mark.line == line)
          == (is_between and ahead.number <= stake.number <= back.number)
      }

      continue
    }

    expect twins.size == 1
  }
}

// One lane beside one step of road. Its widths at the step's two ends are in sixes.
data Patch { at: Int, widths: (Int, Int) }

data Block { patch: Patch, depths: (Int, Int), mix: Int }

// By Simpson's rule, which is exact for a width times a depth.
fn Block.mean_section(self) -> Int {
  ((near, far), (top, end)) = (@patch.widths, @depths)
  near * top + (near + far) * (top + end) + far * end
}

// Two of the materials have one density, and their names aren't in the order of their lines.
const mixes: List<(Text, Int)> = [("top", 3), ("base", 7), ("level", 3)]
type Mix = Int where 0 <= it <= 2

// The newest strip and the newest layers are named for the lines that define them.
data Paving {
  job: Job,
  strip: Text = "",
  patches: List<Patch> = [],
  layers: Text = "",
  blocks: List<Block> = [],
}

fn Paving.define(edit self, expression: Str) -> Text {
  name = "v{@job.file.size}"
  @job.file.push("let {name} = {expression}")
  name
}

fn tally_of(patches: [Patch]) -> List<Int> {
  tally_by(at => if patches.any(patch => patch.at == at) { 1 } else { 0 })
}

fn Paving.add_lane(edit self, from: Int, to: Int, narrowest: Int, slope: Int) {
  first = narrowest + max(-slope, 0) * (to - from)
  unit = @job.style.unit
  lane =
    "({@job.span(from, to)} width {6 * first} {unit} to {6 * (first + slope * (to - from))} {unit})"
  @strip = @define(if @strip == "" { lane } else { "{@strip} + {lane}" })
  for at in from..to {
    near = first + slope * (at - from)
    @patches.push(Patch { at, widths: (near, near + slope) })
  }
}

fn Paving.add_layer(edit self, mix: Mix, thinnest: Int, slope: Int) {
  tally = tally_of(@patches)
  from = tally.find(1) else 0
  first = thinnest + max(-slope, 0) * tally.sum()
  unit = @job.style.unit
  last = if slope == 0 { "" } else { "to {first + slope * tally.sum()} {unit}" }
  layer = "({@strip} depth {first} {unit} {last} of {mixes[mix].0})"
  if slope != 0 and @job.spans(tally).size > 1 {
    expect @job.print(layer).starts_with("a depth that tapers needs an unbroken strip")
    return
  }

  @layers = @define(if @layers == "" { layer } else { "{layer} + {@layers}" })
  for patch in @patches {
    near = first + slope * (patch.at - from)
    @blocks.push(Block { patch, depths: (near, near + slope), mix })
  }
}

type Change =
  | lane(Place, Place, narrowest: Small, slope: Small)
  | cut_strip(Place, Place, is_within: Bool)
  | layer(Mix, thinnest: Small, slope: Small)
  | cut_layers(Place, Place, is_within: Bool)
  | keep(Mix)

type Changes = List<Change> where it.size <= 8

fn Job.cut(self, a: Int, b: Int, is_within: Bool) -> Text {
  "{if is_within { "within" } else { "except" }} {@span(min(a, b), max(a, b))}"
}

fn Paving.apply(edit self, change: Change) {
  match change {
    :lane(a, b, narrowest, slope) => @add_lane(min(a, b), max(a, b), narrowest, slope - 3)
    :layer(mix, thinnest, slope) => @add_layer(mix, thinnest, slope / 2 - 1)
    :cut_strip(a, b, is_within) => {
      @strip = @define("{@strip} {@job.cut(a, b, is_within)}")
      @patches.retain(patch => (min(a, b) <= patch.at < max(a, b)) == is_within)
    }
    :cut_layers(a, b, is_within) => {
      @layers = @define("{@layers} {@job.cut(a, b, is_within)}")
      @blocks.retain(block => (min(a, b) <= block.patch.at < max(a, b)) == is_within)
    }
    :keep(mix) => {
      @layers = @define("{@layers} of {mixes[mix].0}")
      @blocks.retain(block => block.mix == mix)
    }
  }
}

// Writes an amount that's been added up a step at a time.
fn Job.amount(self, per_step: Int, unit: Str) -> Text {
  "{with_tenths(per_step * @style.tenths_per_step)} {unit}"
}

fn Job.row(self, per_step: Int, unit: Str, patches: [Patch]) -> Text {
  "{@amount(per_step, unit)} {@spans(tally_of(patches)).join(", ")}"
}

fn Paving.check_layers(self, schedule: Str, length: Int, is_weight: Bool) {
  (function, unit) = if is_weight { ("weight", "kg") } else { ("volume", "{@job.style.unit}3") }
  first = @blocks.map(block => block.patch.at).min() else 0
  var rows = List<Text>(), total = 0
  for mix, (name, density) in mixes {
    for piece in 0..steps {
      part =
        @blocks.filter(block => block.mix == mix and (block.patch.at - first) / length == piece)
      if part.is_empty() { continue }
      amount = part.sum(block => block.mean_section()) * if is_weight { density } else { 1 }
      rows.push(": {name} {@job.row(amount, unit, part.map(block => block.patch))}")
      total += amount
    }
  }

  if rows.is_empty() { rows.push(@job.amount(0, unit)) }
  expect @job.print("{@layers} {schedule} as {unit} places 12") == rows.join(" ")
  expect @job.print("{function}({@layers}) as {unit} places 12") == @job.amount(total, unit)
}

fn Paving.check_strip(self, schedule: Str, length: Int) {
  unit = "{@job.style.unit}2"
  first = @patches.map(patch => patch.at).min() else 0
  var rows = List<Text>()
  for piece in 0..steps {
    part = @patches.filter(patch => (patch.at - first) / length == piece)
    area = part.sum(patch => 3 * (patch.widths.0 + patch.widths.1))
    if not part.is_empty() { rows.push(@job.row(area, unit, part)) }
  }

  if rows.is_empty() { rows.push(@job.amount(0, unit)) }
  expect @job.print("{@strip} {schedule} as {unit} places 12") == rows.join(" ")
}

test "layers and schedules match a tally of each step" (
  style: Style,
  aheads: [Small; 3],
  changes: Changes,
  spacing: Small,
  is_weight: Bool,
) {
  set_time_limit(120s)
  var paving = Paving { job: Job.new(style, aheads) }
  for (name, density) in mixes {
    paving.job.file.push("material {name}: {density} kg/{style.unit}3")
  }

  // Even a short list of changes then has two materials, on strips that overlap, to work on.
  opening: List<Change> = [:lane(2, 7, 1, 5), :layer(2, 1, 2), :lane(5, 11, 2, 2), :layer(0, 0, 7)]
  for change in opening + changes { paving.apply(change) }

  length = spacing + 1
  schedule = "every {length} * {style.step()}"
  paving.check_layers("", steps, not is_weight)
  paving.check_layers(schedule, length, is_weight)
  paving.check_strip(schedule, length)
}
