import ./ratio { fraction, whole }
import ./road { max_ticks }

fn mix(line: Size) -> Material { Material { line, name: "mix", density: fraction(7, 3) } }

test "a wedge over the longest road is a pyramid" {
  triangle = Strip.new(range.between(0, max_ticks), whole(0), whole(8))
  wedge = Layers.new(triangle, whole(0), whole(3), mix(0))
  expect wedge.total(:volume) == whole(8 * max_ticks)
  expect wedge.total(:weight) == fraction(56 * max_ticks, 3)
  expect wedge.within(range.between(0, max_ticks / 2)).total(:volume) == whole(max_ticks)
}

fn layer(along: Span, sizes: [u16; 4], material: Material) -> Layers {
  surface =
    Strip.new(range.between(along.from, along.to), fraction(sizes[0], 7), fraction(sizes[1], 3))
  Layers.new(surface, fraction(sizes[2], 11), fraction(sizes[3], 5), material)
}

test "the parts of cut layers add up to exactly each material's whole" (
  spans: [Span; 3],
  sizes: [[u16; 4]; 2],
  measure: Measure,
) {
  laid = [layer(spans[0], sizes[0], mix(0)), layer(spans[1], sizes[1], mix(1))]
  both = laid[1].plus(laid[0])
  cut = range.between(spans[2].from, spans[2].to)
  for line, alone in laid {
    inside = both.within(cut).of(mix(line)).total(measure)
    outside = both.within(cut.outside()).of(mix(line)).total(measure)
    expect inside.plus(outside) == alone.total(measure)
  }

  expect both.total(measure) == laid[0].total(measure).plus(laid[1].total(measure))
}

test "the materials that are left are listed once each, in the order of their lines" {
  var all = layer(Span { from: 8, to: 9 }, [1; 4], mix(3))
  for line in [5, 2, 5, 4] {
    all = all.plus(layer(Span { from: 0, to: 4 }, [0; 4], mix(line)))
  }

  expect all.materials().map(material => material.line) == [2, 3, 4, 5]
  expect all.within(range.between(0, 8)).materials().map(material => material.line) == [2, 4, 5]
  expect all.covered().spans == [Span { from: 0, to: 4 }, Span { from: 8, to: 9 }]
}
