// The names that `let` and `material` define.
import ../helpers { job, outcome, report_of, route }

test "a name is defined once, before it's used" {
  expect outcome("{route}\nlet lane = 12 ft\nprint lane * 2") == "lane * 2 24.00 ft"
  expect outcome("{route}\nlet a = 1\nlet A = 2\nprint a\nprint A") == "a 1.00\nA 2.00"
  expect outcome("{route}\nprint a\nlet a = 1\nlet a = 2")
    == "4: no `let` above this line defines a\n6: line 5 already defines a"
}

test "a material is named by the rules of `let`" {
  for (lines, expected) in [
    ("material lane: surface", "7: line 6 already defines lane"),
    ("material surface: binder", "7: line 4 already defines surface"),
    ("let surface = 1", "7: line 4 already defines surface"),
    ("material ton: surface", "7: `ton` is a unit, so it can't be a value's name"),
    ("material to: surface", "7: expected a name for the material, but found `to`"),
    ("material mix = surface", "7: expected `:`, but found `=`"),
    ("print mix\nmaterial mix: surface", "7: no `let` above this line defines mix"),
    ("material material: surface\nprint material", "material 145.00 lb/ft3"),
  ] {
    expect outcome("{job}\n{lines}") == expected
  }
}

test "the words for layers and schedules are still names" {
  file = """
    road 0+00 to 10+00 in ft
    material stone: 135 lb/ft3
    material chips: 100 lb/ft3
    let depth = 6 in
    let every = 250 ft
    let weight = 2 ton
    let material = stone
    let pad = 1+00 to 4+00 width 10 ft depth depth of material
    print "Pad" pad every every
    print "Chips" pad of chips
    print "Beyond" pad within 5+00 to 9+00 every every as yd3
    print "No depth" 6+00 to 7+00 width 10 ft depth 0 in of chips
    print "Loads" weight(pad) / weight places 3
    print stone
    """
  expect report_of(file) == [
    "Pad: stone        84.38  ton     1+00 to 3+50",
    "Pad: stone        16.88  ton     3+50 to 4+00",
    "Chips              0.00  ton",
    "Beyond             0.00  yd3",
    "No depth: chips    0.00  ton     6+00 to 7+00",
    "Loads            50.625",
    "stone            135.00  lb/ft3",
  ]
}

test "a file that has one of those words as a name prints what it would with any other name" {
  word = each("material", "depth", "of", "every", "volume", "weight")
  file = """
    road 10+00 to 50+00 in ft
    break {word}: 30+00 back = 28+00 ahead
    let {word} = 2 ft
    print "" {word}
    print "" 3 * {word} - {word} / 2 as in
    print "" 29+00 before {word} to 29+00 after {word} width {word} to {word} * 2
    print "" 1 lb/ft / {word} as lb/ft2
    """
  expect outcome(file).lines() == ["2.00 ft", "60.00 in", "66.67 yd2", "0.50 lb/ft2"]
}
