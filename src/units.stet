// The units that a file may use, by their exact definitions.
import ./quantity { Dimension, Quantity }
import ./ratio { Ratio, fraction, whole }

// The unit that a road is stationed in. It also chooses the units that results are printed in.
pub table System | length: Str | area: Str | volume: Str | weight: Str | density: Str {
  us             | "ft"        | "yd2"     | "yd3"       | "ton"       | "lb/ft3"
  metric         | "m"         | "m2"      | "m3"        | "t"         | "t/m3"
}

pub fn System.usual_unit(self, dimension: Dimension) -> Str? {
  if dimension == quantity.length { return @length }
  if dimension == quantity.area { return @area }
  if dimension == quantity.volume { return @volume }
  if dimension == quantity.weight { return @weight }
  if dimension == quantity.density { return @density }
  none
}

// Says what to write in place of a word that could mean two sizes on this kind of road.
pub table advice_against(system: System, word: Str) -> Str? {
  :us     | "t"   => "on a road in feet, write `ton` for 2,000 lb or `tonne` for 1,000 kg"
  :metric | "ton" => "on a metric road, write `t` for 1,000 kg or `uston` for 2,000 lb"
  :metric | "gal" => "on a metric road, write `L`, or `usgal` for the US gallon"
  _       | _     => none
}

fn meters_in(word: Str) -> Ratio? {
  match word {
    "mm" => fraction(1, 1_000)
    "cm" => fraction(1, 100)
    "m" => whole(1)
    "km" => whole(1_000)
    "in" => fraction(254, 10_000)
    "ft" => fraction(3_048, 10_000)
    "yd" => fraction(9_144, 10_000)
    "mi" => fraction(1_609_344, 1_000)
    else => none
  }
}

fn kilograms_in(word: Str) -> Ratio? {
  pound = fraction(45_359_237, 100_000_000)
  match word {
    "kg" => whole(1)
    "t" | "tonne" => whole(1_000)
    "lb" => pound
    "ton" | "uston" => pound.times(whole(2_000))
    else => none
  }
}

// Returns one of the unit that a word names, such as ft, yd2 or lb.
pub fn named(word: Str) -> Quantity? {
  // Every length along a road is measured in one of these two.
  claim if word == "ft" { result is some(foot) and foot.amount.equals(3_048, 10_000) }
  claim if word == "m" { result is some(meter) and meter.amount.equals(1, 1) }
  claim if word == "ft" or word == "m" { result?.dimension == quantity.length }

  if meters_in(word) is some(amount) { return Quantity { amount, dimension: quantity.length } }
  if kilograms_in(word) is some(amount) { return Quantity { amount, dimension: quantity.weight } }
  if word.strip_suffix("2") is some(base) and meters_in(base) is some(side) {
    return Quantity { amount: side.times(side), dimension: quantity.area }
  }

  if word.strip_suffix("3") is some(base) and meters_in(base) is some(side) {
    return Quantity { amount: side.times(side).times(side), dimension: quantity.volume }
  }

  match word {
    "L" => Quantity { amount: fraction(1, 1_000), dimension: quantity.volume }
    "gal" | "usgal" => Quantity {
      amount: fraction(3_785_411_784, 1_000_000_000_000),
      dimension: quantity.volume,
    }
    "%" => Quantity { amount: fraction(1, 100), dimension: quantity.number }
    else => none
  }
}

pub fn is_unit(word: Str) -> Bool { named(word) is not none }

// Returns one of a unit such as lb/yd2/in. Each of its words has to be a unit.
pub fn compound(text: Str) -> Quantity {
  words = text.split('/').list()
  parts = words.map(word => named(word) else panic("the caller checked each word"))
  var unit = copy parts[0]
  for part in parts[1..] { unit = unit.over(part) }
  unit
}
