// How stations are written: 12+50.25 counts hundreds before the plus, and 1+250 counts thousands.
import ./road { Station, tick_digits, ticks_per_unit }

pub table Notation | digits: Size | interval: Int {
  hundreds         | 2            | 100
  thousands        | 3            | 1_000
}

pub table NotationError | message: Str {
  malformed             | "a station is written like 12+50, 12+50.25 or 1+250. To add, put spaces around the +"
  too_fine              | "a station has at most 6 decimals"
  too_large             | "a station is at most a billion feet or meters from 0"
}

pub data Written { station: Station, notation: Notation }

fn is_digits(text: Str) -> Bool {
  not text.is_empty() and text.bytes.all(byte => byte.is_digit())
}

// Reads a station that has no sign.
pub fn parse(text: Str) -> Written {
  (intervals, some(rest)) = text.cut('+') else fail NotationError.malformed
  (units, after_point) = rest.cut('.')
  decimals = after_point else "0"
  notation =
    Notation.all.first_where(one => one.digits == units.size) else fail NotationError.malformed
  if not (is_digits(intervals) and is_digits(units) and is_digits(decimals)) {
    fail NotationError.malformed
  }

  if decimals.size > tick_digits { fail NotationError.too_fine }

  ticks = "{intervals}{units}{decimals.pad_end(tick_digits, '0')}".to_int()
    else fail NotationError.too_large
  Written { station: Station.of(ticks) else fail NotationError.too_large, notation }
}

// Writes a station exactly, so that it can be pasted back into a file.
pub fn Notation.write(self, station: Station) -> Text {
  sign = if station < 0 { "-" } else { "" }
  units = station.abs() / ticks_per_unit
  ticks = station.abs() % ticks_per_unit
  decimals = ".{ticks.zero_pad(tick_digits)}".trim_chars("0").trim_suffix(".")
  "{sign}{units / @interval}+{(units % @interval).zero_pad(@digits)}{decimals}"
}
