expect parse("12+50.25") == Written { station: 1_250_250_000, notation: :hundreds }
expect parse("1+250") == Written { station: 1_250_000_000, notation: :thousands }
expect parse(each("1+5", "1+5000", "1+50.", "1+50.1.2", "+50")) fails :malformed
expect parse("1+50.1234567") fails :too_fine
expect parse(each("10000000+00.1", "99999999999999999999+00")) fails :too_large

expect Notation.hundreds.write(1_000_000_000) == "10+00"
expect Notation.hundreds.write(-5_050_000) == "-0+05.05"
expect Notation.thousands.write(1_005_000_001) == "1+005.000001"

test "a written station reads back the same" (station: Station, notation: Notation) {
  expect parse(notation.write(station.abs())) == Written { station: station.abs(), notation }
}
