#!/bin/sh
# Runs the built program, $PROGRAM, on files far larger than any real estimate.
set -eu

expect_report() {
  "$PROGRAM" job > out
  [ "$(tail -n 1 out)" = "$1" ] || { echo "expected '$1', but got: $(tail -n 1 out)"; exit 1; }
}

# 5,000 breaks each skip 100 of 1,000 ft, and one taper is cut at every one of them.
awk 'BEGIN {
  print "road 0+00 to 50000+00 in ft"
  for (i = 0; i < 5000; i++) printf "break b%d: %d+00 back = %d+00 ahead\n", i, i * 10 + 5, i * 10 + 6
  print "let taper = 0+00 to 50000+00 width 0 ft to 12 ft"
  print "let sum0 = taper within 0+00 to 5+00"
  for (i = 1; i < 5000; i++)
    printf "let sum%d = sum%d + (taper within %d+00 to %d+00)\n", i, i - 1, i * 10 - 4, i * 10 + 5
  print "print \"Area\" sum4999 + (taper within 49996+00 to 50000+00) as ft2 places 12"
}' > job
expect_report "Area  27,000,000.000000000000  ft2"

# 5,000 breaks each repeat 200 ft, and a patch across every one of them has no qualifier on its end.
awk 'BEGIN {
  print "road 0+00 to 40010+00 in ft"
  for (i = 0; i < 5000; i++) printf "break b%d: %d+00 back = %d+00 ahead\n", i, i * 8 + 10, i * 8 + 8
  printf "print \"Patches\" 0 ft"
  for (i = 0; i < 5000; i++) printf " + length(%d+50 before b%d to %d+00)", i * 8 + 9, i, i * 8 + 9
}' > job
expect_report "Patches  750,000.00  ft"

# The longest schedule, of a wedge that's been cut into 2,000 parts and of a lift on top of it.
awk 'BEGIN {
  print "road 0+00 to 10000+00 in ft"
  print "material level: 150 lb/ft3"
  print "material top: 150 lb/ft3"
  print "let wedge = 0+00 to 10000+00 width 0 ft to 12 ft depth 0 in to 4 in of level"
  print "let sum0 = 0+00 to 10000+00 width 12 ft depth 2 in of top"
  for (i = 1; i <= 2000; i++)
    printf "let sum%d = sum%d + (wedge within %d+00 to %d+00)\n", i, i - 1, i * 5 - 5, i * 5
  print "print \"Day\" sum2000 every 100 ft"
  print "print \"Wedge\" weight(sum2000 of level)"
}' > job
expect_report "Wedge       100,000.00  ton"
[ "$(wc -l < out)" -eq 20001 ] || { echo "expected 10,000 rows for each material"; exit 1; }

# A sum of 200,000 terms on one line.
awk 'BEGIN {
  printf "road 0+00 to 1+00 in ft\nprint \"Sum\" 1 in"
  for (i = 1; i < 200000; i++) printf " + 1 in"
}' > job
expect_report "Sum  16,666.67  ft"

# The deepest nesting that's allowed.
awk 'BEGIN {
  printf "road 0+00 to 1+00 in ft\nprint \"Deep\" "
  for (i = 1; i < 200; i++) printf "(1 + 1 * "
  printf "1"
  for (i = 1; i < 200; i++) printf ")"
}' > job
expect_report "Deep  200.00"

# The longest road, measured to its last millionth.
cat > job <<'END'
road -10000000+00 to 10000000+00 in ft
break half: -5000000+00 back = 5000000+00 ahead
print "Length" 9999999+99.999999 - -10000000+00 places 6
END
expect_report "Length  999,999,999.999999  ft"
