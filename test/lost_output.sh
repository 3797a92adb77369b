#!/bin/sh
# A report that can't be written must not look like a success.
set -eu

[ -w /dev/full ] || { echo "there's no /dev/full" > "$SKIP_FILE"; exit 0; }

printf 'road 0+00 to 1+00 in ft\nprint 1 ft\n' > job
code=0
"$PROGRAM" job > /dev/full 2> errors || code=$?
[ "$code" = 3 ] || { echo "expected exit code 3, but got $code"; exit 1; }
grep -q "the output is incomplete" errors
