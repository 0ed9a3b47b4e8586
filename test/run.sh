#!/bin/sh
# Runs the built program, $PROGRAM, in an empty folder.
set -e

echo '<svg viewBox="0 0 9 9"><circle cx="4" cy="4" r="3" stroke="red"/></svg>' > ring.svg
"$PROGRAM" ring.svg --budget 300 --max-step 1000 -o ring.ild > report
echo '1 frame, 0 with sacrifices' | diff - report
[ "$(wc -c < ring.ild)" -eq $((32 + 300 * 8 + 32)) ]
