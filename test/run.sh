#!/bin/sh
# Tests the output and exit codes of the built program, $PROGRAM. It runs in an empty folder.
set -eu

printf 'outline circle 0,0 30\nmaze everywhere ridge 3\n' > coaster
"$PROGRAM" coaster --out first > report
grep -q '^line 2, maze: asked for 3.00 mm, measured [23]\.[0-9]* mm$' report

# The same seed gives the same pictures, and another seed doesn't.
"$PROGRAM" coaster --out again > /dev/null
diff -r first again
"$PROGRAM" coaster --out other --seed 2 > /dev/null
if cmp -s first/stencil.ppm other/stencil.ppm; then echo "the seed changed nothing"; exit 1; fi

code=0
"$PROGRAM" missing --out nowhere 2> errors || code=$?
test "$code" = 2
grep -q 'no such file or folder' errors
