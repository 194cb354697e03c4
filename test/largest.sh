#!/bin/sh
# Grows a panel with nearly as many pixels as are allowed, and sees that a larger one is refused.
set -eu

zones='ridge 3\nmaze everywhere\nspots circle 600,600 300\n'
printf "outline rectangle 0,0 1193,1193\n$zones" > panel
"$PROGRAM" panel --out made > report
grep -q '7994 by 7994 pixels' report
test "$(grep -c 'measured [23]\.[0-9]* mm$' report)" = 2
test "$(wc -c < made/stencil.ppm)" -eq "$(wc -c < made/preview.ppm)"
rm -r made

printf "outline rectangle 0,0 1195,1195\n$zones" > wall
code=0
"$PROGRAM" wall --out made 2> errors || code=$?
test "$code" = 1
grep -q 'use a smaller outline or wider ridges' errors
