#!/bin/sh
# Pads a panel with nearly as many pixels as are allowed, by as much as is allowed. Run it in an
# empty folder, with the built program as $PROGRAM.
set -eu

printf 'outline rectangle 0,0 1193,1193\nridge 3\nmaze everywhere\nspots circle 600,600 300\npad 1.5\n' > panel
"$PROGRAM" panel --out made > report
grep -q '7994 by 7994 pixels' report
test "$(grep -c 'padded to 6.00 mm, measured ' report)" = 2
rm -r made
