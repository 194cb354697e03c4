#!/bin/sh
# Pads joined pieces with nearly as many pixels as are allowed: a fan of a full turn, and a tile whose
# padding is 650 pixels. It takes about two minutes. Run it in an empty folder, with the built
# program as $PROGRAM.
set -eu

fan='outline fan 600,600 2 596.5 0 360\njoin sides\nmaze everywhere ridge 3\npad 1.5\n'
tile='outline rectangle 0,0 1060,1060\njoin all\nmaze everywhere ridge 260\npad 130\n'
for design in "$fan" "$tile"; do
  printf "$design" > piece
  "$PROGRAM" piece --out made > report
  grep -q '79[0-9]* by 79[0-9]* pixels' report
  grep -q 'padded to .* mm, measured ' report
  rm -r made
done
