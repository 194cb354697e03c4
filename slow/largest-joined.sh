#!/bin/sh
# Grows a tile and a fan with nearly as many pixels as are allowed, and joins them. It takes about
# three minutes. Run it in an empty folder, with the built program as $PROGRAM.
set -eu

zones='ridge 3\nmaze everywhere\nspots circle 600,600 300\n'
for outline in 'rectangle 0,0 1193,1193\njoin all' 'fan 600,600 2 596.5 0 360\njoin sides'; do
  printf "outline $outline\n$zones" > piece
  "$PROGRAM" piece --out made > report
  grep -q '7994 by 7994 pixels' report
  test "$(grep -c 'measured [23]\.[0-9]* mm$' report)" = 2
  tail -n 1 report | grep -q '^joined: '
  rm -r made
done
