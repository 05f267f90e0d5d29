#!/bin/sh
# Checks the largest scene files with the built program, PROGRAM. It takes about ten seconds under
# --thorough, which optimizes the program, and over a minute without.

# Checks a file that has the longest title and story, and then whatever is on standard input.
# The arguments are the exit code and the verdict.
expect_verdict() {
  { printf '%017d\n%0200d\n' 0 0; cat; } > scene.txt
  printed=$("$PROGRAM" --check scene.txt) && code=0 || code=$?
  [ "$code $printed" = "$1 scene.txt: $2" ] || { echo "it exited $code with $printed"; exit 1; }
}

rows() { printf '%s\n' "$@"; }
blank_lines() { yes '' | head -n 50000000; }

set -e

# These run into the limit on work by walking, by fire and by shifts.
rows .HutElm....... .Forest....... Bed@.......... .............. \
  ..Bell...Mat.. .............. .Rod..Bowl.Pod .............. | expect_verdict 1 "can't tell"
rows HayHayHayFire. HayFireFireHay HayHayHayHay.. ......Bus..... \
  ....Bed@..Hat. .........Rod.. .......Cab.... ......Pod..... | expect_verdict 1 "can't tell"
rows BoatBat.Oat.@. CoatCat.Oat... MoatMat.Oat... GoatBat.Oat... \
  BoatCat.Cot... SeatSea.Tea... CartCar.Cat... BoarBar.Oar... | expect_verdict 1 "can't tell"

{ rows @Hut; blank_lines; } | expect_verdict 0 "par 0"
{ rows @Hut; blank_lines; rows ....; } | expect_verdict 1 "line 4: a row has to have 1 to 14 squares"
