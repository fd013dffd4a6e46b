#!/bin/sh
# Runs the built program, $PROGRAM, on the largest boards and on long plans.
set -eu

# Lays out the plan on standard input, and checks the picture for some text.
expect_picture() {
  "$PROGRAM" > picture.svg
  grep -qF -- "$1" picture.svg || { echo "expected '$1' in the picture"; exit 1; }
}

expect_picture 'uses 2 of 9,999 mirrors' <<PLAN
board 9999 x 9999
mirrors 9999
source laser
splitter split
splitter join
screen wall
beam laser -> split.through -> join.in
beam split.reflect -> join.side
beam join.through -> wall
spacing split.through -> join 9999
match split.through -> join = split.reflect -> join
PLAN

expect_picture 'wall (screen) at 9999,9999' <<PLAN
board 9999 x 9999
mirrors 9999
blocked 5000,1 to 5000,9000
source laser at 1,1 heading east
screen wall at 9999,9999 heading south
beam laser -> wall
PLAN

# Prints a plan for a row of this many beams.
chain() {
  printf 'board 9999 x 1\nmirrors 0\nsource part0\nscreen part%s\n' "$1"
  seq 1 "$(($1 - 1))" | sed 's/^/lens part/'
  seq 1 "$1" | awk '{ print "beam part" $1 - 1 " -> part" $1 }'
}

chain 3900 | expect_picture 'part3899 → part3900'

# This is deeper than the search goes, so it has to give up and not overflow its stack.
code=0
chain 4100 | "$PROGRAM" > picture.svg 2> err || code=$?
[ "$code" = 1 ]
grep -qF 'gave up trying to fit the beam' err
