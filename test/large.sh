#!/bin/sh
# Runs the built program, $PROGRAM, on the largest boards and on long plans.
set -eu
. "$(dirname "$0")/helpers.sh"

expect_picture 'uses 2 of 9,999 mirrors' <<PLAN
board 9999 x 9999
mirrors 9999
source laser
splitter split
splitter join
screen wall
beam laser -> split.through -> join.in
beam split.reflect -> join.side
beam join.through -> wall
spacing split.through -> join 9999
match split.through -> join = split.reflect -> join
PLAN

expect_picture 'wall (screen) at 9999,9999' <<PLAN
board 9999 x 9999
mirrors 9999
blocked 5000,1 to 5000,9000
source laser at 1,1 heading east
screen wall at 9999,9999 heading south
beam laser -> wall
PLAN

expect_picture 'laser (source) at 9998,5000, covers 1,1 to 9998,9999' <<PLAN
board 9999 x 9999
mirrors 9999
source laser heading east before 9997 beside 4999
screen wall beside 4999
beam laser -> wall
PLAN

expect_picture 'uses 2 of 9,999 mirrors' <<PLAN
board 9999 x 9999
mirrors 9999
clearance 1000
source laser before 3000 beside 500
splitter split before 300 after 300 beside 300
splitter join beside 200
screen wall after 20 beside 900
beam laser -> split.through -> join.in
beam split.reflect -> join.side
beam join.through -> wall
match split.through -> join = split.reflect -> join
PLAN

# These dozen parts take about a second.
expect_picture 'uses 2 of 8 mirrors' <<PLAN
board 30 x 20
mirrors 8
clearance 1
source laser before 4 beside 1
filter shutter beside 1
splitter split before 1 after 1 beside 1
lens expander beside 1
filter slide beside 2
lens imager before 1 after 1
filter dimmer beside 1
lens spreader beside 1
splitter join before 1 after 1 beside 1 clear 2
filter polarizer beside 1
lens eyepiece beside 1
screen plate after 1 beside 2
beam laser -> shutter -> split
beam split.through -> expander -> slide -> imager -> join.in
beam split.reflect -> dimmer -> spreader -> join.side
beam join.through -> polarizer -> eyepiece -> plate
spacing expander -> slide 4
spacing slide -> imager 8
match split -> expander -> slide -> imager -> join = split -> dimmer -> spreader -> join
PLAN

expect_advice 'it would fit with 4 mirrors, 4 more than you own' <<PLAN
board 9999 x 9999
mirrors 0
blocked 5000,1 to 5000,9000
source laser at 1,1 heading east
screen wall at 9999,1 heading east
beam laser -> wall
PLAN

expect_advice "there's no way with up to 4 more mirrors either" <<PLAN
board 9999 x 9999
mirrors 9999
source laser at 1,1 heading east
screen wall at 9999,9999 heading west
beam laser -> wall
PLAN

# Prints a plan with a divider from corner to corner, of this many single holes.
diagonal() {
  printf 'board 9999 x 9999\nmirrors 9999\nsource a at 1,1\nscreen b at 9999,9999\nbeam a -> b\n'
  seq 1 "$1" | awk '{ print "blocked " $1 "," 10000 - $1 }'
}

diagonal 9998 | expect_picture 'uses 1 of 9,999 mirrors'
diagonal 9999 | expect_advice "there's no way with up to 4 more mirrors either"
expect_text err 'no way to fit the beam a -> b'

# Prints a plan for a thousand reflectors, with this many mirrors.
reflectors() {
  printf 'board 9999 x 9999\nmirrors %s\n' "$1"
  seq 1 1000 | sed 's/.*/source s& at 1,& heading east\nreflector r& at 3,&\nbeam s& -> r&/'
}

reflectors 999 | expect_advice 'it would fit with 1000 mirrors, 1 more than you own'
reflectors 1000 | expect_picture 'uses 1000 of 1,000 mirrors'

# Prints a plan for a row of this many beams.
chain() {
  printf 'board 9999 x 1\nmirrors 0\nsource part0\nscreen part%s\n' "$1"
  seq 1 "$(($1 - 1))" | sed 's/^/lens part/'
  seq 1 "$1" | awk '{ print "beam part" $1 - 1 " -> part" $1 }'
}

chain 3900 | expect_picture 'part3899 → part3900'
chain 3900 | sed 's/^lens .*/& after 1/' | expect_picture ', covers '

# This is deeper than the search goes, so it has to give up and not overflow its stack.
chain 4100 | expect_advice 'gave up trying with up to 4 more mirrors. A higher --effort may find a way'
expect_text err 'gave up trying to fit the beam'
