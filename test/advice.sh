#!/bin/sh
# Follows the advice of the built program, $PROGRAM, on a plan that takes the whole search.
set -eu
. "$(dirname "$0")/helpers.sh"

cat > plan <<PLAN
board 16 x 10
mirrors 9
blocked 11,6 to 12,6
source s
splitter a
lens l1
filter f1 beside 1
splitter b
splitter c
filter f2
screen w
lens l2 clear 1
lens l3
beam s -> a.through -> l1 -> f1 -> a.side
beam a.reflect -> b.through
beam b.side -> c.reflect -> f2
beam b.in -> w
beam f2 -> l2 -> c.through
beam c.side -> l3 -> b.reflect
spacing l2 -> c 10
match f1 -> a = c -> l3
match a -> b = l3 -> b
PLAN

advice='it would fit with 10 mirrors, 1 more than you own, but that picture uses only 9'
expect_advice "$advice" plan
sed 's/^mirrors 9$/mirrors 10/' plan | expect_picture 'uses 9 of 10 mirrors'
