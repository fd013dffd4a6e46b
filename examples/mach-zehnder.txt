# Two arms of equal length, with a glass wedge in one of them.
title Mach-Zehnder interferometer
board 12 x 8
mirrors 4

source laser
lens expander
splitter split
filter wedge
splitter join
screen fringes
screen inverse

beam laser -> expander -> split
beam split.through -> wedge -> join.in
beam split.reflect -> join.side
beam join.through -> fringes
beam join.reflect -> inverse

spacing laser -> expander 2
match split -> wedge -> join = split -> join
