# The laser and the viewing screen are built into the case, and so is a power supply.
title Holography bench
board 18 x 11
mirrors 8
blocked 8,5 to 10,7

source laser at 1,2 heading east
filter shutter
splitter split
lens expander
filter slide
lens imager
filter dimmer
splitter join
screen plate at 16,11 heading south

beam laser -> shutter -> split
beam split.through -> expander -> slide -> imager -> join.in
beam split.reflect -> dimmer -> join.side
beam join.through -> plate

spacing expander -> slide 4
spacing slide -> imager 8
spacing imager -> join -> plate 8
match split -> expander -> slide -> imager -> join = split -> dimmer -> join
