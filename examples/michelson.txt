# The arms are longer than the case is deep, so one of them has to fold.
title Michelson interferometer
board 14 x 7
mirrors 4

source laser
splitter cube
reflector fixed
reflector moving
lens eyepiece
screen fringes heading south

beam laser -> cube.through -> moving
beam cube.reflect -> fixed
beam cube.side -> eyepiece -> fringes

spacing cube -> moving 9
spacing eyepiece -> fringes 2..4
match cube -> moving = cube -> fixed
