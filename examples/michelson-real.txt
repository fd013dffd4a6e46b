# The laser's tube is inside the case, and there's room to reach each adjusting screw.
title Michelson interferometer, with real parts
board 20 x 10
mirrors 4
clearance 1

source laser before 5
splitter cube before 1 after 1 beside 1
reflector fixed
reflector moving after 2 beside 1 clear 2
lens eyepiece
screen fringes heading south beside 2

beam laser -> cube.through -> moving
beam cube.reflect -> fixed
beam cube.side -> eyepiece -> fringes

spacing cube -> moving 9
spacing eyepiece -> fringes 2..4
match cube -> moving = cube -> fixed
