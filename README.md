# beambench

Lays out lenses, splitters and screens on a pegboard. You list the parts and the order in which light visits them. It finds a hole for each, adds right-angle mirrors to fold the beams and match their lengths, and draws the bench as SVG. If it can't, it names the beam that didn't fit.

    stet build -o tmp/beambench
    tmp/beambench examples/michelson.txt --out tmp/michelson.svg

With no file it reads standard input, and with no `--out` it prints the picture. `--seed 1` may give another layout, and `--effort 10` searches ten times as long.

It exits with 1 if the plan didn't fit, 2 for a mistake in the plan or the options, and 3 if the picture couldn't be written.

## A plan

    title Michelson interferometer
    board 14 x 7    # holes across and down
    mirrors 4       # how many you own

    source laser
    splitter cube
    reflector fixed
    reflector moving
    lens eyepiece
    screen fringes heading south

    beam laser -> cube.through -> moving
    beam cube.reflect -> fixed
    beam cube.side -> eyepiece -> fringes

    spacing cube -> moving 9
    spacing eyepiece -> fringes 2..4
    match cube -> moving = cube -> fixed

Lines can be in any order. Lengths are in grid steps, and hole `1,1` is at the top left. examples/ has more plans.

| Line | Meaning |
|-|-|
| `source`, `lens`, `filter`, `splitter` or `screen`, and a name | A part. Use `filter` for anything else that light goes straight through, such as a slit or a slide. |
| `reflector` and a name | One of your mirrors, set to send a beam straight back. |
| `at 3,2` or `heading east`, after a part's name | Fixes its hole, or the way that the light travels there. |
| `blocked 3,2` or `blocked 3,2 to 5,4` | Holes that no mount or beam may use. |
| `beam a -> b -> c` | Beams from each part to the next. |
| `spacing a -> b -> c 6` | The length of a path. `4..6` is a range, and `4..` a minimum. |
| `match a -> b = a -> c -> d` | Two or more paths that must be equally long. |

A splitter has four faces. Light that enters at `.in` leaves by `.through`, straight ahead, and by `.reflect`, to whichever side suits the layout. `.side` is opposite `.reflect`: a second beam can join there, and light that comes back leaves there. A beam arrives at `.in` unless you name another face, and in the middle of a chain the face you name is the one it leaves by.

In the picture, each straight stretch is labeled with its steps. `7 of 9` is a 7-step stretch of a folded beam that's 9 steps in all. Where a name or a length could be taken for a neighbor's, a thin line joins it to its own mount or stretch.

## When it doesn't fit

    $ sed 's/^mirrors 4/mirrors 2/' examples/michelson.txt | tmp/beambench
    beambench: line 14: there's no way to fit the beam cube.reflect -> fixed along with the beams before it, on a 14 x 7 board with 2 mirrors

"There's no way" means that the search ruled out every layout. If it says that it "gave up", a layout may still exist. A plan of a dozen parts usually takes under a second, and giving up takes about ten.

## What's proved, checked and tested

**Checked on every run.** The search isn't proved, so its layout is checked before it's drawn, and the program stops if the check fails. It's proved that a layout which passes the check keeps these rules (src/promises.stet):
- Each beam runs from the face you asked it to leave to the face you asked it to reach, and turns on the way only at right angles, each with a mirror.
- No beam passes through a mount or a blocked hole.
- Matched paths have the same number of steps, and spacings are kept.
- The mirrors, counting reflectors, are no more than you own.
- Each mount is on the board, in an unblocked hole of its own, and fixed parts are where and how you fixed them.

**Only tested:**
- Reading the plan.
- That a layout is found, that "no way" is true, and that the right beam is named. These are compared with a search that tries everything, on 2,000 small plans. On those it also uses the fewest mirrors possible, but on a large plan it may not.
- That the picture shows the layout. A test reads the mounts back from the SVG, shines light through them, and compares that with the drawn beams and their labels.
