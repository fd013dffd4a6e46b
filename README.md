# beambench

Lays out lenses, splitters and screens on a pegboard. You list the parts and the order in which light visits them. It finds a hole for each, adds right-angle mirrors to fold the beams and match their lengths, and draws the bench as SVG. If it can't, it names the beam that didn't fit, and says whether a few more mirrors would do.

    stet build -o tmp/beambench
    tmp/beambench examples/michelson.txt --out tmp/michelson.svg

With no file it reads standard input, and with no `--out` it prints the picture. `--seed 1` may give another layout, and `--effort 10` searches ten times as long.

It exits with 1 if the plan didn't fit, 2 for a mistake in the plan or the options, and 3 if the picture couldn't be written.

`--out` won't overwrite a plan: it exits with 2 and leaves the file alone. Any file with a line that begins as a plan's does counts as one, in UTF-8, or in UTF-16 of either byte order, though only UTF-8 is accepted as input. Two limits remain:
- A plan in UTF-16 with no byte order mark, or in UTF-32, isn't recognized, and is overwritten.
- The file is looked at before the search, and again just before the finished picture is written. A plan that's saved there after that last look, while the picture is going to the disk, is lost.

## A plan

    title Michelson interferometer
    board 14 x 7    # holes across and down
    mirrors 4       # how many you own

    source laser
    splitter cube
    reflector fixed
    reflector moving
    lens eyepiece
    screen fringes heading south

    beam laser -> cube.through -> moving
    beam cube.reflect -> fixed
    beam cube.side -> eyepiece -> fringes

    spacing cube -> moving 9
    spacing eyepiece -> fringes 2..4
    match cube -> moving = cube -> fixed

Lines can be in any order. A `#` starts a comment on any line, even a title's, so `title Bench #2` is drawn as "Bench". A line ends at a line feed, a carriage return, CRLF, a vertical tab, a form feed, U+0085, U+2028 or U+2029, in any mix. Lengths are in grid steps, and hole `1,1` is at the top left. examples/ has more plans.

| Line | Meaning |
|-|-|
| `source`, `lens`, `filter`, `splitter` or `screen`, and a name | A part. Use `filter` for anything else that light goes straight through, such as a slit or a slide. |
| `reflector` and a name | One of your mirrors, set to send a beam straight back. |
| `at 3,2` or `heading east`, after a part's name | Fixes its hole, or the way that the light travels there. At a splitter, that's from `.in` to `.through`. |
| `before 3`, `after 1` or `beside 1`, after a part's name | Gives it a body, which reaches that many holes against its heading, along it, or to each side. |
| `clear 1`, after a part's name | Keeps every other mount and body more than that many holes from the part and its body. |
| `clearance 1` | The same, for every added mirror and each part with no `clear` of its own. Without this line it's 0. |
| `blocked 3,2` or `blocked 3,2 to 5,4` | Holes that no mount or beam may use. |
| `beam a -> b -> c` | Beams from each part to the next. |
| `spacing a -> b -> c 6` | The length of a path. `4..6` is a range, and `4..` a minimum. |
| `match a -> b = a -> c -> d` | Two or more paths that must be equally long. |

A splitter has four faces. Light that enters at `.in` leaves by `.through`, straight ahead, and by `.reflect`, to whichever side suits the layout. `.side` is opposite `.reflect`: a second beam can join there, and light that comes back leaves there. A beam arrives at `.in` unless you name another face, and in the middle of a chain the face you name is the one it leaves by.

### Bodies and clear room

    clearance 1
    source laser before 5
    reflector moving after 2 beside 1 clear 2

A body is a rectangle that turns with its part, so a laser's tube is `before` and a screen's stand is `after`. It lies wholly on the board, and covers no blocked hole, mirror or other part. A beam enters it only on the straight stretch that starts or ends at that part's own hole. `at`, spacings, matches and lengths all go by the parts' own holes. examples/michelson-real.txt is a whole plan.

For clear room, a diagonal step counts as one, so `clear 1` empties the ring of holes around a part. Between two mounts, the larger number applies. Clear room may be crossed by beams, overlap other clear room or blocked holes, and overhang the board.

Each of these numbers is from 0 to 9,999. The words after a name go in any order, once each. If parts have both `at` and `heading`, it's a mistake for a body to be off the board or on a blocked hole, or for two of them to overlap or stand too close. Any other lack of room is a plan that doesn't fit.

## The picture

Bodies are pale blue, blocked holes are hatched, and clear room isn't drawn. The list of mounts gives each body's top left and bottom right corners.

Every row of the lists reads from left to right, even with Hebrew or Arabic names, and each name looks as it does on its label.

Each straight stretch is labeled with its steps. `7 of 9` is a 7-step stretch of a folded beam that's 9 steps in all. If a board is too crowded for its labels, its holes are drawn further apart, so long names make a larger picture.

## When it doesn't fit

    $ sed 's/^mirrors 4/mirrors 2/' examples/michelson.txt | tmp/beambench
    beambench: line 14: there's no way to fit the beam cube.reflect -> fixed along with the beams before it, on a 14 x 7 board with 2 mirrors
    beambench: it would fit with 3 mirrors, 1 more than you own

"There's no way" means that the search ruled out every layout. If it says that it "gave up", a layout may still exist, and a higher `--effort` or another `--seed` may find it. A plan of a dozen parts usually takes under a second, or a second or two with bodies, and giving up takes about ten.

If beams join two parts that have `at`, directly or through other parts, and the blocked holes leave no route between them, both lines say "no way", however many mirrors you own. Look for a divider that lacks its gap.

The second line is about the whole plan, with up to four more mirrors and nothing else changed. It says one of three things:
- `it would fit with 3 mirrors, 1 more than you own`. Write the first number on your `mirrors` line, and the same options give a picture. It's the smallest number that does with those options, though a higher `--effort` may manage with fewer. If that picture uses fewer mirrors than the number, the line ends with how many, as in `it would fit with 10 mirrors, 1 more than you own, but that picture uses only 9`. Those are all that you need to build it.
- `there's no way with up to 4 more mirrors either`. The search ruled out every layout.
- `gave up trying with up to 4 more mirrors`. A layout may still exist, and a higher `--effort` may settle it.

It usually adds a second or less, which includes laying out the picture that it advises, and up to about five if it gives up. Once it has found a layout, each smaller number that's hard to settle can add about ten.

## What's proved, checked and tested

**Checked on every run.** The search isn't proved, so its layout is checked before it's drawn, and the program stops if the check fails. It's proved that the check passes exactly the layouts that keep these rules (src/promises.stet):
- Each beam runs from the face you asked it to leave to the face you asked it to reach, and turns on the way only at right angles, each with a mirror.
- No beam passes through a mount or a blocked hole, or leaves the board.
- Each body is wholly on the board, and covers no blocked hole, mirror, or other part's hole or body.
- No beam passes through a body, except on a stretch that starts or ends at that part's own hole.
- Every part and added mirror has the clear room that you asked for.
- Matched paths have the same number of steps, and spacings are kept.
- The mirrors, counting reflectors, are no more than you own.
- Each mount is on the board, in an unblocked hole of its own, and fixed parts are where and how you fixed them.

That proof starts at the plan as it was read, and stops at the layout. It says nothing about the plan's text or the picture. So it's only tested that a plan can't turn a beam at a lens or a filter.

**Proved about "no way".** These shortcuts in the search are proved never to rule out something that could work, on a board of any size:
- The turns that a beam needs to reach a hole or to gain some length, and the test of whether it can still arrive with the steps and turns that it has left (src/turns.stet, and `can_arrive` in src/search/legs.stet).
- The fewest steps that a stretch or a beam needs to clear the bodies and clear room at its ends (src/proofs/margins.stet).
- The range of lengths that those minimums, the spacings and the matches leave for each beam (src/lengths.stet). That proof takes it as given that no beam has more than two steps for each hole on the board.

How the search uses them, its other shortcuts, and that it tries everything else are only tested. So "no way" as a whole isn't proved.

**Proved about more mirrors** (src/advice.stet). If a number is advised:
- It's one to four more than you own, and at most 9,999.
- The search finds a layout with that number, at the same seed and effort.
- The search finds none with any number between yours and that one. But it may only have given up, so you may need fewer mirrors than you're told. If the first line says "gave up", even your own may be enough.
- The count behind "uses only" is the number of mirrors, with reflectors, in the layout that a run with the advised number draws.

It's only tested that the advised number then gives a picture, that the line is worded correctly and has its ending just when it should, and that its "no way" is true. The advice can also give up when some number would do. That the command hands your `--seed` and `--effort` on to the advice is neither proved nor tested.

**Proved about files.** Nothing is saved until a layout has passed the check, and never over a file that was found to hold a plan. The last look at the file comes after the search and the drawing. Recognizing a plan, and that what's saved is the layout's picture, are only tested.

**Only tested.** The large benches here have up to about 30 parts, on up to 30 x 20 holes. Each is grown from a layout, so it's known to fit. Those with bodies and clear room have about a dozen parts, on up to 44 x 29 holes.
- Reading the plan. 600 large benches, and 300 with bodies, are written out in varied spellings, and each has to read back the same. So do 300 with mixed line breaks. Mistakes in a plan are tested by examples.
- That "no way" is true, and that the right beam is named. These are compared with a search that tries everything, on about 2,900 plans of up to eight parts, and 2,300 more with bodies and clear room. None of 1,200 large benches or 900 with bodies may be ruled out, and 100 that are given one impossible spacing have to name its beam.
- That blocked holes leave no route between two fixed parts (src/walls.stet). That's compared with a walk from hole to hole, on 5,000 boards with random walls.
- That a layout is found, with the fewest mirrors possible. That holds on those small plans. On a large one the search may give up, or use more mirrors than it needs.
- The advice on more mirrors. It's compared with the search that tries everything, on about 700 small plans. On 300 large benches that are at most four mirrors short, it may give up but never says "no way", and each number that it advises is tried. For about 150 more pieces of advice, the line's ending is compared with the mirrors that are drawn in the advised number's picture.
- That the picture shows what you asked for, on 1,000 large layouts, 300 with bodies and some hundreds that the search found. A test reads each mount from its drawn shape and each hole from the numbered dots, shines light through them, and follows every beam to the part and face that the plan names. It also checks the holes under each body, the clear room, and the arrows, stops, blocked holes, colors and lists.
- That the picture can be read. Each name and length has to be plainly by its own mount or stretch, and hide no mount, arrow, other beam or other label. A name may lie only on its own part's body, and a length only on one that its stretch enters. Text has to stay on its label and on the page, at the widths of Helvetica, Arial or Liberation Sans. That's tested on the same layouts, and with long names on 500 narrow or full boards.
- That the lists' rows keep their order. That's tested on 200 large layouts whose names mix scripts and digits, against a model of Unicode's rules for the direction of text, and not in a real viewer.

**Not tested.** How text looks in a viewer that has none of those fonts, or how wide it is in letters other than Latin, Greek and Cyrillic. Wider letters could run off their label.
