# beambench

beambench lays out lenses, splitters and screens on a pegboard, for someone who has to fit an optics exhibit into a display case. You write a plan, which lists the parts and the order in which light visits them. The program finds a hole for each part, adds right-angle mirrors to fold the beams and match their lengths, and draws the bench as SVG. If it can't, it names the beam that didn't fit, and says whether a few more mirrors would do.

## A first bench

This is the plan in examples/michelson.txt:

    # The arms are longer than the case is deep, so one of them has to fold.
    title Michelson interferometer
    board 14 x 7
    mirrors 4

    source laser
    splitter cube
    reflector fixed
    reflector moving
    lens eyepiece
    screen fringes heading south

    beam laser -> cube.through -> moving
    beam cube.reflect -> fixed
    beam cube.side -> eyepiece -> fringes

    spacing cube -> moving 9
    spacing eyepiece -> fringes 2..4
    match cube -> moving = cube -> fixed

The board has 14 holes across and 7 down, and you own four mirrors. The splitter sends the laser's light down two arms, which both have to be 9 steps long. To build the program and lay out this plan, run these commands in the project's folder:

    stet build -o tmp/beambench
    tmp/beambench examples/michelson.txt --out tmp/michelson.svg

Open tmp/michelson.svg in a browser. It shows where each part stands and how it's turned, and that the bench uses three of your four mirrors. There are more plans in examples/.

## Writing a plan

A plan is a text file with one statement on each line, in any order. Lengths are in grid steps, and hole `1,1` is at the top left. A `#` starts a comment on any line, even a title's, so `title Bench #2` is drawn as "Bench".

| Write | What it does |
|-|-|
| `board 14 x 7` | It gives the number of holes across and down. Every plan needs this line. |
| `mirrors 4` | It says how many mirrors you own. Every plan needs this line too. |
| `title` and some words | It puts a title on the picture. |
| `source`, `lens`, `filter`, `splitter` or `screen`, and a name | It adds a part. Use `filter` for anything else that light goes straight through, such as a slit or a slide. |
| `reflector` and a name | It adds a part that sends a beam straight back, and takes one of your mirrors. |
| `at 3,2` or `heading east`, after a part's name | It fixes the part's hole, or the way that the light travels there. At a splitter, that's from `.in` to `.through`. |
| `blocked 3,2` or `blocked 3,2 to 5,4` | It marks holes that no mount or beam may use. |
| `beam a -> b -> c` | It runs a beam from each part to the next. |
| `spacing a -> b -> c 6` | It sets the length of a path. `4..6` is a range, and `4..` is a minimum. |
| `match a -> b = a -> c -> d` | It makes two or more paths equally long. |

A splitter has four faces. Light that enters at `.in` leaves by `.through`, straight ahead, and by `.reflect`, to whichever side suits the layout. `.side` is opposite `.reflect`: a second beam can join there, and light that comes back leaves there. A beam arrives at `.in` unless you name another face, and in the middle of a chain the face you name is the one it leaves by.

### Bodies and clear room

A real part may be larger than one hole, or need room for your fingers. examples/michelson-real.txt is a whole plan with such parts.

| Write | What it does |
|-|-|
| `before 3`, `after 1` or `beside 1`, after a part's name | It gives the part a body, which reaches that many holes against its heading, along it, or to each side. |
| `clear 1`, after a part's name | It keeps every other mount and body more than that many holes from the part and its body. |
| `clearance 1` | It does the same for every added mirror, and for each part with no `clear` of its own. Without this line the clearance is 0. |

Each of these numbers is from 0 to 9,999. The words after a name go in any order, once each, as in `reflector moving after 2 beside 1 clear 2`.

A body is a rectangle that turns with its part, so a laser's tube is `before` and a screen's stand is `after`. It lies wholly on the board, and covers no blocked hole, mirror or other part. A beam enters it only on the straight stretch that starts or ends at that part's own hole. `at`, spacings, matches and lengths all go by the parts' own holes.

For clear room, a diagonal step counts as one, so `clear 1` empties the ring of holes around a part. Between two mounts, the larger number applies. Clear room may be crossed by beams, overlap other clear room or blocked holes, and overhang the board.

If parts have both `at` and `heading`, it's a mistake for a body to be off the board or on a blocked hole, or for two of them to overlap or stand too close. Any other lack of room for a body or its clear room is a plan that doesn't fit.

## Reading the picture

Each straight stretch of a beam is labeled with its steps. `7 of 9` is a 7-step stretch of a folded beam that's 9 steps in all. If a board is too crowded for its labels, its holes are drawn further apart, so long names make a larger picture.

Bodies are pale blue, blocked holes are hatched, and clear room isn't drawn. The list of mounts gives each body's top left and bottom right corners. Every row of the lists reads from left to right, even with Hebrew or Arabic names, and each name looks as it does on its label.

## When it doesn't fit

With only two mirrors, the first plan gets these two lines in place of a picture:

    $ sed 's/^mirrors 4/mirrors 2/' examples/michelson.txt | tmp/beambench
    beambench: line 14: there's no way to fit the beam cube.reflect -> fixed along with the beams before it, on a 14 x 7 board with 2 mirrors
    beambench: it would fit with 3 mirrors, 1 more than you own

The first line names the beam. "There's no way" means that the search ruled out every layout. If the line says that it "gave up", a layout may still exist, and a higher `--effort` or another `--seed` may find it.

The second line is advice about the whole plan, with up to four more mirrors and nothing else changed. It says one of three things:
- `it would fit with 3 mirrors, 1 more than you own` means that you can write the first number on your `mirrors` line, and the same options will give a picture. It's the smallest number that does with those options, though a higher `--effort` may manage with fewer. If that picture uses fewer mirrors than the number, the line ends with how many, as in `it would fit with 10 mirrors, 1 more than you own, but that picture uses only 9`. Those are all that you need to build it.
- `there's no way with up to 4 more mirrors either` means that the search ruled out every layout.
- `gave up trying with up to 4 more mirrors` means that a layout may still exist, and a higher `--effort` may settle it.

If beams join two parts that have `at`, directly or through other parts, and the blocked holes leave no route between them, both lines say "no way", however many mirrors you own. Look for a divider that lacks its gap.

A plan of a dozen parts usually takes under a second, or a second or two with bodies, and giving up takes about ten. The advice usually adds a second or less, and up to about five if it gives up. Once it has found a layout, each smaller number that's hard to settle can add about ten.

## Options and files

With no file the program reads standard input, and with no `--out` it prints the picture. `--seed 1` may give another layout, and `--effort 10` searches ten times as long.

It exits with 1 if the plan didn't fit, 2 for a mistake in the plan or the options, and 3 if the picture couldn't be written.

A plan has to be in UTF-8. Its lines may end with a line feed, a carriage return, CRLF, a vertical tab, a form feed, U+0085, U+2028 or U+2029, in any mix.

`--out` won't overwrite a plan: it exits with 2 and leaves the file alone. Any file with a line that begins as a plan's does counts as one, in UTF-8, or in UTF-16 of either byte order. This has two limits:
- A plan in UTF-16 with no byte order mark, or in UTF-32, isn't recognized, and is overwritten.
- The file is looked at before the search, and again just before the finished picture is written. A plan that's saved there after that last look, while the picture is going to the disk, is lost.

## What you can trust

Every layout is checked against your plan before it's drawn, and that check is proved right. Reading your plan, drawing the picture and saying "no way" are only tested. The search may miss a layout, or use more mirrors than it needs.

### What's checked on every run

The search isn't proved, so the program checks its layout, and stops if the check fails. It's proved that the check passes exactly the layouts that keep these rules (src/promises.stet):
- Each beam runs from the face you asked it to leave to the face you asked it to reach, and turns on the way only at right angles, each with a mirror.
- No beam passes through a mount or a blocked hole, or leaves the board.
- Each body is wholly on the board, and covers no blocked hole, mirror, or other part's hole or body.
- No beam passes through a body, except on a stretch that starts or ends at that part's own hole.
- Every part and added mirror has the clear room that you asked for.
- Matched paths have the same number of steps, and spacings are kept.
- The mirrors, counting reflectors, are no more than you own.
- Each mount is on the board, in an unblocked hole of its own, and fixed parts are where and how you fixed them.

That proof starts at the plan as it was read, and stops at the layout. It says nothing about the plan's text or the picture.

### What else is proved

**If you're advised a number of mirrors,** it's one to four more than you own, and at most 9,999. The search finds a layout with that number, at the same seed and effort, and the count behind "uses only" is the number of mirrors in that layout, with reflectors. The search finds no layout with any number between yours and that one (src/advice.stet). But it may only have given up, so you may need fewer mirrors than you're told. If the first line says "gave up", even your own may be enough.

**Nothing is saved** until a layout has passed the check, and never over a file that was found to hold a plan. The last look at the file comes after the search and the drawing (src/main.stet).

**Three of the search's shortcuts** never rule out something that could work, on a board of any size:
- One works out the turns that a beam needs to reach a hole or to gain some length, and whether it can still arrive with the steps and turns that it has left (src/turns.stet, and `can_arrive` in src/search/legs.stet).
- One works out the fewest steps that a stretch or a beam needs to clear the bodies and clear room at its ends (src/proofs/margins.stet).
- One works out the range of lengths that those minimums, the spacings and the matches leave for each beam (src/lengths.stet). That proof takes it as given that no beam has more than two steps for each hole on the board.

### What's only tested

The tests use small plans of up to eight parts, and large ones that are known to fit. The large ones have up to about 30 parts on 30 x 20 holes, or about a dozen parts with bodies on up to 44 x 29 holes.

- **Your plan is read as you wrote it.** Large plans are written out with varied spellings and line breaks, and have to read back the same. Mistakes are tested by examples, and it's only tested that a plan can't turn a beam at a lens or a filter.
- **"No way" is true, and the right beam is named.** This isn't proved as a whole, since no proof covers how the search uses those three shortcuts, its other shortcuts, or that it tries everything else. Small plans are compared with a search that tries everything, and no large one may be ruled out. The check for a divider with no gap is compared with a walk from hole to hole.
- **A layout is found, with the fewest mirrors possible.** That holds on the small plans. On a large one the search may give up, or use more mirrors than it needs.
- **The advice is right.** The tests check that its number gives a picture, that its "no way" is true, and that its line is worded correctly and has its ending just when it should. The advice can give up when some number would do.
- **The picture shows what you asked for.** A test reads each mount from its drawn shape, shines light through them, and follows every beam to the part and face that the plan names. It also checks the bodies, clear room, arrows, stops, blocked holes, colors and lists.
- **The picture can be read.** Each name and length has to be plainly by its own mount or stretch, and hide no mount, arrow, other beam or other label. A name may lie only on its own part's body, and a length only on one that its stretch enters. Text has to stay on its label and on the page, at the widths of Helvetica, Arial or Liberation Sans.
- **The lists' rows keep their order in any script.** That's tested against a model of Unicode's rules for the direction of text, and not in a real viewer.
- **`--out` recognizes a plan,** and what it saves is the layout's picture.

### What's neither proved nor tested

- Nothing checks that the command hands your `--seed` and `--effort` on to the advice.
- Nothing checks how text looks in a viewer that has none of those three fonts, or how wide it is in letters other than Latin, Greek and Cyrillic. Wider letters could run off their label.
