# Reviews

## 2027-01-09, at 48954f6

One small bug, in the lists under the picture, and three gaps for the owner. I saw no wrong layout, false "no way" or panic.

### What I tried
- 5,843 random plans on boards of up to 6 x 5, against a separate search that tries everything. They had loops, beams from a splitter to itself, paths that repeat a beam, bodies and fixed parts. Every "no way", advised number and count of mirrors used agreed.
- 702 random plans of up to about 13 parts, on up to 24 x 14 holes. All 102 advised numbers gave a picture. Then 227 harder plans with just enough mirrors, and boards of up to 9999 x 9999. The slowest run took 21 s.
- A plan cut short at every byte, CRLF, odd spaces, markup and control characters in a title, names such as `-` and `2`, and the program piped into itself.
- `--out` as a hard link to a plan, a dangling link and a folder, and a full disk on standard output.
- Pictures in Chromium, with Latin, Cyrillic, Hebrew and Arabic text.

### Bug: with Hebrew or Arabic names, the lists show beams going the wrong way

    board 5 x 5
    mirrors 1
    source לייזר at 1,1 heading east
    screen מסך at 5,3 heading south
    beam לייזר -> מסך

**Right answer:** in the list of beams, the arrow points from the source's name to the screen's, as it does for `laser` and `wall`. NOTES.md allows names "of any script", and rule 6 says that the light goes where the picture shows.

**What it did:** it exits with 0, and the board is drawn correctly. But in Chromium the row under "Beams" appears, from left to right, as `2 + 4 = 6 :SCREEN → SOURCE`, so the arrow points from the screen at the source. Arabic names do the same, and a row under "Spacings" shows its whole path backwards. The SVG's text is in the right order, so this only shows in a viewer.

### Gaps for the owner to decide
README.md or NOTES.md allows for each of these, so I don't count them as bugs.

**1. You can be told to buy mirrors that you don't need.** This plan gives up, and then says `it would fit with 10 mirrors, 1 more than you own`. With `mirrors 10`, the picture says `uses 9 of 10 mirrors`, so the nine that you own are enough.

    board 16 x 10
    mirrors 9
    blocked 11,6 to 12,6
    source s
    splitter a
    lens l1
    filter f1 beside 1
    splitter b
    splitter c
    filter f2
    screen w
    lens l2 clear 1
    lens l3
    beam s -> a.through -> l1 -> f1 -> a.side
    beam a.reflect -> b.through
    beam b.side -> c.reflect -> f2
    beam b.in -> w
    beam f2 -> l2 -> c.through
    beam c.side -> l3 -> b.reflect
    spacing l2 -> c 10
    match f1 -> a = c -> l3
    match a -> b = l3 -> b

Of the 227 plans that were known to fit with the mirrors owned, 6 were advised to get one to three more. The first line did say "gave up" each time, but the second has no such doubt in it. The ticket's first must-hold requires the 10, since 9 gives no picture. Should the line also say when the layout needs fewer?

**2. The advice can give up where your own reruns would find the number.** This plan gets `gave up trying with up to 4 more mirrors`. With `mirrors 7` and the same options it gives a picture in about 2 s, so the ticket would have it say `it would fit with 7 mirrors, 4 more than you own`. With `--effort 2` it does.

    board 24 x 11
    mirrors 3
    blocked 7,11 to 8,11
    source s1 at 8,2
    source s2
    lens l2
    lens l1 at 8,9 heading west
    filter f2 heading south
    filter f1
    filter f3
    screen w
    splitter c
    reflector r heading east
    beam s2 -> l2
    beam s1 -> l1
    beam l2 -> f2
    beam l1 -> f1
    beam f2 -> f3 -> w
    beam f1 -> c.reflect -> r
    spacing f2 -> f3 -> w 16
    match f1 -> c -> r = f2 -> f3 -> w = s2 -> l2

Of the 702 plans, 481 didn't fit and 75 of those got the gave-up line. Three of the 75 gave a picture with four more mirrors. Is the shorter wait worth those misses? This goes with the open question in NOTES.md.

**3. `--out` can overwrite a plan in two rare cases,** with exit code 0 and no warning. One is a plan that's saved to that file while the search is running. The other is a plan in UTF-16, which the program doesn't accept as input either.

## 2027-01-09, at 44be40b

A second look at the same code, where the review above didn't look. I found no new bug, and two more gaps for the owner. The bug and the gaps above are still open.

### What I tried
- About 6,100 random plans on up to 16 x 10 holes, each written three ways: flipped or turned, renamed, reordered and with another seed. The exit code, the mirrors used, the line that's blamed and the advice always agreed. I left out 149 more that took over 3 s.
- 2,940 of the random plans against the program from before the ticket (39555f9), with random seeds and efforts of 1 to 3. Every picture, first line and exit code was the same. All 346 advised numbers gave a picture with those options, and one mirror fewer never did.
- 922 fixed lasers and screens among baffles, on up to 96 x 48 holes, against a separate count of the fewest turns. All but four got that count, and in those the shortest way has no room for the lenses.
- Delay lines, trees of up to 31 splitters, several interferometers in one case, rules that contradict each other, and long plans with 9,999 mirrors. I saw no panic. The slowest took 42 s to give up, on a chain of 1,000 lenses.
- 2,533 pictures measured in Chromium, most with Latin, Greek and Cyrillic names. No text ran off its label or the page, or into other text.
- Odd numbers and half-written rules, the limits of `--seed` and `--effort`, plans from pipes and links, and `--out` as a link, a named pipe, standard output and a write that's cut short.

### Gaps for the owner to decide
Neither breaks a rule as it's written, so I don't count them as bugs.

**1. An unusual line break after a comment drops the next rule, with no warning.** Here the comment ends with a lone carriage return:

    printf 'board 14 x 7\nmirrors 2\nsource laser\nsplitter cube\nreflector a\nreflector b\nbeam laser -> cube.through -> a\nbeam cube.reflect -> b\nspacing cube -> a 5\n# equal arms\rmatch cube -> a = cube -> b\n' | tmp/main

It exits with 0, and draws arms of 5 and 3 steps. With `\n` there, both are 5. Unicode's line separator, U+2028, does the same, and a `title` line swallows the next rule too. It takes a file with mixed line endings, so it's rare. But in an editor that shows these as line breaks, the plan looks right. Also, `--out` overwrites a copy of examples/michelson.txt whose lines all end with a lone carriage return. Should these count as line breaks, or be refused?

**2. A case that's walled in two is told to try a higher `--effort`.** No number of mirrors can get this beam past the divider:

    board 20 x 12
    mirrors 8
    blocked 10,1 to 10,12
    source laser at 1,1
    screen wall at 20,12
    beam laser -> wall

It takes 21 s, and both lines say that it gave up and that "a higher --effort may find a way". With `--effort 10` it takes 67 s: the first line is then "no way", but the second still gives up. With `mirrors 4` the first line is "no way" at once, and the second gives up after 7 s. The ticket's answer would be `there's no way with up to 4 more mirrors either`. NOTES.md lets the search give up, but forgetting the gap in a divider is an easy slip, and here she isn't told whether to order a mirror or rebuild the case. Should a plan this plain be settled?
