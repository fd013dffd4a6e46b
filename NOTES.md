# Notes

## Open questions about the spec
None.

## Rules that must always hold
1. Every beam that I list gets from its component to the next, and turns only at a mirror or a splitter. It passes through no mount that it isn't meant to meet, and through no body, except straight to or from that part's own hole.
2. Paths that I ask to match have exactly the same number of steps, and my spacings are kept.
3. The layout never needs more mirrors than I own.
4. Everything fits on my board, with one mount to a hole. Every body fits on my board as drawn, and every mount has the clear room that I asked for.
5. If I turn each component as it's drawn, the light goes where the picture shows, and the lengths on the picture are true.
6. No name or length can be taken for a neighbor's, or hides a mount, an arrow or another label. A name may lie on its own part's body, and a length on the body of a part at whose own hole its stretch starts or ends, but no label lies on any other.
7. If there's no layout, I'm told which connection didn't fit. I'm never told that there's no way when some layout keeps all the rules, with my own mirrors or with up to 4 more.
8. If I write the number of mirrors that I'm told on my `mirrors` line, and run again with the same options, I get a picture.
9. Every rule that I wrote is kept, whichever line breaks I used.
10. `--out` leaves my plans alone, within the two limits that README.md gives.

## Other rules
- A name has only letters and digits, of any script and with any accents, `_` and `-`.
- A number in a plan is at most 9,999. The advice writes its numbers as a plan does, with no comma.
- An `at` that's off the board, blocked or another part's is a mistake in the plan, even if the part has no `heading`.
- Every part must be lit, and a beam can't end at a lens or a filter. A splitter's unused output is drawn with a black stop on its mount, so that no stray beam crosses the board.
- Mounts stand only in holes, and each mirror serves one beam. Beams run only along rows and columns, and may cross at an empty hole.
- A path is measured along its beams, and a path to a reflector is measured one way.
- Fewer mirrors come first, and then an uncluttered look. A layout with no fixed or blocked holes is centered on the board, counting its bodies but not its clear room.
- The same plan, seed and effort always give the same picture, since the search counts its work and not the time.
- The search gives up on a layout of more than 4,000 straight stretches, whatever the effort.
- The beam that's named is the first, in the plan's order, that doesn't fit with those before it. A part counts from its first beam, and a spacing or a match from its last. If the search couldn't settle an earlier beam, a later one that's certain not to fit is named. If the line says "gave up", the beam may not be at fault.
- Every run that exits with 1 gets the advice on more mirrors, even if the search gave up. The first line is printed before the search for that advice begins. That search is shorter than a run's, so it may give up where running again with more mirrors wouldn't.
- `--out` is refused if the file can't be read. The file is left alone if there's no layout.
