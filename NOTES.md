# Notes

## Open questions about the spec
None.

## Rules that must always hold
1. Every beam that I list gets from its component to the next, and turns only at a mirror or a splitter.
2. No beam passes through a mount that it isn't meant to meet. No beam passes through a body, except straight to or from that part's own hole.
3. Paths that I ask to match have exactly the same number of steps, and my spacings are kept.
4. The layout never needs more mirrors than I own.
5. Everything fits on my board, with one mount to a hole. Every body fits on my board as drawn, and every mount has the clear room that I asked for.
6. If I turn each component as it's drawn, the light goes where the picture shows, and the lengths on the picture are true. No name or length can be taken for a neighbor's, or hides a mount, an arrow or another label. A name may lie on its own part's body, and a length on a body that its stretch enters, but no label lies on any other.
7. If there's no layout, I'm told which connection didn't fit. I'm never told that there's no way when some layout keeps all the rules, with my own mirrors or with up to 4 more.
8. If I write the number of mirrors that I'm told on my `mirrors` line, and run again with the same options, I get a picture.
9. Every rule that I wrote is kept, whichever line breaks I used, and `--out` leaves my plans alone, within the two limits that README.md gives.

## Other rules
- Mounts stand only in holes, beams run only along rows and columns, and each mirror serves one beam.
- A spacing is measured along the beam. Beams may cross at an empty hole. Reflectors come out of the builder's stock of mirrors.
- A body covers no blocked hole, mirror, or other part's hole or body. A stretch that starts or ends at a part's own hole counts as entering its body.
- Between two mounts, the larger clear room applies, and it's measured between their bodies. A reflector is a part, so it can have its own `clear`. Beams, blocked holes and the board's edge don't count against clear room.
- Lack of room is a mistake in the plan only among parts that have both `at` and `heading`, or where an `at` is off the board, blocked or another part's. Otherwise the plan doesn't fit.
- Every part must be lit, and a beam can't end at a lens or a filter. A splitter's unused output is drawn with a black stop on its mount, so that no stray beam crosses the board.
- A path to a reflector is measured one way.
- Fewer mirrors come first, and then an uncluttered look. A layout with no fixed or blocked holes is centered on the board, counting its bodies but not its clear room.
- The search may give up, after about ten seconds at the default effort, and says so. The beam that it then names may not be at fault.
- The same plan, seed and effort always give the same picture, since the search counts its work and not the time.
- The beam that's named is the first, in the plan's order, that doesn't fit with those before it. A part counts from its first beam, and a spacing or a match from its last. If the search couldn't settle an earlier beam, a later one that's certain not to fit is named.
- Every run that exits with 1 gets a second line, on whether up to 4 more mirrors would do, even if the first line says that the search gave up. The first line is printed before that search begins.
- The number that's advised is the smallest that gives a picture with the same seed and effort. If the search gives up on a smaller one, a higher effort may still find a layout for it.
- The advice's numbers are written as in a plan, with no comma, and are never above 9,999.
- The search for any layout with up to 4 more mirrors is shorter than a run's, so it may give up where running again with more mirrors wouldn't.
- A name has only letters and digits, of any script and with any accents, `_` and `-`.
- A number in a plan is at most 9,999. The search gives up on a layout of more than 4,000 straight stretches, whatever the effort.
- `--out` is refused if the file can't be read. The file is left alone if there's no layout.
