# Notes

## Open questions about the spec
- **What is a "required spacing"?** It's taken to be a distance along the beam, as for a focal length, and not a clearance around a bulky mount. Every mount takes one hole.
- **May two beams cross?** Yes, at an empty hole, since light passes through light.
- **Does a mirror that the builder lists herself come out of her stock?** Yes. The end mirrors of a Michelson interferometer count, as well as those that the search adds.
- **May the search give up?** It does, after about ten seconds, and says so. That happens to about 1 in 50 large plans that do fit, and to some that plainly don't, as when blocked holes cut the board in two. The beam that it then names may not be at fault. The alternative is to search longer by default.
- **Should a title keep a `#`?** It starts a comment there too, so `title Bench #2` is drawn as "Bench". The alternative is to allow no comment on that line.

## Rules that must always hold
1. Every beam that I list gets from its component to the next, and turns only at a mirror or a splitter.
2. No beam passes through a mount that it isn't meant to meet.
3. Paths that I ask to match have exactly the same number of steps, and my spacings are kept.
4. The layout never needs more mirrors than I own.
5. Everything fits on my board, with one mount to a hole.
6. If I turn each component as it's drawn, the light goes where the picture shows, and the lengths on the picture are true. No name or length can be taken for a neighbor's, or hides a mount, an arrow or another label.
7. If there's no layout, I'm told which connection didn't fit. I'm never told that it's impossible when it isn't.

## Other rules
- Mounts stand only in holes, beams run only along rows and columns, and each mirror serves one beam.
- Every part must be lit, and a beam can't end at a lens or a filter. A splitter's unused output is drawn with a black stop on its mount, so that no stray beam crosses the board.
- A path to a reflector is measured one way.
- Fewer mirrors come first, and then an uncluttered look. A layout with no fixed or blocked holes is centered on the board.
- The same plan, seed and effort always give the same picture, since the search counts its work and not the time.
- The beam that's named is the first, in the plan's order, that doesn't fit with those before it. A spacing or a match counts from its last beam. If the search couldn't settle an earlier beam, a later one that's certain not to fit is named.
- A name has only letters and digits, of any script and with any accents, `_` and `-`.
- A number in a plan is at most 9,999. The search gives up on a layout of more than 4,000 straight stretches, whatever the effort.
- `--out` is refused if the file can't be read, or holds a plan. Any file with a line that begins as a plan's does counts as one. The file is left alone if there's no layout.
