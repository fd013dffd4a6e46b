# Notes

## Open questions about the spec
- **What is a "required spacing"?** It's taken to be a distance along the beam, as for a focal length, and not a clearance around a bulky mount. Every mount takes one hole.
- **May two beams cross?** Yes, at an empty hole, since light passes through light.
- **Does a mirror that the builder lists herself come out of her stock?** Yes. The end mirrors of a Michelson interferometer count, as well as those that the search adds.

## Rules that must always hold
1. Every beam that I list gets from its component to the next, and turns only at a mirror or a splitter.
2. No beam passes through a mount that it isn't meant to meet.
3. Paths that I ask to match have exactly the same number of steps, and my spacings are kept.
4. The layout never needs more mirrors than I own.
5. Everything fits on my board, with one mount to a hole.
6. If I turn each component as it's drawn, the light goes where the picture shows, and the lengths on the picture are true.
7. If there's no layout, I'm told which connection didn't fit. I'm never told that it's impossible when it isn't.
