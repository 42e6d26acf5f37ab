# Notes

## Open questions
- **May knots be cross-linked?** The spec speaks of "branching cords", so I took a bridle to be a
  tree: each knot has one way to the flying line. A loop of knots is refused as a mistake in the
  file. Several legs may share an attachment point.
- **What if mirror-image legs are given different allowances?** They can't then both get their
  allowances and come out the same length, so the file is refused.

## Rules that must always hold
1. I get a cutting list only if every knot can balance with every one of its legs pulling.
2. If a knot can't, I'm told which knot and why, and no lengths are printed.
3. A bridle that does balance isn't turned away.
4. Every leg is on the list once, and its length is its span plus one allowance for each of its two
   ends.
5. Mirror-image legs come out the same length.
6. A mistake in my file is pointed out, and never guessed at or skipped.
