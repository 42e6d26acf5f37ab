# Notes

## Open questions
- **May knots be cross-linked?** The spec speaks of "branching cords", so I took a bridle to be a
  tree: each knot has one way to the flying line. A loop of knots is refused as a mistake in the
  file. Several legs may share an attachment point.
- **What if mirror-image legs are given different allowances?** They can't then both get their
  allowances and come out the same length, so the file is refused.
- **Does a leg count as taut if only other legs could tension it?** A stay that pulls back against
  the rest of a knot can balance on paper, but cut to its listed length it carries nothing. So it's
  refused: the flying line's pull has to be what tensions every leg. A maker who means to cut a stay
  short gets no list.
- **Should the 0.57 degrees of tolerance be tighter, or follow the bridle as it shifts?** Each knot is
  judged alone, so a kink that's allowed at one can hide a slack leg at the next. At 90 degrees, take
  a tow knot at (0, 0, 1000), with one leg to (0, 500, 0), and another through a knot at (0, -0.5, 900)
  to (0, 3, 0). The first is listed with 1.1% of the pull, but goes about 1 mm slack once the kink
  straightens. Kinks add up too: 60 knots in a row can bend a cord by 33 degrees.
- **Should a slightly bent fan get more tolerance?** At 90 degrees, a knot at (0, 0, 1000) with legs
  to (0, -100, 0), (2, 20, 0) and (0, 900, 0) is refused, though its middle leg is only 0.11 degrees
  out of the others' plane. That leg really does carry nothing, so I left it on the safe side.
- **Should there be a most that a leg may carry?** There's none. A knot that's 0.001 mm off a straight
  2 m cord is accepted, with a Pull of 100,000,000%. Some 50 of those in a row print `Infinity%`.
- **With `mirror`, how near the spine is on it?** Only x = 0, after rounding to 0.001 mm. A nose that a
  drawing program exports at x = 0.001 gets an image, and so a second leg on the list.

## Rules that must always hold
1. I get a cutting list only if every knot can balance with every one of its legs pulling.
2. If a knot can't, I'm told which knot and why, and no lengths are printed.
3. A knot where the line's pull can keep every leg taut isn't turned away.
4. Every leg is on the list once, and its length is its span plus one allowance for each of its two
   ends.
5. Mirror-image legs come out the same length.
6. A mistake in my file is pointed out, and never guessed at or skipped.

## Other rules
- Legs are listed in the file's order, with each added mirror image after its original.
- Every failing knot is reported, starting from the flying line. Only the first mistake in a file is,
  and then no knots are judged.
- These are mistakes in the file: anything that's given twice, a point with no leg, a leg of no length,
  a leg with both ends on the kite, a knot that no cord joins to the flying line, a flying line that's
  tied straight to the kite, and a colon in a point's name. An unused allowance isn't.
- A knot with no leg leading on toward the kite is a failing knot.
- Two legs are mirror images if their ends match exactly with x negated, whether or not the file says
  `mirror`. Their ties may differ if the allowances add up the same.
- With `mirror`, the flying line has to be tied at x = 0.
- The flying line isn't on the list, and gets no allowance.
