# Notes

## Rules that must always hold
1. I get a cutting list only if every knot can balance with every one of its legs pulling. If one
   can't, I'm told which knot and why, and no lengths are printed.
2. No cutting list has a Pull above 10000.0%.
3. A knot is never refused as slack if the line's pull can keep every one of its legs taut, or if its
   onward legs are all in line with its pull.
4. Every leg is on the list once, and its length is its span plus one allowance for each of its two
   ends.
5. Mirror-image legs come out the same length.
6. A mistake in my file is pointed out, and never guessed at or skipped. One in my plan is reported
   before any that scaling makes.
7. A placed knot is where the rules for placing put it, whatever the order of my file's lines.
8. If I replace each `place` line with the `knot` line printed for it, I get the same cutting list.
9. A scaled bridle has the same cuts as one whose positions I multiplied by hand, so scaling never
   changes an allowance.

## Other rules
- Legs are listed in the file's order, with each added mirror image after its original.
- The flying line isn't on the list, and gets no allowance.
- The placed knots' lines come last, after the note about `~` if there is one.
- Every failing knot is reported, starting from the flying line, whether it's slack or overloaded.
- A knot with no leg leading on toward the kite is a failing knot. In placing, a leg to a fixed knot
  that leads to no point on the kite weighs nothing.
- Only the first mistake in a file is reported, and then no knots are judged.
- These are mistakes in the file: anything that's given twice, a point with no leg, a leg of no length,
  a leg with both ends on the kite, a knot that no cord joins to the flying line, a flying line that's
  tied straight to the kite, and a colon in a point's name. An unused allowance isn't.
- Mistakes in how the points and legs fit together are reported before any in where a knot lands. If
  several knots can't be placed, the one that's fewest legs from the flying line is reported.
- A placed knot that lands on a point that it's tied to makes a leg of no length, which is a mistake.
- `load` lines are checked even if no knot is placed.
- Two legs are mirror images if their ends match exactly with x negated, whether or not the file says
  `mirror`. Their ties may differ if the allowances add up the same.
- With `mirror`, the flying line has to be tied at x = 0. Its `place` line may say `spine`, which
  changes nothing.
- With `scale`, a mistake in placing gives the plan's lengths.
- A mistake that scaling makes is reported on the line of its point or leg, and not on the `scale` line.
- A FACTOR is never rounded, so 1.2345 is a mistake. 1.5000 is 1.5.
