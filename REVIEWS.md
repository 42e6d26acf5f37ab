# Reviews

## 2027-01-06, after `scale` was added
One small bug, in which mistake is reported. No wrong length, wrong verdict or panic was found.

### What was tried
- 3,000 random bridles with placed knots, loads, `mirror` and `scale`, in shuffled files, against a
  separate model. The cuts, totals and `knot` lines matched, and the `knot` lines read back the same.
- 7,500 knots on a coarse grid, where legs are often in line or in a plane, against exact statics. Every
  verdict matched, and the printed pulls cancel. 1,500 tilted flat fans held at two sizes each.
- 6,000 damaged copies of the examples, and each example cut short at every byte.
- The limits and odd spellings of numbers, odd names, line endings, encodings, a file given twice, the
  list piped back in, and output that's full or closed.
- A million placed and scaled legs (11 s), and one knot with 1,000 legs (23 s).

### Bug: a mistake from scaling can be reported ahead of one in the plan
```
angle 90
line t
allowance a 10
knot t 0 0 12000
attach l -500 0 0
attach r 500 0 0
leg t:a l:a
leg t:a r:b
allowance b 20
scale 10
```
- **Right answer:** `line 7: this leg mirrors the one on line 8, ...`, as without the `scale` line.
  README.md says that a plan's mistakes are reported before any that scaling makes.
- **The program said:** `line 4: at scale 10, t is more than 100000 mm from the origin on one axis`.

The same happens if the plan's mistake is a loop of knots, or a knot that no cord joins to the flying
line. The harm is small: the message is true, the exit code is 2, and no list is printed.

### For the owner to decide
Each of these follows the rules as they're written, but could mislead a maker.

1. **Scaling can turn a refused knot into a list, by rounding alone.** At `angle 90`, tie a knot at
   (0, 0, 0) to (400, 0, -100.5), (-800, 0, 201), (0, 500, -1000) and (0, -500, -1000). It's refused, as
   the first two legs would be slack. With `scale 1.125` it gets a list, with a Pull of about
   46,000,000% in each of them. You settled that there's no most that a leg may carry before there was
   a `scale`. Should that stand?
2. **A scaled list mixes two sizes without saying so.** With `scale 2`, the rokkaku's title says "at
   scale 2", but it ends with `knot top 0.000 479.991 800.375`, which is half of where that knot is on
   the kite. This is the open question in NOTES.md.
3. **Legs that miss being mirror images by 0.001 mm can have different allowances.** In the file above,
   drop the `scale` line, and put `t` at z = 1200 and `r` at x = 500.001. The cuts are 1320.0 and 1330.0,
   with no warning. With `scale 0.1` they become exact images, and the file is refused by a message that
   doesn't mention the scale.

These gaps, which you've already settled, are still as README.md describes them: a point at x = 0.001
gets a second leg, 60 small kinks bend a cord by 33 degrees, and a nearly straight cord is accepted.
