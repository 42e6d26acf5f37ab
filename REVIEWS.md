# Reviews
Both bugs below have since been fixed, and the owner has decided all five questions. README.md has
today's rules.

## 2027-01-06, after `scale` was added
One small bug, in which mistake is reported. No wrong length, wrong verdict or panic was found.

### What was tried
- 3,000 random bridles with placed knots, loads, `mirror` and `scale`, in shuffled files, against a
  separate model. The cuts, totals and `knot` lines matched, and the `knot` lines read back the same.
- 7,500 knots on a coarse grid, where legs are often in line or in a plane, against exact statics. Every
  verdict matched, and the printed pulls cancel. 1,500 tilted flat fans held at two sizes each.
- 6,000 damaged copies of the examples, and each example cut short at every byte.
- The limits and odd spellings of numbers, odd names, line endings, encodings, a file given twice, the
  list piped back in, and output that's full or closed.
- A million placed and scaled legs (11 s), and one knot with 1,000 legs (23 s).

### Bug: a mistake from scaling can be reported ahead of one in the plan
```
angle 90
line t
allowance a 10
knot t 0 0 12000
attach l -500 0 0
attach r 500 0 0
leg t:a l:a
leg t:a r:b
allowance b 20
scale 10
```
- **Right answer:** `line 7: this leg mirrors the one on line 8, ...`, as without the `scale` line.
  README.md says that a plan's mistakes are reported before any that scaling makes.
- **The program said:** `line 4: at scale 10, t is more than 100000 mm from the origin on one axis`.

The same happens if the plan's mistake is a loop of knots, or a knot that no cord joins to the flying
line. The harm is small: the message is true, the exit code is 2, and no list is printed.

### For the owner to decide
Each of these follows the rules as they're written, but could mislead a maker.

1. **Scaling can turn a refused knot into a list, by rounding alone.** At `angle 90`, tie a knot at
   (0, 0, 0) to (400, 0, -100.5), (-800, 0, 201), (0, 500, -1000) and (0, -500, -1000). It's refused, as
   the first two legs would be slack. With `scale 1.125` it gets a list, with a Pull of about
   46,000,000% in each of them. You settled that there's no most that a leg may carry before there was
   a `scale`. Should that stand?
2. **A scaled list mixes two sizes without saying so.** With `scale 2`, the rokkaku's title says "at
   scale 2", but it ends with `knot top 0.000 479.991 800.375`, which is half of where that knot is on
   the kite. This is the open question in NOTES.md.
3. **Legs that miss being mirror images by 0.001 mm can have different allowances.** In the file above,
   drop the `scale` line, and put `t` at z = 1200 and `r` at x = 500.001. The cuts are 1320.0 and 1330.0,
   with no warning. With `scale 0.1` they become exact images, and the file is refused by a message that
   doesn't mention the scale.

These gaps, which you've already settled, are still as README.md describes them: a point at x = 0.001
gets a second leg, 60 small kinks bend a cord by 33 degrees, and a nearly straight cord is accepted.

## 2027-01-06, a second look
One bug: where a knot's legs are in line, rounding decides whether it holds. No wrong length or panic
was found. The code hasn't changed since the review above, so its bug and questions still stand.

### What was tried
- 4,000 bridles with every knot placed, which must balance before rounding. 20 were refused, each at a
  knot whose onward legs are all in line. That's the bug below.
- 4,000 random knots, each with its legs in two orders, which changed no verdict or number. In the 3,015
  that would move, the angle, the direction and the slack legs matched a separate model.
- 1,500 flat fans, turned about the line and rounded to 1, 0.1 or 0.001 mm. All held, with `~` just
  where it's due.
- Halves in the fourth decimal place, right-to-left names, and stray line breaks in comments.
- A link, a loop of links, a folder, a pipe that stalls, odd file names, and closed or full streams.

### Bug: rounding refuses a knot whose legs are in line, or gives them arbitrary Pulls
This is a spar that's held at its middle and both tips:
```
angle 79
line tow
mirror
allowance k 10
attach mid 0 0 0
attach tip 500 0 0
place tow 1500
place fork 700 spine
leg tow:k mid:k
leg tow:k fork:k
leg fork:k tip:k
```
- **Right answer:** a list with cuts of 1520.0, 720.0, 963.4 and 963.4, and each Pull marked `~`, as at
  `angle 90`. Both knots aim at (0, 0, 0), so at any angle the rules put both of `tow`'s legs along the
  flying line, and they can share its pull. Rule 3 in NOTES.md says that such a knot isn't turned away.
  Once rounded, each leg is under 0.00003 degrees from the line, and README.md allows 0.57.
- **The program said:** `knot tow fails: its other legs take all the pull, so the leg to fork would be
  slack`, and exited with 1. It refuses 16 of the 31 whole angles from 60 to 90, in no pattern, and
  blames sometimes `fork` and sometimes `mid`.
- **At `angle 80` it gets a list, but with Pulls of 69.0% and 31.0% and no `~`,** as if they were the only
  answer. With `place fork 600 spine` they're 18.4% and 81.6%, and with 800 it's refused. With 700 and
  `scale 1.25` it's refused too, though it holds at 1.5.

The same happens with two spine knots that hold a spar's inner and outer pairs of points. It happens
with fixed knots too: tie (0, 0, 1500) to (0, 0, 0) and (0, 0, 800), and it holds at `angle 89.5`, 90
and 90.5. Make the last point (0, 0.001, 800), and it's refused at all three.

### For the owner to decide
1. **A right-to-left name can swap Cut and Span on the screen.** With `attach אף 0 300 0`,
   `knot t 0 0 400`, an allowance of 50 and `leg t:k אף:k`, the row's bytes give a Cut of 600.0 and then a
   Span of 500.0. But a viewer that follows Unicode's rules for direction shows `50.0+  500.0  600.0` and
   then the name, under the same headings. A maker could cut to the span. This was seen by running the
   list through FriBidi, and not in a terminal.
2. **A lone carriage return doesn't end a comment,** though many editors show it as a new line. Add
   `# bigger`, a CR and `scale 2` to the delta, and it gets the unscaled list with no warning. This needs
   mixed line endings, since a file that has only CRs is refused.
