# Reviews

## 2027-01-09, after cuts were added (e4abe1a)
No wrong answer was found in the package itself. One was found in the README's example of a cut.

### What was tried
All of it was from a separate project that imports the package.
- 40,000 random runs against a new model, written in Python. They had regions, slowing, cuts, many
  ties, delays of 0, parallel links, links from a cell to itself, `max_firings`, and times up to
  10^18. Firings, blocks, deaths, circuits and their loops, fronts, cut times, `is_finished`,
  `longest_travel` and refusals all agreed.
- The README's three examples, which print what it shows, and the demo. Its spiral was also cut
  below each of rows 14 to 31, and run until 20,000.
- Cuts at the edges of their ranges, which are refused by name, and questions about a pulse, a link
  or a time that isn't in the run, which panic.
- A million cells with all 4 million links cut (the run took under a second), spirals of 5 million
  firings with and without cuts, a hub with 100,000 cut links, and long loops.

### Bug: the README says that a cut isn't a cure, though it stops the spiral
- **Input:** the example in "Trying a cut on that spiral", with `until: 20_000` in place of 3000.
- **Right answer:** the cut below row 19 at tick 1500 stops the spiral. That run has 14,359 firings,
  the last at tick 3255, and is finished. With no cut, the spiral goes on until tick 17,831 (109,852
  firings), and then it too stops. The package and the model agree on the cut run.
- **What it does:** the example prints "it goes on" for that cut, and the README says "Only the first
  is a cure", and to judge a cut by `is_finished()`. But the run just ends 255 ticks before the last
  firing. The cuts below rows 14 to 18 are misjudged in the same way, and all stop by tick 3283. So a
  user who follows the advice throws out cuts that work. With a longer run, they'd take any cut for
  a cure, since even the uncut spiral is then finished.
- The ticket's case 7 holds as it's written. But the ticket also offers row 19 as a useless cut.

### For the owner to decide
All but the first are named in README.md or NOTES.md, at least in part.
1. **Cuts along a very long loop make `circuits()` take gigabytes.** Take `Link.sheet(2, 80_000, 1)`,
   with one-way links from the last row to the first, and recovery 9. Stimulate cell 0 at 0. At tick
   160,000, cut one cell of every 20th row, starting at row 10, from the cell below it, on alternate
   sides. Run until 320,000. There are only 624,763 firings, but 2,002 circuits that list 164 million
   cells, and it takes 3 GB. The answer itself is that large, and `max_firings` doesn't limit it. The
   README gives no warning, and the ticket wants thousands of cuts to be practical.
2. **A pulse crosses a link long after it's cut, if it set out before.** With a link 0→1 of delay
   100, cell 0 stimulated at 0 and a cut at 1, cell 1 fires at 100. This is NOTES.md's first question.
3. **One kind of program that makes no cuts no longer builds.** The line
   `History { tissue, stimuli, until, firings, firings_by_cell } = h` built before cuts, and is now
   an error. The ticket says that such programs still build. This is NOTES.md's second question.
4. **A link back can hide a block.** Links 0→1 and 0→0 have delays 20 and 5. Recovery is 5, but 9 for
   cell 1. Cell 0 is stimulated at 0, and cut from itself at 5. At 25, its second pulse is blocked by
   the wake of its first. Add a link 1→0 of delay 20, and there's no block, and that firing dies at a
   dead end. If a second stimulus at 5 sends that pulse, it's a collision, or a wake again if cells 0
   and 1 are cut at 20. The README's list of what's proved could be read as ruling this out.
5. **Delays of 0 add deaths.** With links 0→1, 0→2, 1→3, 2→3 and 3→4 of delay 1, a wave from cell 0
   dies only at cell 4. With the first four at 0, it also dies at a dead end at cell 2, though that
   cell's pulse reaches cell 3 just as it fires. A sheet of 1000 by 1000 has 1,000 deaths, and not 1.
6. **One slow link makes `fronts_at` slow, even if it's cut at tick 0.** Asking at each of 50,000
   ticks, on a one-way loop of 100 cells, takes 6 ms. With a side link of delay 1,000,000, cut or
   not, it takes over 5 s. The owner has accepted this for links that are in use.
