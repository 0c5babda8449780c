# Reviews

## 2027-01-09, after cuts were added (e4abe1a)
No wrong answer was found in the package itself. One was found in the README's example of a cut.

### What was tried
All of it was from a separate project that imports the package.
- 40,000 random runs against a new model, written in Python. They had regions, slowing, cuts, many
  ties, delays of 0, parallel links, links from a cell to itself, `max_firings`, and times up to
  10^18. Firings, blocks, deaths, circuits and their loops, fronts, cut times, `is_finished`,
  `longest_travel` and refusals all agreed.
- The README's three examples, which print what it shows, and the demo. Its spiral was also cut
  below each of rows 14 to 31, and run until 20,000.
- Cuts at the edges of their ranges, which are refused by name, and questions about a pulse, a link
  or a time that isn't in the run, which panic.
- A million cells with all 4 million links cut (the run took under a second), spirals of 5 million
  firings with and without cuts, a hub with 100,000 cut links, and long loops.

### Bug: the README says that a cut isn't a cure, though it stops the spiral
- **Input:** the example in "Trying a cut on that spiral", with `until: 20_000` in place of 3000.
- **Right answer:** the cut below row 19 at tick 1500 stops the spiral. That run has 14,359 firings,
  the last at tick 3255, and is finished. With no cut, the spiral goes on until tick 17,831 (109,852
  firings), and then it too stops. The package and the model agree on the cut run.
- **What it does:** the example prints "it goes on" for that cut, and the README says "Only the first
  is a cure", and to judge a cut by `is_finished()`. But the run just ends 255 ticks before the last
  firing. The cuts below rows 14 to 18 are misjudged in the same way, and all stop by tick 3283. So a
  user who follows the advice throws out cuts that work. With a longer run, they'd take any cut for
  a cure, since even the uncut spiral is then finished.
- The ticket's case 7 holds as it's written. But the ticket also offers row 19 as a useless cut.

### For the owner to decide
All but the first are named in README.md or NOTES.md, at least in part.
1. **Cuts along a very long loop make `circuits()` take gigabytes.** Take `Link.sheet(2, 80_000, 1)`,
   with one-way links from the last row to the first, and recovery 9. Stimulate cell 0 at 0. At tick
   160,000, cut one cell of every 20th row, starting at row 10, from the cell below it, on alternate
   sides. Run until 320,000. There are only 624,763 firings, but 2,002 circuits that list 164 million
   cells, and it takes 3 GB. The answer itself is that large, and `max_firings` doesn't limit it. The
   README gives no warning, and the ticket wants thousands of cuts to be practical.
2. **A pulse crosses a link long after it's cut, if it set out before.** With a link 0→1 of delay
   100, cell 0 stimulated at 0 and a cut at 1, cell 1 fires at 100. This is NOTES.md's first question.
3. **One kind of program that makes no cuts no longer builds.** The line
   `History { tissue, stimuli, until, firings, firings_by_cell } = h` built before cuts, and is now
   an error. The ticket says that such programs still build. This is NOTES.md's second question.
4. **A link back can hide a block.** Links 0→1 and 0→0 have delays 20 and 5. Recovery is 5, but 9 for
   cell 1. Cell 0 is stimulated at 0, and cut from itself at 5. At 25, its second pulse is blocked by
   the wake of its first. Add a link 1→0 of delay 20, and there's no block, and that firing dies at a
   dead end. If a second stimulus at 5 sends that pulse, it's a collision, or a wake again if cells 0
   and 1 are cut at 20. The README's list of what's proved could be read as ruling this out.
5. **Delays of 0 add deaths.** With links 0→1, 0→2, 1→3, 2→3 and 3→4 of delay 1, a wave from cell 0
   dies only at cell 4. With the first four at 0, it also dies at a dead end at cell 2, though that
   cell's pulse reaches cell 3 just as it fires. A sheet of 1000 by 1000 has 1,000 deaths, and not 1.
6. **One slow link makes `fronts_at` slow, even if it's cut at tick 0.** Asking at each of 50,000
   ticks, on a one-way loop of 100 cells, takes 6 ms. With a side link of delay 1,000,000, cut or
   not, it takes over 5 s. The owner has accepted this for links that are in use.

## 2027-01-09, a second look (b040061)
No wrong answer was found, but `circuits()` can take minutes where seconds would do. The bug above,
in the README's example of a cut, is still there.

### What was tried
All of it was from a separate project that imports the package.
- 7,008 random runs against another new Python model, with hundreds of cells and up to 60,000
  firings and 85,000 blocks, so that long lists were sorted. They had cylinders, hubs, fully linked
  and random tissues, shuffled links, tables of 40 rows, regions, cuts, and times that pass 2^31 or
  2^53 or come near 10^18. Firings, blocks, deaths, circuits and fronts all agreed, in order.
  `is_finished` differed only as in item 5 below.
- Times for runs that have no cuts: loops whose path changes from turn to turn, a region for each of
  a million cells, 500,000 stimuli, and a thousand cells that are all linked. Also a hub that keeps
  firing after it's cut off, and cells whose numbers are all multiples of 1,024.
- The README's advice on using `circuits()` to choose a cut, and a loop with smaller loops inside.
- Changing or forging a table, a `Tissue` or a `History` from outside, which doesn't build. And
  `stet release` on a copy of the package, which passes.

### Bug: `circuits()` takes quadratic time on a loop where some cells skip turns
- **Input:** a strip two cells wide, closed into a loop. One cell in every fourth row recovers too
  slowly to fire on every turn, so the wave sometimes has to step around it. There are no cuts.
  ```stet
  n = 10_000
  var links = Link.sheet(2, n, 1)
  for x in 0..2 { links.push(Link { from: (n - 1) * 2 + x, to: x, delay: 1 }) }
  var cells = List<Int>()
  for y in 4..n by 4 { cells.push(y * 2 + y / 4 % 2) }
  slow = Region { cells, recovery: RecoveryTable([Row { rest: 0, recovery: n * 3 / 2 }]) }
  usual = RecoveryTable([Row { rest: 0, recovery: n / 2 }])
  strip = Tissue.varied(2 * n, links, usual, regions: [slow])
  circuits = waves.run(strip, [Stimulus { time: 0, cells: [0] }], until: 500 * n).circuits()
  ```
- **Right answer:** the same circuits, in a few seconds. The run has 8.3 million firings and takes
  0.4 s, and `reentries()` takes 0.7 s. The answer's size doesn't explain the time, since a run until
  `5 * n` already has all 3,748 circuits, and finds them in 1 s. With no slow cells, the whole run
  has 10 million firings, and `circuits()` takes 4 s.
- **What it does:** `circuits()` takes 93 s. It takes 22 s with `n = 5_000`, and 6 s with
  `n = 2_500`, so twice the firings take four times as long. The README gives no warning. This isn't
  item 1 above, where the cost is that of the answer itself.

### For the owner to decide
1. **On the README's spiral, the number of reentries doesn't say where to cut.** The README says that
   a circuit that keeps a spiral turning has many, and the demo takes the one with the most as the
   core. But this spiral wanders. Until 3,000 it has 139 circuits, 89 of them with one reentry, and
   none reenters at the same cell twice. The one with the most has 18, all from tick 753 to 895.
   Cut each of its 46 steps at 1,500, and the activity lasts until 7,824.
2. **A loop that never stops can be reported just once.** One-way links 0→1, 1→2, 2→3 and 3→0 have
   delay 10, and 0→0 and 2→2 have delay 5. Recovery is (0, 20), (1, 5), but (0, 50), (100, 45) for
   cell 1 and 50 for cell 3. Stimulate cell 0 at 0, and run until 5,000. The wave goes around 100
   times, but circuit 0, 1, 2, 3 has one reentry, at tick 40. The two links from a cell to itself have
   101 and 100. That follows from NOTES.md's rule on a loop with a smaller loop inside it.
3. **`blocks()` can be slower than the README says.** It gives five times as long as the run, with no
   slowing. On the strip above with no slow cells, the run takes 0.6 to 1.1 s, and `blocks()` takes 7
   to 11 s to find that there are none. That was about 15 times the run in three of four tries.
4. **A cut link still costs time at every firing.** One cell has one-way links of delay 1 to 100,000
   others, all cut at tick 5. Recovery is 5, and it's stimulated every 10 ticks from 0, 20,000 times.
   There are only 120,000 firings, but the run, `blocks()` and `deaths()` take 6 to 8 s each. With
   the links left out, each takes a few milliseconds.
5. **A stimulus that has no cells can leave a run unfinished.** With just `Stimulus { time: 9,
   cells: [] }` and `until: 0`, `is_finished()` is false, though nothing can ever fire.
