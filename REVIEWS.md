# Reviews

## 2027-01-08, after `set` lines were added (d2a5150)

**No bug was found.**

### What was tried
- 12,000 random experiments, against a model written for this review that decays every cell on every
  tick. They mixed all the instructions, boxes, discs, `set` lines in any order, probes and their
  windows, `--show`, budgets, all three charts and all three line endings. Every output was the same,
  byte for byte.
- About 35 odd stimulus lines, most of them `set` lines at or past a limit, and 15,000 runs with a
  file that was damaged or cut short. Each either ran, or exited with 1 and a line number.
- Files that were empty, doubled, linked or piped in, `list` piped into itself, a full disk, a closed
  output, `head` and Ctrl-C.
- The limits: a run of 4,294,967,295 ticks with sets on its last two, four million sets on one tick,
  four million spikes at one probed cell after a delay of 65,535, 500,000 layers, and the longest jump.
- Seven runs with no `set` line, against the build from before there were any. The output was the
  same. The best of 12 times was 1 to 2% longer for empty ticks and for networks like the examples,
  and 4 to 11% longer for one busy layer of 512x512. One of those, counted over 10 ticks, ran 1% fewer
  machine instructions than before, so this isn't counted as a bug.

### For the owner to decide
Each of these is as README.md or NOTES.md says, but could hurt a user.
1. **A stopped raster can lose up to 60 overloaded ticks.** With `layer e 2048x2048 gate`, `ticks 1000`
   and `box e 2048x2048 weight 1`, Ctrl-C after 1.5 s left no overload line. With `--chart off`, it
   left 53. Is that close enough to SPEC.md's "always reported"?
2. **A two-line network can use all of a shared machine's memory, with no warning.** That layer, with
   `e[x,y] e[x,y] 1 1000` and `box e 2048x2048`, took 0.8 GB for 20 ticks and 2.1 GB for 60. At that
   rate it would reach over 30 GB. Should the ring have a limit?
3. **A misspelled `set` is told that only other lines exist.** `Set eye[0,0] v 1` gets "expected
   'ticks N', 'box LAYER WIDTHxHEIGHT' or 'disc LAYER DIAMETER'". This is the open question in NOTES.md.

One more cost isn't written down: many probes with many shapes are slow. With a `box` line for each
cell of a 256x256 layer, 200 ticks took 0.2 s with no probe, 0.3 s with 4, 1.7 s with 64 and 26 s with
1,024. Only a few probes are promised to be cheap.

### What's called proved
README.md called more of probing proved than is, and now says where that proof stops. In a scratch
copy, each of these slips lost the entry for `set rightward[0,0] b 80 on 3`, and `stet prove` still
passed. The tests catch all three, and the program as it's committed has none of them.
- `Processor.sets` always answers no.
- `Settings.includes` opens the window four ticks late.
- `run_page` has the probes look before the tick's registers are set.

## 2027-01-08, a second review of the same code (f573e7f)

**No bug was found.** This one looked where the first didn't. That one's three questions are still open.

### What was tried
- 1,322 large random experiments against a new model, 147 of them on a release build. They had up to
  70,000 ticks, 20,000 `set` lines, 1,500 shapes and 3,000 rows, programs of 256 instructions, delays of
  65,535, the rims of discs millions of cells wide, and layers named `layer`, `set`, `tick` or `probe`.
  Every output was the same, byte for byte.
- Whether a mistake gets the *right* line: one was planted in each file of those experiments, among mixed
  line endings and byte-order marks. All 3,966 did.
- 6,144 `bytes` lines, with every first byte. Each was listed or refused just as README.md says.
- A reader that stalls for two minutes, and a run that's suspended and resumed, on pipes, sockets and
  terminals, blocking or not. Also input that comes two minutes late. Nothing was lost.
- Five signals other than Ctrl-C, a limit on the output file's size (exit 2), and a limit on memory
  (exit 102, with the overloads so far delivered).
- About 50 odd command lines and file names, text pasted from a word processor, and README.md's examples.
- Input that's meant to be slow: five million rows, all 65,535 delays from each cell, 8,192 cells connected
  to 8,192, every decay rate at once, a million `set` lines in regular patterns, and a million labels or
  programs. None took over 3 s.

### For the owner to decide
4. **`bytes` ignores where the spaces are, so two slips can cancel out and give another instruction.**
   `bytes a0 1 00 064` is read as `a0 10 00 64`, which skips 16 instructions where the student meant 1.
   There's no warning if the program is long enough, though `list` shows it. `bytes 50 0 00 100` is
   `add v 256`. One slip alone is refused, and `bytes 10000000` is allowed on purpose, so this isn't
   counted as a bug. Should a word with an odd number of digits be a mistake?
5. **A disc just off a layer's corner takes time,** though README.md says that shapes outside their layer
   take none. With `layer e 2048x2048 gate`, `ticks 1000000` and `--chart off`,
   `disc e 20000 at -17900,-17900` touches no cell and took 12 s. With no shape, or a box outside the layer,
   it's 0.02 s. A likelier one, `disc e 100 at -86,-86` on 128x128, took 0.1 s, so this isn't counted as
   a bug. Should README.md say that the square around a disc has to be outside too?

One message is misleading: `box e 1x1 from 4294967295` is refused with "'until' has to be later than
'from'", though it has no `until`. No run reaches that tick.
