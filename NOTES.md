# Notes

## Open questions
None.

## Rules that must always hold
1. The order in which spikes reach a cell on one tick never changes what it does.
2. A cell that was quiet for a while has decayed exactly as much as if it had decayed on every tick.
3. Every tick that goes over the instruction budget is reported, and no other tick is. Each one on a finished page is reported once and in order, wherever the output goes, even if the run is then stopped.
4. A spike arrives once, exactly as many ticks later as its connection says.
5. A cell runs once on each tick when a spike reaches it, and costs nothing on any other.
6. A sum that's too large stops at the register's limit, and never wraps round to the other sign.
7. No cell's program can hang or crash the emulator, and a mistake in a file is reported with its line.
8. Each opcode has the number that README.md gives it, since students write `bytes` lines from that table.
9. A shape keeps moving, however far it has gone.
10. Every layer that `--show` names is charted, in the order named.
11. When the output is flushed never changes the text of a run that finishes.
12. Probing never changes a run. Without the entries and their blank lines, the output is exactly that of a run with no probes, including counts and overloads.
13. A probe tells the truth: its spikes are exactly those that arrived, its steps are exactly those that ran and were counted, and its registers are what the `set` lines and decaying on every tick give.
14. On a `set` line's tick, its register is exactly its value. No other register is changed, or gains or loses a tick of decay.
15. A `set` line never makes a cell run, and costs nothing from the budget.
16. The order of the `set` lines in a valid file never changes a run.
17. A stimulus with no `set` line gives the same output as it did before there were any, and is as fast. The exceptions are the message for a line of no known kind, which offers `set` too, and a shape with `from 4294967295` and no `until`, which is accepted.
18. A `bytes` line is read as the whole bytes that were written, or is refused at its line.
19. A disc covers exactly the cells whose centers are inside it, and the rows that it misses cost no time.

## Other rules
- An overloaded tick runs to its end, so the budget never changes which cells fire, and the exit code is 0.
- Decays come first in a program, at most one for each register, since rule 2 couldn't hold otherwise. Any other program is refused.
- The instruction set, the word size, the default budget and the processor's sizes are those in README.md.
- Only a page that has an overloaded tick costs an extra write. If that write fails, the run ends there. A probe's entries add no flush of their own.
- The ring has no limit. No spike is dropped to save memory, and a run that uses it all stops with 102.
- A cell runs if any spike reaches it, even if the weights add up to 0.
- A cell spikes at most once on a tick, however many `fire` instructions it runs. Each still costs 1.
- Rows that connect the same two cells all count, and so do shapes that overlap.
- Layers don't wrap round at their edges. A row that connects nothing at all is a mistake.
- A layer has to be declared above the rows that name it.
- Names of programs, labels and layers are ASCII: a letter, and then letters, digits or `_`. Case matters.
- A shape that would appear after the run's end does nothing. An `until` that's written has to be later than `from`, even then.
- Spikes that are still on their way when the run ends are dropped.
- `--show` only changes the chart. The budget and the totals cover every layer.
- A raster numbers every tenth tick, or every twentieth once they have ten digits.
- The files are UTF-8. A line that isn't is a mistake, even if it's a comment.
- A line can end with LF, CR LF or CR.
- All three files are checked before anything is printed, and only the first mistake that's found is reported. A program's jumps and the order of its decays are checked at its `end`, after its other lines. A missing `ticks` line is reported at line 1.
- A cell that's probed or set is a layer's name and two whole numbers, with no spaces. `eye[01,+0]` is the same cell as `eye[1,0]`, and its entries have the plain name. `eye[-1,0]` is well formed, and outside its layer.
- On the tick that a register is set, its `decay` or `leak` still costs 1 if the cell runs, and `--steps` shows it with the value that was set.
- The probe options are checked before the files are read. A probed cell is looked up after the files and `--show`.
- `--probe-from` and `--probe-until` take any tick below 2^63, even one that the clock can't reach.
- Runs without probes pay nothing for them, a few probes don't much slow a large network, and only the current page's entries are kept in memory.
