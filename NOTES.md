# Notes

## Rules that must always hold
1. Order never changes a run: not the order in which spikes reach a cell on one tick, nor that of the `set` lines in a valid file.
2. A cell that was quiet for a while has decayed exactly as much as if it had decayed on every tick.
3. Every tick that goes over the instruction budget is reported, once and in order, and no other tick is. A finished page's overloads are delivered wherever the output goes, even if the run is then stopped, and the run ends there if they can't be. No other page costs an extra write, even with a probe's entries, and those writes never change the text.
4. A spike arrives once, exactly as many ticks later as its connection says. None is dropped to save memory.
5. A cell runs once on each tick when any spike reaches it, even if the weights add up to 0. On any other tick it doesn't run and costs nothing, even if a `set` line changes it.
6. On a `set` line's tick, its register is exactly its value, and the line costs nothing from the budget. No other register is changed, or gains or loses a tick of decay.
7. A sum that's too large stops at the register's limit, and never wraps round to the other sign.
8. No cell's program can hang or crash the emulator, and a mistake in a file is reported with its line.
9. A `bytes` line is read as the whole bytes that were written, by the opcodes in README.md's table, or is refused at its line.
10. A shape keeps moving, however far it has gone. A disc covers exactly the cells whose centers are inside it, and the rows that it misses cost no time.
11. Every layer that `--show` names is charted, in the order named.
12. Probing never changes a run. Without the entries and their blank lines, the output is exactly that of a run with no probes, including counts and overloads.
13. A probe tells the truth: its spikes are exactly those that arrived, its steps are exactly those that ran and were counted, and its registers are what the `set` lines and decaying on every tick give.

## Other rules
Reading the files:
- The files are UTF-8, and a line can end with LF, CR LF or CR. A line that isn't UTF-8 is a mistake, even if it's a comment.
- Names of programs, labels and layers are ASCII: a letter, and then letters, digits or `_`. Case matters.
- Everything is checked before anything is printed: the options, the three files, the layers that `--show` names, and then the probed cells. Only the first mistake that's found is reported.
- A program's jumps and the order of its decays are checked at its `end`, after its other lines. A missing `ticks` line is reported at line 1.
- A layer has to be declared above the rows that name it. A row that connects nothing at all is a mistake.
- A shape that would appear after the run's end does nothing. An `until` that's written has to be later than `from`, even then.
- A cell that's probed or set is a layer's name and two whole numbers, with no spaces. `eye[01,+0]` is the same cell as `eye[1,0]`, and its entries have the plain name. `eye[-1,0]` is well formed, and outside its layer.

Running:
- A cell spikes at most once on a tick, however many `fire` instructions it runs. Each still costs 1.
- Rows that connect the same two cells all count, and so do shapes that overlap.
- Spikes that are still on their way when the run ends are dropped.
- On the tick that a register is set, its `decay` or `leak` still costs 1 if the cell runs, and `--steps` shows it with the value that was set.
- A run without probes pays nothing for them.

Printing:
- `--show` only changes the chart. The budget and the totals cover every layer.
- A raster numbers every tenth tick, or every twentieth once they have ten digits.
- `--probe-from` and `--probe-until` take any tick below 2^63, even one that the clock can't reach.
