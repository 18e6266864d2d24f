# Notes

## Open questions
- **What should an overloaded tick do, besides being reported?** SPEC.md doesn't say. Here it still runs to its end, as if the processor's clock had slipped, so the budget never changes which cells fire. Cutting it short would make the result depend on the order of the cells.
- **May a program decay a register only sometimes, or twice?** Then decay after a quiet spell couldn't equal decay tick by tick. So decays have to come first in a program, at most one for each register, and any other program is refused.
- **How large is the processor?** SPEC.md gives no instruction set, word size or budget. They're invented here, and README.md lists them.
- **Should the ring have a limit?** It has none, so long delays in a busy network can use up the memory: 16,384 cells that always fire, with a delay of 65,535, took 1.3 GB by tick 10,000. A limit would have to stop the run or drop spikes.
- **Should a run that's killed still report its overloaded ticks?** A terminal gets each page's at once. Output to a file or a pipe is buffered, so Ctrl-C loses its last part. Flushing after each overloaded tick would cost a write for each.

## Rules that must always hold
1. The order in which spikes reach a cell on one tick never changes what it does.
2. A cell that was quiet for a while has decayed exactly as much as if it had decayed on every tick.
3. Every tick that goes over the instruction budget is reported, and no other tick is.
4. A spike arrives once, exactly as many ticks later as its connection says.
5. A cell runs once on each tick when a spike reaches it, and costs nothing on any other.
6. A sum that's too large stops at the register's limit, and never wraps round to the other sign.
7. No cell's program can hang or crash the emulator, and a mistake in a file is reported with its line.

## Other rules
- A cell runs if any spike reaches it, even if the weights add up to 0.
- A cell spikes at most once on a tick, however many `fire` instructions it runs. Each still costs 1.
- Rows that connect the same two cells all count, and so do shapes that overlap.
- Layers don't wrap round at their edges. A row that connects nothing at all is a mistake.
- A layer has to be declared above the rows that name it.
- Names of programs, labels and layers are ASCII: a letter, and then letters, digits or `_`. Case matters.
- Spikes that are still on their way when the run ends are dropped.
- `--show` only changes the chart. The budget and the totals cover every layer.
- A raster numbers every tenth tick, or every twentieth once they have ten digits.
- The files are UTF-8. A line that isn't is a mistake, even if it's a comment.
- A line can end with LF, CR LF or CR.
- All three files are checked before anything is printed, and only the first mistake that's found is reported. A program's jumps and the order of its decays are checked at its `end`, after its other lines. A missing `ticks` line is reported at line 1.
