# Programmable Neuron Processor

An emulator for an invented, event-driven processor, for building edge and motion detectors from
model nerve cells. Each cell runs a short byte program whenever spikes reach it. You supply the
programs, a table of connections and a moving stimulus, and it prints spike charts and the ticks
that went over the instruction budget.

## Try it

    stet build -o tmp/neuron
    cd examples
    ../tmp/neuron run cells.asm edges.net ball.stim --chart frames --show edge

```
tick  0               1               2               3               4
edge  ..............  ..............  ..............  ..............  ..............
      ..............  ..###.........  ....###.......  ......###.....  ........###...
      ..............  .#...#........  ...#...#......  .....#...#....  .......#...#..
      ..............  #.....#.......  ..#.....#.....  ....#.....#...  ......#.....#.
      ..............  #.....#.......  ..#.....#.....  ....#.....#...  ......#.....#.
      ..............  #.....#.......  ..#.....#.....  ....#.....#...  ......#.....#.
      ..............  .#...#........  ...#...#......  .....#...#....  .......#...#..
      ..............  ..###.........  ....###.......  ......###.....  ........###...
      ..............  ..............  ..............  ..............  ..............
```

In the next one, a bar moves right and then left, and then the whole eye flashes.

    ../tmp/neuron run cells.asm motion.net sweep.stim --show rightward --show leftward --budget 30

```
tick            0         10        20        30        40        50
rightward[0,0]  .......|...|...|........................................
leftward[0,0]   ...............................|...|...|................
overloaded                                                       !!

tick 49 overloaded: 32 instructions, budget 30
tick 50 overloaded: 40 instructions, budget 30
```

Each run ends with its totals. `../tmp/neuron list cells.asm` shows the programs' bytes.

| Option | Meaning |
|-|-|
| `--budget N` | The instructions that fit in one tick, over all cells. It's 10,000 by default |
| `--chart raster` | The default: 60 ticks at a time, with a row for each cell that fired in them |
| `--chart frames` | A picture of each layer on each tick, with `!` after an overloaded tick |
| `--chart off` | Only the overloaded ticks and the totals |
| `--show LAYER` | Chart only this layer. It can be repeated |
| `--probe CELL` | Show what happens inside this cell, such as `'right[3,0]'`. It can be repeated |
| `--steps` | Add the instructions that a probed cell runs |
| `--probe-from T`, `--probe-until T` | The first tick that's probed, and the first that isn't. The default is the whole run |

The exit code is 1 for a mistake in a file or a layer's name, or a probed cell that's outside its
layer, and 2 for a bad option or a failure to read or write. It's 102 if memory runs out, and 141 if a
run's reader leaves early, as `head` does. An overloaded tick isn't an error.

A run is printed a page at a time. A page is 60 ticks of a raster, the frames that fit side by side,
or one tick with `--chart off`. If it has an overloaded tick, then that page, its overload lines and
everything before them reach the file or pipe before the next tick runs. So however a run is stopped,
only the page in progress can lose its overloads. Pages with none may be lost too, if they come after
the last overload.

## Probing a cell

In slow.stim, the bar moves every 3 ticks, and the motion detectors stay silent. A probe shows why.

    ../tmp/neuron run cells.asm motion.net slow.stim --chart off --probe 'right[3,0]' --steps

```
probe right[3,0] tick 10 ran: v 0 a 0 b 0 c 0
  50 from onset[2,0] on tick 7
  in 50
  0 below in 100 -> 2: yes
probe right[3,0] tick 11 ran: v 0 a 0 b 0 c 0
  50 from onset[3,0] on tick 10
  in 50
  0 below in 100 -> 2: yes
eye: 48 spikes
onset: 8 spikes
right: 0 spikes
...
```

The cell needs both spikes on one tick to reach 100, and they miss each other by one. So it jumps over
its `fire` both times. In motion.net, change the delay from `onset[x-1,y]` to 4, and they meet.

Entries go by tick, and then in the order that the cells were first named. A page's entries come after
its chart and before its overload lines. Probes don't depend on `--show`, and never change a run.

| Line | Meaning |
|-|-|
| `probe CELL tick T STATE: …` | The cell `fired`, `ran` without firing, or was `quiet`, and these are its registers at the tick's end. A quiet tick has no other lines, and is only shown if its registers differ from the tick before, through a decay, a leak or a `set` line. Before tick 0, they're all 0 |
| `30 from stimulus line 4` | A spike from a shape. These come first, by line |
| `60 from eye[0,0] on tick 3` | A spike from a cell, which may have fired before `--probe-from`. These go by the sender's layer, y and x, then by that tick, and then by weight |
| `in 90` | The sum that the program got |
| `1 add v in: v 105` | With `--steps`, an instruction as `list` shows it. It adds the register that it wrote, or `yes` or `no` for whether its test held |

A value that was clamped is followed by the exact one, as in `in 32767 (clamped from 40000)`.

Many probes with many shapes are slow. Each time that a probed cell runs, its probe looks through all
the shapes that are showing, on every layer. So that cost grows with the number of probed cells that
run, times the number of those shapes, times the ticks that are probed. With a `box` line for each cell
of a 256x256 layer, 200 ticks took 0.4 s with no probe, 4 s with 64 and 13 s with 256. To shorten it,
probe fewer cells, or use `--probe-from` and `--probe-until`.

## The processor

On each tick, from 0, it adds up the spikes that arrive at each cell, and then runs those cells'
programs, once each. Other cells aren't touched. A cell that fires puts its spike in a ring of
future ticks. Each instruction that runs costs 1. An overloaded tick is reported, but still runs to
its end.

It has room for 4,194,304 cells and 67,108,864 connections, and a 32-bit clock. In all three kinds
of file, `#` starts a comment.

### Programs

```
program leaky
  decay v 32         # lose 32/256 of v on each tick
  add v in
  below v 100 done
  fire
  set v 0
done:
end
```

A cell has four registers, `v`, `a`, `b` and `c`, which start at 0 and are kept between runs. A
fifth, `in`, starts each run as the sum of the tick's spikes, which is clamped only after they've all
been added. Registers hold -32768 to 32767, and every result is clamped to that range.

Here R is a register, X is a register or a number, and N is a number.

| Opcode | Instruction | Effect |
|-|-|-|
| 0 | `halt` | Ends this run, as reaching `end` does for free |
| 1 | `fire` | The cell spikes on this tick |
| 2 | `decay R N` | R loses N/256 of itself on every tick, rounding toward 0. N is 0 to 256 |
| 3 | `leak R N` | R moves N closer to 0 on every tick, and stops there. N is 0 to 32767 |
| 4 | `set R X` | R = X |
| 5, 6 | `add R X`, `sub R X` | R = R + X, or R - X |
| 7 | `scale R X` | R = R × X / 256, rounding toward 0 |
| 8, 9 | `min R X`, `max R X` | R = the smaller, or the larger |
| a, b | `below R X LABEL`, `atleast R X LABEL` | Jumps if R < X, or if R ≥ X |
| c | `jump LABEL` | Jumps |

`decay` and `leak` catch up on all the ticks since the cell last ran, and cost 1 however many those
were. They have to come first in a program, with at most one for each of `v`, `a`, `b` and `c`. Jumps
only go forward, and a program has at most 256 instructions.

An instruction is four bytes, laid out as the top of [src/instruction.stet](src/instruction.stet)
says, and the registers `v`, `a`, `b`, `c` and `in` are 0 to 4. You can also write one by hand:
`bytes 58 00 00 04` is `add v in`. Each word after `bytes` has to hold whole bytes, so an even number
of hex digits, with four bytes in all. `58000004` and `5800 0004` are the same instruction, and
`58 0 0 0004` is a mistake.

### Network

```
layer eye   8x4 leaky      # a name, a width and height, and a program
layer edge  8x4 leaky
layer total 1x1 leaky

# from      to          weight  delay
eye[x,y]    edge[x,y]    100    1
eye[x+1,y]  edge[x,y]   -100    1
edge[x,y]   total[0,0]    10    3
```

A row stands for every `x` and `y` that put both ends inside their layers, so it can connect one cell
to one, one to many, many to one, or each to its neighbor. `[0,0]` is the top left. A weight is -32768
to 32767, and a delay is 1 to 65535 ticks.

### Stimulus

```
ticks 40
box  eye 2x4 at -2,0 move 1,0 every 2
disc eye 3   at 5,0 from 25 until 30 weight 60
```

`ticks` is the length of the run. On each tick, each shape sends a spike to each cell that it covers.
After the layer and the size, these settings can come in any order:

| Setting | Meaning | Default |
|-|-|-|
| `at X,Y` | Its top left corner when it appears, which can be outside the layer | 0,0 |
| `move X,Y` | How far it moves each time | 0,0 |
| `every N` | The ticks between moves | 1 |
| `from T`, `until T` | The tick on which it appears, and the first on which it's gone | The whole run |
| `weight W` | The weight of its spikes | 100 |

A `set` line gives one cell its own threshold, or charges it just before a spike comes.

```
set edge[3,0] b 150
set sum[0,0] v 80 on 12
```

It has a cell, written as for `--probe`, one of the registers `v`, `a`, `b` and `c`, and a value from
-32768 to 32767. After `on` comes a tick from 0 to 4294967295, which is 0 by default. If the run ends
first, the line does nothing.

On that tick the register is exactly that value, so a program that runs then reads it, and any `decay`
or `leak` starts on it from the next tick. The line only stores the number. It isn't a spike, so it
doesn't make the cell run or cost any instructions, and it leaves the other registers alone.

These lines can come anywhere in the file, in any order. It's a mistake to set the same register of the
same cell twice on one tick, even to the same value or after the run's end.

## What's proved and what's tested

Proved, for every program, network and tick. Unless a line rules out a crash, it's about the runs
that don't crash.
- **Order doesn't matter.** On each tick, each cell that any spike reaches runs its layer's program
  once, on the exact sum of them all, from the stimulus and the connections alike. No other cell
  runs or costs anything.
- The ticks when the box around a shape is over its layer, and the `x` and `y` that the shape covers on
  each, are worked out exactly, however far it has moved. Sending those cells their spikes, once each,
  on time and with the shape's weight, is only tested.
- On each of those ticks, the number of a shape's rows that are worked out is at most two more than the
  number of cells that it covers. The time that this takes is only tested.
- **A quiet cell decays just as if it had been visited on every tick,** however long the spell, and
  each register by its own `decay` or `leak`. Decay never strengthens a value or takes it past zero.
- **Setting a register only stores the number.** On that tick it's exactly that value, and a program that
  runs reads it. Every other register is as it would have been, so the order of setting different ones
  doesn't matter, and no cell is made to run or charged for it. Reading the `set` lines, refusing a
  repeat, and passing each to the processor on its tick are only tested.
- **A spike crosses each of its cell's connections once, after exactly that connection's delay,** and
  nothing else crosses one. Each cell has all the connections that the table's rows give it, and no
  others, and a row covers just the `x` and `y` that put both ends inside their layers. Reading the
  rows and layers from their text, and numbering each layer's first cell, are only tested.
- **A tick's count is exactly the instructions that ran on it.** Every tick of the stimulus is run.
  Unless the output fails, each that's over the budget has its line passed on to be printed, and no
  other does. Reading `--budget`, wording the line, and printing it once and in order are only tested.
- Once a page with an overload is drawn, no other tick runs until its overload lines have been passed
  on to be printed, and a flush has been asked for. That the flush reaches the file or pipe, and a
  page's length, are only tested.
- **Each instruction does what the table above says,** as [src/semantics.stet](src/semantics.stet)
  states it. So `in`, `add`, `sub` and `scale` give the exact answer if it fits, and otherwise the
  nearest limit. Each has the opcode that the table gives it. The registers' numbers, and turning a
  program's text into bytes, are only tested.
- **The words after `bytes` are read as the whole bytes that were written.** If those aren't four bytes
  that make an instruction, they're refused at their line. Splitting the line into words, and putting
  the instruction in its program, are only tested.
- **A cell's program can't crash or loop forever,** and a run costs at most the program's length.
- No text can crash the assembler or the stimulus reader, and no bytes can crash the loader. A valid
  instruction's bytes decode to that instruction, and a program that loads is just its bytes, decoded.
- The chart is given every layer that `--show` names, in the order named, and no others. Reading the
  options, and drawing the layers in that order, are only tested.
- Unless the output fails, every tick is on a page that's passed to the chart. Drawing that page is
  only tested.
- **A probe's entry is true, provided that the probe looks at the right moment:** after the tick's
  shapes and `set` lines have been applied, and before its programs run. That timing is only tested.
  The entry's registers, its sum, and whether the cell ran or fired are the processor's for that tick.
  Its steps are just the instructions that ran and were counted, each with its exact result. Its spikes
  from cells are just those that arrived, each with its sender, tick and weight. A quiet cell only has
  an entry if its registers have just changed.
- On each tick that the probes look at, each probed cell that runs gets an entry. That they look at
  just the ticks you asked for, and that a quiet cell gets an entry whenever decay or a `set` line
  changes it, are only tested.
- Probes can only read the processor and the stimulus, and all of the above holds with probes or without.

No proof covers running out of memory. Outside the parts that can't crash, an index or a sum that
isn't proved to be in range is checked at run time, so a slip there would stop the command.

Only tested:
- The charts, the totals, the options and the shapes. For random programs, networks and boxes, the
  command's whole output is compared with that of a slow model, which decays every cell on every tick.
  So are the cells' registers, with delays of up to 700 ticks. Discs, wide layers, shapes that
  travel millions of cells and the longest delays have tests of their own.
- The rest of probing: reading its options, finding a named cell, listing the stimulus's spikes, and
  printing each entry once, in order, with the right words and in its place on the page. Random probes
  are compared with the slow model, and the output without their entries is compared with that of a
  run that has none.
- Whole runs with `set` lines. Random ones are compared with the slow model, and with the same lines
  in another order. Setting all four registers of four million cells, from a file of 540 MB, took 10 s
  and 1.7 GB. A run with no `set` line only pays for two checks on each tick.
- That a run which is killed or stopped by Ctrl-C has delivered each finished page that has an
  overload, and that no other page costs a flush.
- That a valid file is accepted and a mistake is reported at its line, and that no network file
  crashes its reader.
- That quiet cells take no time, and nor does a shape while the box around it is outside its layer. At
  other times it costs the cells that it covers, and a little on each tick that doesn't grow with the
  shape or the layer. That's all that a disc just off a corner costs.
- That a chart takes about as long as the run and its text. So do a few probes: four added 10 to 25% to
  the time of large busy networks, and up to 40% to that of almost empty ticks. Probing takes a byte
  for each connection, and keeps one page's entries in memory.
- That the largest network runs. A busy network of four million cells ran about 30 million programs a
  second on one core. With every connection in use and every cell firing, a tick took over a second,
  and 20 ticks took 1.6 GB. Each spike that's still on its way takes 8 bytes, so long delays in a busy
  network need more. So does a chart: a raster of four million cells that fire on every tick took 3.6 GB.
