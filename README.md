# Programmable Neuron Processor

This command lets you build edge and motion detectors from model nerve cells, and watch them work. It
emulates an invented processor, in which each cell runs a short program whenever spikes reach it. You
write three files: the cells' programs, a network that connects the cells, and a moving stimulus. The
command prints a chart of the spikes, and reports each tick that ran more instructions than its budget.

## Running it

Build the command, and go to the folder of examples.

    stet build -o tmp/neuron
    cd examples

`run` takes the programs, the network and the stimulus, in that order. Here a ball rolls across an eye,
and a layer of edge detectors picks out its rim. Each `#` is a cell that fired.

```
$ ../tmp/neuron run cells.asm edges.net ball.stim --chart frames --show edge
tick  0               1               2               3               4
edge  ..............  ..............  ..............  ..............  ..............
      ..............  ..###.........  ....###.......  ......###.....  ........###...
      ..............  .#...#........  ...#...#......  .....#...#....  .......#...#..
      ..............  #.....#.......  ..#.....#.....  ....#.....#...  ......#.....#.
      ..............  #.....#.......  ..#.....#.....  ....#.....#...  ......#.....#.
      ..............  #.....#.......  ..#.....#.....  ....#.....#...  ......#.....#.
      ..............  .#...#........  ...#...#......  .....#...#....  .......#...#..
      ..............  ..###.........  ....###.......  ......###.....  ........###...
      ..............  ..............  ..............  ..............  ..............

eye: 182 spikes
edge: 64 spikes
5 ticks, 407 cell runs, 653 instructions
0 ticks overloaded: the busiest ran 147 instructions, budget 10,000
```

In the next run, a bar moves right and then left, and one cell detects each direction. Each `|` is a
spike. Then the whole eye flashes, which takes more than this run's budget of 30 instructions a tick.

```
$ ../tmp/neuron run cells.asm motion.net sweep.stim --show rightward --show leftward --budget 30
tick            0         10        20        30        40        50
rightward[0,0]  .......|...|...|........................................
leftward[0,0]   ...............................|...|...|................
overloaded                                                       !!

tick 49 overloaded: 32 instructions, budget 30
tick 50 overloaded: 40 instructions, budget 30

eye: 88 spikes
onset: 24 spikes
right: 7 spikes
left: 7 spikes
rightward: 3 spikes
leftward: 3 spikes
56 ticks, 304 cell runs, 588 instructions
2 ticks overloaded: the busiest ran 40 instructions, budget 30
```

| Option | Meaning |
|-|-|
| `--budget N` | The instructions that fit in one tick, over all cells. It's 10,000 by default |
| `--chart raster` | The default: 60 ticks at a time, with a row for each cell that fired in them |
| `--chart frames` | A picture of each layer on each tick, with `!` after an overloaded tick |
| `--chart off` | Only the overloaded ticks and the totals |
| `--show LAYER` | Chart only this layer. It can be repeated |
| `--probe CELL` | Show what happens inside this cell, such as `'right[3,0]'`. It can be repeated |
| `--steps` | Add the instructions that a probed cell runs |
| `--probe-from T`, `--probe-until T` | The first tick that's probed, and the first that isn't. The default is the whole run |

The other command is `list`, as in `../tmp/neuron list cells.asm`. It shows each program's bytes.

The exit code is 1 for a mistake in a file or a layer's name, or a probed cell that's outside its
layer, and 2 for a bad option or a failure to read or write. It's 102 if memory runs out, and 141 if a
run's reader leaves early, as `head` does. An overloaded tick isn't an error.

## Writing the three files

On each tick, from 0, the processor adds up the spikes that arrive at each cell, and then runs those
cells' programs, once each. Other cells aren't touched. When a cell fires, its spike crosses each of its
connections, and arrives after that connection's delay. Each instruction that runs costs 1 from the
tick's budget. An overloaded tick is reported, but still runs to its end, so the budget never changes
which cells fire.

In all three files, `#` starts a comment.

### Programs

```
program leaky
  decay v 32         # lose 32/256 of v on each tick
  add v in
  below v 100 done
  fire
  set v 0
done:
end
```

A cell has four registers, `v`, `a`, `b` and `c`, which start at 0 and are kept between runs. A
fifth, `in`, starts each run as the sum of the tick's spikes, which is clamped only after they've all
been added. Registers hold -32768 to 32767, and every result is clamped to that range.

Here R is a register, X is a register or a number, and N is a number.

| Opcode | Instruction | Effect |
|-|-|-|
| 0 | `halt` | Ends this run, as reaching `end` does for free |
| 1 | `fire` | The cell spikes on this tick |
| 2 | `decay R N` | R loses N/256 of itself on every tick, rounding toward 0. N is 0 to 256 |
| 3 | `leak R N` | R moves N closer to 0 on every tick, and stops there. N is 0 to 32767 |
| 4 | `set R X` | R = X |
| 5, 6 | `add R X`, `sub R X` | R = R + X, or R - X |
| 7 | `scale R X` | R = R × X / 256, rounding toward 0 |
| 8, 9 | `min R X`, `max R X` | R = the smaller, or the larger |
| a, b | `below R X LABEL`, `atleast R X LABEL` | Jumps if R < X, or if R ≥ X |
| c | `jump LABEL` | Jumps |

`decay` and `leak` catch up on all the ticks since the cell last ran, and cost 1 however many those
were. They have to come first in a program, with at most one for each of `v`, `a`, `b` and `c`. Jumps
only go forward, and a program has at most 256 instructions.

An instruction is four bytes, laid out as the top of [src/instruction.stet](src/instruction.stet)
says, and the registers `v`, `a`, `b`, `c` and `in` are 0 to 4. You can also write one by hand:
`bytes 58 00 00 04` is `add v in`. Each word after `bytes` has to hold whole bytes, so an even number
of hex digits, with four bytes in all. `58000004` and `5800 0004` are the same instruction, and
`58 0 0 0004` is a mistake.

### Network

```
layer eye   8x4 leaky      # a name, a width and height, and a program
layer edge  8x4 leaky
layer total 1x1 leaky

# from      to          weight  delay
eye[x,y]    edge[x,y]    100    1
eye[x+1,y]  edge[x,y]   -100    1
edge[x,y]   total[0,0]    10    3
```

A row stands for every `x` and `y` that put both ends inside their layers, so it can connect one cell
to one, one to many, many to one, or each to its neighbor. `[0,0]` is the top left, and layers don't
wrap round at their edges. A weight is -32768 to 32767, and a delay is 1 to 65535 ticks.

### Stimulus

```
ticks 40
box  eye 2x4 at -2,0 move 1,0 every 2
disc eye 3   at 5,0 from 25 until 30 weight 60
```

`ticks` is the length of the run. A `box` has a width and a height, and a `disc` has a diameter. On each
tick, each shape sends a spike to each cell that it covers. After the layer and the size, these settings
can come in any order:

| Setting | Meaning | Default |
|-|-|-|
| `at X,Y` | Its top left corner when it appears, which can be outside the layer | 0,0 |
| `move X,Y` | How far it moves each time | 0,0 |
| `every N` | The ticks between moves | 1 |
| `from T`, `until T` | The tick on which it appears, and the first on which it's gone | The whole run |
| `weight W` | The weight of its spikes | 100 |

A `set` line gives one cell its own threshold, or charges it just before a spike comes.

```
set edge[3,0] b 150
set sum[0,0] v 80 on 12
```

It has a cell, written as for `--probe`, one of the registers `v`, `a`, `b` and `c`, and a value from
-32768 to 32767. After `on` comes a tick from 0 to 4294967295, which is 0 by default. If the run ends
first, the line does nothing.

On that tick the register is exactly that value, so a program that runs then reads it, and any `decay`
or `leak` starts on it from the next tick. The line only stores the number. It isn't a spike, so it
doesn't make the cell run or cost any instructions, and it leaves the other registers alone.

These lines can come anywhere in the file, in any order. It's a mistake to set the same register of the
same cell twice on one tick, even to the same value or after the run's end.

## Probing a cell

In slow.stim, the bar moves every 3 ticks, and the motion detectors stay silent. A probe shows why.

```
$ ../tmp/neuron run cells.asm motion.net slow.stim --chart off --probe 'right[3,0]' --steps
probe right[3,0] tick 10 ran: v 0 a 0 b 0 c 0
  50 from onset[2,0] on tick 7
  in 50
  0 below in 100 -> 2: yes
probe right[3,0] tick 11 ran: v 0 a 0 b 0 c 0
  50 from onset[3,0] on tick 10
  in 50
  0 below in 100 -> 2: yes
eye: 48 spikes
onset: 8 spikes
right: 0 spikes
left: 0 spikes
rightward: 0 spikes
leftward: 0 spikes
30 ticks, 134 cell runs, 190 instructions
0 ticks overloaded: the busiest ran 10 instructions, budget 10,000
```

The cell needs both spikes on one tick to reach 100, and they miss each other by one. So it jumps over
its `fire` both times. In motion.net, change the delay from `onset[x-1,y]` to 4, and they meet.

A probe prints an entry for each tick on which something happens to its cell. Entries go by tick, and
then in the order that the cells were first named. They come after the chart of their ticks, and before
those ticks' overload lines. Probes don't depend on `--show`, and never change a run.

| Line | Meaning |
|-|-|
| `probe CELL tick T STATE: …` | The cell `fired`, `ran` without firing, or was `quiet`, and these are its registers at the tick's end. A quiet tick has no other lines, and is only shown if its registers differ from the tick before, through a decay, a leak or a `set` line. Before tick 0, they're all 0 |
| `30 from stimulus line 4` | A spike from a shape. These come first, by line |
| `60 from eye[0,0] on tick 3` | A spike from a cell, which may have fired before `--probe-from`. These go by the sender's layer, y and x, then by that tick, and then by weight |
| `in 90` | The sum that the program got |
| `1 add v in: v 105` | With `--steps`, an instruction as `list` shows it. It adds the register that it wrote, or `yes` or `no` for whether its test held |

A value that was clamped is followed by the exact one, as in `in 32767 (clamped from 40000)`.

## Limits

- **Size.** The processor has room for 4,194,304 cells and 67,108,864 connections, and a run can last
  for 4,294,967,295 ticks.
- **Time.** Quiet cells take no time, and a shape costs little more than the cells that it covers. A busy
  network runs about 30 million programs a second. A chart takes about as long as the run and its text.
- **Memory.** The largest network, with every cell firing, takes about 1.6 GB for 20 ticks. Nothing
  limits the spikes that are on their way, and each takes 8 bytes, so long delays in a busy network need
  more. So do large charts and long files: a raster of four million busy cells takes about 3.6 GB.
- **Probes.** A few probes cost little, and only one page's entries are kept in memory. Many probes with
  many shapes are slow, since the cost grows with the probed cells that run, times the shapes that are
  showing on any layer, times the ticks that are probed. Probe fewer cells, or use `--probe-from` and
  `--probe-until`.
- **Stopping a run.** A run is printed a page at a time. A page is 60 ticks of a raster, the frames that
  fit side by side, or one tick with `--chart off`. A page with an overloaded tick reaches the file or
  pipe, with everything before it, before the next tick runs. So if you stop a run, only the page in
  progress can lose its overloads, though pages that come after the last overload may be lost too.

## What's proved and what's tested

`stet prove --thorough` proves these rules for every program, network and tick. Apart from the last,
they're about runs that don't crash, and no proof covers running out of memory.

- **The order of spikes doesn't matter.** A cell that any spike reaches runs once on that tick, on their
  exact sum. No other cell runs or costs anything.
- **A quiet cell decays just as if it had been visited on every tick.**
- **Every overloaded tick is passed on to be printed,** unless the output fails, and no other tick is. A
  tick's count is exactly the instructions that ran on it.
- **A spike crosses each of its cell's connections once,** after exactly that connection's delay. Once
  the network's rows have been read, each cell has just the connections that they give it.
- **Each instruction has the opcode and the effect in the table above,** and no result wraps round.
- **Setting a register only stores the number.** It changes no other register, and makes no cell run.
- **The `x` and `y` that a shape covers are worked out exactly,** however far it has moved.
- **A probe can't change a run,** and it gets the processor's true registers, sum, steps and spikes from
  other cells, provided that it looks just before the tick's programs run.
- **A cell's program can't crash or loop forever,** and no text can crash the assembler or the stimulus
  reader.

The code around those rules is only tested, by `stet test --thorough --scripts`:

- Tests check that the three files and the options are read as they were written, that a layer's name
  with an `x` and a `y` leads to the right cell, and that a mistake is reported at its line.
- They check that each shape's spikes and each `set` line reach the processor on the right tick, and that
  probes look at the right moment and miss no entry.
- They check all that's printed. For random programs, networks, boxes, `set` lines and probes, the whole
  output is compared with that of a slow model, which decays every cell on every tick.
- Scripts run the largest networks, stop runs partway, and check that quiet cells, shapes, charts and a
  few probes stay cheap. The speeds and gigabytes above were measured by hand.
