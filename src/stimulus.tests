import ./fixtures { eye, network_of }
import ./outline { Length }
import ./stimulus_file { read_stimulus }

// How many spikes each cell gets, with a word for each tick.
fn spikes(size: Str, text: Str) -> Text {
  network = eye(size)
  var stimulus = read_stimulus(text, network), frames = List<Text>()
  for tick in 0..stimulus.ticks {
    var counts = List.filled(network.cell_count(), 0)
    stimulus.play(tick, network.layers, (cell, _) => { counts[cell] += 1 })
    frames.push(counts.map(count => "{count}").join(""))
  }

  frames.join(" ")
}

test spikes {
  "3x1", "ticks 2"                                  => "000 000"
  "3x1", "ticks 6\nbox eye 2x9 at -2,-4 move 1,0"   => "000 100 110 011 001 000"
  "1x3", "ticks 4\nbox eye 1x1 at 0,2 move 0,-1"    => "001 010 100 000"
  "3x1", "ticks 6\nbox eye 1x1 move 1,0 every 2 from 1 until 5" => "000 100 100 010 010 000"
  "3x1", "box eye 2x1 from 2\nbox eye 1x1\nticks 3" => "100 100 210"
  "4x4", "ticks 1\ndisc eye 4"                      => "0110111111110110"
}

test "a disc covers the cells whose centers are inside it" {
  diameter = each(1..=12)
  radius = F64(diameter) / 2.0
  var expected = ""
  for cell in 0..144 {
    (dx, dy) = (F64(cell % 12) + 0.5 - radius, F64(cell / 12) + 0.5 - radius)
    expected.push(if dx * dx + dy * dy <= radius * radius { '1' } else { '0' })
  }

  expect spikes("12x12", "ticks 1\ndisc eye {diameter}") == expected
}

test "the largest and fastest shape, on the first tick and the last" {
  network = eye("1x1")
  text = "ticks 4294967295\ndisc eye 4194304 at -2097152,-2097152 move 4194304,-4194304 weight -7"
  var stimulus = read_stimulus(text, network), weights = List<Level>()
  for tick in [0, stimulus.ticks - 1] {
    stimulus.play(tick, network.layers, (_, weight) => weights.push(weight))
  }

  expect weights == [-7]
}

test "a slow shape is still on time at the end of the clock" {
  network = eye("5x1")
  text = "ticks 4294967295\nbox eye 1x1 move 1,0 every 1000000000 from 70000 until 4294967294"
  var stimulus = read_stimulus(text, network), seen = List<Text>()
  ticks: List<Tick> = [69_999, 70_000, 4_000_069_999, 4_000_070_000, 4_294_967_293, 4_294_967_294]
  for tick in ticks {
    stimulus.play(tick, network.layers, (cell, _) => seen.push("{cell} at {tick}"))
  }

  expect seen == ["0 at 70000", "3 at 4000069999", "4 at 4000070000", "4 at 4294967293"]
}

// A disc of this size is a square without its corners, so a slip of one cell changes the picture.
test "a shape is in the right place however far it has come, from any side" {
  (outline, picture) = each(("box eye 4x4", "1111111111111111"), ("disc eye 4", "0110111111110110"))
  (dx, dy) = (each(-1, 0, 1), each(-1, 0, 1))
  (moves, speed, period) =
    each((257, 1, 1), (65_537, 63, 3), (4_194_303, 1, 1_000), (1, 4_194_303, 70_000))
  network = eye("4x4")
  distance = moves * speed
  path = "at {-dx * distance},{-dy * distance} move {dx * speed},{dy * speed} every {period} from 9"
  var stimulus = read_stimulus("ticks 4294967295\n{outline} {path}", network)
  for tick in [9 + moves * period, 9 + (moves + 1) * period - 1] {
    var counts = List.filled(16, 0)
    stimulus.play(Tick(tick), network.layers, (cell, _) => { counts[cell] += 1 })
    expect counts.map(count => "{count}").join("") == picture
  }
}

type Near = Int where -12 <= it <= 12
type Slow = Int where -3 <= it <= 3
type Few = Int where 1 <= it <= 6

// A box's path along one axis of a layer that has `extent` cells.
type Track { start: Near, stride: Slow, length: Few, extent: Few }

fn Track.cells_covered(self, moves: Int) -> Int {
  List.filled_by(@extent, cell => cell - @start - moves * @stride).count(at => 0 <= at < @length)
}

test "a box is played on just the ticks when it covers a cell" (
  x: Track,
  y: Track,
  period: Few,
  from: Few,
  lifetime: Few,
) {
  until = from + lifetime * lifetime
  network = eye("{x.extent}x{y.extent}")
  path =
    "at {x.start},{y.start} move {x.stride},{y.stride} every {period} from {from} until {until}"
  var stimulus = read_stimulus("ticks 45\nbox eye {x.length}x{y.length} {path}", network)
  for tick in 0..stimulus.ticks {
    var sent = 0
    stimulus.play(tick, network.layers, (_, _) => { sent += 1 })
    moves = (tick - from) / period
    covered = if from <= tick < until { x.cells_covered(moves) * y.cells_covered(moves) } else { 0 }
    expect sent == covered
    expect stimulus.showing.size == min(covered, 1)
  }
}

// The layer is on the disc's rim, at any angle, and the disc moves a little on each tick.
test "a layer that cuts off a disc still gets just the cells whose centers are inside it" (
  diameter: Length,
  degrees: u16,
  x: Track,
  y: Track,
) {
  size = each(diameter, diameter % 40 + 1)
  (radius, angle) = (F64(size) / 2.0, F64(degrees).to_radians())
  left = (-radius * (1.0 + angle.cos())).to_int_clamped(-size, 0)
  top = (-radius * (1.0 + angle.sin())).to_int_clamped(-size, 0)
  var frames = List<Text>()
  for tick in 0..6 {
    var frame = ""
    for cell in 0..x.extent * y.extent {
      dx = F64(cell % x.extent - left - tick * x.stride) + 0.5 - radius
      dy = F64(cell / x.extent - top - tick * y.stride) + 0.5 - radius
      frame.push(if dx * dx + dy * dy <= radius * radius { '1' } else { '0' })
    }

    frames.push(frame)
  }

  text = "ticks 6\ndisc eye {size} at {left},{top} move {x.stride},{y.stride}"
  expect spikes("{x.extent}x{y.extent}", text) == frames.join(" ")
}

test "a cell's touches are in the order of their lines, whenever the shapes arrived" {
  network = network_of("layer eye 1x1 idle\nlayer ear 1x1 idle")
  text = """
    ticks 3
    box eye 1x1 from 2 weight 5
    # A comment is a line too.
    box eye 1x1 weight 0
    box ear 1x1
    box eye 1x1 weight 0
    box eye 1x1 until 2
    """
  var stimulus = read_stimulus(text, network)
  for tick in 0..stimulus.ticks {
    stimulus.play(tick, network.layers, (_, _) => {})
  }

  expect stimulus.touches(2, 0, 0, 0)
    == [Touch { line: 2, weight: 5 }, Touch { line: 4, weight: 0 }, Touch { line: 6, weight: 0 }]
}

test "a cell's touches are the spikes that it was sent" (x: Track, y: Track, period: Few) {
  network = eye("6x5")
  path = "at {x.start / 3},{y.start / 3} move {x.stride},{y.stride} every {period} from 1"
  text =
    "ticks 12\nbox eye {x.length}x{y.length} {path} weight 1\ndisc eye {x.extent} {path} weight 2"
  var stimulus = read_stimulus(text, network)
  for tick in 0..stimulus.ticks {
    var sent = List.filled(30, List<Level>())
    stimulus.play(tick, network.layers, (cell, weight) => sent[cell].push(weight))
    for cell, weights in sent {
      touches = stimulus.touches(tick, 0, cell % 6, cell / 6)
      expect touches.map(touch => touch.weight) == weights.sorted()
    }
  }
}
