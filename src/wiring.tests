import ./fixtures { network_of }

// The cells of p are 0 to 5, and those of q are 6 and 7.
fn network_with(rows: Str) -> Network { network_of("layer p 3x2 idle\nlayer q 2x1 idle\n{rows}") }

fn pairs(rows: Str) -> Text {
  network = network_with(rows)
  var found = List<Text>()
  for cell in 0..network.cell_count() {
    for connection in network.connections[network.starts[cell]..network.starts[cell + 1]] {
      found.push("{cell}>{connection.target}")
    }
  }

  found.join(" ")
}

test pairs {
  ""                                     => ""
  "p[2,1] q[0,0] 1 1"                    => "5>6"
  "p[x,y] q[x,y] 1 1"                    => "0>6 1>7"
  "p[x,y] p[x+1,y-1] 1 1"                => "3>1 4>2"
  "p[x-1,y+1] p[x,y] 1 1"                => "3>1 4>2"
  "p[x,1] q[1,0] 1 1"                    => "3>7 4>7 5>7"
  "q[0,0] p[0,y] 1 1"                    => "6>0 6>3"
  "p[0,0] q[0,0] 1 9\np[0,0] q[1,0] 1 2" => "0>7 0>6"
}

type Column = Int where 0 <= it < 3
type Row { from: Column, weight: Level, delay: Delay }

test "a cell has each of its rows' connections, shortest delay first" (rows: List<Row>) {
  network =
    network_with(rows.map(row => "p[{row.from},0] q[1,0] {row.weight} {row.delay}\n").join(""))
  for cell in 0..3 {
    found = network.connections[network.starts[cell]..network.starts[cell + 1]]
    expected = rows.filter(row => row.from == cell).sorted_by(row => row.delay)
    expect found.map(each => (each.delay, each.weight))
      == expected.map(row => (row.delay, row.weight))
  }
}

type Small = Int where -5 <= it <= 5
type Extent = Int where 1 <= it <= 5
type Drawn { varies: Bool, offset: Small, extent: Extent }

fn Drawn.coordinate(self) -> Coordinate {
  Coordinate { varies: @varies, offset: @offset, extent: @extent }
}

test "an axis has each pair whose ends are both inside, once" (source: Drawn, target: Drawn) {
  var expected = List<(Int, Int)>()
  for x in -20..20 {
    from = source.offset + x * Int(source.varies)
    to = target.offset + x * Int(target.varies)
    if 0 <= from < source.extent and 0 <= to < target.extent { expected.push_unique((from, to)) }
  }

  axis = pair_up(source.coordinate(), target.coordinate())
  expect List.filled_by(axis.count, i => (axis.source.at(i), axis.target.at(i))) == expected
}

fn mistake_in(rows: Str) -> Text {
  _ = network_with(rows) catch mistake { return "{mistake.line}: {mistake.message}" }
  "none"
}

test mistake_in {
  "layer r"             => "3: expected 'layer NAME WIDTHxHEIGHT PROGRAM'"
  "layer p 1x1 idle"    => "3: there's already a layer named 'p'"
  "layer r 1x1 busy"    => "3: there's no program named 'busy'"
  "layer r 4 idle"      => "3: a size is two numbers, such as 8x4, not '4'"
  "layer r 0x1 idle"    => "3: each part of a size is a whole number from 1 to 4194304, not '0'"
  "p[x,y] q[x,y] 1"     => "3: expected a layer, or 'FROM[x,y] TO[x,y] WEIGHT DELAY'"
  "p q[x,y] 1 1"        => "3: expected cells such as eye[x+1,y], not 'p'"
  "p[x,y] r[x,y] 1 1"   => "3: there's no layer named 'r' above this line"
  "p[y,x] q[x,y] 1 1"   => "3: expected a number, x, x+N or x-N, not 'y'"
  "p[3,0] q[x,y] 1 1"   => "3: this connects nothing: an end is always outside its layer"
  "p[x,y] q[x,y] 1 0"   => "3: a delay is a whole number from 1 to 65535, not '0'"
  "p[x,y] q[x,y] 0.5 1" => "3: a weight is a whole number from -32768 to 32767, not '0.5'"
}

test "a network that doesn't fit the processor" {
  expect mistake_in("layer r 2048x2048 idle") == "3: the processor has only 4194304 cells"
  expect mistake_in("layer r 1024x1024 idle{"\nr[x,y] r[x,y] 1 1".repeat(65)}")
    == "68: the processor has only 67108864 connections"
}
