import ./fixtures { network_of }

// The weights of the spikes that reach the tapped cells, with a word for each tick after cell 0
// fires.
fn tapped(rows: Str, cells: [CellId]) -> Text {
  network = network_of("layer n 1000x1 idle\n{rows}")
  taps = Taps(network, cells)
  var traffic = Traffic(network), inbox = Inbox(1000), ticks = List<Text>()
  traffic.fire(0)
  for _ in 1..=3 {
    due = traffic.due_at(taps)
    indexes = cells.flat_map(cell => copy due.to(cell))
    ticks.push("({indexes.map(index => "{network.connections[index].weight}").join(",")})")
    traffic.advance(edit inbox)
  }

  ticks.join(" ")
}

test tapped {
  "", [1]                                     => "() () ()"
  "n[0,0] n[1,0] 5 2\nn[0,0] n[1,0] 5 2", [1] => "() (5,5) ()"
  "n[0,0] n[1,0] 5 3\nn[0,0] n[2,0] 6 1", [1] => "() () (5)"
  "n[0,0] n[2,0] 5 1\nn[1,0] n[3,0] 6 1", [3] => "() () ()"
  "n[0,0] n[x,0] 0 1\nn[0,0] n[0,0] 7 2", [0, 500, 999] => "(0,0,0) (7) ()"
}

test "a tap is found among many other connections, wherever it is" {
  cell = CellId(each(0, 1, 254, 255, 256, 257, 510, 511, 512, 999))
  expect tapped("n[0,0] n[x,0] 5 1\nn[0,0] n[x,0] 6 3", [cell]) == "(5) () (6)"
}
