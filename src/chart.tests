import ./fixtures { network_of }
import ./level

// The cells of eye are 0 to 5, and out is 6.
fn drawn(style: Style) -> Text {
  network = network_of("layer eye 3x2 idle\nlayer out 1x1 idle")
  page = [
    Activity { tick: 60, fired: [5, 0] },
    Activity { tick: 61, fired: [6, 5], instructions: 10 },
    Activity { tick: 62, instructions: 9 },
  ]
  var output = List<u8>()
  Chart(style, network.layers, budget: 9).draw(page, bytes => output.extend(bytes))
  output.utf8_lossy()
}

test "a raster" {
  expect drawn(:raster) == """
    tick        60
    eye[0,0]    |..
    eye[2,1]    ||.
    out[0,0]    .|.
    overloaded   !


    """
}

test "frames" {
  expect drawn(:frames) == """
    tick  60   61!  62
    eye   #..  ...  ...
          ..#  ..#  ...

    out   .    #    .


    """
}

test "no chart" { expect drawn(:off) == "" }

fn ruler_from(first: level.Tick, ticks: Size) -> Text {
  page = List.filled_by(ticks, column => Activity { tick: level.Tick(first + column) })
  var output = List<u8>()
  Chart(:raster, [], budget: 1).draw(page, bytes => output.extend(bytes))
  output.utf8_lossy().trim_prefix("tick        ").trim_end()
}

test "a ruler's numbers stay apart when they have ten digits" {
  expect ruler_from(1_000_000_020, 60) == "1000000020          1000000040          1000000060"
}

test "each word of a ruler is the tick that it's over, however many digits that has" {
  first = max(Int(10).pow(each(0..=9)) - each(0, 1, 10, 40, 50, 59), 0)
  ticks = each(1, 11, 60)
  ruler = ruler_from(level.Tick(first), ticks)
  columns = List
    .filled_by(ruler.size, column => column)
    .filter(column => ruler[column] != ' ' and (column == 0 or ruler[column - 1] == ' '))
  for column in columns { expect ruler[column..].cut(' ').0 == "{first + column}" }

  // No tick is far from a number.
  for tick in 0..ticks { expect columns.any(column => 0 <= tick - column < 20) }
}
