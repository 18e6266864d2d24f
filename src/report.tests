import ./fixtures { network_of }
import ./chart { Style }
import ./probe { Settings }
import ./stimulus_file { read_stimulus }

fn output_of(network: Network, stimulus: Str, chart: Chart) -> Text {
  var output = List<u8>()
  run(
    network,
    read_stimulus(stimulus, network),
    chart,
    none,
    bytes => output.extend(bytes),
    () => {},
  )
  output.utf8_lossy()
}

test "only a page with an overload costs a flush" {
  network = network_of("layer eye 3x1 relay")
  stimulus = read_stimulus("ticks 200\nbox eye 2x1\nbox eye 3x1 from 70 until 73", network)
  (style, budget, expected) = each(
    (Style.raster, 2, 1),
    (:frames, 2, 1),
    (:off, 2, 3),
    (:raster, 3, 0),
    (:frames, 3, 0),
    (:off, 3, 0),
  )
  probes = if each(false, true) { some(Probes(network, [0], Settings {})) } else { none }
  var flushes = 0
  run(
    network,
    stimulus,
    Chart(style, network.layers, budget),
    probes,
    _ => {},
    () => { flushes += 1 },
  )
  expect flushes == expected
}

// All that's printed above the totals, for one layer whose cells fire whenever they're woken.
fn pages_of(style: Style, size: Str, stimulus: Str) -> Text {
  network = network_of("layer eye {size} relay")
  output = output_of(network, stimulus, Chart(style, network.layers, budget: 1))
  output.cut_text("eye: ").0
}

test "a raster has 60 ticks on each page, with each number over its own tick" {
  stimulus = "ticks 131\nbox eye 1x1 from 50 until 61\nbox eye 2x1 from 130"
  expect pages_of(:raster, "2x1", stimulus) == """
    tick        0         10        20        30        40        50
    eye[0,0]    ..................................................||||||||||

    tick        60        70        80        90        100       110
    eye[0,0]    |...........................................................

    tick        120       130
    eye[0,0]    ..........|
    eye[1,0]    ..........|
    overloaded            !

    tick 130 overloaded: 2 instructions, budget 1


    """
}

test "frames that don't fit side by side go on the next page" {
  expect pages_of(:frames, "28x1", "ticks 3\nbox eye 1x1 move 1,0") == """
    tick  0                             1
    eye   #...........................  .#..........................

    tick  2
    eye   ..#.........................


    """
}

test "a layer that's wider than the page gets a page for each frame" {
  width = each(86, 87, 500)
  rest = ".".repeat(width - 2)
  expect pages_of(:frames, "{width}x1", "ticks 2\nbox eye 1x1 move 1,0")
    == "tick  0\neye   #.{rest}\n\ntick  1\neye   .#{rest}\n\n"
}

test "a raster's margin has room for the name of its last cell" {
  expect pages_of(:raster, "101x101", "ticks 1\nbox eye 1x1 at 9,10")
    == "tick          0\neye[9,10]     |\n\n"
}
