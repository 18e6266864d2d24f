import random
import ./assembler { assemble }
import ./fixtures { network_of }
import ./instruction { Register }
import ./model { Model, Sent, Store, any_design, any_level }
import ./wiring { read_network }

test "a spike crosses each connection once, after its delay" {
  network = network_of("""
    layer n 4x1 relay
    n[0,0] n[3,0] 1 65535
    n[0,0] n[2,0] 1 256
    n[0,0] n[1,0] 1 1
    n[0,0] n[3,0] 1 32768
    n[0,0] n[3,0] 1 257
    n[0,0] n[2,0] 1 7
    n[0,0] n[1,0] 1 7
    """)
  var processor = Processor(network), seen = List<Text>()
  processor.stimulate(0, 1)
  for _ in 0..140_000 {
    activity = processor.run_tick()
    for cell in activity.fired.sorted() { seen.push("{cell} at {activity.tick}") }
  }

  expect seen
    == ["0 at 0", "1 at 1", "1 at 7", "2 at 7", "2 at 256", "3 at 257", "3 at 32768", "3 at 65535"]
}

test "quiet cells don't run" {
  network = network_of("layer n 100x100 relay")
  var processor = Processor(network)
  expect processor.run_tick() == Activity { tick: 0 }
  processor.stimulate(42, 5)
  processor.stimulate(42, -5)
  expect processor.run_tick() == Activity { tick: 1, fired: [42], runs: 1, instructions: 1 }
  expect processor.run_tick() == Activity { tick: 2 }
}

test "a cell catches up on all of a long quiet spell" {
  network = network_of("layer n 1x1 memory")
  var processor = Processor(network), fading = 32_767
  spell = each(255, 256, 1000, 32_766, 65_537)
  processor.stimulate(0, 32_767)
  for _ in 0..spell {
    _ = processor.run_tick()
    fading = fading * 255 / 256
  }

  processor.stimulate(0, 0)
  _ = processor.run_tick()
  expect processor.cells[0].registers == [Level(max(32_767 - spell, 0)), Level(fading), 0, 0]
}

test "setting a register doesn't run its cell" {
  network = network_of("layer n 1x1 relay")
  var processor = Processor(network)
  processor.set(0, :b, 7)
  expect processor.run_tick() == Activity { tick: 0 }
  expect processor.cells[0].registers == [0, 0, 7, 0]
}

test "a register that's set decays from the next tick, and the others don't miss any" {
  network = network_of("layer n 1x1 memory")
  var processor = Processor(network)
  later = each(0, 1, 40)
  processor.stimulate(0, 100)
  for tick in 0..=20 + later {
    if tick == 20 { processor.set(0, :v, 500) }
    if tick == 20 + later { processor.stimulate(0, 0) }
    _ = processor.run_tick()
  }

  // Below 256, `decay a 1` takes 1 on each tick.
  expect processor.cells[0].registers == [Level(500 - later), Level(80 - later), 0, 0]
}

test "spikes are summed before they're clamped, in any order" {
  network = network_of("layer n 1x1 positive")
  weights: List<Level> = [32_767, 32_767, -32_767, -32_766]
  first = each(0..4)
  var processor = Processor(network)
  for i in 0..4 { processor.stimulate(0, weights[(first + i) % 4]) }
  expect processor.run_tick().fired == [0]
}

test "agrees with a model that decays every cell on every tick" (seed: u64, is_sparse: Bool) {
  (ticks, chance) = if is_sparse { (200, 0.01) } else { (30, 0.3) }
  compare_with_model(seed, [1, 1, 2, 3, 11], ticks, chance)
}

test "agrees with the model over long delays and long quiet spells" (seed: u64) {
  set_time_limit(120s)
  compare_with_model(seed, [2, 130, 255, 256, 257, 300, 513, 700], 1000, 0.002)
}

// On each tick, each cell has that `chance` of a spike from outside. In half of the runs, each
// register has the same chance of being set.
fn compare_with_model(seed: u64, delays: [Int], ticks: Int, chance: F64) {
  var rng = random.new(seed)
  design = any_design(edit rng, delays)
  network = read_network(design.network_text(), assemble(design.programs_text()))
  var processor = Processor(network), slow = Model(design)
  has_sets = rng.chance(0.5)
  for tick in 0..ticks {
    slow.stores.clear()
    for cell in 0..design.places.size {
      for register in 0..4 {
        if not (has_sets and rng.chance(chance)) { continue }
        value = any_level(edit rng)
        processor.set(CellId(cell), Register.all[register], Level(value))
        slow.stores.push(Store { tick, cell, register, value })
      }
    }

    for cell in 0..design.places.size {
      if not rng.chance(chance) { continue }
      weight = any_level(edit rng)
      processor.stimulate(CellId(cell), Level(weight))
      slow.spikes.push(Sent { due: tick, cell, weight })
    }

    activity = processor.run_tick()
    expected = slow.run_tick(design, tick)
    expect activity.fired.map(cell => Int(cell)).sorted() == expected.fired
    expect activity.runs == expected.ran.size and activity.instructions == expected.instructions
    for cell in expected.ran {
      expect processor.cells[cell].registers.map(each => Int(each)) == slow.registers[cell][..4]
    }
  }
}
