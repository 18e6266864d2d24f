// What reaches a network from outside. On each tick, a shape sends one spike to each cell that it
// covers. This plays just the shapes that are over their layers.
import ./level { Level, Tick }
import ./network { CellId, Layer }
import ./set_queue { SetQueue }
import ./shape { Visit }

pub type Stimulus {
  pub readonly ticks: Tick,
  pub set_lines: SetQueue,
  waiting: List<Visit>,  // The shapes that haven't arrived yet, with the next one last.
  showing: List<Visit> = [],
}

pub fn Stimulus.new(ticks: Tick, take visits: List<Visit>, take set_lines: SetQueue) -> Stimulus {
  visits.sort_by_int(visit => visit.arrives)
  visits.reverse()
  Stimulus { ticks, set_lines, waiting: visits }
}

// Calls `send` for each of a tick's spikes. The ticks have to come in order.
pub fn Stimulus.play(edit self, tick: Tick, layers: [Layer], send: fn(CellId, Level)) {
  while @waiting.last() is some(next) and next.arrives <= tick {
    @showing.push(next)
    _ = @waiting.pop()
  }

  @showing.retain(visit => tick < visit.leaves)
  for visit in @showing {
    visit.shape.send_spikes(tick, layers[visit.shape.layer], send)
  }
}

// A spike from the shape that's on this line of the file.
pub data Touch { line: Int, weight: Level }

// The spikes that one cell was sent, by line. `tick` has to be the one that was just played.
pub fn Stimulus.touches(self, tick: Tick, layer: Size, x: Int, y: Int) -> List<Touch> {
  var touches = List<Touch>()
  for Visit { shape, .. } in @showing {
    if shape.layer == layer and shape.covers(tick, x, y) {
      touches.push(Touch { line: shape.line, weight: shape.weight })
    }
  }

  touches.sort_by_int(touch => touch.line)
  touches
}
