// Holds a stimulus's `set` lines until their ticks come.
import ./instruction { KeptRegister }
import ./level { Level, Tick }
import ./network { CellId }

pub data SetLine { tick: Tick, cell: CellId, register: KeptRegister, value: Level }

// The next line is last.
pub type SetQueue { lines: List<SetLine> }

pub fn SetQueue.new(take lines: List<SetLine>) -> SetQueue {
  lines.sort_by_int(line => -Int(line.tick))
  SetQueue { lines }
}

pub fn SetQueue.has_due(self, tick: Tick) -> Bool {
  @lines.last() is some(next) and next.tick <= tick
}

// Removes and returns one of this tick's lines, if any is left. The ticks have to come in order.
pub fn SetQueue.pop_due(edit self, tick: Tick) -> SetLine? {
  if @has_due(tick) { @lines.pop() } else { none }
}
