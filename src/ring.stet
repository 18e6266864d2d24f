// Holds the spikes that are on their way, in a ring with a slot for each future tick.

// `next` is the slot that's due in one tick.
pub type Ring<T> { slots: List<List<T>>, next: Size } where next < slots.size

pub fn Ring.new(longest_delay: Size) -> Ring<T> {
  require longest_delay >= 1
  claim result.longest_delay() == longest_delay
  claim every delay in 1..=longest_delay { result.due_in(delay).size == 0 }

  Ring { slots: List.filled_by(longest_delay, _ => List<T>()), next: 0 }
}

pub fn Ring.longest_delay(self) -> Size { @slots.size }

// What will arrive in exactly that many ticks.
pub spec fn Ring.due_in(self, delay: Int) -> [T] {
  if 1 <= delay <= @slots.size { @slots[@slot_for(delay)] } else { [] }
}

// What the next `advance` will return.
pub fn Ring.peek(self) -> [T] {
  claim result == @due_in(1)

  @slots[@next]
}

fn Ring.slot_for(self, delay: Size) -> Size {
  require 1 <= delay <= @slots.size

  slot = @next + delay - 1
  if slot < @slots.size { slot } else { slot - @slots.size }
}

pub fn Ring.schedule(edit self, delay: Size, take item: T) {
  require 1 <= delay <= @longest_delay()
  claim @due_in(delay) == (old self).due_in(delay) + [old item]
  claim every other: Int {
    if other != delay { @due_in(other) == (old self).due_in(other) }
  }

  @slots[@slot_for(delay)].push(item)
}

// Moves on a tick, and returns what arrives on it.
pub fn Ring.advance(edit self) -> List<T> {
  claim result == (old self).due_in(1)

  // Everything else comes one tick closer, and nothing comes round a second time.
  claim every delay: Int {
    if delay >= 1 { @due_in(delay) == (old self).due_in(delay + 1) }
  }

  // The slot gives up its memory, or every slot of a long ring would grow as large as a busy tick.
  due = replace(edit @slots[@next], [])
  @next = if @next + 1 < @slots.size { @next + 1 } else { 0 }
  due
}

test "items arrive on time, however often the ring has turned" {
  var ring = Ring<Int>(3)
  for tick in 0..10 {
    expect ring.advance() == List.filled(min(tick, 3), tick)
    for delay in 1..=3 { ring.schedule(delay, tick + delay) }
  }
}
