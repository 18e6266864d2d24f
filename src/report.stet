// Plays a stimulus to a network, and writes what happens. It works a page of ticks at a time, so a
// long run takes no more memory than a short one.
import ./chart { Chart }
import ./network { Network }
import ./probe { Probes }
import ./processor { Activity, Processor }
import ./set_queue { SetQueue }
import ./stimulus { Stimulus }
import ./transcript { write_entry }

// `write` may keep its bytes in a buffer until `flush` is called.
pub fn run<E>(
  network: Network,
  take stimulus: Stimulus,
  chart: Chart,
  take probes: Probes?,
  write: fn([u8]) fails E,
  flush: fn() fails E,
) {
  proved require are_on(probes, network)

  // Every tick of the stimulus is run, and is on a page that's drawn.
  claim if succeeds { Processor.run_tick.calls.size == old stimulus.ticks }
  claim after Processor.run_tick returned tick {
    fails or any Chart.draw(_, page, _) returned _ { page.has(tick) }
  }

  // Each tick that ran more instructions than the budget has its line written.
  claim after Processor.run_tick returned tick { fails or is_reported(tick, chart.budget) }

  // No other tick does.
  claim before write_line(line, _) {
    any Processor.run_tick returned tick {
      tick.instructions > chart.budget and line == overload_line(tick, chart.budget)
    }
  }

  // Before another tick runs, each overload on a page that was drawn has been written and flushed.
  claim before Processor.run_tick(_) {
    after Chart.draw(_, page, _) returned _ {
      every tick in page { is_reported(tick, chart.budget) }
    }
  }

  claim before Processor.run_tick(_) { is_flushed() }

  var processor = Processor(network), totals = Totals {}
  ticks = Int(stimulus.ticks)
  page_size = chart.page_size(ticks)
  for first in 0..ticks by page_size {
    // Every tick before this page has been run.
    invariant Processor.run_tick.calls.size == first
    invariant are_on(probes, processor.network)

    // A page that wrote an overload line ended with a flush.
    invariant is_flushed()

    size = min(page_size, ticks - first)
    page = run_page(edit processor, edit stimulus, edit probes, network, size)
    chart.draw(page, write)
    if edit probes is some(watching) { write_entries(edit watching, chart, write) }

    overloads = write_overloads(page, chart.budget, write)
    if overloads > 0 {
      chart.end_section(write)

      // The run may be stopped before there's enough output to fill the buffer.
      flush_output(flush)
    }

    totals.add(page, overloads)
  }

  for index, layer in network.layers {
    write("{layer.name}: {processor.spike_counts[index].with_noun("spike")}\n")
  }

  write(totals.summary(ticks, chart.budget))
}

// As a call, this would slow empty ticks by about 6% with --chart off.
inline fn run_page(
  edit processor: Processor,
  edit stimulus: Stimulus,
  edit probes: Probes?,
  network: Network,
  ticks: Size,
) -> List<Activity> {
  proved require are_on(probes, processor.network)
  claim Processor.run_tick.calls.size == ticks
  claim every Processor.run_tick returned tick { result.has(tick) }
  claim every each in result {
    any Processor.run_tick returned tick { tick == each }
  }

  var page = List<Activity>()
  for done in 0..ticks {
    invariant Processor.run_tick.calls.size == done

    stimulus.play(
      processor.now,
      network.layers,
      (cell, weight) => processor.stimulate(cell, weight),
    )
    if stimulus.set_lines.has_due(processor.now) {
      set_registers(edit processor, edit stimulus.set_lines)
    }

    if edit probes is some(watching) { watching.watch(processor, stimulus) }
    page.push(processor.run_tick())
  }

  page
}

fn set_registers(edit processor: Processor, edit set_lines: SetQueue) {
  while set_lines.pop_due(processor.now) is some(line) {
    processor.set(line.cell, line.register, line.value)
  }
}

spec fn are_on(probes: Probes?, network: Network) -> Bool {
  if probes is some(watching) { identical(watching.network, network) } else { true }
}

spec fn is_reported(tick: Activity, budget: Int) -> Bool {
  tick.instructions <= budget
    or any write_line(line, _) returned _ { line == overload_line(tick, budget) }
}

spec fn is_flushed() -> Bool {
  after write_line returned _ { flush_output returned _ }
}

fn write_entries<E>(edit probes: Probes, chart: Chart, write: fn([u8]) fails E) {
  if probes.entries.is_empty() { return }
  for entry in probes.take_entries() { write_entry(entry, probes.network, write) }
  chart.end_section(write)
}

// Returns how many there were.
fn write_overloads<E>(page: [Activity], budget: Int, write: fn([u8]) fails E) -> Size {
  claim if succeeds {
    every tick in page { is_reported(tick, budget) }
  }

  claim if succeeds { result > 0 or write_line never called }
  claim before write_line(line, _) {
    any tick in page {
      tick.instructions > budget and line == overload_line(tick, budget)
    }
  }

  lines = overload_lines(page, budget)
  for done, line in lines {
    invariant every each in lines[..done] {
      any write_line(written, _) returned _ { written == each }
    }

    write_line(line, write)
  }

  lines.size
}

// A claim can't name the calls of `write` or `flush`, so it names these.
fn write_line<E>(line: Str, write: fn([u8]) fails E) { write(line) }
fn flush_output<E>(flush: fn() fails E) { flush() }

fn overload_lines(page: [Activity], budget: Int) -> List<Text> {
  // No overloaded tick is left out.
  claim every tick in page {
    if tick.instructions > budget { result.has(overload_line(tick, budget)) }
  }

  // There are no false alarms.
  claim result.size == page.count(tick => tick.instructions > budget)
  claim every line in result {
    any tick in page {
      tick.instructions > budget and line == overload_line(tick, budget)
    }
  }

  var lines = List<Text>()
  for activity in page {
    if activity.exceeds(budget) { lines.push(overload_line(activity, budget)) }
  }

  lines
}

fn overload_line(activity: Activity, budget: Int) -> Text {
  used = activity.instructions.with_noun("instruction")
  "tick {activity.tick} overloaded: {used}, budget {budget.with_commas()}\n"
}

type Totals { runs: Int = 0, instructions: Int = 0, peak: Int = 0, overloads: Int = 0 }

fn Totals.add(edit self, page: [Activity], overloads: Size) {
  @overloads += overloads
  for activity in page {
    @runs += activity.runs
    @instructions += activity.instructions
    @peak = max(@peak, activity.instructions)
  }
}

fn Totals.summary(self, ticks: Int, budget: Int) -> Text {
  """
    {ticks.with_noun("tick")}, {@runs.with_noun("cell run")}, {@instructions.with_noun("instruction")}
    {@overloads.with_noun("tick")} overloaded: the busiest ran {@peak.with_noun("instruction")}, budget {budget.with_commas()}

    """
}
