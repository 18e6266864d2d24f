// Plays a stimulus to a network, and writes what happens. It works a page of ticks at a time, so a
// long run takes no more memory than a short one.
import ./chart { Chart }
import ./network { Network }
import ./processor { Activity, Processor }
import ./stimulus { Stimulus }

pub fn run<E>(network: Network, take stimulus: Stimulus, chart: Chart, write: fn([u8]) fails E) {
  var processor = Processor(network), totals = Totals {}
  ticks = Int(stimulus.ticks)
  page_size = chart.page_size(ticks)
  for first in 0..ticks by page_size {
    var page = List<Activity>()
    for _ in first..min(first + page_size, ticks) {
      stimulus.play(
        processor.now,
        network.layers,
        (cell, weight) => processor.stimulate(cell, weight),
      )
      page.push(processor.step())
    }

    chart.draw(page, write)
    overloads = overload_lines(page, chart.budget)
    for line in overloads { write(line) }
    if not overloads.is_empty() and chart.style != :off { write("\n") }
    totals.add(page, overloads.size)
  }

  for index, layer in network.layers {
    write("{layer.name}: {processor.spike_counts[index].with_noun("spike")}\n")
  }

  write(totals.summary(ticks, chart.budget))
}

fn overload_lines(page: [Activity], budget: Int) -> List<Text> {
  // No overloaded tick is left out.
  claim every tick in page {
    if tick.instructions > budget { result.has(overload_line(tick, budget)) }
  }

  // There are no false alarms.
  claim result.size == page.count(tick => tick.instructions > budget)

  var lines = List<Text>()
  for activity in page {
    if activity.exceeds(budget) { lines.push(overload_line(activity, budget)) }
  }

  lines
}

fn overload_line(activity: Activity, budget: Int) -> Text {
  used = activity.instructions.with_noun("instruction")
  "tick {activity.tick} overloaded: {used}, budget {budget.with_commas()}\n"
}

type Totals { runs: Int = 0, instructions: Int = 0, peak: Int = 0, overloads: Int = 0 }

fn Totals.add(edit self, page: [Activity], overloads: Size) {
  @overloads += overloads
  for activity in page {
    @runs += activity.runs
    @instructions += activity.instructions
    @peak = max(@peak, activity.instructions)
  }
}

fn Totals.summary(self, ticks: Int, budget: Int) -> Text {
  """
    {ticks.with_noun("tick")}, {@runs.with_noun("cell run")}, {@instructions.with_noun("instruction")}
    {@overloads.with_noun("tick")} overloaded: the busiest ran {@peak.with_noun("instruction")}, budget {budget.with_commas()}

    """
}
