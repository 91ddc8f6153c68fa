// Runs the real crank and machine on a drive, as the pipeline does, but on one core.
import ./crank { Crank }
import ./entry { Entry }
import ./events { Event }
import ./machine { Machine }
import ./program { Routine }
import ./units { Tick }
import ./wheel { Wheel }

// How many teeth or pulses the machine is handed at a time, and how many entries it hands back.
pub data Batches { arrivals: Size = 1000, entries: Size = 1000 }

pub fn run_for_entries(
  wheel: Wheel,
  routines: [Routine],
  teeth: [Tick],
  last_tick: Tick,
  batches: Batches = Batches {},
  pulses: [Tick] = [],
  resyncs: Bool = false,
) -> List<Entry> {
  var processor = Machine(wheel, routines, batches.entries)
  var shaft = Crank(wheel, resyncs)
  var motion = crank.spare_motion(wheel, 0)
  var entries = List<Entry>(), flushed = List<Entry>()
  arrivals = (teeth.map(tick => (tick, false)) + pulses.map(tick => (tick, true))).sorted()
  for batch in arrivals.chunks(batches.arrivals) {
    shaft.add_teeth(batch.filter(arrival => not arrival.1).map(arrival => arrival.0), edit motion)
    some_pulses = batch.filter(arrival => arrival.1).map(arrival => arrival.0)
    processor.follow(motion, some_pulses, edit entries, (edit full) => flushed.append(full.take()))
  }

  processor.finish(last_tick, edit entries, (edit full) => flushed.append(full.take()))
  flushed + entries
}

// Returns the trace in the form that the model does.
pub fn run(
  wheel: Wheel,
  routines: [Routine],
  teeth: [Tick],
  last_tick: Tick,
  batches: Batches = Batches {},
  pulses: [Tick] = [],
  resyncs: Bool = false,
) -> List<Event> {
  events.of(run_for_entries(wheel, routines, teeth, last_tick, batches, pulses, resyncs))
}
