// These tests run the stages together on a simulated machine, which varies the order that they act
// in. The batches are tiny, so that even a short drive keeps all of them busy.
import random
import server/scenarios { CommandResult, run_command }
import ./drives { six_less_one }
import ./events
import ./model

const two_channels: List<Routine> = [
  Routine { priority: 1, code: [:at_angle(:high, 900), :after_ticks(:low, 20), :jump(0)] },
  Routine { priority: 0, code: [:after_ticks(:toggle, 45), :busy(10), :jump(0)] },
]

fn tiny_batches() -> u8 {
  sizes = Sizes { teeth: 2, entries: 3 }
  run(Drive {
    wheel: six_less_one,
    routines: two_channels,
    arrivals: none,
    until: none,
    sizes,
  }) catch _ {
    return 1
  }

  0
}

// Returns the trace of the ticks before `end`.
fn trace_before(teeth: [Tick], end: Int, pulses: [Tick] = []) -> Text {
  all = model.run(six_less_one, two_channels, teeth, (teeth + pulses).max() else 0, pulses)
  trace.heading + all.filter(event => event.tick < end).map(event => events.line(event)).join("")
}

test "the trace is whole and in order, however the stages are timed" (seed: u64) with scenarios {
  var rng = random.new(seed)
  teeth = drives.random_teeth(edit rng, six_less_one, noise: 40)
  pulses = drives.random_pulses(edit rng, six_less_one, teeth)
  lines = teeth.map(tick => (tick, "{tick}\n")) + pulses.map(tick => (tick, "{tick} cam\n"))
  input = lines.sorted_by(line => line.0).map(line => line.1).join("")
  expected = trace_before(teeth, max_tick, pulses)
  scenarios.run(tiny_batches, autostart: false, () => simulate(only: [], () => {
    expect run_command("", input: input) == CommandResult { stdout: expected }
  }))
}

test "a bad line doesn't cut off the trace of the teeth before it" with scenarios {
  scenarios.run(tiny_batches, autostart: false, () => simulate(only: [], () => {
    expect run_command("", input: "100\n200\n400\n500\n600\n700\nsoon\n")
      == CommandResult { exit_code: 1, stdout: trace_before([100, 200, 400, 500, 600, 700], 700) }
  }))
}
