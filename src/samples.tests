// These tests run the programs in examples/, which trainees copy, through the real processor.
import random
import ./drives
import ./entry { Entry }
import ./harness
import ./input
import ./program
import ./units { Tick }
import ./wheel { Wheel }

const examples = embed "../examples/"

fn example(name: Str) -> List<u8> {
  (_, bytes) = examples.first_where(file => file.0 == name) else panic("there's no such example")
  copy bytes
}

// A sample, and the top of each coil's cylinder. The coils are its first channels.
data Sample { hex: List<u8>, tops: List<Int> }

const one_cylinder = Sample { hex: example("engine.hex"), tops: [0] }
const four_cylinders = Sample { hex: example("four_cylinders.hex"), tops: [0, 5400, 1800, 3600] }

const six_cylinders = Sample {
  hex: example("six_cylinders.hex"),
  tops: [0, 600, 1200, 1800, 2400, 3000],
}

const usual_wheel = Wheel { slots: 36, missing: 1 }

fn random_sample_wheel(edit rng: random.Rng) -> Wheel {
  (slots, missing) = [(36, 1), (60, 2), (12, 1), (6, 1)][rng.below(4)]
  Wheel { slots, missing }
}

// Returns one of the two ends of the samples' range, or any speed between.
fn random_rpm(edit rng: random.Rng) -> Int { each(200, 7000, 200 + rng.below(6801)) }

// Returns about twelve steady revolutions, from anywhere in the first.
fn random_steady_drive(edit rng: random.Rng, wheel: Wheel, rpm: Int) -> List<Tick> {
  drives.steady_teeth(wheel, :rpm(rpm), first: rng.below(wheel.slots), end: 12 * wheel.slots)
}

fn run_sample(
  hex: [u8],
  wheel: Wheel,
  teeth: [Tick],
  pulses: [Tick],
  resyncs: Bool = false,
) -> List<Entry> {
  routines = program.decode(input.parse_hex(hex).bytes)
  last_tick = (teeth + pulses).max() else 0
  harness.run_for_entries(wheel, routines, teeth, last_tick, pulses: pulses, resyncs: resyncs)
}

// Returns each rise of a channel's pin, with the fall after it.
fn highs(seen: [Entry], channel: Int) -> List<(Entry, Entry)> {
  edges = seen.filter(edge => edge.channel == channel and edge.kind is :pin_at_angle | :pin_at_tick)
  List.filled_by(edges.size / 2, index => (edges[2 * index], edges[2 * index + 1]))
}

test "at 3,000 rpm, each coil's first charge is less than half a revolution" {
  teeth = drives.steady_teeth(usual_wheel, :rpm(3000), first: 30, end: 12 * 36)
  seen = run_sample(six_cylinders.hex, usual_wheel, teeth, [])
  for channel in 0..6 {
    (charge, spark) = highs(seen, channel)[0]
    expect spark.angle - charge.angle <= 1800
  }
}

test "at any steady speed, each coil sparks on time, after at most half a revolution" (seed: u64) {
  var rng = random.new(seed)
  wheel = random_sample_wheel(edit rng)
  rpm = random_rpm(edit rng)
  seen = run_sample(six_cylinders.hex, wheel, random_steady_drive(edit rng, wheel, rpm), [])
  for channel, top in six_cylinders.tops {
    coil = highs(seen, channel)
    expect coil.size >= 7 and coil.all(high => high.1.angle - high.0.angle <= 1800)

    // After the first, there's a spark in each revolution, within a degree of its angle.
    spark = (top - 50 - rpm / 20).floor_mod(3600)
    for index in 1..coil.size {
      expect (coil[index].1.angle % 3600 - spark).abs() <= 10
      expect 1800 < coil[index].1.angle - coil[index - 1].1.angle < 5400
    }
  }
}

test "four cylinders fire 1-3-4-2 with a cam, and twice as often on half the fuel without" (
  seed: u64,
) {
  var rng = random.new(seed)
  wheel = random_sample_wheel(edit rng)
  rpm = random_rpm(edit rng)
  teeth = random_steady_drive(edit rng, wheel, rpm)
  has_cam = each(false, true)
  pulses = if has_cam { teeth.chunks(2 * wheel.teeth()).map(cycle => cycle[0]) } else { [] }
  seen = run_sample(four_cylinders.hex, wheel, teeth, pulses)
  found = seen.first_where(line => line.kind == :cam_found)
  expect (found is not none) == has_cam

  // The matches that were armed before the phase or the rpm was known are over by `settled`.
  cycle_start = (found?.angle else 0) / 3600 * 3600
  settled = cycle_start + 2 * 3600
  (period, fuel) = if has_cam { (7200, 4000) } else { (3600, 2000) }
  for place, cylinder in [1, 3, 4, 2] {
    top = cycle_start + 1800 * place
    sparks =
      highs(seen, cylinder - 1).filter(high => high.0.angle >= settled).map(high => high.1.angle)
    expect is_series(sparks, top - 50 - rpm / 20, period)
    shots = highs(seen, cylinder + 3).filter(high => high.0.angle >= settled)
    expect is_series(shots.map(shot => shot.0.angle), top + 3900, period)
    expect shots.all(shot => shot.1.tick - shot.0.tick == fuel)
  }
}

// Whether there's an angle within a degree of each of several passes of `wanted` in a row.
fn is_series(angles: [Int], wanted: Int, period: Int) -> Bool {
  for index in 1..angles.size {
    if (angles[index] - angles[index - 1] - period).abs() > 20 { return false }
  }

  angles.size >= 2 and angles.all(angle => (angle - wanted + 10).floor_mod(period) <= 20)
}

test "as the phase is found and lost, none of the four coils charges for over 180 degrees" (
  seed: u64,
) {
  var rng = random.new(seed)
  wheel = random_sample_wheel(edit rng)
  rpm = random_rpm(edit rng)
  teeth = random_steady_drive(edit rng, wheel, rpm)
  var pulses = List.filled_by(1 + rng.below(20), _ => Tick(rng.below(teeth[teeth.size - 1])))
  pulses.sort()
  pulses.dedup()
  seen = run_sample(four_cylinders.hex, wheel, teeth, pulses)
  for channel in 0..4 {
    coil = highs(seen, channel)
    expect coil.size >= 4 and coil.all(high => high.1.angle - high.0.angle <= 1800)

    // No cycle goes without a spark.
    for index in 1..coil.size { expect coil[index].1.angle - coil[index - 1].1.angle <= 7210 }
  }
}

// Expects every spark to be armed for at most 180 degrees after its charge and 45 before its top.
fn expect_safe_sparks(sample: Sample, seen: [Entry]) {
  for channel, top in sample.tops {
    for (charge, spark) in highs(seen, channel) {
      length = spark.number - charge.number
      expect 0 < length <= 1800
      advance = match charge.cycle_angle {
        some(start) => (top - start - length).floor_mod(7200)
        none => (top - spark.number).floor_mod(3600)
      }

      expect advance <= 450
    }
  }
}

// This begins five teeth before the gap.
const slow_drive = drives.steady_teeth(usual_wheel, :ticks_a_slot(1000), first: 30, end: 331)

test "an extra tooth doesn't charge a coil for a revolution" {
  (sample, extra) = each((four_cylinders, 184020), (six_cylinders, 156020), (one_cylinder, 182900))
  teeth = (slow_drive + [Tick(extra)]).sorted()
  pulses = List.filled_by(4, cycle => Tick(15500 + 72000 * cycle))
  expect_safe_sparks(sample, run_sample(sample.hex, usual_wheel, teeth, pulses, each(true, false)))
}

test "at high speed, a dropped tooth or a hesitation doesn't charge a coil for a revolution" {
  dropped = slow_drive.map(tick => Tick(tick / 2)).filter(tick => tick != 48000)
  hesitant = slow_drive.map(tick => Tick(tick / 3 + if tick / 3 >= 27000 { 3000 } else { 0 }))
  expect_safe_sparks(
    six_cylinders,
    run_sample(six_cylinders.hex, usual_wheel, each(dropped, hesitant), []),
  )
}

type Fault = dropped | extra | hesitation

// Returns the teeth with one fault, in the first half of the drive. An extra tooth is often very
// near a real one, and a hesitation may be long enough to be a stall.
fn with_fault(edit rng: random.Rng, take teeth: List<Tick>, fault: Fault) -> List<Tick> {
  at = 1 + rng.below(teeth.size / 2)
  interval = teeth[at] - teeth[at - 1]
  match fault {
    :dropped => _ = teeth.remove(at)
    :extra => {
      offset = 1 + (rng.below(interval - 1) >> rng.below(8))
      teeth.insert(at, if rng.below(2) == 0 { teeth[at - 1] + offset } else { teeth[at] - offset })
    }
    :hesitation => {
      delay = 1 + rng.below(interval << rng.below(8))
      for edit tick in teeth[at..] { tick += delay }
    }
  }

  teeth
}

// Returns a pulse in every other revolution of a sound drive, or none at all.
fn sound_pulses(edit rng: random.Rng, wheel: Wheel, teeth: [Tick]) -> List<Tick> {
  if rng.below(3) == 0 { return [] }
  cycle = 2 * wheel.teeth()
  teeth[rng.below(cycle)..].chunks(cycle).map(rest => rest[0])
}

test "after any one bad tooth, each top has at most one spark, near it and soon after its charge" (
  seed: u64,
) {
  var rng = random.new(seed)
  wheel = random_sample_wheel(edit rng)
  rpm = random_rpm(edit rng)
  sound = random_steady_drive(edit rng, wheel, rpm)
  pulses = sound_pulses(edit rng, wheel, sound)
  for fault in Fault.all {
    teeth = with_fault(edit rng, sound, fault)
    for sample in [one_cylinder, four_cylinders, six_cylinders] {
      for resyncs in [false, true] {
        seen = run_sample(sample.hex, wheel, teeth, pulses, resyncs)
        expect_safe_sparks(sample, seen)
        expect_one_spark_a_top(sample, seen)
        expect_no_flooding(seen)
      }
    }
  }
}

// Expects each coil to go on sparking, once in every revolution or cycle.
fn expect_one_spark_a_top(sample: Sample, seen: [Entry]) {
  for channel, top in sample.tops {
    coil = highs(seen, channel)
    expect coil.size >= 3
    for index in 1..coil.size {
      laps = [index - 1, index].map(at => (coil[at].1.number - top).ceil_div(3600))
      expect 1 <= laps[1] - laps[0] <= if coil[index].0.cycle_angle is none { 1 } else { 2 }
    }
  }
}

// Expects no injector to be open for over 6,000 ticks. At 7,000 rpm, the longest pulse is 5,500.
fn expect_no_flooding(seen: [Entry]) {
  for channel in 0..program.max_channels {
    for (open, close) in highs(seen, channel) {
      if close.kind == :pin_at_tick { expect close.number - open.tick <= 6000 }
    }
  }
}

// Expects a channel's pin to be armed to rise within a degree of a bearing, and to fall within a
// degree of another. Its first pulse may be from before the rpm was known.
fn expect_bearings(seen: [Entry], channel: Int, rise: Int, fall: Int?) {
  pulses = highs(seen, channel)
  expect pulses.size >= 4
  for (high, low) in pulses[1..] {
    expect (high.number - rise + 10).floor_mod(3600) <= 20
    if fall is some(bearing) { expect (low.number - bearing + 10).floor_mod(3600) <= 20 }
  }
}

test "on a sound, steady drive, each pin is armed for its usual angle" (seed: u64) {
  var rng = random.new(seed)
  wheel = random_sample_wheel(edit rng)

  // A slot takes a whole number of ticks, so that every tooth gives the same rpm.
  pace = 60_000_000 / wheel.slots / random_rpm(edit rng)
  rpm = 60_000_000 / wheel.slots / pace
  teeth = drives.steady_teeth(wheel, :ticks_a_slot(pace), first: 0, end: 12 * wheel.slots)
  pulses = sound_pulses(edit rng, wheel, teeth)
  advance = 50 + rpm / 20
  one = run_sample(one_cylinder.hex, wheel, teeth, pulses)
  expect_bearings(one, 0, -250 - rpm / 4, -advance)
  expect_bearings(one, 1, 900, none)
  four = run_sample(four_cylinders.hex, wheel, teeth, pulses)
  for cylinder, top in four_cylinders.tops {
    expect_bearings(four, cylinder, top - 200 - rpm / 5, top - advance)
    expect_bearings(four, cylinder + 4, top + 3900, none)
  }

  six = run_sample(six_cylinders.hex, wheel, teeth, pulses)
  for cylinder, top in six_cylinders.tops {
    expect_bearings(six, cylinder, top - 150 - rpm / 6, top - advance)
    expect_bearings(six, cylinder + 6, top + 900, none)
    shots = highs(six, cylinder + 6)
    expect shots.all(shot => shot.1.number - shot.0.tick == 2000 + rpm / 2)
  }
}

test "as the engine slows, README.md's lone match fires twice a revolution, and its mend once" {
  (hex, times) = each(
    ("C0000000 21000000 24000014 2300FFFF 11020000 30000000", 2),
    ("C0000000 10030708 21000000 24000014 2300FFFF 11020000 30000000", 1),
  )

  // Each slot takes a tick longer than the one before.
  slots = List.filled_by(10 * 36, slot => slot).filter(slot => slot % 36 != 35)
  teeth = slots.map(slot => Tick(500 * slot + slot * (slot + 1) / 2))
  toggles = run_sample(hex, usual_wheel, teeth, []).filter(line => line.kind == :pin_at_angle)
  counts = [2, 3, 4, 5, 6, 7].map(turn => toggles.count(line => line.angle / 3600 == turn))
  expect not counts.has(0) and counts.max() == times
}
