import random
import ./crank { Crank }
import ./drives { six_less_one }
import ./events { Event }
import ./harness { Batches, run }
import ./model
import ./program { Instruction }

// These teeth show the gap, so the angle is known to be 60 degrees at tick 500.
const cranking: List<Tick> = [100, 200, 400, 500]

// Runs one channel, and returns the tick of each change of its pin, and its new level.
fn pin_changes(code: List<Instruction>, teeth: [Tick], last_tick: Tick) -> List<(Int, Bool)> {
  seen = run(six_less_one, [Routine { priority: 0, code }], teeth, last_tick)
  seen.filter_map(event => {
    if event.kind is :pin(_, is_high, _) { (Int(event.tick), is_high) } else { none }
  })
}

// Runs with no teeth, and returns the tick, channel and delay of each service.
fn services(routines: [Routine], last_tick: Tick) -> List<(Int, Int, Int)> {
  run(six_less_one, routines, [], last_tick).filter_map(event => {
    if event.kind is :served(channel, delay) { (Int(event.tick), channel, delay) } else { none }
  })
}

test "a pin switches at an angle between teeth, and again after a time" {
  code: List<Instruction> = [:at_angle(:high, 900), :after_ticks(:low, 20)]
  expect run(six_less_one, [Routine { priority: 0, code }], cranking, 580) == [
    Event { tick: 0, angle: none, kind: :served(0, 0) },
    Event { tick: 500, angle: 600, kind: :gap(:found) },
    Event { tick: 550, angle: 900, kind: :pin(0, true, :angle(900)) },
    Event { tick: 550, angle: 900, kind: :served(0, 0) },
    Event { tick: 570, angle: 1020, kind: :pin(0, false, :tick(570)) },
    Event { tick: 570, angle: 1020, kind: :served(0, 0) },
    Event { tick: 580, angle: 1080, kind: :end },
  ]
}

test "acceleration that jumps over both edges of a pulse loses neither" {
  code: List<Instruction> = [:at_angle(:high, 900), :at_angle(:low, 1000), :jump(0)]
  expect pin_changes(code, cranking + [510], 900) == [(510, true), (511, false)]
}

test "an angle after a late match by time is measured from where that one fired" {
  pulses: List<Instruction> = [
    :at_angle(:high, 900),
    :after_ticks(:low, 20),
    :at_angle(:high, 1100),
  ]
  teeth = cranking + [600, 700, 800, 1000, 1100, 1200]
  expect pin_changes(pulses, teeth, 1200) == [(550, true), (570, false), (584, true)]

  // The first pulse now ends past 110 degrees, so the second is put off for a revolution.
  delayed = pulses[..1] + [Instruction.busy(40)] + pulses[1..]
  expect pin_changes(delayed, teeth, 1200) == [(550, true), (591, false), (1184, true)]
}

// Runs one channel, with more teeth after the cranking, and returns what happens from then on.
fn after_cranking(code: List<Instruction>, teeth: [Tick], last_tick: Tick) -> List<Event> {
  routines = [Routine { priority: 0, code }]
  run(six_less_one, routines, cranking + teeth, last_tick, Batches { arrivals: each(1, 1000) })
    .filter(event => event.tick > 500)
}

test "a channel's own slow instructions can leave it behind, unless the run ends first" {
  code: List<Instruction> = [:at_angle(:keep, 900), :busy(700), :at_angle(:high, 1000)]
  teeth: List<Tick> = [600, 700, 800, 1000, 1100, 1200]
  served = Event { tick: 550, angle: 900, kind: :served(0, 0) }
  expect after_cranking(code, teeth, 1249)
    == [served, Event { tick: 1249, angle: 5094, kind: :end }]
  expect after_cranking(code, teeth + [1300, 1400], 1400)[..3] == [
    served,
    Event { tick: 1250, angle: 5100, kind: :fell_behind(0, 1) },
    Event { tick: 1251, angle: 5106, kind: :pin(0, true, :angle(4600)) },
  ]
}

test "a channel falls behind an angle that's held, too" {
  code: List<Instruction> = [:after_ticks(:keep, 10), :busy(1990), :at_angle(:high, 900)]
  with_no_gap = List.filled_by(12, index => Tick(600 + 100 * index))
  expect after_cranking(code, with_no_gap, 2001)[1..4] == [
    Event { tick: 1500, angle: none, kind: :gap(:lost) },
    Event { tick: 2000, angle: none, kind: :fell_behind(0, 1) },
    Event { tick: 2001, angle: none, kind: :pin(0, true, :angle(4500)) },
  ]
}

test "the phase is read on its own instruction's tick, after any pulse on that tick" {
  // The reading is on tick 560, and sets a delay of 100 ticks if the phase is known.
  code: List<Instruction> = [
    :after_ticks(:keep, 550),
    :busy(10),
    :load_phase,
    :multiply(100),
    :after_ticks_in_a(:high),
  ]
  teeth = cranking + [600, 700, 800, 1000, 1100, 1200]
  (pulse, target) = each((559, 650), (560, 650), (561, 550))
  seen = run(six_less_one, [Routine { priority: 0, code }], teeth, 1200, pulses: [pulse])
  expect seen.any(event => event.kind == :pin(0, true, :tick(target)))
}

test "a match at a tooth's angle waits for that tooth" {
  expect pin_changes([:at_angle(:high, 1200)], cranking, 2000) == []
  expect pin_changes([:at_angle(:high, 1200)], cranking + [1500], 2000) == [(1500, true)]
}

test "no angle is matched before the gap is found, but times are" {
  teeth: List<Tick> = [100, 200, 300, 400, 500, 600, 700, 800]
  expect pin_changes([:at_angle(:high, each(0, 600, 601))], teeth, 900) == []
  expect pin_changes([:after_ticks(:high, 250)], teeth, 900) == [(250, true)]
}

test "a pin that keeps its level isn't reported" {
  code: List<Instruction> = [:pin(:low), :pin(:high), :after_ticks(:high, 9), :pin(:keep)]
  expect pin_changes(code, [], 20) == [(1, true)]
}

test "priority decides who's next, but doesn't interrupt a service" {
  routines = [
    Routine { priority: 1, code: [:after_ticks(:keep, 10), :busy(50)] },
    Routine { priority: 2, code: [:after_ticks(:keep, 20)] },
    Routine { priority: 3, code: [:after_ticks(:keep, 30)] },
  ]

  expect services(routines, 99)
    == [(0, 2, 0), (1, 1, 1), (2, 0, 2), (10, 0, 0), (61, 2, 31), (62, 1, 42)]
}

test "equals that never sleep take turns, and a channel that they starve is reported" {
  spinner = Routine { priority: 5, code: [:jump(0)] }
  routines = [spinner, spinner, Routine { priority: 1, code: [] }]
  expect services(routines, 200) == [(0, 0, 0), (64, 1, 64), (128, 0, 64), (192, 1, 64)]
  expect run(six_less_one, routines, [], 200).last_items(3).map(event => event.kind)
    == [:still_waiting(0, 8), :still_waiting(2, 200), :end]
}

test "thirty years of idle ticks take no time" {
  last = 1_000_000_000_000_000
  code: List<Instruction> = [:at_angle(:high, 1200), :at_angle(:low, 1500)]
  expect pin_changes(code, cranking + [last / 2], last)
    == [(last / 2, true), (last / 2 + (last / 2 - 500) / 2, false)]
}

test "the machine agrees with a model that visits every tick" (seed: u64) {
  var rng = random.new(seed)
  wheel = drives.random_wheel(edit rng)
  teeth = drives.random_teeth(edit rng, wheel, noise: 40)
  routines = drives.random_routines(edit rng)
  last_tick = (teeth.last() else 0) + rng.below(2) * rng.below(200)
  expected = model.run(wheel, routines, teeth, last_tick)
  expect run(wheel, routines, teeth, last_tick) == expected
  batches = Batches { arrivals: 1 + rng.below(8), entries: 2 + rng.below(8) }
  expect run(wheel, routines, teeth, last_tick, batches) == expected
}

test "the machine agrees with the model on all 16 channels, when some of them never sleep" (
  seed: u64,
) {
  var rng = random.new(seed), routines = List<Routine>()
  wheel = drives.random_wheel(edit rng)
  teeth = drives.random_teeth(edit rng, wheel, noise: 40)
  while routines.size < max_channels {
    routines.append(drives.random_routines(edit rng))
    code = drives.random_arithmetic(edit rng)
    routines.push(Routine {
      priority: 0,
      code: code[..code.size - 1] + [Instruction.at_angle_in_a(:toggle), :jump(0)],
    })
  }

  routines.truncate(max_channels)
  last_tick = teeth.last() else 0
  batches = Batches { arrivals: 1 + rng.below(40) }
  expect run(wheel, routines, teeth, last_tick, batches)
    == model.run(wheel, routines, teeth, last_tick)
}

test "the machine agrees with the model on an engine, whose matches are mostly alone" (seed: u64) {
  var rng = random.new(seed)
  wheel = drives.random_wheel(edit rng)
  teeth = drives.random_sound_teeth(edit rng, wheel).first_items(30).map(tooth => tooth.tick)
  routines = drives.random_coils(edit rng)
  last_tick = teeth.last() else 0
  batches = Batches { arrivals: 1 + rng.below(40), entries: 2 + rng.below(40) }
  expect run(wheel, routines, teeth, last_tick, batches)
    == model.run(wheel, routines, teeth, last_tick)
}

test "the machine agrees with the model when a chore leaves channels revolutions behind" (
  seed: u64,
) {
  var rng = random.new(seed)
  wheel = drives.random_wheel(edit rng)
  teeth = drives.random_teeth(edit rng, wheel, noise: 40)
  last_tick = teeth.last() else 0
  var routines = drives.random_routines(edit rng) + drives.random_coils(edit rng).first_items(3)

  // This one is slow itself, between one angle and the next.
  busy = u16(1 + rng.below(1 + last_tick / 2))
  slow: List<Instruction> = [:at_angle(:toggle, rng.below(3600)), :busy(busy), :jump(0)]
  routines.push(each(Routine { priority: 1, code: slow }, drives.random_chore(edit rng, busy)))
  batches = Batches { arrivals: 1 + rng.below(100), entries: 2 + rng.below(8) }
  expect run(wheel, routines, teeth, last_tick, batches)
    == model.run(wheel, routines, teeth, last_tick)
}

test "the machine agrees with the model when the cam's pulses come, fail and stray" (seed: u64) {
  var rng = random.new(seed)
  wheel = drives.random_wheel(edit rng)
  teeth = if rng.below(2) == 0 {
    drives.random_teeth(edit rng, wheel, noise: 25)
  } else {
    drives.random_sound_teeth(edit rng, wheel).map(tooth => Tick(tooth.tick / 3)).first_items(40)
  }

  pulses = drives.random_pulses(edit rng, wheel, teeth)
  last_tick = ((teeth + pulses).max() else 0) + rng.below(2) * rng.below(200)
  var routines = drives.with_cam_instructions(edit rng, any_routines(edit rng))
  routines.truncate(max_channels - 1)
  if rng.below(2) == 0 {
    routines.push(drives.random_chore(edit rng, 1 + last_tick / 2))
  }

  expected = model.run(wheel, routines, teeth, last_tick, pulses)
  expect run(wheel, routines, teeth, last_tick, pulses: pulses) == expected
  batches = Batches { arrivals: 1 + rng.below(8), entries: 2 + rng.below(8) }
  expect run(wheel, routines, teeth, last_tick, batches, pulses) == expected
}

test "the machine agrees with the model when it corrects the count" (seed: u64) {
  var rng = random.new(seed)
  wheel = drives.random_resync_wheel(edit rng)
  teeth = if wheel.teeth() >= 6 and rng.below(2) == 0 {
    drives.miscounted_teeth(edit rng, wheel, 2 + rng.below(20), faulty: [0, 1, 3, 4, 5, 8])
  } else {
    drives.random_teeth(edit rng, wheel, noise: 15)
  }

  pulses = drives.random_pulses(edit rng, wheel, teeth)
  last_tick = ((teeth + pulses).max() else 0) + rng.below(2) * rng.below(200)
  routines = drives.with_cam_instructions(edit rng, any_routines(edit rng))
  expected = model.run(wheel, routines, teeth, last_tick, pulses, resyncs: true)
  tiny = Batches { arrivals: 1 + rng.below(8), entries: 2 + rng.below(8) }
  expect run(wheel, routines, teeth, last_tick, each(Batches {}, tiny), pulses, resyncs: true)
    == expected
}

// The model is too slow for these. Given one tooth at a time, the machine can't look ahead.
test "looking ahead changes nothing, even with hours between teeth" (seed: u64) {
  var rng = random.new(seed)
  wheel = drives.random_wheel(edit rng)
  scale = 10.pow(rng.below(12))
  var teeth = drives.random_teeth(edit rng, wheel, noise: 40)
  for edit tick in teeth { tick *= scale }
  routines = drives.random_coils(edit rng)
  last_tick = teeth.last() else 0
  expect run(wheel, routines, teeth, last_tick)
    == run(wheel, routines, teeth, last_tick, Batches { arrivals: 1 })
}

// The tests below read only the trace, and look for harm without knowing how the machine works.

test "the angle in a trace never runs backward, even with noisy teeth" (seed: u64) {
  var rng = random.new(seed)
  wheel = drives.random_wheel(edit rng)
  teeth = drives.random_teeth(edit rng, wheel, noise: 15)
  every_other_tick = Routine { priority: 0, code: [:pin(:toggle), :jump(0)] }
  resyncs = each(false, true)
  seen = run(wheel, [every_other_tick], teeth, (teeth.last() else 0) + 100, resyncs: resyncs)
  expect seen.filter_map(event => event.angle).is_sorted()
}

// Returns an engine's routines, rough ones, or one that prints the angle on every other tick.
fn any_routines(edit rng: random.Rng) -> List<Routine> {
  match rng.below(3) {
    0 => drives.random_coils(edit rng)
    1 => drives.random_routines(edit rng)
    else => [Routine { priority: 0, code: [:pin(:toggle), :jump(0)] }]
  }
}

test "every angle is from the last tooth that has arrived, and short of the next" (seed: u64) {
  var rng = random.new(seed)
  wheel = drives.random_wheel(edit rng)
  sound = drives.random_sound_teeth(edit rng, wheel)

  // The engine stalls before the last of them.
  teeth = sound[..sound.size - 1].map(tooth => tooth.tick)
  last_tick = teeth[teeth.size - 1] + 1000
  batches = Batches { arrivals: 1 + rng.below(100) }
  for event in run(wheel, any_routines(edit rng), teeth, last_tick, batches) {
    arrived = teeth.partition_point(tick => tick <= event.tick)
    expect (event.angle is none) == (arrived < 4)
    angle = event.angle else continue
    expect sound[arrived - 1].angle <= angle < sound[arrived].angle
  }
}

test "with noisy teeth, no angle is ahead of those that arrived while it wasn't held" (seed: u64) {
  var rng = random.new(seed)
  wheel = drives.random_wheel(edit rng)
  teeth = drives.random_teeth(edit rng, wheel, noise: 15)
  last_tick = (teeth.last() else 0) + 100

  // The count starts at tooth 1, where the gap is found.
  var next_tooth = 2, arrived = 0, is_held = true
  batches = Batches { arrivals: 1 + rng.below(100) }
  for event in run(wheel, any_routines(edit rng), teeth, last_tick, batches) {
    while teeth.get(arrived) is some(tick) and tick <= event.tick {
      arrived += 1
      if not is_held { next_tooth += 1 }
    }

    if event.kind is :gap(finding) { is_held = finding == :lost }
    expect (event.angle is none) == is_held
    next_slot = next_tooth / wheel.teeth() * wheel.slots + next_tooth % wheel.teeth()
    if event.angle is some(angle) { expect angle < next_slot * 3600 / wheel.slots }
  }
}

test "cam pulses move no angle, and change nothing for a program that ignores them" (seed: u64) {
  var rng = random.new(seed)
  wheel = drives.random_wheel(edit rng)
  teeth = drives.random_teeth(edit rng, wheel, noise: 25)
  pulses = drives.random_pulses(edit rng, wheel, teeth)
  routines = any_routines(edit rng)
  last_tick = (teeth + pulses).max() else 0
  batches = Batches { arrivals: 1 + rng.below(100) }
  seen = run(wheel, routines, teeth, last_tick, batches, pulses)
  expect seen.filter(event => event.kind is not :cam(_)) == run(wheel, routines, teeth, last_tick)
  expect seen.filter_map(event => event.angle).is_sorted()
}

test "each revolution has one spark, between the teeth around its angle" (seed: u64) {
  var rng = random.new(seed)
  bearing = 601 + rng.below(2999)

  // The speed changes by up to a hundredfold, at any tooth but the three that show the gap.
  var teeth = copy cranking, angles: List<Int> = [1800, 2400, 0, 600], tick = 500, pace = 100
  for slot in 2..=60 {
    if slot % 6 >= 2 and slot % 6 <= 4 { pace = 3 + rng.below(300) }
    tick += pace
    if slot % 6 == 5 { continue }
    teeth.push(tick)
    angles.push(slot * 600)
  }

  sparks = pin_changes([:at_angle(:toggle, bearing), :jump(0)], teeth, tick)
  expect sparks.size == 10
  for revolution, (spark_tick, _) in sparks {
    behind = angles.find_last_where(angle => angle <= revolution * 3600 + bearing) else panic("60°")
    expect teeth[behind] <= spark_tick <= teeth[behind + 1]
  }
}

test "however long a channel is kept waiting, it fires no stale sparks" (seed: u64) {
  var rng = random.new(seed)
  wheel = drives.random_wheel(edit rng)
  teeth = drives.random_teeth(edit rng, wheel, noise: 40)
  last_tick = teeth.last() else 0
  bearing = rng.below(3600)
  coil = Routine { priority: 1, code: [:at_angle(:toggle, bearing), :jump(0)] }
  routines = [coil, drives.random_chore(edit rng, 1 + last_tick / 2)]

  // Each revolution's spark is either fired, once, or reported as skipped.
  start = wheel.angle_of(1)
  var served_at = 0, next = if bearing > start { bearing } else { bearing + 3600 }
  batches = Batches { arrivals: 1 + rng.below(100) }
  for event in run(wheel, routines, teeth, last_tick, batches) {
    match event.kind {
      :served(0, _) => served_at = event.angle else served_at
      :fell_behind(0, skipped) => next += 3600 * skipped
      :pin(0, _, some(:angle(target))) => {
        expect served_at - target < 3600 and target == next
        next += 3600
      }
      else => {}
    }
  }
}

test "however late a first match is armed, it fires as the estimate next comes to its angle" (
  seed: u64,
) {
  var rng = random.new(seed)
  wheel = drives.random_wheel(edit rng)
  teeth = drives.random_teeth(edit rng, wheel, noise: 40)
  last_tick = teeth.last() else 0
  armed_at = Tick(1 + rng.below(1 + last_tick / 2))
  angle_at = estimates(wheel, teeth, last_tick + 1)

  // The angle is often the estimate's own, or next to it.
  bearing = (angle_at[armed_at] + each(-1, 0, 1, rng.below(3600))).floor_mod(3600)
  code: List<Instruction> = [:busy(u16(armed_at)), :at_angle(:high, bearing)]
  batches = Batches { arrivals: 1 + rng.below(100) }
  seen = run(wheel, [Routine { priority: 0, code }], teeth, last_tick + 1, batches)
  expect not seen.any(event => event.kind is :fell_behind(_, _))
  passes = angle_at.map(angle => (angle - bearing).floor_div(3600))
  expect seen.first_where(event => event.kind is :pin(_, _, _))?.tick
    == passes.find_where(pass => pass > passes[armed_at])
}

// Returns the estimate on each tick, held or not.
fn estimates(wheel: Wheel, teeth: [Tick], last_tick: Tick) -> List<Int> {
  var shaft = Crank(wheel), motion = crank.spare_motion(wheel, 0)
  shaft.add_teeth(teeth, edit motion)
  List.filled_by(last_tick + 1, tick => {
    motion.ramps[teeth.partition_point(tooth => tooth <= tick)].angle_at(tick)
  })
}

// Runs a channel that reads the rpm on tick `read_at`, and returns what it read. A match on the
// tick `woken_at` comes before that, and the one after it is put off by the reading.
fn rpm_read(wheel: Wheel, teeth: [Tick], woken_at: u16, read_at: u16) -> Int {
  code: List<Instruction> = [
    :after_ticks(:keep, woken_at),
    :busy(read_at - woken_at),
    :load_rpm,
    :after_ticks_in_a(:high),
  ]
  for event in run(wheel, [Routine { priority: 0, code }], teeth, 100_000_000) {
    if event.kind is :pin(_, _, some(:tick(target))) { return target - woken_at }
  }

  panic("no rpm is over 60 million")
}

test "wherever the teeth stop, the rpm is 0 from the stall until the next one" (seed: u64) {
  var rng = random.new(seed)
  wheel = drives.random_wheel(edit rng)
  ticks = drives.random_sound_teeth(edit rng, wheel).map(tooth => tooth.tick)
  before = ticks[..4 + rng.below(12)]
  (last, interval) = (before[before.size - 1], before[before.size - 1] - before[before.size - 2])
  stalled_at = last + 4 * (wheel.missing + 1) * interval + 1
  restart = stalled_at + 1 + rng.below(1000)
  teeth = before + List.filled_by(each(0, 8), index => Tick(restart + 50 * index))
  running = rpm_read(wheel, teeth, u16(last - 1), u16(last))
  expect running > 0
  for tick in [stalled_at - 1, stalled_at, restart - 1, restart] {
    is_stalled = tick >= stalled_at and not teeth.has(tick)
    read = rpm_read(wheel, teeth, u16(last + rng.below(tick - last)), u16(tick))
    expect (read == 0) == is_stalled and (tick >= stalled_at or read == running)
  }
}

test "the longest interval of the widest gap doesn't overflow the time to a stall" {
  wheel = Wheel { slots: 3600, missing: 3598 }
  last = 900_000_000_000_000
  code: List<Instruction> = [:at_angle(:keep, 0), :load_rpm, :after_ticks_in_a(:high)]
  seen = run(wheel, [Routine { priority: 0, code }], [0, 1, 3600, 3601, last], last + 9)
  expect seen.any(event => event.kind == :pin(0, true, :tick(last)))
}

test "wherever the engine starts, a sound cam keeps every spark off the exhaust stroke" (
  seed: u64,
) {
  var rng = random.new(seed)
  wheel = drives.random_wheel(edit rng)
  sound = drives.random_sound_teeth(edit rng, wheel)
  teeth = sound.map(tooth => tooth.tick)

  // The engine's real cycle begins with either revolution, and has a pulse in its first half.
  (cycle_start, place) = (3600 * rng.below(2), wheel.angle_of(rng.below(wheel.teeth())))
  pulses = sound
    .filter(tooth => (tooth.angle - cycle_start).floor_mod(7200) == place)
    .map(tooth => Tick(tooth.tick + rng.below(3)))
  wanted = rng.below(7200)
  coil = Routine { priority: 0, code: [:at_cycle_angle(:toggle, u16(wanted)), :jump(0)] }
  batches = Batches { arrivals: 1 + rng.below(100) }
  seen = run(wheel, [coil], teeth, teeth[teeth.size - 1] + 2, batches, pulses)
  found = seen.find_where(event => event.kind == :cam(:found)) else panic("the cam is sound")
  expect not seen.any(event => event.kind is :cam(:missed | :lost))

  // The first spark after that may have been armed before it.
  sparks = seen[found..].filter(event => event.kind is :pin(_, _, _))[1..]
  expect sparks.size >= 3
  for spark in sparks {
    :pin(_, _, some(:cycle_angle(target, _))) = spark.kind else panic("it's a wasted spark")
    expect (target - cycle_start).floor_mod(7200) == wanted
    behind = sound.find_last_where(tooth => tooth.angle <= target) else panic("it's later")
    expect teeth[behind] <= spark.tick <= (teeth.get(behind + 1) else spark.tick)
  }
}

test "with resync, a miscounted tooth costs no spark, nor the phase, nor a later revolution" (
  seed: u64,
) {
  var rng = random.new(seed)
  missing = 1 + rng.below(3)
  wheel = Wheel { slots: [10, 12, 36, 60][rng.below(4)], missing }

  // The wheel turns a tenth of a degree on each tick, and revolution 0 begins at tick 3600.
  faulty = [0, 1, 2, 3, 4, 5, 6, 7].filter(_ => rng.below(2) == 0)
  teeth = drives.miscounted_teeth(edit rng, wheel, 3600 / wheel.slots, faulty)
  pulses = [0, 2, 4, 6, 8].map(revolution => Tick(3600 * (revolution + 1) + 1500))
  bearing = wheel.angle_of(1) + 1 + rng.below(3000)
  coil = Routine { priority: 0, code: [:at_angle(:toggle, bearing), :jump(0)] }
  last_tick = teeth[teeth.size - 1]
  batches = Batches { arrivals: 1 + rng.below(100) }
  seen = run(wheel, [coil], teeth, last_tick, batches, pulses, resyncs: true)
  expect not seen.any(event => event.kind is :gap(:lost) | :cam(:lost | :missed))
  expect seen.filter_map(event => event.angle).is_sorted()
  expect seen.filter(event => event.kind == :gap(:corrected)).map(event => event.tick)
    == faulty.map(revolution => Tick(3600 * (revolution + 2) + wheel.angle_of(1)))

  // Only a revolution with a fault has its spark out of place, or the first teeth after it.
  sparks = seen.filter(event => event.kind is :pin(_, _, _))
  expect sparks.size == 10
  for revolution, spark in sparks {
    is_miscounted =
      faulty.has(revolution) or (faulty.has(revolution - 1) and bearing < wheel.angle_of(2))
    if not is_miscounted { expect spark.tick == 3600 * (revolution + 1) + bearing }
  }
}

test "resync changes nothing while every tooth is in its place" (seed: u64) {
  var rng = random.new(seed)
  wheel = Wheel { slots: 9 + rng.below(30), missing: 1 + rng.below(3) }
  teeth = drives.miscounted_teeth(edit rng, wheel, 2 + rng.below(9), faulty: [])
  (routines, last_tick) = (any_routines(edit rng), teeth[teeth.size - 1])
  expect run(wheel, routines, teeth, last_tick, resyncs: true)
    == run(wheel, routines, teeth, last_tick)
}

test "whatever happens to the phase, a match fires once, for the target that it had" (seed: u64) {
  var rng = random.new(seed)
  wheel = drives.random_wheel(edit rng)
  teeth = drives.random_teeth(edit rng, wheel, noise: 40)
  pulses = drives.random_pulses(edit rng, wheel, teeth)
  coil = Routine { priority: 0, code: [:at_cycle_angle(:toggle, u16(rng.below(7200))), :jump(0)] }
  last_tick = (teeth + pulses).max() else 0
  batches = Batches { arrivals: 1 + rng.below(100) }
  seen = run(wheel, [coil], teeth, last_tick, batches, pulses)

  // Each match is armed within a tick of its service, so later pulses can make no difference to it.
  for service in seen.filter(event => event.kind is :served(_, _)) {
    earlier = pulses.filter(pulse => pulse <= service.tick + 1)
    without = run(wheel, [coil], teeth, last_tick, pulses: earlier)
    expect next_spark(seen, service.tick) == next_spark(without, service.tick)
  }

  expect seen.count(event => event.kind is :served(_, _))
    == seen.count(event => event.kind is :pin(_, _, _)) + 1
}

fn next_spark(seen: [Event], after: Tick) -> Event? {
  seen.first_where(event => event.tick > after and event.kind is :pin(_, _, _))
}

test "while a channel waits, no lesser one is served, and no equal twice" (seed: u64) {
  var rng = random.new(seed)
  wheel = drives.random_wheel(edit rng)
  teeth = drives.random_teeth(edit rng, wheel, noise: 40)
  routines = drives.random_routines(edit rng)
  var served = List<(Int, Int)>()
  for event in run(wheel, routines, teeth, teeth.last() else 0) {
    (:served(waiter, delay) | :still_waiting(waiter, delay)) = event.kind else continue
    var equals = Set<Int>()
    for (tick, other) in reverse served {
      if tick < event.tick - delay { break }
      expect routines[other].priority >= routines[waiter].priority
      if routines[other].priority == routines[waiter].priority {
        expect not equals.has(other)
        equals.add(other)
      }
    }

    if event.kind is :served(_, _) { served.push((event.tick, waiter)) }
  }
}
