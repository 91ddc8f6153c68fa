import ./events { Target }
import ./program { Instruction }

// A channel with its code.
data Rig { channel: Channel, code: List<Instruction> }

fn rig_of(code: List<Instruction>) -> Rig { Rig { channel: Channel(0), code } }

// Serves the channel until it sleeps or halts, at 3,000 rpm, and returns the ticks that it took.
// The estimate is 10 degrees until the first match, and is then where the last one was.
fn Rig.serve(edit self) -> Int {
  var ticks = 0
  loop {
    block = Block.of(@code, @channel.next, 64)
    _ = @channel.execute(block, 3000, Cam(), estimate: @channel.last_angle else 100)
    ticks += block.ticks
    if block.ending == :halt or @channel.comparator != :disarmed { return ticks }
  }
}

fn Rig.target(self) -> Target? {
  match @channel.comparator {
    :at_angle(target) => :angle(target)
    :at_tick(target) => :tick(target)
    :disarmed => none
  }
}

fn Rig.next_target(edit self) -> Target? {
  _ = @serve()
  @target()
}

// Fires the match if it's due, and then returns its target.
fn Rig.compare(edit self, now: Instant) -> Target? {
  if not @channel.is_due(now) { return none }
  target = @target()
  _ = @channel.fire(now)
  target
}

test "a match fires once, when its angle is reached or jumped over" {
  var rig = rig_of([:at_angle(:toggle, 500)])
  expect rig.next_target() == :angle(500)
  expect rig.compare(Instant { tick: 7, angle: 499 }) is none and not rig.channel.is_high
  expect rig.compare(Instant { tick: 8, angle: each(500, 900) }) == :angle(500)
  expect rig.compare(Instant { tick: 9, angle: 900 }) is none
  expect rig.channel.is_high and rig.channel.comparator == :disarmed
}

test "an angle that was jumped over before it was armed isn't put off for a revolution" {
  var rig = rig_of([:at_angle(:high, 500), :at_angle(:low, 520)])
  _ = rig.serve()
  _ = rig.compare(Instant { tick: 8, angle: 600 })
  expect rig.next_target() == :angle(520)
}

test "arming the same angle again waits for the next revolution" {
  var rig = rig_of([:at_angle(:high, 500), :jump(0)])
  _ = rig.serve()
  _ = rig.compare(Instant { tick: 8, angle: 500 })
  expect rig.next_target() == :angle(4100)
}

test "a delay counts from the last match, and a late one doesn't add drift" {
  var rig = rig_of([:at_angle(:high, 500), :after_ticks(:toggle, 30), :jump(1)])
  _ = rig.serve()
  _ = rig.compare(Instant { tick: 8, angle: 600 })
  expect rig.next_target() == :tick(38)
  _ = rig.compare(Instant { tick: 45, angle: 700 })
  expect rig.next_target() == :tick(68)
}

test "the register can give an angle or a delay" {
  cases: List<(List<Instruction>, Target)> = [
    ([:load_rpm, :divide(20), :multiply(-1), :add(-50), :at_angle_in_a(:low)], :angle(3400)),
    ([:load(3800), :at_angle_in_a(:low)], :angle(200)),
    ([:load(1000), :multiply(1000), :after_ticks_in_a(:low)], :tick(1_000_000)),
    ([:load(-5), :after_ticks_in_a(:low)], :tick(0)),
  ]

  for (code, target) in cases {
    var rig = rig_of(code)
    expect rig.next_target() == target
  }
}

test "arithmetic wraps at 32 bits, and division rounds toward zero" {
  var rig = rig_of([:load(-32768), :multiply(-32768), :multiply(2), :add(-1)])
  _ = rig.serve()
  expect rig.channel.a == 2_147_483_647

  rig = rig_of([:load(-7), :divide(2)])
  _ = rig.serve()
  expect rig.channel.a == -3
}

test "a loop takes a tick for each instruction, and busy takes its own count" {
  var rig = rig_of([:pin(:toggle), :add(1), :jump_if_below(0, 3), :busy(100)])
  expect rig.serve() == 3 * 3 + 100 + 1
  expect rig.channel.is_high and rig.channel.next == 4 and rig.channel.comparator == :disarmed
}
