// Returns a channel that starts at 10 degrees.
fn channel_of(code: List<Instruction>) -> Channel { Channel(Routine { priority: 0, code }, 100) }

// Serves the channel until it sleeps or halts, at 3,000 rpm, and returns the ticks that it took.
fn Channel.serve(edit self) -> Int {
  @begin_service(0)
  var ticks = 0
  while @state == :running { ticks += @execute(() => 3000) }
  ticks
}

fn Channel.next_target(edit self) -> Target? {
  _ = @serve()
  if @state is :armed(armed) { armed.target } else { none }
}

test "a match fires once, when its angle is reached or jumped over" {
  var channel = channel_of([:at_angle(:toggle, 500)])
  expect channel.next_target() == :angle(500)
  expect channel.compare(Instant { tick: 7, angle: 499 }) is none and not channel.is_high
  expect channel.compare(Instant { tick: 8, angle: each(500, 900) }) == :angle(500)
  expect channel.compare(Instant { tick: 9, angle: 900 }) is none
  expect channel.is_high and channel.state == :waiting(8)
}

test "an angle that was jumped over before it was armed isn't put off for a revolution" {
  var channel = channel_of([:at_angle(:high, 500), :at_angle(:low, 520)])
  _ = channel.serve()
  _ = channel.compare(Instant { tick: 8, angle: 600 })
  expect channel.next_target() == :angle(520)
}

test "arming the same angle again waits for the next revolution" {
  var channel = channel_of([:at_angle(:high, 500), :jump(0)])
  _ = channel.serve()
  _ = channel.compare(Instant { tick: 8, angle: 500 })
  expect channel.next_target() == :angle(4100)
}

test "a delay counts from the last match, and a late one doesn't add drift" {
  var channel = channel_of([:at_angle(:high, 500), :after_ticks(:toggle, 30), :jump(1)])
  _ = channel.serve()
  _ = channel.compare(Instant { tick: 8, angle: 600 })
  expect channel.next_target() == :tick(38)
  _ = channel.compare(Instant { tick: 45, angle: 700 })
  expect channel.next_target() == :tick(68)
}

test "the register can give an angle or a delay" {
  cases: List<(List<Instruction>, Target)> = [
    ([:load_rpm, :divide(20), :multiply(-1), :add(-50), :at_angle_in_a(:low)], :angle(3400)),
    ([:load(3800), :at_angle_in_a(:low)], :angle(200)),
    ([:load(1000), :multiply(1000), :after_ticks_in_a(:low)], :tick(1_000_000)),
    ([:load(-5), :after_ticks_in_a(:low)], :tick(0)),
  ]

  for (code, target) in cases {
    var channel = channel_of(code)
    expect channel.next_target() == target
  }
}

test "arithmetic wraps at 32 bits, and division rounds toward zero" {
  var channel = channel_of([:load(-32768), :multiply(-32768), :multiply(2), :add(-1)])
  _ = channel.serve()
  expect channel.a == 2_147_483_647

  channel = channel_of([:load(-7), :divide(2)])
  _ = channel.serve()
  expect channel.a == -3
}

test "a loop takes a tick for each instruction, and busy takes its own count" {
  var channel = channel_of([:pin(:toggle), :add(1), :jump_if_below(0, 3), :busy(100)])
  expect channel.serve() == 3 * 3 + 100 + 1
  expect channel.is_high and channel.state == :halted
}
