// A slow, plain coprocessor, written from README.md. It visits every tick, and shares only types
// with the real one.
import ./events { Event, Kind, Target }
import ./program { Action, Routine }
import ./units { Tick }
import ./wheel { Wheel }

data ModelChannel {
  routine: Routine,
  next: Int = 0,
  a: i32 = 0,
  is_high: Bool = false,
  armed: (Target, Action)? = none,
  waiting_since: Int? = 0,
  mark_tick: Int = 0,
  mark_angle: Int? = none,  // There's none until a match has fired.
}

data Model {
  wheel: Wheel,
  resyncs: Bool,
  channels: List<ModelChannel> = [],
  turn_order: List<Int> = [],  // A channel goes to the back when it's served.
  arrivals: List<Int> = [],
  count: Int = 1,          // The number of the last tooth, counted over all revolutions.
  misses: Int = 2,         // Two gaps missed in a row mean that the angle isn't known.
  is_first: Bool? = none,  // Whether this revolution is a cycle's first, if the phase is known.
  has_had_pulse: Bool = false,
  least_angle: Int = 0,  // Where the estimate had come to as the last tooth arrived.
  tick: Tick = 0,
  running: Int? = none,
  instructions_run: Int = 0,
  busy_ticks: Int = 0,
  events: List<Event> = [],
}

pub fn run(
  wheel: Wheel,
  routines: [Routine],
  teeth: [Tick],
  last_tick: Tick,
  pulses: [Tick] = [],
  resyncs: Bool = false,
) -> List<Event> {
  var model = Model { wheel, resyncs }
  for index, routine in routines {
    model.channels.push(ModelChannel { routine })
    model.turn_order.push(index)
  }

  var pulses_seen = 0
  for tick in 0..=last_tick {
    model.tick = tick
    if teeth.get(model.arrivals.size) == tick { model.see_tooth() }
    if pulses.get(pulses_seen) == tick {
      model.see_pulse()
      pulses_seen += 1
    }

    for index in 0..routines.size { model.compare(index) }
    if model.busy_ticks > 0 { model.busy_ticks -= 1 } else { model.run_unit() }
  }

  for index in 0..routines.size {
    if model.channels[index].waiting_since is some(since) {
      model.report(:still_waiting(index, last_tick - since))
    }
  }

  model.report(:end)
  model.events
}

fn Model.report(edit self, kind: Kind) {
  angle = if @misses == 2 { none } else { @angle() }
  @events.push(Event { tick: @tick, angle, kind })
}

fn Model.slot_of(self, count: Int) -> Int {
  teeth = @wheel.slots - @wheel.missing
  count / teeth * @wheel.slots + count % teeth
}

fn Model.tooth_angle(self, count: Int) -> Int { @slot_of(count) * 3600 / @wheel.slots }

// Interval 1 is the latest.
fn Model.interval(self, back: Int) -> Int {
  @arrivals[@arrivals.size - back] - @arrivals[@arrivals.size - back - 1]
}

fn Model.angle(self) -> Int {
  here = @tooth_angle(@count)
  if @misses == 2 { return here }
  elapsed = @tick - @arrivals[@arrivals.size - 1]
  guess = here + elapsed * (here - @tooth_angle(@count - 1)) / @interval(1)
  max(min(guess, @tooth_angle(@count + 1) - 1), @least_angle)
}

fn Model.rpm(self) -> Int {
  if @misses == 2 { return 0 }
  if @tick - @arrivals[@arrivals.size - 1] > 4 * (@wheel.missing + 1) * @interval(1) { return 0 }
  (@slot_of(@count) - @slot_of(@count - 1)) * 60_000_000 / @wheel.slots / @interval(1)
}

fn Model.see_tooth(edit self) {
  @least_angle = @angle()
  @arrivals.push(@tick)
  if @misses < 2 { @count += 1 }
  slot = @slot_of(@count) % @wheel.slots
  if @resyncs and @misses < 2 and slot is 0 | 2 and @sees_gap() {
    (@count, @misses) = (@count - slot + 1, 0)
    @report(:gap(:corrected))
  }

  if slot == 0 { @begin_revolution() }
  if slot != 1 or @arrivals.size < 4 { return }

  misses = @misses
  if @sees_gap() {
    @misses = 0
    if misses > 0 { @report(:gap(:found)) }
  } else if misses < 2 {
    @misses += 1
    @report(:gap(if @misses == 2 { :lost } else { :missed }))
    if @misses == 2 and @is_first.take() is not none { @report(:cam(:lost)) }
  }
}

fn Model.sees_gap(self) -> Bool {
  threshold = (1.0 + F64(@wheel.missing + 1)) / 2.0
  is_long = [1, 3].all(side => F64(@interval(2)) / F64(@interval(side)) > threshold)
  is_pause = [1, 3].all(side => @interval(2) > 4 * (@wheel.missing + 1) * @interval(side))
  is_long and not is_pause
}

fn Model.begin_revolution(edit self) {
  if @is_first == true and not @has_had_pulse { @report(:cam(:missed)) }
  @is_first = @is_first.map(was_first => not was_first)
  @has_had_pulse = false
}

fn Model.see_pulse(edit self) {
  if @misses == 2 { return @report(:cam(:pulse)) }
  @has_had_pulse = true
  match @is_first {
    none => {
      @is_first = true
      @report(:cam(:found))
    }
    some(true) => @report(:cam(:pulse))
    some(false) => {
      @is_first = none
      @report(:cam(:lost))
    }
  }
}

fn Model.compare(edit self, index: Int) {
  (target, action) = @channels[index].armed else return
  angle = @angle()
  (mark_tick, mark_angle) = match target {
    :angle(wanted) | :cycle_angle(wanted, _) => (Int(@tick), wanted)
    :tick(wanted) => (wanted, angle)
  }

  if mark_tick > @tick or mark_angle > angle { return }
  @channels[index] = ModelChannel {
    ..@channels[index],
    armed: none,
    waiting_since: @tick,
    mark_tick,
    mark_angle,
  }

  @switch(index, action, target)
}

fn Model.switch(edit self, index: Int, action: Action, cause: Target?) {
  was_high = @channels[index].is_high
  if action == :toggle or action == (if was_high { Action.low } else { Action.high }) {
    @channels[index].is_high = not was_high
    @report(:pin(index, not was_high, cause))
  }
}

fn Model.run_unit(edit self) {
  if @running is some(index) and @instructions_run == 64 {
    @channels[index].waiting_since = @tick
    @running = none
  }

  if @running is none {
    waiting = @turn_order.filter(index => @channels[index].waiting_since is not none)
    chosen = waiting.sorted_by(index => -Int(@channels[index].routine.priority)).first() else return
    since = @channels[chosen].waiting_since.take() else panic("it's waiting")
    @report(:served(chosen, @tick - since))
    @turn_order = @turn_order.filter(index => index != chosen) + [chosen]
    @running = chosen
    @instructions_run = 0
  }

  if @running is some(index) { @execute(index) }
}

fn Model.execute(edit self, index: Int) {
  @instructions_run += 1
  rpm = @rpm()
  edit channel = @channels[index]
  a = Int(channel.a)
  channel.next += 1
  match channel.routine.code.get(channel.next - 1) else :halt {
    :halt => @running = none
    :busy(ticks) => @busy_ticks = ticks - 1
    :pin(action) => @switch(index, action, none)
    :at_angle(action, bearing) => @arm_angle(index, action, bearing)
    :at_angle_in_a(action) => @arm_angle(index, action, a)
    :after_ticks(action, ticks) => @arm(index, action, :tick(channel.mark_tick + ticks))
    :after_ticks_in_a(action) => @arm(index, action, :tick(channel.mark_tick + max(a, 0)))
    :at_cycle_angle(action, angle) => @arm_cycle_angle(index, action, angle)
    :at_cycle_angle_in_a(action) => @arm_cycle_angle(index, action, a.floor_mod(7200))
    :load(number) => channel.a = number
    :load_rpm => channel.a = i32(rpm)
    :load_phase => channel.a = if @is_first is none { 0 } else { 1 }
    :add(number) => channel.a = i32.wrap(a + number)
    :multiply(number) => channel.a = i32.wrap(a * number)
    :divide(number) => channel.a = i32(a / number)
    :jump(target) => channel.next = target
    :jump_if_below(target, number) => if a < number { channel.next = target }
  }
}

fn Model.arm_angle(edit self, index: Int, action: Action, bearing: Int) {
  var angle = (@channels[index].mark_angle else @angle()) + 1
  while (angle - bearing) % 3600 != 0 { angle += 1 }
  var skipped = 0
  while @angle() >= angle + 3600 { (angle, skipped) = (angle + 3600, skipped + 1) }
  if skipped > 0 { @report(:fell_behind(index, skipped)) }
  @arm(index, action, :angle(angle))
}

fn Model.arm_cycle_angle(edit self, index: Int, action: Action, wanted: Int) {
  is_first = @is_first else return @arm_angle(index, action, wanted % 3600)
  cycle_start = @angle() / 3600 * 3600 - if is_first { 0 } else { 3600 }
  var angle = (@channels[index].mark_angle else @angle()) + 1
  while (angle - cycle_start - wanted) % 7200 != 0 { angle += 1 }
  var skipped = 0
  while @angle() >= angle + 3600 { (angle, skipped) = (angle + 7200, skipped + 2) }
  if skipped > 0 { @report(:fell_behind(index, skipped)) }
  @arm(index, action, :cycle_angle(angle, wanted))
}

fn Model.arm(edit self, index: Int, action: Action, target: Target) {
  @channels[index].armed = (target, action)
  @running = none
}
