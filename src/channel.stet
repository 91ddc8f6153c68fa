// A channel: a routine with its register, a pin, and a comparator that switches the pin.
import ./program { Action, Instruction, Routine }
import ./units { Bearing, Tick, full_turn }

pub data Instant { tick: Tick, angle: Int }

pub type Target = angle(Int) | tick(Int)
pub data Match { target: Target, action: Action }

// A channel sleeps while its comparator is armed, so no instruction can overwrite a match.
pub type State = waiting(since: Tick) | running | armed(Match) | halted

pub spec fn is_due(state: State, tick: Int, angle: Int) -> Bool {
  match state {
    :armed(Match { target: :angle(target), .. }) => angle >= target
    :armed(Match { target: :tick(target), .. }) => tick >= target
    else => false
  }
}

pub type Channel {
  pub readonly priority: u8,
  pub readonly state: State = :waiting(0),
  pub readonly is_high: Bool = false,
  pub readonly last_served: Tick? = none,
  code: List<Instruction>,
  next: Size = 0,
  a: i32 = 0,

  // Where the last match was meant to happen. The next one is measured from here, and not from the
  // moment that it's armed, so a late service can't make it skip a revolution or drift.
  mark: Instant,
}
  // Only firing disarms a match.
  claim every method {
    if old @state is :armed(armed) and @state != old @state {
      @state is :waiting(_) and @is_high == level_after(armed.action, old @is_high)
    }
  }

pub fn Channel.new(routine: Routine, start_angle: Int) -> Channel {
  Channel {
    priority: routine.priority,
    code: routine.code,
    mark: Instant { tick: 0, angle: start_angle },
  }
}

// Fires the armed match if its target has been reached, and then returns that target.
pub fn Channel.compare(edit self, now: Instant) -> Target? {
  // A match fires at its target or any distance past it, and never before.
  claim (result is not none) == is_due(old @state, now.tick, now.angle)

  // Once it has fired it's no longer armed, so it can't fire again.
  claim if result is none { identical(self, old self) } else { @state == :waiting(now.tick) }

  :armed(Match { target, action }) = @state else return none
  match target {
    :angle(angle) if now.angle >= angle => @mark = Instant { ..now, angle }
    :tick(tick) if now.tick >= tick => @mark = Instant { ..now, tick }
    else => return none
  }

  @is_high = level_after(action, @is_high)
  @state = :waiting(now.tick)
  target
}

pub fn Channel.begin_service(edit self, tick: Tick) {
  require @state is :waiting(_)

  @state = :running
  @last_served = tick
}

// Sends the channel back to wait, and keeps its place in its code.
pub fn Channel.suspend(edit self, tick: Tick) {
  require @state == :running

  @state = :waiting(tick)
}

// Runs one instruction, and returns how many ticks it takes.
pub fn Channel.execute(edit self, rpm: fn() -> i32) -> Int {
  require @state == :running

  claim result >= 1

  // Running off the end of the code halts the channel.
  instruction = @code.get(@next) else Instruction.halt
  @next += 1
  match instruction {
    :halt => @state = :halted
    :busy(ticks) => return ticks
    :pin(action) => @is_high = level_after(action, @is_high)
    :at_angle(action, bearing) => @arm_at_angle(action, bearing)
    :at_angle_in_a(action) => @arm_at_angle(action, Int(@a).floor_mod(full_turn))
    :after_ticks(action, ticks) => @arm_after(action, ticks)
    :after_ticks_in_a(action) => @arm_after(action, max(Int(@a), 0))
    :load(number) => @a = number
    :load_rpm => @a = rpm()
    :add(number) => @a = @a +% i32(number)
    :multiply(number) => @a = @a *% i32(number)
    :divide(number) => @a /= i32(number)
    :jump(target) => @next = target
    :jump_if_below(target, number) => if @a < number { @next = target }
  }

  1
}

fn Channel.arm_at_angle(edit self, action: Action, bearing: Bearing) {
  require @state == :running

  @state = :armed(Match { target: :angle(next_pass(bearing, @mark.angle)), action })
}

fn Channel.arm_after(edit self, action: Action, ticks: Size) {
  require @state == :running

  @state = :armed(Match { target: :tick(@mark.tick + ticks), action })
}

// Returns the first angle past `after` that has this bearing.
fn next_pass(bearing: Bearing, after: Int) -> Int {
  claim after < result <= after + full_turn and result.floor_mod(full_turn) == bearing

  after + 1 + (bearing - after - 1).floor_mod(full_turn)
}

table level_after(action: Action, is_high: Bool) -> Bool {
  :low    | _ => false
  :high   | _ => true
  :toggle | _ => not is_high
  :keep   | _ => is_high
}
