// Works out the crankshaft's angle from the arrival times of teeth. It finds the gap, and from then
// on counts teeth, and checks once in each revolution that the gap is where the count puts it.
import ./ramp { Ramp, Speed }
import ./units { Bearing, Tick, full_turn, max_tick, ticks_per_minute }
import ./wheel { Wheel }

// How sure the count of teeth is. It's `doubtful` after the gap has been missed once, which a
// sudden change of speed can also cause.
pub type Sync = searching | locked | doubtful

// What a tooth showed about the gap.
pub type Finding = found | missed | lost

type Interval = Tick where it >= 1

// The gap is recognized only at tooth 1, once there's an interval on each side of it. So the count
// rests at tooth 1 during a search, and takes up from there without a jump in either direction.
const sync_tooth = 1

pub type Crank {
  pub readonly wheel: Wheel,
  pub readonly sync: Sync = :searching,
  pub readonly revolution: Size = 0,
  pub readonly tooth: Size = sync_tooth,
  pub readonly ramp: Ramp,
  has_turned: Bool = false,

  // The last two intervals between teeth. A wheel at rest has the longest that there can be.
  older_interval: Interval = max_tick,
  newer_interval: Interval = max_tick,
} where tooth < wheel.teeth()
  claim @ramp.start_angle == @revolution * full_turn + @wheel.angle_of(@tooth)

  // The estimate stops short of the next tooth.
  claim @ramp.start_angle + @ramp.height < @revolution * full_turn + @wheel.angle_of(@tooth + 1)

  // Nothing moves until the gap is found.
  claim if @sync == :searching { @tooth == sync_tooth and @ramp.height == 0 }

pub fn Crank.new(wheel: Wheel) -> Crank {
  start_angle = wheel.angle_of(sync_tooth)
  speed = Speed { angle: 1, ticks: max_tick }
  Crank { wheel, ramp: Ramp { start_tick: 0, start_angle, height: 0, speed } }
}

pub fn Crank.add_tooth(edit self, tick: Tick) -> Finding? {
  require tick > @ramp.start_tick or (tick == @ramp.start_tick and not @has_turned)

  // The estimate doesn't step back as the tooth arrives, however late that is.
  claim @ramp.start_tick == tick
  claim @ramp.angle_at(tick) >= (old @ramp).angle_at(tick)

  // Each tooth that arrives is counted once, except during a search.
  claim @teeth_counted() == (old self).teeth_counted() + if old @sync == :searching { 0 } else { 1 }
  claim @wheel == old @wheel

  interval = if @has_turned { tick - @ramp.start_tick } else { max_tick }
  var revolution = @revolution, tooth = @tooth, sync = @sync, finding: Finding? = none
  if sync != :searching {
    tooth += 1
    if tooth == @wheel.teeth() { (revolution, tooth) = (revolution + 1, 0) }
  }

  if tooth == sync_tooth {
    (sync, finding) = after_check(sync, @wheel.is_gap(@older_interval, @newer_interval, interval))
  }

  behind = @wheel.span_after(if tooth == 0 { @wheel.teeth() - 1 } else { tooth - 1 })
  ramp = Ramp {
    start_tick: tick,
    start_angle: revolution * full_turn + @wheel.angle_of(tooth),
    height: if sync == :searching { 0 } else { @wheel.span_after(tooth) - 1 },
    speed: Speed { angle: behind, ticks: interval },
  }

  self = Crank {
    wheel: @wheel,
    sync,
    revolution,
    tooth,
    ramp,
    has_turned: true,
    older_interval: @newer_interval,
    newer_interval: interval,
  }

  finding
}

table after_check(sync: Sync, saw_gap: Bool) -> (Sync, Finding?) {
  :searching | true  => (:locked, :found)
  :searching | false => (:searching, none)
  :locked    | true  => (:locked, none)
  :locked    | false => (:doubtful, :missed)
  :doubtful  | true  => (:locked, :found)
  :doubtful  | false => (:searching, :lost)
}

spec fn Crank.teeth_counted(self) -> Int { @revolution * @wheel.teeth() + @tooth }

// Returns the speed between the last two teeth, rounded down, or 0 until the gap is found.
pub fn Crank.rpm(self) -> i32 {
  if @sync == :searching { return 0 }
  slots_passed = if @tooth == 0 { @wheel.missing + 1 } else { 1 }
  i32(ticks_per_minute * slots_passed / (@wheel.slots * @newer_interval))
}
