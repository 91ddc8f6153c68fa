// The estimate of the angle from one tooth until the next. It climbs at the speed that was last
// measured, and then levels off until the next tooth starts a new ramp.
import ./units { Angle, Bearing, Tick, full_turn }

pub type Interval = Tick where it >= 1

// The angle from one tooth to the next.
pub type Span = u16 where 1 <= it <= full_turn

// The wheel last turned through `span` in `interval`. There's a ramp for every tooth of a drive, so
// the fields are narrow.
pub data Ramp {
  start_tick: Tick,
  start_angle: Angle,
  interval: Interval,
  span: Span,
  height: u16 where it < full_turn,

  // The speed over `interval`, rounded down, or 0 while the angle is held. A stall doesn't change
  // it, so what a program reads comes from `Stretch.read_rpm`.
  measured_rpm: i32,

  // How far past `start_angle` the estimate already is. It waits there for the climb to catch up.
  lead: u16 = 0,
}

// The angle at which the estimate levels off.
pub spec fn Ramp.top(self) -> Int { @start_angle + @height }

pub fn Ramp.angle_at(self, tick: Tick) -> Int {
  require tick >= @start_tick

  claim @start_angle <= result <= @top()
  claim if tick == @start_tick { result == @start_angle + min(@lead, @height) }

  climb = (tick - @start_tick) * Int(@span) / @interval
  @start_angle + min(max(climb, Int(@lead)), Int(@height))
}

pub proof fn never_falls(ramp: Ramp, earlier: Tick, later: Tick) {
  require ramp.start_tick <= earlier <= later

  claim ramp.angle_at(earlier) <= ramp.angle_at(later)
}

// Returns the first tick at which the estimate reaches `angle`, or none if that takes a new tooth.
pub fn Ramp.first_tick_at(self, angle: Int) -> Int? {
  claim every tick: Tick {
    if tick >= @start_tick {
      (@angle_at(tick) >= angle) == (result is some(first) and tick >= first)
    }
  }

  if angle > @start_angle + @height { return none }
  @first_tick_past(max(angle - @start_angle, 0))
}

// Returns the first tick at which the estimate would be `climb` past its start, if it didn't level
// off.
pub inline fn Ramp.first_tick_past(self, climb: Bearing) -> Int {
  if climb <= @lead { return @start_tick }
  @start_tick + (climb * @interval + @span - 1) / Int(@span)
}
