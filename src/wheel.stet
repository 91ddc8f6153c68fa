// The shape of a toothed wheel. A "36-1" wheel has 36 evenly spaced slots, with a tooth in all but
// the last one. Tooth 0 is the first after the gap.
import ./units { Bearing, Tick, full_turn }

// With more slots, two teeth would share an angle.
pub type Slots = Int where 1 <= it <= full_turn

// It takes two teeth to have an ordinary interval that the gap can be compared with.
pub data Wheel { slots: Slots, missing: Slots } where slots - missing >= 2

pub Wheel is Shown {
  fn text(self) -> Text { "{@slots}-{@missing}" }
}

pub Wheel is FromText {
  misfit = "must be like 36-1, with up to 3600 slots, a gap, and at least two teeth"

  fn read(text: Str) -> Wheel? { parse(text) }
}

// Reads a name such as "60-2".
fn parse(name: Str) -> Wheel? {
  (first, second) = name.cut('-')
  slots = try Slots.of(try first.parse_digits(10))
  missing = try Slots.of(try (try second).parse_digits(10))
  if slots - missing >= 2 { Wheel { slots, missing } } else { none }
}

pub fn Wheel.teeth(self) -> Int { @slots - @missing }

// Returns the angle of a tooth, rounded down. The one after the last is tooth 0, a revolution on.
pub fn Wheel.angle_of(self, tooth: Int) -> Int {
  require 0 <= tooth <= @teeth()

  claim if tooth < @slots - @missing {
    0 <= tooth * 3600 - result * @slots < @slots
  } else {
    result == 3600
  }

  if tooth == @teeth() { full_turn } else { tooth * full_turn / @slots }
}

// Returns the last tooth that's at or before a bearing.
pub inline fn Wheel.tooth_before(self, bearing: Bearing) -> Size {
  claim result < @teeth() and @angle_of(result) <= bearing < @angle_of(result + 1)

  min(((bearing + 1) * @slots - 1) / full_turn, @teeth() - 1)
}

// The last tooth that's at or before an angle. Teeth are numbered on from one revolution to the
// next, so an angle is short of a tooth just when this is less than that tooth's number.
pub spec fn Wheel.tooth_at(self, angle: Int) -> Int {
  opaque

  angle.floor_div(3600) * @teeth() + @tooth_before(angle.floor_mod(3600))
}

pub proof fn is_at_tooth(wheel: Wheel, revolution: Int, tooth: Int, angle: Int) {
  require 0 <= tooth < wheel.teeth()
  require wheel.angle_of(tooth) <= angle - revolution * 3600 < wheel.angle_of(tooth + 1)

  claim wheel.tooth_at(angle) == revolution * wheel.teeth() + tooth
}

// Returns the angle from a tooth to the next one.
pub fn Wheel.span_after(self, tooth: Int) -> Int {
  require 0 <= tooth < @teeth()

  claim 1 <= result <= full_turn

  @angle_of(tooth + 1) - @angle_of(tooth)
}

// An interval of more than this many times the gap's length is a pause, and a wait of that long for
// the next tooth is a stall.
const max_gap_lengths = 4

// Whether a time with no tooth is a pause, on a wheel whose teeth were an interval apart.
inline fn Wheel.is_pause(self, time: Tick, interval: Tick) -> Bool {
  claim result == (time > 4 * (@missing + 1) * interval)

  // The product in the claim may not fit in an Int.
  time.ceil_div(max_gap_lengths) > (@missing + 1) * interval
}

// Whether the engine has stalled. A stall is as long as a pause, by the last interval.
pub inline fn Wheel.has_stalled(self, since_last_tooth: Tick, last_interval: Tick) -> Bool {
  @is_pause(since_last_tooth, last_interval)
}

// Whether the middle one of three intervals between teeth looks like the gap, by being nearer to
// the gap's length than to an ordinary interval's, and not a pause. It's compared with both of its
// neighbors, so that an engine that suddenly slows down or speeds up doesn't pass for one.
pub fn Wheel.is_gap(self, before: Tick, middle: Tick, after: Tick) -> Bool {
  ordinary = max(before, after)
  gap = (@missing + 1) * ordinary
  2 * middle > ordinary + gap and not @is_pause(middle, ordinary)
}
