// The processor's units of time and angle.

// A tick is a microsecond, and the clock starts at 0.
pub const ticks_per_minute = 60_000_000

// This is over 31 years. It leaves room in an Int for a tick times an angle of one revolution.
pub const max_tick = 1_000_000_000_000_000

pub type Tick = Int where 0 <= it <= max_tick

// Angles are in tenths of a degree, from the first tooth after the gap. One that isn't a Bearing
// goes on growing from one revolution to the next, so a later angle is always a larger number.
pub const full_turn = 3600

// A revolution takes at least two ticks, so no run comes near this angle.
pub type Angle = Int where 0 <= it < max_tick * full_turn

pub type Revolution = Int where 0 <= it < max_tick

// An angle within one revolution.
pub type Bearing = Int where 0 <= it < full_turn

// The four-stroke cycle takes two revolutions.
pub const full_cycle = 2 * full_turn

// An angle within one cycle.
pub type CycleAngle = u16 where it < full_cycle

// No run comes to this tick, and no match or instruction can be put off so far.
pub const out_of_reach = 2 * max_tick

// When something will happen, if the run goes on for that long.
pub type DueTick = Int where 0 <= it <= out_of_reach
