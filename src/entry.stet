// What the machine reports as it runs. A long drive has millions of entries, so each is small and
// flat, and a pin's change shares one with the service that nearly always follows at once.
import ./units { CycleAngle, Tick }

// Stands for the angle while it's held.
pub const no_angle = -1

pub data Entry {
  tick: Tick,
  angle: Int,
  kind: Kind,
  channel: u8 = 0,
  number: Int = 0,              // This is a match's target, a delay, or the revolutions skipped.
  is_high: Bool = false,        // This is the pin's new level.
  is_served_now: Bool = false,  // The channel whose match fired is served, with no delay.

  // A `pin_at_angle` has this if a cycle match caused it.
  cycle_angle: CycleAngle? = none,
}

pub type Kind =
  | pin_at_angle
  | pin_at_tick
  | pin_by_instruction
  | served
  | still_waiting
  | fell_behind
  | gap_found
  | gap_missed
  | gap_lost
  | gap_corrected
  | cam_pulse
  | cam_found
  | cam_missed
  | cam_lost
  | end
