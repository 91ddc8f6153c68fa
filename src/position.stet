// An angle in two parts, which is the form that arming a match and finding its tooth both need.
import ./units { Angle, Bearing, Revolution, full_turn }

pub data Position { revolution: Revolution, bearing: Bearing }

pub inline fn Position.of(angle: Angle) -> Position {
  Position { revolution: angle / full_turn, bearing: angle % full_turn }
}

pub inline fn Position.angle(self) -> Angle { @revolution * full_turn + @bearing }

// Returns the first position past this one that has the bearing.
pub inline fn Position.next_pass(self, bearing: Bearing) -> Position {
  claim @angle() < result.angle() <= @angle() + full_turn and result.bearing == bearing

  Position { revolution: @revolution + Int(bearing <= @bearing), bearing }
}
