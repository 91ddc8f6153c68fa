// Writes events as lines of text. A long drive has millions, so they go straight into one buffer.
import ./crank { Finding }
import ./event { Event }
import ./units { full_turn }

pub const heading = "        tick      rev  angle  event\n"

pub fn write(edit out: List<u8>, event: Event) {
  write_padded(edit out, event.tick, 12)
  if event.angle is some(angle) {
    out.push(' ')
    write_padded(edit out, angle / full_turn, 8)
    write_degrees(edit out, angle, 5)
    out.extend("  ")
  } else {
    out.extend("        -      -  ")
  }

  match event.kind {
    :pin(channel, is_high, cause) => {
      write_channel(edit out, channel)
      out.extend(if is_high { " pin high" } else { " pin low" })
      match cause {
        some(:angle(angle)) => {
          out.extend(", armed for ")
          write_degrees(edit out, angle, 0)
        }
        some(:tick(tick)) => {
          out.extend(", armed for tick ")
          out.extend_number(tick, 10)
        }
        none => {}
      }
    }
    :served(channel, delay) => {
      write_channel(edit out, channel)
      out.extend(" served, delay ")
      out.extend_number(delay, 10)
    }
    :still_waiting(channel, delay) => {
      write_channel(edit out, channel)
      out.extend(" still waiting, delay ")
      out.extend_number(delay, 10)
    }
    :gap(finding) => out.extend(describe(finding))
    :end => out.extend("end")
  }

  out.push('\n')
}

table describe(finding: Finding) -> Str {
  :found  => "gap found"
  :missed => "gap missed, still counting teeth"
  :lost   => "gap lost, angle held"
}

fn write_channel(edit out: List<u8>, channel: Int) {
  out.extend("ch")
  out.extend_number(channel, 10)
}

// Writes an angle within its revolution, with the whole degrees padded to `width`.
fn write_degrees(edit out: List<u8>, angle: Int, width: Size) {
  write_padded(edit out, angle % full_turn / 10, width)
  out.push('.')
  out.push('0' + u8(angle % 10))
}

// Right-aligns a number in a column, which grows if it has to.
fn write_padded(edit out: List<u8>, number: Int, width: Size) {
  var limit = 10
  for _ in 1..width {
    if number < limit { out.push(' ') }
    limit *= 10
  }

  out.extend_number(number, 10)
}
