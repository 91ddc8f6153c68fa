// A trace in plain terms, with one event for each line.
import ./cam { Sign }
import ./entry { Entry, no_angle }
import ./motion { Finding }
import ./units { Tick }

// There's no angle while it's held.
pub data Event { tick: Tick, angle: Int?, kind: Kind }

pub type Target = angle(Int) | cycle_angle(target: Int, in_cycle: Int) | tick(Int)

pub type Kind =
  | pin(channel: Int, is_high: Bool, cause: Target?)  // There's no cause if an instruction set it.
  | served(channel: Int, delay: Int)
  | fell_behind(channel: Int, skipped: Int)
  | gap(Finding)
  | cam(Sign)
  | still_waiting(channel: Int, delay: Int)
  | end

pub fn of(entries: [Entry]) -> List<Event> {
  var events = List<Event>()
  for entry in entries {
    angle = if entry.angle == no_angle { none } else { entry.angle }
    events.push(Event { tick: entry.tick, angle, kind: kind_of(entry) })
    if entry.kind is :pin_at_angle | :pin_at_tick and entry.is_served_now {
      events.push(Event { tick: entry.tick, angle, kind: :served(entry.channel, 0) })
    }
  }

  events
}

fn kind_of(entry: Entry) -> Kind {
  match entry.kind {
    :pin_at_angle => match entry.cycle_angle {
      none => :pin(entry.channel, entry.is_high, :angle(entry.number))
      some(angle) => :pin(entry.channel, entry.is_high, :cycle_angle(entry.number, angle))
    }
    :pin_at_tick => :pin(entry.channel, entry.is_high, :tick(entry.number))
    :pin_by_instruction => :pin(entry.channel, entry.is_high, none)
    :served => :served(entry.channel, entry.number)
    :still_waiting => :still_waiting(entry.channel, entry.number)
    :fell_behind => :fell_behind(entry.channel, entry.number)
    :gap_found => :gap(:found)
    :gap_missed => :gap(:missed)
    :gap_lost => :gap(:lost)
    :gap_corrected => :gap(:corrected)
    :cam_pulse => :cam(:pulse)
    :cam_found => :cam(:found)
    :cam_missed => :cam(:missed)
    :cam_lost => :cam(:lost)
    :end => :end
  }
}

// Returns the event's line of the trace, the slow way.
pub fn line(event: Event) -> Text {
  (revolution, bearing) = match event.angle {
    some(angle) => ("{angle / 3600}", degrees(angle))
    none => ("-", "-")
  }

  tick = "{event.tick}".pad_start(12)
  "{tick} {revolution.pad_start(8)}{bearing.pad_start(7)}  {describe(event.kind)}\n"
}

fn degrees(angle: Int) -> Text { "{angle % 3600 / 10}.{angle % 10}" }

fn describe(kind: Kind) -> Text {
  match kind {
    :pin(channel, is_high, cause) => {
      change = "ch{channel} pin {if is_high { "high" } else { "low" }}"
      match cause {
        some(:angle(angle)) => "{change}, armed for {degrees(angle)}"
        some(:cycle_angle(_, angle)) => "{change}, armed for {angle / 10}.{angle % 10} of 720"
        some(:tick(tick)) => "{change}, armed for tick {tick}"
        none => change
      }
    }
    :served(channel, delay) => "ch{channel} served, delay {delay}"
    :still_waiting(channel, delay) => "ch{channel} still waiting, delay {delay}"
    :fell_behind(channel, skipped) => "ch{channel} fell behind, revolutions skipped {skipped}"
    :gap(:found) => "gap found"
    :gap(:missed) => "gap missed, still counting teeth"
    :gap(:lost) => "gap lost, angle held"
    :gap(:corrected) => "gap found, count corrected"
    :cam(:missed) => "cam missed, still counting revolutions"
    :cam(sign) => "cam {sign.name}"
    :end => "end"
  }
}
