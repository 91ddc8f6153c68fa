// The tick on which each channel's match will fire. It's a tournament tree, so that finding the
// first is free and changing one takes four steps, with no branches.
import ./program { ChannelNumber, max_channels }
import ./units { DueTick, out_of_reach }

// A tick and a channel in one number, so that of matches on the same tick, the lowest-numbered
// channel's comes first.
pub type Key = Int where 0 <= it < (out_of_reach + 1) * max_channels

pub inline fn key_of(tick: DueTick, channel: ChannelNumber) -> Key { tick * max_channels + channel }
pub inline fn tick_of(key: Key) -> DueTick { key >> 4 }
pub inline fn channel_of(key: Key) -> ChannelNumber { key & 15 }

// Node 1 is the root, and node n has the lesser of nodes 2n and 2n + 1. The leaves are the
// channels.
pub type Agenda { nodes: [Key; 2 * max_channels] }

pub fn Agenda.new() -> Agenda {
  var agenda = Agenda { nodes: [0; 2 * max_channels] }
  for channel in 0..max_channels { agenda.set(channel, out_of_reach) }
  agenda
}

pub inline fn Agenda.first(self) -> Key { @nodes[1] }

pub inline fn Agenda.first_apart_from(self, channel: ChannelNumber) -> Key {
  leaf = max_channels + channel
  min(
    min(@nodes[leaf ^ 1], @nodes[(leaf >> 1) ^ 1]),
    min(@nodes[(leaf >> 2) ^ 1], @nodes[(leaf >> 3) ^ 1]),
  )
}

pub inline fn Agenda.set(edit self, channel: ChannelNumber, tick: DueTick) {
  leaf = max_channels + channel
  of_one = key_of(tick, channel)
  of_two = min(of_one, @nodes[leaf ^ 1])
  of_four = min(of_two, @nodes[(leaf >> 1) ^ 1])
  of_eight = min(of_four, @nodes[(leaf >> 2) ^ 1])
  of_all = min(of_eight, @nodes[(leaf >> 3) ^ 1])
  @nodes[leaf] = of_one
  @nodes[leaf >> 1] = of_two
  @nodes[leaf >> 2] = of_four
  @nodes[leaf >> 3] = of_eight
  @nodes[1] = of_all
}
