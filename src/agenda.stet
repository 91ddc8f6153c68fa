// The ticks on which the armed matches will fire, in order. They fit in a few vector registers, so
// adding one takes no branches: each slot keeps its key, or takes its neighbor's or the new one.
import ./program { ChannelNumber, max_channels }
import ./units { DueTick, out_of_reach }

// A tick and a channel in one number, so that of matches on the same tick, the lowest-numbered
// channel's comes first.
pub type Key = Int where 0 <= it <= no_match

const no_match = (out_of_reach + 1) * max_channels - 1

pub inline fn key_of(tick: DueTick, channel: ChannelNumber) -> Key { tick * max_channels + channel }
pub inline fn tick_of(key: Key) -> DueTick { key >> 4 }
pub inline fn channel_of(key: Key) -> ChannelNumber { key & 15 }

pub type Agenda { keys: [Key; max_channels] }
  claim every slot in 1..max_channels { @keys[slot - 1] <= @keys[slot] }

pub fn Agenda.new() -> Agenda { Agenda { keys: [no_match; max_channels] } }

// No match is due before this one, so the ticks up to it can be jumped over.
pub inline fn Agenda.first(self) -> Key {
  claim @keys.has(result) and every key in @keys { result <= key }

  @keys[0]
}

pub inline fn Agenda.second(self) -> Key { @keys[1] }
pub inline fn Agenda.third(self) -> Key { @keys[2] }

// There's room, since a channel has only one match.
pub inline fn Agenda.add(edit self, key: Key) {
  // No match is lost or doubled.
  claim if old @keys[max_channels - 1] == no_match {
    is_inserted(key, old @keys[..max_channels - 1], @keys)
  }

  var before: [Key; max_channels] = [0; max_channels]
  for slot in 0..max_channels {
    before[slot] = if slot > 0 { @keys[slot - 1] } else { 0 }
  }

  for slot in 0..max_channels { @keys[slot] = max(before[slot], min(@keys[slot], key)) }
}

pub inline fn Agenda.remove_first(edit self) {
  claim is_inserted(no_match, old @keys[1..], @keys)

  @keys = @after_first()
}

// The key can't be less than the one that it replaces.
pub inline fn Agenda.replace_first(edit self, key: Key) {
  claim if key >= old @keys[0] { is_inserted(key, old @keys[1..], @keys) }

  after = @after_first()
  for slot in 0..max_channels { @keys[slot] = min(after[slot], max(@keys[slot], key)) }
}

inline fn Agenda.after_first(self) -> [Key; max_channels] {
  var after: [Key; max_channels] = [0; max_channels]
  for slot in 0..max_channels {
    after[slot] = if slot + 1 < max_channels { @keys[slot + 1] } else { no_match }
  }

  after
}

// Whether `keys` is `others` with `key` put in somewhere.
spec fn is_inserted(key: Int, others: [Key], keys: [Key]) -> Bool {
  others.size == max_channels - 1 and keys.size == max_channels and any place in 0..max_channels {
    keys[place] == key and every slot in 0..max_channels - 1 {
      others[slot] == keys[if slot < place { slot } else { slot + 1 }]
    }
  }
}
