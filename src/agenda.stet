// The ticks on which the armed matches will fire, in order. They fit in a few vector registers, so
// adding one takes no branches: each slot keeps its key, or takes its neighbor's or the new one.
import ./program { ChannelNumber, max_channels }
import ./units { DueTick, out_of_reach }

// A tick and a channel in one number, so that of matches on the same tick, the lowest-numbered
// channel's comes first.
pub type Key = Int where 0 <= it <= no_match

pub const no_match = (out_of_reach + 1) * max_channels - 1

pub inline fn key_of(tick: DueTick, channel: ChannelNumber) -> Key {
  claim tick_of(result) == tick and channel_of(result) == channel

  tick * max_channels + channel
}

pub inline fn tick_of(key: Key) -> DueTick { key >> 4 }
pub inline fn channel_of(key: Key) -> ChannelNumber { key & 15 }

pub type Keys = [Key; max_channels]

pub type Agenda {
  keys: Keys,

  // Each channel's key, or `no_match`. As an array of ProofOnly keys, this would be indexed by the
  // code, and that keeps an agenda out of the registers.
  pub readonly by_channel: ProofOnly<Keys>,
}
  // The keys are in order, and no match is there twice.
  claim every slot in 0..max_channels {
    every earlier in 0..slot { @keys[earlier] < @keys[slot] or @keys[slot] == no_match }
  }

  // They're just the matches that the channels have.
  claim every key in @keys { key == no_match or @by_channel[channel_of(key)] == key }
  claim every channel, key in @by_channel {
    key == no_match or (channel_of(key) == channel and @keys.has(key))
  }

pub fn Agenda.new() -> Agenda {
  claim every key in result.by_channel { key == no_match }

  Agenda { keys: [no_match; max_channels], by_channel: proof_only([no_match; max_channels]) }
}

// No match is due before this one, so the ticks up to it can be jumped over.
pub inline fn Agenda.first(self) -> Key {
  claim result == no_match or @by_channel[channel_of(result)] == result
  claim every key in @by_channel { result <= key }

  @keys[0]
}

pub inline fn Agenda.second(self) -> Key {
  claim @first() <= result
  claim every channel, key in @by_channel { channel == channel_of(@first()) or result <= key }

  @keys[1]
}

pub inline fn Agenda.third(self) -> Key { @keys[2] }

pub inline fn Agenda.add(edit self, key: Key) {
  proved require @by_channel[channel_of(key)] == no_match

  // No match is lost or doubled.
  claim @by_channel == with_key(old @by_channel, channel_of(key), key)
  claim is_inserted(key, old @keys[..max_channels - 1], @keys)

  // There's room, since a channel has only one match.
  proof has_room(self, channel_of(key))
  var before: Keys = [0; max_channels]
  for slot in 0..max_channels {
    before[slot] = if slot > 0 { @keys[slot - 1] } else { 0 }
  }

  for slot in 0..max_channels { @keys[slot] = max(before[slot], min(@keys[slot], key)) }
  @by_channel = proof_only(with_key(@by_channel, channel_of(key), key))
}

pub inline fn Agenda.remove_first(edit self) {
  proved require @first() != no_match

  claim @by_channel == with_key(old @by_channel, channel_of((old self).first()), no_match)
  claim is_inserted(no_match, old @keys[1..], @keys)

  spec channel = channel_of(@first())
  @keys = @after_first()
  @by_channel = proof_only(with_key(@by_channel, channel, no_match))
}

// Puts the first match's channel down for a later one.
pub inline fn Agenda.replace_first(edit self, key: Key) {
  proved require @first() < key and channel_of(key) == channel_of(@first())

  claim @by_channel == with_key(old @by_channel, channel_of(key), key)
  claim is_inserted(key, old @keys[1..], @keys)
  claim @first() == min(key, (old self).second())
  claim @second() == max((old self).second(), min(key, (old self).third()))

  after = @after_first()
  for slot in 0..max_channels { @keys[slot] = min(after[slot], max(@keys[slot], key)) }
  @by_channel = proof_only(with_key(@by_channel, channel_of(key), key))
}

inline fn Agenda.after_first(self) -> Keys {
  var after: Keys = [0; max_channels]
  for slot in 0..max_channels {
    after[slot] = if slot + 1 < max_channels { @keys[slot + 1] } else { no_match }
  }

  after
}

// Whether `keys` is `others` with `key` put in somewhere.
spec fn is_inserted(key: Int, others: [Key], keys: [Key]) -> Bool {
  others.size == max_channels - 1 and keys.size == max_channels and any place in 0..max_channels {
    keys[place] == key and every slot in 0..max_channels - 1 {
      others[slot] == keys[if slot < place { slot } else { slot + 1 }]
    }
  }
}

pub spec fn with_key(keys: Keys, channel: ChannelNumber, key: Key) -> Keys {
  var changed = keys
  changed[channel] = key
  changed
}

// If every slot had a match, then every channel would.
proof fn has_room(agenda: Agenda, channel: ChannelNumber) {
  require agenda.by_channel[channel] == no_match

  claim agenda.keys[max_channels - 1] == no_match

  if agenda.keys[max_channels - 1] != no_match {
    // The slots would have 16 different channels, none of which is this one.
    prove every key in agenda.keys { key != no_match and channel_of(key) != channel }
    channels = agenda.keys.map(key => Int(channel_of(key)))
    pigeonhole_in_range(channels, number => number, 0, max_channels)
    prove channels.has(channel)
  }
}
