test "the first match is the earliest, and then the lowest-numbered" (
  changes: List<(ChannelNumber, u8?)>,
) {
  var agenda = Agenda()
  var keys = List.filled_by(max_channels, channel => key_of(out_of_reach, channel))
  for (channel, tick) in changes {
    due = if tick is some(small) { Int(small % 8) } else { out_of_reach }
    agenda.set(channel, due)
    keys[channel] = key_of(due, channel)
    expect (tick_of(keys[channel]), channel_of(keys[channel])) == (due, channel)
    expect agenda.first() == keys.min()
    expect agenda.first_apart_from(channel) == keys.filter(key => key != keys[channel]).min()
  }
}
