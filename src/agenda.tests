test "matches come out by tick, and then by channel" (steps: List<(u8, u8, ChannelNumber)>) {
  var agenda = Agenda(), keys = List<Key>()
  for (choice, tick, channel) in steps {
    key = key_of(tick, channel)
    expect (tick_of(key), channel_of(key)) == (Int(tick), channel)
    if choice % 4 == 0 and not keys.is_empty() {
      agenda.remove_first()
      keys.remove(0)
    } else if choice % 4 == 1 and not keys.is_empty() {
      keys[0] = key_of(tick_of(keys[0]) + 1 + tick, channel_of(keys[0]))
      agenda.replace_first(keys[0])
    } else if not keys.any(other => channel_of(other) == channel) {
      agenda.add(key)
      keys.push(key)
    }

    keys.sort()
    expect agenda.keys[..] == keys + List<Key>.filled(max_channels - keys.size, no_match)
  }
}

test "there's room for a match of every channel, even one that's out of reach" {
  var agenda = Agenda()
  tick = each(0, out_of_reach)
  for channel in reverse 0..max_channels { agenda.add(key_of(tick, channel)) }
  expect agenda.keys[..] == List.filled_by(max_channels, channel => key_of(tick, channel))
}
