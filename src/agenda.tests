test "matches come out by tick, and then by channel" (steps: List<(u8, u8, ChannelNumber)>) {
  var agenda = Agenda(), keys = List<Key>()
  for (choice, tick, channel) in steps {
    key = key_of(tick, channel)
    expect (tick_of(key), channel_of(key)) == (Int(tick), channel)
    if choice % 4 == 0 and not keys.is_empty() {
      agenda.remove_first()
      keys.remove(0)
    } else if choice % 4 == 1 and not keys.is_empty() and key >= keys[0] {
      agenda.replace_first(key)
      keys[0] = key
    } else if keys.size < max_channels {
      agenda.add(key)
      keys.push(key)
    }

    keys.sort()
    expect agenda.keys[..] == keys + List<Key>.filled(max_channels - keys.size, no_match)
  }
}
