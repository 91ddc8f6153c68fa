# Notes

## Open questions about the spec
None.

## Rules that must always hold
1. The estimated angle never runs backward.
2. The estimated angle never reaches a tooth that hasn't arrived.
3. An armed match fires exactly once, on the first tick at which its angle or time has been reached,
   even when sudden acceleration jumps over its angle.
4. No channel is given the unit while one of higher priority is waiting.
5. Equals take turns: no channel is served twice while another of its priority is kept waiting.
6. Jumping over idle ticks changes nothing that's printed. Nor does the number of teeth that are
   read at a time, or the timing of the cores.
7. A pause of more than four times the gap's length is never taken for the gap.
8. No match is armed for an angle that's a revolution or more behind the estimate, and every skipped
   revolution is reported.
9. A cycle match that's armed while the phase is known is armed for the right revolution of the
   cycle.
10. A cam pulse never moves the estimated angle.
11. An armed match keeps its target and fires exactly once, whatever happens to the phase.
12. After a correction, teeth are counted from the gap that was seen.
13. A correction never loses the phase.
14. Without `--resync`, the count is never corrected, and the gap is looked for only on the tooth
    that the count takes for the second after it.
15. No sample arms a spark for more than 180 degrees after its charge. Only rule 8 outranks this,
    for a coil that's kept waiting a whole revolution, as a chore can make it at over 30,000 rpm.
16. A channel's first match is never armed for an angle that the estimate has already reached.
17. A stalled engine reads 0 rpm.
18. After `--resync` takes a spurious tooth off the count, the estimate waits where it had come to,
    until the climb from the corrected tooth passes it or the next tooth arrives.

## Other rules
- A pin's pulse by time that ends past the channel's next angle puts that match off for a revolution
  or a cycle, with no warning. That includes one that ends there only because it was served late.
- Every listed tooth is counted. After a dropped or a spurious one, the angle is off by the teeth
  that were miscounted, until the gap has been missed twice running and is found again. With
  `--resync`, a count that's out by one is corrected at the next gap that's seen.
- A count that's one too high meets the usual check first, so `gap missed` comes a tooth before its
  correction. If that's the second miss running, the gap and the phase are lost, and the next tooth
  finds the gap with no correction.
- A stall is timed by the last interval, whatever that was. So one takes longer to show just after
  the gap, and a spurious tooth close behind a real one can make the rpm read 0 until the next.
- Until a count is corrected, the rpm and the cam's pulses go by the wrong count. So a spurious
  tooth still gives a false rpm, and a pulse that the count puts in a second revolution loses the
  phase.
- A busy channel of high priority may starve a lower one. The end of the run lists the channels that
  were still waiting.
- The angles of `10` and `11` repeat every 360 degrees, whatever the phase. Those of `14` and `15`
  repeat every 720 if the phase is known on the tick that arms them, and else every 360.
- A cam pulse finds an unknown phase, unless the angle is held. Only a pulse in a second revolution
  or a lost gap loses it, so it outlasts any number of missed pulses, each of which is reported.
- A pin's line names the angle as it was armed, with or without `of 720`, even if the phase has been
  found or lost since.
- A cam pulse's line is a tick, spaces or tabs, and `cam` in lower case. It may have a comment.
- A bad line is shown both forms, a tooth's and a pulse's, if anything but `cam` follows its first
  word, or if that word has `cam` in it, in either case. Otherwise a bad number is blamed as a tick.
- A pin action that leaves the level as it was prints no line, but the service after it does.
- Every pin keeps its level through a stall or a lost gap, unless a match on time changes it.
- Of equals that have never been served, the lowest-numbered channel goes first.
- Revolution 0 is the one in which the gap is first found. Revolutions that pass while the angle is
  held aren't counted.
- A wheel has at most 3,600 slots and at least two teeth. A tooth's angle is rounded down to a tenth
  of a degree.
- A program is checked whole before it runs. Teeth and cam pulses are read as they're needed, so a
  bad line ends a trace partway, with no `end` line, and lines after the first of either that's past
  `--until` aren't read.
- A comment with more text after a CR is refused, since that text may be meant as the next line.
- The trace is printed up to the last tooth or cam pulse that has arrived, with that one's own
  lines, without waiting for the next.
- If the trace can't be written and there's also a bad tooth, the failure to write is reported.
- With no teeth, no cam pulses and no `--until`, only tick 0 runs.
