# Notes

## Open questions about the spec
None.

## Rules that must always hold
1. The estimated angle never runs backward, and never reaches a tooth that hasn't arrived. A cam
   pulse never moves it.
2. A pause of more than four times the gap's length is never taken for the gap.
3. Only `--resync` corrects the count of teeth. Without it, the gap is looked for only on the tooth
   that the count takes for the second after it. After a correction, teeth are counted from the gap
   that was seen, and the phase is kept. If a spurious tooth had taken the estimate further, it
   waits there until the climb from the corrected tooth passes it or the next tooth arrives.
4. A stalled engine reads 0 rpm.
5. An armed match keeps its target and fires exactly once, on the first tick at which its angle or
   time has been reached. That holds even when sudden acceleration jumps over its angle, and
   whatever happens to the phase.
6. No match is armed for an angle that's a revolution or more behind the estimate, and every skipped
   revolution is reported. A channel's first match is never armed for an angle that the estimate has
   already reached.
7. A cycle match that's armed while the phase is known is armed for the right revolution of the
   cycle.
8. No channel is given the unit while one of higher priority is waiting. Equals take turns: no
   channel is served twice while another of its priority is kept waiting.
9. Jumping over idle ticks changes nothing that's printed. Nor does the number of teeth that are
   read at a time, or the timing of the cores.
10. No sample arms a spark for more than 180 degrees after its charge. Only rule 6 outranks this,
    for a coil that's kept waiting a whole revolution, as a chore can make it at over 30,000 rpm.

## Other rules
- A count that's one too high meets the usual check first, so `gap missed` comes a tooth before its
  correction. If that's the second miss running, the gap and the phase are lost, and the next tooth
  finds the gap with no correction.
- A stall takes longer to show just after the gap, whose interval then times it. A spurious tooth
  close behind a real one can make the rpm read 0 until the next.
- Until a count is corrected, the rpm and the cam's pulses go by the wrong count. So a spurious
  tooth still gives a false rpm, and a pulse that the count puts in a second revolution loses the
  phase.
- A cam pulse's line is a tick, spaces or tabs, and `cam` in lower case. It may have a comment.
- A bad line is shown both forms, a tooth's and a pulse's, if anything but `cam` follows its first
  word, or if that word has `cam` in it, in either case. Otherwise a bad number is blamed as a tick.
- A pin action that leaves the level as it was prints no line, but the service after it does.
- Of equals that have never been served, the lowest-numbered channel goes first.
- Revolution 0 is the one in which the gap is first found. Revolutions that pass while the angle is
  held aren't counted.
- A wheel has at most 3,600 slots and at least two teeth. A tooth's angle is rounded down to a tenth
  of a degree.
- A program is checked whole before it runs. Teeth and cam pulses are read as they're needed, so a
  bad line ends a trace partway, with no `end` line, and lines after the first of either that's past
  `--until` aren't read.
- A comment with more text after a CR is refused, since that text may be meant as the next line.
- The trace is printed up to the last tooth or cam pulse that has arrived, with that one's own
  lines, without waiting for the next.
- If the trace can't be written and there's also a bad line, the failure to write is reported.
- With no teeth, no cam pulses and no `--until`, only tick 0 runs.
