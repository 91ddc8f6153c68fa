# Reviews

## 2027-01-07, after `--resync`

**No bug found.**

### What was tried
- The built command against a new tick-by-tick model of README.md and NOTES.md, on 16,500 random
  programs and drives, with 69,000 corrections among them. Every trace was the same. They covered
  wheels from 3-1 to 3600-3590, 1 to 16 channels, dropped and spurious teeth, pauses, stray pulses,
  ticks up to 10^15, and input from a file or in scraps through a pipe.
- With `--resync`, one dropped or spurious tooth at every place on nine wheels. The three samples
  with a spurious tooth at every place.
- Files that were cut short, doubled, swapped or linked, the trace piped back in, odd line endings,
  huge numbers, bad options, a full disk, closed streams and a pipe that stalls.
- Two hours of six cylinders with a cam and `--resync`, five million pulses with no teeth, a 300 MB
  line and `--until` at 10^15. None took over a second.
- README.md's sample traces, which are what the command prints.

### For the owner to decide
Each of these follows the rules as they're written, but could mislead a trainee. They run
examples/four_cylinders.hex with `--resync` unless they say otherwise, on this steady 36-1 drive.
Its tooth n of revolution r is on tick 6000 + 36000r + 1000n, and its cam pulse is at 95 degrees.

    awk 'BEGIN { for (t = 0; t <= 300000; t += 500) {
      if (t % 1000 == 0 && t % 36000 != 5000) print t
      if (t % 72000 == 15500) print t, "cam" } }' > tmp/steady

1. **On a wheel with a broken tooth, `--resync` can keep the wrong gap for good.** Filter the drive
   by `awk '$1 > 10000 && $1 % 36000 != 24000'`. The broken tooth is found first and taken for the
   gap, and each revolution then says `gap found, count corrected`. Cylinder 1's spark, armed for
   346.7, comes at a real 200 degrees. In 100 revolutions nothing was missed or lost, while without
   the option the gap was lost 39 times. Should corrections in every revolution get a warning?
2. **One spurious tooth can make a sample charge a coil for a whole revolution.** Add a tooth at
   184020. Channel 3 charges from 210670 to 246170, and sparks 118 degrees before its top, in the
   compression stroke. The sample's comment says that the spark is "always just after the start".
   It also happens without `--resync`. six_cylinders.hex does the like with a tooth at 156020, and
   engine.hex with one at 182900. NOTES.md names the false rpm, but not this. Should the samples
   limit the rpm that they use?
3. **A spurious tooth in the middle half of the gap isn't corrected.** Add one anywhere from 112500
   to 113500. It hides that gap, so the next is the second miss. The gap and the phase are lost at
   150000, a tooth before the correction was due, just as they are without the option. The count was
   out by only one. Should a second miss wait for the look that follows it?
4. **A cam pulse near 0 degrees makes one dropped tooth cost the phase.** Move the pulses to 5
   degrees (6500 in place of 15500), and drop tooth 132000. It says `cam lost` at 150500, just
   before the correction at 151000. Drop 60000 instead, and it finds the wrong phase at 78500, and
   keeps that until 150500.
5. **A hesitation beside the gap does more harm with `--resync` than without.** Add 3000 to every
   tick from 76000. The next two sparks are 10 degrees early, and are on time without the option.
   The ticket accepts this limit.
6. **After a spurious tooth, the angle doesn't go on from the corrected tooth,** as the ticket says
   that it should. Add a tooth at 60500, and the correction shows 15.0, not 10.0. That keeps
   SPEC.md's rule that it never runs backward. It's the open question in NOTES.md.
7. **The older limits are as README.md and NOTES.md give them:**
   - With `50500 cam` as the only pulse, sparks go to the exhaust stroke for good. Only
     `cam missed` hints at it.
   - With no teeth after 74000, coil 1 is still charging at `--until 60000000`.
   - `C0000000 10010384 12009C40 30000000` has a pulse that outlasts a revolution. It fires on every
     other one, and no skip is reported.
   - Start the drive after tick 10000, and add 1000 to every tick from 24000. The hesitation is
     taken for the gap, and sparks are at wrong angles for two revolutions.

### What's called proved
Two sentences of README.md said more than their claims, and the next commit corrects them. Each slip
below was made in a scratch copy, and the claims of the file or function that it's in still proved.
- "Corrects the count just when it shows the gap": `last_checked_tooth` can leave out the tooth
  after the usual check, so that a spurious tooth is never corrected.
- "So a correction keeps" the phase: `Machine.follow` can lose the phase at every correction in a
  batch that has a pulse. A batch is up to 3,072 teeth, so with a working cam that's nearly all of
  them.

## 2027-01-07, a second look

**No bug found.** This review didn't go through what README.md calls proved.

### What was tried
- Long runs against another new model of README.md and NOTES.md, which runs one instruction at a
  time: 2,500 random programs and drives, and 32 million lines, all the same. The drives had 3,071
  to 20,000 arrivals, so most cross batches. The programs had up to 16 channels of 256 instructions,
  with sums that wrap and turns that run out, in hex or raw. Ticks crossed 10^8, 10^12 and 10^14,
  with leading zeros, CR LF and comments, on one core and on four.
- The three samples against the engine's real angle, on 4,000 drives on six wheels: uneven cranking,
  hard revving, steady running, and nearly stalling. Then with a dropped tooth at every place at six
  speeds, and with a hesitation or a five-second stop at every place.
- A run past revolution 100,000,000, where the column grows. The wrong `--wheel` for a drive.
- Teeth typed at a terminal, non-blocking pipes, a reader that waits 70 seconds, stopping and
  continuing the process, odd file names, UTF-16, and odd spellings of the options.
- README.md's times and memory for twelve hours, two hours, one core and a noisy cam, which hold.
  Ten million teeth a tick apart, under programs that keep the unit busy, took under half a second.

### For the owner to decide
These follow the written rules too. `tmp/steady` is the drive of the review above, whose seven
points are still open.

1. **A match whose angle follows the rpm fires twice in a revolution while the engine slows.** Run
   `C0000000 21000000 24000014 2300FFFF 11020000 30000000`, which toggles at -rpm/20, on
   examples/drive.awk with `seconds=2`. It fires twice in 36 of the 80 revolutions, as at 352.9 and
   353.8 in revolution 75, since the new angle's next pass is just after the last one. The samples
   escape this by having two matches in each loop. Should README.md warn of it?
2. **Waiting for the phase gives a first pulse at a wrong angle.** Run
   `C0000000 25000000 31000001 1401012C 12000BB8 30020000` on tmp/steady. It loops until the phase
   is known, and then arms 30.0 of 720. That fires at once, at 95.0, since a first match is measured
   from the gap however long ago that was. Should it be measured from where it's armed?
3. **six_cylinders.hex can charge a coil for a revolution with no spurious tooth,** which is the only
   cause that README.md names.
   - One dropped tooth does it without `--resync`, at every place, at each speed tried from 2,500
     rpm up. Halve tmp/steady's ticks, and drop 48000. Channel 1 charges from 75500 to 94085, while
     the gap is lost, where 2,445 ticks is usual. Should a lost gap end a charge?
   - So does a hesitation at high speed, with no line about the gap. Divide tmp/steady's ticks by 3,
     rounding down, and add 3000 to those from 27000. Channel 1 sparks at 30000, and charges again
     from 30333 to 42000. The other two samples can give a second spark after such a hesitation.
4. **The rpm never falls in a stall, so it can't tell a program of one.** Run
   `C0000000 1203C350 21000000 31050064 02010000 30000000 02000000 30000000`, a fuel pump that's
   switched off below 100 rpm, with no teeth after 74000. It's still on at `--until 60000000`.
5. **A wrong `--wheel` gets no plain warning.** tmp/steady with `--wheel 60-2` never finds the gap,
   and exits with 0. With `--wheel 35-1 --resync`, it's missed and corrected in every revolution,
   and never lost.
