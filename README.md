# sparks

sparks shows trainee mechanics how an engine computer times its sparks. It emulates an invented
timing processor, whose instructions wait for crankshaft angles as well as for clock ticks. You give
it a program and a *drive*, which lists the times at which the engine's sensors gave a signal. It
prints a *trace* of what the processor did, and when.

- A toothed wheel turns with the crankshaft, and has one *gap* where teeth are missing. The
  processor finds the gap, counts teeth from there, and keeps an *estimate* of the angle in between.
- A cam sensor gives one *pulse* in every two revolutions, which tells the two apart.
- A program has a *channel* for each pin. A coil charges while its pin is high, and sparks as the
  pin goes low. That should be just before the cylinder's *top*, or top dead center, which is the
  angle at which its piston is highest.
- A channel arms a *match* for an angle or a time, and sleeps until the match fires and switches its
  pin. It then waits to be *served* by the one execution unit that all the channels share.

## Running it

These commands build it, make a drive of one second, and run a one-cylinder engine's program.

    stet build -o tmp/sparks
    awk -v seconds=1 -f examples/drive.awk > tmp/teeth
    tmp/sparks examples/engine.hex tmp/teeth

Among the lines that it prints are these:

            tick      rev  angle  event
           14575        0   10.0  gap found
          200000        2  302.2  ch2 served, delay 0
          201306        2  310.9  ch0 pin high, armed for 310.9
          202002        2  315.5  ch0 served, delay 696

Each line has the tick, which is a microsecond, then the revolution and the angle in degrees, and
then what happened. Channel 0's match starts charging the coil on time, though channel 2 has the
execution unit. Channel 0 then waits 696 ticks for the unit before it can arm the spark. To watch
the spark come earlier as the engine speeds up, look at just the sparks:

    tmp/sparks examples/engine.hex tmp/teeth | grep 'ch0 pin low'

## The command

    sparks PROGRAM [TEETH] [--wheel SLOTS-MISSING] [--until TICK] [--raw] [--resync]

- PROGRAM has the bytes in hex, or in binary with `--raw`.
- TEETH, or else standard input, is the drive. It has one tooth's arrival tick on each line, or a
  cam pulse such as `7400 cam`. Each is later than the last, but a pulse may share the tick of the
  tooth just before it. A tick is a microsecond, from 0 to 10^15. In both text files, lines end with
  LF or CR LF, and `#` begins a comment.
- `--wheel 60-2` is a wheel of 60 slots, whose gap is two missing teeth. The default is 36-1.
- The run ends at the last tooth or pulse, or at `--until`, which can be earlier, or later to show a
  stall.
- `--resync` corrects a count of teeth that's out by one at the gap. It's a bad option on a wheel
  with only two teeth.

It exits with 1 for a mistake in either file, and with 2 for a bad option, an unreadable file or a
trace that can't be written.

## The angle

Angles are in tenths of a degree, and 0 is the first tooth after the gap. Until the gap is found,
the angle is *held*: it stands still, and is shown as `-`. The gap is an interval that, compared
with the one before it and with the one after, is nearer to the gap's length than to an ordinary
one's. So it's found at the second tooth after it.

The gap's expected length is MISSING + 1 times the longer of the two intervals beside it. An
interval of more than four times that is a *pause*, and never the gap, so a pause inside the real
gap counts as a missed gap.

Once the gap is found, the processor counts teeth. Between them, the angle climbs at the speed of
the last interval, and waits a tenth of a degree short of the next tooth. An early tooth makes it
jump ahead. If the gap isn't where the count puts it, that's reported. If that happens twice
running, the angle is held until the gap is found again.

The engine has *stalled* once the time since the last tooth is more than 4 × (MISSING + 1) times the
interval between the last two. That lasts until the next tooth. A stall prints nothing, and changes
no angle, phase or pin, so a program that has a pump to switch off has to read the rpm.

### Correcting the count

The usual check for the gap is on the tooth that the count takes for the second after the gap. With
`--resync`, and while the angle isn't held, the same test is also made one tooth before it and one
tooth after. If the gap isn't seen there, nothing is printed, and it isn't a miss. If it is:
- The tooth that has just arrived is the second after the gap, in the revolution that the count gave
  it. Its first line is `gap found, count corrected`.
- The angle and the rpm go on from that tooth. But the angle never runs backward, so if a spurious
  tooth has already taken it further, it waits there until the climb from that tooth passes it.
- An earlier miss is forgotten, and a known phase is kept.

## The phase

A four-stroke cycle is two revolutions: a first, from 0 to 359.9 degrees, and a second, from 360 to
719.9. The *phase* says which is which, and starts unknown. While it's known, revolutions are firsts
and seconds by turns, counting either way. The trace's columns don't show it.

| When | The trace says | The phase |
|-|-|-|
| A pulse comes while the angle is held | `cam pulse` | stays unknown |
| Else, one comes while the phase is unknown | `cam found` | makes this revolution a first |
| One comes in a first revolution | `cam pulse` | is kept |
| One comes in a second | `cam lost` | is unknown |
| A tooth ends a first revolution that had no pulse | `cam missed, still counting revolutions` | is kept |
| The gap is lost while the phase is known | `cam lost`, after the gap's line | is unknown |

## The processor

There are up to 16 channels. Each has up to 256 instructions, a 32-bit register A that starts at 0
and wraps, a pin that starts low, and a *comparator*, which holds one armed match. A program is a
series of four-byte words, with each number's high byte first.
[examples/engine.hex](examples/engine.hex) is a commented one, and
[examples/six_cylinders.hex](examples/six_cylinders.hex) uses all 16 channels.

| Word | Meaning |
|-|-|
| `C0 pp 0000` | Begins the next channel's code. A larger priority `pp` is served first |
| `00 00 0000` | Halt the channel, as running off the end of its code also does |
| `01 00 nnnn` | Keep the execution unit busy for n ticks, which is at least 1 |
| `02 aa 0000` | Do action `aa` to the pin now: `00` low, `01` high, `02` toggle, `03` nothing |
| `10 aa nnnn` | Arm the comparator to do `aa` at angle n, from 0 to 3599, and sleep until it fires |
| `11 aa 0000` | The same at angle A, modulo 3600, so -50 is 355.0 degrees |
| `12 aa nnnn` | Arm the comparator to do `aa` n ticks after the last match, and sleep until it fires |
| `13 aa 0000` | The same after A ticks. A negative A counts as 0 |
| `14 aa nnnn` | Like `10`, for angle n of the two-revolution cycle, from 0 to 7199 |
| `15 aa 0000` | The same at cycle angle A, modulo 7200 |
| `20 00 ssss` | A = s, which is signed |
| `21 00 0000` | A = the rpm between the last two teeth, or 0 in a stall or while the angle isn't known |
| `22 00 ssss` | A = A + s |
| `23 00 ssss` | A = A * s |
| `24 00 nnnn` | A = A / n, rounded toward 0. n is at least 1 |
| `25 00 0000` | A = 1 if the phase is known, and else 0 |
| `30 tt 0000` | Jump to the channel's instruction `tt`, counting from 0 |
| `31 tt ssss` | Jump to `tt` if A < s |

### Matches

A match is measured from the channel's last one, and an angle means the next time that the
crankshaft comes to it from there.
- If both are by angle, or both by time, it's measured from where the last one was meant to happen.
  So a match that's armed too late fires on the next tick, and matches by time catch up.
- If not, it's measured from where the last one really fired. So a pin that goes high late still
  stays high for as long.
- A channel's first match, if it's by time, is measured from tick 0. If it's by angle, it's measured
  from the estimate, held or not, on the tick that arms it, so it's never late and skips nothing. An
  angle that the estimate is exactly on has passed.

A channel doesn't fire the sparks of revolutions that it has missed. If the estimate, held or not,
is 360 degrees or more past the target on the tick that arms a match by angle, the target moves on
by whole revolutions until it's less than 360 behind. The trace says so on that tick, as in
`ch0 fell behind, revolutions skipped 6`. The match is still late, so it fires on the next tick, and
the next angle is measured from the moved target.

`14` and `15` are matches by angle. The phase on the tick that arms one settles its target, and the
angle on its pin's line, whatever happens to the phase afterward.
- If the phase is known, it's a *cycle match*, for that cycle angle's next pass from the last match.
  Its pin's line ends as in `armed for 670.0 of 720`. A target that's 360 degrees or more behind
  moves on by whole cycles until it isn't, even if that puts it ahead. The skip is still reported in
  revolutions.
- If it's unknown, they act and print as `10` does for the angle modulo 3600.

### Service

On each tick, a tooth arrives if one is due, then any cam pulse, then comparators fire, and then the
one execution unit runs an instruction. Each but `01` takes one tick. A channel waits for the unit
at the start, and after its match fires. That wait is its *service delay*. The waiting channel of
highest priority is served, and among equals, the one whose last turn was longest ago. It keeps the
unit until it sleeps, halts or has run 64 instructions, after which it waits again.

## Examples

### Four cylinders, with and without the cam

[examples/four_cylinders.hex](examples/four_cylinders.hex) has the coils of cylinders 1 to 4 on
channels 0 to 3, and their injectors on channels 4 to 7. `-v cam=1` adds cam pulses to the drive.

    awk -v seconds=1 -v cam=1 -f examples/drive.awk > tmp/teeth_and_cam
    tmp/sparks examples/four_cylinders.hex tmp/teeth_and_cam | grep -E 'cam|ch[0-3] pin low'

Once the matches that were armed before `cam found` have fired, the order is 1-3-4-2:

          149851        1  350.8  ch0 pin low, armed for 350.8
          167336        2   94.9  cam pulse
          179637        2  171.0  ch2 pin low, armed for 171.0
          207271        2  350.8  ch3 pin low, armed for 350.8
          232960        3  170.5  ch1 pin low, armed for 170.5

With no cam, the engine limps home. Cylinders 1 and 4 spark together on every revolution, as do 2
and 3, and each injector opens on every revolution for 2,000 ticks in place of 4,000.

    tmp/sparks examples/four_cylinders.hex tmp/teeth | grep 'ch[0-3] pin low'

          149851        1  350.8  ch0 pin low, armed for 350.8
          149851        1  350.8  ch3 pin low, armed for 350.8
          179557        2  170.5  ch1 pin low, armed for 170.5
          179557        2  170.5  ch2 pin low, armed for 170.5

A sensor that dies while the engine runs is reported on each cycle, but the firing order is kept:

    awk '$2 != "cam" || $1 < 100000' tmp/teeth_and_cam | tmp/sparks examples/four_cylinders.hex

          208623        3    0.0  cam missed, still counting revolutions

### A dropped tooth, with and without --resync

Take one tooth out of revolution 2 of that drive. Three sparks come late, the gap and the phase are
lost, and the spark that was due on tick 279404 doesn't come until the gap has been found again.

    sed 100d tmp/teeth_and_cam > tmp/dropped
    tmp/sparks examples/four_cylinders.hex tmp/dropped | grep -E 'gap|cam|ch[0-3] pin low'

          210096        3    0.0  ch3 pin low, armed for 350.8
          211564        3   10.0  gap missed, still counting teeth
          234337        3  170.5  ch1 pin low, armed for 170.5
          259489        4    0.0  ch0 pin low, armed for 350.2
          260768        -      -  gap lost, angle held
          260768        -      -  cam lost
          270218        -      -  cam pulse
          302868        4   10.0  gap found
          320561        4  169.8  ch2 pin low, armed for 169.8

With `--resync`, the count is put right at the next gap, and only the first of those sparks is late.

    tmp/sparks examples/four_cylinders.hex tmp/dropped --resync | grep -E 'gap|cam|ch[0-3] pin low'

          210096        3   10.0  gap found, count corrected
          210096        3   10.0  ch3 pin low, armed for 350.8
          232960        3  170.5  ch1 pin low, armed for 170.5
          256947        3  350.2  ch0 pin low, armed for 350.2
          270218        4   94.9  cam pulse
          279404        4  169.8  ch2 pin low, armed for 169.8

### Writing a coil's loop

One bad tooth can make the rpm read as anything. So every coil in the samples takes it as 8,000 at
most, times its charge and its spark from one reading, and sleeps until its top after the spark.
After a dropped tooth, an extra one or a hesitation, no top gets a second spark, and each is armed
for at most 45 degrees before it, and at most 180 after its charge.

**A loop with only one match can fire twice in a revolution,** if its angle follows the rpm. This
one toggles its pin at -rpm / 20:

    C0000000 21000000 24000014 2300FFFF 11020000 30000000

As the engine slows, it fires at 352.9, works out 353.8, and fires again, because that angle's next
pass is only 0.9 degrees on. The processor can't know that this wasn't meant. To fire once, also
sleep until an angle that's well away from it, as `10030708` does here until 180 degrees:

    C0000000 10030708 21000000 24000014 2300FFFF 11020000 30000000

## Limits

The processor can be misled about the angle.
- Every tooth in the drive is counted. After a dropped or a spurious one, the angle is off by the
  teeth that were miscounted, until the gap has been missed twice running and is found again.
  `--resync` corrects a count that's out by one, but one that's out by two or more is still missed
  and then lost.
- A hesitation that's shorter than a pause can pass for the gap. On a 36-1 wheel, that's one of more
  than 1.5 and up to 8 ordinary intervals. Sparks are then at wrong angles for two revolutions.
- With `--resync`, a hesitation just before the gap or just after it can pass for it, and set a
  wrong count. On a 36-1 wheel, that's one of more than 3 and up to 16 ordinary intervals. Sparks
  are then a tooth out until the next gap corrects the count again.
- A tooth that's missing in every revolution can be taken for the gap, and `--resync` then keeps to
  it for good.
- An extra tooth inside the gap can lose the gap, even with `--resync`. It hides that gap, so the
  wrong count's miss at the next one is the second.
- A wrong `--wheel` shows only as a gap that's never found, or is missed or corrected again and
  again.

It can be misled about the phase too.
- One pulse is enough to set the phase, so a stray one can set a wrong phase, and cycle matches are
  then armed a revolution out. The next real pulse loses that phase, and the one after finds the
  right one. If the sensor gives no more pulses, the wrong phase lasts until the gap is lost.
- With a cam pulse near 0 degrees, one dropped tooth can lose the phase or set a wrong one, since
  the count then puts the pulse in the revolution before.

It doesn't protect a program from itself.
- Every pin keeps its level through a stall or a lost gap, unless a match by time changes it. So a
  coil that's charging when the gap is lost goes on charging until its angle comes, after the gap
  has been found again. A charge that's armed for a few degrees can then last a revolution or more.
- A match by time that fires past the channel's next angle puts that angle off for a revolution or a
  cycle, with no warning. That includes one that's only so late because its service was.
- A loop with only one match can fire twice in a revolution, as "Writing a coil's loop" shows.
- A busy channel of high priority can starve a lower one. The end of the run lists the channels that
  were still waiting.

A long drive takes no more memory than a short one. But a line of input is held whole, so a line of
400 MB takes 400 MB.

## Speed

The processor jumps over idle ticks, so a twelve-hour shift with examples/engine.hex takes under a
second. Two hours of the six-cylinder engine are 10 million teeth, and 18 million lines or 1 GB of
trace.

    awk -v seconds=7200 -f examples/drive.awk > tmp/teeth
    tmp/sparks examples/six_cylinders.hex tmp/teeth > /dev/null

On four cores that takes about 0.4 s, or 0.5 s into a pipe and up to 1 s to a file. On one core it
takes about 0.8 s. It needs under 5 MB. A cam pulse in each cycle adds up to 15% to the time, and
under 1 MB. A sensor so noisy that it gives one with every tooth makes it about six times as slow,
in under 7 MB.

One core reads the drive, in *batches* of up to 3,072 teeth. Another runs the processor, and two
print (src/pipeline.stet). The processor's core is the busiest. It works out each match's tick as
the match is armed, from the teeth that have been read. It also runs a whole series of instructions
in one step, which is called a *block* (src/machine.stet). None of that changes the trace, which
keeps up with teeth that arrive slowly through a pipe. A `31` ends a block, so the sample's limits
on the rpm account for much of its time.

## What's proved

`stet prove` proves these for every program, wheel and drive, of the code that the command runs.
They're about a run that gets to its end. The next section says what they leave out.

**The angle** (src/crank.stet, src/motion.stet, src/stretch.stet)
- The estimate never falls, between teeth or as one arrives, even if that one corrects the count.
- It stays short of the angle of the next tooth by the processor's count, and each tooth that
  arrives is counted at most once. A correction then moves the count by one.
- The count is corrected only with `--resync`, only by a tooth beside the usual check that shows the
  gap, and never while the angle is held. That tooth becomes the second after the gap, in the
  revolution that it was counted in, and any miss is forgotten.
- A pause is never taken for the gap, while the angle is held, in the usual check or in a
  correction.
- Though the processor looks ahead, the angle that it reports with a pin's change or a service is
  the estimate on that tick, from the teeth that have arrived by then. That includes a stall.
- A cam pulse never moves the estimate.
- The rpm that a block of instructions is given is 0 in a stall, and otherwise the one that was
  worked out for the last tooth that has arrived.

**The phase** (src/cam.stet, src/channel.stet, src/machine.stet)
- A pulse finds, keeps or loses the phase as the table under "The phase" says, by the estimate on
  the tick that the processor has come to. A missed pulse doesn't change the phase.
- In a batch of teeth with no pulse among them, only a lost gap can change the phase.
- A cycle match that's armed while the phase is known is armed for the right revolution of the
  cycle, by the phase that the processor has then. With no phase, it's armed as a plain angle is.

**Matches and idle ticks** (src/machine.stet, src/agenda.stet, src/channel.stet)
- A match is armed for its angle's next pass that isn't skipped, or for its delay, measured from the
  last match.
- A channel's first match, if by angle, is for that angle's next pass from the estimate on the tick
  that arms it, so never for one that the estimate has reached.
- No match is armed for an angle that's a revolution or more behind the estimate. No more
  revolutions are skipped than that takes, and they're all reported, on the tick that arms it.
- Every armed match is scheduled, once, for the first tick on which its target has been reached or
  passed, after the instruction that armed it. It fires on that tick, and on no other.
- Firing sets the pin, reports any change with what it was armed for, and disarms the match. Nothing
  else that a channel does disarms or changes a match, and the phase has no part in when it's due.
- On a tick that's jumped over, no match is due, and the execution unit is busy or isn't wanted.
  That holds however many teeth are read at a time.

**Service** (src/machine.stet, src/arbiter.stet)
- A channel waits for the unit from the start of the run, from the tick when its match fires, or
  from when its turn runs out, until it's served. One that isn't waiting is asleep, has halted or
  has the unit.
- No channel is given the unit while one of higher priority is waiting, or is due on that tick. One
  that already has it finishes its turn.
- No channel is served twice while an equal is kept waiting.

**Arithmetic and input** (src/divisor.stet, src/program.stet, src/input.stet, src/arrivals.stet)
- The quick way of dividing gives the exact quotient.
- No bytes can crash the decoder of programs, the parser of hex, or the parser of a drive of up to
  2^56 bytes.

## What's only tested

The tests try each of these, but none of them is proved.

**The run as a whole**
- No run panics or hangs.
- The right block is run, and it has the effect and takes the ticks of its instructions. So the
  whole trace is what a visit to every tick would print.
- Instructions are decoded right, and teeth and pulses are read right.
- All that's reported is handed from core to core, gets printed, and is printed right.

**The angle**
- The real gap is found, and the count is the wheel's real position, apart from the limits above.
- `--resync` makes every correction that it should, and changes nothing on a sound drive.
- The estimate climbs at the right speed.
- The rpm is worked out right, and a stall is timed by the right wheel and interval.
- The lines about the gap, the cam and the end of the run show the right angles.

**The phase**
- A correction keeps the phase in a batch that has a pulse. With a working cam, nearly every batch
  has one.
- Every pulse is seen on its own tick, a missed one is reported on the right tooth, a lost gap loses
  the phase, and `25` reads it. So it isn't proved that a sound sensor gives the engine's real
  phase.

**The samples,** from 200 to 7,000 rpm on four wheels
- On a sound, steady drive, each pin is armed within a degree of its angle.
- No coil of the four or the six cylinders charges for more than 180 degrees on a steady drive. For
  the four, that includes one whose stray pulses find and lose the phase.
- The four cylinders fire in order, and get the right fuel, with and without a cam.
- After one bad tooth, each spark keeps the limits that "Writing a coil's loop" gives.

Two things are also checked as the program runs. One is that each batch takes up where the last one
ended. The other is any overflow or index that isn't proved safe.

`stet test --scripts` runs the tests. The main ones compare the processor with a plain model that
visits every tick (src/model.tests), on random programs and rough drives. Others search random
traces for harm, such as a lost spark or unfair service, and run the cores in many simulated orders.
src/traces/ has whole traces to read, and the scripts in test/ check drives of up to an hour.
