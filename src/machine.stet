// The whole coprocessor. On each tick, in this order:
//
//   1. a tooth arrives, if one is due
//   2. so does a cam pulse
//   3. every match whose target has been reached fires, and its channel starts to wait
//   4. the execution unit, unless it's busy, runs an instruction of the channel that it's serving,
//      or of the one that the arbiter chooses
//
// It goes straight from one match or block of instructions to the next. To know when those are, it
// looks ahead at teeth, but what it reports is the same however many it's given at a time.
//
// Time is cut into ever smaller spans, and each function here calls the one below it:
//
//   follow                a motion, or one batch of teeth     machine.stet
//   run_leg               the teeth up to the next finding    machine.stet
//   run_stretch           a stretch, with its cam pulses      machine_cam.stet
//   run_stretch_until     the ticks up to the next pulse      machine_cam.stet
//   run_piece             ticks on which the cam is silent    machine_loop.stet
//   run_piece_until_full  one batch of entries                machine_loop.stet
//   serve_lone_matches    a series of matches that are alone  machine_fast_loop.stet
//
// The last two are made of the four steps in machine_steps.stet. The rules are the conditions on
// those steps, which each caller proves. machine_rules.stet defines their terms.
part machine_cam, machine_loop, machine_fast_loop, machine_steps, machine_rules

import ./agenda { Agenda, Key, no_match }
import ./arbiter { Arbiter }
import ./block { Block, instructions_per_service }
import ./cam { Cam, Sign }
import ./channel { Channel, Instant }
import ./crank
import ./entry { Entry, Kind, no_angle }
import ./motion { Finding, Motion }
import ./position { Position }
import ./program { ChannelNumber, Routine, max_channels }
import ./ramp { Ramp }
import ./stretch { Stretch }
import ./units { DueTick, Tick, full_turn, out_of_reach }
import ./wheel { Wheel }

// The two blocks that begin at an instruction. The single one is for when the longest would outlast
// the channel's turn, would look past the end of the stretch, might skip a revolution, or would arm
// the channel's first match by angle.
type Blocks { longest: Block, single: Block }
  claim @longest.read_delay < @longest.ticks and @single.ticks >= 1
  claim @single.read_delay == 0 and @single.last_read() == 0
  claim 1 <= @longest.instructions <= instructions_per_service and @single.instructions == 1

pub type Machine {
  channels: [Channel; max_channels],
  code: List<Blocks> = [],  // This has each channel's in turn.
  agenda: Agenda,
  arbiter: Arbiter,
  wheel: Wheel,
  last_ramp: Ramp,
  is_held: Bool = true,  // The angle is held until the gap is found.
  cam: Cam,
  last_arrival: Tick = 0,  // This is the tick of the last tooth or cam pulse.
  batch_size: Size,

  // How many more instructions the unit's owner may run, if it still has the unit.
  instructions_left: u8? = none,
  unit_free_at: DueTick = 0,

  // The tick that it has come to. Only `skip_to` moves this.
  clock: ProofOnly<Int> = proof_only(0),

  // The tick after each channel's last instruction, which is the first that its match can fire on.
  ran_until: [ProofOnly<Int>; max_channels] = [proof_only(0); max_channels],

  // This includes the channels that the program doesn't use.
  has_halted: [ProofOnly<Bool>; max_channels] = [proof_only(true); max_channels],
}

// The methods below add to a list of entries, and call `flush` to empty it when it has
// `batch_size`.
pub fn Machine.new(wheel: Wheel, routines: [Routine], batch_size: Size) -> Machine {
  require routines.size <= max_channels, batch_size >= 2

  claim result.is_ready() and every channel in result.channels { channel.last_angle is none }
  claim every number, routine in routines {
    result.arbiter.is_waiting(number) and result.arbiter.priorities[number] == routine.priority
  }

  var machine = Machine {
    channels: [Channel(0); max_channels],
    agenda: Agenda(),
    arbiter: Arbiter(routines.map(routine => routine.priority)),
    wheel,
    last_ramp: crank.ramp_at_rest(wheel),
    cam: Cam(),
    batch_size,
  }

  for number, routine in routines {
    base = u16(machine.code.size)
    machine.channels[number] = Channel(base)
    machine.has_halted[number] = proof_only(false)
    for start in 0..=routine.code.size {
      machine.code.push(Blocks {
        longest: Block.of(routine.code, u16(start), instructions_per_service).moved_to(base),
        single: Block.of(routine.code, u16(start), 1).moved_to(base),
      })
    }
  }

  machine
}

// Runs up to the last arrival of the motion's teeth and the cam's pulses, which are in order.
pub fn Machine.follow<E>(
  edit self,
  motion: Motion,
  pulses: [Tick],
  edit entries: List<Entry>,
  flush: fn(edit List<Entry>) fails E,
) fails E {
  // Each motion takes up where the one before it ended.
  require motion.ramps.first() == @last_ramp, motion.starts_held == @is_held
  proved require @is_ready()

  // Every tick before the last arrival's has been run, or was idle.
  spec last_ramp = motion.ramps[motion.ramps.size - 1]
  spec after_teeth = if motion.ramps.size > 1 { last_ramp.start_tick } else { old @clock }
  claim if succeeds {
    @is_ready() and @clock == max(after_teeth, pulses.last() else 0)
  }

  claim if succeeds {
    motion.ramps.last() == @last_ramp and @is_held == motion.ends_held()
  }

  // In a batch with no pulse, only a lost gap can change the phase, and so a correction can't. For
  // a batch that has a pulse, that's only tested.
  claim if pulses.is_empty() and not motion.findings.any(finding => finding.1 == :lost) {
    @cam.has_phase_of(old @cam)
  }

  // The angles that it fires on and reports are the motion's own.
  claim never uses Machine.run_piece_until_full except [Machine.run_stretch]
  claim before Machine.run_stretch(_, stretch) {
    Stretch.between(motion) returned stretch or stretch.ramps == [last_ramp]
  }

  var first = 0, rest = pulses
  for leg, (index, finding) in motion.findings {
    invariant first == motion.start_of(leg) and @is_held == motion.is_held_in(leg)
    invariant @clock == if leg == 0 { old @clock } else { motion.ramps[first].start_tick }
    invariant @last_ramp == motion.ramps[first]

    rest = @run_leg(motion, first, index, rest, edit entries, flush)
    @see_finding(finding, edit entries)
    first = index
  }

  last = motion.ramps.size - 1
  if first < last {
    rest = @run_leg(motion, first, last, rest, edit entries, flush)
  }

  // The last tooth may show that a pulse was missed, and pulses may come after it.
  ramps = [@last_ramp]
  end = max(@last_arrival, pulses.last() else 0)
  @run_stretch(Stretch(ramps, end, @wheel), rest, edit entries, flush)
}

// Runs from the start of the motion's ramp `first` until the tooth that starts its ramp `last`, and
// returns the pulses that are still to come.
inline fn Machine.run_leg<E>(
  edit self,
  motion: Motion,
  first: Size,
  last: Size,
  pulses: [Tick],
  edit entries: List<Entry>,
  flush: fn(edit List<Entry>) fails E,
) -> [Tick] fails E {
  stretch = Stretch.between(motion, first, last, @is_held)

  // A pulse on a tooth's tick comes after that tooth's lines.
  count = pulses.partition_point(pulse => pulse < stretch.end)
  @run_stretch(stretch, pulses[..count], edit entries, flush)
  @last_ramp = motion.ramps[last]
  pulses[count..]
}

// Reports what the last tooth showed about the gap. Losing that loses the phase too.
inline fn Machine.see_finding(edit self, finding: Finding, edit entries: List<Entry>) {
  @is_held = finding == :lost
  now = Instant.on(@last_ramp, @last_ramp.start_tick)
  entries.push(@entry(now, kind_of(finding)))
  if finding == :lost and @cam.is_known() {
    @cam = Cam()
    entries.push(@entry(now, :cam_lost))
  }
}

// Runs to the end of `last_tick`, with no more teeth or pulses.
pub fn Machine.finish<E>(
  edit self,
  last_tick: Tick,
  edit entries: List<Entry>,
  flush: fn(edit List<Entry>) fails E,
) fails E {
  require last_tick >= @last_arrival
  proved require @is_ready()

  claim if succeeds { @clock == last_tick + 1 }

  // The estimate stays on the last tooth's ramp, so it neither falls nor comes to another tooth.
  claim before Machine.run_piece_until_full(_, stretch) { stretch.ramps == [old @last_ramp] }

  ramps = [@last_ramp]
  @run_piece(Stretch(ramps, last_tick + 1, @wheel).split(@last_arrival).1, edit entries, flush)
  now = Instant.on(@last_ramp, last_tick)
  for number in 0..max_channels {
    if @arbiter.is_waiting(number) {
      delay = @arbiter.delay(number, last_tick)
      entries.push(Entry { ..@entry(now, :still_waiting, number), number: delay })
    }
  }

  entries.push(@entry(now, :end))
}

table kind_of(finding: Finding) -> Kind {
  :found     => :gap_found
  :missed    => :gap_missed
  :lost      => :gap_lost
  :corrected => :gap_corrected
}

// Returns the angle that the trace shows for an estimate.
inline fn Machine.shown(self, angle: Int) -> Int {
  if @is_held { no_angle } else { angle }
}

inline fn Machine.entry(self, now: Instant, kind: Kind, channel: ChannelNumber = 0) -> Entry {
  Entry { tick: now.tick, angle: @shown(now.angle), kind, channel: u8(channel) }
}
