// Runs a drive in stages, each on its own core:
//
//   1. the reader parses teeth and cam pulses, and works out the crankshaft's motion
//   2. the machine runs the program through that motion
//   3. two printers take turns, so that one makes text while the other writes
//
// Batches go down one queue, and come back up another to be used again. There are only a few, so a
// stage that gets ahead has to wait, and memory doesn't grow with the drive.
import cores
import io
import queue { Queue, Request, Response }
import tasks
import ./crank { Crank }
import ./entry { Entry }
import ./input { BadLine }
import ./machine { Machine }
import ./motion { Motion }
import ./program { Routine }
import ./arrivals { Parser }
import ./trace
import ./units { Tick, max_tick }
import ./wheel { Wheel }

// `arrivals` is the file of teeth and pulses, or none for standard input. Without `until`, the run
// ends at the last arrival.
pub data Drive {
  wheel: Wheel,
  routines: List<Routine>,
  arrivals: Path?,
  until: Tick?,
  resyncs: Bool = false,
  sizes: Sizes = Sizes {},
}

// Smaller batches take less memory, but the stages then spend longer waking each other.
pub data Sizes { teeth: Size = 3072, entries: Size = 4096 }

const motion_batches = 3
const entry_batches = 3
const printers = 2

pub data BadArrival { file: Text, line: BadLine }

type ReadFailure = bad_arrival(BadArrival) | unreadable(io.Error)
type News = motion(Motion, pulses: List<Tick>) | end(last_tick: Tick)
data Batch { number: Size, entries: List<Entry> }

// A stage has failed, so the others have been canceled.
type Canceled {}

locked port Motions = Queue<News> { handle }
locked port SpareMotions = Queue<Motion> { handle }
locked port Batches = Queue<Batch> { handle }
locked port SpareEntries = Queue<List<Entry>> { handle }
locked port Progress = Ledger { is_turn_of, end_turn, put_failure, take_failure }

fn motions(take request: Request<News>) -> Response<News> { Motions.handle(request) }
fn spare_motions(take request: Request<Motion>) -> Response<Motion> { SpareMotions.handle(request) }
fn batches(take request: Request<Batch>) -> Response<Batch> { Batches.handle(request) }

fn spare_entries(take request: Request<List<Entry>>) -> Response<List<Entry>> {
  SpareEntries.handle(request)
}

const batch_printed = tasks.Notify.new()

type Ledger { printed: Size = 0, failure: ReadFailure? = none }

fn Ledger.is_turn_of(self, number: Size) -> Bool { @printed == number }

fn Ledger.end_turn(edit self, number: Size) {
  @printed = number + 1
  batch_printed.wake_all()
}

fn Ledger.put_failure(edit self, take failure: ReadFailure) { @failure = failure }
fn Ledger.take_failure(edit self) -> ReadFailure? { @failure.take() }

// Prints the drive's trace. If the arrivals can't all be read, it fails once the trace of those
// before has been printed.
pub fn run(drive: Drive) fails BadArrival | io.Error {
  with Motions = Queue<News>.new(motion_batches + 1),
      SpareMotions = Queue<Motion>.new(motion_batches),
      Batches = Queue<Batch>.new(entry_batches),
      SpareEntries = Queue<List<Entry>>.new(entry_batches),
      Progress = Ledger {} {
    for _ in 0..motion_batches {
      _ = queue.try_put(spare_motions, crank.spare_motion(drive.wheel, drive.sizes.teeth))
    }

    for _ in 1..entry_batches { _ = queue.try_put(spare_entries, new_entries(drive)) }
    cores.each(2 + printers, core => match core {
      0 => run_reader(drive)
      1 => run_machine(drive)
      else => run_printer(drive)
    }) catch Canceled(_) {
      panic("only a failure cancels the stages, and that comes first")
    }

    match Progress.take_failure() else return {
      :bad_arrival(bad) => fail bad
      :unreadable(error) => fail error
    }
  }
}

// A list that grew into its size would leave its smaller selves behind, while room that's never
// used costs nothing.
fn with_room<T>(size: Size) -> List<T> {
  var list = List<T>()
  list.reserve_exact(size)
  list
}

// A finding can come when a batch is already full.
fn new_entries(drive: Drive) -> List<Entry> { with_room(drive.sizes.entries + 1) }

fn send<T: Owned>(to: fn(take Request<T>) -> Response<T>, take item: T) {
  if not queue.put(to, item) { fail Canceled {} }
}

// Returns none once the queue is closed and empty.
fn receive<T: Owned>(from: fn(take Request<T>) -> Response<T>) -> T? {
  match take queue.pop(from) {
    :ok(item) => item
    :done => none
    :not_yet => fail Canceled {}
  }
}

fn run_reader(drive: Drive) {
  // Failing here would cancel the printing of the arrivals that were good.
  read_drive(drive) catch failure {
    match failure {
      BadArrival(bad) => Progress.put_failure(:bad_arrival(bad))
      io.Error(error) => Progress.put_failure(:unreadable(error))
      Canceled(canceled) => fail canceled
    }
  }

  queue.close(motions)
}

fn read_drive(drive: Drive) {
  reader = io.reader_or_stdin(drive.arrivals)
  print(trace.heading)
  var crank = Crank(drive.wheel, drive.resyncs)
  last_arrival = read_arrivals(reader, drive.until else max_tick, (ticks, pulses) => {
    var rest = pulses
    for some_ticks in ticks.chunks(drive.sizes.teeth) {
      count = rest.partition_point(pulse => pulse < some_ticks[some_ticks.size - 1])
      send_motion(edit crank, some_ticks, rest[..count])
      rest = rest[count..]
    }

    if not rest.is_empty() { send_motion(edit crank, [], rest) }
  })

  send(motions, :end(drive.until else last_arrival else 0))
}

fn send_motion(edit shaft: Crank, ticks: [Tick], pulses: [Tick]) {
  var motion = receive(spare_motions) else panic("it's never closed")
  shaft.add_teeth(ticks, edit motion)
  send(motions, :motion(motion, pulses))
}

// Calls `visit` with the teeth and the pulses up to `until` as they're read, and returns the last
// of either.
fn read_arrivals<E>(
  take reader: io.Reader,
  until: Tick,
  visit: fn([Tick], [Tick]) fails E,
) -> Tick? {
  var parser = Parser(until), ticks = List<Tick>(), pulses = List<Tick>(), is_open = true
  while is_open and not parser.is_past_the_end {
    unfinished = reader.buffered().size
    is_open = reader.fill(unfinished + 1) > unfinished
    text = reader.buffered()
    whole = if is_open {
      unfinished + 1 + (text[unfinished..].find_last('\n') else continue)
    } else {
      text.size
    }

    ticks.clear()
    pulses.clear()
    parser.parse(text[..whole], edit ticks, edit pulses) catch line {
      visit(ticks, pulses)
      fail BadArrival { file: reader.name, line }
    }

    visit(ticks, pulses)
    reader.skip(whole)
  }

  parser.last?.tick
}

fn run_machine(drive: Drive) {
  var machine = Machine(drive.wheel, drive.routines, drive.sizes.entries)
  var entries = new_entries(drive), sent: Size = 0
  loop {
    // All that the machine's proofs rely on holds from one batch of teeth to the next.
    invariant machine.is_ready()

    news = if take queue.try_pop(motions) is :ok(ready) {
      ready
    } else {
      // The next arrival may be a long time coming, so the trace is brought up to date first.
      hand_over(edit entries, edit sent)
      receive(motions) else break
    }

    match take news {
      :motion(motion, pulses) => {
        machine.follow(motion, pulses, edit entries, (edit full) => hand_over(edit full, edit sent))
        send(spare_motions, motion)
      }
      :end(last_tick) => {
        machine.finish(last_tick, edit entries, (edit full) => hand_over(edit full, edit sent))
        hand_over(edit entries, edit sent)
        break
      }
    }
  }

  queue.close(batches)
}

// Sends the entries to be printed, and leaves an empty list in their place.
fn hand_over(edit entries: List<Entry>, edit sent: Size) {
  if entries.is_empty() { return }
  send(batches, Batch { number: sent, entries: entries.take() })
  sent += 1
  entries = receive(spare_entries) else panic("it's never closed")
}

fn run_printer(drive: Drive) {
  var text = with_room<u8>(drive.sizes.entries * trace.room_for_entry)
  while take receive(batches) is some(batch) {
    number = batch.number
    var entries = take batch.entries
    size = trace.write(entries, edit text)
    entries.clear()
    send(spare_entries, entries)
    if not batch_printed.wait_until(test: () => Progress.is_turn_of(number)) { fail Canceled {} }
    print(text[..size])
    Progress.end_turn(number)
  }
}

fn print(text: [u8]) { io.with_stdout(add => add(text)) }
