// Receives the players' datagrams. It never replies, so a forged sender can't be flooded.
import net
import runtime
import shared_state
import tasks
import server/config
import ./report
import ./state { Loss, Outcome, Shared, State, StreamKey }

// The most that UDP can carry, so that an oversized report is counted and doesn't just vanish.
const max_datagram_size = 65_535
const sweep_interval = 5s
const max_sweep_batches = 32

// Reports stop at half of the memory limit, and not at the library's 70%. The sweep needs the room:
// a shortened stream takes new memory before its old memory can be reused, and past 80% it's
// refused.
fn spare_memory() -> Int { (runtime.read(:memory_limit) else 0) / 5 }

// Staff are warned of a player's report that was lost, and not of a repeat or a stray datagram.
fn loss_of(datagram: [u8], outcome: Outcome) -> Loss? {
  match outcome {
    :no_room => :dropped
    :malformed => if report.begins_as_report(datagram) { :malformed } else { none }
    :accepted | :duplicate => none
  }
}

fn handle_datagram(datagram: [u8]) {
  // Only what this datagram says is recorded, and only while there's memory for it.
  claim before State.record(_, recorded, _) {
    report.parse(datagram) is some(sent) and recorded == sent
  }

  claim before State.record(_, _, _) { last config.has_memory_for_growth returned true }

  // A report isn't passed over while there's memory.
  claim after config.has_memory_for_growth returned true {
    report.parse(datagram) is none or State.record called
  }

  // Every datagram is counted, and as dropped just when it's a report that found no room.
  claim State.count_outcome called
  claim before State.count_outcome(_, counted) {
    (counted is :no_room)
      == (report.parse(datagram) is not none
        and (last config.has_memory_for_growth returned false
          or last State.record returned :no_room))
  }

  // Staff are warned of each report that's dropped or can't be read, and of no other datagram.
  claim (State.remember_loss(loss: :dropped) called)
    == (State.count_outcome(outcome: :no_room) called)
  claim (State.remember_loss(loss: :malformed) called)
    == (report.parse(datagram) is none and report.begins_as_report(datagram))

  parsed = report.parse(datagram)
  has_memory = config.has_memory_for_growth(spare_memory())
  now = Clock.monotonic()
  shared_state.change(Shared, (state, _) => {
    outcome: Outcome = match parsed {
      none => :malformed
      some(report) => if has_memory { state.record(report, now) } else { :no_room }
    }

    state.count_outcome(outcome)
    if loss_of(datagram, outcome) is some(loss) { state.remember_loss(loss, now) }
  })
}

fn next_datagram(socket: net.Socket) -> tasks.Next<List<u8>> {
  var datagram = List<u8>()
  match Udp.receive(socket, edit datagram, max_datagram_size) {
    :ok(_, _) => :ok(datagram)
    :refused | :timed_out => :not_yet
    :closed | :canceled | :malformed => :done
  }
}

fn receive_reports(socket: net.Socket) {
  tasks.workers<List<u8>>(
    max_tasks: 1,
    limits: tasks.request_limits,
    () => next_datagram(socket),
    datagram => handle_datagram(datagram),
  )
  if not tasks.is_canceled() {
    Log.line("the socket for reports failed")
    tasks.quit(1)
  }
}

// A change holds a copy of all that it edits until it's committed, so each stream has its own.
// Returns false if it didn't finish. A change that's refused for lack of memory panics, which
// mustn't end the server: a later sweep can remove the stream, since that's never refused.
fn forget_old_in(keys: [StreamKey], now: MonotonicTime) -> Bool {
  tasks.isolated(() => {
    for key in keys {
      shared_state.change(Shared, (state, _) => state.forget_old(key, now))
      if not tasks.yield_now() { return false }
    }

    true
  }) catch stop {
    Log.line("a sweep was stopped: {stop}")
    false
  }
}

// Memory may be nearly full, so only a few percent of the keys are copied at a time.
fn forget_old_reports(now: MonotonicTime) {
  batch_size = shared_state.read(Shared, state => state.stream_count()) / max_sweep_batches + 1
  loop {
    keys = shared_state.read(Shared, state => state.stale_streams(now, batch_size))
    if keys.is_empty() or not forget_old_in(keys, now) { return }
  }
}

fn sweep() {
  while tasks.sleep(sweep_interval) is :woke { forget_old_reports(Clock.monotonic()) }
}

// Runs until it's canceled, and ends the program if the socket fails.
pub fn collect(socket: net.Socket) { tasks.cancel_when(() => receive_reports(socket), sweep) }
