// Handles one connection: it reads each line, runs it on the instrument, and sends any reply.
//
// A connection queues one error at most, as it ends. If it was served, `handle_connection` does
// that. If it was turned away, `handle_end` does. The claims on those two keep them apart.
import net
import shared_state { SharedState }
import tasks
import server/listener
import ./errors { Code }
import ./instrument { Instrument }

pub shared port Bench = SharedState<Instrument>

const max_line_size = 1024
const line_cpu_limit = 10s

pub const options: listener.Options = listener.Options {
  // A script may sleep through a long ramp or an overnight charge.
  idle_timeout: 48h,
  read_timeout: 60s,
  evict_when_full: :any_idle,
  shutdown_timeout: 4s,
  files_per_connection: 0,
  // These are above a line's, so that it's the line that gets stopped.
  limits: tasks.Limits { cpu: :per_slice(20s), memory: 16 << 20 },
}

pub fn handle_connection(
  edit connection: listener.Connection,
  cpu_limit: Duration = line_cpu_limit,
) {
  claim queue_error.calls.size <= 1
  claim if fails reason { reason is not :full }

  run_lines(edit connection, cpu_limit, run_now) catch reason {
    if error_at_end(reason, connection.buffered()) is some(code) { queue_error(code, cpu_limit) }

    // An evicted client just gets an ordinary close. The listener sees to any other ending.
    if reason is not :full { fail reason }
  }
}

// A client that's turned away never gets to `handle_connection`, so all that it has sent is lost.
// It's told nothing, since an instrument only speaks when it's asked.
pub fn handle_end(socket: net.Conn, reason: listener.EndReason) {
  claim queue_error.calls.size <= if reason is :full { 1 } else { 0 }

  if reason is not :full { return }
  Net.shutdown(socket)
  var input = List<u8>()
  if tasks.limit_waits(500ms, () => Net.read(socket, edit input, 1)) is :ok(_) {
    queue_error(:lines_lost, line_cpu_limit)
  }
}

// Returns the error that a connection leaves when it ends with this input not yet run.
fn error_at_end(reason: listener.EndReason, unread: [u8]) -> Code? {
  match reason {
    :too_long => :line_too_long

    // A reset can discard lines that the client has sent, even before they arrive.
    :aborted | :stopped(_) => :lines_lost

    // A whole line is only left behind by a web page, which the listener turns away.
    :closed if unread.has('\n') => none
    :closed | :idle | :full | :draining => if unread.is_empty() { none } else { :lines_lost }
  }
}

fn queue_error(code: Code, cpu_limit: Duration) {
  {
    use_bench(cpu_limit, bench => bench.report(code, Clock.monotonic()))
  } catch tasks.StopReport(stop) {
    Log.line("couldn't queue error {code.number}: {stop}")
  }
}

// Answers lines until the connection ends, and fails with the reason. A test passes its own `run`.
fn run_lines(
  edit connection: listener.Connection,
  cpu_limit: Duration,
  run: fn(edit Instrument, Str) -> Text?,
) {
  loop {
    connection.mark_idle()  // A shutdown doesn't wait for a connection that is between requests.

    // A line that's too long ends the connection, since the client may speak some other protocol.
    line = connection.read_line(max_line_size).utf8_lossy()
    reply = use_bench(cpu_limit, bench => run(edit bench, line)) catch tasks.StopReport(stop) {
      // So does one that's stopped, once the replies to the lines before it have been sent.
      connection.flush()
      fail listener.EndReason.stopped(stop.reason)
    }

    if reply is some(text) { connection.send("{text}\n") }
  }
}

fn run_now(edit bench: Instrument, line: Str) -> Text? { bench.run_line(line, Clock.monotonic()) }

// Brings the instrument up to the present, and then changes it. If the change panics or passes a
// limit, it's undone, and this fails.
fn use_bench<R: Copy + Owned>(cpu_limit: Duration, change: fn(edit Instrument) -> R) -> R {
  catch_up(cpu_limit)
  change_bench(cpu_limit, change)
}

const shortest_piece = 1ms  // a thousand steps at most

// A long silence may be too much to simulate within the limit, and then every line would be undone
// for good. So it's run in pieces, each of which is kept.
fn catch_up(cpu_limit: Duration) {
  var piece = shortest_piece
  loop {
    is_done = change_bench(
      cpu_limit,
      bench => bench.catch_up_by(piece, Clock.monotonic()),
    ) catch tasks.StopReport(report) {
      if report.reason is not :cpu or piece == shortest_piece { fail report }
      piece = shortest_piece
      continue
    }

    if is_done { return }
    piece *= 2
  }
}

fn change_bench<R: Copy + Owned>(cpu_limit: Duration, change: fn(edit Instrument) -> R) -> R {
  tasks.isolated(
    limits: tasks.Limits { cpu: :total(cpu_limit), memory: 4 << 20 },
    () => shared_state.change(Bench, (bench, _) => change(edit bench)),
  )
}
