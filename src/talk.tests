import sim
import server/scenarios { write_bytes }

// No line is known to panic or to run out of memory, so this server has one that does each.
fn faulty_server() -> u8 {
  with Bench = shared_state.new(Instrument(Clock.monotonic())) {
    _ = listener.serve(
      "127.0.0.1",
      8090,
      options,
      _ => {},
      connection => echo(edit connection),
      (_, _) => {},
    )
  }

  0
}

fn echo(edit connection: listener.Connection) {
  loop {
    connection.mark_idle()
    line = connection.read_line(max_line_size).utf8_lossy()
    reply = use_bench(edit connection, _ => {
      if line == "panic" { panic("it was asked to") }
      line.repeat(if line == "grow" { 64 << 20 } else { 1 })
    })

    connection.send("{reply}\n")
  }
}

test "however a line is stopped, the replies to those before it are sent" with scenarios {
  sim.allow_panics(1)
  earlier = "reply\n".repeat(each(0..3))
  fault = each("panic", "grow")
  scenarios.run(faulty_server, () => {
    reply = write_bytes("a", "{earlier}{fault}\nlater\n", 1s)
    expect reply.bytes().utf8_lossy() == earlier
    expect reply.is_closed()
  })
}
