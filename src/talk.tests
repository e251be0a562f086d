// These tests run the real main where they can, and otherwise one of the servers below.
import sim
import server/scenarios { checkpoint, close, send_sigterm, wait, write_bytes }
import ./instrument { is_near_time }
import ./main { send, with_server }

// No line is known to panic or to run out of memory, so the faulty server has one that does each.
// The hurried one gives a line so little CPU time that a few loads are too much for it. The
// crowded one has room for a single client.
type Server = faulty | hurried | crowded

fn serve(server: Server) -> u8 {
  with Bench = shared_state.new(Instrument(Clock.monotonic())) {
    _ = listener.serve(
      "127.0.0.1",
      8090,
      if server is :crowded { listener.Options { ..options, max_connections: 1 } } else { options },
      _ => {},
      connection => match server {
        :faulty => echo(edit connection)
        :hurried => handle_connection(edit connection, 50ms)
        :crowded => handle_connection(edit connection)
      },
      handle_end,
    )
  }

  0
}

fn echo(edit connection: listener.Connection) {
  run_lines(edit connection, 10s, (_, line) => {
    if line == "panic" { panic("it was asked to") }
    line.repeat(if line == "grow" { 64 << 20 } else { 1 })
  })
}

// Wires up batteries that run flat one after another.
fn add_batteries(amp_hours: F64) {
  _ = send("setup", "SIM:PAUS ON;LOAD:RES CH1,30\n")
  for number in 1..16 {
    _ = send(
      "setup",
      "LOAD:BATT CH1,{number},{number + 40},{amp_hours * 1.5.powi(number)},30,100\n",
    )
  }

  expect send("setup", "SIM:PAUS OFF;SYST:ERR:COUN?\n") == "0\n"
}

const lost = `-360,"Communication error"`

// --- How a connection ends ---

test "a connection that's closed, or silent for two days, leaves the outputs on" with scenarios {
  with_server(() => {
    _ = send("a", "VOLT CH1,5;OUTP CH1,ON\n")
    _ = send("b", "VOLT CH2,6;OUTP CH2,ON\n")
    close("a")
    wait(47h)
    expect not write_bytes("b", "", 1s).is_closed()
    wait(2h)
    expect write_bytes("b", "", 1s).is_closed()
    expect send("c", "MEAS? CH1;MEAS? CH2\n") == "5.0000,0.0000,CV;6.0000,0.0000,CV\n"
  })
}

test "a script may sleep overnight, and a shutdown doesn't wait for it" with scenarios {
  with_server(() => {
    expect send("a", "*OPC?\n") == "1\n"
    wait(12h)
    expect not write_bytes("a", "*OPC?\n", 1s).is_closed()

    since = checkpoint()
    send_sigterm()
    expect since.exit_codes() == [0]
    expect checkpoint().at - since.at < 1000
  })
}

test "a line that's never finished isn't run, has a minute to arrive, and is reported"
    with scenarios {
  with_server(() => {
    _ = send("a", "OUTP CH1,ON")
    close("a")
    _ = send("b", "OUTP CH2,ON")
    wait(55s)
    expect not write_bytes("b", "", 1s).is_closed()
    wait(10s)
    expect write_bytes("b", "", 1s).is_closed()
    expect send("c", "OUTP? CH1;OUTP? CH2;SYST:ERR:COUN?\n") == "0;0;2\n"
    expect send("c", "SYST:ERR?;SYST:ERR?\n") == "{lost};{lost}\n"
  })
}

test "a last switch-off with no newline leaves an error" with scenarios {
  with_server(() => {
    _ = send("a", "OUTP CH1,ON\nOUTP CH1,OFF")
    close("a")
    wait(1s)
    expect send("b", "OUTP? CH1;SYST:ERR?;SYST:ERR?\n") == "1;{lost};0,\"No error\"\n"
  })
}

test "a lost line is queued behind a trip that nobody saw" with scenarios {
  with_server(() => {
    start = send("a", "SIM:PAUS ON;SIM:TIME?\n").trim().to_float() else panic("it's a number")
    _ = write_bytes("a", "VOLT:PROT CH1,5;OUTP CH1,ON;VOLT:RAMP CH1,10,0.2;SIM:PAUS OFF\n", 0s)
    _ = send("b", "*CLS")
    close("b")
    wait(1s)
    trip = send("a", "SYST:ERR?\n").trim_suffix("\"\n")
    expect is_near_time(trip, `301,"Overvoltage trip;CH1`, start + 0.1)
    expect send("a", "SYST:ERR?;SYST:ERR?\n") == "{lost};0,\"No error\"\n"
  })
}

test "a line that's too long closes the connection, and is reported" with scenarios {
  with_server(() => {
    expect send("a", "*OPC?".pad_end(1024) + "\n") == "1\n"
    reply = write_bytes("a", "*OPC?".pad_end(1025) + "\n*OPC?\n", 1s)
    expect reply.bytes().is_empty() and reply.is_closed()
    expect send("b", "SYST:ERR?\n") == "-363,\"Input buffer overrun\"\n"
  })
}

test "a web page can't send commands" with scenarios {
  with_server(() => {
    expect write_bytes("a", "POST / HTTP/1.1\r\nHost: x\r\n\r\nOOPS\n", 1s).is_closed()
    expect send("b", "SYST:ERR:COUN?\n") == "0\n"
  })
}

test "however a line is stopped, the replies to those before it are sent" with scenarios {
  sim.allow_panics(1)
  earlier = "reply\n".repeat(each(0..3))
  fault = each("panic", "grow")
  scenarios.run(
    () => serve(:faulty),
    () => {
      reply = write_bytes("a", "{earlier}{fault}\nlater\n", 1s)
      expect reply.bytes().utf8_lossy() == earlier
      expect reply.is_closed()
    },
  )
}

// Each line but an overlong one moves the time on by a second, so the time counts those that ran.
type Line = silent | query | too_slow | too_long
type Lines = List<Line> where it.size <= 4
type Ending = closes | falls_silent | stops_reading

fn Line.text(self) -> Text {
  match self {
    :silent => "SIM:ADV 1\n"
    :query => "SIM:ADV 1;*OPC?\n"
    :too_slow => "SIM:ADV 1e6\n"
    :too_long => "X".repeat(2000) + "\n"
  }
}

test "every line is run, or else one error says so, however the connection ends" (
  lines: Lines,
  is_unfinished: Bool,
  ending: Ending,
) with scenarios {
  set_time_limit(120s)
  sim.allow_panics(1)
  scenarios.run(
    () => serve(:hurried),
    () => {
      add_batteries(0.1)
      start = send("setup", "SIM:PAUS ON;SIM:TIME?\n").trim().to_float() else panic("it's a number")
      script = lines.map(line => line.text()).join("")
      _ = write_bytes("a", script + if is_unfinished { "SIM:ADV 1" } else { "" }, 1s)

      stop = lines.find_where(line => line is :too_slow | :too_long)
      match ending {
        :closes => close("a")
        :falls_silent => wait(49h, jumps: 3)
        :stops_reading => if stop is none {
          // This ends any unfinished line as an advance of no time, and asks for more than fits.
          rest = if is_unfinished { "e-9\n" } else { "" }
          _ = write_bytes("a", rest + "LOAD? CH1\n".repeat(1000), 0s)
          wait(5m, jumps: 10)
        }
      }

      wait(1s)
      error = if stop is some(at) and lines[at] is :too_long {
        `1;-363,"Input buffer overrun"`
      } else if stop is not none or is_unfinished or ending is :stops_reading {
        "1;{lost}"
      } else {
        `0;0,"No error"`
      }

      expect send("b", "SYST:ERR:COUN?;SYST:ERR?\n") == "{error}\n"
      expect send("b", "SIM:TIME?\n").trim().to_float() is some(time)
        and time.is_near(start + F64(stop else lines.size), 1e-3)
    },
  )
}

test "a client that's turned away leaves an error, if it sent anything" with scenarios {
  (script, errors) = each(("OUTP CH1,OFF\nOUTP CH2,OFF\n", 1), ("", 0))
  scenarios.run(
    () => serve(:crowded),
    () => {
      expect send("a", "OUTP CH1,ON;*OPC?\n") == "1\n"
      expect write_bytes("b", script, 1s).is_closed()
      wait(1s)
      expect send("a", "OUTP? CH1;SYST:ERR:COUN?\n") == "1;{errors}\n"
    },
  )
}

test "a client that's evicted leaves one error, if it was in the middle of a line" with scenarios {
  (rest, errors) = each(("OUTP CH1,", 1), ("", 0))
  scenarios.run(
    () => serve(:crowded),
    () => {
      expect write_bytes("a", "*OPC?\n{rest}", 1s).bytes() == "1\n".bytes
      wait(10s)
      _ = write_bytes("b", "", 100ms)
      expect write_bytes("a", "ON\n".repeat(errors), 1s).is_closed()
      wait(1s)
      expect send("b", "OUTP? CH1;SYST:ERR:COUN?\n") == "0;{errors}\n"
    },
  )
}

// --- Catching up after a silence ---

test "the supply answers after a silence that's too much for one line to simulate" with scenarios {
  sim.allow_panics(10)  // Each stop at the CPU limit counts as one.
  scenarios.run(
    () => serve(:hurried),
    () => {
      add_batteries(0.1)
      expect send("a", "SIM:ADV 1e6;*OPC?\n") == ""
      wait(1_000_000s)
      expect send("b", "*RST;*OPC?\n") == "1\n"
    },
  )
}

test "all of a silence is simulated, however long it is and wherever the work falls"
    with scenarios {
  sim.allow_panics(100)
  (amp_hours, silence) = (each(0.001, 0.1, 10.0), each(1h, 100h, 10_000h))
  scenarios.run(
    () => serve(:hurried),
    () => {
      _ = send("setup", "SIM:PAUS ON;VOLT:PROT CH2,29;VOLT:RAMP CH2,30,3600;OUTP CH2,ON\n")
      add_batteries(amp_hours)
      wait(silence)

      // A line that's too long has to catch up too.
      _ = send("a", each("OOPS", "X".repeat(2000)) + "\n")
      expect send("b", "SYST:ERR:COUN?;SYST:ERR?\n")
        .starts_with(`2;301,"Overvoltage trip;CH2 at 3480.`)
      expect send("b", "SIM:TIME?\n").trim().to_float() is some(time)
        and time.is_near(silence.float_seconds(), 2.0)
    },
  )
}
