// An instrument with the helpers that every test of commands shares.
pub type TestBench { instrument: Instrument }

pub fn new_bench() -> TestBench { TestBench { instrument: Instrument(Clock.monotonic()) } }

// Returns an instrument that has run these commands without an error.
pub fn bench_after(line: Str) -> TestBench {
  var bench = new_bench()
  _ = bench.ask(line)
  expect bench.ask("SYST:ERR?") == `0,"No error"`
  bench
}

// Returns the reply to a line, or "" if it has none. No real time passes.
pub fn TestBench.ask(edit self, line: Str) -> Text {
  @instrument.run_line(line, @instrument.last_seen) else ""
}

// Runs a command that must be refused and change nothing, and returns its error's number.
pub fn TestBench.refusal(edit self, line: Str) -> Int? {
  before = copy @instrument.supply
  expect @ask(line) == ""
  expect @instrument.supply == before
  @instrument.errors.pop()?.code.number
}

// Takes every error, and returns the number and the detail of each.
pub fn TestBench.events(edit self) -> List<Text> {
  events = @instrument.errors.entries.map(entry => "{entry.code.number} {entry.detail}")
  @instrument.errors.clear()
  events
}

// Returns a copy of the supply, for what no query shows exactly.
pub fn TestBench.snapshot(self) -> Supply { @instrument.supply }

// Lets the time pass in one advance, in many, or on the real clock.
pub fn TestBench.pass_somehow(edit self, span: Duration) {
  count = each(1, 7, 100)
  is_real = each(false, true)
  for _ in 0..count {
    if is_real {
      _ = @instrument.run_line("", @instrument.last_seen + span / count)
    } else {
      _ = @ask("SIM:ADV {(span / count).float_seconds()}")
    }
  }
}

// Splits an event such as "301 CH1 at 2.5 s", or a state such as "BURNED,AMPS,2.5", into what
// happened and when.
pub fn split_time(event: Str) -> (Text, F64) {
  (what, time) = if event.ends_with(" s") { event.cut_text(" at ") } else { event.cut_last(',') }
  (copy what, time?.trim_suffix(" s").to_float() else panic("{event} has no time"))
}

// Returns whether the event is this one, within 0.1 ms of this time.
pub fn is_near_time(event: Str, what: Str, seconds: F64) -> Bool {
  (found, time) = split_time(event)
  found == what and time.is_near(seconds, 1e-4)
}

// Returns whether CH1's first load burned from this cause, at about this time.
pub fn TestBench.has_burned(edit self, cause: Str, seconds: F64) -> Bool {
  is_near_time(@ask("LOAD:STAT? CH1,1"), "BURNED,{cause}", seconds)
}

// --- Lines and arguments ---

test "a line's replies are joined, and it stops at its first error" {
  var bench = new_bench()
  expect bench.ask(" *OPC? ;; *OPC?;OOPS;*CLS;*OPC?") == "1;1"
  expect bench.ask("SYST:ERR:COUN?") == "1"
}

test "a command is spelled from its start, and seconds go to the nearest microsecond" {
  var bench = new_bench()
  expect bench.ask("VOLT:PROT CH1,5;PROT? CH1") == ""
  expect bench.ask("SYST:ERR?;VOLT:PROT? CH1") == `-113,"Undefined header;PROT? CH1";5.0000`
  expect bench.ask("VOLT:RAMP CH1,4,4e-7;VOLT? CH1;VOLT:RAMP CH1,2,6e-7;VOLT? CH1;VOLT:RAMP? CH1")
    == "4.0000;4.0000;0.000001"
  expect bench.events().is_empty()
}

test "a bad argument is refused" {
  (line, number) = each(
    ("VOLT CH1,30.001", -222),
    ("VOLT CH1,-1", -222),
    ("CURR CH1,3.001", -222),
    ("CURR:PROT CH1,3.31", -222),
    ("VOLT:RAMP CH1,31,1", -222),
    ("VOLT:RAMP CH1,5,-1", -222),
    ("SIM:ADV 1e300", -222),
    ("LOAD:CAP CH1,0,1", -222),
    ("LOAD:BATT CH1,4.2,3,1,0.1,50", -222),
    ("LOAD:BATT CH1,3,4.2,1,0.1,101", -222),
    ("LOAD:RES CH1,0", -222),
    ("LOAD:REM CH1,0", -222),
    ("LOAD:REM CH1,1.5", -104),
    ("VOLT CH1,nan", -104),
    ("VOLT CH1,5V", -104),
    ("VOLT CH4,1", -224),
    ("OUTP CH1,2", -224),
    ("JOIN SER,CH1,CH1", -224),
    ("JOIN BOTH,CH1,CH2", -224),
    ("JOIN SER,CH1", -109),
    ("VOLT CH1", -109),
    ("VOLT ,5", -109),
    ("MEAS?", -109),
    ("VOLT CH1,1,5", -108),
    ("LOAD:RAT CH1,1,1,1,1", 102),
    ("LOAD:RAT? CH1,1", 102),
    ("LOAD:STAT? CH1,1", 102),
    ("LOAD:BURN? CH1", -108),
    ("LOAD:PEAK? CH1,1", 102),
    ("LOAD:PEAK:CLE CH1,1", -108),
    ("LOAD:RAT CH1,0,1,1,1", -222),
    ("LOAD:RAT CH1,1,1,1", -109),
    ("LOAD:RAT CH1,1,1,1,1,,OPEN", -109),
    ("LOAD:RAT CH1,1,1,NO,1", -104),
    ("LOAD:RAT CH1,1,1,1,1,NONE", -104),
    ("LOAD:RAT CH1,1,1,1,1,SHORT", -104),
    ("LOAD:RAT CH1,1,1,1,1,0,SHO", -224),
    ("LOAD:RAT CH1,1,1,1,1,0,OPEN,1", -108),
    ("*SAV 10", -222),
    ("*SAV -1", -222),
    ("*SAV 1.5", -104),
    ("*SAV", -109),
    ("*SAV 1,2", -108),
    ("*RCL 10", -222),
    ("*RCL -1", -222),
    ("*RCL 1.0", -104),
    ("*RCL", -109),
    ("*RCL 1,2", -108),
  )
  var bench = new_bench()
  expect bench.refusal(line) == number
}

test "each range is accepted to its very ends, and refused just past them" {
  (line, lowest, highest) = each(
    ("VOLT CH1,#", 0.0, 30.0),
    ("CURR CH1,#", 0.0, 3.0),
    ("VOLT:RAMP CH1,#,1", 0.0, 30.0),
    ("CURR:RAMP CH1,#,1", 0.0, 3.0),
    ("VOLT:RAMP CH1,1,#", 0.0, 1e6),
    ("VOLT:PROT CH1,#", 0.0, 33.0),
    ("CURR:PROT CH1,#", 0.0, 3.3),
    ("SIM:ADV #", 0.0, 1e6),
    ("LOAD:RES CH1,#", 0.001, 1e9),
    ("LOAD:DIOD CH1,#,1", 0.1, 100.0),
    ("LOAD:CAP CH1,#,1", 1e-12, 1e4),
    ("LOAD:CAP CH1,1,1,#", 0.0, 100.0),
    ("LOAD:BATT CH1,#,100,1,1,50", 0.0, 100.0),
    ("LOAD:BATT CH1,3,#,1,1,50", 3.0, 100.0),
    ("LOAD:BATT CH1,3,4,#,1,50", 0.001, 1e4),
    ("LOAD:BATT CH1,3,4,1,1,#", 0.0, 100.0),
    ("LOAD:RAT CH2,1,#,1,1", 0.0, 1e6),
    ("LOAD:RAT CH2,1,1,#,1", 0.0, 1e6),
    ("LOAD:RAT CH2,1,1,1,#", 0.0, 1e6),
    ("LOAD:RAT CH2,1,1,1,1,#", 0.0, 1e6),
  )
  var bench = bench_after("VOLT CH1,5;OUTP CH1,ON;LOAD:RES CH2,1")
  expect bench.refusal(line.replace("#", "{each(lowest * 0.999 - 1e-15, highest * 1.001)}")) == -222
  expect bench.ask(line.replace("#", "{each(lowest, highest)}") + ";SIM:ADV 1;*OPC?") == "1"
}

// --- The error queue ---

test "errors are read back once each, oldest first" {
  var bench = new_bench()
  expect bench.ask("FIRST") == ""
  expect bench.ask("*IDN? 2") == ""
  expect bench.ask("SYST:ERR:COUN?") == "2"
  expect bench.ask("SYST:ERR?") == `-113,"Undefined header;FIRST"`
  expect bench.ask("SYST:ERR?") == `-108,"Parameter not allowed;*IDN? 2"`
  expect bench.ask("SYST:ERR?") == `0,"No error"`

  _ = bench.ask("THIRD")
  expect bench.ask("*CLS;SYST:ERR:COUN?") == "0"
}

test "an error quotes the command safely" {
  var bench = new_bench()
  _ = bench.ask("\"é\"\rX")
  expect bench.ask("SYST:ERR?") == `-113,"Undefined header;""??""?X"`
  _ = bench.ask("X".repeat(500))
  expect bench.ask("SYST:ERR?") == "-113,\"Undefined header;{"X".repeat(80)}\""
}

test "trips are queued in the order that they happened, ahead of a later error" {
  var bench = bench_after("VOLT:PROT CH1,8;VOLT:RAMP CH1,9,9;OUTP CH1,ON")
  _ = bench.ask("VOLT:PROT CH3,2;VOLT:RAMP CH3,9,9;OUTP CH3,ON")
  later = bench.instrument.last_seen + 1m
  if each(true, false) {
    bench.instrument.report(:line_too_long, later)
  } else {
    _ = bench.instrument.run_line("OOPS", later)
  }

  expect bench.ask("SYST:ERR?").starts_with(`301,"Overvoltage trip;CH3 at 2.0000`)
  expect bench.ask("SYST:ERR?").starts_with(`301,"Overvoltage trip;CH1 at 8.0000`)
  expect bench.ask("SYST:ERR?").starts_with("-")
}

test "trips at one instant are queued in the order of their channels" {
  var bench =
    bench_after("JOIN PAR,CH1,CH3;VOLT:RAMP CH1,9,9;VOLT:RAMP CH2,9,9;OUTP CH1,1;OUTP CH2,1")
  _ = bench.ask("VOLT:PROT CH1,2;VOLT:PROT CH2,2;VOLT:PROT CH3,2;SIM:ADV 9")
  expect bench.instrument.errors.entries.map(entry => entry.detail.first_bytes(3))
    == ["CH1", "CH2", "CH3"]
}

test "trips stay in order after the clock has reached its end" {
  var bench = new_bench()

  // A script gets there in about a million of the longest advances.
  _ = bench.instrument.supply.advance(40_000 * 365 * 24h)
  expect bench.ask("SIM:TIME?") == bench.ask("SIM:ADV 1;SIM:TIME?")

  _ = bench.ask("VOLT:PROT CH1,8;VOLT:RAMP CH1,9,9;OUTP CH1,ON")
  _ = bench.ask("VOLT:PROT CH3,2;VOLT:RAMP CH3,9,9;OUTP CH3,ON;SIM:ADV 9")
  expect bench.instrument.errors.entries.map(entry => entry.detail.first_bytes(3)) == ["CH3", "CH1"]
}

// --- Resets ---

test "a reset restores the settings, and leaves the loads" {
  var bench = bench_after("LOAD:RES CH3,10;VOLT CH3,30;CURR CH3,3;OUTP CH3,ON;*RST")
  expect bench.ask("VOLT? CH3;CURR? CH3;OUTP? CH3;LOAD? CH3") == `0.0000;1.0000;0;"RES 10"`
}

test "a reset leaves the unread errors, the time and the pause" {
  var bench = bench_after("SIM:PAUS ON;SIM:ADV 5")
  _ = bench.ask("FIRST")
  _ = bench.ask("SECOND")
  expect bench.ask("*RST;SIM:TIME?;SIM:PAUS?;SYST:ERR:COUN?") == "5.000000;1;2"
  expect bench.ask("SYST:ERR?;SYST:ERR?")
    == `-113,"Undefined header;FIRST";-113,"Undefined header;SECOND"`
}

// --- README.md's examples ---

const readme_session = """
  > SIM:PAUS ON
  > LOAD:RES CH1,100; LOAD:RAT CH1,1,NONE,NONE,0.25
  > LOAD:CAP CH1,100e-6,0.1; LOAD:RAT CH1,2,16,NONE,NONE
  > VOLT:PROT CH1,8; OUTP CH1,ON; VOLT:RAMP CH1,10,10
  > SIM:ADV 4; MEAS? CH1
  4.0000,0.0401,CV
  > SIM:ADV 6; OUTP? CH1
  0
  > OUTP:PROT:TRIP? CH1; LOAD:BURN?
  OVP;1
  > LOAD:PEAK? CH1,1; LOAD:STAT? CH1,2
  5.0000,0.0500,0.2500;OK
  > SYST:ERR?
  401,"Load burned;CH1 load 1 WATTS at 7.000010 s"
  > SYST:ERR?
  301,"Overvoltage trip;CH1 at 10.000002 s"
  > SYST:ERR?
  0,"No error"
  > LOAD:RES CH2,10; VOLT CH2,5; CURR CH2,1; OUTP CH2,ON; MEAS? CH2
  5.0000,0.5000,CV
  > VOLT CH2,12; MEAS? CH2
  10.0000,1.0000,CC
  > JOIN SER,CH2,CH3
  > SYST:ERR?
  201,"Channel is live;JOIN SER,CH2,CH3"
  > LOAD:BATT CH3,3,4.2,2,0.12,0; VOLT CH3,4.2; OUTP CH3,ON
  > SIM:ADV 3600; MEAS? CH3; LOAD? CH3
  3.7200,1.0000,CC;"BATT 3,4.2,2,0.12,50.0000"
  > SIM:ADV 3600; MEAS? CH3
  4.2000,0.3679,CV
  """

test "the examples run as shown, if the pause comes after 2 s" {
  var bench = new_bench(), session = List<Text>()
  _ = bench.instrument.run_line("", bench.instrument.last_seen + 2s)
  for line in readme_session.lines() {
    reply = bench.ask(line.strip_prefix("> ") else continue)
    session.push(line)
    if not reply.is_empty() { session.push(reply) }
  }

  expect session.join("\n") == readme_session
}
