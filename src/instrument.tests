// An instrument with the helpers that every test of commands shares.
pub type TestBench { instrument: Instrument }

pub fn new_bench() -> TestBench { TestBench { instrument: Instrument(Clock.monotonic()) } }

// Returns an instrument that has run these commands without an error.
pub fn bench_after(line: Str) -> TestBench {
  var bench = new_bench()
  _ = bench.ask(line)
  expect bench.ask("SYST:ERR?") == `0,"No error"`
  bench
}

// Returns the reply to a line, or "" if it has none. No real time passes.
pub fn TestBench.ask(edit self, line: Str) -> Text {
  @instrument.run_line(line, @instrument.last_seen) else ""
}

// Runs a command that must be refused and change nothing, and returns its error's number.
pub fn TestBench.refusal(edit self, line: Str) -> Int? {
  before = copy @instrument.supply
  expect @ask(line) == ""
  expect @instrument.supply == before
  @instrument.errors.pop()?.code.number
}

// Takes every error, and returns the number and the detail of each.
pub fn TestBench.events(edit self) -> List<Text> {
  events = @instrument.errors.entries.map(entry => "{entry.code.number} {entry.detail}")
  @instrument.errors.clear()
  events
}

// Returns a copy of the supply, for what no query shows exactly.
pub fn TestBench.snapshot(self) -> Supply { @instrument.supply }

// Lets the time pass in one advance, in many, or on the real clock.
pub fn TestBench.pass_somehow(edit self, span: Duration) {
  count = each(1, 7, 100)
  is_real = each(false, true)
  for _ in 0..count {
    if is_real {
      _ = @instrument.run_line("", @instrument.last_seen + span / count)
    } else {
      _ = @ask("SIM:ADV {(span / count).float_seconds()}")
    }
  }
}

// Splits an event such as "301 CH1 at 2.5 s", or a state such as "BURNED,AMPS,2.5", into what
// happened and when.
pub fn split_time(event: Str) -> (Text, F64) {
  (what, time) = if event.ends_with(" s") { event.cut_text(" at ") } else { event.cut_last(',') }
  (copy what, time?.trim_suffix(" s").to_float() else panic("{event} has no time"))
}

// Returns whether the event is this one, within 0.1 ms of this time.
pub fn is_near_time(event: Str, what: Str, seconds: F64) -> Bool {
  (found, time) = split_time(event)
  found == what and time.is_near(seconds, 1e-4)
}

// Returns whether CH1's first load burned from this cause, at about this time.
pub fn TestBench.has_burned(edit self, cause: Str, seconds: F64) -> Bool {
  is_near_time(@ask("LOAD:STAT? CH1,1"), "BURNED,{cause}", seconds)
}

test "errors are read back once each, oldest first" {
  var bench = new_bench()
  expect bench.ask("FIRST") == ""
  expect bench.ask("*IDN? 2") == ""
  expect bench.ask("SYST:ERR:COUN?") == "2"
  expect bench.ask("SYST:ERR?") == `-113,"Undefined header;FIRST"`
  expect bench.ask("SYST:ERR?") == `-108,"Parameter not allowed;*IDN? 2"`
  expect bench.ask("SYST:ERR?") == `0,"No error"`

  _ = bench.ask("THIRD")
  expect bench.ask("*CLS;SYST:ERR:COUN?") == "0"
}

test "a line's replies are joined, and it stops at its first error" {
  var bench = new_bench()
  expect bench.ask(" *OPC? ;; *OPC?;OOPS;*CLS;*OPC?") == "1;1"
  expect bench.ask("SYST:ERR:COUN?") == "1"
}

test "a command is spelled from its start, and seconds go to the nearest microsecond" {
  var bench = new_bench()
  expect bench.ask("VOLT:PROT CH1,5;PROT? CH1") == ""
  expect bench.ask("SYST:ERR?;VOLT:PROT? CH1") == `-113,"Undefined header;PROT? CH1";5.0000`
  expect bench.ask("VOLT:RAMP CH1,4,4e-7;VOLT? CH1;VOLT:RAMP CH1,2,6e-7;VOLT? CH1;VOLT:RAMP? CH1")
    == "4.0000;4.0000;0.000001"
  expect bench.events().is_empty()
}

test "an error quotes the command safely" {
  var bench = new_bench()
  _ = bench.ask("\"é\"\rX")
  expect bench.ask("SYST:ERR?") == `-113,"Undefined header;""??""?X"`
  _ = bench.ask("X".repeat(500))
  expect bench.ask("SYST:ERR?") == "-113,\"Undefined header;{"X".repeat(80)}\""
}

test "a bad argument is refused" {
  (line, number) = each(
    ("VOLT CH1,30.001", -222),
    ("VOLT CH1,-1", -222),
    ("CURR CH1,3.001", -222),
    ("CURR:PROT CH1,3.31", -222),
    ("VOLT:RAMP CH1,31,1", -222),
    ("VOLT:RAMP CH1,5,-1", -222),
    ("SIM:ADV 1e300", -222),
    ("LOAD:CAP CH1,0,1", -222),
    ("LOAD:BATT CH1,4.2,3,1,0.1,50", -222),
    ("LOAD:BATT CH1,3,4.2,1,0.1,101", -222),
    ("LOAD:RES CH1,0", -222),
    ("LOAD:REM CH1,0", -222),
    ("LOAD:REM CH1,1.5", -104),
    ("VOLT CH1,nan", -104),
    ("VOLT CH1,5V", -104),
    ("VOLT CH4,1", -224),
    ("OUTP CH1,2", -224),
    ("JOIN SER,CH1,CH1", -224),
    ("JOIN BOTH,CH1,CH2", -224),
    ("JOIN SER,CH1", -109),
    ("VOLT CH1", -109),
    ("VOLT ,5", -109),
    ("MEAS?", -109),
    ("VOLT CH1,1,5", -108),
    ("LOAD:RAT CH1,1,1,1,1", 102),
    ("LOAD:RAT? CH1,1", 102),
    ("LOAD:STAT? CH1,1", 102),
    ("LOAD:BURN? CH1", -108),
    ("LOAD:PEAK? CH1,1", 102),
    ("LOAD:PEAK:CLE CH1,1", -108),
    ("LOAD:RAT CH1,0,1,1,1", -222),
    ("LOAD:RAT CH1,1,1,1", -109),
    ("LOAD:RAT CH1,1,1,1,1,,OPEN", -109),
    ("LOAD:RAT CH1,1,1,NO,1", -104),
    ("LOAD:RAT CH1,1,1,1,1,NONE", -104),
    ("LOAD:RAT CH1,1,1,1,1,SHORT", -104),
    ("LOAD:RAT CH1,1,1,1,1,0,SHO", -224),
    ("LOAD:RAT CH1,1,1,1,1,0,OPEN,1", -108),
    ("*SAV 10", -222),
    ("*SAV -1", -222),
    ("*SAV 1.5", -104),
    ("*SAV", -109),
    ("*SAV 1,2", -108),
    ("*RCL 10", -222),
    ("*RCL -1", -222),
    ("*RCL 1.0", -104),
    ("*RCL", -109),
    ("*RCL 1,2", -108),
  )
  var bench = new_bench()
  expect bench.refusal(line) == number
}

test "each range is accepted to its very ends, and refused just past them" {
  (line, lowest, highest) = each(
    ("VOLT CH1,#", 0.0, 30.0),
    ("CURR CH1,#", 0.0, 3.0),
    ("VOLT:RAMP CH1,#,1", 0.0, 30.0),
    ("CURR:RAMP CH1,#,1", 0.0, 3.0),
    ("VOLT:RAMP CH1,1,#", 0.0, 1e6),
    ("VOLT:PROT CH1,#", 0.0, 33.0),
    ("CURR:PROT CH1,#", 0.0, 3.3),
    ("SIM:ADV #", 0.0, 1e6),
    ("LOAD:RES CH1,#", 0.001, 1e9),
    ("LOAD:DIOD CH1,#,1", 0.1, 100.0),
    ("LOAD:CAP CH1,#,1", 1e-12, 1e4),
    ("LOAD:CAP CH1,1,1,#", 0.0, 100.0),
    ("LOAD:BATT CH1,#,100,1,1,50", 0.0, 100.0),
    ("LOAD:BATT CH1,3,#,1,1,50", 3.0, 100.0),
    ("LOAD:BATT CH1,3,4,#,1,50", 0.001, 1e4),
    ("LOAD:BATT CH1,3,4,1,1,#", 0.0, 100.0),
    ("LOAD:RAT CH2,1,#,1,1", 0.0, 1e6),
    ("LOAD:RAT CH2,1,1,#,1", 0.0, 1e6),
    ("LOAD:RAT CH2,1,1,1,#", 0.0, 1e6),
    ("LOAD:RAT CH2,1,1,1,1,#", 0.0, 1e6),
  )
  var bench = bench_after("VOLT CH1,5;OUTP CH1,ON;LOAD:RES CH2,1")
  expect bench.refusal(line.replace("#", "{each(lowest * 0.999 - 1e-15, highest * 1.001)}")) == -222
  expect bench.ask(line.replace("#", "{each(lowest, highest)}") + ";SIM:ADV 1;*OPC?") == "1"
}

test "a reset restores the settings, and leaves the loads" {
  var bench = bench_after("LOAD:RES CH3,10;VOLT CH3,30;CURR CH3,3;OUTP CH3,ON;*RST")
  expect bench.ask("VOLT? CH3;CURR? CH3;OUTP? CH3;LOAD? CH3") == `0.0000;1.0000;0;"RES 10"`
}

test "a reset leaves the unread errors, the time and the pause" {
  var bench = bench_after("SIM:PAUS ON;SIM:ADV 5")
  _ = bench.ask("FIRST")
  _ = bench.ask("SECOND")
  expect bench.ask("*RST;SIM:TIME?;SIM:PAUS?;SYST:ERR:COUN?") == "5.000000;1;2"
  expect bench.ask("SYST:ERR?;SYST:ERR?")
    == `-113,"Undefined header;FIRST";-113,"Undefined header;SECOND"`
}

test "trips are queued in the order that they happened, ahead of a later error" {
  var bench = bench_after("VOLT:PROT CH1,8;VOLT:RAMP CH1,9,9;OUTP CH1,ON")
  _ = bench.ask("VOLT:PROT CH3,2;VOLT:RAMP CH3,9,9;OUTP CH3,ON")
  later = bench.instrument.last_seen + 1m
  if each(true, false) {
    bench.instrument.report(:line_too_long, later)
  } else {
    _ = bench.instrument.run_line("OOPS", later)
  }

  expect bench.ask("SYST:ERR?").starts_with(`301,"Overvoltage trip;CH3 at 2.0000`)
  expect bench.ask("SYST:ERR?").starts_with(`301,"Overvoltage trip;CH1 at 8.0000`)
  expect bench.ask("SYST:ERR?").starts_with("-")
}

test "trips at one instant are queued in the order of their channels" {
  var bench =
    bench_after("JOIN PAR,CH1,CH3;VOLT:RAMP CH1,9,9;VOLT:RAMP CH2,9,9;OUTP CH1,1;OUTP CH2,1")
  _ = bench.ask("VOLT:PROT CH1,2;VOLT:PROT CH2,2;VOLT:PROT CH3,2;SIM:ADV 9")
  expect bench.instrument.errors.entries.map(entry => entry.detail.first_bytes(3))
    == ["CH1", "CH2", "CH3"]
}

test "trips stay in order after the clock has reached its end" {
  var bench = new_bench()

  // A script gets there in about a million of the longest advances.
  _ = bench.instrument.supply.advance(40_000 * 365 * 24h)
  expect bench.ask("SIM:TIME?") == bench.ask("SIM:ADV 1;SIM:TIME?")

  _ = bench.ask("VOLT:PROT CH1,8;VOLT:RAMP CH1,9,9;OUTP CH1,ON")
  _ = bench.ask("VOLT:PROT CH3,2;VOLT:RAMP CH3,9,9;OUTP CH3,ON;SIM:ADV 9")
  expect bench.instrument.errors.entries.map(entry => entry.detail.first_bytes(3)) == ["CH3", "CH1"]
}

test "a save fills its own slot, and changes nothing else" {
  var bench = bench_after("LOAD:RES CH1,10;LOAD:RAT CH1,1,1,NONE,NONE,9;OUTP CH1,ON")
  _ = bench.ask("VOLT:RAMP CH1,10,10;SIM:ADV 4;OOPS")
  before = bench.snapshot()
  slot = each(0..10)
  expect bench.ask("*SAV {slot};SYST:ERR:COUN?;SIM:TIME?") == "1;4.000000"
  after = bench.snapshot()
  expect after.channels == before.channels and after.board == before.board
  for at, setup in after.setups { expect (setup is not none) == (at == slot) }
}

test "a slot that was never saved can't be recalled" {
  var bench = bench_after("*SAV 4;*SAV 6;VOLT:RAMP CH1,5,5")
  expect bench.refusal("*RCL 5;OUTP CH1,ON") == 203
  _ = bench.ask("*RCL 5")
  expect bench.ask("SYST:ERR?") == `203,"No such setup;*RCL 5"`
}

test "recalls move between two voltages, each with close protection" {
  var bench = bench_after("LOAD:RES CH2,100;VOLT CH2,5;VOLT:PROT CH2,5.5;OUTP CH2,ON;*SAV 1")
  expect bench.ask("VOLT:PROT CH2,13;VOLT CH2,12;*SAV 2;*RCL 1;MEAS? CH2;*RCL 2;MEAS? CH2")
    == "5.0000,0.0500,CV;12.0000,0.1200,CV"
  expect bench.events().is_empty()
}

test "recalls drive an LED by voltage, and then by current" {
  var bench = bench_after("LOAD:DIOD CH3,2,10;LOAD:RAT CH3,1,NONE,0.03,NONE")
  _ = bench.ask("VOLT CH3,2.2;OUTP CH3,ON;*SAV 1;CURR CH3,0.024;VOLT CH3,12;*SAV 2")
  expect bench.ask("*RCL 1;MEAS? CH3;*RCL 2;MEAS? CH3;LOAD:STAT? CH3,1;LOAD:PEAK? CH3,1")
    == "2.2000,0.0200,CV;2.2400,0.0240,CC;OK;2.2400,0.0240,0.0538"
  expect bench.events().is_empty()
}

test "a ramp is saved at the level that it has reached, and carries on until a recall" {
  var bench = bench_after("*SAV 3;VOLT:RAMP CH1,10,10;SIM:ADV 4;*SAV 3;SIM:ADV 2")
  expect bench.ask("VOLT? CH1;*RCL 3;VOLT:RAMP? CH1;SIM:ADV 10;VOLT? CH1")
    == "6.0000;0.000000;4.0000"
  expect bench.events().is_empty()
}

test "a recall joins a 48 V stack, and another separates it" {
  var bench = bench_after("*SAV 0;LOAD:RES CH1,100;JOIN SER,CH1,CH2;VOLT CH1,24;VOLT CH2,24")
  expect bench.ask("CURR CH1,2;*SAV 9;*RST;*RCL 9;JOIN?;CURR? CH2;OUTP CH1,ON;MEAS:TOT? CH1")
    == "SER,CH1,CH2;2.0000;48.0000,0.4800,CV"
  expect bench.ask("OUTP CH1,OFF;*RCL 0;JOIN?;CURR? CH2") == "NONE;1.0000"
  expect bench.events().is_empty()
}

test "the wrong setup for the board burns it" {
  var bench = bench_after("VOLT CH1,12;OUTP CH1,ON;*SAV 4;*RST;LOAD:RES CH1,100")
  expect bench.ask("LOAD:RAT CH1,1,3.6,NONE,NONE;*RCL 4;LOAD:BURN?;MEAS? CH1")
    == "1;12.0000,0.0000,CV"
  expect bench.events() == ["401 CH1 load 1 VOLTS at 0.000000 s"]
}

test "a recalled protection level trips the recalled partners, and stops the board there" {
  var bench = bench_after("JOIN SER,CH1,CH2;VOLT CH1,12;CURR:PROT CH2,0.1;OUTP CH1,ON;*SAV 4;*RST")
  (rating, burns) = each((10.0, 0), (3.6, 1))
  _ = bench.ask("LOAD:RES CH1,100;LOAD:RAT CH1,1,{rating},NONE,NONE")
  expect bench.ask("*RCL 4;OUTP? CH1;LOAD:PEAK? CH1,1") == "0;10.0000,0.1000,1.0000"
  expect bench.events().join(";")
    == "302 CH2 at 0.000000 s" + ";401 CH1 load 1 VOLTS at 0.000000 s".repeat(burns)
  expect bench.ask("LOAD:CLE CH1;OUTP:PROT:CLE CH1;*RCL 4;MEAS? CH1") == "12.0000,0.0000,CV"
}

test "a recall can't change the join of a channel that stays on" {
  joins = ["SEP", "JOIN SER,CH1,CH2", "JOIN PAR,CH1,CH2", "JOIN SER,CH1,CH2,CH3"]
  (saved, present) = (each(joins), each(joins))
  (saved_switch, present_switch) = (each(0, 1), each(0, 1))
  var bench = bench_after("{saved};VOLT CH1,5;OUTP CH1,{saved_switch};*SAV 1")
  state = "JOIN?;OUTP? CH1;OUTP? CH2;OUTP? CH3;VOLT? CH1"
  wanted = bench.ask(state)
  _ = bench.ask("*RST;{present};VOLT:RAMP CH1,9,9;OUTP CH1,{present_switch}")
  if saved != present and saved_switch == 1 and present_switch == 1 {
    expect bench.refusal("*RCL 1") == 201
  } else {
    expect bench.ask("*RCL 1;{state}") == wanted
  }
}

test "a live channel doesn't stop a recall from joining or separating the others" {
  var bench = bench_after("OUTP CH3,ON;*SAV 0;JOIN PAR,CH1,CH2;OUTP CH1,ON;*SAV 1")
  expect bench.ask("*RCL 0;JOIN?;OUTP? CH3;*RCL 1;JOIN?;OUTP? CH3") == "NONE;1;PAR,CH1,CH2;1"
}

test "a recall clears no trip, and can't switch on a tripped channel or its partner" {
  var bench = bench_after("OUTP CH2,ON;*SAV 1;*RST;JOIN SER,CH1,CH2;OUTP CH1,ON;*SAV 2;*RST")
  _ = bench.ask("OUTP CH1,ON;*SAV 3;*RST;{each("SEP", "JOIN PAR,CH1,CH2")}")
  _ = bench.ask("VOLT CH2,5;VOLT:PROT CH2,4;OUTP CH2,ON")
  expect bench.events() == ["301 CH2 at 0.000000 s"]
  expect bench.refusal("*RCL {each(1, 2)}") == 202
  expect bench.ask("*RCL 3;OUTP? CH1;OUTP? CH2;OUTP:PROT:TRIP? CH2") == "1;0;OVP"
}

test "a recall with two reasons to be refused gives the live channel ahead of the trip" {
  var bench = bench_after("JOIN SER,CH1,CH2;OUTP CH1,ON;*SAV 1;*RST;OUTP CH1,ON")
  _ = bench.ask("VOLT CH2,5;VOLT:PROT CH2,4;OUTP CH2,ON")
  expect bench.events() == ["301 CH2 at 0.000000 s"]
  expect bench.refusal("*RCL 1") == 201
  _ = bench.ask("OUTP CH1,OFF;*RCL 1")
  expect bench.events() == ["202 *RCL 1"]
  expect bench.ask("OUTP:PROT:CLE CH2;*RCL 1;JOIN?;OUTP? CH2") == "SER,CH1,CH2;1"
  expect bench.events().is_empty()
}

test "a recall doesn't restart the count of a load that stays over its rating" {
  var bench = bench_after("LOAD:RES CH1,10;LOAD:RAT CH1,1,4,NONE,NONE,3;VOLT CH1,5;OUTP CH1,ON")
  _ = bench.ask("*SAV 1;VOLT CH1,6;SIM:ADV 2;*RCL 1;SIM:ADV 2")
  expect bench.events() == ["401 CH1 load 1 VOLTS at 3.000000 s"]
}

test "a recall never lets go of a load that only the output is holding down" {
  var bench = bench_after("VOLT CH1,5;OUTP CH1,ON;LOAD:BATT CH1,12,12,1,10,50;LOAD:RES CH1,1e3")
  expect bench.ask("LOAD:RAT CH1,2,6,NONE,NONE;*SAV 1;VOLT CH1,4;*RCL 1;LOAD:PEAK? CH1,2")
    == "5.0000,0.0050,0.0250"
  expect bench.events().is_empty()
}
