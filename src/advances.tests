// What an advance has to find between its steps, however long it is.
import ./instrument { TestBench, bench_after, is_near_time, split_time }

// --- Trips ---

test "a peak that nobody measured still trips" {
  // The current rises to 1.5 A after 5 s, and is back at 0 after 10 s.
  var bench = bench_after("LOAD:RES CH1,10;CURR CH1,3;VOLT:RAMP CH1,30,10;CURR:RAMP CH1,0,10")
  expect bench.ask("CURR:PROT CH1,1.499;OUTP CH1,ON;SIM:ADV 1000;SYST:ERR?")
    == `302,"Overcurrent trip;CH1 at 4.996671 s"`
  expect bench.ask("OUTP? CH1;VOLT? CH1") == "0;30.0000"
}

test "a peak trips even if a ramp's start, middle and end lie in a line" {
  // Those are 12 V, 11 V and 10 V. The output gives current at first, and peaks at 12.6 V.
  var bench = bench_after("LOAD:BATT CH1,12,12,1e4,1,50;VOLT CH1,18;CURR CH1,0;VOLT:PROT CH1,12.5")
  expect bench.ask("OUTP CH1,ON;VOLT:RAMP CH1,0,1;CURR:RAMP CH1,2,1;SIM:ADV 1;SYST:ERR?")
    == `301,"Overvoltage trip;CH1 at 0.250001 s"`
}

test "a peak trips however long the advance, even if it hardly moves the loads' voltages" {
  // The two currents of 10 mA cancel at first. Their sum is over 5 mA from 0.1 s to 0.7 s.
  var bench = bench_after("LOAD:CAP CH1,100,0.001,5.00001;LOAD:CAP CH1,1000,0.001,4.99999")
  expect bench.ask("VOLT CH1,5;CURR:PROT CH1,0.005;OUTP CH1,ON;OUTP? CH1") == "1"
  expect bench.ask("SIM:ADV {each(1, 1_000_000)};OUTP:PROT:TRIP? CH1") == "OCP"
}

test "a peak in one channel's share of a series stack trips" {
  // The stack falls from 30 V to 0 as CH1's share of it rises, so CH1 peaks at 7.5 V.
  var bench = bench_after("JOIN SER,CH1,CH2;LOAD:RES CH1,10;CURR CH1,3;VOLT CH2,30;OUTP CH1,ON")
  seconds = each(7, 10, 13)
  _ = bench.ask("VOLT:RAMP CH1,30,{seconds};VOLT:PROT CH1,7.49995")
  _ = bench.ask("VOLT:RAMP CH2,0,{seconds};CURR:RAMP CH1,0,{seconds};SIM:ADV 0.07;SIM:ADV 100")
  expect bench.ask("OUTP:PROT:TRIP? CH1") == "OVP"
}

test "a trip is found even if a microsecond's change is too small for a float" {
  var bench = bench_after("LOAD:CAP CH1,1e4,1,10;CURR CH1,1e-6;VOLT CH1,20;VOLT:PROT CH1,10.00005")
  expect bench.ask("OUTP CH1,ON;SIM:ADV 4e5;OUTP? CH1;SIM:ADV 2e5;OUTP? CH1") == "1;0"
}

// --- Peaks and burns ---

test "a peak in watts is found where the volts and amps are both straight lines" {
  // The battery gives (12 - V) amps, so its watts peak at 6 V, between two steps.
  var bench = bench_after("LOAD:BATT CH1,12,12,1e4,2,50;JOIN PAR,CH1,CH2;CURR CH1,3;CURR CH2,3")
  _ = bench.ask("VOLT CH1,11.3;OUTP CH1,ON;VOLT:RAMP CH1,0,{each(1, 7, 1000)};SIM:ADV 1000")
  expect bench.ask("LOAD:PEAK? CH1,1") == "12.0000,6.0000,18.0000"
}

test "a peak is found at the corner between CV and CC" (seconds: u16) {
  // The ramps cross at 27 V and 2.7 A.
  var bench = bench_after("LOAD:RES CH1,10;CURR CH1,3;OUTP CH1,ON")
  _ = bench.ask("VOLT:RAMP CH1,30,{Int(seconds) + 100};CURR:RAMP CH1,0,{9 * (Int(seconds) + 100)}")
  expect bench.ask("SIM:ADV 1e6;LOAD:PEAK? CH1,1") == "27.0000,2.7000,72.9000"
}

test "a capacitor's peaks don't overshoot, however quickly it charges" {
  var bench = bench_after("LOAD:BATT CH1,12,12,1,0.1,50;LOAD:CAP CH1,1e{each(-12..0)},0.02")
  expect bench.ask("SIM:ADV 1e6;LOAD:PEAK? CH1,2").starts_with("12.0000,100.0000,")
}

test "a peak in watts that lies between two steps burns, just if it's over" {
  // The watts are 18 - (V - 6)^2 / 2, and the ramp reaches 6 V after 5.3 s.
  var bench = bench_after("LOAD:BATT CH1,12,12,1e4,2,50;JOIN PAR,CH1,CH2;CURR CH1,3;CURR CH2,3")
  limit = each(17.999997, 18.0)
  _ = bench.ask("VOLT CH1,11.3;OUTP CH1,ON;VOLT:RAMP CH1,0,11.3;LOAD:RAT CH1,1,NONE,NONE,{limit}")
  bench.pass_somehow(20s)
  expect if limit == 18.0 { bench.events().is_empty() } else { bench.has_burned("WATTS", 5.298) }
}

test "a load that settles exactly on its rating is safe, however the steps fall" (head: u16) {
  var bench = bench_after("LOAD:RES CH1,10;LOAD:RAT CH1,1,29,2.9,84.1;VOLT CH1,30;CURR CH1,2.9")
  _ = bench.ask("LOAD:CAP CH1,1e-3,0.01,{29.0 - F64(head) * 1e-9};OUTP CH1,ON")
  expect bench.ask("SIM:ADV {each(0.2, 0.5, 1e6)};LOAD:STAT? CH1,1;LOAD:PEAK? CH1,1")
    == "OK;29.0000,2.9000,84.1000"
}

// --- Small currents ---

test "one advance of any length finds an overvoltage that only microamps feed" {
  // The rail rises until the limit can take in 8.7 microamps. It's over 3.6 V for 132 ms.
  var ready = bench_after("LOAD:CAP CH1,100e-9,0.1,3.3;LOAD:BATT CH1,12,12,1,1e6,50;VOLT CH1,3.3")
  _ = ready.ask("CURR CH1,0;OUTP CH1,ON;CURR:RAMP CH1,0.01,100")
  advance = "SIM:ADV {each(0.5, 1.0, 2.0, 10.0, 100.0, 1e6)}"

  var protected = copy ready, rated = copy ready
  expect protected.ask("VOLT:PROT CH1,3.6;{advance};OUTP:PROT:TRIP? CH1") == "OVP"
  [trip] = protected.events() else panic("there should be one error")
  expect is_near_time(trip, "301 CH1", 0.0036)

  expect rated.ask("LOAD:RAT CH1,1,3.6,NONE,NONE;{advance};LOAD:BURN?;SYST:ERR:COUN?") == "1;1"
  expect rated.has_burned("VOLTS", 0.0036)

  expect ready.ask("{advance};LOAD:PEAK? CH1,1") == "5.7406,0.0000,0.0000"
}

test "one advance finds an overvoltage that nanoamps feed, behind a milliohm" {
  var bench = bench_after("LOAD:CAP CH1,1e-11,0.001,2;LOAD:BATT CH1,4,4,1,1e9,50;VOLT CH1,2")
  _ = bench.ask("CURR CH1,0;OUTP CH1,ON;CURR:RAMP CH1,1e-6,1e6;VOLT:PROT CH1,2.5")
  expect bench.ask("SIM:ADV 1e6;OUTP:PROT:TRIP? CH1") == "OVP"
}

// These would run out of time if they were taken in short steps.
test "an output that sits at its limit, or ramps beside it, still takes long steps" {
  (capacitor, drive) = each(
    ("1e-8,0.001,30", "CURR CH1,2.999999999997e-8"),
    ("1e-7,0.1,0", "CURR CH1,3e-8"),
    ("1e-5,0.001,30", "CURR CH1,2.5e-8;VOLT:RAMP CH1,0,1e6"),
  )
  var bench = bench_after("LOAD:CAP CH1,{capacitor};".repeat(15) + "LOAD:RES CH1,1e9;VOLT CH1,30")
  for _ in 0..20 {
    var fresh = copy bench
    expect fresh.ask("{drive};OUTP CH1,ON;SIM:ADV 1e6;MEAS:VOLT? CH1") == fresh.ask("VOLT? CH1")
  }
}

// A 3.3 V rail with a small capacitor, and one weak load that pulls it up or down.
type Leak = battery | capacitor | resistor | diode
type OhmsDecade = Int where 6 <= it <= 9
type Millis = Int where 1 <= it <= 100
data Rail { leak: Leak, decade: OhmsDecade, time_constant: Millis, rise_time: Millis }

// Its limit ramps up from 0, and takes the rise time to pass what 10 V would drive through the
// leak.
fn Rail.bench(self) -> TestBench {
  ohms = 10.0.powi(@decade)
  leak = match @leak {
    :battery => "BATT CH1,12,12,1,{ohms},50"
    :capacitor => "CAP CH1,1,{ohms},12"
    :resistor => "RES CH1,{ohms}"
    :diode => "DIOD CH1,3.3,{ohms}"
  }

  (farads, amps) = (F64(@time_constant) / 1e3 / ohms, 1e6 / ohms / F64(@rise_time))
  bench_after(
    "LOAD:CAP CH1,{max(farads, 1e-12)},0.1,3.3;LOAD:{leak};CURR CH1,0;CURR:RAMP CH1,{amps},100"
  )
}

test "one advance trips, burns and peaks as many do, however small the currents" (rail: Rail) {
  set_time_limit(120s)
  setting = each("VOLT CH1,3.3", "VOLT CH1,30", "VOLT CH1,3.3;VOLT:RAMP CH1,30,10")
  watch = each(
    "VOLT:PROT CH1,3.6",
    "LOAD:RAT CH1,1,3.6,NONE,NONE",
    "LOAD:RAT CH1,1,3.29,NONE,NONE,5",
    "LOAD:PEAK:CLE CH1",
  )
  var whole = rail.bench()
  _ = whole.ask("{setting};OUTP CH1,ON;{watch}")

  // Each of these is about as long as all before it, so one is on the scale of any transient.
  var split = copy whole
  for doublings in 0..25 { _ = split.ask("SIM:ADV {2.pow(doublings)}e-6") }
  _ = whole.ask("SIM:ADV {split.ask("SIM:TIME?")}")

  (found, wanted) = (whole.events(), split.events())
  expect found.size == wanted.size
  for at, event in wanted {
    (what, seconds) = split_time(event)
    expect is_near_time(found[at], what, seconds)
  }

  if wanted.is_empty() {
    expect whole.snapshot()
      .find_component(0, 0).peaks.volts
      .is_near(split.snapshot().find_component(0, 0).peaks.volts, 1e-3)
  }
}
