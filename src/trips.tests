// When an output trips, and what its loads go through as it does.
import ./instrument { bench_after }
import ./stress { Stress }

// --- Tripping and clearing ---

test "a trip is reported, and holds the output off until it's cleared" {
  var bench =
    bench_after("LOAD:RES CH1,10;VOLT CH1,3;VOLT:PROT CH1,6;CURR:PROT CH1,0.3;OUTP CH1,ON")
  expect bench.ask("VOLT:PROT? CH1;CURR:PROT? CH1;OUTP:PROT:TRIP? CH1") == "6.0000;0.3000;NONE"
  expect bench.ask("VOLT CH1,3.001;VOLT CH1,1;MEAS? CH1;OUTP:PROT:TRIP? CH1")
    == "0.0000,0.0000,OFF;OCP"
  expect bench.ask("SYST:ERR?") == `302,"Overcurrent trip;CH1 at 0.000000 s"`
  expect bench.refusal("OUTP CH1,ON") == 202
  expect bench.ask("OUTP:PROT:CLE CH1;OUTP? CH1;OUTP CH1,ON;MEAS? CH1") == "0;1.0000,0.1000,CV"
  expect bench.ask("VOLT:PROT CH1,0.9;OUTP:PROT:TRIP? CH1;SYST:ERR?")
    == `OVP;301,"Overvoltage trip;CH1 at 0.000000 s"`
  expect bench.ask("*RST;OUTP:PROT:TRIP? CH1;VOLT:PROT? CH1") == "NONE;33.0000"
}

test "protection goes by what's measured, and not by what's set" {
  var bench = bench_after("LOAD:RES CH1,4;VOLT:PROT CH1,5;VOLT CH1,30;OUTP CH1,ON")
  expect bench.ask("MEAS? CH1;LOAD:CLE CH1;OUTP:PROT:TRIP? CH1") == "4.0000,1.0000,CC;OVP"
}

test "a capacitor's inrush trips, and a ramp avoids that" {
  var bench = bench_after("LOAD:CAP CH1,0.01,0.001;CURR:PROT CH1,0.101;VOLT CH1,10")
  expect bench.ask("OUTP CH1,ON;OUTP:PROT:TRIP? CH1;OUTP:PROT:CLE CH1") == "OCP"
  expect bench.ask("VOLT CH1,0;OUTP CH1,ON;VOLT:RAMP CH1,10,1;SIM:ADV 0.5;MEAS? CH1")
    == "5.0000,0.1000,CV"
  expect bench.ask("SIM:ADV 1;MEAS? CH1") == "10.0000,0.0000,CV"
}

test "a trip turns off the channel's partners, and no others" {
  var bench = bench_after("JOIN {each("SER", "PAR")},CH1,CH3;VOLT CH3,5;OUTP CH1,ON;OUTP CH2,ON")
  expect bench.ask("VOLT:PROT CH3,4;OUTP? CH1;OUTP? CH2;OUTP? CH3") == "0;1;0"
  expect bench.ask("OUTP:PROT:TRIP? CH1;OUTP:PROT:TRIP? CH3") == "NONE;OVP"
  expect bench.ask("SYST:ERR?;SYST:ERR?") == `301,"Overvoltage trip;CH3 at 0.000000 s";0,"No error"`
  expect bench.refusal("OUTP CH1,ON") == 202
  expect bench.ask("VOLT:PROT CH3,5;OUTP:PROT:CLE CH1;OUTP CH1,ON;OUTP? CH3") == "1"
}

test "joining a tripped channel doesn't get it switched on" {
  var bench = bench_after("VOLT CH1,5;OUTP CH1,ON")
  _ = bench.ask("VOLT:PROT CH1,4;*CLS;JOIN SER,CH1,CH2")
  expect bench.refusal("OUTP CH2,ON") == 202
}

test "one channel's share trips a parallel pair, and the trip stays with that channel" {
  var bench = bench_after("JOIN PAR,CH1,CH2;CURR CH1,3;LOAD:RES CH1,4;CURR:PROT CH2,0.5")
  expect bench.ask("VOLT CH1,12;OUTP CH1,ON;LOAD:PEAK? CH1,1") == "8.0000,2.0000,16.0000"
  expect bench.ask("OUTP:PROT:TRIP? CH1;OUTP:PROT:TRIP? CH2") == "NONE;OCP"
  expect bench.events() == ["302 CH2 at 0.000000 s"]
  expect bench.ask("SEP;OUTP CH1,ON;MEAS? CH1;VOLT? CH2") == "12.0000,3.0000,CV;12.0000"
  expect bench.refusal("OUTP CH2,ON") == 202
  expect bench.events().is_empty()
}

// --- How far a trip lets the loads go ---

test "protection saves the board" {
  rating = each(6.0, 5.5)
  var bench = bench_after("LOAD:RES CH1,100;LOAD:RAT CH1,1,{rating},NONE,NONE;VOLT:PROT CH1,5.5")
  expect bench.ask("VOLT CH1,5;OUTP CH1,ON;VOLT CH1,12;LOAD:STAT? CH1,1;LOAD:PEAK? CH1,1")
    == "OK;5.5000,0.0550,0.3025"
  expect bench.events() == ["301 CH1 at 0.000000 s"]
}

test "a peak goes as far as the protection level, and leaves out what the trip cut off" {
  var bench = bench_after("LOAD:RES CH1,100;VOLT:PROT CH1,5.5;VOLT CH1,5;OUTP CH1,ON")
  change =
    each("VOLT CH1,12", "VOLT:RAMP CH1,15,1e-4", "VOLT:RAMP CH1,15,0.01", "VOLT:RAMP CH1,14,100")
  expect bench.ask("{change};SIM:ADV 1e6;OUTP? CH1;LOAD:PEAK? CH1,1") == "0;5.5000,0.0550,0.3025"
}

test "a trip at a load's own limit saves it, unless a microsecond overcharges it" {
  (load, events) = each(
    ("RES CH1,100;VOLT:RAMP CH1,10,1", ["301"]),
    ("CAP CH1,1e-7,0.001;VOLT CH1,30", ["301", "401"]),
  )
  var bench = bench_after("LOAD:{load};LOAD:RAT CH1,1,5.5,NONE,NONE;VOLT:PROT CH1,5.5;OUTP CH1,ON")
  bench.pass_somehow(1s)
  expect bench.events().map(event => event.first_bytes(3)) == events
}

test "protection that's set too high doesn't save a part, unless the part can wait" {
  (seconds, burns) = each((0.0, 1), (0.001, 0))
  var bench = bench_after("LOAD:RES CH1,100;LOAD:RAT CH1,1,3.6,NONE,NONE,{seconds}")
  expect bench.ask("VOLT:PROT CH1,12;OUTP CH1,ON;VOLT CH1,24;MEAS? CH1;LOAD:BURN?;LOAD:PEAK? CH1,1")
    == "0.0000,0.0000,OFF;{burns};12.0000,0.1200,1.4400"
  _ = bench.ask("SIM:ADV 1")
  expect bench.events().join(";")
    == "301 CH1 at 0.000000 s" + ";401 CH1 load 1 VOLTS at 0.000000 s".repeat(burns)
}

test "current protection lets an LED go as far as its level" {
  var bench = bench_after("LOAD:DIOD CH3,2,10;LOAD:RAT CH3,1,NONE,0.03,NONE;CURR:PROT CH3,0.5")
  expect bench.ask("VOLT CH3,12;OUTP CH3,ON;LOAD:PEAK? CH3,1") == "7.0000,0.5000,3.5000"
  expect bench.events() == ["302 CH3 at 0.000000 s", "401 CH3 load 1 AMPS at 0.000000 s"]
}

test "passing both levels at once is an overvoltage, and the load stops at the nearer one" {
  var bench = bench_after("LOAD:RES CH1,10;CURR CH1,3;VOLT:PROT CH1,12;CURR:PROT CH1,0.5")
  expect bench.ask("VOLT CH1,20;OUTP CH1,ON;OUTP:PROT:TRIP? CH1;LOAD:PEAK? CH1,1")
    == "OVP;5.0000,0.5000,2.5000"
  expect bench.events() == ["301 CH1 at 0.000000 s"]
}

test "a stack rises until one of its channels is at its level" {
  var bench = bench_after("LOAD:RES CH1,100;LOAD:RAT CH1,1,15,NONE,NONE;JOIN SER,CH1,CH2")
  expect bench.ask("VOLT CH1,20;VOLT CH2,10;VOLT:PROT CH1,12;OUTP CH1,ON;LOAD:PEAK? CH1,1")
    == "18.0000,0.1800,3.2400"
  expect bench.events() == ["301 CH1 at 0.000000 s", "401 CH1 load 1 VOLTS at 0.000000 s"]
}

test "a trip adds nothing to a load that holds itself past the level" {
  var bench = bench_after("LOAD:CAP CH1,1,0.01,12;LOAD:RAT CH1,1,NONE,1,NONE;VOLT CH1,12")
  expect bench.ask("OUTP CH1,ON;VOLT:PROT CH1,5;LOAD:STAT? CH1,1;LOAD:PEAK? CH1,1")
    == "OK;12.0000,0.0000,0.0000"
  expect bench.events() == ["301 CH1 at 0.000000 s"]
}

test "a battery is pulled down as far as the current protection lets it" {
  var bench = bench_after("LOAD:BATT CH2,12,12,1,1,50;CURR CH2,3;CURR:PROT CH2,1")
  expect bench.ask("OUTP CH2,ON;LOAD:PEAK? CH2,1") == "12.0000,1.0000,11.0000"
  expect bench.events() == ["302 CH2 at 0.000000 s"]
}

test "a level that the loads start on, and never pass, doesn't stop them short" {
  (setup, peaks) = each(
    ("LOAD:BATT CH1,12,12,1,1,50;VOLT:PROT CH1,12;CURR:PROT CH1,0.5", "12.0000,0.5000,5.7500"),
    ("LOAD:DIOD CH1,12,1;CURR:PROT CH1,0;VOLT CH1,12", "11.0000,0.0000,0.0000"),
  )
  var bench = bench_after(setup)
  expect bench.ask("OUTP CH1,ON;OUTP:PROT:TRIP? CH1;LOAD:PEAK? CH1,1") == "OCP;{peaks}"
}

test "loads burn at the level first, and then with the output off" {
  var bench = bench_after("VOLT CH1,5;OUTP CH1,ON;LOAD:RES CH1,1e3;LOAD:BATT CH1,12,12,1,10,50")
  _ = bench.ask("LOAD:RES CH1,10;LOAD:RAT CH1,1,7,NONE,NONE;LOAD:RAT CH1,2,NONE,0.75,NONE")
  _ = bench.ask("LOAD:RAT CH1,3,5.5,NONE,NONE;VOLT:PROT CH1,6.5;VOLT CH1,12")
  expect bench.ask("LOAD:PEAK? CH1,3") == "6.5000,0.6500,4.2250"
  expect bench.events() == ["301 CH1", "401 CH1 load 3 VOLTS", "401 CH1 load 1 VOLTS"].map(
    event => "{event} at 0.000000 s"
  )
}

type Volts = Int where 0 <= it <= 30
type Tenths = Int where 0 <= it <= 30  // of an amp
type Part = resistor | diode(Volts) | capacitor(Volts) | battery(Volts)
type Parts = List<Part> where 1 <= it.size <= 3

fn Part.command(self) -> Text {
  match self {
    :resistor => "LOAD:RES CH1,20"
    :diode(knee) => "LOAD:DIOD CH1,{knee + 1},5"
    :capacitor(volts) => "LOAD:CAP CH1,1,10,{volts}"
    :battery(volts) => "LOAD:BATT CH1,{volts},{volts},1,4,50"
  }
}

// What switching on at one setting did: whether it tripped, and each load's highest readings.
data Outcome { set_volts: F64, has_tripped: Bool, peaks: List<Stress> }

test "a mistake that trips is never kinder to a load than a smaller one that doesn't" (
  parts: Parts,
  max_volts: Volts,
  max_amps: Tenths,
) {
  (wiring, stacked) = each(("SEP", 1.0), ("JOIN PAR,CH1,CH2", 1.0), ("JOIN SER,CH1,CH2", 2.0))
  var ready = bench_after("{wiring};CURR CH1,3;{parts.map(part => part.command()).join(";")}")
  _ = ready.ask("LOAD:PEAK:CLE CH1;VOLT:PROT CH1,{max_volts};CURR:PROT CH1,{max_amps}e-1")
  (resting, highest) = (ready.snapshot().measure_output(0).volts, F64(max_volts) * stacked)
  outcomes = List.filled_by(31, volts => {
    var bench = copy ready
    has_tripped = bench.ask("VOLT CH1,{volts};VOLT CH2,{volts};OUTP CH1,ON;OUTP? CH1") == "0"
    peaks = bench.snapshot().channels[0].components.map(component => component.peaks)
    Outcome { set_volts: F64(volts) * stacked, has_tripped, peaks }
  })

  for worse in outcomes.filter(outcome => outcome.has_tripped) {
    // Protection does save a load from what lies beyond its level.
    expect worse.peaks.all(peak => peak.volts <= max(resting, highest) + 1e-9)
    if resting > highest { continue }

    (low, high) = (min(resting, worse.set_volts), max(resting, worse.set_volts))
    for smaller in outcomes.filter(each => not each.has_tripped and low <= each.set_volts <= high) {
      for at, peak in smaller.peaks {
        expect worse.peaks[at].volts >= peak.volts - 1e-6
        expect worse.peaks[at].amps >= peak.amps - 1e-6
      }
    }
  }
}
