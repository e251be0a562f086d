// What an output gives to its loads, alone or joined.
import ./instrument { bench_after }

// --- CV and CC ---

test "an output crosses between constant voltage and constant current" {
  var bench = bench_after("LOAD:RES CH2,10;VOLT CH2,5;CURR ch2, 1")
  expect bench.ask("OUTP? CH2;MEAS? CH2") == "0;0.0000,0.0000,OFF"
  expect bench.ask("OUTP CH2,ON;OUTP? CH2;MEAS? CH2") == "1;5.0000,0.5000,CV"
  expect bench.ask("VOLT CH2,12;MEAS? CH2") == "10.0000,1.0000,CC"
  expect bench.ask("MEAS:VOLT? CH2;MEAS:CURR? CH2;OUTP:MODE? CH2") == "10.0000;1.0000;CC"
  expect bench.ask("VOLT? CH2;CURR? CH2;MEAS? CH1") == "12.0000;1.0000;0.0000,0.0000,OFF"
  expect bench.ask("CURR CH2,3;MEAS? CH2") == "12.0000,1.2000,CV"
}

test "a load that draws exactly the limit is CV, though a float rounds its current up" {
  var bench = bench_after("LOAD:RES CH1,10;VOLT CH1,1.1;CURR CH1,0.11;OUTP CH1,ON")
  expect bench.ask("MEAS? CH1") == "1.1000,0.1100,CV"
}

test "a stack that's set to its battery's voltage is CV, even with a limit of 0" {
  var bench = bench_after("JOIN SER,CH1,CH2;LOAD:BATT CH1,0.009,0.009,1,10,50;CURR CH1,0")
  expect bench.ask("VOLT CH1,0.006;VOLT CH2,0.003;OUTP CH1,ON;OUTP:MODE? CH1") == "CV"
}

type Millivolts = Int where 0 <= it <= 30_000

test "the mode changes just where exact arithmetic on the script's decimals says" (
  set: Millivolts,
  battery: Millivolts,
) {
  ohms = each(10, 25, 500)
  microamps = (set - battery).abs() * 1000 / ohms

  // Joined channels each take a part of what adds up.
  (wiring, own_millivolts, own_microamps) = each(
    ("SEP", set, microamps),
    ("JOIN SER,CH1,CH2;VOLT CH2,{set / 3}e-3", set - set / 3, microamps),
    ("JOIN PAR,CH1,CH2;CURR CH2,{microamps / 3}e-6", set, microamps - microamps / 3),
  )
  var bench = bench_after("{wiring};LOAD:BATT CH1,{battery}e-3,{battery}e-3,1,{ohms},50")
  _ = bench.ask("VOLT CH1,{own_millivolts}e-3;OUTP CH1,ON")
  expect bench.ask("CURR CH1,{own_microamps}e-6;OUTP:MODE? CH1") == "CV"
  if microamps > 0 {
    expect bench.ask("CURR CH1,{own_microamps - 1}e-6;OUTP:MODE? CH1") == "CC"
  }
}

test "an output sinks current from a higher battery, up to its limit" {
  var bench = bench_after("LOAD:BATT CH1,12,12,100,2,50;VOLT CH1,11;OUTP CH1,ON")
  expect bench.ask("MEAS? CH1;VOLT CH1,5;MEAS? CH1") == "11.0000,-0.5000,CV;10.0000,-1.0000,CC"
  expect bench.ask("CURR CH1,0;MEAS? CH1;CURR CH1,1") == "12.0000,0.0000,CC"
  expect bench.ask("CURR:PROT CH1,0.9;OUTP:PROT:TRIP? CH1;MEAS? CH1") == "OCP;12.0000,0.0000,OFF"
}

test "a current that rounds to nothing is shown without a sign" {
  var bench = bench_after("LOAD:CAP CH1,1,1e6,5;OUTP CH1,ON")
  expect bench.ask("MEAS? CH1") == "0.0000,0.0000,CV"
}

test "a live diode with a limit of 0 sits at the highest voltage at which it draws nothing" {
  var bench = bench_after("LOAD:DIOD CH1,12,1;CURR CH1,0;VOLT CH1,12;OUTP CH1,ON")
  expect bench.ask("MEAS? CH1;OUTP CH1,OFF;MEAS? CH1;LOAD:PEAK? CH1,1")
    == "11.0000,0.0000,CC;0.0000,0.0000,OFF;11.0000,0.0000,0.0000"
  expect bench.ask("LOAD:RAT CH1,1,5,NONE,NONE;OUTP CH1,ON;LOAD:BURN?") == "1"
  expect bench.events() == ["401 CH1 load 1 VOLTS at 0.000000 s"]
}

// --- Loads and ramps ---

test "loads are added in parallel, and can be taken away" {
  var bench = bench_after("VOLT CH1,5;OUTP CH1,1;LOAD:DIOD CH1,2,10;LOAD:RES CH1,100")
  expect bench.ask("MEAS? CH1") == "5.0000,0.3500,CV"
  expect bench.ask("LOAD:RES CH1,1e-3;MEAS? CH1") == "0.0010,1.0000,CC"
  expect bench.ask("LOAD:REM CH1,2;LOAD? CH1") == `"DIOD 2,10","RES 0.001"`
  expect bench.refusal("LOAD:REM CH1,3") == 102
  expect bench.ask("LOAD:CLE CH1;LOAD? CH1;MEAS? CH1") == "NONE;5.0000,0.0000,CV"

  expect bench.ask("LOAD:RES CH1,800;".repeat(16) + "MEAS:CURR? CH1") == "0.1000"
  expect bench.refusal("LOAD:RES CH1,800") == 101
}

test "a ramp carries an output across its current limit, until a setting replaces it" {
  var bench = bench_after("LOAD:RES CH1,10;OUTP CH1,ON;VOLT:RAMP CH1,20,10")
  expect bench.ask("SIM:ADV 2.5;MEAS? CH1;VOLT:RAMP? CH1") == "5.0000,0.5000,CV;7.500000"
  expect bench.ask("SIM:ADV 5;MEAS? CH1;VOLT? CH1") == "10.0000,1.0000,CC;15.0000"
  expect bench.ask("VOLT CH1,12;CURR:RAMP CH1,0,4;SIM:ADV 3;MEAS? CH1") == "2.5000,0.2500,CC"
  expect bench.ask("VOLT? CH1;CURR:RAMP? CH1;SIM:TIME?") == "12.0000;1.000000;10.500000"
}

test "a capacitor charges at the limit, and then discharges through a resistor" {
  var bench = bench_after("LOAD:CAP CH1,1,0.1;VOLT CH1,10;OUTP CH1,ON")
  expect bench.ask("MEAS? CH1;SIM:ADV 5;MEAS? CH1") == "0.1000,1.0000,CC;5.1000,1.0000,CC"
  expect bench.ask("SIM:ADV 5;MEAS? CH1") == "10.0000,0.3679,CV"  // One time constant into CV.
  expect bench.ask("SIM:ADV 1e6;MEAS? CH1;LOAD? CH1") == `10.0000,0.0000,CV;"CAP 1,0.1,10.0000"`
  expect bench.ask("OUTP CH1,OFF;SIM:ADV 1e6;MEAS? CH1") == "10.0000,0.0000,OFF"
  expect bench.ask("LOAD:RES CH1,9.9;SIM:ADV 10;MEAS? CH1") == "3.6420,0.0000,OFF"
}

test "a battery charges at constant current, and then at constant voltage" {
  var bench = bench_after("LOAD:BATT CH1,3,4.2,2,0.12,0;VOLT CH1,4.2")
  expect bench.ask("MEAS? CH1;OUTP CH1,ON;MEAS? CH1") == "3.0000,0.0000,OFF;3.1200,1.0000,CC"
  expect bench.ask("SIM:ADV 3600;MEAS? CH1;LOAD? CH1")
    == `3.7200,1.0000,CC;"BATT 3,4.2,2,0.12,50.0000"`

  // It crosses over at 90%, after 6480 s, and then the time constant is 720 s.
  expect bench.ask("SIM:ADV 3600;MEAS? CH1") == "4.2000,0.3679,CV"
  expect bench.ask("SIM:ADV 1e5;MEAS? CH1;LOAD? CH1")
    == `4.2000,0.0000,CV;"BATT 3,4.2,2,0.12,100.0000"`
}

test "a full battery takes no more, and a flat one gives no more" {
  var bench = bench_after("LOAD:BATT CH1,12,12,1,0.1,50;VOLT CH1,15;VOLT:PROT CH1,14;OUTP CH1,ON")

  // It's full after 1800 s, and then its voltage rises by 88 V in 36 s.
  expect bench.ask("SIM:ADV 1e4;SYST:ERR?").starts_with(`301,"Overvoltage trip;CH1 at 1800.77`)
  expect bench.ask("LOAD:RES CH1,11.9;SIM:ADV 3590;MEAS:VOLT? CH1") == "11.9000"

  // It's empty 10.8 s later, and then collapses with a time constant of 36 s.
  expect bench.ask("SIM:ADV 100;MEAS:VOLT? CH1;SIM:ADV 1000;MEAS:VOLT? CH1") == "0.9966;0.0000"
}

// --- Joins ---

test "in series the voltages add, under one current limit" {
  var bench = bench_after("VOLT CH1,30;CURR CH1,2;VOLT CH3,10;LOAD:RES CH1,80;JOIN SERIES,CH3,CH1")
  expect bench.ask("JOIN?;CURR? CH1;CURR? CH3") == "SER,CH1,CH3;1.0000;1.0000"
  expect bench.ask("OUTP CH3,ON;OUTP? CH1;OUTP? CH2;MEAS:TOT? CH1") == "1;0;40.0000,0.5000,CV"
  expect bench.ask("MEAS? CH1;MEAS? CH3") == "30.0000,0.5000,CV;10.0000,0.5000,CV"
  expect bench.ask("CURR CH3,0.25;MEAS:TOT? CH3;CURR? CH2") == "20.0000,0.2500,CC;1.0000"
  expect bench.ask("MEAS? CH1;MEAS? CH3") == "15.0000,0.2500,CC;5.0000,0.2500,CC"
}

test "in parallel the current limits add, at one voltage" {
  var bench = bench_after("VOLT CH1,12;VOLT CH2,6;VOLT CH3,9;CURR CH1,3;JOIN PAR,CH1,CH2,CH3")
  expect bench.ask("LOAD:RES CH1,3;LOAD:RES CH3,3;OUTP CH1,ON;MEAS:TOT? CH2") == "6.0000,4.0000,CV"
  expect bench.ask("MEAS? CH1;MEAS? CH2") == "6.0000,2.4000,CV;6.0000,0.8000,CV"
  expect bench.ask("VOLT CH2,20;MEAS:TOT? CH2;MEAS? CH1") == "7.5000,5.0000,CC;7.5000,3.0000,CC"
  expect bench.ask("OUTP CH3,OFF;SEP;JOIN?;OUTP CH3,ON;MEAS? CH3") == "NONE;3.0000,1.0000,CC"
}

test "channels can't be joined or separated while live" {
  var bench = bench_after("VOLT CH1,5;OUTP CH1,ON")
  expect bench.refusal("JOIN PAR,CH1,CH2") == 201
  expect bench.ask("JOIN PAR,CH2,CH3;OUTP CH1,OFF;OUTP CH2,ON;JOIN?") == "PAR,CH2,CH3"
  expect bench.refusal(each("SEP", "JOIN SER,CH2,CH3", "JOIN PAR,CH1,CH2")) == 201
  expect bench.ask("*RST;JOIN?;OUTP? CH2;OUTP? CH3") == "NONE;0;0"
}

test "a new join replaces the old one, whose channels keep the setting that they shared" {
  var bench = bench_after("VOLT CH1,12;VOLT CH2,5;VOLT CH3,9;CURR CH3,0.4;JOIN PAR,CH1,CH2")
  expect bench.ask("JOIN SER,CH2,CH3;JOIN?;VOLT? CH1;CURR? CH1;CURR? CH2")
    == "SER,CH2,CH3;5.0000;1.0000;0.4000"
  expect bench.ask("OUTP CH2,ON;OUTP? CH1;MEAS:TOT? CH3") == "0;14.0000,0.0000,CV"
  expect bench.events().is_empty()
}

test "taking loads off a joined channel leaves its partners' loads" {
  var bench = bench_after("JOIN {each("SER", "PAR")},CH1,CH2,CH3;LOAD:RES CH1,1;LOAD:RES CH2,2")
  expect bench.ask("LOAD:RES CH3,3;{each("LOAD:CLE CH2", "LOAD:REM CH2,1")};LOAD? CH2") == "NONE"
  expect bench.ask("LOAD? CH1;LOAD? CH3") == `"RES 1";"RES 3"`
}

test "joined channels ramp their common setting together, and a join stops it" {
  var bench = bench_after("VOLT CH2,9;VOLT:RAMP CH1,10,10;SIM:ADV 2;JOIN PAR,CH1,CH2;SIM:ADV 2")
  expect bench.ask("VOLT? CH1;VOLT? CH2") == "2.0000;2.0000"
  expect bench.ask("VOLT:RAMP CH2,4,2;SIM:ADV 1;VOLT? CH1;VOLT? CH2") == "3.0000;3.0000"
}

test "parallel channels each show their share of a battery's current as negative" {
  var bench = bench_after("JOIN PAR,CH1,CH2;CURR CH1,3;LOAD:BATT CH2,12,12,100,1,50;VOLT CH1,10")
  expect bench.ask("OUTP CH1,ON;MEAS? CH1;MEAS? CH2") == "10.0000,-1.5000,CV;10.0000,-0.5000,CV"
  expect bench.ask("VOLT CH1,5;MEAS? CH1;MEAS? CH2") == "8.0000,-3.0000,CC;8.0000,-1.0000,CC"
  expect bench.ask("MEAS:TOT? CH2;MEAS:CURR? CH2") == "8.0000,-4.0000,CC;-1.0000"
}

test "a load charges alike on any channel of a group" {
  name = each("CH1", "CH2", "CH3")
  var bench = bench_after("JOIN {each("SER", "PAR")},CH1,CH2,CH3;CURR CH2,0;CURR CH3,0;CURR CH1,1")
  _ = bench.ask("VOLT CH1,10;LOAD:CAP {name},1,0.1;OUTP CH1,ON")
  expect bench.ask("SIM:ADV 5;LOAD? {name}") == `"CAP 1,0.1,5.0000"`
  _ = bench.ask("LOAD:CLE {name};LOAD:BATT {name},3,4.2,2,0.12,0")
  expect bench.ask("SIM:ADV 3600;LOAD? {name}") == `"BATT 3,4.2,2,0.12,50.0000"`
}

test "a battery's excess over a series stack's setting falls on its lowest channels" {
  var bench = bench_after("JOIN SER,CH1,CH2;LOAD:BATT CH1,48,48,10,2,50;VOLT CH1,2")
  expect bench.ask("MEAS? CH1;MEAS? CH2") == "24.0000,0.0000,OFF;24.0000,0.0000,OFF"
  expect bench.ask("OUTP CH1,ON;MEAS? CH1;MEAS? CH2") == "23.0000,-1.0000,CC;23.0000,-1.0000,CC"
  expect bench.ask("VOLT CH1,30;MEAS? CH1;MEAS? CH2") == "30.0000,-1.0000,CC;16.0000,-1.0000,CC"
}

test "a series stack that's off divides its voltage evenly, whatever it's set to" {
  var bench = bench_after("JOIN SER,CH1,CH2;LOAD:BATT CH1,12,12,10,2,50;VOLT CH1,20")
  expect bench.ask("MEAS? CH1;MEAS? CH2") == "6.0000,0.0000,OFF;6.0000,0.0000,OFF"
}

test "turning down one channel of a charged series stack doesn't trip the others" {
  var bench = bench_after("JOIN SER,CH1,CH2,CH3;LOAD:CAP CH1,1,1,90;VOLT CH1,30;VOLT CH2,30")
  expect bench.ask("VOLT CH3,30;OUTP CH1,ON;VOLT CH1,0;MEAS:VOLT? CH1;MEAS:VOLT? CH2")
    == "29.0000;30.0000"
}

test "a stack with a limit of 0 stops a volt below the lower of two diodes" {
  var bench = bench_after("JOIN SER,CH1,CH2;LOAD:DIOD CH1,20,1;LOAD:DIOD CH2,13,1;CURR CH1,0")
  expect bench.ask("VOLT CH1,20;VOLT CH2,10;OUTP CH1,ON;MEAS:TOT? CH1;MEAS? CH1;MEAS? CH2")
    == "12.0000,0.0000,CC;8.0000,0.0000,CC;4.0000,0.0000,CC"
  expect bench.events().is_empty()
}
