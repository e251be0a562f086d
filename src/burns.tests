// Ratings, peaks and burns.
import ./instrument { bench_after }

// --- Ratings and peaks ---

test "a rating is read back, replaced as a whole, and follows its load" {
  var bench = bench_after("LOAD:RES CH2,1;LOAD:RES CH2,2")
  unrated = "NONE,NONE,NONE,0.000000,OPEN"
  expect bench.ask("LOAD:RATING CH2,2,6.3, none ,0.25,1.5e-3,{each("shor", "SHORT")}") == ""
  expect bench.ask("LOAD:RAT? CH2,1;LOAD:REM CH2,1;*RST;LOAD:RAT? CH2,1")
    == "{unrated};6.3000,NONE,0.2500,0.001500,SHORT"
  expect bench.ask("LOAD:RAT CH2,1,NONE,2,NONE{each("", ",0", ",0,open")};LOAD:RAT? CH2,1")
    == "NONE,2.0000,NONE,0.000000,OPEN"
}

test "peaks outlast a reset, and are cleared to the present readings, one channel at a time" {
  var bench = bench_after("LOAD:RES CH1,10;LOAD:RES CH2,20;JOIN SER,CH1,CH2;VOLT CH1,2;VOLT CH2,4")
  peaks = "LOAD:PEAK? CH1,1;LOAD:PEAK? CH2,1"
  expect bench.ask(peaks) == "0.0000,0.0000,0.0000;0.0000,0.0000,0.0000"
  expect bench.ask("OUTP CH1,ON;VOLT CH2,0;LOAD:PEAK:CLE CH1;*RST;*CLS;{peaks}")
    == "2.0000,0.2000,0.4000;6.0000,0.3000,1.8000"
}

test "a load that's exactly at its rating is safe" {
  var bench = bench_after("LOAD:RES CH1,10;LOAD:RAT CH1,1,1.1,0.11,0.121;VOLT CH1,1.1;OUTP CH1,ON")
  expect bench.ask("SIM:ADV 1e6;LOAD:STAT? CH1,1;LOAD:RAT? CH1,1")
    == "OK;1.1000,0.1100,0.1210,0.000000,OPEN"
  expect bench.ask("VOLT CH1,1;LOAD:PEAK? CH1,1;LOAD:PEAK:CLE CH1;LOAD:PEAK? CH1,1")
    == "1.1000,0.1100,0.1210;1.0000,0.1000,0.1000"
  expect bench.ask("VOLT CH1,1.1000009;LOAD:BURN?;VOLT CH1,1.1000011;LOAD:BURN?") == "0;1"
}

// --- The count toward a burn ---

test "a break or a new rating restarts the count" {
  var bench = bench_after("LOAD:RES CH1,10;LOAD:RAT CH1,1,5,NONE,NONE,2;VOLT CH1,6;OUTP CH1,ON")
  restart = each("VOLT CH1,5;VOLT CH1,6", "LOAD:RAT CH1,1,5,NONE,NONE,2")
  expect bench.ask("SIM:ADV 1.5;{restart};SIM:ADV 1.5;LOAD:STAT? CH1,1") == "OK"
  expect bench.ask("SIM:ADV 1;LOAD:STAT? CH1,1") == "BURNED,VOLTS,3.500000"
}

test "a count belongs to its load, and nothing else restarts it" {
  var bench = bench_after("LOAD:RES CH1,1e3;LOAD:BATT CH1,12,12,1,1,50;LOAD:RES CH1,100")
  _ = bench.ask("LOAD:RAT CH1,3,5,NONE,NONE,2;SIM:ADV 1;LOAD:REM CH1,1;*RST;*CLS;JOIN PAR,CH1,CH3")
  _ = bench.ask("SIM:ADV 0.5;SEP;OUTP:PROT:CLE CH1;LOAD:PEAK:CLE CH1;SIM:ADV 0.499999")
  expect bench.ask("LOAD:BURN?;SIM:ADV 1e-6;SYST:ERR?")
    == `0;401,"Load burned;CH1 load 2 VOLTS at 2.000000 s"`
}

test "an LED on a charged capacitor burns with the output off, unless it can wait" {
  (seconds, state) = each(("0.005", "BURNED,AMPS,0.005000"), ("0.02", "OK"))
  var bench = bench_after("LOAD:CAP CH1,4.7e-4,0.1,12;LOAD:DIOD CH1,2,10")
  _ = bench.ask("LOAD:RAT CH1,2,NONE,0.1,NONE,{seconds}")
  expect bench.ask("SIM:ADV 1e6;LOAD:STAT? CH1,2;LOAD:PEAK? CH1,2")
    == "{state};11.9010,0.9901,11.7832"
}

test "a current that turns round is a break, however low the limit" {
  // The current passes through 0 after 4 s, and the ramp ends after 11 s.
  limit = each(0.0, 0.001, 0.5)
  var bench = bench_after("LOAD:BATT CH1,12,12,1e4,10,50;VOLT CH1,8;OUTP CH1,ON;CURR CH1,3")
  _ = bench.ask("LOAD:RAT CH1,1,NONE,{limit / 10.0},NONE,5;VOLT:RAMP CH1,19,11")
  bench.pass_somehow(20s)
  expect bench.has_burned("AMPS", 9.0 + limit)
}

test "a count goes on from one limit to another, unless there's a gap between them" {
  // The current falls below 0.2 A after 2 s, as the voltage rises through 10 V.
  (volts, time) = each((9.999, 3.0), (10.001, 5.001))
  var bench = bench_after("LOAD:BATT CH1,12,12,1e4,10,50;VOLT CH1,8;OUTP CH1,ON")
  _ = bench.ask("LOAD:RAT CH1,1,{volts},0.2,NONE,3;VOLT:RAMP CH1,19,11")
  bench.pass_somehow(20s)
  expect bench.has_burned("VOLTS", time)
}

// --- Burns, and what follows from them ---

test "a ramp overheats a quarter-watt resistor" {
  var bench = bench_after("LOAD:RES CH1,100;LOAD:RAT CH1,1,NONE,NONE,0.25;OUTP CH1,ON")
  expect bench.ask("VOLT:RAMP CH1,10,10;SIM:ADV 1e6;MEAS? CH1;LOAD:PEAK? CH1,1")
    == "10.0000,0.0000,CV;5.0000,0.0500,0.2500"
  expect bench.ask("SYST:ERR?;SYST:ERR?")
    == `401,"Load burned;CH1 load 1 WATTS at 5.000010 s";0,"No error"`
  expect bench.ask("*RST;*CLS;LOAD:BURN?") == "1"
  expect bench.refusal("LOAD:RAT CH1,1,NONE,NONE,1") == 103
  expect bench.refusal("LOAD:STAT? CH1,2") == 102
  expect bench.ask("LOAD:REM CH1,1;LOAD:BURN?") == "0"
}

test "a burned load stays as it was when it burned, until it's removed" {
  var bench =
    bench_after("LOAD:CAP CH3,1,0.1;LOAD:RAT CH3,1,NONE,0.5,NONE,2,{each("OPEN", "SHOR")}")
  state = "LOAD? CH3;LOAD:STAT? CH3,1;LOAD:PEAK? CH3,1;LOAD:BURN?"
  burned = `"CAP 1,0.1,2.0000";BURNED,AMPS,2.000000;2.1000,1.0000,2.1000;1`
  expect bench.ask("VOLT CH3,30;OUTP CH3,ON;SIM:ADV 9;{state}") == burned
  expect bench.ask("CURR CH3,3;LOAD:PEAK:CLE CH3;SIM:ADV 9;*RST;SIM:ADV 9;{state}") == burned
  expect bench.events() == ["401 CH3 load 1 AMPS at 2.000000 s"]
  expect bench.ask("LOAD:RAT CH3,1,1,1,1") == ""
  expect bench.ask("SYST:ERR?") == `103,"Load is burned;LOAD:RAT CH3,1,1,1,1"`
  expect bench.ask("LOAD:CLE CH3;LOAD:BURN?") == "0"
}

test "a part fails short, and trips the supply" {
  var bench = bench_after("LOAD:RES CH1,100;LOAD:RAT CH1,1,6.3,NONE,1,0,SHOR;CURR:PROT CH1,0.5")
  expect bench.ask("VOLT CH1,12;OUTP CH1,ON;MEAS? CH1;LOAD:PEAK? CH1,1")
    == "0.0000,0.0000,OFF;12.0000,0.1200,1.4400"
  expect bench.events() == ["401 CH1 load 1 VOLTS at 0.000000 s", "302 CH1 at 0.000000 s"]
  expect bench.ask("OUTP:PROT:CLE CH1;CURR:PROT CH1,3.3;OUTP CH1,ON;MEAS? CH1;LOAD? CH1")
    == `0.0010,1.0000,CC;"RES 100"`
}

test "one LED takes the other with it" {
  var bench = bench_after("LOAD:DIOD CH1,2,10;LOAD:DIOD CH1,2,10;VOLT CH1,5;CURR CH1,0.04")
  _ = bench.ask("LOAD:RAT CH1,1,NONE,0.03,NONE;LOAD:RAT CH1,2,NONE,0.015,NONE;OUTP CH1,ON")
  expect bench.ask("MEAS? CH1;LOAD:PEAK? CH1,1;LOAD:PEAK? CH1,2")
    == "5.0000,0.0000,CV;2.4000,0.0400,0.0960;2.2000,0.0200,0.0440"
  expect bench.events()
    == ["401 CH1 load 2 AMPS at 0.000000 s", "401 CH1 load 1 AMPS at 0.000000 s"]
}

test "a join puts a battery across another channel's load" {
  var bench = bench_after("LOAD:RES CH1,1000;LOAD:RES CH1,11;LOAD:RAT CH1,2,8,NONE,NONE")
  _ = bench.ask("LOAD:REM CH1,1;LOAD:BATT CH2,12,12,1,1,50;JOIN SER,CH1,CH2")
  expect bench.ask("MEAS:TOT? CH1;LOAD:PEAK? CH1,1;LOAD:PEAK? CH2,1")
    == "12.0000,0.0000,OFF;11.0000,1.0000,11.0000;12.0000,1.0000,11.0000"
  expect bench.events() == ["401 CH1 load 1 VOLTS at 0.000000 s"]
}

test "a reset burns a load that only the output was holding down" {
  var bench = bench_after("LOAD:BATT CH1,12,12,1,10,50;LOAD:RES CH1,1e3;VOLT CH1,5;OUTP CH1,ON")
  expect bench.ask("LOAD:RAT CH1,2,6,NONE,NONE;LOAD:BURN?;*RST;LOAD:BURN?") == "0;1"
  expect bench.events() == ["401 CH1 load 2 VOLTS at 0.000000 s"]
}

test "an instant's events go round by round, across all of the outputs" {
  // CH1 and CH3 burn a load each at 2 s, which leaves the others more of the current.
  var bench = bench_after("JOIN PAR,CH1,CH3;VOLT CH1,30;VOLT CH2,30;VOLT:PROT CH2,15")
  _ = bench.ask("LOAD:RES CH1,10;LOAD:RES CH1,10;LOAD:RES CH3,10;LOAD:RES CH3,10")
  _ = bench.ask("LOAD:RAT CH1,1,NONE,0.9,NONE;LOAD:RAT CH1,2,NONE,NONE,1,2")
  _ = bench.ask("LOAD:RAT CH3,1,1,NONE,NONE,2;VOLT:PROT CH1,15")
  _ = bench.ask("LOAD:RES CH2,10;LOAD:RES CH2,10;LOAD:RAT CH2,1,1,1,1,2;LOAD:RAT CH2,2,1,1,1,2")
  _ = bench.ask("OUTP CH1,ON;OUTP CH2,ON;SIM:ADV 9")
  expect bench.events()
    == [
      "401 CH1 load 2 WATTS",
      "401 CH2 load 1 VOLTS",
      "401 CH2 load 2 VOLTS",
      "401 CH3 load 1 VOLTS",
      "301 CH2",
      "401 CH1 load 1 AMPS",
      "301 CH1",
    ].map(event => "{event} at 2.000000 s")
}
