// Saving and recalling a setup.
import ./instrument { bench_after }

// --- Saving and recalling ---

test "a save fills its own slot, and changes nothing else" {
  var bench = bench_after("LOAD:RES CH1,10;LOAD:RAT CH1,1,1,NONE,NONE,9;OUTP CH1,ON")
  _ = bench.ask("VOLT:RAMP CH1,10,10;SIM:ADV 4;OOPS")
  before = bench.snapshot()
  slot = each(0..10)
  expect bench.ask("*SAV {slot};SYST:ERR:COUN?;SIM:TIME?") == "1;4.000000"
  after = bench.snapshot()
  expect after.channels == before.channels and after.board == before.board
  for at, setup in after.setups { expect (setup is not none) == (at == slot) }
}

test "recalls move between two voltages, each with close protection" {
  var bench = bench_after("LOAD:RES CH2,100;VOLT CH2,5;VOLT:PROT CH2,5.5;OUTP CH2,ON;*SAV 1")
  expect bench.ask("VOLT:PROT CH2,13;VOLT CH2,12;*SAV 2;*RCL 1;MEAS? CH2;*RCL 2;MEAS? CH2")
    == "5.0000,0.0500,CV;12.0000,0.1200,CV"
  expect bench.events().is_empty()
}

test "recalls drive an LED by voltage, and then by current" {
  var bench = bench_after("LOAD:DIOD CH3,2,10;LOAD:RAT CH3,1,NONE,0.03,NONE")
  _ = bench.ask("VOLT CH3,2.2;OUTP CH3,ON;*SAV 1;CURR CH3,0.024;VOLT CH3,12;*SAV 2")
  expect bench.ask("*RCL 1;MEAS? CH3;*RCL 2;MEAS? CH3;LOAD:STAT? CH3,1;LOAD:PEAK? CH3,1")
    == "2.2000,0.0200,CV;2.2400,0.0240,CC;OK;2.2400,0.0240,0.0538"
  expect bench.events().is_empty()
}

test "a ramp is saved at the level that it has reached, and carries on until a recall" {
  var bench = bench_after("*SAV 3;VOLT:RAMP CH1,10,10;SIM:ADV 4;*SAV 3;SIM:ADV 2")
  expect bench.ask("VOLT? CH1;*RCL 3;VOLT:RAMP? CH1;SIM:ADV 10;VOLT? CH1")
    == "6.0000;0.000000;4.0000"
  expect bench.events().is_empty()
}

test "a recall joins a 48 V stack, and another separates it" {
  var bench = bench_after("*SAV 0;LOAD:RES CH1,100;JOIN SER,CH1,CH2;VOLT CH1,24;VOLT CH2,24")
  expect bench.ask("CURR CH1,2;*SAV 9;*RST;*RCL 9;JOIN?;CURR? CH2;OUTP CH1,ON;MEAS:TOT? CH1")
    == "SER,CH1,CH2;2.0000;48.0000,0.4800,CV"
  expect bench.ask("OUTP CH1,OFF;*RCL 0;JOIN?;CURR? CH2") == "NONE;1.0000"
  expect bench.events().is_empty()
}

test "a live channel doesn't stop a recall from joining or separating the others" {
  var bench = bench_after("OUTP CH3,ON;*SAV 0;JOIN PAR,CH1,CH2;OUTP CH1,ON;*SAV 1")
  expect bench.ask("*RCL 0;JOIN?;OUTP? CH3;*RCL 1;JOIN?;OUTP? CH3") == "NONE;1;PAR,CH1,CH2;1"
}

// --- Refused recalls ---

test "a slot that was never saved can't be recalled" {
  var bench = bench_after("*SAV 4;*SAV 6;VOLT:RAMP CH1,5,5")
  expect bench.refusal("*RCL 5;OUTP CH1,ON") == 203
  _ = bench.ask("*RCL 5")
  expect bench.ask("SYST:ERR?") == `203,"No such setup;*RCL 5"`
}

test "a recall can't change the join of a channel that stays on" {
  joins = ["SEP", "JOIN SER,CH1,CH2", "JOIN PAR,CH1,CH2", "JOIN SER,CH1,CH2,CH3"]
  (saved, present) = (each(joins), each(joins))
  (saved_switch, present_switch) = (each(0, 1), each(0, 1))
  var bench = bench_after("{saved};VOLT CH1,5;OUTP CH1,{saved_switch};*SAV 1")
  state = "JOIN?;OUTP? CH1;OUTP? CH2;OUTP? CH3;VOLT? CH1"
  wanted = bench.ask(state)
  _ = bench.ask("*RST;{present};VOLT:RAMP CH1,9,9;OUTP CH1,{present_switch}")
  if saved != present and saved_switch == 1 and present_switch == 1 {
    expect bench.refusal("*RCL 1") == 201
  } else {
    expect bench.ask("*RCL 1;{state}") == wanted
  }
}

test "a recall clears no trip, and can't switch on a tripped channel or its partner" {
  var bench = bench_after("OUTP CH2,ON;*SAV 1;*RST;JOIN SER,CH1,CH2;OUTP CH1,ON;*SAV 2;*RST")
  _ = bench.ask("OUTP CH1,ON;*SAV 3;*RST;{each("SEP", "JOIN PAR,CH1,CH2")}")
  _ = bench.ask("VOLT CH2,5;VOLT:PROT CH2,4;OUTP CH2,ON")
  expect bench.events() == ["301 CH2 at 0.000000 s"]
  expect bench.refusal("*RCL {each(1, 2)}") == 202
  expect bench.ask("*RCL 3;OUTP? CH1;OUTP? CH2;OUTP:PROT:TRIP? CH2") == "1;0;OVP"
}

test "a recall with two reasons to be refused gives the live channel ahead of the trip" {
  var bench = bench_after("JOIN SER,CH1,CH2;OUTP CH1,ON;*SAV 1;*RST;OUTP CH1,ON")
  _ = bench.ask("VOLT CH2,5;VOLT:PROT CH2,4;OUTP CH2,ON")
  expect bench.events() == ["301 CH2 at 0.000000 s"]
  expect bench.refusal("*RCL 1") == 201
  _ = bench.ask("OUTP CH1,OFF;*RCL 1")
  expect bench.events() == ["202 *RCL 1"]
  expect bench.ask("OUTP:PROT:CLE CH2;*RCL 1;JOIN?;OUTP? CH2") == "SER,CH1,CH2;1"
  expect bench.events().is_empty()
}

// --- What a recall does to the loads ---

test "the wrong setup for the board burns it" {
  var bench = bench_after("VOLT CH1,12;OUTP CH1,ON;*SAV 4;*RST;LOAD:RES CH1,100")
  expect bench.ask("LOAD:RAT CH1,1,3.6,NONE,NONE;*RCL 4;LOAD:BURN?;MEAS? CH1")
    == "1;12.0000,0.0000,CV"
  expect bench.events() == ["401 CH1 load 1 VOLTS at 0.000000 s"]
}

test "a recalled protection level trips the recalled partners, and stops the board there" {
  var bench = bench_after("JOIN SER,CH1,CH2;VOLT CH1,12;CURR:PROT CH2,0.1;OUTP CH1,ON;*SAV 4;*RST")
  (rating, burns) = each((10.0, 0), (3.6, 1))
  _ = bench.ask("LOAD:RES CH1,100;LOAD:RAT CH1,1,{rating},NONE,NONE")
  expect bench.ask("*RCL 4;OUTP? CH1;LOAD:PEAK? CH1,1") == "0;10.0000,0.1000,1.0000"
  expect bench.events().join(";")
    == "302 CH2 at 0.000000 s" + ";401 CH1 load 1 VOLTS at 0.000000 s".repeat(burns)
  expect bench.ask("LOAD:CLE CH1;OUTP:PROT:CLE CH1;*RCL 4;MEAS? CH1") == "12.0000,0.0000,CV"
}

test "a recall doesn't restart the count of a load that stays over its rating" {
  var bench = bench_after("LOAD:RES CH1,10;LOAD:RAT CH1,1,4,NONE,NONE,3;VOLT CH1,5;OUTP CH1,ON")
  _ = bench.ask("*SAV 1;VOLT CH1,6;SIM:ADV 2;*RCL 1;SIM:ADV 2")
  expect bench.events() == ["401 CH1 load 1 VOLTS at 3.000000 s"]
}

test "a recall never lets go of a load that only the output is holding down" {
  var bench = bench_after("VOLT CH1,5;OUTP CH1,ON;LOAD:BATT CH1,12,12,1,10,50;LOAD:RES CH1,1e3")
  expect bench.ask("LOAD:RAT CH1,2,6,NONE,NONE;*SAV 1;VOLT CH1,4;*RCL 1;LOAD:PEAK? CH1,2")
    == "5.0000,0.0050,0.0250"
  expect bench.events().is_empty()
}
