// These tests run the real main on a simulated network and clock. How a connection ends is tested
// in talk.tests.
import tasks
import server/scenarios { wait, write_bytes }

pub fn with_server(scenario: fn()) {
  scenarios.run(main, settings: ["--listen", "127.0.0.1:8090"], scenario)
}

// Sends text on the named connection, which stays open, and returns what arrives within a second.
pub fn send(connection: Str, text: Str) -> Text {
  write_bytes(connection, text, 1s).bytes().utf8_lossy()
}

test "only queries are answered, and an error leaves the connection open" with scenarios {
  with_server(() => {
    expect send("a", "*CLS\r\n\nOOPS?\n*ID") == ""
    expect send("a", "N?\r\n") == "Stet,Bench Power Supply,0,1.0\n"
    expect send("b", "SYST:ERR?\n") == "-113,\"Undefined header;OOPS?\"\n"
  })
}

test "clients that read errors at once each get a different one" with scenarios {
  with_server(() => {
    _ = send("a", "A\nB\nC\n")
    replies = simulate(only: [], () => tasks.map_index(3, i => send("client-{i}", "SYST:ERR?\n")))
    expect replies.sorted() == ["A", "B", "C"].map(name => "-113,\"Undefined header;{name}\"\n")
  })
}

test "no client's command runs in the middle of another's line" with scenarios {
  with_server(() => {
    replies = simulate(
      only: [],
      () => tasks.map_index(3, i => send("client-{i}", "VOLT CH1,{i};SIM:ADV 1;VOLT? CH1\n")),
    )
    expect replies == ["0.0000\n", "1.0000\n", "2.0000\n"]
  })
}

test "a trip that nobody saw goes to just one of the clients that ask at once" with scenarios {
  with_server(() => {
    _ = send("a", "JOIN PAR,CH1,CH2;VOLT:PROT CH2,5;VOLT:RAMP CH1,10,60;OUTP CH1,ON\n")
    wait(1h)
    replies =
      simulate(only: [], () => tasks.map_index(3, i => send("client-{i}", "OUTP? CH1;SYST:ERR?\n")))
    expect replies.count(reply => reply.starts_with(`0;301,"Overvoltage trip;CH2 at 30.`)) == 1
    expect replies.count(reply => reply == "0;0,\"No error\"\n") == 2
  })
}

test "a burn that nobody saw goes to just one of the clients that ask at once" with scenarios {
  with_server(() => {
    _ = send("a", "LOAD:RES CH2,10;LOAD:RAT CH2,1,5,NONE,NONE,9;VOLT:RAMP CH2,10,60;OUTP CH2,ON\n")
    wait(1h)
    replies = simulate(
      only: [],
      () => tasks.map_index(3, i => send("client-{i}", "LOAD:BURN?;SYST:ERR?\n")),
    )
    expect replies.count(reply => reply.starts_with(`1;401,"Load burned;CH2 load 1 VOLTS at 39.`))
      == 1
    expect replies.count(reply => reply == "1;0,\"No error\"\n") == 2
  })
}

test "a join and a switch that race never leave half of a group on" with scenarios {
  with_server(() => {
    lines = ["JOIN SER,CH1,CH2\n", "OUTP CH1,ON\n"]
    _ = simulate(only: [], () => tasks.map_index(2, i => send("client-{i}", lines[i])))
    joined_first = "SER,CH1,CH2;1;1;0\n"
    switched_first = "NONE;1;0;1\n"
    reply = send("a", "JOIN?;OUTP? CH1;OUTP? CH2;SYST:ERR:COUN?\n")
    expect reply == joined_first or reply == switched_first
  })
}

test "a ramp follows the real clock, except while the simulation is paused" with scenarios {
  with_server(() => {
    _ = send("a", "VOLT:RAMP CH1,30,30000\n")
    wait(10000s)
    paused_at = send("b", "SIM:PAUS ON;VOLT? CH1\n")
    expect paused_at.starts_with("10.00")
    wait(1h)
    expect send("b", "SIM:PAUS?;SIM:PAUS OFF;VOLT? CH1\n") == "1;{paused_at}"
    wait(5000s)
    expect send("a", "VOLT? CH1\n").starts_with("15.00")
  })
}

test "a setup outlasts a reset, and another connection can recall it" with scenarios {
  with_server(() => {
    _ = send("a", "SIM:PAUS ON;*SAV 0;LOAD:RES CH1,10;VOLT CH1,5;CURR CH1,0.8;VOLT:PROT CH1,6\n")
    expect send("a", "CURR:PROT CH1,0.9;OUTP CH1,ON;*SAV 1;*RST;*CLS;MEAS? CH1\n")
      == "0.0000,0.0000,OFF\n"
    expect send("b", "*RCL 1;MEAS? CH1;CURR? CH1;VOLT:PROT? CH1;CURR:PROT? CH1\n")
      == "5.0000,0.5000,CV;0.8000;6.0000;0.9000\n"
    expect send("b", "*RCL 0;OUTP? CH1;VOLT? CH1;LOAD? CH1\n") == "0;0.0000;\"RES 10\"\n"
    expect send("a", "SYST:ERR:COUN?\n") == "0\n"
  })
}

test "clients that save and recall one slot at once only ever see a whole setup" with scenarios {
  with_server(() => {
    replies = simulate(only: [], () => tasks.map_index(3, i => {
      _ = send("client-{i}", "VOLT CH1,{i + 1};CURR CH3,{i + 1};*SAV 7;*RST\n")
      send("client-{i}", "*RCL 7;VOLT? CH1;CURR? CH3;*RST\n")
    }))

    expect replies.all(reply => [1, 2, 3].any(level => reply == "{level}.0000;{level}.0000\n"))
  })
}
