// Checks the built server for what a simulation can't show: real sockets, the real clock, the
// speed of the largest circuit, and the CPU limit.
import exec
import net
import settings
import tasks
import server/listener

fn main() {
  program = Env.get("PROGRAM") else panic("PROGRAM isn't set")
  port = settings.port("PORT") else panic("PORT isn't set")
  command = exec.any_program(program, ["--listen", "127.0.0.1:{port}"])
  :started(server) = exec.start(command, exec.Start { output: :pipe, error: :inherit })
    else panic("the server didn't start")
  if Exec.stream(server, :output)?.next() is none { panic("the server didn't start") }

  socket = net.connect("127.0.0.1", port)
  var script = listener.wrap_outgoing(socket.id(), 30s)
  check_real_clock(edit script)
  check_many_clients(edit script, port)
  check_unread_replies(edit script, port)
  check_half_close(edit script, port)
  check_largest_circuit(edit script)
  check_most_recalls(edit script)
  check_most_burns(edit script)
  check_cpu_limit(edit script, port)

  // A second supply can't have the same port.
  if exec.run(command, timeout: 10s).code() != 1 { panic("a second server didn't exit with 1") }

  if exec.stop(server, :term, 10s) is not :exited(0) { panic("the server didn't stop cleanly") }
}

fn ask(edit script: listener.Connection, line: Str) -> Text {
  script.send("{line}\n")
  script.read_line(1 << 20).utf8_lossy()
}

fn check_reply(edit script: listener.Connection, line: Str, wanted: Str) {
  reply = ask(edit script, line)
  if reply != wanted { panic("{line} got {reply}, and not {wanted}") }
}

fn check_real_clock(edit script: listener.Connection) {
  check_reply(edit script, "VOLT:PROT CH1,5;VOLT:RAMP CH1,10,0.2;OUTP CH1,ON;OUTP? CH1", "1")
  _ = tasks.sleep(300ms)
  check_reply(edit script, "OUTP:PROT:TRIP? CH1;VOLT? CH1;*RST;*CLS", "OVP;10.0000")
}

// Each of a full queue's errors goes to exactly one client.
fn check_many_clients(edit script: listener.Connection, port: net.Port) {
  count = 256
  for number in 0..count { script.send("E{number}\n") }
  check_reply(edit script, "SYST:ERR:COUN?", "{count}")

  var clients = List<net.Conn>(), replies = Set<Text>()
  for _ in 0..count { clients.push(net.connect("127.0.0.1", port)) }
  for client in clients { client.add("SYST:ERR?\n".bytes) }
  for client in clients {
    var reader = listener.wrap_outgoing(client.id(), 30s)
    replies.add(reader.read_line(100).utf8_lossy())
  }

  for number in 0..count {
    if not replies.has("-113,\"Undefined header;E{number}\"") { panic("error {number} was lost") }
  }
}

const lost = `-360,"Communication error"`

// A script that closes without reading its replies is either run to its end, or leaves an error.
fn check_unread_replies(edit script: listener.Connection, port: net.Port) {
  lines = "OUTP CH1,ON\n" + "MEAS? CH1\n".repeat(1000) + "OUTP CH1,OFF\n"
  hasty = net.connect("127.0.0.1", port)
  hasty.add(lines.bytes)
  Net.close(hasty)
  _ = tasks.sleep(1s)
  reply = ask(edit script, "OUTP? CH1;SYST:ERR:COUN?;SYST:ERR?")
  if not ["1;1;{lost}", "0;1;{lost}", "0;0;0,\"No error\""].has(reply) {
    panic("a script that didn't read its replies left {reply}")
  }

  patient = net.connect("127.0.0.1", port)
  patient.add(lines.bytes)
  var reader = listener.wrap_outgoing(patient.id(), 30s)
  for _ in 0..1000 { _ = reader.read_line(100) }
  Net.close(patient)
  _ = tasks.sleep(1s)
  check_reply(edit script, "OUTP? CH1;SYST:ERR?", `0;0,"No error"`)
}

// A client that shuts down only its sending side still gets its replies, and leaves no error.
fn check_half_close(edit script: listener.Connection, port: net.Port) {
  socket = net.connect("127.0.0.1", port)
  socket.add("VOLT CH1,5\nVOLT? CH1\n*OPC?\n".bytes)
  Net.shutdown(socket)
  var reader = listener.wrap_outgoing(socket.id(), 30s)
  for wanted in ["5.0000", "1", "the end"] {
    reply = reader.read_line(100).utf8_lossy() catch :closed { "the end" }
    if reply != wanted { panic("a half-closed client got {reply}, and not {wanted}") }
  }

  check_reply(edit script, "*RST;SYST:ERR?", `0,"No error"`)
}

// Three channels in series, with every load that fits, and time constants that span many decades.
fn check_largest_circuit(edit script: listener.Connection) {
  script.send("SIM:PAUS ON;JOIN SER,CH1,CH2,CH3;CURR CH1,3\n")
  for number in 0..12 {
    name = "CH{number / 4 + 1}"
    script.send("LOAD:CAP {name},1e{number - 9},0.01,{8 * number};LOAD:RES {name},1080\n")
    script.send("LOAD:BATT {name},{number + 1},{8 * number + 2},0.01,{number + 1},50\n")
    script.send("LOAD:DIOD {name},{number / 2 + 95},1\n")
  }

  script.send("VOLT:RAMP CH1,30,10;VOLT:RAMP CH2,30,10;VOLT:RAMP CH3,30,10;OUTP CH1,ON\n")
  check_reply(edit script, "SIM:ADV 1e6;MEAS:TOT? CH1", "90.0000,1.0000,CV")
  check_reply(edit script, "OUTP CH1,OFF;SIM:ADV 1e6;MEAS:TOT? CH1", "0.0000,0.0000,OFF")

  // The longest line, asking for the longest replies.
  replies = ask(edit script, "LOAD? CH1;".repeat(102).pad_end(1024))
  if replies.count("BATT") != 4 * 102 { panic("some loads weren't listed") }
  check_reply(edit script, "SYST:ERR?", `0,"No error"`)
}

// Every slot is saved, and the longest line recalls them in turn onto the largest circuit.
fn check_most_recalls(edit script: listener.Connection) {
  script.send("*SAV 0;OUTP CH1,ON\n")
  for slot in 1..10 { script.send("VOLT CH2,{slot};*SAV {slot}\n") }

  recalls = List.filled_by(144, at => "*RCL {at % 10};").join("")
  check_reply(edit script, "{recalls}VOLT? CH2".pad_end(1024), "3.0000")
  check_reply(edit script, "*RCL 0;VOLT? CH2;OUTP? CH2;SYST:ERR?", `30.0000;0;0,"No error"`)
}

// Every load of the largest circuit is rated, and a slow ramp burns them one by one.
fn check_most_burns(edit script: listener.Connection) {
  script.send("OUTP CH1,ON;VOLT CH1,0;VOLT CH2,0;VOLT CH3,0;SIM:ADV 1e6\n")
  for number in 0..48 {
    script.send("LOAD:RAT CH{number % 3 + 1},{number / 3 + 1},{88 - number},100,1e4,0.5\n")
  }

  script.send("VOLT:RAMP CH1,30,1e4;VOLT:RAMP CH2,30,1e4;VOLT:RAMP CH3,30,1e4\n")
  check_reply(edit script, "SIM:ADV 1e6;LOAD:BURN?;MEAS:TOT? CH1", "48;90.0000,0.0000,CV")
  for number in reverse 0..48 {
    reply = ask(edit script, "SYST:ERR?")
    wanted = "401,\"Load burned;CH{number % 3 + 1} load {number / 3 + 1} VOLTS at "
    if not reply.starts_with(wanted) { panic("got {reply}, and not {wanted}") }
  }

  check_reply(edit script, "OUTP CH1,OFF;SYST:ERR?", `0,"No error"`)
}

// A line that computes for too long is undone and reported, and takes nothing else with it.
fn check_cpu_limit(edit script: listener.Connection, port: net.Port) {
  script.send("LOAD:CLE CH1;LOAD:CLE CH2;LOAD:CLE CH3;LOAD:RES CH1,30\n")
  for number in 1..48 {
    cell = "{number},{number + 40},{0.001 * 1.3.powi(number)}"
    script.send("LOAD:BATT CH{number % 3 + 1},{cell},30,0\n")
  }

  check_reply(edit script, "FIRST\nSECOND\nSYST:ERR:COUN?", "2")
  state = "SIM:TIME?;LOAD? CH1"
  before = ask(edit script, state)

  socket = net.connect("127.0.0.1", port)
  var hog = listener.wrap_outgoing(socket.id(), 2m)
  slow_line = "SYST:ERR?;" + "OUTP CH1,1;SIM:ADV 1e6;OUTP CH1,0;SIM:ADV 1e6;".repeat(22)
  check_reply(edit hog, "SYST:ERR?\n{slow_line}", `-113,"Undefined header;FIRST"`)
  reply = hog.read_line(100).utf8_lossy() catch :aborted { "a reset" }
  if reply != "a reset" { panic("the slow line wasn't stopped, and got {reply}") }

  check_reply(edit script, state, before)
  check_reply(edit script, "SYST:ERR?", `-113,"Undefined header;SECOND"`)
  check_reply(edit script, "SYST:ERR?;SYST:ERR?", "{lost};0,\"No error\"")
}
