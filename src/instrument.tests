// Returns the reply to a line, or "" if it has none.
fn Instrument.ask(edit self, line: Str) -> Text { @run_line(line) else "" }

test "errors are read back once each, oldest first" {
  var bench = Instrument.new()
  expect bench.ask("FIRST") == ""
  expect bench.ask("*IDN? 2") == ""
  expect bench.ask("SYST:ERR:COUN?") == "2"
  expect bench.ask("SYST:ERR?") == `-113,"Undefined header;FIRST"`
  expect bench.ask("SYST:ERR?") == `-108,"Parameter not allowed;*IDN? 2"`
  expect bench.ask("SYST:ERR?") == `0,"No error"`

  _ = bench.ask("THIRD")
  expect bench.ask("*CLS;SYST:ERR:COUN?") == "0"
}

test "a line's replies are joined, and it stops at its first error" {
  var bench = Instrument.new()
  expect bench.ask(" *OPC? ;; *OPC?;OOPS;*CLS;*OPC?") == "1;1"
  expect bench.ask("SYST:ERR:COUN?") == "1"
}

test "an error quotes the command safely" {
  var bench = Instrument.new()
  _ = bench.ask("\"é\"\rX")
  expect bench.ask("SYST:ERR?") == `-113,"Undefined header;""??""?X"`
  _ = bench.ask("X".repeat(500))
  expect bench.ask("SYST:ERR?") == "-113,\"Undefined header;{"X".repeat(80)}\""
}
