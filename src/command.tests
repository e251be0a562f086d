test "a keyword is written in full or as its capitals, in either case" {
  expect parse(each("SYST:ERR?", "system:error?", ":Syst:Error?")) == :next_error
  expect parse(
    each("SYS:ERR?", "SYSTE:ERR?", "SYST:ERR", "SYST", "SYST:ERR?:", "")
  ) fails :undefined_header
}
