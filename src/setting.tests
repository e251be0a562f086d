test "a ramp is a straight line, and a new one starts from where it got to" {
  var setting = Setting.steady(2.0)
  setting.ramp_to(10.0, 4s)
  expect setting.level() == 2.0
  setting.advance(1s)
  expect setting.level() == 4.0

  setting.ramp_to(0.0, 2s)
  setting.advance(500ms)
  expect setting.level() == 3.0
  setting.advance(1h)
  expect setting.level() == 0.0 and setting.time_left == 0s
}
