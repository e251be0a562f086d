test "a diode is exponential below its knee, and resistive above it" {
  led = Load.diode(2.0, 10.0)
  expect led.amps_at(0.0) == 0.0
  expect (led.amps_at(1.76) / led.amps_at(1.7)).is_near(10.05, 0.01)  // A decade for each 60 mV.
  expect led.amps_at(5.0).is_near(0.3, 1e-9)
}

test "no load draws less at a higher voltage" (load: Load, a: LoadVolts, b: LoadVolts) {
  expect load.amps_at(min(a, b)) <= load.amps_at(max(a, b)) + 1e-12
}
