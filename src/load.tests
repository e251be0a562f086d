test "a diode is exponential below its knee, and resistive above it" {
  led = Load.diode(2.0, 10.0)
  expect led.amps_at(0.0) == 0.0
  expect (led.amps_at(1.76) / led.amps_at(1.7)).is_near(10.05, 0.01)  // A decade for each 60 mV.
  expect led.amps_at(5.0).is_near(0.3, 1e-9)
}

test "no load draws less at a higher voltage" (load: Load, a: LoadVolts, b: LoadVolts) {
  expect load.amps_at(min(a, b)) <= load.amps_at(max(a, b)) + 1e-12
}

test "a step's current is the one that the load would draw at the end of it" {
  cell = Battery { empty_volts: 3.0, full_volts: 4.2, amp_hours: 0.01, ohms: 0.5 }

  // The longer steps carry the battery past empty or full, or back from there.
  load = each(
    Load.capacitor(2.0, 0.5, 4.0),
    :battery(cell, -0.5),
    :battery(cell, 1.0),
    :battery(cell, 99.0),
    :battery(cell, 100.5),
  )
  (volts, seconds) = (each(0.0, 3.5, 30.0), each(0.001, 0.1, 1000.0))
  expect load.after(volts, seconds).amps_at(volts).is_near(load.amps_at(volts, seconds), 1e-9)
}
