import ./load { LoadVolts, Ohms }

type SetVolts = F64 where 0.0 <= it <= 90.0
type SetAmps = F64 where 0.0 <= it <= 9.0

test "a resistor follows Ohm's law on both sides of the crossover" (
  volts: SetVolts,
  limit: SetAmps,
  ohms: Ohms,
) {
  point = operating_point(Drive { volts, limit }, [Load.resistor(ohms)])
  expect point.volts.is_near(min(volts, limit * ohms), 1e-9)
  expect point.amps.is_near(min(volts / ohms, limit), 1e-9)
}

test "exactly at the limit, the voltage is still held" {
  expect operating_point(Drive { volts: 5.0, limit: 0.5 }, [Load.resistor(10.0)])
    == Point { mode: :constant_voltage, volts: 5.0, amps: 0.5 }
}

test "an open output holds its voltage, even with a limit of 0" {
  expect operating_point(Drive { volts: 5.0, limit: 0.0 }, [])
    == Point { mode: :constant_voltage, volts: 5.0, amps: 0.0 }
}

test "a weak source at a high voltage is pulled down by just the limit" {
  point = operating_point(Drive { volts: 5.0, limit: 1.0 }, [Load.capacitor(1.0, 20.0, 90.0)])
  expect point.amps == -1.0 and point.volts.is_near(70.0, 1e-9)
}

test "the loads draw the current that the output reports" (
  volts: SetVolts,
  limit: SetAmps,
  loads: List<Load>,
) {
  point = operating_point(Drive { volts, limit }, loads)
  expect total_amps(loads, point.volts).is_near(point.amps, 1e-7)
}

type Diodes = List<(LoadVolts, Ohms)> where it.size <= 3
type Others = List<Load> where it.size <= 2

test "no voltage that's nearer the setting keeps to the limit" (
  volts: SetVolts,
  amps: SetAmps,
  diodes: Diodes,
  others: Others,
) {
  // Only diodes by themselves draw the same current over a range, and that current is 0.
  limit = each(0.0, amps)
  loads = diodes.map(((knee, ohms)) => Load.diode(knee, ohms)) + others[..each(0, others.size)]
  point = operating_point(Drive { volts, limit }, loads)
  if point.volts != volts {
    nearer = point.volts + (volts - point.volts).clamp(-1e-6, 1e-6)
    expect total_amps(loads, nearer).abs() > limit
  }
}
