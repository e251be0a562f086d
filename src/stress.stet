// The volts, amps and watts that a load sees.

// In the order that a burn's cause is chosen.
pub table Gauge | label: Str {
  volts         | "VOLTS"
  amps          | "AMPS"
  watts         | "WATTS"
}

pub data Stress { volts: F64 = 0.0, amps: F64 = 0.0, watts: F64 = 0.0 }

// A current counts the same in either direction.
pub fn Stress.new(volts: F64, amps: F64) -> Stress {
  Stress { volts, amps: amps.abs(), watts: volts * amps.abs() }
}

pub fn Stress.on(self, gauge: Gauge) -> F64 {
  match gauge {
    :volts => @volts
    :amps => @amps
    :watts => @watts
  }
}

// Keeps the higher reading on each gauge.
pub fn Stress.raise_to(edit self, other: Stress) {
  if other.volts > @volts { @volts = other.volts }
  if other.amps > @amps { @amps = other.amps }
  if other.watts > @watts { @watts = other.watts }
}

pub spec fn Stress.covers(self, other: Stress) -> Bool {
  not (other.volts > @volts or other.amps > @amps or other.watts > @watts)
}
