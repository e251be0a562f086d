// The things that can be wired across an output, and the current that each one draws.

pub type Ohms = F64 where 0.001 <= it <= 1e9
pub type LoadVolts = F64 where 0.0 <= it <= 100.0

// Every load draws no less as the voltage rises, which the search for an operating point relies on.
pub type Load = resistor(ohms: Ohms) | diode(knee: LoadVolts, ohms: Ohms)

// Returns the current that flows into the load when it has this voltage across it.
pub fn Load.amps_at(self, volts: F64) -> F64 {
  match self {
    :resistor(ohms) => volts / ohms
    :diode(knee, ohms) => (past_knee(volts - knee) - past_knee(-knee)) / ohms
  }
}

const thermal_volts = 0.026

// A smooth `max(excess, 0)`, which makes a diode exponential below its knee and resistive above it.
fn past_knee(excess: F64) -> F64 {
  max(excess, 0.0) + thermal_volts * (-excess.abs() / thermal_volts).exp().log1p()
}

pub fn total_amps(loads: [Load], volts: F64) -> F64 {
  var total = 0.0
  for load in loads { total += load.amps_at(volts) }
  total
}
