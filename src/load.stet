// The things that can be wired across an output, and the current that each one draws.

// No load can push the terminals above this, and nor can three channels in series.
pub const highest_volts = 100.0

pub type Ohms = F64 where 0.001 <= it <= 1e9
pub type LoadVolts = F64 where 0.0 <= it <= highest_volts
pub type Farads = F64 where 1e-12 <= it <= 1e4
pub type AmpHours = F64 where 0.001 <= it <= 1e4
pub type Percent = F64 where -1.0 <= it <= 101.0  // A battery can be driven just past each end.

// Every load draws no less as the voltage rises, which the search for an operating point relies on.
// Each has a resistance in series. A capacitor's voltage and a battery's charge change with time.
pub type Load =
  | resistor(ohms: Ohms)
  | diode(knee: LoadVolts, ohms: Ohms)
  | capacitor(farads: Farads, ohms: Ohms, held_volts: LoadVolts)
  | battery(cell: Battery, percent: Percent)

// Returns the current that flows into the load after it has had this voltage across it for this
// long. That's one step of the implicit Euler method, which is stable however long the step is.
pub fn Load.amps_at(self, volts: F64, seconds: F64 = 0.0) -> F64 {
  match self {
    :resistor(ohms) => volts / ohms
    :diode(knee, ohms) => (past_knee(volts - knee) - past_knee(-knee)) / ohms
    :capacitor(farads, ohms, held_volts) => (volts - held_volts) / (ohms + seconds / farads)
    :battery(cell, percent) => cell.amps_at(percent, volts, seconds)
  }
}

// Returns what the load has stored, as a capacitor's volts or a battery's percent.
pub fn Load.stored(self) -> F64 {
  match self {
    :resistor(_) | :diode(_, _) => 0.0
    :capacitor(_, _, held_volts) => held_volts
    :battery(_, percent) => percent
  }
}

// Rounding and extrapolation can carry a load that has settled at the end of its range just past
// it.
pub fn Load.with_stored(self, stored: F64) -> Load {
  claim identical(result.emptied(), @emptied())

  match self {
    :resistor(_) | :diode(_, _) => self
    :capacitor(farads, ohms, _) => :capacitor(farads, ohms, stored.clamp(0.0, highest_volts))
    :battery(cell, _) => :battery(cell, stored.clamp(-1.0, 101.0))
  }
}

// Returns the part that the user described, without its charge.
pub spec fn Load.emptied(self) -> Load {
  match self {
    :resistor(_) | :diode(_, _) => self
    :capacitor(farads, ohms, _) => :capacitor(farads, ohms, 0.0)
    :battery(cell, _) => :battery(cell, 0.0)
  }
}

// Returns the load after the step that `amps_at` describes.
pub fn Load.after(self, volts: F64, seconds: F64) -> Load {
  claim identical(result.emptied(), @emptied())

  coulombs_per_unit: F64 = match self {
    :resistor(_) | :diode(_, _) => return self
    :capacitor(farads, _, _) => farads
    :battery(cell, _) => cell.coulombs_per_percent()
  }

  @with_stored(@stored() + @amps_at(volts, seconds) * seconds / coulombs_per_unit)
}

const thermal_volts = 0.026

// A smooth `max(excess, 0)`, which makes a diode exponential below its knee and resistive above it.
fn past_knee(excess: F64) -> F64 {
  if excess.abs() > 1.0 { return max(excess, 0.0) }  // The rest is under 1e-18 here, and is slow.
  max(excess, 0.0) + thermal_volts * (-excess.abs() / thermal_volts).exp().log1p()
}

// At rest, a battery's voltage is a straight line from empty to full. Within one percent past those
// it runs away, to 0 V or to the highest voltage, so that it gives or takes no more. A sharp cutoff
// would be a jump, which no step is short enough to follow.
pub data Battery { empty_volts: LoadVolts, full_volts: LoadVolts, amp_hours: AmpHours, ohms: Ohms }
  where empty_volts <= full_volts

fn Battery.coulombs_per_percent(self) -> F64 { @amp_hours * 36.0 }

// It tries each of the three lines, and takes the one that the step would end on.
fn Battery.amps_at(self, percent: F64, volts: F64, seconds: F64) -> F64 {
  percent_per_amp = seconds / @coulombs_per_percent()

  rise = highest_volts - @full_volts
  excess = percent - 100.0
  past_full = (volts - @full_volts - rise * excess) / (@ohms + rise * percent_per_amp)
  if excess + past_full * percent_per_amp > 0.0 { return past_full }

  past_empty = (volts - @empty_volts * (1.0 + percent)) / (@ohms + @empty_volts * percent_per_amp)
  if percent + past_empty * percent_per_amp < 0.0 { return past_empty }

  slope = (@full_volts - @empty_volts) / 100.0
  (volts - @empty_volts - slope * percent) / (@ohms + slope * percent_per_amp)
}

pub fn total_amps(loads: [Load], volts: F64, seconds: F64 = 0.0) -> F64 {
  var total = 0.0
  for load in loads { total += load.amps_at(volts, seconds) }
  total
}
