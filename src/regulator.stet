// Finds where an output settles against its loads, and which limit governs it.
import ./load { Load, highest_volts, total_amps }

pub table Mode     | label: Str {
  constant_voltage | "CV"
  constant_current | "CC"
}

// What an output is asked for.
pub data Drive { volts: F64, limit: F64 }

// An output that's off passes no current, so its loads alone decide the voltage.
pub const switched_off: Drive = Drive { volts: 0.0, limit: 0.0 }

// The current is negative if the loads push it back into the output.
pub data Point { mode: Mode, volts: F64, amps: F64 }

// Returns the point at the end of a step of this many seconds, or else at this instant.
pub fn operating_point(drive: Drive, loads: [Load], seconds: F64 = 0.0) -> Point {
  require 0.0 <= drive.volts <= highest_volts, drive.limit >= 0.0

  // An output holds its set voltage unless that would exceed its current limit.
  claim (result.mode is :constant_voltage)
    == (total_amps(loads, drive.volts, seconds).abs() <= drive.limit)
  claim if result.mode is :constant_voltage {
    result.volts == drive.volts and result.amps == total_amps(loads, drive.volts, seconds)
  } else {
    result.amps.abs() == drive.limit
  }

  // It never passes more than its limit, and never drives a load above the set voltage.
  claim result.amps.abs() <= drive.limit
  claim if result.amps > 0.0 { result.volts <= drive.volts }

  wanted = total_amps(loads, drive.volts, seconds)
  if wanted.abs() <= drive.limit {
    return Point { mode: :constant_voltage, volts: drive.volts, amps: wanted }
  }

  if wanted > 0.0 {
    volts = volts_for(loads, seconds, drive.limit, 0.0, drive.volts)
    Point { mode: :constant_current, volts, amps: drive.limit }
  } else {
    volts = volts_for(loads, seconds, -drive.limit, drive.volts, highest_volts)
    Point { mode: :constant_current, volts, amps: -drive.limit }
  }
}

// Returns the lowest voltage in the range at which the loads draw this current, by bisection.
fn volts_for(loads: [Load], seconds: F64, amps: F64, from: F64, to: F64) -> F64 {
  require 0.0 <= from <= to <= highest_volts
  claim from <= result <= to

  if total_amps(loads, from, seconds) >= amps { return from }
  var low = from, high = to
  loop {
    invariant from <= low <= high <= to

    middle = (low + high) / 2.0
    if high - low <= 1e-15 or not (low < middle < high) { return high }
    if total_amps(loads, middle, seconds) < amps { low = middle } else { high = middle }
  }
}
