// Finds where an output settles against its loads, and which limit governs it.
import ./load { Load, highest_volts, total_amps }

pub table Mode     | label: Str {
  constant_voltage | "CV"
  constant_current | "CC"
}

// What an output is asked for.
pub data Drive { volts: F64, limit: F64 }

// An output that's off passes no current, so its loads alone decide the voltage.
pub const switched_off: Drive = Drive { volts: 0.0, limit: 0.0 }

// The current is negative if the loads push it back into the output.
pub data Point { mode: Mode, volts: F64, amps: F64 }

// An output holds its set voltage unless that would exceed its current limit, even a picovolt away.
pub spec fn is_regulated(point: Point, drive: Drive, loads: [Load], seconds: F64) -> Bool {
  wanted = total_amps(loads, drive.volts, seconds)
  (can_hold, amps) = if wanted.abs() <= drive.limit {
    (true, wanted)
  } else if wanted > 0.0 {
    (total_amps(loads, drive.volts - 1e-12, seconds) <= drive.limit, drive.limit)
  } else {
    (total_amps(loads, drive.volts + 1e-12, seconds) >= -drive.limit, -drive.limit)
  }

  (point.mode is :constant_voltage) == can_hold
    and point.amps == amps
    and (if can_hold { point.volts == drive.volts })
}

// In volts. Rounding mustn't put loads that draw exactly the limit over it, as it puts 1.1 V across
// 10 ohms over 0.11 A. A margin in amps would let a limit of 0 charge a small capacitor.
pub const tie_margin = 1e-12

// Returns the point at the end of a step of this many seconds, or else at this instant.
pub fn operating_point(drive: Drive, loads: [Load], seconds: F64 = 0.0) -> Point {
  require 0.0 <= drive.volts <= highest_volts, drive.limit >= 0.0

  claim is_regulated(result, drive, loads, seconds)

  // It never passes more than its limit, and never drives a load above the set voltage.
  claim result.amps.abs() <= drive.limit
  claim if result.amps > 0.0 { result.volts <= drive.volts }
  claim if result.amps < 0.0 { result.volts >= drive.volts }
  claim 0.0 <= result.volts <= highest_volts

  wanted = total_amps(loads, drive.volts, seconds)
  if wanted.abs() <= drive.limit {
    return Point { mode: :constant_voltage, volts: drive.volts, amps: wanted }
  }

  amps = if wanted > 0.0 { drive.limit } else { -drive.limit }
  is_tie = if wanted > 0.0 {
    total_amps(loads, drive.volts - tie_margin, seconds) <= amps
  } else {
    total_amps(loads, drive.volts + tie_margin, seconds) >= amps
  }

  if is_tie {
    return Point { mode: :constant_voltage, volts: drive.volts, amps }
  }

  (from, to) = if wanted > 0.0 { (0.0, drive.volts) } else { (drive.volts, highest_volts) }
  Point { mode: :constant_current, volts: volts_for(loads, seconds, amps, from, to), amps }
}

// A voltage that has been tried, and how much more than the wanted current the loads drew at it.
data Trial { volts: F64, excess: F64 }

const precision = 1e-13  // in volts, and several times a float's spacing at the highest voltage

// Returns the voltage in the range at which the loads draw this current. Most loads are straight
// lines in pieces, so a secant usually lands on it. When secants stop closing in, it bisects.
fn volts_for(loads: [Load], seconds: F64, amps: F64, from: F64, to: F64) -> F64 {
  require 0.0 <= from <= to <= highest_volts
  claim from <= result <= to

  var low = Trial { volts: from, excess: total_amps(loads, from, seconds) - amps }
  if low.excess > 0.0 { return from }
  var high = Trial { volts: to, excess: total_amps(loads, to, seconds) - amps }
  var previous = low, latest = high, earlier_move = F64.infinity()
  while high.volts - low.volts > 2.0 * precision and high.excess > 0.0 {
    invariant from <= low.volts <= to and from <= high.volts <= to

    last_move = latest.volts - previous.volts
    move = -latest.excess * last_move / (latest.excess - previous.excess)
    secant = latest.volts + move
    volts = if low.volts <= secant <= high.volts and move.abs() < earlier_move.abs() / 2.0 {
      // Staying off the ends lets a trial land on the far side of the answer, and close the range.
      secant.clamp(low.volts + precision, high.volts - precision)
    } else {
      (low.volts + high.volts) / 2.0
    }

    earlier_move = last_move
    previous = latest
    latest = Trial { volts, excess: total_amps(loads, volts, seconds) - amps }

    // Diodes draw nothing from 0 V to near their knees. The top of that is nearest the setting.
    if latest.excess < 0.0 or latest.excess == low.excess { low = latest } else { high = latest }
  }

  if -low.excess < high.excess { low.volts } else { high.volts }
}
