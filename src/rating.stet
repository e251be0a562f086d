// What a load can stand, and how it fails.
import ./setting { Span }
import ./stress { Gauge, Stress }

// In volts, amps or watts.
pub type Limit = F64 where 0.0 <= it <= 1e6

pub table Failure | label: Str {
  open            | "OPEN"
  short           | "SHORT"
}

// The delay is how long the load can be over a limit without a break.
pub data Rating {
  volts: Limit? = none,
  amps: Limit? = none,
  watts: Limit? = none,
  delay: Span = 0s,
  failure: Failure = :open,
}

pub fn Rating.limit(self, gauge: Gauge) -> Limit? {
  match gauge {
    :volts => @volts
    :amps => @amps
    :watts => @watts
  }
}

// Rounding mustn't burn a load that sits exactly at its rating.
const burn_margin = 1e-6

// Returns the highest reading that isn't over the limit.
pub fn Rating.threshold(self, gauge: Gauge) -> F64? { (try @limit(gauge)) + burn_margin }

// Returns the first gauge that's over its limit, if any.
pub fn Rating.excess(self, stress: Stress) -> Gauge? {
  claim result
    == if passes(stress.volts, @volts) {
      Gauge.volts
    } else if passes(stress.amps, @amps) {
      Gauge.amps
    } else if passes(stress.watts, @watts) {
      Gauge.watts
    } else {
      none
    }

  for gauge in Gauge.all {
    if @threshold(gauge) is some(level) and stress.on(gauge) > level { return gauge }
  }

  none
}

pub spec fn passes(reading: F64, limit: Limit?) -> Bool {
  limit is some(level) and reading > level + 1e-6
}
