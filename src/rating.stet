// What a load can stand, and how it fails.
import ./setting { Span }

// In volts, amps or watts.
pub type Limit = F64 where 0.0 <= it <= 1e6

pub table Failure | label: Str {
  open            | "OPEN"
  short           | "SHORT"
}

// The delay is how long the load can be over a limit without a break.
pub data Rating {
  volts: Limit? = none,
  amps: Limit? = none,
  watts: Limit? = none,
  delay: Span = 0s,
  failure: Failure = :open,
}
