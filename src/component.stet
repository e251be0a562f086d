// A load on the bench, with its rating and what it has been through.
import ./errors { Code }
import ./load { Load }
import ./rating { Rating }
import ./setting { Span }
import ./stress { Gauge, Stress }

pub data Burn { cause: Gauge, time: Duration }

pub type Component {
  pub readonly load: Load,
  pub readonly rating: Rating = Rating {},
  pub readonly peaks: Stress = Stress {},
  pub readonly time_left: Span? = none,  // until it burns, while it's over its rating
  pub readonly burn: Burn? = none,
}

pub fn Component.new(load: Load) -> Component { Component { load } }

pub fn Component.rate(edit self, rating: Rating) {
  if @burn is not none { fail Code.load_is_burned }
  @rating = rating
  @time_left = none
}

// Returns what the output sees of it, which is nothing if it has burned open.
pub fn Component.circuit(self) -> Load? {
  if @burn is none { return @load }
  match @rating.failure {
    :open => none
    :short => :resistor(0.001)
  }
}

pub fn Component.amps_at(self, volts: F64) -> F64 { @circuit()?.amps_at(volts) else 0.0 }

pub fn Component.stress_at(self, volts: F64) -> Stress { Stress(volts, @amps_at(volts)) }

pub fn Component.threshold(self, gauge: Gauge) -> F64? {
  if @burn is none { @rating.threshold(gauge) } else { none }
}

// Takes its peaks at this voltage, and starts or breaks its count. If that burns it, it returns the
// cause.
pub fn Component.judge(edit self, volts: F64, time: Duration) -> Gauge? {
  if @burn is not none { return none }
  stress = @stress_at(volts)
  @peaks.raise_to(stress)
  cause = @rating.excess(stress) else {
    @time_left = none
    return none
  }

  time_left = @time_left else @rating.delay
  @time_left = time_left
  if time_left > 0s { return none }
  @burn = Burn { cause, time }
  cause
}

// Returns how long it can go on as it is.
pub fn Component.time_to_burn(self) -> Span {
  if @burn is none and @time_left is some(time_left) { time_left } else { forever }
}

// Records a span in which it didn't cross a limit, and the highest readings in it.
pub fn Component.endure(edit self, span: Span, peaks: Stress) {
  if @burn is not none { return }
  @peaks.raise_to(peaks)
  if @time_left is some(time_left) { @time_left = time_left - min(span, time_left) }
}

pub fn Component.clear_peaks(edit self) {
  if @burn is none { @peaks = Stress {} }
}

// Takes the step that `Load.after` describes.
pub fn Component.charge(edit self, volts: F64, seconds: F64) {
  claim @is_same_but_charge(old self)

  if @burn is none { @load = @load.after(volts, seconds) }
}

pub fn Component.set_stored(edit self, stored: F64) {
  claim @is_same_but_charge(old self)

  if @burn is none { @load = @load.with_stored(stored) }
}

pub spec fn Component.is_same_but_charge(self, was: Component) -> Bool {
  identical(@load.emptied(), was.load.emptied()) and identical(@rating, was.rating)
}
