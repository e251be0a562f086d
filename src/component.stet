// A load on the bench, with its rating and what it has been through.
import ./errors { Code }
import ./load { Load }
import ./rating { Rating, passes }
import ./setting { Span }
import ./stress { Gauge, Stress }

pub data Burn { cause: Gauge, time: Duration }

pub type Component {
  pub readonly load: Load,
  pub readonly rating: Rating = Rating {},
  pub readonly peaks: Stress = Stress {},
  pub readonly time_left: Span? = none,  // until it burns, while it's over its rating
  pub readonly burn: Burn? = none,
}
  claim @peaks.volts >= 0.0 and @peaks.amps >= 0.0 and @peaks.watts >= 0.0
  claim if @time_left is some(time_left) { time_left <= @rating.delay }

  // A burned load has run out of time, and its peaks show a reading past the limit that's blamed.
  claim if @burn is some(burn) {
    @time_left == 0s and passes(@peaks.on(burn.cause), @rating.limit(burn.cause))
  }

pub fn Component.new(load: Load) -> Component { Component { load } }

pub fn Component.rate(edit self, rating: Rating) {
  if @burn is not none { fail Code.load_is_burned }
  @rating = rating
  @time_left = none
}

// Returns what the output sees of it, which is nothing if it has burned open.
pub fn Component.circuit(self) -> Load? {
  if @burn is none { return @load }
  match @rating.failure {
    :open => none
    :short => :resistor(0.001)
  }
}

pub fn Component.amps_at(self, volts: F64) -> F64 { @circuit()?.amps_at(volts) else 0.0 }

pub fn Component.stress_at(self, volts: F64) -> Stress { Stress(volts, @amps_at(volts)) }

pub fn Component.threshold(self, gauge: Gauge) -> F64? {
  if @burn is none { @rating.threshold(gauge) } else { none }
}

// Takes its peaks at this voltage, and starts or breaks its count. If that burns it, it returns the
// cause.
pub fn Component.judge(edit self, volts: F64, time: Duration) -> Gauge? {
  claim @is_judgment_of(old self, volts, time) and @follows(old self, 0s) and @is_judged(volts)
  claim result == if (old self).burn is none { @burn?.cause } else { none }

  if @burn is not none { return none }
  stress = @stress_at(volts)
  @peaks.raise_to(stress)
  cause = @rating.excess(stress) else {
    @time_left = none
    return none
  }

  time_left = @time_left else @rating.delay
  @time_left = time_left
  if time_left > 0s { return none }
  @burn = Burn { cause, time }
  cause
}

// Returns how long it can go on as it is.
pub fn Component.time_to_burn(self) -> Span {
  if @burn is none and @time_left is some(time_left) { time_left } else { forever }
}

// Records a span in which it didn't cross a limit, and the highest readings in it.
pub fn Component.endure(edit self, span: Span, peaks: Stress) {
  claim @has_only_tallied(old self, span)

  if @burn is not none { return }
  @peaks.raise_to(peaks)
  if @time_left is some(time_left) { @time_left = time_left - min(span, time_left) }
}

pub fn Component.clear_peaks(edit self) {
  if @burn is none { @peaks = Stress {} }
}

// Takes the step that `Load.after` describes.
pub fn Component.charge(edit self, volts: F64, seconds: F64) {
  claim @is_same_but_charge(old self)

  if @burn is none { @load = @load.after(volts, seconds) }
}

pub fn Component.set_stored(edit self, stored: F64) {
  claim @is_same_but_charge(old self)

  if @burn is none { @load = @load.with_stored(stored) }
}

pub spec fn Component.is_same_but_charge(self, was: Component) -> Bool {
  identical(@fixed_part(), was.fixed_part())
}

// Returns all that a step has to leave alone, which includes a burned load's charge.
spec fn Component.fixed_part(self) -> Component {
  opaque

  if @burn is none { Component { ..self, load: @load.emptied() } } else { self }
}

// Only this much time has happened to it. It may have charged, reached new peaks or burned, but its
// count has run no faster than the clock. If it had burned already, nothing has changed.
pub spec fn Component.follows(self, was: Component, span: Duration) -> Bool {
  identical(@load.emptied(), was.load.emptied())
    and (if span == 0s { identical(@load, was.load) })
    and identical(@rating, was.rating)
    and @peaks.covers(was.peaks)
    and @micros_left() >= was.micros_left() - span.micros()
    and (if was.burn is not none { identical(self, was) })
}

pub proof fn follows_on(a: Component, b: Component, c: Component, first: Span, second: Span) {
  require b.follows(a, first),
    c.follows(b, second),
    (first + second).micros() == first.micros() + second.micros()

  claim c.follows(a, first + second)
}

spec fn Component.micros_left(self) -> Int { (@time_left else @rating.delay).micros() }

// It `follows`, but it hasn't burned in this span, and any count has run for all of it.
pub spec fn Component.has_endured(self, was: Component, span: Duration) -> Bool {
  @follows(was, span)
    and @burn == was.burn
    and if was.burn is none {
      (@time_left is none) == (was.time_left is none)
        and if @time_left is not none { @micros_left() == was.micros_left() - span.micros() }
    }
}

// What `endure` does. It `has_endured`, but only its count and its peaks have changed, and not its
// charge. That's only promised for a span that ends by the time that it's due to burn.
pub spec fn Component.has_only_tallied(self, was: Component, span: Duration) -> Bool {
  identical(@load, was.load) and if span <= was.time_to_burn() { @has_endured(was, span) }
}

// It has burned just if it's over at this voltage, and has no time left.
pub spec fn Component.is_judgment_of(self, was: Component, volts: F64, time: Duration) -> Bool {
  if was.burn is not none { return identical(self, was) }
  cause = was.rating.excess(was.stress_at(volts)) else return @burn is none and @time_left is none
  @time_left == (was.time_left else was.rating.delay)
    and @burn == if @time_left == 0s { Burn { cause, time } } else { none }
}

// Unless it has burned, its peaks include its readings at this voltage, and it's counting just if
// those are over its rating, with some time left.
pub spec fn Component.is_judged(self, volts: F64) -> Bool {
  if @burn is not none { return true }
  amps = @load.amps_at(volts).abs()
  is_over = passes(volts, @rating.volts)
    or passes(amps, @rating.amps)
    or passes(volts * amps, @rating.watts)
  @peaks.covers(Stress { volts, amps, watts: volts * amps })
    and (@time_left is not none) == is_over
    and @time_left != 0s
}

pub spec fn Component.with_rating(self, rating: Rating) -> Component {
  if @burn is none { Component { ..self, rating, time_left: none } } else { self }
}

pub spec fn Component.without_peaks(self) -> Component {
  if @burn is none { Component { ..self, peaks: Stress {} } } else { self }
}
