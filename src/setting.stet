// A voltage or a current limit, which is steady or on a timed ramp.

// In volts or amps.
pub type Level = F64 where 0.0 <= it <= 33.0

pub type Span = Duration where it >= 0s

pub type Setting {
  pub readonly from: Level,
  pub readonly target: Level,
  pub readonly duration: Duration,
  pub readonly time_left: Duration,
} where 0s <= time_left <= duration

pub fn Setting.steady(level: Level) -> Setting {
  Setting { from: level, target: level, duration: 0s, time_left: 0s }
}

// Starts a straight line from the present level, in place of any ramp that's under way.
pub fn Setting.ramp_to(edit self, target: Level, duration: Span) {
  self = Setting { from: @level(), target, duration, time_left: duration }
}

pub fn Setting.level(self) -> Level {
  // A ramp never overshoots, and ends exactly on its target.
  claim min(@from, @target) <= result <= max(@from, @target)
  claim if @time_left == 0s { result == @target }

  if @time_left == 0s { return @target }
  fraction_left = F64(@time_left.micros()) / F64(@duration.micros())
  exact = @target + (@from - @target) * fraction_left
  exact.clamp(min(@from, @target), max(@from, @target))  // Rounding may carry it past an end.
}

pub fn Setting.advance(edit self, span: Span) {
  claim @follows(old self, span)

  @time_left -= min(span, @time_left)
}

// It's on the same ramp as it was, and this much further along.
pub spec fn Setting.follows(self, was: Setting, span: Duration) -> Bool {
  identical(@from, was.from)
    and identical(@target, was.target)
    and @duration == was.duration
    and @time_left.micros() == max(was.time_left.micros() - span.micros(), 0)
}
