// Judges whether a step is short enough to follow its output.
part of transient

// How far the middle of a step may be from the straight line between its ends, in volts, amps or
// percent. That bounds any peak that could hide inside a step.
const tolerance = 1e-5

// Returns how badly a step follows the output, on the scale where `tolerance` is allowed.
fn step_error(
  start: Sample,
  middle: Sample,
  end: Sample,
  length: Span,
  thresholds: [Threshold],
) -> F64 {
  skipped = skipped_amps(start, middle, end)
  max(
    max(bend(start, middle, end), skipped),
    max(
      bend_near_limits(start, middle, end, thresholds, skipped),
      unseen_drift(start, middle, end, length, skipped),
    ),
  )
}

// Returns the numbers that a step has to follow. Protection goes by each channel's own reading. The
// loads count too, since their currents may cancel at the terminals.
fn Sample.traces(self) -> List<F64> {
  var traces = List<F64>()
  for channel in @output.channels {
    reading = @output.reading(channel, @point)
    traces.extend([reading.volts, reading.amps])
    for wired in channel.loads { traces.push(wired.load.stored()) }
  }

  traces
}

// Returns how far the middle of a step is from the straight line between its ends.
fn bend(start: Sample, middle: Sample, end: Sample) -> F64 {
  (first, last) = (start.traces(), end.traces())
  var worst = 0.0
  for at, trace in middle.traces() {
    worst = max(worst, (trace - (first[at] + last[at]) / 2.0).abs())
  }

  worst
}

// Returns the most current that a load gained or lost too quickly for the step to follow. Behind a
// small resistance that hardly changes what it has stored, so `bend` may not see it. A gentle curve
// is let off, since loads can pass each other thousands of amps, which would take too many steps.
fn skipped_amps(start: Sample, middle: Sample, end: Sample) -> F64 {
  (first, last) = (start.load_amps, end.load_amps)
  var worst = 0.0
  for at, amps in middle.load_amps {
    gentle_curve = (last[at] - first[at]).abs() / 10.0
    worst = max(worst, (amps - (first[at] + last[at]) / 2.0).abs() - gentle_curve)
  }

  worst
}

// In volts, amps or watts. It's as fine as the margin on a rating or a protection level.
const tolerance_at_limit = 1e-6

// Returns how far each reading that's watched is above the point at which it would burn or trip.
fn Sample.heights(self, thresholds: [Threshold]) -> List<F64> {
  var heights = thresholds.map(each => @height_above(each))
  if not @output.is_on { return heights }
  for channel in @output.channels {
    own = @output.reading(channel, @point)
    heights.push(own.volts - channel.voltage.protection - trip_margin)
    heights.push(own.amps.abs() - channel.current.protection - trip_margin)
  }

  heights
}

// A watched reading may bend by half of its distance from its limit or level, so that neither a
// peak nor a break can hide in a step. That includes a current that turns round, which bends
// sharply at 0, and a skipped current that another load's cancels at the samples. Returns the worst
// bend, on the scale where `tolerance` is allowed.
fn bend_near_limits(
  start: Sample,
  middle: Sample,
  end: Sample,
  thresholds: [Threshold],
  skipped: F64,
) -> F64 {
  (firsts, lasts) = (start.heights(thresholds), end.heights(thresholds))
  var worst = 0.0
  for at, between in middle.heights(thresholds) {
    (first, last) = (firsts[at], lasts[at])
    distance = min(between.abs(), min(first.abs(), last.abs()))
    allowed = max(distance / 2.0, tolerance_at_limit)
    worst = max(worst, max((between - (first + last) / 2.0).abs(), 2.0 * skipped) / allowed)
  }

  worst * tolerance
}

// A step goes by the settings at its end, so it's blind to a spell in CC before then. This returns
// how many volts such a spell could move the loads. No current is too small to count, since
// microamps move a small capacitor by volts.
fn unseen_drift(start: Sample, middle: Sample, end: Sample, length: Span, skipped: F64) -> F64 {
  if not start.output.is_on { return 0.0 }
  spare = min(start.spare_amps(), min(middle.spare_amps(), end.spare_amps()))
  var amps = if spare < 4.0 * skipped { start.unless_rounding(skipped, 0s) } else { 0.0 }

  // Nanoamps are lost in the rounding across a capacitor's milliohms, but show over a tick.
  if middle.point.mode is :constant_voltage {
    amps = max(amps, start.unless_rounding(start.output.shortfall(tick), tick))
  }

  if amps > 0.0 { amps / start.output.conductance(start.point.volts, length) } else { 0.0 }
}

fn Sample.spare_amps(self) -> F64 { @output.setting(:current) - @point.amps.abs() }

// If rounding counted, an output that sits exactly at its limit would never take a long step.
const rounding_volts = 4e-12

// Returns a current that was measured over this span, or 0 if it's no more than rounding.
fn Sample.unless_rounding(self, amps: F64, span: Span) -> F64 {
  if amps > 0.0 and amps > rounding_volts * @output.conductance(@point.volts, span) {
    amps
  } else {
    0.0
  }
}
