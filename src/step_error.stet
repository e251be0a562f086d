// Judges whether a step is short enough to follow its output.
//
// A step is only seen at its three samples, and each check here looks for one thing that could
// hide between them:
// - `bend_error`: a curve in a channel's reading, or in what a load has stored.
// - `skipped_amps`: a load's current that changed too quickly to show as such a curve.
// - `threshold_error`: a reading that crossed a protection level or a rating, and came back.
// - `drift_error`: a spell in CC, which moves the loads' voltage however small the current.
// The last two also allow for the harm that a skipped current could have done.
part of transient

// How far the middle of a step may be from the straight line between its ends, in volts, amps or
// percent. That bounds any peak that could hide inside a step.
const tolerance = 1e-5

// Returns the worst of the errors. Each is a multiple of what's allowed, so over 1 is too much.
fn Step.error(self, length: Span, thresholds: [Threshold]) -> F64 {
  skipped = @skipped_amps()
  max(
    max(@bend_error(), skipped / tolerance),
    max(@threshold_error(thresholds, skipped), @drift_error(length, skipped)),
  )
}

// The loads count as well as the channels, since their currents may cancel at the terminals.
fn Step.bend_error(self) -> F64 {
  var worst = 0.0
  for at, channel in @start.output.channels {
    worst = max(worst, @trace(sample => sample.readings[at].volts).bend())
    worst = max(worst, @trace(sample => sample.readings[at].amps).bend())
    for index in 0..channel.components.size {
      stored = @trace(sample => sample.output.channels[at].components[index].load.stored())
      worst = max(worst, stored.bend())
    }
  }

  worst / tolerance
}

// Returns the sharpest bend in a load's current. Behind a small resistance, that hardly changes
// what the load has stored. A gentle curve is let off, since loads can pass each other thousands of
// amps, which would take too many steps.
fn Step.skipped_amps(self) -> F64 {
  var worst = 0.0
  for at in 0..@start.load_amps.size {
    amps = @trace(sample => sample.load_amps[at])
    gentle_curve = amps.change() / 10.0
    worst = max(worst, amps.bend() - gentle_curve)
  }

  worst
}

// A current that has died away by the middle of a step bends by only half of its size. So twice the
// bend estimates the current that was skipped.
const amps_per_bend = 2.0

// In volts, amps or watts. It's as fine as the margin on a rating or a protection level.
const tolerance_at_threshold = 1e-6

// A watched reading may bend by half of its distance from its threshold, so that neither a peak nor
// a break can hide in a step. That includes a current that turns round, which bends sharply at 0,
// and a skipped current that another load's cancels at the samples.
fn Step.threshold_error(self, thresholds: [Threshold], skipped: F64) -> F64 {
  var worst = 0.0
  for threshold in thresholds {
    height = @trace(sample => sample.on(threshold.meter) - threshold.level)
    allowed = max(height.nearest_to_zero() / 2.0, tolerance_at_threshold)
    worst = max(worst, max(height.bend(), amps_per_bend * skipped) / allowed)
  }

  worst
}

// A step goes by the settings at its end, so it's blind to a spell in CC before then. This goes by
// the volts that such a spell could move the loads. No current is too small to count, since
// microamps move a small capacitor by volts.
fn Step.drift_error(self, length: Span, skipped: F64) -> F64 {
  if not @start.output.is_on { return 0.0 }

  // As at a threshold, a skipped current may take up half of the distance to the current limit.
  spare = @trace(sample => sample.spare_amps()).lowest()
  may_reach_limit = amps_per_bend * skipped > spare / 2.0
  var amps = if may_reach_limit { @start.unless_rounding(skipped, 0s) } else { 0.0 }

  // Nanoamps are lost in the rounding across a capacitor's milliohms, but show over a tick.
  if @middle.point.mode is :constant_voltage {
    amps = max(amps, @start.unless_rounding(@start.output.shortfall(tick), tick))
  }

  if amps == 0.0 { return 0.0 }
  volts = amps / @start.output.conductance(@start.point.volts, length)
  volts / tolerance
}

fn Sample.spare_amps(self) -> F64 { @output.setting(:current) - @point.amps.abs() }

// The regulator treats voltages within its tie margin as equal, so it can leave a load that far
// out. This is a few times as much, to be clear of that and of the rounding on top of it.
const rounding_volts = 4.0 * tie_margin

// Returns a current that was measured over this span, or 0 if it's no more than rounding. If that
// counted, an output that sits exactly at its limit would never take a long step.
fn Sample.unless_rounding(self, amps: F64, span: Span) -> F64 {
  if amps > 0.0 and amps > rounding_volts * @output.conductance(@point.volts, span) {
    amps
  } else {
    0.0
  }
}
