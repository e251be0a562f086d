// Runs an output through time, in steps that are long where it's steady and short where it isn't.
import ./channel { Quantity, trip_margin }
import ./output { Output }
import ./regulator { Point }
import ./setting { Span }
import ./stress { Gauge, Stress }

const tick = 1us

// How far the middle of a step may be from the straight line between its ends, in volts, amps or
// percent. That bounds any peak that could hide inside a step.
const tolerance = 1e-5

// Runs the output until the span is over, it's due to trip, or a load crosses a limit or is due to
// burn, and returns how long that took. The caller judges the last instant, since trips come first.
pub fn run_until_event(edit output: Output, span: Span) -> Duration {
  claim 0s <= result <= span and output.channels.size == (old output).channels.size
  claim every at in 0..output.channels.size {
    output.channels[at].has_endured((old output).channels[at], result)
  }

  var peaks = output.map_loads(wired => wired.peaks)
  elapsed = take_steps(edit output, min(span, output.time_to_burn()), edit peaks)
  output.endure(elapsed, peaks)
  elapsed
}

fn take_steps(edit output: Output, span: Span, edit peaks: [Stress]) -> Duration {
  claim 0s <= result <= span and output.follows(old output, result)
  claim if result == 0s { identical(output, old output) }

  // It only stops early for a fault, or for a load that has crossed a limit.
  claim if result < span { Sample(output).has_event(Sample(old output).thresholds()) }

  var elapsed = 0s, step = span, start = Sample(output)
  thresholds = start.thresholds()
  while elapsed < span and not start.has_event(thresholds) {
    invariant 0s <= elapsed <= span and start.output.follows(output, elapsed)

    // So an event that ends the loop is one that the output really has.
    invariant identical(start, Sample(start.output))

    take_peaks(edit peaks, start)
    length = min(step, min(span - elapsed, longest_step(start.output)))
    if length < 2 * tick {
      start = start.after(tick)
      elapsed += tick
      step = 2 * tick
      continue
    }

    half = length / 2
    middle = start.after(half)
    end = middle.after(half)
    error = step_error(start, middle, end, length, thresholds)
    if error > tolerance {
      step = half
    } else if middle.has_event(thresholds) {
      wait = time_to_event(start, half, thresholds)
      take_peaks_before(edit peaks, start, wait)
      start = start.after(wait)
      elapsed += wait
    } else if end.has_event(thresholds) {
      wait = time_to_event(middle, half, thresholds)
      take_peaks_between(edit peaks, start, middle, half)
      take_peaks_before(edit peaks, middle, wait)
      start = middle.after(wait)
      elapsed += half + wait
    } else {
      take_step_peaks(edit peaks, start, middle, end, 2 * half)
      start = end
      elapsed += 2 * half

      // The error grows with the square of the length.
      if error < tolerance / 4.0 { step = max(step, 2 * length) }
    }
  }

  output = start.output
  elapsed
}

// Finds the moment of an event to the tick, given a step that ends after it. Every trial begins at
// the same sample, since short steps in a row might each round to no change, and never arrive.
fn time_to_event(start: Sample, step: Duration, thresholds: [Threshold]) -> Duration {
  claim if step >= tick { tick <= result <= step }

  var early = 0s, late = step
  while late - early > tick {
    trial = early + (late - early) / 2
    if start.after(trial).has_event(thresholds) { late = trial } else { early = trial }
  }

  late
}

// A step stops at the end of a ramp, and covers little of it, since three samples of a whole ramp
// might happen to lie in a line.
fn longest_step(output: Output) -> Duration {
  var longest = forever
  for channel in output.channels {
    for quantity in Quantity.all {
      setting = channel.control(quantity).setting
      if setting.time_left > 0s {
        longest = min(longest, min(setting.time_left, setting.duration / 64))
      }
    }
  }

  longest
}

fn take_peaks(edit peaks: [Stress], sample: Sample) {
  for at, edit peak in peaks { peak.raise_to(sample.stress(at)) }
}

// Takes the peaks of a step up to the tick before its end.
fn take_peaks_before(edit peaks: [Stress], start: Sample, length: Duration) {
  if length > tick {
    take_peaks_between(edit peaks, start, start.after(length - tick), length - tick)
  }
}

fn take_peaks_between(edit peaks: [Stress], start: Sample, end: Sample, length: Duration) {
  if length < 2 * tick {
    take_peaks(edit peaks, end)
  } else {
    // allow(may-not-terminate): each call halves the length, down to a tick.
    take_step_peaks(edit peaks, start, start.after(length / 2), end, length)
  }
}

// Looks closer wherever a higher peak could lie between the samples. It doesn't shorten the steps
// themselves, so that taking peaks changes no measurement.
fn take_step_peaks(
  edit peaks: [Stress],
  start: Sample,
  middle: Sample,
  end: Sample,
  length: Duration,
) {
  take_peaks(edit peaks, middle)
  take_peaks(edit peaks, end)
  if may_hide_peak(peaks, start, middle, end) {
    take_peaks_between(edit peaks, start, middle, length / 2)
    take_peaks_between(edit peaks, middle, end, length - length / 2)
  }
}

// A reading that bulges upward passes its ends by twice the bulge at most. If it's smooth, it can't
// turn back until the bulge is a quarter of its rise. But it can turn sharply between CV and CC.
fn may_hide_peak(peaks: [Stress], start: Sample, middle: Sample, end: Sample) -> Bool {
  has_corner = start.point.mode != middle.point.mode or middle.point.mode != end.point.mode
  for at, peak in peaks {
    (before, between, after) = (start.stress(at), middle.stress(at), end.stress(at))
    for gauge in Gauge.all {
      (first, last) = (before.on(gauge), after.on(gauge))
      bulge = between.on(gauge) - (first + last) / 2.0
      may_turn = has_corner or bulge > (last - first).abs() / 8.0
      if may_turn and max(first, last) + 2.0 * bulge > peak.on(gauge) + tolerance { return true }
    }
  }

  false
}

// An output at one moment, with its operating point and the current into each load.
type Sample { output: Output, point: Point, load_amps: List<F64> }

fn Sample.new(take output: Output) -> Sample {
  point = output.point()
  load_amps = output.map_loads(wired => wired.amps_at(point.volts))
  Sample { output, point, load_amps }
}

fn Sample.stress(self, at: Int) -> Stress { Stress(@point.volts, @load_amps[at]) }

fn Sample.after(self, step: Duration) -> Sample {
  claim result.output.follows(@output, step) and identical(result, Sample(result.output))

  Sample(@output.after(step))
}

// One limit of a load that can still burn, and which side of it the load began on.
data Threshold { at: Int, gauge: Gauge, level: F64, was_over: Bool }

fn Sample.thresholds(self) -> List<Threshold> {
  var found = List<Threshold>()
  for gauge in Gauge.all {
    for at, threshold in @output.map_loads(wired => wired.threshold(gauge)) {
      level = threshold else continue
      found.push(Threshold { at, gauge, level, was_over: @stress(at).on(gauge) > level })
    }
  }

  found
}

fn Sample.height_above(self, threshold: Threshold) -> F64 {
  @stress(threshold.at).on(threshold.gauge) - threshold.level
}

fn Sample.has_event(self, thresholds: [Threshold]) -> Bool {
  @output.has_fault(@point) or thresholds.any(each => (@height_above(each) > 0.0) != each.was_over)
}

// Returns how badly a step follows the output, on the scale where `tolerance` is allowed.
fn step_error(
  start: Sample,
  middle: Sample,
  end: Sample,
  length: Span,
  thresholds: [Threshold],
) -> F64 {
  skipped = skipped_amps(start, middle, end)
  max(
    max(bend(start, middle, end), skipped),
    max(
      bend_near_limits(start, middle, end, thresholds, skipped),
      unseen_drift(start, middle, end, length, skipped),
    ),
  )
}

// Returns the numbers that a step has to follow. Protection goes by each channel's own reading. The
// loads count too, since their currents may cancel at the terminals.
fn Sample.traces(self) -> List<F64> {
  var traces = List<F64>()
  for channel in @output.channels {
    reading = @output.reading(channel, @point)
    traces.extend([reading.volts, reading.amps])
    for wired in channel.loads { traces.push(wired.load.stored()) }
  }

  traces
}

// Returns how far the middle of a step is from the straight line between its ends.
fn bend(start: Sample, middle: Sample, end: Sample) -> F64 {
  (first, last) = (start.traces(), end.traces())
  var worst = 0.0
  for at, trace in middle.traces() {
    worst = max(worst, (trace - (first[at] + last[at]) / 2.0).abs())
  }

  worst
}

// Returns the most current that a load gained or lost too quickly for the step to follow. Behind a
// small resistance that hardly changes what it has stored, so `bend` may not see it. A gentle curve
// is let off, since loads can pass each other thousands of amps, which would take too many steps.
fn skipped_amps(start: Sample, middle: Sample, end: Sample) -> F64 {
  (first, last) = (start.load_amps, end.load_amps)
  var worst = 0.0
  for at, amps in middle.load_amps {
    gentle_curve = (last[at] - first[at]).abs() / 10.0
    worst = max(worst, (amps - (first[at] + last[at]) / 2.0).abs() - gentle_curve)
  }

  worst
}

// In volts, amps or watts. It's as fine as the margin on a rating or a protection level.
const tolerance_at_limit = 1e-6

// Returns how far each reading that's watched is above the point at which it would burn or trip.
fn Sample.heights(self, thresholds: [Threshold]) -> List<F64> {
  var heights = thresholds.map(each => @height_above(each))
  if not @output.is_on { return heights }
  for channel in @output.channels {
    own = @output.reading(channel, @point)
    heights.push(own.volts - channel.voltage.protection - trip_margin)
    heights.push(own.amps.abs() - channel.current.protection - trip_margin)
  }

  heights
}

// A watched reading may bend by half of its distance from its limit or level, so that neither a
// peak nor a break can hide in a step. That includes a current that turns round, which bends
// sharply at 0, and a skipped current that another load's cancels at the samples. Returns the worst
// bend, on the scale where `tolerance` is allowed.
fn bend_near_limits(
  start: Sample,
  middle: Sample,
  end: Sample,
  thresholds: [Threshold],
  skipped: F64,
) -> F64 {
  (firsts, lasts) = (start.heights(thresholds), end.heights(thresholds))
  var worst = 0.0
  for at, between in middle.heights(thresholds) {
    (first, last) = (firsts[at], lasts[at])
    distance = min(between.abs(), min(first.abs(), last.abs()))
    allowed = max(distance / 2.0, tolerance_at_limit)
    worst = max(worst, max((between - (first + last) / 2.0).abs(), 2.0 * skipped) / allowed)
  }

  worst * tolerance
}

// A step goes by the settings at its end, so it's blind to a spell in CC before then. This returns
// how many volts such a spell could move the loads. No current is too small to count, since
// microamps move a small capacitor by volts.
fn unseen_drift(start: Sample, middle: Sample, end: Sample, length: Span, skipped: F64) -> F64 {
  if not start.output.is_on { return 0.0 }
  spare = min(start.spare_amps(), min(middle.spare_amps(), end.spare_amps()))
  var amps = if spare < 4.0 * skipped { start.unless_rounding(skipped, 0s) } else { 0.0 }

  // Nanoamps are lost in the rounding across a capacitor's milliohms, but show over a tick.
  if middle.point.mode is :constant_voltage {
    amps = max(amps, start.unless_rounding(start.output.shortfall(tick), tick))
  }

  if amps > 0.0 { amps / start.output.conductance(start.point.volts, length) } else { 0.0 }
}

fn Sample.spare_amps(self) -> F64 { @output.setting(:current) - @point.amps.abs() }

// If rounding counted, an output that sits exactly at its limit would never take a long step.
const rounding_volts = 4e-12

// Returns a current that was measured over this span, or 0 if it's no more than rounding.
fn Sample.unless_rounding(self, amps: F64, span: Span) -> F64 {
  if amps > 0.0 and amps > rounding_volts * @output.conductance(@point.volts, span) {
    amps
  } else {
    0.0
  }
}
