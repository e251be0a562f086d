// Runs an output through time, in steps that are long where it's steady and short where it isn't.
import ./channel { Quantity }
import ./output { Output }
import ./regulator { Point }
import ./setting { Span }
import ./stress { Gauge, Stress }

const tick = 1us

// How far the middle of a step may be from the straight line between its ends, in volts, amps or
// percent. That bounds any peak that could hide inside a step.
const tolerance = 1e-5

// Runs the output until the span is over or it's due to trip, and returns how long that took. Its
// loads take their peaks on the way, but leave the last instant to the caller, which may trip it.
pub fn run_until_fault(edit output: Output, span: Span) -> Duration {
  claim 0s <= result <= span and output.follows(old output, result)
  claim if span == 0s { identical(output, old output) }

  // It only stops early for a fault.
  claim if result < span { output.has_fault(output.point()) }

  var elapsed = 0s, step = span, start = Sample(output)
  var peaks = output.map_loads(wired => wired.peaks)
  while elapsed < span and not start.has_fault() {
    invariant 0s <= elapsed <= span and start.output.follows(output, elapsed)

    // So a fault that ends the loop is one that the output really has.
    invariant identical(start.point, start.output.point())

    take_peaks(edit peaks, start)
    length = min(step, min(span - elapsed, longest_step(start.output)))
    if length < 2 * tick {
      start = start.after(tick)
      elapsed += tick
      step = 2 * tick
      continue
    }

    half = length / 2
    middle = start.after(half)
    end = middle.after(half)
    error = max(bend(start, middle, end), skipped_amps(start, middle, end))
    if error > tolerance {
      step = half
    } else if middle.has_fault() {
      wait = time_to_fault(start, half)
      take_peaks_before(edit peaks, start, wait)
      start = start.after(wait)
      elapsed += wait
    } else if end.has_fault() {
      wait = time_to_fault(middle, half)
      take_peaks_between(edit peaks, start, middle, half)
      take_peaks_before(edit peaks, middle, wait)
      start = middle.after(wait)
      elapsed += half + wait
    } else {
      take_step_peaks(edit peaks, start, middle, end, 2 * half)
      start = end
      elapsed += 2 * half

      // The error grows with the square of the length.
      if error < tolerance / 4.0 { step = max(step, 2 * length) }
    }
  }

  output = start.output
  output.endure(elapsed, peaks)
  elapsed
}

// Finds the moment of a trip to the tick, given a step that ends in a fault. Every trial begins at
// the same sample, since short steps in a row might each round to no change, and never arrive.
fn time_to_fault(start: Sample, step: Duration) -> Duration {
  claim if step >= tick { tick <= result <= step }

  var clean = 0s, faulty = step
  while faulty - clean > tick {
    trial = clean + (faulty - clean) / 2
    if start.after(trial).has_fault() { faulty = trial } else { clean = trial }
  }

  faulty
}

// A step stops at the end of a ramp, and covers little of it, since three samples of a whole ramp
// might happen to lie in a line.
fn longest_step(output: Output) -> Duration {
  var longest = forever
  for channel in output.channels {
    for quantity in Quantity.all {
      setting = channel.control(quantity).setting
      if setting.time_left > 0s {
        longest = min(longest, min(setting.time_left, setting.duration / 64))
      }
    }
  }

  longest
}

fn take_peaks(edit peaks: [Stress], sample: Sample) {
  for at, edit peak in peaks { peak.raise_to(sample.stress(at)) }
}

// Takes the peaks of a step up to the tick before its end.
fn take_peaks_before(edit peaks: [Stress], start: Sample, length: Duration) {
  if length > tick {
    take_peaks_between(edit peaks, start, start.after(length - tick), length - tick)
  }
}

fn take_peaks_between(edit peaks: [Stress], start: Sample, end: Sample, length: Duration) {
  if length < 2 * tick {
    take_peaks(edit peaks, end)
  } else {
    take_step_peaks(edit peaks, start, start.after(length / 2), end, length)
  }
}

// Looks closer wherever a higher peak could lie between the samples. It doesn't shorten the steps
// themselves, so that taking peaks changes no measurement.
fn take_step_peaks(
  edit peaks: [Stress],
  start: Sample,
  middle: Sample,
  end: Sample,
  length: Duration,
) {
  take_peaks(edit peaks, middle)
  take_peaks(edit peaks, end)
  if may_hide_peak(peaks, start, middle, end) {
    take_peaks_between(edit peaks, start, middle, length / 2)
    take_peaks_between(edit peaks, middle, end, length - length / 2)
  }
}

// A reading that bulges upward passes its ends by twice the bulge at most. If it's smooth, it can't
// turn back until the bulge is a quarter of its rise. But it can turn sharply between CV and CC.
fn may_hide_peak(peaks: [Stress], start: Sample, middle: Sample, end: Sample) -> Bool {
  has_corner = start.point.mode != middle.point.mode or middle.point.mode != end.point.mode
  for at, peak in peaks {
    (before, between, after) = (start.stress(at), middle.stress(at), end.stress(at))
    for gauge in Gauge.all {
      (first, last) = (before.on(gauge), after.on(gauge))
      bulge = between.on(gauge) - (first + last) / 2.0
      may_turn = has_corner or bulge > (last - first).abs() / 8.0
      if may_turn and max(first, last) + 2.0 * bulge > peak.on(gauge) + tolerance { return true }
    }
  }

  false
}

// An output at one moment, with its operating point and the current into each load.
type Sample { output: Output, point: Point, load_amps: List<F64> }

fn Sample.new(take output: Output) -> Sample {
  point = output.point()
  load_amps = output.map_loads(wired => wired.amps_at(point.volts))
  Sample { output, point, load_amps }
}

fn Sample.stress(self, at: Int) -> Stress { Stress(@point.volts, @load_amps[at]) }

fn Sample.after(self, step: Duration) -> Sample { Sample(@output.after(step)) }

fn Sample.has_fault(self) -> Bool { @output.has_fault(@point) }

// Returns the numbers that a step has to follow. Protection goes by each channel's own reading. The
// loads count too, since their currents may cancel at the terminals.
fn Sample.traces(self) -> List<F64> {
  var traces = List<F64>()
  for channel in @output.channels {
    reading = @output.reading(channel, @point)
    traces.extend([reading.volts, reading.amps])
    for wired in channel.loads { traces.push(wired.load.stored()) }
  }

  traces
}

// Returns how far the middle of a step is from the straight line between its ends.
fn bend(start: Sample, middle: Sample, end: Sample) -> F64 {
  (first, last) = (start.traces(), end.traces())
  var worst = 0.0
  for at, trace in middle.traces() {
    worst = max(worst, (trace - (first[at] + last[at]) / 2.0).abs())
  }

  worst
}

// Returns the most current that a load gained or lost too quickly for the step to follow. Behind a
// small resistance that hardly changes what it has stored, so `bend` may not see it. A gentle curve
// is let off, since loads can pass each other thousands of amps, which would take too many steps.
fn skipped_amps(start: Sample, middle: Sample, end: Sample) -> F64 {
  (first, last) = (start.load_amps, end.load_amps)
  var worst = 0.0
  for at, amps in middle.load_amps {
    gentle_curve = (last[at] - first[at]).abs() / 10.0
    worst = max(worst, (amps - (first[at] + last[at]) / 2.0).abs() - gentle_curve)
  }

  worst
}
