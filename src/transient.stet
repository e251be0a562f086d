// Runs an output through time, in steps that are long where it's steady and short where it isn't.
import ./channel { Quantity }
import ./output { Output }
import ./regulator { Point }
import ./setting { Span }

const tick = 1us

// How far the middle of a step may be from the straight line between its ends, in volts, amps or
// percent. That bounds any peak that could hide inside a step.
const tolerance = 1e-5

// Runs the output until the span is over or it's due to trip, and returns how long that took.
pub fn run_until_fault(edit output: Output, span: Span) -> Duration {
  claim 0s <= result <= span and output.follows(old output, result)
  claim if span == 0s { identical(output, old output) }

  // It only stops early for a fault.
  claim if result < span { output.has_fault(output.point()) }

  var elapsed = 0s, step = span, start = Sample(output)
  while elapsed < span and not start.has_fault() {
    invariant 0s <= elapsed <= span and start.output.follows(output, elapsed)

    // So a fault that ends the loop is one that the output really has.
    invariant identical(start.point, start.output.point())

    length = min(step, min(span - elapsed, longest_step(start.output)))
    if length < 2 * tick {
      start = start.after(tick)
      elapsed += tick
      step = 2 * tick
      continue
    }

    half = length / 2
    middle = start.after(half)
    end = middle.after(half)
    error = max(bend(start, middle, end), skipped_amps(start, middle, end))
    if error > tolerance {
      step = half
    } else if middle.has_fault() {
      wait = time_to_fault(start, half)
      start = start.after(wait)
      elapsed += wait
    } else if end.has_fault() {
      wait = time_to_fault(middle, half)
      start = middle.after(wait)
      elapsed += half + wait
    } else {
      start = end
      elapsed += 2 * half

      // The error grows with the square of the length.
      if error < tolerance / 4.0 { step = max(step, 2 * length) }
    }
  }

  output = start.output
  elapsed
}

// Finds the moment of a trip to the tick, given a step that ends in a fault. Every trial begins at
// the same sample, since short steps in a row might each round to no change, and never arrive.
fn time_to_fault(start: Sample, step: Duration) -> Duration {
  claim if step >= tick { tick <= result <= step }

  var clean = 0s, faulty = step
  while faulty - clean > tick {
    trial = clean + (faulty - clean) / 2
    if start.after(trial).has_fault() { faulty = trial } else { clean = trial }
  }

  faulty
}

// A step stops at the end of a ramp, and covers little of it, since three samples of a whole ramp
// might happen to lie in a line.
fn longest_step(output: Output) -> Duration {
  var longest = forever
  for channel in output.channels {
    for quantity in Quantity.all {
      setting = channel.control(quantity).setting
      if setting.time_left > 0s {
        longest = min(longest, min(setting.time_left, setting.duration / 64))
      }
    }
  }

  longest
}

// An output at one moment, with its operating point.
type Sample { output: Output, point: Point }

fn Sample.new(take output: Output) -> Sample {
  point = output.point()
  Sample { output, point }
}

fn Sample.after(self, step: Duration) -> Sample { Sample(@output.after(step)) }

fn Sample.has_fault(self) -> Bool { @output.has_fault(@point) }

// Returns the numbers that a step has to follow. Protection goes by each channel's own reading. The
// loads count too, since their currents may cancel at the terminals.
fn Sample.traces(self) -> List<F64> {
  var traces = List<F64>()
  for channel in @output.channels {
    reading = @output.reading(channel, @point)
    traces.extend([reading.volts, reading.amps])
    for wired in channel.loads { traces.push(wired.load.stored()) }
  }

  traces
}

// Returns how far the middle of a step is from the straight line between its ends.
fn bend(start: Sample, middle: Sample, end: Sample) -> F64 {
  (first, last) = (start.traces(), end.traces())
  var worst = 0.0
  for at, trace in middle.traces() {
    worst = max(worst, (trace - (first[at] + last[at]) / 2.0).abs())
  }

  worst
}

// Returns the most current that a load gained or lost too quickly for the step to follow. Behind a
// small resistance that hardly changes what it has stored, so `bend` may not see it. A gentle curve
// is let off, since loads can pass each other thousands of amps, which would take too many steps.
fn skipped_amps(start: Sample, middle: Sample, end: Sample) -> F64 {
  (first, last) = (start.load_amps(), end.load_amps())
  var worst = 0.0
  for at, amps in middle.load_amps() {
    gentle_curve = (last[at] - first[at]).abs() / 10.0
    worst = max(worst, (amps - (first[at] + last[at]) / 2.0).abs() - gentle_curve)
  }

  worst
}

fn Sample.load_amps(self) -> List<F64> { @output.loads().map(load => load.amps_at(@point.volts)) }
