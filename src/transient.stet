// Runs an output through time, in steps that are long where it's steady and short where it isn't.
part peaks, sample, step_error

import ./channel { Quantity }
import ./output { Output }
import ./regulator { Point, tie_margin }
import ./setting { Span }
import ./stress { Gauge, Stress }

const tick = 1us

// Runs the output until the span is over, it's due to trip, or a load crosses a limit or is due to
// burn, and returns how long that took. The caller judges the last instant, since trips come first.
pub fn run_until_event(edit output: Output, span: Span) -> Duration {
  claim 0s <= result <= span and output.channels.size == (old output).channels.size
  claim every at in 0..output.channels.size {
    output.channels[at].has_endured((old output).channels[at], result)
  }

  var peaks = Peaks { highest: output.map_components(component => component.peaks) }
  elapsed = take_steps(edit output, min(span, output.time_to_burn()), edit peaks)
  output.endure(elapsed, peaks.highest)
  elapsed
}

fn take_steps(edit output: Output, span: Span, edit peaks: Peaks) -> Duration {
  claim 0s <= result <= span and output.follows(old output, result)
  claim if result == 0s { identical(output, old output) }

  // It only stops early for a fault, or for a load that has crossed a limit.
  claim if result < span { Sample(output).has_event(Sample(old output).thresholds()) }

  var elapsed = 0s, step = span, start = Sample(output)
  thresholds = start.thresholds()
  while elapsed < span and not start.has_event(thresholds) {
    invariant 0s <= elapsed <= span and start.output.follows(output, elapsed)

    // So an event that ends the loop is one that the output really has.
    invariant identical(start, Sample(start.output))

    peaks.record(start)
    length = min(step, min(span - elapsed, longest_step(start.output)))
    if length < 2 * tick {
      start = start.after(tick)
      elapsed += tick
      step = 2 * tick
      continue
    }

    half = length / 2
    middle = start.after(half)
    end = middle.after(half)
    error = Step { start, middle, end }.error(length, thresholds)
    if error > 1.0 {
      step = half
    } else if middle.has_event(thresholds) {
      wait = approach_event(start, half, thresholds, edit peaks)
      start = start.after(wait)
      elapsed += wait
    } else if end.has_event(thresholds) {
      peaks.fill_gap(start, middle, half)
      wait = approach_event(middle, half, thresholds, edit peaks)
      start = middle.after(wait)
      elapsed += half + wait
    } else {
      peaks.search(Step { start, middle, end }, 2 * half)
      start = end
      elapsed += 2 * half

      // The error grows with the square of the length, so this leaves room to double it.
      if error < 0.25 { step = max(step, 2 * length) }
    }
  }

  output = start.output
  elapsed
}

// Returns how long it is until the event, and records the peaks up to the tick before it. A trip
// may keep the loads from ever seeing the event's own readings.
fn approach_event(
  start: Sample,
  step: Duration,
  thresholds: [Threshold],
  edit peaks: Peaks,
) -> Duration {
  claim if step >= tick { tick <= result <= step }

  wait = time_to_event(start, step, thresholds)
  if wait > tick { peaks.fill_gap(start, start.after(wait - tick), wait - tick) }
  wait
}

// Finds the moment of an event to the tick, given a step that ends after it. Every trial begins at
// the same sample, since short steps in a row might each round to no change, and never arrive.
fn time_to_event(start: Sample, step: Duration, thresholds: [Threshold]) -> Duration {
  claim if step >= tick { tick <= result <= step }

  var early = 0s, late = step
  while late - early > tick {
    trial = early + (late - early) / 2
    if start.after(trial).has_event(thresholds) { late = trial } else { early = trial }
  }

  late
}

// A step stops at the end of a ramp, and covers little of it, since three samples of a whole ramp
// might happen to lie in a line.
fn longest_step(output: Output) -> Duration {
  var longest = forever
  for channel in output.channels {
    for quantity in Quantity.all {
      setting = channel.control(quantity).setting
      if setting.time_left > 0s {
        longest = min(longest, min(setting.time_left, setting.duration / 64))
      }
    }
  }

  longest
}
