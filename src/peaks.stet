// Finds the highest readings that each load sees during a run, even between its samples.
part of transient

fn take_peaks(edit peaks: [Stress], sample: Sample) {
  for at, edit peak in peaks { peak.raise_to(sample.stress(at)) }
}

// Takes the peaks of a step up to the tick before its end.
fn take_peaks_before(edit peaks: [Stress], start: Sample, length: Duration) {
  if length > tick {
    take_peaks_between(edit peaks, start, start.after(length - tick), length - tick)
  }
}

fn take_peaks_between(edit peaks: [Stress], start: Sample, end: Sample, length: Duration) {
  if length < 2 * tick {
    take_peaks(edit peaks, end)
  } else {
    // allow(may-not-terminate): each call halves the length, down to a tick.
    take_step_peaks(edit peaks, start, start.after(length / 2), end, length)
  }
}

// Looks closer wherever a higher peak could lie between the samples. It doesn't shorten the steps
// themselves, so that taking peaks changes no measurement.
fn take_step_peaks(
  edit peaks: [Stress],
  start: Sample,
  middle: Sample,
  end: Sample,
  length: Duration,
) {
  take_peaks(edit peaks, middle)
  take_peaks(edit peaks, end)
  if may_hide_peak(peaks, Step { start, middle, end }) {
    take_peaks_between(edit peaks, start, middle, length / 2)
    take_peaks_between(edit peaks, middle, end, length - length / 2)
  }
}

// A reading that bulges upward passes its ends by twice the bulge at most. If it's smooth, it can't
// turn back until the bulge is a quarter of its rise. But it can turn sharply between CV and CC.
fn may_hide_peak(peaks: [Stress], step: Step) -> Bool {
  mode = step.middle.point.mode
  has_corner = step.start.point.mode != mode or step.end.point.mode != mode
  for at, peak in peaks {
    for gauge in Gauge.all {
      trace = step.trace(sample => sample.stress(at).on(gauge))
      may_turn = has_corner or trace.bulge() > trace.change() / 8.0
      highest = max(trace.start, trace.end) + 2.0 * trace.bulge()
      if may_turn and highest > peak.on(gauge) + tolerance { return true }
    }
  }

  false
}
