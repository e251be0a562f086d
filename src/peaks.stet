// Finds the highest readings that each load sees during a run, even between its samples.
part of transient

// The highest readings so far, in the order of `Output.map_components`.
type Peaks { highest: List<Stress> }

fn Peaks.record(edit self, sample: Sample) {
  for at, edit peak in @highest { peak.raise_to(sample.stress(at)) }
}

// Records a step whose start has been recorded, and looks closer wherever a higher peak could lie
// between its samples. It doesn't shorten the steps themselves, so it changes no measurement.
fn Peaks.search(edit self, step: Step, length: Duration) {
  @record(step.middle)
  @record(step.end)
  if @may_be_passed_in(step) {
    @fill_gap(step.start, step.middle, length / 2)
    @fill_gap(step.middle, step.end, length - length / 2)
  }
}

// Does the same for two samples that have none between them yet.
fn Peaks.fill_gap(edit self, start: Sample, end: Sample, length: Duration) {
  if length < 2 * tick { return @record(end) }
  middle = start.after(length / 2)

  // allow(may-not-terminate): each call halves the length, down to a tick.
  @search(Step { start, middle, end }, length)
}

// A reading that bulges upward passes its ends by twice the bulge at most. If it's smooth, it can't
// turn back until the bulge is a quarter of its rise. But it can turn sharply between CV and CC.
fn Peaks.may_be_passed_in(self, step: Step) -> Bool {
  mode = step.middle.point.mode
  has_corner = step.start.point.mode != mode or step.end.point.mode != mode
  for at, peak in @highest {
    for gauge in Gauge.all {
      trace = step.trace(sample => sample.stress(at).on(gauge))
      may_turn = has_corner or trace.bulge() > trace.change() / 8.0
      highest = max(trace.start, trace.end) + 2.0 * trace.bulge()
      if may_turn and highest > peak.on(gauge) + tolerance { return true }
    }
  }

  false
}
