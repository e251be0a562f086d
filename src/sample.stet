// An output at one moment of a run, and the levels that the run watches for.
part of transient

// An output at one moment, with its operating point and the current into each load.
type Sample { output: Output, point: Point, load_amps: List<F64> }

fn Sample.new(take output: Output) -> Sample {
  point = output.point()
  load_amps = output.map_loads(wired => wired.amps_at(point.volts))
  Sample { output, point, load_amps }
}

fn Sample.stress(self, at: Int) -> Stress { Stress(@point.volts, @load_amps[at]) }

fn Sample.after(self, step: Duration) -> Sample {
  claim result.output.follows(@output, step) and identical(result, Sample(result.output))

  Sample(@output.after(step))
}

// One limit of a load that can still burn, and which side of it the load began on.
data Threshold { at: Int, gauge: Gauge, level: F64, was_over: Bool }

fn Sample.thresholds(self) -> List<Threshold> {
  var found = List<Threshold>()
  for gauge in Gauge.all {
    for at, threshold in @output.map_loads(wired => wired.threshold(gauge)) {
      level = threshold else continue
      found.push(Threshold { at, gauge, level, was_over: @stress(at).on(gauge) > level })
    }
  }

  found
}

fn Sample.height_above(self, threshold: Threshold) -> F64 {
  @stress(threshold.at).on(threshold.gauge) - threshold.level
}

fn Sample.has_event(self, thresholds: [Threshold]) -> Bool {
  @output.has_fault(@point) or thresholds.any(each => (@height_above(each) > 0.0) != each.was_over)
}
