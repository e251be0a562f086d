// What a run reads from an output: samples, the steps that they make, and the levels to watch.
part of transient

// An output at one moment, with its operating point, what each channel's own meters show, and the
// current into each load.
type Sample { output: Output, point: Point, readings: List<Point>, load_amps: List<F64> }

fn Sample.new(take output: Output) -> Sample {
  point = output.point()
  readings = output.channels.map(channel => output.reading(channel, point))
  load_amps = output.map_components(component => component.amps_at(point.volts))
  Sample { output, point, readings, load_amps }
}

fn Sample.stress(self, at: Int) -> Stress { Stress(@point.volts, @load_amps[at]) }

fn Sample.after(self, step: Duration) -> Sample {
  claim result.output.follows(@output, step) and identical(result, Sample(result.output))

  Sample(@output.after(step))
}

// Three samples that are evenly spaced in time.
type Step { start: read Sample, middle: read Sample, end: read Sample }

// One number's course through a step.
data Trace { start: F64, middle: F64, end: F64 }

fn Step.trace(self, number: fn(Sample) -> F64) -> Trace {
  Trace { start: number(@start), middle: number(@middle), end: number(@end) }
}

// Returns how far the middle is above the straight line between the ends.
fn Trace.bulge(self) -> F64 { @middle - (@start + @end) / 2.0 }

fn Trace.bend(self) -> F64 { @bulge().abs() }

fn Trace.change(self) -> F64 { (@end - @start).abs() }

fn Trace.lowest(self) -> F64 { min(@start, min(@middle, @end)) }

fn Trace.nearest_to_zero(self) -> F64 { min(@start.abs(), min(@middle.abs(), @end.abs())) }

// Protection goes by a channel's own reading, and a rating by a load's.
type Meter = channel(at: Int, Quantity) | load(at: Int, Gauge)

fn Sample.on(self, meter: Meter) -> F64 {
  match meter {
    :channel(at, :voltage) => @readings[at].volts
    :channel(at, :current) => @readings[at].amps.abs()
    :load(at, gauge) => @stress(at).on(gauge)
  }
}

// A level that a run stops at, once its meter has crossed it in either direction.
data Threshold { meter: Meter, level: F64, was_over: Bool }

// Lists the protection levels of a live output, and the limits of the loads that can still burn.
fn Sample.thresholds(self) -> List<Threshold> {
  claim every each in result { each.matches_protection(@output) }

  var found = List<Threshold>()
  if @output.is_on {
    for at, channel in @output.channels {
      for quantity in Quantity.all {
        // A channel trips at once, so one that begins over its level has already crossed it.
        level = channel.threshold(quantity)
        found.push(Threshold { meter: :channel(at, quantity), level, was_over: false })
      }
    }
  }

  for gauge in Gauge.all {
    for at, threshold in @output.map_components(component => component.threshold(gauge)) {
      level = threshold else continue
      meter = Meter.load(at, gauge)
      found.push(Threshold { meter, level, was_over: @on(meter) > level })
    }
  }

  found
}

fn Sample.has_crossed(self, threshold: Threshold) -> Bool {
  (@on(threshold.meter) > threshold.level) != threshold.was_over
}

fn Sample.has_event(self, thresholds: [Threshold]) -> Bool {
  thresholds.any(each => @has_crossed(each))
}

// If it's on a channel's meter, it's where that channel of this live output trips.
spec fn Threshold.matches_protection(self, output: Output) -> Bool {
  if @meter is :channel(at, quantity) {
    output.is_on
      and not @was_over
      and 0 <= at < output.channels.size
      and identical(@level, output.channels[at].threshold(quantity))
  }
}

// A channel's threshold is only crossed by a fault, however long ago it was listed.
pub proof fn crossing_is_fault(was: Output, now: Output, span: Duration, threshold: Threshold) {
  require now.follows(was, span), threshold.matches_protection(was)

  claim if Sample(now) returns sample {
    if threshold.meter is :channel(_, _) and sample.has_crossed(threshold) {
      now.has_fault(sample.point)
    }
  }

  if Sample(now) returns sample {
    if threshold.meter is :channel(at, quantity) and sample.has_crossed(threshold) {
      prove identical(now.channels[at].threshold(quantity), threshold.level)
    }
  }
}
