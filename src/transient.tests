import ./channel { Channel, Control }
import ./component { Component }
import ./load { Load }
import ./setting { Setting }

type Volts = Int where 0 <= it <= 30
type Amps = Int where 0 <= it <= 3
type Small = Int where 1 <= it <= 9
data Ramps { from_volts: Volts, to_volts: Volts, from_amps: Amps, to_amps: Amps, seconds: Small }

fn live_output(voltage: Setting, current: Setting, loads: [Load]) -> Output {
  channel = Channel {
    voltage: Control { setting: voltage, protection: 33.0 },
    current: Control { setting: current, protection: 33.0 },
    components: loads.map(Component.new),
  }

  Output { coupling: :series, is_on: true, channels: [channel] }
}

fn steady_output(volts: F64, amps: F64, loads: [Load]) -> Output {
  live_output(Setting.steady(volts), Setting.steady(amps), loads)
}

fn ramp(from: Int, to: Int, seconds: Int) -> Setting {
  var setting = Setting.steady(F64(from))
  setting.ramp_to(F64(to), seconds * 1s)
  setting
}

fn ramping_output(ramps: Ramps, loads: [Load]) -> Output {
  voltage = ramp(ramps.from_volts, ramps.to_volts, ramps.seconds)
  current = ramp(ramps.from_amps, ramps.to_amps, ramps.seconds)
  live_output(voltage, current, loads)
}

// A plain model of a resistor beside a 1 F capacitor that has 1 ohm in series. It takes many equal
// steps, and solves each by algebra. Returns the volts and amps after 5 s.
fn plain_model(ramps: Ramps, ohms: F64, start_volts: F64) -> (F64, F64) {
  steps = 50_000
  var held = start_volts, volts = 0.0, amps = 0.0
  for step in 0..=steps {
    progress = min(5.0 * F64(step) / F64(steps) / F64(ramps.seconds), 1.0)
    set_volts = F64(ramps.from_volts) + F64(ramps.to_volts - ramps.from_volts) * progress
    limit = F64(ramps.from_amps) + F64(ramps.to_amps - ramps.from_amps) * progress
    amps = (set_volts / ohms + (set_volts - held)).clamp(-limit, limit)
    volts = (amps + held) / (1.0 / ohms + 1.0)
    held += (volts - held) * 5.0 / F64(steps)
  }

  (volts, amps)
}

test "ramps into a capacitor agree with a plain model" (ramps: Ramps, ohms: Small, start: Volts) {
  var output = ramping_output(ramps, [:resistor(F64(ohms)), :capacitor(1.0, 1.0, F64(start))])
  expect run_until_event(edit output, 5s) == 5s
  (volts, amps) = plain_model(ramps, F64(ohms), F64(start))
  expect output.point().volts.is_near(volts, 1e-3)
  expect output.point().amps.is_near(amps, 1e-3)
}

test "a decay is right to the last digit shown, at any time scale" {
  time_constant = each(10ms, 1s, 24h)
  ohms = time_constant.float_seconds() * 1000.0
  var output = steady_output(0.0, 0.0, [:resistor(ohms * 0.9), :capacitor(0.001, ohms * 0.1, 30.0)])
  _ = run_until_event(edit output, time_constant)
  expect output.point().volts.is_near(27.0 * (-1.0).exp(), 5e-5)
}

test "a peak is found between loads whose currents cancel at first" {
  var output = steady_output(5.0, 3.0, [:capacitor(0.001, 2.0, 10.0), :capacitor(0.002, 2.0, 0.0)])
  output.channels[0].current.protection = each(0.6, 0.65)

  // The current is 2.5 (e^(-t/4ms) - e^(-t/2ms)), which peaks at 0.625 A.
  elapsed = run_until_event(edit output, 1h)
  if output.channels[0].current.protection < 0.625 {
    expect (elapsed - 2043us).abs() <= 2us
  } else {
    expect elapsed == 1h
  }
}

type Decade = Int where -3 <= it <= 0
type SpanDecade = Int where 1 <= it <= 6
data Scales { ohms: Decade, amps: Decade, time_constant: Decade, span: SpanDecade }

// Returns whether a current that has this peak trips this level. It's the difference of two decays,
// so it starts and ends at 0.
fn trips_on_peak(scales: Scales, slower: F64, peak: F64, level: F64) -> Bool {
  (ohms, amps) = (10.0.powi(scales.ohms), peak / peak_per_amp(slower))
  farads = 10.0.powi(scales.time_constant) / ohms
  var output = steady_output(5.0, 3.0, [
    :capacitor(farads, ohms, 5.0 + amps * ohms),
    :capacitor(farads * slower, ohms, 5.0 - amps * ohms),
  ])

  output.channels[0].current.protection = level
  span = 10.pow(scales.span) * 1s
  run_until_event(edit output, span) < span
}

fn peak_per_amp(slower: F64) -> F64 { (1.0 - 1.0 / slower) * slower.pow(-1.0 / (slower - 1.0)) }

test "a peak trips just if it's over the level, at any scale" (scales: Scales, ratio: Small) {
  slower = F64(ratio + 1)
  peak = 10.0.powi(scales.amps) * peak_per_amp(slower)

  // A millisecond is only a thousand ticks, so a peak that quick is less exact.
  margin = if scales.time_constant == -3 { 5e-5 } else { 1e-5 }
  level = peak + each(-margin, margin)
  expect trips_on_peak(scales, slower, peak, level) == (peak > level)
}

type Microamps = Int where 3 <= it <= 20

test "a peak of microamps trips just if it's over the level" (
  scales: Scales,
  ratio: Small,
  microamps: Microamps,
) {
  (peak, level) = (F64(microamps) * 1e-6, F64(microamps - each(3, 0)) * 1e-6)
  expect trips_on_peak(scales, F64(ratio + 1), peak, level) == (peak > level)
}

type Loads = List<Load> where it.size <= 3

test "how often an output is measured doesn't change what it does" (ramps: Ramps, loads: Loads) {
  set_time_limit(120s)
  var ignored = ramping_output(ramps, loads), watched = ramping_output(ramps, loads)
  var watched_time = 0s
  ignored_time = run_until_event(edit ignored, 10s)
  for _ in 0..20 { watched_time += run_until_event(edit watched, 500ms) }
  expect (ignored_time - watched_time).abs() <= 1ms
  expect ignored.point().volts.is_near(watched.point().volts, 1e-3)
  expect ignored.point().amps.is_near(watched.point().amps, 1e-3)
}
