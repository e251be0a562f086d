// An output is a lone channel, or joined channels that work as one against all of their loads.
import ./channel { Channel, Quantity, channel_count, trip_margin }
import ./component { Component }
import ./load { Load, total_amps }
import ./regulator { Drive, Point, operating_point }
import ./setting { Level, Span }
import ./stress { Stress }
import ./switchboard { Coupling }

// A lone channel behaves the same with either coupling.
pub data Output { coupling: Coupling, is_on: Bool, channels: List<Channel> }
  where 1 <= channels.size <= channel_count

// Joined channels have one of these in common, so they have one setting for it. The other adds up.
pub table common_quantity(coupling: Coupling) -> Quantity {
  :series   => :current
  :parallel => :voltage
}

pub fn Output.setting(self, quantity: Quantity) -> F64 {
  claim if quantity == common_quantity(@coupling) {
    identical(result, @channels[0].level(quantity))
  } else {
    identical(result, sum_of(@channels.map(each => each.level(quantity))))
  }

  if quantity == common_quantity(@coupling) { return @channels[0].level(quantity) }
  @channels.sum(each => F64(each.level(quantity)))
}

// Spelled out, since the order of the additions decides how they round.
pub spec fn sum_of(levels: [Level]) -> F64 {
  claim if levels.size <= channel_count {
    every level in levels { level <= result }
  }

  claim 0.0 <= result <= 99.0
  claim if levels.size == 1 { result == levels[0] }

  match levels.size {
    0 => 0.0
    1 => 0.0 + levels[0]
    2 => 0.0 + levels[0] + levels[1]
    else => 0.0 + levels[0] + levels[1] + levels[2]
  }
}

fn Output.drive(self) -> Drive {
  if not @is_on { return regulator.switched_off }
  Drive { volts: @setting(:voltage), limit: @setting(:current) }
}

pub fn Output.loads(self) -> List<Load> { @channels.flat_map(each => each.circuit()) }

// Lists something about each of the loads, by channel and then by place.
pub fn Output.map_components<T: Plain>(self, f: fn(Component) -> T) -> List<T> {
  var found = List<T>()
  for channel in @channels {
    for component in channel.components { found.push(f(component)) }
  }

  found
}

pub fn Output.time_to_burn(self) -> Span {
  claim every channel in @channels {
    every component in channel.components { result <= component.time_to_burn() }
  }

  var soonest: Span = forever
  for channel in @channels {
    for component in channel.components { soonest = min(soonest, component.time_to_burn()) }
  }

  soonest
}

// Records a span in which no load crossed a limit. The peaks are in the order of `map_components`.
pub fn Output.endure(edit self, span: Span, peaks: [Stress]) {
  claim @channels.size == (old self).channels.size
  claim every at in 0..@channels.size {
    @channels[at].has_only_tallied((old self).channels[at], span)
  }

  var start = 0
  for edit channel in @channels {
    channel.endure(span, peaks[start..])
    start += channel.components.size
  }
}

pub fn Output.point(self) -> Point { operating_point(@drive(), @loads()) }

// Returns what one channel's own meters show, when the whole output is at this point. The quantity
// that adds up is divided in proportion to the settings, so the channels reach their limits
// together.
pub fn Output.reading(self, channel: Channel, whole: Point) -> Point {
  claim if @coupling is :series and not @is_on and @channels.size > 1 {
    identical(result.volts, whole.volts / F64(@channels.size))
  }

  (volts, amps) = @own_part(channel, whole.volts, whole.amps)
  Point { mode: whole.mode, volts, amps }
}

// Returns the channel's part of the whole output's volts and amps.
fn Output.own_part(self, channel: Channel, volts: F64, amps: F64) -> (F64, F64) {
  if @channels.size == 1 { return (volts, amps) }
  match @coupling {
    :series => (@series_volts(channel, volts), amps)
    :parallel => (volts, @share(channel, :current, amps))
  }
}

fn Output.series_volts(self, channel: Channel, whole_volts: F64) -> F64 {
  claim if @is_on and @setting(:voltage) < whole_volts <= 100.0 {
    result >= channel.level(:voltage)
  }

  if not @is_on { return whole_volts / F64(@channels.size) }
  if whole_volts <= @setting(:voltage) { return @share(channel, :voltage, whole_volts) }

  // The loads hold the stack above its setting. That lifts the lowest channels to a common floor,
  // so that turning one channel down doesn't push its voltage onto a higher one.
  floor = common_floor(@channels.map(each => each.level(:voltage)), whole_volts)
  max(channel.level(:voltage), floor)
}

fn common_floor(levels: [Level], whole_volts: F64) -> F64 {
  claim if whole_volts <= 100.0 { result <= 100.0 }

  var floor = whole_volts, rest = whole_volts
  for at, level in levels.sorted_by(level => -F64(level)) {
    invariant if whole_volts <= 100.0 { floor <= 100.0 and rest <= 100.0 }  // Neither is NaN.

    floor = min(floor, rest / F64(levels.size - at))
    rest -= level
  }

  floor
}

fn Output.share(self, channel: Channel, quantity: Quantity, amount: F64) -> F64 {
  portion(channel.level(quantity), @setting(quantity), amount)
}

// Dividing first makes it exact at the ends, so rounding never takes a channel past its setting.
fn portion(own: Level, total: F64, amount: F64) -> F64 {
  claim if own <= total <= 100.0 and amount.abs() <= total {
    is_portion(result, own, total, amount)
  }

  if own == total { amount } else { own * (amount / total) }
}

// The part is to its own setting as the amount is to the total of the settings.
pub spec fn is_portion(part: F64, own: F64, total: F64, amount: F64) -> Bool {
  part.abs() <= own
    and (part * total - own * amount).abs() <= 1e-9
    and (if amount == total { part == own })
    and (if amount == -total { part == -own })
    and (if own == total { part == amount })
    and (if amount >= 0.0 { part >= 0.0 })
    and (if amount <= 0.0 { part <= 0.0 })
}

pub proof fn same_point(a: Output, b: Output) {
  require a.coupling == b.coupling, a.is_on == b.is_on, a.channels.size == b.channels.size
  require every at in 0..a.channels.size {
    a.channels[at].has_same_controls(b.channels[at])
      and identical(a.channels[at].circuit(), b.channels[at].circuit())
  }

  claim identical(a.point(), b.point())

  prove every quantity: Quantity { identical(a.setting(quantity), b.setting(quantity)) }
  prove identical(a.drive(), b.drive())
  prove identical(a.loads(), b.loads())
}

pub proof fn same_reading(a: Output, b: Output, own_a: Channel, own_b: Channel, whole: Point) {
  require a.coupling == b.coupling, a.is_on == b.is_on, a.channels.size == b.channels.size
  require own_a.has_same_controls(own_b)
  require every at in 0..a.channels.size { a.channels[at].has_same_controls(b.channels[at]) }

  claim identical(a.reading(own_a, whole), b.reading(own_b, whole))

  prove every quantity: Quantity {
    identical(
      a.channels.map(each => each.level(quantity)),
      b.channels.map(each => each.level(quantity)),
    )
  }

  prove every quantity: Quantity { identical(a.setting(quantity), b.setting(quantity)) }
}

// Whether any channel would trip at this point. Only a live output can trip.
pub spec fn Output.has_fault(self, whole: Point) -> Bool {
  @is_on and @channels.any(channel => {
    own = @reading(channel, whole)
    channel.fault(own.volts, own.amps) is not none
  })
}

// The trip margin only decides whether an output trips. Its loads stop at the level itself, so that
// they see no more than they would with the output set there.
const no_margin = 0.0

// Returns how far the protection lets the loads of a tripping output go, from their resting voltage
// toward the one that trips it.
pub fn Output.volts_at_trip(self) -> F64 {
  proved require @is_on

  // Loads that rest past a level don't move.
  claim if @is_past_level(@resting_volts(), trip_margin) { identical(result, @resting_volts()) }

  // Protection saves a load from all that lies beyond its level.
  claim identical(result, @resting_volts()) or not @is_past_level(result, margin: 0.0)

  var near = @resting_volts(), far = @point().volts
  if @is_past_level(near, trip_margin) { return near }

  // No reading that rises on the way falls again. Halving down to neighboring floats lands on the
  // level itself, so a peak is rounded just as it would be with the output set there.
  loop {
    middle = (near + far) / 2.0
    if middle == near or middle == far { return near }
    if @is_past_level(middle, no_margin) { far = middle } else { near = middle }
  }
}

// Returns the voltage that the loads have when no current flows at the terminals.
fn Output.resting_volts(self) -> F64 { operating_point(regulator.switched_off, @loads()).volts }

// Returns whether any channel would be over a protection level by more than the margin, if the
// loads had this voltage across them.
fn Output.is_past_level(self, volts: F64, margin: F64) -> Bool {
  amps = total_amps(@loads(), volts)
  @channels.any(channel => {
    (own_volts, own_amps) = @own_part(channel, volts, amps)
    channel.fault(own_volts, own_amps, margin) is not none
  })
}

pub spec fn Output.follows(self, was: Output, span: Duration) -> Bool {
  @coupling == was.coupling
    and @is_on == was.is_on
    and @channels.size == was.channels.size
    and every at in 0..@channels.size {
      @channels[at].controls_follow(was.channels[at], span)
        and @channels[at].has_same_parts(was.channels[at])
    }
}

// Returns the output one step later. Euler's method errs in proportion to its step, so the error
// of two half steps is cancelled by their difference from a whole one (Richardson extrapolation).
pub fn Output.after(self, step: Span) -> Output {
  claim result.follows(self, step)

  coarse = @after_euler_step(step)
  var fine = @after_euler_step(step / 2).after_euler_step(step - step / 2)
  for at, edit channel in fine.channels {
    for index, edit component in channel.components {
      component.set_stored(
        2.0 * component.load.stored() - coarse.channels[at].components[index].load.stored()
      )
    }
  }

  fine
}

fn Output.after_euler_step(self, step: Span) -> Output {
  claim result.follows(self, step)

  var next = @with_ramps_advanced(step)
  seconds = step.float_seconds()
  volts = operating_point(next.drive(), next.loads(), seconds).volts
  for edit channel in next.channels {
    for edit component in channel.components { component.charge(volts, seconds) }
  }

  next
}

fn Output.with_ramps_advanced(self, step: Span) -> Output {
  claim result.follows(self, step)

  var next = copy self
  for edit channel in next.channels {
    for quantity in Quantity.all { channel.control(quantity).setting.advance(step) }
  }

  next
}

// Returns how many more amps than the limit it would take to keep to the set voltage for this step.
pub fn Output.shortfall(self, step: Span) -> F64 {
  drive = @with_ramps_advanced(step).drive()
  total_amps(@loads(), drive.volts, step.float_seconds()).abs() - drive.limit
}

// Returns how many more amps the loads draw at the end of this step, for each volt above these.
pub fn Output.conductance(self, volts: F64, step: Span) -> F64 {
  (loads, seconds, nudge) = (@loads(), step.float_seconds(), 1e-5)
  (total_amps(loads, volts + nudge, seconds) - total_amps(loads, volts, seconds)) / nudge
}
