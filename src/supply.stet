// The supply's three channels, and all that can be done to them.
import ./channel { Channel, ChannelId, Quantity, channel_count }
import ./errors { Code }
import ./load { Load, total_amps }
import ./output { Output, common_quantity, is_portion, sum_of }
import ./regulator { Point }
import ./setting { Level, Setting, Span }
import ./switchboard { Group, Switchboard, are_partners, group_of }
import ./transient

const max_loads = 16  // for each channel

pub type Supply {
  pub readonly channels: [Channel; channel_count] = [Channel {}, Channel {}, Channel {}],
  pub readonly board: Switchboard = Switchboard(),
  pub readonly time: Duration = 0s,  // simulated time since power-up
}
  claim every id in 0..channel_count { @channels[id].loads.size <= max_loads }

  // Joined channels have one setting for what they have in common, even in the middle of a ramp.
  claim if @board.group is some(group) {
    every a in 0..channel_count {
      every b in 0..channel_count {
        if group.has[a] and group.has[b] {
          identical(
            @channels[a].control(common_quantity(group.coupling)).setting,
            @channels[b].control(common_quantity(group.coupling)).setting,
          )
        }
      }
    }
  }

pub fn Supply.new() -> Supply { Supply {} }

// The loads stay, since they're on the bench and not in the supply.
pub fn Supply.reset(edit self) {
  claim succeeds and @time == (old self).time and @board.group is none
  claim every id in 0..channel_count {
    not @board.is_on[id]
      and @board.trips[id] is none
      and identical(@channels[id], Channel { loads: (old self).channels[id].loads })
  }

  for id in 0..channel_count {
    @board.switch_off(id)
    @board.clear_trips(id)
  }

  @board.rewire(none)
  for edit each in @channels { each = Channel { loads: each.loads } }
}

// Moves a setting to the target in this much time, which is 0 for a plain change.
pub fn Supply.ramp(edit self, id: ChannelId, quantity: Quantity, target: Level, duration: Span) {
  claim identical(@board, (old self).board) and @time == (old self).time
  claim every each in 0..channel_count {
    was = (old self).channels[each]
    if shares_setting(@board.group, quantity, id, each) {
      now = @channels[each].control(quantity).setting
      @channels[each].has_only_changed_setting(was, quantity)
        and now.from == was.level(quantity)
        and now.target == target
        and now.duration == duration
        and now.time_left == duration
    } else {
      identical(@channels[each], was)
    }
  }

  var setting = @channels[id].control(quantity).setting
  setting.ramp_to(target, duration)
  for each in 0..channel_count {
    if shares_setting(@board.group, quantity, id, each) {
      @channels[each].control(quantity).setting = setting
    }
  }
}

// Returns whether the two channels have one setting for this quantity between them.
fn shares_setting(group: Group?, quantity: Quantity, a: ChannelId, b: ChannelId) -> Bool {
  a == b
    or (are_partners(group, a, b)
      and group is some(joined)
      and common_quantity(joined.coupling) == quantity)
}

pub fn Supply.switch(edit self, id: ChannelId, is_on: Bool) {
  if is_on { @board.switch_on(id) } else { @board.switch_off(id) }
}

pub fn Supply.set_protection(edit self, id: ChannelId, quantity: Quantity, level: Level) {
  claim identical(@channels[id].control(quantity).protection, level)

  @channels[id].control(quantity).protection = level
}

pub fn Supply.clear_trips(edit self, id: ChannelId) { @board.clear_trips(id) }

// The setting that the channels will have in common starts at the lowest of theirs, for safety.
pub fn Supply.join(edit self, group: Group) {
  spec common = common_quantity(group.coupling)
  claim if succeeds {
    every id in 0..channel_count {
      was = (old self).channels[id]
      if group.has[id] {
        now = @channels[id].control(common).setting
        @channels[id].has_only_changed_setting(was, common)
          and now.time_left == 0s
          and now.target <= was.level(common)
      } else {
        identical(@channels[id], was)
      }
    }
  }

  @board.rewire(group)
  quantity = common_quantity(group.coupling)
  lowest = group.members().min_by(id => F64(@channels[id].level(quantity)))
    else panic("a group has members")
  setting = Setting.steady(@channels[lowest].level(quantity))
  prove every id in 0..channel_count {
    if group.has[id] { group.members().has(id) }
  }

  prove every id in group.members() { setting.target <= @channels[id].level(quantity) }
  for id in 0..channel_count {
    if group.has[id] { @channels[id].control(quantity).setting = setting }
  }
}

pub fn Supply.separate(edit self) { @board.rewire(none) }

pub fn Supply.add_load(edit self, id: ChannelId, load: Load) {
  if @channels[id].loads.size >= max_loads { fail Code.too_many_loads }
  @channels[id].loads.push(load)
}

pub fn Supply.remove_load(edit self, id: ChannelId, index: Int) {
  if not (0 <= index < @channels[id].loads.size) { fail Code.no_such_load }
  @channels[id].loads.remove(index)
}

pub fn Supply.clear_loads(edit self, id: ChannelId) { @channels[id].loads.clear() }

fn Supply.output(self, id: ChannelId) -> Output {
  claim result.is_on == @board.is_on[id] and (result.coupling is :parallel) == @is_parallel(id)
  claim identical(result.setting(:voltage), @total_setting(id, :voltage))
  claim identical(result.setting(:current), @total_setting(id, :current))
  claim identical(result.loads(), @total_loads(id))
    and @total_loads(id).size <= channel_count * max_loads
  claim identical(result.channels, @board.partners(id).map(each => @channels[each]))

  channels = @board.partners(id).map(each => @channels[each])
  prove every quantity: Quantity {
    identical(
      channels.map(each => each.level(quantity)),
      @board.partners(id).map(each => @channels[each].level(quantity)),
    )
  }

  Output {
    coupling: group_of(@board.group, id)?.coupling else :series,
    is_on: @board.is_on[id],
    channels,
  }
}

pub fn Supply.measure(self, id: ChannelId) -> Point {
  spec set_volts = @channels[id].level(:voltage)
  spec limit = @channels[id].level(:current)

  // A live channel shows exactly its own set voltage in CV, and exactly its own limit in CC.
  claim if @board.is_on[id] {
    match result.mode {
      :constant_voltage => result.volts == set_volts
      :constant_current => result.amps.abs() == limit
    }
  }

  // It never passes more than its own limit, or drives current out above its own set voltage.
  claim result.amps.abs() <= limit
  claim if result.amps > 0.0 { result.volts <= set_volts }
  claim if not @board.is_on[id] { result.amps == 0.0 }

  // It shows its output's mode, and its part of the output's volts and amps.
  claim @is_part_of(id, result, @measure_output(id))

  whole = @output(id)
  whole.reading(@channels[id], whole.point())
}

// Measures across all of the output that the channel is part of.
pub fn Supply.measure_output(self, id: ChannelId) -> Point {
  spec set_volts = @total_setting(id, :voltage)
  spec limit = @total_setting(id, :current)
  spec wanted = total_amps(@total_loads(id), set_volts)

  // An output holds its set voltage unless that would exceed its current limit.
  claim if @board.is_on[id] {
    if wanted.abs() <= limit {
      result.mode is :constant_voltage and result.volts == set_volts and result.amps == wanted
    } else {
      result.mode is :constant_current and result.amps == if wanted > 0.0 { limit } else { -limit }
    }
  }

  @output(id).point()
}

// In series the channels' voltages add, and in parallel their current limits do.
spec fn Supply.total_setting(self, id: ChannelId, quantity: Quantity) -> F64 {
  claim @channels[id].level(quantity) <= result
  claim if @board.partners(id).size == 1 { result == @channels[id].level(quantity) }

  adds_up = if @is_parallel(id) { quantity is :current } else { quantity is :voltage }
  if adds_up {
    sum_of(@board.partners(id).map(each => @channels[each].level(quantity)))
  } else {
    @channels[id].level(quantity)
  }
}

spec fn Supply.total_loads(self, id: ChannelId) -> [Load] {
  claim result.size <= channel_count * max_loads

  @board.partners(id).flat_map(each => copy @channels[each].loads)
}

spec fn Supply.is_parallel(self, id: ChannelId) -> Bool {
  @board.group is some(group) and group.has[id] and group.coupling is :parallel
}

spec fn Supply.is_part_of(self, id: ChannelId, own: Point, whole: Point) -> Bool {
  if @board.partners(id).size == 1 { return identical(own, whole) }
  if own.mode != whole.mode { return false }
  channel = @channels[id]
  if @is_parallel(id) {
    limit = @total_setting(id, :current)
    return own.volts == whole.volts
      and is_portion(own.amps, channel.level(:current), limit, whole.amps)
  }

  set_volts = @total_setting(id, :voltage)
  own.amps == whole.amps
    and if @board.is_on[id] and whole.volts <= set_volts {
      is_portion(own.volts, channel.level(:voltage), set_volts, whole.volts)
    }
}

// Returns the protection that the channel's own measurement is over, if it's live.
pub fn Supply.fault(self, id: ChannelId) -> Quantity? {
  spec is_over_volts = @measure(id).volts > @channels[id].voltage.protection + 1e-6
  spec is_over_amps = @measure(id).amps.abs() > @channels[id].current.protection + 1e-6
  claim (result is not none) == (@board.is_on[id] and (is_over_volts or is_over_amps))
  claim if result is some(cause) { (cause is :voltage) == is_over_volts }

  if not @board.is_on[id] { return none }
  own = @measure(id)
  @channels[id].fault(own.volts, own.amps)
}

// No live channel is over a protection level.
pub spec fn Supply.is_protected(self) -> Bool {
  every id in 0..channel_count { @fault(id) is none }
}

// A channel's fault only depends on its own output.
proof fn same_fault(a: Supply, b: Supply, id: ChannelId) {
  require a.board.group == b.board.group, a.board.is_on[id] == b.board.is_on[id]
  require every other in 0..channel_count {
    if are_partners(a.board.group, id, other) { identical(a.channels[other], b.channels[other]) }
  }

  claim a.fault(id) == b.fault(id)
}

// The delay is from the start of the span. The clock can't order trips, since it stops at its end.
pub data Trip { delay: Duration, id: ChannelId, cause: Quantity }

// Lets time pass, and returns the trips in the order that they happened. Even if the span is 0, it
// trips any channel that's over a protection level now.
pub fn Supply.advance(edit self, span: Span) -> List<Trip> {
  // Every ramp moves on by the whole span, even past a trip.
  claim every id in 0..channel_count { @channels[id].follows((old self).channels[id], span) }
  claim if span == 0s { identical(@channels, (old self).channels) }
  claim @time == (old self).time + span and @board.group == (old self).board.group

  claim @is_protected()
  claim lists_new_trips(result, (old self).board, @board)
  claim every trip in result { 0s <= trip.delay <= span }
  claim every at in 1..result.size { result[at - 1].delay <= result[at].delay }

  var trips = List<Trip>()
  for id in 0..channel_count {
    invariant lists_new_trips(trips, (old self).board, @board)
      and @board.group == (old self).board.group
    invariant every trip in trips { 0s <= trip.delay <= span }
    invariant every other in 0..channel_count {
      if @board.partners(other)[0] < id {
        @fault(other) is none and @channels[other].follows((old self).channels[other], span)
      } else {
        identical(@channels[other], (old self).channels[other])
      }
    }

    invariant @time == (old self).time
    invariant if span == 0s { identical(@channels, (old self).channels) }

    // Outputs don't affect each other, so each is run by itself, when its first channel comes up.
    spec before = self
    if @board.partners(id)[0] == id { trips.append(@advance_output(id, span)) }
    prove every other in 0..channel_count {
      if @board.partners(other)[0] < id { @fault(other) == before.fault(other) }
    } by {
      same_fault(before, self, other)
    }
  }

  spec before = self
  @time += span
  prove every id in 0..channel_count { @fault(id) == before.fault(id) } by {
    same_fault(before, self, id)
  }

  trips.sorted_by(trip => (trip.delay, trip.id))
}

// The list has each channel that has tripped between the two boards, once, and no others. Those
// channels were live, and they and their partners are all that have been switched.
pub spec fn lists_new_trips(trips: [Trip], was: Switchboard, now: Switchboard) -> Bool {
  (every trip in trips { was.is_on[trip.id] and now.trips[trip.id] == trip.cause })
    and every id in 0..channel_count {
      trips.count(trip => trip.id == id) == (if now.trips[id] == was.trips[id] { 0 } else { 1 })
        and now.is_on[id]
          == (was.is_on[id] and every other in 0..channel_count {
            if are_partners(was.group, id, other) { now.trips[other] is none }
          })
    }
}

fn Supply.advance_output(edit self, id: ChannelId, span: Span) -> List<Trip> {
  claim only_output_ran(old self, self, id, span)
  claim if span == 0s { identical(@channels, (old self).channels) }
  claim @time == (old self).time and @board.group == (old self).board.group
  claim lists_new_trips(result, (old self).board, @board)
  claim every trip in result {
    0s <= trip.delay <= span and are_partners(@board.group, id, trip.id)
  }

  claim every other in 0..channel_count {
    if are_partners(@board.group, id, other) {
      @fault(other) is none
    } else {
      @board.is_on[other] == (old self).board.is_on[other]
    }
  }

  delay = @run_output(id, span)
  trips = @trip_faults(id, delay)

  // If it tripped, it spends the rest of the span switched off.
  if not trips.is_empty() { _ = @run_output(id, span - delay) }
  trips
}

// Trips each channel of the output that's over a protection level now.
fn Supply.trip_faults(edit self, id: ChannelId, delay: Duration) -> List<Trip> {
  claim identical(@channels, (old self).channels) and @time == (old self).time
  claim @board.group == (old self).board.group
  claim lists_new_trips(result, (old self).board, @board)
  claim every trip in result {
    trip.delay == delay and are_partners(@board.group, id, trip.id)
  }

  // A channel trips if its own measurement is over a level, and for no other reason.
  claim every other in 0..channel_count {
    @board.trips[other]
      == if are_partners(@board.group, id, other) {
        (old self).fault(other) else (old self).board.trips[other]
      } else {
        (old self).board.trips[other]
      }
  }

  claim if result.is_empty() {
    identical(self, old self) and @has_no_fault(id)
  } else {
    not @board.is_on[id]
  }

  var trips = List<Trip>()
  for other in 0..channel_count {
    if are_partners(@board.group, id, other) and @fault(other) is some(cause) {
      trips.push(Trip { delay, id: other, cause })
    }
  }

  for trip in trips { @board.trip(trip.id, trip.cause) }
  trips
}

// Runs the channel's output until the span is over or it's due to trip, and returns how long that
// took.
fn Supply.run_output(edit self, id: ChannelId, span: Span) -> Duration {
  claim 0s <= result <= span and identical(@board, (old self).board) and @time == (old self).time
  claim only_output_ran(old self, self, id, result)
  claim if span == 0s { identical(@channels, (old self).channels) }
  claim if @has_no_fault(id) or not @board.is_on[id] { result == span }

  var whole = @output(id)
  elapsed = transient.run_until_fault(edit whole, span)
  members = @board.partners(id)
  for at, member in members {
    invariant identical(@board, (old self).board) and @time == (old self).time
    invariant every done in 0..at { identical(@channels[members[done]], whole.channels[done]) }
    invariant every other in 0..channel_count {
      if not members[..at].has(other) { identical(@channels[other], (old self).channels[other]) }
    }

    @channels[member] = whole.channels[at]
  }

  prove only_output_ran(old self, self, id, elapsed)
  prove identical(members.map(each => @channels[each]), whole.channels)
  proof same_output(self, id, whole)
  elapsed
}

spec fn Supply.has_no_fault(self, id: ChannelId) -> Bool {
  every other in 0..channel_count {
    if are_partners(@board.group, id, other) { @fault(other) returns _ and @fault(other) is none }
  }
}

proof fn same_output(supply: Supply, id: ChannelId, whole: Output) {
  require whole.is_on == supply.board.is_on[id],
    (whole.coupling is :parallel) == supply.is_parallel(id)
  require identical(supply.board.partners(id).map(each => supply.channels[each]), whole.channels)

  claim if supply.has_no_fault(id) { not whole.has_fault(whole.point()) }

  spec members = supply.board.partners(id)
  prove every at in 0..members.size { identical(supply.output(members[at]), whole) }
  prove every at in 0..members.size {
    identical(supply.measure(members[at]), whole.reading(whole.channels[at], whole.point()))
  }
}

spec fn only_output_ran(was: Supply, now: Supply, id: ChannelId, span: Duration) -> Bool {
  every other in 0..channel_count {
    if are_partners(was.board.group, id, other) {
      now.channels[other].follows(was.channels[other], span)
    } else {
      identical(now.channels[other], was.channels[other])
    }
  }
}
