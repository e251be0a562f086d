// The supply's three channels, and all that can be done to them.
import ./channel { Channel, ChannelId, Quantity, channel_count }
import ./errors { Code }
import ./load { Load }
import ./output { Output, common_quantity }
import ./regulator { Point }
import ./setting { Level, Span }
import ./switchboard { Group, Switchboard, group_of }
import ./transient

const max_loads = 16  // for each channel

pub type Supply {
  pub readonly channels: [Channel; channel_count] = [Channel {}, Channel {}, Channel {}],
  pub readonly board: Switchboard = Switchboard(),
  pub readonly time: Duration = 0s,  // simulated time since power-up
}

pub fn Supply.new() -> Supply { Supply {} }

// The loads stay, since they're on the bench and not in the supply.
pub fn Supply.reset(edit self) {
  for id in 0..channel_count {
    @board.switch_off(id)
    @board.clear_trips(id)
  }

  @board.rewire(none)
  for edit each in @channels { each = Channel { loads: each.loads } }
}

// Moves a setting to the target in this much time, which is 0 for a plain change.
pub fn Supply.ramp(edit self, id: ChannelId, quantity: Quantity, target: Level, duration: Span) {
  for each in @sharing(id, quantity) {
    @channels[each].control(quantity).setting.ramp_to(target, duration)
  }
}

// Returns the channels that have one setting for this quantity between them.
fn Supply.sharing(self, id: ChannelId, quantity: Quantity) -> List<ChannelId> {
  is_common =
    group_of(@board.group, id) is some(group) and common_quantity(group.coupling) == quantity
  if is_common { @board.partners(id) } else { [id] }
}

pub fn Supply.switch(edit self, id: ChannelId, is_on: Bool) {
  if is_on { @board.switch_on(id) } else { @board.switch_off(id) }
}

pub fn Supply.set_protection(edit self, id: ChannelId, quantity: Quantity, level: Level) {
  @channels[id].control(quantity).protection = level
}

pub fn Supply.clear_trips(edit self, id: ChannelId) { @board.clear_trips(id) }

// The setting that the channels will have in common starts at the lowest of theirs, for safety.
pub fn Supply.join(edit self, group: Group) {
  @board.rewire(group)
  quantity = common_quantity(group.coupling)
  lowest = group.members().min_by(id => F64(@channels[id].level(quantity)))
    else panic("a group has members")
  @ramp(lowest, quantity, @channels[lowest].level(quantity), 0s)
}

pub fn Supply.separate(edit self) { @board.rewire(none) }

pub fn Supply.add_load(edit self, id: ChannelId, load: Load) {
  if @channels[id].loads.size >= max_loads { fail Code.too_many_loads }
  @channels[id].loads.push(load)
}

pub fn Supply.remove_load(edit self, id: ChannelId, index: Int) {
  if not (0 <= index < @channels[id].loads.size) { fail Code.no_such_load }
  @channels[id].loads.remove(index)
}

pub fn Supply.clear_loads(edit self, id: ChannelId) { @channels[id].loads.clear() }

fn Supply.output(self, id: ChannelId) -> Output {
  Output {
    coupling: group_of(@board.group, id)?.coupling else :series,
    is_on: @board.is_on[id],
    channels: @board.partners(id).map(each => @channels[each]),
  }
}

pub fn Supply.measure(self, id: ChannelId) -> Point {
  whole = @output(id)
  whole.reading(@channels[id], whole.point())
}

// Measures across all of the output that the channel is part of.
pub fn Supply.measure_output(self, id: ChannelId) -> Point { @output(id).point() }

// The delay is from the start of the span. The clock can't order trips, since it stops at its end.
pub data Trip { delay: Duration, id: ChannelId, cause: Quantity }

// Lets time pass, and returns the trips in the order that they happened. Even if the span is 0, it
// trips any channel that's over a protection level now.
pub fn Supply.advance(edit self, span: Span) -> List<Trip> {
  var trips = List<Trip>()
  for id in 0..channel_count {
    // Outputs don't affect each other, so each is run by itself, when its first channel comes up.
    if @board.partners(id)[0] == id { trips.append(@advance_output(id, span)) }
  }

  @time += span
  trips.sorted_by(trip => (trip.delay, trip.id))
}

fn Supply.advance_output(edit self, id: ChannelId, span: Span) -> List<Trip> {
  members = @board.partners(id)
  var whole = @output(id), trips = List<Trip>()
  elapsed = transient.run_until_fault(edit whole, span)
  for at, fault in whole.faults(whole.point()) {
    cause = fault else continue
    @board.trip(members[at], cause)
    trips.push(Trip { delay: elapsed, id: members[at], cause })
  }

  // If it tripped, it spends the rest of the span switched off.
  whole.is_on = @board.is_on[id]
  _ = transient.run_until_fault(edit whole, span - elapsed)
  for at, member in members { @channels[member] = whole.channels[at] }
  trips
}
