// The supply's three channels, and all that can be done to them.
import ./channel { Channel, ChannelId, Level, Quantity, channel_count }
import ./errors { Code }
import ./load { Load }
import ./output { Output, common_quantity }
import ./regulator { Point }
import ./switchboard { Group, Switchboard, group_of }

const max_loads = 16  // for each channel

pub type Supply {
  pub readonly channels: [Channel; channel_count] = [Channel {}, Channel {}, Channel {}],
  pub readonly board: Switchboard = Switchboard(),
}

pub fn Supply.new() -> Supply { Supply {} }

// The loads stay, since they're on the bench and not in the supply.
pub fn Supply.reset(edit self) {
  for id in 0..channel_count {
    @board.switch_off(id)
    @board.clear_trips(id)
  }

  @board.rewire(none)
  for edit each in @channels { each = Channel { loads: each.loads } }
}

pub fn Supply.set(edit self, id: ChannelId, quantity: Quantity, level: Level) {
  for each in @sharing(id, quantity) { @channels[each].control(quantity).setting = level }
}

// Returns the channels that have one setting for this quantity between them.
fn Supply.sharing(self, id: ChannelId, quantity: Quantity) -> List<ChannelId> {
  is_common =
    group_of(@board.group, id) is some(group) and common_quantity(group.coupling) == quantity
  if is_common { @board.partners(id) } else { [id] }
}

pub fn Supply.switch(edit self, id: ChannelId, is_on: Bool) {
  if is_on { @board.switch_on(id) } else { @board.switch_off(id) }
}

pub fn Supply.set_protection(edit self, id: ChannelId, quantity: Quantity, level: Level) {
  @channels[id].control(quantity).protection = level
}

pub fn Supply.clear_trips(edit self, id: ChannelId) { @board.clear_trips(id) }

// The setting that the channels will have in common starts at the lowest of theirs, for safety.
pub fn Supply.join(edit self, group: Group) {
  @board.rewire(group)
  quantity = common_quantity(group.coupling)
  lowest = group.members().min_by(id => F64(@channels[id].control(quantity).setting))
    else panic("a group has members")
  @set(lowest, quantity, @channels[lowest].control(quantity).setting)
}

pub fn Supply.separate(edit self) { @board.rewire(none) }

pub fn Supply.add_load(edit self, id: ChannelId, load: Load) {
  if @channels[id].loads.size >= max_loads { fail Code.too_many_loads }
  @channels[id].loads.push(load)
}

pub fn Supply.remove_load(edit self, id: ChannelId, index: Int) {
  if not (0 <= index < @channels[id].loads.size) { fail Code.no_such_load }
  @channels[id].loads.remove(index)
}

pub fn Supply.clear_loads(edit self, id: ChannelId) { @channels[id].loads.clear() }

fn Supply.output(self, id: ChannelId) -> Output {
  Output {
    coupling: group_of(@board.group, id)?.coupling else :series,
    is_on: @board.is_on[id],
    channels: @board.partners(id).map(each => @channels[each]),
  }
}

pub fn Supply.measure(self, id: ChannelId) -> Point {
  whole = @output(id)
  whole.reading(@channels[id], whole.point())
}

// Measures across all of the output that the channel is part of.
pub fn Supply.measure_output(self, id: ChannelId) -> Point { @output(id).point() }

pub data Trip { id: ChannelId, cause: Quantity }

// Trips every channel that's over a protection level, and returns those trips.
pub fn Supply.protect(edit self) -> List<Trip> {
  var trips = List<Trip>()
  for id in 0..channel_count {
    members = @board.partners(id)
    if members[0] != id { continue }  // Each output is visited once, at its first channel.
    whole = @output(id)
    for at, fault in whole.faults(whole.point()) {
      cause = fault else continue
      @board.trip(members[at], cause)
      trips.push(Trip { id: members[at], cause })
    }
  }

  trips
}
