// The supply's three channels, and all that can be done to them.
import ./channel { Channel, ChannelId, Level, Quantity, channel_count }
import ./errors { Code }
import ./load { Load }
import ./regulator { Drive, Point, operating_point }

const max_loads = 16  // for each channel

pub type Supply {
  pub readonly channels: [Channel; channel_count] = [Channel {}, Channel {}, Channel {}],
  pub readonly is_on: [Bool; channel_count] = [false; channel_count],
}

pub fn Supply.new() -> Supply { Supply {} }

// The loads stay, since they're on the bench and not in the supply.
pub fn Supply.reset(edit self) {
  @is_on = [false; channel_count]
  for edit each in @channels { each = Channel { loads: each.loads } }
}

pub fn Supply.set(edit self, id: ChannelId, quantity: Quantity, level: Level) {
  @channels[id].control(quantity).setting = level
}

pub fn Supply.switch(edit self, id: ChannelId, is_on: Bool) { @is_on[id] = is_on }

pub fn Supply.add_load(edit self, id: ChannelId, load: Load) {
  if @channels[id].loads.size >= max_loads { fail Code.too_many_loads }
  @channels[id].loads.push(load)
}

pub fn Supply.remove_load(edit self, id: ChannelId, index: Int) {
  if not (0 <= index < @channels[id].loads.size) { fail Code.no_such_load }
  @channels[id].loads.remove(index)
}

pub fn Supply.clear_loads(edit self, id: ChannelId) { @channels[id].loads.clear() }

pub fn Supply.measure(self, id: ChannelId) -> Point {
  channel = @channels[id]
  drive = if @is_on[id] {
    Drive { volts: channel.voltage.setting, limit: channel.current.setting }
  } else {
    regulator.switched_off
  }

  operating_point(drive, channel.loads)
}
