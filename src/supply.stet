// The supply's three channels, and all that can be done to them.
part advancing, judging, measuring, saving

import ./channel { Channel, ChannelId, Preset, Quantity, channel_count }
import ./component { Burn, Component, follows_on }
import ./errors { Code }
import ./load { Load, total_amps }
import ./output { Output, common_quantity, is_portion, same_point, same_reading, sum_of }
import ./rating { Rating }
import ./regulator { Drive, Point, is_regulated }
import ./setting { Level, Setting, Span }
import ./stress { Gauge }
import ./switchboard { Group, Switchboard, are_partners, are_switched_together, group_of }
import ./transient

const max_loads = 16  // for each channel

pub type Supply {
  pub readonly channels: [Channel; channel_count] = [Channel {}, Channel {}, Channel {}],
  pub readonly board: Switchboard = Switchboard(),
  pub readonly time: Duration = 0s,  // simulated time since power-up
  pub readonly setups: [Setup?; slot_count] = [none; slot_count],
}
  claim every id in 0..channel_count { @channels[id].components.size <= max_loads }

  // Joined channels have one setting for what they have in common, even in the middle of a ramp.
  claim if @board.group is some(group) {
    every a in 0..channel_count {
      every b in 0..channel_count {
        if group.has[a] and group.has[b] {
          identical(
            @channels[a].control(common_quantity(group.coupling)).setting,
            @channels[b].control(common_quantity(group.coupling)).setting,
          )
        }
      }
    }
  }

pub fn Supply.new() -> Supply { Supply {} }

// The loads stay, since they're on the bench and not in the supply.
pub fn Supply.reset(edit self) {
  claim succeeds and @time == (old self).time and @board.group is none
  claim every id in 0..channel_count {
    not @board.is_on[id]
      and @board.trips[id] is none
      and identical(@channels[id], Channel { components: (old self).channels[id].components })
  }

  for id in 0..channel_count {
    @board.switch_off(id)
    @board.clear_trips(id)
  }

  @board.rewire(none)
  for edit each in @channels { each = Channel { components: each.components } }
}

// Moves a setting to the target in this much time, which is 0 for a plain change.
pub fn Supply.ramp(edit self, id: ChannelId, quantity: Quantity, target: Level, duration: Span) {
  claim identical(@board, (old self).board) and @time == (old self).time
  claim every each in 0..channel_count {
    was = (old self).channels[each]
    if shares_setting(@board.group, quantity, id, each) {
      now = @channels[each].control(quantity).setting
      @channels[each].has_only_changed_setting(was, quantity)
        and now.from == was.level(quantity)
        and now.target == target
        and now.duration == duration
        and now.time_left == duration
    } else {
      identical(@channels[each], was)
    }
  }

  var setting = @channels[id].control(quantity).setting
  setting.ramp_to(target, duration)
  for each in 0..channel_count {
    if shares_setting(@board.group, quantity, id, each) {
      @channels[each].control(quantity).setting = setting
    }
  }
}

// Returns whether the two channels have one setting for this quantity between them.
fn shares_setting(group: Group?, quantity: Quantity, a: ChannelId, b: ChannelId) -> Bool {
  a == b
    or (are_partners(group, a, b)
      and group is some(joined)
      and common_quantity(joined.coupling) == quantity)
}

pub fn Supply.switch(edit self, id: ChannelId, is_on: Bool) {
  if is_on { @board.switch_on(id) } else { @board.switch_off(id) }
}

pub fn Supply.set_protection(edit self, id: ChannelId, quantity: Quantity, level: Level) {
  claim identical(@channels[id].control(quantity).protection, level)

  @channels[id].control(quantity).protection = level
}

pub fn Supply.clear_trips(edit self, id: ChannelId) { @board.clear_trips(id) }

// The setting that the channels will have in common starts at the lowest of theirs, for safety.
pub fn Supply.join(edit self, group: Group) {
  spec common = common_quantity(group.coupling)
  claim @time == (old self).time and if fails { identical(self, old self) }
  claim if succeeds {
    @board.group == group
      and @board.is_on == (old self).board.is_on
      and @board.trips == (old self).board.trips
  }

  claim if succeeds {
    every id in 0..channel_count {
      was = (old self).channels[id]
      if group.has[id] {
        now = @channels[id].control(common).setting
        @channels[id].has_only_changed_setting(was, common)
          and now.time_left == 0s
          and (old self).lowest_level(group, common) <= now.target <= was.level(common)
      } else {
        identical(@channels[id], was)
      }
    }
  }

  @board.rewire(group)
  quantity = common_quantity(group.coupling)
  lowest = group.members().min_by(id => F64(@channels[id].level(quantity)))
    else panic("a group has members")
  setting = Setting.steady(@channels[lowest].level(quantity))
  prove every id in 0..channel_count {
    if group.has[id] { group.members().has(id) }
  }

  prove every id in group.members() { setting.target <= @channels[id].level(quantity) }
  for id in 0..channel_count {
    if group.has[id] { @channels[id].control(quantity).setting = setting }
  }
}

pub spec fn Supply.lowest_level(self, group: Group, quantity: Quantity) -> Level {
  group.members().map(id => @channels[id].level(quantity)).min() else 0.0
}

pub fn Supply.separate(edit self) { @board.rewire(none) }

pub fn Supply.add_load(edit self, id: ChannelId, load: Load) {
  if @channels[id].components.size >= max_loads { fail Code.too_many_loads }
  @channels[id].components.push(Component(load))
}

pub fn Supply.find_component(self, id: ChannelId, index: Int) -> Component {
  @channels[id].components.get(index) else fail Code.no_such_load
}

pub fn Supply.rate_load(edit self, id: ChannelId, index: Int, rating: Rating) {
  if not (0 <= index < @channels[id].components.size) { fail Code.no_such_load }
  @channels[id].components[index].rate(rating)
}

pub fn Supply.remove_load(edit self, id: ChannelId, index: Int) {
  if not (0 <= index < @channels[id].components.size) { fail Code.no_such_load }
  @channels[id].components.remove(index)
}

pub fn Supply.clear_loads(edit self, id: ChannelId) { @channels[id].components.clear() }

pub fn Supply.clear_peaks(edit self, id: ChannelId) { @channels[id].clear_peaks() }

pub fn Supply.count_burned(self) -> Int {
  @channels.sum(each => each.components.count(component => component.burn is not none))
}
