// What each command may do to the supply. Instrument.run is proved to keep these rules.
import ./channel { Channel, ChannelId, Quantity, channel_count, components_follow }
import ./command { Change, Command }
import ./component { Component }
import ./output { common_quantity }
import ./supply { Setup, Slot, Supply, slot_count }
import ./switchboard { Group, Switchboard, are_partners, group_of }

// These are the only reasons to refuse a command that's well formed.
pub spec fn is_refused(was: Supply, request: Command) -> Bool {
  match request {
    :change(change) => refuses_change(was, change)
    :query(:get_rating(id, index) | :get_state(id, index) | :get_peaks(id, index)) =>
      not (0 <= index < was.channels[id].components.size)
    else => false
  }
}

pub spec fn refuses_change(was: Supply, change: Change) -> Bool {
  match change {
    :switch(id, is_on) => is_on and any other in 0..channel_count {
      are_partners(was.board.group, id, other) and was.board.trips[other] is not none
    }
    :join(group) => has_live_member(was.board, group) or has_live_member(was.board, was.board.group)
    :separate => has_live_member(was.board, was.board.group)
    :recall(slot) => {
      setup = was.setups[slot] else return true
      any id in 0..channel_count {
        is_rewired = group_of(setup.group, id) != group_of(was.board.group, id)
        setup.is_on[id]
          and (was.board.trips[id] is not none or (is_rewired and was.board.is_on[id]))
      }
    }
    :add_load(id, _) => was.channels[id].components.size == 16
    :remove_load(id, index) => not (0 <= index < was.channels[id].components.size)
    :rate_load(id, index, _) => not (0 <= index < was.channels[id].components.size
      and was.channels[id].components[index].burn is none)
    else => false
  }
}

// What a command that wasn't refused has done to the supply.
pub spec fn keeps_supply(was: Supply, now: Supply, request: Command) -> Bool {
  match request {
    :change(change) => is_changed(was, now, change)
    :save(slot) => is_saved(was, now, slot)
    :query(_) | :pause(_) | :next_error | :clear_errors => identical(now, was)
  }
}

// A save fills its own slot, and changes nothing else.
spec fn is_saved(was: Supply, now: Supply, slot: Slot) -> Bool {
  now.matches_slot(slot)
    and identical(now.channels, was.channels)
    and identical(now.board, was.board)
    and now.time == was.time
    and every other in 0..slot_count {
      if other != slot { identical(now.setups[other], was.setups[other]) }
    }
}

// All of the rules below. No change touches a slot, and only an advance moves the time.
pub spec fn is_changed(was: Supply, now: Supply, change: Change) -> Bool {
  keeps_switchboard(was, now.board, change)
    and identical(now.setups, was.setups)
    and joins_at_lowest(was, now, change)
    and now.time == (if change is :advance(span) { was.time + span } else { was.time })
    and (every id in 0..channel_count {
      keeps_loads(was.channels[id], now.channels[id], change, id)
    })
    and every id in 0..channel_count {
      every quantity: Quantity { keeps_control(was, now, change, id, quantity) }
    }
}

// A join only lowers a setting as far as a partner's.
pub spec fn joins_at_lowest(was: Supply, now: Supply, change: Change) -> Bool {
  if change is :join(group) {
    common = common_quantity(group.coupling)
    every id in 0..channel_count {
      if group.has[id] {
        now.channels[id].control(common).setting.target >= was.lowest_level(group, common)
      }
    }
  }
}

spec fn has_live_member(board: Switchboard, group: Group?) -> Bool {
  any id in 0..channel_count { board.is_on[id] and group_of(group, id) is not none }
}

pub spec fn keeps_switchboard(was: Supply, now: Switchboard, change: Change) -> Bool {
  keeps_group(was, now, change) and every id in 0..channel_count {
    keeps_switch(was, now, change, id) and keeps_trip(was.board, now, change, id)
  }
}

// A channel is only joined or separated while it's off. A reset or a recall may switch it off
// first, or a recall may switch it on afterwards, but never both.
spec fn keeps_group(was: Supply, now: Switchboard, change: Change) -> Bool {
  (every id in 0..channel_count {
    is_live = match change {
      :reset => now.is_on[id]
      :recall(_) => now.is_on[id] and was.board.is_on[id]
      else => now.is_on[id] or was.board.is_on[id]
    }

    if is_live { group_of(now.group, id) == group_of(was.board.group, id) }
  })
    and match change {
      :join(group) => now.group == group
      :separate | :reset => now.group is none
      :recall(slot) => was.setups[slot] is some(setup) and now.group == setup.group
      else => now.group == was.board.group
    }
}

// A channel is on just if it was last switched on, and neither it nor a partner has tripped since.
spec fn keeps_switch(was: Supply, now: Switchboard, change: Change, id: ChannelId) -> Bool {
  is_wanted = match change {
    :switch(named, is_on) if are_partners(was.board.group, named, id) => is_on
    :reset => false
    :recall(slot) => was.setups[slot] is some(setup) and setup.is_on[id]
    else => was.board.is_on[id]
  }

  now.is_on[id]
    == (is_wanted and every other in 0..channel_count {
      if are_partners(now.group, id, other) { now.trips[other] is none }
    })
}

// A trip lasts until it's cleared.
spec fn keeps_trip(was: Switchboard, now: Switchboard, change: Change, id: ChannelId) -> Bool {
  is_cleared =
    change is :reset or (change is :clear_trips(named) and are_partners(was.group, named, id))
  if was.trips[id] is not none {
    now.trips[id] == if is_cleared { none } else { was.trips[id] }
  }
}

// A command does just what it says to the loads, and then they're judged. Only time charges them.
pub spec fn keeps_loads(was: Channel, now: Channel, change: Change, id: ChannelId) -> Bool {
  span = if change is :advance(asked) { asked } else { 0s }
  components_follow(now.components, commanded_components(was.components, change, id), span)
}

// Only a command that names a channel adds, removes or rates its loads, or clears their peaks.
pub spec fn commanded_components(was: [Component], change: Change, id: ChannelId) -> [Component] {
  opaque

  match change {
    :add_load(named, load) if named == id => was + [Component(load)]
    :remove_load(named, index) if named == id and 0 <= index < was.size => was.without(index)
    :clear_loads(named) if named == id => []
    :rate_load(named, index, rating) if named == id and 0 <= index < was.size =>
      was[..index] + [was[index].with_rating(rating)] + was[index + 1..]
    :clear_peaks(named) if named == id => was.map(component => component.without_peaks())
    else => was
  }
}

// A setting or a protection level only changes as it was told to.
pub spec fn keeps_control(
  was: Supply,
  now: Supply,
  change: Change,
  id: ChannelId,
  quantity: Quantity,
) -> Bool {
  (before, after) = (was.channels[id].control(quantity), now.channels[id].control(quantity))
  if change is :reset {
    (level, protection) = if quantity is :voltage { (0.0, 33.0) } else { (1.0, 3.3) }
    return after.setting.target == level
      and after.setting.time_left == 0s
      and after.protection == protection
  }

  if change is :recall(slot) {
    return was.setups[slot] is some(setup)
      and after.setting.target == setup.preset(id, quantity).level
      and after.setting.time_left == 0s
      and after.protection == setup.preset(id, quantity).protection
  }

  protection = match change {
    :set_protection(named, which, level) if named == id and which == quantity => level
    else => before.protection
  }

  is_shared = group_of(now.board.group, id) is some(group)
    and (group.coupling is :series) == (quantity is :current)
  after.protection == protection and match change {
    :ramp(named, which, target, duration)
      if which == quantity
        and (named == id or (is_shared and are_partners(now.board.group, named, id))) =>
          after.setting.from == before.setting.level()
            and after.setting.target == target
            and after.setting.duration == duration
            and after.setting.time_left == duration
    // A join never raises a setting.
    :join(_) if is_shared =>
      after.setting.time_left == 0s and after.setting.target <= before.setting.level()
    :advance(span) => after.setting.follows(before.setting, span)
    else => identical(after.setting, before.setting)
  }
}

// That's already so when the command has been carried out, except that no time has passed yet.
pub spec fn sets_control(
  was: Supply,
  now: Supply,
  change: Change,
  id: ChannelId,
  quantity: Quantity,
) -> Bool {
  if change is :advance(_) {
    identical(now, was)
  } else {
    keeps_control(was, now, change, id, quantity)
  }
}

pub proof fn outlasts_judging(was: Supply, commanded: Supply, now: Supply, change: Change) {
  require now.board.group == commanded.board.group
  require every id in 0..channel_count {
    every quantity: Quantity { sets_control(was, commanded, change, id, quantity) }
  }

  require every id in 0..channel_count {
    if change is :advance(span) {
      now.channels[id].controls_follow(commanded.channels[id], span)
    } else {
      now.channels[id].has_same_controls(commanded.channels[id])
    }
  }

  claim every id in 0..channel_count {
    every quantity: Quantity { keeps_control(was, now, change, id, quantity) }
  }
}
