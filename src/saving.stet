// Saves the supply's setup in a slot, and recalls it.
part of supply

pub const slot_count = 10

pub type Slot = Int where 0 <= it < slot_count

pub type Setup {
  pub readonly group: Group?,
  pub readonly is_on: [Bool; channel_count],
  pub readonly voltages: [Preset; channel_count],
  pub readonly currents: [Preset; channel_count],
}
  claim are_switched_together(@group, @is_on)

  // Joined channels have one level for what they have in common.
  claim if @group is some(group) {
    common = if group.coupling is :series { @currents } else { @voltages }
    every a in 0..channel_count {
      every b in 0..channel_count {
        if group.has[a] and group.has[b] { identical(common[a].level, common[b].level) }
      }
    }
  }

pub spec fn Setup.preset(self, id: ChannelId, quantity: Quantity) -> Preset {
  if quantity is :voltage { @voltages[id] } else { @currents[id] }
}

// The slot holds the join, the switches and the levels that the supply has now.
pub spec fn Supply.matches_slot(self, slot: Slot) -> Bool {
  setup = @setups[slot] else return false
  setup.group == @board.group and setup.is_on == @board.is_on and every id in 0..channel_count {
    every quantity: Quantity {
      setup.preset(id, quantity).level == @channels[id].level(quantity)
        and setup.preset(id, quantity).protection == @channels[id].control(quantity).protection
    }
  }
}

pub fn Supply.save(edit self, slot: Slot) {
  claim @matches_slot(slot)
  claim identical(self, Supply { ..old self, setups: @setups })
  claim every other in 0..slot_count {
    if other != slot { identical(@setups[other], (old self).setups[other]) }
  }

  claim if (old self).is_protected() { @is_protected() }
  claim if (old self).is_judged() { @is_judged() }

  @setups[slot] = Setup {
    group: @board.group,
    is_on: @board.is_on,
    voltages: @presets(:voltage),
    currents: @presets(:current),
  }
}

fn Supply.presets(self, quantity: Quantity) -> [Preset; channel_count] {
  var presets = [Preset { level: 0.0, protection: 0.0 }; channel_count]
  for id, each in @channels { presets[id] = each.control(quantity).preset() }
  presets
}

// Nothing is judged in here, so the loads and the protection only ever see the finished setup.
pub fn Supply.recall(edit self, slot: Slot) {
  claim succeeds
    == (@setups[slot] is some(saved) and not (old self).board.refuses(saved.group, saved.is_on))
  claim if fails { identical(self, old self) } else { @matches_slot(slot) }

  // Every ramp stops, at the saved level.
  claim if succeeds and @setups[slot] is some(saved) {
    every id in 0..channel_count {
      identical(@channels[id].voltage, saved.voltages[id].control())
        and identical(@channels[id].current, saved.currents[id].control())
    }
  }

  // It leaves no mark on the loads, and neither makes a trip nor clears one.
  claim @board.trips == (old self).board.trips
  claim every id in 0..channel_count {
    identical(@channels[id].components, (old self).channels[id].components)
  }

  // The setup that the supply is already in is never refused.
  claim if (old self).matches_slot(slot) { succeeds }

  setup = @setups[slot] else fail Code.no_such_setup
  @board.restore(setup.group, setup.is_on)
  for id, edit each in @channels {
    each.voltage = setup.voltages[id].control()
    each.current = setup.currents[id].control()
  }
}
