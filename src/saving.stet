// Saves the supply's setup in a slot, and recalls it.
part of supply

pub const slot_count = 10

pub type Slot = Int where 0 <= it < slot_count

pub type Setup {
  pub readonly group: Group?,
  pub readonly is_on: [Bool; channel_count],
  pub readonly voltages: [Preset; channel_count],
  pub readonly currents: [Preset; channel_count],
}

pub fn Supply.save(edit self, slot: Slot) {
  @setups[slot] = Setup {
    group: @board.group,
    is_on: @board.is_on,
    voltages: arrays.map(@channels, each => each.voltage.preset()),
    currents: arrays.map(@channels, each => each.current.preset()),
  }
}

// Nothing is judged in here, so the loads and the protection only ever see the finished setup.
pub fn Supply.recall(edit self, slot: Slot) {
  setup = @setups[slot] else fail Code.no_such_setup
  @board.restore(setup.group, setup.is_on)
  for id, edit each in @channels {
    each.voltage = setup.voltages[id].control()
    each.current = setup.currents[id].control()
  }
}
