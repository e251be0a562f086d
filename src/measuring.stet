// What each channel and each output measures, and whether that's over a protection level.
part of supply

fn Supply.output(self, id: ChannelId) -> Output {
  claim result.is_on == @board.is_on[id] and (result.coupling is :parallel) == @is_parallel(id)
  claim identical(result.setting(:voltage), @total_setting(id, :voltage))
  claim identical(result.setting(:current), @total_setting(id, :current))
  claim identical(result.loads(), @total_loads(id))
    and @total_loads(id).size <= channel_count * max_loads
  claim identical(result.channels, @board.partners(id).map(each => @channels[each]))

  channels = @board.partners(id).map(each => @channels[each])
  prove every quantity: Quantity {
    identical(
      channels.map(each => each.level(quantity)),
      @board.partners(id).map(each => @channels[each].level(quantity)),
    )
  }

  Output {
    coupling: group_of(@board.group, id)?.coupling else :series,
    is_on: @board.is_on[id],
    channels,
  }
}

pub fn Supply.measure(self, id: ChannelId) -> Point {
  spec set_volts = @channels[id].level(:voltage)
  spec limit = @channels[id].level(:current)

  // A live channel shows exactly its own set voltage in CV, and exactly its own limit in CC.
  claim if @board.is_on[id] {
    match result.mode {
      :constant_voltage => result.volts == set_volts
      :constant_current => result.amps.abs() == limit
    }
  }

  // It never passes more than its own limit, drives current out above its own set voltage, or takes
  // it in below.
  claim result.amps.abs() <= limit
  claim if result.amps > 0.0 { result.volts <= set_volts }
  claim if result.amps < 0.0 { result.volts >= set_volts }
  claim if not @board.is_on[id] { result.amps == 0.0 }

  // It shows its output's mode, and its part of the output's volts and amps.
  claim @is_part_of(id, result, @measure_output(id))

  whole = @output(id)
  whole.reading(@channels[id], whole.point())
}

// Measures across all of the output that the channel is part of.
pub fn Supply.measure_output(self, id: ChannelId) -> Point {
  spec drive = Drive { volts: @total_setting(id, :voltage), limit: @total_setting(id, :current) }
  claim if @board.is_on[id] { is_regulated(result, drive, @total_loads(id), 0.0) }

  @output(id).point()
}

// In series the channels' voltages add, and in parallel their current limits do.
spec fn Supply.total_setting(self, id: ChannelId, quantity: Quantity) -> F64 {
  claim @channels[id].level(quantity) <= result
  claim if @board.partners(id).size == 1 { result == @channels[id].level(quantity) }

  adds_up = if @is_parallel(id) { quantity is :current } else { quantity is :voltage }
  if adds_up {
    sum_of(@board.partners(id).map(each => @channels[each].level(quantity)))
  } else {
    @channels[id].level(quantity)
  }
}

spec fn Supply.total_loads(self, id: ChannelId) -> [Load] {
  claim result.size <= channel_count * max_loads

  @board.partners(id).flat_map(each => @channels[each].circuit())
}

spec fn Supply.is_parallel(self, id: ChannelId) -> Bool {
  @board.group is some(group) and group.has[id] and group.coupling is :parallel
}

spec fn Supply.is_part_of(self, id: ChannelId, own: Point, whole: Point) -> Bool {
  if @board.partners(id).size == 1 { return identical(own, whole) }
  if own.mode != whole.mode { return false }
  channel = @channels[id]
  if @is_parallel(id) {
    limit = @total_setting(id, :current)
    return own.volts == whole.volts
      and is_portion(own.amps, channel.level(:current), limit, whole.amps)
  }

  if own.amps != whole.amps { return false }
  if not @board.is_on[id] {
    return identical(own.volts, whole.volts / F64(@board.partners(id).size))
  }

  set_volts = @total_setting(id, :voltage)
  if whole.volts <= set_volts {
    is_portion(own.volts, channel.level(:voltage), set_volts, whole.volts)
  }
}

// Returns the protection that the channel's own measurement is over, if it's live.
pub fn Supply.fault(self, id: ChannelId) -> Quantity? {
  spec is_over_volts = @measure(id).volts > @channels[id].voltage.protection + 1e-6
  spec is_over_amps = @measure(id).amps.abs() > @channels[id].current.protection + 1e-6
  claim (result is not none) == (@board.is_on[id] and (is_over_volts or is_over_amps))
  claim if result is some(cause) { (cause is :voltage) == is_over_volts }

  if not @board.is_on[id] { return none }
  own = @measure(id)
  @channels[id].fault(own.volts, own.amps)
}

// No live channel is over a protection level.
pub spec fn Supply.is_protected(self) -> Bool {
  every id in 0..channel_count { @fault(id) is none }
}

// Every load has been judged at its output's present voltage, and none is due to burn.
pub spec fn Supply.is_judged(self) -> Bool {
  opaque

  every id in 0..channel_count { @has_judged(id) }
}

spec fn Supply.has_judged(self, id: ChannelId) -> Bool {
  if @measure_output(id) returns point {
    every component in @channels[id].components { component.is_judged(point.volts) }
  }
}

// Nothing more is due to happen to the channel at this instant.
spec fn Supply.is_settled(self, id: ChannelId) -> Bool { @fault(id) is none and @has_judged(id) }

// That only depends on the channel's own output.
proof fn stays_settled(a: Supply, b: Supply, id: ChannelId) {
  require a.board.group == b.board.group, a.board.is_on[id] == b.board.is_on[id]
  require every other in 0..channel_count {
    if are_partners(a.board.group, id, other) { identical(a.channels[other], b.channels[other]) }
  }

  claim a.fault(id) == b.fault(id)
  claim if a.has_judged(id) { b.has_judged(id) }

  prove identical(a.output(id), b.output(id))
}

// A judgment that burns nothing leaves the readings as they were.
proof fn settles(was: Supply, now: Supply, id: ChannelId, member: ChannelId, time: Duration) {
  require identical(was.board, now.board), are_partners(was.board.group, id, member)
  require was.has_no_fault(id) or not was.board.is_on[id]
  require was.measure_output(id) returns _
  require every other in 0..channel_count {
    if are_partners(was.board.group, id, other) {
      now.channels[other].is_judgment_of(was.channels[other], was.measure_output(id).volts, time)
        and every at in 0..now.channels[other].components.size {
          now.channels[other].components[at].burn == was.channels[other].components[at].burn
        }
    }
  }

  claim now.fault(member) is none
  claim now.has_judged(member)

  prove every other in 0..channel_count {
    if are_partners(was.board.group, id, other) {
      identical(now.channels[other].circuit(), was.channels[other].circuit())
    }
  } by {
    same_circuit(now.channels[other].components, was.channels[other].components)
  }

  same_measurement(now, was, member)
  prove identical(was.output(member), was.output(id))
}

// A measurement goes by the settings and the circuit, and by nothing that the loads have recorded.
proof fn same_measurement(a: Supply, b: Supply, id: ChannelId) {
  require identical(a.board, b.board)
  require every other in 0..channel_count {
    if are_partners(a.board.group, id, other) {
      a.channels[other].has_same_controls(b.channels[other])
        and identical(a.channels[other].circuit(), b.channels[other].circuit())
    }
  }

  claim identical(a.measure_output(id), b.measure_output(id))
  claim identical(a.measure(id), b.measure(id))

  spec first = a.output(id)
  spec second = b.output(id)
  prove every at in 0..first.channels.size {
    first.channels[at].has_same_controls(second.channels[at])
      and identical(first.channels[at].circuit(), second.channels[at].circuit())
  }

  same_point(first, second)
  same_reading(first, second, a.channels[id], b.channels[id], first.point())
}

proof fn same_circuit(a: [Component], b: [Component]) {
  require a.size == b.size, every at in 0..a.size { identical(a[at].circuit(), b[at].circuit()) }

  claim identical(
    a.filter_map(component => component.circuit()),
    b.filter_map(component => component.circuit()),
  )
}
