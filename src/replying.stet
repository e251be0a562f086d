// Answers the queries, and words the replies.
part of instrument

fn Instrument.answer(self, query: Query) -> Text {
  claim fails == rules.is_refused(@supply, :query(query))
  claim if succeeds { shows_measurement(self, query, result) }

  match query {
    :identify => "Stet,Bench Power Supply,0,1.0"
    :sync => "1"
    :count_errors => "{@errors.entries.size}"
    :get_ramp(id, quantity) =>
      seconds_text(@supply.channels[id].control(quantity).setting.time_left)
    :get(id, quantity) => number_text(@supply.channels[id].level(quantity))
    :get_protection(id, quantity) => number_text(@supply.channels[id].control(quantity).protection)
    :get_trip(id) => @supply.board.trips[id]?.trip_label else "NONE"
    :get_switch(id) => flag_text(@supply.board.is_on[id])
    :get_mode(id) => @mode_text(id, @supply.measure(id))
    :measure(id, :voltage) => number_text(@supply.measure(id).volts)
    :measure(id, :current) => number_text(@supply.measure(id).amps)
    :measure_all(id) => @point_text(id, @supply.measure(id))
    :measure_output(id) => @point_text(id, @supply.measure_output(id))
    :get_group => @supply.board.group.map(group_text) else "NONE"
    :list_loads(id) => {
      loads = @supply.channels[id].components.map(each => load_text(each.load))
      if loads.is_empty() { "NONE" } else { loads.join(",") }
    }
    :get_rating(id, index) => rating_text(@supply.find_component(id, index).rating)
    :get_state(id, index) => {
      burn = @supply.find_component(id, index).burn else return "OK"
      "BURNED,{burn.cause.label},{seconds_text(burn.time)}"
    }
    :count_burned => "{@supply.count_burned()}"
    :get_peaks(id, index) => {
      peaks = @supply.find_component(id, index).peaks
      Gauge.all.map(gauge => number_text(peaks.on(gauge))).join(",")
    }
    :get_pause => flag_text(@is_paused)
    :get_time => seconds_text(@supply.time)
  }
}

// A measurement shows the asked channel's own reading, or its whole output's.
spec fn shows_measurement(now: Instrument, query: Query, reply: Text?) -> Bool {
  match query {
    :measure_all(id) => reply == now.point_text(id, now.supply.measure(id))
    :measure_output(id) => reply == now.point_text(id, now.supply.measure_output(id))
    :measure(id, :voltage) => reply == number_text(now.supply.measure(id).volts)
    :measure(id, :current) => reply == number_text(now.supply.measure(id).amps)
    :get_mode(id) => reply == now.mode_text(id, now.supply.measure(id))
    else => true
  }
}

fn Instrument.point_text(self, id: ChannelId, point: Point) -> Text {
  claim result
    == number_text(point.volts) + "," + number_text(point.amps) + "," + @mode_text(id, point)

  "{number_text(point.volts)},{number_text(point.amps)},{@mode_text(id, point)}"
}

fn Instrument.mode_text(self, id: ChannelId, point: Point) -> Text {
  claim result == match (@supply.board.is_on[id], point.mode) {
    (false, _) => "OFF"
    (true, :constant_voltage) => "CV"
    (true, :constant_current) => "CC"
  }

  if @supply.board.is_on[id] { point.mode.label } else { "OFF" }
}

fn group_text(group: Group) -> Text {
  "{group.coupling.label},{group.members().map(channel_name).join(",")}"
}

fn load_text(load: Load) -> Text {
  match load {
    :resistor(ohms) => "\"RES {ohms}\""
    :diode(knee, ohms) => "\"DIOD {knee},{ohms}\""
    :capacitor(farads, ohms, volts) => "\"CAP {farads},{ohms},{number_text(volts)}\""
    :battery(cell, percent) => {
      range = "{cell.empty_volts},{cell.full_volts}"
      "\"BATT {range},{cell.amp_hours},{cell.ohms},{number_text(percent)}\""
    }
  }
}

fn rating_text(rating: Rating) -> Text {
  limits =
    [rating.volts, rating.amps, rating.watts].map(limit => limit.map(number_text) else "NONE")
  "{limits.join(",")},{seconds_text(rating.delay)},{rating.failure.label}"
}

// Volts and amps are shown to four places, and never as a negative zero.
fn number_text(number: F64) -> Text {
  text = number.to_fixed(4)
  if text == "-0.0000" { "0.0000" } else { text }
}

fn seconds_text(time: Duration) -> Text { time.float_seconds().to_fixed(6) }

fn flag_text(flag: Bool) -> Text {
  if flag { "1" } else { "0" }
}
