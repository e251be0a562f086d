// A plain model of the supply with resistors on it, written from README.md. Whole volts, half amps
// and 4-ohm resistors make ties common.
import ./instrument { Instrument }

type Id = Int where 0 <= it <= 2
type Volts = Int where 0 <= it <= 6
type HalfAmps = Int where 0 <= it <= 3

type Action =
  | set_volts(Id, Volts)
  | set_limit(Id, HalfAmps)
  | protect_volts(Id, Volts)
  | protect_amps(Id, HalfAmps)
  | switch_on(Id)
  | switch_off(Id)
  | clear(Id)
  | join(is_series: Bool, left_out: Id?)
  | separate
  | add_resistor(Id)
  | read_error

data ModelChannel {
  volts: F64 = 4.0,
  limit: F64 = 1.0,
  max_volts: F64 = 33.0,
  max_amps: F64 = 3.3,
  resistors: Int = 1,
  is_on: Bool = false,
  is_joined: Bool = false,
  trip: Text = "NONE",
}

data Model { channels: List<ModelChannel>, is_series: Bool = true, errors: List<Int> = [] }

fn Model.report(edit self, number: Int) {
  if @errors.size < 256 {
    @errors.push(number)
  } else if @errors.last() != -350 {
    @errors.push(-350)
  }
}

fn Model.partners(self, id: Int) -> List<Int> {
  [0, 1, 2].filter(other => other == id or (@channels[id].is_joined and @channels[other].is_joined))
}

fn Model.reading(self, id: Int) -> (F64, F64, Text) {
  own = @channels[id]
  if not own.is_on { return (0.0, 0.0, "OFF") }
  group = @partners(id).map(other => @channels[other])
  volts = if @is_series { group.sum(each => each.volts) } else { own.volts }
  limit = if @is_series { own.limit } else { group.sum(each => each.limit) }
  amps = volts * F64(group.sum(each => each.resistors)) / 4.0
  if amps > limit { return (own.volts * limit / amps, own.limit, "CC") }
  (own.volts, if amps == 0.0 { 0.0 } else { own.limit * amps / limit }, "CV")
}

// Returns the command for the action, and takes it in the model.
fn Model.apply(edit self, action: Action) -> Text {
  match action {
    :set_volts(id, volts) => {
      for other in @partners(id) {
        if other == id or not @is_series { @channels[other].volts = F64(volts) }
      }

      "VOLT CH{id + 1},{volts}"
    }
    :set_limit(id, halves) => {
      for other in @partners(id) {
        if other == id or @is_series { @channels[other].limit = F64(halves) / 2.0 }
      }

      "CURR CH{id + 1},{F64(halves) / 2.0}"
    }
    :protect_volts(id, volts) => {
      @channels[id].max_volts = F64(volts)
      "VOLT:PROT CH{id + 1},{volts}"
    }
    :protect_amps(id, halves) => {
      @channels[id].max_amps = F64(halves) / 2.0
      "CURR:PROT CH{id + 1},{F64(halves) / 2.0}"
    }
    :switch_on(id) => {
      if @partners(id).any(other => @channels[other].trip != "NONE") {
        @report(202)
      } else {
        for other in @partners(id) { @channels[other].is_on = true }
      }

      "OUTP CH{id + 1},ON"
    }
    :switch_off(id) => {
      for other in @partners(id) { @channels[other].is_on = false }
      "OUTP CH{id + 1},OFF"
    }
    :clear(id) => {
      for other in @partners(id) { @channels[other].trip = "NONE" }
      "OUTP:PROT:CLE CH{id + 1}"
    }
    :join(is_series, left_out) => {
      ids = [0, 1, 2].filter(id => left_out is not some(out) or out != id)
      @rewire(is_series, ids)
      "JOIN {if is_series { "SER" } else { "PAR" }},{ids.map(id => "CH{id + 1}").join(",")}"
    }
    :separate => {
      @rewire(true, [])
      "SEP"
    }
    :add_resistor(id) => {
      if @channels[id].resistors == 16 { @report(101) } else { @channels[id].resistors += 1 }
      "LOAD:RES CH{id + 1},4"
    }
    :read_error => "SYST:ERR?"
  }
}

fn Model.rewire(edit self, is_series: Bool, ids: [Int]) {
  if @channels.any(each => each.is_joined and each.is_on) or ids.any(id => @channels[id].is_on) {
    return @report(201)
  }

  @is_series = is_series
  for id in 0..3 { @channels[id].is_joined = ids.has(id) }
  for id in ids {
    for other in ids {
      if is_series {
        @channels[id].limit = min(@channels[id].limit, @channels[other].limit)
      } else {
        @channels[id].volts = min(@channels[id].volts, @channels[other].volts)
      }
    }
  }
}

fn Model.protect(edit self) {
  before = copy self
  for id, channel in before.channels {
    (volts, amps, _) = before.reading(id)
    if volts <= channel.max_volts + 1e-9 and amps <= channel.max_amps + 1e-9 { continue }
    is_overvoltage = volts > channel.max_volts + 1e-9
    @channels[id].trip = if is_overvoltage { "OVP" } else { "OCP" }
    @report(if is_overvoltage { 301 } else { 302 })
    for other in @partners(id) { @channels[other].is_on = false }
  }
}

fn is_shown_as(text: Str, number: F64) -> Bool {
  text.to_float() is some(shown) and shown.is_near(number, 0.0000501)
}

// The instrument, and the real clock that it follows.
data Rig { instrument: Instrument, now: MonotonicTime }

fn Rig.new() -> Rig {
  now = Clock.monotonic()
  Rig { instrument: Instrument(now), now }
}

fn Rig.ask(edit self, line: Str) -> Text { @instrument.run_line(line, @now) else "" }

test "the instrument agrees with a plain model" (actions: List<Action>) {
  var bench = Rig(), model = Model { channels: List.filled(3, ModelChannel {}) }
  for name in ["CH1", "CH2", "CH3"] { _ = bench.ask("VOLT {name},4;LOAD:RES {name},4") }
  for action in actions {
    reply = bench.ask(model.apply(action))
    model.protect()
    if action is :read_error {
      expect reply.starts_with(
        "{if model.errors.is_empty() { 0 } else { model.errors.remove(0) }},"
      )
    }

    expect bench.ask("SYST:ERR:COUN?") == "{model.errors.size}"
    for id, channel in model.channels {
      (volts, amps, mode) = model.reading(id)
      measured = bench.ask("MEAS? CH{id + 1}")
      shown = measured.split(',').list()
      expect is_shown_as(shown[0], volts) and is_shown_as(shown[1], amps) and shown[2] == mode
      expect bench.ask("OUTP:PROT:TRIP? CH{id + 1}") == channel.trip
    }
  }
}
