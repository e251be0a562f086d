// A plain model of the supply with resistors on it, written from README.md. Whole volts, half amps
// and 4-ohm resistors make ties common.
import ./instrument { Instrument }

type Id = Int where 0 <= it <= 2
type Volts = Int where 0 <= it <= 6
type HalfAmps = Int where 0 <= it <= 3
type Place = Int where 1 <= it <= 3

type Action =
  | set_volts(Id, Volts)
  | set_limit(Id, HalfAmps)
  | protect_volts(Id, Volts)
  | protect_amps(Id, HalfAmps)
  | switch_on(Id)
  | switch_off(Id)
  | clear(Id)
  | join(is_series: Bool, left_out: Id?)
  | separate
  | add_resistor(Id)
  | remove_load(Id, Place)
  | clear_loads(Id)
  | reset
  | misspell
  | read_error
  | clear_errors

data ModelChannel {
  volts: F64 = 0.0,
  limit: F64 = 1.0,
  max_volts: F64 = 33.0,
  max_amps: F64 = 3.3,
  resistors: Int = 0,
  is_on: Bool = false,
  is_joined: Bool = false,
  trip: Text = "NONE",
}

type ModelError = refusal(number: Int, command: Text) | trip(number: Int, id: Int) | overflow

data Model { channels: List<ModelChannel>, is_series: Bool = true, errors: List<ModelError> = [] }

fn Model.report(edit self, take error: ModelError) {
  if @errors.size < 256 {
    @errors.push(error)
  } else if @errors.last() != :overflow {
    @errors.push(:overflow)
  }
}

fn Model.partners(self, id: Int) -> List<Int> {
  [0, 1, 2].filter(other => other == id or (@channels[id].is_joined and @channels[other].is_joined))
}

fn Model.reading(self, id: Int) -> (F64, F64, Text) {
  own = @channels[id]
  if not own.is_on { return (0.0, 0.0, "OFF") }
  group = @partners(id).map(other => @channels[other])
  volts = if @is_series { group.sum(each => each.volts) } else { own.volts }
  limit = if @is_series { own.limit } else { group.sum(each => each.limit) }
  amps = volts * F64(group.sum(each => each.resistors)) / 4.0
  if amps > limit { return (own.volts * limit / amps, own.limit, "CC") }
  (own.volts, if amps == 0.0 { 0.0 } else { own.limit * amps / limit }, "CV")
}

fn name(id: Int) -> Text { "CH{id + 1}" }

fn all_but(left_out: Id?) -> List<Int> { [0, 1, 2].filter(id => left_out != id) }

fn group_text(is_series: Bool, ids: [Int]) -> Text {
  "{if is_series { "SER" } else { "PAR" }},{ids.map(name).join(",")}"
}

fn Action.command(self) -> Text {
  match self {
    :set_volts(id, volts) => "VOLT {name(id)},{volts}"
    :set_limit(id, halves) => "CURR {name(id)},{F64(halves) / 2.0}"
    :protect_volts(id, volts) => "VOLT:PROT {name(id)},{volts}"
    :protect_amps(id, halves) => "CURR:PROT {name(id)},{F64(halves) / 2.0}"
    :switch_on(id) => "OUTP {name(id)},ON"
    :switch_off(id) => "OUTP {name(id)},OFF"
    :clear(id) => "OUTP:PROT:CLE {name(id)}"
    :join(is_series, left_out) => "JOIN {group_text(is_series, all_but(left_out))}"
    :separate => "SEP"
    :add_resistor(id) => "LOAD:RES {name(id)},4"
    :remove_load(id, place) => "LOAD:REM {name(id)},{place}"
    :clear_loads(id) => "LOAD:CLE {name(id)}"
    :reset => "*RST"
    :misspell => "OOPS"
    :read_error => "SYST:ERR?"
    :clear_errors => "*CLS"
  }
}

type Refused { number: Int }

fn Model.apply(edit self, action: Action) {
  match action {
    :set_volts(id, volts) => for other in @partners(id) {
      if other == id or not @is_series { @channels[other].volts = F64(volts) }
    }
    :set_limit(id, halves) => for other in @partners(id) {
      if other == id or @is_series { @channels[other].limit = F64(halves) / 2.0 }
    }
    :protect_volts(id, volts) => @channels[id].max_volts = F64(volts)
    :protect_amps(id, halves) => @channels[id].max_amps = F64(halves) / 2.0
    :switch_on(id) => {
      if @partners(id).any(other => @channels[other].trip != "NONE") {
        fail Refused { number: 202 }
      }

      for other in @partners(id) { @channels[other].is_on = true }
    }
    :switch_off(id) => for other in @partners(id) { @channels[other].is_on = false }
    :clear(id) => for other in @partners(id) { @channels[other].trip = "NONE" }
    :join(is_series, left_out) => @rewire(is_series, all_but(left_out))
    :separate => @rewire(true, [])
    :add_resistor(id) => {
      if @channels[id].resistors == 16 { fail Refused { number: 101 } }
      @channels[id].resistors += 1
    }
    :remove_load(id, place) => {
      if place > @channels[id].resistors { fail Refused { number: 102 } }
      @channels[id].resistors -= 1
    }
    :clear_loads(id) => @channels[id].resistors = 0
    :reset => @channels = @channels.map(each => ModelChannel { resistors: each.resistors })
    :misspell => fail Refused { number: -113 }
    :read_error => if not @errors.is_empty() { @errors.remove(0) }
    :clear_errors => @errors.clear()
  }
}

fn Model.rewire(edit self, is_series: Bool, ids: [Int]) {
  if @channels.any(each => each.is_joined and each.is_on) or ids.any(id => @channels[id].is_on) {
    fail Refused { number: 201 }
  }

  @is_series = is_series
  for id in 0..3 { @channels[id].is_joined = ids.has(id) }
  for id in ids {
    for other in ids {
      if is_series {
        @channels[id].limit = min(@channels[id].limit, @channels[other].limit)
      } else {
        @channels[id].volts = min(@channels[id].volts, @channels[other].volts)
      }
    }
  }
}

fn Model.protect(edit self) {
  before = copy self
  for id, channel in before.channels {
    (volts, amps, _) = before.reading(id)
    if volts <= channel.max_volts + 1e-9 and amps <= channel.max_amps + 1e-9 { continue }
    is_overvoltage = volts > channel.max_volts + 1e-9
    @channels[id].trip = if is_overvoltage { "OVP" } else { "OCP" }
    @report(:trip(if is_overvoltage { 301 } else { 302 }, id))
    for other in @partners(id) { @channels[other].is_on = false }
  }
}

// The instrument beside its model, and the real clock that it follows.
data Rig { instrument: Instrument, model: Model, now: MonotonicTime }

// Each channel starts at 4 V, with a resistor on it.
fn Rig.new() -> Rig {
  now = Clock.monotonic()
  model = Model { channels: List.filled(3, ModelChannel {}) }
  var rig = Rig { instrument: Instrument(now), model, now }
  for id in 0..3 { rig.run([:set_volts(id, 4), :add_resistor(id)]) }
  rig
}

fn Rig.ask(edit self, line: Str) -> Text { @instrument.run_line(line, @now) else "" }

// Takes each action in both, and compares all that a script can see after it.
fn Rig.run(edit self, actions: [Action]) {
  for action in actions {
    reply = @ask(action.command())
    if action is :read_error {
      expect is_error(reply, @model.errors.first())
    } else {
      expect reply == ""
    }

    @model.apply(action) catch refused { @model.report(:refusal(refused.number, action.command())) }
    @model.protect()

    joined = [0, 1, 2].filter(id => @model.channels[id].is_joined)
    expect @ask("JOIN?")
      == if joined.is_empty() { "NONE" } else { group_text(@model.is_series, joined) }
    expect @ask("SYST:ERR:COUN?") == "{@model.errors.size}"
    for id in 0..3 { @compare_channel(id) }
  }
}

fn Rig.compare_channel(edit self, id: Int) {
  channel = @model.channels[id]
  (volts, amps, mode) = @model.reading(id)
  measured = @ask("MEAS? {name(id)}")
  shown = measured.split(',').list()
  expect is_shown_as(shown[0], volts) and is_shown_as(shown[1], amps) and shown[2] == mode
  expect @ask("MEAS:VOLT? {name(id)};MEAS:CURR? {name(id)};OUTP:MODE? {name(id)}")
    == shown.join(";")
  expect @ask("OUTP? {name(id)}") == if channel.is_on { "1" } else { "0" }
  expect @ask("OUTP:PROT:TRIP? {name(id)}") == channel.trip
  expect is_shown_as(@ask("VOLT? {name(id)}"), channel.volts)
  expect is_shown_as(@ask("CURR? {name(id)}"), channel.limit)
  expect is_shown_as(@ask("VOLT:PROT? {name(id)}"), channel.max_volts)
  expect is_shown_as(@ask("CURR:PROT? {name(id)}"), channel.max_amps)
  expect @ask("LOAD? {name(id)}").count("RES") == channel.resistors
}

// Reads back every error that's left, and one more.
fn Rig.drain_errors(edit self) { @run(List.filled(@model.errors.size + 1, Action.read_error)) }

fn is_shown_as(text: Str, number: F64) -> Bool {
  text.to_float() is some(shown) and shown.is_near(number, 0.0000501)
}

fn is_error(reply: Str, error: ModelError?) -> Bool {
  match error {
    none => reply == `0,"No error"`
    some(:overflow) => reply == `-350,"Queue overflow"`
    some(:refusal(number, command)) =>
      reply.starts_with("{number},") and reply.ends_with(";{command}\"")
    some(:trip(number, id)) => reply.starts_with("{number},") and reply.contains(";{name(id)} at ")
  }
}

// Random actions seldom get a group live, so a run may begin with one.
data Wiring { is_series: Bool, left_out: Id? }

fn Rig.wire(edit self, wiring: Wiring?) {
  if wiring is some(group) {
    @run([:join(group.is_series, group.left_out), :switch_on(0), :switch_on(1)])
  }
}

test "the instrument agrees with a plain model" (wiring: Wiring?, actions: List<Action>) {
  set_time_limit(120s)
  var rig = Rig()
  rig.wire(wiring)
  rig.run(actions)
  rig.drain_errors()
}

test "a trip that finds the queue full is marked as lost, and still turns the output off" {
  var rig = Rig()
  rig.run(List.filled(255, Action.misspell))
  rig.wire(Wiring { is_series: false, left_out: none })
  rig.run([:protect_volts(1, 3), :clear(1), :switch_on(0), :read_error, :read_error, :misspell])
  rig.drain_errors()
}
