// A plain model of the supply, written from README.md and NOTES.md. It has no diodes, so it finds
// each operating point by algebra. Whole volts, half amps and few resistances make ties common.
import ./instrument { Instrument }

type Id = Int where 0 <= it <= 2
type Volts = Int where 0 <= it <= 6
type HalfAmps = Int where 0 <= it <= 3
type Place = Int where 1 <= it <= 3
type Slot = Int where 0 <= it <= 1
type Seconds = Int where 1 <= it <= 3
type Quarters = Int where 0 <= it <= 4  // of a second

// Each load is a voltage behind a resistance. A resistor's stays at 0. The battery runs from 0 V
// to 25 V, and no output here can take it past either end.
table Kind  | label: Str | ohms: F64 | volts_per_coulomb: F64 {
  resistor  | "RES"      | 4.0       | 0.0
  capacitor | "CAP"      | 2.0       | 1.0
  battery   | "BATT"     | 2.0       | 0.5555555555555556
}

// Volts, amps and watts, in that order. A limit is a multiple of an odd unit, so that it's seldom
// crossed just as something else happens, where a microsecond's difference would change the order.
const gauges = ["VOLTS", "AMPS", "WATTS"]
const limit_units = [1.3719, 0.2903, 1.1311]

type Units = Int where 1 <= it <= 3
data ModelRating { units: [Units?; 3], quarters: Quarters, fails_short: Bool }

const unrated: ModelRating = ModelRating {
  units: [none, none, none],
  quarters: 0,
  fails_short: false,
}

fn ModelRating.limit(self, gauge: Int) -> F64? { F64(try @units[gauge]) * limit_units[gauge] }

fn ModelRating.text(self) -> Text {
  limits = [0, 1, 2].map(gauge => @limit(gauge)?.to_fixed(4) else "NONE").join(",")
  "{limits},{(F64(@quarters) / 4.0).to_fixed(6)},{if @fails_short { "SHORT" } else { "OPEN" }}"
}

data ModelLoad {
  kind: Kind,
  volts: F64,
  rating: ModelRating = unrated,
  peaks: [F64; 3] = [0.0; 3],
  over_since: Duration? = none,
  burn: (Int, Duration)? = none,  // the gauge and the time
}

// Returns the conductance that the output sees, and the voltage behind it.
fn ModelLoad.source(self) -> (F64, F64) {
  if @burn is none { return (1.0 / @kind.ohms, @volts) }
  (if @rating.fails_short { 1000.0 } else { 0.0 }, 0.0)
}

fn ModelLoad.readings(self, volts: F64) -> [F64; 3] {
  amps = (volts - @volts).abs() / @kind.ohms
  [volts, amps, volts * amps]
}

fn ModelLoad.cause(self, volts: F64) -> Int? {
  [0, 1, 2].find_where(
    gauge => @rating.limit(gauge) is some(limit) and @readings(volts)[gauge] > limit + 1e-6
  )
}

fn ModelLoad.is_due(self, time: Duration) -> Bool {
  @over_since is some(since) and time - since >= @rating.quarters * 250ms
}

type Action =
  | set_volts(Id, Volts)
  | set_limit(Id, HalfAmps)
  | ramp_volts(Id, Volts, Seconds)
  | ramp_limit(Id, HalfAmps, Seconds)
  | protect_volts(Id, Volts)
  | protect_amps(Id, HalfAmps)
  | switch_on(Id)
  | switch_off(Id)
  | clear(Id)
  | join(is_series: Bool, left_out: Id?)
  | separate
  | add_resistor(Id)
  | add_capacitor(Id, Volts)
  | add_battery(Id, Volts)
  | remove_load(Id, Place)
  | clear_loads(Id)
  | rate(Id, Place, ModelRating)
  | clear_peaks(Id)
  | pause(Bool)
  | reset
  | save(Slot)
  | recall(Slot)
  | misspell
  | read_error
  | clear_errors

data Knob { level: F64, target: F64 = 0.0, time_left: Duration = 0s }

fn Knob.turn(edit self, target: F64, seconds: Int) {
  self = Knob { level: if seconds == 0 { target } else { @level }, target, time_left: seconds * 1s }
}

fn Knob.pass(edit self, span: Duration) {
  if @time_left == 0s { return }
  @level += (@target - @level) * F64(span.micros()) / F64(@time_left.micros())
  @time_left -= span
}

data ModelChannel {
  volts: Knob = Knob { level: 0.0 },
  limit: Knob = Knob { level: 1.0 },
  max_volts: F64 = 33.0,
  max_amps: F64 = 3.3,
  loads: List<ModelLoad> = [],
  is_on: Bool = false,
  is_joined: Bool = false,
  trip: Text = "NONE",
}

type ModelError =
  | refusal(number: Int, command: Text)
  | trip(number: Int, id: Int, time: Duration)
  | burn(id: Int, place: Int, gauge: Int, time: Duration)
  | overflow

data ModelSetup { channels: List<ModelChannel>, is_series: Bool }

data Model {
  channels: List<ModelChannel>,
  is_series: Bool = true,
  errors: List<ModelError> = [],
  time: Duration = 0s,
  is_paused: Bool = false,
  setups: Map<Int, ModelSetup> = Map(),
}

fn Model.report(edit self, take error: ModelError) {
  if @errors.size < 256 {
    @errors.push(error)
  } else if @errors.last() != :overflow {
    @errors.push(:overflow)
  }
}

fn Model.partners(self, id: Int) -> List<Int> {
  [0, 1, 2].filter(other => other == id or (@channels[id].is_joined and @channels[other].is_joined))
}

// A whole output: what it's set to, the current that its loads want there, and where it settles.
data Whole { set_volts: F64, limit: F64, wanted: F64, volts: F64, amps: F64, siemens: F64 }

fn Model.whole(self, id: Int) -> Whole {
  var set_volts = 0.0, limit = 0.0, siemens = 0.0, short_circuit_amps = 0.0
  for other in @partners(id) {
    channel = @channels[other]
    if channel.is_on and (other == id or @is_series) { set_volts += channel.volts.level }
    if channel.is_on and (other == id or not @is_series) { limit += channel.limit.level }
    for load in channel.loads {
      (own_siemens, own_volts) = load.source()
      siemens += own_siemens
      short_circuit_amps += own_volts * own_siemens
    }
  }

  wanted = set_volts * siemens - short_circuit_amps
  amps = wanted.clamp(-limit, limit)
  volts = if amps == wanted { set_volts } else { (amps + short_circuit_amps) / siemens }
  Whole { set_volts, limit, wanted, volts, amps, siemens }
}

// Returns the channel's own volts and amps.
fn Model.reading(self, id: Int) -> (F64, F64) {
  (own, whole) = (@channels[id], @whole(id))
  if not @is_series {
    return (
      whole.volts,
      if whole.amps == 0.0 { 0.0 } else { own.limit.level * whole.amps / whole.limit },
    )
  }

  if not own.is_on { return (whole.volts / F64(@partners(id).size), 0.0) }
  if whole.volts < whole.set_volts {
    return (own.volts.level * whole.volts / whole.set_volts, whole.amps)
  }

  // Any excess fills up the lowest channels, as water would.
  levels = @partners(id).map(other => @channels[other].volts.level).sorted()
  var surface = levels[0] + (whole.volts - whole.set_volts)
  for at in 1..levels.size {
    if surface > levels[at] { surface = (surface * F64(at) + levels[at]) / F64(at + 1) }
  }

  (max(own.volts.level, surface), whole.amps)
}

fn name(id: Int) -> Text { "CH{id + 1}" }

fn flag(is_set: Bool) -> Text {
  if is_set { "1" } else { "0" }
}

fn all_but(left_out: Id?) -> List<Int> { [0, 1, 2].filter(id => left_out != id) }

fn group_text(is_series: Bool, ids: [Int]) -> Text {
  "{if is_series { "SER" } else { "PAR" }},{ids.map(name).join(",")}"
}

fn Action.command(self) -> Text {
  match self {
    :set_volts(id, volts) => "VOLT {name(id)},{volts}"
    :set_limit(id, halves) => "CURR {name(id)},{F64(halves) / 2.0}"
    :ramp_volts(id, volts, seconds) => "VOLT:RAMP {name(id)},{volts},{seconds}"
    :ramp_limit(id, halves, seconds) => "CURR:RAMP {name(id)},{F64(halves) / 2.0},{seconds}"
    :protect_volts(id, volts) => "VOLT:PROT {name(id)},{volts}"
    :protect_amps(id, halves) => "CURR:PROT {name(id)},{F64(halves) / 2.0}"
    :switch_on(id) => "OUTP {name(id)},ON"
    :switch_off(id) => "OUTP {name(id)},OFF"
    :clear(id) => "OUTP:PROT:CLE {name(id)}"
    :join(is_series, left_out) => "JOIN {group_text(is_series, all_but(left_out))}"
    :separate => "SEP"
    :add_resistor(id) => "LOAD:RES {name(id)},4"
    :add_capacitor(id, volts) => "LOAD:CAP {name(id)},1,2,{volts}"
    :add_battery(id, volts) => "LOAD:BATT {name(id)},0,25,0.0125,2,{4 * volts}"
    :remove_load(id, place) => "LOAD:REM {name(id)},{place}"
    :clear_loads(id) => "LOAD:CLE {name(id)}"
    :rate(id, place, rating) => "LOAD:RAT {name(id)},{place},{rating.text()}"
    :clear_peaks(id) => "LOAD:PEAK:CLE {name(id)}"
    :pause(is_paused) => "SIM:PAUS {flag(is_paused)}"
    :reset => "*RST"
    :save(slot) => "*SAV {slot}"
    :recall(slot) => "*RCL {slot}"
    :misspell => "OOPS"
    :read_error => "SYST:ERR?"
    :clear_errors => "*CLS"
  }
}

type Refused { number: Int }

fn Model.apply(edit self, action: Action) {
  match action {
    :set_volts(id, volts) => @turn_volts(id, volts, 0)
    :set_limit(id, halves) => @turn_limit(id, halves, 0)
    :ramp_volts(id, volts, seconds) => @turn_volts(id, volts, seconds)
    :ramp_limit(id, halves, seconds) => @turn_limit(id, halves, seconds)
    :protect_volts(id, volts) => @channels[id].max_volts = F64(volts)
    :protect_amps(id, halves) => @channels[id].max_amps = F64(halves) / 2.0
    :switch_on(id) => {
      if @partners(id).any(other => @channels[other].trip != "NONE") {
        fail Refused { number: 202 }
      }

      for other in @partners(id) { @channels[other].is_on = true }
    }
    :switch_off(id) => for other in @partners(id) { @channels[other].is_on = false }
    :clear(id) => for other in @partners(id) { @channels[other].trip = "NONE" }
    :join(is_series, left_out) => @rewire(is_series, all_but(left_out))
    :separate => @rewire(true, [])
    :add_resistor(id) => @add_load(id, :resistor, 0)
    :add_capacitor(id, volts) => @add_load(id, :capacitor, volts)
    :add_battery(id, volts) => @add_load(id, :battery, volts)
    :remove_load(id, place) => {
      if place > @channels[id].loads.size { fail Refused { number: 102 } }
      @channels[id].loads.remove(place - 1)
    }
    :clear_loads(id) => @channels[id].loads.clear()
    :rate(id, place, rating) => {
      edit load = @channels[id].loads.get(place - 1) else fail Refused { number: 102 }
      if load.burn is not none { fail Refused { number: 103 } }
      load.rating = rating
      load.over_since = none
    }
    :clear_peaks(id) => for edit load in @channels[id].loads {
      if load.burn is none { load.peaks = [0.0; 3] }
    }
    :pause(is_paused) => @is_paused = is_paused
    :reset => @channels = @channels.map(each => ModelChannel { loads: each.loads })
    :save(slot) => @setups[slot] = ModelSetup { channels: @channels, is_series: @is_series }
    :recall(slot) => @recall(slot)
    :misspell => fail Refused { number: -113 }
    :read_error => if not @errors.is_empty() { @errors.remove(0) }
    :clear_errors => @errors.clear()
  }
}

fn Model.turn_volts(edit self, id: Int, volts: Int, seconds: Int) {
  for other in @partners(id) {
    if other == id or not @is_series { @channels[other].volts.turn(F64(volts), seconds) }
  }
}

fn Model.turn_limit(edit self, id: Int, halves: Int, seconds: Int) {
  for other in @partners(id) {
    if other == id or @is_series { @channels[other].limit.turn(F64(halves) / 2.0, seconds) }
  }
}

fn Model.add_load(edit self, id: Int, kind: Kind, volts: Int) {
  if @channels[id].loads.size == 16 { fail Refused { number: 101 } }
  @channels[id].loads.push(ModelLoad { kind, volts: F64(volts) })
}

fn Model.rewire(edit self, is_series: Bool, ids: [Int]) {
  if @channels.any(each => each.is_joined and each.is_on) or ids.any(id => @channels[id].is_on) {
    fail Refused { number: 201 }
  }

  @is_series = is_series
  for id in 0..3 { @channels[id].is_joined = ids.has(id) }
  for id in ids {
    for other in ids {
      if is_series {
        @channels[id].limit.turn(min(@channels[id].limit.level, @channels[other].limit.level), 0)
      } else {
        @channels[id].volts.turn(min(@channels[id].volts.level, @channels[other].volts.level), 0)
      }
    }
  }
}

fn Model.recall(edit self, slot: Slot) {
  setup = @setups.get(slot) else fail Refused { number: 203 }
  var next = Model { ..self, channels: setup.channels, is_series: setup.is_series }
  for id, edit channel in next.channels {
    channel.volts.time_left = 0s
    channel.limit.time_left = 0s
    channel.loads = @channels[id].loads
    channel.trip = @channels[id].trip
  }

  live = [0, 1, 2].filter(id => next.channels[id].is_on)
  if live.any(id => @channels[id].is_on and @join_text(id) != next.join_text(id)) {
    fail Refused { number: 201 }
  }

  if live.any(id => @channels[id].trip != "NONE") { fail Refused { number: 202 } }
  self = next
}

fn Model.join_text(self, id: Int) -> Text {
  if @channels[id].is_joined { group_text(@is_series, @partners(id)) } else { "NONE" }
}

fn Model.excess(self, id: Int) -> Text? {
  if not @channels[id].is_on { return none }
  (volts, amps) = @reading(id)
  if volts > @channels[id].max_volts + 1e-6 { return "OVP" }
  if amps.abs() > @channels[id].max_amps + 1e-6 { "OCP" } else { none }
}

// Returns the whole output's voltage at which this channel would pass its voltage level.
fn Model.highest_volts(self, id: Int) -> F64 {
  own = @channels[id]
  if not @is_series { return own.max_volts }
  if own.max_volts < own.volts.level {
    return own.max_volts / own.volts.level * @whole(id).set_volts
  }

  @partners(id).sum(other => max(@channels[other].volts.level, own.max_volts))
}

// Returns how far the protection lets the loads of a tripping output go from their own voltage.
fn Model.volts_at_trip(self, id: Int) -> F64? {
  whole = @whole(id)
  if whole.siemens == 0.0 { return none }  // It has no load that's left to judge.
  start = whole.volts - whole.amps / whole.siemens
  var volts = whole.volts
  for other in @partners(id) {
    channel = @channels[other]
    if start > @highest_volts(other) + 1e-6 { return none }
    volts = min(volts, @highest_volts(other))

    amps = @reading(other).1.abs()
    if amps > channel.max_amps {
      reach = (whole.volts - start).abs() * channel.max_amps / amps
      volts = volts.clamp(start - reach, start + reach)
    }
  }

  volts
}

// Trips every channel that's over a level, and returns the voltage that each one's loads got to.
fn Model.protect(edit self) -> List<F64?> {
  reached = [0, 1, 2].map(id => if @partners(id).any(other => @excess(other) is not none) {
    @volts_at_trip(id)
  } else {
    none
  })

  for id, excess in [0, 1, 2].map(each => @excess(each)) {
    @channels[id].trip = excess else continue
    @report(:trip(if @channels[id].trip == "OVP" { 301 } else { 302 }, id, @time))
    for other in @partners(id) { @channels[other].is_on = false }
  }

  reached
}

// Judges the loads of each channel that's given a voltage, and returns the channel, the place and
// the gauge of those that have burned.
fn Model.judge(edit self, voltages: [F64?]) -> List<(Int, Int, Int)> {
  var burns = List<(Int, Int, Int)>()
  for id, given in voltages {
    volts = given else continue
    for at, edit load in @channels[id].loads {
      if load.burn is not none { continue }
      for gauge, reading in load.readings(volts) {
        load.peaks[gauge] = max(load.peaks[gauge], reading)
      }

      load.over_since = if load.cause(volts) is none { none } else { load.over_since else @time }
      if load.is_due(@time) and load.cause(volts) is some(gauge) {
        load.burn = (gauge, @time)
        burns.push((id, at + 1, gauge))
      }
    }
  }

  burns
}

// Plays out an instant in rounds, each of which burns an output's loads once at most.
fn Model.settle(edit self) {
  loop {
    reached = @protect()
    at_levels = @judge(reached)
    left = [0, 1, 2].map(id => if at_levels.any(burn => @partners(id).has(burn.0)) {
      none
    } else {
      some(@whole(id).volts)
    })

    burns = at_levels + @judge(left)
    if burns.is_empty() { return }
    for (id, place, gauge) in burns.sorted() { @report(:burn(id, place, gauge, @time)) }
  }
}

// Returns whether the channel would trip, change its mode, or burn or count a load differently.
fn Model.has_news(self, id: Int, was: Model) -> Bool {
  (whole, earlier) = (@whole(id), was.whole(id))
  @excess(id) is not none
    or (whole.wanted.abs() > whole.limit + 1e-9) != (earlier.wanted.abs() > earlier.limit + 1e-9)
    or @channels[id].loads.any(
      load => load.burn is none
        and (load.is_due(@time) or (load.cause(whole.volts) is none) != (load.over_since is none))
    )
}

// Returns the model this much later, if each load draws all along what it does in `sample`.
fn Model.moved(self, span: Duration, sample: Model) -> Model {
  var next = Model { ..self, time: @time + span }
  for id, edit channel in next.channels {
    channel.volts.pass(span)
    channel.limit.pass(span)
    volts = sample.whole(id).volts
    for at, edit load in channel.loads {
      if load.burn is not none { continue }
      amps = (volts - sample.channels[id].loads[at].volts) / load.kind.ohms
      load.volts += amps * span.float_seconds() * load.kind.volts_per_coulomb
    }
  }

  next
}

// Takes equal steps by the midpoint method. A step that ends in any news is taken again in smaller
// ones, down to the microsecond.
fn Model.pass(edit self, span: Duration, step: Duration = 2500us) {
  end = @time + span
  while @time < end {
    next = @moved(step, @moved(step / 2, self))
    if step > 1us and [0, 1, 2].any(id => next.has_news(id, self)) {
      @pass(step, step / 50)
    } else {
      self = next
      @settle()
    }
  }
}

// The instrument beside its model, and the real clock that it follows.
data Rig { instrument: Instrument, model: Model, now: MonotonicTime }

// Each channel starts at 4 V, with a resistor on it.
fn Rig.new() -> Rig {
  now = Clock.monotonic()
  model = Model { channels: List.filled(3, ModelChannel {}) }
  var rig = Rig { instrument: Instrument(now), model, now }
  for id in 0..3 { rig.run([:set_volts(id, 4), :add_resistor(id)]) }
  rig
}

fn Rig.ask(edit self, line: Str) -> Text { @instrument.run_line(line, @now) else "" }

// Takes each action in both, and compares all that a script can see after it.
fn Rig.run(edit self, actions: [Action]) {
  for action in actions {
    reply = @ask(action.command())
    if action is :read_error {
      expect is_error(reply, @model.errors.first())
    } else {
      expect reply == ""
    }

    @model.apply(action) catch refused { @model.report(:refusal(refused.number, action.command())) }
    @model.settle()
    @compare()
  }
}

// Lets time pass by a command, or on the real clock.
fn Rig.pass(edit self, quarters: Int, is_real: Bool) {
  span = quarters * 250ms
  if is_real { @now += span } else { expect @ask("SIM:ADV {span.float_seconds()}") == "" }
  if not (is_real and @model.is_paused) { @model.pass(span) }
  @compare()
}

fn Rig.compare(edit self) {
  joined = [0, 1, 2].filter(id => @model.channels[id].is_joined)
  expect @ask("JOIN?")
    == if joined.is_empty() { "NONE" } else { group_text(@model.is_series, joined) }
  expect @ask("SYST:ERR:COUN?") == "{@model.errors.size}"
  expect @ask("LOAD:BURN?")
    == "{@model.channels.sum(each => each.loads.count(load => load.burn is not none))}"
  expect @ask("SIM:TIME?;SIM:PAUS?")
    == "{@model.time.float_seconds().to_fixed(6)};{flag(@model.is_paused)}"
  for id in 0..3 {
    @compare_settings(id)
    @compare_measurements(id)
    @compare_loads(id)
    @compare_damage(id)
  }
}

fn Rig.compare_settings(edit self, id: Int) {
  channel = @model.channels[id]
  expect @ask("OUTP? {name(id)}") == flag(channel.is_on)
  expect @ask("OUTP:PROT:TRIP? {name(id)}") == channel.trip
  for (header, knob, protection) in [
    ("VOLT", channel.volts, channel.max_volts),
    ("CURR", channel.limit, channel.max_amps),
  ] {
    expect is_shown_as(@ask("{header}? {name(id)}"), knob.level)
    expect @ask("{header}:RAMP? {name(id)}") == knob.time_left.float_seconds().to_fixed(6)
    expect is_shown_as(@ask("{header}:PROT? {name(id)}"), protection)
  }
}

// How far the two simulations may be apart, in volts or amps. It's 0 until time has passed.
fn Rig.drift(self) -> F64 {
  if @model.time == 0s { 0.0 } else { 1e-4 }
}

fn Rig.compare_measurements(edit self, id: Int) {
  whole = @model.whole(id)
  for (header, (volts, amps)) in [
    ("MEAS:TOT?", (whole.volts, whole.amps)),
    ("MEAS?", @model.reading(id)),
  ] {
    measured = @ask("{header} {name(id)}")
    shown = measured.split(',').list()
    expect is_shown_as(shown[0], volts, @drift()) and is_shown_as(shown[1], amps, @drift())
    expect match shown[2] {
      "CV" => @model.channels[id].is_on and whole.wanted.abs() <= whole.limit + @drift()
      "CC" => @model.channels[id].is_on and whole.wanted.abs() > whole.limit - @drift()
      else => shown[2] == "OFF" and not @model.channels[id].is_on
    }
  }

  expect @ask("MEAS:VOLT? {name(id)};MEAS:CURR? {name(id)};OUTP:MODE? {name(id)}")
    == @ask("MEAS? {name(id)}").replace(",", ";")
}

fn Rig.compare_loads(edit self, id: Int) {
  listing = @ask("LOAD? {name(id)}")
  shown = if listing == "NONE" { [] } else { listing.trim_chars("\"").split_text(`","`).list() }
  expect shown.size == @model.channels[id].loads.size
  for at, load in @model.channels[id].loads {
    expect shown[at].starts_with(load.kind.label)
    stored = shown[at].cut_last(',').1 else ""
    match load.kind {
      :resistor => {}
      :capacitor => expect is_shown_as(stored, load.volts, @drift())
      :battery => expect is_shown_as(stored, 4.0 * load.volts, 4.0 * @drift())
    }
  }
}

fn Rig.compare_damage(edit self, id: Int) {
  for at, load in copy @model.channels[id].loads {
    place = "{name(id)},{at + 1}"
    expect @ask("LOAD:RAT? {place}") == load.rating.text()
    state = @ask("LOAD:STAT? {place}")
    expect match load.burn {
      none => state == "OK"
      some((gauge, time)) =>
        is_shown_as(state.trim_prefix("BURNED,{gauges[gauge]},"), time.float_seconds(), 1e-3)
    }

    // An error in the volts or the amps is multiplied in the watts.
    peaks = @ask("LOAD:PEAK? {place}")
    drifts = [@drift(), @drift(), @drift() * (load.peaks[0] + load.peaks[1])]
    for gauge, shown in peaks.split(',').list() {
      expect is_shown_as(shown, load.peaks[gauge], drifts[gauge])
    }
  }
}

// Reads back every error that's left, and one more.
fn Rig.drain_errors(edit self) { @run(List.filled(@model.errors.size + 1, Action.read_error)) }

fn is_shown_as(text: Str, number: F64, drift: F64 = 0.0) -> Bool {
  text.to_float() is some(shown) and shown.is_near(number, 0.0000501 + drift)
}

fn is_error(reply: Str, error: ModelError?) -> Bool {
  match error {
    none => reply == `0,"No error"`
    some(:overflow) => reply == `-350,"Queue overflow"`
    some(:refusal(number, command)) =>
      reply.starts_with("{number},") and reply.ends_with(";{command}\"")
    some(:trip(number, id, time)) => {
      shown = reply.cut_text(";{name(id)} at ").1 else ""
      reply.starts_with("{number},")
        and is_shown_as(shown.trim_suffix(` s"`), time.float_seconds(), 1e-3)
    }
    some(:burn(id, place, gauge, time)) => {
      shown = reply.trim_prefix("401,\"Load burned;{name(id)} load {place} {gauges[gauge]} at ")
      is_shown_as(shown.trim_suffix(` s"`), time.float_seconds(), 1e-3)
    }
  }
}

// Random actions seldom get a group live, so a run may begin with one.
data Wiring { is_series: Bool, left_out: Id? }

fn Rig.wire(edit self, wiring: Wiring?) {
  if wiring is some(group) {
    @run([:join(group.is_series, group.left_out), :switch_on(0), :switch_on(1)])
  }
}

// Gives each channel a capacitor or a battery that holds these volts.
fn Rig.add_charged_loads(edit self, held: [Volts; 3]) {
  @run([:add_capacitor(0, held[0]), :add_battery(1, held[1]), :add_capacitor(2, held[2])])
}

// Rates the first two loads of each channel.
fn Rig.rate_loads(edit self, ratings: [ModelRating; 6]) {
  for at, rating in ratings { @run([:rate(at / 2, at % 2 + 1, rating)]) }
}

test "the instrument agrees with a plain model" (wiring: Wiring?, actions: List<Action>) {
  set_time_limit(120s)
  var rig = Rig()
  rig.wire(wiring)
  rig.run(actions)
  rig.drain_errors()
}

data Step { action: Action, quarters: Quarters, is_real: Bool }
type Steps = List<Step> where it.size <= 12

test "the instrument agrees with the model as time passes" (
  wiring: Wiring?,
  held: [Volts; 3],
  steps: Steps,
) {
  set_time_limit(120s)
  var rig = Rig()
  rig.add_charged_loads(held)
  rig.wire(wiring)
  for step in steps {
    rig.run([step.action])
    rig.pass(step.quarters, step.is_real)
  }

  rig.drain_errors()
}

data Climb { seconds: Seconds, max_volts: Volts, max_amps: HalfAmps }

test "channels that ramp past their protection trip when the model does, and in its order" (
  wiring: Wiring?,
  climbs: [Climb; 3],
  is_real: Bool,
) {
  set_time_limit(120s)
  var rig = Rig()
  for id in 0..3 { rig.run([:set_volts(id, 0)]) }
  rig.wire(wiring)
  for id, climb in climbs {
    rig.run([
      :protect_volts(id, climb.max_volts),
      :protect_amps(id, climb.max_amps),
      :switch_on(id),
    ])
    rig.run([:ramp_volts(id, 6, climb.seconds)])
  }

  rig.pass(12, is_real)
  rig.drain_errors()
}

test "rated loads burn when the model's do, and in its order" (
  wiring: Wiring?,
  held: [Volts; 3],
  ratings: [ModelRating; 6],
  ramps: [(Volts, Seconds); 3],
  steps: Steps,
) {
  set_time_limit(120s)
  var rig = Rig()
  rig.add_charged_loads(held)
  for id in 0..3 { rig.run([:set_volts(id, held[id])]) }
  rig.wire(wiring)
  for id, (volts, seconds) in ramps {
    rig.run([:protect_volts(id, 6), :switch_on(id), :ramp_volts(id, volts, seconds)])
  }

  rig.rate_loads(ratings)
  for step in steps {
    rig.pass(step.quarters, step.is_real)
    rig.run([step.action])
  }

  rig.pass(8, false)
  rig.drain_errors()
}

data Mistake { volts: Volts, limit: HalfAmps, max_volts: Volts, max_amps: HalfAmps }

test "outputs that trip at one instant do the same harm as the model's, and in its order" (
  wiring: Wiring?,
  held: [Volts; 3],
  ratings: [ModelRating; 6],
  mistakes: [Mistake; 3],
) {
  set_time_limit(120s)
  var rig = Rig()
  rig.run([:clear_loads(0), :clear_loads(1), :clear_loads(2)])
  if wiring is some(group) { rig.run([:join(group.is_series, group.left_out)]) }
  for id, each in mistakes {
    rig.run([:set_volts(id, each.volts), :set_limit(id, each.limit)])
    rig.run([:protect_volts(id, each.max_volts), :protect_amps(id, each.max_amps)])
  }

  rig.run([:switch_on(0), :switch_on(1), :switch_on(2), :save(0), :reset])
  rig.add_charged_loads(held)
  rig.run([:add_resistor(0), :add_resistor(1), :add_resistor(2)])
  rig.rate_loads(ratings)
  rig.run([:recall(0)])
  rig.drain_errors()
}

data Condition { wiring: Wiring?, switched_on: Id?, step: Step }

fn Rig.enter(edit self, condition: Condition) {
  @run([:switch_off(0), :switch_off(1), :switch_off(2), :separate])
  @wire(condition.wiring)
  if condition.switched_on is some(id) { @run([:switch_on(id)]) }
  @run([condition.step.action])
  @pass(condition.step.quarters, condition.step.is_real)
}

test "recalls between two conditions are carried out or refused as the model's are" (
  conditions: [Condition; 2],
  rating: ModelRating,
  steps: Steps,
) {
  set_time_limit(120s)
  var rig = Rig()
  rig.run([:add_capacitor(0, 2), :ramp_volts(1, 6, 3), :ramp_limit(2, 3, 3)])
  for slot, condition in conditions {
    rig.enter(condition)
    rig.run([:save(slot)])
  }

  rig.run([:rate(1, 1, rating)])
  for at, step in steps {
    rig.run([step.action, :recall(at % 2)])
    rig.pass(step.quarters, step.is_real)
  }

  rig.drain_errors()
}

test "a burn that finds the queue full is marked as lost, and still counted" {
  var rig = Rig()
  rig.run(List.filled(256, Action.misspell))
  rig.run([:switch_on(0), :rate(0, 1, ModelRating { ..unrated, units: [1, none, none] })])
  expect rig.ask("LOAD:BURN?") == "1"
  rig.drain_errors()
}

test "a trip that finds the queue full is marked as lost, and still turns the output off" {
  var rig = Rig()
  rig.run(List.filled(255, Action.misspell))
  rig.wire(Wiring { is_series: false, left_out: none })
  rig.run([:protect_volts(1, 3), :clear(1), :switch_on(0), :read_error, :read_error, :misspell])
  rig.drain_errors()
}
