// The instrument as a script sees it: it runs lines of commands, and words the replies.
import ./channel { ChannelId, Quantity, channel_count, channel_name }
import ./command { Change, Command, Query }
import ./errors { Code, Entry, ErrorQueue, queued }
import ./load { Load }
import ./rating { Rating }
import ./regulator { Point }
import ./rules
import ./setting { Span }
import ./stress { Gauge }
import ./supply { Event, Supply, counts_new_burns, lists_new_burns, lists_new_trips }
import ./switchboard { Group }

pub type Instrument {
  supply: Supply = Supply(),
  errors: ErrorQueue = ErrorQueue(),
  is_paused: Bool = false,
  last_seen: MonotonicTime,  // the real time that the supply has been run up to
}
  // After each command and each passage of time, no live channel is over a protection level.
  claim @supply.is_protected()

  // And every load has been judged on what it's under, and none is left that's due to burn.
  claim @supply.is_judged()

pub fn Instrument.new(now: MonotonicTime) -> Instrument { Instrument { last_seen: now } }

// Runs the commands between the semicolons, and returns the replies to those that are queries.
// It stops at the first error, so that "set the limit; switch on" never does only the second.
pub fn Instrument.run_line(edit self, line: Str, now: MonotonicTime) -> Text? {
  // Earlier trips are queued first, and nothing runs after a refusal. It leaves the queue to
  // those two functions.
  claim before Instrument.run_text {
    Instrument.catch_up called and Instrument.run_text never failed
  }

  claim never uses ErrorQueue.push except [Instrument.run_text, Instrument.catch_up]
  claim never uses ErrorQueue.pop except [Instrument.run]
  claim never uses ErrorQueue.clear except [Instrument.run]

  @catch_up(now)
  var replies = List<Text>()
  for part in line.split(';') {
    text = part.trim()
    if text.is_empty() { continue }
    reply = @run_text(text) catch _ { break }
    if reply is some(answer) { replies.push(answer) }
  }

  if replies.is_empty() { none } else { replies.join(";") }
}

// Runs one command. If it's refused, that's queued before it fails.
fn Instrument.run_text(edit self, text: Str) -> Text? {
  // A refusal enters the queue once, and changes nothing else.
  claim if fails code {
    @errors.entries == queued((old self).errors.entries, [Entry { code, detail: printable(text) }])
      and identical(self, Instrument { ..old self, errors: @errors })
  }

  claim if succeeds {
    last command.parse returned request and keeps_errors(old self, self, request, result)
  }

  @run(command.parse(text)) catch code {
    @errors.push(Entry { code, detail: printable(text) })
    fail code
  }
}

// Queues an error about a connection, behind any trips and burns that came before it.
pub fn Instrument.report(edit self, code: Code, now: MonotonicTime) {
  @catch_up(now)
  @errors.push(Entry { code })
}

// Simulates at most this much of the real time that has passed, and returns whether that was all.
pub fn Instrument.catch_up_by(edit self, piece: Span, now: MonotonicTime) -> Bool {
  @catch_up(min(now, @last_seen + piece))
  @last_seen == now
}

// Nothing runs between lines. The time that has passed is simulated when the next one arrives, and
// before anything else, so that an earlier trip is ahead of that line's error in the queue.
fn Instrument.catch_up(edit self, now: MonotonicTime) {
  spec was = (old self).supply
  spec span = now - (old self).last_seen
  claim if (old self).is_paused { identical(@supply, was) and @errors == (old self).errors }
  claim if not (old self).is_paused {
    has_queued_events(was, (old self).errors, @supply, @errors, :advance(0s))
  }

  // Each stretch of real time is run once, or never if it was spent paused.
  claim @last_seen == now and @is_paused == (old self).is_paused
  claim if not @is_paused { @supply.time == was.time + span }

  // Real time keeps the same rules as a command to advance.
  claim rules.keeps_switchboard(was, @supply.board, :advance(0s))
  claim identical(@supply.setups, was.setups)
  claim if not (old self).is_paused {
    every id in 0..channel_count { @supply.channels[id].follows(was.channels[id], span) }
  }

  if not @is_paused { advance(edit @supply, edit @errors, now - @last_seen) }
  @last_seen = now
}

fn advance(edit supply: Supply, edit errors: ErrorQueue, span: Span) {
  claim supply.is_protected() and supply.is_judged()
  claim every id in 0..channel_count {
    supply.channels[id].controls_follow((old supply).channels[id], span)
  }

  // Each trip and each burn enters the queue once, in the order of time, and nothing else does.
  claim last Supply.advance returned events
    and lists_new_trips(events, (old supply).board, supply.board)
    and lists_new_burns(events, old supply, supply)
    and errors.entries
      == queued((old errors).entries, events.map(event => event_entry(event, (old supply).time)))

  start = supply.time
  events = supply.advance(span)
  for at, event in events {
    invariant errors.entries
      == queued((old errors).entries, events[..at].map(each => event_entry(each, start)))

    errors.push(event_entry(event, start))
  }
}

// Only two commands take errors out of the queue, only trips and burns go in, and other queries
// change nothing.
spec fn keeps_errors(was: Instrument, now: Instrument, request: Command, reply: Text?) -> Bool {
  match request {
    :next_error => if was.errors.entries.first() is some(oldest) {
      reply == oldest.text() and now.errors.entries == was.errors.entries[1..]
    } else {
      reply == `0,"No error"` and now.errors.entries.is_empty()
    }
    :clear_errors => now.errors.entries.is_empty()
    :change(change) => has_queued_events(was.supply, was.errors, now.supply, now.errors, change)
    :query(_) => identical(now, was)
    :save(_) | :pause(_) => now.errors == was.errors
  }
}

// The queue has gained one entry for each channel that has tripped and each load that has burned,
// in the order that the supply gave them, and no others.
spec fn has_queued_events(
  was: Supply,
  held: ErrorQueue,
  now: Supply,
  errors: ErrorQueue,
  change: Change,
) -> Bool {
  last Supply.advance returned events
    and errors.entries == queued(held.entries, events.map(event => event_entry(event, was.time)))
    and every id in 0..channel_count {
      is_new = was.board.trips[id] is none and now.board.trips[id] is not none
      events.count(event => event.is_trip_of(id)) == if is_new { 1 } else { 0 }
    }
    and every id in 0..channel_count {
      loads = rules.commanded_loads(was.channels[id].loads, change, id)
      counts_new_burns(events, id, loads, now.channels[id].loads)
    }
}

fn event_entry(event: Event, start: Duration) -> Entry {
  claim result.code == match event.kind {
    :trip(:voltage) => Code.overvoltage
    :trip(:current) => Code.overcurrent
    :burn(_, _) => Code.load_burned
  }

  (name, time) = (channel_name(event.id), seconds_text(start + event.delay))
  match event.kind {
    :trip(cause) => Entry { code: cause.trip_code, detail: "{name} at {time} s" }
    :burn(index, cause) => Entry {
      code: :load_burned,
      detail: "{name} load {index + 1} {cause.label} at {time} s",
    }
  }
}

fn Instrument.run(edit self, request: Command) -> Text? {
  spec was = (old self).supply

  // A command that's refused changes nothing.
  claim fails == rules.is_refused(was, request)
  claim if fails { identical(self, old self) }

  claim if succeeds { keeps_errors(old self, self, request, result) }
  claim if succeeds { rules.keeps_supply(was, @supply, request) }

  claim @is_paused == if request is :pause(is_paused) { is_paused } else { (old self).is_paused }
  claim if succeeds and request is :query(query) { shows_measurement(self, query, result) }

  match request {
    :change(change) => change_supply(edit @supply, edit @errors, change)
    :query(query) => return @answer(query)
    :save(slot) => @supply.save(slot)
    :pause(is_paused) => @is_paused = is_paused
    :next_error => return @errors.pop()?.text() else `0,"No error"`
    :clear_errors => @errors.clear()
  }

  none
}

// Carries out a change, and queues the trips and burns that follow.
fn change_supply(edit supply: Supply, edit errors: ErrorQueue, change: Change) {
  spec was = old supply
  claim fails == rules.refuses_change(was, change)
  claim if fails { identical(supply, was) and identical(errors, old errors) }
  claim if succeeds { supply.is_protected() and supply.is_judged() }
  claim if succeeds { rules.is_changed(was, supply, change) }
  claim if succeeds { has_queued_events(was, old errors, supply, errors, change) }

  // Nothing is judged on a setup that's only partly recalled.
  claim before advance(judged, _, _) {
    if change is :recall(slot) { judged.matches_slot(slot) }
  }

  carry_out(edit supply, change)
  spec commanded = supply

  // Any change can trip an output or burn a load, even if the next one would undo it.
  advance(edit supply, edit errors, if change is :advance(span) { span } else { 0s })
  proof rules.outlasts_judging(was, commanded, supply, change)
}

fn carry_out(edit supply: Supply, change: Change) {
  spec was = old supply
  claim fails == rules.refuses_change(was, change)
  claim if fails { identical(supply, was) }
  claim supply.time == was.time and identical(supply.setups, was.setups)
  claim if succeeds { rules.keeps_switchboard(was, supply.board, change) }
  claim if succeeds { rules.joins_at_lowest(was, supply, change) }
  claim every id in 0..channel_count {
    if was.board.trips[id] is none { supply.board.trips[id] is none }
  }

  claim if succeeds {
    every id in 0..channel_count {
      identical(
        supply.channels[id].loads,
        rules.commanded_loads(was.channels[id].loads, change, id),
      )
    }
  }

  claim if succeeds {
    every id in 0..channel_count {
      every quantity: Quantity { rules.sets_control(was, supply, change, id, quantity) }
    }
  }

  match change {
    :reset => supply.reset()
    :recall(slot) => {
      supply.recall(slot)

      // This spares the prover its longer search.
      prove every id in 0..channel_count {
        every quantity: Quantity { rules.sets_control(was, supply, change, id, quantity) }
      }
    }
    :ramp(id, quantity, target, duration) => supply.ramp(id, quantity, target, duration)
    :set_protection(id, quantity, level) => supply.set_protection(id, quantity, level)
    :clear_trips(id) => supply.clear_trips(id)
    :switch(id, is_on) => supply.switch(id, is_on)
    :join(group) => supply.join(group)
    :separate => supply.separate()
    :add_load(id, load) => supply.add_load(id, load)
    :remove_load(id, index) => supply.remove_load(id, index)
    :clear_loads(id) => supply.clear_loads(id)
    :rate_load(id, index, rating) => supply.rate_load(id, index, rating)
    :clear_peaks(id) => supply.clear_peaks(id)
    :advance(_) => {}  // Its time passes as the supply is judged.
  }

  // Taking one change at a time spares the prover its longer search.
  prove not rules.refuses_change(was, change) by { cases change }
}

fn Instrument.answer(self, query: Query) -> Text {
  claim fails == rules.is_refused(@supply, :query(query))
  claim if succeeds { shows_measurement(self, query, result) }

  match query {
    :identify => "Stet,Bench Power Supply,0,1.0"
    :sync => "1"
    :count_errors => "{@errors.entries.size}"
    :get_ramp(id, quantity) =>
      seconds_text(@supply.channels[id].control(quantity).setting.time_left)
    :get(id, quantity) => number_text(@supply.channels[id].level(quantity))
    :get_protection(id, quantity) => number_text(@supply.channels[id].control(quantity).protection)
    :get_trip(id) => @supply.board.trips[id]?.trip_label else "NONE"
    :get_switch(id) => flag_text(@supply.board.is_on[id])
    :get_mode(id) => @mode_text(id, @supply.measure(id))
    :measure(id, :voltage) => number_text(@supply.measure(id).volts)
    :measure(id, :current) => number_text(@supply.measure(id).amps)
    :measure_all(id) => @point_text(id, @supply.measure(id))
    :measure_output(id) => @point_text(id, @supply.measure_output(id))
    :get_group => @supply.board.group.map(group_text) else "NONE"
    :list_loads(id) => {
      loads = @supply.channels[id].loads
      if loads.is_empty() { "NONE" } else { loads.map(each => load_text(each.load)).join(",") }
    }
    :get_rating(id, index) => rating_text(@supply.find_load(id, index).rating)
    :get_state(id, index) => {
      burn = @supply.find_load(id, index).burn else return "OK"
      "BURNED,{burn.cause.label},{seconds_text(burn.time)}"
    }
    :count_burned => "{@supply.count_burned()}"
    :get_peaks(id, index) => {
      peaks = @supply.find_load(id, index).peaks
      Gauge.all.map(gauge => number_text(peaks.on(gauge))).join(",")
    }
    :get_pause => flag_text(@is_paused)
    :get_time => seconds_text(@supply.time)
  }
}

// A measurement shows the asked channel's own reading, or its whole output's.
spec fn shows_measurement(now: Instrument, query: Query, reply: Text?) -> Bool {
  match query {
    :measure_all(id) => reply == now.point_text(id, now.supply.measure(id))
    :measure_output(id) => reply == now.point_text(id, now.supply.measure_output(id))
    :measure(id, :voltage) => reply == number_text(now.supply.measure(id).volts)
    :measure(id, :current) => reply == number_text(now.supply.measure(id).amps)
    :get_mode(id) => reply == now.mode_text(id, now.supply.measure(id))
    else => true
  }
}

fn Instrument.point_text(self, id: ChannelId, point: Point) -> Text {
  claim result
    == number_text(point.volts) + "," + number_text(point.amps) + "," + @mode_text(id, point)

  "{number_text(point.volts)},{number_text(point.amps)},{@mode_text(id, point)}"
}

fn Instrument.mode_text(self, id: ChannelId, point: Point) -> Text {
  claim result == match (@supply.board.is_on[id], point.mode) {
    (false, _) => "OFF"
    (true, :constant_voltage) => "CV"
    (true, :constant_current) => "CC"
  }

  if @supply.board.is_on[id] { point.mode.label } else { "OFF" }
}

fn group_text(group: Group) -> Text {
  "{group.coupling.label},{group.members().map(channel_name).join(",")}"
}

fn load_text(load: Load) -> Text {
  match load {
    :resistor(ohms) => "\"RES {ohms}\""
    :diode(knee, ohms) => "\"DIOD {knee},{ohms}\""
    :capacitor(farads, ohms, volts) => "\"CAP {farads},{ohms},{number_text(volts)}\""
    :battery(cell, percent) => {
      range = "{cell.empty_volts},{cell.full_volts}"
      "\"BATT {range},{cell.amp_hours},{cell.ohms},{number_text(percent)}\""
    }
  }
}

fn rating_text(rating: Rating) -> Text {
  limits =
    [rating.volts, rating.amps, rating.watts].map(limit => limit.map(number_text) else "NONE")
  "{limits.join(",")},{seconds_text(rating.delay)},{rating.failure.label}"
}

// Volts and amps are shown to four places, and never as a negative zero.
fn number_text(number: F64) -> Text {
  text = number.to_fixed(4)
  if text == "-0.0000" { "0.0000" } else { text }
}

fn seconds_text(time: Duration) -> Text { time.float_seconds().to_fixed(6) }

fn flag_text(flag: Bool) -> Text {
  if flag { "1" } else { "0" }
}

const max_detail_size = 80

// Returns the start of a client's text, in a form that's safe to send to another's terminal.
fn printable(text: Str) -> Text {
  text.bytes.first_items(max_detail_size)
    .map(c => if c is ' '..='~' { c } else { '?' })
    .utf8_lossy()
}
