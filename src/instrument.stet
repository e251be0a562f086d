// The instrument as a script sees it: it runs lines of commands.
part queuing, replying

import ./channel { ChannelId, Quantity, channel_count, channel_name }
import ./command { Change, Command, Query }
import ./errors { Code, Entry, ErrorQueue, queued }
import ./load { Load }
import ./rating { Rating }
import ./regulator { Point }
import ./rules
import ./setting { Span }
import ./stress { Gauge }
import ./supply { Event, Supply, counts_new_burns, lists_new_burns, lists_new_trips }
import ./switchboard { Group }

pub type Instrument {
  supply: Supply = Supply(),
  errors: ErrorQueue = ErrorQueue(),
  is_paused: Bool = false,
  last_seen: MonotonicTime,  // the real time that the supply has been run up to
}
  // After each command and each passage of time, no live channel is over a protection level.
  claim @supply.is_protected()

  // And every load has been judged on what it's under, and none is left that's due to burn.
  claim @supply.is_judged()

pub fn Instrument.new(now: MonotonicTime) -> Instrument { Instrument { last_seen: now } }

// Runs the commands between the semicolons, and returns the replies to those that are queries.
// It stops at the first error, so that "set the limit; switch on" never does only the second.
pub fn Instrument.run_line(edit self, line: Str, now: MonotonicTime) -> Text? {
  // Earlier trips are queued first, and nothing runs after a refusal. It leaves the queue to
  // those two functions.
  claim before Instrument.run_text {
    Instrument.catch_up called and Instrument.run_text never failed
  }

  claim never uses ErrorQueue.push except [Instrument.run_text, Instrument.catch_up]
  claim never uses ErrorQueue.pop except [Instrument.run]
  claim never uses ErrorQueue.clear except [Instrument.run]

  @catch_up(now)
  var replies = List<Text>()
  for part in line.split(';') {
    text = part.trim()
    if text.is_empty() { continue }
    reply = @run_text(text) catch _ { break }
    if reply is some(answer) { replies.push(answer) }
  }

  if replies.is_empty() { none } else { replies.join(";") }
}

// Runs one command. If it's refused, that's queued before it fails.
fn Instrument.run_text(edit self, text: Str) -> Text? {
  // A refusal enters the queue once, and changes nothing else.
  claim if fails code {
    @errors.entries == queued((old self).errors.entries, [Entry { code, detail: printable(text) }])
      and identical(self, Instrument { ..old self, errors: @errors })
  }

  claim if succeeds {
    last command.parse returned request and keeps_errors(old self, self, request, result)
  }

  @run(command.parse(text)) catch code {
    @errors.push(Entry { code, detail: printable(text) })
    fail code
  }
}

// Queues an error about a connection, behind any trips and burns that came before it.
pub fn Instrument.report(edit self, code: Code, now: MonotonicTime) {
  @catch_up(now)
  @errors.push(Entry { code })
}

// Simulates at most this much of the real time that has passed, and returns whether that was all.
pub fn Instrument.catch_up_by(edit self, piece: Span, now: MonotonicTime) -> Bool {
  @catch_up(min(now, @last_seen + piece))
  @last_seen == now
}

// Nothing runs between lines. The time that has passed is simulated when the next one arrives, and
// before anything else, so that an earlier trip is ahead of that line's error in the queue.
fn Instrument.catch_up(edit self, now: MonotonicTime) {
  spec was = (old self).supply
  spec span = now - (old self).last_seen
  claim if (old self).is_paused { identical(@supply, was) and @errors == (old self).errors }
  claim if not (old self).is_paused { has_queued_events(was, (old self).errors, @supply, @errors) }

  // Each stretch of real time is run once, or never if it was spent paused.
  claim @last_seen == now and @is_paused == (old self).is_paused
  claim if not @is_paused { @supply.time == was.time + span }

  // Apart from those trips and burns, it only moves the ramps and the loads on.
  claim @supply.board.group == was.board.group and identical(@supply.setups, was.setups)
  claim if not (old self).is_paused {
    every id in 0..channel_count { @supply.channels[id].follows(was.channels[id], span) }
  }

  if not @is_paused { advance(edit @supply, edit @errors, now - @last_seen) }
  @last_seen = now
}

fn Instrument.run(edit self, request: Command) -> Text? {
  spec was = (old self).supply

  // A command that's refused changes nothing.
  claim fails == rules.is_refused(was, request)
  claim if fails { identical(self, old self) }

  claim if succeeds { keeps_errors(old self, self, request, result) }
  claim if succeeds { rules.keeps_supply(was, @supply, request) }

  claim @is_paused == if request is :pause(is_paused) { is_paused } else { (old self).is_paused }
  claim if succeeds and request is :query(query) { shows_measurement(self, query, result) }

  match request {
    :change(change) => change_supply(edit @supply, edit @errors, change)
    :query(query) => return @answer(query)
    :save(slot) => @supply.save(slot)
    :pause(is_paused) => @is_paused = is_paused
    :next_error => return @errors.pop()?.text() else `0,"No error"`
    :clear_errors => @errors.clear()
  }

  none
}

// Carries out a change, and queues the trips and burns that follow.
fn change_supply(edit supply: Supply, edit errors: ErrorQueue, change: Change) {
  spec was = old supply
  claim fails == rules.refuses_change(was, change)
  claim if fails { identical(supply, was) and identical(errors, old errors) }
  claim if succeeds { supply.is_protected() and supply.is_judged() }
  claim if succeeds { rules.is_changed(was, supply, change) }
  claim if succeeds {
    has_queued_events_of(was, old errors, supply, errors, change)
  }

  // Nothing is judged on a setup that's only partly recalled.
  claim before advance(judged, _, _) {
    if change is :recall(slot) { judged.matches_slot(slot) }
  }

  carry_out(edit supply, change)
  spec commanded = supply

  // Any change can trip an output or burn a load, even if the next one would undo it.
  advance(edit supply, edit errors, if change is :advance(span) { span } else { 0s })
  proof rules.outlasts_judging(was, commanded, supply, change)
}

fn carry_out(edit supply: Supply, change: Change) {
  spec was = old supply
  claim fails == rules.refuses_change(was, change)
  claim if fails { identical(supply, was) }
  claim supply.time == was.time and identical(supply.setups, was.setups)
  claim if succeeds { rules.keeps_switchboard(was, supply.board, change) }
  claim if succeeds { rules.joins_at_lowest(was, supply, change) }
  claim every id in 0..channel_count {
    if was.board.trips[id] is none { supply.board.trips[id] is none }
  }

  claim if succeeds {
    every id in 0..channel_count {
      identical(
        supply.channels[id].components,
        rules.commanded_components(was.channels[id].components, change, id),
      )
    }
  }

  claim if succeeds {
    every id in 0..channel_count {
      every quantity: Quantity { rules.sets_control(was, supply, change, id, quantity) }
    }
  }

  match change {
    :reset => supply.reset()
    :recall(slot) => {
      supply.recall(slot)

      // This spares the prover its longer search.
      prove every id in 0..channel_count {
        every quantity: Quantity { rules.sets_control(was, supply, change, id, quantity) }
      }
    }
    :ramp(id, quantity, target, duration) => supply.ramp(id, quantity, target, duration)
    :set_protection(id, quantity, level) => supply.set_protection(id, quantity, level)
    :clear_trips(id) => supply.clear_trips(id)
    :switch(id, is_on) => supply.switch(id, is_on)
    :join(group) => supply.join(group)
    :separate => supply.separate()
    :add_load(id, load) => supply.add_load(id, load)
    :remove_load(id, index) => supply.remove_load(id, index)
    :clear_loads(id) => supply.clear_loads(id)
    :rate_load(id, index, rating) => supply.rate_load(id, index, rating)
    :clear_peaks(id) => supply.clear_peaks(id)
    :advance(_) => {}  // Its time passes as the supply is judged.
  }

  // Taking one change at a time spares the prover its longer search.
  prove not rules.refuses_change(was, change) by { cases change }
}
