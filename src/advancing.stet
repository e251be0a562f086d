// Runs the supply's outputs through time, trips them, and burns their loads.
part of supply

// The delay is from the start of the span. The clock can't order events, since it stops at its end.
// An instant plays out in rounds, each of which has its trips and then its burns.
pub data Event { delay: Duration, round: Int, id: ChannelId, kind: EventKind }

pub type EventKind = trip(cause: Quantity) | burn(index: Int, cause: Gauge)

// Lets time pass, and returns the trips and burns in the order that they happened. Even if the span
// is 0, it trips any channel that's over a protection level now, and judges the loads.
pub fn Supply.advance(edit self, span: Span) -> List<Event> {
  // Every ramp moves on by the whole span, even past a trip.
  claim every id in 0..channel_count { @channels[id].follows((old self).channels[id], span) }
  claim every id in 0..channel_count {
    if span == 0s { @channels[id].has_same_controls((old self).channels[id]) }
  }

  claim @time == (old self).time + span and @board.group == (old self).board.group

  claim never uses Switchboard.trip except [Supply.trip_faults]
  claim never uses Component.judge except [Supply.judge_loads]
  claim never uses Supply.judge_loads except [Supply.trip_output, Supply.judge_output]
  claim @is_protected() and @is_judged()
  claim lists_new_trips(result, (old self).board, @board)
  claim lists_new_burns(result, old self, self)
  claim every event in result { 0s <= event.delay <= span }
  claim every at in 1..result.size { result[at - 1].delay <= result[at].delay }

  var events = List<Event>()
  for id in 0..channel_count {
    invariant lists_new_trips(events, (old self).board, @board)
      and @board.group == (old self).board.group
    invariant lists_new_burns(events, old self, self)
    invariant every event in events { 0s <= event.delay <= span }
    invariant every other in 0..channel_count {
      if @board.partners(other)[0] < id {
        @is_settled(other) and @channels[other].follows((old self).channels[other], span)
      } else {
        identical(@channels[other], (old self).channels[other])
      }
    }

    invariant @time == (old self).time

    // Outputs don't affect each other, so each is run by itself, when its first channel comes up.
    spec before = self
    if @board.partners(id)[0] == id { events.append(@advance_output(id, span)) }
    prove every other in 0..channel_count {
      if @board.partners(other)[0] < id { @is_settled(other) }
    } by {
      stays_settled(before, self, other)
    }
  }

  spec before = self
  @time += span
  prove every id in 0..channel_count { @is_settled(id) } by { stays_settled(before, self, id) }

  // The sort is stable, so a channel's burns stay in the order of their places.
  events.sorted_by(event => (event.delay, event.round, event.kind is :burn(_, _), event.id))
}

pub spec fn Event.is_trip_of(self, id: ChannelId) -> Bool { @id == id and @kind is :trip(_) }

// The list has each channel that has tripped between the two boards, once, and no others. Those
// channels were live, and they and their partners are all that have been switched.
pub spec fn lists_new_trips(events: [Event], was: Switchboard, now: Switchboard) -> Bool {
  (every event in events {
    if event.kind is :trip(cause) { was.is_on[event.id] and now.trips[event.id] == cause }
  })
    and every id in 0..channel_count {
      events.count(event => event.is_trip_of(id))
          == (if now.trips[id] == was.trips[id] { 0 } else { 1 })
        and now.is_on[id]
          == (was.is_on[id] and every other in 0..channel_count {
            if are_partners(was.group, id, other) { now.trips[other] is none }
          })
    }
}

pub spec fn Event.is_burn_of(self, id: ChannelId, at: Int) -> Bool {
  @id == id and @kind is :burn(index, _) and index == at
}

// The list has each load that has burned between the two supplies, once, and no others. It gives
// the cause and the time that the load itself does.
pub spec fn lists_new_burns(events: [Event], was: Supply, now: Supply) -> Bool {
  opaque

  (every event in events {
    if event.kind is :burn(index, cause) {
      0 <= index < now.channels[event.id].loads.size
        and now.channels[event.id].loads[index].burn == Burn { cause, time: was.time + event.delay }
    }
  })
    and every id in 0..channel_count {
      counts_new_burns(events, id, was.channels[id].loads, now.channels[id].loads)
    }
}

pub spec fn counts_new_burns(
  events: [Event],
  id: ChannelId,
  was: [Component],
  now: [Component],
) -> Bool {
  now.size == was.size and every at in 0..now.size {
    events.count(event => event.is_burn_of(id, at))
      == if was[at].burn is none and now[at].burn is not none { 1 } else { 0 }
  }
}

fn Supply.advance_output(edit self, id: ChannelId, span: Span) -> List<Event> {
  claim only_output_ran(old self, self, id, span)
  claim @time == (old self).time and @board.group == (old self).board.group
  claim lists_new_trips(result, (old self).board, @board)
  claim lists_new_burns(result, old self, self)
  claim every event in result {
    0s <= event.delay <= span and are_partners(@board.group, id, event.id)
  }

  claim every other in 0..channel_count {
    if are_partners(@board.group, id, other) {
      @is_settled(other)
    } else {
      @board.is_on[other] == (old self).board.is_on[other]
    }
  }

  var events = List<Event>(), delay = 0s, round = 0
  loop {
    invariant 0s <= delay <= span and only_output_ran(old self, self, id, delay)
    invariant lists_new_trips(events, (old self).board, @board)
    invariant lists_new_burns(events, old self, self)
    invariant every event in events {
      0s <= event.delay <= span and are_partners(@board.group, id, event.id)
    }

    invariant every other in 0..channel_count {
      if not are_partners(@board.group, id, other) {
        @board.is_on[other] == (old self).board.is_on[other]
      }
    }

    spec unjudged = self
    found = if @is_due_to_trip(id) {
      @trip_output(id, delay, round)
    } else {
      @judge_output(id, delay, round)
    }

    proof runs_on(old self, unjudged, self, id, delay, 0s, events, found)
    if not found.is_empty() {
      // After a trip that burns nothing, the same round goes on with the output off.
      if found.any(event => event.kind is :burn(_, _)) { round += 1 }
      events.append(found)
    } else if delay < span {
      spec judged = self
      elapsed = @run_output(id, span - delay)
      proof runs_on(old self, judged, self, id, delay, elapsed, events, [])
      delay += elapsed
      round = 0
    } else {
      return events
    }
  }
}

fn Supply.is_due_to_trip(self, id: ChannelId) -> Bool {
  claim if result { @board.is_on[id] and not @has_no_fault(id) } else { @has_no_fault(id) }

  for other in 0..channel_count {
    if are_partners(@board.group, id, other) and @fault(other) is not none { return true }
  }

  false
}

// Trips the output, and judges its loads as far as its protection let them go. Returns the trips,
// and then any burns.
fn Supply.trip_output(edit self, id: ChannelId, delay: Duration, round: Int) -> List<Event> {
  proved require @board.is_on[id] and not @has_no_fault(id)

  claim not result.is_empty() and lists_instant(result, old self, self, id, delay)
  claim is_judged_at(old self, self, id, (old self).output(id).volts_at_trip(), delay)

  volts = @output(id).volts_at_trip()
  trips = @trip_faults(id, delay, round)
  spec tripped = self
  burns = @judge_loads(id, volts, delay, round)
  proof runs_on(old self, tripped, self, id, 0s, 0s, trips, burns)
  trips + burns
}

// Judges the output's loads at its present voltage, and returns any burns.
fn Supply.judge_output(edit self, id: ChannelId, delay: Duration, round: Int) -> List<Event> {
  proved require @has_no_fault(id)

  claim lists_instant(result, old self, self, id, delay)
  claim is_judged_at(old self, self, id, (old self).measure_output(id).volts, delay)
  claim every other in 0..channel_count {
    if result.is_empty() and are_partners(@board.group, id, other) { @is_settled(other) }
  }

  burns = @judge_loads(id, @measure_output(id).volts, delay, round)

  // With no burns in the list, the circuit is as it was.
  prove every other in 0..channel_count {
    every at in 0..@channels[other].loads.size {
      if burns.is_empty() {
        @channels[other].loads[at].burn == (old self).channels[other].loads[at].burn
      }
    }
  }

  prove every other in 0..channel_count {
    if burns.is_empty() and are_partners(@board.group, id, other) { @is_settled(other) }
  } by {
    settles(old self, self, id, other, @time + delay)
  }

  burns
}

// No time has passed, and the list has all that happened, which was all on this output.
spec fn lists_instant(
  events: [Event],
  was: Supply,
  now: Supply,
  id: ChannelId,
  delay: Duration,
) -> Bool {
  now.time == was.time
    and now.board.group == was.board.group
    and only_output_ran(was, now, id, 0s)
    and lists_new_trips(events, was.board, now.board)
    and lists_new_burns(events, was, now)
    and every event in events {
      event.delay == delay and are_partners(was.board.group, id, event.id)
    }
}

// Each of the output's loads has burned if it's over its rating at this voltage and its time is up,
// and for no other reason.
spec fn is_judged_at(was: Supply, now: Supply, id: ChannelId, volts: F64, delay: Duration) -> Bool {
  every other in 0..channel_count {
    if are_partners(was.board.group, id, other) {
      now.channels[other].is_judgment_of(was.channels[other], volts, was.time + delay)
    }
  }
}

// Judges all of the output's loads at one voltage, so that those that are due burn together.
fn Supply.judge_loads(
  edit self,
  id: ChannelId,
  volts: F64,
  delay: Duration,
  round: Int,
) -> List<Event> {
  // Trips come first.
  proved require @has_no_fault(id) or not @board.is_on[id]

  claim identical(@board, (old self).board) and @time == (old self).time
  claim only_output_ran(old self, self, id, 0s) and lists_new_burns(result, old self, self)
  claim every event in result {
    event.kind is :burn(_, _) and event.delay == delay and are_partners(@board.group, id, event.id)
  }

  claim is_judged_at(old self, self, id, volts, delay)

  var burns = List<Event>()
  for other in 0..channel_count {
    invariant lists_new_burns(burns, old self, self)
    invariant every event in burns {
      event.kind is :burn(_, _)
        and event.delay == delay
        and event.id < other
        and are_partners(@board.group, id, event.id)
    }

    invariant every each in 0..channel_count {
      if each < other and are_partners(@board.group, id, each) {
        @channels[each].is_judgment_of((old self).channels[each], volts, @time + delay)
      } else {
        identical(@channels[each], (old self).channels[each])
      }
    }

    if are_partners(@board.group, id, other) {
      burns.append(judge_channel(edit @channels[other], other, volts, @time, delay, round))
    }
  }

  burns
}

fn judge_channel(
  edit channel: Channel,
  id: ChannelId,
  volts: F64,
  start: Duration,
  delay: Duration,
  round: Int,
) -> List<Event> {
  claim channel.is_judgment_of(old channel, volts, start + delay)
  claim counts_new_burns(result, id, (old channel).loads, channel.loads)
  claim every event in result {
    event.id == id
      and event.delay == delay
      and event.kind is :burn(index, cause)
      and 0 <= index < channel.loads.size
      and channel.loads[index].burn == Burn { cause, time: start + delay }
  }

  var burns = List<Event>()
  for index, edit wired in channel.loads {
    cause = wired.judge(volts, start + delay) else continue
    burns.push(Event { delay, round, id, kind: :burn(index, cause) })
  }

  burns
}

// Trips each channel of the output that's over a protection level now.
fn Supply.trip_faults(edit self, id: ChannelId, delay: Duration, round: Int) -> List<Event> {
  claim identical(@channels, (old self).channels) and @time == (old self).time
  claim @board.group == (old self).board.group
  claim lists_new_trips(result, (old self).board, @board)
  claim every trip in result {
    trip.kind is :trip(_) and trip.delay == delay and are_partners(@board.group, id, trip.id)
  }

  // A channel trips if its own measurement is over a level, and for no other reason.
  claim every other in 0..channel_count {
    @board.trips[other]
      == if are_partners(@board.group, id, other) {
        (old self).fault(other) else (old self).board.trips[other]
      } else {
        (old self).board.trips[other]
      }
  }

  claim if result.is_empty() {
    identical(self, old self) and @has_no_fault(id)
  } else {
    not @board.is_on[id]
  }

  var trips = List<Event>()
  for other in 0..channel_count {
    if are_partners(@board.group, id, other) and @fault(other) is some(cause) {
      trips.push(Event { delay, round, id: other, kind: :trip(cause) })
    }
  }

  for trip in trips {
    if trip.kind is :trip(cause) { @board.trip(trip.id, cause) }
  }

  trips
}

// Runs the channel's output until the span is over or it has to be judged, and returns how long
// that took.
fn Supply.run_output(edit self, id: ChannelId, span: Span) -> Duration {
  claim 0s <= result <= span and identical(@board, (old self).board) and @time == (old self).time
  claim only_output_ran(old self, self, id, result) and lists_new_burns([], old self, self)
  claim every other in 0..channel_count {
    if are_partners(@board.group, id, other) {
      @channels[other].has_endured((old self).channels[other], result)
    }
  }

  var whole = @output(id)
  elapsed = transient.run_until_event(edit whole, span)
  members = @board.partners(id)
  for at, member in members {
    invariant identical(@board, (old self).board) and @time == (old self).time
    invariant every done in 0..at { identical(@channels[members[done]], whole.channels[done]) }
    invariant every other in 0..channel_count {
      if not members[..at].has(other) { identical(@channels[other], (old self).channels[other]) }
    }

    @channels[member] = whole.channels[at]
  }

  prove only_output_ran(old self, self, id, elapsed)
  elapsed
}

spec fn Supply.has_no_fault(self, id: ChannelId) -> Bool {
  every other in 0..channel_count {
    if are_partners(@board.group, id, other) { @fault(other) returns _ and @fault(other) is none }
  }
}

spec fn only_output_ran(was: Supply, now: Supply, id: ChannelId, span: Duration) -> Bool {
  every other in 0..channel_count {
    if are_partners(was.board.group, id, other) {
      now.channels[other].follows(was.channels[other], span)
    } else {
      identical(now.channels[other], was.channels[other])
    }
  }
}

// Two runs in a row make one.
proof fn runs_on(
  a: Supply,
  b: Supply,
  c: Supply,
  id: ChannelId,
  first: Span,
  second: Span,
  earlier: [Event],
  later: [Event],
) {
  require a.board.group == b.board.group,
    a.time == b.time,
    (first + second).micros() == first.micros() + second.micros()
  require only_output_ran(a, b, id, first), only_output_ran(b, c, id, second)
  require lists_new_burns(earlier, a, b), lists_new_burns(later, b, c)

  claim only_output_ran(a, c, id, first + second)
  claim lists_new_burns(earlier + later, a, c)

  prove every other in 0..channel_count {
    every at in 0..c.channels[other].loads.size {
      if are_partners(a.board.group, id, other) {
        c.channels[other].loads[at].follows(a.channels[other].loads[at], first + second)
      }
    }
  } by {
    follows_on(
      a.channels[other].loads[at],
      b.channels[other].loads[at],
      c.channels[other].loads[at],
      first,
      second,
    )
  }
}
