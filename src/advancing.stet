// Runs the supply's outputs through time, trips them, and burns their loads.
part of supply

// The delay is from the start of the span. The clock can't order events, since it stops at its end.
// An instant plays out in rounds, each of which has its trips and then its burns.
pub data Event { delay: Duration, round: Int, id: ChannelId, kind: EventKind }

pub type EventKind = trip(cause: Quantity) | burn(index: Int, cause: Gauge)

// Lets time pass, and returns the trips and burns in the order that they happened. Even if the span
// is 0, it trips any channel that's over a protection level now, and judges the loads.
pub fn Supply.advance(edit self, span: Span) -> List<Event> {
  // Every ramp moves on by the whole span, even past a trip.
  claim every id in 0..channel_count { @channels[id].follows((old self).channels[id], span) }
  claim if span == 0s { identical(@channels, (old self).channels) }
  claim @time == (old self).time + span and @board.group == (old self).board.group

  claim never uses Switchboard.trip except [Supply.trip_faults]
  claim @is_protected()
  claim lists_new_trips(result, (old self).board, @board)
  claim every event in result { 0s <= event.delay <= span }
  claim every at in 1..result.size { result[at - 1].delay <= result[at].delay }

  var events = List<Event>()
  for id in 0..channel_count {
    invariant lists_new_trips(events, (old self).board, @board)
      and @board.group == (old self).board.group
    invariant every event in events { 0s <= event.delay <= span }
    invariant every other in 0..channel_count {
      if @board.partners(other)[0] < id {
        @fault(other) is none and @channels[other].follows((old self).channels[other], span)
      } else {
        identical(@channels[other], (old self).channels[other])
      }
    }

    invariant @time == (old self).time
    invariant if span == 0s { identical(@channels, (old self).channels) }

    // Outputs don't affect each other, so each is run by itself, when its first channel comes up.
    spec before = self
    if @board.partners(id)[0] == id { events.append(@advance_output(id, span)) }
    prove every other in 0..channel_count {
      if @board.partners(other)[0] < id { @fault(other) == before.fault(other) }
    } by {
      same_fault(before, self, other)
    }
  }

  spec before = self
  @time += span
  prove every id in 0..channel_count { @fault(id) == before.fault(id) } by {
    same_fault(before, self, id)
  }

  // The sort is stable, so a channel's burns stay in the order of their places.
  events.sorted_by(event => (event.delay, event.round, event.kind is :burn(_, _), event.id))
}

pub spec fn Event.is_trip_of(self, id: ChannelId) -> Bool { @id == id and @kind is :trip(_) }

// The list has each channel that has tripped between the two boards, once, and no others. Those
// channels were live, and they and their partners are all that have been switched.
pub spec fn lists_new_trips(events: [Event], was: Switchboard, now: Switchboard) -> Bool {
  (every event in events {
    if event.kind is :trip(cause) { was.is_on[event.id] and now.trips[event.id] == cause }
  })
    and every id in 0..channel_count {
      events.count(event => event.is_trip_of(id))
          == (if now.trips[id] == was.trips[id] { 0 } else { 1 })
        and now.is_on[id]
          == (was.is_on[id] and every other in 0..channel_count {
            if are_partners(was.group, id, other) { now.trips[other] is none }
          })
    }
}

fn Supply.advance_output(edit self, id: ChannelId, span: Span) -> List<Event> {
  claim only_output_ran(old self, self, id, span)
  claim if span == 0s { identical(@channels, (old self).channels) }
  claim @time == (old self).time and @board.group == (old self).board.group
  claim lists_new_trips(result, (old self).board, @board)
  claim every event in result {
    0s <= event.delay <= span and are_partners(@board.group, id, event.id)
  }

  claim every other in 0..channel_count {
    if are_partners(@board.group, id, other) {
      @fault(other) is none
    } else {
      @board.is_on[other] == (old self).board.is_on[other]
    }
  }

  var events = List<Event>(), delay = 0s, round = 0
  loop {
    events.append(@trip_faults(id, delay, round))
    burns = @judge_loads(id, delay, round)
    if not burns.is_empty() {
      events.append(burns)
      round += 1
    } else if delay < span {
      delay += @run_output(id, span - delay)
      round = 0
    } else {
      return events
    }
  }
}

// Judges all of the output's loads at one voltage, so that those that are due burn together.
fn Supply.judge_loads(edit self, id: ChannelId, delay: Duration, round: Int) -> List<Event> {
  volts = @measure_output(id).volts
  var burns = List<Event>()
  for member in @board.partners(id) {
    for index, edit wired in @channels[member].loads {
      cause = wired.judge(volts, @time + delay) else continue
      burns.push(Event { delay, round, id: member, kind: :burn(index, cause) })
    }
  }

  burns
}

// Trips each channel of the output that's over a protection level now.
fn Supply.trip_faults(edit self, id: ChannelId, delay: Duration, round: Int) -> List<Event> {
  claim identical(@channels, (old self).channels) and @time == (old self).time
  claim @board.group == (old self).board.group
  claim lists_new_trips(result, (old self).board, @board)
  claim every trip in result {
    trip.delay == delay and are_partners(@board.group, id, trip.id)
  }

  // A channel trips if its own measurement is over a level, and for no other reason.
  claim every other in 0..channel_count {
    @board.trips[other]
      == if are_partners(@board.group, id, other) {
        (old self).fault(other) else (old self).board.trips[other]
      } else {
        (old self).board.trips[other]
      }
  }

  claim if result.is_empty() {
    identical(self, old self) and @has_no_fault(id)
  } else {
    not @board.is_on[id]
  }

  var trips = List<Event>()
  for other in 0..channel_count {
    if are_partners(@board.group, id, other) and @fault(other) is some(cause) {
      trips.push(Event { delay, round, id: other, kind: :trip(cause) })
    }
  }

  for trip in trips {
    if trip.kind is :trip(cause) { @board.trip(trip.id, cause) }
  }

  trips
}

// Runs the channel's output until the span is over or it has to be judged, and returns how long
// that took.
fn Supply.run_output(edit self, id: ChannelId, span: Span) -> Duration {
  claim 0s <= result <= span and identical(@board, (old self).board) and @time == (old self).time
  claim only_output_ran(old self, self, id, result)
  claim if span == 0s { identical(@channels, (old self).channels) }
  claim if @has_no_fault(id) or not @board.is_on[id] { result == span }

  var whole = @output(id)
  elapsed = transient.run_until_event(edit whole, span)
  members = @board.partners(id)
  for at, member in members {
    invariant identical(@board, (old self).board) and @time == (old self).time
    invariant every done in 0..at { identical(@channels[members[done]], whole.channels[done]) }
    invariant every other in 0..channel_count {
      if not members[..at].has(other) { identical(@channels[other], (old self).channels[other]) }
    }

    @channels[member] = whole.channels[at]
  }

  prove only_output_ran(old self, self, id, elapsed)
  prove identical(members.map(each => @channels[each]), whole.channels)
  proof same_output(self, id, whole)
  elapsed
}

spec fn Supply.has_no_fault(self, id: ChannelId) -> Bool {
  every other in 0..channel_count {
    if are_partners(@board.group, id, other) { @fault(other) returns _ and @fault(other) is none }
  }
}

proof fn same_output(supply: Supply, id: ChannelId, whole: Output) {
  require whole.is_on == supply.board.is_on[id],
    (whole.coupling is :parallel) == supply.is_parallel(id)
  require identical(supply.board.partners(id).map(each => supply.channels[each]), whole.channels)

  claim if supply.has_no_fault(id) { not whole.has_fault(whole.point()) }

  spec members = supply.board.partners(id)
  prove every at in 0..members.size { identical(supply.output(members[at]), whole) }
  prove every at in 0..members.size {
    identical(supply.measure(members[at]), whole.reading(whole.channels[at], whole.point()))
  }
}

spec fn only_output_ran(was: Supply, now: Supply, id: ChannelId, span: Duration) -> Bool {
  every other in 0..channel_count {
    if are_partners(was.board.group, id, other) {
      now.channels[other].follows(was.channels[other], span)
    } else {
      identical(now.channels[other], was.channels[other])
    }
  }
}
