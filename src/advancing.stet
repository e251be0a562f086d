// Runs the supply's outputs through time, and puts their trips and burns in order.
part of supply

// The delay is from the start of the span. The clock can't order events, since it stops at its end.
// An instant plays out in rounds, each of which has its trips and then its burns.
pub data Event { delay: Duration, round: Int, id: ChannelId, kind: EventKind }

pub type EventKind = trip(cause: Quantity) | burn(index: Int, cause: Gauge)

// Lets time pass, and returns the trips and burns in the order that they happened. Even if the span
// is 0, it trips any channel that's over a protection level now, and judges the loads.
pub fn Supply.advance(edit self, span: Span) -> List<Event> {
  // Every ramp moves on by the whole span, even past a trip.
  claim every id in 0..channel_count { @channels[id].follows((old self).channels[id], span) }
  claim every id in 0..channel_count {
    if span == 0s { @channels[id].has_same_controls((old self).channels[id]) }
  }

  claim @time == (old self).time + span and @board.group == (old self).board.group

  claim never uses Switchboard.trip except [Supply.trip_output]
  claim never uses Component.judge except [Supply.judge_loads]
  claim never uses Supply.judge_loads except [Supply.trip_output, Supply.judge_output]
  claim @is_protected() and @is_judged()
  claim lists_new_trips(result, (old self).board, @board)
  claim lists_new_burns(result, old self, self)
  claim every event in result { 0s <= event.delay <= span }
  claim every at in 1..result.size { result[at - 1].delay <= result[at].delay }

  var events = List<Event>()
  for id in 0..channel_count {
    invariant lists_new_trips(events, (old self).board, @board)
      and @board.group == (old self).board.group
    invariant lists_new_burns(events, old self, self)
    invariant every event in events { 0s <= event.delay <= span }
    invariant every other in 0..channel_count {
      if @board.partners(other)[0] < id {
        @is_settled(other) and @channels[other].follows((old self).channels[other], span)
      } else {
        identical(@channels[other], (old self).channels[other])
      }
    }

    invariant @time == (old self).time

    // Outputs don't affect each other, so each is run by itself, when its first channel comes up.
    spec before = self
    if @board.partners(id)[0] == id { events.append(@advance_output(id, span)) }
    prove every other in 0..channel_count {
      if @board.partners(other)[0] < id { @is_settled(other) }
    } by {
      stays_settled(before, self, other)
    }
  }

  spec before = self
  @time += span
  prove every id in 0..channel_count { @is_settled(id) } by { stays_settled(before, self, id) }

  // The sort is stable, so a channel's burns stay in the order of their places.
  events.sorted_by(event => (event.delay, event.round, event.kind is :burn(_, _), event.id))
}

pub spec fn Event.is_trip_of(self, id: ChannelId) -> Bool { @id == id and @kind is :trip(_) }

// The list has each channel that has tripped between the two boards, once, and no others. Those
// channels were live, and they and their partners are all that have been switched.
pub spec fn lists_new_trips(events: [Event], was: Switchboard, now: Switchboard) -> Bool {
  (every event in events {
    if event.kind is :trip(cause) { was.is_on[event.id] and now.trips[event.id] == cause }
  })
    and every id in 0..channel_count {
      events.count(event => event.is_trip_of(id))
          == (if now.trips[id] == was.trips[id] { 0 } else { 1 })
        and now.is_on[id]
          == (was.is_on[id] and every other in 0..channel_count {
            if are_partners(was.group, id, other) { now.trips[other] is none }
          })
    }
}

pub spec fn Event.is_burn_of(self, id: ChannelId, at: Int) -> Bool {
  @id == id and @kind is :burn(index, _) and index == at
}

// The list has each load that has burned between the two supplies, once, and no others. It gives
// the cause and the time that the load itself does.
pub spec fn lists_new_burns(events: [Event], was: Supply, now: Supply) -> Bool {
  opaque

  (every event in events {
    if event.kind is :burn(index, cause) {
      0 <= index < now.channels[event.id].components.size
        and now.channels[event.id].components[index].burn
          == Burn { cause, time: was.time + event.delay }
    }
  })
    and every id in 0..channel_count {
      counts_new_burns(events, id, was.channels[id].components, now.channels[id].components)
    }
}

pub spec fn counts_new_burns(
  events: [Event],
  id: ChannelId,
  was: [Component],
  now: [Component],
) -> Bool {
  now.size == was.size and every at in 0..now.size {
    events.count(event => event.is_burn_of(id, at))
      == if was[at].burn is none and now[at].burn is not none { 1 } else { 0 }
  }
}

fn Supply.advance_output(edit self, id: ChannelId, span: Span) -> List<Event> {
  claim only_output_ran(old self, self, id, span)
  claim @time == (old self).time and @board.group == (old self).board.group
  claim lists_new_trips(result, (old self).board, @board)
  claim lists_new_burns(result, old self, self)
  claim every event in result {
    0s <= event.delay <= span and are_partners(@board.group, id, event.id)
  }

  claim every other in 0..channel_count {
    if are_partners(@board.group, id, other) {
      @is_settled(other)
    } else {
      @board.is_on[other] == (old self).board.is_on[other]
    }
  }

  var events = List<Event>(), delay = 0s, round = 0
  loop {
    invariant 0s <= delay <= span and only_output_ran(old self, self, id, delay)
    invariant lists_new_trips(events, (old self).board, @board)
    invariant lists_new_burns(events, old self, self)  // `runs_on` carries this through each turn.
    invariant every event in events {
      0s <= event.delay <= span and are_partners(@board.group, id, event.id)
    }

    invariant every other in 0..channel_count {
      if not are_partners(@board.group, id, other) {
        @board.is_on[other] == (old self).board.is_on[other]
      }
    }

    spec unjudged = self
    var found = @trip_output(id, delay, round)
    if found.is_empty() { found = @judge_output(id, delay, round) }
    proof runs_on(old self, unjudged, self, id, delay, 0s, events, found)
    if not found.is_empty() {
      // After a trip that burns nothing, the same round goes on with the output off.
      if found.any(event => event.kind is :burn(_, _)) { round += 1 }
      events.append(found)
    } else if delay < span {
      spec judged = self
      elapsed = @run_output(id, span - delay)
      proof runs_on(old self, judged, self, id, delay, elapsed, events, [])
      delay += elapsed
      round = 0
    } else {
      return events
    }
  }
}

// Runs the channel's output until the span is over or it has to be judged, and returns how long
// that took.
fn Supply.run_output(edit self, id: ChannelId, span: Span) -> Duration {
  claim 0s <= result <= span and identical(@board, (old self).board) and @time == (old self).time
  claim only_output_ran(old self, self, id, result) and lists_new_burns([], old self, self)
  claim every other in 0..channel_count {
    if are_partners(@board.group, id, other) {
      @channels[other].has_endured((old self).channels[other], result)
    }
  }

  var whole = @output(id)
  elapsed = transient.run_until_event(edit whole, span)
  members = @board.partners(id)
  for at, member in members {
    invariant identical(@board, (old self).board) and @time == (old self).time
    invariant every done in 0..at { identical(@channels[members[done]], whole.channels[done]) }
    invariant every other in 0..channel_count {
      if not members[..at].has(other) { identical(@channels[other], (old self).channels[other]) }
    }

    @channels[member] = whole.channels[at]
  }

  prove only_output_ran(old self, self, id, elapsed)
  elapsed
}

spec fn only_output_ran(was: Supply, now: Supply, id: ChannelId, span: Duration) -> Bool {
  every other in 0..channel_count {
    if are_partners(was.board.group, id, other) {
      now.channels[other].follows(was.channels[other], span)
    } else {
      identical(now.channels[other], was.channels[other])
    }
  }
}

// Two runs in a row make one.
proof fn runs_on(
  a: Supply,
  b: Supply,
  c: Supply,
  id: ChannelId,
  first: Span,
  second: Span,
  earlier: [Event],
  later: [Event],
) {
  require a.board.group == b.board.group,
    a.time == b.time,
    (first + second).micros() == first.micros() + second.micros()
  require only_output_ran(a, b, id, first), only_output_ran(b, c, id, second)
  require lists_new_burns(earlier, a, b), lists_new_burns(later, b, c)

  claim only_output_ran(a, c, id, first + second)
  claim lists_new_burns(earlier + later, a, c)

  prove every other in 0..channel_count {
    every at in 0..c.channels[other].components.size {
      if are_partners(a.board.group, id, other) {
        c.channels[other].components[at].follows(a.channels[other].components[at], first + second)
      }
    }
  } by {
    follows_on(
      a.channels[other].components[at],
      b.channels[other].components[at],
      c.channels[other].components[at],
      first,
      second,
    )
  }
}
