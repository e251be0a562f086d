// Runs the supply's outputs through time, and trips them.
part of supply

// The delay is from the start of the span. The clock can't order trips, since it stops at its end.
pub data Trip { delay: Duration, id: ChannelId, cause: Quantity }

// Lets time pass, and returns the trips in the order that they happened. Even if the span is 0, it
// trips any channel that's over a protection level now.
pub fn Supply.advance(edit self, span: Span) -> List<Trip> {
  // Every ramp moves on by the whole span, even past a trip.
  claim every id in 0..channel_count { @channels[id].follows((old self).channels[id], span) }
  claim if span == 0s { identical(@channels, (old self).channels) }
  claim @time == (old self).time + span and @board.group == (old self).board.group

  claim never uses Switchboard.trip except [Supply.trip_faults]
  claim @is_protected()
  claim lists_new_trips(result, (old self).board, @board)
  claim every trip in result { 0s <= trip.delay <= span }
  claim every at in 1..result.size { result[at - 1].delay <= result[at].delay }

  var trips = List<Trip>()
  for id in 0..channel_count {
    invariant lists_new_trips(trips, (old self).board, @board)
      and @board.group == (old self).board.group
    invariant every trip in trips { 0s <= trip.delay <= span }
    invariant every other in 0..channel_count {
      if @board.partners(other)[0] < id {
        @fault(other) is none and @channels[other].follows((old self).channels[other], span)
      } else {
        identical(@channels[other], (old self).channels[other])
      }
    }

    invariant @time == (old self).time
    invariant if span == 0s { identical(@channels, (old self).channels) }

    // Outputs don't affect each other, so each is run by itself, when its first channel comes up.
    spec before = self
    if @board.partners(id)[0] == id { trips.append(@advance_output(id, span)) }
    prove every other in 0..channel_count {
      if @board.partners(other)[0] < id { @fault(other) == before.fault(other) }
    } by {
      same_fault(before, self, other)
    }
  }

  spec before = self
  @time += span
  prove every id in 0..channel_count { @fault(id) == before.fault(id) } by {
    same_fault(before, self, id)
  }

  trips.sorted_by(trip => (trip.delay, trip.id))
}

// The list has each channel that has tripped between the two boards, once, and no others. Those
// channels were live, and they and their partners are all that have been switched.
pub spec fn lists_new_trips(trips: [Trip], was: Switchboard, now: Switchboard) -> Bool {
  (every trip in trips { was.is_on[trip.id] and now.trips[trip.id] == trip.cause })
    and every id in 0..channel_count {
      trips.count(trip => trip.id == id) == (if now.trips[id] == was.trips[id] { 0 } else { 1 })
        and now.is_on[id]
          == (was.is_on[id] and every other in 0..channel_count {
            if are_partners(was.group, id, other) { now.trips[other] is none }
          })
    }
}

fn Supply.advance_output(edit self, id: ChannelId, span: Span) -> List<Trip> {
  claim only_output_ran(old self, self, id, span)
  claim if span == 0s { identical(@channels, (old self).channels) }
  claim @time == (old self).time and @board.group == (old self).board.group
  claim lists_new_trips(result, (old self).board, @board)
  claim every trip in result {
    0s <= trip.delay <= span and are_partners(@board.group, id, trip.id)
  }

  claim every other in 0..channel_count {
    if are_partners(@board.group, id, other) {
      @fault(other) is none
    } else {
      @board.is_on[other] == (old self).board.is_on[other]
    }
  }

  var trips = List<Trip>(), delay = 0s
  loop {
    trips.append(@trip_faults(id, delay))
    @judge_loads(id)
    if delay == span { return trips }
    delay += @run_output(id, span - delay)
  }
}

// Shows each of the output's loads what it's under now.
fn Supply.judge_loads(edit self, id: ChannelId) {
  volts = @measure_output(id).volts
  for member in @board.partners(id) {
    for edit wired in @channels[member].loads { wired.take_peaks(wired.stress_at(volts)) }
  }
}

// Trips each channel of the output that's over a protection level now.
fn Supply.trip_faults(edit self, id: ChannelId, delay: Duration) -> List<Trip> {
  claim identical(@channels, (old self).channels) and @time == (old self).time
  claim @board.group == (old self).board.group
  claim lists_new_trips(result, (old self).board, @board)
  claim every trip in result {
    trip.delay == delay and are_partners(@board.group, id, trip.id)
  }

  // A channel trips if its own measurement is over a level, and for no other reason.
  claim every other in 0..channel_count {
    @board.trips[other]
      == if are_partners(@board.group, id, other) {
        (old self).fault(other) else (old self).board.trips[other]
      } else {
        (old self).board.trips[other]
      }
  }

  claim if result.is_empty() {
    identical(self, old self) and @has_no_fault(id)
  } else {
    not @board.is_on[id]
  }

  var trips = List<Trip>()
  for other in 0..channel_count {
    if are_partners(@board.group, id, other) and @fault(other) is some(cause) {
      trips.push(Trip { delay, id: other, cause })
    }
  }

  for trip in trips { @board.trip(trip.id, trip.cause) }
  trips
}

// Runs the channel's output until the span is over or it's due to trip, and returns how long that
// took.
fn Supply.run_output(edit self, id: ChannelId, span: Span) -> Duration {
  claim 0s <= result <= span and identical(@board, (old self).board) and @time == (old self).time
  claim only_output_ran(old self, self, id, result)
  claim if span == 0s { identical(@channels, (old self).channels) }
  claim if @has_no_fault(id) or not @board.is_on[id] { result == span }

  var whole = @output(id)
  elapsed = transient.run_until_fault(edit whole, span)
  members = @board.partners(id)
  for at, member in members {
    invariant identical(@board, (old self).board) and @time == (old self).time
    invariant every done in 0..at { identical(@channels[members[done]], whole.channels[done]) }
    invariant every other in 0..channel_count {
      if not members[..at].has(other) { identical(@channels[other], (old self).channels[other]) }
    }

    @channels[member] = whole.channels[at]
  }

  prove only_output_ran(old self, self, id, elapsed)
  prove identical(members.map(each => @channels[each]), whole.channels)
  proof same_output(self, id, whole)
  elapsed
}

spec fn Supply.has_no_fault(self, id: ChannelId) -> Bool {
  every other in 0..channel_count {
    if are_partners(@board.group, id, other) { @fault(other) returns _ and @fault(other) is none }
  }
}

proof fn same_output(supply: Supply, id: ChannelId, whole: Output) {
  require whole.is_on == supply.board.is_on[id],
    (whole.coupling is :parallel) == supply.is_parallel(id)
  require identical(supply.board.partners(id).map(each => supply.channels[each]), whole.channels)

  claim if supply.has_no_fault(id) { not whole.has_fault(whole.point()) }

  spec members = supply.board.partners(id)
  prove every at in 0..members.size { identical(supply.output(members[at]), whole) }
  prove every at in 0..members.size {
    identical(supply.measure(members[at]), whole.reading(whole.channels[at], whole.point()))
  }
}

spec fn only_output_ran(was: Supply, now: Supply, id: ChannelId, span: Duration) -> Bool {
  every other in 0..channel_count {
    if are_partners(was.board.group, id, other) {
      now.channels[other].follows(was.channels[other], span)
    } else {
      identical(now.channels[other], was.channels[other])
    }
  }
}
