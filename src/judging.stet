// Trips an output, and burns its loads, at one instant.
part of supply

// Trips each channel of the output that's over a protection level now, and judges the loads as far
// as the protection let them go. Returns the trips, and then any burns.
fn Supply.trip_output(edit self, id: ChannelId, delay: Duration, round: Int) -> List<Event> {
  claim lists_instant(result, old self, self, id, delay)

  // A channel trips if its own measurement is over a level, and for no other reason.
  claim every other in 0..channel_count {
    @board.trips[other]
      == if are_partners(@board.group, id, other) {
        (old self).fault(other) else (old self).board.trips[other]
      } else {
        (old self).board.trips[other]
      }
  }

  claim if result.is_empty() { identical(self, old self) and @has_no_fault(id) }
  claim if not result.is_empty() {
    not @board.is_on[id]
      and is_judged_at(old self, self, id, (old self).output(id).volts_at_trip(), delay)
  }

  var trips = List<Event>()
  for other in 0..channel_count {
    if are_partners(@board.group, id, other) and @fault(other) is some(cause) {
      trips.push(Event { delay, round, id: other, kind: :trip(cause) })
    }
  }

  if trips.is_empty() { return [] }
  volts = @output(id).volts_at_trip()
  for trip in trips {
    if trip.kind is :trip(cause) { @board.trip(trip.id, cause) }
  }

  // So far the list has only trips. Saying so spares the prover its longer search.
  prove every trip in trips {
    trip.kind is :trip(_) and trip.delay == delay and are_partners(@board.group, id, trip.id)
  }

  prove lists_new_trips(trips, (old self).board, @board)

  spec tripped = self
  burns = @judge_loads(id, volts, delay, round)
  proof runs_on(old self, tripped, self, id, 0s, 0s, trips, burns)
  trips + burns
}

// Judges the output's loads at its present voltage, and returns any burns.
fn Supply.judge_output(edit self, id: ChannelId, delay: Duration, round: Int) -> List<Event> {
  proved require @has_no_fault(id)

  claim lists_instant(result, old self, self, id, delay)
  claim is_judged_at(old self, self, id, (old self).measure_output(id).volts, delay)
  claim every other in 0..channel_count {
    if result.is_empty() and are_partners(@board.group, id, other) { @is_settled(other) }
  }

  burns = @judge_loads(id, @measure_output(id).volts, delay, round)

  // With no burns in the list, the circuit is as it was.
  prove every other in 0..channel_count {
    every at in 0..@channels[other].components.size {
      if burns.is_empty() {
        @channels[other].components[at].burn == (old self).channels[other].components[at].burn
      }
    }
  }

  prove every other in 0..channel_count {
    if burns.is_empty() and are_partners(@board.group, id, other) { @is_settled(other) }
  } by {
    settles(old self, self, id, other, @time + delay)
  }

  burns
}

// No time has passed, and the list has all that happened, which was all on this output.
spec fn lists_instant(
  events: [Event],
  was: Supply,
  now: Supply,
  id: ChannelId,
  delay: Duration,
) -> Bool {
  now.time == was.time
    and now.board.group == was.board.group
    and only_output_ran(was, now, id, 0s)
    and lists_new_trips(events, was.board, now.board)
    and lists_new_burns(events, was, now)
    and every event in events {
      event.delay == delay and are_partners(was.board.group, id, event.id)
    }
}

// Each of the output's loads has burned if it's over its rating at this voltage and its time is up,
// and for no other reason.
spec fn is_judged_at(was: Supply, now: Supply, id: ChannelId, volts: F64, delay: Duration) -> Bool {
  every other in 0..channel_count {
    if are_partners(was.board.group, id, other) {
      now.channels[other].is_judgment_of(was.channels[other], volts, was.time + delay)
    }
  }
}

// Judges all of the output's loads at one voltage, so that those that are due burn together.
fn Supply.judge_loads(
  edit self,
  id: ChannelId,
  volts: F64,
  delay: Duration,
  round: Int,
) -> List<Event> {
  // Trips come first.
  proved require @has_no_fault(id) or not @board.is_on[id]

  claim identical(@board, (old self).board) and @time == (old self).time
  claim only_output_ran(old self, self, id, 0s) and lists_new_burns(result, old self, self)
  claim every event in result {
    event.kind is :burn(_, _) and event.delay == delay and are_partners(@board.group, id, event.id)
  }

  claim is_judged_at(old self, self, id, volts, delay)

  var burns = List<Event>()
  for other in 0..channel_count {
    invariant lists_new_burns(burns, old self, self)
    invariant every event in burns {
      event.kind is :burn(_, _)
        and event.delay == delay
        and event.id < other
        and are_partners(@board.group, id, event.id)
    }

    invariant every each in 0..channel_count {
      if each < other and are_partners(@board.group, id, each) {
        @channels[each].is_judgment_of((old self).channels[each], volts, @time + delay)
      } else {
        identical(@channels[each], (old self).channels[each])
      }
    }

    if are_partners(@board.group, id, other) {
      burns.append(judge_channel(edit @channels[other], other, volts, @time, delay, round))
    }
  }

  burns
}

fn judge_channel(
  edit channel: Channel,
  id: ChannelId,
  volts: F64,
  start: Duration,
  delay: Duration,
  round: Int,
) -> List<Event> {
  claim channel.is_judgment_of(old channel, volts, start + delay)
  claim counts_new_burns(result, id, (old channel).components, channel.components)
  claim every event in result {
    event.id == id
      and event.delay == delay
      and event.kind is :burn(index, cause)
      and 0 <= index < channel.components.size
      and channel.components[index].burn == Burn { cause, time: start + delay }
  }

  var burns = List<Event>()
  for index, edit component in channel.components {
    cause = component.judge(volts, start + delay) else continue
    burns.push(Event { delay, round, id, kind: :burn(index, cause) })
  }

  burns
}

spec fn Supply.has_no_fault(self, id: ChannelId) -> Bool {
  every other in 0..channel_count {
    if are_partners(@board.group, id, other) { @fault(other) returns _ and @fault(other) is none }
  }
}
