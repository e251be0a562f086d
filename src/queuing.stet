// What enters the error queue and what leaves it, and how each entry is worded.
part of instrument

// Lets time pass, and queues the trips and burns in it.
fn advance(edit supply: Supply, edit errors: ErrorQueue, span: Span) {
  claim supply.is_protected() and supply.is_judged()
  claim every id in 0..channel_count {
    supply.channels[id].controls_follow((old supply).channels[id], span)
  }

  claim has_queued_events(old supply, old errors, supply, errors)

  start = supply.time
  events = supply.advance(span)
  for at, event in events {
    invariant errors.entries
      == queued((old errors).entries, events[..at].map(each => event_entry(each, start)))

    errors.push(event_entry(event, start))
  }
}

// Only two commands take errors out of the queue, only trips and burns go in, and other queries
// change nothing.
spec fn keeps_errors(was: Instrument, now: Instrument, request: Command, reply: Text?) -> Bool {
  match request {
    :next_error => if was.errors.entries.first() is some(oldest) {
      reply == oldest.text() and now.errors.entries == was.errors.entries[1..]
    } else {
      reply == `0,"No error"` and now.errors.entries.is_empty()
    }
    :clear_errors => now.errors.entries.is_empty()
    :change(change) => has_queued_events_of(was.supply, was.errors, now.supply, now.errors, change)
    :query(_) => identical(now, was)
    :save(_) | :pause(_) => now.errors == was.errors
  }
}

// Each trip and each burn of an advance has entered the queue once, in the order of time, and
// nothing else has. Those trips are all that has switched a channel.
spec fn has_queued_events(was: Supply, held: ErrorQueue, now: Supply, errors: ErrorQueue) -> Bool {
  last Supply.advance returned events
    and lists_new_trips(events, was.board, now.board)
    and lists_new_burns(events, was, now)
    and errors.entries == queued(held.entries, events.map(event => event_entry(event, was.time)))
}

// The same, but counted from before a change, which may itself have switched channels and moved
// loads. The queue has one entry for each channel that has tripped and each load that has burned.
spec fn has_queued_events_of(
  was: Supply,
  held: ErrorQueue,
  now: Supply,
  errors: ErrorQueue,
  change: Change,
) -> Bool {
  last Supply.advance returned events
    and errors.entries == queued(held.entries, events.map(event => event_entry(event, was.time)))
    and every id in 0..channel_count {
      is_new = was.board.trips[id] is none and now.board.trips[id] is not none
      events.count(event => event.is_trip_of(id)) == if is_new { 1 } else { 0 }
    }
    and every id in 0..channel_count {
      commanded = rules.commanded_components(was.channels[id].components, change, id)
      counts_new_burns(events, id, commanded, now.channels[id].components)
    }
}

fn event_entry(event: Event, start: Duration) -> Entry {
  claim result.code == match event.kind {
    :trip(:voltage) => Code.overvoltage
    :trip(:current) => Code.overcurrent
    :burn(_, _) => Code.load_burned
  }

  (name, time) = (channel_name(event.id), seconds_text(start + event.delay))
  match event.kind {
    :trip(cause) => Entry { code: cause.trip_code, detail: "{name} at {time} s" }
    :burn(index, cause) => Entry {
      code: :load_burned,
      detail: "{name} load {index + 1} {cause.label} at {time} s",
    }
  }
}

const max_detail_size = 80

// Returns the start of a client's text, in a form that's safe to send to another's terminal.
fn printable(text: Str) -> Text {
  text.bytes.first_items(max_detail_size)
    .map(c => if c is ' '..='~' { c } else { '?' })
    .utf8_lossy()
}
