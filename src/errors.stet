// The errors that the supply reports, and the queue that holds them until they're read.

// The negative numbers are SCPI's own, and the positive ones are this instrument's.
pub table Code      | number: Int | message: Str {
  not_a_number      | -104        | "Data type error"
  extra_parameter   | -108        | "Parameter not allowed"
  missing_parameter | -109        | "Missing parameter"
  undefined_header  | -113        | "Undefined header"
  out_of_range      | -222        | "Data out of range"
  illegal_value     | -224        | "Illegal parameter value"
  queue_overflow    | -350        | "Queue overflow"
  lines_lost        | -360        | "Communication error"
  line_too_long     | -363        | "Input buffer overrun"
  too_many_loads    | 101         | "Too many loads"
  no_such_load      | 102         | "No such load"
  load_is_burned    | 103         | "Load is burned"
  channel_is_live   | 201         | "Channel is live"
  still_tripped     | 202         | "Protection is tripped"
  no_such_setup     | 203         | "No such setup"
  overvoltage       | 301         | "Overvoltage trip"
  overcurrent       | 302         | "Overcurrent trip"
  load_burned       | 401         | "Load burned"
}

// The detail says which command or channel it was about, and may be empty.
pub data Entry { code: Code, detail: Text = "" }

pub fn Entry.text(self) -> Text {
  detail = if @detail.is_empty() { "" } else { ";{@detail.replace("\"", "\"\"")}" }
  "{@code.number},\"{@code.message}{detail}\""
}

const capacity = 256

pub type ErrorQueue { pub readonly entries: List<Entry> = [] }
  claim @entries.size <= capacity or (@entries.size == capacity + 1 and ends_in_overflow(@entries))

pub fn ErrorQueue.new() -> ErrorQueue { ErrorQueue {} }

fn ends_in_overflow(entries: [Entry]) -> Bool {
  entries.last() is some(newest) and newest.code is :queue_overflow
}

// A full queue keeps the errors that it has, and one more entry stands for all that didn't fit.
pub fn ErrorQueue.push(edit self, take entry: Entry) {
  claim @entries == queued(old @entries, [old entry])
  claim if old @entries.size < capacity { @entries == old @entries + [old entry] }
  claim if old @entries.size >= capacity {
    @entries[@entries.size - 1].code is :queue_overflow
      and (@entries == old @entries or @entries[..@entries.size - 1] == old @entries)
  }

  if @entries.size < capacity {
    @entries.push(entry)
  } else if not ends_in_overflow(@entries) {
    @entries.push(Entry { code: :queue_overflow })
  }
}

// Returns what a queue holds after these errors have arrived in turn.
pub spec fn queued(held: [Entry], arrivals: [Entry]) -> [Entry] {
  // No unread error is ever lost or moved. While there's room, each arrival is added once, in
  // order.
  claim held.is_prefix_of(result)
  claim if held.size + arrivals.size <= 256 { result == held + arrivals }

  newest = arrivals.last() else return held
  before = queued(held, arrivals[..arrivals.size - 1])
  if before.size < 256 { return before + [newest] }
  if before[before.size - 1].code is :queue_overflow {
    before
  } else {
    before + [Entry { code: :queue_overflow }]
  }
}

pub fn ErrorQueue.pop(edit self) -> Entry? {
  claim match result {
    some(entry) => old @entries == [entry] + @entries
    none => (old @entries).is_empty() and @entries.is_empty()
  }

  if @entries.is_empty() { none } else { @entries.remove(0) }
}

pub fn ErrorQueue.clear(edit self) { @entries.clear() }
