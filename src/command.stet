// Reads the text of one command.
must only panic explicitly

import ./arguments { Arguments }
import ./channel { ChannelId, Quantity, channel_count }
import ./errors { Code }
import ./load { Battery, Load, Ohms, highest_volts }
import ./rating { Failure, Limit, Rating }
import ./setting { Level, Span }
import ./supply { Slot }
import ./switchboard { Coupling, Group }

// Only a change can trip an output or burn a load. The others leave the circuit alone, so nothing
// has to be judged after them.
pub type Command =
  | change(Change)
  | query(Query)
  | save(Slot)
  | pause(Bool)
  | next_error
  | clear_errors

// Acts on the channels or their loads, and has no reply.
pub type Change =
  | reset
  | recall(Slot)
  | ramp(ChannelId, Quantity, Level, Span)
  | set_protection(ChannelId, Quantity, Level)
  | clear_trips(ChannelId)
  | switch(ChannelId, Bool)
  | join(Group)
  | separate
  | add_load(ChannelId, Load)
  | remove_load(ChannelId, index: Int)
  | clear_loads(ChannelId)
  | rate_load(ChannelId, index: Int, Rating)
  | clear_peaks(ChannelId)
  | advance(Span)

// Has a reply, and changes nothing.
pub type Query =
  | identify
  | sync
  | count_errors
  | get_ramp(ChannelId, Quantity)
  | get(ChannelId, Quantity)
  | get_protection(ChannelId, Quantity)
  | get_trip(ChannelId)
  | get_switch(ChannelId)
  | get_mode(ChannelId)
  | measure(ChannelId, Quantity)
  | measure_all(ChannelId)
  | measure_output(ChannelId)
  | get_group
  | list_loads(ChannelId)
  | get_rating(ChannelId, index: Int)
  | get_state(ChannelId, index: Int)
  | count_burned
  | get_peaks(ChannelId, index: Int)
  | get_pause
  | get_time

// A keyword may be written in full, or as just its capitals.
table Header       | pattern: Str {
  identify         | "*IDN?"
  sync             | "*OPC?"
  reset            | "*RST"
  save             | "*SAV"
  recall           | "*RCL"
  clear_errors     | "*CLS"
  next_error       | "SYSTem:ERRor?"
  count_errors     | "SYSTem:ERRor:COUNt?"
  set_voltage      | "VOLTage"
  get_voltage      | "VOLTage?"
  set_current      | "CURRent"
  get_current      | "CURRent?"
  ramp_voltage     | "VOLTage:RAMP"
  get_voltage_ramp | "VOLTage:RAMP?"
  ramp_current     | "CURRent:RAMP"
  get_current_ramp | "CURRent:RAMP?"
  set_overvoltage  | "VOLTage:PROTection"
  get_overvoltage  | "VOLTage:PROTection?"
  set_overcurrent  | "CURRent:PROTection"
  get_overcurrent  | "CURRent:PROTection?"
  get_trip         | "OUTPut:PROTection:TRIPped?"
  clear_trips      | "OUTPut:PROTection:CLEar"
  switch           | "OUTPut"
  get_switch       | "OUTPut?"
  get_mode         | "OUTPut:MODE?"
  measure_voltage  | "MEASure:VOLTage?"
  measure_current  | "MEASure:CURRent?"
  measure_all      | "MEASure?"
  measure_output   | "MEASure:TOTal?"
  join             | "JOIN"
  separate         | "SEParate"
  get_group        | "JOIN?"
  add_resistor     | "LOAD:RESistor"
  add_diode        | "LOAD:DIODe"
  add_capacitor    | "LOAD:CAPacitor"
  add_battery      | "LOAD:BATTery"
  remove_load      | "LOAD:REMove"
  clear_loads      | "LOAD:CLEar"
  list_loads       | "LOAD?"
  rate_load        | "LOAD:RATing"
  get_rating       | "LOAD:RATing?"
  get_state        | "LOAD:STATe?"
  count_burned     | "LOAD:BURNed?"
  get_peaks        | "LOAD:PEAK?"
  clear_peaks      | "LOAD:PEAK:CLEar"
  pause            | "SIMulation:PAUSe"
  get_pause        | "SIMulation:PAUSe?"
  advance          | "SIMulation:ADVance"
  get_time         | "SIMulation:TIME?"
}

pub fn parse(text: Str) -> Command {
  header_size = text.find_in(blank) else text.size
  name = text[..header_size].trim_prefix(":")
  header =
    Header.all.first_where(each => spells(name, each.pattern)) else fail Code.undefined_header

  var args = Arguments(text[header_size..])
  command = read_command(header, edit args)
  if not args.is_finished() { fail Code.extra_parameter }
  command
}

fn read_command(header: Header, edit args: Arguments) -> Command {
  match header {
    :identify => :query(:identify)
    :sync => :query(:sync)
    :reset => :change(:reset)
    :save => :save(args.slot())
    :recall => :change(:recall(args.slot()))
    :clear_errors => :clear_errors
    :next_error => :next_error
    :count_errors => :query(:count_errors)
    :set_voltage => :change(read_set(edit args, :voltage))
    :get_voltage => :query(:get(args.channel(), :voltage))
    :set_current => :change(read_set(edit args, :current))
    :get_current => :query(:get(args.channel(), :current))
    :ramp_voltage => :change(read_ramp(edit args, :voltage))
    :get_voltage_ramp => :query(:get_ramp(args.channel(), :voltage))
    :ramp_current => :change(read_ramp(edit args, :current))
    :get_current_ramp => :query(:get_ramp(args.channel(), :current))
    :set_overvoltage => :change(read_protection(edit args, :voltage))
    :get_overvoltage => :query(:get_protection(args.channel(), :voltage))
    :set_overcurrent => :change(read_protection(edit args, :current))
    :get_overcurrent => :query(:get_protection(args.channel(), :current))
    :get_trip => :query(:get_trip(args.channel()))
    :clear_trips => :change(:clear_trips(args.channel()))
    :switch => :change(:switch(args.channel(), args.is_on()))
    :get_switch => :query(:get_switch(args.channel()))
    :get_mode => :query(:get_mode(args.channel()))
    :measure_voltage => :query(:measure(args.channel(), :voltage))
    :measure_current => :query(:measure(args.channel(), :current))
    :measure_all => :query(:measure_all(args.channel()))
    :measure_output => :query(:measure_output(args.channel()))
    :join => :change(:join(read_group(edit args)))
    :separate => :change(:separate)
    :get_group => :query(:get_group)
    :add_resistor => :change(:add_load(args.channel(), :resistor(read_ohms(edit args))))
    :add_diode => :change(:add_load(args.channel(), read_diode(edit args)))
    :add_capacitor => :change(:add_load(args.channel(), read_capacitor(edit args)))
    :add_battery => :change(:add_load(args.channel(), read_battery(edit args)))
    :remove_load => :change(:remove_load(args.channel(), args.index()))
    :clear_loads => :change(:clear_loads(args.channel()))
    :list_loads => :query(:list_loads(args.channel()))
    :rate_load => :change(:rate_load(args.channel(), args.index(), read_rating(edit args)))
    :get_rating => :query(:get_rating(args.channel(), args.index()))
    :get_state => :query(:get_state(args.channel(), args.index()))
    :count_burned => :query(:count_burned)
    :get_peaks => :query(:get_peaks(args.channel(), args.index()))
    :clear_peaks => :change(:clear_peaks(args.channel()))
    :pause => :pause(args.is_on())
    :get_pause => :query(:get_pause)
    :advance => :change(:advance(args.duration()))
    :get_time => :query(:get_time)
  }
}

fn read_set(edit args: Arguments, quantity: Quantity) -> Change {
  :ramp(args.channel(), quantity, args.number(0.0, quantity.max_setting), 0s)
}

fn read_ramp(edit args: Arguments, quantity: Quantity) -> Change {
  :ramp(args.channel(), quantity, args.number(0.0, quantity.max_setting), args.duration())
}

fn read_protection(edit args: Arguments, quantity: Quantity) -> Change {
  :set_protection(args.channel(), quantity, args.number(0.0, quantity.max_protection))
}

fn read_group(edit args: Arguments) -> Group {
  word = args.word()
  coupling: Coupling = if is_keyword(word, "SERies") {
    :series
  } else if is_keyword(word, "PARallel") {
    :parallel
  } else {
    fail Code.illegal_value
  }

  var group = Group { coupling, has: [false; channel_count] }
  while group.members().size < 2 or not args.is_finished() {
    id = args.channel()
    if group.has[id] { fail Code.illegal_value }
    group.has[id] = true
  }

  group
}

fn read_diode(edit args: Arguments) -> Load {
  :diode(args.number(0.1, highest_volts), read_ohms(edit args))
}

fn read_capacitor(edit args: Arguments) -> Load {
  farads = args.number(1e-12, 1e4)
  ohms = read_ohms(edit args)
  :capacitor(farads, ohms, if args.is_finished() { 0.0 } else { args.number(0.0, highest_volts) })
}

fn read_battery(edit args: Arguments) -> Load {
  empty_volts = args.number(0.0, highest_volts)
  full_volts = args.number(empty_volts, highest_volts)
  amp_hours = args.number(0.001, 1e4)
  ohms = read_ohms(edit args)
  :battery(Battery { empty_volts, full_volts, amp_hours, ohms }, args.number(0.0, 100.0))
}

fn read_ohms(edit args: Arguments) -> Ohms { args.number(0.001, 1e9) }

fn read_rating(edit args: Arguments) -> Rating {
  Rating {
    volts: read_limit(edit args),
    amps: read_limit(edit args),
    watts: read_limit(edit args),
    delay: if args.is_finished() { 0s } else { args.duration() },
    failure: if args.is_finished() { :open } else { read_failure(edit args) },
  }
}

fn read_limit(edit args: Arguments) -> Limit? { args.optional_number(0.0, 1e6) }

fn read_failure(edit args: Arguments) -> Failure {
  word = args.word()
  if is_keyword(word, "OPEN") { return :open }
  if is_keyword(word, "SHORt") { return :short }
  fail Code.illegal_value
}

const blank = ascii_set(" \t")

// Returns whether each of the words between the colons is its keyword's long or short form.
fn spells(text: Str, pattern: Str) -> Bool {
  words = text.split(':').list()
  keywords = pattern.split(':').list()
  if words.size != keywords.size { return false }
  for at, word in words {
    if not is_keyword(word, keywords[at]) { return false }
  }

  true
}

fn is_keyword(word: Str, keyword: Str) -> Bool {
  word.equals_no_case_ascii(keyword)
    or word.bytes.equals_no_case_ascii(keyword.bytes.filter(c => c is not 'a'..='z'))
}
