# Bench Power Supply

A simulated three-channel programmable supply, for debugging test scripts without burning boards.
It takes SCPI-style commands over TCP. You describe the loads, and it works out whether each output
is at constant voltage (CV) or constant current (CC). Each channel gives up to 30 V and 3 A.

    stet build
    tmp/main --listen 127.0.0.1:5025

Then connect with `nc 127.0.0.1 5025`, or any raw socket. Here `>` marks what you send:

    > LOAD:RES CH1,10; VOLT CH1,5; CURR CH1,1; OUTP CH1,ON; MEAS? CH1
    5.0000,0.5000,CV
    > VOLT CH1,12; MEAS? CH1
    10.0000,1.0000,CC
    > JOIN SER,CH1,CH2
    > SYST:ERR?
    201,"Channel is live;JOIN SER,CH1,CH2"

This charges a 2 Ah lithium cell for two hours, without the wait:

    > SIM:PAUS ON; LOAD:BATT CH2,3,4.2,2,0.12,0; VOLT CH2,4.2; OUTP CH2,ON
    > SIM:ADV 3600; MEAS? CH2; LOAD? CH2
    3.7200,1.0000,CC;"BATT 3,4.2,2,0.12,50.0000"
    > SIM:ADV 3600; MEAS? CH2
    4.2000,0.3679,CV

Give a load a rating, and it burns if the script would have burned it. Here a ramp that begins at
0 s overheats a quarter-watt resistor:

    > LOAD:RES CH3,100; LOAD:RAT CH3,1,NONE,NONE,0.25; OUTP CH3,ON
    > VOLT:RAMP CH3,10,10; SIM:ADV 60; MEAS? CH3; LOAD:PEAK? CH3,1; LOAD:BURN?
    10.0000,0.0000,CV;5.0000,0.0500,0.2500;1
    > SYST:ERR?
    401,"Load burned;CH3 load 1 WATTS at 5.000010 s"

Protection saves a board only from what lies beyond its level. When an output trips, its loads have
gone as far as that level, so protection at 12 V doesn't save a 3.6 V part.

Time is counted in microseconds, and the simulation has these limits:
- A trip can be a microsecond late, and its overshoot reaches every load on the rail. 100 nF
  charging at 1 A gets to 10 V before a level of 5.5 V trips, and so does whatever is beside it.
- A break that's shorter than a microsecond may not restart a load's count toward a burn.
- The time at which a slowly approached level or rating is crossed is approximate, in spite of its
  six places, and can move a little with how the time is split into advances.

All connections share one supply and its saved setups. There's no sign-in, and nothing outlasts the
server.

End every line with a newline. Before you close the connection, send `*OPC?` and wait for its reply,
after reading any earlier ones. Otherwise the end of your script may not be run. If a connection
ends with lines that may have been lost, the queue gets `-360,"Communication error"`.

## Commands
A line holds commands between semicolons, and they run at one instant. Only queries are answered,
on one line. A command that's refused gets no reply: it queues an error, and the rest of its line is
skipped. Write a keyword in full or as just its capitals, in either case. `ch` is `CH1`, `CH2` or
`CH3`, and `n` is a load's place on its channel, from 1. Numbers are like `4.7e-3`, with no units.

| Command | What it does |
|-|-|
| `VOLTage ch,volts`, `CURRent ch,amps` | Sets the voltage or the current limit. They start at 0 V and 1 A |
| `VOLTage:RAMP ch,volts,seconds`, `CURRent:RAMP ch,amps,seconds` | Moves that setting there in a straight line, starting now |
| `VOLTage:PROTection ch,volts`, `CURRent:PROTection ch,amps` | Sets the measurement above which the channel trips. They start at their highest, 33 V and 3.3 A |
| `OUTPut ch,ON` or `OFF` | Switches the channel and its partners |
| Any of those with `?` and just `ch` | Reads it back. A ramp gives its seconds left, and `OUTPut?` gives 1 or 0 |
| `MEASure? ch` | Volts, amps and mode |
| `MEASure:VOLTage? ch`, `MEASure:CURRent? ch`, `OUTPut:MODE? ch` | Just one of those. The mode is `CV`, `CC` or `OFF` |
| `MEASure:TOTal? ch` | Like `MEASure?`, across the channel and its partners |
| `OUTPut:PROTection:TRIPped? ch` | `OVP`, `OCP` or `NONE` |
| `OUTPut:PROTection:CLEar ch` | Clears the trips of the channel and its partners, which stay off |
| `JOIN SERies,ch,ch[,ch]` | The voltages add, and the channels share one current limit |
| `JOIN PARallel,ch,ch[,ch]` | The current limits add, and the channels share one voltage |
| `SEParate`, `JOIN?` | Undoes the join, or shows it |
| `LOAD:RESistor ch,ohms` | Adds a load, in parallel with the channel's others. Use 0.001 for a short |
| `LOAD:DIODe ch,knee volts,ohms` | Exponential below its knee. `ohms` is in series, here and in the next two |
| `LOAD:CAPacitor ch,farads,ohms[,volts]` | It starts at 0 V unless you say |
| `LOAD:BATTery ch,empty volts,full volts,amp hours,ohms,percent` | Its voltage is a straight line from empty to full |
| `LOAD? ch`, `LOAD:REMove ch,n`, `LOAD:CLEar ch` | Lists the loads as they are now, or removes the nth or all |
| `LOAD:RATing ch,n,volts,amps,watts[,seconds[,OPEN or SHORt]]` | Replaces an unburned load's rating. Each limit is up to 1e6, or `NONE`. The load burns once it has been over for those seconds without a break, and then draws nothing or acts as 0.001 ohms. The defaults are 0 and `OPEN` |
| `LOAD:RATing? ch,n` | Reads it back. A new load gives `NONE,NONE,NONE,0.000000,OPEN` |
| `LOAD:STATe? ch,n` | `OK`, or the cause and the time, as in `BURNED,AMPS,1.500000` |
| `LOAD:BURNed?` | Counts the burned loads on all channels, for a script's last check |
| `LOAD:PEAK? ch,n` | The highest volts, amps and watts that the load has seen, rated or not, until it burned |
| `LOAD:PEAK:CLEar ch` | Restarts the peaks of the channel's unburned loads from their present readings |
| `SIMulation:PAUSe ON` or `OFF`, `SIMulation:PAUSe?` | Stops simulated time from following the real clock |
| `SIMulation:ADVance seconds`, `SIMulation:TIME?` | Lets that much time pass at once, or reads the time |
| `SYSTem:ERRor?`, `SYSTem:ERRor:COUNt?`, `*CLS` | Takes the oldest error, counts them, or drops them all. Trips and burns are queued too |
| `*RST` | Switches off, clears trips, separates and restores the settings. Loads, saved setups, errors and time stay |
| `*SAV slot` | Stores the setup in a slot from 0 to 9: the join, and each channel's voltage, current limit, protection levels and switch. A ramp is saved at the level that it has reached, and carries on |
| `*RCL slot` | Puts that setup back all at once, and stops every ramp. Loads, trips, errors and time stay. It's refused if the slot was never saved (203), if it would change the join of a channel that stays on (201), or if it would switch on a tripped one (202) |
| `*IDN?`, `*OPC?` | Names the instrument, or answers 1 without waiting for ramps |

src/errors.stet lists the error numbers, and NOTES.md has the finer rules.

## How sure is it?
**Proved,** for any command once it's been parsed, provided that it finishes without a panic.

Outputs:
- A live output is CV, at exactly its set voltage, if its loads would draw no more than its limit
  there, or a picovolt away. Otherwise it's CC, at exactly the limit, in the direction that they
  draw. In series the channels' voltages add, and in parallel their limits do.
- `MEASure?` shows the channel's own reading: exactly its set voltage in CV, exactly its limit in CC,
  never more than that limit, and no current while it's off. A channel never gives current above its
  set voltage, or takes it in below. A joined channel shows its share.
- Partners are on or off together. Only `OUTPut`, `*RST`, `*RCL` and trips switch a channel.
- A channel's join only changes while it's off. `*RST` and `*RCL` may switch it off and then change
  its join, or `*RCL` may change its join and then switch it on.
- Joined channels have one setting in common, which `JOIN` starts at the lowest of theirs.
- A ramp stays between its ends, keeps time even through a trip, and is exactly on its target once
  its time is up. That it's a straight line is only tested.

Trips and burns:
- At the end of each command and each passage of time, no live channel measures more than 1e-6 over
  a protection level. A channel only trips when it does.
- A trip turns off the channel and its partners. Until it's cleared, neither that channel nor any
  that's joined to it is on.
- At the end of each command and each passage of time, an unburned load is counting toward a burn
  exactly when it's over its rating, and none is overdue. Trips come before burns.
- When a trip takes loads toward a protection level, they're judged at a voltage that puts no
  channel more than 1e-6 over one. That every trip takes them all the way to its level is only
  tested.
- A load only burns while it's over its rating and its count has run out, and the cause is the first
  limit that it's over. A count never runs faster than the clock, and an unrated load never burns.
  That a load which stays over its rating burns on time is only tested.
- An unburned load's peaks are at least its present readings, and only `LOAD:PEAK:CLEar` lowers them.
  That they're no higher than it really reached is only tested.
- A burned load never changes until it's removed.

Setups:
- `*SAV` stores the present setup in its slot and changes nothing else. Nothing else changes a slot.
- `*RCL` restores all of its slot's setup, stops every ramp and clears no trip. Nothing trips, burns
  or records a peak until the whole setup is in place.

Errors:
- Each refusal, trip and burn enters the error queue once, behind the errors already there, unless
  the queue is full. A full queue keeps what it has and marks the loss. Only `SYSTem:ERRor?`, which
  takes the oldest, and `*CLS` remove any.
- Trips and burns are queued by their times, and those between lines go ahead of the next line's
  errors. The order within one instant is only tested.
- A command that's refused changes nothing but the error queue, and nothing more of its line is run.
  One that parses is refused only for a live channel, a trip, a 17th load, a missing one, rating a
  burned one, or recalling an empty slot.

Commands and time:
- A command changes only the settings, protection levels, loads and ratings that it's meant to,
  though a trip or a burn may follow. A query changes nothing, apart from `SYSTem:ERRor?`.
- `*RST` leaves every channel off and separated, and keeps the loads, errors, time and pause.
- Time only charges a load, raises its peaks, runs its count or burns it. It never changes its kind,
  ohms, farads or rating.
- When the supply catches up with the real clock, it simulates exactly the time that it's behind, or
  none if it's paused. Keeping track of that clock between lines is only tested.
- A number is only accepted if it's within its argument's range. That those are the right ranges,
  such as up to 30 V and 3 A, is only tested.

**Checked at run time:** the other ranges and indexes, such as those in the simulation's arithmetic.
A failure would undo the line and end its connection. Nothing proves that a simulation ends, so a
line has a CPU limit. That a stopped line loses no earlier reply, and that a long silence is
simulated in spite of that limit, are only tested.

**Only tested,** besides the parts named above:
- What happens in the middle of an advance: noticing a peak that comes and goes, and finding the
  moment at which a level or a rating is crossed. One long advance is compared with many short
  ones, at currents down to nanoamps.
- What each load draws, burned or not, how it charges, how far the voltage moves in CC, which
  voltage it takes when several would do, and how a series stack divides one above its setting.
- Which error any refused command gives, each error's number and wording, and the errors for a
  line that's too long or is lost with its connection.
- Parsing, running a line's commands in turn, writing a number to four places, and the replies to
  queries other than measurements and `SYSTem:ERRor?`, such as `OUTPut?` and `LOAD:BURNed?`.

Besides the examples, src/model.tests runs random commands and passages of time on a plain model
with resistors, capacitors, batteries, ramps, ratings and setups, and compares what the queries
show. Diodes and a battery's ends aren't in that model, and are tested on their own. Other tests
cover transients against exact answers, clients that race, connections that end in different ways,
and the built server with 256 clients and 48 loads that all burn.

## The source
`talk` serves a connection, `command` and `arguments` read its text, and `instrument` runs it.
`rules` says what each command may change. `supply`, with its parts `measuring`, `advancing` and
`saving`, holds the `channel`s with their `setting`s, the `switchboard` and the saved setups. An
`output` is one or more channels. `regulator` finds its operating point against each `load`, and
`transient` runs it through time. A `component` is a load on the bench, which is judged by its
`stress` and its `rating`.
