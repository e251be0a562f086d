# Bench Power Supply

This program simulates a three-channel programmable power supply, so that a test engineer can debug
a script without burning real boards. It takes SCPI-style commands over TCP. You describe the loads
on a board and what each can stand, and then run your script. The supply works out whether each
output is at constant voltage (CV) or constant current (CC), and tells you whether the script
tripped its protection or burned a part. Each channel gives up to 30 V and 3 A.

## Trying a script on a board
Build the server and start it:

    stet build
    tmp/main --listen 127.0.0.1:5025

Then connect with `nc 127.0.0.1 5025`, or any raw socket. The examples here are one session on a
fresh server. `>` marks what you send, and the other lines are its replies.

**First, describe and rate the board.** This one has a 100 ohm resistor that can stand a quarter of a
watt, and a 100 microfarad capacitor that can stand 16 V. Pausing the simulation means that time
only passes when you ask.

    > SIM:PAUS ON
    > LOAD:RES CH1,100; LOAD:RAT CH1,1,NONE,NONE,0.25
    > LOAD:CAP CH1,100e-6,0.1; LOAD:RAT CH1,2,16,NONE,NONE

**Next, run the script.** This one sets the protection at 8 V, and then ramps to 10 V in 10 seconds.
`SIM:ADV` lets the seconds pass without the wait.

    > VOLT:PROT CH1,8; OUTP CH1,ON; VOLT:RAMP CH1,10,10
    > SIM:ADV 4; MEAS? CH1
    4.0000,0.0401,CV
    > SIM:ADV 6; OUTP? CH1
    0

**Last, check for trips and burns.** The output has tripped on overvoltage, and one load has burned.
The resistor's peak volts, amps and watts show that it reached its rating at 5 V, long before the
protection could help. The capacitor is unharmed.

    > OUTP:PROT:TRIP? CH1; LOAD:BURN?
    OVP;1
    > LOAD:PEAK? CH1,1; LOAD:STAT? CH1,2
    5.0000,0.0500,0.2500;OK

The error queue says what happened and when. **Your times will differ from these,** because simulated
time follows the real clock from when the server starts until you pause it. Here that took exactly
2 s. The burn always comes 5.000010 s after the pause, and the trip 8.000002 s after it.

    > SYST:ERR?
    401,"Load burned;CH1 load 1 WATTS at 7.000010 s"
    > SYST:ERR?
    301,"Overvoltage trip;CH1 at 10.000002 s"
    > SYST:ERR?
    0,"No error"

## More examples
An output crosses from CV to CC when its load would draw more than the limit. A command that's
refused gets no reply, and leaves an error in the queue:

    > LOAD:RES CH2,10; VOLT CH2,5; CURR CH2,1; OUTP CH2,ON; MEAS? CH2
    5.0000,0.5000,CV
    > VOLT CH2,12; MEAS? CH2
    10.0000,1.0000,CC
    > JOIN SER,CH2,CH3
    > SYST:ERR?
    201,"Channel is live;JOIN SER,CH2,CH3"

This charges a 2 Ah lithium cell for two hours:

    > LOAD:BATT CH3,3,4.2,2,0.12,0; VOLT CH3,4.2; OUTP CH3,ON
    > SIM:ADV 3600; MEAS? CH3; LOAD? CH3
    3.7200,1.0000,CC;"BATT 3,4.2,2,0.12,50.0000"
    > SIM:ADV 3600; MEAS? CH3
    4.2000,0.3679,CV

## Before you rely on it
Protection saves a board only from what lies beyond its level. When an output trips, its loads have
gone as far as that level, so protection at 12 V doesn't save a 3.6 V part.

Time is counted in microseconds, and the simulation has these limits:
- A trip can be a microsecond late, and its overshoot reaches every load on the rail. 100 nF
  charging at 1 A gets to 10 V before a level of 5.5 V trips, and so does whatever is beside it.
- A break that's shorter than a microsecond may not restart a load's count toward a burn.
- The time at which a slowly approached level or rating is crossed is approximate, in spite of its
  six places, and can move a little with how the time is split into advances.

All connections share one supply and its saved setups. There's no sign-in, and nothing outlasts the
server.

End every line with a newline. Before you close the connection, send `*OPC?` and wait for its reply,
after reading any earlier ones. Otherwise the end of your script may not be run. If a connection
ends with lines that may have been lost, the queue gets `-360,"Communication error"`.

## Commands
A line holds commands between semicolons, and they run at one instant. Only queries are answered,
on one line. A command that's refused gets no reply: it queues an error, and the rest of its line is
skipped. Write a keyword in full or as just its capitals, in either case. `ch` is `CH1`, `CH2` or
`CH3`, and `n` is a load's place on its channel, from 1. Numbers are like `4.7e-3`, with no units.

| Command | What it does |
|-|-|
| `VOLTage ch,volts`, `CURRent ch,amps` | Sets the voltage or the current limit. They start at 0 V and 1 A |
| `VOLTage:RAMP ch,volts,seconds`, `CURRent:RAMP ch,amps,seconds` | Moves that setting there in a straight line, starting now |
| `VOLTage:PROTection ch,volts`, `CURRent:PROTection ch,amps` | Sets the measurement above which the channel trips. They start at their highest, 33 V and 3.3 A |
| `OUTPut ch,ON` or `OFF` | Switches the channel and its partners |
| Any of those with `?` and just `ch` | Reads it back. A ramp gives its seconds left, and `OUTPut?` gives 1 or 0 |
| `MEASure? ch` | Volts, amps and mode |
| `MEASure:VOLTage? ch`, `MEASure:CURRent? ch`, `OUTPut:MODE? ch` | Just one of those. The mode is `CV`, `CC` or `OFF` |
| `MEASure:TOTal? ch` | Like `MEASure?`, across the channel and its partners |
| `OUTPut:PROTection:TRIPped? ch` | `OVP`, `OCP` or `NONE` |
| `OUTPut:PROTection:CLEar ch` | Clears the trips of the channel and its partners, which stay off |
| `JOIN SERies,ch,ch[,ch]` | The voltages add, and the channels share one current limit |
| `JOIN PARallel,ch,ch[,ch]` | The current limits add, and the channels share one voltage |
| `SEParate`, `JOIN?` | Undoes the join, or shows it |
| `LOAD:RESistor ch,ohms` | Adds a load, in parallel with the channel's others, up to 16. Use 0.001 for a short |
| `LOAD:DIODe ch,knee volts,ohms` | Exponential below its knee. `ohms` is in series, here and in the next two |
| `LOAD:CAPacitor ch,farads,ohms[,volts]` | It starts at 0 V unless you say |
| `LOAD:BATTery ch,empty volts,full volts,amp hours,ohms,percent` | Its voltage is a straight line from empty to full |
| `LOAD? ch`, `LOAD:REMove ch,n`, `LOAD:CLEar ch` | Lists the loads as they are now, or removes the nth or all |
| `LOAD:RATing ch,n,volts,amps,watts[,seconds[,OPEN or SHORt]]` | Replaces an unburned load's rating. Each limit is up to 1e6, or `NONE`. The load burns once it has been over for those seconds without a break, and then draws nothing or acts as 0.001 ohms. The defaults are 0 and `OPEN` |
| `LOAD:RATing? ch,n` | Reads it back. A new load gives `NONE,NONE,NONE,0.000000,OPEN` |
| `LOAD:STATe? ch,n` | `OK`, or the cause and the time, as in `BURNED,AMPS,1.500000` |
| `LOAD:BURNed?` | Counts the burned loads on all channels, for a script's last check |
| `LOAD:PEAK? ch,n` | The highest volts, amps and watts that the load has seen, rated or not, until it burned |
| `LOAD:PEAK:CLEar ch` | Restarts the peaks of the channel's unburned loads from their present readings |
| `SIMulation:PAUSe ON` or `OFF`, `SIMulation:PAUSe?` | Stops simulated time from following the real clock |
| `SIMulation:ADVance seconds`, `SIMulation:TIME?` | Lets that much time pass at once, or reads the time |
| `SYSTem:ERRor?`, `SYSTem:ERRor:COUNt?`, `*CLS` | Takes the oldest error, counts them, or drops them all. Trips and burns are queued too |
| `*RST` | Switches off, clears trips, separates and restores the settings. Loads, saved setups, errors and time stay |
| `*SAV slot` | Stores the setup in a slot from 0 to 9: the join, and each channel's voltage, current limit, protection levels and switch. A ramp is saved at the level that it has reached, and carries on |
| `*RCL slot` | Puts that setup back all at once, and stops every ramp. Loads, trips, errors and time stay. It's refused if the slot was never saved (203), if it would change the join of a channel that stays on (201), or if it would switch on a tripped one (202) |
| `*IDN?`, `*OPC?` | Names the instrument, or answers 1 without waiting for ramps |

src/errors.stet lists the error numbers, and NOTES.md has the finer rules.

## How sure is it?
### What is proved
These hold for any command once it's been parsed, provided that it finishes without a panic.

Outputs:
- A live output is CV, at exactly its set voltage, if its loads would draw no more than its limit
  there, or a picovolt away. Otherwise it's CC, at exactly the limit, in the direction that they
  draw. In series the channels' voltages add, and in parallel their limits do.
- `MEASure?` shows the channel's own reading: exactly its set voltage in CV, exactly its limit in CC,
  never more than that limit, and no current while it's off. A channel never gives current above its
  set voltage, or takes it in below. A joined channel shows its share.
- Partners are on or off together. Only `OUTPut`, `*RST`, `*RCL` and trips switch a channel.
- A channel's join only changes while it's off. `*RST` and `*RCL` may switch it off and then change
  its join, or `*RCL` may change its join and then switch it on.
- Joined channels have one setting in common, which `JOIN` starts at the lowest of theirs.
- A ramp stays between its ends, keeps time even through a trip, and is exactly on its target once
  its time is up.

Trips and burns:
- At the end of each command and each passage of time, no live channel measures more than 1e-6 over
  a protection level. A channel only trips when it does.
- A trip turns off the channel and its partners. Until it's cleared, neither that channel nor any
  that's joined to it is on.
- At the end of each command and each passage of time, an unburned load is counting toward a burn
  exactly when it's over its rating, and none is overdue. Trips come before burns.
- A tripping output's loads are judged at a voltage that puts no channel more than 1e-6 over a
  protection level, unless they would be past one even with the output off.
- A load only burns while it's over its rating and its count has run out, and the cause is the first
  limit that it's over. A count never runs faster than the clock, and an unrated load never burns.
- An unburned load's peaks are at least its present readings, and only `LOAD:PEAK:CLEar` lowers them.
- A burned load never changes until it's removed.

Setups:
- `*SAV` stores the present setup in its slot and changes nothing else. Nothing else changes a slot.
- `*RCL` restores all of its slot's setup, stops every ramp and clears no trip. Nothing trips, burns
  or records a peak until the whole setup is in place.

Errors:
- Each refusal, trip and burn enters the error queue once, behind the errors already there, unless
  the queue is full. A full queue keeps what it has and marks the loss. Only `SYSTem:ERRor?`, which
  takes the oldest, and `*CLS` remove any.
- Trips and burns are queued by their times, and those between lines go ahead of the next line's
  errors.
- A command that's refused changes nothing but the error queue, and nothing more of its line is run.
  One that parses is refused only for a live channel, a trip, a 17th load, a missing one, rating a
  burned one, or recalling an empty slot.
- Serving a connection queues one error about its end at most, and so does turning one away.

Commands and time:
- A command changes only the settings, protection levels, loads and ratings that it's meant to,
  though a trip or a burn may follow. A query changes nothing, apart from `SYSTem:ERRor?`.
- `*RST` leaves every channel off and separated, and keeps the loads, errors, time and pause.
- Time only charges a load, raises its peaks, runs its count or burns it. It never changes its kind,
  ohms, farads or rating.
- When the supply catches up with the real clock, it simulates exactly the time that it's behind, or
  none if it's paused.
- A number is only accepted if it's within its argument's range.

### What is checked as it runs
The other ranges and indexes, such as those in the simulation's arithmetic, are checked each time
that they're used. A failure would undo the line and end its connection. Nothing proves that a
simulation ends, so a line has a CPU limit.

### What is only tested
- An advance notices a peak that comes and goes, and finds the moment at which a level or a rating
  is crossed. One long advance is compared with many short ones, at currents down to nanoamps.
- Each load draws the right current, burned or not, and charges at the right rate.
- An output in CC moves to the right voltage, and takes the nearest when several would do. A series
  stack divides a voltage that's above its setting as it should.
- A ramp is a straight line.
- Every trip takes its loads all the way to its level.
- A load that stays over its rating burns on time, and its peaks are no higher than it really
  reached.
- The trips and burns within one instant are queued in the right order.
- A refused command gives the right error, and each error has the right number and wording.
- A line that's too long, or is lost with its connection, leaves the right error. The listener never
  treats a connection as both served and turned away.
- A line that's stopped loses no earlier reply, and a long silence is simulated in spite of the CPU
  limit. The supply keeps track of the real clock between lines.
- Commands are parsed correctly and run in turn, and their arguments have the right ranges, such as
  up to 30 V and 3 A.
- Numbers are written to four places. Queries other than measurements and `SYSTem:ERRor?`, such as
  `OUTPut?` and `LOAD:BURNed?`, give the right replies.

Besides the examples, src/model.tests runs random commands and passages of time on a plain model
with resistors, capacitors, batteries, ramps, ratings and setups, and compares what the queries
show. Diodes and a battery's ends aren't in that model, and are tested on their own. Other tests
cover transients against exact answers, clients that race, connections that end in different ways,
and the built server with 256 clients and 48 loads that all burn.

## The source
- `main` starts the server, and `talk` serves a connection.
- `command` and `arguments` read a command's text, and `instrument` runs it. Its part `replying`
  answers queries, and its part `queuing` has the rules for the queue in `errors`. `rules` says what
  each command may change.
- `supply` holds the `channel`s with their `setting`s, the `switchboard` and the saved setups. Its
  parts are `measuring`, `saving`, `advancing`, which lets time pass, and `judging`, which trips
  outputs and burns loads at one instant.
- An `output` is one or more channels, and `regulator` finds its operating point against each `load`.
- `transient` steps an output through time. Its part `sample` reads the output, `step_error` judges
  a step's length, and `peaks` finds the highest readings.
- A `component` is a load on the bench, which is judged by its `stress` and its `rating`.

AGENTS.md says where each kind of test goes. To check everything, run `stet prove --thorough` and
then `stet test --thorough --scripts`.
