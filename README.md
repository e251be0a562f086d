# Bench Power Supply

A simulated three-channel programmable supply, for debugging test scripts without burning boards.
It takes SCPI-style commands over TCP. You describe the loads, and it works out whether each output
is at constant voltage (CV) or constant current (CC). Each channel gives up to 30 V and 3 A.

    stet build
    tmp/main --listen 127.0.0.1:5025

Then connect with `nc 127.0.0.1 5025`, or any raw socket. Here `>` marks what you send:

    > LOAD:RES CH1,10; VOLT CH1,5; CURR CH1,1; OUTP CH1,ON; MEAS? CH1
    5.0000,0.5000,CV
    > VOLT CH1,12; MEAS? CH1
    10.0000,1.0000,CC
    > JOIN SER,CH1,CH2
    > SYST:ERR?
    201,"Channel is live;JOIN SER,CH1,CH2"

This charges a 2 Ah lithium cell for two hours, without the wait:

    > SIM:PAUS ON; LOAD:BATT CH2,3,4.2,2,0.12,0; VOLT CH2,4.2; OUTP CH2,ON
    > SIM:ADV 3600; MEAS? CH2; LOAD? CH2
    3.7200,1.0000,CC;"BATT 3,4.2,2,0.12,50.0000"
    > SIM:ADV 3600; MEAS? CH2
    4.2000,0.3679,CV

All connections share one supply. There's no sign-in, and nothing is saved.

## Commands
A line holds commands between semicolons, and they run at one instant. Only queries are answered,
on one line. A command that's refused gets no reply: it queues an error, and the rest of its line is
skipped. Write a keyword in full or as just its capitals, in either case. `ch` is `CH1`, `CH2` or
`CH3`. Numbers are like `4.7e-3`, with no units.

| Command | What it does |
|-|-|
| `VOLTage ch,volts`, `CURRent ch,amps` | Sets the voltage or the current limit. They start at 0 V and 1 A |
| `VOLTage:RAMP ch,volts,seconds`, `CURRent:RAMP ch,amps,seconds` | Moves that setting there in a straight line, starting now |
| `VOLTage:PROTection ch,volts`, `CURRent:PROTection ch,amps` | Sets the measurement above which the channel trips. They start at their highest, 33 V and 3.3 A |
| `OUTPut ch,ON` or `OFF` | Switches the channel and its partners |
| Any of those with `?` and just `ch` | Reads it back. A ramp gives its seconds left, and `OUTPut?` gives 1 or 0 |
| `MEASure? ch` | Volts, amps and mode |
| `MEASure:VOLTage? ch`, `MEASure:CURRent? ch`, `OUTPut:MODE? ch` | Just one of those. The mode is `CV`, `CC` or `OFF` |
| `MEASure:TOTal? ch` | Like `MEASure?`, across the channel and its partners |
| `OUTPut:PROTection:TRIPped? ch` | `OVP`, `OCP` or `NONE` |
| `OUTPut:PROTection:CLEar ch` | Clears the trips of the channel and its partners, which stay off |
| `JOIN SERies,ch,ch[,ch]` | The voltages add, and the channels share one current limit |
| `JOIN PARallel,ch,ch[,ch]` | The current limits add, and the channels share one voltage |
| `SEParate`, `JOIN?` | Undoes the join, or shows it |
| `LOAD:RESistor ch,ohms` | Adds a load, in parallel with the channel's others. Use 0.001 for a short |
| `LOAD:DIODe ch,knee volts,ohms` | Exponential below its knee. `ohms` is in series, here and in the next two |
| `LOAD:CAPacitor ch,farads,ohms[,volts]` | It starts at 0 V unless you say |
| `LOAD:BATTery ch,empty volts,full volts,amp hours,ohms,percent` | Its voltage is a straight line from empty to full |
| `LOAD? ch`, `LOAD:REMove ch,n`, `LOAD:CLEar ch` | Lists the loads as they are now, or removes the nth or all |
| `SIMulation:PAUSe ON` or `OFF`, `SIMulation:PAUSe?` | Stops simulated time from following the real clock |
| `SIMulation:ADVance seconds`, `SIMulation:TIME?` | Lets that much time pass at once, or reads the time |
| `SYSTem:ERRor?`, `SYSTem:ERRor:COUNt?`, `*CLS` | Takes the oldest error, counts them, or drops them all. Trips are queued too |
| `*RST` | Switches off, clears trips, separates and restores the settings. Loads, errors and time stay |
| `*IDN?`, `*OPC?` | Names the instrument, or answers 1 without waiting for ramps |

src/errors.stet lists the error numbers, and NOTES.md has the finer rules.

## How sure is it?
**Proved**
- An operating point is CV, at exactly the voltage asked for, if the loads would draw no more than
  the limit there. Otherwise it's CC, at exactly the limit. It never passes more than the limit, or
  drives current out above the set voltage. What the loads draw, where the voltage falls in CC, and
  how channels' settings and readings make up an output are only tested.
- A channel is never joined or separated while it's on, and a valid join is refused only for that.
- Partners are on or off together. A trip turns them all off, and while the channel is tripped
  neither it nor its partners can be on. Noticing that a level was passed is only tested.
- A ramp stays between its ends, and is exactly on its target once its time is up.
- The error queue gives back each error once, oldest first, and marks any that didn't fit. Putting
  refusals and trips into it in the right order is only tested.
- A command that's refused changes nothing but the error queue.

**Only tested:** the above jobs, parsing and replies, by examples and against a plain model of the
commands; capacitors, batteries and ramps through time, against exact answers and a plain
simulation; clients that race; and the built server with 256 clients and 48 loads.

## The source
`talk` serves a connection, `command` and `arguments` read its text, and `instrument` runs it.
`supply` holds the `channel`s with their `setting`s, and the `switchboard`. An `output` is one or
more channels. `regulator` finds its operating point against each `load`, and `transient` runs it
through time.
