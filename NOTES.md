# Notes

## Rules that must always hold
1. An output holds its set voltage unless that would exceed its current limit.
2. No more than the current limit ever flows, in either direction.
3. Channels can't be joined or separated while live.
4. A trip on one channel turns off its partners. Until it's cleared, nothing joined to it is on.
5. An output that's over a protection level for a microsecond trips, whether or not anyone is
   measuring it, and however the time is split into advances.
6. Errors are read back once each, oldest first.
7. A command that's refused changes nothing but the error queue.
8. A load that's over its rating for its time burns, whether or not anyone is measuring, and however
   the time is split into advances. No other load ever burns.
9. A burned load stays burned until it's removed, and is reported once.
10. Once a burn has played out, every output still keeps its current limit and its protection.
11. Nothing trips, burns or records a peak because of a setup that's only partly recalled.
12. A saved setup changes only when its slot is saved again.
13. Protection saves a load only from what lies beyond its level.
14. A command that reaches the supply is run, or the error queue shows that something was refused or
    lost.

## Other rules
These are the rules that neither SPEC.md nor README.md gives.

### Outputs and loads
- "Live" means switched on. A channel that's off may be joined even if a battery or a charged
  capacitor keeps a voltage on its terminals.
- An output takes current in too, up to the same limit, from a load that's above its set voltage.
  That current is shown as negative.
- An output that's off passes no current, but its loads still act on each other, and it measures
  their voltage.
- Where several voltages keep to the limit, a live output takes the one nearest its setting. A diode
  draws nothing at all when it's more than 1 V below its knee. So a 12 V diode under a limit of 0 A
  sits at 11 V, if it's set that high, and at 0 V once it's off.
- Past empty or full, a battery's voltage runs away within one percent, to 0 V or to 100 V.
- Ohms are from 0.001 to 1e9, farads from 1e-12 to 1e4, amp hours from 0.001 to 1e4, a load's volts
  up to 100, and a diode's knee at least 0.1 V. A ramp, an advance or a rating takes up to 1e6 s.
- A ramp runs whether or not its output is on. A new setting or ramp replaces it.

### Joins
- There's one joined group at most, and a new join replaces it. A join stops any ramp of the setting
  that its channels share, and they keep that setting when they're separated.
- Every load on any of the joined channels is wired across the whole joined output. A series stack
  has no center tap.
- Joined channels divide the quantity that adds up in proportion to their settings. In series, any
  voltage that the loads add above the set one lifts the lowest channels first. A stack that's off
  divides its voltage evenly.

### Trips and burns
- A live channel trips at once, on its own reading. So an inrush trips, and a current that's held
  exactly at the level doesn't. If both levels are passed at once, it's an overvoltage.
- A trip stays with its channel: a new partner can't be switched on, and a separated one can.
- When an output trips, its loads move from the voltage that they'd have with it off toward the one
  that trips it, with nothing charging, until any of its channels would pass either of its levels.
  So loads that start on a level, and never pass it, go on to the level that they would pass, and
  loads that start past a level don't move. They're judged there, and their peaks taken, and then
  the output is off. That takes no time, so a rating's seconds can still save a load.
- A load's volts are those across its whole output, its amps are its own in either direction, and
  its watts are their product. It's over when any of them passes its limit by more than 1e-6. Its
  count carries on if the limit that it's over changes, and the cause of a burn is the first of
  volts, amps and watts that's over as it burns.
- A new rating restarts the count, even if it's the same one. So does any break, even one that takes
  no time, between two commands or two rounds of burns. A recall is no break for a load that's over
  its rating both before and after it.
- An instant plays out in rounds, until nothing more happens. In each, trips come first. Loads are
  then judged, and peaks taken, at the level if their output has just tripped, and then on what's
  left, whether it's on or off. An output's loads that are due burn together, which ends its round.
  An instant's trips and burns are queued by round across all the outputs, trips first, and then by
  channel and place.
- A burn itself switches nothing off. Switching off, even by `*RST`, can burn a load that the output
  was holding below a battery's voltage.
- Ratings, peaks, counts and burns belong to the load. They follow it when an earlier one is
  removed, and outlast `*RST`, `*CLS`, clearing a trip, joining and separating. A burned load keeps
  its place, and the charge that it had as it burned.

### Setups
- A tripped channel is saved as off.
- A recall that could be refused for several reasons gives the first of 203, 201 and 202.

### Time
- Seconds go to the nearest microsecond, so a transient that's over in a few milliseconds or less is
  only approximate. A peak shorter than a microsecond may not trip, burn or be recorded, unless it's
  there at the instant of a command. Nor may one that passes a level or a rating by just a few
  millionths.
- `SIM:TIME?` stops at about 36,000 years, though the simulation goes on.

### Lines and connections
- Each command after a semicolon is spelled from its start, where SCPI would carry on from the last.
- Lines that arrive together may be answered together, once the last has run. Other clients, and a
  shutdown, wait while a line runs, and an advance of 48 loads can take seconds.
- All connections share one error queue, which holds 256 errors. Then one -350 stands for all those
  that were lost.
- However a connection ends, the outputs stay as they are, and a line with no newline isn't run. It
  queues one error at most, behind any trips and burns that came before:

  | How it ends | What it queues |
  |-|-|
  | The client closes it, having read every reply. If it shuts down just its sending side, it still gets them | -360 if a line is unfinished |
  | It's closed after 48 hours of silence, or a minute in the middle of a line | -360 if a line is unfinished |
  | The connections run out, and a new client evicts it, which takes 5 s of silence. How many fit depends on the limit on open files | -360 if a line is unfinished |
  | It's turned away, since none could be evicted | -360 if it sends anything within half a second. In a flood, some are reset with no error |
  | It's reset, or its client reads nothing for a minute | -360, even if every reply was read |
  | The client closes it without reading its replies, so its later lines may not be run | -360 if they weren't, and perhaps if they were |
  | A line computes for 10 s, not counting the silence before it. The line is undone, and the connection is reset once the earlier replies have been sent | -360 |
  | A line has more than 1,024 bytes, which closes it | -363 |
  | It's a web page's request, which is closed without being run | Nothing |
