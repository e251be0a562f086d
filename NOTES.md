# Notes

## Open questions about the spec
- Does a level stop the loads of a tripping output if they start on it, but don't pass it? The
  ticket says to stop where a channel first reads a level, but then a level of 0 A would save a 5 V
  diode from 12 V, though 10.9 V burns it. That would break rule 13, so they go on until a level
  would be passed. Likewise, a level of 12 V doesn't stop a 12 V battery from being pulled down.
- Should a client that resets its connection queue -360, even if it has read every reply? A reset
  discards what the client has yet to transmit, and the supply can't tell whether that was anything.
  So by rule 14 it does. An ordinary close doesn't.
- Should a web page's request queue -360? It doesn't, since it isn't a script's command, and any
  page could then fill the queue.

## Rules that must always hold
1. An output holds its set voltage unless that would exceed its current limit.
2. No more than the current limit ever flows, in either direction.
3. Channels can't be joined or separated while live.
4. A trip on one channel turns off its partners. Until it's cleared, nothing joined to it is on.
5. An output that's over a protection level for a microsecond trips, whether or not anyone is
   measuring it, and however the time is split into advances.
6. Errors are read back once each, oldest first.
7. A command that's refused changes nothing but the error queue.
8. A load that's over its rating for its time burns, whether or not anyone is measuring, and however
   the time is split into advances. No other load ever burns.
9. A burned load stays burned until it's removed, and is reported once.
10. Once a burn has played out, every output still keeps its current limit and its protection.
11. Nothing trips, burns or records a peak because of a setup that's only partly recalled.
12. A saved setup changes only when its slot is saved again.
13. Protection saves a load only from what lies beyond its level.
14. A command that reaches the supply is run, or the error queue shows that something was refused or
    lost.

## Other rules
- An output takes current in too, up to the same limit, from a load that's above its set voltage.
- "Live" means switched on. A channel that's off may be joined even if a battery or a charged
  capacitor keeps a voltage on its terminals.
- All connections share one error queue. An error that one client has read is gone for the others.
- Every load on any of the joined channels is wired across the whole joined output. A series stack
  has no center tap.
- When the connections run out, a new client evicts one that has been silent for 5 s. How many fit
  depends on the limit on open files. If none has, the new client is turned away, and queues -360 if
  it sends anything within half a second. In a flood of them, some are reset with no error.
- A line may have 1,024 bytes. A longer one queues just error -363, and closes the connection.
- A connection is closed after 48 hours of silence, or a minute in the middle of a line. Closing one
  leaves the outputs as they are. A line with no newline isn't run.
- A connection queues one -360 if it ends with a line unfinished or undone, or if it breaks, as when
  it's reset or its client reads nothing for a minute. A client that ends every line and reads every
  reply causes no error, whether it closes or is closed for its silence.
- Lines that arrive together may be answered together, once the last has run. If a client closes
  without reading its replies, its later lines may not be run. It may queue -360 even if they were.
- Each command after a semicolon is spelled from its start, where SCPI would carry on from the last.
- The queue holds 256 errors. Then one -350 stands for all those that were lost.
- A channel takes 16 loads. Ohms are from 0.001 to 1e9, farads from 1e-12 to 1e4, amp hours from
  0.001 to 1e4, a load's volts up to 100, and a diode's knee at least 0.1 V.
- Loads that draw exactly the limit leave an output in CV. So that rounding can't change that, it's
  only CC if its voltage would have to move by more than a picovolt.
- Where several voltages keep to the limit, a live output takes the one nearest its setting. So a
  12 V diode under a limit of 0 A sits at 11 V, if it's set that high, and at 0 V once it's off.
- A ramp or an advance takes up to 1e6 s. Time is counted in microseconds, so a transient that's
  over in a few milliseconds or less is only approximate. `SIM:TIME?` stops at about 36,000 years,
  though the simulation goes on.
- A ramp runs whether or not its output is on, even after a trip. A new setting or ramp replaces it.
- An output that's off passes no current, but its loads still act on each other, and it measures
  their voltage. A current that flows into an output is negative.
- A diode draws nothing at all when it's more than 1 V below its knee.
- Past empty or full, a battery's voltage runs away within one percent, to 0 V or to 100 V.
- Only a live channel trips, at once, when its own reading is over the level by more than 1e-6. So
  an inrush trips, and a current that's held exactly at the level doesn't. If both levels are passed
  at once, it's an overvoltage. Trips in the same microsecond are queued in the order of their
  channels.
- A peak shorter than a microsecond may not trip, burn or be recorded, unless it's there at the
  instant of a command. Nor may one that passes a level or a rating by just a few millionths.
- There's one joined group at most, and a new join replaces it. The setting that its channels share
  starts at the lowest of theirs, which stops any ramp of it. They keep it when they're separated.
- Joined channels divide the other quantity in proportion to their settings. In series, any voltage
  that the loads add above the set one lifts the lowest channels first. A stack that's off
  divides its voltage evenly.
- A trip stays with its channel: a new partner can't be switched on, and a separated one can.
- A load's volts are those across its whole output, its amps are its own in either direction, and
  its watts are their product. It's over when any of them passes its limit by more than 1e-6.
- A load burns once it has been over for its seconds without a break, though the limit that it's
  over may change. The cause is the first of volts, amps and watts that's over as it burns.
- A new rating restarts the count, even if it's the same one. So does any break, even one that takes
  no time, between two commands or two rounds of burns.
- When an output trips, its loads move from the voltage that they'd have with it off toward the one
  that trips it, with nothing charging, until one of its channels is at a protection level. They're
  judged there, and their peaks taken, and then the output is off. That takes no time, so a rating's
  seconds can still save a load. If they start past a level, nothing is added.
- At any instant, trips come first. Loads are judged, and peaks taken, at the level if their output
  has just tripped, and then on what's left, whether it's on or off. An output's loads that are due
  burn together, which ends its round, and rounds repeat until nothing more happens. Trips and burns
  are queued by time, then by round across all the outputs, trips first, then by channel and place.
- A burned load keeps its place, and the charge and peaks that it had as it burned. A burn itself
  switches nothing off. Switching off, even by `*RST`, can burn a load that the output was holding
  below a battery's voltage.
- Ratings, peaks, counts and burns belong to the load. They follow it when an earlier one is removed,
  and outlast `*RST`, `*CLS`, clearing a trip, joining and separating.
- A trip is no part of a setup. A tripped channel is saved as off, and a recall clears no trip.
- A recall that would change the join of a channel that's on both now and in the setup is refused
  with 201. If the channel is off in either, the recall goes ahead.
- A recall that would switch on a channel that's tripped, or whose partner in the setup is, is
  refused as a whole with 202.
- A recall that could be refused for several reasons gives the first of 203, 201 and 202.
- A recall is no break for a load that's over its rating both before and after it.
- Other clients, and a shutdown, wait while a line runs. An advance of 48 loads can take seconds. A
  line that computes for 10 s is undone, and its connection is reset once the replies to its earlier
  lines have been sent. Simulating the silence before a line doesn't count toward that.
