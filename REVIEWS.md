# Reviews

## 2027-01-07, of 915a3e5
One bug was found, in the simulation. None was found in `*SAV` or `*RCL`.

### What was tried
All of it ran on the built server, over sockets.
- The ticket's seven cases, odd slots and numbers, bytes that aren't text, and the longest line.
- About 260,000 random circuits with joins, ramps, protection and ratings, each run as one advance
  and then as many. A few times were also checked against exact answers.
- Readings that sit exactly on a level, a rating or its margin. None was slow to simulate.
- Eight clients saving and recalling at once, clients that close early, a full error queue, and a
  recall on a fresh server.
- 48 loads, with lines queued for over 30 s while others waited, and a line over the CPU limit.

### Bug 1: an advance can step over a long overvoltage, so nothing trips or burns
A 3.3 V rail with 100 nF on it is fed by 12 V through 1 megohm, and the script ramps the current
limit up from 0. On a fresh server, send:

    SIM:PAUS ON
    LOAD:CAP CH1,100e-9,0.1,3.3;LOAD:BATT CH1,12,12,1,1e6,50
    VOLT CH1,3.3;CURR CH1,0;OUTP CH1,ON;CURR:RAMP CH1,0.01,100

Until the limit can take in the 8.7 microamps, the rail rises. It passes 3.6 V after 3.6 ms, peaks
at 5.74 V, and stays over 3.6 V for 132 ms. A separate calculation in steps of a microsecond gives
those numbers, and the program itself shows the rise if it's measured every 20 ms.

Then send one of these lines, each after a fresh start:

| Line | The right answer | What it did |
|-|-|-|
| `VOLT:PROT CH1,3.6;SIM:ADV 1;MEAS? CH1` | `11.9996,0.0000,OFF`, and error 301 | `3.3000,0.0000,CV`, and no error |
| `LOAD:RAT CH1,1,3.6,NONE,NONE;SIM:ADV 1;LOAD:BURN?` | `1`, and error 401 | `0`, and no error |
| `SIM:ADV 1;LOAD:PEAK? CH1,1` | `5.7406,0.0000,0.0000` | `3.3000,0.0000,0.0000` |

With `SIM:ADV 0.05;SIM:ADV 0.95` in place of `SIM:ADV 1`, all three give the right answer. The trip
also comes in real time, and in one advance of 0.2 s. It's missed in one of 0.5, 2, 10 or 100 s.

This breaks rules 5 and 8 of NOTES.md: an output that's over a level trips, and a load that's over
its rating burns, whether or not anyone is measuring, and however the time is split. The allowance
there for transients of a few milliseconds doesn't cover 132 ms. A script that would have burned the
board ends with "No error". It was only seen with microamps and a limit that ramps up from 0.

### For the owner to decide
Each was seen, and could hurt a user, but may be what you want.
1. **A refused recall leaves the old voltages on.** With CH1 tripped and CH2 live at 24 V, recalling
   a setup that has both on at 5 V queues 202, and CH2 stays at 24 V. With a live 48 V stack,
   recalling a setup that has CH1 on alone at 5 V queues 201, and the stack stays on. There's no
   reply, so only a script that reads the errors finds out. NOTES.md asks about both.
2. **A late trip burns more than a very small capacitor.** README.md warns of 100 nF, but the
   overshoot reaches every load on the rail. `LOAD:RES CH1,100;LOAD:CAP CH1,1e-6,0.01;`
   `LOAD:RAT CH1,1,6.3,NONE,NONE;VOLT:PROT CH1,6.1;CURR CH1,3;VOLT CH1,12;OUTP CH1,ON;SIM:ADV 1`
   trips, and still burns the resistor at 8.82 V.
3. **Times are less exact than their six places, and depend a little on the split.**
   `LOAD:CAP CH1,1,0.001;LOAD:RES CH1,100;VOLT CH1,30;CURR CH1,0.05;OUTP CH1,ON;`
   `LOAD:RAT CH1,2,4.999,NONE,NONE` should burn after 851.83 s. It took 851.972 s in one advance of
   2,000 s, and 851.981 s in seven equal ones. With a limit of 0 A, which is passed at a microamp,
   the split decided in one random circuit whether a load burned at all. NOTES.md gives no tolerance.
4. **A break shorter than a microsecond may not restart a count.** NOTES.md says that only of peaks.
   `LOAD:CAP CH1,1,0.1;LOAD:RAT CH1,1,NONE,0,NONE,3;CURR CH1,3;OUTP CH1,ON;VOLT:RAMP CH1,2,2;`
   `SIM:ADV 2;VOLT:RAMP CH1,0,2;SIM:ADV 2` burns at 3 s, though the current passed through 0. With
   0.2 ohms it doesn't burn.
5. **A command can be dropped with no error in the queue.** That happens to a last line with no
   newline, and to a line that computes for 10 s, whose connection is reset. An `OUTP CH1,OFF` in
   such a line leaves the output on.
6. **A full queue loses a trip.** After 256 unread errors, a trip shows there only as -350.
7. **Leaked connections cut off a script that's sleeping.** With 128 open files allowed, 80 newcomers
   evicted a client that had been silent for 6 s. Its output stayed on.

## 2027-01-07, a second review, of 0e2be81
No new bug was found. Bug 1 above is still there, and its first line still gives no trip.

### What was tried
All of it ran on the built server, over sockets, and aimed at what the first review left out.
- About 28,000 advances against a separately written integrator, with diodes, batteries past both
  ends, ramps, and outputs that are off. Readings, charges and peaks agreed within 0.003, or 0.3%
  for a large peak. The exceptions were item 13 below, and two sharp peaks where a finer calculation
  showed that the program was right.
- False alarms: 128,000 capacitors charged to exactly their rating or protection level, or with
  neither, and 4,000 ramps that draw exactly a current level or 1% under it. None tripped or burned,
  and no capacitor's peak passed the set voltage.
- 40,000 circuits, each run on one channel, in series and in parallel, with its loads shuffled
  between the channels. The totals and peaks agreed.
- 114,000 circuits of up to 16 loads, with values at the ends of their ranges, looking for a stall
  or a panic. No advance took over 2 s.
- The real clock: eight clients polling a charging capacitor while the server was frozen for 3 s,
  and a burn and a trip during 75 s of silence. The times and readings were right.
- The wire: 300,000 lines at once, 100 MB of replies to a slow reader, a half-closed connection, a
  reply just ahead of an overlong line, lines at the limit with CRLF, and an HTTP request, which is
  dropped without running its body.

### For the owner to decide
These carry on from the list above. Each follows README.md or NOTES.md, but could hurt a user.
8. **A worse mistake can pass where a smaller one burns.** After `LOAD:RES CH1,100;`
   `LOAD:RAT CH1,1,3.6,NONE,NONE;VOLT:PROT CH1,12;OUTP CH1,ON`, `VOLT CH1,11` burns the 3.6 V part.
   `VOLT CH1,24` only trips, and leaves `LOAD:BURN?` at 0 and the peak at 0 V, because trips come
   first. A real output would pass 3.6 V on its way to 12 V, as a ramp of 1 ms does here, which burns
   it. So protection that's set far too high seems to have saved the board.
9. **A script that's sent without reading the replies can lose its end.** Send `OUTP CH1,ON`, 1,000
   lines of `MEAS? CH1` and `OUTP CH1,OFF`, which is 10 KB, and close. The output stayed on every
   time, with no error queued. With 500 lines it went off every time.
10. **A refusal skips a switch-off later in its line.** `VOLT CH2,31;OUTP CH1,OFF;OUTP? CH1` queues
    -222, leaves CH1 live, and sends no reply, so the script waits for one.
11. **A second client can take a script's errors.** If a monitor asks `SYST:ERR?` after a trip, the
    script's own check gives `0,"No error"`.
12. **An output that's on at 0 V drains a battery with no warning.** `LOAD:BATT CH1,3,4.2,2,0.1,50;`
    `OUTP CH1,ON;SIM:ADV 7200` leaves the cell at 0 V, with no error. `LOAD?` shows -1 percent, which
    `LOAD:BATT` doesn't accept. Ratings are only upper limits, so none can say that it ran too low.
13. **With a limit of 0 A, a lone diode's voltage jumps.** After `LOAD:DIOD CH1,12,1;CURR CH1,0;`
    `OUTP CH1,ON`, a setting of 10.9 V measures `10.9000,0.0000,CV`, and 11.1 V measures
    `0.0000,0.0000,CC`. So a ramp down from 12 V records a peak of 11 V, and a steady 12 V gives none.
14. **Microamps are simulated, but can't be read.** After `CURR CH1,0.00002`, `CURR? CH1` gives
    `0.0000`, and so does any measured current under 50 microamps, such as a sleeping board's.
