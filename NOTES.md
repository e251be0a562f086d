# Notes

## Open questions about the spec
- **Can an output take current in?** The spec says that an output holds its set voltage unless
  that would exceed its current limit, and makes no exception for a battery or a capacitor that's
  above that voltage. So an output sinks current too, up to the same limit. Many real bench
  supplies can't, and would let the voltage float up.
- **What does "live" mean?** Here it means switched on. A channel that's off may be joined even if
  a battery or a charged capacitor keeps a voltage on its terminals.
- **Whose errors are they?** There's one supply, so there's one error queue, which all connections
  share. An error that one client has read is gone for the others.
- **Where do the loads of joined channels go?** Every load on any of them is wired across the
  whole joined output. A series stack has no center tap.
- **Which instrument is it?** The spec names none. The commands are in the style of SCPI, and each
  channel is rated for 30 V and 3 A.

## Rules that must always hold
1. An output holds its set voltage unless that would exceed its current limit.
2. No more than the current limit ever flows, in either direction.
3. Channels can't be joined or separated while live.
4. A trip on one channel turns off its partners, and they all stay off until it's cleared.
5. An output that goes over a protection level trips, whether or not anyone is measuring it.
6. Errors are read back once each, oldest first.
7. A command that's refused changes nothing but the error queue.
