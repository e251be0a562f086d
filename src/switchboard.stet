// Which channels are joined, which are on, and which have tripped.
import ./channel { ChannelId, Quantity, channel_count }
import ./errors { Code }

pub table Coupling | label: Str {
  series           | "SER"
  parallel         | "PAR"
}

// Three channels are too few for two groups at once.
pub data Group { coupling: Coupling, has: [Bool; channel_count] }

pub fn Group.members(self) -> List<ChannelId> {
  var found = List<ChannelId>()
  for id in 0..channel_count {
    if @has[id] { found.push(id) }
  }

  found
}

pub type Switchboard {
  pub readonly group: Group? = none,
  pub readonly is_on: [Bool; channel_count] = [false; channel_count],
  pub readonly trips: [Quantity?; channel_count] = [none, none, none],
}
  // While a channel is tripped, it's off and so are its partners.
  claim every a in 0..channel_count {
    every b in 0..channel_count {
      if @trips[a] is not none and are_partners(@group, a, b) { not @is_on[b] }
    }
  }

  // Partners are on together or off together.
  claim are_switched_together(@group, @is_on)

  // A channel that stays live through a change isn't joined or separated by it.
  claim every method {
    every id in 0..channel_count {
      if (old self).is_on[id] and @is_on[id] {
        group_of(@group, id) == group_of((old self).group, id)
      }
    }
  }

  // Nor is one that's live before or after it, unless the change switches and rewires at once.
  claim every method except [restore] {
    every id in 0..channel_count {
      if (old self).is_on[id] or @is_on[id] {
        group_of(@group, id) == group_of((old self).group, id)
      }
    }
  }

  // A trip lasts until it's cleared.
  claim every method except [clear_trips] {
    every id in 0..channel_count {
      if (old self).trips[id] is not none { @trips[id] is not none }
    }
  }

pub fn Switchboard.new() -> Switchboard { Switchboard {} }

pub fn group_of(group: Group?, id: ChannelId) -> Group? {
  if group is some(joined) and joined.has[id] { joined } else { none }
}

// A channel counts as its own partner.
pub fn are_partners(group: Group?, a: ChannelId, b: ChannelId) -> Bool {
  claim result == (a == b or (group_of(group, a) is not none and group_of(group, b) is not none))

  a == b or (group is some(joined) and joined.has[a] and joined.has[b])
}

pub spec fn are_switched_together(group: Group?, is_on: [Bool; channel_count]) -> Bool {
  every a in 0..channel_count {
    every b in 0..channel_count {
      if are_partners(group, a, b) { is_on[a] == is_on[b] }
    }
  }
}

// Returns the channels that make up this channel's output, in order, including itself.
pub fn Switchboard.partners(self, id: ChannelId) -> List<ChannelId> {
  claim 1 <= result.size <= channel_count
  claim every other in 0..channel_count { result.has(other) == are_partners(@group, id, other) }
  claim every at in 1..result.size { result[at - 1] < result[at] }

  group_of(@group, id)?.members() else [id]
}

pub fn Switchboard.switch_on(edit self, id: ChannelId) {
  claim fails == any other in 0..channel_count {
    are_partners(@group, id, other) and @trips[other] is not none
  }

  claim if fails { self == old self } else { is_switched(old self, self, id, true) }

  for other in 0..channel_count {
    if are_partners(@group, id, other) and @trips[other] is not none { fail Code.still_tripped }
  }

  for other in 0..channel_count {
    if are_partners(@group, id, other) { @is_on[other] = true }
  }
}

pub fn Switchboard.switch_off(edit self, id: ChannelId) {
  claim is_switched(old self, self, id, false) and @trips == (old self).trips

  for other in 0..channel_count {
    if are_partners(@group, id, other) { @is_on[other] = false }
  }
}

pub fn Switchboard.trip(edit self, id: ChannelId, cause: Quantity) {
  claim is_switched(old self, self, id, false) and @trips[id] == cause
  claim every other in 0..channel_count {
    if other != id { @trips[other] == (old self).trips[other] }
  }

  @switch_off(id)
  @trips[id] = cause
}

// Clears the trips of the channel and its partners, which stay off.
pub fn Switchboard.clear_trips(edit self, id: ChannelId) {
  claim @is_on == (old self).is_on
  claim every other in 0..channel_count {
    @trips[other] == if are_partners(@group, id, other) { none } else { (old self).trips[other] }
  }

  for other in 0..channel_count {
    if are_partners(@group, id, other) { @trips[other] = none }
  }
}

// The channel and its partners have been switched, and no other channel has.
spec fn is_switched(was: Switchboard, now: Switchboard, id: ChannelId, is_on: Bool) -> Bool {
  now.group == was.group and every other in 0..channel_count {
    now.is_on[other] == if are_partners(was.group, id, other) { is_on } else { was.is_on[other] }
  }
}

// Replaces the group. With none, every channel stands alone.
pub fn Switchboard.rewire(edit self, group: Group?) {
  claim fails == any id in 0..channel_count {
    @is_on[id] and (group_of(group, id) is not none or group_of((old self).group, id) is not none)
  }

  claim if fails { self == old self } else { @group == group and @is_on == (old self).is_on }

  for id in 0..channel_count {
    is_involved = group_of(group, id) is not none or group_of(@group, id) is not none
    if is_involved and @is_on[id] { fail Code.channel_is_live }
  }

  @group = group
}

// Replaces the group and every switch at once. A channel that this switches on or off may be joined
// or separated too, since that can be done while it's off. One that stays on may not.
pub fn Switchboard.restore(edit self, group: Group?, is_on: [Bool; channel_count]) {
  proved require are_switched_together(group, is_on)

  claim fails == (old self).refuses(group, is_on)
  claim @trips == (old self).trips
  claim if fails { self == old self } else { @group == group and @is_on == is_on }

  for id in 0..channel_count {
    is_rewired = group_of(group, id) != group_of(@group, id)
    if is_rewired and @is_on[id] and is_on[id] { fail Code.channel_is_live }
  }

  var next = Switchboard { group, trips: @trips }
  for id in 0..channel_count {
    if is_on[id] { next.switch_on(id) }
  }

  self = next
}

pub spec fn Switchboard.refuses(self, group: Group?, is_on: [Bool; channel_count]) -> Bool {
  any id in 0..channel_count {
    is_rewired = group_of(group, id) != group_of(@group, id)
    is_on[id] and (@trips[id] is not none or (is_rewired and @is_on[id]))
  }
}
