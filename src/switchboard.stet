// Which channels are joined, and which are on.
import ./channel { ChannelId, channel_count }
import ./errors { Code }

pub table Coupling | label: Str {
  series           | "SER"
  parallel         | "PAR"
}

// Three channels are too few for two groups at once.
pub data Group { coupling: Coupling, has: [Bool; channel_count] }

pub fn Group.members(self) -> List<ChannelId> {
  var found = List<ChannelId>()
  for id in 0..channel_count {
    if @has[id] { found.push(id) }
  }

  found
}

pub type Switchboard {
  pub readonly group: Group? = none,
  pub readonly is_on: [Bool; channel_count] = [false; channel_count],
}
  // Partners are on together or off together.
  claim every a in 0..channel_count {
    every b in 0..channel_count {
      if are_partners(@group, a, b) { @is_on[a] == @is_on[b] }
    }
  }

  // A channel that's live before or after a change isn't joined or separated by it.
  claim every method {
    every id in 0..channel_count {
      if (old self).is_on[id] or @is_on[id] {
        group_of(@group, id) == group_of((old self).group, id)
      }
    }
  }

pub fn Switchboard.new() -> Switchboard { Switchboard {} }

pub fn group_of(group: Group?, id: ChannelId) -> Group? {
  if group is some(joined) and joined.has[id] { joined } else { none }
}

// A channel counts as its own partner.
fn are_partners(group: Group?, a: ChannelId, b: ChannelId) -> Bool {
  claim result == (a == b or (group_of(group, a) is not none and group_of(group, b) is not none))

  a == b or (group is some(joined) and joined.has[a] and joined.has[b])
}

// Returns the channels that make up this channel's output, in order, including itself.
pub fn Switchboard.partners(self, id: ChannelId) -> List<ChannelId> {
  group_of(@group, id)?.members() else [id]
}

pub fn Switchboard.switch(edit self, id: ChannelId, is_on: Bool) {
  claim every other in 0..channel_count {
    @is_on[other] == if are_partners(@group, id, other) { is_on } else { (old self).is_on[other] }
  }

  for other in 0..channel_count {
    if are_partners(@group, id, other) { @is_on[other] = is_on }
  }
}

// Replaces the group. With none, every channel stands alone.
pub fn Switchboard.rewire(edit self, group: Group?) {
  claim fails == any id in 0..channel_count {
    @is_on[id] and (group_of(group, id) is not none or group_of((old self).group, id) is not none)
  }

  claim if fails { self == old self } else { @group == group and @is_on == (old self).is_on }

  for id in 0..channel_count {
    is_involved = group_of(group, id) is not none or group_of(@group, id) is not none
    if is_involved and @is_on[id] { fail Code.channel_is_live }
  }

  @group = group
}
