// Shares the channel among the radios. Each keeps one slot. The rest go to the most urgent first,
// and evenly among equals. Only the radio that's calling can be told anything, so this decides for
// one at a time, and leaves room for what the others will be told when they call.
import json { Json }
import ./schedule { max_pace, Pace }

// A gauge is in a flood's path unless it's calm.
pub table Urgency | rank: Int {
  calm            | 0
  watch           | 1
  flood           | 2
}

pub Urgency is Json

// `pace` is what the radio was last told, and `held` also counts the slots that it's releasing.
pub data Demand { urgency: Urgency, wanted: Pace, pace: Pace, held: Pace, is_silent: Bool }

// While it's in a flood's path, a gauge goes on asking for all that it has.
fn Demand.asked(self) -> Pace {
  if @urgency is :calm { @wanted } else { max(@wanted, @held) }
}

// A calm gauge may never give back what it takes, since it keeps its first slot and may fall silent
// with the rest. So it has to leave a full pace for every radio in a flood's path: a silent one may
// come back, and one on watch will want that when the flood is near.
fn Demand.is_owed_full_pace(self, by: Urgency) -> Bool { by is :calm and @urgency is not :calm }

// How many slots this radio has to get before another, with this urgency, may have `pace` of them.
fn Demand.comes_before(self, urgency: Urgency, pace: Pace) -> Int {
  if @is_owed_full_pace(urgency) { return max_pace }
  if @is_silent { return @held }  // It can't hear of more slots, or give any up.
  if @urgency.rank > urgency.rank { return @asked() }
  if @urgency.rank < urgency.rank { return 1 }

  // When the slots don't divide evenly, those who have the odd ones keep them.
  min(@asked(), if @pace >= pace { pace } else { pace - 1 })
}

// How many slots a calm gauge's swap has to leave for this radio. Another calm one can be told to
// give back all but one at its next call, unless it's silent.
fn Demand.owed_by_calm_swap(self) -> Int {
  if @is_owed_full_pace(:calm) { return max_pace }
  if @is_silent { @held } else { 1 }
}

// How many free slots are kept for this radio, from a radio with this urgency.
fn Demand.reserved_from(self, urgency: Urgency) -> Int {
  if @is_owed_full_pace(urgency) { return max_pace - @held }
  if @is_silent or @urgency.rank <= urgency.rank { 0 } else { @asked() - @held }
}

// How many free slots a radio with this urgency may take now, given how many are free.
fn spare_slots(urgency: Urgency, others: [Demand], free: Size) -> Int {
  claim 0 <= result <= free
  claim if urgency is :flood { result == free }
  claim if urgency is :calm {
    result == max(free - others.sum(other => at_crest(other) - other.held), 0)
  }

  max(free - others.sum(other => other.reserved_from(urgency)), 0)
}

// Whether a gauge with this urgency may have a new radio.
pub fn has_room_for_radio(urgency: Urgency, others: [Demand], free: Size) -> Bool {
  spec total = free + others.sum(other => Int(other.held))

  claim if result { free >= 1 }
  claim if urgency is :flood { result == (free >= 1) }
  claim if urgency is :calm {
    result == (1 + others.sum(other => at_crest(other)) <= total)
  }

  claim if 1 + others.sum(other => at_crest(other)) <= total { result }

  spare_slots(urgency, others, free) > 0
}

// Returns the pace to tell the caller.
pub fn pace_for(caller: Demand, others: [Demand], free: Size) -> Pace {
  spec total = free + caller.held + others.sum(other => Int(other.held))
  spec for_floods = others.sum(other => with_floods_served(other))
  spec for_crest = others.sum(other => at_crest(other))

  claim result <= caller.held + free
  claim result <= max(caller.wanted, caller.held)

  // A gauge in a flood's path is slowed only if the others in one would go short otherwise, even
  // with every calm gauge that can hear down to one slot.
  claim if caller.urgency is not :calm and result < caller.held { result + 1 + for_floods > total }

  // A calm gauge has more than one slot only if that leaves a full pace for every gauge in a
  // flood's path, and it takes no free slot that one of them may want.
  claim if caller.urgency is :calm and result > 1 {
    result + others.sum(other => with_crest_served(other)) <= total
  }

  claim if caller.urgency is :calm and result > caller.held { result + for_crest <= total }

  // While there's room for every gauge in a flood's path to go at full pace, each of them gets all
  // that it wants, and no calm one takes that room away.
  claim if at_crest(caller) + for_crest <= total {
    if caller.urgency is :calm {
      result + for_crest <= total
    } else {
      result >= max(caller.wanted, caller.held)
    }
  }

  // A gauge gets what it wants, if the free slots are enough for it and its rivals.
  claim if caller.wanted - caller.held + others.sum(other => lacked_by_rival(other, caller))
      <= free {
    result >= caller.wanted
  }

  // If the channel can serve every gauge in a flood's path, one that's about to flood takes all the
  // free slots that it wants, even while it waits for others to be released.
  claim if caller.urgency is :flood and max(caller.wanted, caller.held) + for_floods <= total {
    result >= min(caller.wanted, caller.held + free)
  }

  // These are all of the channel's slots but those that swapped-out radios hold.
  to_share = free + caller.held + others.sum(other => Int(other.held))
  most = min(caller.asked(), caller.held + spare_slots(caller.urgency, others, free))
  var pace: Pace = 1
  while pace < most {
    ahead = others.sum(other => other.comes_before(caller.urgency, pace + 1))
    if ahead + pace + 1 > to_share { break }
    pace += 1
  }

  pace
}

// Returns how many of the `offered` slots a new radio takes over from one that's off. They're among
// the `free` ones by now.
pub fn pace_to_take_over(urgency: Urgency, offered: Pace, others: [Demand], free: Size) -> Pace {
  spec total = free + others.sum(other => Int(other.held))
  spec for_crest = others.sum(other => with_crest_served(other))

  claim result <= offered
  claim if urgency is not :calm { result == offered }

  // A calm gauge gets more than one slot only if that leaves a full pace for every gauge in a
  // flood's path, and it goes without only those that wouldn't.
  claim if urgency is :calm and result > 1 { result + for_crest <= total }
  claim if result < offered { result + 1 + for_crest > total }

  if urgency is not :calm { return offered }
  left = free + others.sum(other => other.held - other.owed_by_calm_swap())
  left.clamp(1, offered)
}

// A radio's slots if every gauge in a flood's path had all it wants, and the calm ones had one
// each.
spec fn with_floods_served(demand: Demand) -> Int {
  if demand.is_silent { return demand.held }
  if demand.urgency is :calm { 1 } else { max(demand.wanted, demand.held) }
}

// The same, if every gauge in a flood's path went at full pace.
spec fn with_crest_served(demand: Demand) -> Int {
  if demand.urgency is :calm { with_floods_served(demand) } else { 8 }
}

// How many more slots a radio wants, if it can hear of them and is at least as urgent as the
// caller. Against a calm caller, one in a flood's path counts as wanting a full pace.
spec fn lacked_by_rival(demand: Demand, caller: Demand) -> Int {
  if caller.urgency is :calm and demand.urgency is not :calm { return 8 - demand.held }
  is_rival = not demand.is_silent and demand.urgency.rank >= caller.urgency.rank
  if is_rival { max(demand.wanted - demand.held, 0) } else { 0 }
}

// A radio's slots if every gauge in a flood's path went at full pace, and no calm one gave any up.
spec fn at_crest(demand: Demand) -> Int {
  if demand.urgency is :calm { demand.held } else { 8 }
}

// One radio's call, with all the radios as they stood, and the pace that it was told.
pub data Call { radios: List<Demand>, free: Size, caller: Size, told: Pace }

spec fn Call.shares(self, to_share: Int) -> Bool {
  @caller < @radios.size and @free + @radios.sum(radio => Int(radio.held)) == to_share
}

spec fn Call.crest(self) -> Int { @radios.sum(radio => at_crest(radio)) }

// Whether this call can come next, with no radio added and no calm gauge coming into a flood's
// path. Any may fall silent, come back, release slots or want more, and floods may near or clear.
spec fn Call.can_follow(self, last: Call) -> Bool {
  @radios.size == last.radios.size and every i, was in last.radios {
    if was.urgency is :calm {
      @radios[i].urgency is :calm
        and (@radios[i].held <= was.held or (i == last.caller and @radios[i].held <= last.told))
    }
  }
}

// Once there's room for every gauge in a flood's path to go at full pace, as there is when a calm
// one has just been given a radio, none of them is slowed or left short at any later call.
pub proof fn room_for_floods_lasts(calls: [Call], to_share: Int, at: Size) {
  require at < calls.size and calls[0].crest() <= to_share
  require every i in 1..calls.size { calls[i].can_follow(calls[i - 1]) }
  require every each in calls {
    each.shares(to_share)
      and each.told
        == pace_for(each.radios[each.caller], each.radios.without(each.caller), each.free)
  }

  spec call = calls[at]
  spec caller = call.radios[call.caller]

  claim call.crest() <= to_share
  claim if caller.urgency is not :calm { call.told >= max(caller.wanted, caller.held) }

  if at > 0 {
    room_for_floods_lasts(calls, to_share, at - 1)
    room_outlasts_call(calls[at - 1], call, to_share)
  }
}

proof fn room_outlasts_call(last: Call, next: Call, to_share: Int) {
  require last.shares(to_share) and last.crest() <= to_share and next.can_follow(last)
  require last.told
    == pace_for(last.radios[last.caller], last.radios.without(last.caller), last.free)
  claim next.crest() <= to_share

  // Only the caller can have come to need more, and `pace_for` left room for that.
  before = last.radios.without(last.caller)
  after = next.radios.without(last.caller)
  prove after.sum(radio => at_crest(radio)) <= before.sum(radio => at_crest(radio))
}
