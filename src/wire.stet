// One direction of the simulated wire: a queue of packets that commits only the faults that its
// rules allow.

pub const max_capacity = 8
pub const max_overtakes = 15

pub type Capacity = Int where 1 <= it <= max_capacity
pub type Overtakes = Int where 1 <= it <= max_overtakes

// How many later packets may arrive before an earlier one.
pub type Reordering = in_order | up_to(Overtakes) | unlimited

pub data Rules {
  capacity: Capacity = 2,
  loss: Bool = false,
  duplication: Bool = false,
  reordering: Reordering = :in_order,
}

// What becomes of a packet. One that's duplicated arrives, and a copy of it stays on the wire.
pub type Fate = arrives | duplicated | lost

pub table Refusal | message: Str {
  full            | "the wire is full"
  no_such_packet  | "there's no such packet on the wire"
  no_loss         | "the wire may not lose packets"
  no_duplication  | "the wire may not duplicate packets"
  no_overtaking   | "an earlier packet may not be overtaken"
}

// The packets are in the order they were sent. overtaken[i] counts those that have passed
// packets[i].
pub type Wire<P: Plain> {
  pub readonly rules: Rules,
  pub readonly packets: List<P> = [],
  pub readonly overtaken: List<Int> = [],
}
  claim @packets.size <= @rules.capacity and @overtaken.size == @packets.size
  claim every count in @overtaken { is_tolerated(@rules.reordering, count) }
  // Whatever passes a packet also passes those before it.
  claim every j in 0..@overtaken.size {
    every i in 0..j { @overtaken[i] >= @overtaken[j] }
  }

pub fn Wire.new(rules: Rules) -> Wire<P> { Wire { rules } }

pub fn Wire.is_full(self) -> Bool { @packets.size >= @rules.capacity }

pub fn Wire.put(edit self, packet: P) {
  claim fails == ((old @packets).size == @rules.capacity)
  claim if succeeds {
    @packets == old @packets + [packet] and @overtaken == old @overtaken + [0]
  }

  claim if fails { identical(self, old self) }

  if @is_full() { fail Refusal.full }
  @packets.push(packet)
  @overtaken.push(0)
}

// Gives the packet at this place its fate, and returns it.
pub fn Wire.move(edit self, place: Size, fate: Fate) -> P {
  claim succeeds == (old self).allows(place, fate)
  claim if succeeds { @is_after_move(old self, place, fate) }
  claim if fails { identical(self, old self) }

  // Nothing is invented or altered, and the other packets stay as they were.
  claim if succeeds { identical(result, (old @packets)[place]) }
  claim if succeeds {
    @packets == if fate is :duplicated { old @packets } else { without(old @packets, place) }
  }

  // The other packets keep their counts, and each that was passed is charged for it.
  claim if succeeds {
    every i in 0..place {
      @overtaken[i] == (old @overtaken)[i] + Int(fate is not :lost)
    }
  }

  claim if succeeds {
    @overtaken[place..] == (old @overtaken)[place + Int(fate is not :duplicated)..]
  }

  // On a wire that keeps order, only the oldest packet ever arrives.
  claim if succeeds and @rules.reordering is :in_order and fate is not :lost { place == 0 }

  packet = @packets.get(place) else fail Refusal.no_such_packet
  if fate is :lost and not @rules.loss { fail Refusal.no_loss }
  if fate is :duplicated and not @rules.duplication { fail Refusal.no_duplication }
  if fate is not :lost { @overtake(place) }
  if fate is not :duplicated {
    _ = @packets.remove(place)
    _ = @overtaken.remove(place)
  }

  packet
}

// Lets something pass the oldest `count` packets.
pub fn Wire.overtake(edit self, count: Size) {
  require count <= @packets.size
  claim succeeds == (old self).lets_pass(count)
  claim if fails { identical(self, old self) }
  claim if succeeds {
    every i, before in old @overtaken { @overtaken[i] == before + Int(i < count) }
  }

  if not @can_overtake(count) { fail Refusal.no_overtaking }
  for i in 0..count { @overtaken[i] += 1 }
}

pub fn Wire.can_overtake(self, count: Size) -> Bool {
  require count <= @packets.size

  // The oldest packet decides, which is the only one that the packed wire looks at.
  claim if count > 0 and @rules.reordering is :up_to(limit) { result == (@overtaken[0] < limit) }

  match @rules.reordering {
    :in_order => count == 0
    :up_to(limit) => @overtaken[..count].all(times => times < limit)
    :unlimited => true
  }
}

// These three say all that there is to say of a wire, after each thing that can happen to it.
pub spec fn Wire.is_after_put(self, earlier: Wire<P>, packet: P) -> Bool {
  @packets == earlier.packets + [packet] and @overtaken == earlier.overtaken + [0]
}

pub spec fn Wire.is_after_move(self, earlier: Wire<P>, place: Int, fate: Fate) -> Bool {
  counts = charged(earlier.overtaken, if fate is :lost { 0 } else { place })
  earlier.allows(place, fate)
    and if fate is :duplicated {
      @packets == earlier.packets and @overtaken == counts
    } else {
      @packets == without(earlier.packets, place) and @overtaken == without(counts, place)
    }
}

pub spec fn Wire.is_after_handshake(self, earlier: Wire<P>) -> Bool {
  @packets == earlier.packets and @overtaken == charged(earlier.overtaken, earlier.packets.size)
}

// The counts after something has passed the oldest packets.
spec fn charged(counts: [Int], passed: Int) -> [Int] {
  claim result.size == counts.size
  claim every i in 0..counts.size { result[i] == counts[i] + Int(i < passed) }

  range_list(0, counts.size).map(i => counts[i] + Int(i < passed))
}

pub spec fn Wire.allows(self, place: Int, fate: Fate) -> Bool {
  0 <= place < @packets.size and match fate {
    :arrives => @lets_pass(place)
    :duplicated => @rules.duplication and @lets_pass(place)
    :lost => @rules.loss
  }
}

pub spec fn Wire.lets_pass(self, count: Int) -> Bool {
  every i, times in @overtaken { i >= count or is_tolerated(@rules.reordering, times + 1) }
}

spec fn is_tolerated(reordering: Reordering, times: Int) -> Bool {
  match reordering {
    :in_order => times == 0
    :up_to(limit) => 0 <= times <= limit
    :unlimited => 0 <= times
  }
}

spec fn without<P: Exact>(packets: [P], place: Int) -> [P] {
  packets[..place] + packets[place + 1..]
}
