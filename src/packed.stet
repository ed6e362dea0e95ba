// A state of n words, and the operations on its fields and wires. layout.stet says what they hold.
part proofs/packed

import ./lane_bits
import ./layout { Field, Lanes, Layout, Queue, Shift }
import ./meaning
import ./wire { max_capacity }

pub data State<n> { words: [u64; n] }

pub fn State.start<n>(layout: Layout) -> State<n> {
  claim if layout.is_sound(n) { meaning.unpacked(layout, result).is_start(layout.design) }

  var state = State { words: [u64(0); n] }
  state.set(layout.lead, layout.lead_bias)
  state
}

// The number that a field has.
pub spec fn State.value<n>(self, field: Field) -> u64 {
  opaque

  claim result <= field.mask

  ((@words.get(field.word) else 0) >> field.shift) & field.mask
}

// It's the earlier state, apart from this field.
pub spec fn State.is_same_but<n>(self, earlier: State<n>, field: Field) -> Bool {
  every other: Field {
    if other.fits(n) and field.is_apart(other) { @value(other) == earlier.value(other) }
  }
}

// These two select a word without indexing, so that a state can stay in registers.
inline fn State.bits<n>(self, field: Field) -> u64 {
  claim if field.fits(n) { result == @value(field) }

  var word = @words[0]
  for i in 1..n {
    word = if field.word == i { @words[i] } else { word }
  }

  (word >> field.shift) & field.mask
}

inline fn State.set_bits<n>(edit self, field: Field, bits: u64) {
  require bits <= field.mask
  claim if field.fits(n) { @value(field) == bits and @is_same_but(old self, field) }
  claim if field.fits(n) and (old self).value(field) == bits { self == old self }

  change = (@bits(field) ^ bits) <<% field.shift
  for i in 0..n {
    @words[i] ^= if n == 1 or field.word == i { change } else { 0 }
  }

  proof if field.fits(n) {
    word = (old @words)[field.word]
    prove @words[field.word] == word ^ change
    change_writes_field(word, field, bits, change)
    prove every other: Field {
      if other.word == field.word and field.is_apart(other) {
        @value(other) == (old self).value(other)
      }
    } by {
      change_spares_other(word, field, other, change)
    }
  }
}

// Only lanes can be wider than 32 bits.
pub inline fn State.get<n>(self, field: Field) -> Int {
  claim if field.fits(n) { result == @value(field) }

  Int(u32(@bits(field)))
}

pub inline fn State.set<n>(edit self, field: Field, value: Int) {
  // It reads back, and no other field changes.
  claim if field.fits(n) { @value(field) == value and @is_same_but(old self, field) }
  claim if field.fits(n) and (old self).value(field) == value { self == old self }

  @set_bits(field, u64(value))
}

pub spec fn State.lane_value<n>(self, lanes: Lanes, place: Int) -> Int {
  lane_bits.lane_of(@value(lanes.field), lanes.width, place)
}

// A packet on a packed wire.
pub spec data Slot { number: Int = 0, block: Int = 0, overtaken: Int = 0 }

pub spec fn State.slot<n>(self, queue: Queue, place: Int) -> Slot {
  Slot {
    number: @lane_value(queue.numbers, place),
    block: @lane_value(queue.blocks, place),
    overtaken: @lane_value(queue.overtaken, place),
  }
}

pub spec fn State.slots<n>(self, queue: Queue) -> [Slot] {
  opaque

  claim result.size == @value(queue.count)
  claim every place, slot in result { slot == @slot(queue, place) }

  range_list(0, Int(@value(queue.count))).map(place => @slot(queue, place))
}

// The slots after something has overtaken the oldest of them.
pub spec fn overtaken(slots: [Slot], count: Int) -> [Slot] {
  opaque

  claim result.size == slots.size
  claim every i, slot in slots {
    result[i] == Slot { ..slot, overtaken: slot.overtaken + Int(i < count) }
  }

  range_list(0, slots.size)
    .map(i => Slot { ..slots[i], overtaken: slots[i].overtaken + Int(i < count) })
}

// The queue is sound, and the lanes that it isn't using are 0.
pub spec fn State.is_tidy<n>(self, queue: Queue) -> Bool {
  queue.is_sound(n)
    and @value(queue.count) <= queue.numbers.count
    and every place in 0..max_capacity {
      place < @value(queue.count) or @slot(queue, place) == Slot {}
    }
}

pub inline fn State.lane<n>(self, lanes: Lanes, place: Int) -> Int {
  claim if lanes.field.fits(n) and lanes.has(place) { result == @lane_value(lanes, place) }

  lane_bits.lane(@bits(lanes.field), lanes, place)
}

// Replaces the value in each of the first `count` lanes.
pub inline fn State.map_lanes<n>(edit self, lanes: Lanes, count: Int, change: fn(Int) -> Int) {
  spec is_sound = lanes.field.fits(n)
    and lanes.are_sound()
    and 0 <= count <= lanes.count
    and every at in 0..count { change((old self).lane_value(lanes, at)) <= lanes.mask }
  claim if is_sound {
    @is_same_but(old self, lanes.field) and every at in 0..max_capacity {
      @lane_value(lanes, at)
        == if at < count { change((old self).lane_value(lanes, at)) } else { 0 }
    }
  }

  var mapped = u64(0)
  for place in 0..count {
    mapped = lane_bits.filled(mapped, lanes, place, change(@lane(lanes, place)))
  }

  @set_bits(lanes.field, mapped)
}

pub inline fn State.push<n>(edit self, queue: Queue, number: Int, block: Int) {
  spec was = (old self).slots(queue)
  claim if (old self).is_tidy(queue) and was.size < queue.numbers.count {
    @is_tidy(queue) and @slots(queue) == was + [Slot { number, block }]
  }

  count = @get(queue.count)
  @set(queue.count, count + 1)
  @fill_lane(queue.numbers, count, number)
  @fill_lane(queue.blocks, count, block)
}

pub inline fn State.remove<n>(edit self, queue: Queue, place: Int) {
  spec was = (old self).slots(queue)
  claim if (old self).is_tidy(queue) and 0 <= place < was.size {
    @is_tidy(queue) and @slots(queue) == was.without(place)
  }

  @set(queue.count, @get(queue.count) - 1)
  @remove_lane(queue.numbers, place)
  @remove_lane(queue.blocks, place)
  @remove_lane(queue.overtaken, place)
}

pub inline fn State.carries<n>(self, queue: Queue, block: Int) -> Bool {
  claim if @is_tidy(queue) {
    result == any slot in @slots(queue) { slot.block == block }
  }

  for place in 0..@get(queue.count) {
    if @lane(queue.blocks, place) == block { return true }
  }

  false
}

// Whatever passes a packet also passes those before it, so the oldest is the first to hit the
// limit.
pub inline fn State.can_overtake<n>(self, queue: Queue, limit: Int) -> Bool {
  @lane(queue.overtaken, 0) < limit
}

// Charges each of the oldest `count` packets with an overtake.
pub inline fn State.overtake<n>(edit self, queue: Queue, count: Int) {
  spec was = (old self).slots(queue)
  spec charged = if queue.overtaken.width > 0 { count } else { 0 }
  claim if (old self).is_tidy(queue)
      and 0 <= count <= was.size
      and every place in 0..charged { was[place].overtaken < queue.overtaken.mask } {
    @is_tidy(queue) and @slots(queue) == overtaken(was, charged)
  }

  lanes = queue.overtaken
  @set_bits(lanes.field, lane_bits.raised(@bits(lanes.field), lanes, count))
}

inline fn State.fill_lane<n>(edit self, lanes: Lanes, place: Int, value: Int) {
  require u64(value) <= lanes.mask

  @set_bits(lanes.field, lane_bits.filled(@bits(lanes.field), lanes, place, value))
}

inline fn State.remove_lane<n>(edit self, lanes: Lanes, place: Int) {
  @set_bits(lanes.field, lane_bits.removed(@bits(lanes.field), lanes, place))
}

// States differ in few bits, so each word goes through a full multiply, and the result through one
// more. The factor is 2^64 over the golden ratio.
pub inline fn State.hash<n>(self) -> u64 {
  factor = u64(0x9e37_79b9_7f4a_7c15)
  var mixed = factor
  for word in @words {
    mixed = ((mixed ^ word) *% factor) ^ (mixed ^ word).mul_high(factor)
  }

  (mixed *% factor) ^ (mixed >> 32)
}
