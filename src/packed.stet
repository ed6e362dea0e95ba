// A state of n words, and the operations on its fields and wires. layout.stet says what they hold.
import ./lane_bits
import ./layout { Field, Lanes, Layout, Queue, Shift }
import ./meaning

pub data State<n> { words: [u64; n] }

pub fn State.start<n>(layout: Layout) -> State<n> {
  claim if layout.is_sound(n) { meaning.unpacked(layout, result).is_start(layout.design) }

  var state = State { words: [u64(0); n] }
  state.set(layout.lead, layout.lead_bias)
  state
}

// The number that a field has.
pub spec fn State.value<n>(self, field: Field) -> u64 {
  opaque

  claim result <= field.mask

  ((@words.get(field.word) else 0) >> field.shift) & field.mask
}

// It's the earlier state, apart from this field.
pub spec fn State.is_same_but<n>(self, earlier: State<n>, field: Field) -> Bool {
  every other: Field {
    if other.fits(n) and field.is_apart(other) { @value(other) == earlier.value(other) }
  }
}

// These two select a word without indexing, so that a state can stay in registers.
inline fn State.bits<n>(self, field: Field) -> u64 {
  claim if field.fits(n) { result == @value(field) }

  var word = @words[0]
  for i in 1..n {
    word = if field.word == i { @words[i] } else { word }
  }

  (word >> field.shift) & field.mask
}

inline fn State.set_bits<n>(edit self, field: Field, bits: u64) {
  require bits <= field.mask
  claim if field.fits(n) { @value(field) == bits and @is_same_but(old self, field) }
  claim if field.fits(n) and (old self).value(field) == bits { self == old self }

  change = (@bits(field) ^ bits) <<% field.shift
  for i in 0..n {
    @words[i] ^= if n == 1 or field.word == i { change } else { 0 }
  }

  proof if field.fits(n) {
    word = (old @words)[field.word]
    prove @words[field.word] == word ^ change
    change_writes_field(word, field, bits, change)
    prove every other: Field {
      if other.word == field.word and field.is_apart(other) {
        @value(other) == (old self).value(other)
      }
    } by {
      change_spares_other(word, field, other, change)
    }
  }
}

proof fn change_writes_field(word: u64, field: Field, bits: u64, change: u64) {
  spec (mask, shift) = (field.mask, field.shift)

  require bits <= mask, mask & (mask +% 1) == 0, (mask <<% shift) >> shift == mask
  require change == (((word >> shift) & mask) ^ bits) <<% shift

  claim ((word ^ change) >> shift) & mask == bits by bits
  claim change & ~(mask <<% shift) == 0 by bits
}

proof fn change_spares_other(word: u64, field: Field, other: Field, change: u64) {
  require change & ~(field.mask <<% field.shift) == 0
  require field.word == other.word, field.is_apart(other)
  claim ((word ^ change) >> other.shift) & other.mask == (word >> other.shift) & other.mask

  part_is_apart(change, field.mask <<% field.shift, other.mask <<% other.shift)
  xor_spares_bits(word, change, other.mask, other.shift)
}

proof fn part_is_apart(part: u64, whole: u64, other: u64) {
  require part & ~whole == 0, whole & other == 0
  claim part & other == 0 by bits
}

proof fn xor_spares_bits(word: u64, change: u64, mask: u64, shift: Shift) {
  require change & (mask <<% shift) == 0
  claim ((word ^ change) >> shift) & mask == (word >> shift) & mask by bits
}

// Only lanes can be wider than 32 bits.
pub inline fn State.get<n>(self, field: Field) -> Int {
  claim if field.fits(n) { result == @value(field) }

  Int(u32(@bits(field)))
}

pub inline fn State.set<n>(edit self, field: Field, value: Int) {
  // It reads back, and no other field changes.
  claim if field.fits(n) { @value(field) == value and @is_same_but(old self, field) }
  claim if field.fits(n) and (old self).value(field) == value { self == old self }

  @set_bits(field, u64(value))
}

pub inline fn State.lane<n>(self, lanes: Lanes, place: Int) -> Int {
  lane_bits.lane(@bits(lanes.field), lanes, place)
}

// Replaces the value in each of the first `count` lanes.
pub inline fn State.map_lanes<n>(edit self, lanes: Lanes, count: Int, change: fn(Int) -> Int) {
  var mapped = u64(0)
  for place in 0..count {
    mapped = lane_bits.filled(mapped, lanes, place, change(@lane(lanes, place)))
  }

  @set_bits(lanes.field, mapped)
}

pub inline fn State.push<n>(edit self, queue: Queue, number: Int, block: Int) {
  count = @get(queue.count)
  @set(queue.count, count + 1)
  @fill_lane(queue.numbers, count, number)
  @fill_lane(queue.blocks, count, block)
}

pub inline fn State.remove<n>(edit self, queue: Queue, place: Int) {
  @set(queue.count, @get(queue.count) - 1)
  @remove_lane(queue.numbers, place)
  @remove_lane(queue.blocks, place)
  @remove_lane(queue.overtaken, place)
}

// Whatever passes a packet also passes those before it, so the oldest is the first to hit the
// limit.
pub inline fn State.can_overtake<n>(self, queue: Queue, limit: Int) -> Bool {
  @lane(queue.overtaken, 0) < limit
}

// Charges each of the oldest `count` packets with an overtake.
pub inline fn State.overtake<n>(edit self, queue: Queue, count: Int) {
  lanes = queue.overtaken
  @set_bits(lanes.field, lane_bits.raised(@bits(lanes.field), lanes, count))
}

inline fn State.fill_lane<n>(edit self, lanes: Lanes, place: Int, value: Int) {
  require u64(value) <= lanes.mask

  @set_bits(lanes.field, lane_bits.filled(@bits(lanes.field), lanes, place, value))
}

inline fn State.remove_lane<n>(edit self, lanes: Lanes, place: Int) {
  @set_bits(lanes.field, lane_bits.removed(@bits(lanes.field), lanes, place))
}

// States differ in few bits, so each word goes through a full multiply, and the result through one
// more. The factor is 2^64 over the golden ratio.
pub inline fn State.hash<n>(self) -> u64 {
  factor = u64(0x9e37_79b9_7f4a_7c15)
  var mixed = factor
  for word in @words {
    mixed = ((mixed ^ word) *% factor) ^ (mixed ^ word).mul_high(factor)
  }

  (mixed *% factor) ^ (mixed >> 32)
}
