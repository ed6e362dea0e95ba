// A word that has a lane of the same width for each packet on a wire, with the oldest in the lowest
// bits.
import ./layout { Lanes }
import ./wire { max_capacity }

pub spec fn lane_of(bits: u64, width: Int, place: Int) -> u64 {
  opaque

  claim result < 1 << 16
  claim if bits == 0 or width == 0 { result == 0 }

  if has_lane(width, place) { (bits >> (place * width)) & ((u64(1) << width) - 1) } else { 0 }
}

pub spec fn has_lane(width: Int, place: Int) -> Bool {
  0 <= width <= 16 and 0 <= place < max_capacity and place * width < 64
}

pub inline fn lane(bits: u64, lanes: Lanes, place: Int) -> Int {
  claim if lanes.has(place) { result == lane_of(bits, lanes.width, place) }

  Int(u32((bits >> (place * lanes.width)) & lanes.mask))
}

// The lane has to be empty.
pub inline fn filled(bits: u64, lanes: Lanes, place: Int, value: Int) -> u64 {
  claim if lanes.has(place) and value <= lanes.mask and lane_of(bits, lanes.width, place) == 0 {
    every at in 0..max_capacity {
      lane_of(result, lanes.width, at)
        == if at == place { u64(value) } else { lane_of(bits, lanes.width, at) }
    }
  } by {
    or_works_by_lane(bits, u64(value) <<% (place * lanes.width), lanes.width)
    value_fills_one_lane(u64(value), lanes.width, place)
  }

  bits | (u64(value) <<% (place * lanes.width))
}

proof fn or_works_by_lane(first: u64, second: u64, width: Int) {
  claim every at in 0..max_capacity {
    lane_of(first | second, width, at) == lane_of(first, width, at) | lane_of(second, width, at)
  }
}

proof fn value_fills_one_lane(value: u64, width: Int, place: Int) {
  require has_lane(width, place), (place + 1) * width <= 64, value < 1 << width
  claim every at in 0..max_capacity {
    lane_of(value <<% (place * width), width, at) == if at == place { value } else { 0 }
  } by {
    cases width
  }
}

pub inline fn removed(bits: u64, lanes: Lanes, place: Int) -> u64 {
  claim if lanes.has(place) and bits <= lanes.field.mask {
    every at in 0..max_capacity {
      lane_of(result, lanes.width, at) == lane_of(bits, lanes.width, at + Int(at >= place))
    }
  }

  kept = lanes_before(lanes, place)
  (bits & kept) | ((bits >> lanes.width) & ~kept)
}

// Adds 1 to each of the first `count` lanes, none of which can be at its most.
pub inline fn raised(bits: u64, lanes: Lanes, count: Int) -> u64 {
  spec has_room = every at in 0..count {
    lanes.width == 0 or lane_of(bits, lanes.width, at) < lanes.mask
  }

  claim if lanes.are_sound() and lanes.width <= 4 and 0 <= count <= lanes.count and has_room {
    every at in 0..max_capacity {
      lane_of(result, lanes.width, at)
        == lane_of(bits, lanes.width, at) + u64(at < count and lanes.width > 0)
    }
  }

  bits + (lanes.ones & lanes_before(lanes, count))
}

// Only an overtake counts every lane, and those lanes never fill a word.
inline fn lanes_before(lanes: Lanes, count: Int) -> u64 { (u64(1) << (count * lanes.width)) - 1 }
