// Gives packed values the numbers 0, 1, 2 and so on, in the order that they're added.
import ./packed { State }

const empty: u32 = 0
const initial_slots = 16

// About as many cache misses as a core can have under way.
const lookahead = 16

// A slot has a value's number plus 1. At most half of the slots are in use.
pub type Interner<n> {
  pub readonly values: List<State<n>> = [],
  slots: List<u32> = List.filled(initial_slots, empty),
  places: ProofOnly<List<Int>> = proof_only([]),  // For each value, its slot.
}
  // No value has two numbers.
  claim every j in 0..@values.size {
    every i in 0..j { @values[i] != @values[j] }
  }
  claim @slots.size.is_power_of_two() and are_findable(@values, @slots, @places)

pub fn Interner.new<n>() -> Interner<n> {
  claim result.values.is_empty()

  Interner {}
}

pub inline fn Interner.find<n>(self, value: State<n>) -> u32? {
  claim if result is some(number) { @values.get(number) == value } else { not @values.has(value) }

  slot = @slots[@probe(value)]
  if slot == empty { none } else { slot - 1 }
}

// Returns the value's number, whether or not it's new.
pub inline fn Interner.add<n>(edit self, value: State<n>) -> u32 {
  claim @values == if (old @values).has(value) { old @values } else { old @values + [value] }
  claim @values.get(result) == value

  at = @probe(value)
  if @slots[at] != empty { return @slots[at] - 1 }
  @values.push(value)
  @slots[at] = u32(@values.size)
  @places = proof_only(@places + [at])
  if 2 * @values.size > @slots.size { @grow() }
  u32(@values.size - 1)
}

pub inline fn Interner.prefetch<n>(self, value: State<n>) {
  @slots.prefetch(home(value, @slots.size))
}

// The number that a lookup will try first, or -1.
pub inline fn Interner.guess<n>(self, value: State<n>) -> Int {
  Int(@slots[home(value, @slots.size)]) - 1
}

// The most that a value takes, when the list and the table have both just doubled.
pub fn bytes_per_value(words: Int) -> Int { 2 * 8 * words + 4 * 4 }

// Returns the slot that has the value, or else the empty one where it belongs.
inline fn Interner.probe<n>(self, value: State<n>) -> Int {
  claim 0 <= result < @slots.size and is_filled(@slots, home(value, @slots.size), result)
  claim if @slots[result] == empty {
    not @values.has(value)
  } else {
    @values.get(@slots[result] - 1) == value
  }

  var at = home(value, @slots.size)
  spec start = at
  while @slots[at] != empty and @values[@slots[at] - 1] != value {
    invariant every number, place in @places {
      @values[number] != value or at == place or is_passed(start, place, at)
    }

    at = after(at, @slots.size)
  }

  at
}

fn Interner.grow<n>(edit self) {
  claim @values == old @values

  @slots = List.filled(2 * @slots.size, empty)
  @places = proof_only([])
  for number, value in @values {
    // The values so far can be found in the new table.
    invariant @slots.size.is_power_of_two() and are_findable(@values[..number], @slots, @places)

    if @values.get(number + lookahead) is some(later) { @slots.prefetch(home(later, @slots.size)) }
    at = first_empty(@slots, home(value, @slots.size))
    @slots[at] = u32(number + 1)
    @places = proof_only(@places + [at])
  }
}

inline fn first_empty(slots: [u32], start: Int) -> Int {
  proved require slots.size.is_power_of_two(), 0 <= start < slots.size
  claim slots.get(result) == empty and is_filled(slots, start, result)

  var at = start
  while slots[at] != empty { at = after(at, slots.size) }

  at
}

inline fn home<n>(value: State<n>, slot_count: Int) -> Int {
  Int(u32.wrap(value.hash())) & (slot_count - 1)
}

inline fn after(at: Int, slot_count: Int) -> Int {
  proved require slot_count.is_power_of_two(), 0 <= at < slot_count
  claim result == if at + 1 == slot_count { 0 } else { at + 1 }

  (at + 1) & (slot_count - 1)
}

// Each value has a slot, and a lookup meets no empty one on its way there.
spec fn are_findable<n>(values: [State<n>], slots: [u32], places: [Int]) -> Bool {
  places.size == values.size and every number, place in places {
    slots.get(place) == number + 1 and is_filled(slots, home(values[number], slots.size), place)
  }
}

spec fn is_filled(slots: [u32], start: Int, end: Int) -> Bool {
  every at, slot in slots { slot != empty or not is_passed(start, end, at) }
}

// Whether a lookup that goes from `start` to `end`, and may wrap around, passes this slot.
spec fn is_passed(start: Int, end: Int, at: Int) -> Bool {
  if start <= end { start <= at < end } else { at >= start or at < end }
}
