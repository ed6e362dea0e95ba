// Gives packed values the numbers 0, 1, 2 and so on, in the order that they're added.
import ./packed { State }

const empty: u32 = 0
const initial_slots = 16

// About as many cache misses as a core can have under way.
const lookahead = 16

// A slot has a value's number plus 1. The count of slots is a power of two, and at most half of
// them are in use.
pub type Interner<n> {
  pub readonly values: List<State<n>> = [],
  slots: List<u32> = List.filled(initial_slots, empty),
}

pub fn Interner.new<n>() -> Interner<n> { Interner {} }

pub inline fn Interner.find<n>(self, value: State<n>) -> u32? {
  slot = @slots[@probe(value)]
  if slot == empty { none } else { slot - 1 }
}

// Returns the value's number, whether or not it's new.
pub inline fn Interner.add<n>(edit self, value: State<n>) -> u32 {
  at = @probe(value)
  if @slots[at] != empty { return @slots[at] - 1 }
  @values.push(value)
  @slots[at] = u32(@values.size)
  if 2 * @values.size > @slots.size { @grow() }
  u32(@values.size - 1)
}

pub inline fn Interner.prefetch<n>(self, value: State<n>) { @slots.prefetch(@home(value)) }

// The number that a lookup will try first, or -1.
pub inline fn Interner.guess<n>(self, value: State<n>) -> Int { Int(@slots[@home(value)]) - 1 }

// The most that a value takes, when the list and the table have both just doubled.
pub fn bytes_per_value(words: Int) -> Int { 2 * 8 * words + 4 * 4 }

// Returns the slot that has the value, or else the empty one where it belongs.
inline fn Interner.probe<n>(self, value: State<n>) -> Int {
  var at = @home(value)
  while @slots[at] != empty and @values[@slots[at] - 1] != value { at = @after(at) }
  at
}

fn Interner.grow<n>(edit self) {
  @slots = List.filled(2 * @slots.size, empty)
  for number, value in @values {
    if @values.get(number + lookahead) is some(later) { @prefetch(later) }
    var at = @home(value)
    while @slots[at] != empty { at = @after(at) }
    @slots[at] = u32(number + 1)
  }
}

inline fn Interner.home<n>(self, value: State<n>) -> Int {
  Int(u32.wrap(value.hash())) & (@slots.size - 1)
}

inline fn Interner.after<n>(self, at: Int) -> Int { (at + 1) & (@slots.size - 1) }
