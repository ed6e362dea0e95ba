// One share of the states that a search has seen, in the order it found them. A state belongs to
// the shard that its hash picks, so each shard can be filled by one thread without a lock.
import ./packed { State }

const shard_bits = 6
pub const shard_count = 1 << shard_bits

const index_bits = 32 - shard_bits
const index_mask: u32 = (1 << index_bits) - 1
const empty: u32 = 0
const initial_slots = 16

// About as many cache misses as a core can have under way.
const prefetch_group = 32

// A state's shard, and its index there.
pub type Id = distinct u32

// Of the shortest stories that reach the state, this is the last link in one with the fewest
// faults.
pub data Entry<n> { state: State<n>, parent: Id, faults: u32 }

// A slot has an entry's index plus 1, and above that a few bits of its hash, so that a lookup
// seldom reads an entry that isn't its own. The count of slots is a power of two.
//
// The entries from `start` to `end` are the level that's being explored. Later ones are the next.
pub type Shard<n> {
  pub readonly entries: List<Entry<n>> = [],
  slots: List<u32> = List.filled(initial_slots, empty),
  pub readonly start: Size = 0,
  pub readonly end: Size = 0,
}

pub fn Shard.new<n>() -> Shard<n> { Shard {} }

pub fn id_of(shard: Int, index: Int) -> Id { Id(u32((shard << index_bits) | index)) }

pub fn entry_at<n>(shards: [Shard<n>], id: Id) -> Entry<n> {
  shards[u32(id) >> index_bits].entries[u32(id) & index_mask]
}

// This takes the hash's top bits. A tag takes the next ones, and a slot the bottom ones.
pub inline fn shard_of<n>(state: State<n>) -> Int { Int(state.hash() >> (64 - shard_bits)) }

// Adds the states that are new. A state that's already in the next level takes the candidate's
// story if that has fewer faults.
pub fn Shard.add_all<n>(edit self, candidates: [Entry<n>]) {
  while (@entries.size + candidates.size) * 3 > @slots.size * 2 { @grow() }

  // The tables are far larger than the cache. So a group's slots are all fetched first, and then
  // the entries that they lead to.
  var hashes = [u64(0); prefetch_group]
  for group in candidates.chunks(prefetch_group) {
    for i, candidate in group {
      hashes[i] = candidate.state.hash()
      @slots.prefetch(@home(hashes[i]))
    }

    for i in 0..group.size {
      slot = @slots[@next_match(@home(hashes[i]), tag_of(hashes[i]))]
      if slot != empty { @entries.prefetch(index_in(slot)) }
    }

    for i, candidate in group { @add(candidate, hashes[i]) }
  }
}

pub fn Shard.begin_level<n>(edit self) {
  @start = @end
  @end = @entries.size
}

inline fn Shard.add<n>(edit self, candidate: Entry<n>, hash: u64) {
  tag = tag_of(hash)
  var at = @next_match(@home(hash), tag)
  while @slots[at] != empty {
    index = index_in(@slots[at])
    edit known = @entries[index]
    if known.state == candidate.state {
      if index >= @end and candidate.faults < known.faults { known = candidate }
      return
    }

    at = @next_match(@after(at), tag)
  }

  @entries.push(candidate)
  @slots[at] = slot_for(tag, @entries.size - 1)
}

// Returns the first slot from here on that's empty or has the tag.
inline fn Shard.next_match<n>(self, start: Int, tag: u32) -> Int {
  var at = start
  while @slots[at] != empty and @slots[at] & ~index_mask != tag { at = @after(at) }
  at
}

fn Shard.grow<n>(edit self) {
  @slots = List.filled(2 * @slots.size, empty)
  for index, entry in @entries {
    if @entries.get(index + prefetch_group) is some(later) {
      @slots.prefetch(@home(later.state.hash()))
    }

    code = entry.state.hash()
    var at = @home(code)
    while @slots[at] != empty { at = @after(at) }
    @slots[at] = slot_for(tag_of(code), index)
  }
}

inline fn Shard.home<n>(self, hash: u64) -> Int { Int(u32.wrap(hash)) & (@slots.size - 1) }

inline fn Shard.after<n>(self, at: Int) -> Int { (at + 1) & (@slots.size - 1) }

inline fn tag_of(hash: u64) -> u32 { u32.wrap(hash >> (32 - shard_bits)) & ~index_mask }

inline fn slot_for(tag: u32, index: Int) -> u32 {
  require 0 <= index < index_mask

  tag | u32(index + 1)
}

inline fn index_in(slot: u32) -> Int { Int(slot & index_mask) - 1 }
