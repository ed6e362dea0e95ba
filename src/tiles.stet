// Sets of small numbers, as bitmaps. A set is a list of the tiles in which it has members, in any
// order.

pub const tile_size = 256

const word_size = 32
const tile_words = tile_size / word_size

// It's quicker to look at each of the first few tiles than to note which of them were touched.
const near_tiles = 32

pub type Bits = [u32; tile_words]

pub const no_bits: Bits = [u32(0); tile_words]

// The members from `index * tile_size` on.
pub data Tile { index: u32, bits: Bits }

// A set that has every tile, and so can be indexed.
pub type Bitmap { tiles: List<Bits> = [] }

pub fn Bitmap.new() -> Bitmap { Bitmap {} }

// Makes room for the number, whether or not it's a member.
pub fn Bitmap.put(edit self, number: u32, is_member: Bool) {
  @tiles.grow_to(number / tile_size + 1, no_bits)
  if is_member { set_bit(edit @tiles, number) }
}

pub inline fn Tile.within(self, bitmap: Bitmap) -> Tile {
  var bits = bitmap.tiles[@index]
  for k in 0..tile_words { bits[k] &= @bits[k] }
  Tile { index: @index, bits }
}

pub inline fn Tile.has(self, number: u32) -> Bool {
  @index == number / tile_size and @bits[word_of(number)] & bit_of(number) != 0
}

pub inline fn Tile.count(self) -> Int {
  var count = 0
  for k in 0..tile_words / 2 { count += pair(@bits, k).count_ones() }
  count
}

pub inline fn Tile.each_member(self, visit: fn(u32)) {
  for k in 0..tile_words / 2 {
    var rest = pair(@bits, k)
    first = @index * tile_size + u32(2 * word_size * k)
    while rest != 0 {
      visit(first | u32(rest.trailing_zeros()))
      rest &= rest - 1
    }
  }
}

// Scratch space for the union of several sets.
pub type Union { tiles: List<Bits>, far_touched: List<u32> = [] }

// Its members have to be less than `limit`.
pub fn Union.new(limit: Size) -> Union {
  Union { tiles: List.filled(limit.ceil_div(tile_size), no_bits) }
}

pub inline fn Union.add_numbers(edit self, numbers: [u32]) {
  for number in numbers {
    @touch(number / tile_size)
    set_bit(edit @tiles, number)
  }
}

pub inline fn Union.add_tiles(edit self, set: [Tile]) {
  for tile in set {
    @touch(tile.index)
    var bits = @tiles[tile.index]
    for k in 0..tile_words { bits[k] |= tile.bits[k] }
    @tiles[tile.index] = bits
  }
}

// Empties the union into `seen`, and appends the set of those that weren't there yet to `fresh`.
pub inline fn Union.drain_into(edit self, edit seen: List<Tile>, edit fresh: List<Tile>) {
  for edit tile in seen {
    var added = @tiles[tile.index], both = tile.bits
    @tiles[tile.index] = no_bits
    for k in 0..tile_words {
      added[k] &= ~both[k]
      both[k] |= added[k]
    }

    tile.bits = both
    if not is_clear(added) { fresh.push(Tile { index: tile.index, bits: added }) }
  }

  // What's left is in tiles that `seen` doesn't have.
  first_unseen = fresh.size
  for index in 0..min(@tiles.size, near_tiles) { @move_tile(u32(index), edit fresh) }
  while @far_touched.pop() is some(index) { @move_tile(index, edit fresh) }
  if fresh.size > first_unseen {
    seen.reserve_exact(fresh.size - first_unseen)
    seen.extend(fresh[first_unseen..])
  }
}

inline fn Union.touch(edit self, index: u32) {
  if index >= near_tiles and is_clear(@tiles[index]) { @far_touched.push(index) }
}

inline fn Union.move_tile(edit self, index: u32, edit set: List<Tile>) {
  if is_clear(@tiles[index]) { return }
  set.push(Tile { index, bits: @tiles[index] })
  @tiles[index] = no_bits
}

inline fn is_clear(bits: Bits) -> Bool {
  var any_bit: u32 = 0
  for k in 0..tile_words { any_bit |= bits[k] }
  any_bit == 0
}

inline fn set_bit(edit tiles: [Bits], number: u32) {
  tiles[number / tile_size][word_of(number)] |= bit_of(number)
}

inline fn word_of(number: u32) -> u32 { number % tile_size / word_size }

inline fn bit_of(number: u32) -> u32 { u32(1) << (number % word_size) }

inline fn pair(bits: Bits, k: Int) -> u64 { u64(bits[2 * k]) | (u64(bits[2 * k + 1]) << word_size) }
