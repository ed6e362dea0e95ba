// Sets of small numbers, as bitmaps. A set is a list of the tiles in which it has members, in any
// order.
part tiles/chains, tiles/grid

pub const tile_size = 256

const word_size = 32
const tile_words = tile_size / word_size

// It's quicker to look at each of a row's first tiles than to note which of them were touched.
const near_tiles = 128
const near_size = near_tiles * tile_size

pub type Bits = [u32; tile_words]

pub const no_bits: Bits = [u32(0); tile_words]

// The members from `index * tile_size` on.
pub data Tile { index: u32, bits: Bits }

pub spec fn Tile.contains(self, number: u32) -> Bool {
  @index == number / tile_size and is_set(@bits, number)
}

pub spec fn is_member(set: [Tile], number: u32) -> Bool {
  any tile in set { tile.contains(number) }
}

pub spec fn is_member_from(set: [Tile], first: Int, number: u32) -> Bool {
  opaque
  any i, tile in set { i >= first and tile.contains(number) }
}

// A set that has every tile, and so can be indexed.
pub type Bitmap { tiles: List<Bits> = [] }

pub spec fn Bitmap.contains(self, number: u32) -> Bool {
  @tiles.get(number / tile_size) is some(bits) and is_set(bits, number)
}

pub fn Bitmap.new() -> Bitmap {
  claim every number: u32 { not result.contains(number) }

  Bitmap {}
}

// Makes room for the number, whether or not it's a member.
pub inline fn Bitmap.put(edit self, number: u32, is_added: Bool) {
  claim every other: u32 {
    @contains(other) == ((old self).contains(other) or (is_added and other == number))
  }

  while @tiles.size <= number / tile_size {
    invariant every other: u32 { @contains(other) == (old self).contains(other) }

    @tiles.push(no_bits)
  }

  if is_added {
    @tiles[number / tile_size][word_of(number)] |= bit_of(number)
  }
}

pub fn Bitmap.bytes(self) -> Int { @tiles.size * tile_size / 8 }

pub inline fn Bitmap.has(self, number: u32) -> Bool {
  claim result == @contains(number)

  @tiles[number / tile_size][word_of(number)] & bit_of(number) != 0
}

pub fn Tile.of(number: u32) -> Tile {
  var bits = no_bits
  bits[word_of(number)] = bit_of(number)
  Tile { index: number / tile_size, bits }
}

// The number has to be in the tile's range.
pub inline fn Tile.add(edit self, number: u32) { @bits[word_of(number)] |= bit_of(number) }

pub inline fn Tile.within(self, bitmap: Bitmap) -> Tile {
  claim every number: u32 {
    result.contains(number) == (@contains(number) and bitmap.contains(number))
  }

  Tile { index: @index, bits: intersection(bitmap.tiles[@index], @bits) }
}

// The bitmap needn't reach this far.
pub inline fn Tile.joined(self, bitmap: Bitmap) -> Tile {
  claim every number: u32 {
    result.contains(number)
      == (@contains(number) or (number / tile_size == @index and bitmap.contains(number)))
  }

  Tile { index: @index, bits: union(bitmap.tiles.get(@index) else no_bits, @bits) }
}

pub inline fn Tile.without(self, other: Tile) -> Tile {
  proved require other.index == @index
  claim every number: u32 {
    result.contains(number) == (@contains(number) and not other.contains(number))
  }

  Tile { index: @index, bits: difference(@bits, other.bits) }
}

pub inline fn Tile.has(self, number: u32) -> Bool {
  claim result == @contains(number)

  @index == number / tile_size and @bits[word_of(number)] & bit_of(number) != 0
}

pub inline fn Tile.count(self) -> Int {
  var count = 0
  for k in 0..tile_words / 2 { count += pair(@bits, k).count_ones() }
  count
}

pub inline fn Tile.each_member(self, visit: fn(u32)) {
  for k, word in @bits {
    var rest = word
    while rest != 0 {
      visit(@index * tile_size + u32(k * word_size + rest.trailing_zeros()))
      rest &= rest - 1
    }
  }
}

// A bit for each of the 64 numbers from `first` on.
pub data Word { first: u32, bits: u64 }

pub inline fn Tile.each_word(self, visit: fn(Word)) {
  first = @index * tile_size
  for k in 0..tile_words / 2 {
    visit(Word { first: first | u32(64 * k), bits: pair(@bits, k) })
  }
}

// Whether the bits have the number, if they're those of its tile.
spec fn is_set(bits: Bits, number: u32) -> Bool {
  has_bit32(bits[number % tile_size / word_size], number % word_size)
}

inline fn union(first: Bits, second: Bits) -> Bits {
  claim every number: u32 {
    is_set(result, number) == (is_set(first, number) or is_set(second, number))
  }

  var bits = first
  for k in 0..tile_words { bits[k] |= second[k] }
  bits
}

inline fn intersection(first: Bits, second: Bits) -> Bits {
  claim every number: u32 {
    is_set(result, number) == (is_set(first, number) and is_set(second, number))
  }

  var bits = first
  for k in 0..tile_words { bits[k] &= second[k] }
  bits
}

inline fn difference(first: Bits, second: Bits) -> Bits {
  claim every number: u32 {
    is_set(result, number) == (is_set(first, number) and not is_set(second, number))
  }

  var bits = first
  for k in 0..tile_words { bits[k] &= ~second[k] }
  bits
}

inline fn is_clear(bits: Bits) -> Bool {
  claim result == (bits == no_bits)

  var clear_words: u32 = 0
  for k in 0..tile_words {
    clear_words |= if bits[k] == 0 { u32(1) << k } else { 0 }
  }

  clear_words == (1 << tile_words) - 1
}

inline fn word_of(number: u32) -> u32 { number % tile_size / word_size }

inline fn bit_of(number: u32) -> u32 { u32(1) << (number % word_size) }

inline fn pair(bits: Bits, k: Int) -> u64 { u64(bits[2 * k]) | (u64(bits[2 * k + 1]) << word_size) }
