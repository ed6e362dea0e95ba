// Collects members, and finds those that a set hasn't seen.
part of tiles

// Scratch space that has a row of bits for each of several sets. A row is named by its first word.
pub type Grid {
  pub readonly row_words: u32,
  pub readonly max_rows: Int,
  words: List<u32> = [],
  far_touched: List<u32> = [],  // If there are far tiles, there's only one row.
}

// Rows follow one another, so a number that's past a row's end is in a later one.
pub spec fn Grid.contains(self, row: u32, number: u32) -> Bool { is_in_row(@words, row, number) }

pub spec fn Grid.has_place(self, row: u32, number: u32) -> Bool {
  number / word_size < @row_words and (row == 0 or @row_words <= near_tiles * tile_words)
}

// Each far tile that has a member has been noted, so that a drain will find it.
pub spec fn Grid.is_tracked(self) -> Bool {
  @row_words % tile_words == 0
    and @row_words * word_size <= 1 << 32
    and (every index in @far_touched { index * tile_words < @row_words })
    and every number: u32 {
      if number >= near_size and @has_place(0, number) and @contains(0, number) {
        @far_touched.has(number / tile_size)
      }
    }
}

// Its members have to be less than `limit`.
pub fn Grid.new(limit: Size, max_words: Int) -> Grid {
  claim if limit <= 1 << 32 { result.is_tracked() }
  claim every number: u32 { number >= limit or result.has_place(0, number) }
  claim every row: u32 {
    every number: u32 { not result.contains(row, number) }
  }

  row_words = limit.ceil_div(tile_size) * tile_words
  max_rows = if limit > near_size { 1 } else { max(max_words / row_words, 1) }
  Grid { row_words: u32(row_words), max_rows }
}

pub inline fn Grid.make_rows(edit self, count: Int) {
  require count <= @max_rows
  claim every row: u32 {
    every number: u32 { @contains(row, number) == (old self).contains(row, number) }
  }

  claim if (old self).is_tracked() { @is_tracked() }

  if @words.size < count * @row_words { @words.grow_to(count * @row_words, 0) }
}

pub inline fn Grid.add(edit self, row: u32, number: u32) {
  claim every at: u32 {
    every other: u32 {
      @contains(at, other)
        == ((old self).contains(at, other) or is_same_bit(at, other, row, number))
    }
  }

  claim if (old self).is_tracked() and @has_place(row, number) { @is_tracked() }

  @touch(number / tile_size)
  set_bit(edit @words, row, number)
}

pub inline fn Grid.add_tiles(edit self, row: u32, set: [Tile]) {
  spec fits = every tile in set { tile.index * tile_words < old @row_words }
  claim every number: u32 {
    @contains(row, number) == ((old self).contains(row, number) or is_member(set, number))
  }

  claim if (old self).is_tracked() and @has_place(row, 0) and fits {
    @is_tracked() and is_same_outside(@words, old @words, row, @row_words)
  }

  for tile in set {
    @touch(tile.index)
    save(edit @words, row, tile.index, union(load(@words, row, tile.index), tile.bits))
  }
}

// Adds table[keys[i]] to rows[i], for as long as that's in the table and in a near tile. Returns
// how many it added. This is the search's innermost loop.
pub simd fn Grid.add_near(edit self, rows: [u32], keys: [u32], table: [u32]) -> Size {
  require rows.size == keys.size
  claim has_added(@words, old @words, rows, keys, result, table, table)
  claim if (old self).is_tracked() and every row in rows { @has_place(row, 0) } { @is_tracked() }

  edit words = @words[..]
  for i, key in keys {
    number = table.get(key) else return i
    if number >= near_size { return i }
    set_bit(edit words, rows[i], number)
  }

  keys.size
}

// The same with two tables, which shares the loop and lets the two updates overlap.
pub simd fn Grid.add_near_twice(
  edit self,
  rows: [u32],
  keys: [u32],
  first: [u32],
  second: [u32],
) -> Size {
  require rows.size == keys.size
  claim has_added(@words, old @words, rows, keys, result, first, second)
  claim if (old self).is_tracked() and every row in rows { @has_place(row, 0) } { @is_tracked() }

  edit words = @words[..]
  key_limit = min(first.size, second.size)
  for i, key in keys {
    if key >= key_limit { return i }
    (a, b) = (first[key], second[key])
    if a | b >= near_size { return i }
    row = rows[i]
    set_bit(edit words, row, a)
    set_bit(edit words, row, b)
  }

  keys.size
}

// Both tables have near numbers for the first `count` keys, and just those were added to their
// rows.
spec fn has_added(
  words: [u32],
  earlier: [u32],
  rows: [u32],
  keys: [u32],
  count: Int,
  first: [u32],
  second: [u32],
) -> Bool {
  0 <= count <= min(rows.size, keys.size)
    and (every i in 0..count {
      first.get(keys[i]) is some(a) and second.get(keys[i]) is some(b) and max(a, b) < near_size
    })
    and every row: u32 {
      every number: u32 {
        is_in_row(words, row, number)
          == (is_in_row(earlier, row, number) or any i in 0..count {
            is_same_bit(row, number, rows[i], first[keys[i]])
              or is_same_bit(row, number, rows[i], second[keys[i]])
          })
      }
    }
}

// Empties the row into the set `seen`, and appends the set of those that are new to `fresh`.
pub inline fn Grid.drain(
  edit self,
  row: u32,
  edit chains: Chains,
  edit seen: u32,
  edit fresh: List<Tile>,
) {
  spec is_valid =
    (old self).is_tracked() and (old self).has_place(row, 0) and (old chains).fit(old @row_words)

  // Each member of the row was seen before or is appended, and the row is left empty.
  claim every number: u32 {
    if is_valid and @has_place(row, number) and (old self).contains(row, number) {
      (old chains).contains(old seen, number) or is_member_from(fresh, old fresh.size, number)
    }
  }

  claim every number: u32 {
    if is_valid and @has_place(row, number) { not @contains(row, number) }
  }

  // Only the row's members are appended, and `seen` gains just those.
  claim (old fresh).is_prefix_of(fresh)
  claim every number: u32 {
    is_fresh = is_member_from(fresh, old fresh.size, number)
    (not is_fresh or (old self).contains(row, number))
      and chains.contains(seen, number) == ((old chains).contains(old seen, number) or is_fresh)
  }

  // The other sets and rows are left alone.
  claim chains.keeps_others(old chains, seen, old seen)
  claim if is_valid {
    @is_tracked()
      and chains.fit(@row_words)
      and is_same_outside(@words, old @words, row, @row_words)
  }

  @drain_seen_tiles(row, edit chains, seen, edit fresh)

  // What's left is in tiles that `seen` doesn't have.
  first_unseen = fresh.size
  spec between = fresh
  @move_tiles(row, edit fresh)
  prove every number: u32 {
    is_member_from(fresh, old fresh.size, number)
      == (is_member_from(between, old fresh.size, number)
        or is_member_from(fresh, first_unseen, number))
  }

  chains.extend(edit seen, fresh, first_unseen)
}

inline fn Grid.drain_seen_tiles(
  edit self,
  row: u32,
  edit chains: Chains,
  seen: u32,
  edit fresh: List<Tile>,
) {
  claim chains.has_set(seen)
  claim @has_drained(old self, row, chains, old chains, seen, fresh, old fresh)

  var rest = seen
  while rest != 0 {
    invariant rest == seen or chains.includes(seen, rest)
    invariant @has_drained(old self, row, chains, old chains, seen, fresh, old fresh)

    at = rest - 1
    rest = chains.nodes[at].rest
    bits = @take_tile(row, chains.nodes[at].tile.index)
    push_unless_clear(edit fresh, chains.absorb(at, bits))
  }
}

// What has left the row was in `seen` already, or else it's there now and has been appended.
spec fn Grid.has_drained(
  self,
  earlier: Grid,
  row: u32,
  chains: Chains,
  old_chains: Chains,
  seen: u32,
  fresh: [Tile],
  old_fresh: [Tile],
) -> Bool {
  old_fresh.is_prefix_of(fresh)
    and chains.paths == old_chains.paths
    and chains.keeps_others(old_chains, seen, seen)
    and (if old_chains.fit(@row_words) and @row_words % tile_words == 0 {
      chains.fit(@row_words) and is_same_outside(@words, earlier.words, row, @row_words)
    })
    and every number: u32 {
      (was_in_row, was_seen) = (earlier.contains(row, number), old_chains.contains(seen, number))
      is_fresh = is_member_from(fresh, old_fresh.size, number)
      chains.contains(seen, number) == (was_seen or is_fresh)
        and if is_fresh or @contains(row, number) { was_in_row } else { was_seen or not was_in_row }
    }
}

inline fn Grid.move_tiles(edit self, row: u32, edit set: List<Tile>) {
  claim @has_moved(old self, row, set, old set) and @far_touched.is_empty()
  claim every number: u32 {
    if (old self).is_tracked() and @has_place(row, number) { not @contains(row, number) }
  }

  for index in 0..min(@row_words / tile_words, near_tiles) {
    invariant @has_moved(old self, row, set, old set)
    invariant every number: u32 { number / tile_size >= index or not @contains(row, number) }

    @move_tile(row, index, edit set)
  }

  while @far_touched.pop() is some(index) {
    invariant @has_moved(old self, row, set, old set)
      and @far_touched.is_prefix_of(old @far_touched)
    invariant every number: u32 {
      if (old self).is_tracked() and @has_place(row, number) and @contains(row, number) {
        @far_touched.has(number / tile_size)
      }
    }

    @move_tile(row, index, edit set)
  }
}

// The row's members are still there, or have been appended to the set.
spec fn Grid.has_moved(self, earlier: Grid, row: u32, set: [Tile], old_set: [Tile]) -> Bool {
  old_set.is_prefix_of(set)
    and (if earlier.is_tracked() {
      is_same_outside(@words, earlier.words, row, @row_words)
        and every i in old_set.size..set.size { set[i].index * tile_words < @row_words }
    })
    and every number: u32 {
      earlier.contains(row, number)
        == (@contains(row, number) or is_member_from(set, old_set.size, number))
    }
}

inline fn Grid.touch(edit self, index: u32) {
  claim if (old self).is_tracked() and index * tile_words < @row_words {
    @is_tracked() and (index < near_tiles or @far_touched.has(index))
  }

  // A word that isn't 0 has a member, which is its lowest bit.
  prove every k in 0..tile_words {
    at = index * tile_words + k
    if at * word_size < 1 << 32 and @words.get(at) is some(word) and word != 0 {
      @contains(0, u32(at * word_size + word.trailing_zeros()))
    }
  }

  if index >= near_tiles and is_clear(load(@words, 0, index)) { @far_touched.push(index) }
}

inline fn Grid.move_tile(edit self, row: u32, index: u32, edit set: List<Tile>) {
  claim @lacks_tile(old self, row, index)
  claim (old set).is_prefix_of(set) and every i in old set.size..set.size { set[i].index == index }
  claim every first in 0..old set.size + 1 {
    every number: u32 {
      is_member_from(set, first, number)
        == (is_member_from(old set, first, number)
          or (number / tile_size == index and (old self).contains(row, number)))
    }
  }

  bits = load(@words, row, index)
  if is_clear(bits) { return }
  set.push(Tile { index, bits })
  save(edit @words, row, index, no_bits)
}

inline fn Grid.take_tile(edit self, row: u32, index: u32) -> Bits {
  claim @lacks_tile(old self, row, index)
  claim every number: u32 {
    number / tile_size != index or is_set(result, number) == (old self).contains(row, number)
  }

  bits = load(@words, row, index)
  save(edit @words, row, index, no_bits)
  bits
}

// It's the earlier grid, less one tile of one row.
spec fn Grid.lacks_tile(self, earlier: Grid, row: u32, index: u32) -> Bool {
  is_same_outside(@words, earlier.words, row + index * tile_words, tile_words)
    and every number: u32 {
      @contains(row, number) == (earlier.contains(row, number) and number / tile_size != index)
    }
}

// Taking an empty tile back is quicker than a branch.
inline fn push_unless_clear(edit set: List<Tile>, tile: Tile) {
  claim (old set).is_prefix_of(set)
  claim every first in 0..old set.size + 1 {
    every number: u32 {
      is_member_from(set, first, number)
        == (is_member_from(old set, first, number) or tile.contains(number))
    }
  }

  set.push(tile)
  set.truncate(set.size - Int(is_clear(tile.bits)))
}

spec fn is_in_row(words: [u32], row: u32, number: u32) -> Bool {
  opaque
  words.get(row + number / word_size) is some(word) and has_bit32(word, number % word_size)
}

spec fn is_same_bit(row: u32, number: u32, other_row: u32, other: u32) -> Bool {
  row * word_size + number == other_row * word_size + other
}

spec fn is_same_outside(words: [u32], earlier: [u32], start: Int, count: Int) -> Bool {
  words.size == earlier.size
    and every at in 0..words.size { start <= at < start + count or words[at] == earlier[at] }
}

inline fn set_bit(edit words: [u32], row: u32, number: u32) {
  claim every at: u32 {
    every other: u32 {
      is_in_row(words, at, other)
        == (is_in_row(old words, at, other) or is_same_bit(at, other, row, number))
    }
  }

  words[Int(row) + number / word_size] |= bit_of(number)
}

inline fn load(words: [u32], row: u32, index: u32) -> Bits {
  claim every number: u32 {
    number / tile_size != index or is_set(result, number) == is_in_row(words, row, number)
  }

  start = Int(row) + Int(index) * tile_words
  part = words[start..start + tile_words]
  var bits = no_bits
  for k in 0..tile_words { bits[k] = part[k] }
  bits
}

inline fn save(edit words: [u32], row: u32, index: u32, bits: Bits) {
  claim is_same_outside(words, old words, row + index * tile_words, tile_words)
  claim every number: u32 {
    is_in_row(words, row, number)
      == if number / tile_size == index {
        is_set(bits, number)
      } else {
        is_in_row(old words, row, number)
      }
  }

  start = Int(row) + Int(index) * tile_words
  edit part = words[start..start + tile_words]
  for k in 0..tile_words { part[k] = bits[k] }
}
