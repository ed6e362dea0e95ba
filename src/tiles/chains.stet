// The sets that a search has seen.
part of tiles

// Many sets that only grow, in one list. A set is named by the position of its last node plus 1, so
// 0 is the empty set.
pub type Chains {
  nodes: List<Node> = [],
  paths: ProofOnly<List<List<Int>>> = proof_only([[]]),  // For each set, its nodes' positions.
}
  claim @paths.size == @nodes.size + 1 and @paths[0].is_empty()
  claim every at, node in @nodes {
    node.rest <= at and @paths[at + 1] == @paths[node.rest] + [at]
  }
  claim every set, path in @paths {
    every at in path { 0 <= at < set }
  }

pub spec fn Chains.has_set(self, set: u32) -> Bool { set <= @nodes.size }

pub spec fn Chains.contains(self, set: u32, number: u32) -> Bool {
  @has_set(set) and any at in @paths[set] { @nodes[at].tile.contains(number) }
}

pub spec fn Chains.fit(self, row_words: u32) -> Bool {
  every node in @nodes { node.tile.index * tile_words < row_words }
}

// Whether they're two sets that share no node.
pub spec fn Chains.are_apart(self, set: u32, other: u32) -> Bool {
  @has_set(set) and @has_set(other) and every at in @paths[set] { not @paths[other].has(at) }
}

// The set that was named `was` is now named `set`, and the others are as they were.
pub spec fn Chains.keeps_others(self, earlier: Chains, set: u32, was: u32) -> Bool {
  every other: u32 {
    if earlier.are_apart(was, other) {
      @are_apart(set, other)
        and every number: u32 { @contains(other, number) == earlier.contains(other, number) }
    }
  }
}

// `rest` is the set without this tile.
data Node { rest: u32, tile: Tile }

pub fn Chains.new() -> Chains { Chains {} }

pub fn Chains.bytes(self) -> Int { @nodes.size * (8 + tile_size / 8) }

pub inline fn Chains.prefetch(self, start: Int, end: Int) {
  for i in start..min(@nodes.size, end) { @nodes.prefetch(i) }
}

spec fn Chains.includes(self, set: u32, part: u32) -> Bool {
  @has_set(set) and @has_set(part) and every at in @paths[part] { @paths[set].has(at) }
}

// Adds the bits to a node's tile, and returns those that are new.
inline fn Chains.absorb(edit self, at: u32, bits: Bits) -> Tile {
  claim @paths == old @paths and at < @nodes.size
  claim every i, node in @nodes { node.tile.index == (old @nodes)[i].tile.index }
  claim every number: u32 {
    known = (old @nodes)[at].tile
    result.contains(number)
      == (Tile { ..known, bits }.contains(number) and not known.contains(number))
  }

  claim every set: u32 {
    every number: u32 {
      @contains(set, number)
        == ((old self).contains(set, number)
          or (@has_set(set) and @paths[set].has(at) and result.contains(number)))
    }
  }

  edit tile = @nodes[at].tile
  added = difference(bits, tile.bits)
  tile.bits = union(tile.bits, added)
  Tile { index: tile.index, bits: added }
}

// Gives the set a node for each tile from `first` on.
inline fn Chains.extend(edit self, edit set: u32, tiles: [Tile], first: Size) {
  proved require @has_set(set), first <= tiles.size
  claim @is_extended(old self, set, old set, tiles, first, tiles.size)

  for i in first..tiles.size { @add_node(edit set, tiles[i]) }
}

spec fn Chains.is_extended(
  self,
  earlier: Chains,
  set: u32,
  was: u32,
  tiles: [Tile],
  first: Int,
  end: Int,
) -> Bool {
  0 <= first <= end <= tiles.size
    and @has_set(set)
    and @keeps_others(earlier, set, was)
    and (every words: u32 {
      if earlier.fit(words) and every i in first..end { tiles[i].index * tile_words < words } {
        @fit(words)
      }
    })
    and every number: u32 {
      @contains(set, number)
        == (earlier.contains(was, number) or any i in first..end { tiles[i].contains(number) })
    }
}

inline fn Chains.add_node(edit self, edit set: u32, tile: Tile) {
  proved require @has_set(set)
  claim @nodes == old @nodes + [Node { rest: old set, tile }] and @has_set(set)
  claim @keeps_others(old self, set, old set)
  claim every number: u32 {
    @contains(set, number) == ((old self).contains(old set, number) or tile.contains(number))
  }

  @paths = proof_only(@paths + [@paths[set] + [@nodes.size]])
  @nodes.push(Node { rest: set, tile })
  set = u32(@nodes.size)
}
