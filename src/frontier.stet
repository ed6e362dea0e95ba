// One shard's share of a level of the search.
//
// States come in bundles, which share a stem. A bundle has a row for each cargo of acks, and a row
// has the set of data cargoes that go with it. So a state is one bit.
import ./catalog { CargoId }
import ./packed { State }
import ./tiles { Tile }

// A part of a list.
pub data Span { start: u32, end: u32 }

pub inline fn span(start: Size, end: Size) -> Span { Span { start: u32(start), end: u32(end) } }

pub inline fn Span.of<T>(self, items: [T]) -> [T] { items[@start..@end] }

// In a frontier, `data` is a span of its tiles.
pub data Row { acks: CargoId, data: Span }

// `tiles` has those of other bundles too.
pub data Bundle<n> { stem: State<n>, rows: [Row], tiles: [Tile], takes_shortcut: Bool = false }

// Where a bundle is in its level.
pub data BundleId { shard: u8, index: u32 }

// A bundle that has a move to another, which is one level on, or two if the move takes two steps.
pub data Parent { index: u32, shard: u8, levels_back: u8 }

// A bundle as it's stored.
pub data Entry<n> { stem: State<n>, rows: Span, parents: Span, state_count: Int }

// A stem may have several bundles, and a bundle that only keeps some parents has no rows.
pub data Frontier<n> {
  entries: List<Entry<n>> = [],
  rows: List<Row> = [],
  tiles: List<Tile> = [],
  parents: List<Parent> = [],
  state_count: Int = 0,
  takes_shortcut: Bool = false,  // See shortcut.stet.
}

pub inline fn Frontier.bundle<n>(self, index: Int) -> Bundle<n> {
  Bundle {
    stem: @entries[index].stem,
    rows: @entries[index].rows.of(@rows),
    tiles: @tiles,
    takes_shortcut: @takes_shortcut,
  }
}

// Makes bundles of the rows and parents that aren't in one yet, if there are any. A bundle ends
// with the tile that takes it past `most_states`, even if that cuts a row in two.
pub simd fn Frontier.close_bundles<n>(edit self, stem: State<n>, most_states: Int) {
  first_row = @entries.last()?.rows.end else 0
  first_tile = @rows.get(first_row)?.data.start else u32(@tiles.size)
  total = @tiles[first_tile..].sum(tile => tile.count())
  if total <= most_states { return @close_bundle(stem, total) }

  var count = 0
  for row in @rows.split_off(first_row) {
    var start = row.data.start
    for end in start + 1..=row.data.end {
      count += @tiles[end - 1].count()
      if count > most_states or end == row.data.end {
        @rows.push(Row { acks: row.acks, data: Span { start, end } })
        start = end
      }

      if count > most_states { @close_bundle(stem, replace(edit count, 0)) }
    }
  }

  @close_bundle(stem, count)
}

inline fn Frontier.close_bundle<n>(edit self, stem: State<n>, state_count: Int) {
  rows = span(@entries.last()?.rows.end else 0, @rows.size)
  parents = span(@entries.last()?.parents.end else 0, @parents.size)
  @state_count += state_count
  if state_count > 0 or parents.start < parents.end {
    @entries.push(Entry { stem, rows, parents, state_count })
  }
}

pub fn Frontier.clear<n>(edit self) {
  @entries.clear()
  @rows.clear()
  @tiles.clear()
  @parents.clear()
  @state_count = 0
}

// The most that it takes, when its lists have just doubled.
pub fn Frontier.bytes<n>(self) -> Int {
  tile_bytes = @tiles.size * (4 + tiles.tile_size / 8)
  2 * (@entries.size * (8 * n + 24) + @rows.size * 12 + tile_bytes + @parents.size * 8)
}
