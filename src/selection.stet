// Picks out the states of a bundle that a move applies to.
//
// These loops run for every state, on data that no processor could predict. So they store each item
// whether or not it's wanted, and then count it or not, which takes no branch.
import ./catalog { Catalog, Spot }
import ./frontier { Row, Span, span }
import ./tiles { Bitmap, Tile, Word }

// Some of a row's states. `data` is a span of spots, or else of the bundle's tiles.
pub data Run { acks: Spot, data: Span }

// A selection of whole rows has no spots.
pub data Selection { runs: [Run], spots: [Spot] }

const no_run = Run { acks: 0, data: Span { start: 0, end: 0 } }

type Pile { runs: List<Run> = [], spots: List<Spot> = [] }

// Scratch space, whose lists only grow. It has one selection, which it can sort into piles.
pub type Selector {
  runs: List<Run> = [],
  run_count: Size = 0,
  spots: List<Spot> = [],
  spot_count: Size = 0,
  words: List<Word> = [],
  piles: List<Pile> = [],
  pub readonly piles_in_use: List<u32> = [],
}

pub fn Selector.new() -> Selector { Selector {} }

pub inline fn Selector.selection(self) -> Selection {
  Selection { runs: @runs[..@run_count], spots: @spots[..@spot_count] }
}

pub inline fn Selector.pile(self, index: u32) -> Selection {
  Selection { runs: @piles[index].runs, spots: @piles[index].spots }
}

pub simd fn Selector.select_rows(edit self, acks: Catalog, rows: [Row], wanted: Bitmap) {
  if @runs.size < rows.size { @runs.grow_to(rows.size, no_run) }
  var count = 0
  for row in rows {
    @runs[count] = Run { acks: acks.first_spot(row.acks), data: row.data }
    count += Int(wanted.has(row.acks))
  }

  @run_count = count
  @spot_count = 0
}

// Narrows a selection of rows to the states that `narrow` leaves in their tiles.
pub simd fn Selector.select_states(
  edit self,
  data: Catalog,
  tiles: [Tile],
  narrow: fn(Tile) -> Tile,
) {
  if @run_count == 0 { return }
  tile_count = @runs[@run_count - 1].data.end - @runs[0].data.start
  if @words.size < 4 * Int(tile_count) {
    @words.grow_to(4 * Int(tile_count), Word { first: 0, bits: 0 })
  }

  edit words = @words[..]
  edit runs = @runs[..@run_count]
  var run_count = 0, word_count = 0, spot_count = 0
  for i in 0..runs.size {
    run = runs[i]
    start = spot_count
    for tile in run.data.of(tiles) {
      narrow(tile).each_word(word => {
        words[word_count] = word
        word_count += Int(word.bits != 0)
        spot_count += word.bits.count_ones()
      })
    }

    runs[run_count] = Run { acks: run.acks, data: span(start, spot_count) }
    run_count += Int(spot_count > start)
  }

  @run_count = run_count
  @spot_count = spot_count
  if @spots.size < spot_count + 4 { @spots.grow_to(spot_count + 4, 0) }
  list_members(@words[..word_count], edit @spots)
  if data.place_count() > 1 {
    for edit spot in @spots[..spot_count] { spot = data.first_spot(spot) }
  }
}

// Sorts a selection of states by the packets that can arrive. Pile i is for the catalog's packet i.
pub simd fn Selector.sort_states(edit self, data: Catalog) {
  @clear_piles(data.packets.size)
  edit piles = @piles[..data.packets.size]
  for run in @runs[..@run_count] {
    var touched = u64(0)  // Bit i stands for piles i, i + 64 and so on.
    for first in run.data.of(@spots) {
      data.each_arrival(first, (spot, index) => {
        piles[index].spots.push(spot)
        touched |= 1 << (index % 64)
      })
    }

    while touched != 0 {
      for index in touched.trailing_zeros()..piles.size by 64 {
        edit pile = piles[index]
        start = pile.runs.last()?.data.end else 0
        if start < pile.spots.size {
          pile.runs.push(Run { acks: run.acks, data: span(start, pile.spots.size) })
        }
      }

      touched &= touched - 1
    }
  }

  if @run_count > 0 { @note_piles(data.packets.size) }
}

// Sorts rows by the acks that can arrive. Pile 2i is for the catalog's packet i when it's the
// oldest, and pile 2i + 1 for when it overtakes.
pub simd fn Selector.sort_rows(edit self, acks: Catalog, rows: [Row]) {
  @clear_piles(2 * acks.packets.size)
  for row in rows {
    first = acks.first_spot(row.acks)
    acks.each_arrival(first, (spot, index) => {
      @piles[2 * Int(index) + Int(spot != first)].runs.push(Run { acks: spot, data: row.data })
    })
  }

  @note_piles(2 * acks.packets.size)
}

inline fn Selector.clear_piles(edit self, count: Size) {
  for index in @piles_in_use {
    @piles[index].runs.clear()
    @piles[index].spots.clear()
  }

  @piles_in_use.clear()
  if @piles.size < count { @piles.grow_to(count, Pile {}) }
}

inline fn Selector.note_piles(edit self, count: Size) {
  @piles_in_use.grow_to(count, 0)
  var used = 0
  for index, pile in @piles[..count] {
    @piles_in_use[used] = u32(index)
    used += Int(pile.runs.size > 0)
  }

  @piles_in_use.truncate(used)
}

// It writes four at a time, so `members` needs room for three more than there are.
inline fn list_members(words: [Word], edit members: [u32]) {
  var at = 0
  for word in words {
    end = at + word.bits.count_ones()
    var rest = word.bits
    while at < end {
      edit four = members[at..at + 4]
      for k in 0..4 {
        four[k] = word.first | u32(rest.trailing_zeros())
        rest &= rest -% 1
      }

      at += 4
    }

    at = end
  }
}
