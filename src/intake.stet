// Takes in all the parcels for one stem, and finds which of their states are new.
//
// Each cargo of acks in the parcels gets a slot, and each slot gets a row of a grid, where its data
// cargoes are collected. If the grid can't have that many rows, the slots are taken a slab at a
// time.
import ./catalog { CargoId, Catalog, Catalogs, Change, Miss, Spot, unknown }
import ./frontier { Frontier, Row, Span, span }
import ./outbox { Outbox, Parcel }
import ./packed { State }
import ./tiles { Chains, Grid, Tile }
import ./tuning { Tuning }

// How many items ahead a loop fetches.
const lookahead = 8

// This many of a group's tiles are fetched during the group before it.
const early_tiles = 64

// No more of them than this would stay in the cache.
const cached_tiles = 1 << 14

// Rows are written out for this many spots at a time.
const lanes = 16

// What every shard has posted, and the frontiers that it comes from.
pub data Mail<n> { catalogs: read Catalogs, outboxes: [Outbox<n>], frontiers: [Frontier<n>] }

// `data` is a set in the group's chains.
data SeenRow { acks: CargoId, data: u32 }

// The states that have been seen with one stem.
pub type Group { rows: List<SeenRow> = [], chains: Chains = Chains.new() }

pub fn Group.new() -> Group { Group {} }

// The most that it takes, when its lists have just doubled.
pub fn Group.bytes(self) -> Int { 2 * (8 * @rows.size + @chains.bytes()) }

pub inline fn Group.prefetch(self) {
  for i in 0..min(@rows.size, early_tiles) by 8 { @rows.prefetch(i) }
  @chains.prefetch(0, early_tiles)
}

// Scratch space. Slots count from 1.
pub type Intake {
  bundle_states: Int,
  grid: Grid,
  slot_of: List<u32>,           // For each cargo of acks, its slot, or 0.
  acks_of: List<CargoId> = [],  // For each slot, its cargo of acks.
  seen_row_of: List<u32> = [],  // For each slot, its row in the group, or `unknown`.
  slot_count: u32 = 0,
  slab: Span = span(1, 1),    // The slots that are in the grid.
  spot_rows: List<u32> = [],  // For each of a parcel's spots, its row in the grid.
  misses: List<Miss> = [],    // Each has its row in the grid as `at`.
}

pub fn Intake.new(catalogs: Catalogs, tuning: Tuning) -> Intake {
  Intake {
    bundle_states: tuning.bundle_states,
    grid: Grid.new(catalogs.data.id_limit(), tuning.grid_words),
    slot_of: List.filled(catalogs.acks.id_limit(), u32(0)),
  }
}

// Adds the states that are new to the group and to `next`.
pub inline fn Intake.take_in<n>(
  edit self,
  mail: Mail<n>,
  parcels: [Parcel<n>],
  edit group: Group,
  edit next: Frontier<n>,
  edit strays: Outbox<n>,
) {
  stem = parcels[0].stem
  @give_slots(mail, parcels, group)
  cut_up = if @slot_count > @grid.max_rows { @cut_by_slab(mail, parcels) } else { [] }
  for i in 0..max(cut_up.size, 1) {
    @slab = span(1 + i * @grid.max_rows, 1 + min((i + 1) * @grid.max_rows, @slot_count))
    @grid.make_rows(@slab.end - @slab.start)
    for parcel in if cut_up.is_empty() { parcels } else { cut_up[i][..] } { @add(mail, parcel) }
    if @misses.size > 0 { @settle_misses(mail.catalogs.data, stem, edit strays) }

    // If much of the group will be read, it's quicker to fetch it all in order.
    if i == 0 and 4 * Int(@slot_count) > group.rows.size {
      group.chains.prefetch(early_tiles, cached_tiles)
    }

    @drain(edit group, edit next)
  }

  next.close_bundles(stem, @bundle_states)
  for acks in @acks_of[1..@slot_count + 1] { @slot_of[acks] = 0 }
}

simd fn Intake.give_slots<n>(edit self, mail: Mail<n>, parcels: [Parcel<n>], group: Group) {
  var most = 1
  for parcel in parcels { most += parcel.rows.end - parcel.rows.start }
  most = min(most, @slot_of.size + 2)
  if @acks_of.size < most { @acks_of.grow_to(most, 0) }

  edit slot_of = @slot_of[..]
  edit acks_of = @acks_of[..]
  var free = u32(1)
  for parcel in parcels {
    rows = parcel.rows.of(mail.outboxes[parcel.parent.shard].rows)
    for row in rows {
      // A branch here couldn't be predicted.
      is_new = u32(slot_of[row.acks] == 0)
      slot_of[row.acks] |= is_new * free
      acks_of[free] = row.acks
      free += is_new
    }

    if parcel.contents is :tiles {
      tiles = mail.frontiers[parcel.parent.shard].tiles[..]
      for row in rows.first_items(lookahead) { tiles.prefetch(row.data.start) }
    }
  }

  @slot_count = free - 1
  @seen_row_of.clear()
  @seen_row_of.grow_to(free, unknown)
  for i, row in group.rows { @seen_row_of[@slot_of[row.acks]] = u32(i) }
}

fn Intake.cut_by_slab<n>(self, mail: Mail<n>, parcels: [Parcel<n>]) -> List<List<Parcel<n>>> {
  var slabs = List.filled(Int(@slot_count).ceil_div(@grid.max_rows), List<Parcel<n>>())
  for parcel in parcels {
    var previous = unknown
    for row in parcel.rows.start..parcel.rows.end {
      acks = mail.outboxes[parcel.parent.shard].rows[row].acks
      index = (@slot_of[acks] - 1) / u32(@grid.max_rows)
      edit pieces = slabs[index]
      if index != previous { pieces.push(Parcel { ..parcel, rows: span(row, row) }) }
      pieces[pieces.size - 1].rows.end += 1
      previous = index
    }
  }

  slabs
}

inline fn Intake.grid_row(self, acks: CargoId) -> u32 {
  (@slot_of[acks] - @slab.start) * @grid.row_words
}

inline fn Intake.add<n>(edit self, mail: Mail<n>, parcel: Parcel<n>) {
  outbox = mail.outboxes[parcel.parent.shard]
  rows = parcel.rows.of(outbox.rows)
  match parcel.contents {
    :tiles => @add_tiles(rows, mail.frontiers[parcel.parent.shard].tiles)
    :spots => {
      changes = parcel.changes.of(outbox.changes)
      @add_changed(mail.catalogs.data, rows, parcel.data.of(outbox.data), changes)
    }
    :ids => for row in rows {
      for id in row.data.of(parcel.data.of(outbox.data)) { @grid.add(@grid_row(row.acks), id) }
    }
  }
}

simd fn Intake.add_tiles(edit self, rows: [Row], tiles: [Tile]) {
  for i, row in rows {
    if rows.get(i + lookahead) is some(later) {
      for k in 0..4 { tiles.prefetch(Int(later.data.start) + k) }
    }

    @grid.add_tiles(@grid_row(row.acks), row.data.of(tiles))
  }
}

simd fn Intake.add_changed(
  edit self,
  data: Catalog,
  rows: [Row],
  spots: [Spot],
  changes: [Change],
) {
  if @spot_rows.size < spots.size + lanes { @spot_rows.grow_to(spots.size + lanes, 0) }
  for row in rows {
    grid_row = @grid_row(row.acks)
    for at in Int(row.data.start)..row.data.end by lanes {
      edit part = @spot_rows[at..at + lanes]
      for k in 0..lanes { part[k] = grid_row }
    }
  }

  whole = span(rows[0].data.start, rows[rows.size - 1].data.end)
  for pair in changes.chunks(2) {
    (first, second) = (data.table(pair[0]), data.table(pair[pair.size - 1]))
    var at = Int(whole.start)
    while at < whole.end {
      if pair.size == 2 {
        at += @grid.add_near_twice(@spot_rows[at..whole.end], spots[at..whole.end], first, second)
      } else {
        at += @grid.add_near(@spot_rows[at..whole.end], spots[at..whole.end], first)
      }

      if at == whole.end { break }
      for change in pair { @add_slowly(data, @spot_rows[at], change, spots[at]) }
      at += 1
    }
  }
}

inline fn Intake.add_slowly(edit self, data: Catalog, row: u32, change: Change, spot: Spot) {
  id = data.table(change).get(spot) else unknown
  if id == unknown { @misses.push(data.miss(change, spot, row)) } else { @grid.add(row, id) }
}

// A result that the catalog has still to learn is posted as a stray.
simd fn Intake.settle_misses<n>(edit self, data: Catalog, stem: State<n>, edit strays: Outbox<n>) {
  for i, miss in @misses {
    data.prefetch_ahead(@misses, i)
    found = data.find(miss.cargo)
    if found is some(id) { @grid.add(miss.at, id) }
    if found is none or data.has_room_for(miss) {
      strays.post_stray(stem, @acks_of[@slab.start + miss.at / @grid.row_words], miss)
    }
  }

  @misses.clear()
}

simd fn Intake.drain<n>(edit self, edit group: Group, edit next: Frontier<n>) {
  for slot in @slab.start..@slab.end {
    acks = @acks_of[slot]
    var seen_row = Int(@seen_row_of[slot])
    if seen_row == unknown {
      seen_row = group.rows.size
      group.rows.push(SeenRow { acks, data: 0 })
    }

    start = next.tiles.size
    row = (slot - @slab.start) * @grid.row_words
    @grid.drain(row, edit group.chains, edit group.rows[seen_row].data, edit next.tiles)
    next.rows.push(Row { acks, data: span(start, next.tiles.size) })
    next.rows.truncate(next.rows.size - Int(next.tiles.size == start))
  }
}
