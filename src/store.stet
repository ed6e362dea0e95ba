// One share of the states that a search has seen. A stem belongs to the shard that its hash picks,
// so each shard can be filled by one thread without a lock.
import hint
import ./catalog { CargoId, Catalog, Catalogs, Change, Miss, Spot, unknown }
import ./frontier { Frontier, Row, span }
import ./numbering { Numbering }
import ./outbox { Outbox, Parcel }
import ./packed { State }
import ./tiles { Chains, Grid }
import ./tuning { Tuning }

// `data` is a set in the group's chains.
data SeenRow { acks: CargoId, data: u32 }

// The states that have been seen with one stem.
type Group { rows: List<SeenRow> = [], chains: Chains = Chains.new() }

// groups[i] goes with stem number i.
pub type Shard<n> {
  index: Int,
  stems: Numbering<n>,
  groups: List<Group> = [],
  newest: List<u32> = [],  // For each stem, its last delivery plus 1, while it has any.
  pub readonly state_count: Int = 0,
  pub readonly bytes: Int = 0,
}

// What every shard has posted, and the frontiers that it comes from.
pub data Mail<n> { catalogs: read Catalogs, outboxes: [Outbox<n>], frontiers: [Frontier<n>] }

// A parcel that has reached its shard. `earlier` is the one before it with the same stem, plus 1.
data Delivery<n> { parcel: Parcel<n>, earlier: u32 }

// Scratch space for taking in one stem's parcels. Each cargo of acks in them gets a slot, in order.
type Bench<n> {
  grid: Grid,
  bundle_tiles: Int,
  parcels: List<Parcel<n>> = [],
  slot_of: List<u32>,  // For each cargo of acks, its slot plus 1, if it has one.
  slots: List<CargoId> = [],
  slot_count: Size = 0,
  seen_rows: List<u32> = [],  // For each slot plus 1, its row in the group plus 1, if it has one.
  spot_rows: List<u32> = [],  // For each of a parcel's spots, its row in the grid.
  misses: List<Miss> = [],    // Each has its row in the grid as `at`.
}

pub fn Shard.new<n>(index: Int) -> Shard<n> { Shard { index, stems: Numbering<n>.new() } }

// Takes in its parcels, and adds the states that are new to `next`. Those whose data cargo has no
// id yet go to `strays`, to be taken in again.
pub simd fn Shard.take_in<n>(
  edit self,
  mail: Mail<n>,
  tuning: Tuning,
  edit next: Frontier<n>,
  edit strays: Outbox<n>,
) {
  var count = 0
  for outbox in mail.outboxes {
    count += outbox.by_shard[@index].size
    outbox.by_shard[@index].prefetch(0)
  }

  if count == 0 { return }
  var deliveries = List<Delivery<n>>(), touched = List<u32>()
  deliveries.reserve(count)
  for outbox in mail.outboxes {
    for parcel in outbox.by_shard[@index] {
      outbox.rows.prefetch(parcel.rows.start)
      outbox.data.prefetch(parcel.data.start)
      outbox.changes.prefetch(parcel.changes.start)
      number = @number_of(parcel.stem)
      if @newest[number] == 0 { touched.push(number) }
      deliveries.push(Delivery { parcel, earlier: @newest[number] })
      @newest[number] = u32(deliveries.size)
    }
  }

  var bench: Bench<n> = Bench {
    grid: Grid.new(mail.catalogs.data.id_limit(), tuning.grid_words),
    bundle_tiles: tuning.bundle_tiles,
    slot_of: List.filled(mail.catalogs.acks.id_limit(), u32(0)),
  }

  for number in touched {
    edit group = @groups[number]
    group.rows.prefetch(0)
    group.chains.prefetch()
    bench.parcels.clear()
    var link = replace(edit @newest[number], 0)
    while link != 0 {
      parcel = deliveries[link - 1].parcel
      bench.parcels.push(parcel)
      if tuning.keeps_levels and parcel.contents is not :ids { next.parents.push(parcel.parent) }
      link = deliveries[link - 1].earlier
    }

    @bytes -= group.bytes()
    @state_count += bench.take_in(mail, edit group, edit next, edit strays)
    @bytes += group.bytes()
  }
}

inline fn Shard.number_of<n>(edit self, stem: State<n>) -> u32 {
  number = @stems.add(stem)
  if number == @groups.size {
    @groups.push(Group {})
    @newest.push(0)
    @bytes += numbering.bytes_per_value(n) + 2 * (48 + 4)
  }

  number
}

fn Group.bytes(self) -> Int { 2 * (8 * @rows.size + @chains.bytes()) }

// Returns how many states are new.
inline fn Bench.take_in<n>(
  edit self,
  mail: Mail<n>,
  edit group: Group,
  edit next: Frontier<n>,
  edit strays: Outbox<n>,
) -> Int {
  stem = @parcels[0].stem
  @give_slots(mail, group)
  var fresh = 0
  if @slot_count <= @grid.max_rows {
    parcels = @parcels.take()
    fresh += @take_slab(mail, stem, parcels, 0, edit group, edit next, edit strays)
    @parcels = parcels
  } else {
    for i, parcels in @slabs(mail) {
      fresh += @take_slab(
        mail,
        stem,
        parcels,
        i * @grid.max_rows,
        edit group,
        edit next,
        edit strays,
      )
    }
  }

  for acks in @slots[..@slot_count] { @slot_of[acks] = 0 }
  fresh + next.close_bundle(stem)
}

simd fn Bench.give_slots<n>(edit self, mail: Mail<n>, group: Group) {
  hint.no_inline()
  edit slot_of = @slot_of[..]
  var count = u32(0)
  for parcel in @parcels {
    rows = parcel.rows.of(mail.outboxes[parcel.parent.shard].rows)
    if @slots.size < count + rows.size { @slots.grow_to(count + rows.size, 0) }
    for row in rows {
      slot = slot_of[row.acks]
      @slots[count] = row.acks
      count += u32(slot == 0)
      slot_of[row.acks] = slot + u32(slot == 0) * count
    }

    if parcel.contents is :tiles {
      tiles = mail.frontiers[parcel.parent.shard].tiles[..]
      for row in rows { tiles.prefetch(row.data.start) }
    }
  }

  @slot_count = count
  @seen_rows.clear()
  @seen_rows.grow_to(@slot_count + 1, 0)
  for i, row in group.rows { @seen_rows[@slot_of[row.acks]] = u32(i + 1) }
}

// Cuts the parcels up by their slots, into as many slabs as it takes for each to fit in the grid.
fn Bench.slabs<n>(self, mail: Mail<n>) -> List<List<Parcel<n>>> {
  var slabs = List.filled(@slot_count.ceil_div(@grid.max_rows), List<Parcel<n>>())
  for parcel in @parcels {
    for row in parcel.rows.start..parcel.rows.end {
      slot = @slot_of[mail.outboxes[parcel.parent.shard].rows[row].acks] - 1
      edit slab = slabs[slot / @grid.max_rows]
      if row > parcel.rows.start
          and edit slab.last() is some(last)
          and last.rows.end == row
          and last.parent == parcel.parent {
        last.rows.end += 1
      } else {
        slab.push(Parcel { ..parcel, rows: span(row, row + 1) })
      }
    }
  }

  slabs
}

// The parcels only have slots from `first_slot` on, and no more than fit in the grid. Returns how
// many states are in the bundles that it closes.
inline fn Bench.take_slab<n>(
  edit self,
  mail: Mail<n>,
  stem: State<n>,
  parcels: [Parcel<n>],
  first_slot: Size,
  edit group: Group,
  edit next: Frontier<n>,
  edit strays: Outbox<n>,
) -> Int {
  row_count = min(@slot_count - first_slot, @grid.max_rows)
  @grid.make_rows(row_count)
  for parcel in parcels { @add(mail, parcel, u32(first_slot + 1)) }
  data = mail.catalogs.data
  for i, miss in @misses {
    if @misses.get(i + 16) is some(later) { data.prefetch(later.cargo) }
    found = data.find(miss.cargo)
    if found is some(id) { @grid.add(miss.at, id) }
    if found is none or data.has_room_for(miss) {
      strays.post_stray(stem, @slots[first_slot + miss.at / @grid.row_words], miss)
    }
  }

  @misses.clear()
  @drain(first_slot, row_count, edit group, edit next)
  if next.open_tiles().size > @bundle_tiles { next.close_bundle(stem) } else { 0 }
}

simd fn Bench.drain<n>(
  edit self,
  first_slot: Size,
  row_count: Int,
  edit group: Group,
  edit next: Frontier<n>,
) {
  hint.no_inline()
  for i in 0..row_count {
    acks = @slots[first_slot + i]
    var seen_row = Int(@seen_rows[first_slot + i + 1]) - 1
    if seen_row < 0 {
      seen_row = group.rows.size
      group.rows.push(SeenRow { acks, data: 0 })
    }

    start = next.tiles.size
    @grid.drain(
      u32(i) * @grid.row_words,
      edit group.chains,
      edit group.rows[seen_row].data,
      edit next.tiles,
    )
    if next.tiles.size > start {
      next.rows.push(Row { acks, data: span(start, next.tiles.size) })
    }
  }
}

// `first` is the entry in `slot_of` that the grid's first row stands for.
simd fn Bench.add<n>(edit self, mail: Mail<n>, parcel: Parcel<n>, first: u32) {
  hint.no_inline()
  outbox = mail.outboxes[parcel.parent.shard]
  rows = parcel.rows.of(outbox.rows)
  data = parcel.data.of(outbox.data)
  row_words = @grid.row_words
  match parcel.contents {
    :tiles => {
      tiles = mail.frontiers[parcel.parent.shard].tiles[..]
      for part in rows {
        @grid.add_tiles((@slot_of[part.acks] - first) * row_words, part.data.of(tiles))
      }
    }
    :ids => for part in rows {
      for id in part.data.of(data) { @grid.add((@slot_of[part.acks] - first) * row_words, id) }
    }
    :spots => {
      if @spot_rows.size < data.size + 16 { @spot_rows.grow_to(data.size + 16, 0) }
      for part in rows {
        row = (@slot_of[part.acks] - first) * row_words
        for at in Int(part.data.start)..part.data.end by 16 {
          edit lanes = @spot_rows[at..at + 16]
          for k in 0..16 { lanes[k] = row }
        }
      }

      whole = span(rows[0].data.start, rows[rows.size - 1].data.end)
      for change in parcel.changes.of(outbox.changes) {
        add_changed(
          edit @grid,
          mail.catalogs.data,
          change,
          whole.of(@spot_rows),
          whole.of(data),
          edit @misses,
        )
      }
    }
  }
}

inline fn add_changed(
  edit grid: Grid,
  catalog: Catalog,
  change: Change,
  rows: [u32],
  spots: [Spot],
  edit misses: List<Miss>,
) {
  table = catalog.table(change)
  var at = grid.add_near(rows, spots, table)
  while at < spots.size {
    id = table.get(spots[at]) else unknown
    if id == unknown {
      misses.push(catalog.miss(change, spots[at], rows[at]))
    } else {
      grid.add(rows[at], id)
    }

    at += 1 + grid.add_near(rows[at + 1..], spots[at + 1..], table)
  }
}
