// The moves that one shard has made, on their way to the shards that their stems belong to.
import ./catalog { CargoId, Catalog, Catalogs, Change, Miss, Spot, unknown }
import ./frontier { Parent, Row, Span, span }
import ./mover { Move }
import ./packed { State }
import ./selection { Selection }

const shard_bits = 5
pub const shard_count = 1 << shard_bits

// A stray has a miss, a row and an id.
pub const bytes_per_stray = catalog.bytes_per_miss + 12 + 4

// One change in this many is looked up as it's posted. A prime keeps out of step with the rows.
const sample_gap = 251

// What a parcel's rows have spans of.
pub type Contents =
  | tiles  // The tiles of its sender's frontier.
  | spots  // Its part of `data`, to each of which each of its changes has still to be made.
  | ids    // Its part of `data`.

// States that have the same stem. The spans are of its outbox's lists.
pub data Parcel<n> {
  stem: State<n>,
  parent: Parent,
  contents: Contents,
  rows: Span,
  data: Span,
  changes: Span,
}

pub type Outbox<n> {
  pub readonly by_shard: List<List<Parcel<n>>>,
  pub readonly rows: List<Row> = [],
  pub readonly data: List<u32> = [],
  pub readonly changes: List<Change> = [],
  pub readonly parcel_count: Int = 0,
  change_count: Int = 0,                // How many results its spots and changes will make.
  pub readonly likely_misses: Int = 0,  // About how many of those aren't in the tables.
  ack_misses: List<Miss> = [],
  data_misses: List<Miss> = [],
  reused_bytes: Int,  // If it has held more than this, clearing it frees its lists.
}
  claim @parcel_count >= 0
  claim @parcel_count > 0 or every parcels in @by_shard { parcels.is_empty() }

pub spec fn Outbox.is_empty<n>(self) -> Bool {
  every parcels in @by_shard { parcels.is_empty() }
}

pub fn Outbox.new<n>(reused_bytes: Int) -> Outbox<n> {
  Outbox { by_shard: List.filled_by(shard_count, _ => List<Parcel<n>>()), reused_bytes }
}

pub simd fn Outbox.post<n>(
  edit self,
  catalogs: Catalogs,
  parent: Parent,
  move: Move<n>,
  from: Selection,
) {
  @by_shard[shard_of(move.stem)].push(Parcel {
    stem: move.stem,
    parent,
    contents: if move.data.is_empty() { :tiles } else { :spots },
    rows: span(@rows.size, @rows.size + from.runs.size),
    data: span(@data.size, @data.size + from.spots.size),
    changes: span(@changes.size, @changes.size + move.data.size),
  })

  acks = catalogs.acks
  table = acks.table(move.acks)
  for run in from.runs {
    id = table.get(run.acks) else unknown
    if id == unknown { @ack_misses.push(acks.miss(move.acks, run.acks, @rows.size)) }
    @rows.push(Row { acks: id, data: run.data })
  }

  if move.data.size > 0 { @data.extend(from.spots) }
  for change in move.data { @changes.push(change) }
  @parcel_count += 1
  @count_changes(catalogs.data, move.data, from.spots)
}

// A miss may become a stray, which is far larger than its spot. They come in bursts, so a batch has
// to see them coming.
inline fn Outbox.count_changes<n>(edit self, data: Catalog, changes: [Change], spots: [Spot]) {
  count = spots.size * changes.size
  for at in sample_gap - 1 - @change_count % sample_gap..count by sample_gap {
    id = data.table(changes[at % changes.size]).get(spots[at / changes.size]) else unknown
    if id == unknown { @likely_misses += sample_gap }
  }

  @change_count += count
}

// Posts one state, whose data cargo may not have an id yet. It stays within its shard.
pub fn Outbox.post_stray<n>(edit self, stem: State<n>, acks: CargoId, miss: Miss) {
  edit parcels = @by_shard[shard_of(stem)]
  if parcels.last()?.stem != stem {
    parcels.push(Parcel {
      stem,
      parent: Parent { index: 0, shard: u8(shard_of(stem)), levels_back: 0 },
      contents: :ids,
      rows: span(@rows.size, @rows.size),
      data: span(@data.size, @data.size),
      changes: span(0, 0),
    })

    @parcel_count += 1
  }

  edit parcel = parcels[parcels.size - 1]
  at = @data.size - parcel.data.start
  @data_misses.push(Miss { ..miss, at: u32(@data.size) })
  @data.push(unknown)
  @rows.push(Row { acks, data: span(at, at + 1) })
  parcel.rows.end += 1
  parcel.data.end += 1
}

pub inline fn Outbox.prefetch<n>(self, parcel: Parcel<n>) {
  @rows.prefetch(parcel.rows.start)
  @data.prefetch(parcel.data.start)
  @changes.prefetch(parcel.changes.start)
}

// Moves everything to an empty outbox. A swap would leave both as large as the larger.
pub fn Outbox.move_to<n>(edit self, edit other: Outbox<n>) {
  require other.parcel_count == 0
  claim @parcel_count == 0 and other.parcel_count == old @parcel_count
  claim every i, parcels in old @by_shard { parcels.is_empty() or other.by_shard.get(i) == parcels }

  if @parcel_count == 0 { return }
  for i, parcels in @by_shard { other.by_shard[i].extend(parcels) }
  other.rows.extend(@rows)
  other.data.extend(@data)
  other.changes.extend(@changes)
  other.ack_misses = @ack_misses.take()
  other.data_misses = @data_misses.take()
  other.parcel_count = @parcel_count
  other.change_count = @change_count
  other.likely_misses = @likely_misses
  @clear()
}

// This has to come between the posting and the taking in.
pub fn Outbox.seal<n>(edit self, edit catalogs: Catalogs) {
  catalogs.acks.learn(@ack_misses, (at, id) => { @rows[at].acks = id })
  catalogs.data.learn(@data_misses, (at, id) => { @data[at] = id })
  @ack_misses.clear()
  @data_misses = []
}

// It has to be sealed first.
pub fn Outbox.clear<n>(edit self) {
  if @parcel_count == 0 { return }
  if @bytes() > @reused_bytes {
    self = Outbox<n>.new(@reused_bytes)
    return
  }

  for edit parcels in @by_shard { parcels.clear() }
  @rows.clear()
  @data.clear()
  @changes.clear()
  @parcel_count = 0
  @change_count = 0
  @likely_misses = 0
}

pub inline fn Outbox.bytes<n>(self) -> Int {
  list_bytes = 12 * @rows.size + 4 * @data.size + 6 * @changes.size
  @parcel_count * (8 * n + 40) + list_bytes + @ack_misses.size * catalog.bytes_per_miss
}

// This takes the hash's top bits, and an interner takes the bottom ones.
pub inline fn shard_of<n>(stem: State<n>) -> Int { Int(stem.hash() >> (64 - shard_bits)) }
