// The states that a search has seen, in shards. A stem belongs to the shard that its hash picks, so
// each shard can be filled by one thread without a lock.
import ./catalog { CargoId, Catalog, Change, Miss, Spot }
import ./numbering { Numbering }
import ./packed { State }
import ./tiles { Tile, Union }

const shard_bits = 5
pub const shard_count = 1 << shard_bits

const bytes_per_tile = 4 + tiles.tile_size / 8

// A bundle's shard and its index there, within one level. It fits in 31 bits.
pub type BundleId = distinct u32

pub inline fn bundle_id(shard: Int, index: Int) -> BundleId {
  BundleId(u32((index << shard_bits) | shard))
}

pub fn BundleId.shard(self) -> Int { u32(self) % shard_count }

pub fn BundleId.index(self) -> Int { u32(self) >> shard_bits }

// A bundle that has a move to another, which is one level on, or two if the move has a loss.
pub type Parent = distinct u32

pub inline fn parent(id: BundleId, has_loss: Bool) -> Parent { Parent(2 * u32(id) + u32(has_loss)) }

pub fn Parent.id(self) -> BundleId { BundleId(u32(self) / 2) }

pub fn Parent.levels_back(self) -> Int { 1 + u32(self) % 2 }

// Its tiles and its parents start where those of the bundle before it end.
data Bundle<n> { stem: State<n>, tiles_end: u32, parents_end: u32 }

// One shard's share of a level. A stem may have a bundle from each batch.
pub type Frontier<n> {
  bundles: List<Bundle<n>> = [],
  tiles: List<Tile> = [],
  parents: List<Parent> = [],
}

pub fn Frontier.new<n>() -> Frontier<n> { Frontier {} }

pub fn Frontier.bundle_count<n>(self) -> Size { @bundles.size }

pub inline fn Frontier.stem<n>(self, index: Int) -> State<n> { @bundles[index].stem }

pub inline fn Frontier.cargoes<n>(self, index: Int) -> [Tile] {
  @tiles[@tiles_start(index)..@bundles[index].tiles_end]
}

pub fn Frontier.parents_of<n>(self, index: Int) -> [Parent] {
  @parents[
    (if index == 0 { 0 } else { @bundles[index - 1].parents_end })..@bundles[index].parents_end
  ]
}

// The most that it takes, when its lists have just doubled.
pub fn Frontier.bytes<n>(self) -> Int {
  2 * (@bundles.size * (8 * n + 8) + @tiles.size * bytes_per_tile + @parents.size * 4)
}

pub fn Frontier.clear<n>(edit self) {
  @bundles.clear()
  @tiles.clear()
  @parents.clear()
}

inline fn Frontier.tiles_start<n>(self, index: Int) -> u32 {
  if index == 0 { 0 } else { @bundles[index - 1].tiles_end }
}

// States on their way to their stem's shard. The cargoes are a range of the sender's tiles if
// `is_tiled`, and otherwise of its outbox's list.
data Parcel<n> { stem: State<n>, start: u32, end: u32, parent: Parent, is_tiled: Bool }

// What one shard has for the others.
pub type Outbox<n> {
  by_shard: List<List<Parcel<n>>>,
  cargoes: List<CargoId> = [],
  misses: List<Miss> = [],
  parcel_count: Int = 0,
}

pub fn Outbox.new<n>() -> Outbox<n> {
  Outbox { by_shard: List.filled_by(shard_count, _ => List<Parcel<n>>()) }
}

// Posts the cargoes of one of the sender's bundles as they are.
pub inline fn Outbox.post_bundle<n>(
  edit self,
  stem: State<n>,
  parent: Parent,
  sender: Frontier<n>,
  index: Int,
) {
  start = sender.tiles_start(index)
  end = sender.bundles[index].tiles_end
  @by_shard[shard_of(stem)].push(Parcel { stem, start, end, parent, is_tiled: true })
  @parcel_count += 1
}

// Posts no state, and only makes the parent known.
pub inline fn Outbox.post_parent<n>(edit self, stem: State<n>, parent: Parent) {
  @by_shard[shard_of(stem)].push(Parcel { stem, start: 0, end: 0, parent, is_tiled: true })
  @parcel_count += 1
}

// Posts what the change makes of each spot.
pub inline fn Outbox.post_changed<n>(
  edit self,
  stem: State<n>,
  parent: Parent,
  catalog: Catalog,
  change: Change,
  spots: [Spot],
) {
  start = u32(@cargoes.size)
  catalog.look_up(change, spots, edit @cargoes, edit @misses)
  end = u32(@cargoes.size)
  edit parcels = @by_shard[shard_of(stem)]
  if edit parcels.last() is some(last) and last.end == start {
    if last.stem == stem and last.parent == parent and not last.is_tiled {
      last.end = end
      return
    }
  }

  parcels.push(Parcel { stem, start, end, parent, is_tiled: false })
  @parcel_count += 1
}

// This has to come between the posting and the taking in.
pub fn Outbox.seal<n>(edit self, edit catalog: Catalog) {
  catalog.learn(@misses, edit @cargoes)
  @misses.clear()
}

pub fn Outbox.clear<n>(edit self) {
  for edit parcels in @by_shard { parcels.clear() }
  @cargoes.clear()
  @misses.clear()
  @parcel_count = 0
}

pub inline fn Outbox.bytes<n>(self) -> Int {
  @parcel_count * (8 * n + 16) + @cargoes.size * 4 + @misses.size * catalog.bytes_per_miss
}

// seen[i] has the cargoes that have been seen with stem number i.
pub type Shard<n> {
  index: Int,
  stems: Numbering<n>,
  seen: List<List<Tile>> = [],
  newest: List<u32> = [],  // For each stem, its last delivery while it has any, plus 1.
  pub readonly state_count: Int = 0,
  pub readonly bytes: Int = 0,
}

// A parcel that has reached its shard. `earlier` is the one before it with the same stem, plus 1.
data Delivery { start: u32, end: u32, parent: Parent, earlier: u32, is_tiled: Bool }

pub fn Shard.new<n>(index: Int) -> Shard<n> { Shard { index, stems: Numbering<n>.new() } }

// Takes in its parcels from every sender, and adds the states that are new to `next`.
pub simd fn Shard.take_in<n>(
  edit self,
  outboxes: [Outbox<n>],
  senders: [Frontier<n>],
  cargo_count: Size,
  keeps_parents: Bool,
  edit next: Frontier<n>,
) {
  var deliveries = List<Delivery>(), touched = List<u32>()
  deliveries.reserve(outboxes.sum(outbox => outbox.by_shard[@index].size))
  for sender, outbox in outboxes {
    for parcel in outbox.by_shard[@index] { @stems.prefetch(parcel.stem) }
    for parcel in outbox.by_shard[@index] {
      number = @stems.add(parcel.stem)
      if number == @seen.size {
        @seen.push([])
        @newest.push(0)
        @bytes += numbering.bytes_per_value(n) + 2 * (24 + 4)
      }

      if parcel.is_tiled {
        senders[sender].tiles.prefetch(parcel.start)
      } else {
        outbox.cargoes.prefetch(parcel.start)
      }

      earlier = @newest[number]
      if earlier == 0 { touched.push(number) }
      Parcel { start, end, parent, is_tiled, .. } = parcel
      deliveries.push(Delivery { start, end, parent, earlier, is_tiled })
      @newest[number] = u32(deliveries.size)
    }
  }

  if touched.is_empty() { return }
  var union = Union.new(cargo_count)
  for number in touched {
    first_tile = next.tiles.size
    var link = replace(edit @newest[number], 0)
    while link != 0 {
      delivery = deliveries[link - 1]
      sender = delivery.parent.id().shard()
      if delivery.is_tiled {
        union.add_tiles(senders[sender].tiles[delivery.start..delivery.end])
      } else {
        union.add_numbers(outboxes[sender].cargoes[delivery.start..delivery.end])
      }

      if keeps_parents { next.parents.push(delivery.parent) }
      link = delivery.earlier
    }

    seen_before = @seen[number].size
    union.drain_into(edit @seen[number], edit next.tiles)
    for tile in next.tiles[first_tile..] { @state_count += tile.count() }
    @bytes += (@seen[number].size - seen_before) * bytes_per_tile

    // Parents that bring nothing new may have a better story for a state from an earlier batch.
    if next.tiles.size == first_tile and not keeps_parents { continue }
    next.bundles.push(Bundle {
      stem: @stems.values[number],
      tiles_end: u32(next.tiles.size),
      parents_end: u32(next.parents.size),
    })
  }
}

// This takes the hash's top bits, and a numbering takes the bottom ones.
inline fn shard_of<n>(stem: State<n>) -> Int { Int(stem.hash() >> (64 - shard_bits)) }
