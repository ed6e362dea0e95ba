// The cargoes that a search has met on one wire. Millions of states share a few thousand of them,
// so each gets an id, and what a step does to it is worked out once and kept in a table.
//
// Threads only read a catalog. They note what it lacks, and it learns that once they're done.
part proofs/catalog

import ./design { Design, End, Step, max_window }
import ./ends { Number }
import ./interner { Interner }
import ./layout { Layout, Queue, cargo_words }
import ./link { Event, Link }
import ./meaning { counted, folded }
import ./packed { Slot, State, overtaken }
import ./tiles { Bitmap, Tile, tile_size }

pub type Cargo = State<cargo_words>
pub type CargoId = u32

pub const empty_cargo: CargoId = 0

// A cargo, and a place in it.
pub type Spot = u32

// The number and the block are as layout.stet describes.
pub data Packet { number: u8, block: u16 }

// What a step does to a cargo.
pub type Change =
  | keep
  | lose_newest
  | restart(rotation: u8)
  | arrive(is_duplicated: Bool, delivered: u8)  // The packet at the spot's place arrives.
  | answer(number: u8, delivered: u8)           // An ack is sent, after this many deliveries.
  | push(Packet)

// What it does to the packets in a cargo, with this place as its spot's.
pub spec fn Change.applied(self, design: Design, slots: [Slot], place: Int) -> [Slot] {
  match self {
    :keep => slots
    :lose_newest => slots[..max(slots.size - 1, 0)]
    :restart(rotation) =>
      recounted(design, overtaken(slots, @charged(design, slots, place)), rotation, 0)
    :arrive(is_duplicated, delivered) => {
      renumbered = recounted(design, slots, delivered, delivered)
      all = overtaken(renumbered, @charged(design, slots, place))
      if is_duplicated or not 0 <= place < all.size { all } else { all.without(place) }
    }
    :answer(number, delivered) => recounted(design, slots, delivered, delivered) + [Slot { number }]
    :push(packet) => slots + [Slot { number: packet.number, block: packet.block }]
  }
}

// Whether the change is one that could be made to them.
pub spec fn Change.applies(self, design: Design, slots: [Slot], place: Int) -> Bool {
  limit = if design.wire.reordering is :up_to(most) { Int(most) } else { 0 }
  (every i, slot in slots {
    slot.number < design.numbers and (i >= @charged(design, slots, place) or slot.overtaken < limit)
  })
    and match self {
      :keep => true
      :lose_newest => slots.size > 0
      :restart(rotation) => rotation <= design.numbers
      :arrive(_, delivered) => 0 <= place < slots.size and delivered <= design.numbers
      :answer(_, delivered) => slots.size < design.wire.capacity and delivered <= design.numbers
      :push(_) => slots.size < design.wire.capacity
    }
}

// How many of the oldest packets it charges with an overtake.
pub spec fn Change.charged(self, design: Design, slots: [Slot], place: Int) -> Int {
  match self {
    _ if design.wire.reordering is not :up_to(_) => 0
    :restart(_) if design.recovery is :handshake => slots.size
    :arrive(_, _) => place
    else => 0
  }
}

// The same packets, counted from this many numbers and blocks further on.
pub spec fn recounted(design: Design, slots: [Slot], numbers: Int, blocks: Int) -> [Slot] {
  opaque

  claim result.size == slots.size
  claim every i, slot in slots { result[i] == recounted_slot(design, slot, numbers, blocks) }

  slots.map(slot => recounted_slot(design, slot, numbers, blocks))
}

spec fn recounted_slot(design: Design, slot: Slot, numbers: Int, blocks: Int) -> Slot {
  number = (slot.number - numbers).floor_mod(design.numbers)
  Slot { ..slot, number, block: max(slot.block - blocks, 0) }
}

// A result that wasn't in the tables. Its id belongs at `at`, in a list of results.
pub data Miss { at: u32, change: Change, spot: Spot, cargo: Cargo }

pub const bytes_per_miss = 16 + 8 * cargo_words

pub const unknown = u32.max_value()

type PlaceBits = Int where 0 <= it <= 3

pub data Catalogs { layout: Layout, data: Catalog, acks: Catalog }

pub fn Catalogs.new(layout: Layout, table_room: Int) -> Catalogs {
  Catalogs {
    layout,
    data: Catalog.new(layout, layout.data, table_room),
    acks: Catalog.new(layout, layout.acks, table_room),
  }
}

// A spot has 32 bits. They only run short once a catalog takes over 60 GB.
pub const most_spots: Int = unknown / 8 * 7

pub fn Catalogs.are_nearly_full(self, spots: Int) -> Bool {
  max(@data.spot_limit(), @acks.spot_limit()) > spots
}

pub type Catalog {
  // Each packet that can arrive from some cargo. Whether any of those draws no ack, and whether any
  // has the number that's expected but the wrong block.
  pub readonly packets: List<Packet> = [],
  pub readonly has_unanswered: Bool = false,
  pub readonly has_impostor: Bool = false,

  // Sets of cargoes.
  pub readonly all: Bitmap = Bitmap.new(),
  pub readonly full: Bitmap = Bitmap.new(),
  pub readonly with_room: Bitmap = Bitmap.new(),
  pub readonly with_unanswered: Bitmap = Bitmap.new(),  // Those with an arrival that draws no ack.
  pub readonly just_answered: Bitmap = Bitmap.new(),  // Those that an answer could result in.
  pub readonly restartable: Bitmap = Bitmap.new(),  // Those that don't hold up a handshake.
  pushed: List<Bitmap> = [],  // For each push, those of two or more packets that it can make.

  design: Design,
  queue: Queue,
  overtake_limit: Int,
  place_bits: PlaceBits,

  cargoes: Interner<cargo_words> = Interner<cargo_words>.new(),
  ids: List<CargoId> = [],              // For each number in `cargoes`, its id.
  numbers: List<u32> = [],              // For each id that's in use, its number in `cargoes`.
  next_ids: Map<Int, CargoId> = Map(),  // For each kind of cargo, where its latest tile has got to.

  described: Size = 0,             // How many cargoes are in the sets and in `arriving`.
  packet_indexes: List<u32> = [],  // For each push, its packet's index in `packets`.
  arriving: List<u32> = [],        // For each spot, its index in `packets` if it can arrive.
  tables: List<List<u32>> = [],    // For each change and spot, the id of the result.
  table_room: Int,
  table_cells: Int = 0,
}

fn Catalog.new(layout: Layout, queue: Queue, table_room: Int) -> Catalog {
  design = layout.design
  rules = design.wire
  place_bits = if rules.reordering is :in_order { 0 } else { u64(rules.capacity - 1).bit_width() }
  var catalog = Catalog {
    design,
    queue,
    overtake_limit: layout.overtake_limit,
    place_bits,
    table_room,
  }

  _ = catalog.add(State { words: [u64(0); cargo_words] })
  catalog
}

// Every id is less than this.
pub fn Catalog.id_limit(self) -> Size { @numbers.size }

fn Catalog.spot_limit(self) -> Size { @id_limit() << @place_bits }

// The most that it takes, when its lists have just doubled.
pub fn Catalog.bytes(self) -> Int {
  @ids.size * interner.bytes_per_value(cargo_words)
    + 8 * (@ids.size + @numbers.size + @spot_limit() + @table_cells)
    + 2 * @pushed.sum(bitmap => bitmap.bytes())
}

pub inline fn Catalog.first_spot(self, id: CargoId) -> Spot { id << @place_bits }

pub inline fn Catalog.cargo_at(self, spot: Spot) -> CargoId { spot >> @place_bits }

pub inline fn Catalog.place_at(self, spot: Spot) -> Size { spot & ((u32(1) << @place_bits) - 1) }

pub inline fn Catalog.place_count(self) -> u32 { u32(1) << @place_bits }

pub inline fn Catalog.cargo(self, id: CargoId) -> Cargo { @cargoes.values[@numbers[id]] }

pub fn Catalog.packet_count(self, spot: Spot) -> Int { @cargo(@cargo_at(spot)).get(@queue.count) }

// Visits each spot whose packet could be the next to arrive, with that packet's index.
pub inline fn Catalog.each_arrival(self, first: Spot, visit: fn(Spot, u32)) {
  if @place_bits == 0 {
    if @arriving[first] != unknown { visit(first, @arriving[first]) }
    return
  }

  for spot in first..first + u32(@design.wire.capacity) {
    if @arriving[spot] == unknown { return }
    visit(spot, @arriving[spot])
  }
}

// For each spot, the id of what the change makes of it. That may be missing, or `unknown`.
pub inline fn Catalog.table(self, change: Change) -> [CargoId] {
  if @tables.get(@table_of(change)) is some(cells) { cells[..] } else { [] }
}

// Adds the cargoes that this push makes of one that isn't empty, as far as they're in the tile.
pub inline fn Catalog.add_results_of(self, push: Change, tile: Tile) -> Tile {
  if @pushed.get(@table_of(push)) is some(results) { tile.joined(results) } else { tile }
}

pub simd fn Catalog.miss(self, change: Change, spot: Spot, at: Size) -> Miss {
  Miss { at: u32(at), change, spot, cargo: @changed(change, spot) }
}

pub inline fn Catalog.find(self, cargo: Cargo) -> CargoId? { @ids[try @cargoes.find(cargo)] }

// A large catalog is far larger than the cache. So a loop over misses fetches what later ones will
// need: first the slot, and then what that leads to.
pub inline fn Catalog.prefetch_ahead(self, misses: [Miss], i: Int) {
  if misses.get(i + 24) is some(later) { @cargoes.prefetch(later.cargo) }
  if misses.get(i + 12) is some(sooner) {
    number = @cargoes.guess(sooner.cargo)
    @cargoes.values.prefetch(number)
    @ids.prefetch(number)
  }
}

// Returns none if the result isn't in the catalog.
pub inline fn Catalog.find_result(self, change: Change, spot: Spot) -> CargoId? {
  if @table(change).get(spot) is some(id) and id != unknown { return id }
  @find(@changed(change, spot))
}

// Gives ids to the cargoes that were missed, and tells each miss's `at` and id.
pub simd fn Catalog.learn(edit self, misses: [Miss], tell: fn(u32, CargoId)) {
  for i, miss in misses {
    @prefetch_ahead(misses, i)
    id = @id_of(miss.cargo)
    tell(miss.at, id)
    if not @has_room_for(miss) { continue }
    index = @table_of(miss.change)
    if index >= @tables.size { @tables.grow_to(index + 1, List<u32>()) }
    edit table = @tables[index]
    @table_cells += max(miss.spot + 1 - table.size, 0)
    table.grow_to(miss.spot + 1, unknown)
    table[miss.spot] = id
  }
}

pub fn Catalog.has_room_for(self, miss: Miss) -> Bool {
  more_cells = miss.spot + 1 - @table(miss.change).size
  more_cells <= 0 or @table_cells + more_cells + @table_of(miss.change) <= @table_room
}

// Returns the cargo's id, and leaves it ready to make moves from.
pub fn Catalog.add(edit self, cargo: Cargo) -> CargoId {
  id = @id_of(cargo)
  @describe_learned()
  id
}

// This has to come before any move from a cargo that was learned. It's put off until then, since
// most of a large catalog is learned for a level that turns out not to fit.
pub simd fn Catalog.describe_learned(edit self) {
  @arriving.grow_to(@spot_limit(), unknown)
  for number in @described..@ids.size { @describe(@ids[number], @cargoes.values[number]) }
  @described = @ids.size
}

inline fn Catalog.id_of(edit self, cargo: Cargo) -> CargoId {
  number = @cargoes.add(cargo)
  if number == @ids.size { @give_id(cargo) }
  @ids[number]
}

// Cargoes of a kind tend to be in the same sets, which take fewer tiles if their ids are close. So
// after the first tile, each kind is given a tile of ids at a time.
simd fn Catalog.give_id(edit self, cargo: Cargo) {
  var id = u32(@ids.size)
  if id >= tile_size {
    new_tile = u32(@id_limit().round_up(tile_size))
    edit next = @next_ids.get_or_insert(@kind_of(cargo), 0)
    id = if next % tile_size == 0 { new_tile } else { next }
    next = id + 1
  }

  @numbers.grow_to(id + 1, unknown)
  @numbers[id] = u32(@ids.size)
  @ids.push(id)
}

// Those with room are of one kind, and the others go by how far on their furthest packet is.
fn Catalog.kind_of(self, cargo: Cargo) -> Int {
  var kind = 0
  if cargo.get(@queue.count) < @design.wire.capacity or @queue.blocks.width == 0 { return kind }
  for place in 0..@design.wire.capacity {
    packet = @packet_in(cargo, place)
    position = if packet.block > 0 { @design.numbers + packet.block } else { Int(packet.number) }
    kind = max(kind, 1 + position)
  }

  kind
}

inline fn Catalog.describe(edit self, id: CargoId, cargo: Cargo) {
  count = cargo.get(@queue.count)
  can_overtake = cargo.can_overtake(@queue, @overtake_limit)
  var has_unanswered = false
  for place in 0..if can_overtake { count } else { min(count, 1) } {
    packet = @packet_in(cargo, place)
    index = @index_of(packet)
    @arriving[@first_spot(id) + place] = index
    if not @design.answers(packet.number) { has_unanswered = true }
  }

  // A new ack hasn't been overtaken, and if it's cumulative it has the number that's expected.
  is_just_answered = count > 0
    and cargo.lane(@queue.overtaken, count - 1) == 0
    and (@design.acks is :selective or cargo.lane(@queue.numbers, count - 1) == 0)

  @all.put(id, true)
  @full.put(id, count == @design.wire.capacity)
  if has_unanswered { @has_unanswered = true }
  @with_room.put(id, count < @design.wire.capacity)
  @with_unanswered.put(id, has_unanswered)
  @just_answered.put(id, is_just_answered)
  @restartable.put(id, @design.recovery is not :handshake or count == 0 or can_overtake)
  if count >= 2 and @design.wire.reordering is :in_order {
    push = @table_of(:push(@packet_in(cargo, count - 1)))
    if push >= @pushed.size { @pushed.grow_to(push + 1, Bitmap.new()) }
    @pushed[push].put(id, true)
  }
}

// Adds the packet if it's new.
inline fn Catalog.index_of(edit self, packet: Packet) -> u32 {
  push = @table_of(:push(packet))
  if push >= @packet_indexes.size { @packet_indexes.grow_to(push + 1, unknown) }
  if @packet_indexes[push] == unknown {
    @packet_indexes[push] = u32(@packets.size)
    @packets.push(packet)
    if packet.number == 0 and packet.block != 1 { @has_impostor = true }
  }

  @packet_indexes[push]
}

inline fn Catalog.packet_in(self, cargo: Cargo, place: Int) -> Packet {
  Packet {
    number: u8(cargo.lane(@queue.numbers, place)),
    block: u16(cargo.lane(@queue.blocks, place)),
  }
}

simd fn Catalog.changed(self, change: Change, spot: Spot) -> Cargo {
  var cargo = @cargo(@cargo_at(spot))
  @apply(change, edit cargo, @place_at(spot))
  cargo
}

inline fn Catalog.apply(self, change: Change, edit cargo: Cargo, place: Size) {
  spec was = (old cargo).slots(@queue)
  claim if @queue.suits(@design)
      and (old cargo).is_tidy(@queue)
      and change.applies(@design, was, place) {
    cargo.is_tidy(@queue) and cargo.slots(@queue) == change.applied(@design, was, place)
  }

  count = cargo.get(@queue.count)
  match change {
    :keep => {}
    :lose_newest => cargo.remove(@queue, count - 1)
    :restart(rotation) => {
      if @design.recovery is :handshake { cargo.overtake(@queue, count) }
      @rotate(edit cargo, count, rotation)
    }
    :arrive(is_duplicated, delivered) => {
      @advance(edit cargo, count, delivered)
      cargo.overtake(@queue, place)
      if not is_duplicated { cargo.remove(@queue, place) }
    }
    :answer(number, delivered) => {
      @advance(edit cargo, count, delivered)
      cargo.push(@queue, number, 0)
    }
    :push(packet) => cargo.push(@queue, packet.number, packet.block)
  }
}

// The receiver has delivered this many blocks, so everything is counted from further on.
inline fn Catalog.advance(self, edit cargo: Cargo, count: Int, delivered: u8) {
  spec was = (old cargo).slots(@queue)
  claim if @can_recount(old cargo, count, delivered) {
    cargo.is_tidy(@queue) and cargo.slots(@queue) == recounted(@design, was, delivered, delivered)
  }

  if delivered == 0 { return }
  @rotate(edit cargo, count, delivered)
  cargo.map_lanes(@queue.blocks, count, block => max(block - delivered, 0))
}

inline fn Catalog.rotate(self, edit cargo: Cargo, count: Int, amount: u8) {
  spec was = (old cargo).slots(@queue)
  claim if @can_recount(old cargo, count, amount) {
    cargo.is_tidy(@queue) and cargo.slots(@queue) == recounted(@design, was, amount, 0)
  }

  cargo.map_lanes(@queue.numbers, count, number => @design.minus(number, amount))
}

spec fn Catalog.can_recount(self, cargo: Cargo, count: Int, amount: Int) -> Bool {
  @queue.suits(@design)
    and cargo.is_tidy(@queue)
    and count == cargo.slots(@queue).size
    and amount <= @design.numbers
    and every slot in cargo.slots(@queue) { slot.number < @design.numbers }
}

// Pushes and answers have the same tables, since no wire has both.
inline fn Catalog.table_of(self, change: Change) -> Size {
  first_restart = 2 + 2 * (max_window + 1)
  first_push = first_restart + @design.numbers
  match change {
    :keep => 0
    :lose_newest => 1
    :arrive(is_duplicated, delivered) => 2 + 2 * Int(delivered) + Int(is_duplicated)
    :restart(rotation) => first_restart + rotation
    :answer(number, delivered) => first_push + Int(delivered) * @design.numbers + number
    :push(packet) => first_push + Int(packet.block) * @design.numbers + packet.number
  }
}
