// The cargoes that a search has met. Millions of states share a few thousand of them, so each
// gets an id, and what a step does to it is worked out once and kept in a table.
//
// Threads only read the catalog. They note what it lacks, and it learns that once they're done.
import ./layout { Layout, cargo_words }
import ./numbering { Numbering }
import ./packed { State }
import ./tiles { Bitmap }
import ./design { max_numbers, max_window }

pub type Cargo = State<cargo_words>
pub type CargoId = u32

pub const empty_cargo: CargoId = 0

// A cargo, and a place in it.
pub type Spot = Size

// The number and the block are as layout.stet describes.
pub data Packet { number: Int, block: Int }

// What a step does to a cargo. An arrival is of the packet at the spot's place.
pub type Change =
  | keep
  | restart(rotation: Int)
  | arrive(is_duplicated: Bool, delivered: Int)
  | push(Packet)

// A result that wasn't in the tables. Its id belongs at `at`, in a list of results.
pub type Miss { at: Size, table: Size, spot: Spot, cargo: Cargo }

pub const bytes_per_miss = 8 * (3 + cargo_words)

const unknown = u32.max_value()

// Once the tables have this many cells, other results are worked out each time.
const usual_table_room = 1 << 22

pub type Catalog {
  pub readonly layout: Layout,
  pub readonly packets: List<Packet> = [],              // Each one that can arrive from some cargo.
  pub readonly with_room: Bitmap = Bitmap.new(),        // The cargoes that don't fill the wire.
  pub readonly with_unanswered: Bitmap = Bitmap.new(),  // Those with an arrival that draws no ack.
  pub readonly restartable: Bitmap = Bitmap.new(),      // Those that don't hold up a handshake.
  cargoes: Numbering<cargo_words> = Numbering<cargo_words>.new(),
  place_bits: Int,
  packet_indexes: Map<Packet, u32> = Map(),
  arriving: List<u32> = [],      // For each spot, its index in `packets` if it can arrive.
  tables: List<List<u32>> = [],  // For each change and spot, the id of the result.
  table_room: Int,
  table_cells: Int = 0,
}

pub fn Catalog.new(layout: Layout, table_room: Int = usual_table_room) -> Catalog {
  rules = layout.design.wire
  place_bits = if rules.reordering is :in_order { 0 } else { u64(rules.capacity - 1).bit_width() }
  var catalog = Catalog { layout, place_bits, table_room }
  _ = catalog.add(State { words: [u64(0); cargo_words] })
  catalog
}

pub fn Catalog.count(self) -> Size { @cargoes.values.size }

// The most that it takes, when its lists have just doubled.
pub fn Catalog.bytes(self) -> Int {
  @count() * numbering.bytes_per_value(cargo_words) + 8 * (@arriving.size + @table_cells)
}

pub inline fn Catalog.first_spot(self, id: CargoId) -> Spot { Int(id) << @place_bits }

pub inline fn Catalog.cargo_at(self, spot: Spot) -> CargoId { u32(spot >> @place_bits) }

pub inline fn Catalog.place_at(self, spot: Spot) -> Size { spot & ((1 << @place_bits) - 1) }

pub fn Catalog.packet_count(self, id: CargoId) -> Int {
  @cargoes.values[id].get(@layout.cargo.count)
}

// Visits each spot whose packet could be the next to arrive, with that packet's index.
pub inline fn Catalog.each_arrival(self, id: CargoId, visit: fn(Spot, u32)) {
  first = @first_spot(id)
  for spot in first..first + (1 << @place_bits) {
    if @arriving[spot] == unknown { return }
    visit(spot, @arriving[spot])
  }
}

// Appends the id of what the change makes of each spot. They aren't all right until `learn` has
// had the misses.
pub inline fn Catalog.look_up(
  self,
  change: Change,
  spots: [Spot],
  edit results: List<CargoId>,
  edit misses: List<Miss>,
) {
  table: [u32] = if @tables.get(table_of(change)) is some(cells) { cells[..] } else { [] }
  for spot in spots {
    var id = table.get(spot) else unknown
    if id == unknown { id = @work_out(change, spot, results.size, edit misses) }
    results.push(id)
  }
}

fn Catalog.work_out(self, change: Change, spot: Spot, at: Size, edit misses: List<Miss>) -> u32 {
  miss = Miss { at, table: table_of(change), spot, cargo: @changed(change, spot) }
  id = @cargoes.find(miss.cargo)
  if id is none or @has_room_for(miss) { misses.push(miss) }
  id else unknown
}

// Adds the cargoes that were missed, and puts their ids in the results.
pub fn Catalog.learn(edit self, misses: [Miss], edit results: [CargoId]) {
  for miss in misses {
    results[miss.at] = @add(miss.cargo)
    if not @has_room_for(miss) { continue }
    @tables.grow_to(miss.table + 1, List<u32>())
    edit table = @tables[miss.table]
    @table_cells += max(miss.spot + 1 - table.size, 0)
    table.grow_to(miss.spot + 1, unknown)
    table[miss.spot] = results[miss.at]
  }
}

// Returns none if the result isn't in the catalog.
pub fn Catalog.find_result(self, change: Change, spot: Spot) -> CargoId? {
  if @tables.get(table_of(change))?.get(spot) is some(id) and id != unknown { return id }
  @cargoes.find(@changed(change, spot))
}

// Returns the cargo's id, whether or not it's new.
pub fn Catalog.add(edit self, cargo: Cargo) -> CargoId {
  if @cargoes.find(cargo) is some(known) { return known }
  id = @cargoes.add(cargo)
  design = @layout.design
  queue = @layout.cargo
  count = cargo.get(queue.count)
  can_overtake = cargo.can_overtake(queue, @layout.overtake_limit)
  var has_unanswered = false
  for place in 0..if can_overtake { count } else { min(count, 1) } {
    packet = Packet {
      number: cargo.lane(queue.numbers, place),
      block: cargo.lane(queue.blocks, place),
    }

    index = @packet_indexes.get_or_insert(packet, u32(@packets.size))
    if index == @packets.size { @packets.push(packet) }
    @arriving.push(index)
    if not design.answers(packet.number) { has_unanswered = true }
  }

  @arriving.grow_to(@first_spot(id + 1), unknown)
  @with_room.put(id, count < design.wire.capacity)
  @with_unanswered.put(id, has_unanswered)
  @restartable.put(id, design.recovery is not :handshake or count == 0 or can_overtake)
  id
}

fn Catalog.has_room_for(self, miss: Miss) -> Bool {
  size = @tables.get(miss.table)?.size else 0
  miss.spot < size or @table_cells + miss.table + miss.spot - size < @table_room
}

fn Catalog.changed(self, change: Change, spot: Spot) -> Cargo {
  design = @layout.design
  queue = @layout.cargo
  var cargo = @cargoes.values[@cargo_at(spot)]
  count = cargo.get(queue.count)
  match change {
    :keep => {}
    :push(packet) => cargo.push(queue, packet.number, packet.block)
    :restart(rotation) => {
      if design.recovery is :handshake { cargo.overtake(queue, count) }
      cargo.map_lanes(queue.numbers, count, number => design.minus(number, rotation))
    }
    :arrive(is_duplicated, delivered) => {
      if delivered > 0 {
        cargo.map_lanes(queue.numbers, count, number => design.minus(number, delivered))
        cargo.map_lanes(queue.blocks, count, block => max(block - delivered, 0))
      }

      cargo.overtake(queue, @place_at(spot))
      if not is_duplicated { cargo.remove(queue, @place_at(spot)) }
    }
  }

  cargo
}

inline fn table_of(change: Change) -> Size {
  first_arrival = 1 + max_numbers
  first_push = first_arrival + 2 * (max_window + 1)
  match change {
    :keep => 0
    :restart(rotation) => 1 + rotation
    :arrive(is_duplicated, delivered) => first_arrival + 2 * delivered + Int(is_duplicated)
    :push(packet) => first_push + packet.block * max_numbers + packet.number
  }
}
