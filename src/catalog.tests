import random
import ./design { Design }
import ./wire

const reordering = Design {
  numbers: 5,
  restarts: :receiver,
  recovery: :zero,
  wire: wire.Rules { capacity: 3, reordering: :up_to(2) },
}

fn changes_of(catalog: Catalog, id: CargoId) -> List<(Change, Spot)> {
  first = catalog.first_spot(id)
  var all: List<(Change, Spot)> = [(:keep, first), (:restart(0), first), (:restart(4), first)]
  if catalog.packet_count(first) < 3 {
    for number in 0..2 {
      for block in 0..2 {
        all.push((:push(Packet { number: u8(number), block: u16(block) }), first))
      }
    }
  }

  if id != empty_cargo { all.push((:lose_newest, first)) }
  catalog.each_arrival(first, (spot, _) => {
    for delivered in 0..3 {
      all.push((:arrive(false, u8(delivered)), spot))
      all.push((:arrive(true, u8(delivered)), spot))
    }
  })

  all
}

test "the tables never change a result, however little room they have" (seed: u64) {
  var rng = random.new(seed)
  layout = Layout.with_block_bits(reordering, 4)
  var catalog = Catalog.new(layout, layout.data, each(0, 700, 1 << 20))
  for _ in 0..500 {
    changes = changes_of(catalog, u32(rng.below(min(catalog.id_limit(), 30))))
    (change, spot) = changes[rng.below(changes.size)]
    wanted = catalog.changed(change, spot)
    expect catalog.find_result(change, spot) == catalog.find(wanted)

    var told = List<(u32, CargoId)>()
    catalog.learn([catalog.miss(change, spot, 7)], (at, id) => told.push((at, id)))
    catalog.describe_learned()
    result = catalog.find_result(change, spot) else panic("it was learned")
    expect told == [(7, result)] and catalog.changed(:keep, catalog.first_spot(result)) == wanted
  }

  expect catalog.table_cells <= catalog.table_room
}

test "every cargo has an id of its own, and past the first tile a tile has only one kind" {
  layout = Layout.with_block_bits(reordering, 4)
  var catalog = Catalog.new(layout, layout.data, 0), done = 0
  while catalog.ids.get(done) is some(id) and catalog.ids.size < 1000 {
    for (change, spot) in changes_of(catalog, id) { _ = catalog.add(catalog.changed(change, spot)) }
    done += 1
  }

  var kinds = Map<u32, Int>()
  for cargo in catalog.cargoes.values {
    id = catalog.find(cargo) else panic("it was added")
    expect catalog.changed(:keep, catalog.first_spot(id)) == cargo
    kind = catalog.kind_of(cargo)
    expect id < tile_size or kinds.get_or_insert(id / tile_size, kind) == kind
  }

  expect kinds.size >= 3
}

test "no two changes to a wire share a table" (is_data: Bool) {
  layout = Layout.with_block_bits(reordering, 4)
  catalog = Catalog.new(layout, layout.data, 0)
  var changes: List<Change> = [:keep, :lose_newest]
  for number in u8(0)..5 {
    changes.push(:restart(number))
    for other in u8(0)..3 {
      changes.push(
        if is_data { :push(Packet { number, block: other }) } else { :answer(number, other) }
      )
    }
  }

  for delivered in 0..=max_window {
    changes.extend([:arrive(false, u8(delivered)), :arrive(true, u8(delivered))])
  }

  expect Set.of(changes.map(change => catalog.table_of(change))).size == changes.size
}

test "the catalogs are nearly full when either has too many spots" {
  var catalogs = Catalogs.new(Layout.with_block_bits(reordering, 4), 0)
  edit grown = if each(true, false) { catalogs.data } else { catalogs.acks }
  _ = grown.add(grown.changed(:answer(1, 0), empty_cargo))

  // There are two cargoes, and their three places take two bits.
  expect catalogs.are_nearly_full(7) and not catalogs.are_nearly_full(8)
}

// This is the limit that NOTES.md gives, for a wire with eight places.
expect most_spots / 8 / 1_000_000 == 469
