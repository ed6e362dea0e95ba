import random
import ./design { Design }
import ./wire

const reordering = Design {
  numbers: 5,
  restarts: :receiver,
  recovery: :zero,
  wire: wire.Rules { capacity: 3, reordering: :up_to(2) },
}

fn changes_of(catalog: Catalog, id: CargoId) -> List<(Change, Spot)> {
  first = catalog.first_spot(id)
  var all: List<(Change, Spot)> = [(:keep, first), (:restart(0), first), (:restart(4), first)]
  if catalog.cargoes.values[id].get(catalog.layout.cargo.count) < 3 {
    for number in 0..2 {
      for block in 0..2 { all.push((:push(Packet { number, block }), first)) }
    }
  }

  catalog.each_arrival(id, (spot, _) => {
    for delivered in 0..3 {
      all.push((:arrive(false, delivered), spot))
      all.push((:arrive(true, delivered), spot))
    }
  })

  all
}

test "the tables never change a result, however little room they have" (seed: u64) {
  var rng = random.new(seed)
  (layout, _) = Layout.with_block_bits(reordering, 4)
  var catalog = Catalog.new(layout, each(0, 700, usual_table_room))
  for _ in 0..500 {
    changes = changes_of(catalog, u32(rng.below(min(catalog.count(), 30))))
    (change, spot) = changes[rng.below(changes.size)]
    wanted = catalog.changed(change, spot)
    expect catalog.find_result(change, spot) == catalog.cargoes.find(wanted)

    var results = List<CargoId>(), misses = List<Miss>()
    catalog.look_up(change, [spot, spot], edit results, edit misses)
    catalog.learn(misses, edit results)
    expect results.map(id => catalog.cargoes.values[id]) == [wanted, wanted]
  }

  expect catalog.table_cells <= catalog.table_room
}

test "no two changes share a table" {
  var changes: List<Change> = [:keep]
  for number in 0..max_numbers {
    changes.push(:restart(number))
    for block in 0..3 { changes.push(:push(Packet { number, block })) }
  }

  for delivered in 0..=max_window {
    changes.extend([:arrive(false, delivered), :arrive(true, delivered)])
  }

  expect Set.of(changes.map(change => table_of(change))).size == changes.size
}
