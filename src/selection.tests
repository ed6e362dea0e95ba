import random
import ./catalog { Catalogs, Packet, empty_cargo }
import ./design { Design }
import ./layout { Layout }
import ./sets { members }
import ./tiles { no_bits }
import ./wire

// It has over 512 cargoes, and more packets than a word has bits.
fn crowded_catalog(reordering: wire.Reordering) -> Catalog {
  design = Design { numbers: 200, wire: wire.Rules { reordering } }
  var data = Catalogs.new(Layout.with_block_bits(design, 4), 0).data
  for number in u8(0)..200 {
    one = data.add(data.miss(:push(Packet { number, block: 0 }), empty_cargo, 0).cargo)
    for second in u8(0)..2 {
      _ = data.add(
        data.miss(:push(Packet { number: second, block: 1 }), data.first_spot(one), 0).cargo
      )
    }
  }

  data
}

test "each arrival ends up in its packet's pile, in a run for its row" (seed: u64) {
  var rng = random.new(seed), selector = Selector.new()
  catalog = crowded_catalog(each(:in_order, :up_to(1)))
  for _ in 0..3 {
    var rows = List<Row>(), tiles = List<Tile>(), wanted = List<(u32, Spot, Spot)>()
    for acks in u32(0)..u32(rng.below(4)) {
      start = tiles.size
      for index in u32(0)..u32(1 + rng.below(2)) {
        var bits = no_bits
        for _ in 0..rng.below(40) { bits[rng.below(8)] |= 1 << rng.below(32) }
        tiles.push(Tile { index, bits })
      }

      rows.push(Row { acks, data: span(start, tiles.size) })
      for id in members(tiles[start..]) {
        catalog.each_arrival(catalog.first_spot(id), (spot, packet) => {
          wanted.push((packet, catalog.first_spot(acks), spot))
        })
      }
    }

    selector.select_rows(catalog, rows, catalog.all)
    selector.select_states(catalog, tiles, tile => tile)
    selector.sort_states(catalog)
    var found = List<(u32, Spot, Spot)>()
    for packet in selector.piles_in_use {
      pile = selector.pile(packet)
      for run in pile.runs {
        for spot in run.data.of(pile.spots) { found.push((packet, run.acks, spot)) }
      }
    }

    expect found.sorted() == wanted.sorted()
  }
}
