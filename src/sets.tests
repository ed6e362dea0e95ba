// Helpers that make and read sets of tiles, a bit at a time.
import ./tiles { Tile, no_bits, tile_size }

pub fn just(number: u32) -> Tile {
  var bits = no_bits
  bits[number % tile_size / 32] = 1 << (number % 32)
  Tile { index: number / tile_size, bits }
}

pub fn members(set: [Tile]) -> List<u32> {
  var all = List<u32>()
  for tile in set {
    for number in tile.index * tile_size..(tile.index + 1) * tile_size {
      if tile.has(number) { all.push(number) }
    }
  }

  all.sorted()
}
