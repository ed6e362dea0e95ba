import ./sets { members }

// This reaches well past the near tiles.
const limit = 2 * near_size

type Member = u32 where it < limit

fn plain_set(numbers: [Member]) -> Set<u32> { Set.of(numbers.map(number => u32(number))) }

fn tiles_of(numbers: Set<u32>) -> List<Tile> {
  var grid = Grid.new(limit, 0), chains = Chains.new(), seen = u32(0), fresh = List<Tile>()
  grid.make_rows(1)
  for number in numbers { grid.add(0, number) }
  grid.drain(0, edit chains, edit seen, edit fresh)
  fresh
}

data Round { loose: List<Member>, tiled: List<Member>, is_second_set: Bool }

test "a grid finds just the members that weren't seen" (rounds: List<Round>) {
  var grid = Grid.new(limit, 0), chains = Chains.new()
  var seen = [u32(0); 2], models = List.filled(2, Set<u32>())
  grid.make_rows(1)
  for round in rounds + rounds {
    for number in round.loose { grid.add(0, number) }
    grid.add_tiles(0, tiles_of(plain_set(round.tiled)))
    var fresh = List<Tile>()
    grid.drain(0, edit chains, edit seen[Int(round.is_second_set)], edit fresh)

    edit model = models[Int(round.is_second_set)]
    added = plain_set(round.loose + round.tiled).difference(model)
    model.add_all(added)
    expect members(fresh) == added.keys().sorted()
    expect fresh.all(tile => tile.count() > 0) and fresh.sum(tile => tile.count()) == added.size
  }
}

test "adding through a table stops at a key that it lacks, and at a far member" (is_twice: Bool) {
  var grid = Grid.new(1000, 64), chains = Chains.new()
  grid.make_rows(2)
  second = grid.row_words
  table: List<u32> = [7, 999, near_size]
  other: List<u32> = [8, 300, 5, 5]
  rows: List<u32> = [0, second, 0, 0]
  keys: List<u32> = [0, 1, each(2, 3), 1]
  added = if is_twice {
    grid.add_near_twice(rows, keys, other, table)
  } else {
    grid.add_near(rows, keys, table)
  }

  expect added == 2
  for i, row in rows[..2] {
    var seen = u32(0), fresh = List<Tile>()
    grid.drain(row, edit chains, edit seen, edit fresh)
    expect members(fresh)
      == if is_twice { [table[i], other[i]].sorted() } else { [table[i]].sorted() }
  }
}

test "a bitmap selects members" (numbers: List<u8>) {
  var thirds = Bitmap.new()
  for number in 0..1300 { thirds.put(u32(number), number % 3 == 0) }
  model = Set.of(numbers.map(number => 5 * u32(number)))
  set = tiles_of(model).map(tile => tile.within(thirds))
  expect members(set) == model.keys().filter(number => number % 3 == 0).sorted()
  for number in model {
    expect set.any(tile => tile.has(number)) == (number % 3 == 0)
  }
}

test "a tile visits each of its members once" (numbers: List<Member>) {
  for tile in tiles_of(plain_set(numbers)) {
    var visited = List<u32>()
    tile.each_member(number => visited.push(number))
    expect visited == members([tile])
  }
}
