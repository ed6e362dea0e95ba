// This reaches well past the near tiles.
const limit = 20_000

type Member = u32 where it < limit

fn members(set: [Tile]) -> List<u32> {
  var all = List<u32>()
  for tile in set { tile.each_member(number => all.push(number)) }
  all.sorted()
}

fn plain_set(numbers: [Member]) -> Set<u32> { Set.of(numbers.map(number => u32(number))) }

fn tiles_of(numbers: Set<u32>) -> List<Tile> {
  var union = Union.new(limit), seen = List<Tile>(), fresh = List<Tile>()
  union.add_numbers(numbers.keys())
  union.drain_into(edit seen, edit fresh)
  fresh
}

test "a union finds just the members that weren't seen" (
  rounds: List<(List<Member>, List<Member>)>,
) {
  var union = Union.new(limit), seen = List<Tile>(), model = Set<u32>()
  for (loose, tiled) in rounds {
    union.add_numbers(loose.map(number => u32(number)))
    union.add_tiles(tiles_of(plain_set(tiled)))
    var fresh = List<Tile>()
    union.drain_into(edit seen, edit fresh)

    added = plain_set(loose + tiled).difference(model)
    model.add_all(added)
    expect members(fresh) == added.keys().sorted() and members(seen) == model.keys().sorted()
    expect fresh.all(tile => tile.count() > 0) and fresh.sum(tile => tile.count()) == added.size
  }
}

test "a bitmap selects members" (numbers: List<u8>) {
  var thirds = Bitmap.new()
  for number in 0..1300 { thirds.put(u32(number), number % 3 == 0) }
  model = Set.of(numbers.map(number => 5 * u32(number)))
  set = tiles_of(model).map(tile => tile.within(thirds))
  expect members(set) == model.keys().filter(number => number % 3 == 0).sorted()
  for number in model {
    expect set.any(tile => tile.has(number)) == (number % 3 == 0)
  }
}
