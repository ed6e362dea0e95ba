import ./design { Design }
import ./layout { Layout }
import ./catalog { Packet, empty_cargo }

fn stem(key: Int) -> State<2> { State { words: [u64(key % 7), u64(key / 7)] } }

fn states_in(level: [Frontier<2>]) -> List<(State<2>, CargoId)> {
  var states = List<(State<2>, CargoId)>()
  for frontier in level {
    for index in 0..frontier.bundle_count() {
      for tile in frontier.cargoes(index) {
        tile.each_member(id => states.push((frontier.stem(index), id)))
      }
    }
  }

  states
}

// Each post is of one new packet, and of a bundle too if its sender has any. The stems come from a
// small range, so that many of them are repeated.
test "each level has just the states that weren't seen before" (levels: List<List<(u8, u8)>>) {
  var catalog = Catalog.new(Layout.with_block_bits(Design { numbers: 256 }, 4).0)
  var shards = List.filled_by(shard_count, index => Shard<2>.new(index))
  var current = List.filled_by(shard_count, _ => Frontier<2>.new())
  var seen = Set<(State<2>, CargoId)>()
  for posts in levels {
    var outboxes = List.filled_by(shard_count, _ => Outbox<2>.new())
    var posted = Map<(State<2>, CargoId), Parent>()
    for (key, number) in posts {
      sender = shard_of(stem(key / 16))
      from = parent(bundle_id(sender, number / 4), number % 4 == 0)
      change: Change = :push(Packet { number, block: key % 2 })
      outboxes[sender].post_changed(stem(key % 16), from, catalog, change, [empty_cargo])
      outboxes[sender].seal(edit catalog)
      id = catalog.find_result(change, empty_cargo) else panic("it was sealed")
      posted[(stem(key % 16), id)] = from

      if current[sender].bundle_count() == 0 { continue }
      outboxes[sender].post_bundle(stem(number % 16), from, current[sender], 0)
      for tile in current[sender].cargoes(0) {
        tile.each_member(kept => { posted[(stem(number % 16), kept)] = from })
      }
    }

    var next = List.filled_by(shard_count, _ => Frontier<2>.new())
    for i in 0..shard_count {
      shards[i].take_in(outboxes, current, catalog.count(), true, edit next[i])
    }

    fresh = Set.of(posted.keys()).difference(seen)
    seen.add_all(fresh)
    expect Set.of(states_in(next)) == fresh and states_in(next).size == fresh.size
    expect shards.sum(shard => shard.state_count) == seen.size
    for state in fresh {
      home = next[shard_of(state.0)]
      index = home.bundles.find_where(bundle => bundle.stem == state.0) else panic("it's not home")
      expect home.parents_of(index).has(posted[state])
    }

    current = next
  }
}

test "a parent keeps its bundle's shard and index" (has_loss: Bool) {
  largest = (1 << 31) / shard_count - 1
  from = parent(bundle_id(shard_count - 1, largest), has_loss)
  expect (from.id().shard(), from.id().index()) == (shard_count - 1, largest)
  expect from.levels_back() == if has_loss { 2 } else { 1 }
}

test "similar stems are spread evenly over the shards" {
  var counts = [0; shard_count]
  for key in 0..1000 * shard_count { counts[shard_of(stem(key))] += 1 }
  expect counts.all(count => 850 < count < 1150)
}
