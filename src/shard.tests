fn entry(key: Int, parent: Int = 0, faults: u32 = 0) -> Entry<2> {
  Entry { state: State { words: [u64(key % 7), u64(key / 7)] }, parent: id_of(0, parent), faults }
}

// The keys come from a small range, so that many of them are repeated.
test "it agrees with a plain list, level by level" (levels: List<List<List<(u8, u8)>>>) {
  var shard = Shard<2>.new(), model = List<Entry<2>>(), serial = 0
  for level in levels {
    settled = model.size
    for batch in level {
      var candidates = List<Entry<2>>()
      for (key, faults) in batch {
        serial += 1
        candidate = entry(key, serial, faults)
        candidates.push(candidate)
        match model.find_where(known => known.state == candidate.state) {
          none => model.push(candidate)
          some(at) => if at >= settled and faults < model[at].faults { model[at] = candidate }
        }
      }

      shard.add_all(candidates)
    }

    shard.begin_level()
    expect shard.entries == model and shard.start == settled and shard.end == model.size
  }
}

test "no state is lost or stored twice as the table grows, though many share a tag" {
  var shard = Shard<2>.new()
  all = List.filled_by(20_000, key => entry(key))
  for batch in all.chunks(100) { shard.add_all(batch) }
  shard.add_all(all.reversed())
  expect shard.entries == all
}

test "an id finds its entry" {
  var shards = List.filled_by(shard_count, _ => Shard<2>.new())
  shards[63].add_all([entry(5), entry(6)])
  expect entry_at(shards, id_of(63, 1)) == entry(6)
}

test "similar states are spread evenly over the shards" {
  var counts = [0; shard_count]
  for key in 0..64_000 { counts[shard_of(entry(key).state)] += 1 }
  expect counts.all(count => 850 < count < 1150)
}
