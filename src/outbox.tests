test "similar stems are spread evenly over the shards" {
  var counts = [0; shard_count]
  for key in 0..1000 * shard_count {
    counts[shard_of(State { words: [u64(key % 7), u64(key / 7)] })] += 1
  }

  expect counts.all(count => 850 < count < 1150)
}
