fn value(key: Int) -> State<2> { State { words: [u64(key % 7), u64(key / 7)] } }

// The keys come from a small range, so that many of them are repeated.
test "it agrees with a plain list" (keys: List<u8>) {
  var interner = Interner<2>.new(), model = List<State<2>>()
  for key in keys {
    expect interner.find(value(key)) == model.find(value(key)).map(at => u32(at))
    model.push_unique(value(key))
    expect model[interner.add(value(key))] == value(key)
  }

  expect interner.values == model
}

test "no value is lost or stored twice as the table grows" {
  var interner = Interner<2>.new()
  for key in 0..20_000 { expect interner.add(value(key)) == key }
  for key in reverse 0..20_000 { expect interner.add(value(key)) == key }
}
