import ./sets { just, members }

test "cutting bundles loses no state, and leaves none too large" (rows: List<List<u16>>, most: u8) {
  most_states = Int(most) % 8
  var frontier: Frontier<1> = Frontier {}, given = List<(u64, CargoId, CargoId)>()
  for stem in [u64(7), u64(9)] {
    for acks, row in rows.filter(ids => ids.size > 0) {
      start = frontier.tiles.size
      for id in row { frontier.tiles.push(just(id)) }
      for id in row { given.push((stem, u32(acks), u32(id))) }
      frontier.rows.push(Row { acks: u32(acks), data: span(start, frontier.tiles.size) })
    }

    frontier.close_bundles(State { words: [stem] }, most_states)
  }

  var kept = List<(u64, CargoId, CargoId)>()
  for entry in frontier.entries {
    before = kept.size
    for row in entry.rows.of(frontier.rows) {
      for id in members(row.data.of(frontier.tiles)) {
        kept.push((entry.stem.words[0], row.acks, id))
      }
    }

    expect entry.state_count == kept.size - before and 0 < entry.state_count <= most_states + 1
  }

  expect kept.sorted() == given.sorted() and frontier.state_count == given.size
}
