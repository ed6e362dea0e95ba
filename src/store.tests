import ./catalog { CargoId, Catalogs, Change, Packet, empty_cargo }
import ./design { Design }
import ./frontier { Parent, span }
import ./layout { Layout }
import ./mover { Move }
import ./outbox { shard_of }
import ./selection { Run, Selection }
import ./sets { members }

// These all belong to shard 0.
fn some_stems() -> List<State<1>> {
  List.filled_by(1000, key => State { words: [u64(key)] }).filter(stem => shard_of(stem) == 0)
}

type Stored = (State<1>, CargoId, CargoId)

fn states_in(frontier: Frontier<1>) -> List<Stored> {
  var states = List<Stored>()
  for entry in frontier.entries {
    for row in entry.rows.of(frontier.rows) {
      for data in members(row.data.of(frontier.tiles)) { states.push((entry.stem, row.acks, data)) }
    }
  }

  states
}

// A state with one packet on each wire. The ranges are small, so that many are repeated.
data Post { stem: Few, ack: Few, packet: Few, parent: u32 }
type Few = u8 where it < 4

fn Post.answer(self) -> Change { :answer(@ack, 0) }

fn Post.push(self) -> Change { :push(Packet { number: @packet, block: 0 }) }

fn Post.sender(self) -> Parent { Parent { index: @parent, shard: 0, levels_back: 1 } }

test "each level has just the states that weren't seen before" (levels: List<List<Post>>) {
  tuning = Tuning { bundle_states: 1, grid_words: each(16, 1000) }
  stems = some_stems()
  runs = [Run { acks: empty_cargo, data: span(0, 1) }]
  spots = [empty_cargo]
  nothing = Selection { runs, spots }
  var catalogs = Catalogs.new(Layout.with_block_bits(Design { numbers: 4 }, 4), 1000)
  var shard = Shard<1>.new(0), seen = Set<Stored>()
  for posts in levels {
    var outbox = Outbox<1>.new(0), next: Frontier<1> = Frontier {}
    for post in posts {
      data = [post.push()]
      move = Move { action: :send, stem: stems[post.stem], acks: post.answer(), data }
      outbox.post(catalogs, post.sender(), move, nothing)
    }

    for _ in 0..2 {
      outbox.seal(edit catalogs)
      outboxes = [replace(edit outbox, Outbox<1>.new(0))]
      mail = Mail { catalogs, outboxes, frontiers: [] }
      shard.take_in(mail, tuning, keeps_parents: true, edit next, edit outbox)
    }

    var fresh = Set<Stored>()
    for post in posts {
      acks = catalogs.acks.find_result(post.answer(), empty_cargo) else panic("it was sealed")
      data = catalogs.data.find_result(post.push(), empty_cargo) else panic("it was sealed")
      state = (stems[post.stem], acks, data)
      if seen.add(state) { fresh.add(state) }
      expect next.entries.any(entry => {
        entry.stem == state.0 and entry.parents.of(next.parents).has(post.sender())
      })
    }

    expect outbox.parcel_count == 0 and shard.state_count == seen.size
    expect Set.of(states_in(next)) == fresh and states_in(next).size == fresh.size
  }
}
