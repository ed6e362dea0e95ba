import random
import ./catalog { CargoId, Catalog }
import ./design { Design }
import ./frontier { Row, span }
import ./layout { Queue }
import ./link { Link }
import /test/plain
import ./sets { just, members }
import ./story
import ./tiles { Tile }

data Packed<n> { stem: State<n>, acks: CargoId, data: CargoId }

// Packs a plain link from scratch, as layout.stet describes.
fn pack<n>(edit catalogs: Catalogs, link: Link) -> Packed<n> {
  layout = catalogs.layout
  numbers = link.design.numbers
  expected = link.receiver.number
  wanted = link.receiver.delivered.size
  var stem = State<n>.start(layout), data = State { words: [u64(0); 3] }
  var acks = State { words: [u64(0); 3] }
  for packet in link.data.packets {
    number = (packet.number - expected).floor_mod(numbers)
    data.push(layout.data, number, max(packet.block - wanted + 1, 0))
  }

  for ack in link.acks.packets {
    acks.push(layout.acks, (ack - expected).floor_mod(numbers), 0)
  }

  if link.design.wire.reordering is :up_to(_) {
    set_lanes(edit data, layout.data, link.data.overtaken)
    set_lanes(edit acks, layout.acks, link.acks.overtaken)
  }

  held = link.receiver.held
  stem.set(layout.lead, link.sender.oldest - wanted + layout.lead_bias)
  stem.set(layout.sender_number, (link.sender.number - expected).floor_mod(numbers))
  stem.set(layout.sent, link.sender.is_acked.size)
  stem.set(layout.acked, bit_set(link.sender.is_acked.size, i => link.sender.is_acked[i]))
  stem.set(layout.held, bit_set(held.size, i => held[i] is not none))
  stem.set(layout.misheld, bit_set(held.size, i => held[i] is some(got) and got != wanted + i))
  if layout.phase.mask != 0 { stem.set(layout.phase, expected) }
  Packed { stem, acks: catalogs.acks.add(acks), data: catalogs.data.add(data) }
}

fn set_lanes<n>(edit state: State<n>, queue: Queue, counts: [Int]) {
  var bits = 0
  for i, count in counts { bits |= count << (i * queue.overtaken.width) }
  state.set(queue.overtaken.field, bits)
}

fn bit_set(size: Int, has: fn(Int) -> Bool) -> Int {
  var bits = 0
  for i in 0..size { bits |= Int(has(i)) << i }
  bits
}

// Where some steps lead from a state, which is nowhere if they deliver the wrong block.
data Outcome<n> { before: Packed<n>, steps: List<Step>, after: Packed<n>? }

// The states have to share a stem.
fn fast_moves<n>(edit catalogs: Catalogs, states: [Packed<n>]) -> List<Outcome<n>> {
  var rows = List<Row>(), tiles = List<Tile>()
  for acks, row in states.group_by(state => state.acks) {
    rows.push(Row { acks, data: span(tiles.size, tiles.size + row.size) })
    for state in row { tiles.push(just(state.data)) }
  }

  stem = states[0].stem
  known = copy catalogs
  var mover = Mover.new(), outcomes = List<Outcome<n>>()
  mover.each_move(known, Bundle { stem, rows, tiles }, (move, from) => {
    for (acks, data) in spots_in(known, move, from, tiles) {
      for i in 0..max(move.data.size, 1) {
        (first, loss) = move.steps(known, i, acks, data)
        after = Packed {
          stem: move.stem,
          acks: result_of(edit catalogs.acks, move.acks, acks),
          data: result_of(edit catalogs.data, move.data.get(i) else :keep, data),
        }

        outcomes.push(Outcome {
          before: Packed { stem, acks: known.acks.cargo_at(acks), data: known.data.cargo_at(data) },
          steps: if loss is some(second) { [first, second] } else { [first] },
          after: if move.action is :wrong_delivery { none } else { after },
        })
      }
    }
  })

  outcomes
}

fn spots_in<n>(
  catalogs: Catalogs,
  move: Move<n>,
  from: Selection,
  tiles: [Tile],
) -> List<(Spot, Spot)> {
  var pairs = List<(Spot, Spot)>()
  for run in from.runs {
    if move.data.size > 0 {
      for data in run.data.of(from.spots) { pairs.push((run.acks, data)) }
    } else {
      for id in members(run.data.of(tiles)) { pairs.push((run.acks, catalogs.data.first_spot(id))) }
    }
  }

  pairs
}

fn result_of(edit catalog: Catalog, change: Change, spot: Spot) -> CargoId {
  catalog.add(catalog.miss(change, spot, 0).cargo)
}

fn plain_outcome<n>(edit catalogs: Catalogs, start: Link, steps: List<Step>) -> Outcome<n> {
  var link = copy start
  for step in steps { link = link.after(step).0 }
  before = pack<n>(edit catalogs, start)
  if link.flaw() is :wrong_delivery(_, _) { return Outcome { before, steps, after: none } }
  Outcome { before, steps, after: pack<n>(edit catalogs, link) }
}

// Wanders through the plain link's states, and compares every move from each one, made in a bundle
// with a few earlier ones. That no loss is missed is up to the tests that compare whole searches.
fn compare_on_walk<n>(design: Design, words: Int, edit rng: random.Rng, length: Int) {
  layout = Layout.widest(design, words) else return
  var catalogs = Catalogs.new(layout, 0), link = Link.new(design), visited = List<Packed<n>>()
  for _ in 0..length {
    state = pack<n>(edit catalogs, link)
    rows = [Row { acks: state.acks, data: span(0, 1) }]
    tiles = [just(state.data)]
    expect has_dead_end(catalogs, Bundle { stem: state.stem, rows, tiles })
      == (link.flaw() is :dead_end(_))
    is_lost = moves.has_lost_block(layout, state.stem, catalogs.data.cargo(state.data))
    expect is_lost == (link.first_lost_block() is not none)
    expect moves.has_missing_block(layout, state.stem) or not is_lost

    others = visited.filter(other => other.stem == state.stem and other != state)
    visited.push_unique(state)
    var fast = fast_moves<n>(edit catalogs, others.last_items(3) + [state])
    expect may_go_wrong(catalogs, state.stem) or fast.all(outcome => outcome.after is not none)
    fast.retain(outcome => outcome.before == state)
    for outcome in fast {
      expect outcome == plain_outcome<n>(edit catalogs, link, outcome.steps)
    }

    var onward = List<Link>()
    for (step, next) in plain.moves_from(link) {
      var outcome = plain_outcome<n>(edit catalogs, link, [step])
      if step is :restart(_) and design.restarts is :both and design.recovery is :handshake {
        outcome.steps = [:restart(:sender)]
      }

      is_loss = step is :data(_, :lost) | :ack(_, :lost)
      expect fast.has(outcome) or is_loss or outcome.after == state
      if outcome.after is not none { onward.push(next) }
    }

    link = rng.choice(onward) else return
  }
}

test "packed moves agree with the plain link, for small designs" (seed: u64) {
  var rng = random.new(seed)
  design = plain.small_design(edit rng, 8, 5, 4)
  compare_on_walk<1>(design, 3, edit rng, 120)
}

test "packed moves agree with the plain link, for designs of any size" (design: Design, seed: u64) {
  var rng = random.new(seed)
  compare_on_walk<3>(design, 7, edit rng, 60)
}

test "a sender that runs ahead of what the layout can express is reported" {
  design = Design { numbers: 3, send_window: 2, acks: :selective, wire: wire.Rules { loss: true } }
  words = "send send lose-data data ack resend data ack send data ack send data ack"
  link = story.replay(design, story.parse(words)).ending
  var narrow = Catalogs.new(Layout.with_block_bits(design, 2), 0)
  in_narrow = pack<1>(edit narrow, link)
  expect fast_moves<1>(edit narrow, [in_narrow]) fails moves.OutOfReach {}
  expect may_go_wrong(narrow, in_narrow.stem)

  var wide = Catalogs.new(Layout.with_block_bits(design, 3), 0)
  in_wide = pack<1>(edit wide, link)
  stories = fast_moves<1>(edit wide, [in_wide]).map(outcome => story.notation(outcome.steps))
  expect stories == ["send", "send lose-data"]
}

test "packed moves agree with the plain link, for designs that tend to lose blocks" (seed: u64) {
  var rng = random.new(seed)
  var design = Design {
    ..plain.small_design(edit rng, 16, 5, 4),
    acks: :selective,
    restarts: :both,
  }

  design.wire.loss = true
  compare_on_walk<1>(design, 3, edit rng, 120)
}

// Walks seldom come to one, and a search nearly always meets some other flaw first.
test "a standstill that has no lost block is a dead end, but only while both wires are empty" {
  design = Design { numbers: 4, acks: :selective, restarts: :receiver, recovery: :zero }
  link = story.replay(design, story.parse("send data ack restart-receiver send data")).ending
  expect link.flaw() == :dead_end(:standstill) and link.first_lost_block() is none

  var catalogs = Catalogs.new(Layout.with_block_bits(design, 4), 0)
  stuck = pack<1>(edit catalogs, link)
  resent = pack<1>(edit catalogs, link.after(:resend(0)).0)
  tiles = [just(resent.data), just(stuck.data)]
  (acks, count) = (each(stuck.acks, stuck.acks + 1), each(1, 2))
  rows = [Row { acks, data: span(0, count) }]
  var visited = List<(CargoId, CargoId)>()
  each_dead_end(catalogs, Bundle { stem: stuck.stem, rows, tiles }, (in_acks, in_data) => {
    visited.push((in_acks, in_data))
  })

  expect visited == if acks == stuck.acks and count == 2 { [(stuck.acks, stuck.data)] } else { [] }
}

test "each row's lost blocks are visited, if rows share their cargoes" {
  rules = wire.Rules { loss: true }
  design = Design { numbers: 5, send_window: 3, acks: :selective, wire: rules }
  words = "send lose-data send lose-data send data resend:3 ack"
  link = story.replay(design, story.parse(words)).ending
  var catalogs = Catalogs.new(Layout.with_block_bits(design, 4), 0)
  carried = pack<1>(edit catalogs, link)
  lost = pack<1>(edit catalogs, link.after(:data(0, :lost)).0)
  tiles = [just(carried.data), just(lost.data)]
  rows = [Row { acks: 0, data: span(0, 2) }, Row { acks: 1, data: span(0, 2) }]
  var visited = List<(CargoId, CargoId)>()
  each_dead_end(catalogs, Bundle { stem: lost.stem, rows, tiles }, (acks, data) => {
    visited.push((acks, data))
  })

  expect visited == [(0, lost.data), (1, lost.data)]
}
