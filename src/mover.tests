import random
import ./catalog { CargoId, Miss }
import ./design { Design }
import ./layout { Layout, Queue }
import ./link { Link }
import ./plain
import ./story
import ./tiles { Union }

// Packs a plain link from scratch, as layout.stet describes.
fn pack<n>(edit catalog: Catalog, link: Link) -> (State<n>, CargoId) {
  layout = catalog.layout
  numbers = link.design.numbers
  expected = link.receiver.number
  wanted = link.receiver.delivered.size
  var stem = State<n>.start(layout), cargo = State { words: [u64(0); 3] }
  for packet in link.data.packets {
    number = (packet.number - expected).floor_mod(numbers)
    cargo.push(layout.cargo, number, max(packet.block - wanted + 1, 0))
  }

  for ack in link.acks.packets {
    stem.push(layout.acks, (ack - expected).floor_mod(numbers), 0)
  }

  if link.design.wire.reordering is :up_to(_) {
    set_lanes(edit cargo, layout.cargo, link.data.overtaken)
    set_lanes(edit stem, layout.acks, link.acks.overtaken)
  }

  held = link.receiver.held
  stem.set(layout.lead, link.sender.oldest - wanted + layout.lead_bias)
  stem.set(layout.sender_number, (link.sender.number - expected).floor_mod(numbers))
  stem.set(layout.sent, link.sender.is_acked.size)
  stem.set(layout.acked, bit_set(link.sender.is_acked.size, i => link.sender.is_acked[i]))
  stem.set(layout.held, bit_set(held.size, i => held[i] is not none))
  stem.set(layout.misheld, bit_set(held.size, i => held[i] is some(got) and got != wanted + i))
  if layout.phase.mask != 0 { stem.set(layout.phase, expected) }
  (stem, catalog.add(cargo))
}

fn set_lanes<n>(edit state: State<n>, queue: Queue, counts: [Int]) {
  var bits = 0
  for i, count in counts { bits |= count << (i * queue.overtaken.width) }
  state.set(queue.overtaken.field, bits)
}

fn bit_set(size: Int, has: fn(Int) -> Bool) -> Int {
  var bits = 0
  for i in 0..size { bits |= Int(has(i)) << i }
  bits
}

fn just(cargo: CargoId) -> List<Tile> {
  var union = Union.new(cargo + 1), seen = List<Tile>(), cargoes = List<Tile>()
  union.add_numbers([cargo])
  union.drain_into(edit seen, edit cargoes)
  cargoes
}

// Some steps, and the state that they lead to, or none for a wrong delivery.
type Outcome<n> = (List<Step>, (State<n>, CargoId)?)

fn fast_moves<n>(edit catalog: Catalog, link: Link) -> List<Outcome<n>> {
  (stem, cargo) = pack<n>(edit catalog, link)
  var mover = Mover.new(), made = List<(Move<n>, Spot)>()
  mover.each_move(catalog, stem, just(cargo), (move, spots) => {
    if move.change is none {
      made.push((move, catalog.first_spot(cargo)))
    } else {
      for spot in spots { made.push((move, spot)) }
    }
  })

  var outcomes = List<Outcome<n>>()
  for (move, spot) in made {
    var results = List<CargoId>(), misses = List<Miss>()
    catalog.look_up(move.change else :keep, [spot], edit results, edit misses)
    catalog.learn(misses, edit results)
    (first, loss) = move.steps(catalog, spot)
    var steps: List<Step> = [first]
    if loss is some(second) { steps.push(second) }
    outcomes.push(
      (steps, if move.kind is :wrong_delivery { none } else { (move.stem, results[0]) })
    )
  }

  outcomes
}

fn plain_outcome<n>(edit catalog: Catalog, start: Link, steps: List<Step>) -> Outcome<n> {
  var link = copy start
  for step in steps { link = link.after(step).0 }
  (steps, if link.flaw() is :wrong_delivery(_, _) { none } else { pack<n>(edit catalog, link) })
}

// Wanders through the plain link's states, and compares every move from each one. That no loss is
// missed is up to the tests that compare whole searches.
fn compare_on_walk<n>(design: Design, words: Int, edit rng: random.Rng, length: Int) {
  layout = Layout.widest(design, words) else return
  var catalog = Catalog.new(layout), link = Link.new(design)
  for _ in 0..length {
    (stem, cargo) = pack<n>(edit catalog, link)
    expect has_dead_end(catalog, stem, just(cargo)) == (link.flaw() is :dead_end)
    fast = fast_moves<n>(edit catalog, link)
    for outcome in fast {
      expect outcome == plain_outcome<n>(edit catalog, link, outcome.0)
    }

    var onward = List<Link>()
    for (step, next) in plain.moves_from(link) {
      outcome = plain_outcome<n>(edit catalog, link, [step])
      is_loss = step is :data(_, :lost) | :ack(_, :lost)
      expect fast.has(outcome) or is_loss or outcome.1 == (stem, cargo)
      if outcome.1 is not none { onward.push(next) }
    }

    link = rng.choice(onward) else return
  }
}

test "packed moves agree with the plain link, for small designs" (seed: u64) {
  var rng = random.new(seed)
  design = plain.small_design(edit rng, 8, 5, 4)
  compare_on_walk<2>(design, 3, edit rng, 120)
}

test "packed moves agree with the plain link, for designs of any size" (design: Design, seed: u64) {
  var rng = random.new(seed)
  compare_on_walk<4>(design, 7, edit rng, 60)
}

test "a sender that runs ahead of what the layout can express is reported" {
  design = Design { numbers: 3, send_window: 2, acks: :selective, wire: wire.Rules { loss: true } }
  words = "send send lose-data data ack resend data ack send data ack send data ack"
  link = story.replay(design, story.parse(words)).ending
  var narrow = Catalog.new(Layout.with_block_bits(design, 2).0)
  var wide = Catalog.new(Layout.with_block_bits(design, 3).0)
  expect fast_moves<1>(edit narrow, link) fails moves.OutOfReach {}
  expect fast_moves<1>(edit wide, link).map(outcome => story.notation(outcome.0))
    == ["send", "send lose-data"]
}
