import random
import ./design { Design }
import ./link { Link }
import ./plain
import ./story

// Packs a plain link from scratch, as layout.stet describes.
fn pack<n>(layout: Layout, link: Link) -> State<n> {
  numbers = link.design.numbers
  expected = link.receiver.number
  wanted = link.receiver.delivered.size
  var state = State<n>.start(layout)
  for packet in link.data.packets {
    number = (packet.number - expected).floor_mod(numbers)
    state.push(layout.data, number, max(packet.block - wanted + 1, 0))
  }

  for ack in link.acks.packets {
    state.push(layout.acks, (ack - expected).floor_mod(numbers), 0)
  }

  if link.design.wire.reordering is :up_to(_) {
    set_lanes(edit state, layout.data, link.data.overtaken)
    set_lanes(edit state, layout.acks, link.acks.overtaken)
  }

  held = link.receiver.held
  state.set(layout.lead, link.sender.oldest - wanted + layout.lead_bias)
  state.set(layout.sender_number, (link.sender.number - expected).floor_mod(numbers))
  state.set(layout.sent, link.sender.is_acked.size)
  state.set(layout.acked, bit_set(link.sender.is_acked.size, i => link.sender.is_acked[i]))
  state.set(layout.held, bit_set(held.size, i => held[i] is not none))
  state.set(layout.misheld, bit_set(held.size, i => held[i] is some(got) and got != wanted + i))
  if layout.phase.mask != 0 { state.set(layout.phase, expected) }
  state
}

fn set_lanes<n>(edit state: State<n>, queue: Queue, counts: [Int]) {
  var bits = 0
  for i, count in counts { bits |= count << (i * queue.overtaken.width) }
  state.set(queue.overtaken.field, bits)
}

fn bit_set(size: Int, has: fn(Int) -> Bool) -> Int {
  var bits = 0
  for i in 0..size { bits |= Int(has(i)) << i }
  bits
}

fn fast_moves<n>(layout: Layout, state: State<n>) -> List<(Step, Outcome<n>)> {
  var moves = List<(Step, Outcome<n>)>()
  each_move(layout, state, (step, outcome) => moves.push((step, outcome)))
  moves
}

// Wanders through the plain link's states, and compares every move from each one.
fn compare_on_walk<n>(design: Design, edit rng: random.Rng, length: Int) {
  layout = Layout.widest(design, n) else return
  var link = Link.new(design)
  for _ in 0..length {
    state = pack<n>(layout, link)
    expect is_dead_end(layout, state) == (link.flaw() is :dead_end)
    fast = fast_moves(layout, state)
    slow = plain.moves_from(link)
    expect fast.size == slow.size
    var onward = List<Link>()
    for (step, next) in slow {
      if next.flaw() is :wrong_delivery(_, _) {
        expect fast.has((step, :wrong_delivery))
      } else {
        expect fast.has((step, :state(pack<n>(layout, next))))
        onward.push(next)
      }
    }

    link = rng.choice(onward) else return
  }
}

test "packed moves agree with the plain link, for small designs" (seed: u64) {
  var rng = random.new(seed)
  design = plain.small_design(edit rng, 8, 5, 4)
  compare_on_walk<3>(design, edit rng, 120)
}

test "packed moves agree with the plain link, for designs of any size" (design: Design, seed: u64) {
  var rng = random.new(seed)
  compare_on_walk<7>(design, edit rng, 60)
}

test "a sender that runs ahead of what the layout can express is reported" {
  design = Design { numbers: 3, send_window: 2, acks: :selective, wire: wire.Rules { loss: true } }
  words = "send send lose-data data ack resend data ack send data ack send data ack"
  link = story.replay(design, story.parse(words)).ending
  (narrow, _) = Layout.with_block_bits(design, 2)
  (wide, _) = Layout.with_block_bits(design, 3)
  expect fast_moves(narrow, pack<1>(narrow, link)) fails OutOfReach {}
  expect fast_moves(wide, pack<1>(wide, link)).size == 1
}
