// The protocol again, on packed states and written for speed. It has to agree with link.stet, so a
// change to one needs the same change to the other.
import ./design { End, Step, may_restart }
import ./layout { Layout, Queue }
import ./packed { State }
import ./wire { Fate }

pub type Outcome<n> = state(State<n>) | wrong_delivery

// A step took the sender further from the receiver than the layout can express.
pub data OutOfReach {}

// `ack` is the number that the receiver answers with, if `answers` is true.
pub data Response { answers: Bool, ack: Int, is_stored: Bool, delivered: Int, is_wrong: Bool }

// Visits every step that can happen next.
pub inline fn each_move<n>(layout: Layout, state: State<n>, visit: fn(Step, Outcome<n>)) {
  each_send(layout, state, visit)
  each_data_arrival(layout, state, visit)
  each_ack_arrival(layout, state, visit)
  if layout.design.wire.loss {
    each_loss(state, layout.data, (place, next) => visit(:data(place, :lost), :state(next)))
    each_loss(state, layout.acks, (place, next) => visit(:ack(place, :lost), :state(next)))
  }

  for end in End.all {
    if not may_restart(layout.design.restarts, end) { continue }
    if restarted(layout, state, end) is some(next) { visit(:restart(end), :state(next)) }
  }
}

pub fn is_dead_end<n>(layout: Layout, state: State<n>) -> Bool {
  if state.get(layout.data.count) > 0 or state.get(layout.acks.count) > 0 { return false }
  if state.get(layout.sent) < layout.design.send_window { return false }
  for place in 0..layout.design.send_window {
    if has_bit(state.get(layout.acked), place) { continue }
    number = (state.get(layout.sender_number) + place) % layout.design.numbers

    // Each end is compared after its turn, since progress at both can fold back to the same state.
    var next = state
    response = receive(layout, edit next, number, block_lane(layout, state, place))
    if response.is_wrong or next != state { return false }
    if response.answers { acknowledge(layout, edit next, response.ack) }
    if next != state { return false }
  }

  true
}

inline fn each_send<n>(layout: Layout, state: State<n>, visit: fn(Step, Outcome<n>)) {
  if state.get(layout.data.count) == layout.design.wire.capacity { return }
  sent = state.get(layout.sent)
  acked = state.get(layout.acked)
  var number = state.get(layout.sender_number)
  for place in 0..min(sent + 1, layout.design.send_window) {
    if not has_bit(acked, place) {
      var next = state
      next.push(layout.data, number, block_lane(layout, state, place))
      next.set(layout.sent, max(sent, place + 1))
      visit(if place == sent { :send } else { :resend(place) }, :state(next))
    }

    number = layout.design.plus(number, 1)
  }
}

inline fn each_data_arrival<n>(layout: Layout, state: State<n>, visit: fn(Step, Outcome<n>)) {
  queue = layout.data
  has_room_for_ack = state.get(layout.acks.count) < layout.design.wire.capacity
  for place in 0..arrival_count(layout, state, queue) {
    var next = state
    next.overtake(queue, place)
    number = state.lane(queue.numbers, place)
    response = receive(layout, edit next, number, state.lane(queue.blocks, place))
    if response.answers {
      if not has_room_for_ack { continue }
      next.push(layout.acks, response.ack, 0)
    }

    each_copy(layout, next, queue, place, (fate, last) => {
      visit(:data(place, fate), if response.is_wrong { :wrong_delivery } else { :state(last) })
    })
  }
}

inline fn each_ack_arrival<n>(layout: Layout, state: State<n>, visit: fn(Step, Outcome<n>)) {
  queue = layout.acks
  for place in 0..arrival_count(layout, state, queue) {
    var next = state
    next.overtake(queue, place)
    acknowledge(layout, edit next, state.lane(queue.numbers, place))
    each_copy(layout, next, queue, place, (fate, last) => visit(:ack(place, fate), :state(last)))
  }
}

// How many of the oldest packets on a wire could be the next to arrive.
inline fn arrival_count<n>(layout: Layout, state: State<n>, queue: Queue) -> Int {
  count = state.get(queue.count)
  if state.can_overtake(queue, layout.overtake_limit) { count } else { min(count, 1) }
}

// A packet that has arrived leaves the wire, or else stays as a duplicate.
inline fn each_copy<n>(
  layout: Layout,
  state: State<n>,
  queue: Queue,
  place: Int,
  visit: fn(Fate, State<n>),
) {
  var gone = state
  gone.remove(queue, place)
  visit(:arrives, gone)
  if layout.design.wire.duplication { visit(:duplicated, state) }
}

inline fn each_loss<n>(state: State<n>, queue: Queue, visit: fn(Int, State<n>)) {
  for place in 0..state.get(queue.count) {
    var next = state
    next.remove(queue, place)
    visit(place, next)
  }
}

// A packet's number counts from the one that's expected, so it's also its place in the window.
pub inline fn receive<n>(
  layout: Layout,
  edit state: State<n>,
  number: Int,
  block: Int,
) -> Response {
  is_stored = number < layout.design.receive_window and not has_bit(state.get(layout.held), number)
  var delivered = 0, is_wrong = false
  if is_stored {
    held = state.get(layout.held) | (1 << number)
    misheld = state.get(layout.misheld) | (Int(block != number + 1) << number)
    delivered = (~u64(held)).trailing_zeros()
    is_wrong = misheld & ((1 << delivered) - 1) != 0
    state.set(layout.held, held >> delivered)
    state.set(layout.misheld, misheld >> delivered)
    if delivered > 0 and not is_wrong { advance(layout, edit state, delivered) }
  }

  ack = match layout.design.acks {
    :cumulative => 0
    :selective => layout.design.minus(number, delivered)
  }

  Response { answers: layout.design.answers(number), ack, is_stored, delivered, is_wrong }
}

pub inline fn acknowledge<n>(layout: Layout, edit state: State<n>, ack: Int) {
  number = state.get(layout.sender_number)
  distance = layout.design.minus(ack, number)
  sent = state.get(layout.sent)
  var slide = 0
  match layout.design.acks {
    :cumulative => if distance <= sent { slide = distance }
    :selective => if distance < sent {
      acked = state.get(layout.acked) | (1 << distance)
      slide = (~u64(acked)).trailing_zeros()
      state.set(layout.acked, acked >> slide)
    }
  }

  state.set(layout.sent, sent - slide)
  state.set(layout.sender_number, layout.design.plus(number, slide))
  move_lead(layout, edit state, slide)
}

// Returns none if a handshake can't get past the packets on the wire.
pub fn restarted<n>(layout: Layout, state: State<n>, end: End) -> State<n>? {
  var next = state
  forget(layout, edit next, end)
  phase = state.get(layout.phase)
  match (layout.design.recovery, end) {
    (:resume, _) => {}
    (:zero, :sender) => next.set(layout.sender_number, layout.design.minus(0, phase))
    (:zero, :receiver) => rotate(layout, edit next, layout.design.minus(0, phase))
    (:handshake, _) => {
      if not pass_all(layout, edit next, layout.data) { return none }
      if not pass_all(layout, edit next, layout.acks) { return none }
      forget(layout, edit next, :sender)
      forget(layout, edit next, :receiver)
      rotate(layout, edit next, layout.design.minus(0, phase))
      next.set(layout.sender_number, 0)
      next.set(layout.lead, layout.lead_bias)
    }
  }

  next
}

inline fn forget<n>(layout: Layout, edit state: State<n>, end: End) {
  state.set(if end is :sender { layout.sent } else { layout.held }, 0)
  state.set(if end is :sender { layout.acked } else { layout.misheld }, 0)
}

inline fn pass_all<n>(layout: Layout, edit state: State<n>, queue: Queue) -> Bool {
  count = state.get(queue.count)
  if count == 0 { return true }
  if not state.can_overtake(queue, layout.overtake_limit) { return false }
  state.overtake(queue, count)
  true
}

// The receiver has delivered this many blocks, so everything is counted from further on.
inline fn advance<n>(layout: Layout, edit state: State<n>, delivered: Int) {
  rotate(layout, edit state, delivered)
  move_lead(layout, edit state, -delivered)
  count = state.get(layout.data.count)
  state.map_lanes(layout.data.blocks, count, block => max(block - delivered, 0))
}

// Adds to the receiver's number, and leaves the true value of every other number as it is.
inline fn rotate<n>(layout: Layout, edit state: State<n>, amount: Int) {
  data_count = state.get(layout.data.count)
  ack_count = state.get(layout.acks.count)
  state.map_lanes(layout.data.numbers, data_count, number => layout.design.minus(number, amount))
  state.map_lanes(layout.acks.numbers, ack_count, number => layout.design.minus(number, amount))
  state.set(layout.sender_number, layout.design.minus(state.get(layout.sender_number), amount))
  if layout.phase.mask != 0 {
    state.set(layout.phase, layout.design.plus(state.get(layout.phase), amount))
  }
}

inline fn move_lead<n>(layout: Layout, edit state: State<n>, blocks: Int) {
  lead = state.get(layout.lead) + blocks
  if lead < 0 or u64(lead) > layout.lead.mask { fail OutOfReach {} }
  state.set(layout.lead, lead)
}

// What goes in a block's lane, for a place in the sender's window.
pub inline fn block_lane<n>(layout: Layout, state: State<n>, place: Int) -> Int {
  block = max(state.get(layout.lead) - layout.lead_bias + place + 1, 0)
  if u64(block) > layout.data.blocks.mask { fail OutOfReach {} }
  block
}

pub inline fn has_bit(bits: Int, place: Int) -> Bool { (bits >> place) & 1 == 1 }
