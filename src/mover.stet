// Makes each step for a whole bundle of states at once. They share a stem, which is all of a state
// but its cargo. This has to agree with link.stet, so a change to one needs the same in the other.
//
// A packet is only ever lost here in the step after it's sent. That hides nothing: moving a loss
// back to there keeps a story's length and its ending, and adds no fault, since a packet can only
// get in the others' way. (One that was duplicated first could have just arrived, in fewer steps.)
// Nor is it lost if a shorter story would then do the same, as it would for any resend.
import ./catalog { Catalog, Change, Packet, Spot, empty_cargo }
import ./design { End, Step, may_restart }
import ./moves
import ./packed { State }
import ./tiles { Bitmap, Tile }
import ./wire { Fate }

pub type Kind =
  | single          // Just the step.
  | with_loss       // The step, and then the loss of the packet that it sends.
  | like_loss       // An ack arrives, and does no more than losing it would.
  | wrong_delivery  // The step ends the story, and leads to no state.

// A move without a change leaves the cargoes alone. In a data step, each spot gives the place.
pub data Move<n> { step: Step, kind: Kind, stem: State<n>, change: Change? }

// Scratch space. by_packet[i] has the spots at which the catalog's packet i can arrive.
pub type Mover { spots: List<Spot> = [], by_packet: List<List<Spot>> = [], packets: List<u32> = [] }

pub fn Mover.new() -> Mover { Mover {} }

// Visits each move with the spots that it applies to, or with none if it has no change, and so
// applies to every cargo.
pub inline fn Mover.each_move<n>(
  edit self,
  catalog: Catalog,
  stem: State<n>,
  cargoes: [Tile],
  visit: fn(Move<n>, [Spot]),
) {
  @select(catalog, cargoes, catalog.with_room)
  if @spots.size > 0 { each_send(catalog, stem, move => visit(move, @spots)) }

  @sort_arrivals(catalog, cargoes, has_room_for_ack(catalog, stem))
  for index in @packets {
    each_data_arrival(catalog, stem, catalog.packets[index], move => visit(move, @by_packet[index]))
  }

  each_ack_arrival(catalog, stem, move => visit(move, []))

  if catalog.layout.design.restarts is :neither { return }
  if catalog.layout.design.recovery is not :resume {
    @select(catalog, cargoes, catalog.restartable)
  }

  each_restart(catalog, stem, move => {
    if move.change is none or @spots.size > 0 { visit(move, @spots) }
  })
}

pub inline fn has_dead_end<n>(catalog: Catalog, stem: State<n>, cargoes: [Tile]) -> Bool {
  stem.get(catalog.layout.acks.count) == 0
    and cargoes.any(tile => tile.has(empty_cargo))
    and moves.is_dead_end(catalog.layout, stem)
}

pub fn Move.steps<n>(self, catalog: Catalog, spot: Spot) -> (Step, Step?) {
  first: Step = if @step is :data(_, fate) { :data(catalog.place_at(spot), fate) } else { @step }
  if @kind is not :with_loss { return (first, none) }
  loss: Step = if @step is :send {
    :data(catalog.packet_count(catalog.cargo_at(spot)), :lost)
  } else {
    :ack(@stem.get(catalog.layout.acks.count), :lost)
  }

  (first, loss)
}

inline fn Mover.select(edit self, catalog: Catalog, cargoes: [Tile], wanted: Bitmap) {
  @spots.clear()
  for tile in cargoes {
    tile.within(wanted).each_member(id => @spots.push(catalog.first_spot(id)))
  }
}

inline fn Mover.sort_arrivals(edit self, catalog: Catalog, cargoes: [Tile], has_room: Bool) {
  while @packets.pop() is some(index) { @by_packet[index].clear() }
  if @by_packet.size < catalog.packets.size {
    @by_packet.grow_to(catalog.packets.size, List<Spot>())
  }

  for tile in cargoes {
    candidates = if has_room { tile } else { tile.within(catalog.with_unanswered) }
    candidates.each_member(id => catalog.each_arrival(id, (spot, index) => {
      if @by_packet[index].is_empty() { @packets.push(index) }
      @by_packet[index].push(spot)
    }))
  }
}

inline fn each_send<n>(catalog: Catalog, stem: State<n>, visit: fn(Move<n>)) {
  layout = catalog.layout
  sent = stem.get(layout.sent)
  var waiting = u64(((1 << sent) - 1) & ~stem.get(layout.acked))
  while waiting != 0 {
    place = waiting.trailing_zeros()
    change: Change = :push(packet_at(catalog, stem, place))
    visit(Move { step: :resend(place), kind: :single, stem, change })
    waiting &= waiting - 1
  }

  if sent == layout.design.send_window { return }
  var next = stem
  next.set(layout.sent, sent + 1)
  change: Change = :push(packet_at(catalog, stem, sent))
  visit(Move { step: :send, kind: :single, stem: next, change })
  if layout.design.wire.loss {
    visit(Move { step: :send, kind: :with_loss, stem: next, change: Change.keep })
  }
}

inline fn packet_at<n>(catalog: Catalog, stem: State<n>, place: Int) -> Packet {
  layout = catalog.layout
  var number = stem.get(layout.sender_number) + place
  while number >= layout.design.numbers { number -= layout.design.numbers }
  Packet { number, block: moves.block_lane(layout, stem, place) }
}

inline fn each_data_arrival<n>(
  catalog: Catalog,
  stem: State<n>,
  packet: Packet,
  visit: fn(Move<n>),
) {
  layout = catalog.layout
  answers = layout.design.answers(packet.number)
  if answers and not has_room_for_ack(catalog, stem) { return }

  var received = stem
  response = moves.receive(layout, edit received, packet.number, packet.block)
  var answered = copy received
  if answers { answered.push(layout.acks, response.ack, 0) }
  kind: Kind = if response.is_wrong { :wrong_delivery } else { :single }
  each_fate(catalog, kind, answered, response.delivered, visit)

  may_matter = response.is_stored or layout.design.wire.reordering is :up_to(_)
  if layout.design.wire.loss and answers and may_matter and not response.is_wrong {
    each_fate(catalog, :with_loss, received, response.delivered, visit)
  }
}

inline fn each_fate<n>(
  catalog: Catalog,
  kind: Kind,
  stem: State<n>,
  delivered: Int,
  visit: fn(Move<n>),
) {
  for copies in 0..=Int(catalog.layout.design.wire.duplication) {
    fate: Fate = if copies > 0 { :duplicated } else { :arrives }
    visit(Move { step: :data(0, fate), kind, stem, change: Change.arrive(copies > 0, delivered) })
  }
}

inline fn each_ack_arrival<n>(catalog: Catalog, stem: State<n>, visit: fn(Move<n>)) {
  layout = catalog.layout
  queue = layout.acks
  count = stem.get(queue.count)
  for place in 0..if stem.can_overtake(queue, layout.overtake_limit) {
    count
  } else {
    min(count, 1)
  } {
    var kept = stem
    kept.overtake(queue, place)
    moves.acknowledge(layout, edit kept, stem.lane(queue.numbers, place))
    var gone = kept
    gone.remove(queue, place)

    kind: Kind = if kept == stem and layout.design.wire.loss { :like_loss } else { :single }
    visit(Move { step: :ack(place, :arrives), kind, stem: gone, change: none })
    if layout.design.wire.duplication and kept != stem {
      visit(Move { step: :ack(place, :duplicated), kind: :single, stem: kept, change: none })
    }
  }
}

inline fn each_restart<n>(catalog: Catalog, stem: State<n>, visit: fn(Move<n>)) {
  design = catalog.layout.design
  for end in End.all {
    if not may_restart(design.restarts, end) { continue }
    next = moves.restarted(catalog.layout, stem, end) else continue
    change: Change? = match (design.recovery, end) {
      (:resume, _) | (:zero, :sender) => none
      else => :restart(design.minus(0, stem.get(catalog.layout.phase)))
    }

    visit(Move { step: :restart(end), kind: :single, stem: next, change })
  }
}

inline fn has_room_for_ack<n>(catalog: Catalog, stem: State<n>) -> Bool {
  stem.get(catalog.layout.acks.count) < catalog.layout.design.wire.capacity
}
