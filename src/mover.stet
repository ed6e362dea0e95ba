// Makes each step for a whole bundle of states at once. This has to agree with link.stet, so a
// change to one needs the same change to the other.
//
// A packet only has to be lost in the step after it's sent. That hides nothing: moving a loss back
// to there keeps a story's length and its ending, and adds no fault, since a packet can only get in
// the others' way. (One that was duplicated first could have just arrived, in fewer steps.) And no
// shortest story loses a resend. proofs/link.stet proves each of those exchanges.
import ./catalog { CargoId, Catalogs, Change, Spot, empty_cargo }
import ./design { End, Step, may_restart }
import ./frontier { Bundle }
import ./layout { Layout }
import ./moves
import ./packed { State }
import ./selection { Selection, Selector }
import ./shortcut { Skipped }
import ./tiles { Tile, no_bits }
import ./wire { Fate }

pub type Action =
  | resend
  | send
  | send_and_lose  // This takes two steps.
  | data_arrival
  | wrong_delivery  // This arrival ends the story, and leads to no state.
  | ack_arrival(Fate)
  | idle_ack  // An ack arrives, and does no more than losing it would.
  | lose_ack
  | restart(End)

// Each of the changes in `data` makes a step of its own. If there are none, there's one step, which
// leaves the data wire alone.
pub data Move<n> { action: Action, stem: State<n>, acks: Change, data: [Change] }

// Scratch space.
pub type Mover {
  selector: Selector = Selector.new(),
  resends: List<Change> = [],
  skipped: Skipped = Skipped.new(),
}

pub fn Mover.new() -> Mover { Mover {} }

pub inline fn Mover.each_move<n>(
  edit self,
  catalogs: Catalogs,
  bundle: Bundle<n>,
  visit: fn(Move<n>, Selection),
) {
  @list_resends(catalogs.layout, bundle.stem)
  @each_send(catalogs, bundle, visit)
  @each_data_arrival(catalogs, bundle, visit)
  @each_ack_arrival(catalogs, bundle, visit)
  if catalogs.layout.design.wire.loss {
    @selector.select_rows(catalogs.acks, bundle.rows, catalogs.acks.just_answered)
    move = Move { action: :lose_ack, stem: bundle.stem, acks: :lose_newest, data: [] }
    if @selector.selection().runs.size > 0 { visit(move, @selector.selection()) }
  }

  for end in End.all {
    if may_restart(catalogs.layout.design.restarts, end) { @restart(catalogs, bundle, end, visit) }
  }
}

pub inline fn has_dead_end<n>(catalogs: Catalogs, bundle: Bundle<n>) -> Bool {
  var has_any = false
  each_dead_end(catalogs, bundle, (_, _) => { has_any = true })
  has_any
}

// Visits the cargoes of acks and of data of each such state, and twice if it's of both kinds.
pub inline fn each_dead_end<n>(catalogs: Catalogs, bundle: Bundle<n>, visit: fn(CargoId, CargoId)) {
  if has_standstill(catalogs, bundle) { visit(empty_cargo, empty_cargo) }
  if not moves.has_missing_block(catalogs.layout, bundle.stem) { return }

  // Even a safe design can have a missing block, with a copy on the wire. The rows share most of
  // their cargoes, so one that has the copy isn't tested again.
  var cleared = Map<u32, Tile>()
  for row in bundle.rows {
    for tile in row.data.of(bundle.tiles) {
      edit known = cleared.get_or_insert(tile.index, Tile { index: tile.index, bits: no_bits })
      untested = tile.without(known)
      untested.each_member(data => {
        if moves.has_lost_block(catalogs.layout, bundle.stem, catalogs.data.cargo(data)) {
          visit(row.acks, data)
        } else {
          known.add(data)
        }
      })
    }
  }
}

inline fn has_standstill<n>(catalogs: Catalogs, bundle: Bundle<n>) -> Bool {
  row = bundle.rows.first_where(each => each.acks == empty_cargo) else return false
  row.data.of(bundle.tiles).any(tile => tile.has(empty_cargo))
    and moves.is_at_standstill(catalogs.layout, bundle.stem)
}

// If this is false, no state with this stem has a wrong delivery or a move that's out of reach.
pub inline fn may_go_wrong<n>(catalogs: Catalogs, stem: State<n>) -> Bool {
  catalogs.data.has_impostor
    or moves.would_deliver_misheld(catalogs.layout, stem)
    or moves.is_near_end_of_reach(catalogs.layout, stem)
}

// The step that a move takes from these spots with this one of its changes, and any loss after it.
pub fn Move.steps<n>(
  self,
  catalogs: Catalogs,
  change: Int,
  acks: Spot,
  data: Spot,
) -> (Step, Step?) {
  step: Step = match @action {
    :resend => {
      var waiting = moves.waiting(catalogs.layout, @stem)
      for _ in 0..change { waiting &= waiting - 1 }
      :resend(waiting.trailing_zeros())
    }
    :send => :send
    :send_and_lose => return (:send, Step.data(catalogs.data.packet_count(data), :lost))
    :data_arrival | :wrong_delivery =>
      :data(catalogs.data.place_at(data), if change == 0 { :arrives } else { :duplicated })
    :ack_arrival(fate) => :ack(catalogs.acks.place_at(acks), fate)
    :idle_ack => :ack(catalogs.acks.place_at(acks), :arrives)
    :lose_ack => :ack(catalogs.acks.packet_count(acks) - 1, :lost)
    :restart(end) => :restart(end)
  }

  (step, none)
}

inline fn Mover.list_resends<n>(edit self, layout: Layout, stem: State<n>) {
  @resends.clear()
  var waiting = moves.waiting(layout, stem)
  while waiting != 0 {
    @resends.push(:push(moves.packet_at(layout, stem, waiting.trailing_zeros())))
    waiting &= waiting - 1
  }
}

inline fn Mover.each_send<n>(
  edit self,
  catalogs: Catalogs,
  bundle: Bundle<n>,
  visit: fn(Move<n>, Selection),
) {
  @selector.select_rows(catalogs.acks, bundle.rows, catalogs.acks.all)
  @selector.select_states(catalogs.data, bundle.tiles, tile => tile.within(catalogs.data.with_room))
  from = @selector.selection()
  if from.runs.is_empty() { return }

  layout = catalogs.layout
  var stem = copy bundle.stem
  if @resends.size > 0 {
    visit(Move { action: :resend, stem, acks: :keep, data: @resends }, from)
  }

  sent = stem.get(layout.sent)
  if sent == layout.design.send_window { return }
  pushed = [Change.push(moves.packet_at(layout, stem, sent))]
  stem.set(layout.sent, sent + 1)
  visit(Move { action: :send, stem, acks: :keep, data: pushed }, from)
  if layout.design.wire.loss {
    visit(Move { action: :send_and_lose, stem, acks: :keep, data: [Change.keep] }, from)
  }
}

inline fn Mover.each_data_arrival<n>(
  edit self,
  catalogs: Catalogs,
  bundle: Bundle<n>,
  visit: fn(Move<n>, Selection),
) {
  data = catalogs.data
  @selector.select_rows(catalogs.acks, bundle.rows, catalogs.acks.with_room)
  if bundle.takes_shortcut {
    @skipped.clear()
    @selector.select_states(data, bundle.tiles, tile => @skipped.remove_from(tile, data, @resends))
  } else {
    @selector.select_states(data, bundle.tiles, tile => tile)
  }

  @each_selected_arrival(catalogs, bundle, true, visit)

  // While the ack wire is full, a packet can only arrive if it draws no ack.
  if not data.has_unanswered { return }
  @selector.select_rows(catalogs.acks, bundle.rows, catalogs.acks.full)
  @selector.select_states(data, bundle.tiles, tile => tile.within(data.with_unanswered))
  @each_selected_arrival(catalogs, bundle, false, visit)
}

inline fn Mover.each_selected_arrival<n>(
  edit self,
  catalogs: Catalogs,
  bundle: Bundle<n>,
  has_room_for_ack: Bool,
  visit: fn(Move<n>, Selection),
) {
  design = catalogs.layout.design
  @selector.sort_states(catalogs.data)
  for index in @selector.piles_in_use {
    packet = catalogs.data.packets[index]
    if design.answers(packet.number) and not has_room_for_ack { continue }
    var stem = copy bundle.stem
    response = moves.receive(catalogs.layout, edit stem, packet.number, packet.block)
    delivered = u8(response.delivered)
    fates = [Change.arrive(false, delivered), Change.arrive(true, delivered)]
    answer = Change.answer(u8(response.ack), delivered)
    move = Move {
      action: if response.is_wrong { :wrong_delivery } else { :data_arrival },
      stem,
      acks: if design.answers(packet.number) { answer } else { :keep },
      data: fates[..1 + Int(design.wire.duplication)],
    }

    visit(move, @selector.pile(index))
  }
}

inline fn Mover.each_ack_arrival<n>(
  edit self,
  catalogs: Catalogs,
  bundle: Bundle<n>,
  visit: fn(Move<n>, Selection),
) {
  rules = catalogs.layout.design.wire
  @selector.sort_rows(catalogs.acks, bundle.rows)
  for index in @selector.piles_in_use {
    var stem = copy bundle.stem
    (ack, is_oldest) = (catalogs.acks.packets[index / 2], index % 2 == 0)
    moves.acknowledge(catalogs.layout, edit stem, ack.number)
    is_idle = stem == bundle.stem and (is_oldest or rules.reordering is :unlimited)
    for copies in 0..=Int(rules.duplication and not is_idle) {
      fate: Fate = if copies > 0 { :duplicated } else { :arrives }
      action: Action = if is_idle and rules.loss { :idle_ack } else { :ack_arrival(fate) }
      visit(Move { action, stem, acks: :arrive(copies > 0, 0), data: [] }, @selector.pile(index))
    }
  }
}

inline fn Mover.restart<n>(
  edit self,
  catalogs: Catalogs,
  bundle: Bundle<n>,
  end: End,
  visit: fn(Move<n>, Selection),
) {
  design = catalogs.layout.design

  // A handshake is the same whichever end starts it.
  if design.recovery is :handshake and design.restarts is :both and end is :receiver { return }

  var changes = List<Change>()
  @selector.select_rows(catalogs.acks, bundle.rows, catalogs.acks.restartable)
  if (design.recovery, end) is (:handshake, _) | (:zero, :receiver) {
    @selector.select_states(
      catalogs.data,
      bundle.tiles,
      tile => tile.within(catalogs.data.restartable),
    )
    changes.push(:restart(u8(design.minus(0, bundle.stem.get(catalogs.layout.phase)))))
  }

  if @selector.selection().runs.is_empty() { return }
  stem = moves.restarted(catalogs.layout, bundle.stem, end)
  acks: Change = changes.first() else :keep
  visit(Move { action: :restart(end), stem, acks, data: changes }, @selector.selection())
}
