// Makes each step for a whole bundle of states at once. This has to agree with link.stet, so a
// change to one needs the same change to the other.
//
// A packet only has to be lost in the step after it's sent. That hides nothing: moving a loss back
// to there keeps a story's length and its ending, and adds no fault, since a packet can only get in
// the others' way. (One that was duplicated first could have just arrived, in fewer steps.) And no
// shortest story loses a resend.
import hint
import ./catalog { Catalog, Catalogs, Change, Packet, Spot, empty_cargo }
import ./design { End, Step, may_restart }
import ./frontier { Bundle, Span, span }
import ./moves
import ./packed { State }
import ./shortcut { Skipped }
import ./tiles { Bitmap }
import ./wire { Fate }

pub type Action =
  | resend
  | send
  | send_and_lose  // This takes two steps.
  | data_arrival
  | wrong_delivery  // This arrival ends the story, and leads to no state.
  | ack_arrival(Fate)
  | idle_ack  // An ack arrives, and does no more than losing it would.
  | lose_ack
  | restart(End)

// Each of the changes in `data` makes a step of its own. If there are none, there's one step, which
// leaves the data wire alone.
pub data Move<n> { action: Action, stem: State<n>, acks: Change, data: [Change] }

// The states that a move applies to. Each spot in `acks` goes with a span: of the spots in `data`
// if the move changes the data wire, and otherwise of the bundle's tiles.
pub data Selection { acks: List<Spot> = [], spans: List<Span> = [], data: List<Spot> = [] }

// Scratch space. by_packet[i] has the states in which a catalog's packet i can arrive, and
// `packets` lists each i for which there are any.
pub type Mover {
  selection: Selection = Selection {},
  by_packet: List<Selection> = [],
  packets: List<u32> = [],
  resends: List<Change> = [],
  skipped: Skipped = Skipped.new(),
}

pub fn Mover.new() -> Mover { Mover {} }

pub inline fn Mover.each_move<n>(
  edit self,
  catalogs: Catalogs,
  bundle: Bundle<n>,
  visit: fn(Move<n>, Selection),
) {
  packet_count = max(catalogs.data.packets.size, catalogs.acks.packets.size)
  if @by_packet.size < packet_count { @by_packet.grow_to(packet_count, Selection {}) }

  @each_send(catalogs, bundle, visit)
  @each_data_arrival(catalogs, bundle, visit)
  @each_ack_arrival(catalogs, bundle, visit)
  if catalogs.layout.design.wire.loss {
    @selection.select_rows(catalogs.acks, bundle, catalogs.acks.just_answered)
    move = Move { action: :lose_ack, stem: bundle.stem, acks: :lose_newest, data: [] }
    if @selection.acks.size > 0 { visit(move, @selection) }
  }

  for end in End.all {
    if may_restart(catalogs.layout.design.restarts, end) { @restart(catalogs, bundle, end, visit) }
  }
}

pub inline fn has_dead_end<n>(catalogs: Catalogs, bundle: Bundle<n>) -> Bool {
  row = bundle.rows.first_where(each => each.acks == empty_cargo) else return false
  row.tiles.of(bundle.tiles).any(tile => tile.has(empty_cargo))
    and moves.is_dead_end(catalogs.layout, bundle.stem)
}

// The step that a move takes from these spots with this one of its changes, and any loss after it.
pub fn Move.steps<n>(
  self,
  catalogs: Catalogs,
  change: Int,
  acks: Spot,
  data: Spot,
) -> (Step, Step?) {
  step: Step = match @action {
    :resend => {
      var waiting = moves.waiting(catalogs.layout, @stem)
      for _ in 0..change { waiting &= waiting - 1 }
      :resend(waiting.trailing_zeros())
    }
    :send => :send
    :send_and_lose => return (:send, Step.data(catalogs.data.packet_count(data), :lost))
    :data_arrival | :wrong_delivery =>
      :data(catalogs.data.place_at(data), if change == 0 { :arrives } else { :duplicated })
    :ack_arrival(fate) => :ack(catalogs.acks.place_at(acks), fate)
    :idle_ack => :ack(catalogs.acks.place_at(acks), :arrives)
    :lose_ack => :ack(catalogs.acks.packet_count(acks) - 1, :lost)
    :restart(end) => :restart(end)
  }

  (step, none)
}

inline fn Mover.each_send<n>(
  edit self,
  catalogs: Catalogs,
  bundle: Bundle<n>,
  visit: fn(Move<n>, Selection),
) {
  @resends.clear()
  @selection.select_states(catalogs, bundle, _ => true, catalogs.data.with_room)
  if @selection.acks.is_empty() { return }

  layout = catalogs.layout
  var stem = copy bundle.stem, waiting = moves.waiting(layout, stem)
  while waiting != 0 {
    @resends.push(:push(moves.packet_at(layout, stem, waiting.trailing_zeros())))
    waiting &= waiting - 1
  }

  if @resends.size > 0 {
    visit(Move { action: :resend, stem, acks: :keep, data: @resends }, @selection)
  }

  sent = stem.get(layout.sent)
  if sent == layout.design.send_window { return }
  pushed = [Change.push(moves.packet_at(layout, stem, sent))]
  stem.set(layout.sent, sent + 1)
  visit(Move { action: :send, stem, acks: :keep, data: pushed }, @selection)
  if layout.design.wire.loss {
    visit(Move { action: :send_and_lose, stem, acks: :keep, data: [Change.keep] }, @selection)
  }
}

inline fn Mover.each_data_arrival<n>(
  edit self,
  catalogs: Catalogs,
  bundle: Bundle<n>,
  visit: fn(Move<n>, Selection),
) {
  design = catalogs.layout.design
  @sort_by_data_packet(catalogs, bundle)
  for index in @packets {
    packet = catalogs.data.packets[index]
    var stem = copy bundle.stem
    response = moves.receive(catalogs.layout, edit stem, packet.number, packet.block)
    delivered = u8(response.delivered)
    fates = [Change.arrive(false, delivered), Change.arrive(true, delivered)]
    move = Move {
      action: if response.is_wrong { :wrong_delivery } else { :data_arrival },
      stem,
      acks: if design.answers(packet.number) {
        :answer(u8(response.ack), delivered)
      } else {
        :keep
      },
      data: fates[..1 + Int(design.wire.duplication)],
    }

    visit(move, @by_packet[index])
  }
}

inline fn Mover.each_ack_arrival<n>(
  edit self,
  catalogs: Catalogs,
  bundle: Bundle<n>,
  visit: fn(Move<n>, Selection),
) {
  rules = catalogs.layout.design.wire
  @sort_by_ack(catalogs.acks, bundle.rows)
  for index in @packets {
    var stem = copy bundle.stem
    moves.acknowledge(catalogs.layout, edit stem, catalogs.acks.packets[index].number)
    is_idle = stem == bundle.stem and rules.reordering is not :up_to(_)
    for copies in 0..=Int(rules.duplication and not is_idle) {
      fate: Fate = if copies > 0 { :duplicated } else { :arrives }
      action: Action = if is_idle and rules.loss { :idle_ack } else { :ack_arrival(fate) }
      visit(Move { action, stem, acks: :arrive(copies > 0, 0), data: [] }, @by_packet[index])
    }
  }
}

inline fn Mover.restart<n>(
  edit self,
  catalogs: Catalogs,
  bundle: Bundle<n>,
  end: End,
  visit: fn(Move<n>, Selection),
) {
  design = catalogs.layout.design
  var changes = List<Change>()
  match (design.recovery, end) {
    // A handshake is the same whichever end starts it.
    (:handshake, :receiver) if design.restarts is :both => return
    (:resume, _) | (:zero, :sender) =>
      @selection.select_rows(catalogs.acks, bundle, catalogs.acks.restartable)
    else => {
      can_pass = catalogs.acks.restartable
      @selection.select_states(
        catalogs,
        bundle,
        acks => can_pass.has(acks),
        catalogs.data.restartable,
      )
      changes.push(:restart(u8(design.minus(0, bundle.stem.get(catalogs.layout.phase)))))
    }
  }

  if @selection.acks.is_empty() { return }
  stem = moves.restarted(catalogs.layout, bundle.stem, end)
  acks: Change = changes.first() else :keep
  visit(Move { action: :restart(end), stem, acks, data: changes }, @selection)
}

simd fn Mover.sort_by_data_packet<n>(edit self, catalogs: Catalogs, bundle: Bundle<n>) {
  hint.no_inline()
  while @packets.pop() is some(index) { @by_packet[index].clear() }
  data = catalogs.data
  edit by_packet = @by_packet[..data.packets.size]
  @skipped.clear()
  tiles = bundle.tiles
  for row in bundle.rows {
    if catalogs.acks.with_room.has(row.acks) {
      for tile in row.tiles.of(tiles) {
        needed = if bundle.takes_shortcut {
          @skipped.remove_from(tile, data, @resends)
        } else {
          tile
        }

        needed.each_member(
          id => data.each_arrival(id, (spot, index) => by_packet[index].data.push(spot))
        )
      }
    } else {
      var is_any = false
      for tile in row.tiles.of(tiles) {
        tile.within(data.with_unanswered).each_member(id => data.each_arrival(id, (spot, index) => {
          if not catalogs.layout.design.answers(data.packets[index].number) {
            by_packet[index].data.push(spot)
          }

          is_any = true
        }))
      }

      if not is_any { continue }
    }

    for edit selection in by_packet { selection.close_span(catalogs.acks.first_spot(row.acks)) }
  }

  for index, selection in by_packet {
    if selection.acks.size > 0 { @packets.push(u32(index)) }
  }
}

simd fn Mover.sort_by_ack(edit self, acks: Catalog, rows: [frontier.Row]) {
  hint.no_inline()
  while @packets.pop() is some(index) { @by_packet[index].clear() }
  for row in rows {
    acks.each_arrival(row.acks, (spot, index) => {
      edit selection = @by_packet[index]
      if selection.acks.is_empty() { @packets.push(index) }
      selection.acks.push(spot)
      selection.spans.push(row.tiles)
    })
  }
}

inline fn Selection.select_rows<n>(edit self, acks: Catalog, bundle: Bundle<n>, wanted: Bitmap) {
  @clear()
  for row in bundle.rows {
    if not wanted.has(row.acks) { continue }
    @acks.push(acks.first_spot(row.acks))
    @spans.push(row.tiles)
  }
}

simd fn Selection.select_states<n>(
  edit self,
  catalogs: Catalogs,
  bundle: Bundle<n>,
  wants_acks: fn(u32) -> Bool,
  wanted_data: Bitmap,
) {
  hint.no_inline()
  @clear()
  for row in bundle.rows {
    if not wants_acks(row.acks) { continue }
    for tile in row.tiles.of(bundle.tiles) {
      tile.within(wanted_data).each_member(id => @data.push(catalogs.data.first_spot(id)))
    }

    @close_span(catalogs.acks.first_spot(row.acks))
  }
}

// Makes a span of the spots that aren't in one yet, if there are any.
inline fn Selection.close_span(edit self, acks: Spot) {
  start = @spans.last()?.end else 0
  if start == @data.size { return }
  @acks.push(acks)
  @spans.push(span(start, @data.size))
}

inline fn Selection.clear(edit self) {
  @acks.clear()
  @spans.clear()
  @data.clear()
}
