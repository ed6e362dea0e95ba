// Leaves out most data arrivals on a wire that keeps order, without hiding a state or a story.
//
// Say that a story ends in an arrival, and that the newest packet is another one, which the sender
// could still resend. If that was a resend, nothing since has depended on it. If it was a first
// send, then neither it nor any later block has reached the receiver, so no true ack has depended
// on those sends. Either way the sending can move to the end of the story, which then has the same
// length, faults and ending. The search finds that story, and can do without the arrival.
// proofs/link.stet proves that a sending can move past one such step.
import ./catalog { Catalog, Change }
import ./design { max_window }
import ./layout { Layout }
import ./meaning { Ends, unpacked }
import ./moves
import ./packed { State }
import ./tiles { Tile, no_bits }

// The shortcut is only sound for as long as this holds for every state so far.
pub fn is_sound_at<n>(layout: Layout, stem: State<n>) -> Bool {
  claim every plain: Ends {
    if result and layout.is_sound(n) and unpacked(layout, stem).stands_for(layout.design, plain) {
      has_only_true_acks(plain)
    }
  }

  // After other restarts, a block that's sent for the first time may have arrived before.
  design = layout.design
  if design.restarts is not :neither and design.recovery is not :handshake { return false }
  if design.wire.reordering is not :in_order { return false }

  // Every block that the sender has ticked off has to be one that the receiver really has.
  not moves.has_missing_block(layout, stem)
}

// Each block that the sender has ticked off has been delivered, or is held in its proper place.
spec fn has_only_true_acks(plain: Ends) -> Bool {
  Ends { sender, receiver } = plain
  wanted = receiver.delivered.size
  sender.oldest <= wanted and every place in 0..max_window {
    if sender.is_acked.get(wanted - sender.oldest + place) == true {
      receiver.held.get(place) is some(some(block)) and block == wanted + place
    }
  }
}

const cache_size = 32

// The data cargoes whose arrivals one bundle can leave out, worked out a tile at a time. `cached`
// has a bit for each place in the cache that's in use.
pub type Skipped {
  cache: List<Tile> = List.filled(cache_size, Tile { index: 0, bits: no_bits }),
  cached: u32 = 0,
}

pub fn Skipped.new() -> Skipped { Skipped {} }

// This has to come between bundles.
pub inline fn Skipped.clear(edit self) { @cached = 0 }

// `resends` has a push for each packet that the bundle's sender could resend.
pub inline fn Skipped.remove_from(edit self, tile: Tile, data: Catalog, resends: [Change]) -> Tile {
  place = tile.index % cache_size
  edit skipped = @cache[place]
  if (@cached >> place) & 1 == 0 or skipped.index != tile.index {
    var all = Tile { index: tile.index, bits: no_bits }
    for resend in resends { all = data.add_results_of(resend, all) }
    skipped = all
    @cached |= 1 << place
  }

  tile.without(skipped)
}
