// Helpers for comparing the fast code with the plain link. They know nothing about packing.
import random
import ./design { AckStyle, Design, End, Recovery, Restarts, Step }
import ./link { Link }
import ./wire { Fate }

// Tries every step that could be written down, and returns those that the link allows.
pub fn moves_from(link: Link) -> List<(Step, Link)> {
  var steps: List<Step> = [:send]
  for end in End.all { steps.push(:restart(end)) }
  for place in 0..=link.sender.is_acked.size { steps.push(:resend(place)) }
  for fate in Fate.all {
    for place in 0..link.data.packets.size { steps.push(:data(place, fate)) }
    for place in 0..link.acks.packets.size { steps.push(:ack(place, fate)) }
  }

  var moves = List<(Step, Link)>()
  for step in steps {
    (next, _) = link.after(step) catch _ { continue }
    moves.push((step, next))
  }

  moves
}

// Generated designs lean to the ends of their ranges, but it's small ones whose numbers wrap and go
// wrong.
pub fn small_design(
  edit rng: random.Rng,
  most_numbers: Int,
  most_window: Int,
  most_capacity: Int,
) -> Design {
  reorderings: List<wire.Reordering> = [:in_order, :in_order, :up_to(1), :up_to(2), :unlimited]
  restarts: List<Restarts> = [:neither, :neither, :neither, :sender, :receiver, :both]
  Design {
    numbers: 2 + rng.below(most_numbers - 1),
    send_window: 1 + rng.below(most_window),
    receive_window: 1 + rng.below(most_window),
    acks: AckStyle.all[rng.below(2)],
    restarts: restarts[rng.below(restarts.size)],
    recovery: Recovery.all[rng.below(3)],
    wire: wire.Rules {
      capacity: 1 + rng.below(most_capacity),
      loss: rng.below(2) == 0,
      duplication: rng.below(2) == 0,
      reordering: reorderings[rng.below(reorderings.size)],
    },
  }
}
