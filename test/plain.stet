// Helpers for comparing the fast code with the plain link. They know nothing about packing.
import random
import /src/design { AckStyle, Design, End, Recovery, Restarts, Step }
import /src/link { Link }
import /src/wire { Fate }
import /src/story

// Tries every step that could be written down, and returns those that the link allows.
pub fn moves_from(link: Link) -> List<(Step, Link)> {
  var steps: List<Step> = [:send]
  for end in End.all { steps.push(:restart(end)) }
  for place in 0..=link.sender.is_acked.size { steps.push(:resend(place)) }
  for fate in Fate.all {
    for place in 0..link.data.packets.size { steps.push(:data(place, fate)) }
    for place in 0..link.acks.packets.size { steps.push(:ack(place, fate)) }
  }

  var moves = List<(Step, Link)>()
  for step in steps {
    (next, _) = link.after(step) catch _ { continue }
    moves.push((step, next))
  }

  moves
}

// Generated designs lean to the ends of their ranges, but it's small ones whose numbers wrap and go
// wrong.
pub fn small_design(
  edit rng: random.Rng,
  most_numbers: Int,
  most_window: Int,
  most_capacity: Int,
) -> Design {
  reorderings: List<wire.Reordering> = [:in_order, :in_order, :up_to(1), :up_to(2), :unlimited]
  restarts: List<Restarts> = [:neither, :neither, :neither, :sender, :receiver, :both]
  Design {
    numbers: 2 + rng.below(most_numbers - 1),
    send_window: 1 + rng.below(most_window),
    receive_window: 1 + rng.below(most_window),
    acks: AckStyle.all[rng.below(2)],
    restarts: restarts[rng.below(restarts.size)],
    recovery: Recovery.all[rng.below(3)],
    wire: wire.Rules {
      capacity: 1 + rng.below(most_capacity),
      loss: rng.below(2) == 0,
      duplication: rng.below(2) == 0,
      reordering: reorderings[rng.below(reorderings.size)],
    },
  }
}

// How long a story is, and how many losses, duplicates, overtakes and restarts it has.
pub data Cost { steps: Int, faults: Int }

pub type Ending = exhausted | at_max_steps | wrong_delivery(Cost) | out_of_room

pub data Answer { ending: Ending, dead_end: Cost?, depth: Int, state_count: Int }

pub fn cost_of(steps: [Step]) -> Cost {
  Cost { steps: steps.size, faults: steps.sum(step => faults_in(step)) }
}

fn faults_in(step: Step) -> Int {
  word = story.notation([step])
  is_overtake =
    word.contains(":") and not word.starts_with("resend") and not word.starts_with("lose")
  Int(is_overtake) + Int(word.contains("-"))
}

// Everything that can matter to a link's future. Blocks count from the one that's wanted, and all
// earlier ones are alike. With `is_folded`, numbers count from the one that's expected.
pub fn key_of(link: Link, is_folded: Bool) -> List<Int> {
  numbers = link.design.numbers
  wanted = link.receiver.delivered.size
  origin = if is_folded { link.receiver.number } else { 0 }
  var key: List<Int> = [link.sender.oldest - wanted, link.receiver.number - origin]
  key.extend([(link.sender.number - origin).floor_mod(numbers), link.sender.is_acked.size])
  for is_acked in link.sender.is_acked { key.push(Int(is_acked)) }
  for i, held in link.receiver.held { key.push(held.map(got => Int(got == wanted + i)) else -1) }
  key.extend([link.data.packets.size, link.acks.packets.size])
  for packet in link.data.packets {
    key.extend([(packet.number - origin).floor_mod(numbers), max(packet.block - wanted, -1)])
  }

  for ack in link.acks.packets { key.push((ack - origin).floor_mod(numbers)) }
  if link.design.wire.reordering is :up_to(_) { key += link.data.overtaken + link.acks.overtaken }
  key
}

// This folds nothing, and tells all blocks apart.
pub fn whole_key(link: Link) -> List<Int> {
  var key = key_of(link, false) + link.data.overtaken + link.acks.overtaken
  key.push(link.receiver.delivered.size)
  for packet in link.data.packets { key.push(packet.block) }
  for held in link.receiver.held { key.push(held else -1) }
  key
}

// The obvious breadth-first search, which tells links apart by `key`.
pub fn search(
  design: Design,
  max_states: Int,
  max_steps: Int?,
  key: fn(Link) -> List<Int>,
) -> Answer {
  var level: List<(Link, Int)> = [(Link.new(design), 0)]
  var seen = Set.of([key(Link.new(design))])
  var answer = Answer { ending: :exhausted, dead_end: none, depth: -1, state_count: 0 }
  while not level.is_empty() {
    answer.depth += 1
    answer.state_count = seen.size
    var next_level = Map<List<Int>, (Link, Int)>(), wrong = List<Int>(), dead = List<Int>()
    for (link, faults) in level {
      if link.flaw() is :dead_end(_) { dead.push(faults) }
      for (step, next) in moves_from(link) {
        total = faults + faults_in(step)
        next_key = key(next)
        if next.flaw() is :wrong_delivery(_, _) {
          wrong.push(total)
        } else if not seen.has(next_key) {
          edit known = next_level.get_or_insert(next_key, (next, total))
          known.1 = min(known.1, total)
        }
      }
    }

    if answer.dead_end is none and dead.min() is some(faults) {
      answer.dead_end = Cost { steps: answer.depth, faults }
    }

    if answer.depth == max_steps { return Answer { ..answer, ending: :at_max_steps } }
    if wrong.min() is some(faults) {
      return Answer { ..answer, ending: :wrong_delivery(Cost { steps: answer.depth + 1, faults }) }
    }

    seen.extend(next_level.keys())
    if seen.size > max_states { return Answer { ..answer, ending: :out_of_room } }
    level = next_level.values()
  }

  answer
}

pub fn folded_search(design: Design, max_states: Int, max_steps: Int? = none) -> Answer {
  is_folded = design.restarts is :neither or design.recovery is :resume
  search(design, max_states, max_steps, link => key_of(link, is_folded))
}
