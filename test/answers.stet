// Puts what the real search found in the plain search's terms, so that the two can be compared.
import /src/findings { Findings }
import ./plain { Answer }

pub fn answer_of(found: Findings) -> Answer {
  ending: plain.Ending = match found.ending {
    :exhausted => :exhausted
    :at_max_steps => :at_max_steps
    :at_dead_end => panic("it looks for both flaws")
    :wrong_delivery(told) => :wrong_delivery(plain.cost_of(told.steps))
    :unfinished(_) => :out_of_room
  }

  dead_end = found.dead_end.map(told => plain.cost_of(told.steps))
  Answer { ending, dead_end, depth: found.depth, state_count: found.state_count }
}
