// Why a story still plays on a larger wire, and how many steps it takes to wrap the numbers.
part of story

// A story plays on a wire that holds more: however much of it has been played there, the next step
// is allowed, and at its end there's still a flaw.
pub proof fn replays_on_larger_wire(told: Story, roomy: Story) {
  require roomy.steps.is_prefix_of(told.steps), roomy.links[0].is_roomier_than(told.links[0])
  claim if told.steps.get(roomy.steps.size) is some(next) {
    roomy.ending.allows(next)
  } else if told.flaw() is not none {
    roomy.flaw() is not none
  }

  count = roomy.steps.size
  keeps_pace(told, roomy, count)
  if count < told.steps.size {
    link.larger_wire_allows_the_step(told.hop(count), roomy.ending)
  } else {
    // No flaw depends on how much the wire holds.
    link.flaw_stays_on_larger_wire(told.ending, roomy.ending)
  }
}

proof fn keeps_pace(told: Story, roomy: Story, count: Int) {
  require roomy.steps.is_prefix_of(told.steps), roomy.links[0].is_roomier_than(told.links[0])
  require 0 <= count <= roomy.steps.size
  claim roomy.links[count].is_roomier_than(told.links[count])

  if count > 0 {
    keeps_pace(told, roomy, count - 1)
    link.step_ends_alike_on_larger_wire(told.hop(count - 1), roomy.hop(count - 1))
  }
}

spec fn Story.hop(self, at: Int) -> link.Hop {
  link.Hop { from: @links[at], step: @steps[at], to: @links[at + 1], event: @events[at] }
}

// No story that's shorter than `min_steps_to_wrap` has more sends than there are numbers.
pub proof fn wrapping_takes_its_steps(told: Story) {
  require send_count(told.steps) > told.ending.design.numbers
  claim told.steps.size >= told.ending.design.min_steps_to_wrap()

  each_send_takes_two_steps(told, told.steps.size)
}

// One puts its packet on the wire, and another takes that off, unless it's still there.
proof fn each_send_takes_two_steps(told: Story, count: Int) {
  require 0 <= count <= told.steps.size
  claim 2 * send_count(told.steps[..count]) <= count + told.links[count].data.packets.size

  if count > 0 { each_send_takes_two_steps(told, count - 1) }
}

spec fn send_count(steps: [Step]) -> Int { steps.count(step => step is :send) }
