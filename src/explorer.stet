// Explores packed states breadth first, on all cores.
//
// A level is taken in batches, and each batch has two phases. First every shard works out where its
// states lead, and sorts the results by the shard that they belong to. Then every shard takes in
// those that are meant for it. The order is fixed, so the answer doesn't depend on the threads.
import ./design { Step }
import ./layout { Layout }
import ./moves { OutOfReach }
import ./packed { State }
import ./shard { Entry, Id, Shard, shard_count }

// How many states each shard explores in a batch. The results should fit in the cache.
const max_batch = 256

// No state has this many moves.
const moves_bound = 128

pub type Stop =
  | exhausted  // Every state that can be reached was explored.
  | wrong_delivery(List<Step>)
  | out_of_room   // More states can be reached than may be stored.
  | out_of_reach  // A state can be reached that the layout can't express.

// Every story of up to `depth` steps has been tried, and they lead to `state_count` states.
pub data Exploration { stop: Stop, dead_end: List<Step>?, depth: Int, state_count: Int }

// A state at which a flaw was seen, with the step from there if the flaw takes one.
data Sighting { id: Id, step: Step?, faults: u32 }

// by_shard[i] has the results that belong to shard i.
type Outbox<n> {
  by_shard: List<List<Entry<n>>>,
  wrong_delivery: Sighting? = none,
  dead_end: Sighting? = none,
}

type Explorer<n> { layout: Layout, shards: List<Shard<n>>, outboxes: List<Outbox<n>> }

pub fn explore<n>(layout: Layout, max_states: Int, batch: Int) -> Exploration {
  require batch > 0

  var explorer = Explorer<n>.new(layout)
  var found = Exploration { stop: :out_of_reach, dead_end: none, depth: -1, state_count: 0 }
  loop {
    explorer.explore_level(max_states, batch) catch OutOfReach(_) { return found }
    found.depth += 1
    found.state_count = explorer.shards.sum(shard => shard.end)
    if found.dead_end is none {
      found.dead_end = explorer.steps_to_best(explorer.outboxes.filter_map(each => each.dead_end))
    }

    found.stop = explorer.stop_after_level(max_states) else continue
    return found
  }
}

// With little room the batches are smaller, so that their results take no more than half as much.
pub fn batch_for(max_states: Int) -> Int {
  (max_states / (2 * shard_count * moves_bound)).clamp(1, max_batch)
}

// The most that a state takes, when its list and its table have both just doubled.
pub fn bytes_per_state(words: Int) -> Int { 2 * (8 * words + 8) + 12 }

fn Explorer.new<n>(layout: Layout) -> Explorer<n> {
  start = State<n>.start(layout)
  home = shard.shard_of(start)
  var shards = List.filled_by(shard_count, _ => Shard<n>.new())
  shards[home].add_all([Entry { state: start, parent: shard.id_of(home, 0), faults: 0 }])
  outboxes = List.filled_by(shard_count, _ => Outbox {
    by_shard: List.filled_by(shard_count, _ => List<Entry<n>>()),
  })

  Explorer { layout, shards, outboxes }
}

// The whole level is always explored, even once there's no use or no room for the next. So what's
// found doesn't depend on the order within a level.
fn Explorer.explore_level<n>(edit self, max_states: Int, batch: Int) {
  for edit each in @shards { each.begin_level() }
  longest = @shards.map(each => each.end - each.start).max() else 0
  for offset in 0..longest by batch {
    @outboxes.parallel_each((index, edit outbox) => {
      own = @shards[index]
      first = min(own.start + offset, own.end)
      outbox.fill(
        @layout,
        own.entries[first..min(first + batch, own.end)],
        shard.id_of(index, first),
      )
    })

    if @stored_count() > max_states { continue }
    if @outboxes.any(outbox => outbox.wrong_delivery is not none) { continue }
    @shards.parallel_each((index, edit own) => {
      for outbox in @outboxes { own.add_all(outbox.by_shard[index]) }
    })
  }
}

// Returns none if there's another level to explore.
fn Explorer.stop_after_level<n>(self, max_states: Int) -> Stop? {
  wrong_deliveries = @outboxes.filter_map(outbox => outbox.wrong_delivery)
  if @steps_to_best(wrong_deliveries) is some(steps) { return :wrong_delivery(steps) }
  if @stored_count() > max_states { return :out_of_room }
  if @shards.all(each => each.entries.size == each.end) { :exhausted } else { none }
}

fn Explorer.stored_count<n>(self) -> Int { @shards.sum(each => each.entries.size) }

// Follows the parents back from the sighting with the fewest faults. The start is its own parent.
fn Explorer.steps_to_best<n>(self, sightings: [Sighting]) -> List<Step>? {
  best = try sightings.min_by(sighting => sighting.faults)
  var steps = List<Step>(), id = best.id
  if best.step is some(last) { steps.push(last) }
  loop {
    entry = shard.entry_at(@shards, id)
    if entry.parent == id { return steps.reversed() }
    steps.push(step_between(@layout, shard.entry_at(@shards, entry.parent), entry))
    id = entry.parent
  }
}

// Steps aren't stored, since they're easily found again.
fn step_between<n>(layout: Layout, parent: Entry<n>, child: Entry<n>) -> Step {
  var found: Step? = none
  moves.each_move(layout, parent.state, (step, outcome) => {
    is_match = outcome == :state(child.state) and parent.faults + step.fault_count() == child.faults
    if is_match and found is none { found = step }
  }) catch _ {
    panic("a parent's moves were all in reach when it was explored")
  }

  found else panic("some step leads from a parent to its child")
}

// The entries have consecutive ids, from `first`.
fn Outbox.fill<n>(edit self, layout: Layout, entries: [Entry<n>], first: Id) {
  for edit results in @by_shard { results.clear() }
  for offset, entry in entries {
    id = first + Id(u32(offset))
    if moves.is_dead_end(layout, entry.state) {
      keep_best(edit @dead_end, Sighting { id, step: none, faults: entry.faults })
    }

    moves.each_move(layout, entry.state, (step, outcome) => {
      faults = entry.faults + step.fault_count()
      match outcome {
        :state(state) => push_entry(edit @by_shard[shard.shard_of(state)], state, id, faults)
        :wrong_delivery => keep_best(edit @wrong_delivery, Sighting { id, step, faults })
      }
    })
  }
}

fn keep_best(edit best: Sighting?, sighting: Sighting) {
  if best is some(earlier) and earlier.faults <= sighting.faults { return }
  best = sighting
}

// Copying the state whole goes through the stack, where one wide load stalls behind narrow stores.
// A word at a time, it's stored straight from the registers.
inline fn push_entry<n>(edit entries: List<Entry<n>>, state: State<n>, parent: Id, faults: u32) {
  entries.push(Entry { state: State { words: [u64(0); n] }, parent, faults })
  edit last = entries[entries.size - 1]
  for i in 0..n { last.state.words[i] = state.words[i] }
}
