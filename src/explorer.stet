// Explores packed states breadth first, a bundle at a time, on all cores.
//
// A level is taken in batches, and most levels need only one. First every shard works out where its
// bundles lead, and posts the results. Then every shard takes in those that are meant for it. The
// order is fixed, so the answer doesn't depend on the threads.
import parallel
import ./catalog { Catalog, empty_cargo }
import ./design { Step }
import ./layout { Layout }
import ./mover { Mover }
import ./moves { OutOfReach }
import ./packed { State }
import ./store { BundleId, Frontier, Outbox, Shard, bundle_id, shard_count }
import ./tracer

const max_batch_bytes = 4 << 20

// A batch may explore this many states in each shard, even if there's no room for so many more.
const min_batch_states = 1 << 14

pub data Room { states: Int, bytes: Int }

// What cut a search short. `reach` is how far the sender can be from the receiver.
pub type Limit = states | memory | reach

pub type Stop = exhausted | wrong_delivery(List<Step>) | unfinished(Limit)

// Every story of up to `depth` steps has been tried, and they lead to `state_count` states.
pub data Exploration { stop: Stop, dead_end: List<Step>?, depth: Int, state_count: Int }

// One shard's progress through its share of a level.
type Worker<n> {
  mover: Mover = Mover.new(),
  explored: Size = 0,  // How many of its bundles it has explored.
  delayed: Outbox<n>,  // The moves with a loss, which lead to the level after next.
  wrong_deliveries: List<BundleId> = [],
  dead_ends: List<BundleId> = [],
}

// How much a shard may do in a batch. If it doesn't post, it only looks for flaws.
data Quota { states: Int, bytes: Int, posts: Bool, keeps_parents: Bool }

// The last of the levels is the one that's being explored.
type Explorer<n> {
  room: Room,
  keeps_levels: Bool,
  catalog: Catalog,
  shards: List<Shard<n>>,
  workers: List<Worker<n>>,
  outboxes: List<Outbox<n>>,
  levels: List<List<Frontier<n>>> = [],
  next: List<Frontier<n>>,
  level_bytes: Int = 0,
  limit_met: Limit? = none,
}

// It takes every level to trace a flaw's story. If they aren't kept, the search is quicker and
// smaller, but has to start again if it sees a flaw.
pub fn explore<n>(layout: Layout, room: Room, batch_bytes: Int, keeps_levels: Bool) -> Exploration {
  var keeps = keeps_levels
  loop {
    var explorer = Explorer<n>.new(layout, room, keeps)
    if explorer.run(batch_bytes) is some(found) { return found }
    keeps = true
  }
}

// With little room the batches are smaller, so that their results take a small part of it.
pub fn batch_bytes_for(room: Room) -> Int { min(room.bytes / (16 * shard_count), max_batch_bytes) }

fn Explorer.new<n>(layout: Layout, room: Room, keeps_levels: Bool) -> Explorer<n> {
  var explorer = Explorer {
    room,
    keeps_levels,
    catalog: Catalog.new(layout),
    shards: List.filled_by(shard_count, index => Shard<n>.new(index)),
    workers: List.filled_by(shard_count, _ => Worker { delayed: Outbox<n>.new() }),
    outboxes: List.filled_by(shard_count, _ => Outbox<n>.new()),
    next: empty_level<n>(),
  }

  nowhere = store.parent(bundle_id(0, 0), false)
  spot = explorer.catalog.first_spot(empty_cargo)
  explorer.outboxes[0].post_changed(State<n>.start(layout), nowhere, explorer.catalog, :keep, [
    spot,
  ])
  explorer.take_in()
  explorer
}

fn empty_level<n>() -> List<Frontier<n>> { List.filled_by(shard_count, _ => Frontier<n>.new()) }

// Returns none if it sees a flaw, and hasn't kept the levels to trace it.
fn Explorer.run<n>(edit self, batch_bytes: Int) -> Exploration? {
  var found = Exploration { stop: :unfinished(:reach), dead_end: none, depth: -1, state_count: 0 }
  loop {
    state_count = @stored_count()
    @explore_level(batch_bytes) catch OutOfReach(_) { return found }
    found.depth += 1
    found.state_count = state_count

    dead_ends = @workers.flat_map(worker => copy worker.dead_ends)
    if found.dead_end is none and dead_ends.size > 0 {
      if not @keeps_levels { return none }
      found.dead_end = tracer.to_dead_end(@catalog, @levels, found.depth, dead_ends)
    }

    wrong = @workers.flat_map(worker => copy worker.wrong_deliveries)
    found.stop = if wrong.size > 0 {
      if not @keeps_levels { return none }
      :wrong_delivery(tracer.to_wrong_delivery(@catalog, @levels, found.depth, wrong))
    } else if @limit_met is some(limit) {
      :unfinished(limit)
    } else if @stored_count() == state_count {
      :exhausted
    } else {
      continue
    }

    return found
  }
}

// The whole level is always explored, even once there's no use or no room for the next. So what's
// found doesn't depend on the order within a level.
fn Explorer.explore_level<n>(edit self, batch_bytes: Int) {
  @begin_level()
  loop {
    states = max((@room.states - @stored_count()) / shard_count, min_batch_states)
    quota = Quota { states, bytes: batch_bytes, posts: @wants_more(), keeps_parents: @keeps_levels }
    level = @levels[@levels.size - 1]
    edit workers = @workers[..]
    edit outboxes = @outboxes[..]
    parallel.each_index(shard_count, i => {
      workers[i].explore(i, level[i], @catalog, quota, edit outboxes[i])
    })

    is_done = @workers.sum(worker => worker.explored) == level.sum(each => each.bundle_count())
    if @wants_more() { @take_in() }
    if is_done { return }
  }
}

fn Explorer.begin_level<n>(edit self) {
  var spare = if @keeps_levels { empty_level<n>() } else { @levels.pop() else empty_level<n>() }
  for edit frontier in spare { frontier.clear() }
  @level_bytes = (if @keeps_levels { @level_bytes } else { 0 }) + @next.sum(each => each.bytes())
  @levels.push(replace(edit @next, spare))
  for i, edit worker in @workers {
    swap(edit worker.delayed, edit @outboxes[i])
    worker.explored = 0
    worker.dead_ends.clear()
  }
}

fn Explorer.take_in<n>(edit self) {
  for edit outbox in @outboxes { outbox.seal(edit @catalog) }
  senders: [Frontier<n>] = if @levels.last() is some(level) { level[..] } else { [] }
  edit shards = @shards[..]
  edit next = @next[..]
  parallel.each_index(shard_count, i => {
    shards[i].take_in(@outboxes, senders, @catalog.count(), @keeps_levels, edit next[i])
  })

  for edit outbox in @outboxes { outbox.clear() }
  if @stored_count() > @room.states {
    @limit_met = :states
  } else if @stored_bytes() > @room.bytes {
    @limit_met = :memory
  }
}

fn Explorer.wants_more<n>(self) -> Bool {
  @limit_met is none and @workers.all(worker => worker.wrong_deliveries.is_empty())
}

fn Explorer.stored_count<n>(self) -> Int { @shards.sum(shard => shard.state_count) }

fn Explorer.stored_bytes<n>(self) -> Int {
  seen = @catalog.bytes() + @shards.sum(shard => shard.bytes)
  coming = @next.sum(each => each.bytes()) + @workers.sum(worker => 2 * worker.delayed.bytes())
  seen + @level_bytes + coming
}

// Explores at least one more bundle, if there is any.
simd fn Worker.explore<n>(
  edit self,
  shard: Int,
  frontier: Frontier<n>,
  catalog: Catalog,
  quota: Quota,
  edit outbox: Outbox<n>,
) {
  var states = 0
  for index in @explored..frontier.bundle_count() {
    @explored = index + 1
    id = bundle_id(shard, index)
    stem = frontier.stem(index)
    cargoes = frontier.cargoes(index)
    if cargoes.is_empty() { continue }
    if mover.has_dead_end(catalog, stem, cargoes) { @dead_ends.push(id) }
    @mover.each_move(catalog, stem, cargoes, (move, spots) => {
      if move.kind is :wrong_delivery {
        @wrong_deliveries.push(id)
      } else if move.kind is :like_loss {
        // A loss gets to the same states as soon, but a story that does without has fewer faults.
        if quota.posts and quota.keeps_parents {
          outbox.post_parent(move.stem, store.parent(id, false))
        }
      } else if quota.posts {
        has_loss = move.kind is :with_loss
        parent = store.parent(id, has_loss)
        edit chosen = if has_loss { @delayed } else { outbox }
        match move.change {
          none => chosen.post_bundle(move.stem, parent, frontier, index)
          some(change) => chosen.post_changed(move.stem, parent, catalog, change, spots)
        }
      }
    })

    if not quota.posts { continue }
    for tile in cargoes { states += tile.count() }
    if states >= quota.states or outbox.bytes() >= quota.bytes { return }
  }
}
