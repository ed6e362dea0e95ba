// Explores packed states breadth first, a bundle at a time, on all cores.
//
// A level is taken in batches, and most levels need only one. First every shard works out where its
// bundles lead, and posts the results. Then every shard takes in those that are meant for it. The
// order is fixed, so the answer doesn't depend on the threads.
import parallel
import ./catalog { Catalogs, empty_cargo }
import ./design { Step }
import ./frontier { BundleId, Frontier, Parent }
import ./layout { Layout }
import ./mover { Mover }
import ./moves { OutOfReach }
import ./outbox { Outbox, shard_count, shard_of }
import ./packed { State }
import ./shortcut
import ./store { Shard }
import ./tracer
import ./tuning { Tuning }

// A batch may explore this many states in each shard, even if there's no room for so many more.
const min_batch_states = 1 << 14

pub data Room { states: Int, bytes: Int }

// What cut a search short. `reach` is how far the sender can be from the receiver.
pub type Limit = states | memory | reach

pub type Stop = exhausted | wrong_delivery(List<Step>) | unfinished(Limit)

// Every story of up to `depth` steps has been tried, and they lead to `state_count` states.
pub data Exploration { stop: Stop, dead_end: List<Step>?, depth: Int, state_count: Int }

// One shard's progress through its share of a level.
type Worker<n> {
  mover: Mover = Mover.new(),
  explored: Size = 0,  // How many of its bundles it has explored.
  delayed: Outbox<n>,  // The moves with a loss, which lead to the level after next.
  wrong_deliveries: List<BundleId> = [],
  dead_ends: List<BundleId> = [],
}

// How much a shard may do in a batch. If it doesn't post, it only looks for flaws.
data Quota { states: Int, bytes: Int, posts: Bool, bytes_per_change: Int }

// The last of the levels is the one that's being explored.
type Explorer<n> {
  room: Room,
  tuning: Tuning,
  catalogs: Catalogs,
  shards: List<Shard<n>>,
  workers: List<Worker<n>>,
  outboxes: List<Outbox<n>>,
  strays: List<Outbox<n>>,
  levels: List<List<Frontier<n>>> = [],
  next: List<Frontier<n>>,
  level_bytes: Int = 0,
  limit_met: Limit? = none,
}

pub fn explore<n>(layout: Layout, room: Room, tuning: Tuning) -> Exploration {
  for keeps_levels in [tuning.keeps_levels, true] {
    var explorer = Explorer<n>.new(layout, room, Tuning { ..tuning, keeps_levels })
    if explorer.run() is some(found) { return found }
  }

  panic("a search that keeps its levels has no need to start again")
}

fn Explorer.new<n>(layout: Layout, room: Room, tuning: Tuning) -> Explorer<n> {
  var explorer = Explorer {
    room,
    tuning,
    catalogs: Catalogs.new(layout, tuning.table_cells),
    shards: List.filled_by(shard_count, index => Shard<n>.new(index)),
    workers: List.filled_by(shard_count, _ => Worker { delayed: Outbox<n>.new() }),
    outboxes: List.filled_by(shard_count, _ => Outbox<n>.new()),
    strays: List.filled_by(shard_count, _ => Outbox<n>.new()),
    next: empty_level<n>(),
  }

  start = State<n>.start(layout)
  empty = explorer.catalogs.data.miss(:keep, explorer.catalogs.data.first_spot(empty_cargo), 0)
  explorer.outboxes[shard_of(start)].post_stray(start, empty_cargo, empty)
  explorer.take_in()
  explorer
}

fn empty_level<n>() -> List<Frontier<n>> { List.filled_by(shard_count, _ => Frontier {}) }

// Returns none if it sees a flaw, and hasn't kept the levels to trace it.
fn Explorer.run<n>(edit self) -> Exploration? {
  var found = Exploration { stop: :unfinished(:reach), dead_end: none, depth: -1, state_count: 0 }
  loop {
    state_count = @stored_count()
    @explore_level() catch OutOfReach(_) { return found }
    found.depth += 1
    found.state_count = state_count

    dead_ends = @workers.flat_map(worker => copy worker.dead_ends)
    if found.dead_end is none and dead_ends.size > 0 {
      if not @tuning.keeps_levels { return none }
      found.dead_end = tracer.to_dead_end(@catalogs, @levels, found.depth, dead_ends)
    }

    wrong = @workers.flat_map(worker => copy worker.wrong_deliveries)
    found.stop = if wrong.size > 0 {
      if not @tuning.keeps_levels { return none }
      :wrong_delivery(tracer.to_wrong_delivery(@catalogs, @levels, found.depth, wrong))
    } else if @limit_met is some(limit) {
      :unfinished(limit)
    } else if @stored_count() == state_count {
      :exhausted
    } else {
      continue
    }

    return found
  }
}

// The whole level is always explored, even once there's no use or no room for the next. So what's
// found doesn't depend on the order within a level.
fn Explorer.explore_level<n>(edit self) {
  @begin_level()
  loop {
    states = max((@room.states - @stored_count()) / shard_count, min_batch_states)
    quota = Quota {
      states,
      bytes: @tuning.batch_bytes,
      posts: @wants_more(),
      bytes_per_change: min(1024 * @catalogs.data.id_limit() / @stored_count(), 64),
    }

    level = @levels[@levels.size - 1]
    edit workers = @workers[..]
    edit outboxes = @outboxes[..]
    parallel.each_index(shard_count, i => {
      workers[i].explore(i, level[i], @catalogs, quota, edit outboxes[i])
    })

    is_done = @workers.sum(worker => worker.explored) == level.sum(each => each.entries.size)
    if @wants_more() { @take_in() }
    if is_done { return }
  }
}

fn Explorer.begin_level<n>(edit self) {
  is_sound = (@levels.last()?.first()?.takes_shortcut else true) and @next.all(frontier => {
    frontier.entries.all(entry => shortcut.is_sound_at(@catalogs.layout, entry.stem))
  })

  for edit frontier in @next { frontier.takes_shortcut = is_sound }
  var spare = if @tuning.keeps_levels {
    empty_level<n>()
  } else {
    @levels.pop() else empty_level<n>()
  }

  for edit frontier in spare { frontier.clear() }
  @level_bytes =
    (if @tuning.keeps_levels { @level_bytes } else { 0 }) + @next.sum(each => each.bytes())
  @levels.push(replace(edit @next, spare))
  for i, edit worker in @workers {
    swap(edit worker.delayed, edit @outboxes[i])
    worker.explored = 0
    worker.dead_ends.clear()
  }
}

fn Explorer.take_in<n>(edit self) {
  // A second round takes in the strays, and leaves none.
  for _ in 0..2 {
    for edit each in @outboxes { each.seal(edit @catalogs) }
    frontiers: [Frontier<n>] = if @levels.last() is some(level) { level[..] } else { [] }
    mail = store.Mail { catalogs: @catalogs, outboxes: @outboxes, frontiers }
    edit shards = @shards[..]
    edit next = @next[..]
    edit strays = @strays[..]
    parallel.each_index(
      if @outboxes.any(each => each.parcel_count > 0) { shard_count } else { 0 },
      i => {
        shards[i].take_in(mail, @tuning, edit next[i], edit strays[i])
      },
    )

    for edit each in @outboxes { each.clear() }
    swap(edit @outboxes, edit @strays)
  }

  if @stored_count() > @room.states {
    @limit_met = :states
  } else if @stored_bytes() > @room.bytes {
    @limit_met = :memory
  }
}

fn Explorer.wants_more<n>(self) -> Bool {
  @limit_met is none and @workers.all(worker => worker.wrong_deliveries.is_empty())
}

fn Explorer.stored_count<n>(self) -> Int { @shards.sum(shard => shard.state_count) }

fn Explorer.stored_bytes<n>(self) -> Int {
  seen = @catalogs.data.bytes() + @catalogs.acks.bytes() + @shards.sum(shard => shard.bytes)
  coming = @next.sum(each => each.bytes()) + @workers.sum(worker => 2 * worker.delayed.bytes())
  seen + @level_bytes + coming
}

// Explores at least one more bundle, if there is any.
simd fn Worker.explore<n>(
  edit self,
  shard: Int,
  frontier: Frontier<n>,
  catalogs: Catalogs,
  quota: Quota,
  edit outbox: Outbox<n>,
) {
  var states = 0
  for index in @explored..frontier.entries.size {
    @explored = index + 1
    id = BundleId { shard: u8(shard), index: u32(index) }
    bundle = frontier.bundle(index)
    if bundle.rows.is_empty() { continue }
    if mover.has_dead_end(catalogs, bundle) { @dead_ends.push(id) }
    @mover.each_move(catalogs, bundle, (move, from) => {
      if move.action is :wrong_delivery {
        @wrong_deliveries.push(id)
      } else if quota.posts and move.action is not :idle_ack {
        is_delayed = move.action is :send_and_lose
        parent = Parent { index: id.index, shard: id.shard, levels_back: 1 + u8(is_delayed) }
        edit chosen = if is_delayed { @delayed } else { outbox }
        chosen.post(catalogs.acks, parent, move, from)
      }
    })

    states += frontier.entries[index].state_count
    bytes = outbox.bytes() + outbox.change_count * quota.bytes_per_change
    if quota.posts and (states >= quota.states or bytes >= quota.bytes) { return }
  }
}
