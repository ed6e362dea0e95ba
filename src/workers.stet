// The explorer's workers. Each inspects one shard's share of a level for flaws, and posts the moves
// from there.
import ./catalog { Catalogs }
import ./frontier { Bundle, BundleId, Entry, Frontier, Parent }
import ./layout { Layout }
import ./mover { Mover, has_dead_end, may_go_wrong }
import ./moves { OutOfReach }
import ./outbox { Outbox, bytes_per_stray, shard_count }
import ./shortcut

// One shard's work on its share of a level.
pub data Worker<n> {
  shard: u8,
  wrong_deliveries: List<BundleId> = [],
  dead_ends: List<BundleId> = [],  // These stay, and are all from the first level that has any.
  allows_shortcut: Bool = true,  // Whether all of its levels so far have.
  was_cut_short: Bool = false,  // Whether its job met a move out of reach before it had finished.
  expanded: Size = 0,  // How many of its bundles it has expanded.
  delayed: Outbox<n>,  // The moves that take two steps, and so lead to the level after next.
}

// Has each worker inspect its share, and fails if any was cut short.
pub fn inspect_shares<n>(
  edit workers: [Worker<n>],
  level: [Frontier<n>],
  catalogs: Catalogs,
  job_size: Size,
  looks_ahead: Bool,
) {
  proved require level.size == workers.size and every i, worker in workers { worker.shard == i }
  claim every i, worker in workers { worker.shard == i }
  claim if succeeds { has_missed_no_dead_end(workers, level, catalogs) }

  // Only the nearest dead ends matter, and past those a great many states may have lost a block.
  seeks_dead_ends = workers.all(worker => worker.dead_ends.is_empty())

  // A job notes its failure and doesn't pass it on, since a proof can't follow a job that fails.
  workers.parallel_chunks(job_size, (first, edit job) => {
    invariant every i in 0..min(first, workers.size) {
      not seeks_dead_ends or workers[i].has_looked_through(level[i], catalogs)
    }

    var is_cut_short = false
    for at, edit worker in job {
      invariant every i in 0..at {
        not seeks_dead_ends or job[i].has_looked_through(level[job[i].shard], catalogs)
      }

      if not is_cut_short {
        worker.inspect(
          level[worker.shard],
          catalogs,
          seeks_dead_ends,
          looks_ahead,
        ) catch OutOfReach(_) {
          is_cut_short = true
        }
      }

      worker.was_cut_short = is_cut_short
    }
  })

  if workers.any(worker => worker.was_cut_short) { fail OutOfReach {} }
}

// A dead end has been noted, in this level or an earlier one, or else this level has none.
pub spec fn has_missed_no_dead_end<n>(
  workers: [Worker<n>],
  level: [Frontier<n>],
  catalogs: Catalogs,
) -> Bool {
  (any worker in workers { worker.dead_ends.size > 0 })
    or every frontier in level { is_free_of_dead_ends(catalogs, frontier) }
}

spec fn Worker.has_looked_through<n>(self, frontier: Frontier<n>, catalogs: Catalogs) -> Bool {
  @was_cut_short or @dead_ends.size > 0 or is_free_of_dead_ends(catalogs, frontier)
}

pub spec fn is_free_of_dead_ends<n>(catalogs: Catalogs, frontier: Frontier<n>) -> Bool {
  opaque

  every index in 0..frontier.entries.size {
    frontier.bundle(index) returns _ and is_cleared(catalogs, frontier.bundle(index))
  }
}

spec fn is_cleared<n>(catalogs: Catalogs, bundle: Bundle<n>) -> Bool {
  bundle.rows.is_empty() or has_dead_end(catalogs, bundle) returns false
}

spec fn is_shortcut_sound<n>(layout: Layout, entries: [Entry<n>]) -> Bool {
  every entry in entries {
    entry.rows.start == entry.rows.end or shortcut.is_sound_at(layout, entry.stem)
  }
}

// Notes the bundles that have a flaw, and fails if any has a move that's out of reach.
simd fn Worker.inspect<n>(
  edit self,
  frontier: Frontier<n>,
  catalogs: Catalogs,
  seeks_dead_ends: Bool,
  looks_ahead: Bool,
) {
  claim @shard == old @shard
  claim if succeeds and @allows_shortcut {
    old @allows_shortcut and is_shortcut_sound(catalogs.layout, frontier.entries)
  }

  // If it looks for a dead end and notes none, then none of its bundles has one.
  claim if succeeds and seeks_dead_ends and @dead_ends.size == 0 {
    is_free_of_dead_ends(catalogs, frontier)
  }

  // It forgets none.
  claim @dead_ends.size >= (old @dead_ends).size

  for index in 0..frontier.entries.size {
    id = BundleId { shard: @shard, index: u32(index) }
    bundle = frontier.bundle(index)
    if bundle.rows.is_empty() { continue }
    if not shortcut.is_sound_at(catalogs.layout, bundle.stem) { @allows_shortcut = false }
    if seeks_dead_ends and has_dead_end(catalogs, bundle) { @dead_ends.push(id) }
    if not looks_ahead or not may_go_wrong(catalogs, bundle.stem) { continue }
    var mover = Mover.new()
    mover.each_move(catalogs, bundle, (move, _) => {
      if move.action is :wrong_delivery { @wrong_deliveries.push(id) }
    })
  }
}

// How much may be expanded in a batch, in a level that has this many states.
pub data Quota { level_states: Int, states: Int, bytes: Int, is_first: Bool }

// Expands at least one more bundle, if there is any.
pub simd fn Worker.post<n>(
  edit self,
  frontier: Frontier<n>,
  catalogs: Catalogs,
  quota: Quota,
  edit outbox: Outbox<n>,
) {
  if quota.is_first { @delayed.move_to(edit outbox) }
  if @expanded == frontier.entries.size { return }

  // Each shard does the same part of its own work, so that they all finish in the same batch.
  share = F64(frontier.state_count) / F64(quota.level_states)
  most_states = F64(quota.states) * share
  most_bytes = F64(quota.bytes) * max(share, 1.0 / F64(shard_count))
  var states = 0, mover = Mover.new()
  for index in @expanded..frontier.entries.size {
    @expanded = index + 1
    bundle = frontier.bundle(index)
    if bundle.rows.is_empty() { continue }
    mover.each_move(catalogs, bundle, (move, from) => {
      if move.action is :wrong_delivery { panic("the inspection missed a wrong delivery") }
      if move.action is :idle_ack { return }
      is_delayed = move.action is :send_and_lose
      parent = Parent { index: u32(index), shard: @shard, levels_back: 1 + u8(is_delayed) }
      edit chosen = if is_delayed { @delayed } else { outbox }
      chosen.post(catalogs, parent, move, from)
    }) catch _ {
      panic("the inspection missed a move that's out of reach")
    }

    states += frontier.entries[index].state_count
    bytes = outbox.bytes() + outbox.likely_misses * bytes_per_stray
    if F64(states) >= most_states or F64(bytes) >= most_bytes { return }
  }
}
