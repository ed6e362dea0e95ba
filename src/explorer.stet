// Explores packed states breadth first, a bundle at a time, on all cores.
//
// Each level is inspected for flaws, and then expanded into the next. That's done in batches, and
// most levels need only one. First every shard works out where its bundles lead, and posts the
// results. Then every shard takes in those that are meant for it. The order is fixed, so the answer
// doesn't depend on the threads.
import parallel
import ./bounds { Goal, Limit, Room }
import ./catalog { Catalogs, empty_cargo }
import ./findings { Ending, Findings, Sightings, unexplored }
import ./frontier { Frontier }
import ./intake { Mail }
import ./layout { Layout }
import ./moves { OutOfReach }
import ./outbox { Outbox, shard_count, shard_of }
import ./packed { State }
import ./store { Shard }
import ./story { Story }
import ./tracer
import ./tuning { Tuning }
import ./workers { Quota, Worker, has_missed_no_dead_end, inspect_shares, is_free_of_dead_ends }

// A level with fewer rows than this is quicker on one thread. Four tiles count as a row more.
const min_parallel_rows = 400

type Explorer<n> {
  room: Room,
  tuning: Tuning,
  keeps_levels: Bool,
  goal: Goal,
  catalogs: Catalogs,
  shards: List<Shard<n>>,
  workers: List<Worker<n>>,
  outboxes: List<Outbox<n>>,
  strays: List<Outbox<n>>,
  earlier: List<List<Frontier<n>>> = [],  // The levels before this one, if they're kept.
  earlier_bytes: Int = 0,
  level: List<Frontier<n>>,
  next: List<Frontier<n>>,
}
  // Each shard has a worker, and no stray is left waiting once the post has been taken in.
  claim @workers.size == shard_count and every i, worker in @workers { worker.shard == i }
  claim @level.size == shard_count and @next.size == shard_count
  claim @strays.size == @outboxes.size and every outbox in @strays { outbox.parcel_count == 0 }

pub fn explore<n>(
  layout: Layout,
  room: Room,
  tuning: Tuning,
  keeps_levels: Bool,
  goal: Goal = :both_flaws,
) -> Findings {
  // The claims about packed states take this for granted.
  proved require layout.is_sound(n) and layout.has_sound_wires()

  // Its answer is that of one run, with this layout and these limits.
  claim Explorer<n>.run returned _
  claim every Explorer<n>.run(explorer) returned found {
    explorer.catalogs.layout == layout
      and explorer.room == room
      and explorer.goal == goal
      and identical(found, result)
  }

  claim result.has_real_stories(layout.design)

  var explorer = Explorer<n>.new(layout, room, tuning, keeps_levels, goal)
  explorer.run()
}

fn Explorer.new<n>(
  layout: Layout,
  room: Room,
  tuning: Tuning,
  keeps_levels: Bool,
  goal: Goal = :both_flaws,
) -> Explorer<n> {
  outbox = Outbox<n>.new(tuning.reused_bytes)
  var explorer = Explorer {
    room,
    tuning,
    keeps_levels,
    goal,
    catalogs: Catalogs.new(layout, tuning.table_cells),
    shards: List.filled_by(shard_count, index => Shard<n>.new(index)),
    workers: List.filled_by(shard_count, i => Worker { shard: u8(i), delayed: outbox }),
    outboxes: List.filled(shard_count, outbox),
    strays: List.filled(shard_count, outbox),
    level: empty_level<n>(),
    next: empty_level<n>(),
  }

  start = State<n>.start(layout)
  empty = explorer.catalogs.data.miss(:keep, explorer.catalogs.data.first_spot(empty_cargo), 0)
  explorer.outboxes[shard_of(start)].post_stray(start, empty_cargo, empty)
  explorer.take_in()
  swap(edit explorer.level, edit explorer.next)
  explorer
}

fn empty_level<n>() -> List<Frontier<n>> { List.filled_by(shard_count, _ => Frontier {}) }

// Inspects each level, traces any flaw in it, and then either stops or makes the next. If it sees a
// flaw and hasn't kept the levels to trace it, that's a lack of memory too.
fn Explorer.run<n>(edit self) -> Findings {
  spec is_exhausted = result.ending is :exhausted
  spec is_complete = result.ending is :exhausted | :at_max_steps

  // A search is exhausted only if no work is left,
  claim if is_exhausted { @is_level_done() and @is_last_level() }

  // and stops for its steps only once it has gone that many levels deep. Either way,
  claim if result.ending is :at_max_steps {
    @room.steps is some(most) and most <= result.depth == Explorer.begin_next_level.calls.size
  }

  // it met no limit along the way,
  claim if is_exhausted { @is_within_limits() }
  claim if is_complete {
    Explorer.inspect never failed
      and every Explorer<n>.take_in(then) returned _ { then.is_within_limits() }
  }

  // and it passed over no flaw that an inspection noted.
  claim if is_complete {
    every Explorer<n>.inspect(then) returned _ {
      every worker in then.workers { worker.wrong_deliveries.is_empty() }
    }
  }

  // If it saw no dead end, there's none in any level that it inspected.
  claim if result.seen.dead_end is none {
    every Explorer<n>.inspect(then) returned _ {
      every frontier in then.level { is_free_of_dead_ends(then.catalogs, frontier) }
    }
  }

  // Each flaw that an inspection noted is told of, even if that inspection was cut short.
  claim every Explorer<n>.inspect(then) returned _ { then.has_notes_in(result.seen) }
  claim every Explorer<n>.inspect(then) failed _ { then.has_notes_in(result.seen) }

  // A dead end that was noted is traced too, unless there was no room for that.
  claim if @keeps_levels and result.dead_end is none and tracer.to_dead_end never failed {
    every Explorer<n>.inspect(then) returned _ {
      every worker in then.workers { worker.dead_ends.is_empty() }
    }
  }

  // Then it's unfinished.
  claim if result.seen.dead_end is not none and result.dead_end is none {
    result.ending is :unfinished(_)
  }

  claim if tracer.to_dead_end failed _ { result.ending is :unfinished(:memory) }

  // This holds because the tracer checks it.
  claim result.has_real_stories(@catalogs.layout.design)

  // No level is expanded until it has been inspected.
  claim before Explorer.expand(_) {
    Explorer.inspect returned _
      and after Explorer.begin_next_level(_) returned _ { Explorer.inspect returned _ }
  }

  // The last level is inspected too, and any other is inspected for a wrong delivery a step on.
  claim after Explorer.begin_next_level(_) returned _ { Explorer.inspect called }
  claim before Explorer.expand(_) {
    every Explorer<n>.inspect(_, looks_ahead) returned _ { looks_ahead }
  }

  claim if @room.steps is none {
    every Explorer<n>.inspect(_, looks_ahead) returned _ { looks_ahead }
  }

  var seen = Sightings {}, dead_end: Story? = none
  var depth = unexplored.depth, state_count = 0  // These are as of the last level that counted.
  var level_depth = 0
  loop {
    invariant level_depth == Explorer.begin_next_level.calls.size
    invariant seen.wrong_delivery is none and (seen.dead_end is none or dead_end is not none)
    invariant if dead_end is some(told) { told.is_dead_end_of(@catalogs.layout.design) }
    invariant every Explorer<n>.inspect(then) returned _ { then.has_notes_in(seen) }
    invariant every Explorer<n>.inspect(then) returned _ {
      has_missed_no_dead_end(then.workers, then.level, then.catalogs)
    }

    // A level is empty if only delayed moves were left. It adds nothing to the depth, so it doesn't
    // reach the limit on steps either.
    has_states = @level.any(frontier => frontier.state_count > 0)
    is_at_max_steps = has_states and @room.steps is some(most) and level_depth >= most
    var is_out_of_reach = false
    @inspect(looks_ahead: not is_at_max_steps) catch OutOfReach(_) { is_out_of_reach = true }

    // A level whose inspection was cut short only counts if that saw something new.
    sighted = @add_sightings(seen, level_depth)
    if has_states and (not is_out_of_reach or sighted != seen) {
      (depth, state_count) = (level_depth, @stored_count())
    }

    seen = sighted
    is_at_dead_end = seen.dead_end == level_depth
    if is_at_dead_end and not is_out_of_reach { dead_end = @trace_dead_end() }

    // These are the reasons to stop, and the first that applies is the one that's given.
    ending: Ending = if is_out_of_reach {
      :unfinished(:reach)
    } else if is_at_dead_end and dead_end is none {
      :unfinished(:memory)  // It couldn't be traced.
    } else if is_at_dead_end and @goal is not :both_flaws {
      // A wrong delivery from this level is a step longer, and one that ties was seen in the last.
      :at_dead_end
    } else if seen.wrong_delivery is not none {
      if @trace_wrong_delivery() is some(told) {
        :wrong_delivery(told)
      } else {
        :unfinished(:memory)
      }
    } else if is_at_max_steps {
      :at_max_steps
    } else if @expand() is some(limit) {
      :unfinished(limit)
    } else if not @has_more_levels() {
      :exhausted
    } else {
      @begin_next_level()
      level_depth += 1
      continue
    }

    return Findings { ending, dead_end, seen, depth, state_count, words: @catalogs.layout.words }
  }
}

// Adds what the inspection of the level at this depth has noted. A wrong delivery is a step
// further.
fn Explorer.add_sightings<n>(self, earlier: Sightings, depth: Int) -> Sightings {
  claim @has_notes_in(result)
  claim earlier.dead_end is none or result.dead_end == earlier.dead_end
  claim result.dead_end == earlier.dead_end or result.dead_end == depth
  claim result.wrong_delivery == earlier.wrong_delivery
    or any worker in @workers { worker.wrong_deliveries.size > 0 }

  var seen = earlier
  for worker in @workers {
    if worker.dead_ends.size > 0 { seen.dead_end = earlier.dead_end else depth }
    if worker.wrong_deliveries.size > 0 { seen.wrong_delivery = depth + 1 }
  }

  seen
}

spec fn Explorer.has_notes_in<n>(self, seen: Sightings) -> Bool {
  every worker in @workers {
    (worker.dead_ends.is_empty() or seen.dead_end is not none)
      and (worker.wrong_deliveries.is_empty() or seen.wrong_delivery is not none)
  }
}

// These two return none if the levels weren't kept, or there's no room to go back through them.
fn Explorer.trace_dead_end<n>(self) -> Story? {
  levels = try @kept_levels()
  noted = @workers.flat_map(worker => copy worker.dead_ends)
  tracer.to_dead_end(@catalogs, levels, noted, @spare_bytes()) catch _ { return none }
}

fn Explorer.trace_wrong_delivery<n>(self) -> Story? {
  levels = try @kept_levels()
  noted = @workers.flat_map(worker => copy worker.wrong_deliveries)
  tracer.to_wrong_delivery(@catalogs, levels, noted, @spare_bytes()) catch _ { return none }
}

fn Explorer.kept_levels<n>(self) -> tracer.Levels<n>? {
  if @keeps_levels { tracer.Levels { earlier: @earlier, last: @level } } else { none }
}

// Unless it looks ahead, it makes no move from this level, and so can only find a dead end.
fn Explorer.inspect<n>(edit self, looks_ahead: Bool) {
  // Until a dead end has been noted, it looks for one in every bundle of every shard.
  claim if succeeds { has_missed_no_dead_end(@workers, @level, @catalogs) }

  // No shard takes the shortcut unless all of them allow it.
  claim if succeeds {
    every frontier in @level {
      frontier.takes_shortcut == @workers.all(worker => worker.allows_shortcut)
    }
  }

  @catalogs.data.describe_learned()
  @catalogs.acks.describe_learned()
  inspect_shares(edit @workers, @level, @catalogs, @shards_per_job(), looks_ahead)

  takes_shortcut = @workers.all(worker => worker.allows_shortcut)
  for edit frontier in @level { frontier.takes_shortcut = takes_shortcut }
}

// Makes the next level, or returns the limit that it would break.
fn Explorer.expand<n>(edit self) -> Limit? {
  claim if result is none { @is_level_done() and @is_within_limits() }
  claim if result is none {
    every Explorer<n>.take_in(then) returned _ { then.is_within_limits() }
  }

  claim if result is not none { not @is_within_limits() }

  for edit worker in @workers { worker.expanded = 0 }
  loop {
    @post()
    @take_in()
    if @stored_count() > @room.states { return Limit.states }
    if @stored_bytes() > @room.bytes or @catalogs.are_nearly_full(@room.spots) {
      return Limit.memory
    }

    if @workers.all(worker => worker.expanded == @level[worker.shard].entries.size) { return none }
  }
}

fn Explorer.has_more_levels<n>(self) -> Bool {
  claim result or @is_last_level()

  @next.any(frontier => frontier.rows.size > 0)
    or @workers.any(worker => worker.delayed.parcel_count > 0)
}

fn Explorer.post<n>(edit self) {
  level_states = @level.sum(frontier => frontier.state_count)
  quota = Quota {
    is_first: @workers.all(worker => worker.expanded == 0),
    level_states,
    bytes: @tuning.batch_bytes,

    // Near the limit, a part of the level may be enough to show that the next one doesn't fit.
    states: max(@room.states - @stored_count(), level_states / 8),
  }

  size = @shards_per_job()
  edit workers = @workers[..]
  edit outboxes = @outboxes[..]
  parallel.each_index(shard_count / size, job => {
    edit own_outboxes = outboxes.chunk(job, size)
    for i, edit worker in workers.chunk(job, size) {
      worker.post(@level[worker.shard], @catalogs, quota, edit own_outboxes[i])
    }
  })
}

// A second round takes in any strays, and leaves none.
fn Explorer.take_in<n>(edit self) {
  claim every outbox in @outboxes { outbox.is_empty() }

  size = @shards_per_job()
  while @outboxes.any(outbox => outbox.parcel_count > 0) {
    for edit outbox in @outboxes { outbox.seal(edit @catalogs) }
    mail = Mail { catalogs: @catalogs, outboxes: @outboxes, frontiers: @level }
    edit shards = @shards[..]
    edit next = @next[..]
    edit strays = @strays[..]
    parallel.each_index(shard_count / size, job => {
      edit own_next = next.chunk(job, size)
      edit own_strays = strays.chunk(job, size)
      for i, edit shard in shards.chunk(job, size) {
        shard.take_in(mail, @tuning, @keeps_levels, edit own_next[i], edit own_strays[i])
      }
    })

    for i, edit outbox in @outboxes {
      outbox.clear()
      @strays[i].move_to(edit outbox)
    }
  }
}

fn Explorer.begin_next_level<n>(edit self) {
  proved require @is_level_done()
  claim @level == old @next

  swap(edit @level, edit @next)
  if @keeps_levels {
    @earlier_bytes += @next.sum(frontier => frontier.bytes())
    @earlier.push(replace(edit @next, empty_level<n>()))
  } else {
    for edit frontier in @next {
      if frontier.bytes() > @tuning.reused_bytes {
        frontier = Frontier {}
      } else {
        frontier.clear()
      }
    }
  }
}

// Every shard has gone through all of its bundles, and all that they posted has been taken in.
spec fn Explorer.is_level_done<n>(self) -> Bool {
  (every worker in @workers {
    @level.get(worker.shard) is some(frontier) and worker.expanded == frontier.entries.size
  }) and every outbox in @outboxes { outbox.is_empty() }
}

spec fn Explorer.is_last_level<n>(self) -> Bool {
  (every frontier in @next { frontier.rows.is_empty() })
    and every worker in @workers { worker.delayed.is_empty() }
}

spec fn Explorer.is_within_limits<n>(self) -> Bool {
  @stored_count() <= @room.states
    and @stored_bytes() <= @room.bytes
    and not @catalogs.are_nearly_full(@room.spots)
}

fn Explorer.shards_per_job<n>(self) -> Size {
  work = @level.sum(frontier => frontier.rows.size + frontier.tiles.size / 4)
  if work < min_parallel_rows { shard_count } else { 1 }
}

fn Explorer.stored_count<n>(self) -> Int { @shards.sum(shard => shard.state_count) }

fn Explorer.stored_bytes<n>(self) -> Int {
  seen = @catalogs.data.bytes() + @catalogs.acks.bytes() + @shards.sum(shard => shard.bytes)
  levels = @level.sum(frontier => frontier.bytes()) + @next.sum(frontier => frontier.bytes())
  mail = @batch_room() + @workers.sum(worker => 4 * worker.delayed.bytes())
  seen + @earlier_bytes + levels + mail
}

// This much is set aside for a batch, however many states there are.
fn Explorer.batch_room<n>(self) -> Int { 4 * @tuning.batch_bytes }

// What's free between batches.
fn Explorer.spare_bytes<n>(self) -> Int { @room.bytes - @stored_bytes() + @batch_room() }
