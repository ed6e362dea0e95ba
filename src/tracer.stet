// Finds the story of a flaw, by going back through the levels from where it was seen.
//
// The search doesn't know which state came from which, but it can keep each bundle's parents.
// Making their moves again finds the waypoints, which are the states on some shortest story, each
// with the fewest faults from there on. The story then takes the best way from one to the next.
//
// Each story is replayed on the plain link, so a fault in the fast code can't put a false one in
// front of anyone.
import parallel
import ./catalog { CargoId, Catalogs, Spot, empty_cargo }
import ./design { Design, Step }
import ./frontier { Bundle, BundleId, Frontier, Row, span }
import ./interner { Interner }
import ./mover { Move, Mover, each_dead_end }
import ./packed { State }
import ./selection { Selection }
import ./story { Story }
import ./tiles { Tile }

// How many jobs a level's suspects are split into.
const job_count = 16

// The waypoints would take more bytes than the tracer was given.
pub data OutOfRoom {}

pub data Levels<n> { earlier: [List<Frontier<n>>], last: [Frontier<n>] }

fn Levels.at<n>(self, depth: Int) -> [Frontier<n>] {
  if depth == @earlier.size { @last } else { @earlier[depth][..] }
}

// The cargoes of a state.
data Wires { acks: CargoId, data: CargoId }

const empty_wires = Wires { acks: empty_cargo, data: empty_cargo }

// The first move of a way to the flaw, the state that it leads to, and the whole way's faults.
data Way<n> { step: Step, loss: Step?, stem: State<n>, wires: Wires, faults: u32 }

data Waypoint { wires: Wires, faults: u32 }

const at_flaw = Waypoint { wires: empty_wires, faults: 0 }

// The waypoints of one level. by_stem[i] has those with stem number i, in order.
type Waypoints<n> { stems: Interner<n>, by_stem: List<List<Waypoint>> = [] }

// `flawed` are the bundles in the last level that have a step which delivers the wrong block.
pub fn to_wrong_delivery<n>(
  catalogs: Catalogs,
  levels: Levels<n>,
  flawed: [BundleId],
  max_bytes: Int,
) -> Story {
  claim if succeeds { result.is_wrong_delivery_of(catalogs.layout.design) }

  depth = levels.earlier.size
  var tracer = Tracer<n>.new(depth)
  tracer.suspects[depth].extend(flawed)
  tracer.trace_levels(catalogs, levels, max_bytes)
  told = replayed(catalogs.layout.design, tracer.best_steps(catalogs, levels, depth + 1))
  if told.flaw() is not :wrong_delivery(_, _) { panic("a story didn't end in a wrong delivery") }
  told
}

// `flawed` are the bundles in the last level that have a dead end.
pub fn to_dead_end<n>(
  catalogs: Catalogs,
  levels: Levels<n>,
  flawed: [BundleId],
  max_bytes: Int,
) -> Story {
  claim if succeeds { result.is_dead_end_of(catalogs.layout.design) }

  depth = levels.earlier.size
  var tracer = Tracer<n>.new(depth)
  for id in flawed {
    bundle = levels.at(depth)[id.shard].bundle(id.index)
    var waypoints = List<Waypoint>()
    each_dead_end(catalogs, bundle, (acks, data) => {
      waypoints.push(Waypoint { wires: Wires { acks, data }, faults: 0 })
    }) catch _ {
      panic("a bundle's dead ends were in reach when it was inspected")
    }

    tracer.waypoints[depth].add(bundle.stem, waypoints)
  }

  tracer.trace_levels(catalogs, levels, max_bytes)
  told = replayed(catalogs.layout.design, tracer.best_steps(catalogs, levels, depth))
  if told.flaw() is not :dead_end(_) { panic("a story didn't end in a dead end") }
  told
}

fn replayed(design: Design, steps: [Step]) -> Story {
  story.replay(design, steps) catch _ {
    panic("the search took a step that the link doesn't allow")
  }
}

// For each level, its waypoints, and the bundles that may have a move to a waypoint.
type Tracer<n> { waypoints: List<Waypoints<n>>, suspects: List<Set<BundleId>> }

fn Tracer.new<n>(depth: Int) -> Tracer<n> {
  Tracer {
    waypoints: List.filled_by(depth + 1, _ => Waypoints { stems: Interner<n>.new() }),
    suspects: List.filled_by(depth + 1, _ => Set<BundleId>()),
  }
}

fn Tracer.trace_levels<n>(edit self, catalogs: Catalogs, levels: Levels<n>, max_bytes: Int) {
  var bytes = 0
  for depth in reverse 0..@waypoints.size {
    @trace_level(catalogs, levels.at(depth), depth)
    bytes += @waypoints[depth].bytes()
    if bytes > max_bytes { fail OutOfRoom {} }
    if depth > 0 { @suspect_parents(levels, depth) }
  }
}

fn Tracer.best_steps<n>(self, catalogs: Catalogs, levels: Levels<n>, length: Int) -> List<Step> {
  var steps = List<Step>(), stem = State<n>.start(catalogs.layout), wires = empty_wires
  while steps.size < length {
    rows = [Row { acks: wires.acks, data: span(0, 1) }]
    tiles = [Tile.of(wires.data)]
    alone = Bundle { stem, rows, tiles, takes_shortcut: levels.at(steps.size)[0].takes_shortcut }
    way = best_way(catalogs, alone, @waypoints[steps.size + 1..])
    steps.push(way.step)
    if way.loss is some(loss) { steps.push(loss) }
    (stem, wires) = (way.stem, way.wires)
  }

  steps
}

simd fn best_way<n>(catalogs: Catalogs, bundle: Bundle<n>, later: [Waypoints<n>]) -> Way<n> {
  var ways = List<Way<n>>(), mover = Mover.new()
  each_way(catalogs, bundle, later, edit mover, (_, way) => ways.push(way))
  ways.min_by(way => way.rank()) else panic("a waypoint has a way on")
}

fn Tracer.trace_level<n>(edit self, catalogs: Catalogs, level: [Frontier<n>], depth: Int) {
  suspects = replace(edit @suspects[depth], Set<BundleId>()).keys()
  found = parallel.map(suspects.chunks(1 + suspects.size / job_count).list(), ids => {
    waypoints_in(catalogs, level, ids, @waypoints[depth + 1..])
  })

  for bundles in take found {
    for (stem, waypoints) in take bundles { @waypoints[depth].add(stem, waypoints) }
  }

  for edit waypoints in @waypoints[depth].by_stem { keep_best(edit waypoints) }
}

fn Tracer.suspect_parents<n>(edit self, levels: Levels<n>, depth: Int) {
  for id in @waypoints[depth].bundles_in(levels.at(depth)) {
    frontier = levels.at(depth)[id.shard]
    for parent in frontier.entries[id.index].parents.of(frontier.parents) {
      @suspects[depth - parent.levels_back].add(BundleId {
        shard: parent.shard,
        index: parent.index,
      })
    }
  }

  // The search leaves out an idle ack, since a loss does the same. But that's one fault more.
  @suspects[depth - 1].extend(@waypoints[depth].bundles_in(levels.at(depth - 1)))
}

// The states in these bundles that have a wrong delivery, or a move to a later waypoint.
simd fn waypoints_in<n>(
  catalogs: Catalogs,
  level: [Frontier<n>],
  ids: [BundleId],
  later: [Waypoints<n>],
) -> List<(State<n>, List<Waypoint>)> {
  var found = List<(State<n>, List<Waypoint>)>(), mover = Mover.new()
  for id in ids {
    bundle = level[id.shard].bundle(id.index)
    var waypoints = List<Waypoint>()
    each_way(catalogs, bundle, later, edit mover, (wires, way) => {
      waypoints.push(Waypoint { wires, faults: way.faults })
    })

    keep_best(edit waypoints)
    if waypoints.size > 0 { found.push((bundle.stem, waypoints)) }
  }

  found
}

// Visits each way to the flaw from one of the bundle's states, with that state's cargoes.
inline fn each_way<n>(
  catalogs: Catalogs,
  bundle: Bundle<n>,
  later: [Waypoints<n>],
  edit mover: Mover,
  visit: fn(Wires, Way<n>),
) {
  mover.each_move(catalogs, bundle, (move, from) => {
    each_waypoint_reached(catalogs, bundle, move, from, later, (change, acks, data, waypoint) => {
      (step, loss) = move.steps(catalogs, change, acks, data)
      faults = step.fault_count() + u32(loss is not none) + waypoint.faults
      before = Wires { acks: catalogs.acks.cargo_at(acks), data: catalogs.data.cargo_at(data) }
      visit(before, Way { step, loss, stem: move.stem, wires: waypoint.wires, faults })
    })
  }) catch _ {
    panic("a bundle's moves were all in reach when it was explored")
  }
}

// Visits each change and pair of spots by which the move leads to the flaw, with the waypoint
// that it reaches.
inline fn each_waypoint_reached<n>(
  catalogs: Catalogs,
  bundle: Bundle<n>,
  move: Move<n>,
  from: Selection,
  later: [Waypoints<n>],
  visit: fn(Int, Spot, Spot, Waypoint),
) {
  if move.action is :wrong_delivery {
    for run in from.runs {
      for spot in run.data.of(from.spots) { visit(0, run.acks, spot, at_flaw) }
    }

    return
  }

  waypoints = later.get(Int(move.action is :send_and_lose)) else return
  of_stem = waypoints.by_stem[waypoints.stems.find(move.stem) else return]
  for run in from.runs {
    acks = catalogs.acks.find_result(move.acks, run.acks) else continue
    of_row = with_acks(of_stem, acks)
    if of_row.is_empty() { continue }
    for index, change in move.data {
      for spot in run.data.of(from.spots) {
        data = catalogs.data.find_result(change, spot) else continue
        waypoint = of_row.get(of_row.partition_point(each => each.wires.data < data)) else continue
        if waypoint.wires.data == data { visit(index, run.acks, spot, waypoint) }
      }
    }

    if move.data.size > 0 { continue }
    for waypoint in of_row {
      if not run.data.of(bundle.tiles).any(tile => tile.has(waypoint.wires.data)) { continue }
      visit(0, run.acks, catalogs.data.first_spot(waypoint.wires.data), waypoint)
    }
  }
}

fn Waypoints.add<n>(edit self, stem: State<n>, waypoints: [Waypoint]) {
  number = @stems.add(stem)
  if number == @by_stem.size { @by_stem.push([]) }
  @by_stem[number].extend(waypoints)
}

fn Waypoints.bytes<n>(self) -> Int {
  @by_stem.sum(waypoints => interner.bytes_per_value(n) + 2 * 24 + 12 * waypoints.size)
}

// Puts the waypoints in order, and leaves each state the one with the fewest faults.
fn keep_best(edit waypoints: List<Waypoint>) {
  waypoints.sort_by(waypoint => (waypoint.wires.acks, waypoint.wires.data, waypoint.faults))
  waypoints.dedup_by(waypoint => waypoint.wires)
  waypoints.shrink_to_fit()
}

inline fn with_acks(waypoints: [Waypoint], acks: CargoId) -> [Waypoint] {
  rest = waypoints[waypoints.partition_point(waypoint => waypoint.wires.acks < acks)..]
  rest[..rest.partition_point(waypoint => waypoint.wires.acks == acks)]
}

// The bundles whose stems have waypoints.
fn Waypoints.bundles_in<n>(self, level: [Frontier<n>]) -> List<BundleId> {
  var ids = List<BundleId>()
  for shard, frontier in level {
    for index, entry in frontier.entries {
      if @stems.find(entry.stem) is not none {
        ids.push(BundleId { shard: u8(shard), index: u32(index) })
      }
    }
  }

  ids
}

// No two ways from a state have the same rank, so the story doesn't depend on the search's order.
// Arrivals come before sends, which keeps the wire clear and the ladder easy to read.
fn Way.rank<n>(self) -> (u32, Int, Int, Int, Bool) {
  (kind, place, variety) = match @step {
    :data(place, fate) => (0, place, Int(fate))
    :ack(place, fate) => (1, place, Int(fate))
    :send => (2, 0, 0)
    :resend(place) => (3, place, 0)
    :restart(end) => (4, 0, Int(end))
  }

  (@faults, kind, place, variety, @loss is not none)
}
