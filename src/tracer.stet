// Finds the story of a flaw, by going back through the levels from where it was seen.
//
// The search doesn't know which state came from which, but it can keep each bundle's parents.
// Making their moves again marks the states that are on some shortest story, each with the fewest
// faults from there on. The story then takes the best way from mark to mark.
//
// Each story is replayed on the plain link, so a fault in the fast code can't put a false one in
// front of anyone.
import parallel
import ./catalog { CargoId, Catalogs, Spot, empty_cargo }
import ./design { Design, Step }
import ./frontier { Bundle, BundleId, Frontier, Row, span }
import ./interner { Interner }
import ./mover { Move, Mover, each_dead_end }
import ./packed { State }
import ./selection { Selection }
import ./story { Story }
import ./tiles { Tile }

// How many jobs a level's suspects are split into.
const job_count = 16

// The marks would take more bytes than the tracer was given.
pub data OutOfRoom {}

pub data Levels<n> { earlier: [List<Frontier<n>>], last: [Frontier<n>] }

fn Levels.at<n>(self, depth: Int) -> [Frontier<n>] {
  if depth == @earlier.size { @last } else { @earlier[depth][..] }
}

// The cargoes of a state.
data Wires { acks: CargoId, data: CargoId }

const empty_wires = Wires { acks: empty_cargo, data: empty_cargo }

// The first move of a way to the flaw, the state that it leads to, and the whole way's faults.
data Way<n> { step: Step, loss: Step?, stem: State<n>, wires: Wires, faults: u32 }

data Mark { wires: Wires, faults: u32 }

const at_flaw = Mark { wires: empty_wires, faults: 0 }

// The marked states of one level. by_stem[i] has those with stem number i, in order.
type Marks<n> { stems: Interner<n>, by_stem: List<List<Mark>> = [] }

// `sightings` are the bundles in the last level that have a step which delivers the wrong block.
pub fn to_wrong_delivery<n>(
  catalogs: Catalogs,
  levels: Levels<n>,
  sightings: [BundleId],
  max_bytes: Int,
) -> Story {
  claim if succeeds { result.is_wrong_delivery_of(catalogs.layout.design) }

  depth = levels.earlier.size
  var tracer = Tracer<n>.new(depth)
  tracer.suspects[depth].extend(sightings)
  tracer.mark_levels(catalogs, levels, max_bytes)
  told = replayed(catalogs.layout.design, tracer.best_steps(catalogs, levels, depth + 1))
  if told.flaw() is not :wrong_delivery(_, _) { panic("a story didn't end in a wrong delivery") }
  told
}

// `sightings` are the bundles in the last level that have a dead end.
pub fn to_dead_end<n>(
  catalogs: Catalogs,
  levels: Levels<n>,
  sightings: [BundleId],
  max_bytes: Int,
) -> Story {
  claim if succeeds { result.is_dead_end_of(catalogs.layout.design) }

  depth = levels.earlier.size
  var tracer = Tracer<n>.new(depth)
  for id in sightings {
    bundle = levels.at(depth)[id.shard].bundle(id.index)
    var marks = List<Mark>()
    each_dead_end(catalogs, bundle, (acks, data) => {
      marks.push(Mark { wires: Wires { acks, data }, faults: 0 })
    }) catch _ {
      panic("a bundle's dead ends were in reach when it was inspected")
    }

    tracer.marks[depth].add(bundle.stem, marks)
  }

  tracer.mark_levels(catalogs, levels, max_bytes)
  told = replayed(catalogs.layout.design, tracer.best_steps(catalogs, levels, depth))
  if told.flaw() is not :dead_end(_) { panic("a story didn't end in a dead end") }
  told
}

fn replayed(design: Design, steps: [Step]) -> Story {
  story.replay(design, steps) catch _ {
    panic("the search took a step that the link doesn't allow")
  }
}

// For each level, its marks, and the bundles that may have a move to a marked state.
type Tracer<n> { marks: List<Marks<n>>, suspects: List<Set<BundleId>> }

fn Tracer.new<n>(depth: Int) -> Tracer<n> {
  Tracer {
    marks: List.filled_by(depth + 1, _ => Marks { stems: Interner<n>.new() }),
    suspects: List.filled_by(depth + 1, _ => Set<BundleId>()),
  }
}

fn Tracer.mark_levels<n>(edit self, catalogs: Catalogs, levels: Levels<n>, max_bytes: Int) {
  var bytes = 0
  for depth in reverse 0..@marks.size {
    @mark(catalogs, levels.at(depth), depth)
    bytes += @marks[depth].bytes()
    if bytes > max_bytes { fail OutOfRoom {} }
    if depth > 0 { @suspect_parents(levels, depth) }
  }
}

fn Tracer.best_steps<n>(self, catalogs: Catalogs, levels: Levels<n>, length: Int) -> List<Step> {
  var steps = List<Step>(), stem = State<n>.start(catalogs.layout), wires = empty_wires
  while steps.size < length {
    rows = [Row { acks: wires.acks, data: span(0, 1) }]
    tiles = [Tile.of(wires.data)]
    alone = Bundle { stem, rows, tiles, takes_shortcut: levels.at(steps.size)[0].takes_shortcut }
    way = best_way(catalogs, alone, @marks[steps.size + 1..])
    steps.push(way.step)
    if way.loss is some(loss) { steps.push(loss) }
    (stem, wires) = (way.stem, way.wires)
  }

  steps
}

simd fn best_way<n>(catalogs: Catalogs, bundle: Bundle<n>, later: [Marks<n>]) -> Way<n> {
  var ways = List<Way<n>>(), mover = Mover.new()
  each_way(catalogs, bundle, later, edit mover, (_, way) => ways.push(way))
  ways.min_by(way => way.rank()) else panic("a marked state has a way on")
}

fn Tracer.mark<n>(edit self, catalogs: Catalogs, level: [Frontier<n>], depth: Int) {
  suspects = replace(edit @suspects[depth], Set<BundleId>()).keys()
  found = parallel.map(suspects.chunks(1 + suspects.size / job_count).list(), ids => {
    marks_in(catalogs, level, ids, @marks[depth + 1..])
  })

  for bundles in take found {
    for (stem, marks) in take bundles { @marks[depth].add(stem, marks) }
  }

  for edit marks in @marks[depth].by_stem { keep_best(edit marks) }
}

fn Tracer.suspect_parents<n>(edit self, levels: Levels<n>, depth: Int) {
  for id in @marks[depth].bundles_in(levels.at(depth)) {
    frontier = levels.at(depth)[id.shard]
    for parent in frontier.entries[id.index].parents.of(frontier.parents) {
      @suspects[depth - parent.levels_back].add(BundleId {
        shard: parent.shard,
        index: parent.index,
      })
    }
  }

  // The search leaves out an idle ack, since a loss does the same. But that's one fault more.
  @suspects[depth - 1].extend(@marks[depth].bundles_in(levels.at(depth - 1)))
}

// Marks the states in these bundles that have a wrong delivery, or a move to a later mark.
simd fn marks_in<n>(
  catalogs: Catalogs,
  level: [Frontier<n>],
  ids: [BundleId],
  later: [Marks<n>],
) -> List<(State<n>, List<Mark>)> {
  var found = List<(State<n>, List<Mark>)>(), mover = Mover.new()
  for id in ids {
    bundle = level[id.shard].bundle(id.index)
    var marks = List<Mark>()
    each_way(catalogs, bundle, later, edit mover, (wires, way) => {
      marks.push(Mark { wires, faults: way.faults })
    })

    keep_best(edit marks)
    if marks.size > 0 { found.push((bundle.stem, marks)) }
  }

  found
}

// Visits each way to the flaw from one of the bundle's states, with that state's cargoes.
inline fn each_way<n>(
  catalogs: Catalogs,
  bundle: Bundle<n>,
  later: [Marks<n>],
  edit mover: Mover,
  visit: fn(Wires, Way<n>),
) {
  mover.each_move(catalogs, bundle, (move, from) => {
    each_marked_result(catalogs, bundle, move, from, later, (change, acks, data, mark) => {
      (step, loss) = move.steps(catalogs, change, acks, data)
      faults = step.fault_count() + u32(loss is not none) + mark.faults
      before = Wires { acks: catalogs.acks.cargo_at(acks), data: catalogs.data.cargo_at(data) }
      visit(before, Way { step, loss, stem: move.stem, wires: mark.wires, faults })
    })
  }) catch _ {
    panic("a bundle's moves were all in reach when it was explored")
  }
}

// Visits each change and pair of spots by which the move leads to the flaw, with the mark
// that it reaches.
inline fn each_marked_result<n>(
  catalogs: Catalogs,
  bundle: Bundle<n>,
  move: Move<n>,
  from: Selection,
  later: [Marks<n>],
  visit: fn(Int, Spot, Spot, Mark),
) {
  if move.action is :wrong_delivery {
    for run in from.runs {
      for spot in run.data.of(from.spots) { visit(0, run.acks, spot, at_flaw) }
    }

    return
  }

  marks = later.get(Int(move.action is :send_and_lose)) else return
  of_stem = marks.by_stem[marks.stems.find(move.stem) else return]
  for run in from.runs {
    acks = catalogs.acks.find_result(move.acks, run.acks) else continue
    marked = with_acks(of_stem, acks)
    if marked.is_empty() { continue }
    for index, change in move.data {
      for spot in run.data.of(from.spots) {
        data = catalogs.data.find_result(change, spot) else continue
        mark = marked.get(marked.partition_point(each => each.wires.data < data)) else continue
        if mark.wires.data == data { visit(index, run.acks, spot, mark) }
      }
    }

    if move.data.size > 0 { continue }
    for mark in marked {
      if not run.data.of(bundle.tiles).any(tile => tile.has(mark.wires.data)) { continue }
      visit(0, run.acks, catalogs.data.first_spot(mark.wires.data), mark)
    }
  }
}

fn Marks.add<n>(edit self, stem: State<n>, marks: [Mark]) {
  number = @stems.add(stem)
  if number == @by_stem.size { @by_stem.push([]) }
  @by_stem[number].extend(marks)
}

fn Marks.bytes<n>(self) -> Int {
  @by_stem.sum(marks => interner.bytes_per_value(n) + 2 * 24 + 12 * marks.size)
}

// Puts the marks in order, and leaves each state the one with the fewest faults.
fn keep_best(edit marks: List<Mark>) {
  marks.sort_by(mark => (mark.wires.acks, mark.wires.data, mark.faults))
  marks.dedup_by(mark => mark.wires)
  marks.shrink_to_fit()
}

inline fn with_acks(marks: [Mark], acks: CargoId) -> [Mark] {
  rest = marks[marks.partition_point(mark => mark.wires.acks < acks)..]
  rest[..rest.partition_point(mark => mark.wires.acks == acks)]
}

// The bundles whose stems have marks.
fn Marks.bundles_in<n>(self, level: [Frontier<n>]) -> List<BundleId> {
  var ids = List<BundleId>()
  for shard, frontier in level {
    for index, entry in frontier.entries {
      if @stems.find(entry.stem) is not none {
        ids.push(BundleId { shard: u8(shard), index: u32(index) })
      }
    }
  }

  ids
}

// No two ways from a state have the same rank, so the story doesn't depend on the search's order.
// Arrivals come before sends, which keeps the wire clear and the ladder easy to read.
fn Way.rank<n>(self) -> (u32, Int, Int, Int, Bool) {
  (kind, place, variety) = match @step {
    :data(place, fate) => (0, place, Int(fate))
    :ack(place, fate) => (1, place, Int(fate))
    :send => (2, 0, 0)
    :resend(place) => (3, place, 0)
    :restart(end) => (4, 0, Int(end))
  }

  (@faults, kind, place, variety, @loss is not none)
}
