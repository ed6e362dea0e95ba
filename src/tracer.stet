// Finds the story of a flaw, by going back through the levels from where it was seen.
//
// The search doesn't know which state came from which, but it can keep each bundle's parents.
// Making their moves again marks the states that are on some shortest story, each with its best way
// on.
import parallel
import ./catalog { CargoId, Catalogs, Spot, empty_cargo }
import ./design { Step }
import ./frontier { Bundle, BundleId, Frontier }
import ./interner { Interner }
import ./mover { Move, Mover }
import ./packed { State }
import ./selection { Selection }

// How many jobs a level's suspects are split into.
const job_count = 16

pub data Levels<n> { earlier: [List<Frontier<n>>], last: [Frontier<n>] }

fn Levels.at<n>(self, depth: Int) -> [Frontier<n>] {
  if depth == @earlier.size { @last } else { @earlier[depth][..] }
}

// The cargoes of a state.
data Wires { acks: CargoId, data: CargoId }

const empty_wires = Wires { acks: empty_cargo, data: empty_cargo }

// The first move of a way to the flaw, the state that it leads to, and the whole way's faults.
data Way<n> { step: Step, loss: Step?, stem: State<n>, wires: Wires, faults: Int }

// The marked states of one level. ways[i] has those with stem number i, by their acks and data.
type Marks<n> { stems: Interner<n>, ways: List<Map<CargoId, Map<CargoId, Way<n>>>> = [] }

// `sightings` are the bundles in the last level that have a step which delivers the wrong block.
pub fn to_wrong_delivery<n>(
  catalogs: Catalogs,
  levels: Levels<n>,
  sightings: [BundleId],
) -> List<Step> {
  depth = levels.earlier.size
  var tracer = Tracer<n>.new(depth)
  tracer.suspects[depth].extend(sightings)
  tracer.trace(catalogs, levels)
}

// `sightings` are the bundles in the last level that have a dead end.
pub fn to_dead_end<n>(catalogs: Catalogs, levels: Levels<n>, sightings: [BundleId]) -> List<Step> {
  depth = levels.earlier.size
  var tracer = Tracer<n>.new(depth)
  for id in sightings {
    stem = levels.at(depth)[id.shard].entries[id.index].stem
    stay = Way { step: :resend(0), loss: none, stem, wires: empty_wires, faults: 0 }
    tracer.marks[depth].offer(stem, empty_wires, stay)
  }

  // The way on from the dead end itself is no part of the story.
  copy tracer.trace(catalogs, levels)[..depth]
}

// For each level, its marks, and the bundles that may have a move to a marked state.
type Tracer<n> { marks: List<Marks<n>>, suspects: List<Set<BundleId>> }

fn Tracer.new<n>(depth: Int) -> Tracer<n> {
  Tracer {
    marks: List.filled_by(depth + 1, _ => Marks { stems: Interner<n>.new() }),
    suspects: List.filled_by(depth + 1, _ => Set<BundleId>()),
  }
}

fn Tracer.trace<n>(edit self, catalogs: Catalogs, levels: Levels<n>) -> List<Step> {
  for depth in reverse 0..@marks.size {
    @mark(catalogs, levels.at(depth), depth)
    if depth > 0 { @suspect_parents(levels, depth) }
  }

  var steps = List<Step>(), stem = State<n>.start(catalogs.layout), wires = empty_wires
  while @marks.get(steps.size) is some(marks) {
    number = marks.stems.find(stem) else panic("a way leads to a marked state")
    way = marks.ways[number][wires.acks][wires.data]
    steps.push(way.step)
    if way.loss is some(loss) { steps.push(loss) }
    (stem, wires) = (way.stem, way.wires)
  }

  steps
}

fn Tracer.mark<n>(edit self, catalogs: Catalogs, level: [Frontier<n>], depth: Int) {
  suspects = replace(edit @suspects[depth], Set<BundleId>()).keys()
  found = parallel.map(suspects.chunks(1 + suspects.size / job_count).list(), ids => {
    ways_from(catalogs, level, ids, @marks[depth + 1..])
  })

  for marks in found {
    for number, stem in marks.stems.values {
      for acks, row in marks.ways[number] {
        for data, way in row { @marks[depth].offer(stem, Wires { acks, data }, way) }
      }
    }
  }
}

fn Tracer.suspect_parents<n>(edit self, levels: Levels<n>, depth: Int) {
  for id in @marks[depth].bundles_in(levels.at(depth)) {
    frontier = levels.at(depth)[id.shard]
    for parent in frontier.entries[id.index].parents.of(frontier.parents) {
      @suspects[depth - parent.levels_back].add(BundleId {
        shard: parent.shard,
        index: parent.index,
      })
    }
  }

  // The search leaves out an idle ack, since a loss does the same. But that's one fault more.
  @suspects[depth - 1].extend(@marks[depth].bundles_in(levels.at(depth - 1)))
}

// Marks the states in these bundles that have a wrong delivery, or a move to a later mark.
simd fn ways_from<n>(
  catalogs: Catalogs,
  level: [Frontier<n>],
  ids: [BundleId],
  later: [Marks<n>],
) -> Marks<n> {
  var found = Marks { stems: Interner<n>.new() }, mover = Mover.new()
  for id in ids {
    bundle = level[id.shard].bundle(id.index)
    mover.each_move(catalogs, bundle, (move, from) => {
      found.offer_move(catalogs, bundle, move, from, later)
    }) catch _ {
      panic("a bundle's moves were all in reach when it was explored")
    }
  }

  found
}

simd fn Marks.offer_move<n>(
  edit self,
  catalogs: Catalogs,
  bundle: Bundle<n>,
  move: Move<n>,
  from: Selection,
  later: [Marks<n>],
) {
  each_way(catalogs, bundle, move, from, later, (change, acks, data, wires, later_faults) => {
    (step, loss) = move.steps(catalogs, change, acks, data)
    faults = step.fault_count() + Int(loss is not none) + later_faults
    before = Wires { acks: catalogs.acks.cargo_at(acks), data: catalogs.data.cargo_at(data) }
    @offer(bundle.stem, before, Way { step, loss, stem: move.stem, wires, faults })
  })
}

// Visits each change and pair of spots by which the move leads to the flaw, with the cargoes that
// result and the faults from there on.
inline fn each_way<n>(
  catalogs: Catalogs,
  bundle: Bundle<n>,
  move: Move<n>,
  from: Selection,
  later: [Marks<n>],
  visit: fn(Int, Spot, Spot, Wires, Int),
) {
  if move.action is :wrong_delivery {
    for run in from.runs {
      for spot in run.data.of(from.spots) { visit(0, run.acks, spot, empty_wires, 0) }
    }

    return
  }

  marks = later.get(Int(move.action is :send_and_lose)) else return
  rows = marks.ways[marks.stems.find(move.stem) else return]
  for run in from.runs {
    acks = catalogs.acks.find_result(move.acks, run.acks) else continue
    ways = rows.get(acks) else continue
    for index, change in move.data {
      for spot in run.data.of(from.spots) {
        data = catalogs.data.find_result(change, spot) else continue
        if ways.get(data) is some(way) {
          visit(index, run.acks, spot, Wires { acks, data }, way.faults)
        }
      }
    }

    if move.data.size > 0 { continue }
    for data, way in ways {
      if not run.data.of(bundle.tiles).any(tile => tile.has(data)) { continue }
      visit(0, run.acks, catalogs.data.first_spot(data), Wires { acks, data }, way.faults)
    }
  }
}

// Marks the state with this way, unless it has a better one.
fn Marks.offer<n>(edit self, stem: State<n>, wires: Wires, way: Way<n>) {
  number = @stems.add(stem)
  if number == @ways.size { @ways.push(Map()) }
  edit best = @ways[number].get_or_insert(wires.acks, Map()).get_or_insert(wires.data, way)
  if way.rank() < best.rank() { best = way }
}

// The bundles whose stems have marks.
fn Marks.bundles_in<n>(self, level: [Frontier<n>]) -> List<BundleId> {
  var ids = List<BundleId>()
  for shard, frontier in level {
    for index, entry in frontier.entries {
      if @stems.find(entry.stem) is not none {
        ids.push(BundleId { shard: u8(shard), index: u32(index) })
      }
    }
  }

  ids
}

// No two ways from a state have the same rank, so the story doesn't depend on the search's order.
// Arrivals come before sends, which keeps the wire clear and the ladder easy to read.
fn Way.rank<n>(self) -> (Int, Int, Int, Int, Bool) {
  (kind, place, variety) = match @step {
    :data(place, fate) => (0, place, Int(fate))
    :ack(place, fate) => (1, place, Int(fate))
    :send => (2, 0, 0)
    :resend(place) => (3, place, 0)
    :restart(end) => (4, 0, Int(end))
  }

  (@faults, kind, place, variety, @loss is not none)
}
