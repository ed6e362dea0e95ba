// Finds the story of a flaw, by going back through the levels from where it was seen.
//
// The search doesn't know which state came from which, but it can keep each bundle's parents.
// Making their moves again marks the states that are on some shortest story, each with its best way
// on.
import parallel
import ./catalog { CargoId, Catalog, Spot, empty_cargo }
import ./design { Step }
import ./mover { Move, Mover }
import ./numbering { Numbering }
import ./packed { State }
import ./store { BundleId, Frontier, shard_count }
import ./tiles { Tile }

// The first move of a way to the flaw, the state that it leads to, and the whole way's faults.
data Way<n> { step: Step, loss: Step?, stem: State<n>, cargo: CargoId, faults: Int }

// The marked states of one level. ways[i] has those with stem number i.
type Marks<n> { stems: Numbering<n>, ways: List<Map<CargoId, Way<n>>> = [] }

// `sightings` are the bundles at this depth that have a step which delivers the wrong block.
pub fn to_wrong_delivery<n>(
  catalog: Catalog,
  levels: [List<Frontier<n>>],
  depth: Int,
  sightings: [BundleId],
) -> List<Step> {
  var tracer = Tracer<n>.new(depth)
  tracer.suspects[depth].extend(sightings)
  tracer.trace(catalog, levels)
}

// `sightings` are the bundles at this depth that are at a dead end with the empty cargo.
pub fn to_dead_end<n>(
  catalog: Catalog,
  levels: [List<Frontier<n>>],
  depth: Int,
  sightings: [BundleId],
) -> List<Step> {
  var tracer = Tracer<n>.new(depth)
  for id in sightings {
    stem = levels[depth][id.shard()].stem(id.index())
    stay = Way { step: :resend(0), loss: none, stem, cargo: empty_cargo, faults: 0 }
    tracer.marks[depth].offer(stem, empty_cargo, stay)
  }

  // The way on from the dead end itself is no part of the story.
  copy tracer.trace(catalog, levels)[..depth]
}

// For each level, its marks, and the bundles that may have a move to a marked state.
type Tracer<n> { marks: List<Marks<n>>, suspects: List<Set<BundleId>> }

fn Tracer.new<n>(depth: Int) -> Tracer<n> {
  Tracer {
    marks: List.filled_by(depth + 1, _ => Marks { stems: Numbering<n>.new() }),
    suspects: List.filled_by(depth + 1, _ => Set<BundleId>()),
  }
}

fn Tracer.trace<n>(edit self, catalog: Catalog, levels: [List<Frontier<n>>]) -> List<Step> {
  for depth in reverse 0..@marks.size {
    @mark(catalog, levels[depth], depth)
    @suspect_parents(levels[depth], depth)
  }

  var steps = List<Step>(), stem = State<n>.start(catalog.layout), cargo = empty_cargo
  while @marks.get(steps.size) is some(marks) {
    way = marks.ways[marks.stems.find(stem) else panic("a way leads to a marked state")][cargo]
    steps.push(way.step)
    if way.loss is some(loss) { steps.push(loss) }
    (stem, cargo) = (way.stem, way.cargo)
  }

  steps
}

fn Tracer.mark<n>(edit self, catalog: Catalog, level: [Frontier<n>], depth: Int) {
  suspects = replace(edit @suspects[depth], Set<BundleId>()).keys()
  found = parallel.map(suspects.chunks(1 + suspects.size / shard_count).list(), ids => {
    ways_from(catalog, level, ids, @marks[depth + 1..])
  })

  for marks in found {
    for number, stem in marks.stems.values {
      for cargo, way in marks.ways[number] { @marks[depth].offer(stem, cargo, way) }
    }
  }
}

fn Tracer.suspect_parents<n>(edit self, level: [Frontier<n>], depth: Int) {
  for frontier in level {
    for index in 0..frontier.bundle_count() {
      if @marks[depth].stems.find(frontier.stem(index)) is none { continue }
      for parent in frontier.parents_of(index) {
        if depth > 0 { @suspects[depth - parent.levels_back()].add(parent.id()) }
      }
    }
  }
}

// Marks the states in these bundles that have a wrong delivery, or a move to a later mark.
simd fn ways_from<n>(
  catalog: Catalog,
  level: [Frontier<n>],
  ids: [BundleId],
  later: [Marks<n>],
) -> Marks<n> {
  var found = Marks { stems: Numbering<n>.new() }, mover = Mover.new()
  for id in ids {
    stem = level[id.shard()].stem(id.index())
    cargoes = level[id.shard()].cargoes(id.index())
    mover.each_move(catalog, stem, cargoes, (move, spots) => {
      each_marked_result(catalog, move, spots, cargoes, later, (spot, cargo, later_faults) => {
        (step, loss) = move.steps(catalog, spot)
        faults = step.fault_count() + Int(loss is not none) + later_faults
        found.offer(stem, catalog.cargo_at(spot), Way {
          step,
          loss,
          stem: move.stem,
          cargo,
          faults,
        })
      })
    }) catch _ {
      panic("a bundle's moves were all in reach when it was explored")
    }
  }

  found
}

// Visits each spot from which the move leads to the flaw, with its result and the faults after it.
fn each_marked_result<n>(
  catalog: Catalog,
  move: Move<n>,
  spots: [Spot],
  cargoes: [Tile],
  later: [Marks<n>],
  visit: fn(Spot, CargoId, Int),
) {
  if move.kind is :wrong_delivery {
    for spot in spots { visit(spot, empty_cargo, 0) }
    return
  }

  marks = later.get(Int(move.kind is :with_loss)) else return
  ways = marks.ways[marks.stems.find(move.stem) else return]
  if move.change is some(change) {
    for spot in spots {
      cargo = catalog.find_result(change, spot) else continue
      if ways.get(cargo) is some(way) { visit(spot, cargo, way.faults) }
    }
  } else {
    for cargo, way in ways {
      if cargoes.any(tile => tile.has(cargo)) {
        visit(catalog.first_spot(cargo), cargo, way.faults)
      }
    }
  }
}

// Marks the state with this way, unless it has a better one.
fn Marks.offer<n>(edit self, stem: State<n>, cargo: CargoId, way: Way<n>) {
  number = @stems.add(stem)
  if number == @ways.size { @ways.push(Map()) }
  edit best = @ways[number].get_or_insert(cargo, way)
  if way.rank() < best.rank() { best = way }
}

// No two ways from a state have the same rank, so the story doesn't depend on the search's order.
// Arrivals come before sends, which keeps the wire clear and the ladder easy to read.
fn Way.rank<n>(self) -> (Int, Int, Int, Int, Bool) {
  (kind, place, variety) = match @step {
    :data(place, fate) => (0, place, Int(fate))
    :ack(place, fate) => (1, place, Int(fate))
    :send => (2, 0, 0)
    :resend(place) => (3, place, 0)
    :restart(end) => (4, 0, Int(end))
  }

  (@faults, kind, place, variety, @loss is not none)
}
