// Grows identical hedgehogs that are curled up against each other.
import random { Rng }
import ./grid { Cell, Corner, Edge, border, corners_of, inner_edges, length_squared }
import ./motion { Motion, Pose }
import ./pieces { split }

// How one hedgehog lies, compared with the first. These get harder to see as they go on.
pub type Kinship = mirrored | slid | upside_down | turned | flipped

// The cells of one hedgehog, and where each copy of it lies. The first copy hasn't moved.
pub data Litter { body: List<Cell>, motions: List<Motion> }

const first_cell = Cell { q: 1, r: 1 }
const litters_to_choose_from = 20

// There's one hedgehog of `size` cells, and another for each kinship.
pub fn breed(kinships: [Kinship], size: Size, edit rng: Rng) -> Litter {
  var litters = List<Litter>()
  while litters.size < litters_to_choose_from {
    motions = [Motion {}] + kinships.map(kinship => random_motion(kinship, size, edit rng))
    if grow(motions, size, edit rng) is some(litter) and is_solid(litter.cells()) {
      litters.push(litter)
    }
  }

  litters.max_by(appeal) else panic("the loop has made some")
}

pub fn Litter.cells(self) -> List<Cell> { @body.flat_map(cell => @copies_of(cell)) }

pub fn Litter.copies_of(self, cell: Cell) -> List<Cell> { @motions.map(it => it.move(cell)) }

// The edges between one hedgehog and another, which make up the planned cut.
pub fn Litter.seam(self) -> List<Edge> {
  var edges = inner_edges(Set.of(@cells()))
  for motion in @motions {
    edges.remove_all(inner_edges(Set.of(@body.map(cell => motion.move(cell)))))
  }

  edges.keys()
}

// Whether one unbroken outline goes round the cells, with no holes and no pinches.
fn is_solid(cells: [Cell]) -> Bool {
  sides = border(cells)
  edge_count = (3 * cells.size + sides.size) / 2
  has_no_pinch = Set.of(sides.map(side => side.0)).size == sides.size

  // By Euler's formula, this is the number of pieces less the number of holes.
  euler = corners_of(cells).size - edge_count + cells.size
  has_no_pinch and euler == 1 and split(cells, []).size == 1
}

// A good outline is bristly and tightly curled, so that no waist gives the cut away, and good
// hedgehogs are plump.
fn appeal(litter: Litter) -> Int {
  cells = Set.of(litter.cells())
  bristles = cells.count(cell => is_bristle(cell, cells))
  buried_corners = corners_of(litter.body).size - border(litter.body).size
  thinness = max(0, litter.body.size / 8 - buried_corners)
  4 * litter.seam().size + 4 * bristles - 3 * border(cells.keys()).size - 20 * thinness
}

fn is_bristle(cell: Cell, cells: Set<Cell>) -> Bool {
  cell.neighbors().count(neighbor => cells.has(neighbor)) == 1
}

fn random_motion(kinship: Kinship, size: Size, edit rng: Rng) -> Motion {
  reach = 2 + size / 16
  loop {
    pose = Pose { is_flipped: rng.chance(0.5), turns: rng.below(6) }
    motion = Motion {
      pose,
      q: rng.below(2 * reach + 1) - reach,
      r: rng.below(2 * reach + 1) - reach,
    }

    if kinship_of(motion) == kinship { return motion }
  }
}

pub fn kinship_of(motion: Motion) -> Kinship {
  undoes_itself = motion.move(motion.move(first_cell)) == first_cell
  if motion.pose.is_flipped {
    return if undoes_itself { :mirrored } else { :flipped }
  }

  match motion.pose.turns {
    0 => :slid
    3 => :upside_down
    else => :turned
  }
}

// Each cell is added to every hedgehog at once, so they're identical all along. This is none if
// they run out of room.
fn grow(motions: [Motion], size: Size, edit rng: Rng) -> Litter? {
  var litter = Litter { body: [], motions }, taken = Set<Cell>(), buds = Map<Cell, Int>()
  starts = litter.copies_of(first_cell)
  buds[first_cell] = 0
  while litter.body.size < size {
    buds.retain((bud, _) => has_room(litter.copies_of(bud), taken))

    // The hedgehogs grow toward each other, and then spend their last cells on bristles.
    wants_bristles = 5 * litter.body.size >= 4 * size
    cell = try buds.keys().min_by(bud => {
      bristles = if wants_bristles { bristles_gained(litter.copies_of(bud), taken) } else { 0 }
      (-bristles, buds[bud])
    })

    litter.body.push(cell)
    taken.extend(litter.copies_of(cell))
    for bud in cell.neighbors() {
      buds[bud] = spread(litter.copies_of(bud), starts) * (10 + rng.below(14))
    }
  }

  litter
}

fn has_room(copies: [Cell], taken: Set<Cell>) -> Bool {
  not copies.any(cell => taken.has(cell)) and Set.of(copies).size == copies.size
}

// A cell that grows on a bristle only makes it longer, so that isn't a gain.
fn bristles_gained(copies: [Cell], taken: Set<Cell>) -> Int {
  copies.count(cell => {
    is_bristle(cell, taken)
      and not cell.neighbors().any(it => taken.has(it) and is_bristle(it, taken))
  })
}

// The sum of the squared distances from each cell to each of the others.
fn spread(cells: [Cell], others: [Cell]) -> Int {
  cells.sum(cell => others.sum(other => length_squared(cell.q - other.q, cell.r - other.r)))
}
