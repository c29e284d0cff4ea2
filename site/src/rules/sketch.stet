// The cells that have been shaded in a race's outline, and the sheets of paper that copy them.
import ./grid { Cell }
import ./motion { Motion }
import ./paper { can_lie, overlaps, pivot, settled }
import ./races { Race }

// `papers` has the teal sheet, and for triplets the plum one. Each is none until it's laid.
pub type Sketch {
  pub readonly race: Race,
  pub readonly shading: List<Cell>,
  pub readonly papers: List<Motion?>,
}
  claim is_sound(@race, @shading, @papers)

pub spec fn is_sound(race: Race, shading: [Cell], papers: [Motion?]) -> Bool {
  shading.all_distinct(cell => cell)
    and (every cell in shading { race.shape.has(cell) })
    and papers.size == race.hedgehogs - 1
    and every paper in papers {
      if paper is some(lie) { overlaps(lie, race.shape) }
    }
}

pub fn Sketch.new(race: Race) -> Sketch {
  claim result.race == race and result.is_blank()

  Sketch { race, shading: [], papers: List.filled(race.hedgehogs - 1, none) }
}

// Takes up a sketch that was left. Anything that isn't one gives a blank sketch.
pub fn Sketch.resume(race: Race, shading: [Cell], papers: [Motion?]) -> Sketch {
  claim result.race == race
  claim if is_sound(race, shading, papers) {
    result.shading == shading and result.papers == papers
  } else {
    result.is_blank()
  }

  is_inside = shading.all(cell => race.shape.has(cell)) and Set.of(shading).size == shading.size
  if not is_inside or papers.size != race.hedgehogs - 1 { return Sketch(race) }
  if papers.any(paper => paper is some(lie) and not can_lie(lie, race.shape)) {
    return Sketch(race)
  }

  Sketch { race, shading, papers }
}

pub fn Sketch.is_blank(self) -> Bool { @shading.is_empty() and @papers.all(paper => paper is none) }

// Shades a cell or rubs it out. The pencil leaves no mark outside the outline.
pub fn Sketch.shade(edit self, cell: Cell, is_shaded: Bool) {
  claim @shading.has(cell) == (is_shaded and @race.shape.has(cell))
  claim every other: Cell {
    other == cell or @shading.has(other) == (old @shading).has(other)
  }

  claim @race == old @race and @papers == old @papers

  if not is_shaded {
    @shading.retain(other => other != cell)
  } else if @race.shape.has(cell) and not @shading.has(cell) {
    @shading.push(cell)
  }
}

// Lays a sheet, or moves it. It goes just where it's wanted, unless that's off the outline.
pub fn Sketch.lay(edit self, paper: Int, wanted: Motion) {
  require 0 <= paper < @papers.size
  claim @papers[paper] is some(lie)
    and lie.pose == wanted.pose
    and (lie == wanted) == overlaps(wanted, @race.shape)
  claim every at, other in old @papers { at == paper or @papers[at] == other }
  claim @race == old @race and @shading == old @shading

  @papers[paper] = settled(wanted, @race.shape)
}

pub fn Sketch.lay_or_lift(edit self, paper: Int) {
  if @papers[paper] is none { @lay(paper, Motion {}) } else { @papers[paper] = none }
}

// A sheet that isn't laid yet slides from where it's first laid, which is squarely on the outline.
pub fn Sketch.slide(edit self, paper: Int, q: Int, r: Int) {
  lie = @papers[paper] else Motion {}
  @lay(paper, Motion { ..lie, q: lie.q + q, r: lie.r + r })
}

pub fn Sketch.turn(edit self, paper: Int) {
  lie = @papers[paper] else return
  @lay(paper, lie.reposed(lie.pose.turned(), pivot(@race.shape)))
}

pub fn Sketch.flip(edit self, paper: Int) {
  lie = @papers[paper] else return
  @lay(paper, lie.reposed(lie.pose.mirrored(), pivot(@race.shape)))
}

// The triangles that have each color, beginning with gold. A sheet that isn't laid colors none.
pub fn Sketch.colors(self) -> List<List<Cell>> {
  [@shading] + @papers.map(paper => copied(@shading, paper))
}

fn copied(shading: [Cell], paper: Motion?) -> List<Cell> {
  lie = paper else return []
  shading.map(cell => lie.move(cell))
}

// The triangles that have several colors, or have one and are outside the outline.
pub fn Sketch.clashes(self) -> List<Cell> {
  colors = @colors()
  Set.of(colors.flat_map(cells => cells))
    .keys()
    .filter(cell => not @race.shape.has(cell) or colors.count(cells => cells.has(cell)) > 1)
}

// The outline's cells that have no color.
pub fn Sketch.bare(self) -> List<Cell> {
  colors = @colors()
  @race.shape.filter(cell => not colors.any(cells => cells.has(cell)))
}
