// The cells that have been shaded in a race's outline, and the sheets of paper that copy them.
import ./fit { covers }
import ./grid { Cell }
import ./motion { Motion, undoes }
import ./paper { can_lie, overlaps, pivot, settled }
import ./races { Race }

// `papers` has the teal sheet, and for triplets the plum one. Each is none until it's laid.
pub type Sketch {
  pub readonly race: Race,
  pub readonly shading: List<Cell>,
  pub readonly papers: List<Motion?>,
}
  claim is_sound(@race, @shading, @papers)

pub spec fn is_sound(race: Race, shading: [Cell], papers: [Motion?]) -> Bool {
  shading.all_distinct(cell => cell)
    and (every cell in shading { race.shape.has(cell) })
    and papers.size == race.hedgehogs - 1
    and every paper in papers {
      if paper is some(lie) { overlaps(lie, race.shape) }
    }
}

pub fn Sketch.new(race: Race) -> Sketch {
  claim result.race == race and result.is_blank()

  Sketch { race, shading: [], papers: List.filled(race.hedgehogs - 1, none) }
}

// Takes up a sketch that was left. Anything that isn't one gives a blank sketch.
pub fn Sketch.resume(race: Race, shading: [Cell], papers: [Motion?]) -> Sketch {
  claim result.race == race
  claim if is_sound(race, shading, papers) {
    result.shading == shading and result.papers == papers
  } else {
    result.is_blank()
  }

  is_inside = shading.all(cell => race.shape.has(cell)) and Set.of(shading).size == shading.size
  if not is_inside or papers.size != race.hedgehogs - 1 { return Sketch(race) }
  if papers.any(paper => paper is some(lie) and not can_lie(lie, race.shape)) {
    return Sketch(race)
  }

  Sketch { race, shading, papers }
}

pub fn Sketch.is_blank(self) -> Bool { @shading.is_empty() and @papers.all(paper => paper is none) }

// Shades a cell or rubs it out. The pencil leaves no mark outside the outline.
pub fn Sketch.shade(edit self, cell: Cell, is_shaded: Bool) {
  claim @shading.has(cell) == (is_shaded and @race.shape.has(cell))
  claim every other: Cell {
    other == cell or @shading.has(other) == (old @shading).has(other)
  }

  claim @race == old @race and @papers == old @papers

  if not is_shaded {
    @shading.retain(other => other != cell)
  } else if @race.shape.has(cell) and not @shading.has(cell) {
    @shading.push(cell)
  }
}

// Lays a sheet, or moves it. It goes just where it's wanted, unless that's off the outline.
pub fn Sketch.lay(edit self, paper: Int, wanted: Motion) {
  require 0 <= paper < @papers.size
  claim @papers[paper] is some(lie)
    and lie.pose == wanted.pose
    and (lie == wanted) == overlaps(wanted, @race.shape)
  claim every at, other in old @papers { at == paper or @papers[at] == other }
  claim @race == old @race and @shading == old @shading

  @papers[paper] = settled(wanted, @race.shape)
}

pub fn Sketch.lay_or_lift(edit self, paper: Int) {
  if @papers[paper] is none { @lay(paper, Motion {}) } else { @papers[paper] = none }
}

// A sheet that isn't laid yet slides from where it's first laid, which is squarely on the outline.
pub fn Sketch.slide(edit self, paper: Int, q: Int, r: Int) {
  lie = @papers[paper] else Motion {}
  @lay(paper, Motion { ..lie, q: lie.q + q, r: lie.r + r })
}

pub fn Sketch.turn(edit self, paper: Int) {
  lie = @papers[paper] else return
  @lay(paper, lie.reposed(lie.pose.turned(), pivot(@race.shape)))
}

pub fn Sketch.flip(edit self, paper: Int) {
  lie = @papers[paper] else return
  @lay(paper, lie.reposed(lie.pose.mirrored(), pivot(@race.shape)))
}

// The motions that take each sheet's copy back onto the shading. It has none while a sheet is
// lifted.
pub fn Sketch.own_fit(self) -> List<Motion> {
  claim result.size == if @papers.has(none) { 0 } else { @papers.size }
  claim every at, back in result { @papers[at] is some(lie) and undoes(back, lie) }

  if @papers.has(none) { return [] }
  @papers.map(paper => (paper else panic("every sheet is laid")).reversed())
}

// Color 0 is the gold of the shading, and the others are its copies. A sheet that isn't laid colors
// nothing.
pub spec fn Sketch.has_color(self, cell: Cell, color: Int) -> Bool {
  if color == 0 { @shading.has(cell) } else { is_copy(cell, @shading, @papers[color - 1]) }
}

spec fn is_copy(cell: Cell, shading: [Cell], paper: Motion?) -> Bool {
  paper is some(lie) and covers(shading, lie, cell)
}

pub spec fn Sketch.is_colored(self, cell: Cell) -> Bool {
  any color in 0..@race.hedgehogs { @has_color(cell, color) }
}

pub spec fn Sketch.has_several_colors(self, cell: Cell) -> Bool {
  any color in 0..@race.hedgehogs {
    any other in 0..color { @has_color(cell, color) and @has_color(cell, other) }
  }
}

// The triangles that have each color.
pub fn Sketch.colors(self) -> List<List<Cell>> {
  claim result.size == @race.hedgehogs and every color, cells in result {
    every cell: Cell { cells.has(cell) == @has_color(cell, color) }
  }

  [@shading] + @papers.map(paper => copied(@shading, paper))
}

fn copied(shading: [Cell], paper: Motion?) -> List<Cell> {
  claim every cell: Cell { result.has(cell) == is_copy(cell, shading, paper) }

  lie = paper else return []
  shading.map(cell => lie.move(cell))
}

pub fn Sketch.clashes(self) -> List<Cell> {
  claim result.all_distinct(cell => cell) and every cell: Cell {
    result.has(cell)
      == (@has_several_colors(cell) or @is_colored(cell) and not @race.shape.has(cell))
  }

  colors = @colors()
  colored = cells_in_any(colors)
  prove every cell: Cell { colored.has(cell) == @is_colored(cell) }
  prove every cell: Cell { is_in_several(cell, colors) == @has_several_colors(cell) }
  colored.filter(cell => not @race.shape.has(cell) or is_in_several(cell, colors))
}

fn cells_in_any(colors: [List<Cell>]) -> List<Cell> {
  claim result.all_distinct(cell => cell)
  claim every cell: Cell {
    result.has(cell) == any cells in colors { cells.has(cell) }
  }

  var found = Set<Cell>()
  for at, cells in colors {
    invariant every cell: Cell {
      found.has(cell) == any seen in colors[..at] { seen.has(cell) }
    }

    found.extend(cells)
  }

  found.keys()
}

fn is_in_several(cell: Cell, colors: [List<Cell>]) -> Bool {
  claim result == any at, cells in colors {
    any other in 0..at { cells.has(cell) and colors[other].has(cell) }
  }

  colors.find_where(cells => cells.has(cell)) != colors.find_last_where(cells => cells.has(cell))
}

pub fn Sketch.bare(self) -> List<Cell> {
  claim every cell: Cell {
    result.has(cell) == (@race.shape.has(cell) and not @is_colored(cell))
  }

  colors = @colors()
  @race.shape.filter(cell => not colors.any(cells => cells.has(cell)))
}
