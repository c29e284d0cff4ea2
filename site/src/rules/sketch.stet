// The cells that have been shaded in a race's outline, and the sheets of paper that copy them.
import ./fit { covers }
import ./grid { Cell }
import ./motion { Motion, undoes }
import ./placing { is_on_outline, overlaps, pivot, settled }
import ./races { Race }

// Sheet 0 is the teal one, and triplets have a plum sheet 1. Each has a placing, which is none
// while it's lifted.
pub type Sketch {
  pub readonly race: Race,
  pub readonly shading: List<Cell>,
  pub readonly placings: List<Motion?>,
}
  claim is_sound(@race, @shading, @placings)

pub spec fn is_sound(race: Race, shading: [Cell], placings: [Motion?]) -> Bool {
  shading.all_distinct(cell => cell)
    and (every cell in shading { race.shape.has(cell) })
    and placings.size == race.hedgehogs - 1
    and every placing in placings {
      if placing is some(motion) { overlaps(motion, race.shape) }
    }
}

pub fn Sketch.new(race: Race) -> Sketch {
  claim result.race == race and result.is_blank()

  Sketch { race, shading: [], placings: List.filled(race.hedgehogs - 1, none) }
}

// Takes up a sketch that was left. Anything that isn't one gives a blank sketch.
pub fn Sketch.resume(race: Race, shading: [Cell], placings: [Motion?]) -> Sketch {
  claim result.race == race
  claim if is_sound(race, shading, placings) {
    result.shading == shading and result.placings == placings
  } else {
    result.is_blank()
  }

  is_inside = shading.all(cell => race.shape.has(cell)) and Set.of(shading).size == shading.size
  if not is_inside or placings.size != race.hedgehogs - 1 { return Sketch(race) }
  if placings.any(placing => placing is some(motion) and not is_on_outline(motion, race.shape)) {
    return Sketch(race)
  }

  Sketch { race, shading, placings }
}

pub fn Sketch.is_blank(self) -> Bool {
  @shading.is_empty() and @placings.all(placing => placing is none)
}

// Shades a cell or rubs it out. The pencil leaves no mark outside the outline.
pub fn Sketch.shade(edit self, cell: Cell, is_shaded: Bool) {
  claim @shading.has(cell) == (is_shaded and @race.shape.has(cell))
  claim every other: Cell {
    other == cell or @shading.has(other) == (old @shading).has(other)
  }

  claim @race == old @race and @placings == old @placings

  if not is_shaded {
    @shading.retain(other => other != cell)
  } else if @race.shape.has(cell) and not @shading.has(cell) {
    @shading.push(cell)
  }
}

// Lays a sheet, or moves it. It goes just where it's wanted, unless that's off the outline.
pub fn Sketch.lay(edit self, sheet: Int, wanted: Motion) {
  require 0 <= sheet < @placings.size
  claim @placings[sheet] is some(placing)
    and placing.pose == wanted.pose
    and (placing == wanted) == overlaps(wanted, @race.shape)
  claim every at, other in old @placings { at == sheet or @placings[at] == other }
  claim @race == old @race and @shading == old @shading

  @placings[sheet] = settled(wanted, @race.shape)
}

pub fn Sketch.lay_or_lift(edit self, sheet: Int) {
  if @placings[sheet] is none { @lay(sheet, Motion {}) } else { @placings[sheet] = none }
}

// A sheet that isn't laid yet slides from where it's first laid, which is squarely on the outline.
pub fn Sketch.slide(edit self, sheet: Int, q: Int, r: Int) {
  placing = @placings[sheet] else Motion {}
  @lay(sheet, Motion { ..placing, q: placing.q + q, r: placing.r + r })
}

pub fn Sketch.turn(edit self, sheet: Int) {
  placing = @placings[sheet] else return
  @lay(sheet, placing.reposed(placing.pose.turned(), pivot(@race.shape)))
}

pub fn Sketch.flip(edit self, sheet: Int) {
  placing = @placings[sheet] else return
  @lay(sheet, placing.reposed(placing.pose.mirrored(), pivot(@race.shape)))
}

// The motions that take each sheet's copy back onto the shading. It has none while a sheet is
// lifted.
pub fn Sketch.own_fit(self) -> List<Motion> {
  claim result.size == if @placings.has(none) { 0 } else { @placings.size }
  claim every at, back in result { @placings[at] is some(placing) and undoes(back, placing) }

  if @placings.has(none) { return [] }
  @placings.map(placing => (placing else panic("every sheet is laid")).reversed())
}

// Color 0 is the gold of the shading, and the others are its copies. A sheet that isn't laid colors
// nothing.
pub spec fn Sketch.has_color(self, cell: Cell, color: Int) -> Bool {
  if color == 0 { @shading.has(cell) } else { is_copy(cell, @shading, @placings[color - 1]) }
}

spec fn is_copy(cell: Cell, shading: [Cell], placing: Motion?) -> Bool {
  placing is some(motion) and covers(shading, motion, cell)
}

pub spec fn Sketch.is_colored(self, cell: Cell) -> Bool {
  any color in 0..@race.hedgehogs { @has_color(cell, color) }
}

pub spec fn Sketch.has_several_colors(self, cell: Cell) -> Bool {
  any color in 0..@race.hedgehogs {
    any other in 0..color { @has_color(cell, color) and @has_color(cell, other) }
  }
}

// The triangles that have each color.
pub fn Sketch.colors(self) -> List<List<Cell>> {
  claim result.size == @race.hedgehogs and every color, cells in result {
    every cell: Cell { cells.has(cell) == @has_color(cell, color) }
  }

  [@shading] + @placings.map(placing => copied(@shading, placing))
}

fn copied(shading: [Cell], placing: Motion?) -> List<Cell> {
  claim every cell: Cell { result.has(cell) == is_copy(cell, shading, placing) }

  motion = placing else return []
  shading.map(cell => motion.move(cell))
}

pub fn Sketch.clashes(self) -> List<Cell> {
  claim result.all_distinct(cell => cell) and every cell: Cell {
    result.has(cell)
      == (@has_several_colors(cell) or @is_colored(cell) and not @race.shape.has(cell))
  }

  colors = @colors()
  colored = cells_in_any(colors)
  prove every cell: Cell { colored.has(cell) == @is_colored(cell) }
  prove every cell: Cell { is_in_several(cell, colors) == @has_several_colors(cell) }
  colored.filter(cell => not @race.shape.has(cell) or is_in_several(cell, colors))
}

fn cells_in_any(colors: [List<Cell>]) -> List<Cell> {
  claim result.all_distinct(cell => cell)
  claim every cell: Cell {
    result.has(cell) == any cells in colors { cells.has(cell) }
  }

  var found = Set<Cell>()
  for at, cells in colors {
    invariant every cell: Cell {
      found.has(cell) == any seen in colors[..at] { seen.has(cell) }
    }

    found.extend(cells)
  }

  found.keys()
}

fn is_in_several(cell: Cell, colors: [List<Cell>]) -> Bool {
  claim result == any at, cells in colors {
    any other in 0..at { cells.has(cell) and colors[other].has(cell) }
  }

  colors.find_where(cells => cells.has(cell)) != colors.find_last_where(cells => cells.has(cell))
}

pub fn Sketch.bare(self) -> List<Cell> {
  claim every cell: Cell {
    result.has(cell) == (@race.shape.has(cell) and not @is_colored(cell))
  }

  colors = @colors()
  @race.shape.filter(cell => not colors.any(cells => cells.has(cell)))
}
