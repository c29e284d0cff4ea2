// How the keyboard moves the knife, the pencil and the paper.
import ../rules/grid { Cell, Corner, Direction }
import ./plane { Frame, center_of, point_of }

// These six keys surround S as a corner's neighbors surround it.
pub table cutting_key(direction: Direction) -> Str {
  :up_left    => "W"
  :up_right   => "E"
  :left       => "A"
  :right      => "D"
  :down_left  => "Z"
  :down_right => "X"
}

pub data Move { to: Corner, is_cut: Bool }

// This is none if the key isn't one of the knife's, or would take it out of view.
pub fn steer(knife: Corner, key: Str, frame: Frame) -> Move? {
  cuts = letter_directions(key)
  choices = (cuts + arrow_directions(key, knife)).map(direction => knife.step(direction))
  Move { to: try choices.first_where(to => frame.has(point_of(to))), is_cut: cuts.size > 0 }
}

// The way that a key slides a sheet whose dot (0, 0) is at this corner.
pub fn slide_direction(key: Str, origin: Corner) -> Direction? {
  (letter_directions(key) + arrow_directions(key, origin)).first()
}

// The next cell along the row, or the one straight above or below. This is none if the key isn't an
// arrow, or would take the pencil out of view.
pub fn steer_pencil(cell: Cell, key: Str, frame: Frame) -> Cell? {
  (q, r) = match key {
    "ArrowLeft" => if cell.points_up() { (-1, -1) } else { (-2, 1) }
    "ArrowRight" => if cell.points_up() { (2, -1) } else { (1, 1) }
    "ArrowUp" => if cell.points_up() { (2, -4) } else { (1, -2) }
    "ArrowDown" => if cell.points_up() { (-1, 2) } else { (-2, 4) }
    else => return none
  }

  next = Cell { q: cell.q + q, r: cell.r + r }
  if frame.has(center_of(next)) { next } else { none }
}

fn letter_directions(key: Str) -> List<Direction> {
  Direction.all.filter(direction => cutting_key(direction).equals_no_case_ascii(key))
}

// No corner is straight above another, so Up and Down lean each way in turn.
fn arrow_directions(key: Str, knife: Corner) -> List<Direction> {
  is_even_row = knife.r % 2 == 0
  match key {
    "ArrowLeft" => [:left]
    "ArrowRight" => [:right]
    "ArrowUp" => if is_even_row { [:up_right, :up_left] } else { [:up_left, :up_right] }
    "ArrowDown" => if is_even_row { [:down_right, :down_left] } else { [:down_left, :down_right] }
    else => []
  }
}
