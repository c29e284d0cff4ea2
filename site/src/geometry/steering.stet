// How the keyboard moves the knife.
import ../rules/grid { Corner, Direction }
import ./plane { Frame, point_of }

// These six keys surround S as a corner's neighbors surround it.
pub table cutting_key(direction: Direction) -> Str {
  :up_left    => "W"
  :up_right   => "E"
  :left       => "A"
  :right      => "D"
  :down_left  => "Z"
  :down_right => "X"
}

pub data Move { to: Corner, is_cut: Bool }

// This is none if the key isn't one of the knife's, or would take it out of view.
pub fn steer(knife: Corner, key: Str, frame: Frame) -> Move? {
  cuts = Direction.all.filter(direction => cutting_key(direction).equals_no_case_ascii(key))
  choices = (cuts + arrow_directions(key, knife)).map(direction => knife.step(direction))
  Move { to: try choices.first_where(to => frame.has(point_of(to))), is_cut: cuts.size > 0 }
}

// No corner is straight above another, so Up and Down lean each way in turn.
fn arrow_directions(key: Str, knife: Corner) -> List<Direction> {
  is_even_row = knife.r % 2 == 0
  match key {
    "ArrowLeft" => [:left]
    "ArrowRight" => [:right]
    "ArrowUp" => if is_even_row { [:up_right, :up_left] } else { [:up_left, :up_right] }
    "ArrowDown" => if is_even_row { [:down_right, :down_left] } else { [:down_left, :down_right] }
    else => []
  }
}
