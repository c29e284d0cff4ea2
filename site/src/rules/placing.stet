// Where a sheet of tracing paper can lie. A sheet is a copy of the outline, and its placing is the
// motion that takes the outline onto it.
import ./grid { Cell, Corner, corners_of, length_squared }
import ./motion { Motion, Pose, lands }

// Whether the sheet shares a cell with the outline. That keeps it in view.
pub spec fn overlaps(placing: Motion, shape: [Cell]) -> Bool {
  any from in shape {
    any onto in shape { lands(placing, from, onto) }
  }
}

// This does no sums on the motion, which may be so far away that they would overflow.
pub fn is_on_outline(placing: Motion, shape: [Cell]) -> Bool {
  claim result == overlaps(placing, shape)

  shape.any(from => shape.any(onto => placing.pose.carrying(from, onto) == placing))
}

// If the sheet would be off the outline, this slides it the shortest way back on.
pub fn settled(wanted: Motion, shape: [Cell]) -> Motion {
  claim overlaps(result, shape) and result.pose == wanted.pose
  claim if overlaps(wanted, shape) { result == wanted }

  if is_on_outline(wanted, shape) { return wanted }
  shape
      .flat_map(from => shape.filter_map(onto => wanted.pose.carrying(from, onto)))
      .min_by(placing => length_squared(placing.q - wanted.q, placing.r - wanted.r))
    else panic("an outline has cells that point each way")
}

// The dot nearest the sheet's middle, about which it's turned and flipped.
pub fn pivot(shape: [Cell]) -> Corner {
  (q, r, scale) = (shape.sum(cell => cell.q), shape.sum(cell => cell.r), 3 * shape.size)
  corners_of(shape).min_by(dot => length_squared(scale * dot.q - q, scale * dot.r - r))
    else panic("an outline has cells")
}
