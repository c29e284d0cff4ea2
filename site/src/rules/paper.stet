// Where a sheet of tracing paper, which is a copy of the outline, can lie.
import ./grid { Cell, Corner, corners_of, length_squared }
import ./motion { Motion, Pose, lands }

// Whether the sheet shares a cell with the outline. That keeps it in view.
pub spec fn overlaps(lie: Motion, shape: [Cell]) -> Bool {
  any from in shape {
    any onto in shape { lands(lie, from, onto) }
  }
}

// This does no sums on the motion, which may be so far away that they would overflow.
pub fn can_lie(lie: Motion, shape: [Cell]) -> Bool {
  claim result == overlaps(lie, shape)

  shape.any(from => shape.any(onto => lie.pose.carrying(from, onto) == lie))
}

// If the sheet would be off the outline, this slides it the shortest way back on.
pub fn settled(wanted: Motion, shape: [Cell]) -> Motion {
  claim overlaps(result, shape) and result.pose == wanted.pose
  claim if overlaps(wanted, shape) { result == wanted }

  if can_lie(wanted, shape) { return wanted }
  shape
      .flat_map(from => shape.filter_map(onto => wanted.pose.carrying(from, onto)))
      .min_by(lie => length_squared(lie.q - wanted.q, lie.r - wanted.r))
    else panic("an outline has cells that point each way")
}

// The dot nearest the sheet's middle, about which it's turned and flipped.
pub fn pivot(shape: [Cell]) -> Corner {
  (q, r, scale) = (shape.sum(cell => cell.q), shape.sum(cell => cell.r), 3 * shape.size)
  corners_of(shape).min_by(dot => length_squared(scale * dot.q - q, scale * dot.r - r))
    else panic("an outline has cells")
}
