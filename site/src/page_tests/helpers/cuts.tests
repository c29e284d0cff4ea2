// The cuts that several tests make, as the dots that a drag goes through.

// A corner's q and r.
pub type Dot = (Int, Int)

// The first outline has rows of 2, 6, 8, 8, 6 and 2 cells, and its halves are mirror images.
pub const mirror_cut: List<Dot> = [(-2, 1), (2, 1)]
pub const half_cut: List<Dot> = [(-2, 1), (0, 1)]
pub const cut_below_second_row: List<Dot> = [(-1, 0), (2, 0)]

// The eighth outline has three hedgehogs in a row, and these are the lines between them.
pub const first_triplet_cut: List<Dot> = [(2, 0), (1, 0), (1, 1), (-1, 3)]
pub const second_triplet_cut: List<Dot> = [(3, 1), (2, 1), (2, 2), (0, 4)]
