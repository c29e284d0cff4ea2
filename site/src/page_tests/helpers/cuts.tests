// The cuts that several tests make, as the dots that a drag goes through.

// A corner's q and r.
pub type Dot = (Int, Int)

// The first outline has rows of 2, 6, 8, 8, 6 and 2 cells, and its halves are mirror images.
pub const mirror_cut: List<Dot> = [(-2, 1), (2, 1)]
pub const half_cut: List<Dot> = [(-2, 1), (0, 1)]
pub const cut_below_second_row: List<Dot> = [(-1, 0), (2, 0)]
pub const unlike_halves_cut: List<Dot> = [(-2, 1), (-1, 1), (0, 0), (0, 2), (1, 1), (2, 1)]
pub const race_2_unplanned_cut: List<Dot> = [(0, -1), (0, 4)]

// This leaves one cell with the wrong hedgehog.
pub const race_4_near_miss: List<Dot> = [(0, 1), (3, -2)]

// The eighth outline has three hedgehogs in a row, and these are the lines between them.
pub const first_triplet_cut: List<Dot> = [(2, 0), (1, 0), (1, 1), (-1, 3)]
pub const second_triplet_cut: List<Dot> = [(3, 1), (2, 1), (2, 2), (0, 4)]

// Cutting one corner off the second line moves a cell from one hedgehog to another.
pub const second_triplet_near_miss: List<Dot> = [(3, 1), (2, 2), (0, 4)]

// These part the eighth outline into 9, 17 and 16 cells.
pub const race_8_wide_miss: List<List<Dot>> = [[(-1, 2), (3, 2)], [(2, -1), (-1, 2)]]

// The first cuts off one hedgehog, and the second parts the other two wrongly.
pub const race_9_first_cut: List<Dot> = [(-3, -1), (0, -1), (0, -2), (1, -2), (1, -3)]
pub const race_9_second_miss: List<Dot> = [(-1, -1), (-1, -3)]
