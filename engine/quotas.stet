// If it has limits, a walk finishes each piece before it starts the next. So two pieces never
// merge, and two numbers are enough to keep track of them.

import ../rules/limits { Limits, no_limits }

pub data Quota {
  // How many more pieces may be started.
  spare_pieces: Int,
  // How many pairs there will be in all, once the latest piece is large enough.
  pairs_needed: Int = 0,
}

pub fn Quota.after_starting_a_piece(self, limits: Limits, pair_count: Size) -> Quota {
  Quota { spare_pieces: @spare_pieces - 1, pairs_needed: pair_count + limits.min_piece_size }
}

// Whether any number of pieces may still be started, of any size.
pub fn Quota.is_endless(self, limits: Limits) -> Bool {
  limits == no_limits and @spare_pieces == limits.max_pieces
}
